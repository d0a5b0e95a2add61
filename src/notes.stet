// Reads a proofer's notes, which have one line each: chapter | time | words | comment.
import unicode
import ./span { Span }
import ./words

// A line of the notes file. One that can't be understood is still a note, so that it isn't lost.
pub data Note { line: Int, text: Text }

// The words that a note quotes, and which of them are faulty. The rest only help to find the place.
pub data Quote {
  keys: List<Text>,
  faulty: Span,
  allows_ending: Bool = false,  // The last word also fits with 's, 'd or 'll added.
  needs_capital: Bool = false,  // The manuscript's faulty words must have a capital somewhere.
} where faulty.end <= keys.size

pub type Kind =
  | timed       // It's about one place.
  | throughout  // With `all` for its time, it's about every place that it fits.
  | exception   // With `except`, it spares one place from the `all` notes.

pub data Mistake { kind: Kind, chapter: Text, time: Text, words: Text, quote: Quote, comment: Text }

pub table Flaw | message: Str {
  few_fields   | "This isn't in the form: chapter | time | words | comment."
  no_chapter   | "The chapter is missing."
  bad_time     | "The time isn't in the form 4:07 or 1:04:07."
  no_words     | "No words are given."
  bad_marks    | "There has to be just one [[ and then one ]], with whole words between them."
}

fn is_note(line: Str) -> Bool {
  text = unicode.trim(line)
  not text.is_empty() and not text.starts_with("//")
}

pub fn read(file: Str) -> List<Note> {
  spec lines = words.lines(file)

  // Each line that isn't blank or a remark is one note, under its own number.
  claim every note in result {
    1 <= note.line <= lines.size and note.text == lines[note.line - 1] and is_note(note.text)
  }

  claim every at in 0..lines.size {
    if is_note(lines[at]) { result.count(note => note.line == at + 1) == 1 }
  }

  var notes = List<Note>()
  for at, text in words.lines(file) {
    if is_note(text) { notes.push(Note { line: at + 1, text }) }
  }

  notes
}

fn is_digits(text: Str) -> Bool { not text.is_empty() and text.bytes.all(b => b.is_digit()) }
fn is_below_sixty(text: Str) -> Bool { is_digits(text) and text.size == 2 and text < "60" }

// The time is only passed on to the editor, so it's checked but kept as it was written.
fn is_time(text: Str) -> Bool {
  (whole, fraction) = text.cut('.')
  if fraction is some(digits) and not is_digits(digits) { return false }
  match whole.split(':').list() {
    [minutes, seconds] => is_digits(minutes) and is_below_sixty(seconds)
    [hours, minutes, seconds] =>
      is_digits(hours) and is_below_sixty(minutes) and is_below_sixty(seconds)
    else => false
  }
}

// Returns the kind of note that has `time` as its second field.
fn kind_of(time: Str) -> Kind? {
  if time.lower_ascii() == "all" { return :throughout }
  if time.lower_ascii() == "except" { return :exception }
  if is_time(time) { :timed } else { none }
}

// Reads words such as `she [[walked]] home`. Without marks, they're all faulty.
fn read_quote(text: Str) -> Quote {
  claim if fails flaw { flaw is :no_words | :bad_marks }

  // Without marks, any words will do.
  claim if not text.contains("[[") and not text.contains("]]") {
    succeeds == (words.keys(text).size > 0)
      and if succeeds {
        result.keys == words.keys(text)
          and result.faulty.start == 0
          and result.faulty.end == result.keys.size
      }
  }

  // With marks, the faulty words are the ones between them.
  claim if succeeds and text.cut_text("[[") is (before, some(rest)) {
    rest.cut_text("]]") is (inside, some(after))
      and result.keys[..result.faulty.start] == words.keys(before)
      and result.keys[result.faulty.start..result.faulty.end] == words.keys(inside)
      and result.keys[result.faulty.end..] == words.keys(after)
  }

  if not text.contains("[[") and not text.contains("]]") {
    keys = words.keys(text)
    if keys.is_empty() { fail Flaw.no_words }
    return Quote { keys, faulty: Span { start: 0, end: keys.size } }
  }

  if text.count("[[") != 1 or text.count("]]") != 1 { fail Flaw.bad_marks }
  (before, some(rest)) = text.cut_text("[[") else fail Flaw.bad_marks
  (inside, some(after)) = rest.cut_text("]]") else fail Flaw.bad_marks
  leading = words.keys(before)
  faulty = words.keys(inside)
  keys = leading + faulty + words.keys(after)
  if faulty.is_empty() or keys != words.keys("{before}{inside}{after}") { fail Flaw.bad_marks }
  Quote { keys, faulty: Span { start: leading.size, end: leading.size + faulty.size } }
}

// Says whether there's a capital in the words between the [[ and ]], or in any if there are no
// marks.
fn has_faulty_capital(text: Str) -> Bool {
  rest = text.cut_text("[[").1 else text
  words.split(rest.cut_text("]]").0).any(word => word.has_capital())
}

// Returns the quote that a note of this kind is searched for by.
fn quote_for(kind: Kind, text: Str) -> Quote {
  // Only an `all` note fits endings or heeds capitals.
  claim if succeeds {
    result.keys == read_quote(text).keys
      and result.faulty == read_quote(text).faulty
      and result.allows_ending == (kind is :throughout)
      and result.needs_capital == (kind is :throughout and has_faulty_capital(text))
  }

  quote = read_quote(text)
  if kind is not :throughout { return quote }
  Quote { ..quote, allows_ending: true, needs_capital: has_faulty_capital(text) }
}

// Rows that are pasted from a spreadsheet have tabs in place of bars, but may have bars in their
// comments.
fn is_tabbed(line: Str) -> Bool {
  claim if not line.has('\t') { not result }
  claim if line.has('\t') and line.count("|") == 0 { result }

  fields = line.cut('|').0.split('\t').list()
  if fields.get(1) is some(second) and kind_of(unicode.trim(second)) is some(kind) {
    // Without a tab after it, "All" may be the end of a chapter's title.
    if kind is :timed or fields.size > 2 { return true }
  }

  line.count("|") < 2 and line.has('\t')
}

pub fn Note.mistake(self) -> Mistake {
  spec written = @text.split_text(if is_tabbed(@text) { "\t" } else { "|" })

  // A line is refused only for a flaw that it has.
  claim if fails flaw {
    match flaw {
      :few_fields => written.size < 3
      :no_chapter => unicode.trim(written[0]).is_empty()
      :bad_time => kind_of(unicode.trim(written[1])) is none
      :no_words | :bad_marks => read_quote(unicode.trim(written[2])) fails _
    }
  }

  // Each field comes from its own place in the line.
  claim if succeeds {
    result.chapter == unicode.trim(written[0])
      and result.time == unicode.trim(written[1])
      and result.kind == kind_of(unicode.trim(written[1]))
      and result.words == unicode.trim(written[2])
      and result.quote == quote_for(result.kind, unicode.trim(written[2]))
  }

  separator = if is_tabbed(@text) { "\t" } else { "|" }
  fields = @text.split_text(separator).list()
  [chapter, time, quoted, ..] = fields.map(unicode.trim) else fail Flaw.few_fields
  if chapter.is_empty() { fail Flaw.no_chapter }
  kind = kind_of(time) else fail Flaw.bad_time
  comment = fields[3..].join(separator)
  Mistake {
    kind,
    chapter,
    time,
    words: quoted,
    quote: quote_for(kind, quoted),
    comment: unicode.trim(comment),
  }
}
