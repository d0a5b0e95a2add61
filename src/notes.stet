// Reads a proofer's notes, which have one line each: chapter | time | words | comment.
import unicode
import ./span { Span }
import ./words

// A line of the notes file. One that can't be understood is still a note, so that it isn't lost.
pub data Note { line: Int, text: Text }

// The words that a note quotes, and which of them are faulty. The rest only help to find the place.
pub data Quote { keys: List<Text>, faulty: Span } where faulty.end <= keys.size

pub data Mistake { chapter: Text, time: Text, words: Text, quote: Quote, comment: Text }

pub table Flaw | message: Str {
  few_fields   | "This isn't in the form: chapter | time | words | comment."
  no_chapter   | "The chapter is missing."
  bad_time     | "The time isn't in the form 4:07 or 1:04:07."
  no_words     | "No words are given."
  bad_marks    | "There has to be just one [[ and then one ]], with whole words between them."
}

fn is_note(line: Str) -> Bool {
  text = unicode.trim(line)
  not text.is_empty() and not text.starts_with("//")
}

pub fn read(file: Str) -> List<Note> {
  var notes = List<Note>()
  for at, text in words.lines(file) {
    if is_note(text) { notes.push(Note { line: at + 1, text }) }
  }

  notes
}

fn is_digits(text: Str) -> Bool { not text.is_empty() and text.bytes.all(b => b.is_digit()) }
fn is_below_sixty(text: Str) -> Bool { is_digits(text) and text.size == 2 and text < "60" }

// The time is only passed on to the editor, so it's checked but kept as it was written.
fn is_time(text: Str) -> Bool {
  (whole, fraction) = text.cut('.')
  if fraction is some(digits) and not is_digits(digits) { return false }
  match whole.split(':').list() {
    [minutes, seconds] => is_digits(minutes) and is_below_sixty(seconds)
    [hours, minutes, seconds] =>
      is_digits(hours) and is_below_sixty(minutes) and is_below_sixty(seconds)
    else => false
  }
}

// Reads words such as `she [[walked]] home`. Without marks, they're all faulty.
fn read_quote(text: Str) -> Quote {
  if not text.contains("[[") and not text.contains("]]") {
    keys = words.keys(text)
    if keys.is_empty() { fail Flaw.no_words }
    return Quote { keys, faulty: Span { start: 0, end: keys.size } }
  }

  if text.count("[[") != 1 or text.count("]]") != 1 { fail Flaw.bad_marks }
  (before, some(rest)) = text.cut_text("[[") else fail Flaw.bad_marks
  (inside, some(after)) = rest.cut_text("]]") else fail Flaw.bad_marks
  leading = words.keys(before)
  faulty = words.keys(inside)
  keys = leading + faulty + words.keys(after)
  if faulty.is_empty() or keys != words.keys("{before}{inside}{after}") { fail Flaw.bad_marks }
  Quote { keys, faulty: Span { start: leading.size, end: leading.size + faulty.size } }
}

// Rows that are pasted from a spreadsheet have tabs in place of bars, but may have bars in their
// comments.
fn is_tabbed(line: Str) -> Bool {
  second = line.cut('|').0.split('\t').get(1)
  if second is some(field) and is_time(unicode.trim(field)) { return true }
  line.count("|") < 2 and line.has('\t')
}

pub fn Note.mistake(self) -> Mistake {
  separator = if is_tabbed(@text) { "\t" } else { "|" }
  fields = @text.split_text(separator).list()
  [chapter, time, quoted, ..] = fields.map(unicode.trim) else fail Flaw.few_fields
  if chapter.is_empty() { fail Flaw.no_chapter }
  if not is_time(time) { fail Flaw.bad_time }
  comment = fields[3..].join(separator)
  Mistake {
    chapter,
    time,
    words: quoted,
    quote: read_quote(quoted),
    comment: unicode.trim(comment),
  }
}
