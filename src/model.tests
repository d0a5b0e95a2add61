// Compares whole sheets with a slow model's. The model builds its book from known sentences and
// headings, and its notes from known words, so it reads neither and shares no code with the
// program.
import ./book
import ./notes
import ./plan
import ./sheet

table Name | text: Str {
  ann      | "Ann"
  bo       | "Bo"
  cy       | "Cy"
}

// Each is one sentence, with names in place of the 1 and the 2.
table Shape | text: Str {
  plain     | "1, 2."
  titled    | "Dr. 1 2!"
  speech    | "\"1 2?\" she asked."
  named_tag | "“1?” Mrs. 2 asked."
  habitual  | "“1?” 2 would always ask."
  bracketed | "[[1]], [2]."
  untagged  | "“1, 2!”"
  labeled   | "Chapter Nine, 1 met 2."
  endings   | "1’s cy, 2’d bo’ll met."
}

// `answers_to` has those of the notes' chapters that are names for it.
table Heading | marks: Str | text: Str               | answers_to: Str {
  one         | ""         | "Chapter 1"             | "1, Ch. One"
  two         | ""         | "CHAPTER II: The Storm" | "2, the storm"
  prologue    | ""         | "Prologue"              | "Prologue"
  numbered    | "# "       | "1. Ann"                | "1, Ch. One, Ann"
  titled      | "# "       | "The Storm"             | "the storm"
  deeper      | "## "      | "Noon"                  | "Noon"
}

const chapter_names: List<Text> = [
  "1", "2", "0", "Ch. One", "the storm", "Prologue", "Ann", "Noon", "9",
]

type Gap = space | line_break | blank_line | scene_break

// A sentence, with what comes before it. It's wrapped onto a second line if `is_wrapped`.
data Sentence { gap: Gap, shape: Shape, first: Name, second: Name, is_wrapped: Bool }
data Section { heading: Heading, is_spaced: Bool, sentences: List<Sentence> }

data Word {
  before: Text,
  text: Text,
  after: Text,
  line: Int,
  chapter: Int,
  starts_sentence: Bool,
  starts_paragraph: Bool,
}

data Chapter { title: Text, names: List<Text> }
data Model { manuscript: Text = "", words: List<Word> = [], chapters: List<Chapter> = [] }

const punctuation = ascii_set(".,:?!\"[]")

fn Model.add_sentence(edit self, text: Str, is_new_paragraph: Bool, is_wrapped: Bool) {
  for at, token in text.words().list() {
    if at > 0 {
      @manuscript.add(if at == 1 and is_wrapped { "\n" } else { " " })
    }

    bare = token.trim_prefix("“").trim_suffix("”").trim_chars(punctuation)
    (before, after) = token.cut_text(bare)
    @words.push(Word {
      before: before.replace("[[", "(("),
      text: bare,
      after: (after else "").replace("]]", "))"),
      line: @manuscript.count("\n") + 1,
      chapter: @chapters.size - 1,
      starts_sentence: at == 0,
      starts_paragraph: at == 0 and is_new_paragraph,
    })

    @manuscript.add(token)
  }
}

fn Model.add_prose(edit self, sentences: [Sentence]) {
  for at, sentence in sentences {
    @manuscript.add(match sentence.gap {
      :space => " "
      :line_break => "\n"
      :blank_line => "\n\n"
      :scene_break => "\n* * *\n"
    })

    text = sentence.shape.text.replace("1", sentence.first.text).replace("2", sentence.second.text)
    @add_sentence(text, at == 0 or sentence.gap is :blank_line | :scene_break, sentence.is_wrapped)
  }

  @manuscript.add("\n")
}

fn model_of(front: [Sentence], sections: [Section]) -> Model {
  var model = Model {}, is_in_numbered = false
  if front.size > 0 {
    model.chapters.push(Chapter {
      title: "Front matter",
      names: if sections.is_empty() { chapter_names } else { ["0"] },
    })

    model.add_prose(front)
  }

  for section in sections {
    heading = section.heading
    if not (heading is :deeper and is_in_numbered) {
      names = heading.answers_to.split_text(", ").map(name => Text(name))
      model.chapters.push(Chapter { title: heading.text, names })
      is_in_numbered = heading is :one | :two | :numbered
    }

    margin = if section.is_spaced { "\n" } else { "" }
    model.manuscript.add("{margin}{heading.marks}")
    model.add_sentence(heading.text, true, false)
    model.manuscript.add("\n{margin}")
    model.add_prose(section.sentences)
  }

  model
}

type Few = Int where 0 <= it <= 3

// A note on the words from `at`, with `before` and `after` words outside its marks. Unless it
// strays, it names the chapter where they begin.
data Remark { at: u8, before: Few, extra_faulty: Few, after: Few, name: u8, slip: Slip? }
type Slip = strays | absent_word | bad_time | commented_out | blank_line_before

// What a note has for its time, and how it writes its words and its chapter.
type Role = timed | every_place(Reach, Spelling) | exception(Spelling)
type Reach = chapter | star | up_to(name: u8)
type Spelling = upper | lower | as_written | without_endings

// A note's faulty words are `words[from..to]`.
data Note { line: Int, chapter: Text, words: List<Text>, from: Int, to: Int, time: Text }

fn Model.note_for(self, remark: Remark, line: Int) -> Note {
  start = Int(remark.at) % @words.size
  size = remark.before + 1 + remark.extra_faulty + remark.after
  var words = @words[start..].first_items(size).map(word => word.text)
  if remark.slip is some(:absent_word) { words[0] = "moon" }
  names = if remark.slip is some(:strays) {
    chapter_names
  } else {
    @chapters[@words[start].chapter].names
  }

  from = min(remark.before, words.size - 1)
  Note {
    line,
    chapter: names[Int(remark.name) % names.size],
    from,
    to: min(from + 1 + remark.extra_faulty, words.size),
    words,
    time: if remark.slip is some(:bad_time) { "soon" } else { "{remark.name}:07" },
  }
}

fn Note.in_role(self, role: Role) -> Note {
  match role {
    :timed => Note { ..self, words: respelled(@words, :upper) }
    :exception(spelling) => Note { ..self, time: "except", words: respelled(@words, spelling) }
    :every_place(reach, spelling) => Note {
      ..self,
      time: "all",
      words: respelled(@words, spelling),
      chapter: match reach {
        :chapter => @chapter
        :star => "*"
        :up_to(name) => "{@chapter}..{chapter_names[Int(name) % chapter_names.size]}"
      },
    }
  }
}

fn respelled(words: [Text], spelling: Spelling) -> List<Text> {
  words.map(word => match spelling {
    :upper => word.upper_ascii()
    :lower => word.lower_ascii()
    :as_written => word
    :without_endings => Text(word.cut_text("’").0)
  })
}

fn Note.quote(self) -> Text {
  if @to - @from == @words.size { return @words.join(" ") }
  faulty = "[[{@words[@from..@to].join(" ")}]]"
  "{@words[..@from].join(" ")} {faulty} {@words[@to..].join(" ")}".trim()
}

fn Note.text(self) -> Text { "{@chapter} | {@time} | {@quote()} | again {@line}" }

fn has_capital(words: [Text]) -> Bool { words.any(word => word != word.lower_ascii()) }

fn Note.fits(self, run: [Text]) -> Bool {
  (found, wanted) = (run.join(" ").upper_ascii(), @words.join(" ").upper_ascii())
  if @time != "all" { return found == wanted }
  ["", "’S", "’D", "’LL"].any(ending => found == "{wanted}{ending}")
    and (has_capital(run[@from..@to]) or not has_capital(@words[@from..@to]))
}

// Returns each position in the book where a note's words begin, and are all in one chapter.
fn Model.places(self, note: Note) -> List<Int> {
  var found = List<Int>()
  for at, first in @words {
    run = @words[at..].first_items(note.words.size).filter(word => word.chapter == first.chapter)
    if note.fits(run.map(word => word.text)) { found.push(at) }
  }

  found
}

// A note whose faulty words are the book's from `first` to `last`, inclusive.
data Hit { note: Note, first: Int, last: Int }

fn Note.at(self, place: Int) -> Hit {
  Hit { note: self, first: place + @from, last: place + @to - 1 }
}

fn Model.passage(self, start: Int, end: Int, hits: [Hit], paragraph_break: Str) -> Text {
  var text = ""
  for at in start..end {
    word = @words[at]
    is_faulty = hits.any(hit => hit.first <= at <= hit.last)
    opens = is_faulty and not hits.any(hit => hit.first < at <= hit.last)
    closes = is_faulty and not hits.any(hit => hit.first <= at < hit.last)
    if at > start {
      text.add(if word.starts_paragraph { paragraph_break } else { " " })
    }

    text.add("{word.before}{if opens { "[[" } else { "" }}{word.text}")
    text.add("{if closes { "]]" } else { "" }}{word.after}")
  }

  text
}

fn wrapped(lead: Str, text: Str) -> Text {
  var rows: List<Text> = [Text(lead)]
  for at, word in text.words().list() {
    if at == 0 {
      rows[0].add(word)
    } else if rows[rows.size - 1].char_count() + 1 + word.char_count() <= 76 {
      rows[rows.size - 1].add(" {word}")
    } else {
      rows.push("{" ".repeat(lead.size)}{word}")
    }
  }

  "{rows.join("\n")}\n"
}

fn underlined(title: Str) -> Text { "\n\n{title}\n{"=".repeat(title.size)}\n" }

// Says whether the sentence that the word at `at` is in has a marked word.
fn Model.is_sentence_marked(self, hits: [Hit], at: Int) -> Bool {
  var first = at, last = at
  while not @words[first].starts_sentence { first -= 1 }
  while last + 1 < @words.size and not @words[last + 1].starts_sentence { last += 1 }
  hits.any(hit => hit.first <= last and first <= hit.last)
}

// Cuts the book at each sentence's start that no fault runs across, and keeps the faulty pieces.
// If `is_joining`, it isn't cut between two marked sentences of a chapter either.
fn Model.retakes(self, hits: [Hit], has_headings: Bool, is_joining: Bool) -> List<Text> {
  var found = List<Text>(), start = 0, chapter = -1
  for end in 1..@words.size + 1 {
    if end < @words.size and not @words[end].starts_sentence { continue }
    if hits.any(hit => hit.first < end <= hit.last) { continue }
    if is_joining and end < @words.size and @words[end - 1].chapter == @words[end].chapter {
      if @is_sentence_marked(hits, end - 1) and @is_sentence_marked(hits, end) { continue }
    }

    inside = hits.filter(hit => start <= hit.first < end).sorted_by(hit => hit.first)
    if inside.size > 0 {
      first = @words[start]
      var text = ""
      if has_headings and first.chapter != chapter {
        text.add(underlined(@chapters[first.chapter].title))
      }

      chapter = first.chapter
      text.add("\nRetake {found.size + 1} (manuscript line {first.line})\n\n")
      for paragraph in @passage(start, end, inside, "\n").lines() {
        text.add("{wrapped("    ", paragraph)}\n")
      }

      for hit in inside {
        note = hit.note
        if note.time == "all" {
          if inside.any(other => other.note.line == note.line and other.first < hit.first) {
            continue
          }

          text.add(wrapped("  * ", "[see note {note.line}] \"{note.quote()}\""))
          continue
        }

        text.add(
          wrapped("  * ", "[note {note.line}] {note.time} \"{note.quote()}\": again {note.line}")
        )
      }

      found.push(text)
    }

    start = end
  }

  found
}

fn Model.listed(self, note: Note, places: [Int]) -> Text {
  var text = ""
  for place in places.first_items(5) {
    first = @words[place]
    start = max(place - 4, @words.count(word => word.chapter < first.chapter))
    end = min(place + note.words.size + 4, @words.count(word => word.chapter <= first.chapter))
    quote = @passage(start, end, [note.at(place)], " / ")
    text.add(wrapped("    - ", "{@chapters[first.chapter].title}, line {first.line}: {quote}"))
  }

  if places.size > 5 { text.add("    - and {places.size - 5} more\n") }
  text
}

const no_such_chapter = "The manuscript has no such chapter. Its chapters are listed below.\n"

fn Model.named(self, name: Str) -> List<Int> {
  List.filled_by(@chapters.size, at => at).filter(at => @chapters[at].names.has(name))
}

// Returns the positions of the chapters where a note looks, or none if its range is refused.
fn Model.scope(self, note: Note) -> List<Int>? {
  all_chapters = List.filled_by(@chapters.size, at => at)
  if note.chapter == "*" { return all_chapters }
  (from, some(to)) = note.chapter.cut_text("..") else return @named(note.chapter)
  match (@named(from), @named(to)) {
    ([], _) | (_, []) => List<Int>()
    ([first], [last]) if first <= last => all_chapters.filter(at => first <= at <= last)
    else => none
  }
}

type Outcome = hits(List<Hit>) | aside(Text)

// Returns what a note finds by itself, before any place is spared.
fn Model.outcome(self, note: Note) -> Outcome {
  if note.time == "soon" {
    return :aside("The time isn't in the form 4:07 or 1:04:07.\n")
  }

  scope = @scope(note) else return :aside("Each end has to name one chapter, in book order.\n")
  anywhere = @places(note)
  here = anywhere.filter(at => scope.has(@words[at].chapter))
  if here.size == 1 or (here.size > 1 and note.time == "all") {
    :hits(here.map(place => note.at(place)))
  } else if here.size > 1 {
    :aside("These words fit {here.size} places. Quote more, to choose one:\n{@listed(note, here)}")
  } else if scope.is_empty() {
    :aside(no_such_chapter)
  } else if anywhere.is_empty() {
    :aside("These words aren't in the manuscript.\n")
  } else {
    :aside("These words aren't in that chapter, but they are here:\n{@listed(note, anywhere)}")
  }
}

fn Hit.meets(self, others: [Hit], time: Str) -> Bool {
  others.any(other => other.note.time == time and other.first <= @last and @first <= other.last)
}

// Says how many places a note marks, and which of these retakes point to it.
fn tally(note: Note, hits: [Hit], retakes: [Text]) -> Text {
  numbers = List
    .filled_by(retakes.size, at => at + 1)
    .filter(number => retakes[number - 1].contains("[see note {note.line}]"))
    .map(number => "{number}")
  count = hits.count(hit => hit.note.line == note.line).with_noun("place", "places")
  "{count}, in retake{if numbers.size > 1 { "s" } else { "" }} {numbers.join(", ")}."
}

fn Note.entry(self) -> Text { "\n{wrapped("  * ", "[note {@line}] {@text()}")}" }

fn Model.sheet(self, all_notes: [Note], has_headings: Bool, is_joining: Bool) -> Text {
  outcomes = all_notes.map(note => @outcome(note))
  found = outcomes.flat_map(outcome => if outcome is :hits(own) { own } else { List<Hit>() })
  var hits = List<Hit>(), first_hits = List<Hit>(), set_aside = ""
  for at, note in all_notes {
    reason: Text = match outcomes[at] {
      :aside(why) => why
      :hits(own) if note.time == "except" and not own[0].meets(found, "all") =>
        "This spares nothing.\n"
      :hits(own) if note.time == "all" and own.all(hit => hit.meets(found, "except")) =>
        "Every place is spared.\n"
      :hits(own) => {
        first_hits.push(own[0])
        if note.time != "except" {
          hits.append(own.filter(hit => note.time != "all" or not hit.meets(found, "except")))
        }

        continue
      }
    }

    set_aside.add("{note.entry()}    {reason}")
  }

  retakes = @retakes(hits, has_headings, is_joining)
  exceptions = first_hits.count(hit => hit.note.time == "except")
  var page = "PICKUP SHEET\n{all_notes.size.with_noun("note", "notes")}: "
  page.add("{first_hits.size - exceptions} in {retakes.size.with_noun("retake", "retakes")}, ")
  if exceptions > 0 {
    page.add("{exceptions.with_noun("exception", "exceptions")}, ")
  }

  page.add("{all_notes.size - first_hits.size} set aside.\n")
  if hits.size > 0 {
    page.add("Read each passage whole. Faulty words are [[marked]].\n")
  }

  throughout = first_hits.filter(hit => hit.note.time is "all" | "except")
  if throughout.size > 0 { page.add("\nThroughout:\n") }
  for hit in throughout {
    spared = "Spared on manuscript line {@words[hit.first].line}."
    effect = if hit.note.time == "all" { tally(hit.note, hits, retakes) } else { spared }
    page.add(hit.note.entry() + wrapped("    ", effect))
  }

  page.add(retakes.join(""))
  if not set_aside.is_empty() {
    page.add(underlined("SET ASIDE: for a person to resolve") + set_aside)
  }

  if set_aside.contains(no_such_chapter) {
    page.add("\nThe manuscript's chapters:\n")
    for chapter in @chapters { page.add("    {chapter.title}\n") }
  }

  page
}

// Compares the sheets both without --join and with it.
fn expect_model_sheet(front: [Sentence], sections: [Section], remarks: [(Remark, Role)]) {
  model = model_of(front, sections)
  if model.words.is_empty() { return }  // The command refuses such a manuscript.

  var lines = List<Text>(), written = List<Note>()
  for (remark, role) in remarks {
    if remark.slip is some(:blank_line_before) { lines.push("") }
    note = model.note_for(remark, lines.size + 1).in_role(role)
    if remark.slip is some(:commented_out) {
      lines.push("// {note.text()}")
    } else {
      lines.push(note.text())
      written.push(note)
    }
  }

  whole = book.read(model.manuscript)
  for is_joining in [false, true] {
    expect sheet.render(whole, plan.make(whole, notes.read(lines.join("\n")), is_joining))
      == model.sheet(written, sections.size > 0, is_joining)
  }
}

test "the sheet matches a simple model" (
  front: List<Sentence>,
  sections: List<Section>,
  remarks: List<Remark>,
) {
  expect_model_sheet(front, sections, remarks.map(remark => (remark, Role.timed)))
}

test "the sheet matches the model with all notes and exceptions" (
  front: List<Sentence>,
  sections: List<Section>,
  remarks: List<(Remark, Role)>,
) {
  expect_model_sheet(front, sections, remarks)
}

// Drawn notes seldom meet, so these all begin their faults on one word, which the all note quotes
// alone.
test "the sheet matches the model where the three kinds of note meet" (
  front: List<Sentence>,
  sections: List<Section>,
  remark: Remark,
  reach: Reach,
  spelling: Spelling,
  others: List<(Few, Role)>,
) {
  long = Remark { ..remark, before: 0, after: 3, slip: none }
  word = (Remark { ..long, extra_faulty: 0, after: 0 }, Role.every_place(reach, spelling))
  var remarks =
    others.first_items(4).map(((extra_faulty, role)) => (Remark { ..long, extra_faulty }, role))
  remarks.insert(remarks.size / 2, word)
  expect_model_sheet(front, sections, remarks)
}

test "the sheet matches the model for each way that an exception overlaps an all note" {
  front = [Shape.endings, Shape.plain, Shape.titled].map(shape => {
    Sentence { gap: :space, shape, first: :bo, second: :cy, is_wrapped: true }
  })

  word = Remark { at: 0, before: 0, extra_faulty: 0, after: 0, name: 0, slip: none }
  role = Role.every_place(:star, each(Spelling.all))
  for at in 1..8 {
    for shift in 0..3 {
      for (extra_faulty, extra_spared) in [(0, 0), (0, 1), (1, 0), (1, 1)] {
        every_place = Remark { ..word, at: u8(at), extra_faulty }
        spared = Remark { ..word, at: u8(at + shift - 1), extra_faulty: extra_spared, after: 2 }
        expect_model_sheet(front, [], [(every_place, role), (spared, Role.exception(:upper))])
      }
    }
  }
}

test "the sheet matches the model for each choice of marked sentences and headings" {
  sentence = Sentence {
    gap: each(Gap.all),
    shape: :plain,
    first: :bo,
    second: :cy,
    is_wrapped: false,
  }

  front = [sentence, Sentence { ..sentence, first: :ann }]
  sections = [
    Section { heading: :numbered, is_spaced: true, sentences: [front[0]] },
    Section { heading: :deeper, is_spaced: true, sentences: [front[1]] },
    Section { heading: :titled, is_spaced: true, sentences: [] },
  ]

  // Each set of sentences gets a note on the whole of each.
  words = model_of(front, sections).words
  var choices: List<List<(Remark, Role)>> = [[]]
  for at, word in words {
    if not word.starts_sentence { continue }
    extra_faulty: Few = if words[at + 1].starts_sentence { 0 } else { 1 }
    remark = Remark { at: u8(at), before: 0, extra_faulty, after: 0, name: 0, slip: none }
    choices.append(choices.map(remarks => remarks + [(remark, Role.timed)]))
  }

  expect choices.size == 128
  for remarks in choices { expect_model_sheet(front, sections, remarks) }
}

test "the sheet matches the model for each heading below each other" {
  sentence = Sentence { gap: :space, shape: :plain, first: :bo, second: :cy, is_wrapped: false }
  sections = [each(Heading.all), each(Heading.all)].map(heading => {
    Section { heading, is_spaced: true, sentences: [sentence] }
  })

  // Both notes name the first chapter, and quote a word that's below each heading.
  at = u8(sections[0].heading.text.words().count())
  remark = Remark { at, before: 0, extra_faulty: 0, after: 0, name: 0, slip: none }
  expect_model_sheet([], sections, [
    (remark, Role.timed),
    (remark, Role.every_place(:chapter, :lower)),
  ])
}
