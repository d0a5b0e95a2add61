fn sheet_for(manuscript: Str, file: Str) -> Text {
  whole = book.read(manuscript)
  render(whole, plan.make(whole, notes.read(file)))
}

// Returns the sheet for notes on these words of chapter 1.
fn sheet_on(manuscript: Str, quotes: [Str]) -> Text {
  sheet_for(manuscript, quotes.map(quote => "1 | 0:01 | {quote}").join("\n"))
}

test "marks go around the words, inside their punctuation" {
  expect sheet_on("Hi. “Is it\nyou?” she  asked. Bye.", ["is", "you she"])
    .contains("\n\n    “[[Is]] it [[you?” she]] asked.\n\n")
}

test "faults that overlap share marks, and neighbors don't" {
  expect sheet_on("One two three four five.", ["two three", "one two three four", "two", "five"])
    .contains("    [[One two three four]] [[five]].\n")
}

test "a retake keeps its paragraphs" {
  expect sheet_on("He left.\n\nShe stayed.", ["left she"])
    .contains("    He [[left.\n\n    She]] stayed.\n")
}

test "long text is wrapped to the page" {
  rows =
    sheet_for("Go {"très très loin ".repeat(20)}now.", "1 | 0:01 | now | {"slower ".repeat(30)}")
  expect rows.lines().all(row => row.char_count() <= 76)
  expect rows.count("très") == 40 and rows.count("slower") == 30
}

test "a long list of places is cut short, and counted" {
  page = sheet_on("no ".repeat(9), ["no"])
  expect page.contains("fit 9 places") and page.count("[[no]]") == 5
  expect page.ends_with("    - and 4 more\n")
}

test "control characters don't reach the terminal" {
  page = sheet_for("# 1. A\u{1b}\nIt \u{1b} rained.", "1 | 0:01 | it | \u{1b}[2J\n\u{1b}[2J")
  expect page.count("\u{fffd}") == 4 and not page.contains("\u{1b}")
}

expect sheet_for("It rained.", "") == "PICKUP SHEET\n0 notes: 0 in 0 retakes, 0 set aside.\n"

test "a listed place shows its breaks, and doesn't stop inside an abbreviation" {
  expect sheet_for("# 1\nGo.\n# 2\nWe left at about 6 p.m. today.", "1 | 0:01 | we")
    .ends_with("    - 2, line 4: 2 / [[We]] left at about 6\n")
  expect sheet_for("# 1\nGo.\n# 2\nWe left at 6 p.m. today.", "1 | 0:01 | we")
    .ends_with("    - 2, line 4: 2 / [[We]] left at 6 p.m.\n")
}

table Piece | text: Str {
  word      | "wörd"
  long_word | "Llanfairpwllgwyngyllgogerychwyrndrobwllllantysiliogogogoch"
  wide      | "漢字"
  digit     | "7"
  space     | " "
  no_break  | "\u{a0}"
  tab       | "\t"
  period    | "."
  question  | "?"
  quote     | "\""
  opening   | "“"
  closing   | "’"
  dash      | "—"
  star      | "*"
  hash      | "#"
  bracket   | "("
}

// A line of prose. It has at least one word, and begins with no #, which would make it a heading.
data Row { before: List<Piece>, after: List<Piece> }

fn Row.text(self) -> Text {
  lead = if @before.has(:hash) { "(" } else { "" }
  "{lead}{@before.map(piece => piece.text).join("")}x{@after.map(piece => piece.text).join("")}"
}

fn on_one_line(text: Str) -> Text { unicode.words(text).join(" ") }

test "a retake of a whole chapter is the manuscript's own text, wrapped to the page" (
  title: List<Piece>,
  paragraphs: List<(Row, Row?)>,
) {
  heading = "1. {title.map(piece => piece.text).join("")}x{each("", "#", "?")}"
  prose = paragraphs.map(((first, second)) => "{first.text()}\n{second?.text() else ""}")
  expected = List.filled(1, heading) + prose + ["The end"]
  page = sheet_on("# {expected.join("\n\n")}", [on_one_line(expected.join(" "))])
  script = page.cut_text("(manuscript line 1)\n\n").1?.cut_text("\n\n  * [note 1]").0 else ""
  expect script.split_text("\n\n").map(on_one_line)
    == "[[{expected.map(on_one_line).join("\n")}]]".lines().map(on_one_line)
  expect script.lines().all(row => unicode.display_width(row) <= 76 or unicode.words(row).size == 1)
}

// The rest of this file compares the sheet with a slow model. The model builds its book from known
// sentences, so it shares no code with the program.
table Name | text: Str {
  ann      | "Ann"
  bo       | "Bo"
  cy       | "Cy"
  di       | "Di"
  eve      | "Eve"
}

// Each sentence has two names, and a note quotes names from one or both sides of a boundary.
table Shape | before: Str | between: Str | after: Str {
  plain     | ""          | ", "         | "."
  titled    | "Dr. "      | " "          | "!"
  speech    | "\""        | " "          | "?\" she asked."
}

data Sentence { shape: Shape, first: Name, second: Name }
data Remark { is_first_chapter: Bool, first: Name, second: Name? }

// Returns a sentence's words, with none for each one that isn't a name.
fn Sentence.slots(self) -> List<Name?> {
  match @shape {
    :plain => [@first, @second]
    :titled => [none, @first, @second]
    :speech => [@first, @second, none, none]
  }
}

// A remark that fits one place. Each name is given as its sentence, and 0 or 1 for its side.
data Hit { note: Int, remark: Remark, from: (Int, Int), to: (Int, Int) }

fn Remark.quote(self) -> Text {
  if @second is some(second) { "{@first.text} {second.text}" } else { @first.text }
}

fn hits(chapter: [Sentence], note: Int, remark: Remark) -> List<Hit> {
  var slots = List<(Name?, (Int, Int))>(), found = List<Hit>()
  for index, sentence in chapter {
    var side = 0
    for name in sentence.slots() {
      slots.push((name, (index, side)))
      if name is not none { side += 1 }
    }
  }

  for at, (name, from) in slots {
    if name != remark.first { continue }
    if remark.second is none {
      found.push(Hit { note, remark, from, to: from })
    } else if slots.get(at + 1) is some((next, to)) and next == remark.second {
      found.push(Hit { note, remark, from, to })
    }
  }

  found
}

fn marked_name(name: Name, at: (Int, Int), placed: [Hit]) -> Text {
  opens = placed.any(hit => hit.from == at) and not placed.any(hit => hit.from < at <= hit.to)
  closes = placed.any(hit => hit.to == at) and not placed.any(hit => hit.from <= at < hit.to)
  "{if opens { "[[" } else { "" }}{name.text}{if closes { "]]" } else { "" }}"
}

fn Sentence.text(self, index: Int, placed: [Hit]) -> Text {
  first = marked_name(@first, (index, 0), placed)
  second = marked_name(@second, (index, 1), placed)
  "{@shape.before}{first}{@shape.between}{second}{@shape.after}"
}

// Returns the text of each of a chapter's retakes, with its notes. Sentence 0 is on `first_line`.
fn model_retakes(chapter: [Sentence], placed: [Hit], first_line: Int) -> List<Text> {
  var found = List<Text>(), start = 0, passage = ""
  for index, sentence in chapter {
    passage.add(" {sentence.text(index, placed)}")
    if placed.any(hit => hit.from.0 == index and hit.to.0 > index) { continue }
    inside = placed.filter(hit => start <= hit.from.0 <= index).sorted_by(hit => hit.from)
    listed = inside.map(hit => " * [note {hit.note}] 0:01 \"{hit.remark.quote()}\": again").join("")
    if inside.size > 0 {
      found.push("(manuscript line {first_line + start}){passage}{listed}")
    }

    start = index + 1
    passage.clear()
  }

  found
}

test "the sheet matches a simple model" (
  one: List<Sentence>,
  two: List<Sentence>,
  remarks: List<Remark>,
) {
  var lines = List<Text>(), expected = "", retake_count = 0, set_aside = List<Int>()
  for number, chapter in [one, two] {
    var placed = List<Hit>()
    for at, remark in remarks {
      if remark.is_first_chapter != (number == 0) { continue }
      if hits(chapter, at + 1, remark) is [hit] { placed.push(hit) } else { set_aside.push(at + 1) }
    }

    lines.push("Chapter {number + 1}")
    if placed.size > 0 { expected.add(" Chapter {number + 1} =========") }
    for retake in model_retakes(chapter, placed, lines.size + 1) {
      retake_count += 1
      expected.add(" Retake {retake_count} {retake}")
    }

    for sentence in chapter { lines.push(sentence.text(0, [])) }
  }

  file = remarks.map(
    remark => "{if remark.is_first_chapter { 1 } else { 2 }} | 0:01 | {remark.quote()} | again"
  )
  page = sheet_for(lines.join("\n"), file.join("\n")).words().list().join(" ")
  (retake_part, set_aside_part) = page.cut_text(" SET ASIDE:")
  expect (retake_part.cut_text("[[marked]].").1 else "") == expected
  listed = (set_aside_part else "").split_text("* [note ").list()[1..]
  expect listed.map(entry => entry.cut(']').0.to_int())
    == set_aside.sorted().map(note => some(note))
}
