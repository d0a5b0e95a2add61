// What's printed: a retake's marks, the layout and the quotes that are suggested.
import server/scenarios
import ./helpers { expect_sheet, on_one_line, sheet_for }

// Returns the sheet for notes on these words of chapter 1.
fn sheet_on(manuscript: Str, quotes: [Str]) -> Text {
  sheet_for(manuscript, quotes.map(quote => "1 | 0:01 | {quote}").join("\n"))
}

// --- Marks ---

test "marks go around the words, inside their punctuation" {
  expect sheet_on("Hi. “Is it\nyou?” she  asked. Bye.", ["is", "you she"])
    .contains("\n\n    “[[Is]] it [[you?” she]] asked.\n\n")
}

test "faults that overlap share marks, and neighbors don't" {
  expect sheet_on("One two three four five.", ["two three", "one two three four", "two", "five"])
    .contains("    [[One two three four]] [[five]].\n")
}

test "a retake keeps its paragraphs" {
  expect sheet_on("He left.\n\nShe stayed.", ["left she"])
    .contains("    He [[left.\n\n    She]] stayed.\n")
}

// --- Layout ---

test "long text is wrapped to the page" {
  rows =
    sheet_for("Go {"très très loin ".repeat(20)}now.", "1 | 0:01 | now | {"slower ".repeat(30)}")
  expect rows.lines().all(row => row.char_count() <= 76)
  expect rows.count("très") == 40 and rows.count("slower") == 30
}

test "control characters don't reach the terminal" {
  page = sheet_for("# 1. A\u{1b}\nIt \u{1b} rained.", "1 | 0:01 | it | \u{1b}[2J\n\u{1b}[2J")
  expect page.count("\u{fffd}") == 4 and not page.contains("\u{1b}")
}

expect sheet_for("It rained.", "") == "PICKUP SHEET\n0 notes: 0 in 0 retakes, 0 set aside.\n"

test "a retake points to an all note once, at its first place, and ties go by the notes file" {
  page = sheet_for("So no, no, no more.", "1 | 0:01 | more\n1 | all | no no\n1 | 0:02 | so [[no]]")
  expect page == """
    PICKUP SHEET
    3 notes: 3 in 1 retake, 0 set aside.
    Read each passage whole. Faulty words are [[marked]].

    Throughout:

      * [note 2] 1 | all | no no
        2 places, in retake 1.

    Retake 1 (manuscript line 1)

        So [[no, no, no]] [[more]].

      * [see note 2] "no no"
      * [note 3] 0:02 "so [[no]]"
      * [note 1] 0:01 "more"

    """
}

test "a long list of retakes is given whole, and wrapped to the page" {
  page = sheet_for("Go, go. ".repeat(40), "1 | all | go")
  numbers = List.filled_by(40, index => "{index + 1}").join(", ")
  expect on_one_line(page).contains("| go 80 places, in retakes {numbers}. Retake 1 ")
  expect page.lines().all(row => row.size <= 76)
}

test "exceptions are listed and counted even if no retake is left" {
  expect sheet_for("So\nlong.", "1 | except | so long\n* | all | long\n1 | except | long")
    .starts_with("""
      PICKUP SHEET
      3 notes: 0 in 0 retakes, 2 exceptions, 1 set aside.

      Throughout:

        * [note 1] 1 | except | so long
          Spared on manuscript line 1.

        * [note 3] 1 | except | long
          Spared on manuscript line 2.


      SET ASIDE
      """)
}

table Piece | text: Str {
  word      | "wörd"
  long_word | "Llanfairpwllgwyngyllgogerychwyrndrobwllllantysiliogogogoch"
  wide      | "漢字"
  digit     | "7"
  space     | " "
  no_break  | "\u{a0}"
  tab       | "\t"
  period    | "."
  question  | "?"
  quote     | "\""
  opening   | "“"
  closing   | "’"
  dash      | "—"
  star      | "*"
  hash      | "#"
  bracket   | "("
}

fn spell(pieces: [Piece]) -> Text { pieces.map(piece => piece.text).join("") }

// A line of prose. It has at least one word, and begins with no #, which would make it a heading.
data Row { before: List<Piece>, after: List<Piece> }

fn Row.text(self) -> Text {
  lead = if @before.has(:hash) { "(" } else { "" }
  "{lead}{spell(@before)}x{spell(@after)}"
}

test "a retake of a whole chapter is the manuscript's own text, wrapped to the page" (
  title: List<Piece>,
  paragraphs: List<(Row, Row?)>,
) {
  heading = "1. {spell(title)}x{each("", "#", "?")}"
  prose = paragraphs.map(((first, second)) => "{first.text()}\n{second?.text() else ""}")
  expected = List.filled(1, heading) + prose + ["The end"]
  page = sheet_on("# {expected.join("\n\n")}", [on_one_line(expected.join(" "))])
  script = page.cut_text("(manuscript line 1)\n\n").1?.cut_text("\n\n  * [note 1]").0 else ""
  expect script.split_text("\n\n").map(on_one_line)
    == "[[{expected.map(on_one_line).join("\n")}]]".lines().map(on_one_line)
  expect script.lines().all(row => unicode.display_width(row) <= 76 or unicode.words(row).size == 1)
}

test "each note is listed once, whatever its line and the manuscript hold" (
  rows: List<Row>,
  written: List<(List<Piece>, List<Piece>, List<Piece>, Bool)>,
) {
  lines = written.map(((before, faulty, after, is_readable)) => {
    "1 | {if is_readable { "0:01" } else { "" }} | {spell(before)}[[{spell(faulty)}]]{spell(after)}"
  })

  page = sheet_for(rows.map(row => row.text()).join("\n"), lines.join("\n"))
  expect page.count("[note ") == lines.size
  for number in 1..lines.size + 1 { expect page.count("\n  * [note {number}] ") == 1 }
}

// --- Suggested quotes ---

test "a long list of places is cut short, and counted" {
  page = sheet_on("no ".repeat(9), ["no"])
  expect page.contains("fit 9 places") and page.count("[[no]]") == 5
  expect page.ends_with("    - and 4 more\n")
}

test "a listed place shows its breaks, and doesn't stop inside an abbreviation" {
  expect sheet_for("# 1\nGo.\n# 2\nWe left at about 6 p.m. today.", "1 | 0:01 | we")
    .ends_with("    - 2, line 4: 2 / [[We]] left at about 6\n")
  expect sheet_for("# 1\nGo.\n# 2\nWe left at 6 p.m. today.", "1 | 0:01 | we")
    .ends_with("    - 2, line 4: 2 / [[We]] left at 6 p.m.\n")
  expect sheet_for("# 1\nGo.\n# 2\nAt 6 p.m. we all had left.", "1 | 0:01 | left")
    .ends_with("    - 2, line 4: p.m. we all had [[left]].\n")
}

// Returns the quotes that the sheet suggests for its last note.
fn suggestions(page: Str) -> List<Text> {
  page.split_text("\n    - ")
    .list()[1..]
    .map(item => Text(on_one_line(item).cut_text(": ").1 else ""))
}

test "a suggested quote chooses its place, though the manuscript has a bar" {
  manuscript = "It said Stop | Go. He left. She ran and left."
  quote = suggestions(sheet_on(manuscript, ["left"]))[0]
  expect sheet_on(manuscript, [quote]).contains("\n    He [[left]].\n")
}

table Filler | text: Str {
  space      | " "
  bar        | " | "
  tight_bar  | "|"
  tab        | "\t"
  period     | ". "
  paragraph  | ".\n\n"
  quotes     | "?” “"
  brackets   | "] ["
  opens      | " [["
  closes     | "]] "
  tight_runs | "]]][[["
}

test "any suggested quote can be pasted back, and marks the same word" (fillers: List<Filler>) {
  var manuscript = "Start "
  for at, filler in fillers.first_items(8) { manuscript.add("w{at}{filler.text}") }
  manuscript.add("left now. Nobody else had ever left.")
  quotes = suggestions(sheet_on(manuscript, ["left"]))
  expect quotes.size == 2
  expect on_one_line(sheet_on(manuscript, [quotes[0]])).contains("[[left]] now. * [note 1]")
}

// --- The manuscript's own square brackets ---

// Punctuation as the manuscript has it, and as the sheet has to show it.
table Brackets | written: Str | shown: Str {
  nothing      | ""           | ""
  open         | "["          | "["
  close        | "]"          | "]"
  two_open     | "[["         | "(("
  two_close    | "]]"         | "))"
  three_open   | "[[["        | "((("
  three_close  | "]]]"        | ")))"
  empty        | "[]"         | "[]"
  facing       | "]["         | "]["
  nested       | "[[]]"       | "(())"
  uneven       | "[[]"        | "((]"
  in_round     | "(["         | "(["
  parted       | "[_["        | "[_["
}

// A word with brackets on each side. If `is_tight`, a dash follows it in place of a space.
data Bracketed { before: Brackets, after: Brackets, is_tight: Bool }

fn with_brackets(items: [Bracketed], faulty: Int?) -> Text {
  var text = ""
  for at, item in items {
    word = if at == faulty { "[[w{at}]]" } else { "w{at}" }
    text.add(
      if faulty is none {
        "{item.before.written}{word}{item.after.written}"
      } else {
        "{item.before.shown}{word}{item.after.shown}"
      }
    )

    text.add(if item.is_tight { "—" } else { " " })
  }

  text
}

// Expects each word to be marked alone in its retake, by a quote that the sheet suggested.
fn expect_just_faults_marked(items: [Bracketed]) {
  manuscript = "So {with_brackets(items, none)}ended. Or else it was not w0 w1 w2."
  for faulty in 0..items.size {
    script = "So {with_brackets(items, faulty)}ended."
    quote = suggestions(sheet_on(manuscript, ["w{faulty}"]))[0]
    expect quote.starts_with(script)
    expect on_one_line(sheet_on(manuscript, [quote])).contains("line 1) {script} * [note 1]")
  }
}

test "just the faulty word is marked, and its quote is accepted, among any brackets" (
  items: (Bracketed, Bracketed, Bracketed),
) {
  expect_just_faults_marked([items.0, items.1, items.2])
}

test "every bracket can stand on each side of a faulty word" {
  item = Bracketed { before: each(Brackets.all), after: each(Brackets.all), is_tight: false }
  expect_just_faults_marked([item])
}

test "a chapter's title and a note's own text keep their brackets" {
  page = sheet_for("# 1. [[Up]] now\nSo.", "1 | 0:01 | [[now]] | not [[up]]")
  expect page.contains("\n1. [[Up]] now\n=")
  expect page.ends_with("    1. ((Up)) [[now]]\n\n  * [note 1] 0:01 \"[[now]]\": not [[up]]\n")
}

// --- Whole sheets ---

test "a retake shows the manuscript's double brackets as round ones" with scenarios {
  expect_sheet(
    """
      Chapter 1

      The screen said [[Level Up]] in gold. Then [[[Quest Done]]] flashed. A small [note] stayed.

      """,
    "1 | 0:03 | gold | click\n1 | 0:05 | Quest Done | too fast\n1 | 0:08 | stayed | plosive\n",
    """
      3 notes: 3 in 3 retakes, 0 set aside.


      Chapter 1
      =========

      Retake 1 (manuscript line 3)

          The screen said ((Level Up)) in [[gold]].

        * [note 1] 0:03 "gold": click

      Retake 2 (manuscript line 3)

          Then ((([[Quest Done]]))) flashed.

        * [note 2] 0:05 "Quest Done": too fast

      Retake 3 (manuscript line 3)

          A small [note] [[stayed]].

        * [note 3] 0:08 "stayed": plosive

      """,
  )
}

test "a suggested quote shows double brackets as round, and can be pasted back" with scenarios {
  expect_sheet(
    "Chapter 1\n\nIt said [[Level Up]] in gold. Then it said [[Quest Done]] in gold.\n",
    "1 | 0:03 | gold | click\n1 | 0:07 | said ((Quest Done)) in [[gold]]. | plosive\n",
    """
      2 notes: 1 in 1 retake, 1 set aside.


      Chapter 1
      =========

      Retake 1 (manuscript line 3)

          Then it said ((Quest Done)) in [[gold]].

        * [note 2] 0:07 "said ((Quest Done)) in [[gold]].": plosive


      SET ASIDE: for a person to resolve
      ==================================

        * [note 1] 1 | 0:03 | gold | click
          These words fit 2 places. Quote more, to choose one:
          - Chapter 1, line 3: said ((Level Up)) in [[gold]]. Then it said ((Quest
          - Chapter 1, line 3: said ((Quest Done)) in [[gold]].

      """,
    exit_code: 1,
  )
}

test "a note that fits seven places lists five, and counts the rest" with scenarios {
  expect_sheet(
    "Chapter 1\n\nNo, no, no, no, no, no, no!\n",
    "1 | 0:01 | no\n",
    """
      1 note: 0 in 0 retakes, 1 set aside.


      SET ASIDE: for a person to resolve
      ==================================

        * [note 1] 1 | 0:01 | no
          These words fit 7 places. Quote more, to choose one:
          - Chapter 1, line 3: Chapter 1 / [[No]], no, no, no, no,
          - Chapter 1, line 3: Chapter 1 / No, [[no]], no, no, no, no,
          - Chapter 1, line 3: Chapter 1 / No, no, [[no]], no, no, no, no!
          - Chapter 1, line 3: 1 / No, no, no, [[no]], no, no, no!
          - Chapter 1, line 3: No, no, no, no, [[no]], no, no!
          - and 2 more

      """,
    exit_code: 1,
  )
}
