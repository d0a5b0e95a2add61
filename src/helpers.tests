// What the tests of several modules share.
import unicode
import server/scenarios { CommandResult, run_command, write_file }
import ./book { Chapter }
import ./headings { Heading }
import ./main
import ./notes
import ./plan { Plan }
import ./sheet

// Returns the sheet for a manuscript and its notes, without running the command.
pub fn sheet_for(manuscript: Str, note_file: Str) -> Text {
  whole = book.read(manuscript)
  sheet.render(whole, plan.make(whole, notes.read(note_file)))
}

// Adds the lines that are the same on every sheet: one above its summary, and one below that if it
// has any retakes.
fn with_banner(page: Str) -> Text {
  (summary, some(rest)) = page.cut('\n') else panic("the summary is a whole line")
  advice = "Read each passage whole. Faulty words are [[marked]].\n"
  "PICKUP SHEET\n{summary}\n{if rest.contains("\nRetake 1 ") { advice } else { "" }}{rest}"
}

// Runs the real command on a simulated machine, and compares all that it prints, byte for byte.
// `expected` is the sheet without its banner.
pub fn expect_sheet(
  manuscript: Str,
  note_file: Str,
  expected: Str,
  exit_code: u8 = 0,
  args: Str = "book notes",
) {
  scenarios.run(main.main, autostart: false, () => {
    write_file("book", manuscript)
    write_file("notes", note_file)
    expect run_command(args) == CommandResult { exit_code, stdout: with_banner(expected) }
  })
}

pub fn on_one_line(text: Str) -> Text { unicode.words(text).join(" ") }

// Takes a manuscript with "/ " before each sentence but the first, and expects those to be found.
pub fn expect_sentences(marked: Str) {
  whole = book.read(marked.replace("/ ", ""))
  var found = ""
  for at, word in whole.words {
    if at > 0 and whole.starts_sentence[at] { found.add("/ ") }
    found.add("{word.opening}{word.text}{word.closing}")
    found.add(match word.break_after {
      :inline => ""
      :paragraph => "\n\n"
      :section => " "
    })
  }

  expect found.trim() == marked.split_text("\n\n").map(on_one_line).join("\n\n")
}

// A word of each kind that bears on where a sentence ends.
pub table Token | text: Str {
  name          | "Reyes"
  starter       | "The"
  verb          | "asked"
  title         | "Dr"
  may_end       | "St"
  before_number | "No"
  number        | "5"
  initial       | "E"
  pronoun       | "I"
  dotted        | "Ph.D"
  letter        | "g"
}

pub table Marks | before: Str | after: Str {
  period        | ""          | "."
  bare          | ""          | ""
  question      | ""          | "?"
  ellipsis      | ""          | "…"
  opens         | "“"         | "."
  closes        | ""          | "!”"
  aside         | "("         | ".)"
}

pub fn spell(token: Token, marks: Marks) -> Text { "{marks.before}{token.text}{marks.after}" }

pub fn titles(chapters: [Chapter]) -> List<Text> { chapters.map(chapter => Text(chapter.title())) }
pub fn titles_in(manuscript: Str) -> List<Text> { titles(book.read(manuscript).chapters) }

// Returns the lines of the notes in each retake.
pub fn lines_by_retake(decided: Plan) -> List<List<Int>> {
  decided.retakes.map(retake => retake.pickups.map(pickup => pickup.note.line))
}

// Returns the heading that a line is, if it's the whole manuscript.
pub fn heading_of(line: Str) -> Heading? { headings.read([Text(line)], 0, none) }
