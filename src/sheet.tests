fn sheet_for(manuscript: Str, file: Str) -> Text {
  whole = book.read(manuscript)
  render(whole, plan.make(whole, notes.read(file)))
}

// Returns the sheet for notes on these words of chapter 1.
fn sheet_on(manuscript: Str, quotes: [Str]) -> Text {
  sheet_for(manuscript, quotes.map(quote => "1 | 0:01 | {quote}").join("\n"))
}

test "marks go around the words, inside their punctuation" {
  expect sheet_on("Hi. “Is it\nyou?” she  asked. Bye.", ["is", "you she"])
    .contains("\n\n    “[[Is]] it [[you?” she]] asked.\n\n")
}

test "faults that overlap share marks, and neighbors don't" {
  expect sheet_on("One two three four five.", ["two three", "one two three four", "two", "five"])
    .contains("    [[One two three four]] [[five]].\n")
}

test "a retake keeps its paragraphs" {
  expect sheet_on("He left.\n\nShe stayed.", ["left she"])
    .contains("    He [[left.\n\n    She]] stayed.\n")
}

test "long text is wrapped to the page" {
  rows =
    sheet_for("Go {"très très loin ".repeat(20)}now.", "1 | 0:01 | now | {"slower ".repeat(30)}")
  expect rows.lines().all(row => row.char_count() <= 76)
  expect rows.count("très") == 40 and rows.count("slower") == 30
}

test "a long list of places is cut short, and counted" {
  page = sheet_on("no ".repeat(9), ["no"])
  expect page.contains("fit 9 places") and page.count("[[no]]") == 5
  expect page.ends_with("    - and 4 more\n")
}

test "control characters don't reach the terminal" {
  page = sheet_for("# 1. A\u{1b}\nIt \u{1b} rained.", "1 | 0:01 | it | \u{1b}[2J\n\u{1b}[2J")
  expect page.count("\u{fffd}") == 4 and not page.contains("\u{1b}")
}

expect sheet_for("It rained.", "") == "PICKUP SHEET\n0 notes: 0 in 0 retakes, 0 set aside.\n"

test "a listed place shows its breaks, and doesn't stop inside an abbreviation" {
  expect sheet_for("# 1\nGo.\n# 2\nWe left at about 6 p.m. today.", "1 | 0:01 | we")
    .ends_with("    - 2, line 4: 2 / [[We]] left at about 6\n")
  expect sheet_for("# 1\nGo.\n# 2\nWe left at 6 p.m. today.", "1 | 0:01 | we")
    .ends_with("    - 2, line 4: 2 / [[We]] left at 6 p.m.\n")
}
