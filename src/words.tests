// How a file is divided into lines, and a paragraph into words with their keys and punctuation.
import server/scenarios
import ./helpers { expect_sheet, sheet_for }

fn pieces(text: Str) -> Text {
  split(text).map(word => "{word.opening}<{word.text}>{word.closing}").join("|")
}

test "punctuation goes with the word that it belongs to" {
  expect pieces(`"Go," he said. "Now!"`) == `"<Go>," |<he> |<said>. |"<Now>!"`
  expect pieces("wait . . . what — no") == "<wait> . . . |<what> — |<no>"
  expect pieces(`Yes. ". . . and`) == `<Yes>. |". . . <and>`
  expect pieces(`no.' " He`) == `<no>.' " |<He>`
  expect pieces("dit. « Oui » (so)") == "<dit>. |« <Oui> » |(<so>)"
}

test "apostrophes and the marks inside numbers don't split a word" {
  expect keys("We'll pay $1,000.50, well-known.") == ["we'll", "pay", "1,000.50", "well", "known"]
  expect keys("'Tis the boys' ball") == ["tis", "the", "boys", "ball"]
}

test "keys ignore how a word was typeset" {
  expect keys("DON’T Café cafe\u{301} ﬁne won\u{ad}der Straße")
    == ["don't", "cafe", "cafe", "fine", "wonder", "strasse"]
}

test "a word knows its line" {
  expect split("a b\nc,\n\"d", first_line: 7).map(word => word.line) == [7, 7, 8, 9]
}

expect split("").is_empty() and split(" * * * ").is_empty()

table Piece | text: Str {
  letter    | "a"
  accented  | "É"
  digit     | "1"
  space     | " "
  no_break  | "\u{a0}"
  newline   | "\n"
  period    | "."
  quote     | "\""
  single    | "'"
  curly     | "“"
  dash      | "—"
}

test "the words join to give the prose back" (parts: List<Piece>) {
  prose = parts.map(part => part.text).join("")
  words = split(prose)
  if words.is_empty() {
    expect not parts.any(part => part is :letter | :accented | :digit)
    return
  }

  expect words.map(word => "{word.opening}{word.text}{word.closing}").join("")
    == unicode.words(prose).join(" ")
}

test "every letter of Latin-1 and Latin Extended-A can be typed in plain letters" {
  for code in u32(0xc0)..0x180 {
    c = Char.of(code) else panic("it's below the surrogates")
    if unicode.is_letter(c) { expect (c, key_of("{c}").is_ascii()) == (c, true) }
  }
}

test "italics and bold around a word don't change its keys" {
  word = each("Titanic", "R2", "Café", "well-read")
  ending = each("", "'s", "’s deck", "’ll", "’ deck", ".")
  mark = each("_", "*", "**", "_**")
  expect keys("the {mark}{word}{mark}{ending}") == keys("the {word}{ending}")
}

// --- Lines and byte order marks ---

expect lines("\u{feff}a\r\nb\rc\n\nd") == ["a", "b", "c", "", "d"]

// One of each kind of line, in either file.
table FileLine | text: Str {
  heading      | "Chapter 1"
  marked       | "# 2"
  deeper       | "## Noon"
  blank        | ""
  scene_break  | "* * *"
  sentence     | "Tom ran."
  question     | "“Why?”"
  tag          | "Tom asked the maid."
  timed        | "1 | 0:01 | maid"
  everywhere   | "* | all | Tom"
  remark       | "// more"
}

type MarkCount = Int where 0 <= it <= 2  // An empty file leaves its mark before the next one's.

test "byte order marks at the start of any line change nothing on the sheet" (
  drawn: List<(MarkCount, FileLine)>,
) {
  lines = drawn + [(MarkCount(1), FileLine.everywhere)]
  plain = lines.map(((_, line)) => line.text).join("\n")
  marked = lines.map(((count, line)) => "{"\u{feff}".repeat(count)}{line.text}").join("\n")
  expect sheet_for(marked, plain) == sheet_for(plain, plain)
  expect sheet_for(plain, marked) == sheet_for(plain, plain)
}

// --- Whole sheets ---

test "files that were joined keep their headings, notes and remarks" with scenarios {
  expect_sheet(
    """
      \u{feff}Chapter 1

      Tom ran.

      \u{feff}Chapter 2

      Tom sat.

      \u{feff}# The Keeper

      \u{feff}Tom hid.

      """,
    """
      \u{feff}1 | all | Tom
      \u{feff}// the second batch
      2 | 0:05 | sat
      \u{feff}The Keeper | all | hid

      """,
    """
      3 notes: 3 in 3 retakes, 0 set aside.

      Throughout:

        * [note 1] 1 | all | Tom
          1 place, in retake 1.

        * [note 4] The Keeper | all | hid
          1 place, in retake 3.


      Chapter 1
      =========

      Retake 1 (manuscript line 3)

          [[Tom]] ran.

        * [see note 1] "Tom"


      Chapter 2
      =========

      Retake 2 (manuscript line 7)

          Tom [[sat]].

        * [note 3] 0:05 "sat"


      The Keeper
      ==========

      Retake 3 (manuscript line 11)

          Tom [[hid]].

        * [see note 4] "hid"

      """,
  )
}
