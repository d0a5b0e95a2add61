fn pieces(text: Str) -> Text {
  split(text).map(word => "{word.opening}<{word.text}>{word.closing}").join("|")
}

test "punctuation goes with the word that it belongs to" {
  expect pieces(`"Go," he said. "Now!"`) == `"<Go>," |<he> |<said>. |"<Now>!"`
  expect pieces("wait . . . what — no") == "<wait> . . . |<what> — |<no>"
  expect pieces(`Yes. ". . . and`) == `<Yes>. |". . . <and>`
  expect pieces(`no.' " He`) == `<no>.' " |<He>`
  expect pieces("dit. « Oui » (so)") == "<dit>. |« <Oui> » |(<so>)"
}

test "apostrophes and the marks inside numbers don't split a word" {
  expect keys("We'll pay $1,000.50, well-known.") == ["we'll", "pay", "1,000.50", "well", "known"]
  expect keys("'Tis the boys' ball") == ["tis", "the", "boys", "ball"]
}

test "keys ignore how a word was typeset" {
  expect keys("DON’T Café cafe\u{301} ﬁne won\u{ad}der Straße")
    == ["don't", "cafe", "cafe", "fine", "wonder", "strasse"]
}

test "a word knows its line" {
  expect split("a b\nc,\n\"d", first_line: 7).map(word => word.line) == [7, 7, 8, 9]
}

expect split("").is_empty() and split(" * * * ").is_empty()

table Piece | text: Str {
  letter    | "a"
  accented  | "É"
  digit     | "1"
  space     | " "
  no_break  | "\u{a0}"
  newline   | "\n"
  period    | "."
  quote     | "\""
  single    | "'"
  curly     | "“"
  dash      | "—"
}

test "the words join to give the prose back" (parts: List<Piece>) {
  prose = parts.map(part => part.text).join("")
  words = split(prose)
  if words.is_empty() {
    expect not parts.any(part => part is :letter | :accented | :digit)
    return
  }

  expect words.map(word => "{word.opening}{word.text}{word.closing}").join("")
    == unicode.words(prose).join(" ")
}

expect lines("\u{feff}a\r\nb\rc\n\nd") == ["a", "b", "c", "", "d"]

test "every letter of Latin-1 and Latin Extended-A can be typed in plain letters" {
  for code in u32(0xc0)..0x180 {
    c = Char.of(code) else panic("it's below the surrogates")
    if unicode.is_letter(c) { expect (c, key_of("{c}").is_ascii()) == (c, true) }
  }
}

test "italics and bold around a word don't change its keys" {
  word = each("Titanic", "R2", "Café", "well-read")
  ending = each("", "'s", "’s deck", "’ll", "’ deck", ".")
  mark = each("_", "*", "**", "_**")
  expect keys("the {mark}{word}{mark}{ending}") == keys("the {word}{ending}")
}
