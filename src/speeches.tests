// Which words of a paragraph are inside quotes.

// Expects just the words in capitals to be in a speech.
fn expect_spoken(paragraph: Str) {
  for word in words.split(paragraph) {
    if word.is_number() { continue }
    expect (word.text, word.is_in_speech) == (word.text, word.text == word.text.upper_ascii())
  }
}

test "a speech runs from its opening quote to its closing one" {
  (open, close) =
    each(("“", "”"), ("\"", "\""), ("“", "\""), ("‘", "’"), ("'", "'"), ("« ", " »"), ("„", "“"))
  expect_spoken("He sat. {open}GO ON,{close} he said, {open}GO.{close} Tom went.")
}

test "a speech may begin or end in another paragraph" {
  expect_spoken(each("He said, “GO ON.", "‘GO ON.", "GO ON,” he said."))
}

test "a quote needs no space beside it" {
  expect_spoken(each("“GO”—he turned—“NOW.” So.", `"GO"—he turned—"NOW." So.`, `"GO—"he said.`))
}

test "an apostrophe or an inner quotation doesn't end a speech" {
  expect_spoken(
    each(
      "‘THE BOYS’ DOG IS GOIN’ HOME,’ he said.",
      "“IS ‘TOM’ OR “JO” IN?” he said.",
      "‘IS “TOM” IN?’ he said.",
      `"A 6" NAIL," he said.`,
      "So. 'TIS LATE,' he said.",
    )
  )
}

test "an apostrophe or a speech with no words doesn't begin one" {
  expect_spoken(
    each(
      "'Tis the boys' dog.",
      "He got ‘em in ‘84 at the boys’ school.",
      "Then 'Arry left.",
      "The Co.'s dog bit the boys' cat.",
      "“GO, ‘ARRY!” he said.",
      "He sat. “…” Tom left. “…”",
    )
  )
}

test "two marks that could each be an apostrophe make a quotation" {
  expect_spoken("He sang 'GO HOME' to the boys' dog.")
}
