// The ways to write a chapter's number.
import ./words

test "a number may be in digits, Roman numerals or words" {
  (text, number) = each(
    ("7", 7),
    ("007", 7),
    ("IV", 4),
    ("ix", 9),
    ("XLVIII", 48),
    ("CXCIX", 199),
    ("Twelve", 12),
    ("Forty", 40),
    ("Twenty-One", 21),
    ("one hundred", 100),
    ("Two Hundred Six", 206),
    ("One Hundred and Ninety-Nine", 199),
  )

  expect read(words.keys(text)) == number
}

test "other words aren't a number" {
  text = each("", "Civil", "IIII", "12a", "1.5", "one two", "twenty ten", "9".repeat(30))
  expect read(words.keys(text)) is none
}
