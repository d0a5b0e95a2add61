// Reads a chapter's number, however it's written: 21, XXI or twenty-one.

const below_twenty: List<Text> = [
  "zero", "one", "two", "three", "four", "five", "six", "seven", "eight", "nine", "ten", "eleven",
  "twelve", "thirteen", "fourteen", "fifteen", "sixteen", "seventeen", "eighteen", "nineteen",
]

const tens: List<Text> = [
  "twenty", "thirty", "forty", "fifty", "sixty", "seventy", "eighty", "ninety",
]

const roman_ones: List<Text> = ["", "i", "ii", "iii", "iv", "v", "vi", "vii", "viii", "ix"]
const roman_tens: List<Text> = ["", "x", "xx", "xxx", "xl", "l", "lx", "lxx", "lxxx", "xc"]
const roman_hundreds: List<Text> = ["", "c", "cc", "ccc", "cd", "d", "dc", "dcc", "dccc", "cm"]

// Takes the longest of `digits` off the front of `text`, and returns its value and the rest.
fn take_roman_digit(text: Str, digits: [Text]) -> (Int, Str) {
  value = digits.find_last_where(digit => text.starts_with(digit)) else panic("\"\" always fits")
  (value, text[digits[value].size..])
}

fn roman(key: Str) -> Int? {
  (hundreds, after_hundreds) = take_roman_digit(key, roman_hundreds)
  (ten_count, after_tens) = take_roman_digit(after_hundreds, roman_tens)
  (ones, rest) = take_roman_digit(after_tens, roman_ones)
  if key.is_empty() or not rest.is_empty() { return none }
  100 * hundreds + 10 * ten_count + ones
}

fn spelled_below_hundred(keys: [Text]) -> Int? {
  match keys {
    [word] => below_twenty.find(word) else (20 + 10 * (try tens.find(word)))
    [first, second] => 20 + 10 * (try tens.find(first)) + (try digit(second))
    else => none
  }
}

fn digit(key: Str) -> Int? {
  1 + (try below_twenty[1..10].find_where(word => word == key))
}

// The most words in a number, as in "one hundred and twenty-one".
pub const max_words = 5

// Returns the number that these words make, given their keys, if all of them are part of it.
pub fn read(keys: [Text]) -> Int? {
  match keys {
    [word] => word.parse_digits(10) else roman(word) else spelled_below_hundred(keys)
    [first, "hundred"] => 100 * (try digit(first))
    [first, "hundred", "and", ..] =>
      100 * (try digit(first)) + (try spelled_below_hundred(keys[3..]))
    [first, "hundred", ..] => 100 * (try digit(first)) + (try spelled_below_hundred(keys[2..]))
    else => spelled_below_hundred(keys)
  }
}
