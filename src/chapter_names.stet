// Works out the names that a chapter goes by, in its heading and in a note.
import unicode
import ./numerals
import ./words { Word }

pub type Name = number(Int) | title(List<Text>)

// Parts of a book that are chapters without a number.
pub const part_names: List<Text> = [
  "acknowledgements", "acknowledgments", "afterword", "dedication", "epigraph", "epilogue",
  "foreword", "interlude", "introduction", "preface", "prologue",
]

fn keys_of(line: [Word]) -> List<Text> { line.map(word => word.key) }

// Says whether two words can be in one number. Only a space, or a hyphen or short dash with no
// space beside it, may come between them.
fn are_linked(word: Word, next: Word) -> Bool {
  gap = "{word.closing}{next.opening}"
  seen = gap.chars.filter(c => not words.is_emphasis(c) and not unicode.is_default_ignorable(c))
  seen is [] | [' ' | '-' | '\u{2010}'..='\u{2013}' | '\u{2212}']
}

// Returns the number that begins at `line[start]`, and the position after its last word.
fn find_number(line: [Word], start: Int) -> (Int, Int)? {
  var found: (Int, Int)? = none
  for at in start..min(start + numerals.max_words, line.size) {
    if at > start and not are_linked(line[at - 1], line[at]) { break }
    if numerals.read(keys_of(line[start..at + 1])) is some(number) { found = (number, at + 1) }
  }

  found
}

// Returns where a name's number would begin.
fn number_start(name: [Word]) -> Int {
  if name.first()?.key is some("chapter" | "chap" | "ch") { 1 } else { 0 }
}

// A title's punctuation only counts where it tells "Chapter Twenty: One" from "Chapter Twenty-One".
pub fn title_of(name: [Word]) -> Name {
  var keys = keys_of(name)
  start = number_start(name)
  if numerals.read(keys[start..]) is not none and find_number(name, start) is some((_, end)) {
    if end < name.size { keys.insert(end, ":") }
  }

  :title(keys)
}

// Returns what a note may mean by its chapter. "3", "Ch. 3" and "Chapter Three" are the same
// number, but any text may also be a title, as "1984" may.
pub fn names_of(text: Str) -> List<Name> {
  name = words.split(text)
  if find_number(name, number_start(name)) is some((number, end)) and end == name.size {
    return [title_of(name), :number(number)]
  }

  [title_of(name)]
}

// Says whether a colon, a period or a dash follows a word.
pub fn has_separator(word: Word) -> Bool {
  word.closing.chars.any(c => c is ':' | '.' | '—' | '–') or word.closing.contains("- ")
}

// Says whether one pair of round brackets holds all that follows the first `size` words.
fn is_rest_in_brackets(line: [Word], size: Int) -> Bool {
  var rest = copy line[size - 1].closing
  for word in line[size..] { rest.add("{word.opening}{word.text}{word.closing}") }
  chars = rest.chars.filter(c => c != ' ' and not words.is_emphasis(c))
  if chars.first() is not some('(') { return false }
  var depth = 0
  for at, c in chars {
    if c == '(' { depth += 1 }
    if c == ')' { depth -= 1 }
    if depth == 0 { return at + 1 == chars.size }
  }

  false
}

// Says whether the first `size` words stand apart, as a label does from the title after it.
fn is_set_off(line: [Word], size: Int) -> Bool {
  size == line.size or has_separator(line[size - 1]) or is_rest_in_brackets(line, size)
}

// Returns the label that a line begins with, such as "Chapter 3", "3.", "Prologue" or "Interlude
// II", and how many words it has.
pub fn find_label(line: [Word]) -> (Name, Int)? {
  first = try line.first()
  if part_names.has(first.key) {
    size = if is_set_off(line, 1) { 1 } else { (try find_number(line, 1)).1 }
    if size > 1 and not (are_linked(first, line[1]) and is_set_off(line, size)) { return none }
    return (title_of(line[..size]), size)
  }

  start = if first.key == "chapter" { 1 } else { 0 }
  (number, size) = try find_number(line, start)
  if is_set_off(line, size) { return (:number(number), size) }

  // After "Chapter" and its number, a comma or a capital is enough to begin a title. So is a digit,
  // if the number has several words.
  has_title = line[size - 1].closing.has(',')
    or line[size].is_capitalized()
    or (size > 2 and line[size].is_number())
  if start == 1 and has_title { (:number(number), size) } else { none }
}
