// Works out the names that a chapter goes by, in its heading and in a note.
import unicode
import ./numerals
import ./punctuation { is_emphasis }
import ./words { Word }

// A title is compared by its words' keys. Its punctuation only counts where it divides words that
// would otherwise be one number, so that "Chapter Twenty: One" isn't "Chapter Twenty-One".
// `divided_at` is then the position of the word after the punctuation.
pub type Name = number(Int) | title(keys: List<Text>, divided_at: Int?)

// What a heading begins with, such as "Chapter 3", "3.", "Prologue" or "Interlude II". Here and in
// a Number, `end` is the position in the line after its last word.
pub data Label { name: Name, end: Int }

data Number { value: Int, end: Int }

// Parts of a book that belong before its first chapter.
pub const front_part_names: List<Text> = [
  "dedication", "epigraph", "foreword", "introduction", "preface",
]

// All the parts of a book that are chapters without a number.
pub const part_names: List<Text> = front_part_names
  + ["acknowledgements", "acknowledgments", "afterword", "epilogue", "interlude", "prologue"]

fn keys_of(line: [Word]) -> List<Text> { line.map(word => word.key) }

// Says whether two words can be in one number. Only a space, or a hyphen or short dash with no
// space beside it, may come between them.
fn are_linked(word: Word, next: Word) -> Bool {
  gap = "{word.closing}{next.opening}"
  seen = gap.chars.filter(c => not is_emphasis(c) and not unicode.is_default_ignorable(c))
  seen is [] | [' ' | '-' | '\u{2010}'..='\u{2013}' | '\u{2212}']
}

// Returns the longest number that begins at `line[start]`.
fn find_number(line: [Word], start: Int) -> Number? {
  var found: Number? = none
  for at in start..min(start + numerals.max_words, line.size) {
    if at > start and not are_linked(line[at - 1], line[at]) { break }
    if numerals.read(keys_of(line[start..at + 1])) is some(value) {
      found = Number { value, end: at + 1 }
    }
  }

  found
}

// Returns where a name's number would begin.
fn number_start(name: [Word]) -> Int {
  if name.first()?.key is some("chapter" | "chap" | "ch") { 1 } else { 0 }
}

pub fn title_of(name: [Word]) -> Name {
  keys = keys_of(name)
  start = number_start(name)
  if numerals.read(keys[start..]) is not none and find_number(name, start) is some(number) {
    if number.end < name.size { return :title(keys, number.end) }
  }

  :title(keys, none)
}

// Returns what a note may mean by its chapter. "3", "Ch. 3" and "Chapter Three" are the same
// number, but any text may also be a title, as "1984" may.
pub fn names_of(text: Str) -> List<Name> {
  name = words.split(text)
  if find_number(name, number_start(name)) is some(number) and number.end == name.size {
    return [title_of(name), :number(number.value)]
  }

  [title_of(name)]
}

// Says whether a colon, a period or a dash follows a word.
pub fn has_separator(word: Word) -> Bool {
  word.closing.chars.any(c => c is ':' | '.' | '—' | '–') or word.closing.contains("- ")
}

// Says whether one pair of round brackets holds all the words from `start`.
fn is_rest_in_brackets(line: [Word], start: Int) -> Bool {
  var rest = copy line[start - 1].closing
  for word in line[start..] { rest.add("{word.opening}{word.text}{word.closing}") }
  chars = rest.chars.filter(c => c != ' ' and not is_emphasis(c))
  if chars.first() is not some('(') { return false }
  var depth = 0
  for at, c in chars {
    if c == '(' { depth += 1 }
    if c == ')' { depth -= 1 }
    if depth == 0 { return at + 1 == chars.size }
  }

  false
}

// Says whether the words before `end` stand apart, as a label does from the title after it.
fn is_set_off(line: [Word], end: Int) -> Bool {
  end == line.size or has_separator(line[end - 1]) or is_rest_in_brackets(line, end)
}

// Returns the label that a line begins with.
pub fn find_label(line: [Word]) -> Label? {
  first = try line.first()
  if part_names.has(first.key) {
    end = if is_set_off(line, 1) { 1 } else { (try find_number(line, 1)).end }
    if end > 1 and not (are_linked(first, line[1]) and is_set_off(line, end)) { return none }
    return Label { name: title_of(line[..end]), end }
  }

  start = if first.key == "chapter" { 1 } else { 0 }
  Number { value, end } = try find_number(line, start)
  label = Label { name: :number(value), end }
  if is_set_off(line, end) { return label }

  // After "Chapter" and its number, a comma or a capital is enough to begin a title. So is a digit,
  // if the number has several words.
  has_title = line[end - 1].closing.has(',')
    or line[end].is_capitalized()
    or (end > 2 and line[end].is_number())
  if start == 1 and has_title { label } else { none }
}
