// Recognizes a chapter's heading, and works out the names that a note may call the chapter by.
import unicode
import ./abbreviations
import ./numerals
import ./sentences
import ./words { Word, stop_after }

pub type Name = number(Int) | title(List<Text>)

pub data Heading {
  text: Text,
  depth: Int,  // How many # it begins with.
  names: List<Name>,
}

pub fn Heading.is_numbered(self) -> Bool { @names.any(name => name is :number(_)) }

// Parts of a book that are chapters without a number.
const part_names: List<Text> = [
  "acknowledgements", "acknowledgments", "afterword", "dedication", "epigraph", "epilogue",
  "foreword", "interlude", "introduction", "preface", "prologue",
]

fn keys_of(line: [Word]) -> List<Text> { line.map(word => word.key) }

// Says whether two words can be in one number. Only a space, or a hyphen or short dash with no
// space beside it, may come between them.
fn are_linked(word: Word, next: Word) -> Bool {
  gap = "{word.closing}{next.opening}"
  seen = gap.chars.filter(c => not words.is_emphasis(c) and not unicode.is_default_ignorable(c))
  seen is [] | [' ' | '-' | '\u{2010}'..='\u{2013}' | '\u{2212}']
}

// Returns the number that begins at `line[start]`, and the position after its last word.
fn find_number(line: [Word], start: Int) -> (Int, Int)? {
  var found: (Int, Int)? = none
  for at in start..min(start + numerals.max_words, line.size) {
    if at > start and not are_linked(line[at - 1], line[at]) { break }
    if numerals.read(keys_of(line[start..at + 1])) is some(number) { found = (number, at + 1) }
  }

  found
}

// Returns where a name's number would begin.
fn number_start(name: [Word]) -> Int {
  if name.first()?.key is some("chapter" | "chap" | "ch") { 1 } else { 0 }
}

// A title's punctuation only counts where it tells "Chapter Twenty: One" from "Chapter Twenty-One".
pub fn title_of(name: [Word]) -> Name {
  var keys = keys_of(name)
  start = number_start(name)
  if numerals.read(keys[start..]) is not none and find_number(name, start) is some((_, end)) {
    if end < name.size { keys.insert(end, ":") }
  }

  :title(keys)
}

// Returns what a note may mean by its chapter. "3", "Ch. 3" and "Chapter Three" are the same
// number, but any text may also be a title, as "1984" may.
pub fn names_of(text: Str) -> List<Name> {
  name = words.split(text)
  if find_number(name, number_start(name)) is some((number, end)) and end == name.size {
    return [title_of(name), :number(number)]
  }

  [title_of(name)]
}

pub fn Heading.answers_to(self, names: [Name]) -> Bool { names.any(name => @names.has(name)) }

// Says whether a colon, a period or a dash follows a word.
fn has_separator(word: Word) -> Bool {
  word.closing.chars.any(c => c is ':' | '.' | '—' | '–') or word.closing.contains("- ")
}

// Says whether one pair of round brackets holds all that follows the first `size` words.
fn is_rest_in_brackets(line: [Word], size: Int) -> Bool {
  var rest = copy line[size - 1].closing
  for word in line[size..] { rest.add("{word.opening}{word.text}{word.closing}") }
  chars = rest.chars.filter(c => c != ' ' and not words.is_emphasis(c))
  if chars.first() is not some('(') { return false }
  var depth = 0
  for at, c in chars {
    if c == '(' { depth += 1 }
    if c == ')' { depth -= 1 }
    if depth == 0 { return at + 1 == chars.size }
  }

  false
}

// Says whether the first `size` words stand apart, as a label does from the title after it.
fn is_set_off(line: [Word], size: Int) -> Bool {
  size == line.size or has_separator(line[size - 1]) or is_rest_in_brackets(line, size)
}

// Returns the label that a line begins with, such as "Chapter 3", "3.", "Prologue" or "Interlude
// II", and how many words it has.
fn find_label(line: [Word]) -> (Name, Int)? {
  first = try line.first()
  if part_names.has(first.key) {
    size = if is_set_off(line, 1) { 1 } else { (try find_number(line, 1)).1 }
    if size > 1 and not (are_linked(first, line[1]) and is_set_off(line, size)) { return none }
    return (title_of(line[..size]), size)
  }

  start = if first.key == "chapter" { 1 } else { 0 }
  (number, size) = try find_number(line, start)
  if is_set_off(line, size) { return (:number(number), size) }

  // After "Chapter" and its number, a comma or a capital is enough to begin a title. So is a digit,
  // if the number has several words.
  has_title = line[size - 1].closing.has(',')
    or line[size].is_capitalized()
    or (size > 2 and line[size].is_number())
  if start == 1 and has_title { (:number(number), size) } else { none }
}

// Says whether a line is a label with no title after it.
pub fn is_bare_label(line: Str) -> Bool {
  parts = words.split(line)
  find_label(parts) is some((_, size)) and size == parts.size
}

// Drops the marks that end "## Rain ##", but not the # of "C#".
fn without_closing_marks(text: Str) -> Str {
  bare = text.trim_end_chars("#")
  if bare.trim_end().size < bare.size { bare } else { text }
}

// Returns the heading that a line would be, if it stood by itself.
pub fn read(line: Str) -> Heading? {
  trimmed = line.trim()
  depth = trimmed.skip(0, "#")
  is_marked = depth > 0 and trimmed[depth..].starts_with(" ")
  text = if is_marked { without_closing_marks(trimmed[depth..]).trim() } else { trimmed }
  if not is_marked and not has_label_word(text) { return none }
  parts = words.split(text)
  if parts.is_empty() { return none }

  var names: List<Name> = [title_of(parts)]
  if find_label(parts) is some((label, size)) {
    if not is_marked and reads_like_prose(parts, size) { return none }
    names.push(label)
    if size < parts.size { names.push(title_of(parts[size..])) }
  } else if not is_marked {
    return none
  }

  Heading { text, depth, names }
}

// Without a #, a heading has to begin with a word such as "Chapter", and no quote before it.
fn has_label_word(text: Str) -> Bool {
  first = text[..text.bytes.find_where(b => not b.is_letter()) else text.size]
  key = first.lower_ascii()
  first != key and (key == "chapter" or part_names.has(key))
}

// Words that a title may leave in lower case.
const minor_words: List<Text> = [
  "a", "an", "and", "as", "at", "but", "by", "for", "from", "in", "of", "on", "or", "the", "to",
  "with",
]

// Says whether a line has a word that a title would have given a capital.
pub fn has_prose_word(line: [Word]) -> Bool {
  line.any(word => word.is_lower_case() and not minor_words.has(word.key))
}

// Titles leave these in lower case too, as in "Once upon a Time". So they may hint that a line is
// prose, but don't show it.
const rarer_minor_words: List<Text> = ["de", "into", "nor", "onto", "upon", "via", "von", "vs"]

// Says whether `line[at]` is a word that no title leaves in lower case. The end of a word such as
// "Twenty-one" isn't one.
fn is_sure_prose_word(line: [Word], at: Int) -> Bool {
  has_prose_word(line[at..at + 1])
    and not rarer_minor_words.has(line[at].key)
    and line.get(at - 1)?.closing is not some("-")
}

fn has_full_stop(line: [Word], at: Int) -> Bool {
  if stop_after(line[at]) is not :period { return false }
  if at + 1 == line.size { return abbreviations.kind(line, at) != :leads_on }
  sentences.starts_at(line, at + 1)
}

// Says whether a line that begins with a label is prose all the same, as `Chapter 11. That was it.`
// and `Chapter 1, “Dreams,” follows` are.
fn reads_like_prose(line: [Word], label_size: Int) -> Bool {
  line[0].text != line[0].text.upper_ascii()
    and any at in 0..line.size { is_sure_prose_word(line, at) }
    and (line[label_size - 1].closing.has(',')
      or any at in label_size..line.size { has_full_stop(line, at) })
}

// Says whether a line that begins with a label could be the rest of a sentence, as "Chapter 2. It
// was dull." could. "CHAPTER II." and "Chapter 2: Rain" couldn't.
pub fn could_end_sentence(line: Str) -> Bool {
  parts = words.split(line)
  first = parts.first() else return false
  if first.text == first.text.upper_ascii() or line.has(':') { return false }
  has_prose_word(parts) or parts.any(word => word.closing.chars.any(c => c is '.' | '?' | '!'))
}

// Says whether a line begins with the name of some front matter, and goes on as a sentence would,
// as "Dedication. That was what he lacked." does.
pub fn is_front_label_in_prose(line: Str) -> Bool {
  parts = words.split(line)
  [first, second, ..] = parts else return false
  first.key is "dedication" | "epigraph" | "foreword" | "introduction" | "preface"
    and has_separator(first)
    and has_prose_word(parts)
    and (first.closing.has('.') or second.is_lower_case())
}
