// Splits prose into words, each with the punctuation around it. The manuscript and the notes are
// both split here, so they agree on what a word is.
import unicode
import ./punctuation { can_close_quote, can_open_quote, is_apostrophe, is_emphasis }
import ./speeches

// What divides a word from the next one, beyond its punctuation.
pub type Break = inline | paragraph | section

// Joining `opening`, `text` and `closing` for each word gives the prose back, with each run of
// white space as one space.
pub data Word {
  opening: Text,  // Punctuation that leads into the word, such as an opening quote.
  text: Text,
  closing: Text,  // All else up to the next word, including any space.
  key: Text,      // Two words match if their keys are equal.
  line: Int,
  break_after: Break = :inline,
  is_in_speech: Bool = false,  // It's between quotes, as speeches.stet finds them.
}

pub fn Word.is_capitalized(self) -> Bool { @text.chars.first() is some(c) and unicode.is_upper(c) }
pub fn Word.is_lower_case(self) -> Bool { @text.chars.first() is some(c) and unicode.is_lower(c) }
pub fn Word.has_capital(self) -> Bool { @text.chars.any(unicode.is_upper) }
pub fn Word.is_letter(self) -> Bool { @key.char_count() == 1 and not @is_number() }
pub fn Word.is_number(self) -> Bool { @text.chars.first() is some(c) and c.is_digit() }

fn is_alphanumeric(c: Char) -> Bool { unicode.is_letter(c) or unicode.category(c).label[0] == 'N' }

const max_emphasis = 3  // As in "***", which is bold and italic.

// Says whether italics or bold end at `at` before an ending such as the 's of "_Titanic_'s".
fn leads_to_ending(chars: [Char], at: Int) -> Bool {
  rest = chars[at..].first_items(max_emphasis + 2)
  end = rest.find_where(c => not is_emphasis(c)) else return false
  is_apostrophe(rest[end]) and rest.get(end + 1) is some(c) and is_alphanumeric(c)
}

// Says whether the character at `at` belongs to the word that's just before it, as the apostrophe
// does in "don't" and the point in "3.50". A hyphen doesn't, so "well known" matches "well-known".
fn continues_word(chars: [Char], at: Int) -> Bool {
  claim if result { not chars[at].is_space() }

  c = chars[at]
  if c.is_space() { return false }
  if is_alphanumeric(c) or unicode.category(c).label[0] == 'M' { return true }
  if is_emphasis(c) { return leads_to_ending(chars, at) }
  next = chars.get(at + 1) else return false
  if c is '.' | ',' { return chars[at - 1].is_digit() and next.is_digit() }
  (is_apostrophe(c) or c is '\u{ad}' | '\u{200c}' | '\u{200d}') and is_alphanumeric(next)
}

// How a proofer would type the lower-case letters that Unicode doesn't take apart.
table plain_spelling(c: Char) -> Str? {
  'æ'        => "ae"
  'đ' or 'ð' => "d"
  'ħ'        => "h"
  'ı'        => "i"
  'ĸ'        => "k"
  'ł'        => "l"
  'ŋ'        => "ng"
  'ø'        => "o"
  'œ'        => "oe"
  'ŧ'        => "t"
  'þ'        => "th"
  '·'        => ""  // It's what is left of the dot in "ŀ".
  else       => none
}

// Drops what a proofer wouldn't type: case, accents, ligatures, italics, soft hyphens and curly
// apostrophes.
fn key_of(text: Str) -> Text {
  if text.bytes.all(b => b < 128 and not punctuation.emphasis.has(b)) { return text.lower_ascii() }
  var key = ""
  for c in unicode.fold_full(unicode.nfkd(text)).chars {
    if c is '\u{300}'..='\u{36f}' or is_emphasis(c) or unicode.is_default_ignorable(c) { continue }
    if plain_spelling(c) is some(letters) {
      key.add(letters)
    } else {
      key.push_char(if is_apostrophe(c) { '\'' } else { c })
    }
  }

  key
}

// Returns where the next word's opening begins, in the punctuation between two words. That's at an
// opening quote or bracket after a space, or else after the last space.
fn opening_start(gap: Str) -> Int {
  var at = 0
  for piece in gap.split(' ') {
    if at > 0 and (at + piece.size == gap.size or is_opening(piece)) { return at }
    at += piece.size + 1
  }

  gap.size
}

// Straight quotes with a space on each side are taken to close, as in `'no.' " He`.
fn is_opening(piece: Str) -> Bool {
  first = piece.chars.first() else return false
  (can_open_quote(first) or first is '(' | '[')
    and not piece.chars.all(punctuation.is_straight_quote)
}

// Returns the text with one space for each run of white space, and none for a run that it begins
// with.
spec fn spaced(chars: [Char]) -> [u8] {
  last = chars.last() else return []
  earlier = chars[..chars.size - 1]
  if not last.is_space() { return spaced(earlier) + "{last}".bytes }
  if earlier.last() is some(c) and not c.is_space() {
    spaced(earlier) + [' ']
  } else {
    spaced(earlier)
  }
}

spec fn joined(words: [Word]) -> [u8] {
  words.flat_map(word => word.opening.bytes + word.text.bytes + word.closing.bytes)
}

fn mark_speeches(edit paragraph: List<Word>) {
  claim paragraph.size == old paragraph.size and joined(paragraph) == joined(old paragraph)

  spoken = speeches.find(paragraph)
  for at, is_in_speech in spoken { paragraph[at].is_in_speech = is_in_speech }
}

// Returns the words of one paragraph, which begins on line `first_line` of its file.
pub fn split(paragraph: Str, first_line: Int = 1) -> List<Word> {
  // No letter or punctuation is lost, added or moved, unless there are no words at all.
  spec prose = spaced(paragraph.char_list())
  claim result.is_empty() or joined(result) == prose or joined(result) + [' '] == prose
  claim result.is_empty()
    == every c in paragraph.char_list() { c.is_space() or not is_alphanumeric(c) }

  chars = paragraph.char_list()
  var words = List<Word>(), gap = "", line = first_line, at = 0
  while at < chars.size {
    invariant 0 <= at <= chars.size
    invariant words.is_empty() == every c in chars[..at] { c.is_space() or not is_alphanumeric(c) }
    invariant joined(words) + gap.bytes == spaced(chars[..at])
    invariant if words.last() is some(word) { word.closing.is_empty() }

    c = chars[at]
    at += 1
    if c.is_space() {
      if c == '\n' { line += 1 }
      if at > 1 and not chars[at - 2].is_space() { gap.push(' ') }
      continue
    }

    if not is_alphanumeric(c) {
      gap.push_char(c)
      continue
    }

    var text = "{c}"
    while at < chars.size and continues_word(chars, at) {
      invariant 0 < at <= chars.size
      invariant any i in 0..at { not chars[i].is_space() and is_alphanumeric(chars[i]) }
      invariant joined(words) + gap.bytes + text.bytes == spaced(chars[..at])

      text.push_char(chars[at])
      at += 1
    }

    cut = if words.is_empty() { 0 } else { opening_start(gap) }
    if edit words.last() is some(previous) { previous.closing = gap[..cut] }
    words.push(Word { opening: gap[cut..], key: key_of(text), text, closing: "", line })

    gap.clear()
  }

  if edit words.last() is some(last) {
    last.closing = gap.trim_suffix(" ")
    last.break_after = :paragraph
  }

  mark_speeches(edit words)
  words
}

pub fn keys(text: Str) -> List<Text> { split(text).map(word => word.key) }

// Makes a set of the entries in a list that has white space between them.
pub fn word_set(list: Str) -> Set<Text> { Set.of(list.words().map(word => Text(word))) }

// Where files were joined into one, each may have left its byte order mark at the start of a line.
fn without_byte_order_marks(line: Str) -> Text {
  var rest = line
  while rest.strip_prefix("\u{feff}") is some(after) { rest = after }
  rest
}

// Splits a file into lines, which may end in LF, CR LF or a lone CR.
pub fn lines(file: Str) -> List<Text> {
  file.replace("\r\n", "\n").replace("\r", "\n").lines().map(without_byte_order_marks)
}

// The punctuation after a word, as a reader hears it.
pub type Stop = period | question_or_exclamation | ellipsis | dash | comma | unmarked

fn is_silent(c: Char) -> Bool { can_close_quote(c) or is_emphasis(c) or c is ' ' | ')' | ']' }

// Says whether a word ends a question or a cry in double quotes, as in `“Why?”`.
pub spec fn ends_quoted_question_or_cry(word: Word) -> Bool {
  match word.break_after {
    :inline => word.closing is "?” " | "!” " | "?\" " | "!\" "
    :paragraph => word.closing is "?”" | "!”" | "?\"" | "!\""
    :section => false
  }
}

// Says whether a word ends a statement in double quotes, as in `“Go.”`.
pub spec fn ends_quoted_statement(word: Word) -> Bool {
  match word.break_after {
    :inline => word.closing is ".” " | ".\" "
    :paragraph => word.closing is ".”" | ".\""
    :section => false
  }
}

pub fn stop_after(word: Word) -> Stop {
  claim if word.closing is "." | ". " { result is :period }
  claim if word.closing == " " { result is :unmarked }
  claim if ends_quoted_question_or_cry(word) { result is :question_or_exclamation }
  claim if ends_quoted_statement(word) { result is :period }

  spec marks = word.closing.char_list()
  spec is_quoted = ends_quoted_question_or_cry(word) or ends_quoted_statement(word)
  prove if is_quoted {
    marks.size >= 2 and every c in marks[1..] { is_silent(c) }
  }

  prove if ends_quoted_question_or_cry(word) { marks[0] is '?' | '!' }
  prove if ends_quoted_statement(word) { marks[0] == '.' }
  prove if is_quoted {
    marks == [marks[0]] + marks[1..] and marks[1..].filter(c => not is_silent(c)).size == 0
  }

  prove if is_quoted { marks.filter(c => not is_silent(c)) == [marks[0]] }
  heard = word.closing.chars.filter(c => not is_silent(c))
  prove heard == marks.filter(c => not is_silent(c))
  prove if is_quoted { heard.size == 1 and heard[0] == marks[0] }
  match heard {
    [.., ',' | ';'] => :comma
    [.., last] if punctuation.is_question_or_exclamation(last) => :question_or_exclamation
    [.., '…'] | [.., '.' | '…', '.'] => :ellipsis
    [.., '.'] => :period
    [.., '—' | '–' | '-'] => :dash
    else => :unmarked
  }
}

// The mark before a word such as 'em is an apostrophe.
pub fn opens_quote(word: Word) -> Bool {
  word.opening.chars.any(can_open_quote) and not (word.opening == "'" and word.is_lower_case())
}

pub fn closes_quote(word: Word) -> Bool {
  claim if ends_quoted_question_or_cry(word) or ends_quoted_statement(word) { result }

  word.closing.chars.any(can_close_quote)
}
