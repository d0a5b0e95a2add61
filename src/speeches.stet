// Finds the words of a paragraph that are inside quotes. A single quote may be an apostrophe, and a
// speech of several paragraphs lacks some of its quotes, so they can't just be paired up.
import ./punctuation { QuoteStyle, is_emphasis, is_straight_quote, shape_of }
import ./words { Word, word_set }

// How well the marks on one side of a word show that it's in a speech.
type Sign = absent | doubtful | sure

fn stronger(first: Sign, second: Sign) -> Sign {
  if Int(first) > Int(second) { first } else { second }
}

table is_inside(opened: Sign, closed: Sign) -> Bool {
  :sure     | _         => true
  _         | :sure     => true
  :doubtful | :doubtful => true
  _         | _         => false
}

// Words that an apostrophe comes before, as in "'Tis" and "the U.S.'s".
const shortened = word_set("bout cause cept d em n s til tis twas twere twill twould")

// Returns none if there's no quote or apostrophe before `paragraph[at]`.
fn opening_sign(paragraph: [Word], at: Int, style: QuoteStyle) -> Sign? {
  word = paragraph[at]
  gap = paragraph.get(at - 1)?.closing else ""

  // The word before has the quote if there's no space between them, as in `said—“Go`, or if it's a
  // straight one with a space on each side. A straight one there may just as well close.
  is_spaced = gap.bytes is [.., ' ', mark, ' '] and is_straight_quote(Char(mark))
  is_in_gap = at > 0 and (not gap.has(' ') or is_spaced)
  marks = if is_in_gap and word.opening.is_empty() { gap } else { word.opening }
  quotes = marks.chars.filter_map(c => shape_of(style, c))
  if quotes.is_empty() { return none }
  may_open = quotes.has(:opening) or (quotes.has(:straight) and not word.opening.is_empty())

  // A pair is a speech with no words, such as “…”.
  if not may_open or quotes.size == 2 { return :absent }
  if style is :double { return :sure }
  if shortened.has(word.key) or word.is_number() { return :absent }
  if gap == " " or word.is_lower_case() { :doubtful } else { :sure }
}

// A quote surely closes a speech if it follows punctuation, unlike those in `boys’` and `6"`. After
// a space, it needs the shape of a closing one.
fn closing_sign(word: Word, style: QuoteStyle) -> Sign {
  if not word.closing.chars.any(c => shape_of(style, c) is not none) { return :absent }
  if word.break_after is :inline and not word.closing.has(' ') { return :doubtful }
  marks = word.closing.chars.filter(c => not is_emphasis(c))
  is_sure = marks.find_where(c => shape_of(style, c) is not none) is some(at)
    and at > 0
    and (marks[at - 1] != ' ' or shape_of(style, marks[at]) == :closing)
  if is_sure { :sure } else { :doubtful }
}

// Adds the words that are inside quotes of one style. The marks on a word that's found already say
// nothing about the words outside its speech.
fn add_quoted(edit found: [Bool], paragraph: [Word], style: QuoteStyle) {
  var opened = List<Sign>(), sign = Sign.absent
  for at, word in paragraph {
    if not found[at] {
      sign = stronger(sign, opening_sign(paragraph, at, style) else :absent)
    }

    opened.push(sign)
    if closing_sign(word, style) is not :absent { sign = :absent }
  }

  var closed = Sign.absent
  for at, word in reverse paragraph {
    if not found[at] {
      closed = stronger(closed, closing_sign(word, style))
      found[at] = is_inside(opened[at], closed)
    }

    if opening_sign(paragraph, at, style) is not none { closed = :absent }
  }
}

// Says for each word of a paragraph whether it's in a speech.
pub fn find(paragraph: [Word]) -> List<Bool> {
  var found = List.filled(paragraph.size, false)
  for style in QuoteStyle.all { add_quoted(edit found, paragraph, style) }
  found
}
