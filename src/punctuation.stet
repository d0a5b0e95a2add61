// The marks that the rules share: italics and bold, quotes, apostrophes, and those that end a
// question or a cry. Each kind is listed once, so this is the place to add a mark.

// The marks of italics and bold.
pub const emphasis = ascii_set("_*")

pub fn is_emphasis(c: Char) -> Bool { u8.of(Int(c)) is some(byte) and emphasis.has(byte) }

pub fn without_emphasis(marks: Str) -> Text {
  claim if every byte in marks.bytes { not emphasis.has(byte) } { result == marks }

  if marks.bytes.find_in(emphasis) is none { marks } else { marks.split_in(emphasis).join("") }
}

pub type QuoteStyle = double | single
pub type QuoteShape = straight | opening | closing

// Returns none unless `c` is a quote of this style.
pub table shape_of(style: QuoteStyle, c: Char) -> QuoteShape? {
  :double | '"'               => :straight
  :double | '“' or '«' or '„' => :opening
  :double | '”' or '»'        => :closing
  :single | '\''              => :straight
  :single | '‘'               => :opening
  :single | '’'               => :closing
  _       | _                 => none
}

fn shape_in_any_style(c: Char) -> QuoteShape? { shape_of(:double, c) else shape_of(:single, c) }

pub fn is_straight_quote(c: Char) -> Bool { shape_in_any_style(c) is some(:straight) }
pub fn can_open_quote(c: Char) -> Bool { shape_in_any_style(c) is some(:straight | :opening) }
pub fn can_close_quote(c: Char) -> Bool { shape_in_any_style(c) is some(:straight | :closing) }

pub fn is_apostrophe(c: Char) -> Bool { c is '\'' | '’' | '‘' | 'ʼ' }
pub fn is_question_or_exclamation(c: Char) -> Bool { c is '?' | '!' | '‽' }
