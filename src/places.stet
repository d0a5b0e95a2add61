// Finds the place in the book that a note is about, and the whole sentences around it.
import ./book { Book, Chapter }
import ./notes { Quote }
import ./span { Span }

// Each place is the position where the quote begins.
pub type Search = nowhere | once(Size) | several(List<Size>)

spec fn reads_word(quote: Quote, i: Int, key: Str) -> Bool {
  key == quote.keys[i]
    or (quote.allows_ending
      and i == quote.keys.size - 1
      and any ending in ["'s", "'d", "'ll"] { key.bytes == quote.keys[i].bytes + ending.bytes })
}

spec fn reads(book: Book, quote: Quote, at: Int) -> Bool {
  0 <= at
    and at + quote.keys.size <= book.words.size
    and (every i in 0..quote.keys.size { reads_word(quote, i, book.words[at + i].key) })
    and if quote.needs_capital {
      any i in quote.faulty.start..quote.faulty.end { book.words[at + i].has_capital() }
    }
}

spec fn fits_in(book: Book, chapter: Chapter, quote: Quote, at: Int) -> Bool {
  chapter.span.start <= at and at + quote.keys.size <= chapter.span.end and reads(book, quote, at)
}

pub spec fn fits(book: Book, chapters: [Chapter], quote: Quote, at: Int) -> Bool {
  any chapter in chapters { fits_in(book, chapter, quote, at) }
}

fn adds_ending(key: Str, stem: Str) -> Bool { key.strip_prefix(stem) is some("'s" | "'d" | "'ll") }

fn is_at(book: Book, quote: Quote, at: Size) -> Bool {
  require at + quote.keys.size <= book.words.size
  claim result == reads(book, quote, at)

  for i, key in quote.keys {
    written = book.words[at + i].key
    if written == key { continue }
    if not (quote.allows_ending and i == quote.keys.size - 1 and adds_ending(written, key)) {
      return false
    }
  }

  not quote.needs_capital
    or book.words[at + quote.faulty.start..at + quote.faulty.end].any(word => word.has_capital())
}

// Places may overlap, so "no no" fits twice in "no, no, no".
pub fn find_all(book: Book, chapters: [Chapter], quote: Quote) -> List<Size> {
  claim every at: Size { result.has(at) == fits(book, chapters, quote, at) }

  var found = List<Size>()
  for chapter in chapters { found.append(find_in(book, chapter, quote)) }
  found
}

fn find_in(book: Book, chapter: Chapter, quote: Quote) -> List<Size> {
  claim every at: Size { result.has(at) == fits_in(book, chapter, quote, at) }

  var found = List<Size>()
  for at in chapter.span.start..chapter.span.end {
    if at + quote.keys.size <= chapter.span.end and is_at(book, quote, at) { found.push(at) }
  }

  found
}

pub fn search(book: Book, chapters: [Chapter], quote: Quote) -> Search {
  claim if result is :nowhere {
    every at: Size { not fits(book, chapters, quote, at) }
  }

  claim if result is :once(place) {
    every at: Size { fits(book, chapters, quote, at) == (at == place) }
  }

  claim if result is :several(places) {
    places.size > 0
      and (any at in places { at != places[0] })
      and every at: Size { places.has(at) == fits(book, chapters, quote, at) }
  }

  found = find_all(book, chapters, quote)
  first = found.first() else return :nowhere
  if found.all(at => at == first) { :once(first) } else { :several(found) }
}

// Returns where the faulty words are, if the quote begins at `place`.
pub fn fault_at(quote: Quote, place: Size) -> Span {
  Span { start: place + quote.faulty.start, end: place + quote.faulty.end }
}

// Says whether a take can begin or end just before the word at `at`.
pub spec fn is_splice_point(book: Book, at: Int) -> Bool {
  at == 0 or at == book.words.size or (0 < at < book.words.size and book.starts_sentence[at])
}

// Says whether `passage` is the sentences that `fault` touches, and no others.
pub spec fn is_widened(book: Book, fault: Span, passage: Span) -> Bool {
  passage.holds(fault)
    and is_splice_point(book, passage.start)
    and is_splice_point(book, passage.end)
    and (every at in passage.start + 1..fault.start + 1 { not is_splice_point(book, at) })
    and (every at in fault.end..passage.end { not is_splice_point(book, at) })
}

pub fn widen(book: Book, fault: Span) -> Span {
  require fault.end <= book.words.size
  claim is_widened(book, fault, result)

  var start = fault.start, end = fault.end
  while start > 0 and not book.starts_sentence[start] { start -= 1 }
  while end < book.words.size and not book.starts_sentence[end] { end += 1 }
  Span { start, end }
}
