// Works out which chapters a note looks in.
import ./book { Book, Chapter }
import ./chapter_names
import ./notes { Mistake }
import ./words

// Says whether the dots in `text` belong to a chapter's title, as in "Wait... What".
fn is_dotted_title(book: Book, text: Str) -> Bool {
  book.chapters.any(chapter => {
    chapter.heading is some(heading)
      and (heading.text.contains("..") or heading.text.contains("…"))
      and heading.answers_to([chapter_names.title_of(words.split(text))])
  })
}

// Returns the chapters that each end of a range names. Its names may have dots too, so it's divided
// at the first ".." that has a name on each side.
fn ends_of(book: Book, range: Str) -> (List<Chapter>, List<Chapter>)? {
  pieces = range.split_text("..").list()
  for at in 1..pieces.size {
    first = book.chapters_named(pieces[..at].join(".."))
    last = book.chapters_named(pieces[at..].join(".."))
    if not first.is_empty() and not last.is_empty() { return (first, last) }
  }

  none
}

// Returns the chapters from one end to the other, if each end is one chapter and they're in order.
fn between(book: Book, starts: [Chapter], ends: [Chapter]) -> List<Chapter>? {
  ([first], [last]) = (starts, ends) else return none
  if first.span.start > last.span.start { return none }
  book.chapters.filter(chapter => first.span.start <= chapter.span.start <= last.span.start)
}

// Returns the chapters to search, which is an empty list if a name stands for no chapter. Returns
// none for a range that's in doubt or backward.
pub fn chapters_for(book: Book, mistake: Mistake) -> List<Chapter>? {
  claim if result is some(chapters) {
    every chapter in chapters { book.chapters.has(chapter) }
  }

  claim if mistake.kind is not :throughout
      or (mistake.chapter != "*" and not mistake.chapter.contains("..")) {
    result == book.chapters_named(mistake.chapter)
  }

  claim if mistake.kind is :throughout and mistake.chapter == "*" { result == book.chapters }

  text = mistake.chapter
  if mistake.kind is not :throughout { return book.chapters_named(text) }
  if text == "*" { return book.chapters }
  if not text.contains("..") or is_dotted_title(book, text) { return book.chapters_named(text) }
  (starts, ends) = ends_of(book, text) else return List<Chapter>()
  between(book, starts, ends)
}
