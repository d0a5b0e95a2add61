import ./notes { Note }

const manuscript = """
  A Title

  Prologue
  # 1. Interlude
  CHAPTER II.
  Interlude
  Chapter 3: Wait... What
  Chapter 4: And Then…
  Chapter 5: So.. Be It
  Chapter 20
  Chapter 25
  """

// Returns the positions of the chapters that a note looks in. The front matter's is 0.
fn scope(chapter: Str, time: Str = "all", prose: Str = manuscript) -> List<Int>? {
  whole = book.read(prose)
  chapters = try chapters_for(whole, Note { line: 1, text: "{chapter} | {time} | a" }.mistake())
  chapters.map(found => whole.chapters.find(found) else panic("it's one of the book's"))
}

test "an all note looks in a chapter, in the whole manuscript or in a range" {
  expect scope("Chapter Two") == [3] and scope("Interlude") == [2, 4]
  expect scope("*") == [0, 1, 2, 3, 4, 5, 6, 7, 8, 9]
  expect scope(each("Prologue..3", "prologue .. Ch. III")) == [1, 2, 3, 4, 5]
  expect scope("0..Prologue") == [0, 1] and scope("2..II") == [3]
}

test "an end that names no chapter comes before one that names several" {
  expect scope(each("1..9", "9..1", "Interlude..9", "9..Interlude", "*..2", "1..2..3")) == []
}

test "an end that's left out isn't guessed" { expect scope(each("2..", "..2", "3..", "..")) == [] }

test "a range that's in doubt or backward is refused, even if its words make a name" {
  expect scope(each("2..1", "Interlude..3", "1..Interlude", "Twenty..Five")) is none
}

test "a name may have dots of its own, alone or at an end" {
  expect scope("Wait... What") == [5] and scope("And Then...") == [6] and scope("so.. be it") == [7]
  expect scope("Wait... What..4") == [5, 6] and scope("2..And Then...") == [3, 4, 5, 6]
  expect scope("And Then.....So.. Be It") == [6, 7] and scope("CHAPTER II...3") == [3, 4, 5]
}

test "a timed note or an exception can't use a star or a range" {
  expect scope(each("*", "2..3", "2..2"), time: each("0:01", "except")) == []
}

test "a manuscript with no headings is searched whole, whatever the range" {
  expect scope(each("*", "3..7", "7..3", "3.."), prose: "It rained.") == [0]
}
