import ./notes { Note }

// Its sentences begin at words 0, 1, 3, 6, 8 and 9.
const manuscript = "# 1\nIt was. No, no, no!\nAnna's here.\n# 2\nIt ended here."

fn search_for(chapter: Str, text: Str) -> Search {
  whole = book.read(manuscript)
  quote = Note { line: 1, text: "1 | 0:00 | {text}" }.mistake().quote
  search(whole, whole.chapters_named(chapter), quote)
}

test "words are found whatever their case and punctuation, but only whole" {
  expect search_for("1", "NO anna’s") == :once(5)
  expect search_for("1", each("Anna", "her", "was it")) == :nowhere
}

test "only the note's chapter is searched" {
  expect search_for("1", "here") == :once(7) and search_for("2", "here") == :once(11)
  expect search_for("1", each("ended", "here 2")) == :nowhere
}

test "places that overlap are several places" {
  expect search_for("1", "no no") == :several([3, 4])
  expect search_for("1", "no [[no]] no") == :once(3)
}

test "a fault widens to the sentences that it touches" {
  whole = book.read(manuscript)
  expect widen(whole, Span { start: each(3, 4), end: each(5, 6) }) == Span { start: 3, end: 6 }
  expect widen(whole, Span { start: 2, end: 4 }) == Span { start: 1, end: 6 }
  expect widen(whole, Span { start: 0, end: 1 }) == Span { start: 0, end: 1 }
  expect widen(whole, Span { start: 10, end: 11 }) == Span { start: 9, end: 12 }
}

test "words are found without their strokes, ligatures or italics" {
  whole = book.read("Søren left Łódź on the _Titanic_’s deck with an encyclopædia.")
  for text in ["Soren", "Lodz", "Titanic's", "encyclopaedia"] {
    quote = Note { line: 1, text: "1 | 0:00 | {text}" }.mistake().quote
    expect search(whole, whole.chapters, quote) is :once(_)
  }
}
