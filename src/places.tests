// Where a note's words fit, and which sentences are around them.
import server/scenarios
import ./helpers { expect_sheet }
import ./notes { Note }

// Its sentences begin at words 0, 1, 3, 6, 8 and 9.
const manuscript = "# 1\nIt was. No, no, no!\nAnna's here.\n# 2\nIt ended here."

fn search_for(chapter: Str, text: Str) -> Search {
  whole = book.read(manuscript)
  quote = Note { line: 1, text: "1 | 0:00 | {text}" }.mistake().quote
  search(whole, whole.chapters_named(chapter), quote)
}

test "words are found whatever their case and punctuation, but only whole" {
  expect search_for("1", "NO anna’s") == :once(5)
  expect search_for("1", each("Anna", "her", "was it")) == :nowhere
}

test "only the note's chapter is searched" {
  expect search_for("1", "here") == :once(7) and search_for("2", "here") == :once(11)
  expect search_for("1", each("ended", "here 2")) == :nowhere
}

test "places that overlap are several places" {
  expect search_for("1", "no no") == :several([3, 4])
  expect search_for("1", "no [[no]] no") == :once(3)
}

test "a fault widens to the sentences that it touches" {
  whole = book.read(manuscript)
  expect widen(whole, Span { start: each(3, 4), end: each(5, 6) }) == Span { start: 3, end: 6 }
  expect widen(whole, Span { start: 2, end: 4 }) == Span { start: 1, end: 6 }
  expect widen(whole, Span { start: 0, end: 1 }) == Span { start: 0, end: 1 }
  expect widen(whole, Span { start: 10, end: 11 }) == Span { start: 9, end: 12 }
}

test "words are found without their strokes, ligatures or italics" {
  whole = book.read("Søren left Łódź on the _Titanic_’s deck with an encyclopædia.")
  for text in ["Soren", "Lodz", "Titanic's", "encyclopaedia"] {
    quote = Note { line: 1, text: "1 | 0:00 | {text}" }.mistake().quote
    expect search(whole, whole.chapters, quote) is :once(_)
  }
}

// Returns the faulty words at each place that a note fits.
fn fitted(prose: Str, text: Str, time: Str = "all") -> List<Text> {
  whole = book.read(prose)
  quote = Note { line: 1, text: "1 | {time} | {text}" }.mistake().quote
  find_all(whole, whole.chapters, quote).map(place => {
    fault = fault_at(quote, place)
    whole.words[fault.start..fault.end].map(word => word.text).join(" ")
  })
}

test "an all note's word also fits with three endings, and no others" {
  prose = "Ben, Ben’s, BEN'D, Ben’ll, _Ben_’s, Bens, Benny’s, Ben’ve, Ben’d’ve, Ben’sy, Be’s."
  expect fitted(prose, "Ben") == ["Ben", "Ben’s", "BEN'D", "Ben’ll", "Ben_’s"]
  expect fitted(prose, "Ben's") == ["Ben’s", "Ben_’s"]
  expect fitted(prose, "Ben", time: "0:01") == ["Ben"]
}

test "only the quote's last word takes an ending, whether or not it's faulty" {
  prose = "Ben’s dog ran. Ben Nevis’s top hid."
  expect fitted(prose, each("Ben dog", "[[Ben]] dog")).is_empty()
  expect fitted(prose, "Ben Nevis") == ["Ben Nevis’s"] and fitted(prose, "[[Ben]] Nevis") == ["Ben"]
}

test "a capital anywhere in an all note's faulty words asks for one somewhere in the book's" {
  prose = "Nice, nice, NICE, niCe, Ñice."
  expect fitted(prose, each("Nice", "nicE", "Ñice")) == ["Nice", "NICE", "niCe", "Ñice"]
  expect fitted(prose, "nice").size == 5 and fitted(prose, "Nice", time: "0:01").size == 5
  expect fitted("van Gogh, Van gogh, van gogh.", each("Van gogh", "van Gogh"))
    == ["van Gogh", "Van gogh"]
}

test "capitals outside the marks count for nothing, in the note or in the book" {
  expect fitted("In nice weather, in Nice weather.", "In [[nice]] Weather") == ["nice", "Nice"]
  expect fitted("In nice Weather, in Nice weather.", "in [[Nice]] weather") == ["Nice"]
}

// --- Whole sheets ---

test "words are found without their case, accents, hyphens or italics" with scenarios {
  expect_sheet(
    "For Søren, who waited.\r\n\r\nChapter 1\r\n\r\n"
      + "The café was well-known.\r\nWe paced the _Titanic_’s deck.\r\n",
    "1 | 0:08 | Titanic's [[deck]]\r\n1 | 0:03 | CAFE was well known\r\n0 | 0:02 | Soren\r\n",
    """
      3 notes: 3 in 3 retakes, 0 set aside.


      Front matter
      ============

      Retake 1 (manuscript line 1)

          For [[Søren]], who waited.

        * [note 3] 0:02 "Soren"


      Chapter 1
      =========

      Retake 2 (manuscript line 5)

          The [[café was well-known]].

        * [note 2] 0:03 "CAFE was well known"

      Retake 3 (manuscript line 6)

          We paced the _Titanic_’s [[deck]].

        * [note 1] 0:08 "Titanic's [[deck]]"

      """,
  )
}
