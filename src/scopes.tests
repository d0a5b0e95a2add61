// Which chapters a note looks in: one, all of them or a range.
import server/scenarios
import ./helpers { expect_sheet }
import ./notes { Note }

const manuscript = """
  A Title

  Prologue
  # 1. Interlude
  CHAPTER II.
  Interlude
  Chapter 3: Wait... What
  Chapter 4: And Then…
  Chapter 5: So.. Be It
  Chapter 20
  Chapter 25
  """

// Returns the positions of the chapters that a note looks in. The front matter's is 0.
fn scope(chapter: Str, time: Str = "all", prose: Str = manuscript) -> List<Int>? {
  whole = book.read(prose)
  chapters = try chapters_for(whole, Note { line: 1, text: "{chapter} | {time} | a" }.mistake())
  chapters.map(found => whole.chapters.find(found) else panic("it's one of the book's"))
}

test "an all note looks in a chapter, in the whole manuscript or in a range" {
  expect scope("Chapter Two") == [3] and scope("Interlude") == [2, 4]
  expect scope("*") == [0, 1, 2, 3, 4, 5, 6, 7, 8, 9]
  expect scope(each("Prologue..3", "prologue .. Ch. III")) == [1, 2, 3, 4, 5]
  expect scope("0..Prologue") == [0, 1] and scope("2..II") == [3]
}

test "an end that names no chapter comes before one that names several" {
  expect scope(each("1..9", "9..1", "Interlude..9", "9..Interlude", "*..2", "1..2..3")) == []
}

test "an end that's left out isn't guessed" { expect scope(each("2..", "..2", "3..", "..")) == [] }

test "a range that's in doubt or backward is refused, even if its words make a name" {
  expect scope(each("2..1", "Interlude..3", "1..Interlude", "Twenty..Five")) is none
}

test "a name may have dots of its own, alone or at an end" {
  expect scope("Wait... What") == [5] and scope("And Then...") == [6] and scope("so.. be it") == [7]
  expect scope("Wait... What..4") == [5, 6] and scope("2..And Then...") == [3, 4, 5, 6]
  expect scope("And Then.....So.. Be It") == [6, 7] and scope("CHAPTER II...3") == [3, 4, 5]
}

test "a timed note or an exception can't use a star or a range" {
  expect scope(each("*", "2..3", "2..2"), time: each("0:01", "except")) == []
}

test "a manuscript with no headings is searched whole, whatever the range" {
  expect scope(each("*", "3..7", "7..3", "3.."), prose: "It rained.") == [0]
}

// --- Whole sheets ---

test "an all note may have a range, marks and tabs" with scenarios {
  expect_sheet(
    """
      A Quay in Winter

      Prologue

      The quay was dark.

      Chapter 1: The Quay

      Van Gogh had read it. She will read it too.

      Chapter 2

      We left the quay. I had read it, and van Gogh had not.

      """,
    """
      Prologue..1\tALL\tquay\tsay KEY | not KWAY | not KAY
      2 | all | had [[read]] | say RED
      I..II | All | Van Gogh

      """,
    """
      3 notes: 3 in 4 retakes, 0 set aside.

      Throughout:

        * [note 1] Prologue..1 ALL quay say KEY | not KWAY | not KAY
          2 places, in retakes 1, 2.

        * [note 2] 2 | all | had [[read]] | say RED
          1 place, in retake 4.

        * [note 3] I..II | All | Van Gogh
          2 places, in retakes 3, 4.


      Prologue
      ========

      Retake 1 (manuscript line 5)

          The [[quay]] was dark.

        * [see note 1] "quay"


      Chapter 1: The Quay
      ===================

      Retake 2 (manuscript line 7)

          Chapter 1: The [[Quay]]

        * [see note 1] "quay"

      Retake 3 (manuscript line 9)

          [[Van Gogh]] had read it.

        * [see note 3] "Van Gogh"


      Chapter 2
      =========

      Retake 4 (manuscript line 13)

          I had [[read]] it, and [[van Gogh]] had not.

        * [see note 2] "had [[read]]"
        * [see note 3] "Van Gogh"

      """,
  )
}

test "an all note with a bad range or no place is set aside" with scenarios {
  expect_sheet(
    """
      Chapter 1

      Anna rang.

      Interlude

      It was a job.

      Chapter 2

      Anna left.

      Interlude

      It rained on the roof of Tom’s hut.

      """,
    """
      2..1 | all | Anna
      1..Interlude | all | Anna
      1..9 | all | Anna
      * | all | Job
      1..2 | all | Tom
      * | 0:04 | rang

      """,
    """
      6 notes: 0 in 0 retakes, 6 set aside.


      SET ASIDE: for a person to resolve
      ==================================

        * [note 1] 2..1 | all | Anna
          Each end has to name one chapter, in book order.

        * [note 2] 1..Interlude | all | Anna
          Each end has to name one chapter, in book order.

        * [note 3] 1..9 | all | Anna
          The manuscript has no such chapter. Its chapters are listed below.

        * [note 4] * | all | Job
          These words aren't in the manuscript.

        * [note 5] 1..2 | all | Tom
          These words aren't in that chapter, but they are here:
          - Interlude, line 15: on the roof of [[Tom’s]] hut.

        * [note 6] * | 0:04 | rang
          The manuscript has no such chapter. Its chapters are listed below.

      The manuscript's chapters:
          Chapter 1
          Interlude
          Chapter 2
          Interlude

      """,
    exit_code: 1,
  )
}
