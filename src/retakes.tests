// Which passages become one retake, with --join and without it.
import server/scenarios
import ./helpers { expect_sheet }

// The second chapter begins at position 10.
const manuscript = "# 1\nOne two three four five six seven eight nine.\n# 2\nOne two three."

// Merges passages, and describes each retake as its span and its notes' positions in the list.
fn merged(spans: [(Size, Size)], is_joining: Bool = false) -> List<Text> {
  var pickups = List<Pickup>()
  for line, (start, end) in spans {
    note = Note { line, text: "1 | 0:00 | word" }
    passage = Span { start, end }
    pickups.push(Pickup { note, mistake: note.mistake(), fault: passage, passage })
  }

  merge(book.read(manuscript), pickups, is_joining).map(retake => {
    "{retake.passage.start}..{retake.passage.end} {retake.pickups.map(pickup => pickup.note.line)}"
  })
}

expect merged([]).is_empty()

test "passages that only touch stay apart, in book order" {
  expect merged([(5, 9), (0, 5)]) == ["0..5 [1]", "5..9 [0]"]
}

test "a passage that bridges two others makes one retake of all three" {
  expect merged([(0, 5), (5, 9), (4, 6)]) == ["0..9 [0, 2, 1]"]
}

test "a passage inside another doesn't shorten the retake" {
  expect merged([(0, 9), (2, 3), (7, 8)]) == ["0..9 [0, 1, 2]"]
}

test "notes on the same words are all kept, in the proofer's order" {
  expect merged([(2, 4), (2, 4), (2, 4)]) == ["2..4 [0, 1, 2]"]
}

test "a run of passages that touch is joined, up to a gap of even one word" {
  expect merged([(7, 9), (2, 4), (0, 2), (4, 6), (2, 3)], is_joining: true)
    == ["0..6 [2, 1, 4, 3]", "7..9 [0]"]
}

test "passages aren't joined from one chapter into the next" {
  expect merged([(5, 9), (9, 10), (10, 11), (11, 14)], is_joining: true)
    == ["5..10 [0, 1]", "10..14 [2, 3]"]
}

// --- Whole sheets ---

test "neighboring sentences are two retakes without --join" with scenarios {
  expect_sheet(
    """
      Chapter 1

      The ferry was late. Dr. Reyes stood at the rail.
      “Is that the light?” she asked. Nobody knew.

      """,
    "1 | 0:14 | she asked | read said\n1 | 0:09 | Reyes | say RAY-ess\n",
    """
      2 notes: 2 in 2 retakes, 0 set aside.


      Chapter 1
      =========

      Retake 1 (manuscript line 3)

          Dr. [[Reyes]] stood at the rail.

        * [note 2] 0:09 "Reyes": say RAY-ess

      Retake 2 (manuscript line 4)

          “Is that the light?” [[she asked]].

        * [note 1] 0:14 "she asked": read said

      """,
  )
}

test "--join makes one retake of neighboring sentences" with scenarios {
  expect_sheet(
    """
      Chapter 1

      The ferry was late. Dr. Reyes stood at the rail.
      “Is that the light?” she asked. Nobody knew.

      """,
    "1 | 0:14 | she asked | read said\n1 | 0:09 | Reyes | say RAY-ess\n",
    """
      2 notes: 2 in 1 retake, 0 set aside.


      Chapter 1
      =========

      Retake 1 (manuscript line 3)

          Dr. [[Reyes]] stood at the rail. “Is that the light?” [[she asked]].

        * [note 2] 0:09 "Reyes": say RAY-ess
        * [note 1] 0:14 "she asked": read said

      """,
    args: "--join book notes",
  )
}

test "a joined run keeps its marks, and ends at a sentence that has none" with scenarios {
  expect_sheet(
    "Chapter 1\n\nIt rained. Tom left. Anna stayed. She slept.\nGood.\nThe lamp went out.\n",
    "1 | 0:02 | rained\n1 | 0:03 | Tom\n1 | 0:05 | stayed. She\n1 | 0:09 | lamp\n",
    """
      4 notes: 4 in 2 retakes, 0 set aside.


      Chapter 1
      =========

      Retake 1 (manuscript line 3)

          It [[rained]]. [[Tom]] left. Anna [[stayed. She]] slept.

        * [note 1] 0:02 "rained"
        * [note 2] 0:03 "Tom"
        * [note 3] 0:05 "stayed. She"

      Retake 2 (manuscript line 5)

          The [[lamp]] went out.

        * [note 4] 0:09 "lamp"

      """,
    args: "--join book notes",
  )
}

test "retakes join over a paragraph's end and a scene break" with scenarios {
  expect_sheet(
    """
      Chapter 1

      It was late. The door shut.

      “Who is it?” Anna asked.

      * * *

      Morning came. The gulls woke.

      """,
    "1 | 0:03 | door\n1 | 0:06 | Who\n1 | 0:12 | Morning\n",
    """
      3 notes: 3 in 1 retake, 0 set aside.


      Chapter 1
      =========

      Retake 1 (manuscript line 3)

          The [[door]] shut.

          “[[Who]] is it?” Anna asked.

          [[Morning]] came.

        * [note 1] 0:03 "door"
        * [note 2] 0:06 "Who"
        * [note 3] 0:12 "Morning"

      """,
    args: "--join book notes",
  )
}

test "a joined retake points once to an all note, which lists the new numbers" with scenarios {
  expect_sheet(
    """
      Chapter 1

      We sailed at dawn. Nice was far. Nice’s port was shut.
      Nice weather, though.
      We left Nice. It rained.

      Chapter 2

      Years passed. I missed Nice. Nice had changed.

      """,
    "* | all | Nice | say NEESS\n1 | except | [[Nice]] weather\n1 | 0:03 | dawn | click\n",
    """
      3 notes: 2 in 3 retakes, 1 exception, 0 set aside.

      Throughout:

        * [note 1] * | all | Nice | say NEESS
          5 places, in retakes 1, 2, 3.

        * [note 2] 1 | except | [[Nice]] weather
          Spared on manuscript line 4.


      Chapter 1
      =========

      Retake 1 (manuscript line 3)

          We sailed at [[dawn]]. [[Nice]] was far. [[Nice’s]] port was shut.

        * [note 3] 0:03 "dawn": click
        * [see note 1] "Nice"

      Retake 2 (manuscript line 5)

          We left [[Nice]].

        * [see note 1] "Nice"


      Chapter 2
      =========

      Retake 3 (manuscript line 9)

          I missed [[Nice]]. [[Nice]] had changed.

        * [see note 1] "Nice"

      """,
    args: "--join book notes",
  )
}

test "neither a quote's context nor a note that's set aside joins retakes" with scenarios {
  expect_sheet(
    "Chapter 1\n\nTom rowed. The tide turned.\nAnna bailed. The boat held.\n",
    "1 | 0:02 | [[rowed]]. The tide\n1 | 0:04 | tied turned\n1 | 0:06 | bailed\n1 | 0:08 | boat\n",
    """
      4 notes: 3 in 2 retakes, 1 set aside.


      Chapter 1
      =========

      Retake 1 (manuscript line 3)

          Tom [[rowed]].

        * [note 1] 0:02 "[[rowed]]. The tide"

      Retake 2 (manuscript line 4)

          Anna [[bailed]]. The [[boat]] held.

        * [note 3] 0:06 "bailed"
        * [note 4] 0:08 "boat"


      SET ASIDE: for a person to resolve
      ==================================

        * [note 2] 1 | 0:04 | tied turned
          These words aren't in the manuscript.

      """,
    exit_code: 1,
    args: "--join book notes",
  )
}

test "a marked heading joins its own chapter's retake, and not the one before it" with scenarios {
  expect_sheet(
    "Chapter 1\n\nWe sailed for Nice.\n\nChapter 2: Nice\n\nNice was shut.\n\n“…”\n\nWe left Nice.\n",
    "* | all | Nice\n",
    """
      1 note: 1 in 2 retakes, 0 set aside.

      Throughout:

        * [note 1] * | all | Nice
          4 places, in retakes 1, 2.


      Chapter 1
      =========

      Retake 1 (manuscript line 3)

          We sailed for [[Nice]].

        * [see note 1] "Nice"


      Chapter 2: Nice
      ===============

      Retake 2 (manuscript line 5)

          Chapter 2: [[Nice]]

          [[Nice]] was shut.

          We left [[Nice]].

        * [see note 1] "Nice"

      """,
    args: "--join book notes",
  )
}
