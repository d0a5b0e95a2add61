// What becomes of each note: a timed one, an `all` note or an exception.
import server/scenarios
import ./helpers { expect_sheet, lines_by_retake }

const manuscript = "# 1\nIt rained. It poured. Tom ran.\n# 2\nThe sun rose."

fn plan_for(file: Str) -> Plan { make(book.read(manuscript), notes.read(file)) }

test "notes are gathered into retakes in book order, whatever their times" {
  plan = plan_for("2 | 0:01 | sun\n1 | 0:01 | ran\n1 | 0:09 | rained\n1 | 0:05 | Tom")
  expect lines_by_retake(plan) == [[3], [4, 2], [1]] and plan.set_aside.is_empty()
}

test "words that only give context don't widen the retake" {
  expect lines_by_retake(plan_for("1 | 0:01 | rained. [[It]]\n1 | 0:02 | rained")) == [[2], [1]]
  expect lines_by_retake(plan_for("1 | 0:01 | rained. It\n1 | 0:02 | poured")) == [[1, 2]]
}

test "a note without exactly one place is set aside, with the reason" {
  plan = plan_for("oops\n3 | 0:01 | sun\n1 | 0:01 | sun\n1 | 0:01 | moon\n1 | 0:01 | it")
  expect plan.retakes.is_empty()
  expect plan.set_aside.map(item => item.reason) is [
    :unreadable(:few_fields),
    :no_such_chapter(_),
    :not_found(_, [9]),
    :not_found(_, []),
    :several_places(_, [1, 3]),
  ]
}

test "an all note has a pickup at each place in its chapter, and is given once" {
  plan = plan_for("1 | all | it\n1 | 0:01 | poured\n2 | all | sun\n2 | all | it")
  expect lines_by_retake(plan) == [[1], [1, 2], [3]]
  expect plan.throughout.map(item => item.note.line) == [1, 3]
  expect plan.set_aside.map(item => item.reason) is [:not_found(_, [1, 3])]
}

test "an all note's words don't run from one chapter of its range into the next" {
  plan = plan_for("{each("*", "1..2")} | all | ran 2")
  expect plan.set_aside.map(item => item.reason) is [:not_found(_, [])]
}

test "an exception spares a place of each all note that it touches, wherever it's written" {
  plan =
    plan_for("* | all | it\n1 | except | It poured\n* | all | [[poured]] Tom\n1 | except | poured")
  expect lines_by_retake(plan) == [[1]]
  expect plan.throughout.map(item => item.note.line) == [1, 2, 4]
  expect plan.set_aside.map(item => (item.note.line, item.reason)) == [(3, :all_spared)]
}

test "words that only give context neither spare nor are spared" {
  plan = plan_for(
    each("* | all | Tom\n1 | except | Tom [[ran]]", "* | all | [[Tom]] ran\n1 | except | ran")
  )
  expect lines_by_retake(plan) == [[1]]
  expect plan.set_aside.map(item => item.reason) == [:spares_nothing]
}

test "an exception takes nothing from a timed note" {
  plan = plan_for("1 | except | Tom\n1 | 0:01 | Tom")
  expect lines_by_retake(plan) == [[2]]
  expect plan.set_aside.map(item => item.reason) == [:spares_nothing]
}

test "an exception finds its place as a timed note does, with no ending and in any case" {
  whole = book.read("Nice is nice. Ben’s here.")
  plan = make(
    whole,
    notes.read(
      "* | all | Nice\n* | all | Ben\n1 | except | Nice\n1 | except | Ben\n1 | except | BEN'S"
    ),
  )
  expect plan.set_aside.map(item => item.reason)
    is [:all_spared, :several_places(_, [0, 2]), :not_found(_, [])]
}

// --- Whole sheets ---

test "an all note marks its word through the book, among timed notes" with scenarios {
  expect_sheet(
    """
      Chapter 1

      Dr. Siobhan Reyes stood at the rail. It rained. “Is that it?” Siobhan’s son asked.

      Chapter 2

      The door was open. Siobhan knocked, as Siobhan’d been told to.

      """,
    """
      2 | 0:12 | knocked | plosive
      * | all | Siobhan | say shiv-AWN
      1 | 0:09 | that | read "this"

      """,
    """
      3 notes: 3 in 3 retakes, 0 set aside.

      Throughout:

        * [note 2] * | all | Siobhan | say shiv-AWN
          4 places, in retakes 1, 2, 3.


      Chapter 1
      =========

      Retake 1 (manuscript line 3)

          Dr. [[Siobhan]] Reyes stood at the rail.

        * [see note 2] "Siobhan"

      Retake 2 (manuscript line 3)

          “Is [[that]] it?” [[Siobhan’s]] son asked.

        * [note 3] 0:09 "that": read "this"
        * [see note 2] "Siobhan"


      Chapter 2
      =========

      Retake 3 (manuscript line 7)

          [[Siobhan]] [[knocked]], as [[Siobhan’d]] been told to.

        * [see note 2] "Siobhan"
        * [note 1] 0:12 "knocked": plosive

      """,
  )
}

test "all notes that overlap share marks, in a manuscript with no headings" with scenarios {
  expect_sheet(
    "Ben Nevis rose ahead, and Ben’ll climb it. Benny won’t.\n",
    "4 | 0:02 | [[Ben]] Nevis | click\n3..7 | all | ben\n* | all | Ben Nevis | say NEV-iss\n",
    """
      3 notes: 3 in 1 retake, 0 set aside.

      Throughout:

        * [note 2] 3..7 | all | ben
          2 places, in retake 1.

        * [note 3] * | all | Ben Nevis | say NEV-iss
          1 place, in retake 1.

      Retake 1 (manuscript line 1)

          [[Ben Nevis]] rose ahead, and [[Ben’ll]] climb it.

        * [note 1] 0:02 "[[Ben]] Nevis": click
        * [see note 2] "ben"
        * [see note 3] "Ben Nevis"

      """,
  )
}

test "an exception spares a place, which isn't counted" with scenarios {
  expect_sheet(
    """
      Chapter 1

      We drove to Nice. It was a nice day.

      Chapter 2

      Nice weather never lasts. The sign said NICE, but Nice’s port was shut.

      """,
    "* | all | Nice | say NEESS\n2 | except | [[Nice]] weather\n",
    """
      2 notes: 1 in 2 retakes, 1 exception, 0 set aside.

      Throughout:

        * [note 1] * | all | Nice | say NEESS
          3 places, in retakes 1, 2.

        * [note 2] 2 | except | [[Nice]] weather
          Spared on manuscript line 7.


      Chapter 1
      =========

      Retake 1 (manuscript line 3)

          We drove to [[Nice]].

        * [see note 1] "Nice"


      Chapter 2
      =========

      Retake 2 (manuscript line 7)

          The sign said [[NICE]], but [[Nice’s]] port was shut.

        * [see note 1] "Nice"

      """,
  )
}

test "an exception that fits several places or spares nothing is set aside" with scenarios {
  expect_sheet(
    "Chapter 1\n\nAt last the ferry reached Leith. The wind had dropped. We slept in Leith.\n",
    "1 | except | Leith\n1 | except | reached Leith. The [[wind]]\n1 | all | Leith | say LEETH\n",
    """
      3 notes: 1 in 2 retakes, 2 set aside.

      Throughout:

        * [note 3] 1 | all | Leith | say LEETH
          2 places, in retakes 1, 2.


      Chapter 1
      =========

      Retake 1 (manuscript line 3)

          At last the ferry reached [[Leith]].

        * [see note 3] "Leith"

      Retake 2 (manuscript line 3)

          We slept in [[Leith]].

        * [see note 3] "Leith"


      SET ASIDE: for a person to resolve
      ==================================

        * [note 1] 1 | except | Leith
          These words fit 2 places. Quote more, to choose one:
          - Chapter 1, line 3: last the ferry reached [[Leith]]. The wind had
            dropped.
          - Chapter 1, line 3: dropped. We slept in [[Leith]].

        * [note 2] 1 | except | reached Leith. The [[wind]]
          This spares nothing.

      """,
    exit_code: 1,
  )
}

test "an exception may spare a note's every place, but not a timed note's" with scenarios {
  expect_sheet(
    "Chapter 1\n\nWe met\nAnna Voss there. Then Mr. Voss came.\n",
    """
      1 | EXCEPT | met Anna [[Voss]] | right here
      * | all | Anna Voss | too fast
      * | all | Voss | say FOSS
      1 | 0:03 | [[Voss]] there | click

      """,
    """
      4 notes: 2 in 2 retakes, 1 exception, 1 set aside.

      Throughout:

        * [note 1] 1 | EXCEPT | met Anna [[Voss]] | right here
          Spared on manuscript line 4.

        * [note 3] * | all | Voss | say FOSS
          1 place, in retake 2.


      Chapter 1
      =========

      Retake 1 (manuscript line 3)

          We met Anna [[Voss]] there.

        * [note 4] 0:03 "[[Voss]] there": click

      Retake 2 (manuscript line 4)

          Then Mr. [[Voss]] came.

        * [see note 3] "Voss"


      SET ASIDE: for a person to resolve
      ==================================

        * [note 2] * | all | Anna Voss | too fast
          Every place is spared.

      """,
    exit_code: 1,
  )
}
