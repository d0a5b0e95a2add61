// These tests run the real main on a simulated machine.
import server/scenarios { CommandResult, run_command, start_command, write_file }
import ./helpers { expect_sheet }

const example_manuscript: [u8] = embed "../example/manuscript.txt"
const example_notes: [u8] = embed "../example/notes.txt"
const example_sheet: [u8] = embed "../example/sheet.txt"

fn with_example(scene: fn()) {
  scenarios.run(main, autostart: false, () => {
    write_file("book", example_manuscript)
    write_file("notes", example_notes)
    scene()
  })
}

test "the example gives its sheet, and 1 for the notes that are set aside" with scenarios {
  with_example(() => {
    expect run_command("book notes")
      == CommandResult { exit_code: 1, stdout: example_sheet.utf8_lossy() }
  })
}

test "a listed place resolves its note, and then the exit code is 0" with scenarios {
  with_example(() => {
    write_file("notes", "2 | 0:04 | said only that the [[door was open]]. | mouth click")
    run = run_command("book notes")
    expect run.exit_code == 0
      and run.stdout.contains("    It said only that the [[door was open]].\n")
  })
}

test "an unknown chapter and an unreadable line don't stop the other notes" with scenarios {
  with_example(() => {
    write_file("notes", "9 | 0:01 | lamp\nlamp sounds odd\n2 | 0:01 | moon\n2 | 0:01 | lamp")
    run = run_command("book notes")
    expect run.exit_code == 1 and run.stdout.contains("4 notes: 1 in 1 retake, 3 set aside.")
    expect run.stdout.ends_with("""
        * [note 1] 9 | 0:01 | lamp
          The manuscript has no such chapter. Its chapters are listed below.

        * [note 2] lamp sounds odd
          This isn't in the form: chapter | time | words | comment.

        * [note 3] 2 | 0:01 | moon
          These words aren't in the manuscript.

      The manuscript's chapters:
          Front matter
          Chapter One: The Crossing
          Chapter Two: The Keeper

      """)
  })
}

test "input that can't be used gives 2, and no sheet" with scenarios {
  with_example(() => {
    write_file("empty", " \n")
    write_file("latin", [u8(0xe9)])
    expect run_command(each("x notes", "book x"))
      == CommandResult { exit_code: 2, stderr: "pickups: \"x\": no such file or folder\n" }
    expect run_command("empty notes")
      == CommandResult { exit_code: 2, stderr: "pickups: the manuscript has no words\n" }
    expect run_command("latin notes")
      == CommandResult { exit_code: 2, stderr: "pickups: \"latin\": it isn't UTF-8 text\n" }
    expect run_command("book").exit_code == 2
  })
}

test "a sheet that can't be written gives 3" with scenarios {
  with_example(() => {
    process = start_command("book notes")
    process.close_output()
    expect process.wait_for_exit(1m) == 3
  })
}

test "a paragraph that begins with a label doesn't hide a note's second place" with scenarios {
  expect_sheet(
    """
      Chapter 1

      The firm was broke.

      Chapter 11. That was what the lawyers called it.

      By noon the firm was gone.

      """,
    "1 | 0:20 | the firm was | click\n1 | 0:15 | lawyers | slurred\n",
    """
      2 notes: 1 in 1 retake, 1 set aside.


      Chapter 1
      =========

      Retake 1 (manuscript line 5)

          That was what the [[lawyers]] called it.

        * [note 2] 0:15 "lawyers": slurred


      SET ASIDE: for a person to resolve
      ==================================

        * [note 1] 1 | 0:20 | the firm was | click
          These words fit 2 places. Quote more, to choose one:
          - Chapter 1, line 3: Chapter 1 / [[The firm was]] broke. / Chapter 11.
            That
          - Chapter 1, line 7: called it. / By noon [[the firm was]] gone.

      """,
    exit_code: 1,
  )
}

test "an introduction keeps its text after it mentions a chapter" with scenarios {
  expect_sheet(
    """
      Introduction

      This book is about sleep.

      Chapter 1, “Dreams,” follows the work of
      Sigmund Freud. It is short.

      Chapter 1: Dreams

      We all dream.

      """,
    "1 | 0:02 | all dream | click\nIntroduction | 0:09 | Freud | rhymes with void\n",
    """
      2 notes: 2 in 2 retakes, 0 set aside.


      Introduction
      ============

      Retake 1 (manuscript line 5)

          Chapter 1, “Dreams,” follows the work of Sigmund [[Freud]].

        * [note 2] 0:09 "Freud": rhymes with void


      Chapter 1: Dreams
      =================

      Retake 2 (manuscript line 10)

          We [[all dream]].

        * [note 1] 0:02 "all dream": click

      """,
  )
}

test "a heading with a mark, in capitals or with no full stop begins a chapter" with scenarios {
  expect_sheet(
    """
      Chapter 1: The long road
      It rained.

      CHAPTER II. Tom goes to sea.

      It rained.

      # Chapter 3. Tom comes home.

      It rained.

      Chapter 4. In which Mr. Hale sings

      It rained.

      """,
    """
      1 | 0:01 | rained | click
      2 | 0:02 | rained | click
      3 | 0:03 | rained | click
      4 | 0:04 | rained | click

      """,
    """
      4 notes: 4 in 4 retakes, 0 set aside.


      Chapter 1: The long road
      ========================

      Retake 1 (manuscript line 2)

          It [[rained]].

        * [note 1] 0:01 "rained": click


      CHAPTER II. Tom goes to sea.
      ============================

      Retake 2 (manuscript line 6)

          It [[rained]].

        * [note 2] 0:02 "rained": click


      Chapter 3. Tom comes home.
      ==========================

      Retake 3 (manuscript line 10)

          It [[rained]].

        * [note 3] 0:03 "rained": click


      Chapter 4. In which Mr. Hale sings
      ==================================

      Retake 4 (manuscript line 14)

          It [[rained]].

        * [note 4] 0:04 "rained": click

      """,
  )
}

test "a heading that reads like prose needs its mark" with scenarios {
  expect_sheet(
    "Chapter 1\n\nIt rained.\n\nChapter 2. Tom goes to sea.\n\nThe ship was small.\n",
    "1 | 0:02 | rained | click\n2 | 0:05 | small | plosive\n",
    """
      2 notes: 1 in 1 retake, 1 set aside.


      Chapter 1
      =========

      Retake 1 (manuscript line 3)

          It [[rained]].

        * [note 1] 0:02 "rained": click


      SET ASIDE: for a person to resolve
      ==================================

        * [note 2] 2 | 0:05 | small | plosive
          The manuscript has no such chapter. Its chapters are listed below.

      The manuscript's chapters:
          Chapter 1

      """,
    exit_code: 1,
  )
}

test "a subheading doesn't hide a note's second place" with scenarios {
  expect_sheet(
    "Chapter 1\n\nTom ran.\n\n## Noon\n\nTom sat.\n",
    "1 | 9:00 | Tom\n1 | 9:05 | sat\n",
    """
      2 notes: 1 in 1 retake, 1 set aside.


      Chapter 1
      =========

      Retake 1 (manuscript line 7)

          Tom [[sat]].

        * [note 2] 9:05 "sat"


      SET ASIDE: for a person to resolve
      ==================================

        * [note 1] 1 | 9:00 | Tom
          These words fit 2 places. Quote more, to choose one:
          - Chapter 1, line 3: Chapter 1 / [[Tom]] ran. / Noon / Tom sat.
          - Chapter 1, line 7: 1 / Tom ran. / Noon / [[Tom]] sat.

      """,
    exit_code: 1,
  )
}

test "a range has the text below its plain chapters' subheadings" with scenarios {
  expect_sheet(
    """
      Chapter 1

      ## The Road

      Tom ran.

      Chapter 2

      ## The Sea

      Tom sat.

      # The Keeper

      Tom hid.

      """,
    "1..2 | all | Tom\nThe Keeper | 0:03 | hid\n",
    """
      2 notes: 2 in 3 retakes, 0 set aside.

      Throughout:

        * [note 1] 1..2 | all | Tom
          2 places, in retakes 1, 2.


      Chapter 1
      =========

      Retake 1 (manuscript line 5)

          [[Tom]] ran.

        * [see note 1] "Tom"


      Chapter 2
      =========

      Retake 2 (manuscript line 11)

          [[Tom]] sat.

        * [see note 1] "Tom"


      The Keeper
      ==========

      Retake 3 (manuscript line 15)

          Tom [[hid]].

        * [note 2] 0:03 "hid"

      """,
  )
}

test "prose with a comma or brackets after a label stays in its chapter" with scenarios {
  expect_sheet(
    """
      Chapter 1

      Tom ran.

      Chapter 2 (see page 40) gives these rules:

      Tom sat.

      Chapter 2, in which it rains

      Tom hid.

      Dedication I had, but no luck.

      Tom woke.

      # Chapter 2 (1984)

      Tom swam.

      """,
    "1 | all | Tom\n2 | 0:05 | Tom\n",
    """
      2 notes: 2 in 5 retakes, 0 set aside.

      Throughout:

        * [note 1] 1 | all | Tom
          4 places, in retakes 1, 2, 3, 4.


      Chapter 1
      =========

      Retake 1 (manuscript line 3)

          [[Tom]] ran.

        * [see note 1] "Tom"

      Retake 2 (manuscript line 7)

          [[Tom]] sat.

        * [see note 1] "Tom"

      Retake 3 (manuscript line 11)

          [[Tom]] hid.

        * [see note 1] "Tom"

      Retake 4 (manuscript line 15)

          [[Tom]] woke.

        * [see note 1] "Tom"


      Chapter 2 (1984)
      ================

      Retake 5 (manuscript line 19)

          [[Tom]] swam.

        * [note 2] 0:05 "Tom"

      """,
  )
}
