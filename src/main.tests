// The command itself: its files, its exit codes and the example. These tests run the real main on a
// simulated machine.
import server/scenarios { CommandResult, run_command, start_command, write_file }

const readme: [u8] = embed "../README.md"
const example_manuscript: [u8] = embed "../example/manuscript.txt"
const example_notes: [u8] = embed "../example/notes.txt"
const example_sheet: [u8] = embed "../example/sheet.txt"

fn with_example(scene: fn()) {
  scenarios.run(main, autostart: false, () => {
    write_file("book", example_manuscript)
    write_file("notes", example_notes)
    scene()
  })
}

test "the example gives its sheet, and 1 for the notes that are set aside" with scenarios {
  with_example(() => {
    expect run_command("book notes")
      == CommandResult { exit_code: 1, stdout: example_sheet.utf8_lossy() }
  })
}

test "README.md shows the example's three files whole" {
  for file in [example_manuscript, example_notes, example_sheet] {
    expect readme.contains("```text\n{file.utf8_lossy()}```\n")
  }
}

test "a listed place resolves its note, and then the exit code is 0" with scenarios {
  with_example(() => {
    write_file("notes", "2 | 0:04 | said only that the [[door was open]]. | mouth click")
    run = run_command("book notes")
    expect run.exit_code == 0
      and run.stdout.contains("    It said only that the [[door was open]].\n")
  })
}

test "an unknown chapter and an unreadable line don't stop the other notes" with scenarios {
  with_example(() => {
    write_file("notes", "9 | 0:01 | lamp\nlamp sounds odd\n2 | 0:01 | moon\n2 | 0:01 | lamp")
    run = run_command("book notes")
    expect run.exit_code == 1 and run.stdout.contains("4 notes: 1 in 1 retake, 3 set aside.")
    expect run.stdout.ends_with("""
        * [note 1] 9 | 0:01 | lamp
          The manuscript has no such chapter. Its chapters are listed below.

        * [note 2] lamp sounds odd
          This isn't in the form: chapter | time | words | comment.

        * [note 3] 2 | 0:01 | moon
          These words aren't in the manuscript.

      The manuscript's chapters:
          Front matter
          Chapter One: The Crossing
          Chapter Two: The Keeper

      """)
  })
}

test "input that can't be used gives 2, and no sheet" with scenarios {
  with_example(() => {
    write_file("empty", " \n")
    write_file("latin", [u8(0xe9)])
    expect run_command(each("x notes", "book x"))
      == CommandResult { exit_code: 2, stderr: "pickups: \"x\": no such file or folder\n" }
    expect run_command("empty notes")
      == CommandResult { exit_code: 2, stderr: "pickups: the manuscript has no words\n" }
    expect run_command("latin notes")
      == CommandResult { exit_code: 2, stderr: "pickups: \"latin\": it isn't UTF-8 text\n" }
    expect run_command("book").exit_code == 2
  })
}

test "a sheet that can't be written gives 3" with scenarios {
  with_example(() => {
    process = start_command("book notes")
    process.close_output()
    expect process.wait_for_exit(1m) == 3
  })
}
