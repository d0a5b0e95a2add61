// pickups [--join] MANUSCRIPT NOTES
//
// Prints the passages that a narrator has to record again.
import cli
import io
import ./book
import ./notes
import ./plan
import ./sheet

// Turns a proofer's notes into a pickup sheet. Each line of NOTES is: chapter | time | words |
// comment. Exits with 1 if any note is set aside for a person to resolve.
//
// For a word that's wrong throughout, write all in place of the time. The chapter may then also be
// * for the whole manuscript, or a range such as Prologue..4. Write except to spare one place:
//
//   * | all | Nice | say NEESS
//   2 | except | [[Nice]] weather
data Options {
  manuscript: cli.File,  // the book, as UTF-8 text
  notes: cli.File,       // the proofer's notes, as UTF-8 text
  join: Bool,            // join retakes in neighboring sentences of a chapter into one
}

Options is cli.Cli { manuscript as "MANUSCRIPT", notes as "NOTES" }

const some_set_aside: u8 = 1
const bad_input: u8 = 2
const output_lost: u8 = 3

// Prints the sheet, and returns the exit code.
fn print_sheet(manuscript: Str, note_file: Str, is_joining: Bool) -> u8 {
  spec the_book = book.read(manuscript)
  spec the_plan = plan.make(the_book, notes.read(note_file), is_joining)
  claim (result == bad_input) == the_book.words.is_empty()

  // Unless it reports a failure, what's printed is the sheet for these two files, and all of it.
  claim if result != bad_input and result != output_lost {
    io.printed() == sheet.render(the_book, the_plan).bytes
      and result == if the_plan.set_aside.is_empty() { 0 } else { some_set_aside }
  }

  whole = book.read(manuscript)
  if whole.words.is_empty() {
    return io.report(bad_input, "pickups: the manuscript has no words")
  }

  decided = plan.make(whole, notes.read(note_file), is_joining)
  io.write_stdout(sheet.render(whole, decided)) catch e {
    return io.report(output_lost, "pickups: the sheet is incomplete: {e}")
  }

  if decided.set_aside.is_empty() { 0 } else { some_set_aside }
}

fn main() -> u8 {
  options = cli.read<Options>("pickups") catch e { return cli.report(e) }
  (manuscript, note_file) = (
    io.read_text(options.manuscript.path()),
    io.read_text(options.notes.path()),
  ) catch e {
    return io.report(bad_input, "pickups: {e}")
  }

  print_sheet(manuscript, note_file, options.join)
}
