// pickups MANUSCRIPT NOTES
//
// Prints the passages that a narrator has to record again.
import cli
import io
import ./book
import ./notes
import ./plan
import ./sheet

// Turns a proofer's notes into a pickup sheet. Each line of NOTES is: chapter | time | words |
// comment. Exits with 1 if any note is set aside for a person to resolve.
data Options {
  manuscript: cli.File,  // the book, as UTF-8 text
  notes: cli.File,       // the proofer's notes, as UTF-8 text
}

Options is cli.Cli { manuscript as "MANUSCRIPT", notes as "NOTES" }

const some_set_aside: u8 = 1
const bad_input: u8 = 2
const output_lost: u8 = 3

fn main() -> u8 {
  options = cli.read<Options>("pickups") catch e { return cli.report(e) }
  (manuscript, note_file) = (
    io.read_text(options.manuscript.path()),
    io.read_text(options.notes.path()),
  ) catch e {
    return io.report(bad_input, "pickups: {e}")
  }

  whole = book.read(manuscript)
  if whole.words.is_empty() {
    return io.report(bad_input, "pickups: the manuscript has no words")
  }

  decided = plan.make(whole, notes.read(note_file))
  io.write_stdout(sheet.render(whole, decided)) catch e {
    return io.report(output_lost, "pickups: the sheet is incomplete: {e}")
  }

  if decided.set_aside.is_empty() { 0 } else { some_set_aside }
}
