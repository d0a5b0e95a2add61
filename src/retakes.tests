// The second chapter begins at position 10.
const manuscript = "# 1\nOne two three four five six seven eight nine.\n# 2\nOne two three."

// Merges passages, and describes each retake as its span and its notes' positions in the list.
fn merged(spans: [(Size, Size)], is_joining: Bool = false) -> List<Text> {
  var pickups = List<Pickup>()
  for line, (start, end) in spans {
    note = Note { line, text: "1 | 0:00 | word" }
    passage = Span { start, end }
    pickups.push(Pickup { note, mistake: note.mistake(), fault: passage, passage })
  }

  merge(book.read(manuscript), pickups, is_joining).map(retake => {
    "{retake.passage.start}..{retake.passage.end} {retake.pickups.map(pickup => pickup.note.line)}"
  })
}

expect merged([]).is_empty()

test "passages that only touch stay apart, in book order" {
  expect merged([(5, 9), (0, 5)]) == ["0..5 [1]", "5..9 [0]"]
}

test "a passage that bridges two others makes one retake of all three" {
  expect merged([(0, 5), (5, 9), (4, 6)]) == ["0..9 [0, 2, 1]"]
}

test "a passage inside another doesn't shorten the retake" {
  expect merged([(0, 9), (2, 3), (7, 8)]) == ["0..9 [0, 1, 2]"]
}

test "notes on the same words are all kept, in the proofer's order" {
  expect merged([(2, 4), (2, 4), (2, 4)]) == ["2..4 [0, 1, 2]"]
}

test "a run of passages that touch is joined, up to a gap of even one word" {
  expect merged([(7, 9), (2, 4), (0, 2), (4, 6), (2, 3)], is_joining: true)
    == ["0..6 [2, 1, 4, 3]", "7..9 [0]"]
}

test "passages aren't joined from one chapter into the next" {
  expect merged([(5, 9), (9, 10), (10, 11), (11, 14)], is_joining: true)
    == ["5..10 [0, 1]", "10..14 [2, 3]"]
}
