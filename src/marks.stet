// Writes out a passage of the manuscript, with its faulty words marked.
import ./book { Book }
import ./span { Span }

// Says whether some fault has words on both sides of the gap before the word at `at`.
spec fn is_bridged(faults: [Span], at: Int) -> Bool {
  any fault in faults { fault.start < at < fault.end }
}

spec fn opens_before(faults: [Span], at: Int) -> Bool {
  (any fault in faults { fault.start == at }) and not is_bridged(faults, at)
}

spec fn closes_after(faults: [Span], at: Int) -> Bool {
  (any fault in faults { fault.end == at + 1 }) and not is_bridged(faults, at + 1)
}

// Returns the manuscript's punctuation as it's shown. Two or more [ in a row, or two or more ],
// become round brackets, so that they can't be taken for marks.
fn shown(punctuation: Str) -> Text {
  spec written = punctuation.bytes
  claim not result.contains("[[") and not result.contains("]]")

  // Each such bracket changes, and nothing else does.
  claim result.size == written.size and every at in 0..written.size {
    if written[at] is '[' | ']' and is_doubled(written, at) {
      (written[at], result[at]) is ('[', '(') | (']', ')')
    } else {
      result[at] == written[at]
    }
  }

  var bytes = copy punctuation.bytes
  for at, byte in punctuation.bytes {
    if byte == '[' and is_doubled(punctuation, at) { bytes[at] = '(' }
    if byte == ']' and is_doubled(punctuation, at) { bytes[at] = ')' }
  }

  bytes.into_text() else panic("only ASCII was changed, and to ASCII")
}

fn is_doubled(bytes: [u8], at: Int) -> Bool {
  bytes.get(at - 1) == bytes[at] or bytes.get(at + 1) == bytes[at]
}

// Returns the passage's words before `end`, as they're printed.
pub spec fn printed(
  book: Book,
  passage: Span,
  faults: [Span],
  paragraph_break: [u8],
  end: Int,
) -> [u8] {
  decreases end - passage.start

  if end <= passage.start or end > book.words.size { return [] }
  at = end - 1
  word = book.words[at]
  printed(book, passage, faults, paragraph_break, at)
    + shown(word.opening).bytes
    + (if opens_before(faults, at) { "[[".bytes } else { [] })
    + word.text.bytes
    + (if closes_after(faults, at) { "]]".bytes } else { [] })
    + shown(word.closing).bytes
    + (if word.break_after is not :inline and end < passage.end { paragraph_break } else { [] })
}

pub spec fn are_in_order(passage: Span, faults: [Span]) -> Bool {
  (every fault in faults { passage.holds(fault) }) and every later in 0..faults.size {
    every earlier in 0..later { faults[earlier].start <= faults[later].start }
  }
}

// Returns the manuscript's text, with [[ and ]] around the faults, which are in order of their
// starts. Faults that overlap share one pair of marks.
pub fn marked_text(book: Book, passage: Span, faults: [Span], paragraph_break: Str) -> Text {
  spec is_ordered = are_in_order(passage, faults)
  claim if is_ordered {
    result.bytes == printed(book, passage, faults, paragraph_break, passage.end).trim_end()
  }

  var text = "", next_fault = 0, marked_end = 0
  for at in passage.start..passage.end {
    invariant 0 <= next_fault <= faults.size
    invariant if is_ordered {
      (every i in 0..next_fault { faults[i].start < at and faults[i].end <= marked_end })
        and (every i in next_fault..faults.size { faults[i].start >= at })
        and (marked_end == 0 or any i in 0..next_fault { faults[i].end == marked_end })
    }

    invariant if is_ordered {
      text.bytes == printed(book, passage, faults, paragraph_break, at)
    }

    word = book.words[at]
    text.add(shown(word.opening))
    spec first = next_fault
    spec before = text
    while faults.get(next_fault) is some(fault) and fault.start == at {
      invariant 0 <= first <= next_fault <= faults.size
      invariant if is_ordered {
        (every i in 0..first { faults[i].start < at })
          and (every i in first..next_fault { faults[i].start == at })
          and (every i in 0..next_fault { faults[i].end <= marked_end })
          and (every i in next_fault..faults.size { faults[i].start >= at })
          and (marked_end == 0 or any i in 0..next_fault { faults[i].end == marked_end })
      }

      invariant if is_ordered {
        text.bytes
          == before.bytes
            + if next_fault > first and not is_bridged(faults, at) { "[[".bytes } else { [] }
      }

      if marked_end <= at { text.add("[[") }
      marked_end = max(marked_end, fault.end)
      next_fault += 1
    }

    prove if is_ordered {
      (next_fault > first) == any fault in faults { fault.start == at }
    }

    prove if is_ordered {
      every i in next_fault..faults.size { faults[i].start > at }
    }

    prove if is_ordered { (marked_end == at + 1) == closes_after(faults, at) }
    text.add(word.text)
    if marked_end == at + 1 { text.add("]]") }
    text.add(shown(word.closing))
    if word.break_after is not :inline and at + 1 < passage.end { text.add(paragraph_break) }
  }

  text.trim_end()
}

// Reading along the printed passage, a word comes after one more [[ than ]] if it's faulty, and
// otherwise after as many of each.
pub proof fn just_faulty_words_are_marked(faults: [Span], at: Int) {
  require at >= 0
  decreases at
  claim range_list(0, at + 1).count(i => opens_before(faults, i))
      - range_list(0, at).count(i => closes_after(faults, i))
    == if (any fault in faults { fault.start <= at < fault.end }) { 1 } else { 0 }

  if at > 0 { just_faulty_words_are_marked(faults, at - 1) }
}
