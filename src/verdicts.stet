// Finds each note's faults, and then lets the exceptions spare some of them.
part of plan

type Verdict = found(Mistake, faults: List<Span>) | set_aside(Reason)

// Says whether a verdict is right for a note by itself, before any place is spared.
spec fn is_judged(book: Book, note: Note, verdict: Verdict) -> Bool {
  match verdict {
    :found(mistake, faults) => says(note, mistake)
      and (faults.size == 1 or (faults.size > 1 and mistake.kind is :throughout))
      and every fault: Span { faults.has(fault) == is_fault_of(book, mistake, fault) }
    :set_aside(reason) =>
      reason is not :spares_nothing | :all_spared and is_justified(book, [], note, reason)
  }
}

fn judge(book: Book, note: Note) -> Verdict {
  claim is_judged(book, note, result)

  mistake = note.mistake() catch flaw { return :set_aside(:unreadable(flaw)) }
  chapters = scopes.chapters_for(book, mistake) else return :set_aside(:bad_range(mistake))
  if chapters.is_empty() { return :set_aside(:no_such_chapter(mistake)) }
  match places.search(book, chapters, mistake.quote) {
    :nowhere => :set_aside(:not_found(mistake, places.find_all(book, book.chapters, mistake.quote)))
    :once(place) => :found(mistake, [places.fault_at(mistake.quote, place)])
    :several(found) if mistake.kind is :throughout =>
      :found(mistake, found.map(place => places.fault_at(mistake.quote, place)))
    :several(found) => :set_aside(:several_places(mistake, found))
  }
}

spec fn has_word(verdict: Verdict, kind: Kind, at: Int) -> Bool {
  verdict is :found(mistake, faults)
    and mistake.kind == kind
    and any fault in faults { fault.start <= at < fault.end }
}

fn add_words(edit positions: Set<Int>, faults: [Span]) {
  claim every at: Int {
    positions.has(at)
      == ((old positions).has(at) or any fault in faults { fault.start <= at < fault.end })
  }

  for fault in faults {
    spec before = positions
    for next in fault.start..fault.end {
      invariant every at: Int {
        positions.has(at) == (before.has(at) or fault.start <= at < next)
      }

      _ = positions.add(next)
    }
  }
}

// Returns the position of each faulty word that notes of this kind have found.
fn faulty_words(verdicts: [Verdict], kind: Kind) -> Set<Int> {
  claim every at: Int {
    result.has(at) == any verdict in verdicts { has_word(verdict, kind, at) }
  }

  var positions = Set<Int>()
  for verdict in verdicts {
    if verdict is :found(mistake, faults) and mistake.kind == kind {
      add_words(edit positions, faults)
    }
  }

  positions
}

fn shares_word(fault: Span, positions: Set<Int>) -> Bool {
  any at in fault.start..fault.end { positions.has(at) }
}

// Says whether a verdict is right for a note among these notes.
spec fn is_settled(book: Book, notes: [Note], note: Note, verdict: Verdict) -> Bool {
  match verdict {
    :found(mistake, faults) => says(note, mistake)
      and (faults.size == 1 or (faults.size > 1 and mistake.kind is :throughout))
      and every fault: Span { faults.has(fault) == is_due(book, notes, note, fault) }
    :set_aside(reason) => is_justified(book, notes, note, reason)
      and every fault: Span { not is_due(book, notes, note, fault) }
  }
}

// Takes the spared places from an `all` note, and sets aside a note that then has no effect. The
// sets are the faulty words of the `all` notes and of the exceptions.
fn spare(take verdict: Verdict, covered: Set<Int>, excepted: Set<Int>) -> Verdict {
  :found(mistake, faults) = verdict else return verdict
  match mistake.kind {
    :timed => verdict
    :exception => if shares_word(faults[0], covered) {
      verdict
    } else {
      :set_aside(:spares_nothing)
    }
    :throughout => {
      left = faults.filter(fault => not shares_word(fault, excepted))
      if left.is_empty() { :set_aside(:all_spared) } else { :found(mistake, left) }
    }
  }
}

// Returns each note's verdict. All are judged before any is spared, so their order doesn't matter.
fn settle(book: Book, notes: [Note]) -> List<Verdict> {
  claim result.size == notes.size
    and every at in 0..notes.size { is_settled(book, notes, notes[at], result[at]) }

  verdicts = notes.map(note => judge(book, note))
  covered = faulty_words(verdicts, :throughout)
  excepted = faulty_words(verdicts, :exception)
  proof words_show_meetings(book, notes, verdicts, :throughout, covered)
  proof words_show_meetings(book, notes, verdicts, :exception, excepted)
  var settled = List<Verdict>()
  for at, verdict in verdicts {
    invariant settled.size == at
      and every i in 0..at { is_settled(book, notes, notes[i], settled[i]) }

    proof sparing_settles(book, notes, notes[at], verdict, covered, excepted)
    settled.push(spare(verdict, covered, excepted))
  }

  settled
}
