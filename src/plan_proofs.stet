// Lemmas for the claims in plan.stet and verdicts.stet.
part of plan

// Each gap between a retake's words is inside some pickup's passage, or is a join inside a chapter.
// So it isn't a chapter's edge.
proof fn retake_crosses_no_edge(book: Book, retake: Retake, chapter: Chapter, is_joining: Bool) {
  require retakes.is_tight(book, retake, is_joining), book.chapters.has(chapter)
  require every pickup in retake.pickups { is_well_placed(book, pickup) }
  claim not (retake.passage.start < chapter.span.start < retake.passage.end)
  claim not (retake.passage.start < chapter.span.end < retake.passage.end)

  // A fault is inside one chapter, and widening it stops at any chapter's start or end.
  prove every pickup in retake.pickups {
    not (pickup.passage.start < chapter.span.start < pickup.passage.end)
      and not (pickup.passage.start < chapter.span.end < pickup.passage.end)
  }
}

proof fn stays_in_chapter(book: Book, retake: Retake, is_joining: Bool) {
  require retakes.is_tight(book, retake, is_joining)
  require every pickup in retake.pickups { is_well_placed(book, pickup) }
  claim is_in_its_chapter(book, retake)

  prove every chapter in book.chapters {
    not (retake.passage.start < chapter.span.start < retake.passage.end)
      and not (retake.passage.start < chapter.span.end < retake.passage.end)
  } by {
    retake_crosses_no_edge(book, retake, chapter, is_joining)
  }
}

// A fault is in its passage's first sentence, so a later passage has a later fault.
proof fn faults_are_in_order(book: Book, retake: Retake, is_joining: Bool) {
  require retakes.is_tight(book, retake, is_joining), retakes.is_sorted(retake)
  require every pickup in retake.pickups { is_well_placed(book, pickup) }
  claim has_faults_in_order(retake)
}

proof fn records_just_the_passages(book: Book, plan: Plan, is_joining: Bool) {
  require every retake in plan.retakes { retakes.is_tight(book, retake, is_joining) }
  claim every at: Int {
    plan.records(at) == retakes.covers(all_pickups(plan.retakes), at)
  }
}

proof fn fault_is_found(book: Book, note: Note, verdict: Verdict, kind: Kind) {
  require is_judged(book, note, verdict)
  claim every fault: Span {
    if has_fault(book, note, kind, fault) {
      verdict is :found(mistake, faults) and mistake.kind == kind and faults.has(fault)
    }
  }

  claim every at: Int {
    has_word(verdict, kind, at) == any fault: Span {
      has_fault(book, note, kind, fault) and fault.start <= at < fault.end
    }
  }
}

// A fault shares a word with the set just when it meets a note of that kind.
proof fn words_show_meetings(
  book: Book,
  notes: [Note],
  verdicts: [Verdict],
  kind: Kind,
  positions: Set<Int>,
) {
  require verdicts.size == notes.size
  require every at in 0..notes.size { is_judged(book, notes[at], verdicts[at]) }
  require every at: Int {
    positions.has(at) == any verdict in verdicts { has_word(verdict, kind, at) }
  }

  claim every fault: Span {
    shares_word(fault, positions) == meets(book, notes, kind, fault)
  }

  prove every i in 0..notes.size {
    every at: Int {
      has_word(verdicts[i], kind, at) == any fault: Span {
        has_fault(book, notes[i], kind, fault) and fault.start <= at < fault.end
      }
    }
  } by {
    fault_is_found(book, notes[i], verdicts[i], kind)
  }

  prove every at: Int { positions.has(at) == is_faulted(book, notes, kind, at) }
}

proof fn sparing_settles(
  book: Book,
  notes: [Note],
  note: Note,
  verdict: Verdict,
  covered: Set<Int>,
  excepted: Set<Int>,
) {
  require is_judged(book, note, verdict)
  require every fault: Span {
    shares_word(fault, covered) == meets(book, notes, :throughout, fault)
  }

  require every fault: Span {
    shares_word(fault, excepted) == meets(book, notes, :exception, fault)
  }

  claim is_settled(book, notes, note, spare(verdict, covered, excepted))
}

proof fn one_place_is_enough(book: Book, notes: [Note], note: Note, reason: Reason) {
  require is_justified(book, notes, note, reason)
  claim if note.mistake() returns mistake and mistake.kind is :timed {
    every place: Size {
      if fits(book, mistake, place) {
        any other: Size { other != place and fits(book, mistake, other) }
      }
    }
  }
}
