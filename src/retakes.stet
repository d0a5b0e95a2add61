// Merges passages that overlap, so that nothing is recorded twice, and joins neighbors if asked.
import ./book { Book }
import ./notes { Mistake, Note }
import ./span { Span }

// A note at one of its places. `passage` is the sentences around the `fault`.
pub data Pickup { note: Note, mistake: Mistake, fault: Span, passage: Span }

pub data Retake { passage: Span, pickups: List<Pickup> }

// Says whether two passages are to be joined if they meet just before the word at `at`.
spec fn joins_at(book: Book, at: Int, is_joining: Bool) -> Bool {
  is_joining and any chapter in book.chapters { chapter.span.start < at < chapter.span.end }
}

pub spec fn covers(pickups: [Pickup], at: Int) -> Bool {
  any pickup in pickups { pickup.passage.start <= at < pickup.passage.end }
}

// Says whether a retake is just its pickups' passages, and couldn't be split without cutting one or
// undoing a join.
pub spec fn is_tight(book: Book, retake: Retake, is_joining: Bool) -> Bool {
  (every pickup in retake.pickups { retake.passage.holds(pickup.passage) })
    and (any pickup in retake.pickups { pickup.passage.start == retake.passage.start })
    and (any pickup in retake.pickups { pickup.passage.end == retake.passage.end })
    and (every at in retake.passage.start..retake.passage.end { covers(retake.pickups, at) })
    and every at in retake.passage.start + 1..retake.passage.end {
      joins_at(book, at, is_joining)
        or any pickup in retake.pickups { pickup.passage.start < at < pickup.passage.end }
    }
}

// Says whether no retake is left that should have been joined to the one before it.
pub spec fn are_fully_joined(book: Book, retakes: [Retake], is_joining: Bool) -> Bool {
  every i in 1..retakes.size {
    if retakes[i - 1].passage.end == retakes[i].passage.start {
      not joins_at(book, retakes[i].passage.start, is_joining)
    }
  }
}

// Says whether the retakes are in book order, with no word in two of them.
pub spec fn are_in_order(retakes: [Retake]) -> Bool {
  every later in 0..retakes.size {
    every earlier in 0..later { retakes[earlier].passage.end <= retakes[later].passage.start }
  }
}

// Says whether a retake's pickups are in the order of their passages, and then of their faults.
pub spec fn is_sorted(retake: Retake) -> Bool {
  every later in 0..retake.pickups.size {
    every earlier in 0..later { may_precede(retake.pickups[earlier], retake.pickups[later]) }
  }
}

spec fn may_precede(first: Pickup, second: Pickup) -> Bool {
  first.passage.start < second.passage.start
    or (first.passage.start == second.passage.start and first.fault.start <= second.fault.start)
}

pub spec fn all_pickups(retakes: [Retake]) -> [Pickup] {
  retakes.flat_map(retake => retake.pickups)
}

// Says whether a pickup sorts after all of a retake's own.
spec fn comes_after(pickup: Pickup, retake: Retake) -> Bool {
  retake.passage.start <= pickup.passage.start
    and every earlier in retake.pickups { may_precede(earlier, pickup) }
}

fn Retake.absorb(edit self, take pickup: Pickup) {
  proved require is_sorted(self), comes_after(pickup, self), pickup.passage.start <= @passage.end
  claim every book: Book, is_joining: Bool {
    if is_tight(book, old self, is_joining)
        and (old pickup.passage.start < old @passage.end
          or joins_at(book, old pickup.passage.start, is_joining)) {
      is_tight(book, self, is_joining)
    }
  }

  claim is_sorted(self)
  claim @passage.start == old @passage.start and identical(@pickups, old @pickups + [old pickup])

  @passage.end = max(@passage.end, pickup.passage.end)
  @pickups.push(pickup)
}

// Adds a pickup to the last retake if they overlap or are to be joined, and otherwise begins a new
// one.
fn add(edit retakes: List<Retake>, book: Book, pickup: Pickup, is_joining: Bool) {
  proved require are_in_order(retakes), are_fully_joined(book, retakes, is_joining)
  proved require every retake in retakes {
    is_tight(book, retake, is_joining) and is_sorted(retake) and comes_after(pickup, retake)
  }

  claim identical(all_pickups(retakes), all_pickups(old retakes) + [pickup])
  claim are_in_order(retakes) and are_fully_joined(book, retakes, is_joining)
  claim every retake in retakes {
    is_tight(book, retake, is_joining) and is_sorted(retake) and comes_after(pickup, retake)
  }

  start = pickup.passage.start
  may_join = is_joining and not book.starts_chapter(start)
  if edit retakes.last() is some(last)
      and (start < last.passage.end or (may_join and start == last.passage.end)) {
    last.absorb(pickup)
  } else {
    retakes.push(Retake { passage: pickup.passage, pickups: [pickup] })
  }
}

pub fn in_book_order(pickups: [Pickup]) -> List<Pickup> {
  pickups.sorted_by(pickup => (pickup.passage.start, pickup.fault.start))
}

// Within a retake, pickups are in the order of their faults, and then in the order they were given.
pub fn merge(book: Book, pickups: [Pickup], is_joining: Bool) -> List<Retake> {
  claim is_permutation(all_pickups(result), pickups)
  claim identical(all_pickups(result), in_book_order(pickups))
  claim are_in_order(result) and are_fully_joined(book, result, is_joining)
  claim every retake in result { is_tight(book, retake, is_joining) and is_sorted(retake) }

  sorted = in_book_order(pickups)
  var retakes = List<Retake>()
  for at, pickup in sorted {
    invariant identical(all_pickups(retakes), sorted[..at])

    add(edit retakes, book, pickup, is_joining)
  }

  retakes
}
