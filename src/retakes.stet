// Merges passages that overlap, so that nothing is recorded twice, and joins neighbors if asked.
import ./book { Book }
import ./notes { Mistake, Note }
import ./span { Span }

// A note at one of its places. `passage` is the sentences around the `fault`.
pub data Pickup { note: Note, mistake: Mistake, fault: Span, passage: Span }

pub data Retake { passage: Span, pickups: List<Pickup> }

// Says whether a retake is just its pickups' passages, and couldn't be split without cutting one.
pub spec fn is_tight(retake: Retake) -> Bool {
  (every pickup in retake.pickups { retake.passage.holds(pickup.passage) })
    and (any pickup in retake.pickups { pickup.passage.start == retake.passage.start })
    and (any pickup in retake.pickups { pickup.passage.end == retake.passage.end })
    and every at in retake.passage.start + 1..retake.passage.end {
      any pickup in retake.pickups { pickup.passage.start < at < pickup.passage.end }
    }
}

// Says whether the retakes are in book order, with no word in two of them.
pub spec fn are_in_order(retakes: [Retake]) -> Bool {
  every later in 0..retakes.size {
    every earlier in 0..later { retakes[earlier].passage.end <= retakes[later].passage.start }
  }
}

// Says whether a retake's pickups are in the order of their passages, and then of their faults.
pub spec fn is_sorted(retake: Retake) -> Bool {
  every later in 0..retake.pickups.size {
    every earlier in 0..later { may_precede(retake.pickups[earlier], retake.pickups[later]) }
  }
}

spec fn may_precede(first: Pickup, second: Pickup) -> Bool {
  first.passage.start < second.passage.start
    or (first.passage.start == second.passage.start and first.fault.start <= second.fault.start)
}

pub spec fn all_pickups(retakes: [Retake]) -> [Pickup] {
  retakes.flat_map(retake => retake.pickups)
}

// Says whether a pickup sorts after all of a retake's own.
spec fn comes_after(pickup: Pickup, retake: Retake) -> Bool {
  retake.passage.start <= pickup.passage.start
    and every earlier in retake.pickups { may_precede(earlier, pickup) }
}

fn Retake.absorb(edit self, take pickup: Pickup) {
  proved require is_tight(self), is_sorted(self)
  proved require comes_after(pickup, self), pickup.passage.start < @passage.end
  claim is_tight(self) and is_sorted(self)
  claim @passage.start == old @passage.start and identical(@pickups, old @pickups + [old pickup])

  @passage.end = max(@passage.end, pickup.passage.end)
  @pickups.push(pickup)
}

// Adds a pickup to the last retake if they overlap or are to be joined, and otherwise begins a new
// one.
fn add(edit retakes: List<Retake>, book: Book, pickup: Pickup, is_joining: Bool) {
  proved require are_in_order(retakes)
  proved require every retake in retakes {
    is_tight(retake) and is_sorted(retake) and comes_after(pickup, retake)
  }

  claim identical(all_pickups(retakes), all_pickups(old retakes) + [pickup])
  claim are_in_order(retakes)
  claim every retake in retakes {
    is_tight(retake) and is_sorted(retake) and comes_after(pickup, retake)
  }

  start = pickup.passage.start
  may_join = is_joining and not book.starts_chapter(start)
  if edit retakes.last() is some(last)
      and (start < last.passage.end or (may_join and start == last.passage.end)) {
    last.absorb(pickup)
  } else {
    retakes.push(Retake { passage: pickup.passage, pickups: [pickup] })
  }
}

// Within a retake, pickups are in the order of their faults, and then in the order they were given.
pub fn merge(book: Book, pickups: [Pickup], is_joining: Bool) -> List<Retake> {
  claim is_permutation(all_pickups(result), pickups)
  claim are_in_order(result)
  claim every retake in result { is_tight(retake) and is_sorted(retake) }

  sorted = pickups.sorted_by(pickup => (pickup.passage.start, pickup.fault.start))
  var retakes = List<Retake>()
  for at, pickup in sorted {
    invariant identical(all_pickups(retakes), sorted[..at])

    add(edit retakes, book, pickup, is_joining)
  }

  retakes
}
