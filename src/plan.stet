// Decides what becomes of each note: it joins a retake, it's listed as applying throughout, or it's
// set aside for a person.
part verdicts, plan_proofs

import ./book { Book, Chapter }
import ./notes { Flaw, Kind, Mistake, Note }
import ./places
import ./retakes { Pickup, Retake, all_pickups }
import ./scopes
import ./span { Span }

// A place is the position where the note's quote begins.
pub type Reason =
  | unreadable(Flaw)
  | no_such_chapter(Mistake)
  | bad_range(Mistake)
  | not_found(Mistake, elsewhere: List<Size>)
  | several_places(Mistake, places: List<Size>)
  | spares_nothing
  | all_spared

pub data SetAside { note: Note, reason: Reason }

// An exception, with its faulty words, or else an `all` note, which has a pickup for each place
// that it marks.
pub data Listed { note: Note, excepted: Span? }

pub data Plan { retakes: List<Retake>, throughout: List<Listed>, set_aside: List<SetAside> }

spec fn searched(book: Book, mistake: Mistake) -> [Chapter] {
  scopes.chapters_for(book, mistake) else []
}

spec fn fits(book: Book, mistake: Mistake, at: Int) -> Bool {
  places.fits(book, searched(book, mistake), mistake.quote, at)
}

// Says whether `mistake` is what the note's own line says.
spec fn says(note: Note, mistake: Mistake) -> Bool {
  note.mistake() returns understood and understood == mistake
}

// Says whether `fault` is the faulty words of a place where the note fits. Unless it's an `all`
// note, that has to be the only such place.
spec fn is_fault_of(book: Book, mistake: Mistake, fault: Span) -> Bool {
  place = fault.start - mistake.quote.faulty.start
  fault.end == place + mistake.quote.faulty.end
    and fits(book, mistake, place)
    and (mistake.kind is :throughout or every at: Size {
      if fits(book, mistake, at) { at == place }
    })
}

spec fn has_fault(book: Book, note: Note, kind: Kind, fault: Span) -> Bool {
  note.mistake() returns mistake and mistake.kind == kind and is_fault_of(book, mistake, fault)
}

// Says whether the word at `at` is in a fault of some note of this kind.
spec fn is_faulted(book: Book, notes: [Note], kind: Kind, at: Int) -> Bool {
  any note in notes {
    any fault: Span {
      has_fault(book, note, kind, fault) and fault.start <= at < fault.end
    }
  }
}

// Says whether `fault` shares a word with a fault of some note of this kind.
spec fn meets(book: Book, notes: [Note], kind: Kind, fault: Span) -> Bool {
  any at in fault.start..fault.end { is_faulted(book, notes, kind, at) }
}

// Says whether the other notes leave a fault of this kind of note with something to do.
spec fn takes_effect(book: Book, notes: [Note], kind: Kind, fault: Span) -> Bool {
  match kind {
    :timed => true
    :throughout => not meets(book, notes, :exception, fault)
    :exception => meets(book, notes, :throughout, fault)
  }
}

// Says whether a note has to mark this fault, or to spare it if it's an exception.
spec fn is_due(book: Book, notes: [Note], note: Note, fault: Span) -> Bool {
  note.mistake() returns mistake
    and is_fault_of(book, mistake, fault)
    and takes_effect(book, notes, mistake.kind, fault)
}

// Says whether a pickup is at one of its note's faults, and is widened from there.
spec fn is_well_placed(book: Book, pickup: Pickup) -> Bool {
  says(pickup.note, pickup.mistake)
    and is_fault_of(book, pickup.mistake, pickup.fault)
    and places.is_widened(book, pickup.fault, pickup.passage)
}

// Returns the notes that are given in these pickups' retakes. The others are only pointed to there.
spec fn timed_notes(pickups: [Pickup]) -> [Note] {
  pickups.filter(pickup => pickup.mistake.kind is :timed).map(pickup => pickup.note)
}

spec fn is_in_its_chapter(book: Book, retake: Retake) -> Bool {
  every pickup in retake.pickups {
    any chapter in searched(book, pickup.mistake) { chapter.span.holds(retake.passage) }
  }
}

// Says whether a retake holds its notes' faulty words, and lists the notes in their order.
pub spec fn has_faults_in_order(retake: Retake) -> Bool {
  (every pickup in retake.pickups { retake.passage.holds(pickup.fault) })
    and every later in 0..retake.pickups.size {
      every earlier in 0..later {
        retake.pickups[earlier].fault.start <= retake.pickups[later].fault.start
      }
    }
}

// Says whether the reason is true of this note, and lists just the places where its words are.
spec fn is_justified(book: Book, notes: [Note], note: Note, reason: Reason) -> Bool {
  match reason {
    :unreadable(flaw) => note.mistake() fails found and found == flaw
    :no_such_chapter(mistake) =>
      says(note, mistake) and scopes.chapters_for(book, mistake) is some([])
    :bad_range(mistake) => says(note, mistake) and scopes.chapters_for(book, mistake) is none
    :not_found(mistake, elsewhere) => says(note, mistake)
      and not searched(book, mistake).is_empty()
      and (every at: Size { not fits(book, mistake, at) })
      and every at: Size {
        elsewhere.has(at) == places.fits(book, book.chapters, mistake.quote, at)
      }
    :several_places(mistake, found) => says(note, mistake)
      and mistake.kind is not :throughout
      and (any at in found { at != found[0] })
      and every at: Size { found.has(at) == fits(book, mistake, at) }
    :spares_nothing => any fault: Span {
      has_fault(book, note, :exception, fault) and not meets(book, notes, :throughout, fault)
    }
    :all_spared => (any fault: Span { has_fault(book, note, :throughout, fault) })
      and every fault: Span {
        if has_fault(book, note, :throughout, fault) { meets(book, notes, :exception, fault) }
      }
  }
}

fn pickups_at(book: Book, note: Note, mistake: Mistake, faults: [Span]) -> List<Pickup> {
  claim result.size == faults.size and every at in 0..faults.size {
    result[at].note == note
      and result[at].mistake == mistake
      and result[at].fault == faults[at]
      and places.is_widened(book, faults[at], result[at].passage)
  }

  faults.map(fault => Pickup { note, mistake, fault, passage: places.widen(book, fault) })
}

// Says whether a listed note is an exception that spares a place, or an `all` note that has one
// left.
spec fn is_well_listed(book: Book, notes: [Note], item: Listed) -> Bool {
  item.note.mistake() returns mistake
    and if item.excepted is some(fault) {
      mistake.kind is :exception and is_due(book, notes, item.note, fault)
    } else {
      mistake.kind is :throughout and any fault: Span { is_due(book, notes, item.note, fault) }
    }
}

// Says whether a pickup marks what its note has to.
spec fn is_called_for(book: Book, notes: [Note], pickup: Pickup) -> Bool {
  notes.has(pickup.note)
    and pickup.mistake.kind is not :exception
    and is_due(book, notes, pickup.note, pickup.fault)
}

// Says whether each fault that a note has to mark is among these pickups.
spec fn is_served(book: Book, notes: [Note], note: Note, pickups: [Pickup]) -> Bool {
  every fault: Span {
    if note.mistake() returns mistake
        and mistake.kind is not :exception
        and is_due(book, notes, note, fault) {
      any pickup in pickups { pickup.note == note and pickup.fault == fault }
    }
  }
}

// A plan whose pickups aren't merged yet.
data Draft {
  pickups: List<Pickup> = [],
  throughout: List<Listed> = [],
  set_aside: List<SetAside> = [],
}

spec fn Draft.given(self) -> [Note] {
  timed_notes(@pickups) + @throughout.map(item => item.note) + @set_aside.map(item => item.note)
}

spec fn Draft.is_right(self, book: Book, notes: [Note]) -> Bool {
  (every pickup in @pickups {
    is_well_placed(book, pickup) and is_called_for(book, notes, pickup)
  })
    and (every item in @throughout { is_well_listed(book, notes, item) })
    and every item in @set_aside { is_justified(book, notes, item.note, item.reason) }
}

fn Draft.add(edit self, book: Book, note: Note, verdict: Verdict) {
  proved require if verdict is :found(mistake, faults) and mistake.kind is :timed {
    faults.size == 1
  }

  claim every notes: [Note] {
    if notes.has(note)
        and is_settled(book, notes, note, verdict)
        and (old self).is_right(book, notes) {
      @is_right(book, notes) and is_served(book, notes, note, @pickups)
    }
  }

  claim is_permutation(@given(), (old self).given() + [note])
  claim every pickup in old @pickups { @pickups.has(pickup) }

  match verdict {
    :found(mistake, faults) if mistake.kind is :exception =>
      @throughout.push(Listed { note, excepted: faults[0] })
    :found(mistake, faults) => {
      if mistake.kind is :throughout { @throughout.push(Listed { note, excepted: none }) }
      added = pickups_at(book, note, mistake, faults)
      prove if mistake.kind is :throughout { timed_notes(added).size == 0 }
      prove if mistake.kind is :timed { timed_notes(added) == [note] }
      prove timed_notes(@pickups + added) == timed_notes(@pickups) + timed_notes(added)
      prove faults.size == 0 or faults.has(faults[0])
      @pickups.append(added)
    }
    :set_aside(reason) => @set_aside.push(SetAside { note, reason })
  }
}

fn draft_for(book: Book, notes: [Note]) -> Draft {
  claim is_permutation(result.given(), notes) and result.is_right(book, notes)
  claim every note in notes { is_served(book, notes, note, result.pickups) }

  verdicts = settle(book, notes)
  var draft = Draft {}
  for at, note in notes {
    invariant is_permutation(draft.given(), notes[..at]) and draft.is_right(book, notes)
    invariant every earlier in notes[..at] { is_served(book, notes, earlier, draft.pickups) }

    draft.add(book, note, verdicts[at])
  }

  draft
}

// If `is_joining`, passages that follow one another in a chapter are one retake.
pub fn make(book: Book, notes: [Note], is_joining: Bool = false) -> Plan {
  // No note is lost, repeated or made up.
  claim is_permutation(
    timed_notes(all_pickups(result.retakes))
      + result.throughout.map(item => item.note)
      + result.set_aside.map(item => item.note),
    notes,
  )

  claim every pickup in all_pickups(result.retakes) { is_well_placed(book, pickup) }
  claim every item in result.set_aside { is_justified(book, notes, item.note, item.reason) }
  claim retakes.are_in_order(result.retakes)
  claim every retake in result.retakes { retakes.is_tight(book, retake, is_joining) }
  claim retakes.are_fully_joined(book, result.retakes, is_joining)

  // Each place that a note fits is marked, unless it's spared, and nothing else is.
  claim every note in notes { is_served(book, notes, note, all_pickups(result.retakes)) }
  claim every pickup in all_pickups(result.retakes) { is_called_for(book, notes, pickup) }
  claim every item in result.throughout { is_well_listed(book, notes, item) }

  // No exception, nor any other note, takes away a timed note's marks.
  claim every note in notes {
    if note.mistake() returns mistake
        and mistake.kind is :timed
        and scopes.chapters_for(book, mistake) returns _ {
      every fault: Span {
        if is_fault_of(book, mistake, fault) {
          any pickup in all_pickups(result.retakes) {
            pickup.note == note and pickup.fault == fault
          }
        }
      }
    }
  }

  // Nobody is asked to resolve a timed note that fits one place.
  claim every item in result.set_aside {
    if item.note.mistake() returns mistake and mistake.kind is :timed {
      every place: Size {
        if fits(book, mistake, place) {
          any other: Size { other != place and fits(book, mistake, other) }
        }
      }
    }
  } by {
    one_place_is_enough(book, notes, item.note, item.reason)
  }

  // The narrator never has to start or stop in the middle of a sentence.
  claim every retake in result.retakes {
    places.is_splice_point(book, retake.passage.start)
      and places.is_splice_point(book, retake.passage.end)
  }

  // A retake stays in one chapter, and that's one which each of its notes names.
  claim every retake in result.retakes { is_in_its_chapter(book, retake) } by {
    stays_in_chapter(book, retake, is_joining)
  }

  claim every retake in result.retakes { has_faults_in_order(retake) } by {
    faults_are_in_order(book, retake, is_joining)
  }

  // Only the grouping of pickups into retakes depends on `is_joining`.
  spec unmerged = draft_for(book, notes)
  claim identical(all_pickups(result.retakes), retakes.in_book_order(unmerged.pickups))
  claim result.throughout == unmerged.throughout and result.set_aside == unmerged.set_aside

  draft = draft_for(book, notes)
  merged = retakes.merge(book, draft.pickups, is_joining)
  prove every pickup in all_pickups(merged) {
    draft.pickups.has(pickup) and is_well_placed(book, pickup)
  }

  prove every retake in merged {
    every pickup in retake.pickups { is_well_placed(book, pickup) }
  }

  prove is_permutation(timed_notes(all_pickups(merged)), timed_notes(draft.pickups))
  Plan { retakes: merged, throughout: draft.throughout, set_aside: draft.set_aside }
}

spec fn Plan.records(self, at: Int) -> Bool {
  any retake in @retakes { retake.passage.start <= at < retake.passage.end }
}

// With --join, the narrator records the same words, with the same faults and notes in the same
// order, and the same notes are listed or set aside.
pub proof fn joining_changes_only_the_stops(book: Book, notes: [Note]) {
  claim if make(book, notes, true) returns joined and make(book, notes, false) returns apart {
    (every at: Int { joined.records(at) == apart.records(at) })
      and all_pickups(joined.retakes) == all_pickups(apart.retakes)
      and joined.throughout == apart.throughout
      and joined.set_aside == apart.set_aside
  } by {
    records_just_the_passages(book, make(book, notes, true), true)
    records_just_the_passages(book, make(book, notes, false), false)
  }
}
