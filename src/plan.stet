// Decides what becomes of each note: it joins a retake, it's listed as applying throughout, or it's
// set aside for a person.
part plan_proofs

import ./book { Book, Chapter }
import ./notes { Flaw, Kind, Mistake, Note }
import ./places
import ./retakes { Pickup, Retake, all_pickups }
import ./scopes
import ./span { Span }

// A place is the position where the note's quote begins.
pub type Reason =
  | unreadable(Flaw)
  | no_such_chapter(Mistake)
  | bad_range(Mistake)
  | not_found(Mistake, elsewhere: List<Size>)
  | several_places(Mistake, places: List<Size>)
  | spares_nothing
  | all_spared

pub data SetAside { note: Note, reason: Reason }

// An exception, with its faulty words, or else an `all` note, which has a pickup for each place
// that it marks.
pub data Listed { note: Note, excepted: Span? }

pub data Plan { retakes: List<Retake>, throughout: List<Listed>, set_aside: List<SetAside> }

spec fn searched(book: Book, mistake: Mistake) -> [Chapter] {
  scopes.chapters_for(book, mistake) else []
}

spec fn fits(book: Book, mistake: Mistake, at: Int) -> Bool {
  places.fits(book, searched(book, mistake), mistake.quote, at)
}

// Says whether `mistake` is what the note's own line says.
spec fn says(note: Note, mistake: Mistake) -> Bool {
  note.mistake() returns understood and understood == mistake
}

// Says whether `fault` is the faulty words of a place where the note fits. Unless it's an `all`
// note, that has to be the only such place.
spec fn is_fault_of(book: Book, mistake: Mistake, fault: Span) -> Bool {
  place = fault.start - mistake.quote.faulty.start
  fault.end == place + mistake.quote.faulty.end
    and fits(book, mistake, place)
    and (mistake.kind is :throughout or every at: Size {
      if fits(book, mistake, at) { at == place }
    })
}

spec fn has_fault(book: Book, note: Note, kind: Kind, fault: Span) -> Bool {
  note.mistake() returns mistake and mistake.kind == kind and is_fault_of(book, mistake, fault)
}

// Says whether `fault` shares a word with a fault of some note of this kind.
spec fn meets(book: Book, notes: [Note], kind: Kind, fault: Span) -> Bool {
  any note in notes {
    any other: Span {
      has_fault(book, note, kind, other) and other.start < fault.end and fault.start < other.end
    }
  }
}

// Says whether a pickup is at one of its note's faults, and is widened from there.
spec fn is_well_placed(book: Book, pickup: Pickup) -> Bool {
  says(pickup.note, pickup.mistake)
    and is_fault_of(book, pickup.mistake, pickup.fault)
    and places.is_widened(book, pickup.fault, pickup.passage)
}

// Returns the notes that are given in these pickups' retakes. The others are only pointed to there.
spec fn timed_notes(pickups: [Pickup]) -> [Note] {
  pickups.filter(pickup => pickup.mistake.kind is :timed).map(pickup => pickup.note)
}

spec fn is_in_its_chapter(book: Book, retake: Retake) -> Bool {
  every pickup in retake.pickups {
    any chapter in searched(book, pickup.mistake) { chapter.span.holds(retake.passage) }
  }
}

// Says whether a retake holds its notes' faulty words, and lists the notes in their order.
pub spec fn has_faults_in_order(retake: Retake) -> Bool {
  (every pickup in retake.pickups { retake.passage.holds(pickup.fault) })
    and every later in 0..retake.pickups.size {
      every earlier in 0..later {
        retake.pickups[earlier].fault.start <= retake.pickups[later].fault.start
      }
    }
}

// Says whether the reason is true of this note, and lists just the places where its words are.
spec fn is_justified(book: Book, notes: [Note], note: Note, reason: Reason) -> Bool {
  match reason {
    :unreadable(flaw) => note.mistake() fails found and found == flaw
    :no_such_chapter(mistake) =>
      says(note, mistake) and scopes.chapters_for(book, mistake) is some([])
    :bad_range(mistake) => says(note, mistake) and scopes.chapters_for(book, mistake) is none
    :not_found(mistake, elsewhere) => says(note, mistake)
      and not searched(book, mistake).is_empty()
      and (every at: Size { not fits(book, mistake, at) })
      and every at: Size {
        elsewhere.has(at) == places.fits(book, book.chapters, mistake.quote, at)
      }
    :several_places(mistake, found) => says(note, mistake)
      and mistake.kind is not :throughout
      and (any at in found { at != found[0] })
      and every at: Size { found.has(at) == fits(book, mistake, at) }
    :spares_nothing => any fault: Span {
      has_fault(book, note, :exception, fault) and not meets(book, notes, :throughout, fault)
    }
    :all_spared => (any fault: Span { has_fault(book, note, :throughout, fault) })
      and every fault: Span {
        if has_fault(book, note, :throughout, fault) { meets(book, notes, :exception, fault) }
      }
  }
}

type Verdict = found(Mistake, faults: List<Span>) | set_aside(Reason)

fn judge(book: Book, note: Note) -> Verdict {
  claim match result {
    :found(mistake, faults) => says(note, mistake)
      and (faults.size == 1 or (faults.size > 1 and mistake.kind is :throughout))
      and every fault: Span { faults.has(fault) == is_fault_of(book, mistake, fault) }
    :set_aside(reason) => is_justified(book, [], note, reason)
  }

  mistake = note.mistake() catch flaw { return :set_aside(:unreadable(flaw)) }
  chapters = scopes.chapters_for(book, mistake) else return :set_aside(:bad_range(mistake))
  if chapters.is_empty() { return :set_aside(:no_such_chapter(mistake)) }
  match places.search(book, chapters, mistake.quote) {
    :nowhere => :set_aside(:not_found(mistake, places.find_all(book, book.chapters, mistake.quote)))
    :once(place) => :found(mistake, [places.fault_at(mistake.quote, place)])
    :several(found) if mistake.kind is :throughout =>
      :found(mistake, found.map(place => places.fault_at(mistake.quote, place)))
    :several(found) => :set_aside(:several_places(mistake, found))
  }
}

// Returns the position of each faulty word that notes of this kind have found.
fn faulty_words(verdicts: [Verdict], kind: Kind) -> Set<Int> {
  var positions = Set<Int>()
  for verdict in verdicts {
    if verdict is :found(mistake, faults) and mistake.kind == kind {
      for fault in faults {
        for at in fault.start..fault.end { _ = positions.add(at) }
      }
    }
  }

  positions
}

fn shares_word(fault: Span, positions: Set<Int>) -> Bool {
  any at in fault.start..fault.end { positions.has(at) }
}

// Takes the spared places from an `all` note, and sets aside a note that then has no effect. The
// sets are the faulty words of the `all` notes and of the exceptions.
fn spare(take verdict: Verdict, covered: Set<Int>, excepted: Set<Int>) -> Verdict {
  :found(mistake, faults) = verdict else return verdict
  match mistake.kind {
    :timed => verdict
    :exception => if shares_word(faults[0], covered) {
      verdict
    } else {
      :set_aside(:spares_nothing)
    }
    :throughout => {
      left = faults.filter(fault => not shares_word(fault, excepted))
      if left.is_empty() { :set_aside(:all_spared) } else { :found(mistake, left) }
    }
  }
}

pub fn make(book: Book, notes: [Note]) -> Plan {
  // No note is lost, repeated or made up.
  claim is_permutation(
    timed_notes(all_pickups(result.retakes))
      + result.throughout.map(item => item.note)
      + result.set_aside.map(item => item.note),
    notes,
  )

  claim every pickup in all_pickups(result.retakes) { is_well_placed(book, pickup) }
  claim every item in result.set_aside { is_justified(book, notes, item.note, item.reason) }
  claim retakes.are_in_order(result.retakes)
  claim every retake in result.retakes { retakes.is_tight(retake) }

  // Nobody is asked to resolve a note that's readable and fits one place.
  claim every item in result.set_aside {
    if item.note.mistake() returns mistake {
      every place: Size {
        if fits(book, mistake, place) {
          any other: Size { other != place and fits(book, mistake, other) }
        }
      }
    }
  }

  // The narrator never has to start or stop in the middle of a sentence.
  claim every retake in result.retakes {
    places.is_splice_point(book, retake.passage.start)
      and places.is_splice_point(book, retake.passage.end)
  }

  // A retake stays in one chapter, and that's one which each of its notes names.
  claim every retake in result.retakes { is_in_its_chapter(book, retake) } by {
    stays_in_chapter(book, retake)
  }

  claim every retake in result.retakes { has_faults_in_order(retake) } by {
    faults_are_in_order(book, retake)
  }

  verdicts = notes.map(note => judge(book, note))
  covered = faulty_words(verdicts, :throughout)
  excepted = faulty_words(verdicts, :exception)
  var pickups = List<Pickup>(), throughout = List<Listed>(), set_aside = List<SetAside>()
  for at, note in notes {
    invariant is_permutation(
      timed_notes(pickups) + throughout.map(item => item.note) + set_aside.map(item => item.note),
      notes[..at],
    )

    invariant every pickup in pickups { is_well_placed(book, pickup) }

    match spare(verdicts[at], covered, excepted) {
      :found(mistake, faults) if mistake.kind is :exception =>
        throughout.push(Listed { note, excepted: faults[0] })
      :found(mistake, faults) => {
        if mistake.kind is :throughout { throughout.push(Listed { note, excepted: none }) }
        pickups.append(faults.map(fault => Pickup {
          note,
          mistake,
          fault,
          passage: places.widen(book, fault),
        }))
      }
      :set_aside(reason) => set_aside.push(SetAside { note, reason })
    }
  }

  Plan { retakes: retakes.merge(pickups), throughout, set_aside }
}
