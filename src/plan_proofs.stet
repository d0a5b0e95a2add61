// Lemmas for the claims in plan.stet.
part of plan

// Each gap between a retake's words is inside some pickup's passage, so it isn't a chapter's edge.
proof fn retake_crosses_no_edge(book: Book, retake: Retake, chapter: Chapter) {
  require retakes.is_tight(retake), book.chapters.has(chapter)
  require every pickup in retake.pickups { is_well_placed(book, pickup) }
  claim not (retake.passage.start < chapter.span.start < retake.passage.end)
  claim not (retake.passage.start < chapter.span.end < retake.passage.end)

  // A fault is inside one chapter, and widening it stops at any chapter's start or end.
  prove every pickup in retake.pickups {
    not (pickup.passage.start < chapter.span.start < pickup.passage.end)
      and not (pickup.passage.start < chapter.span.end < pickup.passage.end)
  }
}

proof fn stays_in_chapter(book: Book, retake: Retake) {
  require retakes.is_tight(retake)
  require every pickup in retake.pickups { is_well_placed(book, pickup) }
  claim is_in_its_chapter(book, retake)

  prove every chapter in book.chapters {
    not (retake.passage.start < chapter.span.start < retake.passage.end)
      and not (retake.passage.start < chapter.span.end < retake.passage.end)
  } by {
    retake_crosses_no_edge(book, retake, chapter)
  }

  prove every pickup in retake.pickups {
    any chapter in searched(book, pickup.mistake) { chapter.span.holds(retake.passage) }
  }
}

// A fault is in its passage's first sentence, so a later passage has a later fault.
proof fn faults_are_in_order(book: Book, retake: Retake) {
  require retakes.is_tight(retake), retakes.is_sorted(retake)
  require every pickup in retake.pickups { is_well_placed(book, pickup) }
  claim has_faults_in_order(retake)
}
