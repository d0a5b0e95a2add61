# Notes

## Open questions about the spec
- **Do passages that only touch overlap?** Taken as no. Mistakes in neighboring sentences are two
  retakes, unless some note's words run across both sentences.
- **What if a reader could either stop or go on,** as after "p.m." and before a name? The sentence
  goes on. A retake that's too long costs seconds, and one that's too short can't be spliced in.
- **Should the audio time choose among several places?** No. It would be a guess, so the note is set
  aside, even if all the places are in one sentence.
- **What if the words are only in another chapter?** The note is set aside, and the sheet says where
  they are. Either the chapter or the words could be the slip.

## Rules that must always hold
1. Every note is on the sheet exactly once, in a retake or set aside.
2. I'm never sent to a guessed place. A note gets a retake exactly when its words fit one place in
   its chapter.
3. A retake is whole sentences, as a reader would say them, and holds all of its notes' faulty words.
4. I record nothing twice, and no sentence that has no mistake in it.
5. Retakes come in book order, whatever order the notes are in.
6. A retake has the manuscript's own words and punctuation, with just the faulty words marked.
