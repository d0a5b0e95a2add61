# Notes

## Rules that must always hold
1. Every note is given exactly once: in a retake, under `Throughout:`, or set aside. A `see note` line
   only points to it.
2. I'm never sent to a guessed place. A timed note gets a retake exactly when its words fit one place
   in its chapter, and an `except` note finds its place in the same way.
3. A retake is whole sentences, as a reader would say them, and holds all of its notes' faulty words.
4. I record nothing twice, and no sentence that has no mistake in it.
5. Retakes come in book order, whatever order the notes are in.
6. A retake has the manuscript's own words and punctuation, with just the faulty words marked. The one
   exception is that two or more `[` in a row, or two or more `]`, are shown as round brackets.
7. A retake never begins or ends between a title such as "Dr." and the name that follows it.
8. A paragraph is divided into the same sentences, whichever finished paragraph, heading or scene
   break comes before it.
9. A retake never begins or ends between a speech and its tag, as in `“Why?” she asked.`, whatever
   the tense of the tag's listed verb.
10. A retake stays in one chapter, even with `--join`, since each chapter is its own audio file.
11. A note in the right form is never set aside as unreadable.
12. A line that README.md's rule on headings calls prose never hides the rest of its chapter from a
    note.
13. A suggested quote is never refused when I paste it back, whatever brackets the manuscript has.
14. Every place that an `all` note fits is marked in exactly one retake, unless an exception spares it,
    and the note marks nothing else.
15. An exception never takes away a timed note's retake or marks.
16. With `--join` I record just the sentences that I would without it, each once, with the same words
    marked.
17. Every retake number under `Throughout:` leads to a retake that points back to that note.
18. A numbered chapter keeps the same subheadings, with `# ` or without.
19. A title that's set off from a chapter's number never changes that number.
20. Outside a speech, a question keeps every tag in its paragraph that it would keep in quotes.

## Other rules
- Without `--join`, passages that only touch stay apart. Mistakes in neighboring sentences are then two
  retakes, unless some note's words run across both sentences.
- For `--join`, a heading is a sentence of its chapter: a marked one joins its neighbors there, and an
  unmarked one keeps them apart. A paragraph with no words, such as `“…”`, isn't a sentence, so retakes
  join over it.
- A doubtful sentence end runs on, as after "p.m." and before a name. A retake that's too long costs
  seconds, and one that's too short can't be spliced in.
- The audio time never chooses among places. A timed note that fits several is set aside, even if
  they're all in one sentence.
- A note whose words are only in another chapter is set aside, and the sheet says where they are.
- An abbreviation is read the same way wherever its sentence stands. One with a capital needs no
  space before it, as in "Lt.Col."
- "I." is an initial at the start of a sentence or after an abbreviation, and otherwise the pronoun.
- A line of notes that can't be understood, even just for its time, is set aside with the reason.
- A line of notes is divided at its tabs if, before any bar, a time follows the first one, or `all` or
  `except` stands between the first two. So is one with fewer than two bars. Its comment may have either.
- Identical notes are each kept. Within a retake, notes are in the order of their faulty words, and a
  `see note` line goes by the first place that it marks there. Ties go by the notes file, as do the
  notes under `Throughout:` and those set aside.
- Words match whole: "Anna" doesn't match "Anna's", except as the last word of an `all` note. A hyphen
  divides words. A quote may run across sentences and paragraphs, but not across chapters, even in a
  range.
- An `all` note's places may overlap, and each is counted: "no no" has two in "no, no, no".
- An `all` note's chapter with `..` in it is a range, unless it's the title of a chapter that has such
  dots or an ellipsis itself, as in `Wait... What`. A range is divided at the first `..` that has a
  chapter's name on each side. Both ends may be the same chapter, but neither may be left out.
- An exception spares a whole place, even if they share just one word. Several may spare the same
  place, and none of them is set aside for that.
- Words outside a note's `[[ ]]` only find the place, and don't widen the retake.
- If several chapters have the name that a note gives, all of them are searched, and a timed or
  `except` note must fit one place among them. So `Seven` means both chapter 7 and a chapter with that
  title.
- Text before the first heading is the chapter `0` or `Front matter`. If there are no headings, the
  whole manuscript is searched, whatever chapter or range a note gives.
- A heading is read aloud, so a note may be about its words. A deeper `#` heading inside a numbered
  chapter stays in that chapter, unless it begins with "Chapter". A heading with no `#` counts as having
  one.
- A number of several words ends at any punctuation but a hyphen or an en dash with no space beside it,
  so also at `--`, a semicolon or a quote. That goes for a note's chapter too, so `Chapter Twenty: One`
  and `Chapter Twenty-One` never name each other.
- `Interlude II` doesn't answer to `Interlude` or `Interlude 2`, and isn't a numbered chapter, so a
  subheading below it begins a chapter.
- Brackets set off a title only if one round pair holds the whole rest of the line, apart from italics or
  bold. They do so after a bare number too, as in `# 2 (1984)`.
- A heading is one line. A label that's alone on a paragraph's first line, as `Chapter 2` is, is always
  a heading.
- A line such as `Chapter 2.` is prose if it's in the middle of a wrapped sentence. Once a numbered or
  `#` chapter has begun, so is one such as `Dedication. That was what he lacked`, even with no period.
- In README.md's rule on headings, the little words are a, an, and, as, at, but, by, de, for, from, in,
  into, nor, of, on, onto, or, the, to, upon, via, von, vs and with. The end of a hyphenated word, as
  in `Twenty-one`, isn't a word in lower case. An ellipsis isn't a period, but the last period of
  "p.m." or "St." at the end of the line ends a sentence.
- A heading or a scene break, such as `* * *`, always ends a sentence. A blank line does unless the
  sentence plainly goes on. A single line break never does by itself.
- A tag that could be nothing else, such as "Anna asked." or "Anna said softly.", stays with its speech
  after a period or a blank line, but not after both. One in lower case always stays.
- A title such as "Dr." never ends a sentence, even where it means "Drive", unless a quote closes
  after it. After "etc.", "p.m.", an initial or an ellipsis, the sentence only ends before a word
  such as "The" or "She", or an opening quote. A quoted phrase, as in `John F. “Jack” Kennedy`,
  doesn't end an abbreviation's sentence.
- "B.Sc.", "M.Sc." and "Ph.D." are read like "etc.", and "vs." and a lower-case "v." like a title.
- "St.", "Sr.", "Sra." and "Srta." are read like "etc.", and not as titles. So a blank line after
  one ends the sentence, as it must after "Baker St.", unless a word in lower case follows.
- Italics and bold don't change how a speech tag is read. "Tom said nothing" isn't a tag, but
  "Anna asked no one" is.
- A tag may have an adverb or an aside, as in "Tom always asked" and "Anna, smiling, asked".
- A tag in a tense of several words, such as "Tom has been asking" or "Tom is going to ask", is read
  as "Tom asked" is. But it isn't a tag inside a speech, as in `“Is he in? I’ll ask.”`, or if it
  begins with a word such as "Who", "Nobody" or "It". "Could", "might" and "did" make no tense.
- A speech is what's between quotes, of either kind. With no closing quote it runs to its paragraph's
  end, and with no opening one, from its start. An apostrophe, as in "'Tis" or "the boys’ dog", isn't a
  quote, and neither italics nor a dash makes a speech. Where the marks leave it in doubt, a question
  keeps its tag.
- A heading loses the `#` marks at its end only if a space comes before them, so "C#" keeps its own.
- A retake may begin or end inside a long speech, so its quotation marks may not pair up.
- The sheet is 76 columns wide. It leaves out scene breaks and paragraphs with no words, shows
  control characters as U+FFFD, and lists at most five of a note's places. In a suggested quote, a
  paragraph's end or a bar is shown as `/`.
- Byte order marks at the start of a line are ignored, in both files.
- A manuscript with no words is refused. A notes file with no notes gives an empty sheet.
