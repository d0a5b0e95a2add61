# Notes

## Rules that must always hold
"I" is the narrator or the proofer.

1. Every note is given exactly once: in a retake, under `Throughout:`, or set aside. A `see note` line
   only points to it, and every retake number under `Throughout:` leads to a retake that points back.
2. A note in the right form is never set aside as unreadable, and a suggested quote is never refused
   when I paste it back, whatever brackets the manuscript has.
3. I'm never sent to a guessed place. A timed note gets a retake exactly when its words fit one place
   in its chapter, and an `except` note finds its place in the same way.
4. Every place that an `all` note fits is marked in exactly one retake, unless an exception spares it,
   and the note marks nothing else. An exception never takes away a timed note's retake or marks.
5. A retake is whole sentences, as a reader would say them, and holds all of its notes' faulty words.
   So it never begins or ends between a title such as "Dr." and the name that follows it, or between a
   speech and its tag, as in `“Why?” she asked.`, whatever the tense of the tag's listed verb. Outside
   a speech, a question keeps every tag in its paragraph that it would keep in quotes.
6. A paragraph is divided into the same sentences, whichever finished paragraph, heading or scene
   break comes before it.
7. I record nothing twice, and no sentence that has no mistake in it. With `--join` I record just the
   sentences that I would without it, with the same words marked.
8. Retakes come in book order, whatever order the notes are in. Each stays in one chapter, even with
   `--join`, since each chapter is its own audio file.
9. A retake has the manuscript's own words and punctuation, with just the faulty words marked. The one
   exception is that two or more `[` in a row, or two or more `]`, are shown as round brackets.
10. A line that README.md's rule on headings calls prose never hides the rest of its chapter from a
    note, and a numbered chapter keeps the same subheadings, with `# ` or without.
11. A title that's set off from a chapter's number never changes that number.

## Other rules

### Reading notes and finding their words
- A line of notes is divided at its tabs if, before any bar, a time follows the first one, or `all` or
  `except` stands between the first two. So is one with fewer than two bars. Its comment may have either.
- Words match whole, so a timed note's "Anna" doesn't match "Anna's". A hyphen divides words. A quote
  may run across sentences and paragraphs, but not across chapters, even in a range. Its words outside
  `[[ ]]` don't widen the retake.
- The audio time never chooses among places, even if they're all in one sentence.
- Places may overlap, and each is counted: "no no" has two in "no, no, no".
- Several exceptions may spare the same place, and none of them is set aside for that.

### Chapters' names
- Text before the first heading is the chapter `0` or `Front matter`.
- If several chapters have the name that a note gives, all of them are searched, and a timed or
  `except` note must fit one place among them. So `Seven` means both chapter 7 and a chapter with that
  title.
- A number of several words ends at any punctuation but a hyphen or an en dash with no space beside it,
  so also at `--`, a semicolon or a quote. That goes for a note's chapter too, so `Chapter Twenty: One`
  and `Chapter Twenty-One` never name each other.
- `Interlude II` doesn't answer to `Interlude` or `Interlude 2`, and counts as an unnumbered chapter.
- Brackets set off a title only if one round pair holds the whole rest of the line, apart from italics or
  bold. They do so after a bare number too, as in `# 2 (1984)`.
- An `all` note's chapter with `..` in it is a range, unless it's the title of a chapter that has such
  dots or an ellipsis itself, as in `Wait... What`. A range is divided at the first `..` that has a
  chapter's name on each side. Both ends may be the same chapter, but neither may be left out.

### Headings
- A heading is one line. It's read aloud, so it's a sentence of its chapter: a note may be about its
  words, and `--join` treats it like any other sentence there.
- A heading loses the `#` marks at its end only if a space comes before them, so "C#" keeps its own.
- A label that's alone on a paragraph's first line, as `Chapter 2` is, is always a heading. But a line
  such as `Chapter 2.` is prose if it's in the middle of a wrapped sentence.
- Once a numbered or `#` chapter has begun, a line such as `Dedication. That was what he lacked` is
  prose, even with no period at its end.
- In README.md's rule on headings, the little words are a, an, and, as, at, but, by, de, for, from, in,
  into, nor, of, on, onto, or, the, to, upon, via, von, vs and with. The end of a hyphenated word, as
  in `Twenty-one`, isn't a word in lower case. An ellipsis isn't a period, but the last period of
  "p.m." or "St." at the end of the line ends a sentence.

### Sentences
- A heading or a scene break, such as `* * *`, always ends a sentence. A blank line does unless the
  sentence plainly goes on. A single line break never does by itself. A paragraph with no words, such
  as `“…”`, isn't a sentence, so `--join` joins over it.
- An abbreviation is read the same way wherever its sentence stands, and one with a capital needs no
  space before it, as in "Lt.Col."
  - A title such as "Dr." never ends a sentence, even where it means "Drive", unless a quote closes
    after it. Nor does "vs." or a lower-case "v."
  - After "etc.", "p.m.", "Ph.D.", "B.Sc.", "M.Sc.", "St.", "Sr.", "Sra.", "Srta.", an initial or an
    ellipsis, a sentence within a paragraph only ends before a word such as "The" or "She", or an opening
    quote. A quoted phrase, as in `John F. “Jack” Kennedy`, doesn't end an abbreviation's sentence. A
    blank line does, as it must after "Baker St.", unless a word in lower case follows.
  - "I." is an initial at the start of a sentence or after an abbreviation, and otherwise the pronoun.
- A tag is read the same way in italics or bold, and may have an aside, as in "Anna, smiling, asked".
  "Tom said nothing" isn't a tag, but "Anna asked no one" is.
  - One that could be nothing else, such as "Anna asked." or "Anna said softly.", stays with its speech
    after a period or a blank line, but not after both. One in lower case always stays.
  - One in a tense of several words, such as "Tom is going to ask", is read as "Tom asked" is. But it
    isn't a tag inside a speech, as in `“Is he in? I’ll ask.”`, or if it begins with a word such as
    "Who", "Nobody" or "It". "Could", "might" and "did" make no tense.
- A speech is what's between quotes, of either kind. With no closing quote it runs to its paragraph's
  end, and with no opening one, from its start. An apostrophe, as in "'Tis" or "the boys’ dog", isn't a
  quote, and neither italics nor a dash makes a speech. Where the marks leave it in doubt, a question
  keeps its tag.

### The sheet
- Identical notes are each kept. Within a retake, a `see note` line goes by the first place that it
  marks there. Ties go by the notes file, as do the notes under `Throughout:` and those set aside.
- A retake may begin or end inside a long speech, so its quotation marks may not pair up.
- The sheet is 76 columns wide. It leaves out scene breaks and paragraphs with no words, and shows
  control characters as U+FFFD. In a suggested quote, a paragraph's end or a bar is shown as `/`.
- A manuscript with no words is refused. A notes file with no notes gives an empty sheet.
