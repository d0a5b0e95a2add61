# Narration Pickup Sheet

`pickups` turns an audiobook proofer's notes into the script of passages that the narrator has to
record again. Each mistake is widened to whole sentences, passages that overlap become one retake,
and retakes come in book order with the faulty words marked. A note whose words can't be found, or
fit several places, is set aside for a person to resolve. One note can also cover a word that's wrong
throughout.

    stet build -o pickups
    ./pickups example/manuscript.txt example/notes.txt

That prints [example/sheet.txt](example/sheet.txt), where each retake looks like this:

    Retake 2 (manuscript line 6)

        “Is that the lighthouse?” [[she asked]].

      * [note 4] 0:14 "she asked": read "she said"

Where the manuscript has two or more `[` in a row, or two or more `]`, retakes and suggested quotes show
each as a round bracket, as in `It said ((Level Up)) in [[gold]].` A single square bracket, chapter
titles and the notes' own text are printed as they stand.

A note's number is its line in the notes file. The exit code is 0 if no note is set aside, 1 if
some are, 2 if the command line or a file can't be used, and 3 if the sheet can't be written.

## Recording neighbors in one go

    ./pickups --join MANUSCRIPT NOTES

With `--join`, a retake that begins with the very next sentence after another's last is joined to it,
even over a paragraph's end or a scene break, which shows as a blank line. A run of any length becomes
one retake, with the same marks and all of its parts' notes:

    Retake 1 (manuscript line 3)

        It [[rained]]. [[Tom]] left.

      * [note 1] 0:02 "rained"
      * [note 2] 0:03 "Tom"

A sentence with no marked word keeps retakes apart. So does a chapter's end, even if the next heading is
marked. Retakes are numbered after joining, and the summary and `Throughout:` use those numbers.

## The notes
A UTF-8 text file with one note on each line. Tabs can stand in for the bars, and lines that begin
with `//` are skipped.

    // chapter | time | words | comment
    1 | 0:09 | Siobhan | say shiv-AWN
    1 | 0:24 | looked at [[the]] water | word dropped

- **Chapter:** its number (`2`, `II`, `Chapter Two`) or its title (`The Keeper`, `Prologue`).
- **Time:** `4:07`, `1:04:07` or `4:07.25`. It's passed on as written. For `all` and `except`, see
  below.
- **Words:** as the manuscript has them, and not as they were misread. Case, accents, line breaks and
  the punctuation between words don't matter. If they occur more than once in the chapter, quote more and
  put `[[ ]]` around the faulty ones. The sheet suggests such quotes, with four words on each side. A
  refrain may need more.
- **Comment:** optional.

### A word that's wrong throughout
Write `all` in place of the time to mark every place that the words fit, and `except` to spare a place
that was right. Either may be in any case.

    * | all | Nice | say NEESS
    2 | except | [[Nice]] weather

- An `all` note's chapter is a name, `*` for the whole manuscript, or a range such as `Prologue..4`,
  which includes both ends. Each end has to name one chapter, in book order. Other notes can't use `*`
  or a range.
- Its last word also fits with ’s, ’d or ’ll added, and is marked with that ending.
- If its faulty words have a capital anywhere, the manuscript's must have one somewhere too. So `Nice`
  doesn't fit "nice", while `nice` fits both.
- An `except` note finds its one place as a timed note does, so it has to quote any ending, and case
  doesn't matter. It spares each place of any `all` note whose faulty words share a word with its own.
  It takes nothing from a timed note.
- An exception that spares nothing is set aside, and so is an `all` note whose places are all spared.

The sheet gives both kinds before the retakes, and each of an `all` note's retakes points to it with a
line such as `[see note 1] "Nice"`.

    Throughout:

      * [note 1] * | all | Nice | say NEESS
        3 places, in retakes 1, 2.

      * [note 2] 2 | except | [[Nice]] weather
        Spared on manuscript line 7.

## The manuscript
A UTF-8 text file of English prose, with blank lines between paragraphs. A chapter begins at a line
such as `Chapter 2`, `CHAPTER II. The Keeper` or `Prologue`. Put `# ` before any other heading, as in
`# 2` or `# The Keeper`, and before one that's in bold.

With or without `# `:
- Round brackets that end the line set off a title as a colon does, as in `Epilogue (Ten Years Later)`.
  After "Chapter" and its number, so does a comma.
- A title that's set off never changes the number, so `Chapter Twenty: One Last Try` is chapter 20.
- A label such as `Interlude` may have a number. Notes then call it `Interlude II`, and not `2`.
- A subheading such as `## Noon` stays in the numbered chapter above it, unless it begins with "Chapter".

Chapter files can be joined into one, and so can files of notes, even if each has a byte order mark.

Take page breaks and footnote marks out of the manuscript first. A blank line in `J. R. Hale` or `No. 5`
ends the sentence, and a mark such as `[1]` or `¹` after a period joins two sentences into one retake.

A heading that reads like prose needs its `# ` too. Without it, a line that begins with a label, such
as `Chapter 11` or `Prologue`, is prose when all of these are true:
- The label's first word isn't all in capitals.
- The line has a word in lower case, other than the little ones that titles leave so, such as "the"
  and "of".
- A comma comes straight after the label, or a later word on that line ends a sentence with a period.
  The label's own period doesn't count, and nor does that of "Mr."

So `Chapter 2. Tom goes to sea.` and `Chapter 2, in which Tom sits` are prose, while `CHAPTER II. Tom
goes to sea.`, `Chapter 1: The long road` and `Dedication.` are headings. The rule has a limit: prose
that doesn't fit it can still begin a chapter, as `Chapter 11. Was that its name?` does, or a line that's
wrapped before its period and just before a name or a number. The text after it is then hidden from the
real chapter's notes, and one that fits there too gets its retake at the earlier place, with no warning.
Join such a line to the one before it.

Sentences end where a reader would end them, so not after `Dr.` or an initial, and not between
`"Why?"` and `she asked` or `Anna asked`. Where it's unclear, the retake runs on. The abbreviations are
listed in src/abbreviations.stet, and the verbs of speech in src/speech_verbs.stet. A listed verb makes
a tag in any tense, and with an adverb, as in `Tom would always ask`, `Tom has asked` or `I’d ask`.
`Tom would say nothing.` and `Tom would not go.` are sentences of their own.

Within a paragraph, a question or a cry in italics or without quotes keeps any tag that it would keep in
quotes, as in `_Why me?_ I asked myself.` But inside a speech, `“Is he in? I asked the maid.”` is two
sentences.

A question doesn't run on into every sentence after it, so these doubtful ones are cut at the closing
quote: `“Why?” Anna wheedled the guard.`, `“Why?” He asked the driver.`, `When he asked, “Why?” I
froze.`, and `“Why?”` before a blank line and `Anna gasped.` To get both halves in one retake, quote
words from each in the note.

## Limits
Most of these give no warning.
- A subheading below an unnumbered chapter, such as `Prologue`, begins a chapter. Take its `#` marks off,
  or give it as the note's chapter.
- A part doesn't include its chapters, so give a range of chapters instead. But a part titled like
  `# I. Youth` swallows the deeper headings that don't begin with "Chapter". Write `# Part I. Youth`.
- An unrecognized heading, such as `Chapter 2A`, joins the chapter before. Put `# ` before it, and give
  the whole heading in its notes. With no headings at all, a note's chapter is ignored.
- A table of contents doubles the chapters. Take it out first.
- Punctuation inside a word matters, as in `1,000` and `p.m.` Write it as the manuscript does.
- An `all` note misses plurals, and divided words such as `Sio-` and `bhan` on two lines. Give each form
  its own note.
- Only `..` makes a range, so write `1..4`, and not `1-4` or `1+`.
- Unusual tags and abbreviations can still cut a sentence, as in `“Why?” Anna half whispered.` and
  `Art. IV`. Quote words from both halves in the note.

## What's proved and what's tested
The proofs hold for every book and every list of notes, in any run that finishes. That the program
doesn't crash is only tested.

The rules below take the book's words, paragraphs and chapters as the program finds them. Finding them
is only tested: where a word ends, which word a punctuation mark goes with, where a paragraph ends, and
which lines begin a chapter. If prose or a subheading is taken for a new chapter, the real chapter's
notes miss the text after it, and there may be no warning. The rules on subheadings, on a heading's
number and title, and on byte order marks are tested on many mixes of their forms.

**Notes.** Proved:
- Each note ends up exactly once, in a retake, under `Throughout:` or set aside, and no line makes two
  notes.
- A note is unreadable only if it has too few fields, no chapter, no words, or a time or a use of
  `[[ ]]` that isn't accepted.
- A readable note is searched for by the chapter and words on its own line. Its faulty words are those
  between its `[[ ]]`, or all of them if it has none.
- A timed note gets a retake if its words fit exactly one place in its chapter, whatever exceptions
  there are.
- An `all` note marks every place that it fits in its chapters, by the rules on endings and capitals,
  unless the faulty words there share a word with an exception's. It marks nothing else.
- An exception goes under `Throughout:` just when it fits one place and spares something there. It
  marks nothing.
- Any other note is set aside, for a reason that's true of it. If its words are only in other chapters,
  or fit several places where one is needed, all of those places are found. The sheet shows up to five.

Only tested: dividing the file into lines, skipping blank lines and remarks, choosing between bars
and tabs, which times and which uses of `[[ ]]` are accepted, recognizing `all` and `except`, the
comment, ignoring case and accents, and telling whether words have a capital. So is working out which
chapters a name or a range stands for, or that a range is refused.

**Retakes.** Proved:
- A retake begins and ends at the sentence boundaries that the program finds. That a reader would stop
  there too is only partly proved: see **Sentences**.
- It holds all of its notes' faulty words, and has no sentence without one.
- It stays in one chapter, and each of its notes applies to that chapter.
- Retakes are in book order, and no word is in two of them.
- Without `--join`, passages only merge if they overlap. With it, those that directly follow one another
  in a chapter merge too, and no others do.
- With `--join` and without it, the retakes hold the same sentences, faulty words and notes, in the
  same order, and the same notes are under `Throughout:` or set aside.
- A retake's notes are in the order of their faulty words.

**Sentences.** Proved:
- No boundary comes after a listed title such as `Dr.` whose period is followed by just a space or a
  blank line, or between two words that have just a space between them.
- No boundary parts a speech that ends in just `?”`, `!”` or `.”` from a tag in lower case, as in
  `“Why?” she asked`, even over a blank line.
- A speech that ends in just `?”` or `!”` stays with a two-word tag in the same paragraph, as in
  `“Why?” Anna asked.` The tag has to be a name, a listed verb in a form such as `asks` or `asked`, and
  a period. If the verb is `asked` or `said`, there may be a blank line between them, or the speech may
  end in `.”`, but not both.
- There is a boundary between a plain period and a word that isn't in lower case, unless the period
  follows a lone letter, a number or a word that's read as an abbreviation.

The rest goes by rules of thumb. A sentence can end early at an unlisted abbreviation, or before any
other tag, even one with a listed verb, such as `Anna half whispered`.

Only tested: looking words up in the lists, initials, titles in italics, abbreviations that aren't
always titles, such as `St.` and `No.`, and that a paragraph is divided the same way whatever finished
text comes before it. Other speeches and tags, such as `Tom would ask`, are tested on random mixes of
quotes, endings, speakers, asides, verbs and tenses, and so are questions without quotes. Telling whether
a question is inside a speech is only tested too.

**The printed passage.** Proved:
- Dividing a paragraph into words changes only its white space: each run becomes one space, and is
  dropped at the ends. A paragraph with no letter or digit is left out.
- Before it's wrapped, a retake's text is its words and their punctuation, in order, with a blank line
  between paragraphs and marks around just the faulty words.
- In the punctuation on each side of a word, doubled square brackets are made round, and nothing else
  changes.
- Unless the command reports a failure, it prints the whole sheet, and exits with 0 just when no note
  is set aside.

Only tested: reading the command line and the files, that a row of brackets isn't divided between two
words, that a suggested quote can be pasted back, wrapping, and laying out the sheet. The layout includes
putting every retake and note on it, the manuscript line numbers, the counts, the `see note` lines and
the retake numbers under `Throughout:`.

The tests compare whole sheets, byte for byte, with those from a simple model of the program. It has
paragraphs, titled headings, `[[ ]]`, all three kinds of note, ranges, `--join` and each reason for
setting a note aside. They also run a book of 550,000 words in 100 chapters with 6,000 notes, which takes
a few seconds, and with two `all` notes that fit 100,000 places, both joined and not.
