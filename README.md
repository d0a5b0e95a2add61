# Narration Pickup Sheet

After an audiobook is recorded, a proofer listens to it and notes each mistake. `pickups` takes those
notes and the book's manuscript, and prints a pickup sheet, which is the script of passages that the
narrator has to record again.

Each mistake is widened to whole sentences, so that the new take can be spliced in. Passages that overlap
become one retake, and retakes come in book order with the faulty words marked. A note whose words can't
be found, or fit several places, is set aside for a person to resolve.

## Making a sheet
You need two UTF-8 text files. The first is the manuscript, with blank lines between its paragraphs. This
is example/manuscript.txt:

```text
The Lamp at Kestrel Point

Chapter One: The Crossing

The ferry left at 6 p.m. and was late by seven. Dr. Siobhan Reyes stood
at the rail with her collar up. “Is that the lighthouse?” she asked. The
deckhand shook his head. He coiled a rope and looked at the water.

“Then where is it?” Mr. Okafor demanded. Nobody answered him.

Chapter Two: The Keeper

The door was open. The lamp was dark, and the stairs were wet. On the
table lay a note signed J. R. Hale. It said only that the door was open.
```

The second has the proofer's notes, one on each line. A note gives the chapter, the time in the audio,
the words that went wrong, and a comment. This is example/notes.txt:

```text
// chapter | time | words | comment
2 | 0:31 | J. R. Hale | read as "Hall"
1 | 0:09 | Siobhan | say shiv-AWN
1 | 0:14 | she asked | read "she said"
1 | 0:21 | his head. He coiled | door slams in the background
1 | 0:24 | looked at [[the]] water | word dropped
1 | 0:29 | where is it | should sound angrier
2 | 0:04 | door was open | mouth click
2 | 0:12 | the ferry | plosive
```

Build the program and run it, from the top of this project:

    stet build -o pickups
    ./pickups example/manuscript.txt example/notes.txt

It prints this sheet:

```text
PICKUP SHEET
8 notes: 6 in 5 retakes, 2 set aside.
Read each passage whole. Faulty words are [[marked]].


Chapter One: The Crossing
=========================

Retake 1 (manuscript line 5)

    Dr. [[Siobhan]] Reyes stood at the rail with her collar up.

  * [note 3] 0:09 "Siobhan": say shiv-AWN

Retake 2 (manuscript line 6)

    “Is that the lighthouse?” [[she asked]].

  * [note 4] 0:14 "she asked": read "she said"

Retake 3 (manuscript line 6)

    The deckhand shook [[his head. He coiled]] a rope and looked at [[the]]
    water.

  * [note 5] 0:21 "his head. He coiled": door slams in the background
  * [note 6] 0:24 "looked at [[the]] water": word dropped

Retake 4 (manuscript line 9)

    “Then [[where is it]]?” Mr. Okafor demanded.

  * [note 7] 0:29 "where is it": should sound angrier


Chapter Two: The Keeper
=======================

Retake 5 (manuscript line 13)

    On the table lay a note signed [[J. R. Hale]].

  * [note 2] 0:31 "J. R. Hale": read as "Hall"


SET ASIDE: for a person to resolve
==================================

  * [note 8] 2 | 0:04 | door was open | mouth click
    These words fit 2 places. Quote more, to choose one:
    - Chapter Two: The Keeper, line 13: Two: The Keeper / The [[door was
      open]]. The lamp was dark,
    - Chapter Two: The Keeper, line 14: said only that the [[door was
      open]].

  * [note 9] 2 | 0:12 | the ferry | plosive
    These words aren't in that chapter, but they are here:
    - Chapter One: The Crossing, line 5: Chapter One: The Crossing / [[The
      ferry]] left at 6 p.m.
```

A note's number is its line in the notes file. The sheet says why each note was set aside. To resolve
note 8, paste one of the suggested quotes in place of its words, and run the command again:

    2 | 0:04 | said only that the [[door was open]]. | mouth click

The exit code is 0 if no note is set aside, and 1 if some are, as here. It's 2 if the command line or a
file can't be used, and 3 if the sheet can't be written.

## Writing a note
A note has the form `chapter | time | words | comment`. Tabs can stand in for the bars. Blank lines are
skipped, and so are lines that begin with `//`.

- The **chapter** is its number (`2`, `II`, `Chapter Two`) or its title (`The Keeper`, `Prologue`).
- The **time** is written as `4:07`, `1:04:07` or `4:07.25`, and is passed on as it stands.
- The **words** are as the manuscript has them, and not as they were misread. Case, accents, line breaks
  and the punctuation between words don't matter. If they occur more than once in the chapter, quote more
  and put `[[ ]]` around the faulty ones. The sheet suggests such quotes, with four words on each side. A
  refrain may need more.
- The **comment** may be left out.

## Fine points

### A word that's wrong throughout
Write `all` in place of the time to mark every place that the words fit, and `except` to spare a place
that was right. Either may be in any case.

    * | all | Nice | say NEESS
    2 | except | [[Nice]] weather

- An `all` note's chapter is a name, `*` for the whole manuscript, or a range such as `Prologue..4`,
  which includes both ends. Each end has to name one chapter, in book order. Other notes can't use `*`
  or a range.
- Its last word also fits with ’s, ’d or ’ll added, and is marked with that ending.
- If its faulty words have a capital anywhere, the manuscript's must have one somewhere too. So `Nice`
  doesn't fit "nice", while `nice` fits both.
- An `except` note finds its one place as a timed note does, so it has to quote any ending, and case
  doesn't matter. It spares each place of any `all` note whose faulty words share a word with its own.
  It takes nothing from a timed note.
- An exception that spares nothing is set aside, and so is an `all` note whose places are all spared.

The sheet gives both kinds before the retakes, and each of an `all` note's retakes points to it with a
line such as `[see note 1] "Nice"`.

    Throughout:

      * [note 1] * | all | Nice | say NEESS
        3 places, in retakes 1, 2.

      * [note 2] 2 | except | [[Nice]] weather
        Spared on manuscript line 7.

### Recording neighbors in one go
Mistakes in neighboring sentences make separate retakes, unless you add `--join`:

    ./pickups --join MANUSCRIPT NOTES

Then a retake that begins with the very next sentence after another's last is joined to it, even over a
paragraph's end or a scene break, which shows as a blank line. A run of any length becomes one retake,
with the same marks and all of its parts' notes:

    Retake 1 (manuscript line 3)

        It [[rained]]. [[Tom]] left.

      * [note 1] 0:02 "rained"
      * [note 2] 0:03 "Tom"

A sentence with no marked word keeps retakes apart. So does a chapter's end, even if the next heading is
marked. Retakes are numbered after joining, and the summary and `Throughout:` use those numbers.

### Headings
A chapter begins at a line such as `Chapter 2`, `CHAPTER II. The Keeper` or `Prologue`. Put `# ` before
any other heading, as in `# 2` or `# The Keeper`, and before one that's in bold.

These rules hold with `# ` or without it:
- Round brackets that end the line set off a title as a colon does, as in `Epilogue (Ten Years Later)`.
  After "Chapter" and its number, so does a comma.
- A title that's set off never changes the number, so `Chapter Twenty: One Last Try` is chapter 20.
- A label such as `Interlude` may have a number. Notes then call it `Interlude II`, and not `2`.
- A subheading such as `## Noon` stays in the numbered chapter above it, unless it begins with "Chapter".
  It needs more `#` marks than that chapter's heading, and a heading with none counts as having one.

A heading that reads like prose needs its `# ` too. Without it, a line that begins with a label, such
as `Chapter 11` or `Prologue`, is prose when all of these are true:
- The label's first word isn't all in capitals.
- The line has a word in lower case, other than the little ones that titles leave so, such as "the"
  and "of".
- A comma comes straight after the label, or a later word on that line ends a sentence with a period.
  The label's own period doesn't count, and nor does that of "Mr."

So `Chapter 2. Tom goes to sea.` and `Chapter 2, in which Tom sits` are prose, while `CHAPTER II. Tom
goes to sea.`, `Chapter 1: The long road` and `Dedication.` are headings.

### Where sentences end
The manuscript is read as English prose. Sentences end where a reader would end them, so not after `Dr.`
or an initial, and not between a speech and its tag, which is the `she asked` or `Anna asked` after
`"Why?"`. Where it's unclear, the retake runs on, since one that's too long only costs seconds.

The abbreviations are listed in src/abbreviations.stet, and the verbs of speech in src/speech_verbs.stet.
A listed verb makes a tag in any tense, and with an adverb, as in `Tom would always ask`, `Tom has asked`
or `I’d ask`. `Tom would say nothing.` and `Tom would not go.` are sentences of their own.

Within a paragraph, a question or a cry in italics or without quotes keeps any tag that it would keep in
quotes, as in `_Why me?_ I asked myself.` But inside a speech, `“Is he in? I asked the maid.”` is two
sentences.

### Square brackets in the manuscript
Where the manuscript has two or more `[` in a row, or two or more `]`, retakes and suggested quotes show
each as a round bracket, as in `It said ((Level Up)) in [[gold]].` A single square bracket, chapter
titles and the notes' own text are printed as they stand.

### Files that were joined
Chapter files can be joined into one, and so can files of notes. Byte order marks at the start of any
line are ignored.

## Limits
Most of these give no warning.

### Chapters can be misjudged
If a line is wrongly taken for a new chapter, the text after it is hidden from the real chapter's notes.
A note that fits there too then gets its retake at the earlier place.
- Prose that doesn't fit the rule under [Headings](#headings) can begin a chapter, as `Chapter 11. Was
  that its name?` does, or a line that's wrapped before its period and just before a name or a number.
  Join such a line to the one before it.
- A subheading below an unnumbered chapter, such as `Prologue`, begins a chapter, and so does one such
  as `## Chapter Summary`. Take its `#` marks off, or give it as the note's chapter.
- A part doesn't include its chapters, so give a range of chapters instead. But a part titled like
  `# I. Youth` swallows the deeper headings that don't begin with "Chapter". Write `# Part I. Youth`.
- An unrecognized heading, such as `Chapter 2A`, joins the chapter before. Put `# ` before it, and give
  the whole heading in its notes. With no headings at all, a note's chapter is ignored.
- `# Chapter 2 [1984]` and `# Chapter Twenty —one last try` answer only to the whole heading, and not to
  their number or their title.
- A table of contents doubles the chapters. Take it out first.

### A note can miss its words
- Punctuation inside a word matters, as in `1,000` and `p.m.` Write it as the manuscript does.
- An `all` note misses plurals, and divided words such as `Sio-` and `bhan` on two lines. Give each form
  its own note.
- Only `..` makes a range, so write `1..4`, and not `1-4` or `1+`.

### A retake can be too short or too long
Where a sentence is cut in two, quote words from both halves in the note to get them in one retake.
- A question doesn't run on into every sentence after it, so these doubtful ones are cut at the closing
  quote: `“Why?” Anna wheedled the guard.`, `“Why?” He asked the driver.`, `When he asked, “Why?” I
  froze.`, and `“Why?”` before a blank line and `Anna gasped.`
- An unusual tag can be cut off even if its verb is listed, as in `“Why?” Anna half whispered.`,
  `“Why?” They ask.` and `“Why?” Anna, Tom, and Jo asked.`
- A sentence can end early at an abbreviation that isn't listed. It can at a listed one too, as in
  `Art. IV`, `Gen. (Ret.) Smith` and `H.M.S. “Victory,” bound for Spain`, and in `We saw _Oklahoma!_
  Tuesday night.`
- A blank line in `J. R. Hale` or `No. 5` ends the sentence, and a mark such as `[1]` or `¹` after a
  period joins two sentences into one retake. Take page breaks and footnote marks out first.
- A scene break that's drawn with an unusual mark, such as `◆`, counts only as a blank line.

## What's proved and what's tested
The proofs hold for every book and every list of notes, in any run that finishes. That the program
doesn't crash is only tested.

The rules below take the book's words, paragraphs and chapters as the program finds them. Finding them
is only tested: where a word ends, which word a punctuation mark goes with, where a paragraph ends, and
which lines begin a chapter. The rules on subheadings, on a heading's number and title, and on byte
order marks are tested on many mixes of their forms.

### Notes
These rules are proved:
- Each note ends up exactly once, in a retake, under `Throughout:` or set aside, and no line makes two
  notes.
- A note is unreadable only if it has too few fields, no chapter, no words, or a time or a use of
  `[[ ]]` that isn't accepted.
- A readable note is searched for by the chapter and words on its own line. Its faulty words are those
  between its `[[ ]]`, or all of them if it has none.
- A timed note gets a retake if its words fit exactly one place in its chapter, whatever exceptions
  there are.
- An `all` note marks every place that it fits in its chapters, by the rules on endings and capitals,
  unless the faulty words there share a word with an exception's. It marks nothing else.
- An exception goes under `Throughout:` just when it fits one place and spares something there. It
  marks nothing.
- Any other note is set aside, for a reason that's true of it. If its words are only in other chapters,
  or fit several places where one is needed, all of those places are found. The sheet shows up to five.

It's only tested how the file is divided into lines, that blank lines and remarks are skipped, how bars
or tabs are chosen, which times and which uses of `[[ ]]` are accepted, and how `all`, `except` and the
comment are read. So are ignoring case and accents, telling whether words have a capital, and working
out which chapters a name or a range stands for, or that a range is refused.

### Retakes
These rules are proved:
- A retake begins and ends at the sentence boundaries that the program finds. That a reader would stop
  there too is only partly proved, as the next section says.
- It holds all of its notes' faulty words, and has no sentence without one.
- It stays in one chapter, and each of its notes applies to that chapter.
- Retakes are in book order, and no word is in two of them.
- Without `--join`, passages only merge if they overlap. With it, those that directly follow one another
  in a chapter merge too, and no others do.
- With `--join` and without it, the retakes hold the same sentences, faulty words and notes, in the
  same order, and the same notes are under `Throughout:` or set aside.
- A retake's notes are in the order of their faulty words.

### Sentences
These rules are proved:
- No boundary comes after a listed title such as `Dr.` whose period is followed by just a space or a
  blank line, or between two words that have just a space between them.
- No boundary parts a speech that ends in just `?”`, `!”` or `.”` from a tag in lower case, as in
  `“Why?” she asked`, even over a blank line.
- A speech that ends in just `?”` or `!”` stays with a two-word tag in the same paragraph, as in
  `“Why?” Anna asked.` The tag has to be a name, a listed verb in a form such as `asks` or `asked`, and
  a period. If the verb is `asked` or `said`, there may be a blank line between them, or the speech may
  end in `.”`, but not both.
- There is a boundary between a plain period and a word that isn't in lower case, unless the period
  follows a lone letter, a number or a word that's read as an abbreviation.

The rest goes by rules of thumb, and is only tested. That includes looking words up in the lists,
initials, titles in italics, abbreviations that aren't always titles, such as `St.` and `No.`, and
telling whether a question is inside a speech. It's also only tested that a paragraph is divided the
same way whatever finished text comes before it. Other speeches and tags, such as `Tom would ask`, are
tested on random mixes of quotes, endings, speakers, asides, verbs and tenses, and so are questions
without quotes.

### The printed passage
These rules are proved:
- Dividing a paragraph into words changes only its white space: each run becomes one space, and is
  dropped at the ends. A paragraph with no letter or digit is left out.
- Before it's wrapped, a retake's text is its words and their punctuation, in order, with a blank line
  between paragraphs and marks around just the faulty words.
- In the punctuation on each side of a word, doubled square brackets are made round, and nothing else
  changes.
- Unless the command reports a failure, it prints the whole sheet, and exits with 0 just when no note
  is set aside.

Reading the command line and the files, wrapping, and laying out the sheet are only tested. The layout
includes putting every retake and note on it, the manuscript line numbers, the counts, the `see note`
lines and the retake numbers under `Throughout:`. It's also only tested that a row of brackets isn't
divided between two words, and that a suggested quote can be pasted back.

### Whole sheets
The tests compare whole sheets, byte for byte, with those from a simple model of the program. It has
paragraphs, titled headings, `[[ ]]`, all three kinds of note, ranges, `--join` and each reason for
setting a note aside. They also run a book of 550,000 words in 100 chapters with 6,000 notes, which takes
a few seconds, and with two `all` notes that fit 100,000 places, both joined and not.

## Working on the program
`stet test` runs the tests, and `.ci/run` has the full checks. NOTES.md has the rules that a change must
keep.

A rule's tests are in the .tests file that's named for its module in src/, and a new one goes there too.
Tests that compare a whole sheet come last in each file.

| Subject | Module |
|-|-|
| The command line and exit codes | main |
| Lines and words | words |
| Quotes, italics and other marks | punctuation, which is tested through the rules that use it |
| Whether a line is a heading | headings |
| The names that a chapter answers to | chapter_names and numerals |
| Chapters and subheadings | book |
| Where a sentence ends | sentences |
| Titles, initials and other abbreviations | abbreviations |
| Tags | speech_tags, which also tests speech_verbs |
| Which words are inside quotes | speeches |
| Reading a note | notes |
| The chapters that a note looks in | scopes |
| Finding a note's words | places |
| What becomes of each note, with `all` and `except` | plan, with its parts verdicts and plan_proofs |
| Merging passages, and `--join` | retakes |
| The printed sheet | sheet, which also tests marks |

src/helpers.tests has what the tests share, and src/model.tests has the simple model, which shares no
code with the program. The scripts in test/ run the built program.
