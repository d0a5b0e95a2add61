# Narration Pickup Sheet

`pickups` turns an audiobook proofer's notes into the script of passages that the narrator has to
record again. Each mistake is widened to whole sentences, passages that overlap become one retake,
and retakes come in book order with the faulty words marked. A note whose words can't be found, or
fit several places, is set aside for a person to resolve.

    stet build -o pickups
    ./pickups example/manuscript.txt example/notes.txt

That prints [example/sheet.txt](example/sheet.txt), where each retake looks like this:

    Retake 2 (manuscript line 6)

        “Is that the lighthouse?” [[she asked]].

      * [note 4] 0:14 "she asked": read "she said"

A note's number is its line in the notes file. The exit code is 0 if every note has a retake, 1 if
some are set aside, 2 if the command line or a file can't be used, and 3 if the sheet can't be written.

## The notes
A UTF-8 text file with one note on each line. Tabs can stand in for the bars, and lines that begin
with `//` are skipped.

    // chapter | time | words | comment
    1 | 0:09 | Siobhan | say shiv-AWN
    1 | 0:24 | looked at [[the]] water | word dropped

- **Chapter:** its number (`2`, `II`, `Chapter Two`) or its title (`The Keeper`, `Prologue`).
- **Time:** `4:07`, `1:04:07` or `4:07.25`. It's passed on as written.
- **Words:** as the manuscript has them, and not as they were misread. Case, accents, punctuation and
  line breaks don't matter. If they occur more than once in the chapter, quote more and put `[[ ]]`
  around the faulty ones. The sheet suggests such quotes.
- **Comment:** optional.

## The manuscript
A UTF-8 text file of English prose, with blank lines between paragraphs. A chapter begins at a line
such as `Chapter 2`, `CHAPTER II. The Keeper` or `Prologue`. Put `# ` before any other heading, as in
`# 2` or `# The Keeper`.

Sentences end where a reader would end them, so not after `Dr.` or an initial, and not between
`"Why?"` and `she asked` or `Anna asked`. Where it's unclear, the retake runs on. The abbreviations are
listed in src/abbreviations.stet, and the verbs of speech in src/speech_tags.stet.

## What's proved and what's tested
Once the files have been read into words, chapters, sentences and notes, these are proved for every
book and every list of notes:
- Each note ends up exactly once, in a retake or set aside.
- A note that was understood gets a retake if its words fit exactly one place in its chapter, and
  otherwise is set aside.
- A retake begins and ends at sentence boundaries, holds all of its notes' faulty words, and has no
  sentence that they don't touch.
- Retakes are in book order, and no word is in two of them. Passages only merge if they overlap.
- No sentence boundary, and so no retake's start or end, comes after a listed title such as `Dr.`
  whose period is followed by just a space or a blank line.

The reading is only tested: splitting the files into words and notes, understanding a note's line,
finding chapters and matching their names, and the rest of finding where sentences end. That goes by
rules of thumb, so an unlisted abbreviation or an unusual speech tag can end a sentence early.
Looking a title up in the list, titles in italics, and abbreviations that aren't always titles, such
as `St.` and `No.`, are only tested. So is the rule that a paragraph is divided the same way whatever
finished text comes before it.
Printing the sheet, with its marks, is only tested too. The tests compare whole sheets with a simple
model's, and run a book of 550,000 words with 6,000 notes, which takes a few seconds.
