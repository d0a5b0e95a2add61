# Reviews

## 2027-01-06, at 921f2cc
**Tried:** about 100 sentence endings and speech tags; headings, subheadings, a table of contents and
files joined into one; ranges, exceptions and tabbed rows; odd Unicode, CR LF, a file cut short, a link,
a pipe and a full disk; and a book of 550,000 words. I also ran 3,000 random books with and without
`--join`, compared their text, marks, notes and `Throughout:` numbers, and pasted back their 10,689
suggested quotes. I found no fault in `--join`, no lost note and no panic.

In the manuscripts below, `¶` stands for a blank line. Rule numbers are those of NOTES.md.

### Bugs, worst first
1. **A subheading below a plain `Chapter 1` hides the rest of the chapter, with no warning.**
   - Input: `Chapter 1 ¶ Tom ran. ¶ ## Noon ¶ Tom sat.`, with `1 | 9:00 | Tom` or `1 | all | Tom`.
   - Right: the timed note fits two places and is set aside, and the `all` note marks both (rules 2
     and 14). NOTES.md says "A deeper `#` heading inside a numbered chapter stays in that chapter", and
     `# Chapter 1` does give those answers.
   - Got: each note gives just `[[Tom]] ran.`, and exits with 0. So the wrong sentence may be recorded,
     or a mistake left in.
   - Likewise, on `Chapter 1 ¶ ## The Road ¶ Tom ran. ¶ Chapter 2 ¶ ## The Sea ¶ Tom sat.`, the note
     `1..2 | all | Tom` marks nothing in chapter 2, and exits with 0.

2. **A tag with a plural speaker is cut from its speech in the present tense.**
   - Input: `“Why?” Anna’s parents ask.` or `“Why?” They ask.`, with `1 | 0:01 | Why`.
   - Right: the whole line, "whatever the tense of the tag's listed verb" (rule 9). With `asked`, both
     are kept whole.
   - Got: `“[[Why]]?”` alone. `We ask.` and `You ask.` are cut off too.

3. **Some ordinary tags with a named speaker and a listed verb are cut from their speech.**
   - Input: `“Why?”` and then one of these on the same line, with `1 | 0:01 | Why`:
     - `Anna half whispered.`, `Anna half-whispered.` or `Anna all but shouted.`
     - `His Grace asked with a frown.` or `Her Majesty asked the driver.`
     - `Anna, Tom, and Jo asked.` or `Anna from accounting asked.`
   - Right: the whole line (rule 9). README.md says that a listed verb makes a tag with an adverb too.
     `Anna almost whispered.` and `Lord Hale asked with a frown.` are kept whole.
   - Got: `“[[Why]]?”` alone.

4. **A heading is missed after a byte order mark, as when chapter files are joined with `cat`.**
   - Input: `Chapter 1 ¶ Tom ran. ¶ Chapter 2 ¶ Tom sat.`, with the invisible U+FEFF before each
     `Chapter`, and the note `1 | all | Tom` or `2 | 0:05 | sat`.
   - Right: two chapters, since a label alone on a paragraph's first line "is always a heading"
     (NOTES.md). The mark at the start of the file is already ignored.
   - Got: the first note also marks `Tom sat.`, prints it under `Chapter 1`, and exits with 0. The second
     is set aside with "The manuscript has no such chapter."

5. **A retake begins between a retired officer's title and name.**
   - Input: `He met Gen. (Ret.) Smith there.`, with `1 | 0:01 | Smith`.
   - Right: the whole sentence. README.md warns of unlisted abbreviations, but `Gen.` is listed, and
     rule 7 makes no exception.
   - Got: `[[Smith]] there.`

### Gaps for the owner to decide
README.md or NOTES.md allows each of these. I saw each one, and it could hurt a user.
- **Other lines also hide the rest of a chapter,** with the results of bug 1 and exit code 0: the prose
  `Chapter 11. Was that its name?`, `## Chapter Summary` below `# Chapter 1`, and `## Noon` below an
  unnumbered `# The Keeper` or `# Prologue`. README.md warns only of the first.
- **A part doesn't include its chapters.** With `# Part Two ¶ ## Chapter 2`, the note
  `Part One..Part Two | all | Tom` marks nothing in chapter 2, and exits with 0.
- **If no heading is recognized, a note's chapter is ignored without a word.** With headings such as
  `**Chapter 1**`, `1 | all | Tom` marks every chapter. It's slow too: 6,000 notes on 550,000 words with no
  headings took 51 seconds.
- **A table of contents makes a second chapter of each name.** `Prologue..2` is then refused, and a
  dedication after the contents counts as part of the last chapter listed.
- **An `all` note silently misses some forms of a name.** `Siobhan` doesn't mark `the Siobhans`,
  `Siobhan’d’ve` or `Siobhan¹`. The other way round, `résumé` also marks `resume`.
- **These sentences are cut at the `/`:** `Robert I. / Smith`, `“Why?” / The doctor asked.`, and the four
  doubtful ones in README.md. So are `J. ¶ R. Hale` and `St. ¶ John`, at the blank line.
- **A joined retake drops a line of dialogue that has no words,** such as `“…”` or `“?!”`, and shows a
  scene break like any paragraph's end. The narrator can't see that a pause belongs there.
