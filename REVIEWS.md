# Reviews

## 2027-01-06, at 921f2cc
**Tried:** about 100 sentence endings and speech tags; headings, subheadings, a table of contents and
files joined into one; ranges, exceptions and tabbed rows; odd Unicode, CR LF, a file cut short, a link,
a pipe and a full disk; and a book of 550,000 words. I also ran 3,000 random books with and without
`--join`, compared their text, marks, notes and `Throughout:` numbers, and pasted back their 10,689
suggested quotes. I found no fault in `--join`, no lost note and no panic.

In the manuscripts below, `¶` stands for a blank line. Rule numbers are those of NOTES.md.

### Bugs, worst first
1. **A subheading below a plain `Chapter 1` hides the rest of the chapter, with no warning.**
   - Input: `Chapter 1 ¶ Tom ran. ¶ ## Noon ¶ Tom sat.`, with `1 | 9:00 | Tom` or `1 | all | Tom`.
   - Right: the timed note fits two places and is set aside, and the `all` note marks both (rules 2
     and 14). NOTES.md says "A deeper `#` heading inside a numbered chapter stays in that chapter", and
     `# Chapter 1` does give those answers.
   - Got: each note gives just `[[Tom]] ran.`, and exits with 0. So the wrong sentence may be recorded,
     or a mistake left in.
   - Likewise, on `Chapter 1 ¶ ## The Road ¶ Tom ran. ¶ Chapter 2 ¶ ## The Sea ¶ Tom sat.`, the note
     `1..2 | all | Tom` marks nothing in chapter 2, and exits with 0.

2. **A tag with a plural speaker is cut from its speech in the present tense.**
   - Input: `“Why?” Anna’s parents ask.` or `“Why?” They ask.`, with `1 | 0:01 | Why`.
   - Right: the whole line, "whatever the tense of the tag's listed verb" (rule 9). With `asked`, both
     are kept whole.
   - Got: `“[[Why]]?”` alone. `We ask.` and `You ask.` are cut off too.

3. **Some ordinary tags with a named speaker and a listed verb are cut from their speech.**
   - Input: `“Why?”` and then one of these on the same line, with `1 | 0:01 | Why`:
     - `Anna half whispered.`, `Anna half-whispered.` or `Anna all but shouted.`
     - `His Grace asked with a frown.` or `Her Majesty asked the driver.`
     - `Anna, Tom, and Jo asked.` or `Anna from accounting asked.`
   - Right: the whole line (rule 9). README.md says that a listed verb makes a tag with an adverb too.
     `Anna almost whispered.` and `Lord Hale asked with a frown.` are kept whole.
   - Got: `“[[Why]]?”` alone.

4. **A heading is missed after a byte order mark, as when chapter files are joined with `cat`.**
   - Input: `Chapter 1 ¶ Tom ran. ¶ Chapter 2 ¶ Tom sat.`, with the invisible U+FEFF before each
     `Chapter`, and the note `1 | all | Tom` or `2 | 0:05 | sat`.
   - Right: two chapters, since a label alone on a paragraph's first line "is always a heading"
     (NOTES.md). The mark at the start of the file is already ignored.
   - Got: the first note also marks `Tom sat.`, prints it under `Chapter 1`, and exits with 0. The second
     is set aside with "The manuscript has no such chapter."

5. **A retake begins between a retired officer's title and name.**
   - Input: `He met Gen. (Ret.) Smith there.`, with `1 | 0:01 | Smith`.
   - Right: the whole sentence. README.md warns of unlisted abbreviations, but `Gen.` is listed, and
     rule 7 makes no exception.
   - Got: `[[Smith]] there.`

### Gaps for the owner to decide
README.md or NOTES.md allows each of these. I saw each one, and it could hurt a user.
- **Other lines also hide the rest of a chapter,** with the results of bug 1 and exit code 0: the prose
  `Chapter 11. Was that its name?`, `## Chapter Summary` below `# Chapter 1`, and `## Noon` below an
  unnumbered `# The Keeper` or `# Prologue`. README.md warns only of the first.
- **A part doesn't include its chapters.** With `# Part Two ¶ ## Chapter 2`, the note
  `Part One..Part Two | all | Tom` marks nothing in chapter 2, and exits with 0.
- **If no heading is recognized, a note's chapter is ignored without a word.** With headings such as
  `**Chapter 1**`, `1 | all | Tom` marks every chapter. It's slow too: 6,000 notes on 550,000 words with no
  headings took 51 seconds.
- **A table of contents makes a second chapter of each name.** `Prologue..2` is then refused, and a
  dedication after the contents counts as part of the last chapter listed.
- **An `all` note silently misses some forms of a name.** `Siobhan` doesn't mark `the Siobhans`,
  `Siobhan’d’ve` or `Siobhan¹`. The other way round, `résumé` also marks `resume`.
- **These sentences are cut at the `/`:** `Robert I. / Smith`, `“Why?” / The doctor asked.`, and the four
  doubtful ones in README.md. So are `J. ¶ R. Hale` and `St. ¶ John`, at the blank line.
- **A joined retake drops a line of dialogue that has no words,** such as `“…”` or `“?!”`, and shows a
  scene break like any paragraph's end. The narrator can't see that a pause belongs there.

## 2027-01-06, at 6882017
The code is the same as above, so I looked elsewhere, and don't repeat those findings.

**Tried:** about 50 headings, mostly where a number meets its title; about 70 sentences with quoted names,
italics and abbreviations before numbers; punctuation inside words; other scene breaks; spreadsheet rows,
encodings and control characters in notes; and the command line. Chapters 1 to 999 are all found, in any
mix of digits, words and Roman numerals. On 1,500 random books with wide and combining letters and each
kind of line end, the text, marks, comments, line numbers and page width were all right. I found no panic.
The slowest run took 6 seconds, on a contrived paragraph of 140,000 words with 10,000 unquoted questions.

### Bugs, worst first
1. **A chapter's title can change its number.**
   - Input: `Chapter Nineteen ¶ Tom hid. ¶ Chapter Twenty: One Last Try ¶ Tom ran. ¶ Chapter Twenty-One ¶
     Tom sat.`, with `21 | all | Tom`, `20 | 0:05 | ran` or `21 | 0:05 | Tom`.
   - Right: the second note gives `Tom [[ran]].`, and the others just `[[Tom]] sat.` (rules 2 and 14).
   - Got: the first also marks `Tom ran.` in chapter 20, and exits with 0. The second is set aside with
     "The manuscript has no such chapter.", and the third with "These words fit 2 places."
   - `# Chapter Thirty. Two Brothers`, `CHAPTER FORTY — THREE DAYS LATER` and
     `Chapter One Hundred: Ten Years On` don't answer to their numbers either. The other way round,
     `20 | all | Tom` marks the text of `Chapter Twenty-One (1984)`.

2. **A heading is missed, or loses its number, for what follows its label.**
   - Input: `Chapter 1 ¶ Tom ran. ¶ HEADING ¶ Tom sat.`, with `1 | all | Tom`, where the heading is:
     - `Chapter 2 (1984)`, `Chapter 2, 1984` or `CHAPTER II, in which Tom sits`
     - `Epilogue (Ten Years Later)` or `Interlude II`
   - Right: just `[[Tom]] ran.` (rule 14). Each line begins with a label, and none is prose by README.md's
     rule. `Chapter 2 (Rain)` does give that answer.
   - Got: `[[Tom]] sat.` too, printed under `Chapter 1`, with exit code 0.
   - Adding `# ` doesn't give the number back. With `# Chapter 2 (1984)` or `# Chapter 2, in which Tom sits`,
     `2 | 0:05 | sat` is set aside with "The manuscript has no such chapter.", above a list that shows it.

3. **A quoted name is cut from its abbreviation if a comma or a period follows the name.**
   - Input: `He sailed on H.M.S. “Victory,” bound for Spain.`, with `1 | 0:01 | Spain`, or
     `He sailed on the U.S.S. “Maine”.`, with `1 | 0:01 | Maine`.
   - Right: the whole sentence (rule 3). NOTES.md says that a quoted phrase "doesn't end an abbreviation's
     sentence", and `H.M.S. “Victory” to Spain` is kept whole.
   - Got: `“Victory,” bound for [[Spain]].` and `“[[Maine]]”.` The same happens in
     `He met Tom Hale, a.k.a. “The Fox,” at noon.`

4. **A question in italics, or with no quotes, loses a tag that it keeps in quotes.**
   - Input: `_Why me?_ I asked myself.`, `*Why me?* I thought to myself.`, `Why me? Anna asked herself.` or
     `—Why? Anna asked with a frown.`, with `1 | 0:01 | Why`.
   - Right: the whole line (rules 3 and 9), as for `“Why me?” I asked myself.` and `_Why me?_ I asked.`
   - Got: the question alone, such as `_[[Why]] me?_`.

5. **Punctuation inside a word does matter, though README.md says that punctuation doesn't.**
   - Input: `He paid 1,000 pounds. She paid 1000 pounds.`, with `1 | 0:05 | 1000 pounds`.
   - Right: it's set aside, as it fits two places (rule 2).
   - Got: `She paid [[1000 pounds]].`, with exit code 0. Without that sentence, the sheet says "These words
     aren't in the manuscript." So it does for `5 pm` on `5 p.m.`, `US` on `U.S.`, and `Hawai'i` or `Hawaii`
     on `Hawaiʻi`.

6. **Some other sentences are cut in the middle.**
   - Input: each of these without its `/`, with a timed note on its last word, or on `Why` before a tag:
     - After a listed abbreviation: `She cited Art. / IV of the treaty.`, `We met in Rm. / B12 at noon.` or
       `He lives at No. / Ten Downing Street.`
     - Between quoted cries: `Cries of “Shame!” / “Resign!” filled the hall.`
     - After a title in italics: `We saw _Oklahoma!_ / Tuesday night.`
     - Before a tag: `“Why?” / John “Red” Hale asked.` or `"Why?" / 'Arry asked.`
   - Right: the whole sentence (rules 3 and 9), as with `Art. 4`, `“Oklahoma!”` and `’Arry`.
   - Got: just the half that has the faulty word.

### Gaps for the owner to decide
- **A book or a part whose title reads as a number swallows its chapters,** unless they begin with "Chapter".
  With `# I. Youth ¶ ## 1 ¶ Tom ran. ¶ ## 2 ¶ Tom sat.`, there's no chapter 2, and `1 | all | Tom` marks both.
  `## The Sea` is no chapter below `# 1984`. And `# I... Remember` answers to `1`.
- **An unrecognized heading among recognized ones joins the chapter before it,** whose `all` notes then mark
  its text, with exit code 0. I saw it with `Chapter 2A`, `Chapter 2.5` and `About the Author`.
- **An open range that's written another way means one chapter.** `1+`, `1-`, `1…` and `>1` in an `all` note
  each mark just chapter 1, and exit with 0.
- **An `all` note silently misses a divided word.** `Siobhan` doesn't mark `**S**iobhan`, or `Sio-` with
  `bhan` on the next line.
- **A note is read as the comment of the one before it** if U+2028, U+0085 or a vertical tab ends that
  line. It gets no retake, and the exit code is 0.
- **Some scene breaks don't end a sentence:** `◆`, `❦`, `— — —`, `\* \* \*`, and stars with tabs between them.
  `She turned and— ¶ ◆ ¶ —and woke up.` is one sentence, but two with `* * *`.
