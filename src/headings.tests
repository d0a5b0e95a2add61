// Whether a line is a heading or prose.
import server/scenarios
import ./book
import ./helpers {
  Marks, Token, expect_sheet, heading_of, lines_by_retake, spell, titles, titles_in,
}
import ./notes
import ./plan

// --- A line by itself ---

test "prose isn't a heading" {
  expect heading_of(
    each(
      "Chapter 2 was the worst.",
      "chapter 2.",
      "\"Chapter 2.\"",
      "Chapter and verse",
      "1. Boil it.",
      "Introduction to him was easy.",
      "#metoo",
      "#",
      "# # #",
      "",
    )
  ) is none
}

test "a label doesn't make a heading of a line that goes on without a title" {
  expect heading_of(
    each(
      "Chapter 2 (see page 40) gives these rules:",
      "Chapter 2 (1984) and Chapter 3 (1985)",
      "Chapter 2 (1984).",
      "Chapter 2 (see page",
      "Chapter Twenty-One (see page 40) gives these rules:",
      "Epilogue, Ten Years Later",
      "Epilogue, 1984",
      "Interlude II, 1984",
      "Interlude II was short",
      "Dedication I had, but no luck.",
    )
  ) is none
}

test "a heading loses its marks, but not a # of its own" {
  expect heading_of(each("# Learning C#", "## Learning C# ##", "# Learning C#\t#"))?.text
    == "Learning C#"
}

table LabelForm | text: Str                     | is_in_capitals: Bool {
  digits        | "Chapter 11"                  | false
  roman         | "Chapter I"                   | false
  hyphenated    | "Chapter Twenty-One"          | false
  lower_half    | "Chapter Twenty-one"          | false
  long          | "Chapter One Hundred and Two" | false
  part          | "Epilogue"                    | false
  counted       | "Interlude II"                | false
  capitals      | "CHAPTER Two"                 | true
  loud_part     | "PROLOGUE"                    | true
}

// What may follow a label on its line.
table Clause   | text: Str                    | has_prose_word: Bool | has_full_stop: Bool {
  title        | "The Lord of the Isles"      | false                | false
  little_words | "Once upon a Trip into Town" | false                | false
  hyphenated   | "A Well-known Man"           | false                | false
  stopped      | "The Storm."                 | false                | true
  number       | "One."                       | false                | true
  year         | "1984"                       | false                | false
  lower_case   | "in which Tom sits"          | true                 | false
  bracketed    | "Ten (or So) Years On"       | false                | false
  plain        | "The long road"              | true                 | false
  listing      | "One, two and three"         | true                 | false
  titled       | "In which Mr. Hale sings"    | true                 | false
  abbreviated  | "J. Hale at No. 5, St. Ives" | false                | false
  question     | "Who goes there?"            | true                 | false
  trailing     | "Tom waits... For Anna"      | true                 | false
  sentence     | "Tom goes to sea."           | true                 | true
  quoted       | "Tom called it “the end.”"   | true                 | true
  italic       | "Tom called it _the end_."   | true                 | true
}

// Expects a line to begin a chapter or not, and no note on the chapter before it to lose any text.
fn expect_read_as(line: Str, is_heading: Bool) {
  for gap in ["\n\n", "\n"] {
    whole = book.read("Chapter 5{gap}It rained.{gap}{line}{gap}It cleared.")
    expect (line, whole.chapters.size) == (line, if is_heading { 2 } else { 1 })
    expect is_heading
      or whole.chapters_named("5").map(found => found.span.end) == [whole.words.size]
  }
}

fn expect_heading_unless_prose(label: LabelForm, joint: Str, clauses: [Clause]) {
  // A comma never sets these off.
  if joint == ", " and label is :part | :counted | :loud_part { return }
  end = if joint == " (" { ")" } else { "" }
  line = "{label.text}{joint}{clauses.map(clause => clause.text).join(" ")}{end}"

  // A period doesn't end a sentence if a word in lower case follows.
  ends_sentence = any at in 0..clauses.size {
    clauses[at].has_full_stop and clauses.get(at + 1) is not some(:lower_case)
  }

  is_prose = not label.is_in_capitals
    and clauses.any(clause => clause.has_prose_word)
    and (joint == ", " or ends_sentence)
  expect_read_as(line, is_heading: not is_prose)
  expect_read_as("# {line}", is_heading: true)
}

const joints: List<Text> = [". ", ": ", " — ", ", ", " ("]

test "a line with a label is a heading, unless it reads like prose" (
  label: LabelForm,
  first: Clause,
  rest: List<Clause>,
) {
  for joint in joints { expect_heading_unless_prose(label, joint, [first] + rest) }
}

test "every label and clause are a heading, unless they read like prose" {
  for label in LabelForm.all {
    for clause in Clause.all {
      for joint in joints { expect_heading_unless_prose(label, joint, [clause]) }
    }
  }
}

test "front matter with a number or a bracketed title is a heading anywhere in the book" {
  expect_read_as(each("Preface (to the second edition)", "Preface two"), is_heading: true)
}

test "a comma after the whole of a label makes its line prose" {
  label = each(LabelForm.all.filter(label => not label.is_in_capitals))
  expect_read_as("{label.text}, which Tom wrote for", is_heading: false)
}

test "a line that ends in a period is prose, unless the period is a label's or a title's" {
  expect_read_as("Chapter 11. Tom left at {each("5 p.m.", "No. 5.", "Baker St.")}", false)
  expect_read_as(each("Chapter eleven.", "Dedication.", "Chapter 4. In which we meet Mr."), true)
}

// --- A line among its neighbors ---

test "a wrapped line that begins with Chapter is prose" {
  prose = each("It is all told in\nChapter 2.", "I read.\nChapter 2\nwas dull.")
  expect titles_in("Chapter 1\n\n{prose}") == ["Chapter 1"]
}

test "prose that begins with a label can be wrapped before another" {
  expect titles_in("Preface\n\nChapter 1, “Dreams,” leads to\nChapter 2.\n\nSo.") == ["Preface"]
}

// Prose that mentions a part of a book, which goes in place of the @.
table Mention | text: Str {
  plain       | "It is all told in @."
  possessive  | "He read Smith’s @. It was dull."
  plural      | "He liked the Smiths’ @."
  opening     | "It was late. See @. Tom did."
  cited       | "He turned to Book II, @. Tom slept."
  aside       | "Tom had lied (See @)."
  titled      | "She wrote to Tom about Anna’s @. Was it true?"
}

// The no-break space is there since README.md lets a label that's wrapped alone begin a chapter.
const mentioned: List<Text> = [
  "Chapter 2",
  "Chapter Eleven",
  "Introduction",
  "Epilogue",
  "Chapter 2\u{a0}(1984)",
  "Chapter 2, 1984",
  "Interlude II",
]

// Paragraphs whose first word could also be a heading.
const musings: List<Text> = [
  "Dedication. That was what Tom lacked.",
  "Dedication—that was what Tom and Anna lacked.",
  "Introduction: it was all that Anna wanted from Tom.",
]

fn wrapped_to(width: Int, paragraph: Str) -> Text {
  var rows = List<Text>()
  for word in paragraph.words() {
    if edit rows.last() is some(row) and row.char_count() + word.char_count() < width {
      row.add(" {word}")
    } else {
      rows.push(word)
    }
  }

  rows.join("\n")
}

test "a paragraph stays whole in its chapter, however it's wrapped" {
  paragraphs =
    Mention.all.flat_map(mention => mentioned.map(part => mention.text.replace("@", part)))
  for paragraph in paragraphs + musings {
    for width in 16..60 {
      prose = wrapped_to(width, paragraph)
      whole = book.read("Chapter 1\n\n{prose}\n\nChapter 2")
      expect (prose, titles(whole.chapters)) == (prose, ["Chapter 1", "Chapter 2"])
      expect whole.starts_sentence
        == book.read("Chapter 1\n\n{paragraph}\n\nChapter 2").starts_sentence
    }
  }
}

test "a heading may follow a title or a signature, and have a sentence for its title" {
  before = each("A Tale of Two Cities\n", "He left.\n\n", "Yours truly, Anna\n\n")
  heading = each(
    "CHAPTER I.",
    "CHAPTER 1. Tom goes to sea.",
    "# Chapter 1. Tom goes to sea.",
    "DEDICATION. To my mother.",
    "# Dedication. To my mother.",
  )

  expect titles_in("{before}{heading}\n\nIt rained.") == ["Front matter", heading.trim_prefix("# ")]
}

test "a heading may come straight after a chapter's unpunctuated last line" {
  heading = each("Chapter 2", "CHAPTER II.", "Chapter 2: The long way", "Epilogue: Years Later.")
  expect titles_in("Chapter 1\nYours truly, Anna\n{heading}\nIt rained.") == ["Chapter 1", heading]
}

test "a label that's alone after a break is a heading, whatever text follows it" (
  parts: List<(Token, Marks)>,
) {
  text = parts.map(((token, marks)) => spell(token, marks)).join(" ")
  for before in ["", "and so\n\n", "and so\n* * *\n", "Chapter 1\n"] {
    for label in ["Chapter 2", "CHAPTER TWENTY-ONE.", "Epilogue"] {
      expect titles_in("{before}{label}\n{text}").last() == label
    }
  }
}

test "a subheading in lower case doesn't make prose of the heading above it" {
  expect titles_in("Chapter 1: Day\n## at noon\nHot.") == ["Chapter 1: Day"]
}

test "prose that looks like a heading doesn't hide a note's other place" {
  prose =
    each("He read Smith’s\nIntroduction. It was dull.", "Dedication. That was what he lacked.")
  whole = book.read("Chapter 1\n\nThe door shut.\n\n{prose}\n\nThe door opened.")
  decided = plan.make(whole, notes.read("1 | 9:00 | door"))
  expect decided.set_aside.map(item => item.reason) is [:several_places(_, [_, _])]
}

test "a chapter that opens in lower case takes its notes" {
  whole = book.read("Chapter 1\n\nIt rained.\n\nChapter 2\n…and then it was dry.")
  expect lines_by_retake(plan.make(whole, notes.read("2 | 0:01 | dry\n1 | 0:01 | then"))) == [[1]]
}

// --- Whole sheets ---

test "a paragraph that begins with a label doesn't hide a note's second place" with scenarios {
  expect_sheet(
    """
      Chapter 1

      The firm was broke.

      Chapter 11. That was what the lawyers called it.

      By noon the firm was gone.

      """,
    "1 | 0:20 | the firm was | click\n1 | 0:15 | lawyers | slurred\n",
    """
      2 notes: 1 in 1 retake, 1 set aside.


      Chapter 1
      =========

      Retake 1 (manuscript line 5)

          That was what the [[lawyers]] called it.

        * [note 2] 0:15 "lawyers": slurred


      SET ASIDE: for a person to resolve
      ==================================

        * [note 1] 1 | 0:20 | the firm was | click
          These words fit 2 places. Quote more, to choose one:
          - Chapter 1, line 3: Chapter 1 / [[The firm was]] broke. / Chapter 11.
            That
          - Chapter 1, line 7: called it. / By noon [[the firm was]] gone.

      """,
    exit_code: 1,
  )
}

test "an introduction keeps its text after it mentions a chapter" with scenarios {
  expect_sheet(
    """
      Introduction

      This book is about sleep.

      Chapter 1, “Dreams,” follows the work of
      Sigmund Freud. It is short.

      Chapter 1: Dreams

      We all dream.

      """,
    "1 | 0:02 | all dream | click\nIntroduction | 0:09 | Freud | rhymes with void\n",
    """
      2 notes: 2 in 2 retakes, 0 set aside.


      Introduction
      ============

      Retake 1 (manuscript line 5)

          Chapter 1, “Dreams,” follows the work of Sigmund [[Freud]].

        * [note 2] 0:09 "Freud": rhymes with void


      Chapter 1: Dreams
      =================

      Retake 2 (manuscript line 10)

          We [[all dream]].

        * [note 1] 0:02 "all dream": click

      """,
  )
}

test "a heading with a mark, in capitals or with no full stop begins a chapter" with scenarios {
  expect_sheet(
    """
      Chapter 1: The long road
      It rained.

      CHAPTER II. Tom goes to sea.

      It rained.

      # Chapter 3. Tom comes home.

      It rained.

      Chapter 4. In which Mr. Hale sings

      It rained.

      """,
    """
      1 | 0:01 | rained | click
      2 | 0:02 | rained | click
      3 | 0:03 | rained | click
      4 | 0:04 | rained | click

      """,
    """
      4 notes: 4 in 4 retakes, 0 set aside.


      Chapter 1: The long road
      ========================

      Retake 1 (manuscript line 2)

          It [[rained]].

        * [note 1] 0:01 "rained": click


      CHAPTER II. Tom goes to sea.
      ============================

      Retake 2 (manuscript line 6)

          It [[rained]].

        * [note 2] 0:02 "rained": click


      Chapter 3. Tom comes home.
      ==========================

      Retake 3 (manuscript line 10)

          It [[rained]].

        * [note 3] 0:03 "rained": click


      Chapter 4. In which Mr. Hale sings
      ==================================

      Retake 4 (manuscript line 14)

          It [[rained]].

        * [note 4] 0:04 "rained": click

      """,
  )
}

test "a heading that reads like prose needs its mark" with scenarios {
  expect_sheet(
    "Chapter 1\n\nIt rained.\n\nChapter 2. Tom goes to sea.\n\nThe ship was small.\n",
    "1 | 0:02 | rained | click\n2 | 0:05 | small | plosive\n",
    """
      2 notes: 1 in 1 retake, 1 set aside.


      Chapter 1
      =========

      Retake 1 (manuscript line 3)

          It [[rained]].

        * [note 1] 0:02 "rained": click


      SET ASIDE: for a person to resolve
      ==================================

        * [note 2] 2 | 0:05 | small | plosive
          The manuscript has no such chapter. Its chapters are listed below.

      The manuscript's chapters:
          Chapter 1

      """,
    exit_code: 1,
  )
}

test "prose with a comma or brackets after a label stays in its chapter" with scenarios {
  expect_sheet(
    """
      Chapter 1

      Tom ran.

      Chapter 2 (see page 40) gives these rules:

      Tom sat.

      Chapter 2, in which it rains

      Tom hid.

      Dedication I had, but no luck.

      Tom woke.

      # Chapter 2 (1984)

      Tom swam.

      """,
    "1 | all | Tom\n2 | 0:05 | Tom\n",
    """
      2 notes: 2 in 5 retakes, 0 set aside.

      Throughout:

        * [note 1] 1 | all | Tom
          4 places, in retakes 1, 2, 3, 4.


      Chapter 1
      =========

      Retake 1 (manuscript line 3)

          [[Tom]] ran.

        * [see note 1] "Tom"

      Retake 2 (manuscript line 7)

          [[Tom]] sat.

        * [see note 1] "Tom"

      Retake 3 (manuscript line 11)

          [[Tom]] hid.

        * [see note 1] "Tom"

      Retake 4 (manuscript line 15)

          [[Tom]] woke.

        * [see note 1] "Tom"


      Chapter 2 (1984)
      ================

      Retake 5 (manuscript line 19)

          [[Tom]] swam.

        * [note 2] 0:05 "Tom"

      """,
  )
}

test "a label in the middle of a sentence is prose, and one alone is a heading" with scenarios {
  expect_sheet(
    """
      Chapter 1

      It is all told in
      Chapter 2.

      He read Smith’s
      Introduction.

      Dedication: it was all that he lacked

      Tom sat.

      Chapter 2
      …and then Tom ran.

      """,
    "1 | 0:02 | told\n1 | 0:05 | read\n1 | 0:09 | Tom\n2 | 0:02 | Tom\n",
    """
      4 notes: 4 in 4 retakes, 0 set aside.


      Chapter 1
      =========

      Retake 1 (manuscript line 3)

          It is all [[told]] in Chapter 2.

        * [note 1] 0:02 "told"

      Retake 2 (manuscript line 6)

          He [[read]] Smith’s Introduction.

        * [note 2] 0:05 "read"

      Retake 3 (manuscript line 11)

          [[Tom]] sat.

        * [note 3] 0:09 "Tom"


      Chapter 2
      =========

      Retake 4 (manuscript line 14)

          …and then [[Tom]] ran.

        * [note 4] 0:02 "Tom"

      """,
  )
}
