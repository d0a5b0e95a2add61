// How a manuscript is divided into chapters, and which chapter a subheading is in.
import server/scenarios
import ./helpers { expect_sheet, titles, titles_in }

test "headings divide the book, with or without blank lines" {
  lines: List<Text> = ["My Book", "Prologue", "It began.", "Chapter 1: The end", "Chapter 2", "So."]
  expect titles_in(lines.join(each("\n", "\n\n", "\r\n")))
    == ["Front matter", "Prologue", "Chapter 1: The end", "Chapter 2"]
}

test "a name finds every chapter that has it" {
  book = read("By Ann\n\nChapter 1: Up\n\nChapter 2\n\nChapter One: Down")
  expect titles(book.chapters_named("1")) == ["Chapter 1: Up", "Chapter One: Down"]
  expect titles(book.chapters_named("down")) == ["Chapter One: Down"]
  expect titles(book.chapters_named(each("0", "front matter"))) == ["Front matter"]
  expect book.chapters_named("3").is_empty()
}

test "a manuscript with no headings answers to any chapter" {
  expect read("It rained.").chapters_named("7").size == 1
}

table Sample  | text: Str {
  heading     | "Chapter 1"
  marked      | "# 2"
  deeper      | "## Noon"
  blank       | ""
  scene_break | "***"
  sentence    | "It rained."
  fragment    | "and so,"
}

test "each word is in one chapter, which begins a sentence" (lines: List<Sample>) {
  manuscript = lines.map(line => line.text).join("\n")
  book = read(manuscript)
  expect book.words.map(word => word.key) == words.keys(manuscript)
  var end = 0
  for chapter in book.chapters {
    expect chapter.span.start == end and book.starts_sentence[end]
    expect book.chapter_at(end) == chapter and book.chapter_at(chapter.span.end - 1) == chapter
    end = chapter.span.end
  }

  expect end == book.words.size
}

// --- Subheadings ---

test "a subheading stays in its numbered chapter" {
  expect titles_in("# Book\n## 1. Day\n### Noon\n### 2\nHot.\n## Night\n# 2\n## Chapter 3")
    == ["Book", "1. Day", "Night", "2", "Chapter 3"]
}

// A line that may follow a numbered chapter's heading.
table Below   | text: Str      | ends_chapter: Bool {
  sentence    | "It rained."   | false
  blank       | ""             | false
  scene_break | "***"          | false
  deeper      | "## Noon"      | false
  lower_case  | "## at noon"   | false
  numbered    | "### 2"        | false
  part        | "## Epilogue"  | false
  chapter     | "## Chapter 9" | true
  marked      | "# The Keeper" | true
  plain       | "\nEpilogue\n" | true
}

test "a numbered chapter holds the same subheadings, with its # or without" (below: List<Below>) {
  text = below.map(line => line.text).join("\n")
  held = below[..below.find_where(line => line.ends_chapter) else below.size]
  for heading in ["Chapter 1", "CHAPTER II.", "Chapter Three: The long road"] {
    plain = read("{heading}\n{text}").chapters.map(chapter => chapter.span)
    expect plain == read("# {heading}\n{text}").chapters.map(chapter => chapter.span)
    expect plain[0].end == words.keys(heading).size + held.sum(line => words.keys(line.text).size)
  }
}

// --- Whole sheets ---

test "a subheading doesn't hide a note's second place" with scenarios {
  expect_sheet(
    "Chapter 1\n\nTom ran.\n\n## Noon\n\nTom sat.\n",
    "1 | 9:00 | Tom\n1 | 9:05 | sat\n",
    """
      2 notes: 1 in 1 retake, 1 set aside.


      Chapter 1
      =========

      Retake 1 (manuscript line 7)

          Tom [[sat]].

        * [note 2] 9:05 "sat"


      SET ASIDE: for a person to resolve
      ==================================

        * [note 1] 1 | 9:00 | Tom
          These words fit 2 places. Quote more, to choose one:
          - Chapter 1, line 3: Chapter 1 / [[Tom]] ran. / Noon / Tom sat.
          - Chapter 1, line 7: 1 / Tom ran. / Noon / [[Tom]] sat.

      """,
    exit_code: 1,
  )
}

test "a range has the text below its plain chapters' subheadings" with scenarios {
  expect_sheet(
    """
      Chapter 1

      ## The Road

      Tom ran.

      Chapter 2

      ## The Sea

      Tom sat.

      # The Keeper

      Tom hid.

      """,
    "1..2 | all | Tom\nThe Keeper | 0:03 | hid\n",
    """
      2 notes: 2 in 3 retakes, 0 set aside.

      Throughout:

        * [note 1] 1..2 | all | Tom
          2 places, in retakes 1, 2.


      Chapter 1
      =========

      Retake 1 (manuscript line 5)

          [[Tom]] ran.

        * [see note 1] "Tom"


      Chapter 2
      =========

      Retake 2 (manuscript line 11)

          [[Tom]] sat.

        * [see note 1] "Tom"


      The Keeper
      ==========

      Retake 3 (manuscript line 15)

          Tom [[hid]].

        * [note 2] 0:03 "hid"

      """,
  )
}
