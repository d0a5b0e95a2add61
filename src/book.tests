import ./helpers { Marks, Token, spell }

fn titles(chapters: [Chapter]) -> List<Text> { chapters.map(chapter => Text(chapter.title())) }
fn titles_in(manuscript: Str) -> List<Text> { titles(read(manuscript).chapters) }

fn first_words(book: Book) -> List<Text> {
  var found = List<Text>()
  for at, word in book.words {
    if book.starts_sentence[at] { found.push("{word.line}:{word.text}") }
  }

  found
}

test "headings divide the book, with or without blank lines" {
  lines: List<Text> = ["My Book", "Prologue", "It began.", "Chapter 1: The end", "Chapter 2", "So."]
  expect titles_in(lines.join(each("\n", "\n\n", "\r\n")))
    == ["Front matter", "Prologue", "Chapter 1: The end", "Chapter 2"]
}

test "a wrapped line that begins with Chapter is prose" {
  prose = each("It is all told in\nChapter 2.", "I read.\nChapter 2\nwas dull.")
  expect titles_in("Chapter 1\n\n{prose}") == ["Chapter 1"]
}

test "a subheading stays in its numbered chapter" {
  expect titles_in("# Book\n## 1. Day\n### Noon\n### 2\nHot.\n## Night\n# 2\n## Chapter 3")
    == ["Book", "1. Day", "Night", "2", "Chapter 3"]
}

test "a subheading in lower case doesn't make prose of the heading above it" {
  expect titles_in("Chapter 1: Day\n## at noon\nHot.") == ["Chapter 1: Day"]
}

test "a sentence runs over a line's end, but not over a heading or a scene break" {
  book = read("# 1\nit rained\nAll day. We sat,\n* * *\nand Dr.\n# 2\n\n\nso on")
  expect first_words(book) == ["1:1", "2:it", "3:We", "5:and", "6:2", "9:so"]
}

test "a name finds every chapter that has it" {
  book = read("By Ann\n\nChapter 1: Up\n\nChapter 2\n\nChapter One: Down")
  expect titles(book.chapters_named("1")) == ["Chapter 1: Up", "Chapter One: Down"]
  expect titles(book.chapters_named("down")) == ["Chapter One: Down"]
  expect titles(book.chapters_named(each("0", "front matter"))) == ["Front matter"]
  expect book.chapters_named("3").is_empty()
}

test "a manuscript with no headings answers to any chapter" {
  expect read("It rained.").chapters_named("7").size == 1
}

table Sample  | text: Str {
  heading     | "Chapter 1"
  marked      | "# 2"
  deeper      | "## Noon"
  blank       | ""
  scene_break | "***"
  sentence    | "It rained."
  fragment    | "and so,"
}

test "each word is in one chapter, which begins a sentence" (lines: List<Sample>) {
  manuscript = lines.map(line => line.text).join("\n")
  book = read(manuscript)
  expect book.words.map(word => word.key) == words.keys(manuscript)
  var end = 0
  for chapter in book.chapters {
    expect chapter.span.start == end and book.starts_sentence[end]
    expect book.chapter_at(end) == chapter and book.chapter_at(chapter.span.end - 1) == chapter
    end = chapter.span.end
  }

  expect end == book.words.size
}

// A line that may follow a numbered chapter's heading.
table Below   | text: Str      | ends_chapter: Bool {
  sentence    | "It rained."   | false
  blank       | ""             | false
  scene_break | "***"          | false
  deeper      | "## Noon"      | false
  lower_case  | "## at noon"   | false
  numbered    | "### 2"        | false
  part        | "## Epilogue"  | false
  chapter     | "## Chapter 9" | true
  marked      | "# The Keeper" | true
  plain       | "\nEpilogue\n" | true
}

test "a numbered chapter holds the same subheadings, with its # or without" (below: List<Below>) {
  text = below.map(line => line.text).join("\n")
  held = below[..below.find_where(line => line.ends_chapter) else below.size]
  for heading in ["Chapter 1", "CHAPTER II.", "Chapter Three: The long road"] {
    plain = read("{heading}\n{text}").chapters.map(chapter => chapter.span)
    expect plain == read("# {heading}\n{text}").chapters.map(chapter => chapter.span)
    expect plain[0].end == words.keys(heading).size + held.sum(line => words.keys(line.text).size)
  }
}

// Prose that mentions a part of a book, which goes in place of the @.
table Mention | text: Str {
  plain       | "It is all told in @."
  possessive  | "He read Smith’s @. It was dull."
  plural      | "He liked the Smiths’ @."
  opening     | "It was late. See @. Tom did."
  cited       | "He turned to Book II, @. Tom slept."
  aside       | "Tom had lied (See @)."
  titled      | "She wrote to Tom about Anna’s @. Was it true?"
}

// The no-break space is there since README.md lets a label that's wrapped alone begin a chapter.
const mentioned: List<Text> = [
  "Chapter 2",
  "Chapter Eleven",
  "Introduction",
  "Epilogue",
  "Chapter 2\u{a0}(1984)",
  "Chapter 2, 1984",
  "Interlude II",
]

// Paragraphs whose first word could also be a heading.
const musings: List<Text> = [
  "Dedication. That was what Tom lacked.",
  "Dedication—that was what Tom and Anna lacked.",
  "Introduction: it was all that Anna wanted from Tom.",
]

fn wrapped_to(width: Int, paragraph: Str) -> Text {
  var rows = List<Text>()
  for word in paragraph.words() {
    if edit rows.last() is some(row) and row.char_count() + word.char_count() < width {
      row.add(" {word}")
    } else {
      rows.push(word)
    }
  }

  rows.join("\n")
}

test "a paragraph stays whole in its chapter, however it's wrapped" {
  paragraphs =
    Mention.all.flat_map(mention => mentioned.map(part => mention.text.replace("@", part)))
  for paragraph in paragraphs + musings {
    for width in 16..60 {
      prose = wrapped_to(width, paragraph)
      book = read("Chapter 1\n\n{prose}\n\nChapter 2")
      expect (prose, titles(book.chapters)) == (prose, ["Chapter 1", "Chapter 2"])
      expect book.starts_sentence == read("Chapter 1\n\n{paragraph}\n\nChapter 2").starts_sentence
    }
  }
}

test "a heading is still one after a title or a signature, or with a sentence for its title" {
  before = each("A Tale of Two Cities\n", "He left.\n\n", "Yours truly, Anna\n\n")
  heading = each(
    "CHAPTER I.",
    "CHAPTER 1. Tom goes to sea.",
    "# Chapter 1. Tom goes to sea.",
    "DEDICATION. To my mother.",
    "# Dedication. To my mother.",
  )

  expect titles_in("{before}{heading}\n\nIt rained.") == ["Front matter", heading.trim_prefix("# ")]
}

test "a heading is still one straight after a chapter's unpunctuated last line" {
  heading = each("Chapter 2", "CHAPTER II.", "Chapter 2: The long way", "Epilogue: Years Later.")
  expect titles_in("Chapter 1\nYours truly, Anna\n{heading}\nIt rained.") == ["Chapter 1", heading]
}

test "a label that's alone after a break is a heading, whatever text follows it" (
  parts: List<(Token, Marks)>,
) {
  text = parts.map(((token, marks)) => spell(token, marks)).join(" ")
  for before in ["", "and so\n\n", "and so\n* * *\n", "Chapter 1\n"] {
    for label in ["Chapter 2", "CHAPTER TWENTY-ONE.", "Epilogue"] {
      expect titles_in("{before}{label}\n{text}").last() == label
    }
  }
}

table Label  | text: Str                     | is_in_capitals: Bool {
  digits     | "Chapter 11"                  | false
  roman      | "Chapter I"                   | false
  hyphenated | "Chapter Twenty-One"          | false
  lower_half | "Chapter Twenty-one"          | false
  long       | "Chapter One Hundred and Two" | false
  part       | "Epilogue"                    | false
  counted    | "Interlude II"                | false
  capitals   | "CHAPTER Two"                 | true
  loud_part  | "PROLOGUE"                    | true
}

// What may follow a label on its line.
table Clause   | text: Str                    | has_prose_word: Bool | has_full_stop: Bool {
  title        | "The Lord of the Isles"      | false                | false
  little_words | "Once upon a Trip into Town" | false                | false
  hyphenated   | "A Well-known Man"           | false                | false
  stopped      | "The Storm."                 | false                | true
  number       | "One."                       | false                | true
  year         | "1984"                       | false                | false
  lower_case   | "in which Tom sits"          | true                 | false
  bracketed    | "Ten (or So) Years On"       | false                | false
  plain        | "The long road"              | true                 | false
  listing      | "One, two and three"         | true                 | false
  titled       | "In which Mr. Hale sings"    | true                 | false
  abbreviated  | "J. Hale at No. 5, St. Ives" | false                | false
  question     | "Who goes there?"            | true                 | false
  trailing     | "Tom waits... For Anna"      | true                 | false
  sentence     | "Tom goes to sea."           | true                 | true
  quoted       | "Tom called it “the end.”"   | true                 | true
  italic       | "Tom called it _the end_."   | true                 | true
}

// Expects a line to begin a chapter or not, and no note on the chapter before it to lose any text.
fn expect_read_as(line: Str, is_heading: Bool) {
  for gap in ["\n\n", "\n"] {
    book = read("Chapter 5{gap}It rained.{gap}{line}{gap}It cleared.")
    expect (line, book.chapters.size) == (line, if is_heading { 2 } else { 1 })
    expect is_heading or book.chapters_named("5").map(found => found.span.end) == [book.words.size]
  }
}

fn expect_heading_unless_prose(label: Label, joint: Str, clauses: [Clause]) {
  // A comma never sets these off.
  if joint == ", " and label is :part | :counted | :loud_part { return }
  end = if joint == " (" { ")" } else { "" }
  line = "{label.text}{joint}{clauses.map(clause => clause.text).join(" ")}{end}"

  // A period doesn't end a sentence if a word in lower case follows.
  ends_sentence = any at in 0..clauses.size {
    clauses[at].has_full_stop and clauses.get(at + 1) is not some(:lower_case)
  }

  is_prose = not label.is_in_capitals
    and clauses.any(clause => clause.has_prose_word)
    and (joint == ", " or ends_sentence)
  expect_read_as(line, is_heading: not is_prose)
  expect_read_as("# {line}", is_heading: true)
}

const joints: List<Text> = [". ", ": ", " — ", ", ", " ("]

test "a line with a label is a heading, unless it reads like prose" (
  label: Label,
  first: Clause,
  rest: List<Clause>,
) {
  for joint in joints { expect_heading_unless_prose(label, joint, [first] + rest) }
}

test "every label and clause are a heading, unless they read like prose" {
  for label in Label.all {
    for clause in Clause.all {
      for joint in joints { expect_heading_unless_prose(label, joint, [clause]) }
    }
  }
}

test "front matter with a number or a bracketed title is a heading anywhere in the book" {
  expect_read_as(each("Preface (to the second edition)", "Preface two"), is_heading: true)
}

test "a comma after the whole of a label makes it prose" {
  label = each(Label.all.filter(label => not label.is_in_capitals))
  expect_read_as("{label.text}, which Tom wrote for", is_heading: false)
}

test "a period at the end of a line makes it prose, unless it's a label's or a title's" {
  expect_read_as("Chapter 11. Tom left at {each("5 p.m.", "No. 5.", "Baker St.")}", false)
  expect_read_as(each("Chapter eleven.", "Dedication.", "Chapter 4. In which we meet Mr."), true)
}

test "prose that begins with a label can be wrapped before another" {
  expect titles_in("Preface\n\nChapter 1, “Dreams,” leads to\nChapter 2.\n\nSo.") == ["Preface"]
}
