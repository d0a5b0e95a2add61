// Which names a chapter's heading answers to.
import server/scenarios
import ./book
import ./helpers { expect_sheet, heading_of, lines_by_retake }
import ./notes
import ./plan

fn answers_to(line: Str, chapter: Str) -> Bool {
  heading_of(line) is some(heading) and heading.answers_to(names_of(chapter))
}

test "a chapter answers to its number, however either is written" {
  expect answers_to(
    each(
      "Chapter 21",
      "  CHAPTER XXI.",
      "Chapter Twenty-One: Rain",
      "Chapter 21 Rain",
      "# 21",
      "## 21. Rain ##",
      "# Chapter 21 - the rain",
      "Chapter Twenty-One—Two Roads",
    ),
    each("21", "021", "Ch. 21", "chapter twenty one", "xxi"),
  )
}

test "a chapter answers to its title and its whole heading" {
  expect answers_to("Chapter 2: The Storm", each("the storm", "Chapter 2 - The Storm"))
  expect answers_to("PROLOGUE: Before", each("Prologue", "before"))
  expect answers_to("# One Fine Day", "one fine day")
}

test "a chapter doesn't answer to another's name" {
  expect not answers_to("Chapter Twenty-One", each("20", "1", "2", ""))
  expect not answers_to(each("# One Fine Day", "# I Am Born", "Chapter 10"), "1")
}

// A number as a heading may spell it. Most of these could go on with another word.
table Spelled | text: Str                | number: Int {
  digits      | "20"                     | 20
  roman       | "XX"                     | 20
  unit        | "One"                    | 1
  ten         | "Twenty"                 | 20
  spaced      | "Twenty One"             | 21
  hyphenated  | "Twenty-One"             | 21
  unbreakable | "Twenty\u{2011}One"      | 21
  dashed      | "Twenty–One"             | 21
  italic      | "_Twenty_ _One_"         | 21
  hundred     | "One Hundred"            | 100
  long        | "One Hundred and Twenty" | 120
}

// Each sets off a title, which goes in place of the @.
const title_settings: List<Text> = [
  ": @", ":@", ". @", ", @", " (@)", " [@]", "—@", " — @", " - @", "- @", " -@", " – @", " –@",
  "--@", "; @", " “@”",
]

test "a chapter answers to just its own number, whatever title is set off from it" {
  spelled = each(Spelled.all)
  for setting in title_settings {
    for title in ["Rain", "One", "One Last Try", "Hundred Days", "Ten Years On", "And Two More"] {
      line = "Chapter {spelled.text}{setting.replace("@", title)}"
      for written in [line, "# {line}", line.upper_ascii()] {
        numbers =
          heading_of(written).map(heading => heading.names.filter(name => name is :number(_)))
        expect (written, numbers) == (written, some([Name.number(spelled.number)]))
        expect answers_to(written, title) and answers_to(written, line)
      }
    }
  }
}

test "a title in digits doesn't take the end of a number" {
  line = "Chapter Twenty-One{each(title_settings).replace("@", "1984")}"
  expect answers_to(line, "21") and not answers_to(line, "20")
}

test "a number with no Chapter before it ends where its title begins" {
  line = "# Twenty{each(": ", ". ", "—", " - ")}One"
  expect answers_to(line, "20") and not answers_to(line, each("21", "Twenty-One"))
}

test "a whole heading isn't taken for the number that has the same words" {
  expect not answers_to("Chapter Twenty: One", "Chapter Twenty-One")
  expect not answers_to(each("Chapter Twenty-One", "Chapter 21"), "Chapter Twenty: One")
}

test "a heading answers to its label and its title, however the title is set off" {
  var labels: List<Text> = ["Chapter 2", "CHAPTER II", "Chapter Two"]
  for part in part_names {
    labels.append(["", " II", " 2", " Twenty-Two"].map(number => "{part.upper_ascii()}{number}"))
  }

  mark = each("", "# ")
  title = each("1984", "Ten Years Later", "in the Rain", "“Rain”")
  for label in labels {
    is_chapter = label.lower_ascii().starts_with("chapter")
    for setting in ["", ": @", ". @", " — @", ", @", " (@)", "(@)", " ( @ )", " _(@)_"] {
      if setting == ", @" and not is_chapter { continue }
      line = "{mark}{label}{setting.replace("@", title)}"
      expect (line, answers_to(line, label)) == (line, true)
      expect (line, answers_to(line, title)) == (line, setting != "")
      expect (line, answers_to(line, "2")) == (line, is_chapter)
    }
  }
}

test "a numbered part doesn't answer to another's name" {
  expect not answers_to("Interlude II", each("Interlude", "Interlude I", "II"))
}

table TitleWord | text: Str {
  plain         | "Storm"
  digits        | "1984"
  spelled       | "Seven"
  hundred       | "Hundred"
  roman         | "Liv"
  short_label   | "Ch."
  part          | "Epilogue"
}

test "a chapter answers to its title, whatever the words are" (
  first: TitleWord,
  rest: List<TitleWord>,
) {
  title = ([first] + rest).map(word => word.text).join(" ")
  for lead in ["Chapter 2: ", "Prologue. ", "# ", "# 2. "] {
    whole = book.read("Chapter 7\n\nSo.\n\n{lead}{title}\n\nIt rained.")
    expect whole.chapters_named(title).has(whole.chapters[1])
  }
}

test "a note may name a chapter by a title that's a number" {
  whole =
    book.read("Chapter 2: Seven\n\nIt was dry.\n\nChapter 3: 1984\n\nSo.\n\nChapter 7\n\nDry.")
  decided = plan.make(whole, notes.read("Seven | 0:01 | dry\n1984 | 0:01 | so"))
  expect decided.set_aside.map(item => item.reason) is [:several_places(_, [_, _])]
  expect lines_by_retake(decided) == [[2]]
}

// --- Whole sheets ---

test "a title that begins with a number doesn't move a chapter's notes" with scenarios {
  expect_sheet(
    """
      Chapter Twenty: One Last Try

      Tom ran.

      Chapter Twenty One

      Tom sat.

      # Chapter Thirty. Two Brothers

      Tom hid.

      CHAPTER FORTY - THREE DAYS LATER

      Tom woke.

      """,
    """
      21 | all | Tom
      20 | 0:05 | ran
      One Last Try | 0:04 | Tom
      30 | 0:06 | hid
      40 | 0:07 | woke

      """,
    """
      5 notes: 5 in 4 retakes, 0 set aside.

      Throughout:

        * [note 1] 21 | all | Tom
          1 place, in retake 2.


      Chapter Twenty: One Last Try
      ============================

      Retake 1 (manuscript line 3)

          [[Tom]] [[ran]].

        * [note 3] 0:04 "Tom"
        * [note 2] 0:05 "ran"


      Chapter Twenty One
      ==================

      Retake 2 (manuscript line 7)

          [[Tom]] sat.

        * [see note 1] "Tom"


      Chapter Thirty. Two Brothers
      ============================

      Retake 3 (manuscript line 11)

          Tom [[hid]].

        * [note 4] 0:06 "hid"


      CHAPTER FORTY - THREE DAYS LATER
      ================================

      Retake 4 (manuscript line 15)

          Tom [[woke]].

        * [note 5] 0:07 "woke"

      """,
  )
}

test "a heading may have a comma, brackets or a numbered label" with scenarios {
  expect_sheet(
    """
      Chapter 1

      Tom ran.

      Chapter 2 (1984)

      Tom sat.

      Interlude II

      Tom hid.

      Chapter 3, 1985

      Tom woke.

      CHAPTER IV, in which it rains

      Tom swam.

      # Chapter 5, in which it snows

      Tom slid.

      Epilogue (Ten Years Later)

      Tom slept.

      """,
    """
      1 | 0:01 | Tom
      2 | 0:02 | Tom
      Interlude II | 0:03 | Tom
      3 | 0:04 | Tom
      4 | 0:05 | Tom
      5 | 0:06 | Tom
      Epilogue | 0:07 | Tom

      """,
    """
      7 notes: 7 in 7 retakes, 0 set aside.


      Chapter 1
      =========

      Retake 1 (manuscript line 3)

          [[Tom]] ran.

        * [note 1] 0:01 "Tom"


      Chapter 2 (1984)
      ================

      Retake 2 (manuscript line 7)

          [[Tom]] sat.

        * [note 2] 0:02 "Tom"


      Interlude II
      ============

      Retake 3 (manuscript line 11)

          [[Tom]] hid.

        * [note 3] 0:03 "Tom"


      Chapter 3, 1985
      ===============

      Retake 4 (manuscript line 15)

          [[Tom]] woke.

        * [note 4] 0:04 "Tom"


      CHAPTER IV, in which it rains
      =============================

      Retake 5 (manuscript line 19)

          [[Tom]] swam.

        * [note 5] 0:05 "Tom"


      Chapter 5, in which it snows
      ============================

      Retake 6 (manuscript line 23)

          [[Tom]] slid.

        * [note 6] 0:06 "Tom"


      Epilogue (Ten Years Later)
      ==========================

      Retake 7 (manuscript line 27)

          [[Tom]] slept.

        * [note 7] 0:07 "Tom"

      """,
  )
}

test "a note may name a chapter by its number, its title or its whole heading" with scenarios {
  expect_sheet(
    """
      # 2 (1984)

      Tom hid.

      Chapter 3, Once upon a Time

      Tom woke.

      Chapter Twenty: One

      Tom ran.

      Chapter Twenty-One

      Tom sat.

      # Learning C# ##

      Tom read.

      """,
    """
      Ch. II | 0:01 | Tom
      Once upon a Time | 0:02 | Tom
      Chapter Twenty: One | 0:03 | Tom
      Chapter Twenty-One | 0:04 | Tom
      Learning C# | 0:05 | Tom

      """,
    """
      5 notes: 5 in 5 retakes, 0 set aside.


      2 (1984)
      ========

      Retake 1 (manuscript line 3)

          [[Tom]] hid.

        * [note 1] 0:01 "Tom"


      Chapter 3, Once upon a Time
      ===========================

      Retake 2 (manuscript line 7)

          [[Tom]] woke.

        * [note 2] 0:02 "Tom"


      Chapter Twenty: One
      ===================

      Retake 3 (manuscript line 11)

          [[Tom]] ran.

        * [note 3] 0:03 "Tom"


      Chapter Twenty-One
      ==================

      Retake 4 (manuscript line 15)

          [[Tom]] sat.

        * [note 4] 0:04 "Tom"


      Learning C#
      ===========

      Retake 5 (manuscript line 19)

          [[Tom]] read.

        * [note 5] 0:05 "Tom"

      """,
  )
}
