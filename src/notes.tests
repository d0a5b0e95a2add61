// How a line of notes is read, or why it can't be.
import server/scenarios
import ./helpers { expect_sheet }

fn parse(text: Str) -> Mistake { Note { line: 1, text }.mistake() }

test "every line is a note, but for blank ones and remarks" {
  expect read("// Proofed by Ann\na\n \t\n# 3 | b\r\na")
    == [Note { line: 2, text: "a" }, Note { line: 4, text: "# 3 | b" }, Note { line: 5, text: "a" }]
}

test "fields are divided by bars or by tabs" {
  expect parse(
    each(
      "3|4:07|Dr. Reyes|say RAY-es",
      " 3\t| 4:07 | Dr. Reyes | say RAY-es ",
      "3\t4:07\tDr. Reyes\tsay RAY-es\t",
    )
  )
    == Mistake {
      kind: :timed,
      chapter: "3",
      time: "4:07",
      words: "Dr. Reyes",
      quote: Quote { keys: ["dr", "reyes"], faulty: Span { start: 0, end: 2 } },
      comment: "say RAY-es",
    }
}

test "a comment may be left out, or have bars in it" {
  expect parse(each("3 | 4:07 | a", "3 | 4:07 | a |")).comment == ""
  expect parse("3 | 4:07 | a | b | c").comment == "b | c"
}

test "marks pick the faulty words out of a longer quote" {
  expect parse("3 | 4:07 | she [[walked on]], alone").quote
    == Quote { keys: ["she", "walked", "on", "alone"], faulty: Span { start: 1, end: 3 } }
}

test "a time is kept as it was written" {
  time = each("0:00", "75:59", "1:04:07", "00:04:07.250")
  expect parse("3 | {time} | a").time == time
}

test "all or except takes the place of a time, in any case" {
  expect parse("3 | {each("all", "ALL", "aLl")} | a").kind == :throughout
  expect parse("3 | {each("except", "EXCEPT", "eXcept")} | a").kind == :exception
  expect parse("3 | {each("al", "all.", "all 4:07", "always", "all except")} | a") fails :bad_time
}

test "a note that can't be understood says why" {
  expect parse(each("just a thought", "3 | 4:07")) fails :few_fields
  expect parse(" | 4:07 | a") fails :no_chapter
  expect parse(
    "3 | {each("", "407", "4:7", "4:60", "1:60:00", "-4:07", "4:07.", "1:2:03:04")} | a"
  ) fails :bad_time
  expect parse("3 | 4:07 | {each("", "?!")} | b") fails :no_words
  expect parse(
    "3 | 4:07 | {each("[[a", "a]]", "]]a[[", "a [[]]", "[[a]] [[b]]", "[[walk]]ed")}"
  ) fails :bad_marks
}

test "a row from a spreadsheet may have any number of bars in its comment" {
  comment = each("a | b", "a | b | c", "a | 4:08 | b | c")
  expect parse("3\t4:07\tword\t{comment}").comment == comment
}

test "a title that's pasted with a tab before the word All doesn't make a row of its line" {
  expect parse("Chapter 3\tAll | 4:07 | word").chapter == "Chapter 3\tAll"
}

table Divider | text: Str {
  bar         | "|"
  spaced_bar  | " | "
  aligned_bar | "\t\t|\t"
  tab         | "\t"
  spaced_tab  | " \t "
}

table Term   | text: Str   | keys: Str {
  plain      | "door"      | "door"
  title      | "Dr."       | "dr"
  speech     | "“Why?”"    | "why"
  hyphenated | "Well-read" | "well read"
  accented   | "Café’s"    | "cafe's"
  bracketed  | "[sic]"     | "sic"
  time       | "4:07"      | "4 07"
}

table Scrap | text: Str {
  word      | "slow"
  bar       | "|"
  tab       | "\t"
  time      | "4:08"
  marks     | "[["
  slashes   | "//"
}

fn spell(terms: [Term]) -> Text { terms.map(term => term.text).join(" ") }

fn keys_of(terms: [Term]) -> List<Text> {
  terms.flat_map(term => term.keys.words().map(key => Text(key)))
}

test "a note in the right form is understood as it was written" (
  before: List<Term>,
  first: Term,
  rest: List<Term>,
  after: List<Term>,
  scraps: List<Scrap>,
) {
  faulty = [first] + rest
  is_marked = before.size + after.size > 0
  quoted = if is_marked {
    "{spell(before)} [[{spell(faulty)}]] {spell(after)}"
  } else {
    spell(faulty)
  }

  comment = scraps.map(scrap => scrap.text).join("")
  start = keys_of(before).size
  (time, kind) = each(("1:04:07", Kind.timed), ("All", Kind.throughout), ("Except", Kind.exception))
  for divider in Divider.all {
    expect parse(["Chapter 3", time, quoted, comment].join(divider.text)) == Mistake {
      kind,
      chapter: "Chapter 3",
      time,
      words: quoted.trim(),
      quote: Quote {
        keys: keys_of(before + faulty + after),
        faulty: Span { start, end: start + keys_of(faulty).size },
        allows_ending: kind is :throughout,
        needs_capital: kind is :throughout
          and faulty.any(term => term is :title | :speech | :hyphenated | :accented),
      },
      comment: comment.trim(),
    }
  }
}

test "only a time's first number and its fraction may pass 59" {
  for value in 0..100 {
    digits = value.zero_pad(2)
    expect is_time("{value}:00") and is_time("{digits}:00:00") and is_time("0:00.{digits}")
    for time in ["4:{digits}", "4:{digits}.5", "1:{digits}:07", "1:04:{digits}"] {
      expect (time, is_time(time)) == (time, value < 60)
    }
  }
}

// --- Whole sheets ---

test "each kind of unreadable line is set aside with its reason" with scenarios {
  expect_sheet(
    "Chapter 1\n\nTom walked home.\n",
    """
      lamp sounds odd
       | 0:01 | Tom
      1 | 4:60 | Tom
      1 | 0:02 | ?! | click
      1 | 0:03 | [[walk]]ed
      1 | 1:04:07.25 | home | hum | hiss

      """,
    """
      6 notes: 1 in 1 retake, 5 set aside.


      Chapter 1
      =========

      Retake 1 (manuscript line 3)

          Tom walked [[home]].

        * [note 6] 1:04:07.25 "home": hum | hiss


      SET ASIDE: for a person to resolve
      ==================================

        * [note 1] lamp sounds odd
          This isn't in the form: chapter | time | words | comment.

        * [note 2] | 0:01 | Tom
          The chapter is missing.

        * [note 3] 1 | 4:60 | Tom
          The time isn't in the form 4:07 or 1:04:07.

        * [note 4] 1 | 0:02 | ?! | click
          No words are given.

        * [note 5] 1 | 0:03 | [[walk]]ed
          There has to be just one [[ and then one ]], with whole words between
          them.

      """,
    exit_code: 1,
  )
}
