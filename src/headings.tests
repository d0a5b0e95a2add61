fn answers_to(line: Str, chapter: Str) -> Bool {
  read(line) is some(heading) and heading.answers_to(names_of(chapter))
}

test "a chapter answers to its number, however either is written" {
  expect answers_to(
    each(
      "Chapter 21",
      "  CHAPTER XXI.",
      "Chapter Twenty-One: Rain",
      "Chapter 21 Rain",
      "# 21",
      "## 21. Rain ##",
      "# Chapter 21 - the rain",
      "Chapter Twenty-One—Two Roads",
    ),
    each("21", "021", "Ch. 21", "chapter twenty one", "xxi"),
  )
}

test "a chapter answers to its title and its whole heading" {
  expect answers_to("Chapter 2: The Storm", each("the storm", "Chapter 2 - The Storm"))
  expect answers_to("PROLOGUE: Before", each("Prologue", "before"))
  expect answers_to("# One Fine Day", "one fine day")
}

test "a chapter doesn't answer to another's name" {
  expect not answers_to("Chapter Twenty-One", each("20", "1", "2", ""))
  expect not answers_to(each("# One Fine Day", "# I Am Born", "Chapter 10"), "1")
}

test "prose isn't a heading" {
  expect read(
    each(
      "Chapter 2 was the worst.",
      "chapter 2.",
      "\"Chapter 2.\"",
      "Chapter and verse",
      "1. Boil it.",
      "Introduction to him was easy.",
      "#metoo",
      "#",
      "# # #",
      "",
    )
  ) is none
}

test "a heading loses its marks, but not a # of its own" {
  expect read(each("# Learning C#", "## Learning C# ##", "# Learning C#\t#"))?.text == "Learning C#"
}

// A number as a heading may spell it. Most of these could go on with another word.
table Spelled | text: Str                | number: Int {
  digits      | "20"                     | 20
  roman       | "XX"                     | 20
  unit        | "One"                    | 1
  ten         | "Twenty"                 | 20
  spaced      | "Twenty One"             | 21
  hyphenated  | "Twenty-One"             | 21
  unbreakable | "Twenty\u{2011}One"      | 21
  dashed      | "Twenty–One"             | 21
  italic      | "_Twenty_ _One_"         | 21
  hundred     | "One Hundred"            | 100
  long        | "One Hundred and Twenty" | 120
}

// Each sets off a title, which goes in place of the @.
const title_settings: List<Text> = [
  ": @", ":@", ". @", ", @", " (@)", " [@]", "—@", " — @", " - @", "- @", " -@", " – @", " –@",
  "--@", "; @", " “@”",
]

test "a chapter answers to just its own number, whatever title is set off from it" {
  spelled = each(Spelled.all)
  for setting in title_settings {
    for title in ["Rain", "One", "One Last Try", "Hundred Days", "Ten Years On", "And Two More"] {
      line = "Chapter {spelled.text}{setting.replace("@", title)}"
      for written in [line, "# {line}", line.upper_ascii()] {
        numbers = read(written).map(heading => heading.names.filter(name => name is :number(_)))
        expect (written, numbers) == (written, some([Name.number(spelled.number)]))
        expect answers_to(written, title) and answers_to(written, line)
      }
    }
  }
}

test "a title in digits doesn't take the end of a number" {
  line = "Chapter Twenty-One{each(title_settings).replace("@", "1984")}"
  expect answers_to(line, "21") and not answers_to(line, "20")
}

test "a number ends at its title without the word Chapter too" {
  line = "# Twenty{each(": ", ". ", "—", " - ")}One"
  expect answers_to(line, "20") and not answers_to(line, each("21", "Twenty-One"))
}

test "a whole heading isn't taken for the number that has the same words" {
  expect not answers_to("Chapter Twenty: One", "Chapter Twenty-One")
  expect not answers_to(each("Chapter Twenty-One", "Chapter 21"), "Chapter Twenty: One")
}

test "a heading answers to its label and its title, however the title is set off" {
  var labels: List<Text> = ["Chapter 2", "CHAPTER II", "Chapter Two"]
  for part in part_names {
    labels.append(["", " II", " 2", " Twenty-Two"].map(number => "{part.upper_ascii()}{number}"))
  }

  mark = each("", "# ")
  title = each("1984", "Ten Years Later", "in the Rain", "“Rain”")
  for label in labels {
    is_chapter = label.lower_ascii().starts_with("chapter")
    for setting in ["", ": @", ". @", " — @", ", @", " (@)", "(@)", " ( @ )", " _(@)_"] {
      if setting == ", @" and not is_chapter { continue }
      line = "{mark}{label}{setting.replace("@", title)}"
      expect (line, answers_to(line, label)) == (line, true)
      expect (line, answers_to(line, title)) == (line, setting != "")
      expect (line, answers_to(line, "2")) == (line, is_chapter)
    }
  }
}

test "a numbered part doesn't answer to another's name" {
  expect not answers_to("Interlude II", each("Interlude", "Interlude I", "II"))
}

test "a label doesn't make a heading of a line that goes on without a title" {
  expect read(
    each(
      "Chapter 2 (see page 40) gives these rules:",
      "Chapter 2 (1984) and Chapter 3 (1985)",
      "Chapter 2 (1984).",
      "Chapter 2 (see page",
      "Chapter Twenty-One (see page 40) gives these rules:",
      "Epilogue, Ten Years Later",
      "Epilogue, 1984",
      "Interlude II, 1984",
      "Interlude II was short",
      "Dedication I had, but no luck.",
    )
  ) is none
}
