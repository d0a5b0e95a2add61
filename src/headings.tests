fn answers_to(line: Str, chapter: Str) -> Bool {
  read(line) is some(heading) and heading.answers_to(names_of(chapter))
}

test "a chapter answers to its number, however either is written" {
  expect answers_to(
    each(
      "Chapter 21",
      "  CHAPTER XXI.",
      "Chapter Twenty-One: Rain",
      "Chapter 21 Rain",
      "# 21",
      "## 21. Rain ##",
      "# Chapter 21 - the rain",
      "Chapter Twenty-One—Two Roads",
    ),
    each("21", "021", "Ch. 21", "chapter twenty one", "xxi"),
  )
}

test "a chapter answers to its title and its whole heading" {
  expect answers_to("Chapter 2: The Storm", each("the storm", "Chapter 2 - The Storm"))
  expect answers_to("PROLOGUE: Before", each("Prologue", "before"))
  expect answers_to("# One Fine Day", "one fine day")
}

test "a chapter doesn't answer to another's name" {
  expect not answers_to("Chapter Twenty-One", each("20", "1", "2", ""))
  expect not answers_to(each("# One Fine Day", "# I Am Born", "Chapter 10"), "1")
}

test "prose isn't a heading" {
  expect read(
    each(
      "Chapter 2 was the worst.",
      "chapter 2.",
      "\"Chapter 2.\"",
      "Chapter and verse",
      "1. Boil it.",
      "Introduction to him was easy.",
      "#metoo",
      "#",
      "# # #",
      "",
    )
  ) is none
}

test "a heading loses its marks, but not a # of its own" {
  expect read(each("# Learning C#", "## Learning C# ##", "# Learning C#\t#"))?.text == "Learning C#"
}
