// Whether a line is a heading or prose.

test "prose isn't a heading" {
  expect read(
    each(
      "Chapter 2 was the worst.",
      "chapter 2.",
      "\"Chapter 2.\"",
      "Chapter and verse",
      "1. Boil it.",
      "Introduction to him was easy.",
      "#metoo",
      "#",
      "# # #",
      "",
    )
  ) is none
}

test "a heading loses its marks, but not a # of its own" {
  expect read(each("# Learning C#", "## Learning C# ##", "# Learning C#\t#"))?.text == "Learning C#"
}

test "a label doesn't make a heading of a line that goes on without a title" {
  expect read(
    each(
      "Chapter 2 (see page 40) gives these rules:",
      "Chapter 2 (1984) and Chapter 3 (1985)",
      "Chapter 2 (1984).",
      "Chapter 2 (see page",
      "Chapter Twenty-One (see page 40) gives these rules:",
      "Epilogue, Ten Years Later",
      "Epilogue, 1984",
      "Interlude II, 1984",
      "Interlude II was short",
      "Dedication I had, but no luck.",
    )
  ) is none
}
