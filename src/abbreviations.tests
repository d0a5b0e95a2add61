// Where a sentence ends after a title, an initial or another abbreviation.
import server/scenarios
import ./book
import ./helpers { Marks, Token, expect_sentences, expect_sheet, spell }

// --- The lists ---

test "every entry matches as its own list's kind" {
  for (list, expected) in [
    (leads_on, Kind.leads_on),
    (before_number, Kind.before_number),
    (may_end, Kind.may_end),
  ] {
    for entry in list {
      prose = words.split("See {entry}.")
      expect (entry, listed_kind(prose, prose.size - 1)) == (entry, some(expected))
    }
  }
}

test "an entry may have capitals after its first letter" {
  list = entries("M.Phil")
  expect is_listed(list, "m.phil", is_capitalized: true)
  expect not is_listed(list, "m.phil", is_capitalized: false)
}

// --- Titles ---

test "a title's period never ends a sentence" {
  title = each("Dr", "DR", "Mr", "Mrs", "Ms", "Prof", "Capt", "Lt", "e.g", "i.e", "vs")
  expect_sentences("We met {title}. {each("Reyes", "No", "He")} there. / Tom didn't.")
}

test "a title stays with its name after a period with no space, and in italics over a page break" {
  expect_sentences(
    each(
      "We met Lt.Col. Voss there. / Tom didn't.",
      "It was late.Mrs. Long waved.",
      "She walked with _Dr._\n\nReyes to the pier.",
    )
  )
}

test "the less common titles and the abbreviations before a number are known" {
  title = each("Cpt.", "Pte.", "SSgt.", "Revd.", "Rt. Hon.", "Mons.", "Asst. Prof.")
  numbered = each("Rm. 4", "Rte. 66", "Sect. 2", "the shop, est. 1850")
  expect_sentences("We met {title} Voss at {numbered}. / It was 5 EST. / Tom didn't.")
  expect_sentences("He fell at Mons. / The war went on.")
}

table Title | text: Str {
  plain     | "Dr."
  capitals  | "MRS."
  italic    | "_Capt._"
  bold      | "**Mr**."
  quoted    | "“Ms."
  doubled   | "Lt.Col."
}

table Gap    | text: Str {
  space      | " "
  no_break   | "\u{a0}"
  line_break | "\n"
  blank_line | "\n\n"
}

test "no sentence begins between a title and a name, whatever is around them" (
  earlier: List<(Token, Marks, Gap?)>,
  name: (Token, Marks),
) {
  before = earlier.map(((token, marks, gap)) => "{spell(token, marks)}{gap?.text else ""}").join("")

  // Letters that run straight into a title would make it another word.
  apart = if earlier.last() is some((_, :bare, none)) { "-" } else { "" }
  for title in Title.all {
    for gap in Gap.all {
      starts =
        book.read("{before}{apart}{title.text}{gap.text}{spell(name.0, name.1)}").starts_sentence
      at = words.split("{before}{apart}{title.text}").size
      expect (title, gap, starts[at]) == (title, gap, false)
    }
  }
}

// --- Other abbreviations and initials ---

test "an abbreviation ends a sentence only if the next word must begin one" {
  expect_sentences(
    each(
      "We left at 5 p.m. / The road was dry.",
      "We left at 5 p.m. Tuesday and drove.",
      "At 5 p.m. I left.",
      "St. Paul's is on Baker St. / It is shut.",
      "The U.S. Army sent tents, pots, etc. / \"Thanks,\" we said.",
      "Ann Lee, Ph.D., met John Roe Jr. on Sat. Jan. 5 at No. 10. / Tom didn't.",
    )
  )
}

test "an abbreviation is read the same way wherever its sentence stands" {
  ending = each("It was late.", "Was it?", "“Go!”", "“Go.”", "“Go—”", "“Go…”", "(He left.)")
  before = each("", "{ending} / ", "{ending}\n\n/ ")
  opening = each("Dr. Reyes", "St. John", "No. 5", "J. Smith", "I. Newton", "E.g. Tom", "Ph.D. Tom")
  expect_sentences("{before}{each("", "“", "_")}{opening} stood there. / Tom didn't.")
}

test "an ordinary word isn't taken for an abbreviation" {
  expect_sentences(
    "He sat. / Tom said no. / Anna loved art. / Tom loved Jan. / Ed did. / Tom left."
  )
}

test "initials don't end a sentence, but the pronoun I does" {
  expect_sentences(
    each(
      "J. R. R. Tolkien and J.A. Smith met A. A. Milne and É. Zola.",
      "We saw I. M. Pei and Mr. I. Newton.",
      "So did I. / Tom tried plan B. / It failed.",
      "It was… I. / Tom gasped. / Who came? / I. / The rest left.",
      "Who came? I. / The rest stayed.",  // It has the shape of a tag, as it does after a speech.
    )
  )
}

test "a quoted name after an initial doesn't begin a sentence" {
  expect_sentences(
    each("John F. “Jack” Kennedy spoke. / He rose.", "The U.S. “War on Drugs” failed. / He rose.")
  )
}

test "after an abbreviation, a speech begins a sentence and a quoted phrase doesn't" {
  (open, close) = each(("\"", "\""), ("“", "”"), ("'", "'"), ("‘", "’"), ("“_", "_”"))
  quoted = each("Jack", "The Boss", "War on Drugs", "Dr. No")
  for abbreviation in ["John F.", "the U.S.", "Acme Inc.", "Baker St.", "the 5 p.m."] {
    expect_sentences("We saw {abbreviation} {open}{quoted}{close} then. / Tom didn't.")
    for ending in [",", "?", "!"] {
      expect_sentences("We saw {abbreviation} / {open}{quoted}{ending}{close} she said.")
    }
  }
}

// Says for each word after an abbreviation whether it begins a sentence.
fn starts_after(before: Str, abbreviation: Str, after: Str) -> List<Bool> {
  book.read("{before}{abbreviation}{after}").starts_sentence.last_items(words.split(after).size)
}

test "B.Sc. and M.Sc. are read like Ph.D., v. like vs., and V. like any initial" {
  (abbreviation, like) = each(
    ("B.Sc.", "Ph.D."),
    ("M.Sc.", "Ph.D."),
    ("M.SC.", "PH.D."),
    ("v.", "vs."),
    ("V.", "B."),
    ("i.v.", "p.m."),
  )
  for before in ["", "Smith ", "“Smith, ", "It was late. _"] {
    for gap in [" ", "\n\n", "” ", "_ ", ") "] {
      for next in ["Honours", "The", "and", "5", "“Go,”", "“Jack”", "J.", "“J."] {
        // The D of "Ph.D." could also be an initial, so it runs on into a speech that begins with
        // one.
        if next == "“J." and like.ends_with("D.") { continue }
        after = "{gap}{next} too."
        expect (before, after, starts_after(before, abbreviation, after))
          == (before, after, starts_after(before, like, after))
      }
    }
  }
}

// --- Whole sheets ---

test "a title that opens a paragraph is in its sentence's retake" with scenarios {
  expect_sheet(
    "Chapter 1\n\nThe ferry was late.\n\nDr. Reyes stood at the rail. Nobody spoke.\n",
    "1 | 0:05 | rail | slurred\n",
    """
      1 note: 1 in 1 retake, 0 set aside.


      Chapter 1
      =========

      Retake 1 (manuscript line 5)

          Dr. Reyes stood at the [[rail]].

        * [note 1] 0:05 "rail": slurred

      """,
  )
}

test "notes on a paragraph's opening title and on its sentence share a retake" with scenarios {
  expect_sheet(
    "Chapter 1\n\nThe ferry was late.\n\n“Mrs. Long is here,” said Tom. He rose.\n",
    "1 | 0:07 | here | mouth click\n1 | 0:06 | Mrs. | read as Miss\n",
    """
      2 notes: 2 in 1 retake, 0 set aside.


      Chapter 1
      =========

      Retake 1 (manuscript line 5)

          “[[Mrs]]. Long is [[here]],” said Tom.

        * [note 2] 0:06 "Mrs.": read as Miss
        * [note 1] 0:07 "here": mouth click

      """,
  )
}

test "a title after a heading that ends in a period is in its sentence's retake" with scenarios {
  expect_sheet(
    "CHAPTER I.\n\nMr. Bennet was among the earliest. He had always meant to go.\n",
    "1 | 0:04 | among | read as amongst\n",
    """
      1 note: 1 in 1 retake, 0 set aside.


      CHAPTER I.
      ==========

      Retake 1 (manuscript line 3)

          Mr. Bennet was [[among]] the earliest.

        * [note 1] 0:04 "among": read as amongst

      """,
  )
}

test "an abbreviation after a scene break or before a number opens its retake" with scenarios {
  expect_sheet(
    "Chapter 1\n\nThe street was dark.\n\n* * *\n\nSt. John came at noon.\n\nNo. 5 was shut. He knocked.\n",
    "1 | 0:09 | noon | plosive\n1 | 0:12 | shut | chair creaks\n",
    """
      2 notes: 2 in 2 retakes, 0 set aside.


      Chapter 1
      =========

      Retake 1 (manuscript line 7)

          St. John came at [[noon]].

        * [note 1] 0:09 "noon": plosive

      Retake 2 (manuscript line 9)

          No. 5 was [[shut]].

        * [note 2] 0:12 "shut": chair creaks

      """,
  )
}

test "p.m. ends its paragraph's last sentence, though a title comes next" with scenarios {
  expect_sheet(
    "Chapter 1\n\nWe sailed at 6 p.m.\n\nCapt. Voss took the wheel.\n",
    "1 | 0:03 | sailed | read as sail\n1 | 0:06 | Voss | rhymes with boss\n",
    """
      2 notes: 2 in 2 retakes, 0 set aside.


      Chapter 1
      =========

      Retake 1 (manuscript line 3)

          We [[sailed]] at 6 p.m.

        * [note 1] 0:03 "sailed": read as sail

      Retake 2 (manuscript line 5)

          Capt. [[Voss]] took the wheel.

        * [note 2] 0:06 "Voss": rhymes with boss

      """,
  )
}

test "the word No is a sentence where it opens a paragraph and no number follows" with scenarios {
  expect_sheet(
    "Chapter 1\n\nHe asked again.\n\nNo. Tom would not go.\n",
    "1 | 0:05 | would not | read as wouldn't\n",
    """
      1 note: 1 in 1 retake, 0 set aside.


      Chapter 1
      =========

      Retake 1 (manuscript line 5)

          Tom [[would not]] go.

        * [note 1] 0:05 "would not": read as wouldn't

      """,
  )
}

test "a degree and a lawsuit's v. don't end a retake, but Henry V. may" with scenarios {
  expect_sheet(
    """
      Chapter 1

      He has a B.Sc. Honours degree. It rained.

      She took an M.Sc. The fees were high.

      He cited Smith v. The State. It rained.

      We read Henry V. The play was long.

      """,
    "1 | 0:01 | degree\n1 | 0:02 | fees\n1 | 0:03 | State\n1 | 0:04 | play\n",
    """
      4 notes: 4 in 4 retakes, 0 set aside.


      Chapter 1
      =========

      Retake 1 (manuscript line 3)

          He has a B.Sc. Honours [[degree]].

        * [note 1] 0:01 "degree"

      Retake 2 (manuscript line 5)

          The [[fees]] were high.

        * [note 2] 0:02 "fees"

      Retake 3 (manuscript line 7)

          He cited Smith v. The [[State]].

        * [note 3] 0:03 "State"

      Retake 4 (manuscript line 9)

          The [[play]] was long.

        * [note 4] 0:04 "play"

      """,
  )
}

test "dotted forms and initials don't end a retake, but the pronoun I does" with scenarios {
  expect_sheet(
    """
      Chapter 1

      We met Lt.Col. Voss there. It rained.

      Ask a friend, e.g. Tom. It rained.

      We left at 5 p.m. Tuesday. It rained.

      She has a Ph.D. The fees were high.

      So did I. Tom stayed.

      John F. “Jack” Hale spoke. It rained.

      """,
    """
      1 | 0:01 | Voss
      1 | 0:02 | friend
      1 | 0:03 | left
      1 | 0:04 | fees
      1 | 0:05 | stayed
      1 | 0:06 | spoke

      """,
    """
      6 notes: 6 in 6 retakes, 0 set aside.


      Chapter 1
      =========

      Retake 1 (manuscript line 3)

          We met Lt.Col. [[Voss]] there.

        * [note 1] 0:01 "Voss"

      Retake 2 (manuscript line 5)

          Ask a [[friend]], e.g. Tom.

        * [note 2] 0:02 "friend"

      Retake 3 (manuscript line 7)

          We [[left]] at 5 p.m. Tuesday.

        * [note 3] 0:03 "left"

      Retake 4 (manuscript line 9)

          The [[fees]] were high.

        * [note 4] 0:04 "fees"

      Retake 5 (manuscript line 11)

          Tom [[stayed]].

        * [note 5] 0:05 "stayed"

      Retake 6 (manuscript line 13)

          John F. “Jack” Hale [[spoke]].

        * [note 6] 0:06 "spoke"

      """,
  )
}
