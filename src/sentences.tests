import ./book
import ./helpers { expect_sentences }

test "a period, a question mark and an exclamation mark end a sentence" {
  expect_sentences(
    each(
      "It rained. / Did it? / It did! / 40 days passed.",
      "What?! / Élise knew. / _Never._ / Tom left (at last). / (He was late.) / Tom ran.",
      "She waited; Tom didn't: Anna had rung — Tom's sister.",
      "It cost $3.50 at Example.Com in 1999. / Tom paid.",
    )
  )
}

test "a title's period never ends a sentence" {
  title = each("Dr", "DR", "Mr", "Mrs", "Ms", "Prof", "Capt", "Lt", "e.g", "i.e", "vs")
  expect_sentences("We met {title}. {each("Reyes", "No", "He")} there. / Tom didn't.")
}

test "an abbreviation ends a sentence only if the next word must begin one" {
  expect_sentences(
    each(
      "We left at 5 p.m. / The road was dry.",
      "We left at 5 p.m. Tuesday and drove.",
      "At 5 p.m. I left.",
      "St. Paul's is on Baker St. / It is shut.",
      "The U.S. Army sent tents, pots, etc. / \"Thanks,\" we said.",
      "Ann Lee, Ph.D., met John Roe Jr. on Sat. Jan. 5 at No. 10. / Tom didn't.",
    )
  )
}

test "an abbreviation is read the same way wherever its sentence stands" {
  ending = each("It was late.", "Was it?", "“Go!”", "“Go.”", "“Go—”", "“Go…”", "(He left.)")
  before = each("", "{ending} / ", "{ending}\n\n/ ")
  opening = each("Dr. Reyes", "St. John", "No. 5", "J. Smith", "I. Newton", "E.g. Tom", "Ph.D. Tom")
  expect_sentences("{before}{each("", "“", "_")}{opening} stood there. / Tom didn't.")
}

test "an ordinary word isn't taken for an abbreviation" {
  expect_sentences(
    "He sat. / Tom said no. / Anna loved art. / Tom loved Jan. / Ed did. / Tom left."
  )
}

test "initials don't end a sentence, but the pronoun I does" {
  expect_sentences(
    each(
      "J. R. R. Tolkien and J.A. Smith met A. A. Milne and É. Zola.",
      "We saw I. M. Pei and Mr. I. Newton.",
      "So did I. / Tom tried plan B. / It failed.",
      "It was… I. / Tom gasped. / Who came? / I. / The rest left.",
      "Who came? I. / The rest stayed.",  // It has the shape of a tag, as it does after a speech.
    )
  )
}

test "an ellipsis is a pause, unless a sentence must begin after it" {
  dots = each("...", "…", " . . .")
  expect_sentences("Well{dots} I think{dots} maybe{dots} Tom knows{dots} / The door shut.")
}

test "a list's numbers belong to their items" {
  expect_sentences("1. Boil it.\n\n/ 2. Count to 10. / Serve.")
}

test "a blank line ends a sentence, unless it interrupts one" {
  expect_sentences(
    each(
      "The Storm\n\n/ It rained at 5 p.m.\n\n/ Tom wrote:\n\n/ Come home.",
      "She walked to the\n\nend of the pier with Dr.\n\nReyes,\n\nTom and Anna.",
    )
  )
}

test "speech and its tag are one sentence" {
  (open, close) = each(("\"", "\""), ("“", "”"), ("'", "'"), ("‘", "’"))
  tag = each(
    "she asked",
    "asked Anna",
    "Anna asked",
    "I asked him",
    "I ask",
    "Lady Catherine interposed",
    "Anna wheedled softly",
    "Mrs. Long's niece wanted to know",
    "Anna cut in",
    "She asked softly",
    "She asked him",
    "Dr. Reyes demanded of the nurse",
    "Mrs. van der Berg finally shouted, rising",
    "Anna's little brother said",
    "Mary-Jane and J. Smith had cried",
  )

  expect_sentences(
    "Tom sat. / {open}Is it you{each("?", "!", "?!", "…", "—", ",")}{close} {tag}. / He rose."
  )
}

test "speech ends its sentence if what follows isn't a tag" {
  next = each(
    "She turned away.",
    "Anna turned away.",
    "I left.",
    "Anna shrugged.",
    "Anna opened the door.",
    "Anna cut into the cake.",
    "He laughed.",
    "Tom said nothing.",
    "He asked for the bill.",
    "Anna turned and said so.",
    "Anna left. / Tom asked why.",
    "\"Anna asked.\"",
  )

  expect_sentences("\"Is it you{each("?", "!", "…", "—", ".")}\" / {next}")
}

test "a speech can hold several sentences, and be split by its tag" {
  expect_sentences(
    each(
      `"Stop. / Who's there?" she asked. / "Tom?"`,
      `"If you go," Anna said, "I go." / Tom nodded.`,
      `"Did he say 'why?'" Anna asked. / "Did you get 'em?" / Tom nodded.`,
      `"Why?" / She said, "Because."`,
    )
  )
}

test "a thought can have a tag too" {
  expect_sentences(
    "Where was he? Anna wondered. / _Why?_ I thought. / Who knew? Tom asked a nurse."
  )
}

test "a quotation or an aside in the middle of a sentence doesn't end it" {
  expect_sentences(
    each(
      `When he shouted "Stop!" I froze. / He shouted "Stop!" / Then he ran.`,
      `He shouted, "Stop!" / Tom froze.`,
      `She gave it (who knows why?) Tom's name. / (Why?) / Tom knew.`,
      `The so-called "Dr." Reyes came. / "Call the Dr." / He did.`,
      `"It's 5 p.m." / Tom rose with _Dr_. Reyes.`,
    )
  )
}

test "a title stays with its name after a period with no space, and in italics over a page break" {
  expect_sentences(
    each(
      "We met Lt.Col. Voss there. / Tom didn't.",
      "It was late.Mrs. Long waved.",
      "She walked with _Dr._\n\nReyes to the pier.",
    )
  )
}

test "a tag stays with its speech, whatever comes before its verb" {
  tag = each(
    "Anna, smiling, asked",
    "Anna herself asked",
    "Anna and her brother asked",
    "Can asked the driver",
    "So-yeon asked the driver",
  )

  expect_sentences("“Where to?” {tag}. / Tom rose.")
}

test "a tag in the present tense stays with its speech" {
  tag = each("Anna growls", "I blurt out", "Anna is asking", "Anna shoots back")
  expect_sentences("“Why?” {tag}. / Tom rises.")
}

test "a blank line or a period doesn't strand the rest of a sentence" {
  expect_sentences(
    each(
      "“Why?”\n\nAnna asked. / Tom rose.",
      "“Go.”\n\nshe said. / Tom rose.",
      "“Go.” Anna said softly. / Tom rose.",
      "We left at 5 p.m.\n\nand drove. / Tom rose.",
    )
  )
}

test "a quoted name after an initial doesn't begin a sentence" {
  expect_sentences(
    each("John F. “Jack” Kennedy spoke. / He rose.", "The U.S. “War on Drugs” failed. / He rose.")
  )
}

test "after an abbreviation, a speech begins a sentence and a quoted phrase doesn't" {
  (open, close) = each(("\"", "\""), ("“", "”"), ("'", "'"), ("‘", "’"), ("“_", "_”"))
  quoted = each("Jack", "The Boss", "War on Drugs", "Dr. No")
  for abbreviation in ["John F.", "the U.S.", "Acme Inc.", "Baker St.", "the 5 p.m."] {
    expect_sentences("We saw {abbreviation} {open}{quoted}{close} then. / Tom didn't.")
    for ending in [",", "?", "!"] {
      expect_sentences("We saw {abbreviation} / {open}{quoted}{ending}{close} she said.")
    }
  }
}

test "the less common titles and the abbreviations before a number are known" {
  title = each("Cpt.", "Pte.", "SSgt.", "Revd.", "Rt. Hon.", "Mons.", "Asst. Prof.")
  numbered = each("Rm. 4", "Rte. 66", "Sect. 2", "the shop, est. 1850")
  expect_sentences("We met {title} Voss at {numbered}. / It was 5 EST. / Tom didn't.")
  expect_sentences("He fell at Mons. / The war went on.")
}

// Says for each word after an abbreviation whether it begins a sentence.
fn starts_after(before: Str, abbreviation: Str, after: Str) -> List<Bool> {
  book.read("{before}{abbreviation}{after}").starts_sentence.last_items(words.split(after).size)
}

test "B.Sc. and M.Sc. are read like Ph.D., v. like vs., and V. like any initial" {
  (abbreviation, like) = each(
    ("B.Sc.", "Ph.D."),
    ("M.Sc.", "Ph.D."),
    ("M.SC.", "PH.D."),
    ("v.", "vs."),
    ("V.", "B."),
    ("i.v.", "p.m."),
  )
  for before in ["", "Smith ", "“Smith, ", "It was late. _"] {
    for gap in [" ", "\n\n", "” ", "_ ", ") "] {
      for next in ["Honours", "The", "and", "5", "“Go,”", "“Jack”", "J.", "“J."] {
        // The D of "Ph.D." could also be an initial, so it runs on into a speech that begins with
        // one.
        if next == "“J." and like.ends_with("D.") { continue }
        after = "{gap}{next} too."
        expect (before, after, starts_after(before, abbreviation, after))
          == (before, after, starts_after(before, like, after))
      }
    }
  }
}
