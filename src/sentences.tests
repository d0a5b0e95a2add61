import ./helpers { expect_sentences }

test "a period, a question mark and an exclamation mark end a sentence" {
  expect_sentences(
    each(
      "It rained. / Did it? / It did! / 40 days passed.",
      "What?! / Élise knew. / _Never._ / Tom left (at last). / (He was late.) / Tom ran.",
      "She waited; Tom didn't: Anna had rung — Tom's sister.",
      "It cost $3.50 at Example.Com in 1999. / Tom paid.",
    )
  )
}

test "an ellipsis is a pause, unless a sentence must begin after it" {
  dots = each("...", "…", " . . .")
  expect_sentences("Well{dots} I think{dots} maybe{dots} Tom knows{dots} / The door shut.")
}

test "a list's numbers belong to their items" {
  expect_sentences("1. Boil it.\n\n/ 2. Count to 10. / Serve.")
}

test "a blank line ends a sentence, unless it interrupts one" {
  expect_sentences(
    each(
      "The Storm\n\n/ It rained at 5 p.m.\n\n/ Tom wrote:\n\n/ Come home.",
      "She walked to the\n\nend of the pier with Dr.\n\nReyes,\n\nTom and Anna.",
    )
  )
}

test "speech and its tag are one sentence" {
  (open, close) = each(("\"", "\""), ("“", "”"), ("'", "'"), ("‘", "’"))
  tag = each(
    "she asked",
    "asked Anna",
    "Anna asked",
    "I asked him",
    "I ask",
    "Lady Catherine interposed",
    "Anna wheedled softly",
    "Mrs. Long's niece wanted to know",
    "Anna cut in",
    "She asked softly",
    "She asked him",
    "Dr. Reyes demanded of the nurse",
    "Mrs. van der Berg finally shouted, rising",
    "Anna's little brother said",
    "Mary-Jane and J. Smith had cried",
  )

  expect_sentences(
    "Tom sat. / {open}Is it you{each("?", "!", "?!", "…", "—", ",")}{close} {tag}. / He rose."
  )
}

test "speech ends its sentence if what follows isn't a tag" {
  next = each(
    "She turned away.",
    "Anna turned away.",
    "I left.",
    "Anna shrugged.",
    "Anna opened the door.",
    "Anna cut into the cake.",
    "He laughed.",
    "Tom said nothing.",
    "He asked for the bill.",
    "Anna turned and said so.",
    "Anna left. / Tom asked why.",
    "\"Anna asked.\"",
  )

  expect_sentences("\"Is it you{each("?", "!", "…", "—", ".")}\" / {next}")
}

test "a speech can hold several sentences, and be split by its tag" {
  expect_sentences(
    each(
      `"Stop. / Who's there?" she asked. / "Tom?"`,
      `"If you go," Anna said, "I go." / Tom nodded.`,
      `"Did he say 'why?'" Anna asked. / "Did you get 'em?" / Tom nodded.`,
      `"Why?" / She said, "Because."`,
    )
  )
}

test "a thought can have a tag too" {
  expect_sentences(
    "Where was he? Anna wondered. / _Why?_ I thought. / Who knew? Tom asked a nurse."
  )
}

test "a quotation or an aside in the middle of a sentence doesn't end it" {
  expect_sentences(
    each(
      `When he shouted "Stop!" I froze. / He shouted "Stop!" / Then he ran.`,
      `He shouted, "Stop!" / Tom froze.`,
      `She gave it (who knows why?) Tom's name. / (Why?) / Tom knew.`,
      `The so-called "Dr." Reyes came. / "Call the Dr." / He did.`,
      `"It's 5 p.m." / Tom rose with _Dr_. Reyes.`,
    )
  )
}

test "a tag stays with its speech, whatever comes before its verb" {
  tag = each(
    "Anna, smiling, asked",
    "Anna herself asked",
    "Anna and her brother asked",
    "Can asked the driver",
    "So-yeon asked the driver",
  )

  expect_sentences("“Where to?” {tag}. / Tom rose.")
}

test "a tag in the present tense stays with its speech" {
  tag = each("Anna growls", "I blurt out", "Anna is asking", "Anna shoots back")
  expect_sentences("“Why?” {tag}. / Tom rises.")
}

test "a blank line or a period doesn't strand the rest of a sentence" {
  expect_sentences(
    each(
      "“Why?”\n\nAnna asked. / Tom rose.",
      "“Go.”\n\nshe said. / Tom rose.",
      "“Go.” Anna said softly. / Tom rose.",
      "We left at 5 p.m.\n\nand drove. / Tom rose.",
    )
  )
}
