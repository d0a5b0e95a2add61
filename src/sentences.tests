import ./helpers { expect_sentences }

test "a period, a question mark and an exclamation mark end a sentence" {
  expect_sentences(
    each(
      "It rained. / Did it? / It did! / 40 days passed.",
      "What?! / Élise knew. / _Never._ / Tom left (at last). / (He was late.) / Tom ran.",
      "She waited; Tom didn't: Anna had rung — Tom's sister.",
      "It cost $3.50 at Example.Com in 1999. / Tom paid.",
    )
  )
}

test "an ellipsis is a pause, unless a sentence must begin after it" {
  dots = each("...", "…", " . . .")
  expect_sentences("Well{dots} I think{dots} maybe{dots} Tom knows{dots} / The door shut.")
}

test "a list's numbers belong to their items" {
  expect_sentences("1. Boil it.\n\n/ 2. Count to 10. / Serve.")
}

test "a blank line ends a sentence, unless it interrupts one" {
  expect_sentences(
    each(
      "The Storm\n\n/ It rained at 5 p.m.\n\n/ Tom wrote:\n\n/ Come home.",
      "She walked to the\n\nend of the pier with Dr.\n\nReyes,\n\nTom and Anna.",
      "We left at 5 p.m.\n\nand drove. / Tom rose.",
    )
  )
}

test "a quotation or an aside in the middle of a sentence doesn't end it" {
  expect_sentences(
    each(
      `When he shouted "Stop!" I froze. / He shouted "Stop!" / Then he ran.`,
      `He shouted, "Stop!" / Tom froze.`,
      `She gave it (who knows why?) Tom's name. / (Why?) / Tom knew.`,
      `The so-called "Dr." Reyes came. / "Call the Dr." / He did.`,
      `"It's 5 p.m." / Tom rose with _Dr_. Reyes.`,
    )
  )
}
