// Where a sentence ends, apart from the rules in abbreviations.tests and speech_tags.tests.
import ./book { Book }
import ./helpers { Marks, Token, expect_sentences, spell }

test "a period, a question mark and an exclamation mark end a sentence" {
  expect_sentences(
    each(
      "It rained. / Did it? / It did! / 40 days passed.",
      "What?! / Élise knew. / _Never._ / Tom left (at last). / (He was late.) / Tom ran.",
      "She waited; Tom didn't: Anna had rung — Tom's sister.",
      "It cost $3.50 at Example.Com in 1999. / Tom paid.",
    )
  )
}

test "an ellipsis is a pause, unless a sentence must begin after it" {
  dots = each("...", "…", " . . .")
  expect_sentences("Well{dots} I think{dots} maybe{dots} Tom knows{dots} / The door shut.")
}

test "a list's numbers belong to their items" {
  expect_sentences("1. Boil it.\n\n/ 2. Count to 10. / Serve.")
}

fn first_words(whole: Book) -> List<Text> {
  var found = List<Text>()
  for at, word in whole.words {
    if whole.starts_sentence[at] { found.push("{word.line}:{word.text}") }
  }

  found
}

test "a sentence runs over a line's end, but not over a heading or a scene break" {
  whole = book.read("# 1\nit rained\nAll day. We sat,\n* * *\nand Dr.\n# 2\n\n\nso on")
  expect first_words(whole) == ["1:1", "2:it", "3:We", "5:and", "6:2", "9:so"]
}

test "a blank line ends a sentence, unless it interrupts one" {
  expect_sentences(
    each(
      "The Storm\n\n/ It rained at 5 p.m.\n\n/ Tom wrote:\n\n/ Come home.",
      "She walked to the\n\nend of the pier with Dr.\n\nReyes,\n\nTom and Anna.",
      "We left at 5 p.m.\n\nand drove. / Tom rose.",
    )
  )
}

test "a quotation or an aside in the middle of a sentence doesn't end it" {
  expect_sentences(
    each(
      `When he shouted "Stop!" I froze. / He shouted "Stop!" / Then he ran.`,
      `He shouted, "Stop!" / Tom froze.`,
      `She gave it (who knows why?) Tom's name. / (Why?) / Tom knew.`,
      `The so-called "Dr." Reyes came. / "Call the Dr." / He did.`,
      `"It's 5 p.m." / Tom rose with _Dr_. Reyes.`,
    )
  )
}

// --- The text before a paragraph ---

const finished_texts: List<Text> = [
  "It was late.\n\n",
  "Was it?\n\n",
  "“Go.”\n\n",
  "He wrote:\n\n",
  "The Storm\n\n",
  "We left at 6 p.m.\n\n",
  "Try plan E.\n\n",
  "So did I.\n\n",
  "“Call the Dr.”\n\n",
  "“Go on.\n\n",
  "It was late.\n* * *\n",
  "He saw Dr.\n\n* * *\n\n",
  "Chapter 1\n\n",
  "CHAPTER I.\n\n",
  "# Noon.\n",
]

// Expects a paragraph, and the text before it, each to be divided as it is by itself.
fn expect_divided_alike(parts: [(Token, Marks)]) {
  paragraph = parts.map(((token, marks)) => spell(token, marks)).join(" ")
  alone = book.read(paragraph)

  // A word in lower case may carry on the sentence before, as after `"Why?"` and a page break.
  may_carry_on = alone.words.first() is some(word) and word.is_lower_case()
  for before in finished_texts {
    earlier = book.read(before).starts_sentence
    var found = book.read("{before}{paragraph}").starts_sentence
    if may_carry_on { found[earlier.size] = true }
    expect (before, found) == (before, earlier + alone.starts_sentence)
  }
}

test "a paragraph is divided the same way after any finished text" (parts: List<(Token, Marks)>) {
  expect_divided_alike(parts)
}

test "every way to open a paragraph is divided the same way after any finished text" {
  expect_divided_alike([(each(Token.all), each(Marks.all)), (each(Token.all), :period)])
}
