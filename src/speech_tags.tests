// Puts drawn speeches and tags in a manuscript, and expects the sentences that a reader would hear.
import ./book

// Takes a manuscript with "/ " before each sentence but the first, and expects those to be found.
fn expect_sentences(marked: Str) {
  whole = book.read(marked.replace("/ ", ""))
  var found = ""
  for at, word in whole.words {
    if at > 0 and whole.starts_sentence[at] { found.add("/ ") }
    found.add("{word.opening}{word.text}{word.closing}")
    if word.break_after is not :inline { found.add(" ") }
  }

  expect found.trim() == marked.words().list().join(" ")
}

table Lead  | text: Str {
  nothing   | ""
  sentence  | "Tom sat. / "
  speech    | "“Go!” / "
  paragraph | "It was 5 p.m.\n\n/ "
  heading   | "Chapter 1\n/ "
}

table Quotes   | open: Str | close: Str {
  curly        | "“"       | "”"
  straight     | "\""      | "\""
  single       | "‘"       | "’"
  plain_single | "'"       | "'"
  nested       | "“‘"      | "’”"
  angled       | "« "      | " »"
  italic       | "_“"      | "”_"
  stressed     | "“_"      | "_”"
}

table Speech   | text: Str {
  word         | "Why"
  name         | "Is it Anna"
  titled       | "Who is Dr. Reyes"
  abbreviation | "At 5 p.m."
  pronoun      | "Was it I"
  number       | "Is it No. 5"
  sentences    | "Stop. / Who's there"
}

table Ending | text: Str {
  question   | "?"
  cry        | "!"
  both       | "?!"
  ellipsis   | "…"
  dots       | "..."
  dash       | "—"
  comma      | ","
}

table Speaker | text: Str {
  pronoun     | "she"
  noun        | "the old man"
  first       | "I"
  name        | "Anna"
  full_name   | "Élise O’Brien"
  hyphenated  | "Mary-Jane"
  titled      | "Lt. Col. Voss"
  initials    | "J. R. Hale"
  particle    | "Mrs. van der Berg"
  two         | "Tom and Anna"
  relative    | "Anna’s little brother"
  bare_owner  | "James’ mother"
  numbered    | "Agent 7"
  italic      | "_Anna_"
  bold_title  | "**Dr.** Reyes"
  namesake    | "Can"
  surname     | "Oh Min"
  compound    | "One-Eye"
  lower_half  | "Ji-woo"
  epithet     | "Anna the cook"
  with_kin    | "Anna and her brother"
}

// What may come between a speaker and the verb.
table Aside | text: Str {
  nothing   | ""
  reflexive | " herself"
  timing    | " at last"
  again     | " again"
  manner    | ", smiling,"
  clause    | ", who was Dr. Reyes’ niece,"
  series    | ", tired, cold and wet,"
  suffix    | ", Jr.,"
  bracketed | " (his sister)"
  dashed    | " — half asleep —"
}

table Verb | text: Str {
  asked    | "asked"
  said     | "said"
  present  | "whispers"
  adverb   | "finally cried"
  italic   | "_shouted_"
}

table Tail | text: Str {
  nothing  | ""
  adverb   | " softly"
  italic   | " _again_"
  listener | " the driver"
  titled   | " to Mr. Okafor"
  nobody   | " no one in particular"
  clause   | ", rising"
  speech   | ", “or not at all”"
}

data Tagged {
  lead: Lead,
  quotes: Quotes,
  speech: Speech,
  ending: Ending,
  speaker: Speaker,
  aside: Aside,
  verb: Verb,
  tail: Tail,
  is_wrapped: Bool,
}

fn Tagged.text(self) -> Text {
  spoken = "{@quotes.open}{@speech.text}{@ending.text}{@quotes.close}"
  gap = if @is_wrapped { "\n" } else { " " }
  "{@lead.text}{spoken}{gap}{@speaker.text}{@aside.text}{gap}{@verb.text}{@tail.text}. / Tom rose."
}

test "any speech keeps any tag, and the sentence ends with the tag" (drawn: Tagged) {
  expect_sentences(drawn.text())
}

test "every speaker, verb and tail make a tag" {
  tag = "{each(Speaker.all).text} {each(Verb.all).text}{each(Tail.all).text}"
  expect_sentences("“Why?” {tag}. / Tom rose.")
}

test "every speaker and aside make a tag" {
  expect_sentences("“Why?” {each(Speaker.all).text}{each(Aside.all).text} asked him. / Tom rose.")
}

test "a word that opens sentences can also begin a hyphenated name" {
  for first in ["A", "An", "Do", "He", "No", "One", "So", "Soon", "You"] {
    expect_sentences("“Why?” {first}-Jin asked the driver. / Tom rose.")
  }
}

test "every listed verb and phrase makes a tag" {
  for verb in verbs.keys() + phrases { expect_sentences("“Why?” Anna {verb} at once. / Tom rose.") }
  for verb in plain_verbs { expect_sentences("“Why?” I {verb} at once. / Tom rose.") }
}

test "a speech doesn't take an action for its tag" (drawn: Tagged) {
  if drawn.ending is :comma or drawn.speaker is :pronoun | :noun { return }
  spoken = "{drawn.quotes.open}{drawn.speech.text}{drawn.ending.text}{drawn.quotes.close}"
  for action in [
    "shrugged", "opened the door", "said nothing", "said no more", "left. / Tom asked",
  ] {
    expect_sentences("{drawn.lead.text}{spoken} / {drawn.speaker.text}{drawn.aside.text} {action}.")
  }
}

test "a sentence that only opens like a name or an aside isn't a tag" {
  next = each(
    "Can Tom hear?",
    "An old man asked the way.",
    "So it went.",
    "Later, he turned, groaned, and sat.",
    "Anna, smiling, left. / Tom, frowning, asked.",
    "Anna, then: “Well, said who?”",
  )

  expect_sentences("“Why?” / {next}")
}

// A verb for each way that English spells its forms.
table Forms | plain: Str   | present: Str  | past: Str   | ongoing: Str {
  regular   | "growl"      | "growls"      | "growled"   | "growling"
  silent_e  | "grumble"    | "grumbles"    | "grumbled"  | "grumbling"
  double_e  | "agree"      | "agrees"      | "agreed"    | "agreeing"
  hissing   | "screech"    | "screeches"   | "screeched" | "screeching"
  final_o   | "echo"       | "echoes"      | "echoed"    | "echoing"
  final_y   | "query"      | "queries"     | "queried"   | "querying"
  doubled   | "quip"       | "quips"       | "quipped"   | "quipping"
  irregular | "tell"       | "tells"       | "told"      | "telling"
  phrase    | "cut in"     | "cuts in"     | "cut in"    | "cutting in"
  retort    | "shoot back" | "shoots back" | "shot back" | "shooting back"
}

test "a verb of speech makes a tag in any tense" {
  verb = each(Forms.all)
  for tag in [
    "I {verb.plain}",
    "Tom and Anna {verb.plain}",
    "Anna {verb.present}",
    "Anna {verb.past}",
    "Anna was {verb.ongoing}",
    "Anna keeps {verb.ongoing}",
    "I heard myself {verb.plain}",
  ] {
    expect_sentences("“Why?” {tag} at once. / Tom rose.")
  }
}

test "a verb of speech isn't a tag where it's a noun or is done to someone" {
  next = each("Tom’s questions hung there.", "Anna was asked to leave.", "The screams stopped.")
  expect_sentences("“Why?” / {next}")
}

test "a tag that can't be a sentence stays with its speech, over a blank line or a period" (
  drawn: Tagged,
) {
  (ending, gap) = each((drawn.ending.text, "\n\n"), (".", " "))
  spoken = "{drawn.lead.text}{drawn.quotes.open}{drawn.speech.text}{ending}{drawn.quotes.close}"
  for verb in ["asked", "says", "demanded sharply"] {
    expect_sentences("{spoken}{gap}{drawn.speaker.text} {verb}. / Tom rose.")
  }
}

test "a paragraph that can stand by itself isn't a tag" {
  next = each("Anna agreed.", "Anna asked again.", "Anna said nothing.", "Anna said, “Because.”")
  expect_sentences("“Go{each("?", ".")}”\n\n/ {next}")
}
