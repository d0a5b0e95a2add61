// Whether a speech, or a question without quotes, stays in one sentence with its tag.
import server/scenarios
import ./book
import ./helpers { expect_sentences, expect_sheet }

// --- A speech and its tag ---

test "speech and its tag are one sentence" {
  (open, close) = each(("\"", "\""), ("“", "”"), ("'", "'"), ("‘", "’"))
  tag = each(
    "she asked",
    "asked Anna",
    "Anna asked",
    "I asked him",
    "I ask",
    "Lady Catherine interposed",
    "Anna wheedled softly",
    "Mrs. Long's niece wanted to know",
    "Anna cut in",
    "She asked softly",
    "She asked him",
    "Dr. Reyes demanded of the nurse",
    "Mrs. van der Berg finally shouted, rising",
    "Anna's little brother said",
    "Mary-Jane and J. Smith had cried",
  )

  expect_sentences(
    "Tom sat. / {open}Is it you{each("?", "!", "?!", "…", "—", ",")}{close} {tag}. / He rose."
  )
}

test "a tag stays with its speech, whatever comes before its verb" {
  tag = each(
    "Anna, smiling, asked",
    "Anna herself asked",
    "Anna and her brother asked",
    "Can asked the driver",
    "So-yeon asked the driver",
  )

  expect_sentences("“Where to?” {tag}. / Tom rose.")
}

test "a speech can hold several sentences, and be split by its tag" {
  expect_sentences(
    each(
      `"Stop. / Who's there?" she asked. / "Tom?"`,
      `"If you go," Anna said, "I go." / Tom nodded.`,
      `"Did he say 'why?'" Anna asked. / "Did you get 'em?" / Tom nodded.`,
      `"Why?" / She said, "Because."`,
    )
  )
}

table Lead  | text: Str {
  nothing   | ""
  sentence  | "Tom sat. / "
  speech    | "“Go!” / "
  paragraph | "It was 5 p.m.\n\n/ "
  heading   | "Chapter 1\n/ "
}

table Quotes   | open: Str | close: Str {
  curly        | "“"       | "”"
  straight     | "\""      | "\""
  single       | "‘"       | "’"
  plain_single | "'"       | "'"
  nested       | "“‘"      | "’”"
  angled       | "« "      | " »"
  italic       | "_“"      | "”_"
  stressed     | "“_"      | "_”"
}

table Speech   | text: Str {
  word         | "Why"
  name         | "Is it Anna"
  titled       | "Who is Dr. Reyes"
  abbreviation | "At 5 p.m."
  pronoun      | "Was it I"
  number       | "Is it No. 5"
  sentences    | "Stop. / Who's there"
}

table Ending | text: Str {
  question   | "?"
  cry        | "!"
  both       | "?!"
  ellipsis   | "…"
  dots       | "..."
  dash       | "—"
  comma      | ","
}

table Speaker | text: Str {
  pronoun     | "she"
  noun        | "the old man"
  first       | "I"
  name        | "Anna"
  full_name   | "Élise O’Brien"
  hyphenated  | "Mary-Jane"
  titled      | "Lt. Col. Voss"
  initials    | "J. R. Hale"
  particle    | "Mrs. van der Berg"
  two         | "Tom and Anna"
  relative    | "Anna’s little brother"
  bare_owner  | "James’ mother"
  numbered    | "Agent 7"
  italic      | "_Anna_"
  bold_title  | "**Dr.** Reyes"
  namesake    | "Can"
  surname     | "Oh Min"
  compound    | "One-Eye"
  lower_half  | "Ji-woo"
  epithet     | "Anna the cook"
  with_kin    | "Anna and her brother"
}

// What may come between a speaker and the verb.
table Aside | text: Str {
  nothing   | ""
  reflexive | " herself"
  timing    | " at last"
  again     | " again"
  manner    | ", smiling,"
  clause    | ", who was Dr. Reyes’ niece,"
  series    | ", tired, cold and wet,"
  suffix    | ", Jr.,"
  bracketed | " (his sister)"
  dashed    | " — half asleep —"
}

table Verb | text: Str {
  asked    | "asked"
  said     | "said"
  present  | "whispers"
  adverb   | "finally cried"
  italic   | "_shouted_"
}

table Tail | text: Str {
  nothing  | ""
  adverb   | " softly"
  italic   | " _again_"
  listener | " the driver"
  titled   | " to Mr. Okafor"
  nobody   | " no one in particular"
  clause   | ", rising"
  speech   | ", “or not at all”"
}

data Tagged {
  lead: Lead,
  quotes: Quotes,
  speech: Speech,
  ending: Ending,
  speaker: Speaker,
  aside: Aside,
  verb: Verb,
  tail: Tail,
  is_wrapped: Bool,
}

fn Tagged.text(self) -> Text {
  spoken = "{@quotes.open}{@speech.text}{@ending.text}{@quotes.close}"
  gap = if @is_wrapped { "\n" } else { " " }
  "{@lead.text}{spoken}{gap}{@speaker.text}{@aside.text}{gap}{@verb.text}{@tail.text}. / Tom rose."
}

test "any speech keeps any tag, and the sentence ends with the tag" (drawn: Tagged) {
  expect_sentences(drawn.text())
}

test "every speaker, verb and tail make a tag" {
  tag = "{each(Speaker.all).text} {each(Verb.all).text}{each(Tail.all).text}"
  expect_sentences("“Why?” {tag}. / Tom rose.")
}

test "every speaker and aside make a tag" {
  expect_sentences("“Why?” {each(Speaker.all).text}{each(Aside.all).text} asked him. / Tom rose.")
}

test "a word that opens sentences can also begin a hyphenated name" {
  for first in ["A", "An", "Do", "He", "No", "One", "So", "Soon", "You"] {
    expect_sentences("“Why?” {first}-Jin asked the driver. / Tom rose.")
  }
}

test "every listed verb and phrase makes a tag" {
  for verb in verbs.keys() + phrases { expect_sentences("“Why?” Anna {verb} at once. / Tom rose.") }
  for verb in plain_verbs { expect_sentences("“Why?” I {verb} at once. / Tom rose.") }
}

// --- Sentences that aren't tags ---

test "speech ends its sentence if what follows isn't a tag" {
  next = each(
    "She turned away.",
    "Anna turned away.",
    "I left.",
    "Anna shrugged.",
    "Anna opened the door.",
    "Anna cut into the cake.",
    "He laughed.",
    "Tom said nothing.",
    "He asked for the bill.",
    "Anna turned and said so.",
    "Anna left. / Tom asked why.",
    "\"Anna asked.\"",
  )

  expect_sentences("\"Is it you{each("?", "!", "…", "—", ".")}\" / {next}")
}

test "a speech doesn't take an action for its tag" (drawn: Tagged) {
  if drawn.ending is :comma or drawn.speaker is :pronoun | :noun { return }
  spoken = "{drawn.quotes.open}{drawn.speech.text}{drawn.ending.text}{drawn.quotes.close}"
  for action in [
    "shrugged", "opened the door", "said nothing", "said no more", "left. / Tom asked",
  ] {
    expect_sentences("{drawn.lead.text}{spoken} / {drawn.speaker.text}{drawn.aside.text} {action}.")
  }
}

test "a sentence that only opens like a name or an aside isn't a tag" {
  next = each(
    "Can Tom hear?",
    "An old man asked the way.",
    "So it went.",
    "Later, he turned, groaned, and sat.",
    "Anna, smiling, left. / Tom, frowning, asked.",
    "Anna, then: “Well, said who?”",
  )

  expect_sentences("“Why?” / {next}")
}

test "a verb of speech isn't a tag where it's a noun or is done to someone" {
  next = each("Tom’s questions hung there.", "Anna was asked to leave.", "The screams stopped.")
  expect_sentences("“Why?” / {next}")
}

// --- Tenses ---

test "a tag in the present tense stays with its speech" {
  tag = each("Anna growls", "I blurt out", "Anna is asking", "Anna shoots back")
  expect_sentences("“Why?” {tag}. / Tom rises.")
}

// A verb for each way that English spells its forms.
table Forms  | plain: Str   | present: Str  | past: Str   | ongoing: Str {
  regular    | "growl"      | "growls"      | "growled"   | "growling"
  silent_e   | "grumble"    | "grumbles"    | "grumbled"  | "grumbling"
  double_e   | "agree"      | "agrees"      | "agreed"    | "agreeing"
  hissing    | "screech"    | "screeches"   | "screeched" | "screeching"
  final_o    | "echo"       | "echoes"      | "echoed"    | "echoing"
  final_y    | "query"      | "queries"     | "queried"   | "querying"
  doubled    | "quip"       | "quips"       | "quipped"   | "quipping"
  irregular  | "tell"       | "tells"       | "told"      | "telling"
  saying     | "say"        | "says"        | "said"      | "saying"
  ablaut     | "begin"      | "begins"      | "began"     | "beginning"
  suppletive | "go on"      | "goes on"     | "went on"   | "going on"
  phrase     | "cut in"     | "cuts in"     | "cut in"    | "cutting in"
  retort     | "shoot back" | "shoots back" | "shot back" | "shooting back"
}

test "a verb of speech makes a tag in any tense" {
  verb = each(Forms.all)
  for tag in [
    "I {verb.plain}",
    "Tom and Anna {verb.plain}",
    "Anna {verb.present}",
    "Anna {verb.past}",
    "Anna was {verb.ongoing}",
    "Anna keeps {verb.ongoing}",
    "I heard myself {verb.plain}",
  ] {
    expect_sentences("“Why?” {tag} at once. / Tom rose.")
  }
}

type Form = plain | participle | ongoing

// The words before a verb in each tense that has some. An adverb may go in place of the @.
table Tense       | helpers: Str    | form: Form {
  habit           | " would@"       | :plain
  old_habit       | "@ used to"     | :plain
  split_habit     | " used to@"     | :plain
  future          | " will@"        | :plain
  formal_future   | " shall@"       | :plain
  near_future     | " is@ going to" | :plain
  short_habit     | "’d@"           | :plain
  short_future    | "'ll@"          | :plain
  perfect         | " has@"         | :participle
  plural_perfect  | " have@"        | :participle
  past_perfect    | "@ had"         | :participle
  future_perfect  | " will@ have"   | :participle
  conditional     | " would’ve@"    | :participle
  short_perfect   | "’ve@"          | :participle
  short_past      | "'d@"           | :participle
  short_singular  | "’s@"           | :participle
  ongoing         | " was@"         | :ongoing
  short_ongoing   | "’m@"           | :ongoing
  short_is        | "’s@"           | :ongoing
  perfect_ongoing | " has@ been"    | :ongoing
  short_been      | "’d been@"      | :ongoing
  future_ongoing  | " will@ be"     | :ongoing
  repeated        | " would@ keep"  | :ongoing
}

table Adverb | text: Str {
  nothing    | ""
  always     | " always"
  sometimes  | " sometimes"
  regular    | " usually"
  two        | " very often"
  timing     | " at last"
  italic     | " _still_"
}

fn Forms.participle(self) -> Str {
  match self {
    :ablaut => "begun"
    :suppletive => "gone on"
    else => @past
  }
}

fn Tense.of(self, verb: Forms, adverb: Str) -> Text {
  main = match @form {
    :plain => verb.plain
    :participle => verb.participle()
    :ongoing => verb.ongoing
  }

  "{@helpers.replace("@", adverb)} {main}"
}

test "any speech keeps any tag, in any tense" (
  drawn: Tagged,
  tense: Tense,
  verb: Forms,
  adverb: Adverb,
) {
  // A contraction needs a name just before it.
  aside = if tense.helpers[0] is ' ' | '@' { drawn.aside.text } else { "" }
  spoken = "{drawn.quotes.open}{drawn.speech.text}{drawn.ending.text}{drawn.quotes.close}"
  tag = "{drawn.speaker.text}{aside}{tense.of(verb, adverb.text)}{drawn.tail.text}"
  expect_sentences("{drawn.lead.text}{spoken} {tag}. / Tom rose.")
}

test "every tense, verb and adverb make a tag, unless it's denied or tells of silence" {
  for tense in Tense.all {
    for verb in Forms.all {
      for adverb in Adverb.all {
        expect_sentences("“Why?” Tom{tense.of(verb, adverb.text)}. / Anna rose.")
      }
    }

    expect_sentences("“Why?” / Tom{tense.of(:saying, "")} nothing.")

    // "Tom's not growled" is doubtful, since it has the shape of "Tom's dog growled".
    lead = if tense is :short_singular { "" } else { "/ " }
    for denial in [" not", " never"] {
      expect_sentences("“Why?” {lead}Tom{tense.of(:regular, denial)} at once.")
    }
  }
}

// Each has a verb in place of the @, and "/ " before each sentence but the first.
const settings: List<Text> = [
  "“Why?”\n\nAnna@. / Tom rose.",
  "“Go.” Anna@ softly. / Tom rose.",
  "“Go.”\n\n/ Anna@. / Tom rose.",
  "“Why?” She@ again. / Tom rose.",
  "Where was he? Anna@. / Tom rose.",
  "“Go!” / _Why?_ I@. / Tom rose.",
]

test "a tag in any tense is read as it is in the past" {
  for setting in settings {
    expect_sentences(setting.replace("@", " said"))
    for tense in Tense.all {
      expect_sentences(setting.replace("@", tense.of(:saying, "")))
    }
  }
}

test "a pronoun with a capital begins a sentence, in any tense, if its verb has an object" {
  for tense in Tense.all {
    if tense is :short_perfect | :short_ongoing { continue }  // "He've" and "He'm" aren't English.
    expect_sentences("“Why?” / He{tense.of(:saying, "")} the word.")
  }
}

test "a tag may have an adverb in a tense of one word, and an aside before its verb" {
  tag = each("Tom always asked", "I often ask", "Tom would, of course, ask", "Tom has (alas) asked")
  expect_sentences("“Why?” {tag}. / Anna rose.")
  expect_sentences("“Go.” I {each("say", "often ask")}. / Anna rose.")
}

test "a verb after 's isn't taken for a noun because of the name that follows it" {
  expect_sentences("“Why?” Tom’s asking {each("Ted", "Will")}. / Anna rose.")
}

test "a question doesn't run on into a sentence that only begins as a tag in some tense does" {
  next = each(
    "Tom would not go.",
    "Tom will leave.",
    "Tom has lied.",
    "Tom always lied.",
    "Tom has questions.",
    "Tom has to ask.",
    "Tom has been asked to leave.",
    "Tom used to sail.",
    "Tom would. / Ask Anna.",
    "Tom’s shouting stopped.",
    "Would Tom ask?",
    "Who would ask?",
    "Nobody would answer.",
    "It had begun.",
  )

  expect_sentences("“Why?” / {next}")
}

test "what a speaker says that they'll do isn't a tag" {
  expect_sentences(each("“Is he in? / I’ll ask.”", "“Stop! / I’d ask him. / Wait here.”"))
}

// --- A tag after a blank line or a period ---

test "a blank line or a period doesn't part a speech from its tag" {
  expect_sentences(
    each(
      "“Why?”\n\nAnna asked. / Tom rose.",
      "“Go.”\n\nshe said. / Tom rose.",
      "“Go.” Anna said softly. / Tom rose.",
    )
  )
}

test "a tag that can't be a sentence stays with its speech, over a blank line or a period" (
  drawn: Tagged,
) {
  (ending, gap) = each((drawn.ending.text, "\n\n"), (".", " "))
  spoken = "{drawn.lead.text}{drawn.quotes.open}{drawn.speech.text}{ending}{drawn.quotes.close}"
  for verb in ["asked", "says", "demanded sharply"] {
    expect_sentences("{spoken}{gap}{drawn.speaker.text} {verb}. / Tom rose.")
  }
}

test "a paragraph that can stand by itself isn't a tag" {
  next = each("Anna agreed.", "Anna asked again.", "Anna said nothing.", "Anna said, “Because.”")
  expect_sentences("“Go{each("?", ".")}”\n\n/ {next}")
}

// --- Questions and cries without quotes ---

test "a thought keeps its tag" {
  expect_sentences(
    "Where was he? Anna wondered. / _Why?_ I thought. / Who knew? Tom asked a nurse."
  )
}

// The ways to write a question or a cry with no quotes.
table Unquoted | open: Str | close: Str {
  plain        | ""        | ""
  italic       | "_"       | "_"
  starred      | "*"       | "*"
  bold         | "***"     | "***"
  dashed       | "—"       | ""
}

const question_endings: List<Text> = ["?", "!", "?!", "?…", "!...", "?—"]

test "a question with no quotes keeps any tag, in any tense" (
  drawn: Tagged,
  unquoted: Unquoted,
  tense: Tense,
  verb: Forms,
) {
  for ending in question_endings {
    thought = "{drawn.lead.text}{unquoted.open}{drawn.speech.text}{ending}{unquoted.close}"
    for telling in ["{drawn.aside.text} {drawn.verb.text}", tense.of(verb, "")] {
      expect_sentences("{thought} {drawn.speaker.text}{telling}{drawn.tail.text}. / Tom rose.")
    }
  }
}

fn is_cut_between(before: Str, after: Str) -> Bool {
  book.read("{before} {after}").starts_sentence[words.split(before).size]
}

// Each has quotation marks or apostrophes, and leaves no speech open.
const closed_texts: List<Text> = [
  "",
  "“Go,” he said.",
  `"Go," he said.`,
  `“Go," he said.`,
  `" Go," he said.`,
  "‘Go,’ he said.",
  "'Go,' he said.",
  "« Go ! » he said.",
  "„Go,“ he said.",
  "“Go”—he turned—“now.”",
  `"Go"—he turned—"now."`,
  `"Wait—"he said.`,
  "“Go, ‘Arry!”",
  "“…”",
  "The ‘Victory’ sank.",
  "It was the boys’ room.",
  `It was a 6" nail.`,
  "'Tis late.",
  "'Tis late,' he said.",
  "He got ‘em in ‘84.",
  "He liked rock 'n' roll.",
]

test "outside a speech, a question keeps each tag that it would keep in quotes" {
  before = each(closed_texts)
  for after in closed_texts {
    for tag in ["I asked myself.", "Anna would ask.", "She asked softly.", "Can asked the maid."] {
      for ending in ["?", "?…", "?."] {
        is_kept = not is_cut_between("{before} _Why me{ending}_", "{tag} {after}")
        if not is_cut_between("{before} “Why me{ending}”", "{tag} {after}") {
          expect (ending, tag, after, is_kept) == (ending, tag, after, true)
        }
      }
    }
  }
}

test "a question with no quotes doesn't take the next sentence for its tag" {
  unquoted = each(Unquoted.all)
  next =
    each("Anna opened the door.", "Tom said nothing.", "He asked the driver.", "Who would ask?")
  expect_sentences("{unquoted.open}Why me?{unquoted.close} / {next}")
}

test "inside a speech, a question doesn't take what the speaker says next for its tag" {
  quotes = each(Quotes.all)
  for lead in ["", "He said, ", "“Go!” / ", "'Tis late. / "] {
    // A speech that goes on in the next paragraph isn't closed.
    for close in [quotes.close, ""] {
      expect_sentences("{lead}{quotes.open}Is he in? / I asked the maid.{close}")
    }
  }

  for lead in ["", "He said ", "He said—"] {
    for question in [
      "Is he in",
      "Is the boys’ dog in",
      "Is he goin' in",
      "Is ‘Tom’ in",
      "Is “Tom” in",
      "40 days",
      "It is late.\n\n/ Is he in",
    ] {
      expect_sentences("{lead}{quotes.open}{question}? / I asked the maid.{quotes.close}")
    }
  }
}

// --- Whole sheets ---

test "a retake keeps a tag in a tense of several words" with scenarios {
  expect_sheet(
    """
      Chapter 1

      “Why?” Tom would ask. It rained.

      “When?” I’d ask. It rained.

      “Stop!” Anna used to shout. It rained.

      “Who?” Tom has asked. It rained.

      “How?” Mother would always say. It rained.

      “Where?” Tom would say nothing. It rained.

      “Go!” Tom would not go. It rained.

      """,
    """
      1 | 0:10 | Why | flat
      1 | 0:11 | When | flat
      1 | 0:12 | Stop | flat
      1 | 0:13 | Who | flat
      1 | 0:14 | Mother | flat
      1 | 0:15 | Where | flat
      1 | 0:16 | not | flat

      """,
    """
      7 notes: 7 in 7 retakes, 0 set aside.


      Chapter 1
      =========

      Retake 1 (manuscript line 3)

          “[[Why]]?” Tom would ask.

        * [note 1] 0:10 "Why": flat

      Retake 2 (manuscript line 5)

          “[[When]]?” I’d ask.

        * [note 2] 0:11 "When": flat

      Retake 3 (manuscript line 7)

          “[[Stop]]!” Anna used to shout.

        * [note 3] 0:12 "Stop": flat

      Retake 4 (manuscript line 9)

          “[[Who]]?” Tom has asked.

        * [note 4] 0:13 "Who": flat

      Retake 5 (manuscript line 11)

          “How?” [[Mother]] would always say.

        * [note 5] 0:14 "Mother": flat

      Retake 6 (manuscript line 13)

          “[[Where]]?”

        * [note 6] 0:15 "Where": flat

      Retake 7 (manuscript line 15)

          Tom would [[not]] go.

        * [note 7] 0:16 "not": flat

      """,
  )
}

test "a retake keeps the tag of a thought" with scenarios {
  expect_sheet(
    """
      Chapter 1

      _Why me?_ I asked myself. It rained.

      *Not again!* I thought to myself. It rained.

      Where now? Anna asked herself. It rained.

      —When? Anna asked with a frown. It rained.

      _Who?_ Anna opened the door.

      “Is he in? I asked the maid.”

      """,
    """
      1 | 0:01 | Why
      1 | 0:02 | again
      1 | 0:03 | herself
      1 | 0:04 | When
      1 | 0:05 | Who
      1 | 0:06 | maid

      """,
    """
      6 notes: 6 in 6 retakes, 0 set aside.


      Chapter 1
      =========

      Retake 1 (manuscript line 3)

          _[[Why]] me?_ I asked myself.

        * [note 1] 0:01 "Why"

      Retake 2 (manuscript line 5)

          *Not [[again]]!* I thought to myself.

        * [note 2] 0:02 "again"

      Retake 3 (manuscript line 7)

          Where now? Anna asked [[herself]].

        * [note 3] 0:03 "herself"

      Retake 4 (manuscript line 9)

          —[[When]]? Anna asked with a frown.

        * [note 4] 0:04 "When"

      Retake 5 (manuscript line 11)

          _[[Who]]?_

        * [note 5] 0:05 "Who"

      Retake 6 (manuscript line 13)

          I asked the [[maid]].”

        * [note 6] 0:06 "maid"

      """,
  )
}

test "italics, angled quotes and apostrophes don't change where a retake ends" with scenarios {
  expect_sheet(
    """
      Chapter 1

      We met _Dr_. Reyes at noon. It rained.

      “Why?” **Anna** asked the driver. It rained.

      « Where? » Anna asked the guard. It rained.

      ‘Is the boys’ dog in? I asked the maid.’

      'Tis late. Is he home? I asked myself.

      """,
    "1 | 0:01 | noon\n1 | 0:02 | Why\n1 | 0:03 | Where\n1 | 0:04 | maid\n1 | 0:05 | home\n",
    """
      5 notes: 5 in 5 retakes, 0 set aside.


      Chapter 1
      =========

      Retake 1 (manuscript line 3)

          We met _Dr_. Reyes at [[noon]].

        * [note 1] 0:01 "noon"

      Retake 2 (manuscript line 5)

          “[[Why]]?” **Anna** asked the driver.

        * [note 2] 0:02 "Why"

      Retake 3 (manuscript line 7)

          « [[Where]]? » Anna asked the guard.

        * [note 3] 0:03 "Where"

      Retake 4 (manuscript line 9)

          I asked the [[maid]].’

        * [note 4] 0:04 "maid"

      Retake 5 (manuscript line 11)

          Is he [[home]]? I asked myself.

        * [note 5] 0:05 "home"

      """,
  )
}

test "a retake keeps a tag over a period or a blank line, but not over both" with scenarios {
  expect_sheet(
    """
      Chapter 1

      “Why?” Anna, smiling, asked. It rained.

      “When?” Tom would, of course, ask. It rained.

      “Who?” She asked softly. It rained.

      “Go.” Anna said softly. It rained.

      “How?”

      Anna asked. It rained.

      “Stay.”

      Anna said. It rained.

      """,
    """
      1 | 0:01 | Why
      1 | 0:02 | When
      1 | 0:03 | Who
      1 | 0:04 | Go
      1 | 0:05 | How
      1 | 0:06 | Stay

      """,
    """
      6 notes: 6 in 6 retakes, 0 set aside.


      Chapter 1
      =========

      Retake 1 (manuscript line 3)

          “[[Why]]?” Anna, smiling, asked.

        * [note 1] 0:01 "Why"

      Retake 2 (manuscript line 5)

          “[[When]]?” Tom would, of course, ask.

        * [note 2] 0:02 "When"

      Retake 3 (manuscript line 7)

          “[[Who]]?” She asked softly.

        * [note 3] 0:03 "Who"

      Retake 4 (manuscript line 9)

          “[[Go]].” Anna said softly.

        * [note 4] 0:04 "Go"

      Retake 5 (manuscript line 11)

          “[[How]]?”

          Anna asked.

        * [note 5] 0:05 "How"

      Retake 6 (manuscript line 15)

          “[[Stay]].”

        * [note 6] 0:06 "Stay"

      """,
  )
}
