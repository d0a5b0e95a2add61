// Recognizes a speech tag that begins with a capital, such as "Anna asked" or "I said". One in
// lower case, such as "she asked", needs no recognizing, since no sentence starts that way.
//
// The more it looks as if a speech has ended, the surer a tag has to be to stay with it. So there
// are three tests, given here from the loosest to the strictest:
//
//   is_possible_tag  "Anna asked the driver". It's enough after a question, a cry or a speech that
//                    breaks off, but not inside a speech, or if it begins with a word such as "He".
//   is_likely_tag    "She asked softly". It's enough in those two cases as well.
//   is_certain_tag   "Anna asked." Only this is enough after a period or a blank line.
//
// Each reads the words for itself, so an odd phrase can pass a stricter test and fail a looser one.
// sentences.stet applies them.
import ./abbreviations
import ./punctuation { without_emphasis }
import ./speech_verbs { ongoing_verbs, participles, phrases, plain_verbs, verbs }
import ./words { Word, closes_quote, opens_quote, stop_after, word_set }

// The helpers that lead to each form of a verb, as in "would ask", "has asked" and "was asking".
const before_plain = word_set("'d 'll shall to will would")
const before_participle = word_set("'d 's 've had has have would've")
const before_ongoing = word_set("'m 're 's am are be been is keep keeps kept was were")

// Words that don't end in -ly, and can stand before a verb, as in "Tom would always ask".
const modifiers = word_set("""
  again all almost already also always at both each even first forever herself himself just last
  later myself now often once quite sometimes soon still then very
  """)

// First words that aren't a speaker, as in "Who would ask?" and "It had begun."
const non_speakers = word_set("it neither nobody none nothing that this what who")

// Verbs that can stand alone after a name, and plainly aren't a way of speaking.
const actions = word_set("""
  arrived blinked blushed bowed died disappeared entered flinched flushed followed frowned glared
  grimaced grinned hesitated jumped knocked listened looked moved nodded obeyed paled paused
  pointed relaxed returned scowled shivered shrugged shuddered smiled smirked stared stiffened
  stirred stopped swallowed trembled turned vanished waited watched waved winced winked
  """)

// Words in lower case that can come between the start of a speaker's name and the verb.
const links = word_set("""
  again al almost and at bin da de del der di du had herself himself just la last le myself now of
  once still the then van von would
  """)

// Words that a noun follows, as in "Anna and her brother".
const determiners = word_set("her his my our the their")

// Names that are also common first words of a sentence.
const namesakes = word_set("an can do oh so soon")

// Verbs of speech that tell of silence when one of these follows, as in "Tom said nothing."
const silences = word_set("no nothing")

// Words that follow the verb in a tag more often than in a sentence of its own.
const tails = word_set("again aloud as at back her him me them us")

// Says whether a verb makes no sentence without a speech, unlike "agreed" or "gasped".
fn needs_speech(word: Word) -> Bool {
  word.key is "ask" | "asked" | "asking" | "asks" | "say" | "said" | "saying" | "says"
    or word.key is "demand" | "demanded" | "demanding" | "demands"
    or word.key is "inquire" | "inquired" | "inquiring" | "inquires"
}

fn is_adverb(word: Word) -> Bool { word.key.ends_with("ly") }

// Says whether a word's apostrophe comes after it, as in "James' mother".
fn is_bare_possessive(word: Word) -> Bool {
  word.key.ends_with("s") and word.closing is "' " | "’ "
}

fn is_possessive(word: Word) -> Bool { word.key.ends_with("'s") or is_bare_possessive(word) }

// Says whether the next word is in the same phrase as `prose[at]`. Italics and bold change nothing
// about who is speaking.
fn runs_on(prose: [Word], at: Int) -> Bool {
  word = prose[at]
  if at + 1 == prose.size or word.break_after is not :inline { return false }
  closing = without_emphasis(word.closing)
  is_abbreviated = closing.trim() == "." and abbreviations.kind(prose, at) is not none
  without_emphasis(prose[at + 1].opening).is_empty()
    and (closing is " " | "-" or is_abbreviated or is_bare_possessive(word))
}

fn is_listed_verb(prose: [Word], start: Int, at: Int) -> Bool {
  key = prose[at].key
  if verbs.has(key) { return true }
  plain_verbs.has(key)
    and (prose[start].key == "i" or prose[start..at].any(word => word.key == "and"))
}

fn begins_phrase(prose: [Word], at: Int) -> Bool {
  following = prose[at..].first_items(3).map(next => "{next.key} ").join("")
  phrases.any(phrase => following.strip_prefix(phrase) is some(rest) and rest.starts_with(" "))
}

// No list has every verb, so one that stands alone, as in "Anna wheedled.", gets the benefit of the
// doubt.
fn may_be_speech(prose: [Word], at: Int) -> Bool {
  word = prose[at]
  if begins_phrase(prose, at) { return true }
  word.is_lower_case()
    and word.key.ends_with("ed")
    and not actions.has(word.key)
    and (not runs_on(prose, at) or is_adverb(prose[at + 1]))
}

// Says whether an aside may begin or end after `prose[at]`, at a comma, a dash or a bracket.
fn borders_aside(prose: [Word], at: Int) -> Bool {
  word = prose[at]
  next = prose.get(at + 1) else return false
  if word.break_after is not :inline or closes_quote(word) or opens_quote(next) { return false }
  match stop_after(word) {
    :comma | :dash => true
    :unmarked => word.closing.has(')') or next.opening.has('(')
    :period | :question_or_exclamation | :ellipsis => false
  }
}

fn is_helper(key: Str) -> Bool {
  before_plain.has(key) or before_participle.has(key) or before_ongoing.has(key)
}

// Returns the helper that a word ends in, such as the 'd of "I'd".
fn contracted_helper(word: Word) -> Str? {
  ending = word.key[try word.key.find_last('\'')..]
  if is_helper(ending) { ending } else { none }
}

fn looks_like_verb(word: Word) -> Bool {
  word.is_lower_case() and word.key != "to" and (word.key.ends_with("ed") or is_helper(word.key))
}

// Says whether `prose[at]` is a listed verb, in a form that can follow `helper`. It's a noun in
// "Tom's shouting stopped."
fn is_helped_verb(prose: [Word], helper: Str, at: Int) -> Bool {
  key = prose[at].key
  is_noun = helper == "'s" and runs_on(prose, at) and looks_like_verb(prose[at + 1])
  (before_plain.has(helper) and plain_verbs.has(key))
    or (before_participle.has(helper) and participles.has(key))
    or (before_ongoing.has(helper) and ongoing_verbs.has(key) and not is_noun)
    or begins_phrase(prose, at)
}

// Says whether a word is the next helper of a verb, after `previous`. "Used to ask" is a tense, and
// "has to ask" isn't.
fn is_next_helper(previous: Str?, key: Str) -> Bool {
  if key == "to" { return previous is some("going" | "used") }
  is_helper(key) or key is "going" | "used"
}

// Says whether the words from `start` may tell who spoke. Inside a speech they're the speaker's
// own, as in `“Is he in? I’ll ask.”`
fn may_name_speaker(prose: [Word], start: Int) -> Bool {
  if non_speakers.has(prose[start].key.cut('\'').0) { return false }
  if not prose[start].is_in_speech { return true }

  // After an inner quotation, they may be its tag.
  for word in reverse prose[..start] {
    if word.break_after is not :inline or closes_quote(word) { return true }
    if opens_quote(word) { return false }
  }

  true
}

// Returns the position after the aside that begins at `aside`, if it ends at its first comma, dash
// or bracket.
fn skip_short_aside(prose: [Word], aside: Int) -> Int? {
  var at = aside
  while runs_on(prose, at) { at += 1 }
  if borders_aside(prose, at) { at + 1 } else { none }
}

// Returns the position of a tag's listed verb, if just helpers and adverbs lead to it from `from`,
// as in "would always ask". The speaker begins at `start`.
//
// An aside among those words is seldom more than a phrase, as in "would, of course, ask". So it's
// skipped whole, and only helpers and adverbs may come between it and the verb.
fn find_led_verb(prose: [Word], start: Int, from: Int, allows_aside: Bool) -> Int? {
  var helper = contracted_helper(prose[from - 1]), at = from
  loop {
    word = prose[at]
    is_verb = if helper is some(key) {
      is_helped_verb(prose, key, at)
    } else {
      at > from and is_listed_verb(prose, start, at)
    }

    if is_verb {
      return if may_name_speaker(prose, start) { at } else { none }
    }

    if is_next_helper(helper, word.key) {
      helper = word.key[..]
    } else if not (modifiers.has(word.key) or is_adverb(word)) {
      return none
    }

    if runs_on(prose, at) {
      at += 1
    } else if allows_aside and borders_aside(prose, at) {
      at = try skip_short_aside(prose, at + 1)
    } else {
      return none
    }
  }
}

// Returns the position of a listed verb that follows the aside which begins at `aside`, as in
// "Anna, smiling, asked". The speaker begins at `start`.
//
// `skip_short_aside` won't do here. An aside about a speaker may have commas of its own, as in
// "Anna, tired, cold and wet, asked", and nothing shows which one ends it. So the verb is looked
// for after each comma, dash, hyphen or bracket, and any other words are passed over.
fn find_verb_after_aside(prose: [Word], start: Int, aside: Int) -> Int? {
  var is_due = false
  for at in aside..prose.size {
    if is_due and is_listed_verb(prose, start, at) { return at }
    if is_due and find_led_verb(prose, start, at, allows_aside: true) is some(verb) { return verb }
    is_border = borders_aside(prose, at)
    if not (is_border or runs_on(prose, at)) { return none }
    is_due = is_border or (is_due and is_adverb(prose[at]))
  }

  none
}

// Returns the position of the verb, if the words from `start` are a speaker and then such a verb,
// or any listed verb with helpers or adverbs before it.
fn find_verb(prose: [Word], start: Int, allows_aside: Bool, is_verb: fn(Int) -> Bool) -> Int? {
  var nouns_allowed = 0  // Two may follow a possessive, as in "Anna's little brother".
  for at in start..prose.size {
    word = prose[at]
    if at > start and is_verb(at) { return at }
    if at > start and find_led_verb(prose, start, at, allows_aside) is some(verb) { return verb }
    is_in_name = word.is_capitalized()
      or links.has(word.key)
      or (at > start and (word.is_number() or prose[at - 1].closing == "-"))
    if is_possessive(word) or (at > start and determiners.has(word.key)) {
      nouns_allowed = 2
    } else if not (is_in_name or is_adverb(word)) {
      if nouns_allowed == 0 { return none }
      nouns_allowed -= 1
    }

    if runs_on(prose, at) { continue }
    if not (allows_aside and borders_aside(prose, at)) { return none }
    return find_verb_after_aside(prose, start, at + 1)
  }

  none
}

// One can speak to nobody, as in "Anna asked no one in particular."
fn tells_of_silence(prose: [Word], at: Int) -> Bool {
  silences.has(prose[at].key) and not (runs_on(prose, at) and prose[at + 1].key == "one")
}

// Says whether a common first word of a sentence may be a name here, as in "Can" or "So-yeon".
pub fn may_be_name(word: Word) -> Bool { namesakes.has(word.key) or word.closing == "-" }

// Says whether the words from `start` are a name, a listed verb and a period, as in "Anna asked."
pub spec fn is_name_and_verb(prose: [Word], start: Int) -> Bool {
  0 <= start
    and start + 1 < prose.size
    and prose[start].is_capitalized()
    and prose[start].opening.is_empty()
    and prose[start].closing == " "
    and prose[start].break_after is :inline
    and prose[start + 1].opening.is_empty()
    and verbs.has(prose[start + 1].key)
    and prose[start + 1].closing is "." | ". "
    and abbreviations.kind(prose, start + 1) is none
}

// Says whether a speaker and a verb that may be one of speech begin at `start`. They may have an
// aside, and go on in any way that doesn't tell of silence.
pub fn is_possible_tag(prose: [Word], start: Int) -> Bool {
  verb = find_verb(prose, start, allows_aside: true, is_verb: at => {
    is_noun = is_possessive(prose[at - 1]) and prose[at].key.ends_with("s")  // "Tom's orders"
    not is_noun and (is_listed_verb(prose, start, at) or may_be_speech(prose, at))
  }) else return false

  not (runs_on(prose, verb) and tells_of_silence(prose, verb + 1))
}

// Says whether a speaker and a listed verb begin at `start`, with no aside. The verb has to end its
// phrase, or lead to an adverb or a word such as "him", so "He asked the driver" isn't enough.
pub fn is_likely_tag(prose: [Word], start: Int) -> Bool {
  claim if is_name_and_verb(prose, start) { result }

  verb = find_verb(
    prose,
    start,
    allows_aside: false,
    is_verb: at => is_listed_verb(prose, start, at),
  ) else return false
  if runs_on(prose, verb) {
    return is_adverb(prose[verb + 1]) or tails.has(prose[verb + 1].key)
  }

  if verb + 1 < prose.size and not prose[verb + 1].opening.is_empty() {
    return prose[verb].closing.contains(".")  // Otherwise it leads into the next speech.
  }

  true
}

// Says whether the words from `start` could be nothing but a tag: a speaker with no aside, a verb
// such as "asked" or "said" that needs a speech, at most one adverb, and a period.
pub fn is_certain_tag(prose: [Word], start: Int) -> Bool {
  claim if is_name_and_verb(prose, start) and prose[start + 1].key is "asked" | "said" { result }

  if opens_quote(prose[start]) { return false }
  verb = find_verb(prose, start, allows_aside: false, is_verb: at => {
    needs_speech(prose[at]) and is_listed_verb(prose, start, at)
  }) else return false

  if not needs_speech(prose[verb]) { return false }
  last = if runs_on(prose, verb) and is_adverb(prose[verb + 1]) { verb + 1 } else { verb }
  prose[last].closing.contains(".")
}
