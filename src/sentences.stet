// Finds where a reader would end each sentence of English prose. Where the reader could either stop
// or go on, the sentence goes on, since a long retake can be spliced in and half a sentence can't.
import ./abbreviations
import ./punctuation { emphasis }
import ./speech_tags
import ./words { Word, closes_quote, opens_quote, stop_after, word_set }

// Words that have a capital only at the start of a sentence. "I" always has one, so it isn't here.
const starters = word_set("""
  a after all also although an and another any anyway are as at because before both but by can
  could did didn't do does don't each even every everybody everyone everything finally for from
  had has have he he'd he'll he's her here his how however if in instead is it it's its just later
  let let's many maybe meanwhile most my neither never no nobody none nor not nothing now of oh on
  once one only or our perhaps please she she'd she'll she's should since so some somebody someone
  something soon still suddenly that that's the their then there there's these they they'd they'll
  they're this those though to until was we we'd we'll we're were what what's when where while who
  why with without would yes yet you you'd you'll you're your
  """)

fn is_initial(word: Word) -> Bool { word.is_letter() and word.closing.starts_with(".") }

// Says whether a word can only be the first of a sentence, unlike a name or a number.
fn is_sure_start(word: Word) -> Bool {
  if opens_quote(word) { return true }
  starters.has(word.key) and not is_initial(word)
}

// Says whether `prose[start]` opens a quotation that closes with no punctuation, as a nickname does
// and a speech doesn't.
fn opens_quoted_phrase(prose: [Word], start: Int) -> Bool {
  if not opens_quote(prose[start]) { return false }
  for at in start..prose.size {
    word = prose[at]
    if word.break_after is not :inline { return false }
    if closes_quote(word) { return stop_after(word) is :unmarked }
    is_abbreviated = stop_after(word) is :period and abbreviations.kind(prose, at) == :leads_on
    if stop_after(word) is not :unmarked and not is_abbreviated { return false }
  }

  false
}

// Says whether `prose[at]` numbers an item of a list, as in "2. Add salt."
fn is_item_number(prose: [Word], at: Int) -> Bool {
  starts_paragraph = at == 0 or prose[at - 1].break_after is not :inline
  starts_paragraph and prose[at].is_number() and prose[at].text.size <= 2
}

// Says whether a word ends something that can have a tag: a speech, or a question or a cry that's
// outside one, as in "_Why me?_ I asked myself."
fn can_take_tag(word: Word) -> Bool {
  closes_quote(word)
    or (not word.is_in_speech and word.closing.chars.any(punctuation.is_question_or_exclamation))
}

fn period_ends_sentence(prose: [Word], at: Int) -> Bool {
  word = prose[at]
  next = prose[at + 1]
  if can_take_tag(word) and speech_tags.is_certain_tag(prose, at + 1) { return false }
  if not word.closing.trim_chars(emphasis).starts_with(".") { return true }
  if closes_quote(word) {
    return abbreviations.kind(prose, at) != :leads_on or is_sure_start(next)
  }

  if is_item_number(prose, at) { return false }
  if word.is_capitalized() and is_initial(word) and is_initial(next) { return false }
  kind = abbreviations.kind(prose, at) else return true
  match kind {
    :leads_on => false
    :before_number => not next.is_number()
    :may_end => is_sure_start(next) and not opens_quoted_phrase(prose, at + 1)
  }
}

// Says whether `prose[at]` closes a quotation or an aside that's only a part of its sentence, as in
// `When he shouted "Stop!" I froze`. Speech that follows a comma or a colon isn't such a part.
fn closes_inset(prose: [Word], at: Int) -> Bool {
  is_aside = prose[at].closing.has(')')
  if not is_aside and not closes_quote(prose[at]) { return false }
  for first in reverse 1..at + 1 {
    word = prose[first]
    before = prose[first - 1]
    if before.break_after is not :inline { return false }
    if (if is_aside { word.opening.has('(') } else { opens_quote(word) }) {
      return before.closing == " "
    }

    if (if is_aside { before.closing.has(')') } else { closes_quote(before) }) { return false }
  }

  false
}

// Decides after a question, a cry or speech that breaks off, any of which a speech tag may follow.
fn utterance_ends_sentence(prose: [Word], at: Int) -> Bool {
  next = prose[at + 1]
  if opens_quote(next) { return true }
  if speech_tags.is_likely_tag(prose, at + 1) { return false }
  has_tag = can_take_tag(prose[at]) and speech_tags.is_possible_tag(prose, at + 1)
  if is_sure_start(next) { return not (has_tag and speech_tags.may_be_name(next)) }
  not (has_tag or closes_inset(prose, at))
}

fn ends_within_paragraph(prose: [Word], at: Int) -> Bool {
  next = prose[at + 1]
  if not prose[at].closing.ends_with(" ") or next.is_lower_case() { return false }
  match stop_after(prose[at]) {
    :period => period_ends_sentence(prose, at)
    :question_or_exclamation => utterance_ends_sentence(prose, at)
    :ellipsis | :dash if closes_quote(prose[at]) => utterance_ends_sentence(prose, at)
    :ellipsis if can_take_tag(prose[at]) =>
      is_sure_start(next) and utterance_ends_sentence(prose, at)
    :ellipsis => is_sure_start(next)
    :dash | :comma | :unmarked => false
  }
}

// A blank line ends a sentence, unless it plainly interrupts one, as a page break can.
fn ends_at_blank_line(prose: [Word], at: Int) -> Bool {
  word = prose[at]
  next = prose[at + 1]
  match stop_after(word) {
    :period => {
      kind = abbreviations.kind(prose, at)
      if next.is_lower_case() and (closes_quote(word) or kind is not none) { return false }
      not (word.closing.trim_chars(emphasis) == "." and kind == :leads_on)
    }
    :comma => false
    :question_or_exclamation | :ellipsis | :dash => not (next.is_lower_case()
      or (closes_quote(word) and speech_tags.is_certain_tag(prose, at + 1)))
    :unmarked => not next.is_lower_case()
  }
}

// Says whether `prose[at]` comes straight after a title and its period, as "Reyes" does in
// "Dr. Reyes". A blank line may be between them, but no heading or scene break.
pub spec fn follows_title(prose: [Word], at: Int) -> Bool {
  0 < at < prose.size
    and abbreviations.is_title(prose[at - 1])
    and match prose[at - 1].break_after {
      :inline => prose[at - 1].closing == ". "
      :paragraph => prose[at - 1].closing == "."
      :section => false
    }
}

// Says whether `prose[at]` begins the tag of a speech, as "she" does in `“Why?” she asked` and
// "Anna" does in `“Why?” Anna asked.` After a period or a blank line, "Anna agreed." may be a
// sentence, and after both, the speech is finished.
pub spec fn begins_tag(prose: [Word], at: Int) -> Bool {
  if not 0 < at < prose.size { return false }
  is_question = words.ends_quoted_question_or_cry(prose[at - 1])
  if not is_question and not words.ends_quoted_statement(prose[at - 1]) { return false }
  if prose[at].is_lower_case() { return true }
  if not speech_tags.is_name_and_verb(prose, at) { return false }
  is_inline = prose[at - 1].break_after is :inline
  if prose[at + 1].key is "asked" | "said" {
    is_question or is_inline
  } else {
    is_question and is_inline
  }
}

// Says whether there's only a space before `prose[at]`, where no reader would stop.
pub spec fn follows_space(prose: [Word], at: Int) -> Bool {
  0 < at < prose.size and prose[at - 1].break_after is :inline and prose[at - 1].closing == " "
}

// Says whether `prose[at]` comes after an ordinary word and its period, and isn't in lower case.
pub spec fn follows_full_stop(prose: [Word], at: Int) -> Bool {
  0 < at < prose.size
    and prose[at - 1].closing == (if prose[at - 1].break_after is :inline { ". " } else { "." })
    and not (prose[at - 1].is_letter() or prose[at - 1].is_number() or prose[at].is_lower_case())
    and abbreviations.kind(prose, at - 1) is none
}

// Says whether `prose[at]` is the first word of a sentence.
pub fn starts_at(prose: [Word], at: Int) -> Bool {
  require 0 <= at < prose.size
  claim if at == 0 or prose[at - 1].break_after is :section { result }
  claim if follows_full_stop(prose, at) { result }
  claim if follows_title(prose, at) { not result }
  claim if begins_tag(prose, at) { not result }
  claim if follows_space(prose, at) { not result }

  if at == 0 { return true }
  match prose[at - 1].break_after {
    :inline => ends_within_paragraph(prose, at - 1)
    :paragraph => ends_at_blank_line(prose, at - 1)
    :section => true
  }
}
