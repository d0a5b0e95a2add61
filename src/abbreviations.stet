// The abbreviations whose period may not end a sentence. An entry with a capital only matches a
// capitalized word, so "Sat." is a day and "sat." isn't.
import ./words { Word, closes_quote, opens_quote, stop_after, word_set }

pub type Kind =
  | leads_on       // Something always follows, as after "Dr."
  | before_number  // An abbreviation only if a number follows, as in "No. 5"
  | may_end        // Its period may also be the sentence's, as with "etc."

const leads_on = word_set("""
  Mr Mrs Ms Mx Messrs Mme Mlle Dr Drs Prof Rev Fr Msgr Hon Pres Gov Sen Rep Amb Atty
  Gen Col Maj Capt Cmdr Cdr Adm Brig Lt Lieut Sgt Cpl Pvt Pfc Det Insp Supt Mt
  Mmes Mgr Revd Rt Asst Cpt Cdre Pte Spc Ssgt Ofc
  e.g i.e cf viz vs
  """)

const before_number = word_set("""
  no nos art est fig figs rm rte sect tel Jan Feb Mar Apr Jun Jul Aug Sep Sept Oct Nov Dec
  """)

const may_end = word_set("""
  Jr Mons Sr Sra Srta Esq St Ste Ave Blvd Rd Ln Sq Hwy Ft Inc Ltd Co Corp Bros Dept Univ Assn
  Mon Tue Tues Wed Thu Thur Thurs Fri Sat Sun Wm Geo Chas Thos
  etc al approx ca vol vols ch chap pp ed apt ext ft lb lbs oz yd mi hr hrs min sec mph b.sc m.sc ph.d
  """)

fn is_listed(list: Set<Text>, key: Str, is_capitalized: Bool) -> Bool {
  if list.has(key) { return true }
  is_capitalized
    and not key.is_empty()
    and key.is_ascii()
    and list.has("{key[..1].upper_ascii()}{key[1..]}")
}

// Says whether a word is one such as "Dr", by itself and whatever is around it.
pub spec fn is_title(word: Word) -> Bool {
  word.is_capitalized() and not word.is_letter() and is_listed(leads_on, word.key, true)
}

// Returns the word before `words[at]` in its paragraph. Earlier paragraphs have no say in how an
// abbreviation is read.
fn word_before(words: [Word], at: Int) -> read Word? {
  before = try words.get(at - 1)
  if before.break_after is :inline { before } else { none }
}

fn may_open_sentence(words: [Word], at: Int) -> Bool {
  before = word_before(words, at) else return true
  match stop_after(before) {
    :period | :question_or_exclamation => true
    :ellipsis | :dash => closes_quote(before) or opens_quote(words[at])
    :comma | :unmarked => false
  }
}

// Says which kind of abbreviation ends with `words[at]`, if any, given that a period follows it.
pub fn kind(words: [Word], at: Int) -> Kind? {
  // "e.g" and "Ph.D" are two words each, but a word such as the "Col" of "Lt.Col" stands by itself.
  stands_alone = words[at].is_capitalized() and not words[at].is_letter()
  is_joined = word_before(words, at)?.closing is some(".") and not stands_alone
  first = if is_joined { at - 1 } else { at }
  key = words[first..at + 1].map(word => word.key).join(".")
  is_capitalized = words[first].is_capitalized()
  if is_listed(leads_on, key, is_capitalized) { return :leads_on }
  if is_listed(before_number, key, is_capitalized) { return :before_number }
  if is_listed(may_end, key, is_capitalized) { return :may_end }

  // The "Sc" of "B.Sc" is nothing by itself.
  if word_before(words, at) is some(before) and before.closing == "." {
    if may_end.has("{before.key}.{words[at].key}") { return :may_end }
  }

  // "Smith v. Jones" is a lawsuit, but "Henry V." is a king.
  if key == "v" and not is_capitalized { return :leads_on }

  // A lone letter is an initial, or ends something like "p.m.", unless it's the pronoun that
  // ends "So did I."
  is_pronoun = key == "i" and not may_open_sentence(words, at)
  if words[at].is_letter() and not is_pronoun { :may_end } else { none }
}
