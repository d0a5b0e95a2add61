// The abbreviations whose period may not end a sentence.
//
// Write an entry without its last period. It may be two words with a period between them, as
// `e.g` and `M.Phil` are, but no more. Only the case of its first letter counts:
// - With a capital, it only matches a capitalized word, so "Sat." is a day and "sat." isn't.
// - In lower case, it matches in any case. So `ph.d` matches both "Ph.D." and "ph.d."
// - But a capital letter by itself is always an initial. So `v` matches in "Smith v. Jones", and
//   not in "Henry V."
import ./words { Word, closes_quote, opens_quote, stop_after }

pub type Kind =
  | leads_on       // Something always follows, as after "Dr."
  | before_number  // An abbreviation only if a number follows, as in "No. 5"
  | may_end        // Its period may also be the sentence's, as with "etc."

const leads_on = entries("""
  Mr Mrs Ms Mx Messrs Mme Mlle Dr Drs Prof Rev Fr Msgr Hon Pres Gov Sen Rep Amb Atty
  Gen Col Maj Capt Cmdr Cdr Adm Brig Lt Lieut Sgt Cpl Pvt Pfc Det Insp Supt Mt
  Mmes Mgr Revd Rt Asst Cpt Cdre Pte Spc Ssgt Ofc
  e.g i.e cf viz v vs
  """)

const before_number = entries("""
  no nos art est fig figs rm rte sect tel Jan Feb Mar Apr Jun Jul Aug Sep Sept Oct Nov Dec
  """)

const may_end = entries("""
  Jr Mons Sr Sra Srta Esq St Ste Ave Blvd Rd Ln Sq Hwy Ft Inc Ltd Co Corp Bros Dept Univ Assn
  Mon Tue Tues Wed Thu Thur Thurs Fri Sat Sun Wm Geo Chas Thos
  etc al approx ca vol vols ch chap pp ed apt ext ft lb lbs oz yd mi hr hrs min sec mph
  b.sc m.sc ph.d
  """)

// Words' keys are in lower case, so each entry is kept that way too, after its first letter.
fn entries(list: Str) -> Set<Text> {
  Set.of(list.words().map(entry => "{entry[..1]}{entry[1..].lower_ascii()}"))
}

fn is_listed(list: Set<Text>, key: Str, is_capitalized: Bool) -> Bool {
  if list.has(key) { return true }
  is_capitalized
    and not key.is_empty()
    and key.is_ascii()
    and list.has("{key[..1].upper_ascii()}{key[1..]}")
}

fn look_up(key: Str, is_capitalized: Bool) -> Kind? {
  if is_listed(leads_on, key, is_capitalized) { return :leads_on }
  if is_listed(before_number, key, is_capitalized) { return :before_number }
  if is_listed(may_end, key, is_capitalized) { :may_end } else { none }
}

// Says whether a word is one such as "Dr", by itself and whatever is around it.
pub spec fn is_title(word: Word) -> Bool {
  word.is_capitalized() and not word.is_letter() and is_listed(leads_on, word.key, true)
}

// Returns the word before `words[at]` in its paragraph. Earlier paragraphs have no say in how an
// abbreviation is read.
fn word_before(words: [Word], at: Int) -> read Word? {
  before = try words.get(at - 1)
  if before.break_after is :inline { before } else { none }
}

fn may_open_sentence(words: [Word], at: Int) -> Bool {
  before = word_before(words, at) else return true
  match stop_after(before) {
    :period | :question_or_exclamation => true
    :ellipsis | :dash => closes_quote(before) or opens_quote(words[at])
    :comma | :unmarked => false
  }
}

// Returns the kind of the entry that ends with `words[at]`, as one word or else as two.
fn listed_kind(words: [Word], at: Int) -> Kind? {
  word = words[at]
  is_joined = word_before(words, at)?.closing is some(".")

  // A word with a capital stands by itself even after a period, as the "Col" of "Lt.Col" does. One
  // in lower case doesn't, as the "v" of "i.v" doesn't. A lone capital is no entry, wherever it is.
  stands_alone = if word.is_capitalized() { not word.is_letter() } else { not is_joined }
  if stands_alone and look_up(word.key, word.is_capitalized()) is some(found) { return found }
  if not is_joined { return none }
  first = words[at - 1]
  look_up("{first.key}.{word.key}", first.is_capitalized())
}

// Says which kind of abbreviation ends with `words[at]`, if any, given that a period follows it.
pub fn kind(words: [Word], at: Int) -> Kind? {
  if listed_kind(words, at) is some(found) { return found }

  // A lone letter is an initial, or ends something like "p.m.", unless it's the pronoun that
  // ends "So did I."
  is_pronoun = words[at].key == "i" and not may_open_sentence(words, at)
  if words[at].is_letter() and not is_pronoun { :may_end } else { none }
}
