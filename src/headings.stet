// Recognizes a chapter's heading.
import ./abbreviations
import ./chapter_names { Name }
import ./sentences
import ./words { Word, stop_after }

pub data Heading {
  text: Text,
  depth: Int,  // How many # it begins with.
  names: List<Name>,
}

pub fn Heading.is_numbered(self) -> Bool { @names.any(name => name is :number(_)) }

pub fn Heading.answers_to(self, names: [Name]) -> Bool { names.any(name => @names.has(name)) }

// Says whether a line is a label with no title after it.
pub fn is_bare_label(line: Str) -> Bool {
  parts = words.split(line)
  chapter_names.find_label(parts) is some(label) and label.end == parts.size
}

// Drops the marks that end "## Rain ##", but not the # of "C#".
fn without_closing_marks(text: Str) -> Str {
  bare = text.trim_end_chars("#")
  if bare.trim_end().size < bare.size { bare } else { text }
}

// Returns the heading that a line would be, if it stood by itself.
pub fn read(line: Str) -> Heading? {
  trimmed = line.trim()
  depth = trimmed.skip(0, "#")
  is_marked = depth > 0 and trimmed[depth..].starts_with(" ")
  text = if is_marked { without_closing_marks(trimmed[depth..]).trim() } else { trimmed }
  if not is_marked and not has_label_word(text) { return none }
  parts = words.split(text)
  if parts.is_empty() { return none }

  var names: List<Name> = [chapter_names.title_of(parts)]
  if chapter_names.find_label(parts) is some(label) {
    if not is_marked and reads_like_prose(parts, label.end) { return none }
    names.push(label.name)
    if label.end < parts.size { names.push(chapter_names.title_of(parts[label.end..])) }
  } else if not is_marked {
    return none
  }

  Heading { text, depth, names }
}

// Without a #, a heading has to begin with a word such as "Chapter", and no quote before it.
fn has_label_word(text: Str) -> Bool {
  first = text[..text.bytes.find_where(b => not b.is_letter()) else text.size]
  key = first.lower_ascii()
  first != key and (key == "chapter" or chapter_names.part_names.has(key))
}

// Words that a title may leave in lower case.
const minor_words: List<Text> = [
  "a", "an", "and", "as", "at", "but", "by", "for", "from", "in", "of", "on", "or", "the", "to",
  "with",
]

// Says whether a line has a word that a title would have given a capital.
pub fn has_prose_word(line: [Word]) -> Bool {
  line.any(word => word.is_lower_case() and not minor_words.has(word.key))
}

// Titles leave these in lower case too, as in "Once upon a Time". So they may hint that a line is
// prose, but don't show it.
const rarer_minor_words: List<Text> = ["de", "into", "nor", "onto", "upon", "via", "von", "vs"]

// Says whether `line[at]` is a word that no title leaves in lower case. The end of a word such as
// "Twenty-one" isn't one.
fn is_sure_prose_word(line: [Word], at: Int) -> Bool {
  has_prose_word(line[at..at + 1])
    and not rarer_minor_words.has(line[at].key)
    and line.get(at - 1)?.closing is not some("-")
}

fn has_full_stop(line: [Word], at: Int) -> Bool {
  if stop_after(line[at]) is not :period { return false }
  if at + 1 == line.size { return abbreviations.kind(line, at) != :leads_on }
  sentences.starts_at(line, at + 1)
}

// Says whether a line that begins with a label is prose all the same, as `Chapter 11. That was it.`
// and `Chapter 1, “Dreams,” follows` are.
fn reads_like_prose(line: [Word], label_end: Int) -> Bool {
  line[0].text != line[0].text.upper_ascii()
    and any at in 0..line.size { is_sure_prose_word(line, at) }
    and (line[label_end - 1].closing.has(',')
      or any at in label_end..line.size { has_full_stop(line, at) })
}

// Says whether a line that begins with a label could be the rest of a sentence, as "Chapter 2. It
// was dull." could. "CHAPTER II." and "Chapter 2: Rain" couldn't.
pub fn could_end_sentence(line: Str) -> Bool {
  parts = words.split(line)
  first = parts.first() else return false
  if first.text == first.text.upper_ascii() or line.has(':') { return false }
  has_prose_word(parts) or parts.any(word => word.closing.chars.any(c => c is '.' | '?' | '!'))
}

// Says whether a line begins with the name of some front matter, and goes on as a sentence would,
// as "Dedication. That was what he lacked." does.
pub fn is_front_label_in_prose(line: Str) -> Bool {
  parts = words.split(line)
  [first, second, ..] = parts else return false
  chapter_names.front_part_names.has(first.key)
    and chapter_names.has_separator(first)
    and has_prose_word(parts)
    and (first.closing.has('.') or second.is_lower_case())
}
