// Decides whether a line of the manuscript is a heading or prose. The first rule that fits wins.
//
// By itself (`read_alone`), a line is:
//   1. a heading, if it has "# " and a word
//   2. prose, if it doesn't begin with a label such as "Chapter 2" or "Prologue"
//   3. prose, if it reads like prose, as "Chapter 11. That was it." does
//
// Where it stands (`is_heading_in_place`), any other line is:
//   4. prose, if it's past the front matter, and opens a sentence with a word such as "Preface"
//   5. a heading, if it's just a label, on a paragraph's first line
//   6. prose, if its sentence goes on in the next line
//   7. prose, if it carries on the sentence of the line before
//   8. a heading
import unicode
import ./abbreviations
import ./chapter_names { Label, Name, title_of }
import ./sentences
import ./words { Word, stop_after }

pub data Heading {
  text: Text,
  depth: Int,  // How many # it begins with.
  names: List<Name>,
}

pub fn Heading.is_numbered(self) -> Bool { @names.any(name => name is :number(_)) }
pub fn Heading.answers_to(self, names: [Name]) -> Bool { names.any(name => @names.has(name)) }

// A line that would be a heading if it stood by itself. Only one with a # can lack a label.
data Candidate { text: Text, depth: Int, words: List<Word>, label: Label? }

// A heading answers to all of its words, to its label, and to the title after its label.
fn Candidate.heading(self) -> Heading {
  var names: List<Name> = [title_of(@words)]
  if @label is some(label) {
    names.push(label.name)
    if label.end < @words.size { names.push(title_of(@words[label.end..])) }
  }

  Heading { text: @text, depth: @depth, names }
}

// Returns the heading that `lines[at]` is, if any. `current` is the heading of the chapter that the
// line follows.
pub fn read(lines: [Text], at: Int, current: Heading?) -> Heading? {
  line = try read_alone(unicode.trim(lines[at]))
  if line.depth == 0 and not is_heading_in_place(line, lines, at, current) { return none }
  line.heading()
}

// Applies rules 1 to 3, and returns none for prose.
fn read_alone(line: Str) -> Candidate? {
  trimmed = line.trim()
  depth = trimmed.skip(0, "#")
  if depth > 0 and trimmed[depth..].starts_with(" ") {
    text = without_closing_marks(trimmed[depth..]).trim()
    marked = words.split(text)
    if marked.is_empty() { return none }
    return Candidate { text, depth, label: chapter_names.find_label(marked), words: marked }
  }

  if not begins_with_label_word(trimmed) { return none }
  plain = words.split(trimmed)
  label = try chapter_names.find_label(plain)
  if reads_like_prose(plain, label) { return none }
  Candidate { text: trimmed, depth: 0, words: plain, label }
}

// Applies rules 4 to 8 to `line`, which was read from `lines[at]`.
fn is_heading_in_place(line: Candidate, lines: [Text], at: Int, current: Heading?) -> Bool {
  is_past_front = current is some(chapter) and (chapter.is_numbered() or chapter.depth > 0)
  if is_past_front and is_front_label_in_sentence(line.words) { return false }

  // Wrapping wouldn't end a paragraph's first line after just a label.
  before = prose_at(lines, at - 1)
  if before.is_empty() and line.label?.end == line.words.size { return true }
  if prose_at(lines, at + 1).first() is some(next) and next.is_lower_case() { return false }
  not continues_sentence(before, line)
}

// Returns the words of a neighboring line, or no words if it would be a heading by itself.
fn prose_at(lines: [Text], at: Int) -> List<Word> {
  line = lines.get(at) else return []
  if read_alone(line) is none { words.split(line) } else { [] }
}

// Drops the marks that end "## Rain ##", but not the # of "C#".
fn without_closing_marks(text: Str) -> Str {
  bare = text.trim_end_chars("#")
  if bare.trim_end().size < bare.size { bare } else { text }
}

// For rule 2. Without a #, a label has to begin with a word such as "Chapter", with a capital and
// no quote before it. This also spares most lines from being split into words here.
fn begins_with_label_word(text: Str) -> Bool {
  first = text[..text.bytes.find_where(b => not b.is_letter()) else text.size]
  key = first.lower_ascii()
  first != key and (key == "chapter" or chapter_names.part_names.has(key))
}

// Rule 3, which README.md gives in full. `Chapter 1, “Dreams,” follows` fits it too.
fn reads_like_prose(line: [Word], label: Label) -> Bool {
  not is_in_capitals(line[0])
    and any at in 0..line.size { is_sure_prose_word(line, at) }
    and (line[label.end - 1].closing.has(',')
      or any at in label.end..line.size { has_full_stop(line, at) })
}

// For rule 4. Says whether a line begins with the name of some front matter, and goes on as a
// sentence would, as "Dedication. That was what he lacked" does.
fn is_front_label_in_sentence(line: [Word]) -> Bool {
  [first, second, ..] = line else return false
  chapter_names.front_part_names.has(first.key)
    and chapter_names.has_separator(first)
    and has_prose_word(line)
    and (first.closing.has('.') or second.is_lower_case())
}

// Rule 7. Says whether a line carries on from the words before it, as "Chapter 2." does from "as
// told in".
fn continues_sentence(before: [Word], line: Candidate) -> Bool {
  last = before.last() else return false
  if last.closing is not "" | "," | "'" | "’" { return false }
  if last.is_lower_case() and last.closing is "" | "," { return true }

  // A title or a signature may end in a name too, so both lines have to look like prose.
  is_punctuated = last.opening.has('(') or last.closing != ""
  (is_punctuated or has_prose_word(before)) and could_end_sentence(line)
}

// Says whether a line could be the rest of a sentence, as "Chapter 2. It was dull." could.
// "CHAPTER II." and "Chapter 2: Rain" couldn't.
fn could_end_sentence(line: Candidate) -> Bool {
  if is_in_capitals(line.words[0]) or line.text.has(':') { return false }
  has_prose_word(line.words)
    or line.words.any(word => word.closing.chars.any(c => c is '.' | '?' | '!'))
}

fn is_in_capitals(word: Word) -> Bool { word.text == word.text.upper_ascii() }

// Words that a title may leave in lower case.
const minor_words: List<Text> = [
  "a", "an", "and", "as", "at", "but", "by", "for", "from", "in", "of", "on", "or", "the", "to",
  "with",
]

// Says whether a line has a word that a title would have given a capital. That's enough for rules 4
// and 7, which have the line's place to go by too.
fn has_prose_word(line: [Word]) -> Bool {
  line.any(word => word.is_lower_case() and not minor_words.has(word.key))
}

// Titles leave these in lower case too, as in "Once upon a Time". So they may hint that a line is
// prose, but don't show it.
const rarer_minor_words: List<Text> = ["de", "into", "nor", "onto", "upon", "via", "von", "vs"]

// Says whether `line[at]` is a word that no title leaves in lower case, as rule 3 needs. The end of
// a word such as "Twenty-one" isn't one.
fn is_sure_prose_word(line: [Word], at: Int) -> Bool {
  has_prose_word(line[at..at + 1])
    and not rarer_minor_words.has(line[at].key)
    and line.get(at - 1)?.closing is not some("-")
}

fn has_full_stop(line: [Word], at: Int) -> Bool {
  if stop_after(line[at]) is not :period { return false }
  if at + 1 == line.size { return abbreviations.kind(line, at) != :leads_on }
  sentences.starts_at(line, at + 1)
}
