// Reads a manuscript into one list of words, divided into chapters and sentences.
import unicode
import ./chapter_names
import ./headings { Heading }
import ./sentences
import ./span { Span }
import ./words { Word }

// Only the text before the first heading has no heading.
pub data Chapter { heading: Heading?, span: Span }

// Says whether the chapters follow one another from the first word, with no gap or overlap.
spec fn are_consecutive(chapters: [Chapter]) -> Bool {
  (every i in 0..chapters.size { chapters[i].span.start == end_of(chapters[..i]) })
    and every later in 0..chapters.size {
      every earlier in 0..later { chapters[earlier].span.end <= chapters[later].span.start }
    }
}

spec fn end_of(chapters: [Chapter]) -> Int { chapters.last()?.span.end else 0 }

pub type Book {
  pub readonly words: List<Word>,
  pub readonly starts_sentence: List<Bool>,  // One for each word.
  pub readonly chapters: List<Chapter>,
} where starts_sentence.size == words.size
  // Each word is in exactly one chapter, and no sentence is in two.
  claim are_consecutive(@chapters) and end_of(@chapters) == @words.size
  claim every chapter in @chapters {
    chapter.span.end <= @words.size
      and @starts_sentence[chapter.span.start]
      and (chapter.span.end == @words.size or @starts_sentence[chapter.span.end])
  }

const front_matter = "Front matter"

pub fn Chapter.title(self) -> Str {
  if @heading is some(heading) { heading.text } else { front_matter }
}

pub fn Book.has_headings(self) -> Bool { @chapters.any(chapter => chapter.heading is not none) }

// Returns the chapters that a note may mean. There can be several, as when each part of the book
// has a chapter 1. A manuscript with no headings is one chapter, whatever the note calls it.
pub fn Book.chapters_named(self, text: Str) -> List<Chapter> {
  claim every chapter in result { @chapters.has(chapter) }
  claim every chapter in @chapters {
    if chapter.heading is some(heading) {
      result.has(chapter) == heading.answers_to(chapter_names.names_of(text))
    }
  }

  if not @has_headings() { return @chapters }
  names = chapter_names.names_of(text)
  is_front = names.has(:number(0)) or names == chapter_names.names_of(front_matter)
  @chapters.filter(chapter => if chapter.heading is some(heading) {
    heading.answers_to(names)
  } else {
    is_front
  })
}

pub fn Book.chapter_at(self, at: Int) -> read Chapter {
  claim if 0 <= at < @words.size {
    @chapters.has(result) and result.span.start <= at < result.span.end
  }

  @chapters[@chapters.partition_point(chapter => chapter.span.end <= at)]
}

pub fn Book.starts_chapter(self, at: Int) -> Bool {
  require 0 <= at < @words.size
  claim result == not any chapter in @chapters { chapter.span.start < at < chapter.span.end }

  @chapter_at(at).span.start == at
}

type Line = blank | scene_break | heading(Heading) | prose

// `current` is the heading of the chapter that the line follows.
fn classify(lines: [Text], at: Int, current: Heading?) -> Line {
  line = unicode.trim(lines[at])
  if line.is_empty() { return :blank }
  if line.chars.all(c => c is ' ' | '*' | '#' | '-' | '=' | '_' | '~' | '•' | '⁂') {
    return :scene_break
  }

  if headings.read(lines, at, current) is some(heading) { :heading(heading) } else { :prose }
}

type Reader {
  words: List<Word> = [],
  chapters: List<Chapter> = [],
  heading: Heading? = none,  // Of the chapter that's being read.
  paragraph: Text = "",      // The lines of prose that aren't in `words` yet.
  paragraph_line: Int = 1,
}
  claim are_consecutive(@chapters)
  claim every chapter in @chapters {
    chapter.span.end <= @words.size and @words[chapter.span.end - 1].break_after is :section
  }

spec fn Reader.is_between_sections(self) -> Bool {
  if @words.last() is some(last) { last.break_after is :section } else { true }
}

fn Reader.add_prose(edit self, line: Str, number: Int) {
  if @paragraph.is_empty() { @paragraph_line = number }
  @paragraph.add("{line}\n")
}

fn Reader.end_paragraph(edit self) {
  @words.append(words.split(@paragraph, @paragraph_line))
  @paragraph.clear()
}

fn Reader.end_section(edit self) {
  @end_paragraph()
  if edit @words.last() is some(last) { last.break_after = :section }
}

fn Reader.end_chapter(edit self) {
  proved require @is_between_sections()

  start = @chapters.last()?.span.end else 0
  if start == @words.size { return }
  @chapters.push(Chapter { heading: @heading, span: Span { start, end: @words.size } })
}

// Says whether a heading only divides the chapter, as "## Noon" does below "# Chapter 1". A
// plain "Chapter 1" ranks as if it had that one #.
fn Reader.is_subheading(self, heading: Heading) -> Bool {
  @heading is some(current)
    and current.is_numbered()
    and max(current.depth, 1) < heading.depth
    and not heading.text.lower_ascii().starts_with("chapter")
}

// The narrator reads a heading aloud, so its words are in the chapter too.
fn Reader.add_heading(edit self, heading: Heading, number: Int) {
  @end_section()
  if not @is_subheading(heading) {
    @end_chapter()
    @heading = heading
  }

  @add_prose(heading.text, number)
  @end_section()
}

pub fn read(manuscript: Str) -> Book {
  // The narrator never has to start or stop between a title and the name after it.
  claim every at in 0..result.words.size {
    if sentences.follows_title(result.words, at) { not result.starts_sentence[at] }
  }

  // Nor between a speech and its tag, or where there's no punctuation.
  claim every at in 0..result.words.size {
    if sentences.begins_tag(result.words, at) or sentences.follows_space(result.words, at) {
      not result.starts_sentence[at]
    }
  }

  // Nor to read on past a plain full stop.
  claim every at in 0..result.words.size {
    if sentences.follows_full_stop(result.words, at) { result.starts_sentence[at] }
  }

  lines = words.lines(manuscript)
  var reader = Reader {}
  for at, line in lines {
    match classify(lines, at, reader.heading) {
      :blank => reader.end_paragraph()
      :scene_break => reader.end_section()
      :heading(heading) => reader.add_heading(heading, at + 1)
      :prose => reader.add_prose(line, at + 1)
    }
  }

  reader.end_section()
  reader.end_chapter()
  starts_sentence = List.filled_by(reader.words.size, at => sentences.starts_at(reader.words, at))
  Book { words: take reader.words, starts_sentence, chapters: take reader.chapters }
}
