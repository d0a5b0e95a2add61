// Lays out the pickup sheet as plain text.
import printf
import unicode
import unicode/wrapping
import ./book { Book, Chapter }
import ./marks
import ./notes { Mistake, Note }
import ./places
import ./plan { Plan, SetAside, has_faults_in_order }
import ./retakes { Pickup, Retake }
import ./span { Span }
import ./words { Word }

const page_width = 76
const max_places_listed = 5
const context_words = 4  // On each side of a place that's listed.

// Adds text that's wrapped to the page, with `lead` before its first row and as many spaces before
// the others. All that comes from the files goes through here, so none of it can drive a terminal.
fn add_wrapped(edit page: Text, lead: Str, text: Str) {
  var margin = Text(lead)
  for line in text.split('\n') {
    safe = printf.replace_control_chars(unicode.words(line).join(" "))
    if safe.is_empty() {
      page.add("\n")
      continue
    }

    for row in wrapping.at_spaces(
      safe,
      F64(page_width - lead.size),
      word => F64(unicode.display_width(word)),
    ) {
      page.add("{margin}{row}\n")
      margin = " ".repeat(lead.size)
    }
  }
}

fn add_title(edit page: Text, title: Str) {
  page.add("\n\n")
  add_wrapped(edit page, "", title)
  page.add("=".repeat(min(unicode.display_width(title), page_width)) + "\n")
}

fn describe(pickup: Pickup) -> Text {
  mistake = pickup.mistake
  if mistake.kind is :throughout { return "[see note {pickup.note.line}] \"{mistake.words}\"" }
  comment = if mistake.comment.is_empty() { "" } else { ": {mistake.comment}" }
  "[note {pickup.note.line}] {mistake.time} \"{mistake.words}\"{comment}"
}

// Returns what the narrator reads, before it's wrapped to the page.
fn script_of(book: Book, retake: Retake) -> Text {
  proved require has_faults_in_order(retake)
  claim result.bytes
    == marks.printed(
      book,
      retake.passage,
      retake.pickups.map(pickup => pickup.fault),
      "\n\n",
      retake.passage.end,
    ).trim_end()

  marks.marked_text(book, retake.passage, retake.pickups.map(pickup => pickup.fault), "\n\n")
}

fn add_retake(edit page: Text, book: Book, retake: Retake, number: Int) {
  proved require has_faults_in_order(retake)

  page.add("\nRetake {number} (manuscript line {book.words[retake.passage.start].line})\n\n")
  add_wrapped(edit page, "    ", script_of(book, retake))
  page.add("\n")
  var described = Set<Int>()  // An `all` note may have several places here.
  for pickup in retake.pickups {
    if described.add(pickup.note.line) { add_wrapped(edit page, "  * ", describe(pickup)) }
  }
}

fn add_whole_line(edit page: Text, note: Note) {
  page.add("\n")
  add_wrapped(edit page, "  * ", "[note {note.line}] {note.text}")
}

// Maps each note's line to a retake's number for each place that the note marks, in book order.
fn retakes_by_note(plan: Plan) -> Map<Int, List<Int>> {
  var numbers = Map<Int, List<Int>>()
  for index, retake in plan.retakes {
    for pickup in retake.pickups { numbers.get_or_insert(pickup.note.line, []).push(index + 1) }
  }

  numbers
}

fn describe_places(take numbers: List<Int>) -> Text {
  place_count = numbers.size.with_noun("place", "places")
  numbers.dedup()
  noun = if numbers.size == 1 { "retake" } else { "retakes" }
  "{place_count}, in {noun} {numbers.map(number => "{number}").join(", ")}."
}

fn add_throughout(edit page: Text, book: Book, plan: Plan) {
  page.add("\nThroughout:\n")
  by_note = retakes_by_note(plan)
  for item in plan.throughout {
    add_whole_line(edit page, item.note)
    if item.excepted is some(fault) {
      page.add("    Spared on manuscript line {book.words[fault.start].line}.\n")
    } else {
      numbers = by_note.get(item.note.line) else panic("a listed `all` note marks some place")
      add_wrapped(edit page, "    ", describe_places(numbers))
    }
  }
}

fn is_joined_to_next(word: Word) -> Bool {
  word.break_after is :inline and not word.closing.has(' ')
}

// Adds a few words on each side, without stopping inside something like "p.m." or "well-known".
fn context_around(book: Book, chapter: Chapter, quote: Span) -> Span {
  var start = max(quote.start - context_words, chapter.span.start)
  var end = min(quote.end + context_words, chapter.span.end)
  while start > chapter.span.start and is_joined_to_next(book.words[start - 1]) { start -= 1 }
  while end < chapter.span.end and is_joined_to_next(book.words[end - 1]) { end += 1 }
  Span { start, end }
}

// Each place is written as a longer quote, which can be pasted into the note to choose it.
fn add_places(edit page: Text, book: Book, mistake: Mistake, found: [Size]) {
  for place in found.first_items(max_places_listed) {
    chapter = book.chapter_at(place)
    context =
      context_around(book, chapter, Span { start: place, end: place + mistake.quote.keys.size })
    marked = marks.marked_text(book, context, [places.fault_at(mistake.quote, place)], " / ")
    quote = marked.replace("|", "/")  // In a note, a bar would end the quote.
    add_wrapped(edit page, "    - ", "{chapter.title()}, line {book.words[place].line}: {quote}")
  }

  if found.size > max_places_listed {
    page.add("    - and {found.size - max_places_listed} more\n")
  }
}

fn add_set_aside(edit page: Text, book: Book, item: SetAside) {
  add_whole_line(edit page, item.note)
  match item.reason {
    :unreadable(flaw) => add_wrapped(edit page, "    ", flaw.message)
    :no_such_chapter(_) =>
      page.add("    The manuscript has no such chapter. Its chapters are listed below.\n")
    :bad_range(_) => page.add("    Each end has to name one chapter, in book order.\n")
    :not_found(_, []) => page.add("    These words aren't in the manuscript.\n")
    :not_found(mistake, elsewhere) => {
      page.add("    These words aren't in that chapter, but they are here:\n")
      add_places(edit page, book, mistake, elsewhere)
    }
    :several_places(mistake, found) => {
      page.add("    These words fit {found.size} places. Quote more, to choose one:\n")
      add_places(edit page, book, mistake, found)
    }
    :spares_nothing => page.add("    This spares nothing.\n")
    :all_spared => page.add("    Every place is spared.\n")
  }
}

fn summary(plan: Plan) -> Text {
  timed = plan.retakes.sum(retake => retake.pickups.count(pickup => pickup.mistake.kind is :timed))
  exceptions = plan.throughout.count(item => item.excepted is not none)
  placed = timed + plan.throughout.size - exceptions
  total = (placed + exceptions + plan.set_aside.size).with_noun("note", "notes")
  var text = "{total}: {placed.with_commas()} in {plan.retakes.size.with_noun("retake", "retakes")}"
  if exceptions > 0 {
    text.add(", {exceptions.with_noun("exception", "exceptions")}")
  }

  "{text}, {plan.set_aside.size.with_commas()} set aside."
}

pub fn render(book: Book, plan: Plan) -> Text {
  proved require every retake in plan.retakes { has_faults_in_order(retake) }

  var page = "PICKUP SHEET\n{summary(plan)}\n", chapter_end = 0
  if not plan.retakes.is_empty() {
    page.add("Read each passage whole. Faulty words are [[marked]].\n")
  }

  if not plan.throughout.is_empty() { add_throughout(edit page, book, plan) }
  for index, retake in plan.retakes {
    if retake.passage.start >= chapter_end and book.has_headings() {
      chapter = book.chapter_at(retake.passage.start)
      add_title(edit page, chapter.title())
      chapter_end = chapter.span.end
    }

    add_retake(edit page, book, retake, index + 1)
  }

  if not plan.set_aside.is_empty() { add_title(edit page, "SET ASIDE: for a person to resolve") }
  for item in plan.set_aside { add_set_aside(edit page, book, item) }
  if plan.set_aside.any(item => item.reason is :no_such_chapter(_)) {
    page.add("\nThe manuscript's chapters:\n")
    for chapter in book.chapters { add_wrapped(edit page, "    ", chapter.title()) }
  }

  page
}
