// A run of the book's words, from position `start` up to but not including `end`.
pub data Span { start: Size, end: Size } where start < end

pub fn Span.holds(self, other: Span) -> Bool { @start <= other.start and other.end <= @end }
