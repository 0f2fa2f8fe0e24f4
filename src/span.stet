// Runs of whole frames.

// The frames from `start` up to `end`, which isn't one of them.
pub data Span { start: Int, end: Int } where start <= end

pub fn Span.size(self) -> Int { @end - @start }

pub fn Span.has(self, frame: Int) -> Bool { @start <= frame < @end }

// Returns the frames that both have, or none if there aren't any.
pub fn Span.overlap(self, other: Span) -> Span? {
  (start, end) = (max(@start, other.start), min(@end, other.end))
  if start < end { Span { start, end } } else { none }
}

// Returns the runs of frames in `whole` that none of the spans has, in order.
pub fn uncovered(spans: [Span], whole: Span) -> List<Span> {
  var holes = List<Span>(), reached = whole.start
  for span in spans.sorted_by(each => each.start) {
    if span.start >= whole.end { break }
    if span.start == span.end { continue }
    if span.start > reached { holes.push(Span { start: reached, end: span.start }) }
    reached = max(reached, span.end)
  }

  if reached < whole.end { holes.push(Span { start: reached, end: whole.end }) }
  holes
}
