// Runs of whole frames.

// The frames from `start` up to `end`, which isn't one of them.
pub data Span { start: Int, end: Int } where start <= end

pub fn Span.size(self) -> Int { @end - @start }

pub fn Span.has(self, frame: Int) -> Bool { @start <= frame < @end }

// Returns the frames that both have, or none if there aren't any.
pub fn Span.overlap(self, other: Span) -> Span? {
  (start, end) = (max(@start, other.start), min(@end, other.end))
  if start < end { Span { start, end } } else { none }
}

pub spec fn is_covered(spans: [Span], frame: Int) -> Bool {
  any span in spans { span.start <= frame < span.end }
}

// Whether these frames of `whole` are all uncovered, and can't be extended either way.
spec fn is_hole(spans: [Span], whole: Span, hole: Span) -> Bool {
  whole.start <= hole.start < hole.end <= whole.end
    and (every frame in hole.start..hole.end { not is_covered(spans, frame) })
    and (hole.start == whole.start or is_covered(spans, hole.start - 1))
    and (hole.end == whole.end or is_covered(spans, hole.end))
}

// Holes that leave no frame unaccounted for are all the holes that there are.
proof fn has_every_hole(spans: [Span], whole: Span, holes: [Span]) {
  require every hole in holes { is_hole(spans, whole, hole) }
  require every frame in whole.start..whole.end {
    is_covered(spans, frame) or is_covered(holes, frame)
  }

  claim every hole: Span {
    if is_hole(spans, whole, hole) { holes.has(hole) }
  }
}

// Returns the runs of frames in `whole` that none of the spans has, in order.
pub fn uncovered(spans: [Span], whole: Span) -> List<Span> {
  claim every hole: Span { result.has(hole) == is_hole(spans, whole, hole) }

  var holes = List<Span>(), reached = whole.start
  in_order = spans.sorted_by(each => each.start)
  for at, span in in_order {
    invariant reached == whole.start or (reached > whole.start and is_covered(spans, reached - 1))
    invariant every done in in_order[..at] { done.start == done.end or done.end <= reached }
    invariant every frame in whole.start..reached {
      is_covered(spans, frame) or is_covered(holes, frame)
    }

    if span.start >= whole.end { break }
    if span.start == span.end { continue }
    if span.start > reached { holes.push(Span { start: reached, end: span.start }) }
    reached = max(reached, span.end)
  }

  if reached < whole.end { holes.push(Span { start: reached, end: whole.end }) }
  proof has_every_hole(spans, whole, holes)
  holes
}
