// When each clip is on screen. Clips with nothing but razor cuts between them count as one.
import ./appearances { Appearance }
import ./clip { Clip, UncutClip }
import ./span { Span, is_covered }

pub type ScreenTime { spans: Map<UncutClip, List<Span>> }
  claim every _, spans in @spans { are_apart(spans) }

// Whether the spans are in order, and each has frames that are all its own.
spec fn are_apart(spans: [Span]) -> Bool {
  every later in 0..spans.size {
    spans[later].start < spans[later].end
      and every earlier in 0..later { spans[earlier].end <= spans[later].start }
  }
}

pub spec fn ScreenTime.shows(self, uncut: UncutClip, frame: Int) -> Bool {
  @spans.get(uncut) is some(spans) and is_covered(spans, frame)
}

pub spec fn has_appearance(
  clips: [Clip],
  seen: [Appearance],
  uncut: UncutClip,
  frame: Int,
) -> Bool {
  any appearance in seen {
    clips.get(appearance.clip) is some(clip)
      and clip.uncut() == uncut
      and appearance.span.start <= frame < appearance.span.end
  }
}

// Whether it has just the frames of these appearances.
pub spec fn ScreenTime.is_of(self, clips: [Clip], seen: [Appearance]) -> Bool {
  every uncut: UncutClip {
    every frame: Int {
      @shows(uncut, frame) == has_appearance(clips, seen, uncut, frame)
    }
  }
}

// Adds a span that starts no earlier than any before it.
fn extend(edit spans: List<Span>, span: Span) {
  proved require are_apart(spans)
    and span.start < span.end
    and every each in spans { each.start <= span.start }
  claim are_apart(spans) and every each in spans { each.start <= span.start }
  claim every frame: Int {
    is_covered(spans, frame) == (is_covered(old spans, frame) or span.has(frame))
  }

  if edit spans.last() is some(last) and last.end > span.start {
    last.end = max(last.end, span.end)
  } else {
    spans.push(span)
  }
}

pub fn ScreenTime.new(clips: [Clip], seen: [Appearance]) -> ScreenTime {
  proved require every appearance in seen {
    0 <= appearance.clip < clips.size and appearance.span.start < appearance.span.end
  }

  claim result.is_of(clips, seen)

  var by_clip = Map<UncutClip, List<Span>>()
  in_order = seen.sorted_by(appearance => appearance.span.start)
  for at, appearance in in_order {
    invariant every _, spans in by_clip {
      are_apart(spans)
        and every span in spans { at > 0 and span.start <= in_order[at - 1].span.start }
    }

    invariant every uncut: UncutClip {
      every frame: Int {
        (by_clip.get(uncut) is some(spans) and is_covered(spans, frame))
          == has_appearance(clips, in_order[..at], uncut, frame)
      }
    }

    edit spans = by_clip.get_or_insert(clips[appearance.clip].uncut(), [])
    extend(edit spans, appearance.span)
  }

  ScreenTime { spans: by_clip }
}

// Whether two clips are ever on screen at once.
pub fn ScreenTime.has_together(self, a: Clip, b: Clip) -> Bool {
  claim result == any frame: Int { @shows(a.uncut(), frame) and @shows(b.uncut(), frame) }

  ours = @spans.get(a.uncut()) else return false
  theirs = @spans.get(b.uncut()) else return false
  first_shared(ours, theirs) is not none
}

// It skips straight to where the later of the two goes on, so that a long clip isn't searched from
// its start for each of its cutaways.
fn first_shared(ours: [Span], theirs: [Span]) -> Int? {
  proved require are_apart(ours) and are_apart(theirs)
  claim if result is some(frame) { is_covered(ours, frame) and is_covered(theirs, frame) }
  claim if result is none {
    every frame: Int { not (is_covered(ours, frame) and is_covered(theirs, frame)) }
  }

  var frame = (try ours.first()).start
  loop {
    invariant every before: Int {
      not (before < frame and is_covered(ours, before) and is_covered(theirs, before))
    }

    next = try first_from(theirs, frame)
    if next == frame { return frame }
    frame = try first_from(ours, next)
  }
}

// Returns the first frame in any of the spans, from `start` on.
fn first_from(spans: [Span], start: Int) -> Int? {
  proved require are_apart(spans)
  claim if result is some(frame) { frame >= start and is_covered(spans, frame) }
  claim every frame: Int {
    if frame >= start and is_covered(spans, frame) { result is some(first) and first <= frame }
  }

  span = try spans.get(spans.partition_point(each => each.end <= start))
  max(span.start, start)
}
