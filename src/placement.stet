// Refuses clips that can't go where they're written: too early, over one another, or with a fade
// in a dissolve.
import ./clip { Clip, dissolves_at_its_cut, is_fading }
import ./invalid { Invalid }
import ./span { Span }
import ./timecode { Frame, Timebase }

spec fn is_on_earlier_track(a: Clip, b: Clip) -> Bool {
  (a.track.medium == :picture and b.track.medium == :sound)
    or (a.track.medium == b.track.medium and a.track.number < b.track.number)
}

// Whether the clips go track by track, and each ends before the next on its track starts.
pub spec fn is_in_order(clips: [Clip]) -> Bool {
  every later in 0..clips.size {
    every earlier in 0..later {
      is_on_earlier_track(clips[earlier], clips[later])
        or (clips[earlier].track == clips[later].track
          and clips[earlier].span.end <= clips[later].span.start)
    }
  }
}

spec fn overlaps(a: Clip, b: Clip) -> Bool {
  a.track == b.track and a.span.start < b.span.end and b.span.start < a.span.end
}

pub spec fn has_overlap(clips: [Clip]) -> Bool {
  any later in 0..clips.size {
    any earlier in 0..later { overlaps(clips[earlier], clips[later]) }
  }
}

// Refuses a clip that starts too early or overlaps another, and returns where the last one ends.
pub fn check_placement(timebase: Timebase, start: Frame, clips: [Clip]) -> Int {
  proved require every later in 0..clips.size {
    every earlier in 0..later {
      is_on_earlier_track(clips[earlier], clips[later])
        or (clips[earlier].track == clips[later].track
          and clips[earlier].span.start <= clips[later].span.start)
    }
  }

  claim fails == (has_overlap(clips) or any clip in clips { clip.span.start < start })
  claim if succeeds { is_in_order(clips) and start <= result }
  claim if succeeds {
    every clip in clips { clip.span.end <= result }
  }

  claim if succeeds {
    result == start or any clip in clips { clip.span.end == result }
  }

  var end: Int = start
  for index, clip in clips {
    // So a clip can only overlap an earlier one if it overlaps the one just before it.
    invariant is_in_order(clips[..index])

    if clip.span.start < start {
      message = "the clip starts before the timeline does, at {timebase.format(start)}"
      fail Invalid { place: clip.place, message }
    }

    if clips.get(index - 1) is some(previous)
        and previous.track == clip.track
        and previous.span.end > clip.span.start {
      message = "the clip overlaps the one on {previous.place.name()}, on {clip.track.name()}"
      fail Invalid { place: clip.place, message }
    }

    end = max(end, clip.span.end)
  }

  end
}

// Whether one clip's fade shares a cut or a frame with the dissolve that's written on another, or
// on the same one.
spec fn clashes(fading: Clip, dissolving: Clip) -> Bool {
  dissolve = dissolving.dissolve else return false
  fading.track == dissolving.track
    and ((fading.fade_in > 0 and fading.span.start == dissolving.span.start)
      or (fading.fade_out > 0 and fading.span.end == dissolving.span.start)
      or any frame in dissolve.start..dissolve.end { is_fading(fading, frame) })
}

pub spec fn has_fade_in_dissolve(clips: [Clip]) -> Bool {
  any fading in clips {
    any dissolving in clips { clashes(fading, dissolving) }
  }
}

fn fade_clash(fading: Clip, dissolving: Clip) -> Invalid {
  message = "the clip's fade shares a frame or a cut with the dissolve on {dissolving.place.name()}"
  Invalid { place: fading.place, message }
}

// Whether a dissolve into a clip reaches a fade of the same clip, or of another on its track.
fn fade_meets_dissolve(fading: Clip, dissolving: Clip) -> Bool {
  claim result == clashes(fading, dissolving)

  dissolve = dissolving.dissolve else return false
  (span, cut) = (fading.span, dissolving.span.start)
  fade_in = Span { start: span.start, end: span.start + fading.fade_in }
  fade_out = Span { start: span.end - fading.fade_out, end: span.end }

  // If they share a frame, they share the first of whichever starts later.
  prove every fade in [fade_in, fade_out] {
    if fade.overlap(dissolve) is some(shared) { is_fading(fading, shared.start) }
  }

  fading.track == dissolving.track
    and ((fading.fade_in > 0 and (cut == span.start or fade_in.overlap(dissolve) is not none))
      or (fading.fade_out > 0 and (cut == span.end or fade_out.overlap(dissolve) is not none)))
}

// Refuses a fade that meets a dissolve. One that doesn't fit may reach over many clips, so each
// clip is compared with the last to fade on its track, and with the dissolve that has reached
// furthest.
pub fn check_fades(clips: [Clip]) {
  proved require is_in_order(clips) and every clip in clips { dissolves_at_its_cut(clip) }
  claim fails == has_fade_in_dissolve(clips)

  var last_fading: Int? = none, furthest: Int? = none
  for index, clip in clips {
    // No two of the clips so far clash, though each was only compared with two others.
    invariant every a in 0..index {
      every b in 0..index { not clashes(clips[a], clips[b]) }
    }

    invariant if last_fading is some(at) { 0 <= at < index and clips[at].has_fade() }
    invariant every done in 0..index {
      if clips[done].has_fade() { last_fading is some(at) and done <= at }
    }

    invariant if furthest is some(at) { 0 <= at < index and clips[at].dissolve is not none }
    invariant every done in 0..index {
      if clips[done].dissolve is some(span) {
        furthest is some(at)
          and (is_on_earlier_track(clips[done], clips[at])
            or (clips[done].track == clips[at].track
              and clips[at].dissolve is some(longest)
              and span.end <= longest.end))
      }
    }

    if clip.dissolve is some(dissolve) {
      if last_fading is some(at) and fade_meets_dissolve(clips[at], clip) {
        fail fade_clash(clips[at], clip)
      }

      is_passed = furthest is some(at)
        and clips[at].track == clip.track
        and clips[at].dissolve is some(earlier)
        and earlier.end > dissolve.end
      if not is_passed { furthest = index }
    }

    if clip.has_fade() {
      if furthest is some(at) and fade_meets_dissolve(clip, clips[at]) {
        fail fade_clash(clip, clips[at])
      }

      last_fading = index
    }
  }
}
