// An edit: its sources, and its clips once they've been checked and joined to their neighbors.
import ./clip {
  Clip, as_written, cuts_to, dissolves_at_its_cut, is_fading, is_unjoined, own_anchor,
}
import ./invalid { Invalid }
import ./place { Place }
import ./rate { Rate }
import ./source { Source }
import ./span { Span }
import ./timecode { Frame, Timebase }

spec fn frame_reached(clip: Clip, frame: Int, rate: Rate) -> Int {
  source_rate = clip.source.timebase.rate
  elapsed = (frame - clip.anchor.at) * (source_rate.frames * rate.seconds)
  clip.anchor.from + elapsed.floor_div(rate.frames * source_rate.seconds)
}

// Whether the cut into a clip moves nothing: it goes to the very frame that playing on would reach.
pub spec fn is_razor_cut(clips: [Clip], index: Int, rate: Rate) -> Bool {
  0 < index < clips.size
    and cuts_to(clips[index - 1], clips[index])
    and clips[index - 1].source == clips[index].source
    and clips[index].from == frame_reached(clips[index - 1], clips[index].span.start, rate)
}

// Whether a clip plays on from a razor cut, or else starts at the beginning of its `from` frame.
spec fn is_anchored(clips: [Clip], index: Int, rate: Rate) -> Bool {
  0 <= index < clips.size
    and clips[index].anchor
      == if is_razor_cut(clips, index, rate) {
        clips[index - 1].anchor
      } else {
        own_anchor(clips[index])
      }
}

// Both clips play on every frame of a dissolve. One that's longer than the clips have room for
// doesn't fit, and is played as a cut. The clips are given by their positions in `clips`.
pub data Dissolve { outgoing: Int, incoming: Int, span: Span, fits: Bool }

// Only `assemble` makes one, so every check can rely on these claims.
pub type Timeline {
  pub readonly timebase: Timebase,
  pub readonly span: Span,  // From its declared start to the end of its last clip.
  pub readonly sources: List<Frozen<Source>>,  // All that were declared, even if no clip uses them.
  pub readonly clips: List<Clip>,
  pub readonly dissolves: List<Dissolve>,
}
  claim @clips.size > 0 and @span.start < @span.end  // So no verdict is about nothing.
  claim is_in_order(@clips)
  claim every clip in @clips {
    @span.start <= clip.span.start and clip.span.end <= @span.end
  }
  claim any clip in @clips { clip.span.end == @span.end }
  claim lists_dissolves(@clips, @dissolves, @clips.size)
  claim every index in 0..@clips.size { is_joined(@clips, index) }
  claim every index in 0..@clips.size { is_anchored(@clips, index, @timebase.rate) }
  claim every clip in @clips { dissolves_at_its_cut(clip) }
  claim not has_fade_in_dissolve(@clips)

// Whether there's a dissolve into a clip that stays within its two clips, and out of any dissolve
// that's played before it.
pub spec fn has_room(clips: [Clip], index: Int) -> Bool {
  if not 0 < index < clips.size { return false }
  span = clips[index].dissolve else return false
  cuts_to(clips[index - 1], clips[index])
    and clips[index - 1].span.start <= span.start
    and span.end <= clips[index].span.end
    and if has_room(clips, index - 1) and clips[index - 1].dissolve is some(earlier) {
      earlier.end <= span.start
    }
}

// Whether a frame is in the dissolve into a clip, and that has room to be played.
pub spec fn is_dissolving(clips: [Clip], index: Int, frame: Int) -> Bool {
  0 < index < clips.size
    and has_room(clips, index)
    and clips[index].dissolve is some(span)
    and span.start <= frame < span.end
}

// Whether a clip plays on a frame: between its cuts, or in a dissolve at either end.
pub spec fn plays(clips: [Clip], index: Int, frame: Int) -> Bool {
  0 <= index < clips.size
    and (clips[index].span.start <= frame < clips[index].span.end
      or is_dissolving(clips, index, frame)
      or is_dissolving(clips, index + 1, frame))
}

// Whether a clip plays on a frame and isn't fading, and neither it nor a clip that it's mixed with
// is an overlay.
pub spec fn plays_opaquely(clips: [Clip], index: Int, frame: Int) -> Bool {
  plays(clips, index, frame)
    and not is_fading(clips[index], frame)
    and not clips[index].is_overlay
    and not (is_dissolving(clips, index, frame) and clips[index - 1].is_overlay)
    and not (is_dissolving(clips, index + 1, frame) and clips[index + 1].is_overlay)
}

// Whether a clip's `played` and `solid` are what its cuts, fades and dissolves make them.
spec fn is_joined(clips: [Clip], index: Int) -> Bool {
  0 <= index < clips.size
    and is_joined_at_start(clips, index, clips[index])
    and is_joined_at_end(clips, index, clips[index])
}

spec fn is_joined_at_start(clips: [Clip], index: Int, clip: Clip) -> Bool {
  if 0 < index < clips.size and has_room(clips, index) and clips[index].dissolve is some(span) {
    clip.played.start == span.start
      and clip.solid.start == if clips[index - 1].is_overlay { span.end } else { span.start }
  } else {
    clip.played.start == clip.span.start and clip.solid.start == clip.span.start + clip.fade_in
  }
}

spec fn is_joined_at_end(clips: [Clip], index: Int, clip: Clip) -> Bool {
  if 0 < index + 1 < clips.size
      and has_room(clips, index + 1)
      and clips[index + 1].dissolve is some(span) {
    clip.played.end == span.end
      and clip.solid.end == if clips[index + 1].is_overlay { span.start } else { span.end }
  } else {
    clip.played.end == clip.span.end and clip.solid.end == clip.span.end - clip.fade_out
  }
}

spec fn is_written(clips: [Clip], dissolve: Dissolve) -> Bool {
  0 < dissolve.incoming < clips.size
    and dissolve.outgoing == dissolve.incoming - 1
    and cuts_to(clips[dissolve.outgoing], clips[dissolve.incoming])
    and clips[dissolve.incoming].dissolve == dissolve.span
    and dissolve.fits == has_room(clips, dissolve.incoming)
}

// Whether these are the dissolves that are written on the first `count` clips, once each.
spec fn lists_dissolves(clips: [Clip], dissolves: [Dissolve], count: Int) -> Bool {
  (every dissolve in dissolves { dissolve.incoming < count and is_written(clips, dissolve) })
    and (every later in 0..dissolves.size {
      every earlier in 0..later { dissolves[earlier].incoming < dissolves[later].incoming }
    })
    and every index in 0..min(count, clips.size) {
      clips[index].dissolve is none or any dissolve in dissolves { dissolve.incoming == index }
    }
}

spec fn is_on_earlier_track(a: Clip, b: Clip) -> Bool {
  (a.track.medium == :picture and b.track.medium == :sound)
    or (a.track.medium == b.track.medium and a.track.number < b.track.number)
}

// Whether the clips go track by track, and each ends before the next on its track starts.
pub spec fn is_in_order(clips: [Clip]) -> Bool {
  every later in 0..clips.size {
    every earlier in 0..later {
      is_on_earlier_track(clips[earlier], clips[later])
        or (clips[earlier].track == clips[later].track
          and clips[earlier].span.end <= clips[later].span.start)
    }
  }
}

spec fn overlaps(a: Clip, b: Clip) -> Bool {
  a.track == b.track and a.span.start < b.span.end and b.span.start < a.span.end
}

spec fn has_overlap(clips: [Clip]) -> Bool {
  any later in 0..clips.size {
    any earlier in 0..later { overlaps(clips[earlier], clips[later]) }
  }
}

spec fn has_dissolve_from_nothing(clips: [Clip]) -> Bool {
  any clip in clips {
    clip.dissolve is not none and every other in clips { not cuts_to(other, clip) }
  }
}

// Whether one clip's fade shares a cut or a frame with the dissolve that's written on another, or
// on the same one.
spec fn clashes(fading: Clip, dissolving: Clip) -> Bool {
  dissolve = dissolving.dissolve else return false
  fading.track == dissolving.track
    and ((fading.fade_in > 0 and fading.span.start == dissolving.span.start)
      or (fading.fade_out > 0 and fading.span.end == dissolving.span.start)
      or any frame in dissolve.start..dissolve.end { is_fading(fading, frame) })
}

spec fn has_fade_in_dissolve(clips: [Clip]) -> Bool {
  any fading in clips {
    any dissolving in clips { clashes(fading, dissolving) }
  }
}

fn play_through(edit outgoing: Clip, edit incoming: Clip, dissolve: Span) {
  outgoing.played.end = dissolve.end
  outgoing.solid.end = if incoming.is_overlay { dissolve.start } else { dissolve.end }
  incoming.played.start = dissolve.start
  incoming.solid.start = if outgoing.is_overlay { dissolve.end } else { dissolve.start }
}

spec fn is_same_edit(clips: [Clip], written: [Clip]) -> Bool {
  clips.size == written.size and every at in 0..clips.size { as_written(clips[at]) == written[at] }
}

proof fn room_is_as_written(clips: [Clip], written: [Clip], index: Int) {
  require is_same_edit(clips, written)
  claim has_room(clips, index) == has_room(written, index)

  if index > 0 { room_is_as_written(clips, written, index - 1) }
}

// Extends each clip through the dissolves at its ends. The clips are in order along each track.
fn join_dissolves(edit clips: [Clip]) -> List<Dissolve> {
  proved require is_in_order(clips) and every clip in clips { is_unjoined(clip) }
  claim fails == has_dissolve_from_nothing(old clips)
  claim is_same_edit(clips, old clips)
  claim if succeeds { lists_dissolves(clips, result, clips.size) }
  claim if succeeds {
    every index in 0..clips.size { is_joined(clips, index) }
  }

  var dissolves = List<Dissolve>()
  for index in 0..clips.size {
    invariant lists_dissolves(old clips, dissolves, index)
    invariant every done in 0..index { is_joined_at_start(old clips, done, clips[done]) }
    invariant every done in 0..index - 1 { is_joined_at_end(old clips, done, clips[done]) }
    invariant index == 0
      or (clips[index - 1].played.end == clips[index - 1].span.end
        and clips[index - 1].solid.end == clips[index - 1].span.end - clips[index - 1].fade_out)
    invariant every later in index..clips.size { clips[later] == (old clips)[later] }

    span = clips[index].dissolve else continue
    if index == 0 or not clips[index - 1].leads_into(clips[index]) {
      message = "there's nothing to dissolve from: no clip on the track ends where this one starts"
      fail Invalid { place: clips[index].place, message }
    }

    // Two dissolves can't share a frame, and the earlier one has it first.
    earliest = if dissolves.last() is some(last) and last.fits and last.incoming == index - 1 {
      last.span.end
    } else {
      clips[index - 1].span.start
    }

    fits = earliest <= span.start and span.end <= clips[index].span.end
    prove fits == has_room(old clips, index)
    if fits { play_through(edit clips[index - 1], edit clips[index], span) }
    dissolves.push(Dissolve { outgoing: index - 1, incoming: index, span, fits })
  }

  prove every index in 0..=clips.size { has_room(clips, index) == has_room(old clips, index) } by {
    room_is_as_written(clips, old clips, index)
  }

  dissolves
}

// Lets each clip that follows a razor cut play on from partway through its first source frame.
fn join_razor_cuts(edit clips: [Clip], rate: Rate) {
  proved require every clip in clips { clip.anchor == own_anchor(clip) }
  claim every index in 0..clips.size { is_anchored(clips, index, rate) }
  claim every index in 0..clips.size {
    clips[index] == Clip { ..(old clips)[index], anchor: clips[index].anchor }
  }

  for index in 1..clips.size {
    invariant every done in 0..min(index, clips.size) { is_anchored(clips, done, rate) }
    invariant every later in index..clips.size { clips[later] == (old clips)[later] }

    (outgoing, incoming) = (clips[index - 1], clips[index])
    if outgoing.leads_into(incoming)
        and outgoing.source == incoming.source
        and outgoing.source_frame(incoming.span.start, rate) == incoming.from {
      clips[index].anchor = outgoing.anchor
    }
  }
}

// Refuses a clip that starts too early or overlaps another, and returns where the last one ends.
fn check_placement(timebase: Timebase, start: Frame, clips: [Clip]) -> Int {
  proved require every later in 0..clips.size {
    every earlier in 0..later {
      is_on_earlier_track(clips[earlier], clips[later])
        or (clips[earlier].track == clips[later].track
          and clips[earlier].span.start <= clips[later].span.start)
    }
  }

  claim fails == (has_overlap(clips) or any clip in clips { clip.span.start < start })
  claim if succeeds { is_in_order(clips) and start <= result }
  claim if succeeds {
    every clip in clips { clip.span.end <= result }
  }

  claim if succeeds {
    result == start or any clip in clips { clip.span.end == result }
  }

  var end: Int = start
  for index, clip in clips {
    // So a clip can only overlap an earlier one if it overlaps the one just before it.
    invariant is_in_order(clips[..index])

    if clip.span.start < start {
      message = "the clip starts before the timeline does, at {timebase.format(start)}"
      fail Invalid { place: clip.place, message }
    }

    if clips.get(index - 1) is some(previous)
        and previous.track == clip.track
        and previous.span.end > clip.span.start {
      message = "the clip overlaps the one on {previous.place.name()}, on {clip.track.name()}"
      fail Invalid { place: clip.place, message }
    }

    end = max(end, clip.span.end)
  }

  end
}

fn fade_clash(fading: Clip, dissolving: Clip) -> Invalid {
  message = "the clip's fade shares a frame or a cut with the dissolve on {dissolving.place.name()}"
  Invalid { place: fading.place, message }
}

// Whether a dissolve into a clip reaches a fade of the same clip, or of another on its track.
fn fade_meets_dissolve(fading: Clip, dissolving: Clip) -> Bool {
  claim result == clashes(fading, dissolving)

  dissolve = dissolving.dissolve else return false
  (span, cut) = (fading.span, dissolving.span.start)
  fade_in = Span { start: span.start, end: span.start + fading.fade_in }
  fade_out = Span { start: span.end - fading.fade_out, end: span.end }

  // If they share a frame, they share the first of whichever starts later.
  prove every fade in [fade_in, fade_out] {
    if fade.overlap(dissolve) is some(shared) { is_fading(fading, shared.start) }
  }

  fading.track == dissolving.track
    and ((fading.fade_in > 0 and (cut == span.start or fade_in.overlap(dissolve) is not none))
      or (fading.fade_out > 0 and (cut == span.end or fade_out.overlap(dissolve) is not none)))
}

// Refuses a fade that meets a dissolve. One that doesn't fit may reach over many clips, so each
// clip is compared with the last to fade on its track, and with the dissolve that has reached
// furthest.
fn check_fades(clips: [Clip]) {
  proved require is_in_order(clips) and every clip in clips { dissolves_at_its_cut(clip) }
  claim fails == has_fade_in_dissolve(clips)

  var last_fading: Int? = none, furthest: Int? = none
  for index, clip in clips {
    // No two of the clips so far clash, though each was only compared with two others.
    invariant every a in 0..index {
      every b in 0..index { not clashes(clips[a], clips[b]) }
    }

    invariant if last_fading is some(at) { 0 <= at < index and clips[at].has_fade() }
    invariant every done in 0..index {
      if clips[done].has_fade() { last_fading is some(at) and done <= at }
    }

    invariant if furthest is some(at) { 0 <= at < index and clips[at].dissolve is not none }
    invariant every done in 0..index {
      if clips[done].dissolve is some(span) {
        furthest is some(at)
          and (is_on_earlier_track(clips[done], clips[at])
            or (clips[done].track == clips[at].track
              and clips[at].dissolve is some(longest)
              and span.end <= longest.end))
      }
    }

    if clip.dissolve is some(dissolve) {
      if last_fading is some(at) and fade_meets_dissolve(clips[at], clip) {
        fail fade_clash(clips[at], clip)
      }

      is_passed = furthest is some(at)
        and clips[at].track == clip.track
        and clips[at].dissolve is some(earlier)
        and earlier.end > dissolve.end
      if not is_passed { furthest = index }
    }

    if clip.has_fade() {
      if furthest is some(at) and fade_meets_dissolve(clip, clips[at]) {
        fail fade_clash(clip, clips[at])
      }

      last_fading = index
    }
  }
}

// Puts clips together that were written in any order.
pub fn Timeline.assemble(
  timebase: Timebase,
  start: Frame,
  take sources: List<Frozen<Source>>,
  take clips: List<Clip>,
) -> Timeline {
  proved require every clip in clips { is_unjoined(clip) }
  claim fails
    == ((old clips).size == 0
      or has_overlap(old clips)
      or has_dissolve_from_nothing(old clips)
      or has_fade_in_dissolve(old clips)
      or any clip in old clips { clip.span.start < start })

  claim if succeeds { result.timebase == timebase and result.span.start == start }
  claim if succeeds { result.sources == old sources }
  claim if succeeds {
    is_permutation(result.clips.map(clip => as_written(clip)), old clips)
  }

  if clips.is_empty() {
    fail Invalid { place: Place { line: 1 }, message: "the timeline has no clips" }
  }

  clips.sort_by(clip => (Int(clip.track.medium), clip.track.number, clip.span.start))
  end = check_placement(timebase, start, clips)
  check_fades(clips)
  dissolves = join_dissolves(edit clips)
  spec dissolved = clips
  join_razor_cuts(edit clips, timebase.rate)

  // A dissolve's room doesn't depend on the anchors.
  prove every index in 0..=clips.size { has_room(clips, index) == has_room(dissolved, index) }

  Timeline { timebase, span: Span { start, end }, sources, clips, dissolves }
}

// Returns the frames of the dissolve into the clip at `index`, if it has one that fits.
pub fn Timeline.dissolve_into(self, index: Int) -> Span? {
  claim result == if has_room(@clips, index) { @clips[index].dissolve } else { none }

  dissolve = try @dissolves.get(@dissolves.partition_point(each => each.incoming < index))
  if dissolve.incoming == index and dissolve.fits { dissolve.span } else { none }
}

// The checks read a clip's `played` and `solid`, and their claims speak of what was written.
pub proof fn played_as_written(timeline: Timeline) {
  claim every index, clip in timeline.clips {
    every frame: Int {
      (clip.played.start <= frame < clip.played.end) == plays(timeline.clips, index, frame)
        and (not clip.is_overlay and clip.solid.start <= frame < clip.solid.end)
          == plays_opaquely(timeline.clips, index, frame)
    }
  }
}

// Whatever its anchor, a clip's first frame is the one that was written.
pub proof fn starts_as_written(timeline: Timeline, index: Int) {
  require 0 <= index < timeline.clips.size

  spec clip = timeline.clips[index]
  claim frame_reached(clip, clip.span.start, timeline.timebase.rate) == clip.from
  claim if clip.source.timebase.rate == timeline.timebase.rate {
    clip.anchor.from - clip.anchor.at == clip.from - clip.span.start
  }

  prove is_anchored(timeline.clips, index, timeline.timebase.rate)
}
