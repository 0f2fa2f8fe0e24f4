// Footage that the audience sees more than once.
part proofs/reuse

import ./appearances { Appearance, are_seen, is_on_screen }
import ./continuity { is_in_step }
import ./flatten { is_seen }
import ./footage
import ./history { History }
import ./passes { Passes }
import ./rate { Rate }
import ./screentime { ScreenTime, has_appearance }
import ./span { Span }
import ./timeline { Clip, Timeline }

// A place where footage is seen: a position in the timeline's `clips`, and a timeline frame.
pub data Showing { clip: Int, frame: Int }

// `footage` is in the source's frames.
pub data Reuse { footage: Span, again: Showing, before: Showing }

// The source frame that a clip shows at a timeline frame.
spec fn frame_shown(clip: Clip, frame: Int, rate: Rate) -> Int {
  source_rate = clip.source.timebase.rate
  elapsed = (frame - clip.anchor.at) * (source_rate.frames * rate.seconds)
  clip.anchor.from + elapsed.floor_div(rate.frames * source_rate.seconds)
}

// Whether the audience sees a recorded frame in this clip at this timeline frame, or has just seen
// the clip skip over it.
spec fn sees(timeline: Timeline, index: Int, frame: Int, source_frame: Int) -> Bool {
  clip = timeline.clips.get(index) else return false
  recorded = clip.source.recorded else return false
  now = frame_shown(clip, frame, timeline.timebase.rate)
  just_before = frame_shown(clip, frame - 1, timeline.timebase.rate)
  is_seen(timeline.clips, index, frame)
    and recorded.start <= source_frame < recorded.end
    and (now == source_frame
      or (is_seen(timeline.clips, index, frame - 1) and just_before < source_frame < now))
}

// Whether the audience sees all of some footage in one clip, starting at just this place.
spec fn shows_all(timeline: Timeline, place: Showing, footage: Span) -> Bool {
  sees(timeline, place.clip, place.frame, footage.start)
    and every source_frame in footage.start..footage.end {
      any frame: Int { sees(timeline, place.clip, frame, source_frame) }
    }
}

pub spec fn is_seen_twice(timeline: Timeline, reuse: Reuse) -> Bool {
  reuse.footage.start < reuse.footage.end
    and shows_all(timeline, reuse.before, reuse.footage)
    and shows_all(timeline, reuse.again, reuse.footage)
    and reuse.before.clip != reuse.again.clip
    and timeline.clips[reuse.before.clip].source.name
      == timeline.clips[reuse.again.clip].source.name
}

// Whether an appearance runs over a recorded frame of the source with this name.
spec fn runs_over(
  timeline: Timeline,
  appearance: Appearance,
  name: Str,
  source_frame: Int,
) -> Bool {
  clip = timeline.clips.get(appearance.clip) else return false
  recorded = clip.source.recorded else return false
  clip.source.name == name
    and recorded.start <= source_frame < recorded.end
    and frame_shown(clip, appearance.span.start, timeline.timebase.rate) <= source_frame
    and source_frame <= frame_shown(clip, appearance.span.end - 1, timeline.timebase.rate)
}

// Whether, of the appearances before `end`, the one at `index` is the last to run over a frame.
spec fn is_latest(
  timeline: Timeline,
  seen: [Appearance],
  index: Int,
  end: Int,
  name: Str,
  source_frame: Int,
) -> Bool {
  0 <= index < end <= seen.size
    and runs_over(timeline, seen[index], name, source_frame)
    and every later in index + 1..end { not runs_over(timeline, seen[later], name, source_frame) }
}

// Whether the appearance at `again` is the next to run over a frame after the one at `before`, and
// is another clip in another pass, and not just another piece of one that a razor has cut.
spec fn repeats(
  timeline: Timeline,
  passes: Passes,
  before: Int,
  again: Int,
  source_frame: Int,
) -> Bool {
  seen = passes.seen
  if not 0 <= before < again < seen.size { return false }
  clip = timeline.clips.get(seen[again].clip) else return false
  runs_over(timeline, seen[again], clip.source.name, source_frame)
    and is_latest(timeline, seen, before, again, clip.source.name, source_frame)
    and passes.labels[before] != passes.labels[again]
    and timeline.clips[seen[before].clip].uncut() != clip.uncut()
}

spec fn is_listed(found: [Reuse], before: Int, again: Int, source_frame: Int) -> Bool {
  any reuse in found {
    reuse.before.clip == before
      and reuse.again.clip == again
      and reuse.footage.start <= source_frame < reuse.footage.end
  }
}

// Whether all that the appearance at `again` repeats is listed.
spec fn lists_repeats(found: [Reuse], timeline: Timeline, passes: Passes, again: Int) -> Bool {
  seen = passes.seen
  every before in 0..again {
    every source_frame: Int {
      if repeats(timeline, passes, before, again, source_frame) {
        is_listed(found, seen[before].clip, seen[again].clip, source_frame)
      }
    }
  }
}

// Returns the recorded frames from the first that an appearance shows to the last. A still has
// none, so it's never reused.
fn footage_shown(timeline: Timeline, appearance: Appearance) -> Span? {
  proved require is_on_screen(timeline.clips, appearance)
  spec name = timeline.clips[appearance.clip].source.name
  claim if result is some(shown) { shown.start < shown.end }
  claim every source_frame: Int {
    (result is some(shown) and shown.has(source_frame))
      == runs_over(timeline, appearance, name, source_frame)
  }

  clip = timeline.clips[appearance.clip]
  prove is_seen(timeline.clips, appearance.clip, appearance.span.start)
  footage.needed(clip, appearance.span, timeline.timebase.rate).overlap(try clip.source.recorded)
}

// Returns where an appearance reaches some footage.
fn showing(timeline: Timeline, appearance: Appearance, footage: Span) -> Showing {
  proved require runs_over_all(timeline, appearance, footage)
  claim result.clip == appearance.clip and shows_all(timeline, result, footage)

  clip = timeline.clips[appearance.clip]
  elapsed =
    clip.source.timebase.rate.convert_up(footage.start - clip.anchor.from, timeline.timebase.rate)
  proof sees_all(timeline, appearance, footage)
  prove runs_over(timeline, appearance, clip.source.name, footage.start)
  prove every frame in appearance.span.start - 1..appearance.span.end {
    (frame_shown(clip, frame, timeline.timebase.rate) >= footage.start)
      == (frame >= clip.anchor.at + elapsed)
  }

  Showing { clip: appearance.clip, frame: max(clip.anchor.at + elapsed, appearance.span.start) }
}

// Adds the appearance at `at` to its source's history, and returns what it repeats.
fn add_appearance(edit past: History, timeline: Timeline, passes: Passes, at: Int) -> List<Reuse> {
  spec seen = passes.seen
  proved require 0 <= at < seen.size and is_on_screen(timeline.clips, seen[at])
  spec name = timeline.clips[seen[at].clip].source.name
  proved require is_up_to_date(past, timeline, seen, name, at)
  claim is_up_to_date(past, timeline, seen, name, at + 1)
  claim every reuse in result { is_seen_twice(timeline, reuse) }
  claim lists_repeats(result, timeline, passes, at)

  appearance = passes.seen[at]
  shown = footage_shown(timeline, appearance) else return []
  replaced = past.record(shown, at)

  // A slow source holds each frame, even across a cut, and that isn't a second showing.
  replaced
    .filter(
      use => passes.labels[use.appearance] != passes.labels[at]
        and timeline.clips[passes.seen[use.appearance].clip].uncut()
          != timeline.clips[appearance.clip].uncut()
    )
    .map(use => Reuse {
      footage: use.footage,
      again: showing(timeline, appearance, use.footage),
      before: showing(timeline, passes.seen[use.appearance], use.footage),
    })
}

// Whether two clips are seen together in step, or would be but for razor cuts.
spec fn are_copies(timeline: Timeline, seen: [Appearance], a: Int, b: Int) -> Bool {
  first = timeline.clips.get(a) else return false
  second = timeline.clips.get(b) else return false
  is_in_step(first, second, timeline.timebase.rate) and any frame: Int {
    has_appearance(timeline.clips, seen, first.uncut(), frame)
      and has_appearance(timeline.clips, seen, second.uncut(), frame)
  }
}

// A cutaway ends a pass, but a slow source can hold a frame right through it. That's no repeat
// between two clips that are seen together in step, whether before the cutaway or after it.
fn without_copies(timeline: Timeline, seen: [Appearance], take found: List<Reuse>) -> List<Reuse> {
  proved require are_seen(timeline.clips, seen)
  claim every reuse in result {
    (old found).has(reuse) and not are_copies(timeline, seen, reuse.before.clip, reuse.again.clip)
  }

  claim every before: Int {
    every again: Int {
      every source_frame: Int {
        if is_listed(old found, before, again, source_frame) {
          is_listed(result, before, again, source_frame)
            or are_copies(timeline, seen, before, again)
        }
      }
    }
  }

  if not found.any(reuse => reuse.is_in_step(timeline)) { return found }

  clips = timeline.clips
  screen_time = ScreenTime(clips, seen)
  found.filter(reuse => {
    not (reuse.is_in_step(timeline)
      and screen_time.has_together(clips[reuse.before.clip], clips[reuse.again.clip]))
  })
}

fn Reuse.is_in_step(self, timeline: Timeline) -> Bool {
  is_in_step(timeline.clips[@before.clip], timeline.clips[@again.clip], timeline.timebase.rate)
}

// A source that's faster than the timeline has frames left out, and those count as seen: the same
// action is a repeat even if it falls on the frames between.
pub fn reused_footage(timeline: Timeline, passes: Passes) -> List<Reuse> {
  spec seen = passes.seen
  proved require are_seen(timeline.clips, seen)
  claim every reuse in result { is_seen_twice(timeline, reuse) }
  claim every reuse in result {
    not are_copies(timeline, seen, reuse.before.clip, reuse.again.clip)
  }

  claim every again in 0..seen.size {
    every before in 0..again {
      every source_frame: Int {
        if repeats(timeline, passes, before, again, source_frame) {
          is_listed(result, seen[before].clip, seen[again].clip, source_frame)
            or are_copies(timeline, seen, seen[before].clip, seen[again].clip)
        }
      }
    }
  }

  var found = List<Reuse>(), histories = Map<Text, History>()
  for at, appearance in passes.seen {
    invariant every reuse in found { is_seen_twice(timeline, reuse) }
    invariant every again in 0..at { lists_repeats(found, timeline, passes, again) }
    invariant every done in seen[..at] { histories.has(timeline.clips[done.clip].source.name) }
    invariant every name, past in histories { is_up_to_date(past, timeline, seen, name, at) }

    edit past = histories.get_or_insert(timeline.clips[appearance.clip].source.name, History())
    found.append(add_appearance(edit past, timeline, passes, at))
  }

  without_copies(timeline, passes.seen, found)
}
