// Footage that the audience sees more than once.
part proofs/reuse

import ./appearances { Appearance, are_seen, is_on_screen }
import ./clip { Clip }
import ./continuity { is_in_step }
import ./flatten { is_seen }
import ./footage
import ./history { History }
import ./passes { Passes }
import ./rate { Rate }
import ./screentime { ScreenTime, has_appearance }
import ./span { Span }
import ./timeline { Timeline }

// A place where footage is seen: a position in the timeline's `clips`, and a timeline frame.
pub data Showing { clip: Int, frame: Int }

// `footage` is in the source's frames.
pub data Reuse { footage: Span, again: Showing, before: Showing }

// The source frame that a clip shows at a timeline frame.
spec fn frame_shown(clip: Clip, frame: Int, rate: Rate) -> Int {
  source_rate = clip.source.timebase.rate
  elapsed = (frame - clip.anchor.at) * (source_rate.frames * rate.seconds)
  clip.anchor.from + elapsed.floor_div(rate.frames * source_rate.seconds)
}

// Whether the audience sees a recorded frame in this clip at this timeline frame, or has just seen
// the clip skip over it.
spec fn sees(timeline: Timeline, index: Int, frame: Int, source_frame: Int) -> Bool {
  clip = timeline.clips.get(index) else return false
  recorded = clip.source.recorded else return false
  now = frame_shown(clip, frame, timeline.timebase.rate)
  just_before = frame_shown(clip, frame - 1, timeline.timebase.rate)
  is_seen(timeline.clips, index, frame)
    and recorded.start <= source_frame < recorded.end
    and (now == source_frame
      or (is_seen(timeline.clips, index, frame - 1) and just_before < source_frame < now))
}

// Whether the audience sees all of some footage in one clip, starting at just this place.
spec fn shows_all(timeline: Timeline, place: Showing, footage: Span) -> Bool {
  sees(timeline, place.clip, place.frame, footage.start)
    and every source_frame in footage.start..footage.end {
      any frame: Int { sees(timeline, place.clip, frame, source_frame) }
    }
}

pub spec fn is_seen_twice(timeline: Timeline, reuse: Reuse) -> Bool {
  reuse.footage.start < reuse.footage.end
    and shows_all(timeline, reuse.before, reuse.footage)
    and shows_all(timeline, reuse.again, reuse.footage)
    and reuse.before.clip != reuse.again.clip
    and timeline.clips[reuse.before.clip].source.name
      == timeline.clips[reuse.again.clip].source.name
}

// Whether an appearance runs over a recorded frame of the source with this name.
spec fn runs_over(
  timeline: Timeline,
  appearance: Appearance,
  name: Str,
  source_frame: Int,
) -> Bool {
  clip = timeline.clips.get(appearance.clip) else return false
  recorded = clip.source.recorded else return false
  clip.source.name == name
    and recorded.start <= source_frame < recorded.end
    and frame_shown(clip, appearance.span.start, timeline.timebase.rate) <= source_frame
    and source_frame <= frame_shown(clip, appearance.span.end - 1, timeline.timebase.rate)
}

// Whether, of the appearances before `end`, the one at `index` is the last to run over a frame.
spec fn is_latest(
  timeline: Timeline,
  seen: [Appearance],
  index: Int,
  end: Int,
  name: Str,
  source_frame: Int,
) -> Bool {
  0 <= index < end <= seen.size
    and runs_over(timeline, seen[index], name, source_frame)
    and every later in index + 1..end { not runs_over(timeline, seen[later], name, source_frame) }
}

// Whether two clips are seen together in step, or would be but for razor cuts.
spec fn are_copies(timeline: Timeline, seen: [Appearance], a: Int, b: Int) -> Bool {
  first = timeline.clips.get(a) else return false
  second = timeline.clips.get(b) else return false
  is_in_step(first, second, timeline.timebase.rate) and any frame: Int {
    has_appearance(timeline.clips, seen, first.uncut(), frame)
      and has_appearance(timeline.clips, seen, second.uncut(), frame)
  }
}

// Whether the appearance at `again` is the next to run over a frame after the one at `before`.
spec fn is_next(
  timeline: Timeline,
  seen: [Appearance],
  before: Int,
  again: Int,
  source_frame: Int,
) -> Bool {
  if not 0 <= before < again < seen.size { return false }
  clip = timeline.clips.get(seen[again].clip) else return false
  runs_over(timeline, seen[again], clip.source.name, source_frame)
    and is_latest(timeline, seen, before, again, clip.source.name, source_frame)
}

// Whether two appearances are in different passes, and their clips are neither pieces of one that a
// razor has cut, nor copies.
spec fn are_two_showings(timeline: Timeline, passes: Passes, before: Int, again: Int) -> Bool {
  first = passes.seen.get(before)?.clip else return false
  second = passes.seen.get(again)?.clip else return false
  passes.labels.get(before) != passes.labels.get(again)
    and timeline.clips.get(first)?.uncut() != timeline.clips.get(second)?.uncut()
    and not are_copies(timeline, passes.seen, first, second)
}

spec fn is_listed(found: [Reuse], before: Int, again: Int, source_frame: Int) -> Bool {
  any reuse in found {
    reuse.before.clip == before
      and reuse.again.clip == again
      and reuse.footage.start <= source_frame < reuse.footage.end
  }
}

// Whether all that the appearance at `again` repeats is listed.
spec fn lists_repeats(found: [Reuse], timeline: Timeline, passes: Passes, again: Int) -> Bool {
  seen = passes.seen
  every before in 0..again {
    every source_frame: Int {
      if is_next(timeline, seen, before, again, source_frame)
          and are_two_showings(timeline, passes, before, again) {
        is_listed(found, seen[before].clip, seen[again].clip, source_frame)
      }
    }
  }
}

// Returns the recorded frames from the first that an appearance shows to the last. A still has
// none, so it's never reused.
fn footage_shown(timeline: Timeline, appearance: Appearance) -> Span? {
  proved require is_on_screen(timeline.clips, appearance)
  spec name = timeline.clips[appearance.clip].source.name
  claim if result is some(shown) { shown.start < shown.end }
  claim every source_frame: Int {
    (result is some(shown) and shown.has(source_frame))
      == runs_over(timeline, appearance, name, source_frame)
  }

  clip = timeline.clips[appearance.clip]
  prove is_seen(timeline.clips, appearance.clip, appearance.span.start)
  footage.needed(clip, appearance.span, timeline.timebase.rate).overlap(try clip.source.recorded)
}

// Returns where an appearance reaches some footage.
fn showing(timeline: Timeline, appearance: Appearance, footage: Span) -> Showing {
  proved require runs_over_all(timeline, appearance, footage)
  claim result.clip == appearance.clip and shows_all(timeline, result, footage)

  clip = timeline.clips[appearance.clip]
  elapsed =
    clip.source.timebase.rate.convert_up(footage.start - clip.anchor.from, timeline.timebase.rate)
  proof sees_all(timeline, appearance, footage)
  prove runs_over(timeline, appearance, clip.source.name, footage.start)
  prove every frame in appearance.span.start - 1..appearance.span.end {
    (frame_shown(clip, frame, timeline.timebase.rate) >= footage.start)
      == (frame >= clip.anchor.at + elapsed)
  }

  Showing { clip: appearance.clip, frame: max(clip.anchor.at + elapsed, appearance.span.start) }
}

// Footage that an appearance shows, and the last one to show it before. Both go by their positions.
data Recurrence { footage: Span, before: Int, again: Int }

// Adds the appearance at `at` to its source's history, and returns what it shows again.
fn add_appearance(
  edit past: History,
  timeline: Timeline,
  seen: [Appearance],
  at: Int,
) -> List<Recurrence> {
  proved require 0 <= at < seen.size and is_on_screen(timeline.clips, seen[at])
  spec name = timeline.clips[seen[at].clip].source.name
  proved require is_up_to_date(past, timeline, seen, name, at)
  claim is_up_to_date(past, timeline, seen, name, at + 1)
  claim every recurrence in result { is_real(timeline, seen, recurrence) }
  claim lists_recurrences(result, timeline, seen, at)

  shown = footage_shown(timeline, seen[at]) else return []
  replaced = past.record(shown, at)

  // Each use has a first frame, which the history had credited to an earlier appearance.
  prove every use in replaced {
    use.is_of(use.footage.start, use.appearance) and 0 <= use.appearance < at
  }

  prove every use in replaced {
    runs_over_all(timeline, seen[at], use.footage)
      and runs_over_all(timeline, seen[use.appearance], use.footage)
      and timeline.clips[seen[use.appearance].clip].source.name == name
  }

  replaced.map(use => Recurrence { footage: use.footage, before: use.appearance, again: at })
}

fn recurrences(timeline: Timeline, seen: [Appearance]) -> List<Recurrence> {
  proved require are_seen(timeline.clips, seen)
  claim every recurrence in result { is_real(timeline, seen, recurrence) }
  claim every again in 0..seen.size { lists_recurrences(result, timeline, seen, again) }

  var found = List<Recurrence>(), histories = Map<Text, History>()
  for at, appearance in seen {
    invariant every recurrence in found { is_real(timeline, seen, recurrence) }
    invariant every again in 0..at { lists_recurrences(found, timeline, seen, again) }
    invariant every done in seen[..at] { histories.has(timeline.clips[done.clip].source.name) }
    invariant every name, past in histories { is_up_to_date(past, timeline, seen, name, at) }

    edit past = histories.get_or_insert(timeline.clips[appearance.clip].source.name, History())
    found.append(add_appearance(edit past, timeline, seen, at))
  }

  found
}

// Whether the audience takes footage that recurs for a second showing. A slow source holds each
// frame, across a cut and even right through a cutaway, so not all that recurs is a repeat.
// Few films need `screen_time`, so it's only worked out the first time that it's wanted.
fn Recurrence.is_repeat(
  self,
  timeline: Timeline,
  passes: Passes,
  edit screen_time: ScreenTime?,
) -> Bool {
  proved require is_real(timeline, passes.seen, self) and are_seen(timeline.clips, passes.seen)
  proved require if screen_time is some(known) { known.is_of(timeline.clips, passes.seen) }
  claim if screen_time is some(known) { known.is_of(timeline.clips, passes.seen) }
  claim result == are_two_showings(timeline, passes, @before, @again)

  first = timeline.clips[passes.seen[@before].clip]
  second = timeline.clips[passes.seen[@again].clip]
  if passes.labels[@before] == passes.labels[@again] or first.uncut() == second.uncut() {
    return false
  }

  if not is_in_step(first, second, timeline.timebase.rate) { return true }

  // They're only copies of each other if they're seen together, before the cutaway or after it.
  if screen_time is none { screen_time = ScreenTime(timeline.clips, passes.seen) }
  not (screen_time is some(known) and known.has_together(first, second))
}

// A source that's faster than the timeline has frames left out, and those count as seen: the same
// action is a repeat even if it falls on the frames between.
pub fn reused_footage(timeline: Timeline, passes: Passes) -> List<Reuse> {
  spec seen = passes.seen
  proved require are_seen(timeline.clips, seen)
  claim every reuse in result { is_seen_twice(timeline, reuse) }
  claim every reuse in result {
    not are_copies(timeline, seen, reuse.before.clip, reuse.again.clip)
  }

  claim every again in 0..seen.size { lists_repeats(result, timeline, passes, again) }

  var found = List<Reuse>(), screen_time: ScreenTime? = none
  recurring = recurrences(timeline, passes.seen)
  for at, recurrence in recurring {
    invariant every done in recurring[..at] { is_listed_if_repeat(found, timeline, passes, done) }

    if not recurrence.is_repeat(timeline, passes, edit screen_time) { continue }

    found.push(Reuse {
      footage: recurrence.footage,
      again: showing(timeline, passes.seen[recurrence.again], recurrence.footage),
      before: showing(timeline, passes.seen[recurrence.before], recurrence.footage),
    })
  }

  proof lists_every_repeat(found, timeline, passes, recurring)
  found
}
