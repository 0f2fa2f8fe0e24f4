// Whether the frames that the edit asks for were recorded.
import ./clip { Clip, cuts_to }
import ./dissolves { Dissolve, has_room }
import ./rate { Rate }
import ./span { Span }
import ./timeline { Timeline }

// The claims count in ticks, which are short enough that every frame at either rate starts on one.
spec fn tick_of_source_frame(clip: Clip, source_frame: Int, rate: Rate) -> Int {
  (source_frame - clip.anchor.from) * (rate.frames * clip.source.timebase.rate.seconds)
}

spec fn tick_of_timeline_frame(clip: Clip, frame: Int, rate: Rate) -> Int {
  (frame - clip.anchor.at) * (clip.source.timebase.rate.frames * rate.seconds)
}

spec fn has_begun(clip: Clip, frame: Int, rate: Rate) -> Bool {
  recorded = clip.source.recorded else return true
  tick_of_source_frame(clip, recorded.start, rate) <= tick_of_timeline_frame(clip, frame, rate)
}

spec fn lasts(clip: Clip, frame: Int, rate: Rate) -> Bool {
  recorded = clip.source.recorded else return true
  end = tick_of_source_frame(clip, recorded.end, rate)
  match clip.track.medium {
    :picture => tick_of_timeline_frame(clip, frame, rate) < end
    :sound => tick_of_timeline_frame(clip, frame + 1, rate) <= end
  }
}

// Whether a clip's source holds what it plays on every frame of `span`, as a still always does.
spec fn has_footage(clip: Clip, span: Span, rate: Rate) -> Bool {
  every frame in span.start..span.end { has_begun(clip, frame, rate) and lasts(clip, frame, rate) }
}

// Returns the source's frames, from the first to the last, that a clip needs to play during `span`.
// Picture needs only the frame that's current as each timeline frame starts, but sound has to last
// until that frame ends.
pub fn needed(clip: Clip, span: Span, rate: Rate) -> Span {
  require span.start < span.end

  end = if clip.is_picture() {
    clip.source_frame(span.end - 1, rate) + 1
  } else {
    clip.anchor.from + rate.convert_up(span.end - clip.anchor.at, clip.source.timebase.rate)
  }

  Span { start: clip.source_frame(span.start, rate), end }
}

// How many source frames a clip reaches beyond each end of its recording.
pub data Overrun { clip: Clip, before: Int, after: Int }

fn overrun(clip: Clip, span: Span, rate: Rate) -> Overrun? {
  claim (result is none) == has_footage(clip, span, rate)
  claim if result is some(found) { found.clip == clip }

  recorded = try clip.source.recorded  // A still never runs out.
  wanted = needed(clip, span, rate)
  before = max(recorded.start - wanted.start, 0)
  after = max(wanted.end - recorded.end, 0)

  // A recording has no holes, so it's enough to look at the two ends.
  prove (before == 0) == has_begun(clip, span.start, rate)
  prove (after == 0) == lasts(clip, span.end - 1, rate)
  if before == 0 and after == 0 { none } else { Overrun { clip, before, after } }
}

// Buried clips count too, since the next change may uncover them.
pub fn clip_overruns(timeline: Timeline) -> List<Overrun> {
  claim result.is_empty()
    == every clip in timeline.clips { has_footage(clip, clip.span, timeline.timebase.rate) }
  claim every found in result { not found.clip.source.is_still() }

  timeline.clips.filter_map(clip => overrun(clip, clip.span, timeline.timebase.rate))
}

// A dissolve that doesn't fit, or that one of its sources can't supply, or both.
pub data Overlong { dissolve: Dissolve, outgoing: Overrun?, incoming: Overrun? }

spec fn passes(timeline: Timeline, dissolve: Dissolve) -> Bool {
  dissolve.fits
    and 0 <= dissolve.outgoing < timeline.clips.size
    and 0 <= dissolve.incoming < timeline.clips.size
    and has_footage(timeline.clips[dissolve.outgoing], dissolve.span, timeline.timebase.rate)
    and has_footage(timeline.clips[dissolve.incoming], dissolve.span, timeline.timebase.rate)
}

// Whether a dissolve into a clip has room, and both that clip and the one that ends at its cut
// have footage for all of `span`.
pub spec fn is_playable(timeline: Timeline, index: Int, span: Span) -> Bool {
  0 <= index < timeline.clips.size
    and has_room(timeline.clips, index)
    and has_footage(timeline.clips[index], span, timeline.timebase.rate)
    and any outgoing in timeline.clips {
      cuts_to(outgoing, timeline.clips[index])
        and has_footage(outgoing, span, timeline.timebase.rate)
    }
}

fn check_dissolve(timeline: Timeline, dissolve: Dissolve) -> Overlong? {
  claim (result is none) == passes(timeline, dissolve)
  claim if result is some(overlong) { overlong.dissolve == dissolve }

  rate = timeline.timebase.rate
  outgoing = overrun(timeline.clips[dissolve.outgoing], dissolve.span, rate)
  incoming = overrun(timeline.clips[dissolve.incoming], dissolve.span, rate)
  if dissolve.fits and outgoing is none and incoming is none { return none }
  Overlong { dissolve, outgoing, incoming }
}

pub fn overlong_dissolves(timeline: Timeline) -> List<Overlong> {
  claim every dissolve in timeline.dissolves {
    passes(timeline, dissolve) or any overlong in result { overlong.dissolve == dissolve }
  }

  claim every overlong in result { not passes(timeline, overlong.dissolve) }

  // No dissolve is said to lack a still's frames.
  claim every overlong in result {
    (if overlong.outgoing is some(found) { not found.clip.source.is_still() })
      and if overlong.incoming is some(found) { not found.clip.source.is_still() }
  }

  // The same, of each dissolve as it was written, so that none can be left out or mixed up.
  claim every index, clip in timeline.clips {
    (any overlong in result { overlong.dissolve.incoming == index })
      == (clip.dissolve is some(span) and not is_playable(timeline, index, span))
  }

  timeline.dissolves.filter_map(dissolve => check_dissolve(timeline, dissolve))
}

// An edit that passes both checks never plays a frame that nobody recorded.
pub proof fn all_that_plays_was_recorded(timeline: Timeline) {
  claim if clip_overruns(timeline) returns [] and overlong_dissolves(timeline) returns [] {
    every clip in timeline.clips { has_footage(clip, clip.played, timeline.timebase.rate) }
  } by {
    prove every index in 0..timeline.clips.size {
      has_footage(timeline.clips[index], timeline.clips[index].played, timeline.timebase.rate)
    } by {
      has_footage_through_dissolves(timeline, index)
    }
  }
}

proof fn has_footage_through_dissolves(timeline: Timeline, index: Int) {
  require 0 <= index < timeline.clips.size
  require has_footage(timeline.clips[index], timeline.clips[index].span, timeline.timebase.rate)
  require every dissolve in timeline.dissolves { passes(timeline, dissolve) }
  claim has_footage(timeline.clips[index], timeline.clips[index].played, timeline.timebase.rate)

  prove if has_room(timeline.clips, index) and timeline.clips[index].dissolve is some(span) {
    has_footage(timeline.clips[index], span, timeline.timebase.rate)
  }

  prove if index + 1 < timeline.clips.size
      and has_room(timeline.clips, index + 1)
      and timeline.clips[index + 1].dissolve is some(span) {
    has_footage(timeline.clips[index], span, timeline.timebase.rate)
  }
}
