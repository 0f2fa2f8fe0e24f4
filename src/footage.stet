// Whether the frames that the edit asks for were recorded.
import ./rate { Rate }
import ./span { Span }
import ./timeline { Clip, Dissolve, Timeline }

// Returns the source's frames, from the first to the last, that a clip needs to play during `span`.
// Picture needs only the frame that's current as each timeline frame starts, but sound has to last
// until that frame ends.
pub fn needed(clip: Clip, span: Span, rate: Rate) -> Span {
  require span.start < span.end

  end = if clip.is_picture() {
    clip.source_frame(span.end - 1, rate) + 1
  } else {
    clip.from + rate.convert_up(span.end - clip.span.start, clip.source.timebase.rate)
  }

  Span { start: clip.source_frame(span.start, rate), end }
}

// How many source frames a clip reaches beyond each end of its recording.
pub data Overrun { clip: Clip, before: Int, after: Int }

fn overrun(clip: Clip, span: Span, rate: Rate) -> Overrun? {
  wanted = needed(clip, span, rate)
  before = max(clip.source.recorded.start - wanted.start, 0)
  after = max(wanted.end - clip.source.recorded.end, 0)
  if before == 0 and after == 0 { none } else { Overrun { clip, before, after } }
}

// Buried clips count too, since the next change may uncover them.
pub fn clip_overruns(timeline: Timeline) -> List<Overrun> {
  timeline.clips.filter_map(clip => overrun(clip, clip.span, timeline.timebase.rate))
}

// A dissolve that doesn't fit, or that one of its sources can't supply, or both.
pub data Overlong { dissolve: Dissolve, outgoing: Overrun?, incoming: Overrun? }

fn check_dissolve(timeline: Timeline, dissolve: Dissolve) -> Overlong? {
  rate = timeline.timebase.rate
  outgoing = overrun(timeline.clips[dissolve.outgoing], dissolve.span, rate)
  incoming = overrun(timeline.clips[dissolve.incoming], dissolve.span, rate)
  if dissolve.fits and outgoing is none and incoming is none { return none }
  Overlong { dissolve, outgoing, incoming }
}

pub fn overlong_dissolves(timeline: Timeline) -> List<Overlong> {
  timeline.dissolves.filter_map(dissolve => check_dissolve(timeline, dissolve))
}
