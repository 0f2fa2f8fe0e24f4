// An edit: its recordings, and the clips that place parts of them on tracks.
import ./rate { Rate }
import ./span { Span }
import ./timecode { Frame, Timebase }

pub data Source {
  name: Text,  // No other source has it.
  timebase: Timebase,
  recorded: Span,  // In the source's own frame numbers.
}

pub table Medium | letter: Str {
  picture        | "V"
  sound          | "A"
}

// A picture track lies over those with lower numbers.
pub data Track { medium: Medium, number: Int } where number >= 1

pub fn Track.name(self) -> Text { "{@medium.letter}{@number}" }

pub data Clip {
  line: Int,  // Where the clip is written, which also identifies it.
  track: Track,
  source: Frozen<Source>,
  span: Span,        // In timeline frames.
  from: Frame,       // The source frame at the start of `span`.
  is_overlay: Bool,  // What's beneath shows through, as it does with a title.
}

pub fn Clip.is_picture(self) -> Bool { @track.medium == :picture }

pub fn Clip.is_opaque(self) -> Bool { @is_picture() and not @is_overlay }

// Returns the source frame that's current as a timeline frame starts. The frame may be outside the
// clip, and the result may be outside the recording.
pub fn Clip.source_frame(self, frame: Int, timeline_rate: Rate) -> Int {
  @from + timeline_rate.convert_down(frame - @span.start, @source.timebase.rate)
}

pub data Timeline {
  timebase: Timebase,
  span: Span,  // From its declared start to the end of its last clip.
  clips: List<Clip>,
}

// Why a timeline can't be checked.
pub data Invalid { line: Int, message: Text }

// Puts clips together that were written in any order.
pub fn Timeline.assemble(timebase: Timebase, start: Frame, take clips: List<Clip>) -> Timeline {
  clips.sort_by(clip => (Int(clip.track.medium), clip.track.number, clip.span.start))

  var end: Int = start
  for index, clip in clips {
    if clip.span.start < start {
      message = "the clip starts before the timeline does, at {timebase.format(start)}"
      fail Invalid { line: clip.line, message }
    }

    if clips.get(index - 1) is some(previous)
        and previous.track == clip.track
        and previous.span.end > clip.span.start {
      message = "the clip overlaps the one on line {previous.line}, on {clip.track.name()}"
      fail Invalid { line: clip.line, message }
    }

    end = max(end, clip.span.end)
  }

  Timeline { timebase, span: Span { start, end }, clips }
}
