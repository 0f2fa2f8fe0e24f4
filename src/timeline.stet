// An edit: its recordings, and the clips that place parts of them on tracks.
import ./rate { Rate }
import ./span { Span }
import ./timecode { Frame, Timebase }

pub data Source {
  name: Text,  // No other source has it.
  timebase: Timebase,
  recorded: Span,  // In the source's own frame numbers.
  slate: Text?,    // Sources with the same slate were recorded together.
  clap: Frame,     // The same instant in each of those. With no slate, any frame will do.
}

pub fn Source.is_recorded_with(self, other: Source) -> Bool {
  @name == other.name or (@slate is not none and @slate == other.slate)
}

pub table Medium | letter: Str {
  picture        | "V"
  sound          | "A"
}

// A picture track lies over those with lower numbers.
pub data Track { medium: Medium, number: Int } where number >= 1

pub fn Track.name(self) -> Text { "{@medium.letter}{@number}" }

pub data Clip {
  line: Int,  // Where the clip is written, which also identifies it.
  track: Track,
  source: Frozen<Source>,
  span: Span,  // From cut to cut, in timeline frames.
  from: Frame,  // The source frame at the start of `span`.
  is_overlay: Bool,  // What's beneath shows through, as it does with a title.
  is_wild: Bool,  // The sound isn't meant to be in sync, as with room tone.
  dissolve: Span?,  // The frames of a dissolve from the clip before.
  played: Span,  // `span`, and the dissolves at its ends.
  solid: Span,  // `played`, less any dissolve with an overlay, which what's beneath shows through.
} where played.start <= span.start < span.end <= played.end

pub fn Clip.is_picture(self) -> Bool { @track.medium == :picture }

pub fn Clip.is_opaque(self) -> Bool { @is_picture() and not @is_overlay }

// Returns the source frame that's current as a timeline frame starts. The frame may be outside the
// clip, and the result may be outside the recording.
pub fn Clip.source_frame(self, frame: Int, timeline_rate: Rate) -> Int {
  spec rate = @source.timebase.rate
  claim result
    == @from + ((frame - @span.start) * rate.frames * timeline_rate.seconds).floor_div(
      rate.seconds * timeline_rate.frames
    )

  @from + timeline_rate.convert_down(frame - @span.start, @source.timebase.rate)
}

// Both clips play on every frame of a dissolve. One that's longer than the clips have room for
// doesn't fit, and is played as a cut. The clips are given by their positions in `clips`.
pub data Dissolve { outgoing: Int, incoming: Int, span: Span, fits: Bool }

pub data Timeline {
  timebase: Timebase,
  span: Span,  // From its declared start to the end of its last clip.
  clips: List<Clip>,
  dissolves: List<Dissolve>,
}

// Why a timeline can't be checked.
pub data Invalid { line: Int, message: Text }

fn Clip.leads_into(self, next: Clip) -> Bool {
  @track == next.track and @span.end == next.span.start
}

fn play_through(edit outgoing: Clip, edit incoming: Clip, dissolve: Span) {
  outgoing.played.end = dissolve.end
  outgoing.solid.end = if incoming.is_overlay { dissolve.start } else { dissolve.end }
  incoming.played.start = dissolve.start
  incoming.solid.start = if outgoing.is_overlay { dissolve.end } else { dissolve.start }
}

// Extends each clip through the dissolves at its ends. The clips are in order along each track.
fn join_dissolves(edit clips: [Clip]) -> List<Dissolve> {
  var dissolves = List<Dissolve>()
  for index in 0..clips.size {
    span = clips[index].dissolve else continue
    if index == 0 or not clips[index - 1].leads_into(clips[index]) {
      message = "there's nothing to dissolve from: no clip on the track ends where this one starts"
      fail Invalid { line: clips[index].line, message }
    }

    // Two dissolves can't share a frame, and the earlier one has it first.
    earliest = if dissolves.last() is some(last) and last.fits and last.incoming == index - 1 {
      last.span.end
    } else {
      clips[index - 1].span.start
    }

    fits = earliest <= span.start and span.end <= clips[index].span.end
    if fits { play_through(edit clips[index - 1], edit clips[index], span) }
    dissolves.push(Dissolve { outgoing: index - 1, incoming: index, span, fits })
  }

  dissolves
}

// Puts clips together that were written in any order.
pub fn Timeline.assemble(timebase: Timebase, start: Frame, take clips: List<Clip>) -> Timeline {
  clips.sort_by(clip => (Int(clip.track.medium), clip.track.number, clip.span.start))

  var end: Int = start
  for index, clip in clips {
    if clip.span.start < start {
      message = "the clip starts before the timeline does, at {timebase.format(start)}"
      fail Invalid { line: clip.line, message }
    }

    if clips.get(index - 1) is some(previous)
        and previous.track == clip.track
        and previous.span.end > clip.span.start {
      message = "the clip overlaps the one on line {previous.line}, on {clip.track.name()}"
      fail Invalid { line: clip.line, message }
    }

    end = max(end, clip.span.end)
  }

  dissolves = join_dissolves(edit clips)
  Timeline { timebase, span: Span { start, end }, clips, dissolves }
}
