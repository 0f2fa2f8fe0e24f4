// A clip places part of a source on a track.
import ./invalid { Invalid }
import ./place { Place }
import ./rate { Rate }
import ./source { Source }
import ./span { Span }
import ./timecode { Frame, max_frame }
import ./track { Track }

// A timeline frame and a source frame that start at the very same instant.
pub data Anchor { at: Int, from: Frame }

pub data Clip {
  place: Place,  // Where the clip is written. With its track, that identifies it.
  track: Track,
  source: Frozen<Source>,
  span: Span,  // From cut to cut, in timeline frames.
  from: Frame,  // The source frame at the start of `span`, maybe partway through. A still's is 0.
  anchor: Anchor,  // The clip's own start, or after a razor cut, the anchor of the clip before.
  is_overlay: Bool,  // What's beneath shows through, as it does with a title.
  is_wild: Bool,  // The sound isn't meant to be in sync, as with room tone.
  dissolve: Span?,  // The frames of a dissolve from the clip before.
  fade_in: Frame = 0,  // How many of the first frames of `span` are a fade.
  fade_out: Frame = 0,  // How many of the last are.
  played: Span,  // `span`, and the dissolves at its ends.
  solid: Span,  // `played`, less where what's beneath shows: fades, and dissolves with overlays.
}
  where played.start <= span.start < span.end <= played.end
    and span.start + fade_in <= span.end - fade_out

// Returns a plain clip between two cuts, which isn't joined to its neighbors yet.
pub fn Clip.new(
  place: Place,
  track: Track,
  source: Frozen<Source>,
  span: Span,
  from: Frame,
) -> Clip {
  Clip {
    place,
    track,
    source,
    span,
    from,
    anchor: Anchor { at: span.start, from },
    is_overlay: false,
    is_wild: false,
    dissolve: none,
    played: span,
    solid: span,
  }
}

pub fn Clip.is_picture(self) -> Bool { @track.medium == :picture }

pub fn Clip.is_opaque(self) -> Bool { @is_picture() and not @is_overlay }

pub fn Clip.leads_into(self, next: Clip) -> Bool {
  @track == next.track and @span.end == next.span.start
}

pub spec fn cuts_to(outgoing: Clip, incoming: Clip) -> Bool {
  outgoing.track == incoming.track and outgoing.span.end == incoming.span.start
}

// Returns the source frame that's current as a timeline frame starts. The frame may be outside the
// clip, and the result may be outside the recording.
pub fn Clip.source_frame(self, frame: Int, timeline_rate: Rate) -> Int {
  spec rate = @source.timebase.rate
  claim result
    == @anchor.from + ((frame - @anchor.at) * rate.frames * timeline_rate.seconds).floor_div(
      rate.seconds * timeline_rate.frames
    )

  @anchor.from + timeline_rate.convert_down(frame - @anchor.at, @source.timebase.rate)
}

// Whether going to a frame of its source at `cut` leaves a clip's footage running. Where the rates
// differ, the frame that follows the last one shown needn't be the one that's due, and either will
// do, or any between them. A still is the same picture wherever it's cut.
pub fn Clip.carries_on_with(self, source_frame: Int, cut: Int, rate: Rate) -> Bool {
  if @source.is_still() { return true }

  (following, due) = (@source_frame(cut - 1, rate) + 1, @source_frame(cut, rate))
  min(following, due) <= source_frame <= max(following, due)
}

// The clip that there would be, but for razor cuts. Two clips have the same one just if they have
// nothing but razor cuts between them.
pub data UncutClip { track: Track, anchor: Anchor }

pub fn Clip.uncut(self) -> UncutClip { UncutClip { track: @track, anchor: @anchor } }

pub spec fn own_anchor(clip: Clip) -> Anchor { Anchor { at: clip.span.start, from: clip.from } }

// A clip without what's worked out from its neighbors.
pub spec fn as_written(clip: Clip) -> Clip {
  solid = Span { start: clip.span.start + clip.fade_in, end: clip.span.end - clip.fade_out }
  Clip { ..clip, anchor: own_anchor(clip), played: clip.span, solid }
}

pub spec fn dissolves_at_its_cut(clip: Clip) -> Bool {
  if clip.dissolve is some(span) { span.start <= clip.span.start <= span.end }
}

// Whether a clip is just as it was read, and isn't joined to its neighbors yet.
pub spec fn is_unjoined(clip: Clip) -> Bool {
  clip == as_written(clip) and dissolves_at_its_cut(clip)
}

pub fn Clip.has_fade(self) -> Bool { @fade_in > 0 or @fade_out > 0 }

pub spec fn is_fading(clip: Clip, frame: Int) -> Bool {
  clip.span.start <= frame < clip.span.start + clip.fade_in
    or clip.span.end - clip.fade_out <= frame < clip.span.end
}

// Gives fades to a clip that isn't joined to its neighbors yet.
pub fn Clip.set_fades(edit self, fade_in: Frame, fade_out: Frame) {
  claim fails == (fade_in + fade_out > old @span.end - old @span.start)
  claim if succeeds {
    self == Clip { ..old self, fade_in, fade_out, solid: @solid }
  }

  if max(fade_in, fade_out) > @span.size() {
    fail Invalid { place: @place, message: "the fade is longer than its clip" }
  }

  if fade_in + fade_out > @span.size() {
    fail Invalid { place: @place, message: "the clip's fade in overlaps its fade out" }
  }

  // These fades take frames that the clip already had, so `solid` shrinks.
  @fade_in = fade_in
  @fade_out = fade_out
  @solid = Span { start: @span.start + fade_in, end: @span.end - fade_out }
}

// Whether a clip has only been made longer, and given a fade out over the new frames.
pub spec fn fades_away(before: Clip, after: Clip, frames: Int) -> Bool {
  before.fade_out == 0
    and after.fade_out == frames
    and after.span.start == before.span.start
    and after.span.end == before.span.end + frames
    and before == Clip { ..after, span: before.span, played: before.played, fade_out: 0 }
}

// Makes a clip that isn't joined yet last longer, and fade out over the new frames, as the
// transition at `place` asks.
pub fn Clip.fade_away(edit self, frames: Frame, place: Place) {
  proved require is_unjoined(self)
  claim is_unjoined(self)
  claim if succeeds { fades_away(old self, self, frames) }

  if @fade_out > 0 {
    fail Invalid { place, message: "the clip on {@place.name()} already fades out" }
  }

  if @span.size() > max_frame - frames {
    message = "the clip on {@place.name()} would be more than {max_frame.with_commas()} frames"
    fail Invalid { place, message }
  }

  // The new frames are all part of the fade, so `solid` still ends where it did.
  @played.end += frames
  @span.end += frames
  @fade_out = frames
}
