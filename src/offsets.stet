// How far a sound is from a picture that was recorded with it, and how far is too far.
import ./clip { Clip }
import ./rate { Rate }
import ./razor { is_razor_cut }
import ./timeline { Timeline }

// How late a sound is, in timeline frames, as an exact fraction. It's negative if the sound is
// early.
pub data Offset { numerator: i128, denominator: Int } where denominator > 0

// Returns the timeline frame on which a clip would reach its source's clap, multiplied by
// `rate.seconds` and the source rate's `frames` to make it whole.
fn scaled_clap(clip: Clip, rate: Rate) -> i128 {
  source_rate = clip.source.timebase.rate
  i128(clip.anchor.at) * rate.seconds * source_rate.frames
    + i128(clip.source.clap - clip.anchor.from) * rate.frames * source_rate.seconds
}

// How long after its clap is the moment that a clip plays at a frame. It's in timeline frames,
// multiplied as in `scaled_clap`.
spec fn since_clap(clip: Clip, frame: Int, rate: Rate) -> Int {
  source_rate = clip.source.timebase.rate
  (clip.anchor.from - clip.source.clap) * source_rate.seconds * rate.frames
    + (frame - clip.anchor.at) * rate.seconds * source_rate.frames
}

// How far the sound is behind the picture at a frame, in parts of a timeline frame.
pub spec fn lag(sound: Clip, picture: Clip, frame: Int, rate: Rate) -> Int {
  since_clap(picture, frame, rate) * sound.source.timebase.rate.frames
    - since_clap(sound, frame, rate) * picture.source.timebase.rate.frames
}

pub spec fn parts_per_frame(sound: Clip, picture: Clip, rate: Rate) -> Int {
  rate.seconds * sound.source.timebase.rate.frames * picture.source.timebase.rate.frames
}

// Whether the sound is out by at most half a frame at the rate `counted`.
spec fn is_within_half_a_frame(sound: Clip, picture: Clip, rate: Rate, counted: Rate) -> Bool {
  per_second = rate.frames * sound.source.timebase.rate.frames * picture.source.timebase.rate.frames
  2 * lag(sound, picture, sound.span.start, rate).abs() * counted.frames
    <= counted.seconds * per_second
}

pub spec fn is_in_sync(sound: Clip, picture: Clip, rate: Rate) -> Bool {
  is_within_half_a_frame(sound, picture, rate, rate)
    or is_within_half_a_frame(sound, picture, rate, sound.source.timebase.rate)
    or is_within_half_a_frame(sound, picture, rate, picture.source.timebase.rate)
}

pub proof fn sync_at_one_rate(sound: Clip, picture: Clip, rate: Rate) {
  require sound.source == picture.source and sound.source.timebase.rate == rate

  spec frames_late =
    (sound.anchor.at - sound.anchor.from) - (picture.anchor.at - picture.anchor.from)
  claim is_in_sync(sound, picture, rate) == (frames_late == 0)

  // With no rates to convert, the offset is a whole number of frames.
  prove lag(sound, picture, sound.span.start, rate)
    == frames_late * parts_per_frame(sound, picture, rate)
}

// Both clips play at their true speed, so the offset is the same on every frame.
pub fn offset(sound: Clip, picture: Clip, rate: Rate) -> Offset {
  claim every frame: Int { result.numerator == lag(sound, picture, frame, rate) }
  claim result.denominator == parts_per_frame(sound, picture, rate)

  (sound_rate, picture_rate) = (sound.source.timebase.rate, picture.source.timebase.rate)
  numerator =
    scaled_clap(sound, rate) * picture_rate.frames - scaled_clap(picture, rate) * sound_rate.frames
  denominator = rate.seconds * sound_rate.frames * picture_rate.frames
  Offset { numerator, denominator }
}

// A clip moves by whole frames of the timeline or of its source, and that can't always improve on
// half of the longest. So that much is allowed.
pub fn is_too_far_out(sound: Clip, picture: Clip, rate: Rate) -> Bool {
  claim result == not is_in_sync(sound, picture, rate)

  // With no rates to convert, that's exactly when the sound plays another frame than its picture.
  claim if sound.source == picture.source and sound.source.timebase.rate == rate {
    result == (sound.anchor.from - sound.anchor.at != picture.anchor.from - picture.anchor.at)
  } by {
    sync_at_one_rate(sound, picture, rate)
  }

  // These are in the same parts of a timeline frame as the offset's numerator.
  (sound_rate, picture_rate) = (sound.source.timebase.rate, picture.source.timebase.rate)
  timeline_frame = rate.seconds * sound_rate.frames * picture_rate.frames
  sound_frame = rate.frames * sound_rate.seconds * picture_rate.frames
  picture_frame = rate.frames * sound_rate.frames * picture_rate.seconds
  half = max(timeline_frame, max(sound_frame, picture_frame)) / 2
  not -half <= offset(sound, picture, rate).numerator <= half
}

// Whether `next` is the same clip, but starts one source frame further on.
spec fn has_next_from(clip: Clip, next: Clip) -> Bool {
  next.source == clip.source
    and next.anchor.at == clip.anchor.at
    and next.anchor.from == clip.anchor.from + 1
}

// If one `from` leaves the sound early and the next leaves it late, one of the two is in sync. That
// goes for the picture's `from` and for the sound's.
pub proof fn a_slip_can_be_cured(clip: Clip, next: Clip, other: Clip, rate: Rate) {
  require has_next_from(clip, next)
  claim if lag(other, clip, 0, rate) <= 0 <= lag(other, next, 0, rate) {
    is_in_sync(other, clip, rate) or is_in_sync(other, next, rate)
  }

  claim if lag(next, other, 0, rate) <= 0 <= lag(clip, other, 0, rate) {
    is_in_sync(clip, other, rate) or is_in_sync(next, other, rate)
  }
}

// The two sides of a razor cut are exactly as far from any other clip, so the cut can neither make
// a slip nor hide one.
pub proof fn a_razor_cut_moves_nothing(timeline: Timeline, index: Int, other: Clip, frame: Int) {
  spec rate = timeline.timebase.rate

  require is_razor_cut(timeline.clips, index, rate)

  spec before = timeline.clips[index - 1]
  spec after = timeline.clips[index]
  claim lag(after, other, frame, rate) == lag(before, other, frame, rate)
  claim lag(other, after, frame, rate) == lag(other, before, frame, rate)
  claim is_in_sync(after, other, rate) == is_in_sync(before, other, rate)
  claim is_in_sync(other, after, rate) == is_in_sync(other, before, rate)
}
