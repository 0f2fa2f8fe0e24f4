// How each sound lines up with the picture that was recorded with it.
import ./flatten { Stretch }
import ./rate { Rate }
import ./span { Span }
import ./timeline { Clip, Timeline }

// How late a sound is, in timeline frames, as an exact fraction. It's negative if the sound is
// early.
pub data Offset { numerator: i128, denominator: Int } where denominator > 0

// Moving a clip by whole frames can't improve on half a frame, so that much is allowed.
pub fn Offset.is_slip(self) -> Bool {
  half = @denominator / 2
  not -half <= @numerator <= half
}

// Returns words such as "2 frames late" or "1 1/4 frames early".
pub fn Offset.describe(self) -> Text {
  if @numerator == 0 { return "exact" }

  whole = Int(@numerator.abs() / @denominator)
  rest = Int(@numerator.abs() % @denominator)
  common = rest.gcd(@denominator)
  fraction = "{rest / common}/{@denominator / common}"
  amount = if rest == 0 {
    whole.with_noun("frame")
  } else if whole == 0 {
    "{fraction} frame"
  } else {
    "{whole.with_commas()} {fraction} frames"
  }

  "{amount} {if @numerator > 0 { "late" } else { "early" }}"
}

// Returns the timeline frame on which a clip would reach its source's clap, multiplied by
// `rate.seconds` and the source rate's `frames` to make it whole.
fn scaled_clap(clip: Clip, rate: Rate) -> i128 {
  source_rate = clip.source.timebase.rate
  i128(clip.span.start) * rate.seconds * source_rate.frames
    + i128(clip.source.clap - clip.from) * rate.frames * source_rate.seconds
}

// How long after its clap is the moment that a clip plays at a frame. It's in timeline frames,
// multiplied as in `scaled_clap`.
spec fn since_clap(clip: Clip, frame: Int, rate: Rate) -> Int {
  source_rate = clip.source.timebase.rate
  (clip.from - clip.source.clap) * source_rate.seconds * rate.frames
    + (frame - clip.span.start) * rate.seconds * source_rate.frames
}

// How far the sound is behind the picture at a frame, in parts of a timeline frame.
spec fn lag(sound: Clip, picture: Clip, frame: Int, rate: Rate) -> Int {
  since_clap(picture, frame, rate) * sound.source.timebase.rate.frames
    - since_clap(sound, frame, rate) * picture.source.timebase.rate.frames
}

spec fn parts_per_frame(sound: Clip, picture: Clip, rate: Rate) -> Int {
  rate.seconds * sound.source.timebase.rate.frames * picture.source.timebase.rate.frames
}

spec fn is_in_sync(sound: Clip, picture: Clip, rate: Rate) -> Bool {
  parts = parts_per_frame(sound, picture, rate)
  0 - parts <= 2 * lag(sound, picture, sound.span.start, rate) <= parts
}

// Both clips play at their true speed, so the offset is the same on every frame.
fn offset(sound: Clip, picture: Clip, rate: Rate) -> Offset {
  claim every frame: Int { result.numerator == lag(sound, picture, frame, rate) }
  claim result.denominator == parts_per_frame(sound, picture, rate)

  // With no rates to convert, sound slips exactly when it plays another frame than its picture.
  claim if sound.source == picture.source and sound.source.timebase.rate == rate {
    result.is_slip() == (sound.from - sound.span.start != picture.from - picture.span.start)
  }

  (sound_rate, picture_rate) = (sound.source.timebase.rate, picture.source.timebase.rate)
  numerator =
    scaled_clap(sound, rate) * picture_rate.frames - scaled_clap(picture, rate) * sound_rate.frames
  denominator = rate.seconds * sound_rate.frames * picture_rate.frames

  // With no rates to convert, the offset is a whole number of frames.
  prove if sound.source == picture.source and sound_rate == rate {
    numerator
      == ((sound.span.start - sound.from) - (picture.span.start - picture.from)) * denominator
  }

  Offset { numerator, denominator }
}

// A picture clip, by its position in the timeline's `clips`, and the sound's offset from it.
pub data Pairing { picture: Int, offset: Offset }

// Returns the visible picture that a sound is judged by, of those that were recorded with it. One
// that's in sync comes first, since a dissolve or a split screen can show two moments of a take.
fn pair(timeline: Timeline, sound: Clip, visible: [Int]) -> Pairing? {
  require every index in visible { 0 <= index < timeline.clips.size }
  claim (result is none)
    == (sound.is_wild or every index in visible {
      not sound.source.is_recorded_with(timeline.clips[index].source)
    })

  claim if result is some(pairing) {
    pairing.offset.is_slip() == every index in visible {
      not (sound.source.is_recorded_with(timeline.clips[index].source)
        and is_in_sync(sound, timeline.clips[index], timeline.timebase.rate))
    }
  }

  if sound.is_wild { return none }

  var topmost: Pairing? = none
  for index in visible {
    picture = timeline.clips[index]
    if not sound.source.is_recorded_with(picture.source) { continue }

    pairing = Pairing { picture: index, offset: offset(sound, picture, timeline.timebase.rate) }
    if not pairing.offset.is_slip() { return pairing }
    if topmost is none { topmost = pairing }
  }

  topmost
}

// Frames of a sound clip, between its cuts, on which it's judged by the same picture or by none.
pub data Lineup { sound: Int, span: Span, pairing: Pairing? }

fn line_up_clip(timeline: Timeline, stretches: [Stretch], index: Int) -> List<Lineup> {
  sound = timeline.clips[index]
  first = stretches.partition_point(stretch => stretch.span.end <= sound.span.start)

  var lineups = List<Lineup>()
  for stretch in stretches[first..] {
    span = stretch.span.overlap(sound.span) else break
    pairing = pair(timeline, sound, stretch.visible)
    if edit lineups.last() is some(last) and last.pairing == pairing {
      last.span.end = span.end
    } else {
      lineups.push(Lineup { sound: index, span, pairing })
    }
  }

  lineups
}

// Covers every sound clip, track by track.
pub fn line_up(timeline: Timeline, stretches: [Stretch]) -> List<Lineup> {
  var lineups = List<Lineup>()
  for index, clip in timeline.clips {
    if not clip.is_picture() { lineups.append(line_up_clip(timeline, stretches, index)) }
  }

  lineups
}
