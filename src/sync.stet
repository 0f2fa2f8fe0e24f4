// How each sound lines up with the picture that was recorded with it.
import ./flatten { Stretch, is_flattened, is_seen, shows_what_is_seen }
import ./rate { Rate }
import ./span { Span }
import ./timeline { Clip, Timeline, is_dissolving, is_razor_cut, plays, starts_as_written }

// How late a sound is, in timeline frames, as an exact fraction. It's negative if the sound is
// early.
pub data Offset { numerator: i128, denominator: Int } where denominator > 0

// Returns words such as "2 frames late" or "1 1/4 frames early".
pub fn Offset.describe(self) -> Text {
  if @numerator == 0 { return "exact" }

  whole = Int(@numerator.abs() / @denominator)
  rest = Int(@numerator.abs() % @denominator)
  common = rest.gcd(@denominator)
  fraction = "{rest / common}/{@denominator / common}"
  amount = if rest == 0 {
    whole.with_noun("frame")
  } else if whole == 0 {
    "{fraction} frame"
  } else {
    "{whole.with_commas()} {fraction} frames"
  }

  "{amount} {if @numerator > 0 { "late" } else { "early" }}"
}

// Returns the timeline frame on which a clip would reach its source's clap, multiplied by
// `rate.seconds` and the source rate's `frames` to make it whole.
fn scaled_clap(clip: Clip, rate: Rate) -> i128 {
  source_rate = clip.source.timebase.rate
  i128(clip.anchor.at) * rate.seconds * source_rate.frames
    + i128(clip.source.clap - clip.anchor.from) * rate.frames * source_rate.seconds
}

// How long after its clap is the moment that a clip plays at a frame. It's in timeline frames,
// multiplied as in `scaled_clap`.
spec fn since_clap(clip: Clip, frame: Int, rate: Rate) -> Int {
  source_rate = clip.source.timebase.rate
  (clip.anchor.from - clip.source.clap) * source_rate.seconds * rate.frames
    + (frame - clip.anchor.at) * rate.seconds * source_rate.frames
}

// How far the sound is behind the picture at a frame, in parts of a timeline frame.
spec fn lag(sound: Clip, picture: Clip, frame: Int, rate: Rate) -> Int {
  since_clap(picture, frame, rate) * sound.source.timebase.rate.frames
    - since_clap(sound, frame, rate) * picture.source.timebase.rate.frames
}

spec fn parts_per_frame(sound: Clip, picture: Clip, rate: Rate) -> Int {
  rate.seconds * sound.source.timebase.rate.frames * picture.source.timebase.rate.frames
}

// Whether the sound is out by at most half a frame at the rate `counted`.
spec fn is_within_half_a_frame(sound: Clip, picture: Clip, rate: Rate, counted: Rate) -> Bool {
  per_second = rate.frames * sound.source.timebase.rate.frames * picture.source.timebase.rate.frames
  2 * lag(sound, picture, sound.span.start, rate).abs() * counted.frames
    <= counted.seconds * per_second
}

spec fn is_in_sync(sound: Clip, picture: Clip, rate: Rate) -> Bool {
  is_within_half_a_frame(sound, picture, rate, rate)
    or is_within_half_a_frame(sound, picture, rate, sound.source.timebase.rate)
    or is_within_half_a_frame(sound, picture, rate, picture.source.timebase.rate)
}

proof fn sync_at_one_rate(sound: Clip, picture: Clip, rate: Rate) {
  require sound.source == picture.source and sound.source.timebase.rate == rate

  spec frames_late =
    (sound.anchor.at - sound.anchor.from) - (picture.anchor.at - picture.anchor.from)
  claim is_in_sync(sound, picture, rate) == (frames_late == 0)

  // With no rates to convert, the offset is a whole number of frames.
  prove lag(sound, picture, sound.span.start, rate)
    == frames_late * parts_per_frame(sound, picture, rate)
}

// Both clips play at their true speed, so the offset is the same on every frame.
fn offset(sound: Clip, picture: Clip, rate: Rate) -> Offset {
  claim every frame: Int { result.numerator == lag(sound, picture, frame, rate) }
  claim result.denominator == parts_per_frame(sound, picture, rate)

  (sound_rate, picture_rate) = (sound.source.timebase.rate, picture.source.timebase.rate)
  numerator =
    scaled_clap(sound, rate) * picture_rate.frames - scaled_clap(picture, rate) * sound_rate.frames
  denominator = rate.seconds * sound_rate.frames * picture_rate.frames
  Offset { numerator, denominator }
}

// A clip moves by whole frames of the timeline or of its source, and that can't always improve on
// half of the longest. So that much is allowed.
fn is_too_far_out(sound: Clip, picture: Clip, rate: Rate) -> Bool {
  claim result == not is_in_sync(sound, picture, rate)

  // With no rates to convert, that's exactly when the sound plays another frame than its picture.
  claim if sound.source == picture.source and sound.source.timebase.rate == rate {
    result == (sound.anchor.from - sound.anchor.at != picture.anchor.from - picture.anchor.at)
  } by {
    sync_at_one_rate(sound, picture, rate)
  }

  // These are in the same parts of a timeline frame as the offset's numerator.
  (sound_rate, picture_rate) = (sound.source.timebase.rate, picture.source.timebase.rate)
  timeline_frame = rate.seconds * sound_rate.frames * picture_rate.frames
  sound_frame = rate.frames * sound_rate.seconds * picture_rate.frames
  picture_frame = rate.frames * sound_rate.frames * picture_rate.seconds
  half = max(timeline_frame, max(sound_frame, picture_frame)) / 2
  not -half <= offset(sound, picture, rate).numerator <= half
}

spec fn is_same_take(a: Clip, b: Clip) -> Bool {
  a.source.name == b.source.name
    or (a.source.slate is some(slate) and b.source.slate is some(other) and slate.key == other.key)
}

// A picture clip, by its position in the timeline's `clips`, and the sound's offset from it.
pub data Pairing { picture: Int, offset: Offset, is_out_of_sync: Bool }

// Whether the picture is of the sound's take, and the offset is exactly the one between them.
spec fn is_measured(timeline: Timeline, sound: Clip, pairing: Pairing) -> Bool {
  picture = timeline.clips.get(pairing.picture) else return false
  is_same_take(sound, picture)
    and pairing.offset.numerator == lag(sound, picture, sound.span.start, timeline.timebase.rate)
    and pairing.offset.denominator == parts_per_frame(sound, picture, timeline.timebase.rate)
}

// Returns the visible picture that a sound is judged by, of those that were recorded with it. One
// that's in sync comes first, since a dissolve or a split screen can show two moments of a take.
fn pair(timeline: Timeline, sound: Clip, visible: [Int]) -> Pairing? {
  require every index in visible { 0 <= index < timeline.clips.size }
  claim (result is none)
    == (sound.is_wild or every index in visible { not is_same_take(sound, timeline.clips[index]) })

  claim if result is some(pairing) {
    pairing.is_out_of_sync == every index in visible {
      not (is_same_take(sound, timeline.clips[index])
        and is_in_sync(sound, timeline.clips[index], timeline.timebase.rate))
    }
  }

  claim if result is some(pairing) {
    visible.has(pairing.picture) and is_measured(timeline, sound, pairing)
  }

  if sound.is_wild { return none }

  rate = timeline.timebase.rate
  var topmost: Pairing? = none
  for index in visible {
    picture = timeline.clips[index]
    if not sound.source.is_recorded_with(picture.source) { continue }

    pairing = Pairing {
      picture: index,
      offset: offset(sound, picture, rate),
      is_out_of_sync: is_too_far_out(sound, picture, rate),
    }

    if not pairing.is_out_of_sync { return pairing }
    if topmost is none { topmost = pairing }
  }

  topmost
}

// Frames of a sound clip, between its cuts, on which it's judged by the same picture or by none.
pub data Lineup { sound: Int, span: Span, pairing: Pairing? }

spec fn is_take_seen(timeline: Timeline, sound: Clip, picture: Int, frame: Int) -> Bool {
  is_seen(timeline.clips, picture, frame) and is_same_take(sound, timeline.clips[picture])
}

// Whether there's a picture that a sound should be in sync with on a frame.
spec fn has_picture_to_match(timeline: Timeline, sound: Clip, frame: Int) -> Bool {
  not sound.is_wild
    and any picture in 0..timeline.clips.size { is_take_seen(timeline, sound, picture, frame) }
}

// Whether a sound has pictures to match on a frame, and is in sync with none of them.
spec fn is_out_of_sync(timeline: Timeline, sound: Clip, frame: Int) -> Bool {
  has_picture_to_match(timeline, sound, frame) and every picture in 0..timeline.clips.size {
    if is_take_seen(timeline, sound, picture, frame) {
      not is_in_sync(sound, timeline.clips[picture], timeline.timebase.rate)
    }
  }
}

spec fn is_judged(timeline: Timeline, sound: Clip, frame: Int, verdict: Pairing?) -> Bool {
  pairing = verdict else return not has_picture_to_match(timeline, sound, frame)
  has_picture_to_match(timeline, sound, frame)
    and is_seen(timeline.clips, pairing.picture, frame)
    and is_measured(timeline, sound, pairing)
    and pairing.is_out_of_sync == is_out_of_sync(timeline, sound, frame)
}

// Whether a lineup lies between its sound's cuts, and is right on every one of its frames.
spec fn is_right(timeline: Timeline, lineup: Lineup) -> Bool {
  sound = timeline.clips.get(lineup.sound) else return false
  sound.track.medium == :sound
    and sound.span.start <= lineup.span.start < lineup.span.end <= sound.span.end
    and every frame in lineup.span.start..lineup.span.end {
      is_judged(timeline, sound, frame, lineup.pairing)
    }
}

// Whether each frame of a sound that comes before `end` is in one of the lineups.
spec fn reach(lineups: [Lineup], index: Int, start: Int, end: Int) -> Bool {
  every frame in start..end {
    any lineup in lineups {
      lineup.sound == index and lineup.span.start <= frame < lineup.span.end
    }
  }
}

// Whether the lineups go by sound and then by time, so that no frame is in two of them.
spec fn are_in_order(lineups: [Lineup]) -> Bool {
  every later in 0..lineups.size {
    every earlier in 0..later {
      lineups[earlier].sound < lineups[later].sound
        or (lineups[earlier].sound == lineups[later].sound
          and lineups[earlier].span.end <= lineups[later].span.start)
    }
  }
}

fn line_up_clip(timeline: Timeline, stretches: [Stretch], index: Int) -> List<Lineup> {
  proved require is_flattened(timeline, stretches)
  proved require 0 <= index < timeline.clips.size and timeline.clips[index].track.medium == :sound
  claim every lineup in result { lineup.sound == index and is_right(timeline, lineup) }
  claim reach(result, index, timeline.clips[index].span.start, timeline.clips[index].span.end)
  claim are_in_order(result)

  sound = timeline.clips[index]
  first = stretches.partition_point(stretch => stretch.span.end <= sound.span.start)

  var lineups = List<Lineup>()
  spec var reached = sound.span.start
  for at, stretch in stretches[first..] {
    invariant if at == 0 {
      reached == sound.span.start
    } else {
      reached == min(stretches[first + at - 1].span.end, sound.span.end)
        and reached > sound.span.start
    }

    invariant every lineup in lineups {
      lineup.sound == index and lineup.span.end <= reached and is_right(timeline, lineup)
    }

    invariant if lineups.last() is some(last) { last.span.end == reached }
    invariant reach(lineups, index, sound.span.start, reached)

    span = stretch.span.overlap(sound.span) else break
    prove span.start == reached and shows_what_is_seen(timeline.clips, stretch)
    pairing = pair(timeline, sound, stretch.visible)
    prove every frame in span.start..span.end { is_judged(timeline, sound, frame, pairing) }
    if edit lineups.last() is some(last) and last.pairing == pairing {
      last.span.end = span.end
    } else {
      lineups.push(Lineup { sound: index, span, pairing })
    }

    spec reached = span.end
  }

  lineups
}

// Covers every sound clip, track by track.
pub fn line_up(timeline: Timeline, stretches: [Stretch]) -> List<Lineup> {
  proved require is_flattened(timeline, stretches)
  claim every lineup in result { is_right(timeline, lineup) }
  claim every index, clip in timeline.clips {
    if clip.track.medium == :sound { reach(result, index, clip.span.start, clip.span.end) }
  }

  claim are_in_order(result)

  var lineups = List<Lineup>()
  for index, clip in timeline.clips {
    if not clip.is_picture() { lineups.append(line_up_clip(timeline, stretches, index)) }
  }

  lineups
}

// Frames of a sound clip, outside its crossfades, that are out of sync with one picture.
pub data Slip { sound: Int, span: Span, pairing: Pairing }

// Whether a sound plays on a frame, and isn't mixed with another on its track. It makes no
// difference where in a crossfade the cut is.
spec fn plays_unmixed(clips: [Clip], index: Int, frame: Int) -> Bool {
  plays(clips, index, frame)
    and clips[index].track.medium == :sound
    and not is_dissolving(clips, index, frame)
    and not is_dissolving(clips, index + 1, frame)
}

// Returns a sound's frames outside its crossfades. An EDL doesn't say where in one the cut was, so
// there's no telling which of the two sounds should go with the picture there.
fn unmixed_span(timeline: Timeline, sound: Int) -> Span {
  proved require 0 <= sound < timeline.clips.size and timeline.clips[sound].track.medium == :sound
  claim every frame: Int {
    result.has(frame) == plays_unmixed(timeline.clips, sound, frame)
  }

  span = timeline.clips[sound].span
  Span {
    start: timeline.dissolve_into(sound)?.end else span.start,
    end: timeline.dissolve_into(sound + 1)?.start else span.end,
  }
}

// Whether a sound is out of sync on a frame that's outside its crossfades.
pub spec fn has_slipped(timeline: Timeline, sound: Int, frame: Int) -> Bool {
  plays_unmixed(timeline.clips, sound, frame)
    and is_out_of_sync(timeline, timeline.clips[sound], frame)
}

fn Lineup.slip(self, timeline: Timeline) -> Slip? {
  proved require is_right(timeline, self)
  claim if result is some(slip) { slip.sound == @sound and @pairing == slip.pairing }
  claim every frame: Int {
    (result is some(slip) and slip.span.start <= frame < slip.span.end)
      == (@span.start <= frame < @span.end and has_slipped(timeline, @sound, frame))
  }

  pairing = try @pairing
  if not pairing.is_out_of_sync { return none }
  Slip { sound: @sound, span: try @span.overlap(unmixed_span(timeline, @sound)), pairing }
}

spec fn is_listed(found: [Slip], sound: Int, frame: Int) -> Bool {
  any slip in found {
    slip.sound == sound and slip.span.start <= frame < slip.span.end
  }
}

pub fn slips(timeline: Timeline, stretches: [Stretch]) -> List<Slip> {
  proved require is_flattened(timeline, stretches)
  claim every index in 0..timeline.clips.size {
    every frame: Int {
      is_listed(result, index, frame) == has_slipped(timeline, index, frame)
    }
  }

  claim every slip in result {
    0 <= slip.sound < timeline.clips.size
      and slip.span.start < slip.span.end
      and every frame in slip.span.start..slip.span.end {
        is_judged(timeline, timeline.clips[slip.sound], frame, slip.pairing)
      }
  }

  var found = List<Slip>()
  lineups = line_up(timeline, stretches)
  for at, lineup in lineups {
    invariant every slip in found {
      every frame in slip.span.start..slip.span.end { has_slipped(timeline, slip.sound, frame) }
    }

    invariant every done in lineups[..at] {
      every frame in done.span.start..done.span.end {
        if has_slipped(timeline, done.sound, frame) { is_listed(found, done.sound, frame) }
      }
    }

    if lineup.slip(timeline) is some(slip) { found.push(slip) }
  }

  found
}

// When a camera's own sound plays under its picture at the timeline's rate, and nothing else is
// seen, it's out of sync exactly if the two are on different frames of the recording.
pub proof fn a_frame_out_is_out_of_sync(timeline: Timeline, heard: Int, picture: Int, frame: Int) {
  require 0 <= heard < timeline.clips.size and 0 <= picture < timeline.clips.size

  spec sound = timeline.clips[heard]

  require not sound.is_wild
  require every index: Int { is_seen(timeline.clips, index, frame) == (index == picture) }
  require timeline.clips[picture].source == sound.source
  require sound.source.timebase.rate == timeline.timebase.rate

  spec seen = timeline.clips[picture]
  claim is_out_of_sync(timeline, sound, frame)
    == (sound.from + (frame - sound.span.start) != seen.from + (frame - seen.span.start))

  starts_as_written(timeline, heard)
  starts_as_written(timeline, picture)
  sync_at_one_rate(sound, seen, timeline.timebase.rate)
}

// Whether `next` is the same clip, but starts one source frame further on.
spec fn has_next_from(clip: Clip, next: Clip) -> Bool {
  next.source == clip.source
    and next.anchor.at == clip.anchor.at
    and next.anchor.from == clip.anchor.from + 1
}

// If one `from` leaves the sound early and the next leaves it late, one of the two is in sync. That
// goes for the picture's `from` and for the sound's.
pub proof fn a_slip_can_be_cured(clip: Clip, next: Clip, other: Clip, rate: Rate) {
  require has_next_from(clip, next)
  claim if lag(other, clip, 0, rate) <= 0 <= lag(other, next, 0, rate) {
    is_in_sync(other, clip, rate) or is_in_sync(other, next, rate)
  }

  claim if lag(next, other, 0, rate) <= 0 <= lag(clip, other, 0, rate) {
    is_in_sync(clip, other, rate) or is_in_sync(next, other, rate)
  }
}

// The two sides of a razor cut are exactly as far from any other clip, so the cut can neither make
// a slip nor hide one.
pub proof fn a_razor_cut_moves_nothing(timeline: Timeline, index: Int, other: Clip, frame: Int) {
  spec rate = timeline.timebase.rate

  require is_razor_cut(timeline.clips, index, rate)

  spec before = timeline.clips[index - 1]
  spec after = timeline.clips[index]
  claim lag(after, other, frame, rate) == lag(before, other, frame, rate)
  claim lag(other, after, frame, rate) == lag(other, before, frame, rate)
  claim is_in_sync(after, other, rate) == is_in_sync(before, other, rate)
  claim is_in_sync(other, after, rate) == is_in_sync(other, before, rate)
}
