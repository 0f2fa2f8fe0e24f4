// How each sound lines up with the picture that was recorded with it.
import ./clip { Clip }
import ./flatten { Stretch, is_flattened, is_seen, shows_what_is_seen }
import ./offsets {
  Offset, is_in_sync, is_too_far_out, lag, offset, parts_per_frame, sync_at_one_rate,
}
import ./span { Span }
import ./timeline { Timeline, starts_as_written }

spec fn is_same_take(a: Clip, b: Clip) -> Bool {
  a.source.name == b.source.name
    or (a.source.slate is some(slate) and b.source.slate is some(other) and slate.key == other.key)
}

// A picture clip, by its position in the timeline's `clips`, and the sound's offset from it.
pub data Pairing { picture: Int, offset: Offset, is_out_of_sync: Bool }

// Whether the picture is of the sound's take, and the offset is exactly the one between them.
spec fn is_measured(timeline: Timeline, sound: Clip, pairing: Pairing) -> Bool {
  picture = timeline.clips.get(pairing.picture) else return false
  is_same_take(sound, picture)
    and pairing.offset.numerator == lag(sound, picture, sound.span.start, timeline.timebase.rate)
    and pairing.offset.denominator == parts_per_frame(sound, picture, timeline.timebase.rate)
}

// Returns the visible picture that a sound is judged by, of those that were recorded with it. One
// that's in sync comes first, since a dissolve or a split screen can show two moments of a take.
fn pair(timeline: Timeline, sound: Clip, visible: [Int]) -> Pairing? {
  require every index in visible { 0 <= index < timeline.clips.size }
  claim (result is none)
    == (sound.is_wild or every index in visible { not is_same_take(sound, timeline.clips[index]) })

  claim if result is some(pairing) {
    pairing.is_out_of_sync == every index in visible {
      not (is_same_take(sound, timeline.clips[index])
        and is_in_sync(sound, timeline.clips[index], timeline.timebase.rate))
    }
  }

  claim if result is some(pairing) {
    visible.has(pairing.picture) and is_measured(timeline, sound, pairing)
  }

  if sound.is_wild { return none }

  rate = timeline.timebase.rate
  var topmost: Pairing? = none
  for index in visible {
    picture = timeline.clips[index]
    if not sound.source.is_recorded_with(picture.source) { continue }

    pairing = Pairing {
      picture: index,
      offset: offset(sound, picture, rate),
      is_out_of_sync: is_too_far_out(sound, picture, rate),
    }

    if not pairing.is_out_of_sync { return pairing }
    if topmost is none { topmost = pairing }
  }

  topmost
}

// Frames of a sound clip, between its cuts, on which it's judged by the same picture or by none.
pub data Lineup { sound: Int, span: Span, pairing: Pairing? }

spec fn is_take_seen(timeline: Timeline, sound: Clip, picture: Int, frame: Int) -> Bool {
  is_seen(timeline.clips, picture, frame) and is_same_take(sound, timeline.clips[picture])
}

// Whether there's a picture that a sound should be in sync with on a frame.
spec fn has_picture_to_match(timeline: Timeline, sound: Clip, frame: Int) -> Bool {
  not sound.is_wild
    and any picture in 0..timeline.clips.size { is_take_seen(timeline, sound, picture, frame) }
}

// Whether a sound has pictures to match on a frame, and is in sync with none of them.
pub spec fn is_out_of_sync(timeline: Timeline, sound: Clip, frame: Int) -> Bool {
  has_picture_to_match(timeline, sound, frame) and every picture in 0..timeline.clips.size {
    if is_take_seen(timeline, sound, picture, frame) {
      not is_in_sync(sound, timeline.clips[picture], timeline.timebase.rate)
    }
  }
}

pub spec fn is_judged(timeline: Timeline, sound: Clip, frame: Int, verdict: Pairing?) -> Bool {
  pairing = verdict else return not has_picture_to_match(timeline, sound, frame)
  has_picture_to_match(timeline, sound, frame)
    and is_seen(timeline.clips, pairing.picture, frame)
    and is_measured(timeline, sound, pairing)
    and pairing.is_out_of_sync == is_out_of_sync(timeline, sound, frame)
}

// Whether a lineup lies between its sound's cuts, and is right on every one of its frames.
pub spec fn is_right(timeline: Timeline, lineup: Lineup) -> Bool {
  sound = timeline.clips.get(lineup.sound) else return false
  sound.track.medium == :sound
    and sound.span.start <= lineup.span.start < lineup.span.end <= sound.span.end
    and every frame in lineup.span.start..lineup.span.end {
      is_judged(timeline, sound, frame, lineup.pairing)
    }
}

// Whether each frame of a sound that comes before `end` is in one of the lineups.
spec fn reach(lineups: [Lineup], index: Int, start: Int, end: Int) -> Bool {
  every frame in start..end {
    any lineup in lineups {
      lineup.sound == index and lineup.span.start <= frame < lineup.span.end
    }
  }
}

// Whether the lineups go by sound and then by time, so that no frame is in two of them.
spec fn are_in_order(lineups: [Lineup]) -> Bool {
  every later in 0..lineups.size {
    every earlier in 0..later {
      lineups[earlier].sound < lineups[later].sound
        or (lineups[earlier].sound == lineups[later].sound
          and lineups[earlier].span.end <= lineups[later].span.start)
    }
  }
}

fn line_up_clip(timeline: Timeline, stretches: [Stretch], index: Int) -> List<Lineup> {
  proved require is_flattened(timeline, stretches)
  proved require 0 <= index < timeline.clips.size and timeline.clips[index].track.medium == :sound
  claim every lineup in result { lineup.sound == index and is_right(timeline, lineup) }
  claim reach(result, index, timeline.clips[index].span.start, timeline.clips[index].span.end)
  claim are_in_order(result)

  sound = timeline.clips[index]
  first = stretches.partition_point(stretch => stretch.span.end <= sound.span.start)

  var lineups = List<Lineup>()
  spec var reached = sound.span.start
  for at, stretch in stretches[first..] {
    invariant if at == 0 {
      reached == sound.span.start
    } else {
      reached == min(stretches[first + at - 1].span.end, sound.span.end)
        and reached > sound.span.start
    }

    invariant every lineup in lineups {
      lineup.sound == index and lineup.span.end <= reached and is_right(timeline, lineup)
    }

    invariant if lineups.last() is some(last) { last.span.end == reached }
    invariant reach(lineups, index, sound.span.start, reached)

    span = stretch.span.overlap(sound.span) else break
    prove span.start == reached and shows_what_is_seen(timeline.clips, stretch)
    pairing = pair(timeline, sound, stretch.visible)
    prove every frame in span.start..span.end { is_judged(timeline, sound, frame, pairing) }
    if edit lineups.last() is some(last) and last.pairing == pairing {
      last.span.end = span.end
    } else {
      lineups.push(Lineup { sound: index, span, pairing })
    }

    spec reached = span.end
  }

  lineups
}

// Covers every sound clip, track by track.
pub fn line_up(timeline: Timeline, stretches: [Stretch]) -> List<Lineup> {
  proved require is_flattened(timeline, stretches)
  claim every lineup in result { is_right(timeline, lineup) }
  claim every index, clip in timeline.clips {
    if clip.track.medium == :sound { reach(result, index, clip.span.start, clip.span.end) }
  }

  claim are_in_order(result)

  var lineups = List<Lineup>()
  for index, clip in timeline.clips {
    if not clip.is_picture() { lineups.append(line_up_clip(timeline, stretches, index)) }
  }

  lineups
}

// When a camera's own sound plays under its picture at the timeline's rate, and nothing else is
// seen, it's out of sync exactly if the two are on different frames of the recording.
pub proof fn a_frame_out_is_out_of_sync(timeline: Timeline, heard: Int, picture: Int, frame: Int) {
  require 0 <= heard < timeline.clips.size and 0 <= picture < timeline.clips.size

  spec sound = timeline.clips[heard]

  require not sound.is_wild
  require every index: Int { is_seen(timeline.clips, index, frame) == (index == picture) }
  require timeline.clips[picture].source == sound.source
  require sound.source.timebase.rate == timeline.timebase.rate

  spec seen = timeline.clips[picture]
  claim is_out_of_sync(timeline, sound, frame)
    == (sound.from + (frame - sound.span.start) != seen.from + (frame - seen.span.start))

  starts_as_written(timeline, heard)
  starts_as_written(timeline, picture)
  sync_at_one_rate(sound, seen, timeline.timebase.rate)
}
