// Slips: sound that's out of sync where `check` has to list it, which is outside its crossfades.
import ./clip { Clip }
import ./dissolves { is_dissolving, plays }
import ./flatten { Stretch, is_flattened }
import ./lineups { Lineup, Pairing, is_judged, is_out_of_sync, is_right, line_up }
import ./span { Span }
import ./timeline { Timeline }

// Frames of a sound clip, outside its crossfades, that are out of sync with one picture.
pub data Slip { sound: Int, span: Span, pairing: Pairing }

// Whether a sound plays on a frame, and isn't mixed with another on its track. It makes no
// difference where in a crossfade the cut is.
spec fn plays_unmixed(clips: [Clip], index: Int, frame: Int) -> Bool {
  plays(clips, index, frame)
    and clips[index].track.medium == :sound
    and not is_dissolving(clips, index, frame)
    and not is_dissolving(clips, index + 1, frame)
}

// Returns a sound's frames outside its crossfades. An EDL doesn't say where in one the cut was, so
// there's no telling which of the two sounds should go with the picture there.
fn unmixed_span(timeline: Timeline, sound: Int) -> Span {
  proved require 0 <= sound < timeline.clips.size and timeline.clips[sound].track.medium == :sound
  claim every frame: Int {
    result.has(frame) == plays_unmixed(timeline.clips, sound, frame)
  }

  span = timeline.clips[sound].span
  Span {
    start: timeline.dissolve_into(sound)?.end else span.start,
    end: timeline.dissolve_into(sound + 1)?.start else span.end,
  }
}

// Whether a sound is out of sync on a frame that's outside its crossfades.
pub spec fn has_slipped(timeline: Timeline, sound: Int, frame: Int) -> Bool {
  plays_unmixed(timeline.clips, sound, frame)
    and is_out_of_sync(timeline, timeline.clips[sound], frame)
}

fn slip_in(lineup: Lineup, timeline: Timeline) -> Slip? {
  proved require is_right(timeline, lineup)
  claim if result is some(slip) {
    slip.sound == lineup.sound and lineup.pairing == slip.pairing
  }

  claim every frame: Int {
    (result is some(slip) and slip.span.start <= frame < slip.span.end)
      == (lineup.span.start <= frame < lineup.span.end
        and has_slipped(timeline, lineup.sound, frame))
  }

  pairing = try lineup.pairing
  if not pairing.is_out_of_sync { return none }
  Slip {
    sound: lineup.sound,
    span: try lineup.span.overlap(unmixed_span(timeline, lineup.sound)),
    pairing,
  }
}

spec fn is_listed(found: [Slip], sound: Int, frame: Int) -> Bool {
  any slip in found {
    slip.sound == sound and slip.span.start <= frame < slip.span.end
  }
}

pub fn slips(timeline: Timeline, stretches: [Stretch]) -> List<Slip> {
  proved require is_flattened(timeline, stretches)
  claim every index in 0..timeline.clips.size {
    every frame: Int {
      is_listed(result, index, frame) == has_slipped(timeline, index, frame)
    }
  }

  claim every slip in result {
    0 <= slip.sound < timeline.clips.size
      and slip.span.start < slip.span.end
      and every frame in slip.span.start..slip.span.end {
        is_judged(timeline, timeline.clips[slip.sound], frame, slip.pairing)
      }
  }

  var found = List<Slip>()
  lineups = line_up(timeline, stretches)
  for at, lineup in lineups {
    invariant every slip in found {
      every frame in slip.span.start..slip.span.end { has_slipped(timeline, slip.sound, frame) }
    }

    invariant every done in lineups[..at] {
      every frame in done.span.start..done.span.end {
        if has_slipped(timeline, done.sound, frame) { is_listed(found, done.sound, frame) }
      }
    }

    if slip_in(lineup, timeline) is some(slip) { found.push(slip) }
  }

  found
}
