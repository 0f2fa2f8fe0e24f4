// A transition's first line often has no length, and only names the clip that's going out. That may
// be typed, or anywhere in any list, so it's looked for once every line has been read.
import ./clip { Clip, fades_away, is_unjoined }
import ./invalid { Invalid }
import ./place { Place }
import ./rate { Rate }
import ./source { Source }
import ./timecode { Frame }
import ./timeline { Timeline }
import ./track { Track }

// What such a line says of one track.
pub data Outgoing {
  place: Place,
  transition: Place,  // The event's second line.
  track: Track,
  cut: Int,
  source: Frozen<Source>,
  from: Frame,
  fade_out: Frame,  // How many frames longer the clip lasts, if it's going out to black.
}

// Returns the clips' positions, by their tracks and where they end.
fn by_end(clips: [Clip]) -> Map<(Track, Int), Int> {
  claim every key, index in result {
    0 <= index < clips.size and key == (clips[index].track, clips[index].span.end)
  }

  var found = Map<(Track, Int), Int>()
  for index, clip in clips { found[(clip.track, clip.span.end)] = index }
  found
}

fn Outgoing.find(self, positions: Map<(Track, Int), Int>, end: Int) -> Int {
  positions.get((@track, end)) else fail Invalid {
    place: @place,
    message: "no clip on {@track.name()} ends here, for {@transition.name()} to go out of",
  }
}

// Whether a clip has been changed just as a line that goes out to black asks.
spec fn Outgoing.fades(self, before: Clip, after: Clip) -> Bool {
  @fade_out > 0
    and before.track == @track
    and before.span.end == @cut
    and fades_away(before, after, @fade_out)
}

// Lengthens each clip that goes out to black, before the clips are put together.
pub fn add_fades(edit clips: [Clip], all: [Outgoing]) {
  proved require every clip in clips { is_unjoined(clip) }
  claim every clip in clips { is_unjoined(clip) }

  // No fade is dropped, and nothing else is changed.
  claim if succeeds {
    every outgoing in all {
      outgoing.fade_out == 0 or any at, clip in clips { outgoing.fades((old clips)[at], clip) }
    }
  }

  claim if succeeds {
    every at, clip in clips {
      clip == (old clips)[at] or any outgoing in all { outgoing.fades((old clips)[at], clip) }
    }
  }

  if all.is_empty() { return }

  positions = by_end(clips)
  for position, outgoing in all {
    invariant every done in all[..position] {
      done.fade_out == 0 or any at, clip in clips { done.fades((old clips)[at], clip) }
    }

    index = outgoing.find(positions, outgoing.cut)
    if outgoing.fade_out > 0 {
      clips[index].fade_away(outgoing.fade_out, outgoing.transition)
    }
  }
}

// The clip may have run past the end of its recording, so it's the clip that says which day `from`
// is on.
fn Outgoing.carries_on(self, clip: Clip, rate: Rate) -> Bool {
  clip.source.name == @source.name
    and @source.timebase.find_time_of_day(@from, frame => clip.carries_on_with(frame, @cut, rate))
      is not none
}

// Refuses a line that doesn't carry on with its clip's footage. That depends on the razor cuts
// before it, so it needs the finished timeline.
pub fn check_footage(timeline: Timeline, all: [Outgoing]) {
  if all.is_empty() { return }

  positions = by_end(timeline.clips)
  for outgoing in all {
    clip = timeline.clips[outgoing.find(positions, outgoing.cut + outgoing.fade_out)]
    if not outgoing.carries_on(clip, timeline.timebase.rate) {
      message = "the line doesn't carry on with the footage of {clip.place.name()}, "
        + "which {outgoing.transition.name()} goes out of"
      fail Invalid { place: outgoing.place, message }
    }
  }
}
