// Which dissolves have room, and the frames on which their clips then play.
part proofs/dissolves

import ./clip { Clip, as_written, cuts_to, is_fading, is_unjoined }
import ./invalid { Invalid }
import ./placement { is_in_order }
import ./span { Span }

// Both clips play on every frame of a dissolve. One that's longer than the clips have room for
// doesn't fit, and is played as a cut. The clips are given by their positions in `clips`.
pub data Dissolve { outgoing: Int, incoming: Int, span: Span, fits: Bool }

// Whether there's a dissolve into a clip that stays within its two clips, and out of any dissolve
// that's played before it.
pub spec fn has_room(clips: [Clip], index: Int) -> Bool {
  if not 0 < index < clips.size { return false }
  span = clips[index].dissolve else return false
  cuts_to(clips[index - 1], clips[index])
    and clips[index - 1].span.start <= span.start
    and span.end <= clips[index].span.end
    and if has_room(clips, index - 1) and clips[index - 1].dissolve is some(earlier) {
      earlier.end <= span.start
    }
}

// Whether a frame is in the dissolve into a clip, and that has room to be played.
pub spec fn is_dissolving(clips: [Clip], index: Int, frame: Int) -> Bool {
  0 < index < clips.size
    and has_room(clips, index)
    and clips[index].dissolve is some(span)
    and span.start <= frame < span.end
}

// Whether a clip plays on a frame: between its cuts, or in a dissolve at either end.
pub spec fn plays(clips: [Clip], index: Int, frame: Int) -> Bool {
  0 <= index < clips.size
    and (clips[index].span.start <= frame < clips[index].span.end
      or is_dissolving(clips, index, frame)
      or is_dissolving(clips, index + 1, frame))
}

// Whether a clip plays on a frame and isn't fading, and neither it nor a clip that it's mixed with
// is an overlay.
pub spec fn plays_opaquely(clips: [Clip], index: Int, frame: Int) -> Bool {
  plays(clips, index, frame)
    and not is_fading(clips[index], frame)
    and not clips[index].is_overlay
    and not (is_dissolving(clips, index, frame) and clips[index - 1].is_overlay)
    and not (is_dissolving(clips, index + 1, frame) and clips[index + 1].is_overlay)
}

// Whether a clip's `played` and `solid` are what its cuts, fades and dissolves make them.
pub spec fn is_joined(clips: [Clip], index: Int) -> Bool {
  0 <= index < clips.size
    and is_joined_at_start(clips, index, clips[index])
    and is_joined_at_end(clips, index, clips[index])
}

spec fn is_joined_at_start(clips: [Clip], index: Int, clip: Clip) -> Bool {
  if 0 < index < clips.size and has_room(clips, index) and clips[index].dissolve is some(span) {
    clip.played.start == span.start
      and clip.solid.start == if clips[index - 1].is_overlay { span.end } else { span.start }
  } else {
    clip.played.start == clip.span.start and clip.solid.start == clip.span.start + clip.fade_in
  }
}

spec fn is_joined_at_end(clips: [Clip], index: Int, clip: Clip) -> Bool {
  if 0 < index + 1 < clips.size
      and has_room(clips, index + 1)
      and clips[index + 1].dissolve is some(span) {
    clip.played.end == span.end
      and clip.solid.end == if clips[index + 1].is_overlay { span.start } else { span.end }
  } else {
    clip.played.end == clip.span.end and clip.solid.end == clip.span.end - clip.fade_out
  }
}

spec fn is_written(clips: [Clip], dissolve: Dissolve) -> Bool {
  0 < dissolve.incoming < clips.size
    and dissolve.outgoing == dissolve.incoming - 1
    and cuts_to(clips[dissolve.outgoing], clips[dissolve.incoming])
    and clips[dissolve.incoming].dissolve == dissolve.span
    and dissolve.fits == has_room(clips, dissolve.incoming)
}

// Whether these are the dissolves that are written on the first `count` clips, once each.
pub spec fn lists_dissolves(clips: [Clip], dissolves: [Dissolve], count: Int) -> Bool {
  (every dissolve in dissolves { dissolve.incoming < count and is_written(clips, dissolve) })
    and (every later in 0..dissolves.size {
      every earlier in 0..later { dissolves[earlier].incoming < dissolves[later].incoming }
    })
    and every index in 0..min(count, clips.size) {
      clips[index].dissolve is none or any dissolve in dissolves { dissolve.incoming == index }
    }
}

pub spec fn has_dissolve_from_nothing(clips: [Clip]) -> Bool {
  any clip in clips {
    clip.dissolve is not none and every other in clips { not cuts_to(other, clip) }
  }
}

fn play_through(edit outgoing: Clip, edit incoming: Clip, dissolve: Span) {
  outgoing.played.end = dissolve.end
  outgoing.solid.end = if incoming.is_overlay { dissolve.start } else { dissolve.end }
  incoming.played.start = dissolve.start
  incoming.solid.start = if outgoing.is_overlay { dissolve.end } else { dissolve.start }
}

// Extends each clip through the dissolves at its ends. The clips are in order along each track.
pub fn join_dissolves(edit clips: [Clip]) -> List<Dissolve> {
  proved require is_in_order(clips) and every clip in clips { is_unjoined(clip) }
  claim fails == has_dissolve_from_nothing(old clips)
  claim is_same_edit(clips, old clips)
  claim if succeeds { lists_dissolves(clips, result, clips.size) }
  claim if succeeds {
    every index in 0..clips.size { is_joined(clips, index) }
  }

  var dissolves = List<Dissolve>()
  for index in 0..clips.size {
    invariant lists_dissolves(old clips, dissolves, index)
    invariant every done in 0..index { is_joined_at_start(old clips, done, clips[done]) }
    invariant every done in 0..index - 1 { is_joined_at_end(old clips, done, clips[done]) }
    invariant index == 0
      or (clips[index - 1].played.end == clips[index - 1].span.end
        and clips[index - 1].solid.end == clips[index - 1].span.end - clips[index - 1].fade_out)
    invariant every later in index..clips.size { clips[later] == (old clips)[later] }

    span = clips[index].dissolve else continue
    if index == 0 or not clips[index - 1].leads_into(clips[index]) {
      message = "there's nothing to dissolve from: no clip on the track ends where this one starts"
      fail Invalid { place: clips[index].place, message }
    }

    // Two dissolves can't share a frame, and the earlier one has it first.
    earliest = if dissolves.last() is some(last) and last.fits and last.incoming == index - 1 {
      last.span.end
    } else {
      clips[index - 1].span.start
    }

    fits = earliest <= span.start and span.end <= clips[index].span.end
    prove fits == has_room(old clips, index)
    if fits { play_through(edit clips[index - 1], edit clips[index], span) }
    dissolves.push(Dissolve { outgoing: index - 1, incoming: index, span, fits })
  }

  prove every index in 0..=clips.size { has_room(clips, index) == has_room(old clips, index) } by {
    room_is_as_written(clips, old clips, index)
  }

  dissolves
}
