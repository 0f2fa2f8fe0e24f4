// Razor cuts, which move nothing, so that the clip after one plays on as if it weren't there.
import ./clip { Clip, cuts_to, own_anchor }
import ./rate { Rate }

pub spec fn frame_reached(clip: Clip, frame: Int, rate: Rate) -> Int {
  source_rate = clip.source.timebase.rate
  elapsed = (frame - clip.anchor.at) * (source_rate.frames * rate.seconds)
  clip.anchor.from + elapsed.floor_div(rate.frames * source_rate.seconds)
}

// Whether the cut into a clip moves nothing: it goes to the very frame that playing on would reach.
pub spec fn is_razor_cut(clips: [Clip], index: Int, rate: Rate) -> Bool {
  0 < index < clips.size
    and cuts_to(clips[index - 1], clips[index])
    and clips[index - 1].source == clips[index].source
    and clips[index].from == frame_reached(clips[index - 1], clips[index].span.start, rate)
}

// Whether a clip plays on from a razor cut, or else starts at the beginning of its `from` frame.
pub spec fn is_anchored(clips: [Clip], index: Int, rate: Rate) -> Bool {
  0 <= index < clips.size
    and clips[index].anchor
      == if is_razor_cut(clips, index, rate) {
        clips[index - 1].anchor
      } else {
        own_anchor(clips[index])
      }
}

// Lets each clip that follows a razor cut play on from partway through its first source frame.
pub fn join_razor_cuts(edit clips: [Clip], rate: Rate) {
  proved require every clip in clips { clip.anchor == own_anchor(clip) }
  claim every index in 0..clips.size { is_anchored(clips, index, rate) }
  claim every index in 0..clips.size {
    clips[index] == Clip { ..(old clips)[index], anchor: clips[index].anchor }
  }

  for index in 1..clips.size {
    invariant every done in 0..min(index, clips.size) { is_anchored(clips, done, rate) }
    invariant every later in index..clips.size { clips[later] == (old clips)[later] }

    (outgoing, incoming) = (clips[index - 1], clips[index])
    if outgoing.leads_into(incoming)
        and outgoing.source == incoming.source
        and outgoing.source_frame(incoming.span.start, rate) == incoming.from {
      clips[index].anchor = outgoing.anchor
    }
  }
}
