// When each clip comes on screen, and when it goes.
import ./clip { Clip }
import ./flatten { Stretch, is_flattened, is_seen, shows_what_is_seen }
import ./span { Span }
import ./timeline { Timeline }

// An unbroken run of frames on which a clip is visible.
pub data Appearance {
  clip: Int,  // Its position in the timeline's `clips`.
  span: Span,
}

// Whether an appearance has some frames, and its clip is seen on all of them.
pub spec fn is_on_screen(clips: [Clip], appearance: Appearance) -> Bool {
  0 <= appearance.clip < clips.size
    and appearance.span.start < appearance.span.end
    and every frame in appearance.span.start..appearance.span.end {
      is_seen(clips, appearance.clip, frame)
    }
}

pub spec fn are_seen(clips: [Clip], found: [Appearance]) -> Bool {
  every appearance in found { is_on_screen(clips, appearance) }
}

pub spec fn appears(found: [Appearance], clip: Int, frame: Int) -> Bool {
  any appearance in found {
    appearance.clip == clip and appearance.span.start <= frame < appearance.span.end
  }
}

// Whether each clip's entry is the position of one of its appearances that reaches `frame`.
spec fn are_open(by_clip: Map<Int, Int>, found: [Appearance], frame: Int) -> Bool {
  every clip, index in by_clip {
    0 <= index < found.size and found[index].clip == clip and found[index].span.end >= frame
  }
}

// Returns the appearances in the order that they start, and then from the top track down.
pub fn appearances(timeline: Timeline, stretches: [Stretch]) -> List<Appearance> {
  proved require is_flattened(timeline, stretches)
  claim are_seen(timeline.clips, result)
  claim every clip in 0..timeline.clips.size {
    every frame in timeline.span.start..timeline.span.end {
      if is_seen(timeline.clips, clip, frame) { appears(result, clip, frame) }
    }
  }

  var found = List<Appearance>(), earlier_by_clip = Map<Int, Int>()
  spec var reached = timeline.span.start
  for at, stretch in stretches {
    invariant reached == if at == 0 { timeline.span.start } else { stretches[at - 1].span.end }
    invariant are_seen(timeline.clips, found) and are_open(earlier_by_clip, found, reached)

    // All that's seen before `reached` has been found.
    invariant every clip in 0..timeline.clips.size {
      every frame in timeline.span.start..reached {
        if is_seen(timeline.clips, clip, frame) { appears(found, clip, frame) }
      }
    }

    prove stretch.span.start == reached
      and reached < stretch.span.end
      and shows_what_is_seen(timeline.clips, stretch)
    var current_by_clip = Map<Int, Int>()
    for layer, clip in stretch.visible {
      invariant are_seen(timeline.clips, found) and are_open(earlier_by_clip, found, reached)
      invariant every _, index in earlier_by_clip { found[index].span.start <= reached }
      invariant every done in 0..timeline.clips.size {
        every frame in timeline.span.start..reached {
          if is_seen(timeline.clips, done, frame) { appears(found, done, frame) }
        }
      }

      invariant every done in stretch.visible[..layer] {
        every frame in reached..stretch.span.end { appears(found, done, frame) }
      }

      prove stretch.visible.has(clip) and is_seen(timeline.clips, clip, reached)
      if earlier_by_clip.get(clip) is some(index) {
        found[index].span.end = stretch.span.end
        current_by_clip[clip] = index
      } else {
        current_by_clip[clip] = found.size
        found.push(Appearance { clip, span: stretch.span })
      }
    }

    earlier_by_clip = current_by_clip
    spec reached = stretch.span.end
  }

  found
}
