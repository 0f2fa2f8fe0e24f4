// Shots as the audience sees them. A cut that carries on with the same footage can't be seen, so
// one shot may be made of several clips, even on different tracks.
import graph
import ./flatten { Stretch, is_flattened, is_seen, shows_what_is_seen }
import ./span { Span }
import ./timeline { Clip, Timeline }

// An unbroken run of frames on which a clip is visible.
pub data Appearance {
  clip: Int,  // Its position in the timeline's `clips`.
  span: Span,
  shot: Int,  // The position of the first appearance in the same shot.
}

// Whether an appearance has some frames, and its clip is seen on all of them.
pub spec fn is_on_screen(clips: [Clip], appearance: Appearance) -> Bool {
  0 <= appearance.clip < clips.size
    and appearance.span.start < appearance.span.end
    and every frame in appearance.span.start..appearance.span.end {
      is_seen(clips, appearance.clip, frame)
    }
}

pub spec fn are_seen(clips: [Clip], found: [Appearance]) -> Bool {
  every appearance in found { is_on_screen(clips, appearance) }
}

pub spec fn appears(found: [Appearance], clip: Int, frame: Int) -> Bool {
  any appearance in found {
    appearance.clip == clip and appearance.span.start <= frame < appearance.span.end
  }
}

// Whether each clip's entry is the position of one of its appearances that reaches `frame`.
spec fn are_open(by_clip: Map<Int, Int>, found: [Appearance], frame: Int) -> Bool {
  every clip, index in by_clip {
    0 <= index < found.size and found[index].clip == clip and found[index].span.end >= frame
  }
}

// Joins each appearance that starts at this frame to any that would show the same source frame
// there. `earlier` are those that were visible on the frame before.
fn join_seamless(
  edit shots: graph.UnionFind,
  timeline: Timeline,
  found: [Appearance],
  starting: [Int],
  earlier: [Int],
  frame: Int,
) {
  var starter_by_footage = Map<(Text, Int), Int>()
  for position, index in starting + earlier {
    clip = timeline.clips[found[index].clip]
    footage: (Text, Int) = (clip.source.name, clip.source_frame(frame, timeline.timebase.rate))
    if starter_by_footage.get(footage) is some(starter) {
      _ = shots.union(starter, index)
    } else if position < starting.size {
      starter_by_footage[footage] = index
    }
  }
}

// Returns the appearances in the order that they start, and then from the top track down.
pub fn appearances(timeline: Timeline, stretches: [Stretch]) -> List<Appearance> {
  proved require is_flattened(timeline, stretches)
  claim are_seen(timeline.clips, result)
  claim every clip in 0..timeline.clips.size {
    every frame in timeline.span.start..timeline.span.end {
      if is_seen(timeline.clips, clip, frame) { appears(result, clip, frame) }
    }
  }

  var found = List<Appearance>(), shots = graph.UnionFind.new(), earlier_by_clip = Map<Int, Int>()
  spec var reached = timeline.span.start
  for at, stretch in stretches {
    invariant reached == if at == 0 { timeline.span.start } else { stretches[at - 1].span.end }
    invariant are_seen(timeline.clips, found) and are_open(earlier_by_clip, found, reached)
    invariant every appearance in found { appearance.span.end <= reached }

    // All that's seen before `reached` has been found.
    invariant every clip in 0..timeline.clips.size {
      every frame in timeline.span.start..reached {
        if is_seen(timeline.clips, clip, frame) { appears(found, clip, frame) }
      }
    }

    prove stretch.span.start == reached
      and reached < stretch.span.end
      and shows_what_is_seen(timeline.clips, stretch)
    var current_by_clip = Map<Int, Int>(), starting = List<Int>()
    for layer, clip in stretch.visible {
      invariant are_seen(timeline.clips, found) and are_open(earlier_by_clip, found, reached)
      invariant are_open(current_by_clip, found, stretch.span.end)
      invariant every _, index in earlier_by_clip { found[index].span.start <= reached }
      invariant every done in 0..timeline.clips.size {
        every frame in timeline.span.start..reached {
          if is_seen(timeline.clips, done, frame) { appears(found, done, frame) }
        }
      }

      invariant every done in stretch.visible[..layer] {
        every frame in reached..stretch.span.end { appears(found, done, frame) }
      }

      prove stretch.visible.has(clip) and is_seen(timeline.clips, clip, reached)
      if earlier_by_clip.get(clip) is some(index) {
        found[index].span.end = stretch.span.end
        current_by_clip[clip] = index
      } else {
        current_by_clip[clip] = found.size
        starting.push(found.size)
        found.push(Appearance { clip, span: stretch.span, shot: found.size })
      }
    }

    join_seamless(
      edit shots,
      timeline,
      found,
      starting,
      earlier_by_clip.values(),
      stretch.span.start,
    )
    earlier_by_clip = current_by_clip
    spec reached = stretch.span.end
  }

  for edit appearance in found { appearance.shot = shots.find(appearance.shot) }

  found
}

pub data Shot {
  clip: Int,  // The first that it shows.
  span: Span,
  is_buried: Bool,  // One of its clips is partly hidden, so this is only a glimpse of it.
}

// Returns the shots that are on screen for at most `brief` frames.
pub fn brief_shots(timeline: Timeline, seen: [Appearance], brief: Int) -> List<Shot> {
  var shots = Map<Int, Shot>()
  for appearance in seen {
    first = Shot { clip: appearance.clip, span: appearance.span, is_buried: false }
    edit shot = shots.get_or_insert(appearance.shot, first)
    shot.span.end = max(shot.span.end, appearance.span.end)
    if appearance.span != timeline.clips[appearance.clip].played { shot.is_buried = true }
  }

  shots.values().filter(shot => shot.span.size() <= brief)
}
