// Shots as the audience sees them. A cut that carries on with the same footage can't be seen, so
// one shot may be made of several clips, even on different tracks.
import graph
import ./flatten { Stretch }
import ./span { Span }
import ./timeline { Timeline }

// An unbroken run of frames on which a clip is visible.
pub data Appearance {
  clip: Int,  // Its position in the timeline's `clips`.
  span: Span,
  shot: Int,  // The position of the first appearance in the same shot.
}

// Joins each appearance that starts at this frame to any that would show the same source frame
// there. `earlier` are those that were visible on the frame before.
fn join_seamless(
  edit shots: graph.UnionFind,
  timeline: Timeline,
  found: [Appearance],
  starting: [Int],
  earlier: [Int],
  frame: Int,
) {
  var starter_by_footage = Map<(Text, Int), Int>()
  for position, index in starting + earlier {
    clip = timeline.clips[found[index].clip]
    footage: (Text, Int) = (clip.source.name, clip.source_frame(frame, timeline.timebase.rate))
    if starter_by_footage.get(footage) is some(starter) {
      _ = shots.union(starter, index)
    } else if position < starting.size {
      starter_by_footage[footage] = index
    }
  }
}

// Returns the appearances in the order that they start, and then from the top track down.
pub fn appearances(timeline: Timeline, stretches: [Stretch]) -> List<Appearance> {
  var found = List<Appearance>(), shots = graph.UnionFind.new(), earlier_by_clip = Map<Int, Int>()
  for stretch in stretches {
    var current_by_clip = Map<Int, Int>(), starting = List<Int>()
    for clip in stretch.visible {
      if earlier_by_clip.get(clip) is some(index) {
        found[index].span.end = stretch.span.end
        current_by_clip[clip] = index
      } else {
        current_by_clip[clip] = found.size
        starting.push(found.size)
        found.push(Appearance { clip, span: stretch.span, shot: found.size })
      }
    }

    join_seamless(
      edit shots,
      timeline,
      found,
      starting,
      earlier_by_clip.values(),
      stretch.span.start,
    )
    earlier_by_clip = current_by_clip
  }

  for edit appearance in found { appearance.shot = shots.find(appearance.shot) }
  found
}

pub data Shot {
  clip: Int,  // The first that it shows.
  span: Span,
  is_buried: Bool,  // One of its clips is partly hidden, so this is only a glimpse of it.
}

// Returns the shots that are on screen for at most `brief` frames.
pub fn brief_shots(timeline: Timeline, seen: [Appearance], brief: Int) -> List<Shot> {
  var shots = Map<Int, Shot>()
  for appearance in seen {
    first = Shot { clip: appearance.clip, span: appearance.span, is_buried: false }
    edit shot = shots.get_or_insert(appearance.shot, first)
    shot.span.end = max(shot.span.end, appearance.span.end)
    if appearance.span != timeline.clips[appearance.clip].played { shot.is_buried = true }
  }

  shots.values().filter(shot => shot.span.size() <= brief)
}
