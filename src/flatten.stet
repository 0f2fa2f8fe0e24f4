// Works out what's visible on every frame. It steps from one clip's edge to the next, so its time
// depends on the number of clips and not on the length of the film.
import ./span { Span }
import ./timeline { Clip, Timeline }

// Frames on which the same clips are visible. `visible` has their positions in the timeline's
// `clips`, from the top track down.
pub data Stretch { span: Span, visible: List<Int> }

// Returns those of the `present` clips that aren't beneath an opaque one.
fn uppermost(clips: [Clip], present: [Int]) -> List<Int> {
  var floor = 0
  for index in present {
    if clips[index].is_opaque() { floor = max(floor, clips[index].track.number) }
  }

  present
    .filter(index => clips[index].track.number >= floor)
    .sorted_by(index => (-clips[index].track.number, index))
}

// Returns stretches that follow one another from the timeline's first frame to its last.
pub fn flatten(timeline: Timeline) -> List<Stretch> {
  clips = timeline.clips
  by_start = List
    .filled_by(clips.size, index => index)
    .filter(index => clips[index].is_picture())
    .sorted_by(index => clips[index].span.start)

  var stretches = List<Stretch>(), present = List<Int>(), started = 0, frame = timeline.span.start
  while frame < timeline.span.end {
    while started < by_start.size and clips[by_start[started]].span.start <= frame {
      present.push(by_start[started])
      started += 1
    }

    present.retain(index => clips[index].span.end > frame)

    var end = timeline.span.end
    if by_start.get(started) is some(next) { end = min(end, clips[next].span.start) }
    for index in present { end = min(end, clips[index].span.end) }

    append(edit stretches, Stretch {
      span: Span { start: frame, end },
      visible: uppermost(clips, present),
    })

    frame = end
  }

  stretches
}

// A cut between buried clips changes nothing on the screen, so it doesn't start a new stretch.
fn append(edit stretches: List<Stretch>, take stretch: Stretch) {
  if edit stretches.last() is some(last) and last.visible == stretch.visible {
    last.span.end = stretch.span.end
  } else {
    stretches.push(stretch)
  }
}
