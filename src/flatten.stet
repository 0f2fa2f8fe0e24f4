// Works out what's visible on every frame. It steps from one clip's edge to the next, so its time
// depends on the number of clips and not on the length of the film.
import ./span { Span }
import ./timeline { Clip, Timeline }

// Frames on which the same clips are visible. `visible` has their positions in the timeline's
// `clips`, from the top track down. In a dissolve, the outgoing clip is first.
pub data Stretch { span: Span, visible: List<Int> }

// Returns those of the `present` clips that nothing hides at this frame.
fn uppermost(clips: [Clip], present: [Int], frame: Int) -> List<Int> {
  var floor = 0
  for index in present {
    if clips[index].is_opaque() and clips[index].solid.has(frame) {
      floor = max(floor, clips[index].track.number)
    }
  }

  present
    .filter(index => clips[index].track.number >= floor)
    .sorted_by(index => (-clips[index].track.number, index))
}

// Returns the next frame at which a clip that's playing starts or stops hiding others, or ends.
fn next_edge(clip: Clip, frame: Int) -> Int {
  var edge = clip.played.end
  if frame < clip.solid.start { edge = min(edge, clip.solid.start) }
  if frame < clip.solid.end { edge = min(edge, clip.solid.end) }
  edge
}

// Returns stretches that follow one another from the timeline's first frame to its last.
pub fn flatten(timeline: Timeline) -> List<Stretch> {
  clips = timeline.clips
  by_start = List
    .filled_by(clips.size, index => index)
    .filter(index => clips[index].is_picture())
    .sorted_by(index => clips[index].played.start)

  var stretches = List<Stretch>(), present = List<Int>(), started = 0, frame = timeline.span.start
  while frame < timeline.span.end {
    while started < by_start.size and clips[by_start[started]].played.start <= frame {
      present.push(by_start[started])
      started += 1
    }

    present.retain(index => clips[index].played.end > frame)

    var end = timeline.span.end
    if by_start.get(started) is some(next) { end = min(end, clips[next].played.start) }
    for index in present { end = min(end, next_edge(clips[index], frame)) }

    append(edit stretches, Stretch {
      span: Span { start: frame, end },
      visible: uppermost(clips, present, frame),
    })

    frame = end
  }

  stretches
}

// A cut between buried clips changes nothing on the screen, so it doesn't start a new stretch.
fn append(edit stretches: List<Stretch>, take stretch: Stretch) {
  if edit stretches.last() is some(last) and last.visible == stretch.visible {
    last.span.end = stretch.span.end
  } else {
    stretches.push(stretch)
  }
}
