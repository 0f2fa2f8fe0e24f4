// Works out what's visible on every frame. It steps from one clip's edge to the next, so its time
// depends on the number of clips and not on the length of the film.
import ./clip { Clip }
import ./dissolves { plays, plays_opaquely }
import ./span { Span }
import ./timeline { Timeline, played_as_written }

// Frames on which the same clips are visible. `visible` has their positions in the timeline's
// `clips`, from the top track down. In a dissolve, the outgoing clip is first.
pub data Stretch { span: Span, visible: List<Int> }

// Whether the audience sees a clip on a frame, going only by the cuts and dissolves as written.
pub spec fn is_seen(clips: [Clip], index: Int, frame: Int) -> Bool {
  plays(clips, index, frame)
    and clips[index].track.medium == :picture
    and every upper in 0..clips.size {
      if clips[upper].track.medium == :picture and plays_opaquely(clips, upper, frame) {
        clips[upper].track.number <= clips[index].track.number
      }
    }
}

// Whether the stretches cover the whole film, and each has just what's seen on all of its frames.
pub spec fn is_flattened(timeline: Timeline, stretches: [Stretch]) -> Bool {
  tile(stretches, timeline.span.start, timeline.span.end)
    and every stretch in stretches { shows_what_is_seen(timeline.clips, stretch) }
}

pub spec fn shows_what_is_seen(clips: [Clip], stretch: Stretch) -> Bool {
  every frame in stretch.span.start..stretch.span.end {
    every index: Int { stretch.visible.has(index) == is_seen(clips, index, frame) }
  }
}

// The same rule in terms of `played` and `solid`, which is how the code works it out.
spec fn is_playing(clips: [Clip], index: Int, frame: Int) -> Bool {
  0 <= index < clips.size
    and clips[index].track.medium == :picture
    and clips[index].played.start <= frame < clips[index].played.end
}

spec fn blocks(clip: Clip, frame: Int) -> Bool {
  not clip.is_overlay and clip.solid.start <= frame < clip.solid.end
}

spec fn is_visible(clips: [Clip], index: Int, frame: Int) -> Bool {
  is_playing(clips, index, frame) and every upper in 0..clips.size {
    if is_playing(clips, upper, frame) and blocks(clips[upper], frame) {
      clips[upper].track.number <= clips[index].track.number
    }
  }
}

spec fn is_right(clips: [Clip], stretch: Stretch) -> Bool {
  every frame in stretch.span.start..stretch.span.end {
    every index: Int {
      stretch.visible.has(index) == is_visible(clips, index, frame)
    }
  }
}

// Whether the stretches follow one another from `start` to `end`, and none is empty.
spec fn tile(stretches: [Stretch], start: Int, end: Int) -> Bool {
  if stretches.size == 0 { return start == end }
  stretches[0].span.start == start
    and stretches[stretches.size - 1].span.end == end
    and (every stretch in stretches { stretch.span.start < stretch.span.end })
    and every at in 1..stretches.size { stretches[at - 1].span.end == stretches[at].span.start }
}

// Returns those of the `present` clips that nothing hides at this frame.
fn uppermost(clips: [Clip], present: [Int], frame: Int) -> List<Int> {
  proved require every index: Int { present.has(index) == is_playing(clips, index, frame) }
  claim every index: Int { result.has(index) == is_visible(clips, index, frame) }

  var floor = 0
  for at, index in present {
    invariant every done in present[..at] {
      if blocks(clips[done], frame) { clips[done].track.number <= floor }
    }

    invariant floor == 0 or any upper in present {
      blocks(clips[upper], frame) and clips[upper].track.number == floor
    }

    if clips[index].is_opaque() and clips[index].solid.has(frame) {
      floor = max(floor, clips[index].track.number)
    }
  }

  present
    .filter(index => clips[index].track.number >= floor)
    .sorted_by(index => (-clips[index].track.number, index))
}

// Returns the next frame at which a clip that's playing starts or stops hiding others, or ends.
fn next_edge(clip: Clip, frame: Int) -> Int {
  var edge = clip.played.end
  if frame < clip.solid.start { edge = min(edge, clip.solid.start) }
  if frame < clip.solid.end { edge = min(edge, clip.solid.end) }
  edge
}

// Returns the positions of the picture clips, in the order that they start to play.
fn pictures_by_start(clips: [Clip]) -> List<Int> {
  claim every index: Int {
    result.has(index) == (0 <= index < clips.size and clips[index].track.medium == :picture)
  }

  claim every later in 0..result.size {
    every earlier in 0..later {
      clips[result[earlier]].played.start <= clips[result[later]].played.start
    }
  }

  List
    .filled_by(clips.size, index => index)
    .filter(index => clips[index].is_picture())
    .sorted_by(index => clips[index].played.start)
}

// Returns what's visible from `start` until one of the `present` clips changes, or until `limit`.
fn next_stretch(clips: [Clip], present: [Int], start: Int, limit: Int) -> Stretch {
  proved require start < limit
  proved require every index: Int { present.has(index) == is_playing(clips, index, start) }
  proved require every clip in clips {
    clip.track.medium != :picture or not start < clip.played.start < limit
  }

  claim result.span.start == start and start < result.span.end <= limit and is_right(clips, result)

  var end = limit
  for at, index in present {
    invariant every done in present[..at] { end <= next_edge(clips[done], start) }

    end = min(end, next_edge(clips[index], start))
  }

  Stretch { span: Span { start, end }, visible: uppermost(clips, present, start) }
}

proof fn visible_as_written(timeline: Timeline) {
  claim every index: Int {
    every frame: Int {
      is_visible(timeline.clips, index, frame) == is_seen(timeline.clips, index, frame)
    }
  }

  // The two rules differ only in how they say that a clip is playing, or is opaque.
  played_as_written(timeline)
}

pub fn flatten(timeline: Timeline) -> List<Stretch> {
  claim is_flattened(timeline, result) by { visible_as_written(timeline) }
  claim every stretch in result { is_right(timeline.clips, stretch) }

  clips = timeline.clips
  by_start = pictures_by_start(clips)

  var stretches = List<Stretch>(), present = List<Int>(), started = 0, frame = timeline.span.start
  while frame < timeline.span.end {
    // Every frame before `frame` has been flattened.
    invariant frame <= timeline.span.end and tile(stretches, timeline.span.start, frame)

    while started < by_start.size and clips[by_start[started]].played.start <= frame {
      invariant 0 <= started <= by_start.size
        and has_started(clips, by_start[..started], present, frame)

      present.push(by_start[started])
      started += 1
    }

    present.retain(index => clips[index].played.end > frame)

    var limit = timeline.span.end
    if by_start.get(started) is some(next) { limit = min(limit, clips[next].played.start) }

    stretch = next_stretch(clips, present, frame, limit)
    frame = stretch.span.end
    append(edit stretches, stretch)
  }

  stretches
}

// Whether `present` has only pictures that have started, and all of `started` that haven't ended.
spec fn has_started(clips: [Clip], started: [Int], present: [Int], frame: Int) -> Bool {
  (every index in present {
    0 <= index < clips.size
      and clips[index].track.medium == :picture
      and clips[index].played.start <= frame
  })
    and every index in started {
      0 <= index < clips.size
        and clips[index].played.start <= frame
        and (present.has(index) or clips[index].played.end <= frame)
    }
}

// A cut between buried clips changes nothing on the screen, so it doesn't start a new stretch.
fn append(edit stretches: List<Stretch>, take stretch: Stretch) {
  if edit stretches.last() is some(last) and last.visible == stretch.visible {
    last.span.end = stretch.span.end
  } else {
    stretches.push(stretch)
  }
}
