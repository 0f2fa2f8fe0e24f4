// A slow model that looks at one frame at a time. It's written from README.md, and only takes the
// values that the parser read. It mustn't call the code that it's compared with.
import ./span { Span }
import ./timeline { Clip, Timeline, Track }

fn is_in(span: Span, frame: Int) -> Bool { span.start <= frame < span.end }

fn clip_before(timeline: Timeline, clip: Clip) -> Clip? {
  timeline.clips.first_where(
    other => other.track == clip.track and other.span.end == clip.span.start
  )
}

// Returns the frames of the dissolve into a clip, if it has one that fits.
fn fitting_dissolve(timeline: Timeline, clip: Clip) -> Span? {
  span = try clip.dissolve
  before = try clip_before(timeline, clip)
  if span.start < before.span.start or span.end > clip.span.end { return none }
  if fitting_dissolve(timeline, before) is some(earlier) and earlier.end > span.start {
    return none
  }

  span
}

// Returns what a track plays at a frame: nothing, a clip, or the two clips of a dissolve.
fn playing(timeline: Timeline, track: Track, frame: Int) -> List<Clip> {
  on_track = timeline.clips.filter(clip => clip.track == track)
  for clip in on_track {
    if fitting_dissolve(timeline, clip) is some(span) and is_in(span, frame) {
      return [clip_before(timeline, clip) else panic("a dissolve that fits has one"), clip]
    }
  }

  on_track.filter(clip => is_in(clip.span, frame))
}

// Paints the tracks from the bottom up, and returns the clips that are left, from the top down.
pub fn visible(timeline: Timeline, frame: Int) -> List<Clip> {
  var screen = List<Clip>()
  for number in 1..=10 {
    layer = playing(timeline, Track { medium: :picture, number }, frame)

    screen = if layer.is_empty() or layer.any(clip => clip.is_overlay) {
      layer + screen
    } else {
      layer
    }
  }

  screen
}

// Returns the longest runs of the timeline's frames that pass a test.
fn runs(timeline: Timeline, passes: fn(Int) -> Bool) -> List<Span> {
  var found = List<Span>()
  for frame in timeline.span.start..timeline.span.end {
    if not passes(frame) { continue }
    if edit found.last() is some(last) and last.end == frame {
      last.end += 1
    } else {
      found.push(Span { start: frame, end: frame + 1 })
    }
  }

  found
}

pub fn black_gaps(timeline: Timeline, brief: Int) -> List<Span> {
  runs(timeline, frame => visible(timeline, frame).all(clip => clip.is_overlay))
    .filter(run => run.end - run.start <= brief)
}

fn is_heard(timeline: Timeline, frame: Int) -> Bool {
  timeline.clips.any(clip => clip.track.medium == :sound and is_in(clip.span, frame))
}

pub fn silent_gaps(timeline: Timeline, brief: Int) -> List<Span> {
  runs(timeline, frame => not is_heard(timeline, frame)).filter(run => {
    run.end - run.start <= brief
      and is_heard(timeline, run.start - 1)
      and is_heard(timeline, run.end)
  })
}

// The source's position as a timeline frame starts, as a fraction of source frames.
fn position(timeline: Timeline, clip: Clip, frame: Int) -> (Int, Int) {
  (edit_rate, source_rate) = (timeline.timebase.rate, clip.source.timebase.rate)
  below = edit_rate.frames * source_rate.seconds
  (clip.from * below + (frame - clip.span.start) * edit_rate.seconds * source_rate.frames, below)
}

fn frame_shown(timeline: Timeline, clip: Clip, frame: Int) -> Int {
  (above, below) = position(timeline, clip, frame)
  above.floor_div(below)
}

pub fn has_footage(timeline: Timeline, clip: Clip, span: Span) -> Bool {
  recorded = clip.source.recorded
  for frame in span.start..span.end {
    if not recorded.start <= frame_shown(timeline, clip, frame) < recorded.end { return false }

    (above, below) = position(timeline, clip, frame + 1)
    if clip.track.medium == :sound and above > recorded.end * below { return false }
  }

  true
}

pub fn has_overlong_dissolve(timeline: Timeline, clip: Clip) -> Bool {
  if clip.dissolve is none { return false }
  span = fitting_dissolve(timeline, clip) else return true
  before = clip_before(timeline, clip) else panic("a dissolve that fits has one")
  not has_footage(timeline, before, span) or not has_footage(timeline, clip, span)
}

// A run of frames on which a clip is visible. Those in one shot have the same `shot`.
type Sighting { clip: Clip, span: Span, shot: Int }

fn carries_on(timeline: Timeline, earlier: Sighting, later: Sighting) -> Bool {
  cut = later.span.start
  earlier.span.start <= cut <= earlier.span.end
    and earlier.clip.source.name == later.clip.source.name
    and frame_shown(timeline, earlier.clip, cut) == frame_shown(timeline, later.clip, cut)
}

fn sightings(timeline: Timeline) -> List<Sighting> {
  var found = List<Sighting>()
  for frame in timeline.span.start..timeline.span.end {
    for clip in visible(timeline, frame) {
      match found.find_where(seen => seen.clip.line == clip.line and seen.span.end == frame) {
        some(index) => found[index].span.end += 1
        none => found.push(Sighting {
          clip,
          span: Span { start: frame, end: frame + 1 },
          shot: found.size,
        })
      }
    }
  }

  for later in 0..found.size {
    for earlier in 0..later {
      if not carries_on(timeline, found[earlier], found[later]) { continue }
      (a, b) = (found[earlier].shot, found[later].shot)
      for edit seen in found {
        if seen.shot == max(a, b) { seen.shot = min(a, b) }
      }
    }
  }

  found
}

// Returns each brief shot's first line, its frames, and whether any of it is buried.
pub fn brief_shots(timeline: Timeline, brief: Int) -> List<(Int, Span, Bool)> {
  all = sightings(timeline)
  var found = List<(Int, Span, Bool)>()
  for shot, first in all {
    parts = all.filter(seen => seen.shot == shot)
    [span] = runs(timeline, frame => parts.any(seen => is_in(seen.span, frame))) else continue
    if span.end - span.start > brief { continue }

    is_buried = parts.any(seen => {
      [seen.span.start - 1, seen.span.end].any(frame => {
        playing(timeline, seen.clip.track, frame).any(clip => clip.line == seen.clip.line)
      })
    })

    found.push((first.clip.line, span, is_buried))
  }

  found
}

// `again` and `before` are each a clip's line and a timeline frame.
pub data Repeat { footage: Span, again: (Int, Int), before: (Int, Int) }

// Returns the line and the timeline frame at which a sighting gets to a source frame, if it does.
fn reaches(timeline: Timeline, seen: Sighting, source_frame: Int) -> (Int, Int)? {
  if frame_shown(timeline, seen.clip, seen.span.start) > source_frame { return none }
  for frame in seen.span.start..seen.span.end {
    if frame_shown(timeline, seen.clip, frame) >= source_frame { return (seen.clip.line, frame) }
  }

  none
}

pub fn repeats(timeline: Timeline) -> List<Repeat> {
  all = sightings(timeline)
  var found = List<Repeat>()
  for index, seen in all {
    var open: Int? = none  // The sighting that the previous source frame repeated.
    for source_frame in seen.clip.source.recorded.start..seen.clip.source.recorded.end {
      again = reaches(timeline, seen, source_frame) else continue
      latest = all[..index].find_last_where(other => {
        other.clip.source.name == seen.clip.source.name
          and reaches(timeline, other, source_frame) is not none
      })

      if latest is some(at) and all[at].shot != seen.shot and all[at].clip.line != seen.clip.line {
        if open == latest {
          found[found.size - 1].footage.end += 1
        } else {
          before = reaches(timeline, all[at], source_frame) else panic("it was found by this")
          found.push(Repeat {
            footage: Span { start: source_frame, end: source_frame + 1 },
            again,
            before,
          })
        }
      }

      open = latest
    }
  }

  found
}

pub data Verdict { picture_line: Int, is_slip: Bool, is_late: Bool }

// Returns the seconds since the clap that a clip has reached at a frame, as a fraction.
fn since_clap(timeline: Timeline, clip: Clip, frame: Int) -> (i128, i128) {
  (above, below) = position(timeline, clip, frame)
  rate = clip.source.timebase.rate
  (i128(above - clip.source.clap * below) * rate.seconds, i128(below) * rate.frames)
}

fn judge(timeline: Timeline, sound: Clip, picture: Clip, frame: Int) -> Verdict {
  (heard, heard_below) = since_clap(timeline, sound, frame)
  (seen, seen_below) = since_clap(timeline, picture, frame)
  behind = seen * heard_below - heard * seen_below
  rate = timeline.timebase.rate
  is_slip = behind.abs() * 2 * rate.frames > heard_below * seen_below * rate.seconds
  Verdict { picture_line: picture.line, is_slip, is_late: behind > 0 }
}

// Returns a verdict for each frame of each sound, or none where there's nothing to judge it by.
pub fn sync_verdicts(timeline: Timeline) -> List<Verdict?> {
  var found = List<Verdict?>()
  for sound in timeline.clips.filter(clip => clip.track.medium == :sound) {
    for frame in sound.span.start..sound.span.end {
      var verdicts = List<Verdict>()
      for picture in visible(timeline, frame) {
        is_same_take = match (sound.source.slate, picture.source.slate) {
          (some(a), some(b)) => a == b
          else => sound.source.name == picture.source.name
        }

        if is_same_take and not sound.is_wild {
          verdicts.push(judge(timeline, sound, picture, frame))
        }
      }

      found.push(verdicts.sorted_by(verdict => verdict.is_slip).first())
    }
  }

  found
}
