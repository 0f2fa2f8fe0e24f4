import ./model
import ./report { faults_of }
import ./samples

test "a clip may use its source's last frame, and no more" {
  expect faults_of([:overrun], "{each("V1", "A1")} a at 5 for 10 from 990").is_empty()
  expect faults_of([:overrun], "{each("V1", "A1")} a at 5 for 11 from 990")
    == ["5 overrun: the clip reaches 1 frame past the end of a"]
  expect faults_of([:overrun], "source d rate 24 start 50 length 5\nV1 d at 0 for 10 from 48")
    == ["0 overrun: the clip reaches 2 frames before the start of d and 3 frames past the end of d"]
}

test "a faster source's last frame is enough for picture, but too short for sound" {
  fast = "source d rate 60 length 3\n"
  expect faults_of([:overrun], fast + "V1 d at 0 for 2 from 0").is_empty()
  expect faults_of([:overrun], fast + "A1 d at 0 for 2 from 0")
    == ["0 overrun: the clip reaches 2 frames past the end of d"]
}

// Returns the faults of a dissolve at frame 20, from a to b.
fn dissolve_between(outgoing_from: Int, incoming_from: Int, words: Str) -> List<Text> {
  faults_of([:dissolve], """
    V1 a at 0 for 20 from {outgoing_from}
    V1 b at 20 for 20 from {incoming_from} dissolve {words}
    """)
}

test "a dissolve passes with exactly enough footage, and fails with a frame less" {
  expect dissolve_between(974, 6, "12").is_empty()
  expect dissolve_between(975, 6, "12")
    == ["20 dissolve: the 12-frame dissolve reaches 1 frame past the end of a"]
  expect dissolve_between(974, 5, "12")
    == ["20 dissolve: the 12-frame dissolve reaches 1 frame before the start of b"]
  expect dissolve_between(980, 0, "12") == [
    "20 dissolve: the 12-frame dissolve reaches 6 frames past the end of a, "
      + "and reaches 6 frames before the start of b",
  ]
}

test "a lead moves a dissolve to the side that has footage" {
  expect dissolve_between(980, 12, "12 lead 12").is_empty()
  expect dissolve_between(968, 0, "12 lead 0").is_empty()
}

test "a dissolve has to fit within its two clips" {
  expect dissolve_between(500, 500, "40").is_empty()
  expect dissolve_between(500, 500, each("41 lead 20", "41 lead 21"))
    == ["20 dissolve: the 41-frame dissolve is longer than its clips have room for"]
}

test "two dissolves can't share a frame" {
  first = "V1 a at 0 for 20 from 50\nV1 b at 20 for 10 from 50 dissolve 10\n"
  expect faults_of([:dissolve], first + "V1 c at 30 for 20 from 50 dissolve 10").is_empty()
  expect faults_of([:dissolve], first + "V1 c at 30 for 20 from 50 dissolve 12")
    == ["30 dissolve: the 12-frame dissolve is longer than its clips have room for"]
}

test "a dissolve's frames are counted at the source's rate" {
  first = "source d rate 59.94 length 999\nV1 a at 0 for 20 from 0\n"
  expect faults_of([:dissolve], first + "V1 d at 20 for 20 from 15 dissolve 12").is_empty()
  expect faults_of([:dissolve], first + "V1 d at 20 for 20 from 14 dissolve 12")
    == ["20 dissolve: the 12-frame dissolve reaches 1 frame before the start of d"]
}

test "the clips that overrun match the model's" {
  (film, timeline) = samples.random_timeline(each(0..1000))
  expect clip_overruns(timeline).map(found => found.clip.place.line)
    == film.clips
      .filter(clip => not model.has_footage(film, clip, clip.span))
      .map(clip => clip.line)
}

test "the overlong dissolves match the model's" {
  (film, timeline) = samples.random_timeline(each(0..1000))
  expect overlong_dissolves(timeline)
      .map(found => timeline.clips[found.dissolve.incoming].place.line)
    == film.clips.filter(clip => model.has_overlong_dissolve(film, clip)).map(clip => clip.line)
}

// Returns the source frames that are needed for each frame that each clip plays.
fn all_needed(timeline: Timeline) -> List<Span> {
  rate = timeline.timebase.rate
  var found = List<Span>()
  for clip in timeline.clips {
    for start in clip.played.start..clip.played.end {
      found.push(needed(clip, Span { start, end: start + 1 }, rate))
    }
  }

  found
}

test "razor cuts don't change which source frames are played" {
  (whole, cut) = samples.whole_and_cut(each(0..1000), chance: each(0.3, 1.0))
  expect all_needed(cut) == all_needed(whole)
}
