import server/scenarios { CommandResult }
import ./appearances { appearances }
import ./flatten { flatten }
import ./main { run_tool }
import ./model
import ./report { faults_of }
import ./samples

test "only the frames that two shots share are reused" {
  first = "V1 a at 0 for 20 from 100\nV1 a at 20 for 20 from"
  expect faults_of([:reuse], first + " {each(80, 120)}").is_empty()
  expect faults_of([:reuse], first + " 83")
    == ["37 reuse: 3 frames of a from 00:00:04:04, also seen at 00:00:00:00 (line 5)"]
}

test "buried footage and repeated sound aren't reused" {
  expect faults_of([:reuse], """
    V1 a at 0 for 20 from 0
    V2 b at 10 for 10 from 0
    V1 a at 20 for 20 from 10
    A1 c at 0 for 20 from 0
    A1 c at 20 for 20 from 0
    """)
    .is_empty()
}

test "footage that's seen in a dissolve counts" {
  expect faults_of([:reuse], """
    V1 a at 0 for 20 from 0
    V1 b at 20 for 20 from 50 dissolve 4
    V1 a at 40 for 20 from 20
    """)
    == ["40 reuse: 2 frames of a from 00:00:00:20, also seen at 00:00:00:20 (line 5)"]
}

test "a copy that's laid over itself in step isn't a second showing" {
  expect faults_of([:reuse], "V1 a at 0 for 20 from 0\nV2 a at 5 for 9 from 5 overlay").is_empty()
}

test "a copy in step isn't a second showing at another rate, after a cutaway or in a dissolve" {
  first = "source d rate 25 length 999\n"
  expect faults_of(
    [:reuse],
    first + """
      V1 d at 0 for 500 from 0
      V2 d at 20 for 480 from 20 overlay
      V3 b at 50 for 50 from 0
      """,
  ).is_empty()
  expect faults_of(
    [:reuse],
    first + "V1 d at 0 for 20 from 0\nV1 d at 20 for 20 from 20 dissolve 8",
  ).is_empty()
}

test "a razor cut doesn't change which of two showings is listed" {
  inset = "V2 a at 20 for 10 from 60 overlay\n"
  expect faults_of([:reuse], inset + "V1 a at 0 for 100 from 0")
    == ["20 reuse: 10 frames of a from 00:00:02:12, also seen at 00:00:02:12 (line 6)"]
  expect faults_of([:reuse], inset + "V1 a at 0 for 50 from 0\nV1 a at 50 for 50 from 50")
    == ["20 reuse: 10 frames of a from 00:00:02:12, also seen at 00:00:02:12 (line 7)"]
}

test "a fast source's action is reused even on the frames between" {
  expect faults_of([:reuse], """
    source d rate 48 length 100
    V1 d at 0 for 10 from 0
    V1 d at 10 for 10 from 1
    """)
    == ["10 reuse: 18 frames of d from 00:00:00:01, also seen at 00:00:00:01 (line 6)"]
}

test "reuse is listed against the latest showing, even of a frame that's held" with scenarios {
  input = """
    timeline rate 24
    source a rate 24 length 1000
    source b rate 24 length 1000
    source c rate 24 length 1000
    source slow rate 1 length 100
    V1 a at 0 for 24 from 0
    V1 a at 24 for 24 from 0
    V1 a at 48 for 24 from 12
    V1 slow at 72 for 30 from 0
    V2 slow at 108 for 36 from 1
    V3 b at 102 for 12 from 0
    """
  stdout = """
    00:00:01:00  reuse  V1  line 7   24 frames of a from 00:00:00:00, also seen at 00:00:00:00 (line 6)
    00:00:02:00  reuse  V1  line 8   12 frames of a from 00:00:00:12, also seen at 00:00:01:12 (line 7)
    00:00:04:18  reuse  V2  line 10  1 frame of slow from 00:00:01:00, also seen at 00:00:04:00 (line 9)
    3 faults in 144 frames.

    """

  expect run_tool("check -", input) == CommandResult { exit_code: 1, stdout }
}

test "an inset that's in step isn't reuse after a cutaway within one of its frames" with scenarios {
  input = """
    timeline rate 24
    source a rate 1 length 1000
    source b rate 24 length 1000
    V1 a at 0 for 96 from 0
    V2 a at 0 for 96 from 0 overlay
    V3 b at 30 for 12 from 0
    """

  expect run_tool("check -", input) == CommandResult { stdout: "No faults in 96 frames.\n" }
}

fn reuse_in(timeline: Timeline) -> List<Reuse> {
  reused_footage(timeline, Passes(timeline, appearances(timeline, flatten(timeline))))
}

fn has_reuse(timeline: Timeline) -> Bool { not reuse_in(timeline).is_empty() }

test "the reused footage matches the model's" {
  (film, timeline) = samples.random_timeline(each(0..1000))
  found = reuse_in(timeline)
  expect found.map(reuse => model.Repeat {
    footage: reuse.footage,
    again: (timeline.clips[reuse.again.clip].place.line, reuse.again.frame),
    before: (timeline.clips[reuse.before.clip].place.line, reuse.before.frame),
  }) == model.repeats(film)
}

// A shot is copied from its `cut` on, starting with the source frame that it has reached there.
test "footage that plays once isn't reused, wherever a dissolve or a cutaway falls" {
  (timeline_rate, source_rate) = (each(samples.usual_rates), each(samples.usual_rates))
  cut = each(20..26)
  whole = "source b rate 24 length 999\nV1 a at 0 for 90 from 0\n"
  from = samples.frame_reached(timeline_rate, source_rate, cut)

  for length in 6..18 {
    edits = [
      "V1 a at 0 for {cut} from 0\nV1 a at {cut} for 40 from {from} dissolve {length}",
      whole + "V2 a at {cut} for 60 from {from} overlay\nV3 b at 40 for {length} from 0",
    ]

    for lines in edits {
      expect not has_reuse(samples.at_rates(timeline_rate, source_rate, lines))
    }
  }
}

test "a copy that's out by a whole frame of the slower rate is reused" {
  (timeline_rate, source_rate, at, from) =
    each(("24", "24", 1, 0), ("24", "24", 0, 1), ("24", "60", 1, 0), ("60", "24", 0, 1))
  lines = "V1 a at 0 for 60 from 0\nV2 a at {at} for 60 from {from} overlay"
  expect has_reuse(samples.at_rates(timeline_rate, source_rate, lines))
}

// The copy is in step, or out by a little, and a cutaway hides both for two frames.
test "a razor cut through every track makes no reuse, and hides none" {
  (timeline_rate, source_rate) = (each(samples.usual_rates), each(samples.usual_rates))
  (cut, copy_at, copy_from) = (each(18..26), each(0..4), each(0..3))
  cutaway = each("", "source b rate 24 length 999\nV3 b at 20 for 2 from 0\n")
  whole = samples.at_rates(
    timeline_rate,
    source_rate,
    cutaway + """
      V1 a at 0 for 60 from 0
      V2 a at {copy_at} for 50 from {copy_from} overlay
      """,
  )

  from = samples.frame_reached(timeline_rate, source_rate, cut)
  copy_reached = copy_from + samples.frame_reached(timeline_rate, source_rate, cut - copy_at)
  in_pieces = samples.at_rates(
    timeline_rate,
    source_rate,
    cutaway + """
      V1 a at 0 for {cut} from 0
      V1 a at {cut} for {60 - cut} from {from}
      V2 a at {copy_at} for {cut - copy_at} from {copy_from} overlay
      V2 a at {cut} for {50 + copy_at - cut} from {copy_reached} overlay
      """,
  )
  expect has_reuse(in_pieces) == has_reuse(whole)
}

test "a frame that's held across a hidden razor cut isn't reused" {
  (timeline_rate, source_rate) = (each(samples.usual_rates), each(samples.usual_rates + ["1"]))
  (cut, cutaway) = (each(18..26), each(1..5))
  first =
    "source b rate 24 length 999\nV1 a at 0 for {cut} from 0\nV2 b at 20 for {cutaway} from 0\n"
  from = samples.frame_reached(timeline_rate, source_rate, cut)
  second = "V1 a at {cut} for 40 from {from}"
  expect not has_reuse(samples.at_rates(timeline_rate, source_rate, first + second))
}

// The cutaway hides both clips from frame 30. They're seen together before it, after it or both,
// and either may be on top.
test "clips that are seen together in step aren't reuse, whatever covers them in between" {
  (timeline_rate, source_rate) = (each(samples.usual_rates), each(samples.usual_rates + ["1"]))
  cutaway = each(1, 2, 4, 9)
  (start, end) = each((0, 70), (0, 30), (0, 31), (29, 70), (30, 70), (30 + cutaway, 70))
  (whole_track, copy_track) = each(("V1", "V2"), ("V2", "V1"))

  whole = "source b rate 24 length 999\n{whole_track} a at 0 for 70 from 0 overlay\n"
  from = samples.frame_reached(timeline_rate, source_rate, start)
  lines = """
    {copy_track} a at {start} for {end - start} from {from} overlay
    V3 b at 30 for {cutaway} from 0
    """
  expect not has_reuse(samples.at_rates(timeline_rate, source_rate, whole + lines))
}

test "a held frame is reused if its two clips are in step, but are never seen together" {
  expect has_reuse(
    samples.at_rates(
      "24",
      "1",
      """
        source b rate 24 length 999
        V1 a at 0 for {each(30, 42)} from 0
        V2 a at 36 for 40 from 1 overlay
        V3 b at 30 for 12 from 0
        """,
    )
  )
}
