import server/scenarios { CommandResult }
import ./flatten { flatten }
import ./main { run_tool }
import ./model { Film }
import ./offsets { Offset }
import ./rate { Rate }
import ./report { faults_of }
import ./samples

test "sound that's a frame out is a slip, but only while its picture is seen" {
  picture = "V1 a at 10 for 30 from 100\nV2 b at 20 for 10 from 0\n"
  expect faults_of([:slip], picture + "A1 a at 0 for 50 from 90").is_empty()
  expect faults_of([:slip], picture + "A1 a at 0 for 50 from 89 wild").is_empty()
  expect faults_of([:slip], picture + "A1 a at 0 for 50 from 89") == [
    "10 slip: a is 1 frame late against a (line 5), for 10 frames",
    "30 slip: a is 1 frame late against a (line 5), for 10 frames",
  ]
}

test "a separate recorder is lined up by its clap, to within half a frame" {
  take_4a = """
    source camera rate 24 length 999 slate 4A clap 24
    source boom rate 48000 length 999999 slate 4A clap 96000
    V1 camera at 0 for 48 from 48
    A1 boom at 0 for 48 from
    """

  expect faults_of([:slip], take_4a + " {each(143_000, 144_000, 145_000)}").is_empty()
  expect faults_of([:slip], take_4a + " 145001")
    == ["0 slip: boom is 1001/2000 frame early against camera (line 7), for 48 frames"]
}

test "taking 23.976 for 24 shows as a slip" {
  expect faults_of([:slip], """
    source d rate 23.976 length 9000
    V1 d at 0 for 3000 from 0
    A1 d at 0 for 2000 from 0
    A1 d at 2000 for 1000 from 2000
    """)
    == ["2000 slip: d is 2 frames early against d (line 6), for 1,000 frames"]
}

test "a razor cut at mixed rates makes no slip, and a real one after it is exact" with scenarios {
  cut_once = """
    timeline rate 29.97
    source a rate 23.976 length 1000
    V1 a at 0 for 21 from 0
    V1 a at 21 for 40 from 16
    A1 a at 0 for 61 from 0
    """

  cut_and_moved = """
    timeline rate 29.97
    source a rate 23.976 length 1000
    V1 a at 0 for 21 from 0
    V1 a at 21 for 21 from 16
    V1 a at 42 for 18 from 33
    V1 a at 60 for 30 from 52
    A1 a at 0 for 11 from 0
    A1 a at 11 for 79 from 8
    """
  stdout = """
    00:00:02:00  slip  A1  line 8  a is 5 frames late against a (line 6), for 30 frames
    1 fault in 90 frames.

    """

  expect run_tool("check -", input: cut_once)
    == CommandResult { stdout: "No faults in 61 frames.\n" }
  expect run_tool("check -", input: cut_and_moved) == CommandResult { exit_code: 1, stdout }
}

test "at mixed rates, the nearer `from` after an insert is in sync" with scenarios {
  input = """
    timeline rate 59.94
    source a rate 23.976 length 1000
    source b rate 23.976 length 1000
    V1 a at 0 for 21 from 0
    V1 b at 21 for 20 from 0
    V1 a at 41 for 59 from 16
    V1 b at 100 for 41 from 100
    V1 a at 141 for 59 from 57
    A1 a at 0 for 200 from 0
    """
  stdout = """
    00:00:02:21  slip  A1  line 9  a is 1 1/2 frames late against a (line 8), for 59 frames
    1 fault in 200 frames.

    """

  expect run_tool("check -", input) == CommandResult { exit_code: 1, stdout }
  expect run_tool("show -", input).stdout.contains("1 frame early against line 6")
}

test "a dissolve across a jump cut isn't a slip" {
  expect faults_of([:slip], """
    V1 a at 0 for 20 from 0
    V1 a at 20 for 20 from 500 dissolve 8
    A1 a at 0 for 20 from 0
    A1 a at 20 for 20 from 500 dissolve 12
    """)
    .is_empty()
}

// Returns the slips of two sounds that are both a frame early, and meet at frame 20.
fn slips_around(words: Str) -> List<Text> {
  faults_of([:slip], """
    V1 a at 0 for 40 from 0
    A1 a at 0 for 20 from 1
    A1 a at 20 for 20 from 21 {words}
    """)
}

test "neither sound slips in a crossfade that fits" {
  expect slips_around("dissolve 8 lead 3") == [
    "0 slip: a is 1 frame early against a (line 5), for 17 frames",
    "25 slip: a is 1 frame early against a (line 5), for 15 frames",
  ]
  expect slips_around("dissolve 40").is_empty()
}

test "a sound slips in a fade, and in a crossfade that doesn't fit" {
  expect slips_around(each("fadein 8 fadeout 8", "dissolve 41")) == [
    "0 slip: a is 1 frame early against a (line 5), for 20 frames",
    "20 slip: a is 1 frame early against a (line 5), for 20 frames",
  ]
}

test "a slip is listed on both sides of a crossfade that doesn't fit" with scenarios {
  input = """
    timeline rate 24
    source a rate 24 length 1000
    source b rate 24 length 1000
    source c rate 24 length 1000
    V1 a at 0 for 96 from 100
    A1 a at 0 for 48 from 101 fadein 12
    A1 a at 48 for 48 from 149 dissolve 60 lead 0
    """
  stdout = """
    00:00:00:00  slip      A1  line 6  a is 1 frame early against a (line 5), for 48 frames
    00:00:02:00  slip      A1  line 7  a is 1 frame early against a (line 5), for 48 frames
    00:00:02:00  dissolve  A1  line 7  the 60-frame dissolve is longer than its clips have room for
    3 faults in 96 frames.

    """

  expect run_tool("check -", input) == CommandResult { exit_code: 1, stdout }
}

// Picture and sound jump within one take. The sound's crossfade starts two frames before that cut,
// and goes to the footage between these two timecodes.
fn list_with_crossfade(source_in_and_out: Str) -> Text {
  """
    001 a V C     00:00:00:00 00:00:02:00 00:00:00:00 00:00:02:00
    002 a V C     00:00:10:00 00:00:12:00 00:00:02:00 00:00:04:00
    003 a A C     00:00:00:00 00:00:01:22 00:00:00:00 00:00:01:22
    003 a A D 004 {source_in_and_out} 00:00:01:22 00:00:04:00
    """
}

test "a list's crossfade that's centered on a cut within one take isn't a slip" with scenarios {
  input = "timeline rate 24\nsource a rate 24 length 1000\nedl cut.edl\n"
  files: List<(Str, [u8])> = [("cut.edl", list_with_crossfade("00:00:09:22 00:00:12:00"))]
  expect run_tool("check -", input, files) == CommandResult { stdout: "No faults in 96 frames.\n" }
  expect run_tool("show -", input, files).stdout
    .contains("00:00:01:22       2  A1     cut.edl:4  a       00:00:09:22  192 frames early")
}

test "a slip is listed for its frames outside a crossfade, typed or from a list" with scenarios {
  input = """
    timeline rate 24
    source a rate 24 length 1000
    edl cut.edl
    A2 a at 0 for 48 from 0
    A2 a at 48 for 48 from 242 dissolve 4
    """
  stdout = """
    00:00:02:02  slip  A1  cut.edl:4  a is 2 frames early against a (cut.edl:2), for 46 frames
    00:00:02:02  slip  A2  line 5     a is 2 frames early against a (cut.edl:2), for 46 frames
    2 faults in 96 frames.

    """

  expect run_tool("check -", input, files: [
    ("cut.edl", list_with_crossfade("00:00:10:00 00:00:12:02")),
  ]) == CommandResult { exit_code: 1, stdout }
}

test "at mixed rates, a list's crossfade that's rounded to the farther frame is a slip"
    with scenarios {
  input = """
    timeline rate 29.97
    source a rate 23.976 length 1000
    V1 a at 0 for 50 from 0
    V1 a at 50 for 50 from 240
    edl cut.edl
    """
  list = """
    001 a A  C     00:00:00:00 00:00:01:13 00:00:00:00 00:00:01:17
    001 a A  D 006 00:00:09:22 00:00:11:16 00:00:01:17 00:00:03:10
    002 a A2 C     00:00:00:00 00:00:01:13 00:00:00:00 00:00:01:17
    002 a A2 D 006 00:00:09:21 00:00:11:15 00:00:01:17 00:00:03:10
    """
  stdout = """
    00:00:01:23  slip  A2  cut.edl:4  a is 3/4 frame late against a (line 4), for 47 frames
    1 fault in 100 frames.

    """

  expect run_tool("check -", input, files: [("cut.edl", list)])
    == CommandResult { exit_code: 1, stdout }
}

// Returns how far out each frame of each sound is, if it's judged.
fn offsets(timeline: Timeline) -> List<Offset?> {
  line_up(timeline, flatten(timeline))
    .flat_map(lineup => List.filled(lineup.span.size(), lineup.pairing?.offset))
}

// Returns the track and the frame of each frame that's found as slipped.
fn slipped_frames(timeline: Timeline) -> List<(Int, Int)> {
  slips(timeline, flatten(timeline)).flat_map(slip => {
    List.filled_by(
      slip.span.size(),
      at => (timeline.clips[slip.sound].track.number, slip.span.start + at),
    )
  })
}

test "razor cuts make no slip, hide none, and change no offset" {
  (whole, cut) = samples.whole_and_cut(each(0..1000), chance: each(0.3, 1.0))
  expect offsets(cut) == offsets(whole)
  expect slipped_frames(cut) == slipped_frames(whole)
}

// Returns a film with one crossfade's cut moved, unless that would change what's heard.
fn with_cut_at(film: Film, index: Int, cut: Int) -> Film? {
  (before, clip) = (film.clips[index - 1], film.clips[index])
  shift = cut - clip.span.start
  above = shift * clip.source.rate.frames * film.rate.seconds
  below = clip.source.rate.seconds * film.rate.frames
  from = clip.from + above / below
  if above % below != 0 or from < 0 or not before.span.start < cut < clip.span.end { return none }

  span = try clip.dissolve_frames()
  var moved = copy film
  moved.clips[index - 1].span.end = cut
  moved.clips[index].span.start = cut
  moved.clips[index].from = from
  moved.clips[index].dissolve = model.Dissolve { length: span.size(), lead: cut - span.start }
  if fitting_dissolves(moved) == fitting_dissolves(film) { moved } else { none }
}

fn fitting_dissolves(film: Film) -> List<Span?> {
  film.clips.map(clip => model.fitting_dissolve(film, clip))
}

fn slips_in(take film: Film) -> List<Slip> {
  timeline = samples.timeline_of(edit film)
  slips(timeline, flatten(timeline))
}

test "an edit gets the same slips wherever the cuts are put within its crossfades" {
  film = samples.random_film(each(0..1000)).0
  expected = slips_in(film)
  for index, clip in film.clips {
    span = model.fitting_dissolve(film, clip) else continue
    if not clip.is_sound() { continue }

    for cut in span.start..=span.end {
      if with_cut_at(film, index, cut) is some(moved) { expect slips_in(moved) == expected }
    }
  }
}

// One clip starts with its take, and the other comes in later with each `from` that's near.
test "at any three rates some `from` is in sync, and none that's a frame out at the slowest" {
  rates = [each(samples.usual_rates), each(samples.usual_rates), each(samples.usual_rates)]
  (first, second) = each(("V1", "A1"), ("A1", "V1"))
  at = each(30..36)
  frame_times = rates.map(text => {
    rate = Rate.parse(text) else panic("it's a usual rate")
    F64(rate.seconds) / F64(rate.frames)
  })

  due = (F64(at) * frame_times[0] / frame_times[2]).to_int() else panic("it's small")
  var has_cure = false
  for from in due - 5..=due + 6 {
    timeline = samples.parse_typed("""
      timeline rate {rates[0]}
      source a rate {rates[1]} length 999 slate 1 clap 0
      source b rate {rates[2]} length 999 slate 1 clap 0
      {first} a at 0 for 60 from 0
      {second} b at {at} for 20 from {from}
      """)
    if not slips(timeline, flatten(timeline)).is_empty() { continue }

    // It passes, so it has to be well within a frame at one of the rates.
    seconds_out = (F64(at) * frame_times[0] - F64(from) * frame_times[2]).abs()
    expect frame_times.any(time => seconds_out < time * 0.51)
    has_cure = true
  }

  expect has_cure
}
