import ./listing { listing }
import ./samples

// Returns the faults of the given kinds, as in "10 black: no opaque picture for 2 frames".
fn faults_of(kinds: [Kind], lines: Str) -> List<Text> {
  find_faults(samples.with_lines(lines), brief: 6)
    .filter(fault => kinds.has(fault.kind))
    .map(fault => "{fault.frame} {fault.kind.name}: {fault.detail}")
}

test "brief is a quarter of a second" {
  expect default_brief(samples.with_lines("V1 a at 0 for 1 from 0")) == 6
}

test "a gap is a fault up to the limit, at the head and the tail too" {
  expect faults_of([:black], """
    V1 a at 1 for 9 from 0
    V1 b at 16 for 14 from 0
    V1 c at 37 for 13 from 0
    A1 a at 0 for 52 from 0
    """)
    == [
      "0 black: no opaque picture for 1 frame",
      "10 black: no opaque picture for 6 frames",
      "50 black: no opaque picture for 2 frames",
    ]
}

test "an opaque clip above or below covers a gap, and a title or a sound doesn't" {
  gap = "V2 a at 0 for 10 from 0\nV2 b at 13 for 10 from 0\n"
  expect faults_of([:black], gap + "{each("V1", "V3")} c at 10 for 3 from 0").is_empty()
  expect faults_of([:black], gap + "V3 c at 0 for 12 from 0")
    == ["12 black: no opaque picture for 1 frame"]
  expect faults_of([:black], gap + "V3 c at 0 for 23 from 0 overlay\nA1 c at 0 for 23 from 0")
    == ["10 black: no opaque picture for 3 frames"]
}

test "a fade isn't black, unless its clip is an overlay" {
  fades = "V1 a at 0 for 6 from 0 fadein 3 fadeout 3"
  expect faults_of([:black], fades).is_empty()
  expect not listing(samples.with_lines(fades)).contains("(black)")
  expect faults_of([:black], fades + " overlay") == ["0 black: no opaque picture for 6 frames"]
}

test "silence is a fault only between sounds, and if no track fills it" {
  expect faults_of([:silence], """
    V1 a at 0 for 42 from 0
    A1 a at 2 for 8 from 0
    A1 a at 12 for 8 from 0
    A1 a at 22 for 18 from 0
    A2 b at 19 for 5 from 0
    """)
    == ["10 silence: no sound for 2 frames"]
}

test "a clip may use its source's last frame, and no more" {
  expect faults_of([:overrun], "{each("V1", "A1")} a at 5 for 10 from 990").is_empty()
  expect faults_of([:overrun], "{each("V1", "A1")} a at 5 for 11 from 990")
    == ["5 overrun: the clip reaches 1 frame past the end of a"]
  expect faults_of([:overrun], "source d rate 24 start 50 length 5\nV1 d at 0 for 10 from 48")
    == ["0 overrun: the clip reaches 2 frames before the start of d and 3 frames past the end of d"]
}

test "a faster source's last frame is enough for picture, but too short for sound" {
  fast = "source d rate 60 length 3\n"
  expect faults_of([:overrun], fast + "V1 d at 0 for 2 from 0").is_empty()
  expect faults_of([:overrun], fast + "A1 d at 0 for 2 from 0")
    == ["0 overrun: the clip reaches 2 frames past the end of d"]
}

// Returns the faults of a dissolve at frame 20, from a to b.
fn dissolve_between(outgoing_from: Int, incoming_from: Int, words: Str) -> List<Text> {
  faults_of([:dissolve], """
    V1 a at 0 for 20 from {outgoing_from}
    V1 b at 20 for 20 from {incoming_from} dissolve {words}
    """)
}

test "a dissolve passes with exactly enough footage, and fails with a frame less" {
  expect dissolve_between(974, 6, "12").is_empty()
  expect dissolve_between(975, 6, "12")
    == ["20 dissolve: the 12-frame dissolve reaches 1 frame past the end of a"]
  expect dissolve_between(974, 5, "12")
    == ["20 dissolve: the 12-frame dissolve reaches 1 frame before the start of b"]
  expect dissolve_between(980, 0, "12") == [
    "20 dissolve: the 12-frame dissolve reaches 6 frames past the end of a, "
      + "and reaches 6 frames before the start of b",
  ]
}

test "a lead moves a dissolve to the side that has footage" {
  expect dissolve_between(980, 12, "12 lead 12").is_empty()
  expect dissolve_between(968, 0, "12 lead 0").is_empty()
}

test "a dissolve has to fit within its two clips" {
  expect dissolve_between(500, 500, "40").is_empty()
  expect dissolve_between(500, 500, each("41 lead 20", "41 lead 21"))
    == ["20 dissolve: the 41-frame dissolve is longer than its clips have room for"]
}

test "two dissolves can't share a frame" {
  first = "V1 a at 0 for 20 from 50\nV1 b at 20 for 10 from 50 dissolve 10\n"
  expect faults_of([:dissolve], first + "V1 c at 30 for 20 from 50 dissolve 10").is_empty()
  expect faults_of([:dissolve], first + "V1 c at 30 for 20 from 50 dissolve 12")
    == ["30 dissolve: the 12-frame dissolve is longer than its clips have room for"]
}

test "a dissolve's frames are counted at the source's rate" {
  first = "source d rate 59.94 length 999\nV1 a at 0 for 20 from 0\n"
  expect faults_of([:dissolve], first + "V1 d at 20 for 20 from 15 dissolve 12").is_empty()
  expect faults_of([:dissolve], first + "V1 d at 20 for 20 from 14 dissolve 12")
    == ["20 dissolve: the 12-frame dissolve reaches 1 frame before the start of d"]
}

fn brief_shots_in(lines: Str) -> List<Text> { faults_of([:flash, :stray], lines) }

test "a buried shot flashes between two cutaways" {
  expect brief_shots_in("""
    V1 a at 0 for 60 from 0
    V2 b at 10 for 20 from 0
    V3 c at 32 for 27 from 0
    """)
    == ["30 flash: buried a shows for 2 frames", "59 flash: buried a shows for 1 frame"]
}

test "a buried shot is a flash even if it's cut where the cutaways are" {
  expect brief_shots_in("""
    V1 a at 0 for 30 from 0
    V1 a at 30 for 2 from 30
    V1 a at 32 for 28 from 32
    V2 b at 0 for 30 from 0
    V2 c at 32 for 28 from 0
    """)
    == ["30 flash: buried a shows for 2 frames"]
}

test "a short clip is a stray up to the limit, unless it's hidden" {
  clips = "V1 a at 0 for 7 from 0\nV1 b at 7 for 6 from 0\nV1 c at 13 for 20 from 0\n"
  expect brief_shots_in(clips) == ["7 stray: b lasts only 6 frames"]
  expect brief_shots_in(clips + "V2 a at 7 for 10 from 500").is_empty()
}

test "a short clip that carries on the same footage isn't a stray" {
  first = "V1 a at 0 for 20 from 100\n{each("V1", "V2")} a at 20 for 2 from"
  expect brief_shots_in(first + " 120").is_empty()
  expect brief_shots_in(first + " 121") == ["20 stray: a lasts only 2 frames"]
}

test "a short clip that starts with the very next frame isn't a stray, at another rate" {
  (rate, length, next) = each((12, 21, 11), (25, 24, 24), (60, 20, 48))
  expect brief_shots_in("""
    source d rate {rate} length 999
    V1 d at 0 for {length} from 0
    V1 d at {length} for 3 from {next}
    """)
    .is_empty()
}

test "what pops back after a fade out is a stray, even if the faded clip was partly buried" {
  expect brief_shots_in("""
    V1 a at 0 for 40 from 0 fadeout 8
    V1 a at 40 for 2 from 40
    V2 b at 10 for 10 from 0
    """)
    == ["40 stray: a lasts only 2 frames"]
}

test "a fade doesn't part clips that are seen together in step, or any but its own" {
  expect brief_shots_in("V2 a at 0 for 20 from 0 fadeout 2\nV1 a at 19 for 3 from 19").is_empty()
  expect brief_shots_in("V1 a at 0 for 3 from 0\nV2 a at 2 for 20 from 2 fadein 2").is_empty()
  expect brief_shots_in("""
    V1 a at 0 for 20 from 0
    V1 a at 20 for 2 from 20
    V2 b at 0 for 20 from 0 overlay fadeout 8
    """)
    .is_empty()
}

test "a title doesn't break up the shot beneath it, but can be a stray itself" {
  expect brief_shots_in("V1 a at 0 for 20 from 0\nV2 b at 2 for 3 from 0 overlay")
    == ["2 stray: b lasts only 3 frames"]
}

test "a buried shot flashes even if an inset of it is on screen, or has only just gone" {
  expect brief_shots_in("""
    V1 a at 0 for 100 from 0
    V2 b at 10 for 30 from 0
    V2 c at 42 for 30 from 0
    V3 a at 10 for {each(62, 30)} from 10 overlay
    """)
    == ["40 flash: buried a shows for 2 frames"]
}

test "an overlay isn't part of an opaque shot, on its own track or on another" {
  first = "V1 a at 0 for 20 from 0\n"
  expect brief_shots_in(first + "V1 a at 20 for 3 from 20 overlay")
    == ["20 stray: a lasts only 3 frames"]
  expect brief_shots_in(first + "V2 a at 5 for 3 from 5 overlay")
    == ["5 stray: a lasts only 3 frames"]
}

test "only the frames that two shots share are reused" {
  first = "V1 a at 0 for 20 from 100\nV1 a at 20 for 20 from"
  expect faults_of([:reuse], first + " {each(80, 120)}").is_empty()
  expect faults_of([:reuse], first + " 83")
    == ["37 reuse: 3 frames of a from 00:00:04:04, also seen at 00:00:00:00 (line 5)"]
}

test "buried footage and repeated sound aren't reused" {
  expect faults_of([:reuse], """
    V1 a at 0 for 20 from 0
    V2 b at 10 for 10 from 0
    V1 a at 20 for 20 from 10
    A1 c at 0 for 20 from 0
    A1 c at 20 for 20 from 0
    """)
    .is_empty()
}

test "footage that's seen in a dissolve counts" {
  expect faults_of([:reuse], """
    V1 a at 0 for 20 from 0
    V1 b at 20 for 20 from 50 dissolve 4
    V1 a at 40 for 20 from 20
    """)
    == ["40 reuse: 2 frames of a from 00:00:00:20, also seen at 00:00:00:20 (line 5)"]
}

test "a copy that's laid over itself in step isn't a second showing" {
  expect faults_of([:reuse], "V1 a at 0 for 20 from 0\nV2 a at 5 for 9 from 5 overlay").is_empty()
}

test "a copy in step isn't a second showing at another rate, after a cutaway or in a dissolve" {
  first = "source d rate 25 length 999\n"
  expect faults_of(
    [:reuse],
    first + """
      V1 d at 0 for 500 from 0
      V2 d at 20 for 480 from 20 overlay
      V3 b at 50 for 50 from 0
      """,
  ).is_empty()
  expect faults_of(
    [:reuse],
    first + "V1 d at 0 for 20 from 0\nV1 d at 20 for 20 from 20 dissolve 8",
  ).is_empty()
}

test "a razor cut doesn't change which of two showings is listed" {
  inset = "V2 a at 20 for 10 from 60 overlay\n"
  expect faults_of([:reuse], inset + "V1 a at 0 for 100 from 0")
    == ["20 reuse: 10 frames of a from 00:00:02:12, also seen at 00:00:02:12 (line 6)"]
  expect faults_of([:reuse], inset + "V1 a at 0 for 50 from 0\nV1 a at 50 for 50 from 50")
    == ["20 reuse: 10 frames of a from 00:00:02:12, also seen at 00:00:02:12 (line 7)"]
}

test "a fast source's action is reused even on the frames between" {
  expect faults_of([:reuse], """
    source d rate 48 length 100
    V1 d at 0 for 10 from 0
    V1 d at 10 for 10 from 1
    """)
    == ["10 reuse: 18 frames of d from 00:00:00:01, also seen at 00:00:00:01 (line 6)"]
}

test "sound that's a frame out is a slip, but only while its picture is seen" {
  picture = "V1 a at 10 for 30 from 100\nV2 b at 20 for 10 from 0\n"
  expect faults_of([:slip], picture + "A1 a at 0 for 50 from 90").is_empty()
  expect faults_of([:slip], picture + "A1 a at 0 for 50 from 89 wild").is_empty()
  expect faults_of([:slip], picture + "A1 a at 0 for 50 from 89") == [
    "10 slip: a is 1 frame late against a (line 5), for 10 frames",
    "30 slip: a is 1 frame late against a (line 5), for 10 frames",
  ]
}

test "a separate recorder is lined up by its clap, to within half a frame" {
  take_4a = """
    source camera rate 24 length 999 slate 4A clap 24
    source boom rate 48000 length 999999 slate 4A clap 96000
    V1 camera at 0 for 48 from 48
    A1 boom at 0 for 48 from
    """

  expect faults_of([:slip], take_4a + " {each(143_000, 144_000, 145_000)}").is_empty()
  expect faults_of([:slip], take_4a + " 145001")
    == ["0 slip: boom is 1001/2000 frame early against camera (line 7), for 48 frames"]
}

// Each take is a slate, however its letters A to Z are written.
const takes: List<List<Text>> = [
  ["4A", "4a"],
  ["4-a", "4-A"],
  ["4 A"],
  ["04A"],
  ["Pickup z", "pICKUP Z"],
  ["4É"],
  ["4é"],
  ["4["],
  ["4\{"],
  [""],
]

test "sound that's out is never passed, however the two slates are spelled" {
  (camera_take, boom_take) = (each(takes), each(takes))
  (camera_slate, boom_slate) = (each(camera_take), each(boom_take))
  faults = find_faults(
    samples.with_lines("""
      source camera rate 24 length 999 slate '{camera_slate}' clap 24
      source boom rate 24 length 999 slate '{boom_slate}' clap 24
      V1 camera at 0 for 48 from 100
      A1 boom at 0 for 48 from 103
      """),
    brief: 6,
  )

  expected = if camera_take == boom_take {
    "boom is 3 frames early against camera (line 7), for 48 frames"
  } else {
    "no other source has slate {boom_slate}, so boom can't be checked"
  }

  expect faults.map(fault => fault.detail) == [expected]
}

test "a slate is matched by any source that's declared, and a buried picture clip counts" {
  boom = "source boom rate 24 length 99 slate 4a clap 0\nA1 boom at 0 for 9 from 0\n"
  expect faults_of([:slate], boom).size == 1
  expect faults_of([:slate], boom + "source unused rate 24 length 9 slate 4A clap 0").is_empty()
  expect faults_of([:slate], boom + "V1 boom at 0 for 9 from 0\nV2 a at 0 for 9 from 0").is_empty()
}

test "taking 23.976 for 24 shows as a slip" {
  expect faults_of([:slip], """
    source d rate 23.976 length 9000
    V1 d at 0 for 3000 from 0
    A1 d at 0 for 2000 from 0
    A1 d at 2000 for 1000 from 2000
    """)
    == ["2000 slip: d is 2 frames early against d (line 6), for 1,000 frames"]
}

test "a dissolve across a jump cut isn't a slip" {
  expect faults_of([:slip], """
    V1 a at 0 for 20 from 0
    V1 a at 20 for 20 from 500 dissolve 8
    A1 a at 0 for 20 from 0
    A1 a at 20 for 20 from 500 dissolve 12
    """)
    .is_empty()
}

// Returns the slips of two sounds that are both a frame early, and meet at frame 20.
fn slips_around(words: Str) -> List<Text> {
  faults_of([:slip], """
    V1 a at 0 for 40 from 0
    A1 a at 0 for 20 from 1
    A1 a at 20 for 20 from 21 {words}
    """)
}

test "neither sound slips in a crossfade that fits" {
  expect slips_around("dissolve 8 lead 3") == [
    "0 slip: a is 1 frame early against a (line 5), for 17 frames",
    "25 slip: a is 1 frame early against a (line 5), for 15 frames",
  ]
  expect slips_around("dissolve 40").is_empty()
}

test "a sound slips in a fade, and in a crossfade that doesn't fit" {
  expect slips_around(each("fadein 8 fadeout 8", "dissolve 41")) == [
    "0 slip: a is 1 frame early against a (line 5), for 20 frames",
    "20 slip: a is 1 frame early against a (line 5), for 20 frames",
  ]
}

// Otherwise the comparisons with the model could pass by finding nothing.
test "the random timelines often have each kind of fault" {
  kind = each(Kind.all)
  with_kind = List
    .filled_by(200, seed => samples.random_timeline(seed).1)
    .count(timeline => find_faults(timeline, brief: 4).any(fault => fault.kind == kind))
  expect with_kind >= 20
}

// Otherwise the comparisons could pass without meeting the cases that are easiest to get wrong.
test "the random timelines often have drop-frame, a sample rate and each wording" {
  words = each(
    ";02 ",
    "boom is ",
    "1/2 frame",
    " frames late",
    " frames early",
    "before the start",
    "past the end",
    "longer than its clips",
    ", and reaches",
  )
  with_words = List
    .filled_by(500, seed => samples.random_timeline(seed).1)
    .count(
      timeline => (report(timeline, find_faults(timeline, brief: 4)) + listing(timeline)).contains(
        words
      )
    )
  expect with_words >= 5
}

test "the random timelines with stills often have each fault that a still can" {
  kind = each(Kind.flash, Kind.stray, Kind.dissolve)
  with_kind = List
    .filled_by(200, seed => samples.random_timeline(seed, has_stills: true).1)
    .count(timeline => find_faults(timeline, brief: 4).any(fault => {
      fault.kind == kind and fault.clip is some(clip) and clip.source.is_still()
    }))

  expect with_kind >= 20
}

test "a still never overruns and is never reused" {
  expect faults_of(Kind.all, """
    source logo still
    V1 logo at 0 for 1000000000000 from 5000
    V2 a at 10 for 10 from 0
    V3 logo at 15 for 10 from 5000 overlay
    """)
    .is_empty()
}

test "a dissolve between a still and a recording needs the recording's frames" {
  expect faults_of([:dissolve], """
    source logo still
    V1 logo at 0 for 20
    V1 a at 20 for 1000 from 0 dissolve 8
    V1 logo at 1020 for 20 dissolve 6
    """)
    == [
      "20 dissolve: the 8-frame dissolve reaches 4 frames before the start of a",
      "1020 dissolve: the 6-frame dissolve reaches 3 frames past the end of a",
    ]
}

test "two brief clips of a still are one shot, across a cut, a dissolve or a change of track" {
  second = each(
    "V1 logo at 4 for 4",
    "V1 logo at 4 for 4 dissolve 4",
    "V2 logo at 4 for 4",
    "V2 logo at 2 for 6 fadein 2",
  )
  lines = "source logo still\nV1 logo at 0 for 4 from 900\n{second}"
  expect faults_of([:flash, :stray], lines).is_empty()
}

test "an inset of a still doesn't hide a flash of it" {
  expect faults_of([:flash, :stray], """
    source logo still
    V1 logo at 0 for 40
    V2 a at 0 for 20 from 0
    V2 b at 22 for 18 from 0
    V3 logo at 0 for 40 overlay
    """)
    == ["20 flash: buried logo shows for 2 frames"]
}
