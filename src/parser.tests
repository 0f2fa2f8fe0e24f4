import random
import server/scenarios { CommandResult }
import ./main { run_tool }
import ./model
import ./samples { parse_typed }
import ./writer

const header = "timeline rate 24 start 100\nsource a rate 25 length 50\n"

// Returns why the text is refused.
fn refusal(text: [u8]) -> Text {
  _ = parse_typed(text) catch e { return "{e.place.line}: {e.message}" }
  "accepted"
}

test "positions count at the timeline's rate, and `from` at the source's" {
  timeline = parse_typed("""
    # Reel 1, which isn't locked yet.
    timeline rate 24 start 01:00:00:00

    source "wide shot" length 00:00:10;00 rate 29.97 drop start 00:10:00;00
    V2 "wide shot" overlay from 00:10:01;00 at 01:00:01:00 for 00:00:02:00  # a note
    """)

  [clip] = timeline.clips else panic("one clip")
  expect timeline.span == Span { start: 86_400, end: 86_472 }
  expect clip.place.line == 5 and clip.track.name() == "V2" and clip.is_overlay
  expect clip.span == Span { start: 86_424, end: 86_472 } and clip.from == 18_012
  expect clip.source.name == "wide shot"
  expect clip.source.recorded == Span { start: 17_982, end: 18_282 }
}

test "a file saved on Windows is read" {
  text = "timeline rate 24\r\nsource a rate 24 length 5\r\nA1\ta at 0 for 5 from 0\r\n"
  expect parse_typed(concat([[0xef, 0xbb, 0xbf], text])).span == Span { start: 0, end: 5 }
}

const stray_break = "there's a line break that isn't LF or CR LF"

test "a file with the old Mac line ends isn't taken for an empty timeline" {
  expect refusal("timeline rate 24 # reel 1\rsource a rate 24 length 9\rV1 a at 2 for 48 from 0\r")
    == "1: {stray_break}"
}

// These are all of Unicode's other line breaks. An editor may show any of them as a new line.
test "a comment never swallows what looks like the next line" {
  line_break = each("\r", "\u{b}", "\u{c}", "\u{85}", "\u{2028}", "\u{2029}")
  commented = header + each("# a note", "V1 a at 100 for 9 from 0 # a note") + line_break
  expect refusal(commented + "V2 a at 100 for 9 from 0") == "3: {stray_break}"
  expect refusal(commented + "\nV2 a at 100 for 9 from 0") == "accepted"
}

test "the timeline line comes first" {
  expect refusal("") == "1: there's no `timeline` line"
  expect refusal("\nsource a") == "2: expected a line such as `timeline rate 24` first"
  expect refusal("timeline") == "1: `rate` is missing"
  expect refusal("timeline rate 25 drop") == "1: only 29.97, 59.94 and 119.88 can be `drop`"
  expect refusal("timeline rate 23.9").starts_with("1: `rate 23.9` isn't a rate such as 25")
}

test "a timeline with no clips is a mistake, for both commands" with scenarios {
  command = each("check -", "show -")
  input = each("timeline rate 24\nsource cam rate 24 length 1000\n", "timeline rate 24")
  expect run_tool(command, input)
    == CommandResult { exit_code: 2, stderr: "cutcheck: line 1: the timeline has no clips\n" }
}

test "a mistake in a line is named" {
  (line, message) = each(
    ("timeline rate 24", "expected `source`, `edl` or a track such as V1 or A1, not `timeline`"),
    ("V0 a", "expected `source`, `edl` or a track such as V1 or A1, not `V0`"),
    ("source", "`source` needs a source's name"),
    ("source a rate 24 length 1", "there's already a source `a`"),
    ("source b rate 24 length 0", "`length` has to be at least 1 frame"),
    ("source b rate 24 length 1 slate 4A", "`clap` is missing"),
    ("source b rate 24 length 1 clap 0", "`slate` is missing"),
    ("source 'b", "a quote is left open, or the line ends with \\"),
    ("V1 b at 100 for 1 from 0", "no source `b` is declared above this line"),
    ("V1 a at 100 for 1", "`from` is missing"),
    ("V1 a at 100 for 1 from", "`from` needs a value"),
    ("V1 a at 100 at 100", "`at` is given twice"),
    ("V1 a at 100 for 0 from 0", "`for` has to be at least 1 frame"),
    ("V1 a at 100.5 for 1 from 0", "`at 100.5` isn't a number of frames or a timecode"),
    ("V1 a at 99 for 1 from 0", "the clip starts before the timeline does, at 00:00:04:04"),
    (
      "A1 a overlay",
      "`overlay` isn't one of this line's words: at, for, from, dissolve, lead, fadein, fadeout, wild",
    ),
    ("V1 a at 100 for 9 from 0 lead 2", "`dissolve` is missing"),
    ("V1 a at 100 for 9 from 0 dissolve 0", "`dissolve` has to be at least 1 frame"),
    ("V1 a at 100 for 9 from 0 dissolve 2 lead 3", "`lead` is longer than `dissolve`"),
    ("V1 a at 100 for 9 from 0 fadein 0", "`fadein` has to be at least 1 frame"),
    ("V1 a at 100 for 9 from 0 fadein 10", "the fade is longer than its clip"),
    ("A1 a at 100 for 9 from 0 fadeout 10", "the fade is longer than its clip"),
    ("V1 a at 100 for 9 from 0 fadein 5 fadeout 5", "the clip's fade in overlaps its fade out"),
  )

  expect refusal(header + line) == "3: {message}"
}

expect refusal(concat([header, [0xff]])) == "3: the line isn't UTF-8"

test "clips on one track may touch but not overlap, in whichever order they're written" {
  first = header + "V1 a at 110 for 5 from 0\n"
  expect refusal(first + "V1 a at 100 for 10 from 0") == "accepted"
  expect refusal(first + "V2 a at 100 for 11 from 0\nA1 a at 100 for 11 from 0") == "accepted"
  expect refusal(first + "V1 a at 100 for 11 from 0")
    == "3: the clip overlaps the one on line 4, on V1"
}

test "a dissolve is centered, with an odd frame after the cut, unless it has a lead" {
  (words, start, end) =
    each(("4", 108, 112), ("5", 108, 113), ("4 lead 0", 110, 114), ("4 lead 4", 106, 110))
  text = header + "V1 a at 100 for 10 from 0\nV1 a at 110 for 10 from 20 dissolve {words}"
  expect parse_typed(text).dissolves.map(dissolve => dissolve.span) == [Span { start, end }]
}

test "a dissolve needs a clip that ends at its cut, on its own track" {
  before = each("", "V1 a at 100 for 10 from 0", "V2 a at 100 for 9 from 0")
  expect refusal(header + before + "\nV2 a at 110 for 10 from 20 dissolve 4")
    == "4: there's nothing to dissolve from: no clip on the track ends where this one starts"
}

test "fades may fill their clip" {
  words = each("fadein 24", "fadeout 00:00:01:00", "fadein 20 fadeout 4")
  expect refusal(header + "{each("V1", "A1")} a at 100 for 24 from 0 {words}") == "accepted"
}

test "a fade may touch a dissolve, but not share a frame or a cut with it" {
  (outgoing, incoming, refused_line) = each(
    ("fadein 8", "dissolve 4 fadeout 8", 0),
    ("fadein 10", "dissolve 4 lead 0", 0),
    ("", "dissolve 4 lead 4 fadeout 10", 0),
    ("fadein 9", "dissolve 4", 3),
    ("", "dissolve 4 fadeout 9", 4),
    ("fadeout 1", "dissolve 4 lead 0", 3),
    ("", "dissolve 4 lead 4 fadein 1", 4),
  )
  track = each("V1", "A1")
  answer = refusal(
    header + """
      {track} a at 100 for 10 from 0 {outgoing}
      {track} a at 110 for 10 from 20 {incoming}
      V2 a at 108 for 4 from 0 fadein 2 fadeout 2
      """
  )

  clash = "{refused_line}: the clip's fade shares a frame or a cut with the dissolve on line 4"
  expect answer == if refused_line == 0 { "accepted" } else { clash }
}

test "a dissolve that doesn't fit can meet a fade that's several clips away" {
  (words, expected) = each(
    ("20 lead 6", "accepted"),
    ("20 lead 7", "3: the clip's fade shares a frame or a cut with the dissolve on line 5"),
    ("21 lead 6", "7: the clip's fade shares a frame or a cut with the dissolve on line 5"),
  )
  expect refusal(
    header + """
      V1 a at 100 for 4 from 0 fadeout 2
      V1 a at 106 for 4 from 0
      V1 a at 110 for 4 from 0 dissolve {words}
      V1 a at 114 for 4 from 0 dissolve 2
      V1 a at 124 for 4 from 0 fadein 2
      """
  ) == expected
}

test "a random fade is refused at its line just if the model says that it's a mistake" {
  seed = each(0..1000)
  var rng = random.new(seed), film = samples.random_film(seed).0
  for index in 0..film.clips.size {
    clip = film.clips[index]
    fading = samples.with_random_fades(edit rng, clip)
    if fading == clip { continue }

    film.clips[index] = fading
    answer = refusal(writer.write(edit rng, edit film))
    if model.has_bad_fade(film, fading) {
      expect answer.starts_with("{film.clips[index].line}: ") and answer.contains("fade")
      film.clips[index] = clip
    } else {
      expect answer == "accepted"
    }
  }
}

test "a sound report's timecode is refused at a sample rate, and one in samples is read"
    with scenarios {
  from_a_report = """
    timeline rate 24 start 01:00:00:00
    source cam rate 24 start 14:02:00:00 length 1440 slate 4A clap 14:02:01:00
    source boom rate 48000 start 14:01:50:00 length 5760000 slate 4A clap 14:02:01:00
    V1 cam at 01:00:00:00 for 96 from 14:02:05:00
    A1 boom at 01:00:00:00 for 96 from 14:02:05:12
    """
  stderr = "cutcheck: line 3: `start 14:01:50:00` has too few digits in its last field, which "
    + "counts samples at this rate. The source can be declared at its timecode's rate instead\n"

  in_samples = """
    timeline rate 24 start 01:00:00:00
    source cam rate 24 start 14:02:00:00 length 1440 slate 4A clap 14:02:01:00
    source boom rate 48000 start 14:01:50:00000 length 5760000 slate 4A clap 14:02:01:00000
    V1 cam at 01:00:00:00 for 96 from 14:02:05:00
    A1 boom at 01:00:00:00 for 96 from 14:02:05:24000
    """
  stdout = """
    01:00:00:00  slip  A1  line 5  boom is 12 frames early against cam (line 4), for 96 frames
    1 fault in 96 frames.

    """

  expect run_tool("check -", input: from_a_report) == CommandResult { exit_code: 2, stderr }
  expect run_tool("check -", input: in_samples) == CommandResult { exit_code: 1, stdout }
}

// Such a field may be the frames of a sound report, and only a whole one is sure to be samples.
test "over 1,000 a second, a timecode is read just if its last field is as wide as show's" {
  (rate, needed) = each(
    ("24", 1),
    ("119.88", 1),
    ("1000", 1),
    ("2001/2", 4),
    ("1001", 4),
    ("10000", 4),
    ("10001", 5),
    ("48000", 5),
    ("192000", 6),
    ("1000000", 6),
  )
  (digits, last_digit) = (each(1..8), each(0, 7))
  code = "00:00:01:{last_digit.zero_pad(digits)}"
  line = each(
    "source b rate {rate} length {code}",
    "source b rate {rate} length 9 start {code}",
    "source b rate {rate} length 9 slate 1 clap {code}",
    "A2 a at 0 for 9 from {code}",
    "V2 a at {code} for 9 from 0",
  )

  answer =
    refusal("timeline rate {rate}\nsource a rate {rate} length 9\nV1 a at 0 for 9 from 0\n{line}")
  if digits >= needed {
    expect answer == "accepted"
  } else {
    expect answer.starts_with("4: ") and answer.contains("counts samples")
  }
}

test "a take may run past midnight, and a clip that starts just before it still overruns"
    with scenarios {
  input = """
    timeline rate 24
    source cam rate 24 start 23:59:50:00 length 1000 slate 9 clap 00:00:01:00
    source boom rate 24 length 2000 slate 9 clap 100
    V1 cam at 0 for 96 from 00:00:05:00
    V1 cam at 96 for 48 from 23:59:49:22
    A1 boom at 0 for 96 from 196
    """
  stdout = """
    00:00:04:00  overrun  V1  line 5  the clip reaches 2 frames before the start of cam
    1 fault in 144 frames.

    """

  expect run_tool("check -", input) == CommandResult { exit_code: 1, stdout }
  expect run_tool("show -", input).stdout.contains("cam     24:00:05:00")
}

// Returns the frames that a text stands for as a `from` and as a `clap`.
fn from_and_clap(source_words: Str, text: Str) -> (Int, Int) {
  clip = parse_typed("""
    timeline rate 24
    source a {source_words} slate 1 clap {text}
    V1 a at 0 for 1 from {text}
    """).clips[0]
  (clip.from, clip.source.clap)
}

test "each frame of a take across midnight is found by its time of day, and no other frame is" {
  rate = each(
    model.Rate { frames: 24, seconds: 1 },
    model.Rate { frames: 24_000, seconds: 1001 },
    model.Rate { frames: 30_000, seconds: 1001, is_drop: true },
    model.Rate { frames: 60_000, seconds: 1001, is_drop: true },
    model.Rate { frames: 48_000, seconds: 1 },
  )
  midnight = rate.start_of(24 * 60)
  (start, length) = (midnight + each(-3, 0, 2), each(3, 6, 5000))
  words = "rate {rate.frames}/{rate.seconds} {if rate.is_drop { "drop" } else { "" }} start {start} length {length}"

  frame = each(start, start + length, midnight) + each(-2..3)
  time_of_day = frame % midnight
  meant = if start <= frame < start + length { frame } else { time_of_day }
  expect from_and_clap(words, rate.timecode(time_of_day)) == (meant, meant)
  expect from_and_clap(words, rate.timecode(frame)) == (frame, frame)
  expect from_and_clap(words, "{time_of_day}") == (time_of_day, time_of_day)
}

test "in a take of over a day, only a timecode before its start is the next day's" {
  words = "rate 1 start 00:00:10:00 length 48:00:00:00"
  expect from_and_clap(words, "00:00:10:00") == (10, 10)
  expect from_and_clap(words, "00:00:09:00") == (86_409, 86_409)
}

const with_still = header + "source logo still\n"

test "a still's line takes no other words" {
  (words, message) = each(
    ("still rate 24 length 100", "`rate` isn't one of this line's words: still"),
    ("still slate 4A clap 0", "`slate` isn't one of this line's words: still"),
    ("still drop", "`drop` isn't one of this line's words: still"),
    ("still still", "`still` is given twice"),
    (
      "rate 24 length 100 still",
      "`still` isn't one of this line's words: rate, length, start, slate, clap, drop",
    ),
  )
  expect refusal(header + "source logo {words}") == "3: {message}"
}

test "a source or a slate that's called still isn't one" {
  timeline = parse_typed(
    header + """
      source still slate still clap 0 rate 24 length 9
      V1 still at 100 for 9 from 0
      """
  )
  expect timeline.clips[0].source.recorded == Span { start: 0, end: 9 }
}

test "a still's `from` may be left out, and isn't used" {
  clip = with_still + "V1 logo at 100 for 9"
  from = each("0", "5000", "9".repeat(30), "10:00:00:00", "99:99:99:99", "0:0:0;0")
  expect parse_typed("{clip} from {from}").clips == parse_typed(clip).clips
}

test "a still's `from` has to look like a frame number or a timecode" {
  from = each("", "still", "-1", "1.5", "00:00:00", "0:0:0:0:0", "0;0;0;0", "9".repeat(30) + ":x")
  expect refusal(with_still + "V1 logo at 100 for 9 from '{from}'")
    == "4: `from {from}` isn't a number of frames or a timecode"
}

test "a sound clip of a still is a mistake" {
  expect refusal(with_still + "A2 logo at 100 for 9 {each("", "from 0", "wild")}\nV0")
    == "4: `logo` is a still, so it has no sound"
}
