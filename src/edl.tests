import ./clip { Clip }
import ./parser
import ./timeline { Timeline }

const header = """
  timeline rate 24
  source a rate 24 length 999
  source b rate 24 length 999

  """

// Reads a timeline in which every `edl` line finds this list.
fn with_list(timeline: Str, list: [u8]) -> Timeline { parser.parse(timeline, _ => copy list) }

// Returns a clip as it would be typed, after its place.
fn typed(clip: Clip) -> Text {
  var text = "{clip.place.name()} {clip.track.name()} {clip.source.name} at {clip.span.start} "
    + "for {clip.span.size()} from {clip.from}"
  if clip.dissolve is some(span) {
    text += " dissolve {span.size()} lead {clip.span.start - span.start}"
  }

  if clip.fade_in > 0 { text += " fadein {clip.fade_in}" }
  if clip.fade_out > 0 { text += " fadeout {clip.fade_out}" }
  if clip.is_overlay { text += " overlay" }
  if clip.is_wild { text += " wild" }
  text
}

// Returns the clips that are read, or else why they're refused.
fn outcome(timeline: Str, list: [u8]) -> List<Text> {
  parsed = with_list(timeline, list) catch e { return ["{e.place.name()}: {e.message}"] }
  parsed.clips.map(clip => typed(clip))
}

fn outcome_of(list: [u8]) -> List<Text> { outcome(header + "edl x", list) }

// Returns a line's four timecodes at 24 frames a second. Source out is never right.
fn times(from: Int, start: Int, end: Int) -> Text {
  [from, 0, start, end]
    .map(frame => "00:00:{(frame / 24).zero_pad(2)}:{(frame % 24).zero_pad(2)}")
    .join(" ")
}

test "each channel gets a clip, on the track that the edl line gives it" {
  (channels, usual, moved) = each(
    ("V", "V1", "V2"),
    ("A", "A1", "A5"),
    ("A2", "A2", "A6"),
    ("A3", "A3", "A7"),
    ("A4", "A4", "A8"),
    ("AA", "A1 A2", "A5 A6"),
    ("B", "V1 A1", "V2 A5"),
    ("A/V", "V1 A1", "V2 A5"),
    ("A2/V", "V1 A2", "V2 A6"),
    ("A3/V", "V1 A3", "V2 A7"),
    ("A4/V", "V1 A4", "V2 A8"),
    ("AA/V", "V1 A1 A2", "V2 A5 A6"),
  )
  list = "001 a {channels} C {times(50, 10, 40)}"
  expect outcome_of(list) == usual.words().map(track => "x:1 {track} a at 10 for 30 from 50")
  expect outcome(header + "edl x wild A5 overlay V2", list) == moved.words().map(track => {
    flag = if track.starts_with("V") { "overlay" } else { "wild" }
    "x:1 {track} a at 10 for 30 from 50 {flag}"
  })
}

test "black and a line with no length make no clip, and other lines are skipped" {
  list = """
    TITLE: it's #1
    FCM: NON-DROP FRAME

    001 a V C {times(0, 0, 10)}
    * 002 a V C {times(0, 10, 20)}
    >>> SOURCE a
    EFFECTS NAME IS NONE
    FCM: whatever
    002 BL V C 00:00:00;00 99:99:99:99 00:00:00:10 00:00:00:20
    003 b V C {times(0, 20, 20)}
      003\tb V C {times(5, 20, 30)}
    """
  expect outcome(header + "source BL rate 24 length 9\nedl x", concat([[0xef, 0xbb, 0xbf], list]))
    == ["x:4 V1 a at 0 for 10 from 0", "x:11 V1 b at 20 for 10 from 5"]
}

test "any other line is a mistake, which is named" {
  good = times(0, 10, 20)
  shape = "expected an event's number, reel, channels, transition and four timecodes"
  (line, message) = each(
    ("M2 a 048.0 00:00:00:00", "a speed change can't be checked"),
    ("SPLIT: AUDIO DELAY= 00:00:00:05", "the line isn't an event, a comment or a heading"),
    ("# a note", "the line isn't an event, a comment or a heading"),
    ("-2 a V C {good}", "the line isn't an event, a comment or a heading"),
    ("002 a V C", shape),
    ("001 a V D {good}", shape),
    ("002 a V K B {good}", "`K` isn't a cut, a dissolve or a wipe"),
    ("001 a V K 000 {good}", "`K` isn't a cut, a dissolve or a wipe"),
    ("001 a V W 004 {good}", "`W` isn't a cut, a dissolve or a wipe"),
    (
      "001 a V D 000 {good}",
      "the transition's length `000` isn't from 1 to 1,000,000,000,000 frames",
    ),
    (
      "002 b V D 004 {good}",
      "a transition has to come right after a `C` line with the same number",
    ),
    ("002 a V C {good} 1", shape),
    ("002 c V C {good}", "no source `c` is declared above the `edl` line"),
    ("002 c V C {times(0, 10, 10)}", "no source `c` is declared above the `edl` line"),
    ("002 a V C {times(0, 20, 19)}", "record out is before record in"),
    ("002 a V C {times(0, 9, 20)}", "the clip overlaps the one on x:1, on V1"),
    ("002 a V C 0 00:00:00:00 00:00:00:10 00:00:00:20", "`0` isn't a timecode"),
    ("002 a V C 00:00:00:00 out 00:00:00:10 00:00:00:20", "`out` isn't a timecode"),
    ("002 a V C 00:00:00:00 00:00:00:00 10 00:00:00:20", "`10` isn't a timecode"),
    (
      "002 a V C 00:00:00:00 00:00:00:00 00:00:00:10 00:00:00:24",
      "record out `00:00:00:24` isn't the timecode of any frame at this rate",
    ),
    (
      "002 a V C 00:00:00;00 00:00:00:00 00:00:00:10 00:00:00:20",
      "source in `00:00:00;00` is drop-frame, but this rate wasn't declared with `drop`",
    ),
    ("* a note\r002 a V C {good}", "there's a line break that isn't LF or CR LF"),
    ("FCM: PAL", "`FCM:` has to be DROP FRAME or NON-DROP FRAME"),
    ("FCM: DROP FRAME", "the list is DROP FRAME, but the timeline isn't `drop`"),
  )
  expect outcome_of("001 a V C {times(0, 0, 10)}\n{line}") == ["x:2: {message}"]
}

test "other channels are mistakes" {
  word = each("A1", "A5", "NONE", "v", "V/V", "B/V", "V/A", "/V", "AA/V/V")
  [answer] = outcome_of("001 a {word} C {times(0, 0, 10)}") else panic("one line")
  expect answer.starts_with("x:1: `{word}` isn't one of the channels")
}

test "a list needs an event, even if there are other clips" {
  list = each("", "TITLE: Reel 1\n* FROM CLIP NAME: a\n")
  expect outcome(header + "V1 a at 0 for 9 from 0\nedl x", list)
    == ["x:1: the list that line 5 names has no events"]
}

test "a mistake in the edl line is named" {
  (words, message) = each(
    ("", "`edl` needs a file's name"),
    ("x V1 V2", "there are two picture tracks"),
    ("x A1 V1 A1", "there are two sound tracks"),
    ("x wild wild", "`wild` is given twice"),
    ("x wild overlay overlay wild", "`overlay` is given twice"),
    ("x wild wild V1 V2", "there are two picture tracks"),
    ("x V0", "`V0` isn't a track, `overlay` or `wild`"),
  )
  expect outcome(header + "edl {words}", "") == ["line 4: {message}"]
}

test "a list's sources come above its edl line, and its clips are placed as typed ones are" {
  list = "001 a V C {times(0, 0, 10)}"
  expect outcome("timeline rate 24\nedl x\nsource a rate 24 length 99", list)
    == ["x:1: no source `a` is declared above the `edl` line"]
  expect outcome("timeline rate 24 start 1\nsource a rate 24 length 99\nedl x", list)
    == ["x:1: the clip starts before the timeline does, at 00:00:00:01"]
  expect outcome(header + "edl x\nV1 b at 9 for 9 from 0", list)
    == ["line 5: the clip overlaps the one on x:1, on V1"]
}

test "a drop-frame timecode may have : for ;, and still can't name a skipped frame" {
  timeline = "timeline rate 29.97 drop\nsource a rate 29.97 drop length 9999\nedl x"
  mark = each(":", ";")
  expect outcome(timeline, "1 a V C 00:01:00{mark}02 0:0:0:0 00:01:00{mark}02 00:02:00{mark}02")
    == ["x:1 V1 a at 1800 for 1798 from 1800"]
  expect outcome(timeline, "1 a V C 00:01:00{mark}01 0:0:0:0 00:00:00:00 00:00:01:00")
    == ["x:1: source in `00:01:00{mark}01` isn't the timecode of any frame at this rate"]
  expect outcome(timeline, "FCM: NON-DROP FRAME")
    == ["x:1: the list is NON-DROP FRAME, but the timeline is `drop`"]
}

test "an EDL's frames are never taken for samples" {
  timeline = header + "source boom rate 48000 length 999999\nedl x"
  expect outcome(timeline, "001 boom A C {times(36, 0, 10)}")[0].contains("counts samples")
  expect outcome(timeline, "001 boom A C 00:00:01:24000 00:00:00:00 00:00:00:00 00:00:00:10")
    == ["x:1 A1 boom at 0 for 10 from 72000"]
}

test "an event goes by its own clip name if that's declared, and else by its reel" {
  list = """
    * FROM CLIP NAME: b
    001 a V C {times(0, 0, 10)}
    002 a V C {times(0, 10, 20)}
    {each("* ", "*")}FROM CLIP NAME:{each("", "  ")}wide, #2.mov\t
    003 AX V C {times(0, 20, 30)}

    FCM: NON-DROP FRAME
    * FROM CLIP NAME: b
    * FROM CLIP NAME: b
    004 a V C {times(0, 30, 40)}
    * FROM CLIP NAME: B
    * TO CLIP NAME: b
    005 BL V C {times(0, 40, 50)}
    * FROM CLIP NAME: b
    """
  expect outcome(header + "source 'wide, #2.mov' rate 25 length 99\nedl x", list) == [
    "x:2 V1 a at 0 for 10 from 0",
    "x:3 V1 wide, #2.mov at 10 for 10 from 0",
    "x:5 V1 b at 20 for 10 from 0",
    "x:10 V1 a at 30 for 10 from 0",
  ]
}

test "an event's source is never guessed at" {
  event = "001 a V C {times(0, 0, 10)}\n* FROM CLIP NAME: c\n"
  expect outcome(header + "edl x\nsource c rate 24 length 99", event)
    == ["x:1: no source `c` is declared above the `edl` line"]
  expect outcome_of(event + "* FROM CLIP NAME: b")
    == ["x:3: x:2 has already given another clip name"]
  expect outcome_of(event.replace(" a ", " AX ") + "002 a V C")
    == ["x:1: neither `c` nor `AX` is declared above the `edl` line"]
}

test "a dissolve or a wipe starts at its cut, whether or not its first line has a length" {
  first = each(
    "002 a B C {times(50, 0, 10)}",
    "001 a B C {times(50, 0, 10)}\n002 a A/V C {times(60, 10, 10)}",
  )
  list = "{first}\n2 AX B {each("D", "W001")} 004 {times(5, 10, 20)}\n* TO CLIP NAME: b"
  line = first.lines().size + 1
  expect outcome_of(list) == [
    "x:1 V1 a at 0 for 10 from 50",
    "x:{line} V1 b at 10 for 10 from 5 dissolve 4 lead 0",
    "x:1 A1 a at 0 for 10 from 50",
    "x:{line} A1 b at 10 for 10 from 5 dissolve 4 lead 0",
  ]
}

test "a second line doesn't go by the first one's clip name" {
  list = "1 AX V C {times(0, 0, 10)}\n* FROM CLIP NAME: a\n1 b V D 004 {times(0, 10, 20)}"
  expect outcome_of(list)
    == ["x:1 V1 a at 0 for 10 from 0", "x:3 V1 b at 10 for 10 from 0 dissolve 4 lead 0"]
}

test "a transition from black fades in, and one to black lengthens its clip to fade out" {
  expect outcome_of("""
    001 BL AA C {times(0, each(0, 10), 10)}
    001 a AA D 004 {times(50, 10, 20)}
    002 a A2 C {times(60, 20, 20)}
    002 BL A2 D 006 {times(0, 20, each(20, 22, 26, 40))}
    003 b V C {times(0, 0, 3)}
    003 BL V D 005 {times(0, 3, 8)}
    004 BL V C {times(0, 8, 8)}
    004 BL V D 005 {times(0, 8, 13)}
    """)
    == [
      "x:5 V1 b at 0 for 8 from 0 fadeout 5",
      "x:2 A1 a at 10 for 10 from 50 fadein 4",
      "x:2 A2 a at 10 for 16 from 50 fadein 4 fadeout 6",
    ]
}

test "the clip that goes out may be typed, even below the list" {
  list = "001 a V C {times(60, 10, 10)}\n001 BL V D 004 {times(0, 10, 14)}"
  typed_line = header + "edl x\nV1 a at 0 for 10 from 50"
  expect outcome(typed_line, list) == ["line 5 V1 a at 0 for 14 from 50 fadeout 4"]
  expect outcome(typed_line + " fadeout 2", list) == ["x:2: the clip on line 5 already fades out"]
  expect outcome(typed_line + "\nedl x", list) == ["x:2: the clip on line 5 already fades out"]
}

test "a transition whose lines don't agree with each other or with the edit is a mistake" {
  (to_b, to_black) = ("b V D 004 {times(0, 10, 20)}", "BL V D 004 {times(0, 10, 14)}")
  other_footage = "x:2: the line doesn't carry on with the footage of x:1, which x:3 goes out of"
  (first, second, message) = each(
    ("a B C {times(60, 10, 10)}", to_b, "x:2: the line isn't on the same channels as x:3"),
    ("BL A C {times(0, 10, 10)}", to_b, "x:2: the line isn't on the same channels as x:3"),
    ("a V C {times(59, 9, 9)}", to_b, "x:2: the line doesn't end where x:3 starts"),
    ("BL V C {times(0, 10, 11)}", to_b, "x:2: the line doesn't end where x:3 starts"),
    ("a V C {times(59, 10, 10)}", to_b, other_footage),
    ("a V C {times(61, 10, 10)}", to_black, other_footage),
    ("b V C {times(60, 10, 10)}", to_b, other_footage),
    ("b V C {times(60, 10, 10)}", to_black, other_footage),
    (
      "a B C {times(60, 10, 10)}",
      "b B D 004 {times(0, 10, 20)}",
      "x:2: no clip on A1 ends here, for x:3 to go out of",
    ),
    (
      "a V C {times(59, 9, 9)}",
      "BL V D 004 {times(0, 9, 13)}",
      "x:2: no clip on V1 ends here, for x:3 to go out of",
    ),
    (
      "a V C {times(60, 10, 10)}",
      "b V D 004 {times(0, 10, 10)}",
      "x:3: the line has no record length, so its transition has no clip to go to",
    ),
    (
      "a V C {times(60, 10, 10)}",
      "{to_b}\n002 a V D 004 {times(0, 20, 30)}",
      "x:4: a transition has to come right after a `C` line with the same number",
    ),
    (
      "BL V C {times(0, 10, 10)}",
      "b V D 011 {times(0, 10, 20)}",
      "x:3: the fade is longer than its clip",
    ),
    (
      "a V C {times(60, 10, 10)}",
      "{to_black}\n003 b V C {times(0, 13, 20)}",
      "x:4: the clip overlaps the one on x:1, on V1",
    ),
    (
      "a V C {times(60, 10, 10)}",
      "BL V D 999999999991 {times(0, 10, 14)}",
      "x:3: the clip on x:1 would be more than 1,000,000,000,000 frames",
    ),
  )
  expect outcome_of("001 a V C {times(50, 0, 10)}\n002 {first}\n002 {second}") == [message]
}

// After the razor cut, the last frame shown is 4 and the one that's due is 5. Without it they'd
// both be 4, and 4 would carry on too.
test "at another rate, a first line carries on as a cut would, through razor cuts" {
  from = each(3..8)
  timeline = "timeline rate 24\nsource a rate 12 length 99\nsource b rate 24 length 99\nedl x"
  answer = outcome(timeline, """
    001 a V C {times(0, 0, 5)}
    002 a V C {times(2, 5, 10)}
    003 a V C {times(from, 10, 10)}
    003 {each("b", "BL")} V D 003 {times(0, 10, 20)}
    """)
  expect answer[0].starts_with("x:3: the line doesn't carry on") == (from != 5)
}

test "a clip that has run past midnight and its recording's end can still go out" {
  timeline = "timeline rate 24\nsource a rate 24 start 23:59:59:00 length {each(20, 48, 99)}\nedl x"
  expect outcome(timeline, """
    001 a V C 23:59:59:00 00:00:01:00 00:00:00:00 00:00:02:00
    002 a V C {each("00", "24")}:00:01:00 00:00:01:00 00:00:02:00 00:00:02:00
    002 BL V D 004 {times(0, 48, 52)}
    """)
    == ["x:1 V1 a at 0 for 52 from 2073576 fadeout 4"]
}

test "a faster source carries on from the frame after the last one shown to the one that's due" {
  from = each(21..28)
  answer = outcome(
    "timeline rate 24\nsource a rate 60 length 99\nedl x",
    """
      001 a V C {times(0, 0, 10)}
      002 a V C 00:00:00:{from} 00:00:00:00 00:00:00:10 00:00:00:10
      002 BL V D 003 {times(0, 10, 20)}
      """,
  )
  expect (answer == ["x:1 V1 a at 0 for 13 from 0 fadeout 3"]) == (23 <= from <= 25)
}

const with_stills = header + "source logo still\nsource card still\nedl x"

test "a still's source in only has to look like a timecode" {
  rest = "00:00:00:00 00:00:00:00 00:00:00:10"
  code = each("00:59:58:29", "00:00:00;00", "99:99:99:99", "{"9".repeat(30)}:0:0:0")
  expect outcome(with_stills, "001 logo V C {code} {rest}") == ["x:1 V1 logo at 0 for 10 from 0"]
  expect outcome(with_stills, "001 logo V C 0 {rest}") == ["x:1: `0` isn't a timecode"]
}

test "a first line carries on with any clip of its own still, and with no other source" {
  (shown, named) = (each("logo", "card", "a"), each("logo", "card"))
  answer = outcome(with_stills, """
    001 {shown} V C {times(50, 0, 10)}
    002 {named} V C {times(each(0, 60, 900), 10, 10)}
    002 BL V D 004 {times(0, 10, 14)}
    """)
  expect answer
    == if shown == named {
      ["x:1 V1 {shown} at 0 for 14 from 0 fadeout 4"]
    } else {
      ["x:2: the line doesn't carry on with the footage of x:1, which x:3 goes out of"]
    }
}

test "a line that makes a sound clip of a still is a mistake" {
  channels = each("A", "A2", "A4", "AA", "B", "AA/V")
  (first, second, line) =
    each(("logo", "a", 1), ("logo", "BL", 1), ("a", "logo", 2), ("BL", "logo", 2))
  expect outcome(with_stills, """
    001 {first} {channels} C {times(0, 0, 10)}
    001 {second} {channels} D 004 {times(0, 10, 20)}
    002 a V C
    """)
    == ["x:{line}: `logo` is a still, so it has no sound"]
}

test "a still's line with no length makes no sound clip, and no sound goes out of it" {
  list = "001 a A C {times(0, 0, 10)}\n002 logo A C {times(10, 10, 10)}"
  expect outcome(with_stills, list) == ["x:1 A1 a at 0 for 10 from 0"]
  expect outcome(with_stills, list + "\n002 b A D 004 {times(0, 10, 20)}")
    == ["x:2: the line doesn't carry on with the footage of x:1, which x:3 goes out of"]
}
