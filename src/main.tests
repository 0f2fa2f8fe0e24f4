// These tests run the real main on a simulated machine.
import server/scenarios { CommandResult, run_command, start_command }
import ./exporter
import ./printout
import ./samples

// Runs a command on a new machine, which has just these files.
pub fn run_tool(command: Str, input: [u8] = [], files: [(Str, [u8])] = []) -> CommandResult {
  var answer = CommandResult {}
  scenarios.run(main, autostart: false, files: files, () => {
    answer = run_command(command, input)
  })

  answer
}

// Expects that nothing was printed but a mistake at a place, such as "line 3" or "cut.edl:4".
pub fn expect_refusal(answer: CommandResult, at: Str) {
  expect answer.exit_code == 2 and answer.stdout == ""
  expect answer.stderr.starts_with("cutcheck: {at}: ")
}

const reel = """
  timeline rate 24 start 01:00:00:00
  source harbor rate 25 length 500 start 14:00:00:00
  source title rate 24 length 48
  V1 harbor at 01:00:00:00 for 48 from 14:00:01:00
  V2 title at 01:00:01:00 for 26 from 0 overlay
  """

test "show lists each stretch's layers from the top down" with scenarios {
  stdout = """
    PICTURE      FRAMES  TRACK  LINE  SOURCE   FROM
    01:00:00:00      24  V1        4  harbor   14:00:01:00
    01:00:01:00      24  V2        5  title    00:00:00:00
                         V1        4  harbor   14:00:02:00
    01:00:02:00       2  V2        5  title    00:00:01:00
                                      (black)

    """

  expect run_tool("show reel", files: [("reel", reel)]) == CommandResult { stdout }
  expect run_tool("show -", input: reel) == CommandResult { stdout }
}

test "check exits with 1 if it finds a fault, and --brief sets the limit" with scenarios {
  stdout = """
    01:00:02:00  black      no opaque picture for 2 frames
    1 fault in 50 frames.

    """

  files: List<(Str, [u8])> = [("reel", reel)]
  expect run_tool("check reel", files: files) == CommandResult { exit_code: 1, stdout }
  expect run_tool("check reel --brief 2", files: files) == CommandResult { exit_code: 1, stdout }
  expect run_tool("check reel --brief 1", files: files)
    == CommandResult { stdout: "No faults in 50 frames.\n" }
  expect run_tool("check reel --brief -1", files: files).exit_code == 2
}

const example: Str = embed "../examples/reel1.txt"

test "the example reel has one fault of each kind but slate" with scenarios {
  stdout = """
    01:00:00:12  overrun   V2  line 18  the clip reaches 2 frames past the end of title
    01:00:04:00  dissolve  V1  line 13  the 24-frame dissolve reaches 10 frames before the start of gulls
    01:00:07:00  black                  no opaque picture for 2 frames
    01:00:07:00  silence                no sound for 2 frames
    01:00:11:22  flash     V1  line 14  buried skipper shows for 2 frames
    01:00:14:00  slip      A1  line 23  boom is 2 frames early against skipper (line 14), for 72 frames
    01:00:17:00  stray     V1  line 15  nets lasts only 3 frames
    01:00:17:03  reuse     V1  line 16  36 frames of harbor from 09:15:05:00, also seen at 01:00:03:00 (line 12)
    8 faults in 480 frames.

    """

  expect run_tool("check -", input: example) == CommandResult { exit_code: 1, stdout }
}

const exported: Str = embed "../examples/reel2.txt"
const exported_list: Str = embed "../examples/reel2.edl"

test "the exported reel has the faults that README.md shows" with scenarios {
  stdout = """
    02:00:04:00  slip      A1  reel2.edl:9  S002 is 2 frames early against A002 (reel2.edl:7), for 72 frames
    02:00:04:00  dissolve  V1  reel2.edl:7  the 24-frame dissolve reaches 10 frames past the end of harbor wide.mov
    2 faults in 192 frames.

    """

  expect run_tool("check r/reel2.txt", files: [
    ("r/reel2.txt", exported),
    ("r/reel2.edl", exported_list),
  ]) == CommandResult { exit_code: 1, stdout }
}

test "check prints just what the model does, with or without --brief" with scenarios {
  seed = each(0..1000)
  (film, input) = samples.random_film(seed, has_stills: each(false, true))
  limit = if seed % 2 == 0 { none } else { some(seed / 2 % 10) }
  (stdout, exit_code) = printout.check(film, limit)
  command = if limit is some(frames) { "check - --brief {frames}" } else { "check -" }
  expect run_tool(command, input) == CommandResult { exit_code, stdout }
}

test "show prints just what the model does" with scenarios {
  (film, input) = samples.random_film(each(0..1000), has_stills: each(false, true))
  stdout = printout.show(film)
  expect run_tool("show -", input) == CommandResult { stdout }
}

test "a film that's exported as EDLs gets just what the model gives it as typed" with scenarios {
  (film, input, lists) = exporter.random_export(each(0..1000), has_stills: each(false, true))
  (stdout, exit_code) = printout.check(film, none)
  files = lists.map(list => (list.0[..], list.1.bytes))
  expect run_tool("check -", input, files) == CommandResult { exit_code, stdout }
  expect run_tool("show -", input, files) == CommandResult { stdout: printout.show(film) }
}

test "input that can't be read or understood exits with 2" with scenarios {
  expect run_tool("show x")
    == CommandResult { exit_code: 2, stderr: "cutcheck: \"x\": no such file or folder\n" }
  expect run_tool("show -", input: "\ntimeline")
    == CommandResult { exit_code: 2, stderr: "cutcheck: line 2: `rate` is missing\n" }
  expect run_tool("show").exit_code == 2
}

test "a sound report's timecode is refused at a sample rate, and one in samples is read"
    with scenarios {
  from_a_report = """
    timeline rate 24 start 01:00:00:00
    source cam rate 24 start 14:02:00:00 length 1440 slate 4A clap 14:02:01:00
    source boom rate 48000 start 14:01:50:00 length 5760000 slate 4A clap 14:02:01:00
    V1 cam at 01:00:00:00 for 96 from 14:02:05:00
    A1 boom at 01:00:00:00 for 96 from 14:02:05:12
    """
  stderr = "cutcheck: line 3: `start 14:01:50:00` has too few digits in its last field, which "
    + "counts samples at this rate. The source can be declared at its timecode's rate instead\n"

  in_samples = """
    timeline rate 24 start 01:00:00:00
    source cam rate 24 start 14:02:00:00 length 1440 slate 4A clap 14:02:01:00
    source boom rate 48000 start 14:01:50:00000 length 5760000 slate 4A clap 14:02:01:00000
    V1 cam at 01:00:00:00 for 96 from 14:02:05:00
    A1 boom at 01:00:00:00 for 96 from 14:02:05:24000
    """
  stdout = """
    01:00:00:00  slip  A1  line 5  boom is 12 frames early against cam (line 4), for 96 frames
    1 fault in 96 frames.

    """

  expect run_tool("check -", input: from_a_report) == CommandResult { exit_code: 2, stderr }
  expect run_tool("check -", input: in_samples) == CommandResult { exit_code: 1, stdout }
}

test "sound is checked against a picture whose slate differs only in case" with scenarios {
  input = """
    timeline rate 24
    source cam rate 24 length 1000 slate 4A clap 24
    source boom rate 24 length 1000 slate 4a clap 24
    V1 cam at 0 for 96 from 100
    A1 boom at 0 for 96 from 103
    """
  stdout = """
    00:00:00:00  slip  A1  line 5  boom is 3 frames early against cam (line 4), for 96 frames
    1 fault in 96 frames.

    """

  expect run_tool("check -", input) == CommandResult { exit_code: 1, stdout }
}

test "a sound whose slate no other source has is listed" with scenarios {
  input = """
    timeline rate 24
    source cam rate 24 length 1000 slate 4A clap 24
    source boom rate 24 length 1000 slate 4-a clap 24
    source cam5 rate 24 length 1000 slate 5 clap 0
    source boom5 rate 24 length 1000 slate 5 clap 0
    V1 cam at 0 for 96 from 100
    A1 boom at 24 for 48 from 127
    A1 boom at 72 for 24 from 500 wild
    A2 cam at 0 for 96 from 100
    A3 boom5 at 0 for 96 from 0
    """
  stdout = """
    00:00:01:00  slate  A1  line 7  no other source has slate 4-a, so boom can't be checked
    1 fault in 96 frames.

    """

  expect run_tool("check -", input) == CommandResult { exit_code: 1, stdout }
  expect run_tool("show -", input).stdout
    .contains("00:00:01:00      48  A1        7  boom    00:00:05:07  off screen")
}

test "a razor cut at mixed rates makes no slip, and a real one after it is exact" with scenarios {
  cut_once = """
    timeline rate 29.97
    source a rate 23.976 length 1000
    V1 a at 0 for 21 from 0
    V1 a at 21 for 40 from 16
    A1 a at 0 for 61 from 0
    """

  cut_and_moved = """
    timeline rate 29.97
    source a rate 23.976 length 1000
    V1 a at 0 for 21 from 0
    V1 a at 21 for 21 from 16
    V1 a at 42 for 18 from 33
    V1 a at 60 for 30 from 52
    A1 a at 0 for 11 from 0
    A1 a at 11 for 79 from 8
    """
  stdout = """
    00:00:02:00  slip  A1  line 8  a is 5 frames late against a (line 6), for 30 frames
    1 fault in 90 frames.

    """

  expect run_tool("check -", input: cut_once)
    == CommandResult { stdout: "No faults in 61 frames.\n" }
  expect run_tool("check -", input: cut_and_moved) == CommandResult { exit_code: 1, stdout }
}

test "a take may run past midnight, and a clip that starts just before it still overruns"
    with scenarios {
  input = """
    timeline rate 24
    source cam rate 24 start 23:59:50:00 length 1000 slate 9 clap 00:00:01:00
    source boom rate 24 length 2000 slate 9 clap 100
    V1 cam at 0 for 96 from 00:00:05:00
    V1 cam at 96 for 48 from 23:59:49:22
    A1 boom at 0 for 96 from 196
    """
  stdout = """
    00:00:04:00  overrun  V1  line 5  the clip reaches 2 frames before the start of cam
    1 fault in 144 frames.

    """

  expect run_tool("check -", input) == CommandResult { exit_code: 1, stdout }
  expect run_tool("show -", input).stdout.contains("cam     24:00:05:00")
}

test "a timeline with no clips is a mistake, for both commands" with scenarios {
  command = each("check -", "show -")
  input = each("timeline rate 24\nsource cam rate 24 length 1000\n", "timeline rate 24")
  expect run_tool(command, input)
    == CommandResult { exit_code: 2, stderr: "cutcheck: line 1: the timeline has no clips\n" }
}

test "a buried shot flashes through two fades" with scenarios {
  input = """
    timeline rate 24
    source harbor rate 24 length 500
    source nets rate 24 length 500
    source gulls rate 24 length 500
    V1 harbor at 0 for 144 from 0 fadein 4 fadeout 4
    V2 nets at 24 for 48 from 0 fadeout 3
    V2 gulls at 72 for 48 from 0 fadein 2
    A1 harbor at 0 for 144 from 0 fadein 12 fadeout 12
    """
  stdout = """
    00:00:02:21  flash  V1  line 5  buried harbor shows for 5 frames
    1 fault in 144 frames.

    """

  expect run_tool("check -", input) == CommandResult { exit_code: 1, stdout }
}

test "a name can't send control characters to the terminal" with scenarios {
  declared = "timeline rate 24\nsource a\u{1b}b rate 24 length 9\n"
  expect run_tool("show -", input: declared + "V1 a\u{1b}b at 0 for 9 from 0").stdout
    .contains("a\u{fffd}b")
  expect run_tool("show -", input: declared + "V1 c\u{1b}d").stderr.contains("c\u{fffd}d")
}

test "a reader that goes away ends the tool with 141" with scenarios {
  scenarios.run(main, autostart: false, files: [("reel", reel)], () => {
    process = start_command("show reel")
    process.close_output()
    expect process.wait_for_exit(1m) == 141
  })
}

// Picture and sound jump within one take. The sound's crossfade starts two frames before that cut,
// and goes to the footage between these two timecodes.
fn list_with_crossfade(source_in_and_out: Str) -> Text {
  """
    001 a V C     00:00:00:00 00:00:02:00 00:00:00:00 00:00:02:00
    002 a V C     00:00:10:00 00:00:12:00 00:00:02:00 00:00:04:00
    003 a A C     00:00:00:00 00:00:01:22 00:00:00:00 00:00:01:22
    003 a A D 004 {source_in_and_out} 00:00:01:22 00:00:04:00
    """
}

test "a list's crossfade that's centered on a cut within one take isn't a slip" with scenarios {
  input = "timeline rate 24\nsource a rate 24 length 1000\nedl cut.edl\n"
  files: List<(Str, [u8])> = [("cut.edl", list_with_crossfade("00:00:09:22 00:00:12:00"))]
  expect run_tool("check -", input, files) == CommandResult { stdout: "No faults in 96 frames.\n" }
  expect run_tool("show -", input, files).stdout
    .contains("00:00:01:22       2  A1     cut.edl:4  a       00:00:09:22  192 frames early")
}

test "a slip is listed for its frames outside a crossfade, typed or from a list" with scenarios {
  input = """
    timeline rate 24
    source a rate 24 length 1000
    edl cut.edl
    A2 a at 0 for 48 from 0
    A2 a at 48 for 48 from 242 dissolve 4
    """
  stdout = """
    00:00:02:02  slip  A1  cut.edl:4  a is 2 frames early against a (cut.edl:2), for 46 frames
    00:00:02:02  slip  A2  line 5     a is 2 frames early against a (cut.edl:2), for 46 frames
    2 faults in 96 frames.

    """

  expect run_tool("check -", input, files: [
    ("cut.edl", list_with_crossfade("00:00:10:00 00:00:12:02")),
  ]) == CommandResult { exit_code: 1, stdout }
}

test "at mixed rates, the nearer `from` after an insert is in sync" with scenarios {
  input = """
    timeline rate 59.94
    source a rate 23.976 length 1000
    source b rate 23.976 length 1000
    V1 a at 0 for 21 from 0
    V1 b at 21 for 20 from 0
    V1 a at 41 for 59 from 16
    V1 b at 100 for 41 from 100
    V1 a at 141 for 59 from 57
    A1 a at 0 for 200 from 0
    """
  stdout = """
    00:00:02:21  slip  A1  line 9  a is 1 1/2 frames late against a (line 8), for 59 frames
    1 fault in 200 frames.

    """

  expect run_tool("check -", input) == CommandResult { exit_code: 1, stdout }
  expect run_tool("show -", input).stdout.contains("1 frame early against line 6")
}

test "a picture that pops up after its fade out, or before its fade in, is a stray" with scenarios {
  input = """
    timeline rate 24
    source a rate 24 length 1000
    source b rate 24 length 1000
    V1 a at 0 for 96 from 0 fadeout 24
    V1 a at 96 for 2 from 96
    V1 b at 98 for 3 from 0
    V1 b at 101 for 48 from 3 fadein 12
    """
  stdout = """
    00:00:04:00  stray  V1  line 5  a lasts only 2 frames
    00:00:04:02  stray  V1  line 6  b lasts only 3 frames
    2 faults in 149 frames.

    """

  expect run_tool("check -", input) == CommandResult { exit_code: 1, stdout }
}

test "a corner graphic that goes opaque for two frames is a stray" with scenarios {
  input = """
    timeline rate 24
    source a rate 24 length 1000
    source logo still
    V1 a at 0 for 200 from 0
    V2 logo at 0 for 72 overlay
    V2 logo at 72 for 2
    V2 logo at 74 for 72 overlay
    """
  stdout = """
    00:00:03:00  stray  V2  line 6  logo lasts only 2 frames
    1 fault in 200 frames.

    """

  expect run_tool("check -", input) == CommandResult { exit_code: 1, stdout }
}

test "a buried logo flashes, though overlays of it follow it and lie over it" with scenarios {
  input = """
    timeline rate 24
    source a rate 24 length 1000
    source logo still
    V1 a at 0 for 200 from 0
    V2 logo at 50 for 52
    V2 logo at 102 for 2 overlay
    V3 a at 50 for 50 from 500
    V4 logo at 0 for 200 overlay
    """
  stdout = """
    00:00:04:04  flash  V2  line 5  buried logo shows for 2 frames
    1 fault in 200 frames.

    """

  expect run_tool("check -", input) == CommandResult { exit_code: 1, stdout }
}

test "an inset that's in step isn't reuse after a cutaway within one of its frames" with scenarios {
  input = """
    timeline rate 24
    source a rate 1 length 1000
    source b rate 24 length 1000
    V1 a at 0 for 96 from 0
    V2 a at 0 for 96 from 0 overlay
    V3 b at 30 for 12 from 0
    """

  expect run_tool("check -", input) == CommandResult { stdout: "No faults in 96 frames.\n" }
}
