// These tests run the real main on a simulated machine. They cover the command line, the examples
// and the comparison with the model. A test of one subject is in that subject's file.
import server/scenarios { CommandResult, run_command, start_command }
import ./exporter
import ./printout
import ./samples

// Runs a command on a new machine, which has just these files.
pub fn run_tool(command: Str, input: [u8] = [], files: [(Str, [u8])] = []) -> CommandResult {
  var answer = CommandResult {}
  scenarios.run(main, autostart: false, files: files, () => {
    answer = run_command(command, input)
  })

  answer
}

// Expects that nothing was printed but a mistake at a place, such as "line 3" or "cut.edl:4".
pub fn expect_refusal(answer: CommandResult, at: Str) {
  expect answer.exit_code == 2 and answer.stdout == ""
  expect answer.stderr.starts_with("cutcheck: {at}: ")
}

const reel = """
  timeline rate 24 start 01:00:00:00
  source harbor rate 25 length 500 start 14:00:00:00
  source title rate 24 length 48
  V1 harbor at 01:00:00:00 for 48 from 14:00:01:00
  V2 title at 01:00:01:00 for 26 from 0 overlay
  """

test "show lists each stretch's layers from the top down" with scenarios {
  stdout = """
    PICTURE      FRAMES  TRACK  LINE  SOURCE   FROM
    01:00:00:00      24  V1        4  harbor   14:00:01:00
    01:00:01:00      24  V2        5  title    00:00:00:00
                         V1        4  harbor   14:00:02:00
    01:00:02:00       2  V2        5  title    00:00:01:00
                                      (black)

    """

  expect run_tool("show reel", files: [("reel", reel)]) == CommandResult { stdout }
  expect run_tool("show -", input: reel) == CommandResult { stdout }
}

test "check exits with 1 if it finds a fault, and --brief sets the limit" with scenarios {
  stdout = """
    01:00:02:00  black      no opaque picture for 2 frames
    1 fault in 50 frames.

    """

  files: List<(Str, [u8])> = [("reel", reel)]
  expect run_tool("check reel", files: files) == CommandResult { exit_code: 1, stdout }
  expect run_tool("check reel --brief 2", files: files) == CommandResult { exit_code: 1, stdout }
  expect run_tool("check reel --brief 1", files: files)
    == CommandResult { stdout: "No faults in 50 frames.\n" }
  expect run_tool("check reel --brief -1", files: files).exit_code == 2
}

const readme: Str = embed "../README.md"
const scene: Str = embed "../examples/scene.txt"

// Returns text as README.md sets it off.
fn code_block(text: Str) -> Text { "\n\n{text.lines().map(line => "    {line}\n").join("")}\n" }

test "README.md's first timeline gets the report that it shows" with scenarios {
  answer = run_tool("check scene.txt", files: [("scene.txt", scene)])
  expect answer.exit_code == 1
  expect readme.contains(code_block(scene)) and readme.contains(code_block(answer.stdout))
}

const example: Str = embed "../examples/reel1.txt"

test "the example reel has one fault of each kind but slate" with scenarios {
  stdout = """
    01:00:00:12  overrun   V2  line 18  the clip reaches 2 frames past the end of title
    01:00:04:00  dissolve  V1  line 13  the 24-frame dissolve reaches 10 frames before the start of gulls
    01:00:07:00  black                  no opaque picture for 2 frames
    01:00:07:00  silence                no sound for 2 frames
    01:00:11:22  flash     V1  line 14  buried skipper shows for 2 frames
    01:00:14:00  slip      A1  line 23  boom is 2 frames early against skipper (line 14), for 72 frames
    01:00:17:00  stray     V1  line 15  nets lasts only 3 frames
    01:00:17:03  reuse     V1  line 16  36 frames of harbor from 09:15:05:00, also seen at 01:00:03:00 (line 12)
    8 faults in 480 frames.

    """

  expect run_tool("check -", input: example) == CommandResult { exit_code: 1, stdout }
}

const exported: Str = embed "../examples/reel2.txt"
const exported_list: Str = embed "../examples/reel2.edl"

test "the exported reel has the faults that README.md shows" with scenarios {
  stdout = """
    02:00:04:00  slip      A1  reel2.edl:9  S002 is 2 frames early against A002 (reel2.edl:7), for 72 frames
    02:00:04:00  dissolve  V1  reel2.edl:7  the 24-frame dissolve reaches 10 frames past the end of harbor wide.mov
    2 faults in 192 frames.

    """

  expect run_tool("check r/reel2.txt", files: [
    ("r/reel2.txt", exported),
    ("r/reel2.edl", exported_list),
  ]) == CommandResult { exit_code: 1, stdout }
}

test "check prints just what the model does, with or without --brief" with scenarios {
  seed = each(0..1000)
  (film, input) = samples.random_film(seed, has_stills: each(false, true))
  limit = if seed % 2 == 0 { none } else { some(seed / 2 % 10) }
  (stdout, exit_code) = printout.check(film, limit)
  command = if limit is some(frames) { "check - --brief {frames}" } else { "check -" }
  expect run_tool(command, input) == CommandResult { exit_code, stdout }
}

test "show prints just what the model does" with scenarios {
  (film, input) = samples.random_film(each(0..1000), has_stills: each(false, true))
  stdout = printout.show(film)
  expect run_tool("show -", input) == CommandResult { stdout }
}

test "a film that's exported as EDLs gets just what the model gives it as typed" with scenarios {
  (film, input, lists) = exporter.random_export(each(0..1000), has_stills: each(false, true))
  (stdout, exit_code) = printout.check(film, none)
  files = lists.map(list => (list.0[..], list.1.bytes))
  expect run_tool("check -", input, files) == CommandResult { exit_code, stdout }
  expect run_tool("show -", input, files) == CommandResult { stdout: printout.show(film) }
}

test "input that can't be read or understood exits with 2" with scenarios {
  expect run_tool("show x")
    == CommandResult { exit_code: 2, stderr: "cutcheck: \"x\": no such file or folder\n" }
  expect run_tool("show -", input: "\ntimeline")
    == CommandResult { exit_code: 2, stderr: "cutcheck: line 2: `rate` is missing\n" }
  expect run_tool("show").exit_code == 2
}

test "a name can't send control characters to the terminal" with scenarios {
  declared = "timeline rate 24\nsource a\u{1b}b rate 24 length 9\n"
  expect run_tool("show -", input: declared + "V1 a\u{1b}b at 0 for 9 from 0").stdout
    .contains("a\u{fffd}b")
  expect run_tool("show -", input: declared + "V1 c\u{1b}d").stderr.contains("c\u{fffd}d")
}

test "a reader that goes away ends the tool with 141" with scenarios {
  scenarios.run(main, autostart: false, files: [("reel", reel)], () => {
    process = start_command("show reel")
    process.close_output()
    expect process.wait_for_exit(1m) == 141
  })
}
