import server/scenarios { CommandResult }
import ./main { run_tool }
import ./report { Kind, faults_of }

test "sound is checked against a picture whose slate differs only in case" with scenarios {
  input = """
    timeline rate 24
    source cam rate 24 length 1000 slate 4A clap 24
    source boom rate 24 length 1000 slate 4a clap 24
    V1 cam at 0 for 96 from 100
    A1 boom at 0 for 96 from 103
    """
  stdout = """
    00:00:00:00  slip  A1  line 5  boom is 3 frames early against cam (line 4), for 96 frames
    1 fault in 96 frames.

    """

  expect run_tool("check -", input) == CommandResult { exit_code: 1, stdout }
}

test "a sound whose slate no other source has is listed" with scenarios {
  input = """
    timeline rate 24
    source cam rate 24 length 1000 slate 4A clap 24
    source boom rate 24 length 1000 slate 4-a clap 24
    source cam5 rate 24 length 1000 slate 5 clap 0
    source boom5 rate 24 length 1000 slate 5 clap 0
    V1 cam at 0 for 96 from 100
    A1 boom at 24 for 48 from 127
    A1 boom at 72 for 24 from 500 wild
    A2 cam at 0 for 96 from 100
    A3 boom5 at 0 for 96 from 0
    """
  stdout = """
    00:00:01:00  slate  A1  line 7  no other source has slate 4-a, so boom can't be checked
    1 fault in 96 frames.

    """

  expect run_tool("check -", input) == CommandResult { exit_code: 1, stdout }
  expect run_tool("show -", input).stdout
    .contains("00:00:01:00      48  A1        7  boom    00:00:05:07  off screen")
}

// Each take is a slate, however its letters A to Z are written.
const takes: List<List<Text>> = [
  ["4A", "4a"],
  ["4-a", "4-A"],
  ["4 A"],
  ["04A"],
  ["Pickup z", "pICKUP Z"],
  ["4É"],
  ["4é"],
  ["4["],
  ["4\{"],
  [""],
]

test "sound that's out is never passed, however the two slates are spelled" {
  (camera_take, boom_take) = (each(takes), each(takes))
  (camera_slate, boom_slate) = (each(camera_take), each(boom_take))
  faults = faults_of(Kind.all, """
    source camera rate 24 length 999 slate '{camera_slate}' clap 24
    source boom rate 24 length 999 slate '{boom_slate}' clap 24
    V1 camera at 0 for 48 from 100
    A1 boom at 0 for 48 from 103
    """)

  expected = if camera_take == boom_take {
    "0 slip: boom is 3 frames early against camera (line 7), for 48 frames"
  } else {
    "0 slate: no other source has slate {boom_slate}, so boom can't be checked"
  }

  expect faults == [expected]
}

test "a slate is matched by any source that's declared, and a buried picture clip counts" {
  boom = "source boom rate 24 length 99 slate 4a clap 0\nA1 boom at 0 for 9 from 0\n"
  expect faults_of([:slate], boom).size == 1
  expect faults_of([:slate], boom + "source unused rate 24 length 9 slate 4A clap 0").is_empty()
  expect faults_of([:slate], boom + "V1 boom at 0 for 9 from 0\nV2 a at 0 for 9 from 0").is_empty()
}
