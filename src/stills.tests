// Stills, from their lines in a timeline or an EDL to their faults.
import server/scenarios { CommandResult }
import ./main { expect_refusal, run_tool }
import ./report { Kind, faults_of }

test "a still with a rate is refused at its line" with scenarios {
  timeline = """
    timeline rate 24 start 01:00:00:00
    source harbor rate 24 length 500
    source logo still rate 24 length 100
    V1 harbor at 01:00:00:00 for 48 from 0
    """

  expect_refusal(run_tool("check film.txt", files: [("film.txt", timeline)]), at: "line 3")
}

test "only a still's clip may leave out `from`" with scenarios {
  timeline = """
    timeline rate 24 start 01:00:00:00
    source logo still
    source harbor rate 24 length 500
    V1 logo at 01:00:00:00 for 48
    V1 harbor at 01:00:02:00 for 48
    """

  expect_refusal(run_tool("show film.txt", files: [("film.txt", timeline)]), at: "line 5")
}

test "a still never overruns and is never reused" {
  expect faults_of(Kind.all, """
    source logo still
    V1 logo at 0 for 1000000000000 from 5000
    V2 a at 10 for 10 from 0
    V3 logo at 15 for 10 from 5000 overlay
    """)
    .is_empty()
}

test "logos and a corner graphic don't bury the real faults" with scenarios {
  timeline = """
    timeline rate 24 start 01:00:00:00
    source logo still
    source bug still
    source harbor rate 24 length 100
    V1 logo at 01:00:00:00 for 120 fadein 12
    V1 harbor at 01:00:05:00 for 96 from 0
    V1 harbor at 01:00:09:00 for 24 from 80
    V1 logo at 01:00:10:00 for 2400 from 5000 fadeout 24
    V2 bug at 01:00:05:00 for 36 overlay
    V2 bug at 01:00:08:00 for 36 overlay
    """
  stdout = """
    01:00:09:00  reuse    V1  line 7  16 frames of harbor from 00:00:03:08, also seen at 01:00:08:08 (line 6)
    01:00:09:00  overrun  V1  line 7  the clip reaches 4 frames past the end of harbor
    2 faults in 2,640 frames.

    """

  expect run_tool("check film.txt", files: [("film.txt", timeline)])
    == CommandResult { exit_code: 1, stdout }
}

test "show lists a still as one, and it hides and fades as any picture does" with scenarios {
  timeline = """
    timeline rate 24 start 01:00:00:00
    source "title card" still
    source bug still
    source harbor rate 24 length 500
    V1 harbor at 01:00:00:00 for 96 from 24
    V2 "title card" at 01:00:00:00 for 48 from 10:00:00:00 fadeout 12
    V3 bug at 01:00:03:00 for 48 overlay
    """
  stdout = """
    PICTURE      FRAMES  TRACK  LINE  SOURCE      FROM
    01:00:00:00      36  V2        6  title card  still
    01:00:01:12      12  V2        6  title card  still
                         V1        5  harbor      00:00:02:12
    01:00:02:00      24  V1        5  harbor      00:00:03:00
    01:00:03:00      24  V3        7  bug         still
                         V1        5  harbor      00:00:04:00
    01:00:04:00      24  V3        7  bug         still
                                      (black)

    """

  expect run_tool("show film.txt", files: [("film.txt", timeline)]) == CommandResult { stdout }
}

test "a dissolve needs no spare frames of a still, but does need room" with scenarios {
  timeline = """
    timeline rate 24 start 01:00:00:00
    source logo still
    source photo still
    source harbor rate 24 length 500
    V1 logo at 01:00:00:00 for 48
    V1 photo at 01:00:02:00 for 48 from 0 dissolve 24
    V1 harbor at 01:00:04:00 for 48 from 100 dissolve 24
    V1 logo at 01:00:06:00 for 48 dissolve 24
    V1 photo at 01:00:08:00 for 10 dissolve 24
    """
  stdout = """
    01:00:08:00  dissolve  V1  line 9  the 24-frame dissolve is longer than its clips have room for
    1 fault in 202 frames.

    """

  expect run_tool("check film.txt", files: [("film.txt", timeline)])
    == CommandResult { exit_code: 1, stdout }
}

test "a dissolve from a still is listed if the recording lacks frames" with scenarios {
  input = """
    timeline rate 24
    source logo still
    source a rate 24 length 48
    V1 logo at 0 for 48
    V1 a at 48 for 48 from 0 dissolve 12
    """
  stdout = """
    00:00:02:00  dissolve  V1  line 5  the 12-frame dissolve reaches 6 frames before the start of a
    1 fault in 96 frames.

    """

  expect run_tool("check -", input) == CommandResult { exit_code: 1, stdout }
}

test "a dissolve between a still and a recording needs the recording's frames" {
  expect faults_of([:dissolve], """
    source logo still
    V1 logo at 0 for 20
    V1 a at 20 for 1000 from 0 dissolve 8
    V1 logo at 1020 for 20 dissolve 6
    """)
    == [
      "20 dissolve: the 8-frame dissolve reaches 4 frames before the start of a",
      "1020 dissolve: the 6-frame dissolve reaches 3 frames past the end of a",
    ]
}

test "two brief clips of a still are one shot, across a cut, a dissolve or a change of track" {
  second = each(
    "V1 logo at 4 for 4",
    "V1 logo at 4 for 4 dissolve 4",
    "V2 logo at 4 for 4",
    "V2 logo at 2 for 6 fadein 2",
  )
  lines = "source logo still\nV1 logo at 0 for 4 from 900\n{second}"
  expect faults_of([:flash, :stray], lines).is_empty()
}

test "an inset of a still doesn't hide a flash of it" {
  expect faults_of([:flash, :stray], """
    source logo still
    V1 logo at 0 for 40
    V2 a at 0 for 20 from 0
    V2 b at 22 for 18 from 0
    V3 logo at 0 for 40 overlay
    """)
    == ["20 flash: buried logo shows for 2 frames"]
}

test "clips of one still are one shot, and a still can be a stray or a flash" with scenarios {
  timeline = """
    timeline rate 24 start 01:00:00:00
    source card still
    source photo still
    source harbor rate 24 length 500
    source gulls rate 24 length 500
    V1 card at 01:00:00:00 for 4 from 0
    V1 card at 01:00:00:04 for 4 from 900
    V1 photo at 01:00:00:08 for 3
    V1 card at 01:00:00:11 for 109
    V2 harbor at 01:00:01:00 for 46 from 0
    V2 gulls at 01:00:03:00 for 48 from 0
    """
  stdout = """
    01:00:00:08  stray  V1  line 8  photo lasts only 3 frames
    01:00:02:22  flash  V1  line 9  buried card shows for 2 frames
    2 faults in 120 frames.

    """

  expect run_tool("check film.txt", files: [("film.txt", timeline)])
    == CommandResult { exit_code: 1, stdout }
}

test "a list's stills go out from any source in" with scenarios {
  timeline = """
    timeline rate 24 start 01:00:00:00
    source logo.png still
    source A001 rate 24 start 09:15:00:00 length 1440
    edl cut.edl
    """
  list = """
    TITLE: Stills
    FCM: NON-DROP FRAME
    001  AX    V  C      00:59:58:29 01:00:02:29 01:00:00:00 01:00:04:00
    * FROM CLIP NAME: logo.png
    002  AX    V  C      00:00:00:00 00:00:00:00 01:00:04:00 01:00:04:00
    002  A001  V  D  024 09:15:10:00 09:15:14:00 01:00:04:00 01:00:08:00
    * FROM CLIP NAME: logo.png
    003  AX    V  C      00:59:58:29 01:00:00:29 01:00:08:02 01:00:10:02
    * FROM CLIP NAME: logo.png
    004  AX    V  C      12:00:00:00 12:00:00:00 01:00:10:02 01:00:10:02
    004  BL    V  D  024 00:00:00:00 00:00:01:00 01:00:10:02 01:00:11:02
    * FROM CLIP NAME: logo.png
    """
  stdout = """
    01:00:08:00  black      no opaque picture for 2 frames
    1 fault in 266 frames.

    """

  expect run_tool("check film.txt", files: [("film.txt", timeline), ("cut.edl", list)])
    == CommandResult { exit_code: 1, stdout }
}

test "a list's sound clip of a still is refused at its line" with scenarios {
  timeline = """
    timeline rate 24 start 01:00:00:00
    source LOGO still
    edl cut.edl
    """
  list = """
    TITLE: Stills
    001  LOGO  V  C      00:00:00:00 00:00:02:00 01:00:00:00 01:00:02:00
    002  LOGO  B  C      00:00:00:00 00:00:02:00 01:00:02:00 01:00:04:00
    """

  expect_refusal(
    run_tool("check film.txt", files: [("film.txt", timeline), ("cut.edl", list)]),
    at: "cut.edl:3",
  )
}
