// The whole command, on timelines that name EDLs.
import server/scenarios { CommandResult }
import ./main { expect_refusal, run_tool }

test "lists are found from the timeline's folder, and join its typed clips" with scenarios {
  timeline = """
    timeline rate 25 start 10:00:00:00
    source A001 rate 25 length 1000
    source B001 rate 25 length 1000
    source TITLE rate 25 length 250
    edl lists/v1.edl wild
    edl lists/v2.edl V2
    edl lists/titles.edl overlay V3
    V4 A001 at 10:00:07:00 for 25 from 100
    """
  v1 = """
    001  A001  V  C  00:00:04:00 00:00:12:00 10:00:00:00 10:00:08:00
    002  A001  A  C  00:00:30:00 00:00:38:00 10:00:00:00 10:00:08:00
    """
  v2 = """
    001  B001  V  C  00:00:01:00 00:00:03:00 10:00:01:00 10:00:03:00
    002  BL    V  C  00:00:00:00 00:00:00:02 10:00:03:00 10:00:03:02
    003  B001  V  C  00:00:10:00 00:00:12:00 10:00:03:02 10:00:05:02
    """
  titles = """
    001  TITLE  V  C  00:00:00:00 00:00:04:00 10:00:02:00 10:00:06:00
    """
  stdout = """
    10:00:03:00  flash  V1  lists/v1.edl:1  buried A001 shows for 2 frames
    10:00:07:00  reuse  V4  line 8          25 frames of A001 from 00:00:04:00, also seen at 10:00:00:00 (lists/v1.edl:1)
    2 faults in 200 frames.

    """

  expect run_tool("check r1/reel.txt", files: [
    ("r1/reel.txt", timeline),
    ("r1/lists/v1.edl", v1),
    ("r1/lists/v2.edl", v2),
    ("r1/lists/titles.edl", titles),
  ]) == CommandResult { exit_code: 1, stdout }
}

test "a list's timecodes count as their timeline or source was declared" with scenarios {
  timeline = """
    timeline rate 29.97 drop start 01:00:59;00
    source A001 rate 29.97 drop start 23:59:50;00 length 1800
    source B001 rate 29.97 start 02:00:00:00 length 9000
    edl cut.edl
    """
  list = """
    TITLE: Promo
    FCM: DROP FRAME
    001  A001  V  C  00:00:05:00 00:00:07:00 01:00:59:00 01:01:01:02
    FCM: NON-DROP FRAME
    002  B001  V  C  02:01:00:00 02:01:01:00 01:01:01;02 01:01:02;02
    """
  stdout = """
    PICTURE      FRAMES  TRACK       LINE  SOURCE  FROM
    01:00:59;00      60  V1     cut.edl:3  A001    24:00:05;00
    01:01:01;02      30  V1     cut.edl:5  B001    02:01:00:00

    """

  expect run_tool("show reel.txt", files: [("reel.txt", timeline), ("cut.edl", list)])
    == CommandResult { stdout }
}

test "a speed change is refused at its line" with scenarios {
  timeline = """
    timeline rate 24 start 01:00:00:00
    source A001 rate 24 start 09:15:00:00 length 720
    source A002 rate 24 start 14:02:00:00 length 1440
    edl cut.edl
    """
  list = """
    TITLE: Reel 1
    001  A001  V  C  09:15:02:00 09:15:06:00 01:00:00:00 01:00:04:00
    002  A002  V  C  14:02:05:00 14:02:07:00 01:00:04:00 01:00:06:00
    M2   A002     048.0    14:02:05:00
    """

  expect_refusal(
    run_tool("check reel.txt", files: [("reel.txt", timeline), ("cut.edl", list)]),
    at: "cut.edl:4",
  )
}

test "show calls a list's clips by their lines, and their sources by their names" with scenarios {
  timeline = """
    timeline rate 24 start 01:00:00:00
    source "harbor wide.mov" rate 24 start 09:15:00:00 length 720
    source skipper.mov rate 24 start 14:02:00:00 length 1440
    source A003 rate 24 start 16:00:00:00 length 480
    edl cut.edl
    """
  list = """
    TITLE: Reel 1
    FCM: NON-DROP FRAME

    001  AX       B     C        09:15:02:00 09:15:06:00 01:00:00:00 01:00:04:00
    * FROM CLIP NAME: harbor wide.mov

    002  AX       V     C        09:15:06:00 09:15:06:00 01:00:04:00 01:00:04:00
    002  AX       V     D    024 14:02:05:00 14:02:08:00 01:00:04:00 01:00:07:00
    EFFECTS NAME IS CROSS DISSOLVE
    * FROM CLIP NAME: harbor wide.mov
    *TO CLIP NAME:  skipper.mov

    003  A003     A2/V  C        16:00:01:00 16:00:03:00 01:00:07:00 01:00:09:00
    * FROM CLIP NAME: nets, take 2
    """
  stdout = """
    PICTURE      FRAMES  TRACK        LINE  SOURCE           FROM
    01:00:00:00      96  V1      cut.edl:4  harbor wide.mov  09:15:02:00
    01:00:04:00      24  V1      cut.edl:4  harbor wide.mov  09:15:06:00
                         V1      cut.edl:8  skipper.mov      14:02:05:00
    01:00:05:00      48  V1      cut.edl:8  skipper.mov      14:02:06:00
    01:00:07:00      48  V1     cut.edl:13  A003             16:00:01:00

    SOUND        FRAMES  TRACK        LINE  SOURCE           FROM         SYNC
    01:00:00:00      96  A1      cut.edl:4  harbor wide.mov  09:15:02:00  exact against cut.edl:4
    01:00:07:00      48  A2     cut.edl:13  A003             16:00:01:00  exact against cut.edl:13

    """

  expect run_tool("show reel.txt", files: [
    ("reel.txt", timeline),
    ("cut.edl", list.replace("\n", "\r\n")),
  ]) == CommandResult { stdout }
}

test "a clip name that's declared below its list is refused at its event" with scenarios {
  input = """
    timeline rate 24
    source a rate 24 length 1000
    edl cut.edl
    source wide.mov rate 24 length 10
    """
  list = """
    TITLE: Reel 1
    001 a V C 00:00:00:00 00:00:02:00 00:00:00:00 00:00:02:00
    * FROM CLIP NAME: wide.mov
    """

  expect_refusal(run_tool("check -", input, files: [("cut.edl", list)]), at: "cut.edl:2")
}

test "check reads a list from the current folder for standard input" with scenarios {
  list = """
    TITLE: Reel 1
    001  A001  V   C        09:15:02:00 09:15:06:00 01:00:00:00 01:00:04:00
    002  A001  V   C        09:15:06:00 09:15:06:00 01:00:04:00 01:00:04:00
    002  A002  V   W001 024 14:02:05:00 14:02:08:00 01:00:04:00 01:00:07:00
    003  S002  AA  C        14:02:05:02 14:02:08:02 01:00:04:00 01:00:07:00
    004  BL    V   C        00:00:00:00 00:00:00:02 01:00:07:00 01:00:07:02
    005  A001  V   C        09:15:01:00 09:15:03:00 01:00:07:02 01:00:09:02
    """
  input = """
    timeline rate 24 start 01:00:00:00
    source A001 rate 24 start 09:15:00:00 length 00:00:06:14
    source A002 rate 24 start 14:02:00:00 length 1440 slate 4A clap 14:02:01:00
    source S002 rate 24 start 14:01:50:00 length 2000 slate 4A clap 14:02:01:00
    edl cut.edl A5
    """
  stdout = """
    01:00:04:00  slip      A5  cut.edl:5  S002 is 2 frames early against A002 (cut.edl:4), for 72 frames
    01:00:04:00  slip      A6  cut.edl:5  S002 is 2 frames early against A002 (cut.edl:4), for 72 frames
    01:00:04:00  dissolve  V1  cut.edl:4  the 24-frame dissolve reaches 10 frames past the end of A001
    01:00:07:00  black                    no opaque picture for 2 frames
    01:00:08:02  reuse     V1  cut.edl:7  24 frames of A001 from 09:15:02:00, also seen at 01:00:00:00 (cut.edl:2)
    5 faults in 218 frames.

    """

  expect run_tool("check -", input, files: [("cut.edl", list)])
    == CommandResult { exit_code: 1, stdout }
}

test "a fade to black needs its footage, and isn't black" with scenarios {
  timeline = """
    timeline rate 24 start 01:00:00:00
    source A001 rate 24 start 09:15:00:00 length 00:00:06:01
    edl cut.edl
    """
  list = """
    001  BL    V  C      00:00:00:00 00:00:00:00 01:00:00:00 01:00:00:00
    001  A001  V  D  004 09:15:02:00 09:15:06:00 01:00:00:00 01:00:04:00
    002  A001  V  C      09:15:06:00 09:15:06:00 01:00:04:00 01:00:04:00
    002  BL    V  D  004 00:00:00:00 00:00:00:04 01:00:04:00 01:00:04:04
    """
  stdout = """
    01:00:00:00  overrun  V1  cut.edl:2  the clip reaches 3 frames past the end of A001
    1 fault in 100 frames.

    """

  expect run_tool("check reel.txt", files: [("reel.txt", timeline), ("cut.edl", list)])
    == CommandResult { exit_code: 1, stdout }
}

test "a fade to black past midnight needs its footage" with scenarios {
  input = """
    timeline rate 24
    source a rate 24 start 23:59:59:00 length 40
    edl cut.edl
    """
  list = """
    001 a  V C     23:59:59:00 00:00:01:00 00:00:00:00 00:00:02:00
    002 a  V C     00:00:01:00 00:00:01:00 00:00:02:00 00:00:02:00
    002 BL V D 004 00:00:00:00 00:00:00:04 00:00:02:00 00:00:02:04
    """
  stdout = """
    00:00:00:00  overrun  V1  cut.edl:1  the clip reaches 12 frames past the end of a
    1 fault in 52 frames.

    """

  expect run_tool("check -", input, files: [("cut.edl", list)])
    == CommandResult { exit_code: 1, stdout }
}

test "a transition that doesn't carry on with its clip is refused" with scenarios {
  timeline = """
    timeline rate 24 start 01:00:00:00
    source A001 rate 24 start 09:15:00:00 length 720
    source A002 rate 24 start 14:02:00:00 length 1440
    edl cut.edl
    """
  list = """
    TITLE: Reel 1
    001  A001  V  C      09:15:02:00 09:15:06:00 01:00:00:00 01:00:04:00
    002  A001  V  C      09:15:29:12 09:15:29:12 01:00:04:00 01:00:04:00
    002  A002  V  D  024 14:02:05:00 14:02:08:00 01:00:04:00 01:00:07:00
    """

  expect_refusal(
    run_tool("check reel.txt", files: [("reel.txt", timeline), ("cut.edl", list)]),
    at: "cut.edl:3",
  )
}
