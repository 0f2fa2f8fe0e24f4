import server/scenarios { CommandResult }
import ./main { run_tool }
import ./samples

test "each sound is listed with how it lines up, and a frame that nobody recorded is marked" {
  expect listing(samples.with_lines("""
    V1 a at 0 for 20 from 0
    V1 b at 20 for 20 from 0 dissolve 4
    A1 a at 0 for 30 from 0
    A1 b at 30 for 10 from 12
    A2 c at 0 for 40 from 0 wild
    """))
    == """
      PICTURE      FRAMES  TRACK  LINE  SOURCE  FROM
      00:00:00:00      18  V1        5  a       00:00:00:00
      00:00:00:18       4  V1        5  a       00:00:00:18
                           V1        6  b       unrecorded
      00:00:00:22      18  V1        6  b       00:00:00:02

      SOUND        FRAMES  TRACK  LINE  SOURCE  FROM         SYNC
      00:00:00:00      22  A1        7  a       00:00:00:00  exact against line 5
      00:00:00:22       8  A1        7  a       00:00:00:22  off screen
      00:00:01:06      10  A1        8  b       00:00:00:12  2 frames early against line 6
      00:00:00:00      40  A2        9  c       00:00:00:00  wild

      """
}

test "show gives a sound's offsets inside its crossfade" with scenarios {
  input = """
    timeline rate 24
    source a rate 24 length 1000
    source b rate 24 length 1000
    source c rate 24 length 1000
    V1 a at 0 for 48 from 0
    V1 a at 48 for 48 from 240
    A1 a at 0 for 46 from 0
    A1 a at 46 for 50 from 238 dissolve 4 lead 0
    """
  stdout = """
    PICTURE      FRAMES  TRACK  LINE  SOURCE  FROM
    00:00:00:00      48  V1        5  a       00:00:00:00
    00:00:02:00      48  V1        6  a       00:00:10:00

    SOUND        FRAMES  TRACK  LINE  SOURCE  FROM         SYNC
    00:00:00:00      46  A1        7  a       00:00:00:00  exact against line 5
    00:00:01:22       2  A1        8  a       00:00:09:22  192 frames early against line 5
    00:00:02:00      48  A1        8  a       00:00:10:00  exact against line 6

    """

  expect run_tool("show -", input) == CommandResult { stdout }
}
