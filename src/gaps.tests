import server/scenarios { CommandResult }
import ./listing { listing }
import ./main { run_tool }
import ./model
import ./report { faults_of }
import ./samples

test "a gap is a fault up to the limit, at the head and the tail too" {
  expect faults_of([:black], """
    V1 a at 1 for 9 from 0
    V1 b at 16 for 14 from 0
    V1 c at 37 for 13 from 0
    A1 a at 0 for 52 from 0
    """)
    == [
      "0 black: no opaque picture for 1 frame",
      "10 black: no opaque picture for 6 frames",
      "50 black: no opaque picture for 2 frames",
    ]
}

test "an opaque clip above or below covers a gap, and a title or a sound doesn't" {
  gap = "V2 a at 0 for 10 from 0\nV2 b at 13 for 10 from 0\n"
  expect faults_of([:black], gap + "{each("V1", "V3")} c at 10 for 3 from 0").is_empty()
  expect faults_of([:black], gap + "V3 c at 0 for 12 from 0")
    == ["12 black: no opaque picture for 1 frame"]
  expect faults_of([:black], gap + "V3 c at 0 for 23 from 0 overlay\nA1 c at 0 for 23 from 0")
    == ["10 black: no opaque picture for 3 frames"]
}

test "a fade isn't black, unless its clip is an overlay" {
  fades = "V1 a at 0 for 6 from 0 fadein 3 fadeout 3"
  expect faults_of([:black], fades).is_empty()
  expect not listing(samples.with_lines(fades)).contains("(black)")
  expect faults_of([:black], fades + " overlay") == ["0 black: no opaque picture for 6 frames"]
}

test "silence is a fault only between sounds, and if no track fills it" {
  expect faults_of([:silence], """
    V1 a at 0 for 42 from 0
    A1 a at 2 for 8 from 0
    A1 a at 12 for 8 from 0
    A1 a at 22 for 18 from 0
    A2 b at 19 for 5 from 0
    """)
    == ["10 silence: no sound for 2 frames"]
}

test "a title over a gap is still black, and a wild sound's gap is still silence" with scenarios {
  input = """
    timeline rate 24
    source a rate 24 length 1000
    source b rate 24 length 1000
    source c rate 24 length 1000
    V1 a at 0 for 48 from 0
    V1 b at 50 for 46 from 0
    V1 a at 99 for 45 from 500
    V2 c at 40 for 20 from 0 overlay
    A1 c at 0 for 48 from 0 wild
    A1 b at 50 for 94 from 0
    """
  stdout = """
    00:00:02:00  black        no opaque picture for 2 frames
    00:00:02:00  silence      no sound for 2 frames
    2 faults in 144 frames.

    """

  expect run_tool("check - --brief 2", input) == CommandResult { exit_code: 1, stdout }
}

test "the gaps match the model's" {
  (film, timeline) = samples.random_timeline(each(0..1000))
  expect black_gaps(timeline, 4) == model.black_gaps(film, 4)
  expect silent_gaps(timeline, 4) == model.silent_gaps(film, 4)
}
