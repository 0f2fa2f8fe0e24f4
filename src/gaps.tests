import server/scenarios { CommandResult }
import ./main { run_tool }
import ./model
import ./samples

test "the gaps match the model's" {
  (film, timeline) = samples.random_timeline(each(0..1000))
  expect black_gaps(timeline, 4) == model.black_gaps(film, 4)
  expect silent_gaps(timeline, 4) == model.silent_gaps(film, 4)
}

test "a title over a gap is still black, and a wild sound's gap is still silence" with scenarios {
  input = """
    timeline rate 24
    source a rate 24 length 1000
    source b rate 24 length 1000
    source c rate 24 length 1000
    V1 a at 0 for 48 from 0
    V1 b at 50 for 46 from 0
    V1 a at 99 for 45 from 500
    V2 c at 40 for 20 from 0 overlay
    A1 c at 0 for 48 from 0 wild
    A1 b at 50 for 94 from 0
    """
  stdout = """
    00:00:02:00  black        no opaque picture for 2 frames
    00:00:02:00  silence      no sound for 2 frames
    2 faults in 144 frames.

    """

  expect run_tool("check - --brief 2", input) == CommandResult { exit_code: 1, stdout }
}
