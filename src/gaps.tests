import ./model
import ./samples

test "the gaps match the model's" {
  (film, timeline) = samples.random_timeline(each(0..1000))
  expect black_gaps(timeline, 4) == model.black_gaps(film, 4)
  expect silent_gaps(timeline, 4) == model.silent_gaps(film, 4)
}
