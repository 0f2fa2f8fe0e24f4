import ./flatten { flatten }
import ./model
import ./samples

test "the brief shots match the model's" {
  (film, timeline) = samples.random_timeline(each(0..1000))
  found = brief_shots(timeline, appearances(timeline, flatten(timeline)), 4)
  expect found.map(shot => (timeline.clips[shot.clip].line, shot.span, shot.is_buried))
    == model.brief_shots(film, 4)
}
