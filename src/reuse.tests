import ./flatten { flatten }
import ./model
import ./samples
import ./shots

test "the reused footage matches the model's" {
  (film, timeline) = samples.random_timeline(each(0..1000))
  found = reused_footage(timeline, shots.appearances(timeline, flatten(timeline)))
  expect found.map(reuse => model.Repeat {
    footage: reuse.footage,
    again: (timeline.clips[reuse.again.clip].line, reuse.again.frame),
    before: (timeline.clips[reuse.before.clip].line, reuse.before.frame),
  }) == model.repeats(film)
}
