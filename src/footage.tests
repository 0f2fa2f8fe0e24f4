import ./model
import ./samples

test "the clips that overrun match the model's" {
  timeline = samples.random_timeline(each(0..1000))
  expect clip_overruns(timeline).map(found => found.clip.line)
    == timeline.clips
      .filter(clip => not model.has_footage(timeline, clip, clip.span))
      .map(clip => clip.line)
}

test "the overlong dissolves match the model's" {
  timeline = samples.random_timeline(each(0..1000))
  expect overlong_dissolves(timeline).map(found => timeline.clips[found.dissolve.incoming].line)
    == timeline.clips
      .filter(clip => model.has_overlong_dissolve(timeline, clip))
      .map(clip => clip.line)
}
