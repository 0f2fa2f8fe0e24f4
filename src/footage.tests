import ./model
import ./samples

test "the clips that overrun match the model's" {
  (film, timeline) = samples.random_timeline(each(0..1000))
  expect clip_overruns(timeline).map(found => found.clip.line)
    == film.clips
      .filter(clip => not model.has_footage(film, clip, clip.span))
      .map(clip => clip.line)
}

test "the overlong dissolves match the model's" {
  (film, timeline) = samples.random_timeline(each(0..1000))
  expect overlong_dissolves(timeline).map(found => timeline.clips[found.dissolve.incoming].line)
    == film.clips.filter(clip => model.has_overlong_dissolve(film, clip)).map(clip => clip.line)
}
