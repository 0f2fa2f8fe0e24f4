import ./model
import ./samples

test "the clips that overrun match the model's" {
  (film, timeline) = samples.random_timeline(each(0..1000))
  expect clip_overruns(timeline).map(found => found.clip.place.line)
    == film.clips
      .filter(clip => not model.has_footage(film, clip, clip.span))
      .map(clip => clip.line)
}

test "the overlong dissolves match the model's" {
  (film, timeline) = samples.random_timeline(each(0..1000))
  expect overlong_dissolves(timeline)
      .map(found => timeline.clips[found.dissolve.incoming].place.line)
    == film.clips.filter(clip => model.has_overlong_dissolve(film, clip)).map(clip => clip.line)
}

// Returns the source frames that are needed for each frame that each clip plays.
fn all_needed(timeline: Timeline) -> List<Span> {
  rate = timeline.timebase.rate
  var found = List<Span>()
  for clip in timeline.clips {
    for start in clip.played.start..clip.played.end {
      found.push(needed(clip, Span { start, end: start + 1 }, rate))
    }
  }

  found
}

test "razor cuts don't change which source frames are played" {
  (whole, cut) = samples.whole_and_cut(each(0..1000), chance: each(0.3, 1.0))
  expect all_needed(cut) == all_needed(whole)
}
