import ./listing { listing }
import ./samples

// Returns the faults of the given kinds, as in "10 black: no opaque picture for 2 frames".
pub fn faults_of(kinds: [Kind], lines: Str) -> List<Text> {
  find_faults(samples.with_lines(lines), brief: 6)
    .filter(fault => kinds.has(fault.kind))
    .map(fault => "{fault.frame} {fault.kind.name}: {fault.detail}")
}

test "brief is a quarter of a second" {
  expect default_brief(samples.with_lines("V1 a at 0 for 1 from 0")) == 6
}

// Otherwise the comparisons with the model could pass by finding nothing.
test "the random timelines often have each kind of fault" {
  kind = each(Kind.all)
  with_kind = List
    .filled_by(200, seed => samples.random_timeline(seed).1)
    .count(timeline => find_faults(timeline, brief: 4).any(fault => fault.kind == kind))
  expect with_kind >= 20
}

// Otherwise the comparisons could pass without meeting the cases that are easiest to get wrong.
test "the random timelines often have drop-frame, a sample rate and each wording" {
  words = each(
    ";02 ",
    "boom is ",
    "1/2 frame",
    " frames late",
    " frames early",
    "before the start",
    "past the end",
    "longer than its clips",
    ", and reaches",
  )
  with_words = List
    .filled_by(500, seed => samples.random_timeline(seed).1)
    .count(
      timeline => (report(timeline, find_faults(timeline, brief: 4)) + listing(timeline)).contains(
        words
      )
    )
  expect with_words >= 5
}

test "the random timelines with stills often have each fault that a still can" {
  kind = each(Kind.flash, Kind.stray, Kind.dissolve)
  with_kind = List
    .filled_by(200, seed => samples.random_timeline(seed, has_stills: true).1)
    .count(timeline => find_faults(timeline, brief: 4).any(fault => {
      fault.kind == kind and fault.clip is some(clip) and clip.source.is_still()
    }))

  expect with_kind >= 20
}
