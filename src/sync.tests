import ./flatten { flatten }
import ./model
import ./samples

test "an offset is written as an exact fraction" {
  expect Offset { numerator: 0, denominator: 8 }.describe() == "exact"
  expect Offset { numerator: 8, denominator: 8 }.describe() == "1 frame late"
  expect Offset { numerator: -6, denominator: 8 }.describe() == "3/4 frame early"
  expect Offset { numerator: 18, denominator: 8 }.describe() == "2 1/4 frames late"
}

test "every frame of every sound matches the model" {
  (film, timeline) = samples.random_timeline(each(0..1000))
  var found = List<model.Verdict?>()
  for lineup in line_up(timeline, flatten(timeline)) {
    verdict = lineup.pairing.map(pairing => model.Verdict {
      picture_line: timeline.clips[pairing.picture].place.line,
      is_slip: pairing.offset.is_slip(),
      frames_late: model.lowest_terms(pairing.offset.numerator, pairing.offset.denominator),
    })

    found.grow_by(lineup.span.size(), verdict)
  }

  expect found == model.sync_verdicts(film)
}

// Returns how far out each frame of each sound is, if it's judged.
fn offsets(timeline: Timeline) -> List<Offset?> {
  line_up(timeline, flatten(timeline))
    .flat_map(lineup => List.filled(lineup.span.size(), lineup.pairing?.offset))
}

test "razor cuts make no slip, hide none, and change no offset" {
  (whole, cut) = samples.whole_and_cut(each(0..1000), chance: each(0.3, 1.0))
  expect offsets(cut) == offsets(whole)
}
