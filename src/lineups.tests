import ./flatten { flatten }
import ./model
import ./samples

test "every frame of every sound matches the model" {
  (film, timeline) = samples.random_timeline(each(0..1000))
  var found = List<model.Verdict?>()
  for lineup in line_up(timeline, flatten(timeline)) {
    verdict = lineup.pairing.map(pairing => model.Verdict {
      picture_line: timeline.clips[pairing.picture].place.line,
      is_out_of_sync: pairing.is_out_of_sync,
      frames_late: model.lowest_terms(pairing.offset.numerator, pairing.offset.denominator),
    })

    found.grow_by(lineup.span.size(), verdict)
  }

  expect found == model.sync_verdicts(film)
}
