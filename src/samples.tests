// Timelines for the tests.
import random
import ./parser
import ./timeline { Timeline }

// Returns a timeline at 24 frames a second with these lines, the first of which is line 5. The
// sources a, b and c each have 1,000 frames at that rate.
pub fn with_lines(lines: Str) -> Timeline {
  sources = ["a", "b", "c"].map(name => "source {name} rate 24 length 1000\n").join("")
  parser.parse("timeline rate 24\n{sources}{lines}") catch e { panic("{e.line}: {e.message}") }
}

const rates: List<Text> = ["24", "24", "24", "23.976", "25", "29.97", "12", "60", "1"]

fn random_track(edit rng: random.Rng, track: Str, start: Int) -> List<Text> {
  var lines = List<Text>(), at = start
  for _ in 0..rng.below(6) {
    has_gap = rng.chance(0.4)
    if has_gap { at += rng.between(1, 9) }
    length = rng.between(1, 12)

    // Half of the clips keep step with the timeline, so that many continue or match one another.
    from = if rng.chance(0.5) { at } else { rng.below(60) }
    var line = "{track} s{rng.below(3)} at {at} for {length} from {from}"
    if track.starts_with("V") and rng.chance(0.25) { line += " overlay" }
    if track.starts_with("A") and rng.chance(0.1) { line += " wild" }
    if not has_gap and not lines.is_empty() and rng.chance(0.5) {
      dissolve = rng.between(1, 8)
      line += " dissolve {dissolve} lead {rng.between(0, dissolve)}"
    }

    lines.push(line)
    at += length
  }

  lines
}

// Returns a short, crowded timeline with few sources, so that its clips often meet.
pub fn random_timeline(seed: Int) -> Timeline {
  var rng = random.new(seed)
  start = rng.below(4)
  var lines: List<Text> = ["timeline rate {rates[rng.below(rates.size)]} start {start}"]
  for number in 0..3 {
    rate = rates[rng.below(rates.size)]
    slate = if rng.chance(0.6) { " slate {rng.below(2)} clap {rng.below(4)}" } else { "" }
    lines.push(
      "source s{number} rate {rate} start {rng.below(4)} length {rng.between(20, 80)}{slate}"
    )
  }

  var clips = List<Text>()
  for track in ["V1", "V2", "V3", "V10", "A1", "A2"] {
    clips.append(random_track(edit rng, track, start))
  }

  rng.shuffle(edit clips)
  parser.parse((lines + clips).join("\n")) catch e { panic("{e.line}: {e.message}") }
}
