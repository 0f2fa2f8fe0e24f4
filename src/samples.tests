// Timelines for the tests.
import random
import ./model { Clip, Dissolve, Film, Rate, Source }
import ./parser
import ./span { Span }
import ./timeline { Timeline }

// Returns a timeline at 24 frames a second with these lines, the first of which is line 5. The
// sources a, b and c each have 1,000 frames at that rate.
pub fn with_lines(lines: Str) -> Timeline {
  sources = ["a", "b", "c"].map(name => "source {name} rate 24 length 1000\n").join("")
  parser.parse("timeline rate 24\n{sources}{lines}") catch e { panic("{e.line}: {e.message}") }
}

// Each rate as it's written, and what that stands for.
const rates: List<(Text, Rate)> = [
  ("24", Rate { frames: 24, seconds: 1 }),
  ("24", Rate { frames: 24, seconds: 1 }),
  ("24", Rate { frames: 24, seconds: 1 }),
  ("23.976", Rate { frames: 24_000, seconds: 1001 }),
  ("25", Rate { frames: 25, seconds: 1 }),
  ("29.97", Rate { frames: 30_000, seconds: 1001 }),
  ("12", Rate { frames: 12, seconds: 1 }),
  ("60", Rate { frames: 60, seconds: 1 }),
  ("1", Rate { frames: 1, seconds: 1 }),
]

// Returns a source, and the line that declares it.
fn random_source(edit rng: random.Rng, name: Str) -> (Source, Text) {
  (rate_text, rate) = rates[rng.below(rates.size)]
  (start, length) = (rng.below(4), rng.between(20, 80))
  var source = Source {
    name,
    rate,
    recorded: Span { start, end: start + length },
    slate: none,
    clap: 0,
  }

  var line = "source {name} rate {rate_text} start {start} length {length}"
  if rng.chance(0.6) {
    slate = "{rng.below(2)}"
    source.slate = slate
    source.clap = rng.below(4)
    line += " slate {slate} clap {source.clap}"
  }

  (source, line)
}

// The clips aren't on any line yet.
fn random_track(edit rng: random.Rng, track: Str, start: Int, sources: [Source]) -> List<Clip> {
  var clips = List<Clip>(), at = start
  for _ in 0..rng.below(6) {
    has_gap = rng.chance(0.4)
    if has_gap { at += rng.between(1, 9) }
    length = rng.between(1, 12)

    var dissolve: Dissolve? = none
    if not has_gap and not clips.is_empty() and rng.chance(0.5) {
      frames = rng.between(1, 8)
      dissolve = Dissolve { length: frames, lead: rng.between(0, frames) }
    }

    // Half of the clips keep step with the timeline, so that many continue or match one another.
    from = if rng.chance(0.5) { at } else { rng.below(60) }
    clips.push(Clip {
      line: 0,
      track,
      source: sources[rng.below(sources.size)],
      span: Span { start: at, end: at + length },
      from,
      is_overlay: track.starts_with("V") and rng.chance(0.25),
      is_wild: track.starts_with("A") and rng.chance(0.1),
      dissolve,
    })

    at += length
  }

  clips
}

fn clip_line(clip: Clip) -> Text {
  var line = "{clip.track} {clip.source.name} at {clip.span.start} "
    + "for {clip.span.end - clip.span.start} from {clip.from}"
  if clip.is_overlay { line += " overlay" }
  if clip.is_wild { line += " wild" }
  if clip.dissolve is some(dissolve) {
    line += " dissolve {dissolve.length}"
    if dissolve.lead is some(lead) { line += " lead {lead}" }
  }

  line
}

// Returns a short, crowded film with few sources, so that its clips often meet, and its text.
pub fn random_film(seed: Int) -> (Film, Text) {
  var rng = random.new(seed)
  (rate_text, rate) = rates[rng.below(rates.size)]
  var film = Film { rate, start: rng.below(4), clips: [] }, sources = List<Source>()
  var lines: List<Text> = ["timeline rate {rate_text} start {film.start}"]
  for number in 0..3 {
    (source, line) = random_source(edit rng, "s{number}")
    sources.push(source)
    lines.push(line)
  }

  for track in ["V1", "V2", "V3", "V10", "A1", "A2"] {
    film.clips.append(random_track(edit rng, track, film.start, sources))
  }

  var order = List.filled_by(film.clips.size, index => index)
  rng.shuffle(edit order)
  for index in order {
    lines.push(clip_line(film.clips[index]))
    film.clips[index].line = lines.size
  }

  (film, lines.join("\n"))
}

// Returns a random film, and the timeline that the program reads from its text.
pub fn random_timeline(seed: Int) -> (Film, Timeline) {
  (film, text) = random_film(seed)
  (film, parser.parse(text) catch e { panic("{e.line}: {e.message}") })
}
