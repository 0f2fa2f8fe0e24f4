// Writes the model's film as text, in any of the ways that README.md allows.
import random
import ./model { Clip, Film, Rate, Source }

table nickname(frames: Int, seconds: Int) -> Str? {
  24_000  | 1001 => "23.976"
  30_000  | 1001 => "29.97"
  48_000  | 1001 => "47.952"
  60_000  | 1001 => "59.94"
  120_000 | 1001 => "119.88"
  _       | _    => none
}

// Returns the words that give a rate and a first frame.
fn timebase_words(edit rng: random.Rng, rate: Rate, start: Int) -> List<Text> {
  var words = List<Text>()
  if rng.chance(0.3) {
    scale = rng.between(1, 3)
    words.push("rate {rate.frames * scale}/{rate.seconds * scale}")
  } else if nickname(rate.frames, rate.seconds) is some(name) {
    words.push("rate {name}")
  } else {
    words.push("rate {rate.frames}{if rate.seconds == 1 { "" } else { "/{rate.seconds}" }}")
  }

  if rate.is_drop { words.push("drop") }
  if start > 0 or rng.chance(0.5) { words.push("start {frames(edit rng, rate, start)}") }
  words
}

fn frames(edit rng: random.Rng, rate: Rate, count: Int) -> Text {
  if rng.chance(0.5) { rate.timecode(count) } else { "{count}" }
}

fn quoted(edit rng: random.Rng, name: Str) -> Text {
  if not name.has(' ') and not name.has('#') and rng.chance(0.8) { return name }
  if rng.chance(0.5) { "'{name}'" } else { "\"{name}\"" }
}

fn statement(edit rng: random.Rng, subject: Str, take words: List<Text>) -> Text {
  rng.shuffle(edit words)
  comment = if rng.chance(0.1) { "  # it's wild, for 2" } else { "" }
  "{subject} {words.join(if rng.chance(0.8) { " " } else { " \t" })}{comment}"
}

pub fn timeline_line(edit rng: random.Rng, film: Film) -> Text {
  words = timebase_words(edit rng, film.rate, film.start)
  statement(edit rng, "timeline", words)
}

pub fn source_line(edit rng: random.Rng, source: Source) -> Text {
  if source.is_still { return "source {quoted(edit rng, source.name)} still" }

  var words = timebase_words(edit rng, source.rate, source.recorded.start)
  words.push("length {frames(edit rng, source.rate, source.recorded.end - source.recorded.start)}")
  if source.slate is some(slate) {
    words.push("slate {slate}")
    words.push("clap {frames(edit rng, source.rate, source.clap)}")
  }

  name = quoted(edit rng, source.name)
  statement(edit rng, "source {name}", words)
}

pub fn clip_line(edit rng: random.Rng, rate: Rate, clip: Clip) -> Text {
  var words = List<Text>()
  words.push("at {frames(edit rng, rate, clip.span.start)}")
  words.push("for {frames(edit rng, rate, clip.span.end - clip.span.start)}")
  if not clip.source.is_still or rng.chance(0.5) {
    words.push("from {frames(edit rng, clip.source.rate, clip.from)}")
  }

  if clip.is_overlay { words.push("overlay") }
  if clip.is_wild { words.push("wild") }
  if clip.fade_in > 0 { words.push("fadein {frames(edit rng, rate, clip.fade_in)}") }
  if clip.fade_out > 0 {
    words.push("fadeout {frames(edit rng, rate, clip.fade_out)}")
  }

  if clip.dissolve is some(dissolve) {
    words.push("dissolve {frames(edit rng, rate, dissolve.length)}")
    if dissolve.lead is some(lead) { words.push("lead {frames(edit rng, rate, lead)}") }
  }

  name = quoted(edit rng, clip.source.name)
  statement(edit rng, "{clip.track} {name}", words)
}

// Writes the clips in any order, and gives each the number of its line.
pub fn write(edit rng: random.Rng, edit film: Film) -> Text {
  var lines: List<Text> = [timeline_line(edit rng, film)], declared = Set<Text>()
  var order = List.filled_by(film.clips.size, index => index)
  rng.shuffle(edit order)
  for index in order {
    clip = film.clips[index]
    if declared.add(clip.source.name) { lines.push(source_line(edit rng, clip.source)) }
    if rng.chance(0.1) {
      lines.push(if rng.chance(0.5) { "" } else { " # V1 s0 at 0" })
    }

    lines.push(clip_line(edit rng, film.rate, clip))
    film.clips[index].line = lines.size
  }

  for source in film.sources {
    if declared.add(source.name) { lines.push(source_line(edit rng, source)) }
  }

  lines.join(if rng.chance(0.9) { "\n" } else { "\r\n" })
}
