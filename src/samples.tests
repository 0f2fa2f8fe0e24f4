// Timelines for the tests.
import io
import random
import ./model { Clip, Dissolve, Film, Rate, Source }
import ./parser
import ./rate as real_rate
import ./span { Span }
import ./timeline { Timeline }
import ./writer

// Reads a timeline that has no EDLs beside it.
pub fn parse_typed(text: [u8]) -> Timeline { parser.parse(text, _ => fail io.error(".", :missing)) }

// Returns a timeline at 24 frames a second with these lines, the first of which is line 5. The
// sources a, b and c each have 1,000 frames at that rate.
pub fn with_lines(lines: Str) -> Timeline {
  sources = ["a", "b", "c"].map(name => "source {name} rate 24 length 1000\n").join("")
  parse_typed("timeline rate 24\n{sources}{lines}") catch e { panic("{e.place.line}: {e.message}") }
}

pub const usual_rates: List<Text> = ["12", "23.976", "24", "25", "29.97", "59.94", "60"]

// Returns a timeline with these lines, in which the source `a` may have another rate.
pub fn at_rates(timeline_rate: Str, source_rate: Str, lines: Str) -> Timeline {
  parse_typed("timeline rate {timeline_rate}\nsource a rate {source_rate} length 999\n{lines}")
}

// Returns the source frame that playing on from frame 0 reaches after so many timeline frames.
pub fn frame_reached(timeline_rate: Str, source_rate: Str, elapsed: Int) -> Int {
  from = real_rate.Rate.parse(timeline_rate) else panic("it's a rate")
  to = real_rate.Rate.parse(source_rate) else panic("it's a rate")
  elapsed * from.seconds * to.frames / (from.frames * to.seconds)
}

const film_rate = Rate { frames: 24, seconds: 1 }

const rates: List<(Int, Int)> = [
  (1, 1),
  (12, 1),
  (25, 2),
  (24_000, 1001),
  (24, 1),
  (25, 1),
  (30_000, 1001),
  (30_000, 1001),
  (30, 1),
  (48_000, 1001),
  (60_000, 1001),
  (60, 1),
  (120_000, 1001),
]

// It's often the usual one, so that sources match the timeline and one another.
fn random_rate(edit rng: random.Rng, usual: Rate) -> Rate {
  if rng.chance(0.4) { return usual }
  (frames, seconds) = rng.choice(rates) else panic("there are rates")
  can_drop = seconds == 1001 and frames % 30_000 == 0
  Rate { frames, seconds, is_drop: can_drop and rng.chance(0.7) }
}

// Returns 0, or a frame shortly before a minute starts, where drop-frame may skip some numbers.
fn random_origin(edit rng: random.Rng, rate: Rate) -> Int {
  if rng.chance(0.3) { return 0 }
  minute = rng.choice([1, 2, 9, 10, 11, 60, 61, 25 * 60]) else panic("there are minutes")
  rate.start_of(minute) - rng.below(40)
}

// A source, and the frame of it that goes with the timeline's origin in a clip that keeps step.
// Such a clip starts `step` source frames later for each timeline frame.
data Take { source: Source, origin: Int, step: Int }

const slates: List<Text> = ["4A", "4a", "4B", "4b"]

fn random_take(edit rng: random.Rng, name: Str, rate: Rate, step: Int) -> Take {
  origin = random_origin(edit rng, rate)
  start = origin + rng.below(4) * step
  recorded = Span { start, end: start + rng.between(20 * step, 80 * step) }
  slate: Text? = if step > 1 or rng.chance(0.6) { rng.choice(slates) } else { none }
  clap = origin + rng.below(4) * step
  Take { source: Source { name, rate, recorded, slate, clap }, origin, step }
}

fn random_still(edit rng: random.Rng, name: Str) -> Take {
  rate = random_rate(edit rng, usual: film_rate)
  made_up = random_take(edit rng, name, rate, step: 1)
  Take { ..made_up, source: Source { ..made_up.source, slate: none, is_still: true } }
}

// Half of the clips keep step with the timeline, so that many continue or match one another. One
// from a sound recorder is then often right at the half frame that it may be out, or just past it.
fn random_from(edit rng: random.Rng, from: Take, elapsed: Int) -> Int {
  if rng.chance(0.5) { return from.origin + rng.below(60 * from.step) }
  if from.step == 1 { return from.origin + elapsed }
  from.origin + elapsed * from.step + rng.below(3) * from.step / 2 + rng.below(2)
}

// The clips aren't on any line yet.
fn random_track(
  edit rng: random.Rng,
  track: Str,
  origin: Int,
  film: Film,
  takes: [Take],
) -> List<Clip> {
  var clips = List<Clip>(), at = film.start
  for _ in 0..rng.below(6) {
    has_gap = rng.chance(0.4)
    if has_gap { at += rng.between(1, 9) }
    length = rng.between(1, 12)

    var dissolve: Dissolve? = none
    if not has_gap and not clips.is_empty() and rng.chance(0.5) {
      frames = rng.between(1, 8)
      lead: Int? = if rng.chance(0.7) { rng.between(0, frames) } else { none }
      dissolve = Dissolve { length: frames, lead }
    }

    chosen = takes[rng.below(takes.size)]
    var source = chosen.source, from = random_from(edit rng, chosen, at - origin)

    // This is often a razor cut, and otherwise misses being one by a gap or a frame.
    if clips.last() is some(last) and rng.chance(0.2) {
      source = last.source
      from = model.frame_shown(Film { ..film, clips }, last, at) + rng.below(5) / 4
    }

    clips.push(Clip {
      line: 0,
      track,
      source,
      span: Span { start: at, end: at + length },
      from,
      is_overlay: track.starts_with("V") and rng.chance(0.25),
      is_wild: track.starts_with("A") and rng.chance(0.1),
      dissolve,
    })

    at += length
  }

  clips
}

// Returns a clip with random fades, which may be mistakes.
pub fn with_random_fades(edit rng: random.Rng, clip: Clip) -> Clip {
  fade_in = if rng.chance(0.25) { rng.between(1, 5) } else { 0 }
  fade_out = if rng.chance(0.25) { rng.between(1, 5) } else { 0 }
  Clip { ..clip, fade_in, fade_out }
}

// Returns a short, crowded film with few sources, so that its clips often meet, and its text.
pub fn random_film(seed: Int, has_stills: Bool = false) -> (Film, Text) {
  var rng = random.new(seed)
  rate = random_rate(edit rng, usual: film_rate)
  origin = random_origin(edit rng, rate)
  var film = Film { rate, start: origin + rng.below(4), sources: [], clips: [] }
  var takes = List<Take>()
  for name in ["s0", "wide shot", "#2"] {
    source_rate = random_rate(edit rng, usual: if rng.chance(0.6) { rate } else { film_rate })
    takes.push(random_take(edit rng, name, source_rate, step: 1))
  }

  var stills = List<Take>()
  if has_stills {
    for name in ["logo", "title card"] { stills.push(random_still(edit rng, name)) }
  }

  for track in ["V1", "V2", "V3", "V10"] {
    film.clips.append(random_track(edit rng, track, origin, film, takes + stills))
  }

  samples = rng.choice([44_100, 48_000, 96_000]) else panic("there are sample rates")
  step = samples * rate.seconds / rate.frames
  takes.push(random_take(edit rng, "boom", Rate { frames: samples, seconds: 1 }, step))
  for track in ["A1", "A2"] {
    film.clips.append(random_track(edit rng, track, origin, film, takes))
  }

  for index in 0..film.clips.size {
    fading = with_random_fades(edit rng, film.clips[index])
    if not model.has_bad_fade(film, fading) { film.clips[index] = fading }
  }

  film.sources = (takes + stills).map(each_take => each_take.source)
  text = writer.write(edit rng, edit film)
  (film, text)
}

// Returns a random film, and the timeline that the program reads from its text.
pub fn random_timeline(seed: Int, has_stills: Bool = false) -> (Film, Timeline) {
  (film, text) = random_film(seed, has_stills)
  (film, parse_typed(text) catch e { panic("{e.place.line}: {e.message}") })
}

// Returns the timeline that the program reads from a film's text, and gives each clip its line.
pub fn timeline_of(edit film: Film) -> Timeline {
  var rng = random.new(0)
  parse_typed(writer.write(edit rng, edit film))
}

// Cuts a clip short, or starts it late, so that the frames that are left fade as they did.
fn trim(edit clip: Clip, span: Span) {
  length = span.end - span.start
  clip.fade_in = (clip.span.start + clip.fade_in - span.start).clamp(0, length)
  clip.fade_out = (span.end - (clip.span.end - clip.fade_out)).clamp(0, length)
  clip.span = span
}

// Returns a random timeline, and the same one with razor cuts, which move nothing. Each frame has
// this chance of a cut, unless that would take away a dissolve's room. A cut within a fade makes
// two fades of it.
pub fn whole_and_cut(
  seed: Int,
  chance: F64,
  has_stills: Bool = false,
  cuts_fades: Bool = true,
) -> (Timeline, Timeline) {
  var rng = random.new(seed), pieces = List<Clip>()
  (film, whole) = random_timeline(seed, has_stills)
  for index, clip in film.clips {
    next = film.clips.first_where(other => model.clip_before(film, other) == clip)
    first = max(clip.dissolve_frames()?.end else 0, clip.span.start + 1)
    last = min(next?.dissolve_frames()?.start else clip.span.end, clip.span.end - 1)

    pieces.push(clip)
    for at in first..=last {
      is_in_fade = at < clip.span.start + clip.fade_in or at > clip.span.end - clip.fade_out
      if not rng.chance(chance) or (is_in_fade and not cuts_fades) { continue }
      edit piece = pieces[pieces.size - 1]
      trim(edit piece, Span { start: piece.span.start, end: at })
      from = whole.clips[index].source_frame(at, whole.timebase.rate)
      var rest = Clip { ..clip, from, dissolve: none }
      trim(edit rest, Span { start: at, end: clip.span.end })
      pieces.push(rest)
    }
  }

  var cut = Film { ..film, clips: pieces }
  (whole, parse_typed(writer.write(edit rng, edit cut)))
}
