// Writes the model's film as an editing system would export it: EDLs, and a timeline that names
// them. Some clips are still typed, such as those that an EDL can't express.
import random
import ./model { Clip, Film, Rate, Source }
import ./samples
import ./span { Span }
import ./writer

// A line of an event. Black has no source, and `clip` is the position of the clip that it makes.
data Line { source: Source?, from: Int, record: Span, clip: Int? = none }

// `frames` is the length of the transition, if there's a second line.
data Event { first: Line, second: Line? = none, frames: Int = 0 }

fn black(start: Int, end: Int) -> Line {
  Line { source: none, from: 0, record: Span { start, end } }
}

// Returns a line with no length, which names a clip that goes out at `cut`.
fn going_out(film: Film, clip: Clip, cut: Int) -> Line {
  Line {
    source: clip.source,
    from: model.frame_shown(film, clip, cut),
    record: Span { start: cut, end: cut },
  }
}

// If the last event is a cut that ends in the right place, it may serve as the first line.
fn add_transition(edit rng: random.Rng, edit events: List<Event>, take event: Event) {
  if edit events.last() is some(last)
      and last.second is none
      and last.first.record.end == event.first.record.end
      and last.first.source == event.first.source
      and rng.chance(0.5) {
    last = Event { ..event, first: last.first }
  } else {
    events.push(event)
  }
}

fn add_events(edit rng: random.Rng, edit events: List<Event>, film: Film, index: Int) {
  clip = film.clips[index]
  (start, end) = (clip.span.start, clip.span.end - clip.fade_out)
  line = Line { source: clip.source, from: clip.from, record: Span { start, end }, clip: index }
  if clip.dissolve is some(dissolve) {
    before = model.clip_before(film, clip) else panic("a dissolve has a clip to come from")
    event = Event { first: going_out(film, before, start), second: line, frames: dissolve.length }
    add_transition(edit rng, edit events, event)
  } else if clip.fade_in > 0 {
    events.push(Event { first: black(start, start), second: line, frames: clip.fade_in })
  } else {
    events.push(Event { first: line })
  }

  if clip.fade_out > 0 {
    second = black(end, clip.span.end + rng.below(3))
    event = Event { first: going_out(film, clip, end), second, frames: clip.fade_out }
    add_transition(edit rng, edit events, event)
  } else if rng.chance(0.1) {
    events.push(Event { first: black(end, end + 2) })
  }
}

fn can_be_listed(clip: Clip) -> Bool {
  clip.fade_out < clip.span.end - clip.span.start
    and (clip.dissolve_frames()?.start else clip.span.start) == clip.span.start
}

fn timecode(edit rng: random.Rng, rate: Rate, frame: Int) -> Text {
  if rng.chance(0.5) { rate.timecode(frame) } else { rate.timecode(frame).replace(";", ":") }
}

// The files so far, and the film with each clip's name and rank as far as they've been written.
type Export { film: Film, files: List<(Text, Text)> = [], written: Int = 0 }

fn Export.name_clip(edit self, index: Int, name: Str) {
  @written += 1
  @film.clips[index].line = @written
  @film.clips[index].name = name
}

// V1 may have sound on A5 and A6 that's cut just as it is.
fn linked_sounds(film: Film, clip: Clip) -> List<Int> {
  if clip.track != "V1" { return [] }
  ["A5", "A6"].filter_map(track => {
    film.clips.find_where(other => other.track == track and other.span == clip.span)
  })
}

// Returns the channels of a clip's events, and the words that put them on its tracks.
fn routing(edit rng: random.Rng, film: Film, clip: Clip) -> (Text, Text) {
  flag = if clip.is_overlay { "overlay" } else if clip.is_wild { "wild" } else { "" }
  if not linked_sounds(film, clip).is_empty() { return ("AA/V", "A5 {flag}") }
  if clip.track == "A2" and rng.chance(0.5) { return ("A2", "{flag}") }
  (if clip.is_sound() { "A" } else { "V" }, "{flag} {clip.track}")
}

// Writes a list of clips that have the same track and flags, and returns its `edl` line.
fn Export.add_list(edit self, edit rng: random.Rng, indexes: [Int]) -> Text {
  var events = List<Event>()
  for index in indexes { add_events(edit rng, edit events, @film, index) }
  if rng.chance(0.3) { rng.shuffle(edit events) }

  (file, rate) = ("{@files.size}.edl", @film.rate)
  (channels, words) = routing(edit rng, @film, @film.clips[indexes[0]])
  var lines: List<Text> = [
    "TITLE: {file}",
    "FCM: {if rate.is_drop { "" } else { "NON-" }}DROP FRAME",
  ]
  for number, event in events {
    var comments = List<Text>()
    for position, line in [some(event.first), event.second].filter_map(line => line) {
      var reel = "BL"
      if line.source is some(source) {
        reel = if source.name.has(' ') or rng.chance(0.5) { "AX" } else { source.name }
        name = if reel == "AX" { source.name } else { "not declared" }
        comments.push("* {["FROM", "TO"][position]} CLIP NAME: {name}")
      }

      kind = rng.choice(["D", "W001"]) else panic("there are kinds")
      transition = if position == 0 { "C" } else { "{kind} {event.frames.zero_pad(3)}" }
      source_in = timecode(edit rng, line.source?.rate else rate, line.from)
      record_in = timecode(edit rng, rate, line.record.start)
      record_out = timecode(edit rng, rate, line.record.end)
      lines.push(
        "{number.zero_pad(3)}  {reel} {channels} {transition} {source_in} {source_in} {record_in} {record_out}"
      )

      index = line.clip else continue
      for made in [index] + linked_sounds(@film, @film.clips[index]) {
        @name_clip(made, "{file}:{lines.size}")
      }
    }

    lines.append(comments)
  }

  @files.push((file, lines.join(if rng.chance(0.5) { "\n" } else { "\r\n" })))
  "edl {file} {words}"
}

// Returns a random film in which most dissolves start at their cuts, as an EDL's do.
fn random_exportable_film(edit rng: random.Rng, seed: Int, has_stills: Bool) -> Film {
  var film = samples.random_film(seed, has_stills).0
  for edit clip in film.clips {
    if edit clip.dissolve is some(dissolve) and rng.chance(0.8) { dissolve.lead = 0 }
  }

  for index in 0..film.clips.size {
    if model.has_bad_fade(film, film.clips[index]) {
      film.clips[index] = Clip { ..film.clips[index], fade_in: 0, fade_out: 0 }
    }
  }

  pictures = film.clips.filter(clip => clip.track == "V1")
  if rng.chance(0.3) and not pictures.any(clip => clip.source.is_still) {
    for track in ["A5", "A6"] {
      film.clips.append(pictures.map(clip => Clip { ..clip, track, is_overlay: false }))
    }
  }

  film
}

// Returns a random film, its timeline, and each list's name and text.
pub fn random_export(seed: Int, has_stills: Bool = false) -> (Film, Text, List<(Text, Text)>) {
  var rng = random.new(seed)
  film = random_exportable_film(edit rng, seed, has_stills)

  // Each part is a list's clips, or else those that are typed in place of one of its events.
  var parts = List<(Bool, List<Int>)>(), lists = Map<(Text, Bool), List<Int>>()
  for index, clip in film.clips {
    if clip.track is "A5" | "A6" { continue }
    if can_be_listed(clip) and rng.chance(0.85) {
      lists.get_or_insert((clip.track, clip.is_overlay or clip.is_wild), []).push(index)
    } else {
      parts.push((false, [index] + linked_sounds(film, clip)))
    }
  }

  for _, indexes in lists { parts.push((true, indexes)) }
  rng.shuffle(edit parts)

  var export = Export { film }, lines: List<Text> = [writer.timeline_line(edit rng, film)]
  for source in film.sources { lines.push(writer.source_line(edit rng, source)) }
  for (is_list, indexes) in parts {
    if is_list {
      lines.push(export.add_list(edit rng, indexes))
      continue
    }

    for index in indexes {
      lines.push(writer.clip_line(edit rng, film.rate, film.clips[index]))
      export.name_clip(index, "line {lines.size}")
    }
  }

  (export.film, lines.join("\n"), export.files)
}

// Otherwise the comparisons with the model could pass without reading the harder events.
test "the random exports often have each kind of event" {
  words =
    each(" AA/V D ", " A2 C ", " A W001 ", "BL V D ", "BL V C ", "TO CLIP NAME: wide shot", ";")
  with_words = List
    .filled_by(200, seed => random_export(seed).2)
    .count(files => files.any(file => file.1.contains(words)))
  expect with_words >= 10
}

test "the random exports often have a still in each kind of line" {
  words = each(" logo V C ", " logo V D ", "FROM CLIP NAME: title card", "TO CLIP NAME: title card")
  with_words = List
    .filled_by(200, seed => random_export(seed, has_stills: true).2)
    .count(files => files.any(file => file.1.contains(words)))
  expect with_words >= 10
}
