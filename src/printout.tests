// What the two commands should print for a film, worked out from the model alone.
import ./model { Clip, Film, Verdict }
import ./span { Span }

fn counted(count: Int, noun: Str) -> Text {
  "{count.with_commas()} {noun}{if count == 1 { "" } else { "s" }}"
}

fn length_of(span: Span) -> Text { counted(span.end - span.start, "frame") }

fn clip_on(film: Film, line: Int) -> Clip {
  film.clips.first_where(clip => clip.line == line) else panic("the model gave this line")
}

fn called(film: Film, line: Int) -> Text { clip_on(film, line).name else "line {line}" }

// Lines up cells of plain ASCII, and puts those in the `right` columns to the right.
fn lay_out(rows: [List<Text>], right: [Int]) -> Text {
  var text = ""
  for row in rows {
    var line = ""
    for column, cell in row {
      width = rows.map(other => other.get(column)?.size else 0).max() else 0
      line += "{if right.has(column) { cell.pad_start(width) } else { cell.pad_end(width) }}  "
    }

    text += "{line.trim_end()}\n"
  }

  text
}

fn lateness(verdict: Verdict) -> Text {
  (above, below) = verdict.frames_late
  if above == 0 { return "exact" }

  (size, way) = if above > 0 { (above, "late") } else { (-above, "early") }
  if below == 1 { return "{counted(size, "frame")} {way}" }
  if size < below { return "{size}/{below} frame {way}" }
  "{(size / below).with_commas()} {size % below}/{below} frames {way}"
}

// Returns none if the clip's source has all that it needs during `span`.
fn shortfall(film: Film, clip: Clip, span: Span) -> Text? {
  (before, after) = model.lacks(film, clip, span)
  early = "{counted(before, "frame")} before the start of {clip.source.name}"
  late = "{counted(after, "frame")} past the end of {clip.source.name}"
  match (before > 0, after > 0) {
    (false, false) => none
    (true, false) => "reaches {early}"
    (false, true) => "reaches {late}"
    (true, true) => "reaches {early} and {late}"
  }
}

// `line` is 0 for a gap.
data Row { frame: Int, kind: Text, line: Int, detail: Text }

fn picture_faults(film: Film, brief: Int) -> List<Row> {
  var rows = List<Row>()
  for gap in model.black_gaps(film, brief) {
    detail = "no opaque picture for {length_of(gap)}"
    rows.push(Row { frame: gap.start, kind: "black", line: 0, detail })
  }

  for (line, span, is_buried) in model.brief_shots(film, brief) {
    (name, length) = (clip_on(film, line).source.name, length_of(span))
    rows.push(
      if is_buried {
        Row { frame: span.start, kind: "flash", line, detail: "buried {name} shows for {length}" }
      } else {
        Row { frame: span.start, kind: "stray", line, detail: "{name} lasts only {length}" }
      }
    )
  }

  for repeat in model.repeats(film) {
    (line, frame) = repeat.again
    source = clip_on(film, line).source
    detail = "{length_of(repeat.footage)} of {source.name} from {source.rate.timecode(repeat.footage.start)}, "
      + "also seen at {film.rate.timecode(repeat.before.1)} ({called(film, repeat.before.0)})"
    rows.push(Row { frame, kind: "reuse", line, detail })
  }

  rows
}

fn sound_faults(film: Film, brief: Int) -> List<Row> {
  var rows = model.silent_gaps(film, brief).map(gap => {
    Row { frame: gap.start, kind: "silence", line: 0, detail: "no sound for {length_of(gap)}" }
  })

  for sound in film.clips.filter(clip => clip.is_sound()) {
    if model.lone_slate(film, sound) is some(slate) {
      detail = "no other source has slate {slate}, so {sound.source.name} can't be checked"
      rows.push(Row { frame: sound.span.start, kind: "slate", line: sound.line, detail })
    }

    for (span, verdict) in model.slips(film, sound) {
      picture = clip_on(film, verdict.picture_line)
      detail = "{sound.source.name} is {lateness(verdict)} against {picture.source.name} "
        + "({called(film, picture.line)}), for {length_of(span)}"
      rows.push(Row { frame: span.start, kind: "slip", line: sound.line, detail })
    }
  }

  rows
}

fn footage_faults(film: Film) -> List<Row> {
  var rows = List<Row>()
  for clip in film.clips {
    (frame, line) = (clip.span.start, clip.line)
    if shortfall(film, clip, clip.span) is some(words) {
      rows.push(Row { frame, kind: "overrun", line, detail: "the clip {words}" })
    }

    if not model.has_overlong_dissolve(film, clip) { continue }
    span = clip.dissolve_frames() else panic("it has a dissolve")
    before = model.clip_before(film, clip) else panic("a dissolve has a clip to come from")
    var parts = [before, clip].filter_map(side => shortfall(film, side, span))
    if model.fitting_dissolve(film, clip) is none {
      parts.insert(0, "is longer than its clips have room for")
    }

    detail = "the {span.end - span.start}-frame dissolve {parts.join(", and ")}"
    rows.push(Row { frame, kind: "dissolve", line, detail })
  }

  rows
}

const kinds: List<Text> = [
  "black", "silence", "flash", "stray", "reuse", "slip", "overrun", "dissolve", "slate",
]

// Returns what `check` prints, and its exit code. `limit` is what --brief was given.
pub fn check(film: Film, limit: Int?) -> (Text, u8) {
  brief = limit else film.rate.frames.ceil_div(4 * film.rate.seconds)
  faults = (
    picture_faults(film, brief) + sound_faults(film, brief) + footage_faults(film)
  ).sorted_by(row => (row.frame, kinds.find(row.kind) else panic("a kind"), row.line))

  var rows = List<List<Text>>()
  for fault in faults {
    (track, line) = if fault.line == 0 {
      ("", "")
    } else {
      (clip_on(film, fault.line).track, called(film, fault.line))
    }

    rows.push([film.rate.timecode(fault.frame), fault.kind, track, line, fault.detail])
  }

  length = counted(film.end() - film.start, "frame")
  if faults.is_empty() { return ("No faults in {length}.\n", 0) }
  ("{lay_out(rows, right: [])}{counted(faults.size, "fault")} in {length}.\n", 1)
}

fn when_cells(film: Film, span: Span) -> List<Text> {
  [film.rate.timecode(span.start), "{span.end - span.start}"]
}

fn clip_cells(film: Film, clip: Clip, frame: Int) -> List<Text> {
  shown = model.frame_shown(film, clip, frame)
  from: Text = if clip.source.is_still {
    "still"
  } else if model.is_in(clip.source.recorded, shown) {
    clip.source.rate.timecode(shown)
  } else {
    "unrecorded"
  }

  [clip.track, called(film, clip.line).trim_prefix("line "), clip.source.name, from]
}

// Returns what `show` prints.
pub fn show(film: Film) -> Text {
  var rows: List<List<Text>> = [["PICTURE", "FRAMES", "TRACK", "LINE", "SOURCE", "FROM"]]
  var start = film.start
  while start < film.end() {
    screen = model.visible(film, start)
    var end = start + 1
    while end < film.end() and model.visible(film, end) == screen { end += 1 }

    var layers = screen.map(clip => clip_cells(film, clip, start))
    if screen.all(clip => clip.is_overlay) { layers.push(["", "", "(black)"]) }

    var when = when_cells(film, Span { start, end })
    for layer in layers {
      rows.push(when + layer)
      when = ["", ""]
    }

    start = end
  }

  for position, sound in film.clips.filter(clip => clip.is_sound()) {
    if position == 0 {
      rows.push([])
      rows.push(["SOUND", "FRAMES", "TRACK", "LINE", "SOURCE", "FROM", "SYNC"])
    }

    for (span, judged) in model.verdict_runs(film, sound) {
      sync: Text = match judged {
        some(verdict) => "{lateness(verdict)} against {called(film, verdict.picture_line)}"
        none => if sound.is_wild { "wild" } else { "off screen" }
      }

      rows.push(when_cells(film, span) + clip_cells(film, sound, span.start) + [sync])
    }
  }

  lay_out(rows, right: [1, 3])
}
