// Reads the text of a timeline, which README.md describes.
import shlex
import unicode
import ./place { Place }
import ./span { Span }
import ./statement { Statement }
import ./timecode { Frame, Timebase }
import ./timeline { Anchor, Clip, Invalid, Medium, Slate, Source, Timeline, Track, is_unjoined }

// What the lines so far have declared.
type Draft {
  timebase: Timebase,
  start: Frame,
  sources: Map<Text, Frozen<Source>> = Map(),
  clips: List<Clip> = [],
}
  claim every clip in @clips { is_unjoined(clip) }

fn Draft.new(place: Place, words: [Text]) -> Draft {
  if words[0] != "timeline" {
    fail Invalid { place, message: "expected a line such as `timeline rate 24` first" }
  }

  statement = Statement(place, words[1..], settings: ["rate", "start"], flags: ["drop"])
  timebase = statement.timebase()
  Draft { timebase, start: statement.frame_or("start", timebase, default: 0) }
}

fn Draft.add_source(edit self, place: Place, name: Str, words: [Text]) {
  if @sources.has(name) {
    fail Invalid { place, message: "there's already a source `{name}`" }
  }

  statement =
    Statement(place, words, settings: ["rate", "length", "start", "slate", "clap"], flags: ["drop"])
  timebase = statement.timebase()
  start = statement.frame_or("start", timebase, default: 0)
  recorded = Span { start, end: start + statement.length("length", timebase) }

  var source = Source { name, timebase, recorded, slate: none, clap: start }
  if statement.has("slate") or statement.has("clap") {
    source.slate = Slate(statement.text("slate"))
    source.clap = statement.frame_within("clap", timebase, recorded)
  }

  @sources[name] = Frozen.of(source)
}

// A dissolve is centered on its cut, unless `lead` says how many of its frames come first.
fn parse_dissolve(statement: Statement, cut: Frame, timebase: Timebase) -> Span? {
  if not statement.has("dissolve") and not statement.has("lead") { return none }

  length = statement.length("dissolve", timebase)
  lead = statement.frame_or("lead", timebase, default: length / 2)
  if lead > length { fail statement.invalid("`lead` is longer than `dissolve`") }
  Span { start: cut - lead, end: cut - lead + length }
}

fn Draft.add_clip(edit self, place: Place, track: Track, name: Str, words: [Text]) {
  source = @sources.get(name)
    else fail Invalid { place, message: "no source `{name}` is declared above this line" }

  flags: List<Str> = match track.medium {
    :picture => ["overlay"]
    :sound => ["wild"]
  }

  settings = ["at", "for", "from", "dissolve", "lead", "fadein", "fadeout"]
  statement = Statement(place, words, settings, flags)
  start = statement.frame("at", @timebase)
  span = Span { start, end: start + statement.length("for", @timebase) }
  from = statement.frame_within("from", source.timebase, source.recorded)
  var clip = Clip {
    place,
    track,
    source,
    span,
    from,
    anchor: Anchor { at: start, from },
    is_overlay: statement.has("overlay"),
    is_wild: statement.has("wild"),
    dissolve: parse_dissolve(statement, start, @timebase),
    played: span,
    solid: span,
  }

  fade_in = statement.length_or_zero("fadein", @timebase)
  clip.set_fades(fade_in, fade_out: statement.length_or_zero("fadeout", @timebase))
  @clips.push(clip)
}

fn parse_track(word: Str) -> Track? {
  medium = try Medium.all.first_where(medium => word.starts_with(medium.letter))
  number = try Size.of(try word.trim_prefix(medium.letter).parse_digits(10))
  if number == 0 { return none }
  Track { medium, number }
}

fn Draft.add(edit self, place: Place, words: [Text]) {
  keyword = words[0]
  track = parse_track(keyword)
  if keyword != "source" and track is none {
    fail Invalid {
      place,
      message: "expected `source` or a track such as V1 or A1, not `{keyword}`",
    }
  }

  name = words.get(1) else fail Invalid { place, message: "`{keyword}` needs a source's name" }
  match track {
    some(clip_track) => @add_clip(place, clip_track, name, words[2..])
    none => @add_source(place, name, words[2..])
  }
}

// An editor may show these as starting a new line, but a comment would run on past them.
fn is_other_line_break(char: Char) -> Bool {
  char is '\r' | '\u{b}' | '\u{c}' | '\u{85}' | '\u{2028}' | '\u{2029}'
}

const byte_order_mark: [u8] = [0xef, 0xbb, 0xbf]

pub fn parse(input: [u8]) -> Timeline {
  var draft: Draft? = none, line = 0
  for bytes in (input.strip_prefix(byte_order_mark) else input).split('\n') {
    line += 1
    place = Place { line }
    text = bytes.utf8() else fail Invalid { place, message: "the line isn't UTF-8" }
    if unicode.trim(text).chars.any(is_other_line_break) {
      fail Invalid { place, message: "there's a line break that isn't LF or CR LF" }
    }

    words = shlex.split(text.trim(), skip_comments: true)
      else fail Invalid { place, message: "a quote is left open, or the line ends with \\" }
    if words.is_empty() { continue }

    if edit draft is some(begun) { begun.add(place, words) } else { draft = Draft(place, words) }
  }

  finished = draft
    else fail Invalid { place: Place { line: 1 }, message: "there's no `timeline` line" }
  Timeline.assemble(finished.timebase, finished.start, finished.sources.values(), finished.clips)
}
