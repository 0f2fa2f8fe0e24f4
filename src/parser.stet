// Reads the text of a timeline, which README.md describes.
import io
import shlex
import ./catalog { Catalog }
import ./clip { Clip, is_unjoined }
import ./edl
import ./events { Routing }
import ./invalid { Invalid }
import ./lines
import ./outgoing { Outgoing }
import ./place { Place }
import ./source { Slate, Source }
import ./span { Span }
import ./statement { Statement, given_twice, unknown_word }
import ./timecode { Frame, Timebase }
import ./timeline { Timeline }
import ./track { Medium, Track }

// What the lines so far have declared.
type Draft {
  timebase: Timebase,
  start: Frame,
  sources: Catalog = Catalog(),
  clips: List<Clip> = [],
  outgoing: List<Outgoing> = [],
}
  claim every clip in @clips { is_unjoined(clip) }

fn Draft.new(place: Place, words: [Text]) -> Draft {
  if words[0] != "timeline" {
    fail Invalid { place, message: "expected a line such as `timeline rate 24` first" }
  }

  statement = Statement(place, words[1..], settings: ["rate", "start"], flags: ["drop"])
  timebase = statement.timebase()
  Draft { timebase, start: statement.frame_or("start", timebase, default: 0) }
}

fn parse_recording(place: Place, name: Str, words: [Text]) -> Source {
  statement =
    Statement(place, words, settings: ["rate", "length", "start", "slate", "clap"], flags: ["drop"])
  timebase = statement.timebase()
  start = statement.frame_or("start", timebase, default: 0)
  recorded = Span { start, end: start + statement.length("length", timebase) }

  var source = Source { name, timebase, recorded, slate: none, clap: start }
  if statement.has("slate") or statement.has("clap") {
    source.slate = Slate(statement.text("slate"))
    source.clap = statement.frame_within("clap", timebase, recorded)
  }

  source
}

fn Draft.add_source(edit self, place: Place, name: Str, words: [Text]) {
  @sources.check_new_name(place, name)
  @sources.add(match words {
    ["still"] => Source.still(name, @timebase)
    ["still", "still", ..] => fail given_twice(place, "still")
    ["still", other, ..] => fail unknown_word(place, other, known: ["still"])
    else => parse_recording(place, name, words)
  })
}

// A dissolve is centered on its cut, unless `lead` says how many of its frames come first.
fn parse_dissolve(statement: Statement, cut: Frame, timebase: Timebase) -> Span? {
  if not statement.has("dissolve") and not statement.has("lead") { return none }

  length = statement.length("dissolve", timebase)
  lead = statement.frame_or("lead", timebase, default: length / 2)
  if lead > length { fail statement.invalid("`lead` is longer than `dissolve`") }
  Span { start: cut - lead, end: cut - lead + length }
}

fn parse_from(statement: Statement, source: Source) -> Frame {
  if source.recorded is some(recorded) {
    return statement.frame_within("from", source.timebase, recorded)
  }

  statement.check_unused_frame("from")
  0
}

fn Draft.add_clip(edit self, place: Place, track: Track, name: Str, words: [Text]) {
  source = @sources.get(name)
    else fail Invalid { place, message: "no source `{name}` is declared above this line" }
  source.check_medium(track.medium, place)

  flags: List<Str> = match track.medium {
    :picture => ["overlay"]
    :sound => ["wild"]
  }

  settings = ["at", "for", "from", "dissolve", "lead", "fadein", "fadeout"]
  statement = Statement(place, words, settings, flags)
  start = statement.frame("at", @timebase)
  span = Span { start, end: start + statement.length("for", @timebase) }
  from = parse_from(statement, source)
  var clip = Clip {
    ..Clip(place, track, source, span, from),
    is_overlay: statement.has("overlay"),
    is_wild: statement.has("wild"),
    dissolve: parse_dissolve(statement, start, @timebase),
  }

  fade_in = statement.length_or_zero("fadein", @timebase)
  clip.set_fades(fade_in, fade_out: statement.length_or_zero("fadeout", @timebase))
  @clips.push(clip)
}

fn parse_track(word: Str) -> Track? {
  medium = try Medium.all.first_where(medium => word.starts_with(medium.letter))
  number = try Size.of(try word.trim_prefix(medium.letter).parse_digits(10))
  if number == 0 { return none }
  Track { medium, number }
}

// Reads the words that follow an EDL's name. A mistake in a track is named before a repeated flag.
fn parse_routing(place: Place, words: [Text]) -> Routing {
  var tracks = Map<Medium, Track>(), flags = Set<Text>(), repeated: Text? = none
  for word in words {
    if parse_track(word) is some(track) {
      if tracks.has(track.medium) {
        fail Invalid { place, message: "there are two {track.medium.name} tracks" }
      }

      tracks[track.medium] = track
    } else if word != "overlay" and word != "wild" {
      fail Invalid { place, message: "`{word}` isn't a track, `overlay` or `wild`" }
    } else if not flags.add(word) and repeated is none {
      repeated = word
    }
  }

  if repeated is some(flag) { fail given_twice(place, flag) }

  Routing {
    picture: tracks.get(:picture) else Track { medium: :picture, number: 1 },
    first_sound: tracks.get(:sound) else Track { medium: :sound, number: 1 },
    is_overlay: flags.has("overlay"),
    is_wild: flags.has("wild"),
  }
}

fn Draft.add_edl(
  edit self,
  place: Place,
  words: [Text],
  read_file: fn(Str) -> List<u8> fails io.Error,
) {
  file = words.first() else fail Invalid { place, message: "`edl` needs a file's name" }
  routing = parse_routing(place, words[1..])
  input = read_file(file) catch e {
    fail Invalid { place, message: "can't read {file}: {e.reason}" }
  }

  for event in edl.read(input, file, place.line, @timebase, edit @sources) {
    @clips.append(event.clips(routing))
    @outgoing.append(event.outgoing(routing))
  }
}

fn Draft.add(
  edit self,
  place: Place,
  words: [Text],
  read_file: fn(Str) -> List<u8> fails io.Error,
) {
  keyword = words[0]
  if keyword == "edl" { return @add_edl(place, words[1..], read_file) }

  track = parse_track(keyword)
  if keyword != "source" and track is none {
    message = "expected `source`, `edl` or a track such as V1 or A1, not `{keyword}`"
    fail Invalid { place, message }
  }

  name = words.get(1) else fail Invalid { place, message: "`{keyword}` needs a source's name" }
  match track {
    some(clip_track) => @add_clip(place, clip_track, name, words[2..])
    none => @add_source(place, name, words[2..])
  }
}

fn Draft.finish(take self) -> Timeline {
  var clips = take @clips
  outgoing.add_fades(edit clips, @outgoing)
  timeline = Timeline.assemble(@timebase, @start, @sources.all(), clips)
  outgoing.check_footage(timeline, @outgoing)
  timeline
}

// `read_file` is given the name on each `edl` line.
pub fn parse(input: [u8], read_file: fn(Str) -> List<u8> fails io.Error) -> Timeline {
  var draft: Draft? = none
  for index, bytes in lines.split(input) {
    place = Place { line: index + 1 }
    words = shlex.split(lines.text(place, bytes), skip_comments: true)
      else fail Invalid { place, message: "a quote is left open, or the line ends with \\" }
    if words.is_empty() { continue }

    if edit draft is some(begun) {
      begun.add(place, words, read_file)
    } else {
      draft = Draft(place, words)
    }
  }

  finished = draft
    else fail Invalid { place: Place { line: 1 }, message: "there's no `timeline` line" }
  finished.finish()
}
