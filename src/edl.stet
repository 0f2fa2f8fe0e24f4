// Reads the text of a CMX 3600 edit decision list, as far as README.md describes it.
import ./catalog { Catalog }
import ./events { Channel, Event, Footage, Row, Transition }
import ./invalid { Invalid }
import ./lines
import ./place { EdlLine, Place }
import ./span { Span }
import ./timecode { Frame, Timebase, is_timecode, max_frame }

fn parse_channels(word: Str) -> List<Channel>? {
  match word {
    "V" => [:picture]
    "B" => [:picture, :sound_1]
    else => if word.strip_suffix("/V") is some(sound) {
      [Channel.picture] + try parse_sound_channels(sound)
    } else {
      parse_sound_channels(word)
    }
  }
}

fn parse_sound_channels(word: Str) -> List<Channel>? {
  match word {
    "A" => [:sound_1]
    "A2" => [:sound_2]
    "A3" => [:sound_3]
    "A4" => [:sound_4]
    "AA" => [:sound_1, :sound_2]
    else => none
  }
}

// A line of an event, as far as it can be read without knowing its source.
type Line {
  place: Place,
  reel: Text,
  channels: List<Channel>,
  frames: Frame?,  // How long its transition is, if that isn't a cut.
  source_in: Text,
  record: Span,
}

fn is_dissolve_or_wipe(word: Str) -> Bool {
  word == "D" or word.strip_prefix("W")?.parse_digits(10) is not none
}

fn parse_length(place: Place, digits: Str) -> Frame {
  if digits.parse_digits(10) is some(number) and Frame.of(number) is some(frames) and frames > 0 {
    return frames
  }

  message = "the transition's length `{digits}` isn't from 1 to {max_frame.with_commas()} frames"
  fail Invalid { place, message }
}

fn Line.new(place: Place, words: [Str], timebase: Timebase) -> Line {
  frames: Frame? = match words {
    [_, _, _, "C", _, _, _, _] => none
    [_, _, _, kind, length, _, _, _, _] if is_dissolve_or_wipe(kind) => parse_length(place, length)
    [_, _, _, kind, ..] if kind != "C" and not is_dissolve_or_wipe(kind) => fail Invalid {
      place,
      message: "`{kind}` isn't a cut, a dissolve or a wipe",
    }
    else => fail Invalid {
      place,
      message: "expected an event's number, reel, channels, transition and four timecodes",
    }
  }

  [_, reel, channel_word, .., source_in, source_out, record_in, record_out] =
    words else panic("an event has at least eight words")
  channels = parse_channels(channel_word) else fail Invalid {
    place,
    message: "`{channel_word}` isn't one of the channels V, A, A2 to A4, AA, B or a sound with /V",
  }

  if [source_in, source_out, record_in, record_out].first_where(code => not is_timecode(code))
      is some(other) {
    fail Invalid { place, message: "`{other}` isn't a timecode" }
  }

  start = timebase.parse(timebase.respell(record_in)) catch e {
    fail Invalid { place, message: "record in `{record_in}` {e.message}" }
  }

  end = timebase.parse(timebase.respell(record_out)) catch e {
    fail Invalid { place, message: "record out `{record_out}` {e.message}" }
  }

  if end < start {
    fail Invalid { place, message: "record out is before record in" }
  }

  Line { place, reel, channels, frames, source_in, record: Span { start, end } }
}

// A name that a comment gives, and where that is.
data ClipName { name: Text, place: Place }

// An event whose second line and comments may be still to come.
type OpenEvent {
  number: Int,
  first: Line,
  second: Line? = none,
  from_name: ClipName? = none,
  to_name: ClipName? = none,
}

fn set_name(edit known: ClipName?, place: Place, name: Str) {
  if known is some(earlier) and earlier.name != name {
    fail Invalid { place, message: "{earlier.place.name()} has already given another clip name" }
  }

  known = ClipName { name, place }
}

// `comment` is what follows the `*`.
fn OpenEvent.add_comment(edit self, place: Place, comment: Str) {
  if comment.trim().strip_prefix("FROM CLIP NAME:") is some(name) {
    set_name(edit @from_name, place, name.trim())
  } else if comment.trim().strip_prefix("TO CLIP NAME:") is some(name) {
    set_name(edit @to_name, place, name.trim())
  }
}

// Returns none for black.
fn Line.footage(self, clip_name: ClipName?, edit sources: Catalog) -> Footage? {
  if @reel == "BL" { return none }
  source = sources.for_edl_line(@place, @reel, clip_name?.name)

  // A still's source in isn't used.
  recorded = source.recorded else return Footage { source, from: 0 }
  code = source.timebase.respell(@source_in)
  from = source.timebase.parse_within(code, recorded) catch e {
    fail Invalid { place: @place, message: "source in `{@source_in}` {e.message}" }
  }

  Footage { source, from }
}

fn Line.row(self, clip_name: ClipName?, edit sources: Catalog) -> Row {
  footage = @footage(clip_name, edit sources)
  if footage?.source is some(source) and @record.size() > 0 {
    for channel in @channels { source.check_medium(channel.medium, @place) }
  }

  Row { place: @place, channels: @channels, footage, record: @record }
}

fn OpenEvent.finish(self, edit sources: Catalog) -> Event {
  first = @first.row(@from_name, edit sources)
  var transition: Transition? = none
  if @second is some(line) {
    frames = line.frames else panic("a cut is never a second line")
    transition = Transition { frames, to: line.row(@to_name, edit sources) }
  }

  Event(first, transition)
}

fn is_skipped(text: Str) -> Bool {
  text.is_empty() or [">>>", "TITLE:", "EFFECTS NAME IS"].any(start => text.starts_with(start))
}

// `mode` is what follows `FCM:`.
fn check_frame_code_mode(place: Place, mode: Str, timebase: Timebase) {
  is_drop_frame = match mode.words().list() {
    ["DROP", "FRAME"] => true
    ["NON-DROP", "FRAME"] | ["NON", "DROP", "FRAME"] => false
    else => fail Invalid { place, message: "`FCM:` has to be DROP FRAME or NON-DROP FRAME" }
  }

  if is_drop_frame != timebase.is_drop_frame() {
    message =
      "the list is {mode}, but the timeline {if is_drop_frame { "isn't" } else { "is" }} `drop`"
    fail Invalid { place, message }
  }
}

// Reads the list that the timeline calls `file` on line `named_at`.
pub fn read(
  input: [u8],
  file: Str,
  named_at: Int,
  timebase: Timebase,
  edit sources: Catalog,
) -> List<Event> {
  shared_name = Frozen.of(copy file)
  var finished = List<Event>(), open: OpenEvent? = none, has_mode = false
  for index, bytes in lines.split(input) {
    place = Place { line: named_at, in_edl: EdlLine { file: shared_name, line: index + 1 } }
    text = lines.text(place, bytes)
    if is_skipped(text) { continue }
    if text.strip_prefix("*") is some(comment) {
      if edit open is some(event) { event.add_comment(place, comment) }
      continue
    }

    if text.strip_prefix("FCM:") is some(mode) {
      if not has_mode { check_frame_code_mode(place, mode.trim(), timebase) }
      has_mode = true
      continue
    }

    words = text.words().list()
    if words[0] == "M2" {
      fail Invalid { place, message: "a speed change can't be checked" }
    }

    number = words[0].parse_digits(10)
      else fail Invalid { place, message: "the line isn't an event, a comment or a heading" }

    if edit open is some(event)
        and event.number == number
        and event.second is none
        and words.get(3) != "C" {
      event.second = Line(place, words, timebase)
      continue
    }

    if open is some(event) { finished.push(event.finish(edit sources)) }
    first = Line(place, words, timebase)
    if first.frames is not none {
      message = "a transition has to come right after a `C` line with the same number"
      fail Invalid { place, message }
    }

    open = OpenEvent { number, first }
  }

  last = open else {
    place = Place { line: named_at, in_edl: EdlLine { file: shared_name, line: 1 } }
    fail Invalid { place, message: "the list that line {named_at} names has no events" }
  }

  finished.push(last.finish(edit sources))
  finished
}
