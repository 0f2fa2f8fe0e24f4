// The words that follow a line's subject: settings such as `for 48` and flags such as `overlay`,
// in any order.
import ./invalid { Invalid }
import ./place { Place }
import ./rate { Rate, max_term }
import ./span { Span }
import ./timecode { Frame, FrameError, Timebase, is_number, is_timecode }

pub type Statement { pub readonly place: Place, values: Map<Text, Text>, flags: Set<Text> }

pub fn given_twice(place: Place, word: Str) -> Invalid {
  Invalid { place, message: "`{word}` is given twice" }
}

pub fn unknown_word(place: Place, word: Str, known: [Str]) -> Invalid {
  Invalid { place, message: "`{word}` isn't one of this line's words: {known.join(", ")}" }
}

// Reads words that may only be the given settings and flags, each at most once.
pub fn Statement.new(place: Place, words: [Text], settings: [Str], flags: [Str]) -> Statement {
  var statement = Statement { place, values: Map(), flags: Set() }, at = 0
  while words.get(at) is some(word) {
    if statement.has(word) { fail given_twice(place, word) }

    if flags.has(word) {
      statement.flags.add(word)
      at += 1
    } else if settings.has(word) {
      value = words.get(at + 1) else fail statement.invalid("`{word}` needs a value")
      statement.values[word] = value
      at += 2
    } else {
      fail unknown_word(place, word, known: settings + flags)
    }
  }

  statement
}

pub fn Statement.invalid(self, message: Str) -> Invalid { Invalid { place: @place, message } }

pub fn Statement.has(self, word: Str) -> Bool { @values.has(word) or @flags.has(word) }

pub fn Statement.text(self, setting: Str) -> Str {
  @values.get(setting) else fail @invalid("`{setting}` is missing")
}

pub fn Statement.frame(self, setting: Str, timebase: Timebase) -> Frame {
  text = @text(setting)
  timebase.parse(text) catch e { fail @invalid("`{setting} {text}` {e.message}") }
}

pub fn Statement.frame_within(self, setting: Str, timebase: Timebase, recorded: Span) -> Frame {
  text = @text(setting)
  timebase.parse_within(text, recorded) catch e { fail @invalid("`{setting} {text}` {e.message}") }
}

// Refuses a setting that's given and doesn't look like a frame, whatever the rate.
pub fn Statement.check_unused_frame(self, setting: Str) {
  text = @values.get(setting) else return
  if not is_number(text) and not is_timecode(text) {
    fail @invalid("`{setting} {text}` {FrameError.malformed.message}")
  }
}

pub fn Statement.frame_or(self, setting: Str, timebase: Timebase, default: Frame) -> Frame {
  if @has(setting) { @frame(setting, timebase) } else { default }
}

pub fn Statement.length(self, setting: Str, timebase: Timebase) -> Frame {
  claim if succeeds { result > 0 }

  frames = @frame(setting, timebase)
  if frames == 0 { fail @invalid("`{setting}` has to be at least 1 frame") }
  frames
}

pub fn Statement.length_or_zero(self, setting: Str, timebase: Timebase) -> Frame {
  if @has(setting) { @length(setting, timebase) } else { 0 }
}

// Reads `rate` and `drop`.
pub fn Statement.timebase(self) -> Timebase {
  text = @text("rate")
  rate = Rate.parse(text) else fail @invalid(
    "`rate {text}` isn't a rate such as 25, 23.976 or 30000/1001, "
      + "of at least 1 and with no number over {max_term.with_commas()}"
  )

  if not @has("drop") { return Timebase.non_drop(rate) }
  Timebase.drop_frame(rate) else fail @invalid("only 29.97, 59.94 and 119.88 can be `drop`")
}
