// Timecodes, which name frames. Frame 0 is 00:00:00:00, and the hours don't wrap at 24.
import ./rate { Rate, Term }
import ./span { Span }

// With this bound and the one on rates, every conversion fits in 64 bits.
pub const max_frame = 1_000_000_000_000

pub type Frame = Int where 0 <= it <= max_frame

pub data Timecode { hours: Size, minutes: Size, seconds: Size, frames: Size }

// How a timeline or a recording runs, and how it names its frames.
pub type Timebase {
  pub readonly rate: Rate,
  pub readonly per_second: Term,  // The rate rounded up, which is 30 for 29.97.
  skipped: Size,  // Drop-frame skips this many timecodes in each minute that isn't a tenth.
} where skipped == 0 or (per_second, skipped) is (30, 2) | (60, 4) | (120, 8)
  claim (@per_second - 1) * @rate.seconds < @rate.frames <= @per_second * @rate.seconds

pub fn Timebase.non_drop(rate: Rate) -> Timebase {
  Timebase { rate, per_second: rate.frames.ceil_div(rate.seconds), skipped: 0 }
}

// Returns none for a rate that has no drop-frame timecode.
pub fn Timebase.drop_frame(rate: Rate) -> Timebase? {
  match (rate.frames, rate.seconds) {
    (30_000, 1001) => Timebase { rate, per_second: 30, skipped: 2 }
    (60_000, 1001) => Timebase { rate, per_second: 60, skipped: 4 }
    (120_000, 1001) => Timebase { rate, per_second: 120, skipped: 8 }
    else => none
  }
}

pub fn Timebase.is_drop_frame(self) -> Bool { @skipped > 0 }

// Returns whether some frame has this timecode.
fn Timebase.uses(self, code: Timecode) -> Bool {
  is_skipped = code.minutes % 10 != 0 and code.seconds == 0 and code.frames < @skipped
  code.minutes < 60 and code.seconds < 60 and code.frames < @per_second and not is_skipped
}

// Returns how many frames come before the one with this timecode.
fn Timebase.frames_before(self, code: Timecode) -> i128 {
  minutes = i128(code.hours) * 60 + code.minutes
  (minutes * 60 + code.seconds) * @per_second + code.frames - (minutes - minutes / 10) * @skipped
}

fn Timebase.timecode(self, frame: Size) -> Timecode {
  claim @uses(result) and @frames_before(result) == frame

  // The first minute in ten is whole, and each of the other nine is short.
  short_minute = 60 * @per_second - @skipped
  ten_minutes = 10 * short_minute + @skipped
  rest = frame % ten_minutes
  short_minutes = if rest < @skipped { 0 } else { (rest - @skipped) / short_minute }
  minutes = frame / ten_minutes * 10 + short_minutes
  in_minute = rest - short_minutes * short_minute

  Timecode {
    hours: minutes / 60,
    minutes: minutes % 60,
    seconds: in_minute / @per_second,
    frames: in_minute % @per_second,
  }
}

// Whether a counter goes from one timecode to the other in a single frame.
spec fn Timebase.ticks(self, from: Timecode, to: Timecode) -> Bool {
  (minute, next_minute) = (from.hours * 60 + from.minutes, to.hours * 60 + to.minutes)
  if from.frames + 1 < @per_second {
    next_minute == minute and to.seconds == from.seconds and to.frames == from.frames + 1
  } else if from.seconds < 59 {
    next_minute == minute and to.seconds == from.seconds + 1 and to.frames == 0
  } else {
    first = if @skipped == 0 or next_minute % 10 == 0 { 0 } else { @per_second / 15 }
    next_minute == minute + 1 and to.seconds == 0 and to.frames == first
  }
}

// Someone who steps through the film on an editing system's counter is at the very frame when it
// shows that frame's timecode. This doesn't rest on `frames_before` being right.
pub proof fn timecodes_follow_the_counter(timebase: Timebase, frame: Size, next: Size) {
  require next == frame + 1
  claim timebase.timecode(0) == Timecode { hours: 0, minutes: 0, seconds: 0, frames: 0 }
  claim timebase.ticks(timebase.timecode(frame), timebase.timecode(next))
}

fn Timebase.separator(self) -> Str {
  if @is_drop_frame() { ";" } else { ":" }
}

// Returns how many digits are printed in a timecode's last field.
fn Timebase.frame_digits(self) -> Int { max("{@per_second - 1}".size, 2) }

pub fn Timebase.format(self, frame: Size) -> Text {
  code = @timecode(frame)
  clock = [code.hours, code.minutes, code.seconds].map(field => field.zero_pad(2)).join(":")
  "{clock}{@separator()}{code.frames.zero_pad(@frame_digits())}"
}

pub table FrameError | message: Str {
  malformed          | "isn't a number of frames or a timecode"
  needs_drop_frame   | "needs a ; before its frames, since this rate is drop-frame"
  is_not_drop_frame  | "is drop-frame, but this rate wasn't declared with `drop`"
  may_not_be_samples | "has too few digits in its last field, which counts samples at this rate. The source can be declared at its timecode's rate instead"
  unused             | "isn't the timecode of any frame at this rate"
  too_large          | "is more than 1,000,000,000,000 frames"
}

pub fn is_number(text: Str) -> Bool {
  not text.is_empty() and text.bytes.all(byte => byte.is_digit())
}

// Splits a text at each :, and at a ; that comes before the last field.
fn split_fields(text: Str) -> List<Str> {
  (clock, after_semicolon) = text.cut(';')
  var fields = clock.split(':').list()
  if after_semicolon is some(last) { fields.push(last) }
  fields
}

fn parse_field(digits: Str) -> Size {
  if not is_number(digits) { fail FrameError.malformed }

  number = digits.parse_digits(10) else fail FrameError.too_large
  Size.of(number) else fail FrameError.too_large
}

// The first field that can't be read is named, even if there aren't four.
fn parse_fields(fields: [Str]) -> Timecode {
  var values: [Size; 4] = [0; 4]
  for at, digits in fields {
    value = parse_field(digits)
    if at < values.size { values[at] = value }
  }

  if fields.size != values.size { fail FrameError.malformed }
  Timecode { hours: values[0], minutes: values[1], seconds: values[2], frames: values[3] }
}

// Any rate over this is taken to be a sample rate.
const max_picture_rate = 1000

// Reads a plain number of frames, or a timecode. The other kind of timecode is refused and not
// guessed at, since drop-frame and non-drop differ by 108 frames an hour. So is a short last field
// at a sample rate, which may be counting frames at a rate that we aren't told.
pub fn Timebase.parse(self, text: Str) -> Frame {
  if is_number(text) {
    return Frame.of(parse_field(text)) else fail FrameError.too_large
  }

  fields = split_fields(text)
  code = parse_fields(fields)
  if @per_second > max_picture_rate and fields[3].size < @frame_digits() {
    fail FrameError.may_not_be_samples
  }

  if @is_drop_frame() and not text.has(';') { fail FrameError.needs_drop_frame }
  if not @is_drop_frame() and text.has(';') { fail FrameError.is_not_drop_frame }
  if not @uses(code) { fail FrameError.unused }
  Frame.of(@frames_before(code)) else fail FrameError.too_large
}

// Whether a text has a timecode's four fields, whatever their values.
pub fn is_timecode(text: Str) -> Bool {
  fields = split_fields(text)
  fields.size == 4 and fields.all(digits => is_number(digits))
}

// Returns a timecode as it would be typed. An EDL may have a : where drop-frame has a ;.
pub fn Timebase.respell(self, code: Str) -> Text {
  if @is_drop_frame() and not code.has(';') and code.cut_last(':') is (clock, some(frames)) {
    "{clock};{frames}"
  } else {
    code
  }
}

// A recorder's clock starts again at midnight, so a time of day names a frame and also the one a
// day later. Returns the first of the two that fits.
pub fn Timebase.find_time_of_day(self, frame: Frame, fits: fn(Int) -> Bool) -> Int? {
  day = Int(@frames_before(Timecode { hours: 24, minutes: 0, seconds: 0, frames: 0 }))
  [frame, frame + day].first_where(fits)
}

// Reads a place in a recording. A timecode is the next day's if only that was recorded.
pub fn Timebase.parse_within(self, text: Str, recorded: Span) -> Frame {
  written = @parse(text)
  if is_number(text) { return written }

  meant = @find_time_of_day(written, frame => recorded.has(frame)) else written
  Frame.of(meant) else fail FrameError.too_large
}
