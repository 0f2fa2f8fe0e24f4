fn non_drop(rate: Str) -> Timebase { Timebase.non_drop(Rate.parse(rate) else panic("a rate")) }

fn drop(rate: Str) -> Timebase {
  Timebase.drop_frame(non_drop(rate).rate) else panic("a drop-frame rate")
}

test "well-known timecodes" {
  expect non_drop("24").format(86_400) == "01:00:00:00"
  expect non_drop("23.976").format(86_399) == "00:59:59:23"
  expect non_drop("29.97").format(108_000) == "01:00:00:00"
  expect non_drop("25").format(25 * 3600 * 25) == "25:00:00:00"
  expect non_drop("48000").format(48_007) == "00:00:01:00007"
  expect drop("29.97").format(1799) == "00:00:59;29"
  expect drop("29.97").format(1800) == "00:01:00;02"
  expect drop("29.97").format(17_982) == "00:10:00;00"
  expect drop("29.97").format(107_892) == "01:00:00;00"
  expect drop("59.94").format(3600) == "00:01:00;04"
}

test "drop-frame agrees with a counter that ticks through 21 minutes" {
  (rate, per_second, skipped) = each(("29.97", 30, 2), ("59.94", 60, 4), ("119.88", 120, 8))
  timebase = drop(rate)
  var frame = 0
  for minutes in 0..21 {
    for seconds in 0..60 {
      first = if seconds == 0 and minutes % 10 != 0 { skipped } else { 0 }
      for frames in first..per_second {
        expect timebase.timecode(frame) == Timecode { hours: 0, minutes, seconds, frames }
        frame += 1
      }
    }
  }
}

test "what's printed reads back as the same frame" (rate: Rate, frame: Frame) {
  for tried in [Timebase.non_drop(rate), drop("29.97"), drop("59.94"), drop("119.88")] {
    expect tried.parse(tried.format(frame)) == frame
    expect tried.parse("{frame}") == frame
  }
}

test "only the NTSC video rates have drop-frame" {
  expect Timebase.drop_frame(non_drop(each("23.976", "25", "30")).rate) is none
}

test "a timecode that names no frame is refused" {
  expect non_drop("24").parse(each("00:00:00:24", "00:00:60:00", "00:60:00:00")) fails :unused
  expect drop("29.97").parse(each("00:01:00;00", "00:01:00;01")) fails :unused
}

test "the two kinds of timecode aren't mixed up" {
  expect drop("29.97").parse("01:00:00:00") fails :needs_drop_frame
  expect non_drop("29.97").parse("01:00:00;00") fails :is_not_drop_frame
}

test "anything but whole frames is refused" {
  text = each("", "-1", "+1", "1.5", "1:2:3", "1:2:3:4:5", "1:2::4", "1;2", "1;2;3;4", "soon")
  expect non_drop("24").parse(text) fails :malformed
}

test "a frame past the bound is refused" {
  text = each(
    "1000000000001",
    "99999999999999999999",
    "72057594037927935:00:00:000000",
    "72057594037927937:00:00:000000",
  )
  expect non_drop("1000000").parse(text) fails :too_large
}

test "a drop-frame timecode at a sample rate gets the advice about samples" {
  expect non_drop("48000").parse("14:02:05;12") fails :may_not_be_samples
}

test "the next day's frame can't be past the bound either" {
  film = non_drop("24")
  recorded = Span { start: max_frame, end: 2 * max_frame }
  expect film.parse_within(film.format(max_frame - 1), recorded) fails :too_large
}
