// Odd input is refused or checked, and never ends in a panic.
import ./listing { listing }
import ./parser
import ./report

const example: [u8] = embed "../examples/reel1.txt"

const exported: [u8] = embed "../examples/reel2.txt"
const exported_list: Str = embed "../examples/reel2.edl"

fn check_and_show(input: [u8], list: [u8] = []) {
  timeline = parser.parse(input, _ => copy list)
  expect report.report(timeline, report.find_faults(timeline, brief: 6)).ends_with(".\n")
  expect listing(timeline).starts_with("PICTURE")
}

test "damaged input is refused at one of its lines, or checked" (position: u16, new_byte: u8?) {
  var input = copy example
  index = Int(position) % input.size
  if new_byte is some(byte) { input[index] = byte } else { input.truncate(index) }
  check_and_show(input) catch e { expect 1 <= e.place.line <= input.split('\n').count() }
}

const lines_with_clips = [4, 7, 9]

test "a list with any byte damaged is refused at one of its lines, or has lost no clip" {
  position = each(0..exported_list.size)
  var list = copy exported_list.bytes
  list[position] = each(u8(' '), u8('0'), u8('9'), u8(';'), u8('D'), u8('\r'), u8(0xff))
  timeline = parser.parse(exported, _ => list) catch e {
    expect e.place.in_edl is some(edl) and 1 <= edl.line <= 11
    return
  }

  check_and_show(exported, list)

  // If a heading or a comment has run into the next line, there's one line less.
  if exported_list.bytes[position] == '\n' { return }
  for line in lines_with_clips {
    expect timeline.clips.any(clip => clip.place.in_edl?.line == line)
  }
}

test "the largest numbers in a list don't overflow" {
  (rate, source_rate) = (each("1", "1000000"), each("1", "1000000", "1000000/999999"))
  (zero, late) =
    ("0:00:00:000000", if rate == "1" { "277777777:00:00:0" } else { "277:00:00:000000" })
  timeline = "timeline rate {rate}\nsource a rate {source_rate} length 9\nedl x A{Size.largest()}"
  check_and_show(timeline, """
    1 a A4/V C {zero} {zero} {zero} {late}
    1 {each("a", "BL")} A4/V D 2800 {zero} {zero} {late} {late.replace(":00:00:", ":01:00:")}
    """)
}

test "the largest numbers and the most different rates don't overflow" {
  rates = ["1", "1000000", "1000000/999999"]
  most = 1_000_000_000_000
  (picture_from, sound_from, lead) = (each(0, most), each(0, most), each(0, most))
  check_and_show("""
    timeline rate {each(rates)}
    source a rate {each(rates)} start {each(0, most)} length {most} slate 1 clap {most}
    source b rate {each(rates)} length {most} slate 1 clap 0
    V1 a at 0 for {most} from {picture_from}
    V1 a at {most} for {most} from {sound_from} dissolve {most} lead {lead}
    V2 a at {most} for {most} from {picture_from} fadein {most - 1} fadeout 1
    A1 b at 0 for {most} from {sound_from}
    A1 b at {most} for {most} from {picture_from} dissolve {most} lead {lead}
    """)
}
