// Odd input is refused or checked, and never ends in a panic.
import ./listing { listing }
import ./parser
import ./report

const example: [u8] = embed "../examples/reel1.txt"

fn check_and_show(input: [u8]) {
  timeline = parser.parse(input)
  expect report.report(timeline, report.find_faults(timeline, brief: 6)).ends_with(".\n")
  expect listing(timeline).starts_with("PICTURE")
}

test "damaged input is refused at one of its lines, or checked" (position: u16, new_byte: u8?) {
  var input = copy example
  index = Int(position) % input.size
  if new_byte is some(byte) { input[index] = byte } else { input.truncate(index) }
  check_and_show(input) catch e { expect 1 <= e.place.line <= input.split('\n').count() }
}

test "the largest numbers and the most different rates don't overflow" {
  rates = ["1", "1000000", "1000000/999999"]
  most = 1_000_000_000_000
  (picture_from, sound_from, lead) = (each(0, most), each(0, most), each(0, most))
  check_and_show("""
    timeline rate {each(rates)}
    source a rate {each(rates)} start {each(0, most)} length {most} slate 1 clap {most}
    source b rate {each(rates)} length {most} slate 1 clap 0
    V1 a at 0 for {most} from {picture_from}
    V1 a at {most} for {most} from {sound_from} dissolve {most} lead {lead}
    V2 a at {most} for {most} from {picture_from} fadein {most - 1} fadeout 1
    A1 b at 0 for {most} from {sound_from}
    A1 b at {most} for {most} from {picture_from} dissolve {most} lead {lead}
    """)
}
