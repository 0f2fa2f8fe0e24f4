// Words that both commands print.
import ./offsets { Offset }

// Returns words such as "2 frames late" or "1 1/4 frames early".
pub fn describe_offset(offset: Offset) -> Text {
  if offset.numerator == 0 { return "exact" }

  whole = Int(offset.numerator.abs() / offset.denominator)
  rest = Int(offset.numerator.abs() % offset.denominator)
  common = rest.gcd(offset.denominator)
  fraction = "{rest / common}/{offset.denominator / common}"
  amount = if rest == 0 {
    whole.with_noun("frame")
  } else if whole == 0 {
    "{fraction} frame"
  } else {
    "{whole.with_commas()} {fraction} frames"
  }

  "{amount} {if offset.numerator > 0 { "late" } else { "early" }}"
}
