test "an offset is written as an exact fraction" {
  expect describe_offset(Offset { numerator: 0, denominator: 8 }) == "exact"
  expect describe_offset(Offset { numerator: 8, denominator: 8 }) == "1 frame late"
  expect describe_offset(Offset { numerator: -6, denominator: 8 }) == "3/4 frame early"
  expect describe_offset(Offset { numerator: 18, denominator: 8 }) == "2 1/4 frames late"
}
