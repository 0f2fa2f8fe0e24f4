// Frame rates as exact fractions, and conversions between them.

// With this bound and the one on frame numbers, every conversion fits in 64 bits.
pub const max_term = 1_000_000

pub type Term = Int where 1 <= it <= max_term

// So many frames take so many seconds. Timecode can't count less than one frame a second.
pub data Rate { frames: Term, seconds: Term } where seconds <= frames

// The decimals that editors write for the NTSC rates are nicknames, and not their values.
table ntsc_frames_in_1001_seconds(nickname: Str) -> Term? {
  "23.976" or "23.98" => 24_000
  "29.97"             => 30_000
  "47.952" or "47.95" => 48_000
  "59.94"             => 60_000
  "119.88"            => 120_000
  else                => none
}

// Reads a rate such as 25, 30000/1001 or 29.97, and puts it in its lowest terms.
pub fn Rate.parse(text: Str) -> Rate? {
  if ntsc_frames_in_1001_seconds(text) is some(frames) { return Rate { frames, seconds: 1001 } }

  (above, below) = text.cut('/')
  frames = try Term.of(try above.parse_digits(10))
  seconds = try Term.of(try (below else "1").parse_digits(10))
  if frames < seconds { return none }

  common = frames.gcd(seconds)
  Rate { frames: frames / common, seconds: seconds / common }
}

// Returns how many whole frames at the rate `to` have gone by after `count` frames at this rate.
// A negative count looks back in time, and is rounded toward the past too.
pub fn Rate.convert_down(self, count: Int, to: Rate) -> Int {
  claim result * (@frames * to.seconds) <= count * (to.frames * @seconds)
  claim count * (to.frames * @seconds) < (result + 1) * (@frames * to.seconds)

  count.mul_div(to.frames * @seconds, @frames * to.seconds, :floor)
    else panic("frame numbers and rates are bounded as they're read")
}

// Returns how many frames at the rate `to` it takes to last as long as `count` frames at this rate.
pub fn Rate.convert_up(self, count: Int, to: Rate) -> Int {
  claim (result - 1) * (@frames * to.seconds) < count * (to.frames * @seconds)
  claim count * (to.frames * @seconds) <= result * (@frames * to.seconds)

  -@convert_down(-count, to)
}
