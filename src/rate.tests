const film = Rate { frames: 24, seconds: 1 }
const ntsc_film = Rate { frames: 24_000, seconds: 1001 }
const ntsc = Rate { frames: 30_000, seconds: 1001 }

test "a rate is a whole number, a fraction or an NTSC nickname" {
  expect Rate.parse("24") == film
  expect Rate.parse("48/2") == film
  expect Rate.parse("23.976") == ntsc_film
  expect Rate.parse("23.98") == ntsc_film
  expect Rate.parse("29.97") == ntsc
  expect Rate.parse("30000/1001") == ntsc
  expect Rate.parse("47.952") == Rate.parse("48000/1001")
  expect Rate.parse("59.94") == Rate.parse("60000/1001")
  expect Rate.parse("119.88") == Rate.parse("120000/1001")
}

test "a rate that's unclear or out of range is refused" {
  text = each("", "0", "-24", "24/0", "24/", "/1", "1/2", "23.9", "1000001", "24/1/1", "fast")
  expect Rate.parse(text) is none
}

test "23.976 falls a frame behind 24 in every 1,001, and never more" {
  expect film.convert_down(1000, ntsc_film) == 999
  expect film.convert_down(1001, ntsc_film) == 1000
  expect film.convert_up(1001, ntsc_film) == 1000
  expect film.convert_down(1_001_000_000_000, ntsc_film) == 1_000_000_000_000
  expect film.convert_down(1_000_999_999_999, ntsc_film) == 999_999_999_999
}

test "looking back lands on the frame that was showing then" {
  expect ntsc.convert_down(-1, ntsc_film) == -1
  expect ntsc.convert_down(-5, ntsc_film) == -4
  expect ntsc.convert_down(-6, ntsc_film) == -5
  expect ntsc.convert_up(-6, ntsc_film) == -4
}
