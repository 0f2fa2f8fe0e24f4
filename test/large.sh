#!/bin/sh
# Runs both commands on 200,000 clips, which is some thirty times a feature film's, with a known
# number of faults. Work that grew with the square of the clips wouldn't finish.
set -eu

# Checks the film, which has to have faults, and to end its report with this line.
expect_verdict() {
  code=0
  "$PROGRAM" check film > faults || code=$?
  test "$code" = 1
  test "$(tail -n 1 faults)" = "$1"
}

# Expects so many lines of the last report to match a pattern.
expect_faults() {
  test "$(grep -c "$2" faults)" = "$1"
}

# Expects so many lines of what `show` prints for the film to match a pattern.
expect_shown() {
  "$PROGRAM" show film > listing
  test "$(grep -c "$2" listing)" = "$1"
}

# In each of 50,000 scenes, the last frame of a buried shot flashes after a cutaway, the cutaway is
# the same footage as the last time, and the sound is a frame late.
awk 'BEGIN {
  print "timeline rate 24"
  print "source interview rate 24 length 99000000"
  print "source cutaway rate 29.97 length 1000"
  for (scene = 0; scene < 50000; scene++) {
    at = scene * 100
    from = scene * 200 + 1
    print "V1 interview at", at, "for 100 from", from
    print "V2 cutaway at", at + 50, "for 49 from 0"
    print "A1 interview at", at, "for 50 from", from - 1
    print "A1 interview at", at + 50, "for 50 from", from + 50
  }
}' > film

expect_verdict '149,999 faults in 5,000,000 frames.'
expect_faults 50000 ' flash '
expect_faults 49999 ' reuse '
expect_faults 50000 ' slip '
expect_shown 50000 '1 frame late'

# One take has 100,000 razor cuts at mixed rates, which mustn't drift from its uncut sound. Each of
# 50,000 other sounds has its own source, and every second one has a slate that matches none.
awk 'BEGIN {
  print "timeline rate 29.97"
  print "source take rate 23.976 length 9000000"
  print "A1 take at 0 for 2100000 from 0"
  for (cut = 0; cut < 100000; cut++) {
    print "V1 take at", cut * 21, "for 21 from", int(cut * 21 * 4 / 5)
  }
  for (n = 0; n < 50000; n++) {
    print "source boom" n, "rate 48000 length 48000 clap 0 slate", (n % 2 ? "lone" n : "shared")
    print "A2 boom" n, "at", n * 21, "for 21 from 0"
  }
}' > film

expect_verdict '25,000 faults in 2,100,000 frames.'
expect_faults 25000 ' slate '
expect_shown 100000 ' exact '

# A list has 50,000 scenes, for picture and two sound channels. Each fades in, dissolves to footage
# that lacks a frame, and fades out.
awk 'function code(frame) {
  return sprintf("%02d:%02d:%02d:%02d", frame / 86400, frame / 1440 % 60, frame / 24 % 60, frame % 24)
}
function row(number, reel, transition, from, start, end) {
  print number, reel, "AA/V", transition, code(from), code(from + end - start), code(start), code(end)
}
BEGIN {
  print "timeline rate 24" > "film"
  for (scene = 0; scene < 50000; scene++) {
    at = scene * 100
    print "source take" scene, "rate 24 length 49" > "film"
    row(scene * 3, "BL", "C", 0, at, at)
    row(scene * 3, "main", "D 010", scene * 200, at, at + 50)
    row(scene * 3 + 1, "main", "C", scene * 200 + 50, at + 50, at + 50)
    row(scene * 3 + 1, "AX", "D 010", 0, at + 50, at + 90)
    print "* TO CLIP NAME: take" scene
    row(scene * 3 + 2, "take" scene, "C", 40, at + 90, at + 90)
    row(scene * 3 + 2, "BL", "D 010", 0, at + 90, at + 100)
  }
  print "source main rate 24 length 99000000" > "film"
  print "edl cut.edl" > "film"
}' > cut.edl

expect_verdict '150,000 faults in 5,000,000 frames.'
expect_faults 150000 ' overrun '
expect_shown 200000 ' exact against cut.edl:'

# Two stills are repeated in 50,000 scenes. The logo is cut into three brief clips that are one
# shot, and the card is a stray.
awk 'BEGIN {
  print "timeline rate 24"
  print "source logo still"
  print "source card still"
  for (scene = 0; scene < 50000; scene++) {
    at = scene * 15
    print "V1 logo at", at, "for 4"
    print "V1 logo at", at + 4, "for 4 from", scene, "dissolve 4"
    print "V2 logo at", at + 8, "for 4 from 0"
    print "V1 card at", at + 12, "for 3"
  }
}' > film

expect_verdict '50,000 faults in 750,000 frames.'
expect_faults 50000 ' stray .* card '
expect_shown 300000 ' still$'

# A slow take and its inset each hold a frame through 100,000 cutaways, which isn't reuse. Its sound
# is cut at each of those, and is a whole source frame out, but only outside its crossfades.
awk 'BEGIN {
  print "timeline rate 24"
  print "source slow rate 1 length 999999"
  print "source cutaway rate 24 length 999999"
  print "V1 slow at 0 for 2400000 from 0"
  print "V2 slow at 0 for 2400000 from 0 overlay"
  for (scene = 0; scene < 100000; scene++) {
    at = scene * 24
    print "V3 cutaway at", at + 8, "for 8 from", scene * 8
    print "A1 slow at", at, "for 24 from", scene + 1, (scene ? "dissolve 10 lead 0" : "")
  }
}' > film

expect_verdict '100,001 faults in 2,400,000 frames.'
expect_faults 100001 ' slip .* 24 frames early .* for 8 frames'
