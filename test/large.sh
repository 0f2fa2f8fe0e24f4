#!/bin/sh
# Runs both commands on 200,000 clips, which is some thirty times a feature film's, with a known
# number of faults. Work that grew with the square of the clips wouldn't finish.
set -eu

# In each of 50,000 scenes, the last frame of a buried shot flashes after a cutaway, the cutaway is
# the same footage as the last time, and the sound is a frame late.
awk 'BEGIN {
  print "timeline rate 24"
  print "source interview rate 24 length 99000000"
  print "source cutaway rate 29.97 length 1000"
  for (scene = 0; scene < 50000; scene++) {
    at = scene * 100
    from = scene * 200 + 1
    print "V1 interview at", at, "for 100 from", from
    print "V2 cutaway at", at + 50, "for 49 from 0"
    print "A1 interview at", at, "for 50 from", from - 1
    print "A1 interview at", at + 50, "for 50 from", from + 50
  }
}' > film

code=0
"$PROGRAM" check film > faults || code=$?
test "$code" = 1
test "$(grep -c ' flash ' faults)" = 50000
test "$(grep -c ' reuse ' faults)" = 49999
test "$(grep -c ' slip ' faults)" = 50000
test "$(tail -n 1 faults)" = '149,999 faults in 5,000,000 frames.'

"$PROGRAM" show film > listing
test "$(grep -c '1 frame late' listing)" = 50000
