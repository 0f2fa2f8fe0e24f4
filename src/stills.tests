// Stills, from their lines in a timeline or an EDL to their faults.
import ./report { Kind, faults_of }

test "a still never overruns and is never reused" {
  expect faults_of(Kind.all, """
    source logo still
    V1 logo at 0 for 1000000000000 from 5000
    V2 a at 10 for 10 from 0
    V3 logo at 15 for 10 from 5000 overlay
    """)
    .is_empty()
}

test "a dissolve between a still and a recording needs the recording's frames" {
  expect faults_of([:dissolve], """
    source logo still
    V1 logo at 0 for 20
    V1 a at 20 for 1000 from 0 dissolve 8
    V1 logo at 1020 for 20 dissolve 6
    """)
    == [
      "20 dissolve: the 8-frame dissolve reaches 4 frames before the start of a",
      "1020 dissolve: the 6-frame dissolve reaches 3 frames past the end of a",
    ]
}

test "two brief clips of a still are one shot, across a cut, a dissolve or a change of track" {
  second = each(
    "V1 logo at 4 for 4",
    "V1 logo at 4 for 4 dissolve 4",
    "V2 logo at 4 for 4",
    "V2 logo at 2 for 6 fadein 2",
  )
  lines = "source logo still\nV1 logo at 0 for 4 from 900\n{second}"
  expect faults_of([:flash, :stray], lines).is_empty()
}

test "an inset of a still doesn't hide a flash of it" {
  expect faults_of([:flash, :stray], """
    source logo still
    V1 logo at 0 for 40
    V2 a at 0 for 20 from 0
    V2 b at 22 for 18 from 0
    V3 logo at 0 for 40 overlay
    """)
    == ["20 flash: buried logo shows for 2 frames"]
}
