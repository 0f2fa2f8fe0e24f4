import ./report { Kind, faults_of }

// Each take is a slate, however its letters A to Z are written.
const takes: List<List<Text>> = [
  ["4A", "4a"],
  ["4-a", "4-A"],
  ["4 A"],
  ["04A"],
  ["Pickup z", "pICKUP Z"],
  ["4É"],
  ["4é"],
  ["4["],
  ["4\{"],
  [""],
]

test "sound that's out is never passed, however the two slates are spelled" {
  (camera_take, boom_take) = (each(takes), each(takes))
  (camera_slate, boom_slate) = (each(camera_take), each(boom_take))
  faults = faults_of(Kind.all, """
    source camera rate 24 length 999 slate '{camera_slate}' clap 24
    source boom rate 24 length 999 slate '{boom_slate}' clap 24
    V1 camera at 0 for 48 from 100
    A1 boom at 0 for 48 from 103
    """)

  expected = if camera_take == boom_take {
    "0 slip: boom is 3 frames early against camera (line 7), for 48 frames"
  } else {
    "0 slate: no other source has slate {boom_slate}, so boom can't be checked"
  }

  expect faults == [expected]
}

test "a slate is matched by any source that's declared, and a buried picture clip counts" {
  boom = "source boom rate 24 length 99 slate 4a clap 0\nA1 boom at 0 for 9 from 0\n"
  expect faults_of([:slate], boom).size == 1
  expect faults_of([:slate], boom + "source unused rate 24 length 9 slate 4A clap 0").is_empty()
  expect faults_of([:slate], boom + "V1 boom at 0 for 9 from 0\nV2 a at 0 for 9 from 0").is_empty()
}
