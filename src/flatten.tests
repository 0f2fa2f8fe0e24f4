import ./model
import ./samples

// Returns each stretch's frames and sources, as in "0-10 b a".
fn outline(lines: Str) -> List<Text> {
  timeline = samples.with_lines(lines)
  flatten(timeline).map(stretch => {
    names = stretch.visible.map(index => " {timeline.clips[index].source.name}")
    "{stretch.span.start}-{stretch.span.end}{names.join("")}"
  })
}

test "an opaque clip hides what's beneath it, and an overlay doesn't" {
  expect outline("""
    V1 a at 0 for 40 from 0
    V2 b at 10 for 10 from 0
    V3 c at 15 for 10 from 0 overlay
    """)
    == ["0-10 a", "10-15 b", "15-20 c b", "20-25 c a", "25-40 a"]
}

test "a dissolve shows both of its clips, and hides what's beneath" {
  expect outline("""
    V1 c at 0 for 20 from 0
    V2 a at 0 for 10 from 0
    V2 b at 10 for 10 from 50 dissolve 4
    """)
    == ["0-8 a", "8-12 a b", "12-20 b"]
}

test "what's beneath shows through a dissolve with an overlay" {
  expect outline("""
    V1 c at 0 for 20 from 0
    V2 a at 0 for 10 from 0
    V2 b at 10 for 10 from 50 dissolve 4 overlay
    """)
    == ["0-8 a", "8-12 a b c", "12-20 b c"]
}

test "a dissolve that doesn't fit is played as a cut" {
  expect outline("V1 a at 0 for 10 from 0\nV1 b at 10 for 3 from 50 dissolve 8")
    == ["0-10 a", "10-13 b"]
}

test "what's beneath shows through a fade" {
  expect outline("V1 a at 0 for 20 from 0\nV2 b at 0 for 20 from 0 fadein 3 fadeout 5")
    == ["0-3 b a", "3-15 b", "15-20 b a"]
}

test "a buried cut isn't seen" {
  expect outline("""
    V1 a at 0 for 10 from 0
    V1 b at 12 for 8 from 0
    V2 c at 0 for 20 from 0
    """)
    == ["0-20 c"]
}

test "sound lengthens the timeline, but isn't seen and hides nothing" {
  expect outline("V1 a at 5 for 5 from 0\nA2 b at 0 for 20 from 0") == ["0-5", "5-10 a", "10-20"]
}

test "every frame matches the model" {
  (film, timeline) = samples.random_timeline(each(0..1000))
  var frame = film.start
  for stretch in flatten(timeline) {
    expect stretch.span.start == frame and stretch.span.end > frame
    while frame < stretch.span.end {
      expect stretch.visible.map(index => timeline.clips[index].place.line)
        == model.visible(film, frame).map(clip => clip.line)
      frame += 1
    }
  }

  expect frame == film.end()
}
