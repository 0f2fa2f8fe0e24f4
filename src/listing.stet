// What `show` prints: the edit as the audience gets it.
import unicode
import ./flatten { Stretch, flatten }
import ./timeline { Clip, Timeline }

// Returns the cells that say what a clip is playing at a frame.
fn clip_cells(timeline: Timeline, clip: Clip, frame: Int) -> List<Text> {
  source_frame = clip.source_frame(frame, timeline.timebase.rate)
  from = if clip.source.recorded.has(source_frame) {
    clip.source.timebase.format(source_frame)
  } else {
    "unrecorded"
  }

  [clip.track.name(), "{clip.line}", clip.source.name, from]
}

fn picture_rows(timeline: Timeline, stretch: Stretch) -> List<List<Text>> {
  var layers = stretch.visible.map(index => {
    clip_cells(timeline, timeline.clips[index], stretch.span.start)
  })

  if not stretch.visible.any(index => timeline.clips[index].is_opaque()) {
    layers.push(["", "", "(black)"])
  }

  when: List<Text> = [timeline.timebase.format(stretch.span.start), "{stretch.span.size()}"]
  blank: List<Text> = ["", ""]
  List.filled_by(layers.size, depth => (if depth == 0 { when } else { blank }) + layers[depth])
}

pub fn listing(timeline: Timeline) -> Text {
  var rows: List<List<Text>> = [["PICTURE", "FRAMES", "TRACK", "LINE", "SOURCE", "FROM"]]
  for stretch in flatten(timeline) { rows.append(picture_rows(timeline, stretch)) }
  unicode.format_table(rows, [:left, :right, :left, :right])
}
