// What `show` prints: the edit as the audience gets it.
import unicode
import ./clip { Clip }
import ./flatten { Stretch, flatten }
import ./lineups { Lineup, line_up }
import ./span { Span }
import ./timeline { Timeline }
import ./wording { describe_offset }

fn span_cells(timeline: Timeline, span: Span) -> List<Text> {
  [timeline.timebase.format(span.start), "{span.size()}"]
}

// Returns the cells that say what a clip is playing at a frame.
fn clip_cells(timeline: Timeline, clip: Clip, frame: Int) -> List<Text> {
  source_frame = clip.source_frame(frame, timeline.timebase.rate)
  from = match clip.source.recorded {
    none => "still"
    some(recorded) if recorded.has(source_frame) => clip.source.timebase.format(source_frame)
    some(_) => "unrecorded"
  }

  [clip.track.name(), clip.place.short_name(), clip.source.name, from]
}

fn picture_rows(timeline: Timeline, stretch: Stretch) -> List<List<Text>> {
  var layers = stretch.visible.map(index => {
    clip_cells(timeline, timeline.clips[index], stretch.span.start)
  })

  if not stretch.visible.any(index => timeline.clips[index].is_opaque()) {
    layers.push(["", "", "(black)"])
  }

  when = span_cells(timeline, stretch.span)
  blank: List<Text> = ["", ""]
  List.filled_by(layers.size, depth => (if depth == 0 { when } else { blank }) + layers[depth])
}

fn sound_row(timeline: Timeline, lineup: Lineup) -> List<Text> {
  sound = timeline.clips[lineup.sound]
  sync = match lineup.pairing {
    some(pairing) =>
      "{describe_offset(pairing.offset)} against {timeline.clips[pairing.picture].place.name()}"
    none => if sound.is_wild { "wild" } else { "off screen" }
  }

  span_cells(timeline, lineup.span) + clip_cells(timeline, sound, lineup.span.start) + [sync]
}

pub fn listing(timeline: Timeline) -> Text {
  stretches = flatten(timeline)
  var rows: List<List<Text>> = [["PICTURE", "FRAMES", "TRACK", "LINE", "SOURCE", "FROM"]]
  for stretch in stretches { rows.append(picture_rows(timeline, stretch)) }

  lineups = line_up(timeline, stretches)
  if not lineups.is_empty() {
    rows.push([])
    rows.push(["SOUND", "FRAMES", "TRACK", "LINE", "SOURCE", "FROM", "SYNC"])
    for lineup in lineups { rows.push(sound_row(timeline, lineup)) }
  }

  unicode.format_table(rows, [:left, :right, :left, :right])
}
