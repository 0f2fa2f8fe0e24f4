// A slow model that looks at one frame at a time. It's written from README.md, and only takes the
// values that the parser read. It mustn't call the code that it's compared with.
import ./timeline { Clip, Timeline }

fn plays(clip: Clip, frame: Int) -> Bool { clip.span.start <= frame < clip.span.end }

// Paints the tracks from the bottom up, and returns the clips that are left, from the top down.
pub fn visible(timeline: Timeline, frame: Int) -> List<Clip> {
  var screen = List<Clip>()
  for number in 1..=10 {
    layer = timeline.clips.filter(clip => {
      clip.track.medium == :picture and clip.track.number == number and plays(clip, frame)
    })

    screen = if layer.is_empty() or layer.any(clip => clip.is_overlay) {
      layer + screen
    } else {
      layer
    }
  }

  screen
}
