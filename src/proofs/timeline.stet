// What the checks' proofs need to know about a timeline.
part of timeline

// The checks read a clip's `played` and `solid`, and their claims speak of what was written.
pub proof fn played_as_written(timeline: Timeline) {
  claim every index, clip in timeline.clips {
    every frame: Int {
      (clip.played.start <= frame < clip.played.end) == plays(timeline.clips, index, frame)
        and (not clip.is_overlay and clip.solid.start <= frame < clip.solid.end)
          == plays_opaquely(timeline.clips, index, frame)
    }
  }
}

// Whatever its anchor, a clip's first frame is the one that was written.
pub proof fn starts_as_written(timeline: Timeline, index: Int) {
  require 0 <= index < timeline.clips.size

  spec clip = timeline.clips[index]
  claim frame_reached(clip, clip.span.start, timeline.timebase.rate) == clip.from
  claim if clip.source.timebase.rate == timeline.timebase.rate {
    clip.anchor.from - clip.anchor.at == clip.from - clip.span.start
  }

  prove is_anchored(timeline.clips, index, timeline.timebase.rate)
}
