// Brief holes in the picture and the sound. Longer ones are taken to be meant.
import ./span { Span, uncovered }
import ./timeline { Timeline }

// Returns the runs of at most `brief` frames on which no track has an opaque clip.
pub fn black_gaps(timeline: Timeline, brief: Int) -> List<Span> {
  covered = timeline.clips.filter(clip => clip.is_opaque()).map(clip => clip.played)
  uncovered(covered, timeline.span).filter(gap => gap.size() <= brief)
}

// Returns the runs of at most `brief` frames between two sounds on which no track has any.
pub fn silent_gaps(timeline: Timeline, brief: Int) -> List<Span> {
  covered = timeline.clips.filter(clip => not clip.is_picture()).map(clip => clip.played)
  uncovered(covered, timeline.span).filter(gap => {
    gap.size() <= brief and timeline.span.start < gap.start and gap.end < timeline.span.end
  })
}
