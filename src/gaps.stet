// Brief holes in the picture and the sound. Longer ones are taken to be meant.
import ./clip { is_fading }
import ./dissolves { plays }
import ./span { Span, is_covered, uncovered }
import ./timeline { Timeline, played_as_written }

spec fn has_picture(timeline: Timeline, frame: Int) -> Bool {
  any index, clip in timeline.clips {
    clip.track.medium == :picture and not clip.is_overlay and plays(timeline.clips, index, frame)
  }
}

// Whether the screen goes black exactly at the start of `run`, and stays so exactly until its end.
pub spec fn is_black_run(timeline: Timeline, run: Span) -> Bool {
  timeline.span.start <= run.start < run.end <= timeline.span.end
    and (every frame in run.start..run.end { not has_picture(timeline, frame) })
    and (run.start == timeline.span.start or has_picture(timeline, run.start - 1))
    and (run.end == timeline.span.end or has_picture(timeline, run.end))
}

// Returns the runs of at most `brief` frames on which no track has an opaque clip.
pub fn black_gaps(timeline: Timeline, brief: Int) -> List<Span> {
  // A gap that an opaque clip covers, on any track, is never reported as black.
  claim every gap in result {
    every clip in timeline.clips {
      if clip.track.medium == :picture and not clip.is_overlay {
        clip.span.end <= gap.start or gap.end <= clip.span.start
      }
    }
  }

  // Nor is a fade, unless its clip is an overlay.
  claim every gap in result {
    every clip in timeline.clips {
      every frame in gap.start..gap.end {
        if clip.track.medium == :picture and is_fading(clip, frame) { clip.is_overlay }
      }
    }
  }

  claim every gap: Span {
    result.has(gap) == (is_black_run(timeline, gap) and gap.end - gap.start <= brief)
  }

  covered = timeline.clips.filter(clip => clip.is_opaque()).map(clip => clip.played)
  prove every frame: Int { is_covered(covered, frame) == has_picture(timeline, frame) } by {
    played_as_written(timeline)
  }

  gaps = uncovered(covered, timeline.span).filter(gap => gap.size() <= brief)
  prove every gap in gaps {
    every clip in timeline.clips {
      not has_picture(timeline, max(gap.start, clip.span.start)) or clip.span.start >= gap.end
    }
  }

  gaps
}

spec fn has_sound(timeline: Timeline, frame: Int) -> Bool {
  any index, clip in timeline.clips {
    clip.track.medium == :sound and plays(timeline.clips, index, frame)
  }
}

// Whether the sound stops exactly at the start of `run`, and comes back exactly at its end.
spec fn is_silent_run(timeline: Timeline, run: Span) -> Bool {
  timeline.span.start < run.start < run.end < timeline.span.end
    and (every frame in run.start..run.end { not has_sound(timeline, frame) })
    and has_sound(timeline, run.start - 1)
    and has_sound(timeline, run.end)
}

// Returns the runs of at most `brief` frames between two sounds on which no track has any.
pub fn silent_gaps(timeline: Timeline, brief: Int) -> List<Span> {
  claim every gap: Span {
    result.has(gap) == (is_silent_run(timeline, gap) and gap.end - gap.start <= brief)
  }

  covered = timeline.clips.filter(clip => not clip.is_picture()).map(clip => clip.played)
  prove every frame: Int { is_covered(covered, frame) == has_sound(timeline, frame) } by {
    played_as_written(timeline)
  }

  uncovered(covered, timeline.span).filter(gap => {
    gap.size() <= brief and timeline.span.start < gap.start and gap.end < timeline.span.end
  })
}
