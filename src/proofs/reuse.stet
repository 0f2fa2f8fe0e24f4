// What the proofs in reuse.stet need along the way.
part of reuse

// Whether a history has just the frames of a source that the appearances before `end` ran over,
// each with the last to do so.
spec fn is_up_to_date(
  past: History,
  timeline: Timeline,
  seen: [Appearance],
  name: Str,
  end: Int,
) -> Bool {
  every source_frame: Int {
    (every other: Int {
      if past.credits(source_frame, other) {
        0 <= other < min(end, seen.size)
          and is_on_screen(timeline.clips, seen[other])
          and runs_over(timeline, seen[other], name, source_frame)
      }
    })
      and every before in 0..end {
        if is_latest(timeline, seen, before, end, name, source_frame) {
          past.credits(source_frame, before)
        }
      }
  }
}

spec fn runs_over_all(timeline: Timeline, appearance: Appearance, footage: Span) -> Bool {
  is_on_screen(timeline.clips, appearance)
    and footage.start < footage.end
    and every source_frame in footage.start..footage.end {
      runs_over(timeline, appearance, timeline.clips[appearance.clip].source.name, source_frame)
    }
}

// A clip that's seen without a break shows or skips every frame between its first and its last.
proof fn sees_all(timeline: Timeline, appearance: Appearance, footage: Span) {
  require runs_over_all(timeline, appearance, footage)
  claim every source_frame in footage.start..footage.end {
    any frame: Int { sees(timeline, appearance.clip, frame, source_frame) }
  } by {
    sees_by(timeline, appearance, appearance.span.end - 1, source_frame)
  }
}

proof fn sees_by(timeline: Timeline, appearance: Appearance, last: Int, source_frame: Int) {
  require is_on_screen(timeline.clips, appearance)

  spec clip = timeline.clips[appearance.clip]

  require appearance.span.start <= last < appearance.span.end
  require runs_over(timeline, appearance, clip.source.name, source_frame)
  require source_frame <= frame_shown(clip, last, timeline.timebase.rate)

  claim any frame: Int { sees(timeline, appearance.clip, frame, source_frame) }

  decreases last - appearance.span.start

  if last > appearance.span.start
      and source_frame <= frame_shown(clip, last - 1, timeline.timebase.rate) {
    sees_by(timeline, appearance, last - 1, source_frame)
  }
}
