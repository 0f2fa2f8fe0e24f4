// What the proofs in reuse.stet need along the way.
part of reuse

// Whether a history has just the frames of a source that the appearances before `end` ran over,
// each with the last to do so.
spec fn is_up_to_date(
  past: History,
  timeline: Timeline,
  seen: [Appearance],
  name: Str,
  end: Int,
) -> Bool {
  every source_frame: Int {
    (every other: Int {
      if past.credits(source_frame, other) {
        0 <= other < min(end, seen.size)
          and is_on_screen(timeline.clips, seen[other])
          and runs_over(timeline, seen[other], name, source_frame)
      }
    })
      and every before in 0..end {
        if is_latest(timeline, seen, before, end, name, source_frame) {
          past.credits(source_frame, before)
        }
      }
  }
}

spec fn runs_over_all(timeline: Timeline, appearance: Appearance, footage: Span) -> Bool {
  is_on_screen(timeline.clips, appearance)
    and footage.start < footage.end
    and every source_frame in footage.start..footage.end {
      runs_over(timeline, appearance, timeline.clips[appearance.clip].source.name, source_frame)
    }
}

// Whether both appearances run over all of the footage, in one source.
spec fn is_real(timeline: Timeline, seen: [Appearance], recurrence: Recurrence) -> Bool {
  before = seen.get(recurrence.before) else return false
  again = seen.get(recurrence.again) else return false
  runs_over_all(timeline, before, recurrence.footage)
    and runs_over_all(timeline, again, recurrence.footage)
    and timeline.clips[before.clip].source.name == timeline.clips[again.clip].source.name
}

// Whether all that the appearance at `again` shows again has been found.
spec fn lists_recurrences(
  found: [Recurrence],
  timeline: Timeline,
  seen: [Appearance],
  again: Int,
) -> Bool {
  every before in 0..again {
    every source_frame: Int {
      if is_next(timeline, seen, before, again, source_frame) {
        any recurrence in found {
          recurrence.before == before
            and recurrence.again == again
            and recurrence.footage.start <= source_frame < recurrence.footage.end
        }
      }
    }
  }
}

spec fn is_listed_if_repeat(
  found: [Reuse],
  timeline: Timeline,
  passes: Passes,
  recurrence: Recurrence,
) -> Bool {
  if are_two_showings(timeline, passes, recurrence.before, recurrence.again) {
    any reuse in found {
      reuse.footage == recurrence.footage
        and reuse.before.clip == passes.seen[recurrence.before].clip
        and reuse.again.clip == passes.seen[recurrence.again].clip
    }
  }
}

proof fn lists_every_repeat(
  found: [Reuse],
  timeline: Timeline,
  passes: Passes,
  recurring: [Recurrence],
) {
  require every again in 0..passes.seen.size {
    lists_recurrences(recurring, timeline, passes.seen, again)
  }

  require every recurrence in recurring { is_listed_if_repeat(found, timeline, passes, recurrence) }
  claim every again in 0..passes.seen.size { lists_repeats(found, timeline, passes, again) }
}

// A clip that's seen without a break shows or skips every frame between its first and its last.
proof fn sees_all(timeline: Timeline, appearance: Appearance, footage: Span) {
  require runs_over_all(timeline, appearance, footage)
  claim every source_frame in footage.start..footage.end {
    any frame: Int { sees(timeline, appearance.clip, frame, source_frame) }
  } by {
    sees_by(timeline, appearance, appearance.span.end - 1, source_frame)
  }
}

proof fn sees_by(timeline: Timeline, appearance: Appearance, last: Int, source_frame: Int) {
  require is_on_screen(timeline.clips, appearance)

  spec clip = timeline.clips[appearance.clip]

  require appearance.span.start <= last < appearance.span.end
  require runs_over(timeline, appearance, clip.source.name, source_frame)
  require source_frame <= frame_shown(clip, last, timeline.timebase.rate)

  claim any frame: Int { sees(timeline, appearance.clip, frame, source_frame) }

  decreases last - appearance.span.start

  if last > appearance.span.start
      and source_frame <= frame_shown(clip, last - 1, timeline.timebase.rate) {
    sees_by(timeline, appearance, last - 1, source_frame)
  }
}
