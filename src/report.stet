// What `check` prints: each fault in words, in the order of the film.
import unicode
import ./appearances { Appearance, appearances, are_seen }
import ./clip { Clip }
import ./flatten { Stretch, flatten, is_flattened }
import ./footage { Overlong, Overrun }
import ./gaps
import ./passes { Passes }
import ./reuse { Reuse }
import ./shots
import ./slates
import ./slips
import ./span { Span }
import ./timeline { Timeline }
import ./wording { describe_offset }

pub type Kind = black | silence | flash | stray | reuse | slip | overrun | dissolve | slate

// A gap belongs to no clip.
pub type Fault { frame: Int, kind: Kind, clip: Clip?, detail: Text }

// Whether black is listed at the start of each brief run with no opaque picture, and nowhere else.
spec fn lists_black(faults: [Fault], timeline: Timeline, brief: Int) -> Bool {
  (every fault in faults {
    fault.kind != :black or any gap: Span {
      gap.start == fault.frame and gaps.is_black_run(timeline, gap) and gap.end - gap.start <= brief
    }
  })
    and every gap: Span {
      if gaps.is_black_run(timeline, gap) and gap.end - gap.start <= brief {
        any fault in faults { fault.kind == :black and fault.frame == gap.start }
      }
    }
}

// Whether each dissolve that can't be played as written is listed at its cut, and no other.
spec fn lists_dissolves(faults: [Fault], timeline: Timeline) -> Bool {
  (every fault in faults {
    fault.kind != :dissolve
      or any clip in timeline.clips { fault.clip == clip and fault.frame == clip.span.start }
  })
    and every index, clip in timeline.clips {
      (any fault in faults {
        fault.kind == :dissolve and fault.clip == clip and fault.frame == clip.span.start
      }) == (clip.dissolve is some(span) and not footage.is_playable(timeline, index, span))
    }
}

// Whether a slip is only listed where a sound has slipped, and is listed by each such frame.
spec fn lists_slips(faults: [Fault], timeline: Timeline) -> Bool {
  (every fault in faults {
    fault.kind != :slip or any index, sound in timeline.clips {
      fault.clip == sound and slips.has_slipped(timeline, index, fault.frame)
    }
  })
    and every index, sound in timeline.clips {
      every frame in sound.span.start..sound.span.end {
        if slips.has_slipped(timeline, index, frame) {
          any fault in faults {
            fault.kind == :slip and fault.clip == sound and fault.frame <= frame
          }
        }
      }
    }
}

// Whether reuse is only listed where the audience sees footage that it also sees in another clip.
spec fn lists_only_real_reuse(faults: [Fault], timeline: Timeline) -> Bool {
  every fault in faults {
    fault.kind != :reuse or any found: Reuse {
      found.again.frame == fault.frame
        and reuse.is_seen_twice(timeline, found)
        and fault.clip == timeline.clips[found.again.clip]
    }
  }
}

// Whether each sound that its slate leaves unchecked is listed at its start, and no other.
spec fn lists_slates(faults: [Fault], timeline: Timeline) -> Bool {
  (every fault in faults {
    fault.kind != :slate
      or (fault.clip is some(sound)
        and slates.is_unmatched(timeline, sound)
        and fault.frame == sound.span.start)
  })
    and every sound in timeline.clips {
      if slates.is_unmatched(timeline, sound) {
        any fault in faults { fault.kind == :slate and fault.clip == sound }
      }
    }
}

// Whether no still is listed as running out, or as reused.
spec fn spares_stills(faults: [Fault]) -> Bool {
  every fault in faults {
    if fault.kind is :overrun | :reuse { fault.clip is some(clip) and not clip.source.is_still() }
  }
}

// Returns a quarter of a second, rounded up to whole frames.
pub fn default_brief(timeline: Timeline) -> Int { timeline.timebase.per_second.ceil_div(4) }

fn frames(count: Int) -> Text { count.with_noun("frame") }

fn gap_faults(timeline: Timeline, brief: Int) -> List<Fault> {
  claim lists_black(result, timeline, brief)
  claim every fault in result { fault.kind is :black | :silence }

  black = gaps.black_gaps(timeline, brief).map(gap => {
    detail = "no opaque picture for {frames(gap.size())}"
    Fault { frame: gap.start, kind: :black, clip: none, detail }
  })

  silent = gaps.silent_gaps(timeline, brief).map(gap => {
    detail = "no sound for {frames(gap.size())}"
    Fault { frame: gap.start, kind: :silence, clip: none, detail }
  })

  black + silent
}

fn shot_faults(timeline: Timeline, seen: [Appearance], brief: Int) -> List<Fault> {
  claim every fault in result { fault.kind is :flash | :stray }

  shots.brief_shots(timeline, seen, brief).map(shot => {
    clip = timeline.clips[shot.clip]
    (name, length) = (clip.source.name, frames(shot.span.size()))
    if shot.is_buried {
      Fault {
        frame: shot.span.start,
        kind: :flash,
        clip,
        detail: "buried {name} shows for {length}",
      }
    } else {
      Fault { frame: shot.span.start, kind: :stray, clip, detail: "{name} lasts only {length}" }
    }
  })
}

fn reuse_faults(timeline: Timeline, seen: [Appearance]) -> List<Fault> {
  proved require are_seen(timeline.clips, seen)
  claim lists_only_real_reuse(result, timeline)
  claim every fault in result { fault.kind == :reuse }

  reuse.reused_footage(timeline, Passes(timeline, seen)).map(found => {
    clip = timeline.clips[found.again.clip]
    from = clip.source.timebase.format(found.footage.start)
    other = "{timeline.timebase.format(found.before.frame)} ({timeline.clips[found.before.clip].place.name()})"
    detail =
      "{frames(found.footage.size())} of {clip.source.name} from {from}, also seen at {other}"
    Fault { frame: found.again.frame, kind: :reuse, clip, detail }
  })
}

fn slip_faults(timeline: Timeline, stretches: [Stretch]) -> List<Fault> {
  proved require is_flattened(timeline, stretches)
  claim lists_slips(result, timeline)
  claim every fault in result { fault.kind == :slip }

  slips.slips(timeline, stretches).map(slip => {
    (sound, picture) = (timeline.clips[slip.sound], timeline.clips[slip.pairing.picture])
    detail =
      "{sound.source.name} is {describe_offset(slip.pairing.offset)} against {picture.source.name} "
        + "({picture.place.name()}), for {frames(slip.span.size())}"
    Fault { frame: slip.span.start, kind: :slip, clip: sound, detail }
  })
}

fn describe_overrun(overrun: Overrun) -> Text {
  name = overrun.clip.source.name
  var parts = List<Text>()
  if overrun.before > 0 {
    parts.push("{frames(overrun.before)} before the start of {name}")
  }

  if overrun.after > 0 { parts.push("{frames(overrun.after)} past the end of {name}") }
  "reaches {parts.join(" and ")}"
}

fn overrun_faults(timeline: Timeline) -> List<Fault> {
  claim spares_stills(result)
  claim every fault in result { fault.kind == :overrun }

  footage.clip_overruns(timeline).map(overrun => {
    detail = "the clip {describe_overrun(overrun)}"
    Fault { frame: overrun.clip.span.start, kind: :overrun, clip: overrun.clip, detail }
  })
}

fn describe_overlong(overlong: Overlong) -> Text {
  var parts = List<Text>()
  if not overlong.dissolve.fits { parts.push("is longer than its clips have room for") }
  if overlong.outgoing is some(overrun) { parts.push(describe_overrun(overrun)) }
  if overlong.incoming is some(overrun) { parts.push(describe_overrun(overrun)) }
  "the {overlong.dissolve.span.size()}-frame dissolve {parts.join(", and ")}"
}

// A dissolve is listed at its cut, since one that doesn't fit may start before the timeline does.
fn dissolve_faults(timeline: Timeline) -> List<Fault> {
  claim lists_dissolves(result, timeline)
  claim every fault in result { fault.kind == :dissolve }

  footage.overlong_dissolves(timeline).map(overlong => {
    clip = timeline.clips[overlong.dissolve.incoming]
    Fault { frame: clip.span.start, kind: :dissolve, clip, detail: describe_overlong(overlong) }
  })
}

fn slate_faults(timeline: Timeline) -> List<Fault> {
  claim lists_slates(result, timeline)
  claim every fault in result { fault.kind == :slate }

  slates.unmatched_sounds(timeline).map(sound => {
    slate = sound.source.slate else panic("only a sound with a slate is unmatched")
    detail = "no other source has slate {slate.written}, so {sound.source.name} can't be checked"
    Fault { frame: sound.span.start, kind: :slate, clip: sound, detail }
  })
}

// Sorts faults by where their clips are written, and then by track.
fn Fault.clip_order(self) -> ((Int, Int), (Int, Int)) {
  clip = @clip else return ((0, 0), (0, 0))
  (clip.place.order(), clip.track.order())
}

// A gap or a shot is a fault if it lasts at most `brief` frames.
pub fn find_faults(timeline: Timeline, brief: Int) -> List<Fault> {
  claim lists_black(result, timeline, brief)
  claim lists_dissolves(result, timeline)
  claim lists_slips(result, timeline)
  claim lists_only_real_reuse(result, timeline)
  claim lists_slates(result, timeline)
  claim spares_stills(result)
  claim every at in 1..result.size { result[at - 1].frame <= result[at].frame }

  stretches = flatten(timeline)
  seen = appearances(timeline, stretches)

  var faults = gap_faults(timeline, brief)
  faults.append(shot_faults(timeline, seen, brief))
  faults.append(reuse_faults(timeline, seen))
  faults.append(slip_faults(timeline, stretches))
  faults.append(overrun_faults(timeline))
  faults.append(dissolve_faults(timeline))
  faults.append(slate_faults(timeline))
  faults.sort_by(fault => (fault.frame, Int(fault.kind), fault.clip_order()))
  faults
}

fn Fault.cells(self, timeline: Timeline) -> List<Text> {
  (track, line) = match @clip {
    some(clip) => (clip.track.name(), clip.place.name())
    none => ("", "")
  }

  [timeline.timebase.format(@frame), @kind.name, track, line, @detail]
}

pub fn report(timeline: Timeline, faults: [Fault]) -> Text {
  lines = unicode.format_table(faults.map(fault => fault.cells(timeline)), [])
  count = if faults.is_empty() { "No faults" } else { faults.size.with_noun("fault") }
  "{lines}{count} in {frames(timeline.span.size())}.\n"
}
