// Shots as the audience sees them. A cut that carries on with the same footage can't be seen unless
// a fade meets it, so one shot may be made of several clips, even on different tracks. A pass is
// one run through some footage, whatever its fades, along with any insets of it that keep step.
import graph
import ./flatten { Stretch, is_flattened, is_seen, shows_what_is_seen }
import ./rate { Rate }
import ./span { Span }
import ./timeline { Clip, Timeline, UncutClip }

// An unbroken run of frames on which a clip is visible.
pub data Appearance {
  clip: Int,  // Its position in the timeline's `clips`.
  span: Span,

  // Appearances are numbered as they start. These are its own number, and those of others.
  number: Int,
  uncut: Int,  // The first of those that would be one with it, but for razor cuts.
  shot: Int,   // The first in the same shot.
  pass: Int,   // The first in the same pass.
}

// Whether an appearance has some frames, and its clip is seen on all of them.
pub spec fn is_on_screen(clips: [Clip], appearance: Appearance) -> Bool {
  0 <= appearance.clip < clips.size
    and appearance.span.start < appearance.span.end
    and every frame in appearance.span.start..appearance.span.end {
      is_seen(clips, appearance.clip, frame)
    }
}

pub spec fn are_seen(clips: [Clip], found: [Appearance]) -> Bool {
  every appearance in found { is_on_screen(clips, appearance) }
}

pub spec fn appears(found: [Appearance], clip: Int, frame: Int) -> Bool {
  any appearance in found {
    appearance.clip == clip and appearance.span.start <= frame < appearance.span.end
  }
}

// Whether each clip's entry is the position of one of its appearances that reaches `frame`.
spec fn are_open(by_clip: Map<Int, Int>, found: [Appearance], frame: Int) -> Bool {
  every clip, index in by_clip {
    0 <= index < found.size and found[index].clip == clip and found[index].span.end >= frame
  }
}

// Whether a cut leaves the footage running.
fn is_seamless(outgoing: Clip, incoming: Clip, cut: Int, rate: Rate) -> Bool {
  outgoing.source.name == incoming.source.name
    and outgoing.carries_on_with(incoming.source_frame(cut, rate), cut, rate)
}

// Whether two clips that play together are less than a frame apart, at the slower of their source's
// rate and the timeline's. That's the same on every frame, however each is rounded. Clips of a
// still are never apart.
pub fn is_in_step(a: Clip, b: Clip, rate: Rate) -> Bool {
  if a.source.name != b.source.name { return false }
  if a.source.is_still() { return true }

  // These count in ticks, which are short enough that every frame at either rate starts on one.
  source_frame = rate.frames * a.source.timebase.rate.seconds
  timeline_frame = a.source.timebase.rate.frames * rate.seconds
  apart = i128(a.anchor.from - b.anchor.from) * source_frame
    - i128(a.anchor.at - b.anchor.at) * timeline_frame
  apart.abs() < max(source_frame, timeline_frame)
}

// Whether a fade out ends on a cut, or a fade in starts on it.
fn has_fade_at(outgoing: Clip, incoming: Clip, cut: Int) -> Bool {
  (outgoing.fade_out > 0 and outgoing.span.end == cut)
    or (incoming.fade_in > 0 and incoming.span.start == cut)
}

// Calls `join` with each two appearances whose footage carries on at a cut, the earlier one first.
// `around` has those that were visible on the frame before, and then those that start at the cut.
fn for_each_join(
  timeline: Timeline,
  found: [Appearance],
  around: [Int],
  cut: Int,
  join: fn(Int, Int),
) {
  if around.size < 2 { return }
  (clips, rate) = (timeline.clips, timeline.timebase.rate)

  // No footage stops or starts at a razor cut, so clips that play through one have to be in step.
  var going_on = Set<UncutClip>()
  for index in around {
    if found[index].span.end > cut { going_on.add(clips[found[index].clip].uncut()) }
  }

  stops = around.map(index => not going_on.has(clips[found[index].clip].uncut()))
  var begun = Set<UncutClip>()
  for position, index in around {
    incoming = clips[found[index].clip]
    is_new = begun.add(incoming.uncut())
    if found[index].span.start < cut { continue }

    for other_position, other in around[..position] {
      outgoing = clips[found[other].clip]
      carries_on = if is_new and stops[other_position] {
        is_seamless(outgoing, incoming, cut, rate)
      } else {
        is_in_step(outgoing, incoming, rate)
      }

      if carries_on { join(other, index) }
    }
  }
}

// Which appearances go together, by their positions.
type Joins { uncut: graph.UnionFind, shots: graph.UnionFind, passes: graph.UnionFind }

// Joins the appearances that are `starting` on a frame to one another, and to the `earlier` ones
// that were visible on the frame before, wherever the footage carries on.
fn Joins.add(edit self, timeline: Timeline, found: [Appearance], starting: [Int], earlier: [Int]) {
  cut = found[starting.first() else return].span.start
  clips = timeline.clips
  around = earlier + starting
  var firsts = Map<UncutClip, Int>()
  for index in around {
    _ = @uncut.union(firsts.get_or_insert(clips[found[index].clip].uncut(), index), index)
  }

  for_each_join(timeline, found, around, cut, (other, index) => { _ = @passes.union(other, index) })

  // Each kind's shots are worked out as if the other weren't there, so no overlay can hide a flash.
  for is_overlay in [false, true] {
    alike = around.filter(index => clips[found[index].clip].is_overlay == is_overlay)
    for_each_join(timeline, found, alike, cut, (other, index) => {
      are_seen_together = found[other].span.end > cut
      if are_seen_together
          or not has_fade_at(clips[found[other].clip], clips[found[index].clip], cut) {
        _ = @shots.union(other, index)
      }
    })
  }
}

// Returns the appearances in the order that they start, and then from the top track down. One that
// only follows a razor cut comes right after the one that it continues.
pub fn appearances(timeline: Timeline, stretches: [Stretch]) -> List<Appearance> {
  proved require is_flattened(timeline, stretches)
  claim are_seen(timeline.clips, result)
  claim every clip in 0..timeline.clips.size {
    every frame in timeline.span.start..timeline.span.end {
      if is_seen(timeline.clips, clip, frame) { appears(result, clip, frame) }
    }
  }

  var found = List<Appearance>(), earlier_by_clip = Map<Int, Int>()
  var joins = Joins {
    uncut: graph.UnionFind.new(),
    shots: graph.UnionFind.new(),
    passes: graph.UnionFind.new(),
  }

  spec var reached = timeline.span.start
  for at, stretch in stretches {
    invariant reached == if at == 0 { timeline.span.start } else { stretches[at - 1].span.end }
    invariant are_seen(timeline.clips, found) and are_open(earlier_by_clip, found, reached)
    invariant every appearance in found { appearance.span.end <= reached }

    // All that's seen before `reached` has been found.
    invariant every clip in 0..timeline.clips.size {
      every frame in timeline.span.start..reached {
        if is_seen(timeline.clips, clip, frame) { appears(found, clip, frame) }
      }
    }

    prove stretch.span.start == reached
      and reached < stretch.span.end
      and shows_what_is_seen(timeline.clips, stretch)
    var current_by_clip = Map<Int, Int>(), starting = List<Int>()
    for layer, clip in stretch.visible {
      invariant are_seen(timeline.clips, found) and are_open(earlier_by_clip, found, reached)
      invariant every _, index in earlier_by_clip { found[index].span.start <= reached }
      invariant every done in 0..timeline.clips.size {
        every frame in timeline.span.start..reached {
          if is_seen(timeline.clips, done, frame) { appears(found, done, frame) }
        }
      }

      invariant every done in stretch.visible[..layer] {
        every frame in reached..stretch.span.end { appears(found, done, frame) }
      }

      prove stretch.visible.has(clip) and is_seen(timeline.clips, clip, reached)
      if earlier_by_clip.get(clip) is some(index) {
        found[index].span.end = stretch.span.end
        current_by_clip[clip] = index
      } else {
        number = found.size
        current_by_clip[clip] = number
        starting.push(number)
        found.push(Appearance {
          clip,
          span: stretch.span,
          number,
          uncut: number,
          shot: number,
          pass: number,
        })
      }
    }

    joins.add(timeline, found, starting, earlier_by_clip.values())
    earlier_by_clip = current_by_clip
    spec reached = stretch.span.end
  }

  for edit appearance in found {
    appearance.uncut = joins.uncut.find(appearance.uncut)
    appearance.shot = joins.shots.find(appearance.shot)
    appearance.pass = joins.passes.find(appearance.pass)
  }

  found.sort_by(appearance => appearance.uncut)
  found
}

pub data Shot {
  clip: Int,  // The first that it shows.
  span: Span,
  is_buried: Bool,  // Some of it is hidden, so this is only a glimpse of it.
}

// Whether the clip at `index` follows the one before it on its track with a cut that can't be seen.
fn continues(timeline: Timeline, index: Int) -> Bool {
  outgoing = timeline.clips.get(index - 1) else return false
  incoming = timeline.clips.get(index) else return false
  outgoing.leads_into(incoming)
    and outgoing.is_overlay == incoming.is_overlay
    and is_seamless(outgoing, incoming, incoming.span.start, timeline.timebase.rate)
    and not has_fade_at(outgoing, incoming, incoming.span.start)
}

// Whether any of a clip is hidden, or of one that it runs on with along its track.
fn is_buried(timeline: Timeline, is_seen_whole: [Bool], index: Int) -> Bool {
  not is_seen_whole[index]
    or (continues(timeline, index) and not is_seen_whole[index - 1])
    or (continues(timeline, index + 1) and not is_seen_whole[index + 1])
}

// Returns the shots that are on screen for at most `brief` frames.
pub fn brief_shots(timeline: Timeline, seen: [Appearance], brief: Int) -> List<Shot> {
  var is_seen_whole = List.filled(timeline.clips.size, false)
  for appearance in seen {
    is_seen_whole[appearance.clip] = appearance.span == timeline.clips[appearance.clip].played
  }

  // A razor cut can part two shots, so the order of `seen` may not put a shot's start first.
  var shots = Map<Int, Shot>()
  for appearance in seen.sorted_by(each => each.number) {
    first = Shot { clip: appearance.clip, span: appearance.span, is_buried: false }
    edit shot = shots.get_or_insert(appearance.shot, first)
    shot.span.end = max(shot.span.end, appearance.span.end)
    if is_buried(timeline, is_seen_whole, appearance.clip) { shot.is_buried = true }
  }

  shots.values().filter(shot => shot.span.size() <= brief)
}
