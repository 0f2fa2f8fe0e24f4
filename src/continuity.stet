// Where footage carries on from one appearance to another. Shots and passes are both made of
// appearances that are joined in this way. Each list of them here is in the order that they start.
import graph
import ./appearances { Appearance }
import ./clip { Clip }
import ./rate { Rate }
import ./timeline { Timeline }
import ./track { Track }

// Whether a cut leaves the footage running.
fn is_seamless(outgoing: Clip, incoming: Clip, cut: Int, rate: Rate) -> Bool {
  outgoing.source.name == incoming.source.name
    and outgoing.carries_on_with(incoming.source_frame(cut, rate), cut, rate)
}

// Whether two clips that play together are less than a frame apart, at the slower of their source's
// rate and the timeline's. That's the same on every frame, however each is rounded. Clips of a
// still are never apart.
pub fn is_in_step(a: Clip, b: Clip, rate: Rate) -> Bool {
  if a.source.name != b.source.name { return false }
  if a.source.is_still() { return true }

  // These count in ticks, which are short enough that every frame at either rate starts on one.
  source_frame = rate.frames * a.source.timebase.rate.seconds
  timeline_frame = a.source.timebase.rate.frames * rate.seconds
  apart = i128(a.anchor.from - b.anchor.from) * source_frame
    - i128(a.anchor.at - b.anchor.at) * timeline_frame
  apart.abs() < max(source_frame, timeline_frame)
}

pub type Contact =
  | cut        // One goes off screen just as the other comes on.
  | razor_cut  // So it seems, but only because a razor has cut one of them, which plays on.
  | overlap    // They're seen together.

// Two clips, on the frame where the later one comes on screen.
pub data Meeting { earlier: read Clip, later: read Clip, frame: Int, contact: Contact }

// No footage stops or starts at a razor cut, so clips that meet at one have to be in step, just as
// if they were seen together. This is inline because it runs for each pair of layers.
pub inline fn Meeting.carries_on(self, rate: Rate) -> Bool {
  match @contact {
    :cut => is_seamless(@earlier, @later, @frame, rate)
    :razor_cut | :overlap => is_in_step(@earlier, @later, rate)
  }
}

// The appearance that there would be, but for razor cuts.
pub data UncutAppearance {
  first: Int,  // The position of its first piece.
  end: Int,    // Where its last piece ends.
}

// Returns the one that each appearance is a piece of.
pub fn uncut_appearances(clips: [Clip], seen: [Appearance]) -> List<UncutAppearance> {
  var firsts = List<Int>(), ends = seen.map(appearance => appearance.span.end)

  // Nothing else on a track comes between the pieces, so only the track's latest can be continued.
  var latest_by_track = Map<Track, Int>()
  for at, appearance in seen {
    clip = clips[appearance.clip]
    edit first = latest_by_track.get_or_insert(clip.track, at)
    if clips[seen[first].clip].uncut() != clip.uncut() or ends[first] < appearance.span.start {
      first = at
    }

    ends[first] = max(ends[first], appearance.span.end)
    firsts.push(first)
  }

  firsts.map(first => UncutAppearance { first, end: ends[first] })
}

// Puts two appearances of a source in one group wherever they meet and `joins` says so. Returns,
// for each, the position of the first in its group.
pub fn group(timeline: Timeline, seen: [Appearance], joins: fn(Meeting) -> Bool) -> List<Size> {
  clips = timeline.clips
  uncut = uncut_appearances(clips, seen)

  var groups = graph.UnionFind.new(), recent_by_source = Map<Str, List<Int>>()
  for later, appearance in seen {
    (clip, frame) = (clips[appearance.clip], appearance.span.start)
    edit recent = recent_by_source.get_or_insert(clip.source.name, [])

    // Those that have ended only need to be dropped once for each frame.
    if recent.last() is some(last) and seen[last].span.start < frame {
      recent.retain(earlier => seen[earlier].span.end >= frame)
    }

    for earlier in recent {
      contact: Contact = if seen[earlier].span.end > frame {
        :overlap
      } else if uncut[earlier].end == frame and uncut[later].first == later {
        :cut
      } else {
        :razor_cut
      }

      meeting = Meeting { earlier: clips[seen[earlier].clip], later: clip, frame, contact }
      if joins(meeting) { _ = groups.union(earlier, later) }
    }

    recent.push(later)
  }

  groups.labels(seen.size)
}
