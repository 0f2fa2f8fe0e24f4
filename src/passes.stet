// A pass is one run through some footage, whatever its fades, along with any insets of it that keep
// step. Reuse is footage that's seen in one pass and then in another.
import ./appearances { Appearance }
import ./continuity
import ./timeline { Timeline }

pub type Passes {
  // These are in the order that they start, except that one that only follows a razor cut comes
  // right after the one that it continues. So a razor cut doesn't change which is the latest.
  pub readonly seen: List<Appearance>,
  pub readonly labels: List<Size>,  // One for each of `seen`. Those in a pass have the same.
}
  claim @labels.size == @seen.size

pub fn Passes.new(timeline: Timeline, seen: [Appearance]) -> Passes {
  // No appearance is lost, and none is made up.
  claim every appearance in seen { result.seen.has(appearance) }
  claim every appearance in result.seen { seen.has(appearance) }

  labels = continuity.group(timeline, seen, meeting => meeting.carries_on(timeline.timebase.rate))
  uncut = continuity.uncut_appearances(timeline.clips, seen)
  order = List.filled_by(seen.size, at => at).sorted_by(at => uncut[at].first)
  Passes { seen: order.map(at => seen[at]), labels: order.map(at => labels[at]) }
}
