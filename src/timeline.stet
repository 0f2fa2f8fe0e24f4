// An edit: its sources, and its clips once they've been checked and joined to their neighbors.
part proofs/timeline

import ./clip { Clip, as_written, dissolves_at_its_cut, is_unjoined }
import ./dissolves {
  Dissolve, has_dissolve_from_nothing, has_room, is_joined, join_dissolves, lists_dissolves, plays,
  plays_opaquely,
}
import ./invalid { Invalid }
import ./place { Place }
import ./placement { check_fades, check_placement, has_fade_in_dissolve, has_overlap, is_in_order }
import ./razor { frame_reached, is_anchored, join_razor_cuts }
import ./source { Source }
import ./span { Span }
import ./timecode { Frame, Timebase }

// Only `assemble` makes one, so every check can rely on these claims.
pub type Timeline {
  pub readonly timebase: Timebase,
  pub readonly span: Span,  // From its declared start to the end of its last clip.
  pub readonly sources: List<Frozen<Source>>,  // All that were declared, even if no clip uses them.
  pub readonly clips: List<Clip>,
  pub readonly dissolves: List<Dissolve>,
}
  claim @clips.size > 0 and @span.start < @span.end  // So no verdict is about nothing.
  claim is_in_order(@clips)
  claim every clip in @clips {
    @span.start <= clip.span.start and clip.span.end <= @span.end
  }
  claim any clip in @clips { clip.span.end == @span.end }
  claim lists_dissolves(@clips, @dissolves, @clips.size)
  claim every index in 0..@clips.size { is_joined(@clips, index) }
  claim every index in 0..@clips.size { is_anchored(@clips, index, @timebase.rate) }
  claim every clip in @clips { dissolves_at_its_cut(clip) }
  claim not has_fade_in_dissolve(@clips)

// Puts clips together that were written in any order.
pub fn Timeline.assemble(
  timebase: Timebase,
  start: Frame,
  take sources: List<Frozen<Source>>,
  take clips: List<Clip>,
) -> Timeline {
  proved require every clip in clips { is_unjoined(clip) }
  claim fails
    == ((old clips).size == 0
      or has_overlap(old clips)
      or has_dissolve_from_nothing(old clips)
      or has_fade_in_dissolve(old clips)
      or any clip in old clips { clip.span.start < start })

  claim if succeeds { result.timebase == timebase and result.span.start == start }
  claim if succeeds { result.sources == old sources }
  claim if succeeds {
    is_permutation(result.clips.map(clip => as_written(clip)), old clips)
  }

  if clips.is_empty() {
    fail Invalid { place: Place { line: 1 }, message: "the timeline has no clips" }
  }

  clips.sort_by(clip => (Int(clip.track.medium), clip.track.number, clip.span.start))
  end = check_placement(timebase, start, clips)
  check_fades(clips)
  dissolves = join_dissolves(edit clips)
  spec dissolved = clips
  join_razor_cuts(edit clips, timebase.rate)

  // A dissolve's room doesn't depend on the anchors.
  prove every index in 0..=clips.size { has_room(clips, index) == has_room(dissolved, index) }

  Timeline { timebase, span: Span { start, end }, sources, clips, dissolves }
}

// Returns the frames of the dissolve into the clip at `index`, if it has one that fits.
pub fn Timeline.dissolve_into(self, index: Int) -> Span? {
  claim result == if has_room(@clips, index) { @clips[index].dissolve } else { none }

  dissolve = try @dissolves.get(@dissolves.partition_point(each => each.incoming < index))
  if dissolve.incoming == index and dissolve.fits { dissolve.span } else { none }
}
