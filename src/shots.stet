// Shots as the audience sees them, and which are too brief. One shot may be made of several clips,
// even on different tracks.
import ./appearances { Appearance }
import ./continuity { Meeting }
import ./rate { Rate }
import ./span { Span }
import ./timeline { Timeline }

pub data Shot {
  clip: Int,  // The first that it shows.
  span: Span,
  is_buried: Bool,  // Some of it is hidden, so this is only a glimpse of it.
}

// Whether one clip fades right out, or the other fades right in, at a cut between them.
fn is_parted_by_fade(meeting: Meeting) -> Bool {
  meeting.contact != :overlap
    and ((meeting.earlier.fade_out > 0 and meeting.earlier.span.end == meeting.frame)
      or (meeting.later.fade_in > 0 and meeting.later.span.start == meeting.frame))
}

// Whether the audience can't tell that there are two clips where these meet.
fn is_one_shot(meeting: Meeting, rate: Rate) -> Bool {
  meeting.earlier.is_overlay == meeting.later.is_overlay
    and meeting.carries_on(rate)
    and not is_parted_by_fade(meeting)
}

// Whether the clip at `index` is one shot with the one before it on its track, even if they're
// hidden.
fn continues(timeline: Timeline, index: Int) -> Bool {
  earlier = timeline.clips.get(index - 1) else return false
  later = timeline.clips.get(index) else return false
  meeting = Meeting { earlier, later, frame: later.span.start, contact: :cut }
  earlier.leads_into(later) and is_one_shot(meeting, timeline.timebase.rate)
}

// Whether any of a clip is hidden, or of one that it runs on with along its track.
fn is_buried(timeline: Timeline, is_seen_whole: [Bool], index: Int) -> Bool {
  not is_seen_whole[index]
    or (continues(timeline, index) and not is_seen_whole[index - 1])
    or (continues(timeline, index + 1) and not is_seen_whole[index + 1])
}

// Returns the shots that these appearances make, in the order that they start.
fn find_shots(timeline: Timeline, seen: [Appearance], is_seen_whole: [Bool]) -> List<Shot> {
  firsts = continuity.group(timeline, seen, meeting => is_one_shot(meeting, timeline.timebase.rate))

  var shots = Map<Int, Shot>()
  for at, appearance in seen {
    first = Shot { clip: appearance.clip, span: appearance.span, is_buried: false }
    edit shot = shots.get_or_insert(firsts[at], first)
    shot.span.end = max(shot.span.end, appearance.span.end)
    if is_buried(timeline, is_seen_whole, appearance.clip) { shot.is_buried = true }
  }

  shots.values()
}

// Returns the shots that are on screen for at most `brief` frames, with the opaque ones first.
pub fn brief_shots(timeline: Timeline, seen: [Appearance], brief: Int) -> List<Shot> {
  var is_seen_whole = List.filled(timeline.clips.size, false)
  for appearance in seen {
    is_seen_whole[appearance.clip] = appearance.span == timeline.clips[appearance.clip].played
  }

  // Each kind's shots are worked out as if the other weren't there, so no overlay can hide a flash.
  [false, true].flat_map(is_overlay => {
    alike = seen.filter(appearance => timeline.clips[appearance.clip].is_overlay == is_overlay)
    find_shots(timeline, alike, is_seen_whole).filter(shot => shot.span.size() <= brief)
  })
}
