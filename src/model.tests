// A slow model that looks at one frame at a time. It's written from README.md, and has its own
// description of a film, which never goes through the parser. It mustn't call the code that it's
// compared with.
import ./span { Span }

// So many frames take so many seconds.
pub data Rate { frames: Int, seconds: Int, is_drop: Bool = false }

pub fn Rate.per_second(self) -> Int { @frames.ceil_div(@seconds) }

// Drop-frame leaves out the first two numbers in 30 of a second, nine minutes in every ten.
fn Rate.left_out(self, minute: Int) -> Int {
  if @is_drop and minute % 10 != 0 { @per_second() / 30 * 2 } else { 0 }
}

fn Rate.frames_in(self, minute: Int) -> Int { 60 * @per_second() - @left_out(minute) }

// Counts off the hours, and then one minute at a time.
pub fn Rate.timecode(self, frame: Int) -> Text {
  in_hour = 6 * @frames_in(0) + 54 * @frames_in(1)
  var minutes = 0, rest = frame % in_hour
  while rest >= @frames_in(minutes) {
    rest -= @frames_in(minutes)
    minutes += 1
  }

  rest += @left_out(minutes)
  width = if @per_second() > 100 { "{@per_second() - 1}".size } else { 2 }
  clock =
    "{(frame / in_hour).zero_pad(2)}:{minutes.zero_pad(2)}:{(rest / @per_second()).zero_pad(2)}"
  "{clock}{if @is_drop { ";" } else { ":" }}{(rest % @per_second()).zero_pad(width)}"
}

// Returns the first frame of a minute.
pub fn Rate.start_of(self, minute: Int) -> Int {
  var frame = 0
  for earlier in 0..minute { frame += @frames_in(earlier) }
  frame
}

// A still's rate and frames are only for making up `from`s, which have to make no difference.
pub data Source {
  name: Text,
  rate: Rate,
  recorded: Span,
  slate: Text?,
  clap: Int,
  is_still: Bool = false,
}

// `lead` is none if it isn't written.
pub data Dissolve { length: Int, lead: Int? }

pub data Clip {
  line: Int,
  name: Text? = none,  // What it's called in a film with EDLs, where `line` only gives its order.
  track: Text,
  source: Source,
  span: Span,
  from: Int,
  is_overlay: Bool,
  is_wild: Bool,
  dissolve: Dissolve?,
  fade_in: Int = 0,
  fade_out: Int = 0,
}

// The clips go by track and then by time.
pub data Film { rate: Rate, start: Int, sources: List<Source>, clips: List<Clip> }

pub fn Film.end(self) -> Int { @clips.map(clip => clip.span.end).max() else @start }

pub fn Clip.is_sound(self) -> Bool { @track.starts_with("A") }

pub fn Clip.dissolve_frames(self) -> Span? {
  dissolve = try @dissolve
  start = @span.start - (dissolve.lead else dissolve.length / 2)
  Span { start, end: start + dissolve.length }
}

pub fn is_in(span: Span, frame: Int) -> Bool { span.start <= frame < span.end }

pub fn clip_before(film: Film, clip: Clip) -> Clip? {
  film.clips.first_where(other => other.track == clip.track and other.span.end == clip.span.start)
}

// Returns the frames of the dissolve into a clip, if it has one that fits.
pub fn fitting_dissolve(film: Film, clip: Clip) -> Span? {
  span = try clip.dissolve_frames()
  before = try clip_before(film, clip)
  if span.start < before.span.start or span.end > clip.span.end { return none }
  if fitting_dissolve(film, before) is some(earlier) and earlier.end > span.start { return none }

  span
}

pub fn is_fading(clip: Clip, frame: Int) -> Bool {
  is_in(clip.span, frame)
    and (frame - clip.span.start < clip.fade_in or clip.span.end - frame <= clip.fade_out)
}

// Whether a clip's fades are too long for it, or share a frame or a cut with a dissolve.
pub fn has_bad_fade(film: Film, clip: Clip) -> Bool {
  if clip.fade_in + clip.fade_out > clip.span.end - clip.span.start { return true }
  for other in film.clips {
    dissolve = other.dissolve_frames() else continue
    if other.track != clip.track { continue }
    if clip.fade_in > 0 and other.span == clip.span { return true }
    if clip.fade_out > 0 and other.span.start == clip.span.end { return true }
    for frame in dissolve.start..dissolve.end {
      if is_fading(clip, frame) { return true }
    }
  }

  false
}

// Returns what a track plays at a frame: nothing, a clip, or the two clips of a dissolve.
fn playing(film: Film, track: Str, frame: Int) -> List<Clip> {
  on_track = film.clips.filter(clip => clip.track == track)
  for clip in on_track {
    if fitting_dissolve(film, clip) is some(span) and is_in(span, frame) {
      return [clip_before(film, clip) else panic("a dissolve that fits has one"), clip]
    }
  }

  on_track.filter(clip => is_in(clip.span, frame))
}

// Paints the tracks from the bottom up, and returns the clips that are left, from the top down.
pub fn visible(film: Film, frame: Int) -> List<Clip> {
  var screen = List<Clip>()
  for number in 1..=10 {
    layer = playing(film, "V{number}", frame)

    screen = if layer.is_empty() or layer.any(clip => clip.is_overlay or is_fading(clip, frame)) {
      layer + screen
    } else {
      layer
    }
  }

  screen
}

// Returns the longest runs of the timeline's frames that pass a test.
fn runs(film: Film, passes: fn(Int) -> Bool) -> List<Span> {
  var found = List<Span>()
  for frame in film.start..film.end() {
    if not passes(frame) { continue }
    if edit found.last() is some(last) and last.end == frame {
      last.end += 1
    } else {
      found.push(Span { start: frame, end: frame + 1 })
    }
  }

  found
}

pub fn black_gaps(film: Film, brief: Int) -> List<Span> {
  runs(film, frame => visible(film, frame).all(clip => clip.is_overlay))
    .filter(run => run.end - run.start <= brief)
}

fn is_heard(film: Film, frame: Int) -> Bool {
  film.clips.any(clip => clip.is_sound() and is_in(clip.span, frame))
}

pub fn silent_gaps(film: Film, brief: Int) -> List<Span> {
  runs(film, frame => not is_heard(film, frame)).filter(run => {
    run.end - run.start <= brief and is_heard(film, run.start - 1) and is_heard(film, run.end)
  })
}

// The source's position as a timeline frame starts, as a fraction of source frames.
fn position(film: Film, clip: Clip, frame: Int) -> (Int, Int) {
  (edit_rate, source_rate) = (film.rate, clip.source.rate)
  below = edit_rate.frames * source_rate.seconds
  var start = clip.from * below
  if clip_before(film, clip) is some(before) and before.source == clip.source {
    reached = position(film, before, clip.span.start).0
    if start <= reached < start + below { start = reached }
  }

  (start + (frame - clip.span.start) * edit_rate.seconds * source_rate.frames, below)
}

// Returns the line of the clip that this one would be part of, but for razor cuts.
fn uncut_line(film: Film, clip: Clip) -> Int {
  before = clip_before(film, clip) else return clip.line
  plays_on =
    before.source == clip.source and frame_shown(film, before, clip.span.start) == clip.from
  if plays_on { uncut_line(film, before) } else { clip.line }
}

pub fn frame_shown(film: Film, clip: Clip, frame: Int) -> Int {
  (above, below) = position(film, clip, frame)
  above.floor_div(below)
}

pub fn has_footage(film: Film, clip: Clip, span: Span) -> Bool {
  if clip.source.is_still { return true }

  recorded = clip.source.recorded
  for frame in span.start..span.end {
    if not recorded.start <= frame_shown(film, clip, frame) < recorded.end { return false }

    (above, below) = position(film, clip, frame + 1)
    if clip.is_sound() and above > recorded.end * below { return false }
  }

  true
}

// Returns how many source frames a clip reaches before the start of its recording, and past the
// end.
pub fn lacks(film: Film, clip: Clip, span: Span) -> (Int, Int) {
  if clip.source.is_still { return (0, 0) }

  var before = 0, after = 0
  for frame in span.start..span.end {
    shown = frame_shown(film, clip, frame)
    (above, below) = position(film, clip, frame + 1)
    end = if clip.is_sound() { above.ceil_div(below) } else { shown + 1 }
    before = max(before, clip.source.recorded.start - shown)
    after = max(after, end - clip.source.recorded.end)
  }

  (before, after)
}

pub fn has_overlong_dissolve(film: Film, clip: Clip) -> Bool {
  if clip.dissolve is none { return false }
  span = fitting_dissolve(film, clip) else return true
  before = clip_before(film, clip) else panic("a dissolve that fits has one")
  not has_footage(film, before, span) or not has_footage(film, clip, span)
}

// A run of frames on which a clip is visible. Those that go together have the same `group`.
type Sighting { clip: Clip, span: Span, group: Int }

// Whether a clip leads another of its source by both a source frame and a timeline frame.
fn is_a_frame_ahead(film: Film, clip: Clip, other: Clip, frame: Int) -> Bool {
  (here, below) = position(film, clip, frame)
  here >= position(film, other, frame).0 + below and here >= position(film, other, frame + 1).0
}

// Whether a clip would be visible on a frame, if there were no razor cuts. Only the clips that
// pass `counts` are looked at.
fn is_seen_uncut(film: Film, clip: Clip, frame: Int, counts: fn(Clip) -> Bool) -> Bool {
  visible(film, frame)
    .any(other => counts(other) and uncut_line(film, other) == uncut_line(film, clip))
}

fn carries_on(film: Film, earlier: Sighting, later: Sighting, counts: fn(Clip) -> Bool) -> Bool {
  cut = later.span.start
  if earlier.clip.source.name != later.clip.source.name { return false }
  if later.clip.source.is_still { return earlier.span.end >= cut }

  would_overlap = earlier.span.end == cut
    and (is_seen_uncut(film, earlier.clip, cut, counts)
      or is_seen_uncut(film, later.clip, cut - 1, counts))
  if is_in(earlier.span, cut) or would_overlap {
    return not is_a_frame_ahead(film, earlier.clip, later.clip, cut)
      and not is_a_frame_ahead(film, later.clip, earlier.clip, cut)
  }

  cuts_unseen(film, earlier, later)
}

fn cuts_unseen(film: Film, earlier: Sighting, later: Sighting) -> Bool {
  cut = later.span.start
  if earlier.clip.source.name != later.clip.source.name { return false }
  if later.clip.source.is_still { return earlier.span.end == cut }

  (due, shown) = (frame_shown(film, earlier.clip, cut), frame_shown(film, later.clip, cut))
  last = frame_shown(film, earlier.clip, cut - 1)
  earlier.span.end == cut and (shown == due or shown == last + 1 or last < shown < due)
}

// Whether the earlier sighting fades right out, or the later one fades right in, where they meet.
fn fades_between(earlier: Sighting, later: Sighting) -> Bool {
  cut = later.span.start
  fades_out = earlier.clip.fade_out > 0 and earlier.clip.span.end == cut
  fades_in = later.clip.fade_in > 0 and later.clip.span.start == cut
  not is_in(earlier.span, cut) and (fades_out or fades_in)
}

// Groups the sightings that pass a test.
fn sightings(film: Film, go_together: fn(Sighting, Sighting) -> Bool) -> List<Sighting> {
  var found = List<Sighting>()
  for frame in film.start..film.end() {
    for clip in visible(film, frame) {
      match found.find_where(seen => seen.clip.line == clip.line and seen.span.end == frame) {
        some(index) => found[index].span.end += 1
        none => found.push(Sighting {
          clip,
          span: Span { start: frame, end: frame + 1 },
          group: found.size,
        })
      }
    }
  }

  for later in 0..found.size {
    for earlier in 0..later {
      if not go_together(found[earlier], found[later]) { continue }
      (a, b) = (found[earlier].group, found[later].group)
      for edit seen in found {
        if seen.group == max(a, b) { seen.group = min(a, b) }
      }
    }
  }

  found
}

fn can_be_one_shot(earlier: Sighting, later: Sighting) -> Bool {
  earlier.clip.is_overlay == later.clip.is_overlay and not fades_between(earlier, later)
}

// Whether a sighting's shot is on its track, but hidden, on the frame before it or the one
// after.
fn goes_on_unseen(film: Film, seen: Sighting) -> Bool {
  [seen.span.start - 1, seen.span.end].any(frame => {
    playing(film, seen.clip.track, frame).any(clip => {
      hidden = Sighting { clip, span: clip.span, group: 0 }
      is_next = clip.span.start == seen.span.end
        and cuts_unseen(film, seen, hidden)
        and can_be_one_shot(seen, hidden)
      is_previous = clip.span.end == seen.span.start
        and cuts_unseen(film, hidden, seen)
        and can_be_one_shot(hidden, seen)
      not visible(film, frame).has(clip) and (clip == seen.clip or is_next or is_previous)
    })
  })
}

// Returns each brief shot's first line, its frames, and whether any of it is buried.
pub fn brief_shots(film: Film, brief: Int) -> List<(Int, Span, Bool)> {
  all = sightings(film, (earlier, later) => {
    can_be_one_shot(earlier, later)
      and carries_on(film, earlier, later, clip => clip.is_overlay == later.clip.is_overlay)
  })

  var found = List<(Int, Span, Bool)>()
  for shot, first in all {
    parts = all.filter(seen => seen.group == shot)
    [span] = runs(film, frame => parts.any(seen => is_in(seen.span, frame))) else continue
    if span.end - span.start > brief { continue }

    found.push((first.clip.line, span, parts.any(seen => goes_on_unseen(film, seen))))
  }

  found
}

// `again` and `before` are each a clip's line and a timeline frame.
pub data Repeat { footage: Span, again: (Int, Int), before: (Int, Int) }

// Returns the line and the timeline frame at which a sighting gets to a source frame, if it does.
fn reaches(film: Film, seen: Sighting, source_frame: Int) -> (Int, Int)? {
  if frame_shown(film, seen.clip, seen.span.start) > source_frame { return none }
  for frame in seen.span.start..seen.span.end {
    if frame_shown(film, seen.clip, frame) >= source_frame { return (seen.clip.line, frame) }
  }

  none
}

// Returns the position of the sighting that this one would be part of, but for razor cuts.
fn uncut_position(film: Film, all: [Sighting], index: Int) -> Int {
  earlier = all[..index].find_where(other => {
    other.span.end >= all[index].span.start
      and uncut_line(film, other.clip) == uncut_line(film, all[index].clip)
  })

  if earlier is some(at) { uncut_position(film, all, at) } else { index }
}

// Whether two clips of a source would ever be seen together in step, if there were no razor cuts.
fn are_copies(film: Film, a: Clip, b: Clip) -> Bool {
  if is_a_frame_ahead(film, a, b, film.start) or is_a_frame_ahead(film, b, a, film.start) {
    return false
  }

  not runs(film, frame => [a, b].all(clip => is_seen_uncut(film, clip, frame, _ => true)))
    .is_empty()
}

pub fn repeats(film: Film) -> List<Repeat> {
  by_start = sightings(film, (earlier, later) => carries_on(film, earlier, later, _ => true))
  all = List
    .filled_by(by_start.size, index => index)
    .sorted_by(index => uncut_position(film, by_start, index))
    .map(index => by_start[index])
  var found = List<Repeat>()
  for index, seen in all {
    if seen.clip.source.is_still { continue }

    var open: Int? = none  // The sighting that the previous source frame repeated.
    for source_frame in seen.clip.source.recorded.start..seen.clip.source.recorded.end {
      again = reaches(film, seen, source_frame) else continue
      latest = all[..index].find_last_where(other => {
        other.clip.source.name == seen.clip.source.name
          and reaches(film, other, source_frame) is not none
      })

      if latest is some(at)
          and all[at].group != seen.group
          and uncut_line(film, all[at].clip) != uncut_line(film, seen.clip)
          and not are_copies(film, all[at].clip, seen.clip) {
        if open == latest {
          found[found.size - 1].footage.end += 1
        } else {
          before = reaches(film, all[at], source_frame) else panic("it was found by this")
          found.push(Repeat {
            footage: Span { start: source_frame, end: source_frame + 1 },
            again,
            before,
          })
        }
      }

      open = latest
    }
  }

  found
}

// The sound is late by a fraction of timeline frames, which is in its lowest terms.
pub data Verdict { picture_line: Int, is_out_of_sync: Bool, frames_late: (Int, Int) }

pub fn lowest_terms(above: i128, below: i128) -> (Int, Int) {
  var common = below, rest = above.abs()
  while rest != 0 { (common, rest) = (rest, common % rest) }
  (Int(above / common), Int(below / common))
}

// Returns the seconds since the clap that a clip has reached at a frame, as a fraction.
fn since_clap(film: Film, clip: Clip, frame: Int) -> (i128, i128) {
  (above, below) = position(film, clip, frame)
  rate = clip.source.rate
  (i128(above - clip.source.clap * below) * rate.seconds, i128(below) * rate.frames)
}

fn judge(film: Film, sound: Clip, picture: Clip, frame: Int) -> Verdict {
  (heard, heard_below) = since_clap(film, sound, frame)
  (seen, seen_below) = since_clap(film, picture, frame)
  behind = seen * heard_below - heard * seen_below
  rate = film.rate
  is_out_of_sync = [rate, sound.source.rate, picture.source.rate].all(counted => {
    behind.abs() * 2 * counted.frames > heard_below * seen_below * counted.seconds
  })

  frames_late = lowest_terms(behind * rate.frames, heard_below * seen_below * rate.seconds)
  Verdict { picture_line: picture.line, is_out_of_sync, frames_late }
}

fn share_a_slate(a: Source, b: Source) -> Bool {
  a.slate is some(ours) and b.slate is some(theirs) and ours.equals_no_case_ascii(theirs)
}

// Returns the slate of a sound that can't be checked because no other source has it.
pub fn lone_slate(film: Film, sound: Clip) -> Text? {
  if sound.is_wild or film.clips.any(clip => not clip.is_sound() and clip.source == sound.source) {
    return none
  }

  if film.sources.count(source => share_a_slate(source, sound.source)) > 1 { return none }
  sound.source.slate
}

// Returns none if there's nothing to judge a sound by at this frame.
fn verdict_at(film: Film, sound: Clip, frame: Int) -> Verdict? {
  var verdicts = List<Verdict>()
  for picture in visible(film, frame) {
    is_same_take = sound.source == picture.source or share_a_slate(sound.source, picture.source)
    if is_same_take and not sound.is_wild { verdicts.push(judge(film, sound, picture, frame)) }
  }

  verdicts.sorted_by(verdict => verdict.is_out_of_sync).first()
}

// Returns a verdict for each frame of each sound.
pub fn sync_verdicts(film: Film) -> List<Verdict?> {
  var found = List<Verdict?>()
  for sound in film.clips.filter(clip => clip.is_sound()) {
    for frame in sound.span.start..sound.span.end { found.push(verdict_at(film, sound, frame)) }
  }

  found
}

// Returns the longest runs of a sound's frames that have the same verdict.
pub fn verdict_runs(film: Film, sound: Clip) -> List<(Span, Verdict?)> {
  var found = List<(Span, Verdict?)>()
  for frame in sound.span.start..sound.span.end {
    verdict = verdict_at(film, sound, frame)
    if edit found.last() is some(last) and last.1 == verdict {
      last.0.end += 1
    } else {
      found.push((Span { start: frame, end: frame + 1 }, verdict))
    }
  }

  found
}

// Returns the runs of frames on which a sound is out of sync, and isn't in a crossfade that fits.
pub fn slips(film: Film, sound: Clip) -> List<(Span, Verdict)> {
  var found = List<(Span, Verdict)>()
  for (span, judged) in verdict_runs(film, sound) {
    verdict = judged else continue
    if not verdict.is_out_of_sync { continue }

    unmixed =
      runs(film, frame => is_in(span, frame) and playing(film, sound.track, frame).size == 1)
    for run in unmixed { found.push((run, verdict)) }
  }

  found
}
