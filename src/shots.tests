import random
import server/scenarios { CommandResult }
import ./appearances { appearances }
import ./flatten { flatten }
import ./main { run_tool }
import ./model { Film }
import ./samples
import ./writer

// Returns each brief shot's first line, its frames, and whether any of it is buried. They go by
// where they start, and then from the top track down.
fn outline(timeline: Timeline) -> List<(Int, Span, Bool)> {
  brief_shots(timeline, appearances(timeline, flatten(timeline)), 4)
    .sorted_by(shot => (shot.span.start, -timeline.clips[shot.clip].track.number, shot.clip))
    .map(shot => (timeline.clips[shot.clip].place.line, shot.span, shot.is_buried))
}

test "the brief shots match the model's" {
  (film, timeline) = samples.random_timeline(each(0..1000))
  expect outline(timeline) == model.brief_shots(film, 4)
}

// The overlays copy parts of the film's own clips, in step, as insets do.
test "tracks of overlays change no flash or stray in the opaque picture beneath them" {
  seed = each(0..1000)
  var rng = random.new(seed)
  var film = samples.random_film(seed, has_stills: each(false, true)).0
  var insets = ""
  for edit clip in film.clips { clip.is_overlay = false }

  text = writer.write(edit rng, edit film)
  for index, clip in film.clips.filter(clip => not clip.is_sound()) {
    at = rng.between(clip.span.start, clip.span.end - 1)
    insets += "\nV{11 + index} '{clip.source.name}' at {at} for {rng.between(1, 12)} "
      + "from {model.frame_shown(film, clip, at)} overlay"
  }

  last_line = text.lines().size
  expect outline(samples.parse_typed(text + insets)).filter(shot => shot.0 <= last_line)
    == outline(samples.parse_typed(text))
}

// Whether taking a clip away would change the opaque picture, by way of a dissolve or a razor cut.
fn shapes_the_picture(film: Film, clip: model.Clip) -> Bool {
  if not clip.is_overlay or clip.dissolve is not none { return true }
  next = film.clips.first_where(other => model.clip_before(film, other) == clip) else return false
  next.dissolve is not none
    or (next.source == clip.source and not clip.source.is_still and clip.source.rate != film.rate)
}

// Returns the track, the frames and the kind of each flash and stray in the opaque picture.
fn opaque_outline(take film: Film) -> List<(Text, Span, Bool)> {
  if film.clips.is_empty() { return [] }  // It had nothing but overlays, and would be refused.

  var rng = random.new(0)
  timeline = samples.parse_typed(writer.write(edit rng, edit film))
  outline(timeline).filter_map(((line, span, is_buried)) => {
    clip = film.clips.first_where(clip => clip.line == line) else panic("the film has this line")
    if clip.is_overlay { none } else { (clip.track, span, is_buried) }
  })
}

test "taking overlays away, from any track, changes no flash or stray in the opaque picture" {
  film = samples.random_film(each(0..1000), has_stills: each(false, true)).0
  bare = Film { ..film, clips: film.clips.filter(clip => shapes_the_picture(film, clip)) }
  expect opaque_outline(film) == opaque_outline(bare)
}

// At mixed rates, a brief clip can be in step with the one that it's cut from without carrying on
// from it, or the other way around.
test "an overlay that plays on through a cut doesn't change whether that cut is seen" {
  (timeline_rate, source_rate) = (each(samples.usual_rates), each(samples.usual_rates))
  (cut, step) = (each(20..25), each(-3..4))
  uncut = samples.at_rates(timeline_rate, source_rate, "V1 a at 0 for 40 from 0")
  from = uncut.clips[0].source_frame(cut, uncut.timebase.rate)
  opaque = "V2 a at 0 for {cut} from 0\nV1 a at {cut} for 3 from {from + step}\n"
  overlay = "V2 a at {cut} for 20 from {from} overlay"
  expect outline(samples.at_rates(timeline_rate, source_rate, opaque + overlay))
    == outline(samples.at_rates(timeline_rate, source_rate, opaque))
}

test "an overlay that leads up to a cut doesn't change whether that cut is seen" {
  (timeline_rate, source_rate, from) = each(("12", "60", 100), ("24", "60", 50), ("60", "24", 8))
  opaque = "V1 a at 17 for 3 from {each(0..=from)}\nV2 a at 20 for 20 from {from}\n"
  overlay = "V2 a at 0 for 20 from 0 overlay"
  expect outline(samples.at_rates(timeline_rate, source_rate, opaque + overlay))
    == outline(samples.at_rates(timeline_rate, source_rate, opaque))
}

test "a cut can be seen just if it goes back, stalls or skips more than playing on would" {
  (timeline_rate, source_rate, cut) =
    (each(samples.usual_rates), each(samples.usual_rates), each(20..32))
  first = "V1 a at 0 for {cut} from 0\n"
  uncut = samples.at_rates(timeline_rate, source_rate, first)
  last = uncut.clips[0].source_frame(cut - 1, uncut.timebase.rate)
  playing_on = uncut.clips[0].source_frame(cut, uncut.timebase.rate) - last
  for step in -2..8 {
    second = "V1 a at {cut} for 3 from {last + step}"
    is_stray = not outline(samples.at_rates(timeline_rate, source_rate, first + second)).is_empty()
    expect is_stray == (step < 0 or (step == 0 and playing_on > 0) or step > max(playing_on, 1))
  }
}

test "cuts that can't be seen change no flash or stray" {
  (whole, cut) = samples.whole_and_cut(
    each(0..1000),
    chance: each(0.3, 1.0),
    has_stills: each(false, true),
    cuts_fades: false,
  )
  expect outline(cut).map(shot => (shot.1, shot.2)) == outline(whole).map(shot => (shot.1, shot.2))
}

// The brief clip comes after the long one or before it. Either may have a fade at either end.
test "a brief clip that carries on with a long one is a stray just if a fade meets their cut" {
  (timeline_rate, source_rate) = (each(samples.usual_rates), each(samples.usual_rates))
  (name, track) = (each("a", "logo"), each("V1", "V2", "V3"))
  (cut, end) = each((20, 23), (3, 23))
  (first_fade, second_fade) = (each("", "fadein 2", "fadeout 2"), each("", "fadein 2", "fadeout 2"))

  first = "source logo still\nV2 {name} at 0 for {cut} from 0 {first_fade}\n"
  uncut = samples.at_rates(timeline_rate, source_rate, first)
  from = uncut.clips[0].source_frame(cut, uncut.timebase.rate)
  second = "{track} {name} at {cut} for {end - cut} from {from} {second_fade}"

  stray = if cut == 3 {
    (4, Span { start: 0, end: cut }, false)
  } else {
    (5, Span { start: cut, end }, false)
  }

  is_seen = first_fade == "fadeout 2" or second_fade == "fadein 2"
  expect outline(samples.at_rates(timeline_rate, source_rate, first + second))
    == if is_seen { [stray] } else { [] }
}

test "a shot that starts at a razor cut goes by its top clip, as any other does" {
  expect outline(samples.with_lines("""
    V1 a at 0 for 20 from 0 fadeout 4
    V1 a at 20 for 2 from 20
    V2 a at 20 for 3 from 20 fadein 2
    """))
    == [(7, Span { start: 20, end: 23 }, false)]
}

test "footage with razor cuts flashes between cutaways, and is a stray after its fade out"
    with scenarios {
  input = """
    timeline rate 24
    source a rate 24 length 1000
    source b rate 24 length 1000
    source c rate 24 length 1000
    V1 a at 0 for 30 from 0
    V1 a at 30 for 2 from 30
    V1 a at 32 for 40 from 32 fadeout 8
    V1 a at 72 for 2 from 72
    V2 b at 0 for 30 from 0
    V2 c at 32 for 20 from 0
    """
  stdout = """
    00:00:01:06  flash  V1  line 6  buried a shows for 2 frames
    00:00:03:00  stray  V1  line 8  a lasts only 2 frames
    2 faults in 74 frames.

    """

  expect run_tool("check -", input) == CommandResult { exit_code: 1, stdout }
}
