import random
import server/scenarios { CommandResult }
import ./appearances { appearances }
import ./flatten { flatten }
import ./main { run_tool }
import ./model { Film }
import ./report { faults_of }
import ./samples
import ./writer

fn brief_shots_in(lines: Str) -> List<Text> { faults_of([:flash, :stray], lines) }

test "a buried shot flashes between two cutaways" {
  expect brief_shots_in("""
    V1 a at 0 for 60 from 0
    V2 b at 10 for 20 from 0
    V3 c at 32 for 27 from 0
    """)
    == ["30 flash: buried a shows for 2 frames", "59 flash: buried a shows for 1 frame"]
}

test "a buried shot is a flash even if it's cut where the cutaways are" {
  expect brief_shots_in("""
    V1 a at 0 for 30 from 0
    V1 a at 30 for 2 from 30
    V1 a at 32 for 28 from 32
    V2 b at 0 for 30 from 0
    V2 c at 32 for 28 from 0
    """)
    == ["30 flash: buried a shows for 2 frames"]
}

test "a short clip is a stray up to the limit, unless it's hidden" {
  clips = "V1 a at 0 for 7 from 0\nV1 b at 7 for 6 from 0\nV1 c at 13 for 20 from 0\n"
  expect brief_shots_in(clips) == ["7 stray: b lasts only 6 frames"]
  expect brief_shots_in(clips + "V2 a at 7 for 10 from 500").is_empty()
}

test "a short clip that carries on the same footage isn't a stray" {
  first = "V1 a at 0 for 20 from 100\n{each("V1", "V2")} a at 20 for 2 from"
  expect brief_shots_in(first + " 120").is_empty()
  expect brief_shots_in(first + " 121") == ["20 stray: a lasts only 2 frames"]
}

test "a short clip that starts with the very next frame isn't a stray, at another rate" {
  (rate, length, next) = each((12, 21, 11), (25, 24, 24), (60, 20, 48))
  expect brief_shots_in("""
    source d rate {rate} length 999
    V1 d at 0 for {length} from 0
    V1 d at {length} for 3 from {next}
    """)
    .is_empty()
}

test "what pops back after a fade out is a stray, even if the faded clip was partly buried" {
  expect brief_shots_in("""
    V1 a at 0 for 40 from 0 fadeout 8
    V1 a at 40 for 2 from 40
    V2 b at 10 for 10 from 0
    """)
    == ["40 stray: a lasts only 2 frames"]
}

test "a fade doesn't part clips that are seen together in step, or any but its own" {
  expect brief_shots_in("V2 a at 0 for 20 from 0 fadeout 2\nV1 a at 19 for 3 from 19").is_empty()
  expect brief_shots_in("V1 a at 0 for 3 from 0\nV2 a at 2 for 20 from 2 fadein 2").is_empty()
  expect brief_shots_in("""
    V1 a at 0 for 20 from 0
    V1 a at 20 for 2 from 20
    V2 b at 0 for 20 from 0 overlay fadeout 8
    """)
    .is_empty()
}

test "a title doesn't break up the shot beneath it, but can be a stray itself" {
  expect brief_shots_in("V1 a at 0 for 20 from 0\nV2 b at 2 for 3 from 0 overlay")
    == ["2 stray: b lasts only 3 frames"]
}

test "a buried shot flashes even if an inset of it is on screen, or has only just gone" {
  expect brief_shots_in("""
    V1 a at 0 for 100 from 0
    V2 b at 10 for 30 from 0
    V2 c at 42 for 30 from 0
    V3 a at 10 for {each(62, 30)} from 10 overlay
    """)
    == ["40 flash: buried a shows for 2 frames"]
}

test "an overlay isn't part of an opaque shot, on its own track or on another" {
  first = "V1 a at 0 for 20 from 0\n"
  expect brief_shots_in(first + "V1 a at 20 for 3 from 20 overlay")
    == ["20 stray: a lasts only 3 frames"]
  expect brief_shots_in(first + "V2 a at 5 for 3 from 5 overlay")
    == ["5 stray: a lasts only 3 frames"]
}

test "footage with razor cuts flashes between cutaways, and is a stray after its fade out"
    with scenarios {
  input = """
    timeline rate 24
    source a rate 24 length 1000
    source b rate 24 length 1000
    source c rate 24 length 1000
    V1 a at 0 for 30 from 0
    V1 a at 30 for 2 from 30
    V1 a at 32 for 40 from 32 fadeout 8
    V1 a at 72 for 2 from 72
    V2 b at 0 for 30 from 0
    V2 c at 32 for 20 from 0
    """
  stdout = """
    00:00:01:06  flash  V1  line 6  buried a shows for 2 frames
    00:00:03:00  stray  V1  line 8  a lasts only 2 frames
    2 faults in 74 frames.

    """

  expect run_tool("check -", input) == CommandResult { exit_code: 1, stdout }
}

test "a buried shot flashes through two fades" with scenarios {
  input = """
    timeline rate 24
    source harbor rate 24 length 500
    source nets rate 24 length 500
    source gulls rate 24 length 500
    V1 harbor at 0 for 144 from 0 fadein 4 fadeout 4
    V2 nets at 24 for 48 from 0 fadeout 3
    V2 gulls at 72 for 48 from 0 fadein 2
    A1 harbor at 0 for 144 from 0 fadein 12 fadeout 12
    """
  stdout = """
    00:00:02:21  flash  V1  line 5  buried harbor shows for 5 frames
    1 fault in 144 frames.

    """

  expect run_tool("check -", input) == CommandResult { exit_code: 1, stdout }
}

test "a picture that pops up after its fade out, or before its fade in, is a stray" with scenarios {
  input = """
    timeline rate 24
    source a rate 24 length 1000
    source b rate 24 length 1000
    V1 a at 0 for 96 from 0 fadeout 24
    V1 a at 96 for 2 from 96
    V1 b at 98 for 3 from 0
    V1 b at 101 for 48 from 3 fadein 12
    """
  stdout = """
    00:00:04:00  stray  V1  line 5  a lasts only 2 frames
    00:00:04:02  stray  V1  line 6  b lasts only 3 frames
    2 faults in 149 frames.

    """

  expect run_tool("check -", input) == CommandResult { exit_code: 1, stdout }
}

test "a corner graphic that goes opaque for two frames is a stray" with scenarios {
  input = """
    timeline rate 24
    source a rate 24 length 1000
    source logo still
    V1 a at 0 for 200 from 0
    V2 logo at 0 for 72 overlay
    V2 logo at 72 for 2
    V2 logo at 74 for 72 overlay
    """
  stdout = """
    00:00:03:00  stray  V2  line 6  logo lasts only 2 frames
    1 fault in 200 frames.

    """

  expect run_tool("check -", input) == CommandResult { exit_code: 1, stdout }
}

test "a buried logo flashes, though overlays of it follow it and lie over it" with scenarios {
  input = """
    timeline rate 24
    source a rate 24 length 1000
    source logo still
    V1 a at 0 for 200 from 0
    V2 logo at 50 for 52
    V2 logo at 102 for 2 overlay
    V3 a at 50 for 50 from 500
    V4 logo at 0 for 200 overlay
    """
  stdout = """
    00:00:04:04  flash  V2  line 5  buried logo shows for 2 frames
    1 fault in 200 frames.

    """

  expect run_tool("check -", input) == CommandResult { exit_code: 1, stdout }
}

// Returns each brief shot's first line, its frames, and whether any of it is buried. They go by
// where they start, and then from the top track down.
fn outline(timeline: Timeline) -> List<(Int, Span, Bool)> {
  brief_shots(timeline, appearances(timeline, flatten(timeline)), 4)
    .sorted_by(shot => (shot.span.start, -timeline.clips[shot.clip].track.number, shot.clip))
    .map(shot => (timeline.clips[shot.clip].place.line, shot.span, shot.is_buried))
}

test "the brief shots match the model's" {
  (film, timeline) = samples.random_timeline(each(0..1000))
  expect outline(timeline) == model.brief_shots(film, 4)
}

// The overlays copy parts of the film's own clips, in step, as insets do.
test "tracks of overlays change no flash or stray in the opaque picture beneath them" {
  seed = each(0..1000)
  var rng = random.new(seed)
  var film = samples.random_film(seed, has_stills: each(false, true)).0
  var insets = ""
  for edit clip in film.clips { clip.is_overlay = false }

  text = writer.write(edit rng, edit film)
  for index, clip in film.clips.filter(clip => not clip.is_sound()) {
    at = rng.between(clip.span.start, clip.span.end - 1)
    insets += "\nV{11 + index} '{clip.source.name}' at {at} for {rng.between(1, 12)} "
      + "from {model.frame_shown(film, clip, at)} overlay"
  }

  last_line = text.lines().size
  expect outline(samples.parse_typed(text + insets)).filter(shot => shot.0 <= last_line)
    == outline(samples.parse_typed(text))
}

// Whether taking a clip away would change the opaque picture, by way of a dissolve or a razor cut.
fn shapes_the_picture(film: Film, clip: model.Clip) -> Bool {
  if not clip.is_overlay or clip.dissolve is not none { return true }
  next = film.clips.first_where(other => model.clip_before(film, other) == clip) else return false
  next.dissolve is not none
    or (next.source == clip.source and not clip.source.is_still and clip.source.rate != film.rate)
}

// Returns the track, the frames and the kind of each flash and stray in the opaque picture.
fn opaque_outline(take film: Film) -> List<(Text, Span, Bool)> {
  if film.clips.is_empty() { return [] }  // It had nothing but overlays, and would be refused.

  timeline = samples.timeline_of(edit film)
  outline(timeline).filter_map(((line, span, is_buried)) => {
    clip = film.clips.first_where(clip => clip.line == line) else panic("the film has this line")
    if clip.is_overlay { none } else { (clip.track, span, is_buried) }
  })
}

test "taking overlays away, from any track, changes no flash or stray in the opaque picture" {
  film = samples.random_film(each(0..1000), has_stills: each(false, true)).0
  bare = Film { ..film, clips: film.clips.filter(clip => shapes_the_picture(film, clip)) }
  expect opaque_outline(film) == opaque_outline(bare)
}

// At mixed rates, a brief clip can be in step with the one that it's cut from without carrying on
// from it, or the other way around.
test "an overlay that plays on through a cut doesn't change whether that cut is seen" {
  (timeline_rate, source_rate) = (each(samples.usual_rates), each(samples.usual_rates))
  (cut, step) = (each(20..25), each(-3..4))
  from = samples.frame_reached(timeline_rate, source_rate, cut)
  opaque = "V2 a at 0 for {cut} from 0\nV1 a at {cut} for 3 from {from + step}\n"
  overlay = "V2 a at {cut} for 20 from {from} overlay"
  expect outline(samples.at_rates(timeline_rate, source_rate, opaque + overlay))
    == outline(samples.at_rates(timeline_rate, source_rate, opaque))
}

test "an overlay that leads up to a cut doesn't change whether that cut is seen" {
  (timeline_rate, source_rate, from) = each(("12", "60", 100), ("24", "60", 50), ("60", "24", 8))
  opaque = "V1 a at 17 for 3 from {each(0..=from)}\nV2 a at 20 for 20 from {from}\n"
  overlay = "V2 a at 0 for 20 from 0 overlay"
  expect outline(samples.at_rates(timeline_rate, source_rate, opaque + overlay))
    == outline(samples.at_rates(timeline_rate, source_rate, opaque))
}

test "a cut can be seen just if it goes back, stalls or skips more than playing on would" {
  (timeline_rate, source_rate, cut) =
    (each(samples.usual_rates), each(samples.usual_rates), each(20..32))
  first = "V1 a at 0 for {cut} from 0\n"
  last = samples.frame_reached(timeline_rate, source_rate, cut - 1)
  playing_on = samples.frame_reached(timeline_rate, source_rate, cut) - last
  for step in -2..8 {
    second = "V1 a at {cut} for 3 from {last + step}"
    is_stray = not outline(samples.at_rates(timeline_rate, source_rate, first + second)).is_empty()
    expect is_stray == (step < 0 or (step == 0 and playing_on > 0) or step > max(playing_on, 1))
  }
}

test "cuts that can't be seen change no flash or stray" {
  (whole, cut) = samples.whole_and_cut(
    each(0..1000),
    chance: each(0.3, 1.0),
    has_stills: each(false, true),
    cuts_fades: false,
  )
  expect outline(cut).map(shot => (shot.1, shot.2)) == outline(whole).map(shot => (shot.1, shot.2))
}

// The brief clip comes after the long one or before it. Either may have a fade at either end.
test "a brief clip that carries on with a long one is a stray just if a fade meets their cut" {
  (timeline_rate, source_rate) = (each(samples.usual_rates), each(samples.usual_rates))
  (name, track) = (each("a", "logo"), each("V1", "V2", "V3"))
  (cut, end) = each((20, 23), (3, 23))
  (first_fade, second_fade) = (each("", "fadein 2", "fadeout 2"), each("", "fadein 2", "fadeout 2"))

  first = "source logo still\nV2 {name} at 0 for {cut} from 0 {first_fade}\n"
  from = samples.frame_reached(timeline_rate, source_rate, cut)
  second = "{track} {name} at {cut} for {end - cut} from {from} {second_fade}"

  stray = if cut == 3 {
    (4, Span { start: 0, end: cut }, false)
  } else {
    (5, Span { start: cut, end }, false)
  }

  is_seen = first_fade == "fadeout 2" or second_fade == "fadein 2"
  expect outline(samples.at_rates(timeline_rate, source_rate, first + second))
    == if is_seen { [stray] } else { [] }
}

test "a shot that starts at a razor cut goes by its top clip, as any other does" {
  expect outline(samples.with_lines("""
    V1 a at 0 for 20 from 0 fadeout 4
    V1 a at 20 for 2 from 20
    V2 a at 20 for 3 from 20 fadein 2
    """))
    == [(7, Span { start: 20, end: 23 }, false)]
}
