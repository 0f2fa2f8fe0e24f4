# Faults in the Final Cut

`cutcheck` is for the assistant who checks a film before it leaves the editing suite. It reads the
edit as a text timeline, and works out what's seen and heard on every frame. Then it lists the faults
that are too brief to notice while watching, such as a flash of a buried shot, sound that has slipped,
or a dissolve that needs footage that nobody recorded.

## A first check
This timeline is in examples/scene.txt:

    timeline rate 24
    source interview rate 24 length 1000
    source harbor    rate 24 length 500
    V1 interview at 0  for 240 from 100
    V2 harbor    at 48 for 46  from 0
    V2 harbor    at 96 for 48  from 200
    A1 interview at 0  for 48  from 101

The first three lines give the film's frame rate and its two recordings. Each of the others is a clip,
which goes on a track `at` a frame of the film, lasts `for` so many frames, and starts `from` a frame
of its recording. Here an interview is on picture track V1, two shots of a harbor lie over it on V2,
and its sound is on A1.

With the Stet toolchain installed, build the program and check the timeline:

    stet build
    tmp/main check examples/scene.txt

It prints this report:

    00:00:00:00  slip   A1  line 7  interview is 1 frame early against interview (line 4), for 48 frames
    00:00:03:22  flash  V1  line 4  buried interview shows for 2 frames
    2 faults in 240 frames.

Each fault has its timecode, its kind, and the track and line of its clip. The sound on line 7 starts
from frame 101 and its picture from frame 100, so it has slipped. The two harbor shots don't quite
meet, so the interview flashes between them.

## Running it
`stet build` writes the program to tmp/main. It has two commands, and either will read standard input
if you give `-` for the file.

| Command | What it does |
|-|-|
| `check FILE` | It lists the faults, in the order of the film. |
| `check FILE --brief 2` | It does the same, but only gaps and shots of up to 2 frames are too brief. |
| `show FILE` | It lists what's visible on every frame, and how each sound lines up. |

The exit code is 0 if all is well, 1 if `check` found faults, 2 if the command line, the timeline or
an EDL can't be read, and 3 if the output was lost.

For a longer example, check examples/reel1.txt, which has every kind of fault but `slate`. To check
an edit that an editing system has exported, see [Reading EDLs](#reading-edls).

## The faults
"Brief" is at most a quarter of a second, rounded up to whole frames, unless you give `--brief`.

| Fault | What it means |
|-|-|
| `black` | For a brief time no track has an opaque clip. A title over black is still black. |
| `silence` | For a brief time between two sounds, no track has any. |
| `flash` | A shot is seen briefly, and the rest of it is buried under higher tracks. |
| `stray` | A shot is seen briefly because that's all there is of it. |
| `reuse` | The audience sees the same footage twice. Buried frames don't count. |
| `slip` | A sound is out of sync with the visible picture that was recorded with it. |
| `overrun` | A clip needs frames that its source doesn't have. |
| `dissolve` | A dissolve needs frames that a source doesn't have, or more room than its clips give. |
| `slate` | A sound has a slate and isn't `wild`, but can't be checked. No other source has that slate, and its own source is in no picture clip. |

A cut that carries on with the same footage can't be seen, so the clips on its two sides are one shot.
So are clips that are seen together *in step*, which means that they play the same footage less than
a frame apart. But a cut can be seen if the outgoing clip's fade out ends on it or the incoming clip's
fade in starts on it, on one track or two. And an overlay and an opaque clip are never one shot, even
on one track.

A sound is in sync with a picture if it's out by at most half a frame at the slowest of three rates:
the timeline's, the picture source's and the sound source's. Choosing `from` can't always get closer.
Any more than that is a slip, however large it is, unless the clip is `wild` or in a crossfade.
Offsets are printed in timeline frames.

## Limits
"No faults" only means that none of the faults above was found. These are the things that it can miss.

**Picture**
- Black and shots that are longer than brief are taken to be meant, so they pass.
- Black at the head passes if `start` is left out and the clips start an hour in. The film is then
  taken to open with an hour of black. An EDL doesn't set `start`.
- A buried shot counts as seen while a clip over it fades. So a brief hole just before a fade in may
  not be listed as a flash.
- A title that blinks off passes, since a hole in an overlay isn't a gap.

**Sound**
- A hole in dialogue under music passes, since it's only silence where no track has any sound.
- Footage at half the timeline's rate or less may be out of sync by a whole timeline frame, or more,
  and pass.
- Sync isn't checked during a crossfade that fits, typed or from an EDL, since an EDL doesn't say
  where in it the cut was. A slip that reaches beyond the crossfade is listed for its frames outside
  it. `show` still gives the offsets on every frame between a sound's cuts.
- An inset that's in sync excuses a main picture that's out. A sound only has to match one of the
  visible pictures that were recorded with it.
- A sound with no slate is only checked against its own source's picture.
- Two sounds that share a misspelled slate, such as a boom and a radio mic, aren't checked. They
  match each other, so neither is listed as `slate`.

**EDLs**
- An EDL that's cut short in its last timecode is read as it stands, so `00:00:02:20` may be read as
  `00:00:02:2`, which is frame 2.
- A speed change with no `M2` line is checked at true speed.
- A misspelled clip name falls back on the event's reel, if that's declared.
- If the timeline is a link, its EDLs are looked for from the link's folder. Another list of the same
  name there would be checked instead.

One limit works the other way, and can list a fault that the typed edit doesn't have. An EDL's source
in is taken as written, so at mixed rates a crossfade that's rounded to the farther frame can be a
slip. With 23.976 footage at 29.97, `at 50 from 240 dissolve 6` starts its crossfade at source frame
237.6. If that's in sync, an EDL that gives 238 passes, and one that gives 237 is a slip after the
crossfade.

## Writing a timeline
    timeline rate 24 start 01:00:00:00

    source skipper rate 24 length 1440 slate 4A clap 24   # a comment
    source boom    rate 30 length 2000 slate 4A clap 90
    source "gulls, wide" rate 29.97 drop start 10:00:00;00 length 00:00:20;00

    V1 skipper       at 01:00:00:00 for 96 from 120
    V1 "gulls, wide" at 01:00:04:00 for 48 from 10:00:02;00 dissolve 12
    A1 boom          at 01:00:00:00 for 144 from 210

The `timeline` line comes first, and a source comes before its clips. There has to be at least one
clip, typed or from an EDL. Clips, and the words after a name, may be in any order. Quotes and `#`
work as they do in a shell.

| Line | Word | Meaning |
|-|-|-|
| `timeline`, `source NAME` | `rate` | Frames a second, as in `25` or `30000/1001`. `23.976`, `29.97`, `47.952`, `59.94` and `119.88` stand for the exact NTSC fractions. A sound's may be its sample rate. |
| | `drop` | Optional. Its timecodes are drop-frame, and have a `;` before the frames. |
| | `start` | Optional. Its first frame, if that isn't 0. |
| `source NAME` | `length` | How many frames were recorded. |
| | `slate`, `clap` | Optional. Sources with the same slate were recorded together, and `clap` is the frame of the clap in this one. The case of the letters A to Z doesn't matter. A source's own sound and picture need no slate. |
| `V1 NAME`, `A1 NAME` … | `at`, `for` | The clip's first frame in the timeline, and how many it lasts. Clips on one track can't overlap, and V2 lies over V1. |
| | `from` | The source frame that it starts with. A still's clip doesn't need it. |
| | `dissolve` | Optional. The length of a dissolve or a crossfade from the clip that ends where this one starts. |
| | `lead` | Optional. How many frames of the dissolve come before the cut, if not half, rounded down. |
| | `fadein`, `fadeout` | Optional. How many of the clip's first or last frames are a fade. |
| `V1 NAME` … | `overlay` | Optional. What's beneath shows through. Other picture clips are opaque. |
| `A1 NAME` … | `wild` | Optional. The sound isn't meant to be in sync. |

Every position and length is a whole number of frames or a timecode, and frame 0 is 00:00:00:00.
`from` and a source's line count in that source's frames, and the rest in the timeline's. Clips play
at their true speed, and each timeline frame shows the source frame that's current as it starts.

A clip starts at the beginning of its `from` frame, unless it follows a *razor cut*: it starts where
the clip before it on its track ends, has the same source, and its `from` is the very frame that
playing on would have reached. It then plays on exactly as if there were no cut, through any number
of them.

A fading picture is seen, needs its footage, and lets what's beneath show through. Unless it's an
overlay, it isn't black. A fade is refused if it's longer than its clip, overlaps the clip's other
fade, or shares a frame or a cut with a dissolve on its track.

A take may run past midnight. A `from` or `clap` timecode that's before its source's `start` is the
next day's, if it's inside the recording with 24 added to its hours. Plain numbers and the
timeline's own timecodes don't wrap. Nor do the timecodes that are printed, so five seconds past
midnight is shown as `24:00:05:00` and not `00:00:05:00`.

At a rate over 1,000, a timecode's last field counts samples, and needs at least as many digits as
`show` prints there, as in `14:02:05:24000` at `rate 48000`. A shorter one is refused, even if it's
zeros. To use the timecodes of a sound report, declare the source at their rate.

So that the arithmetic stays exact, a frame number is at most 1,000,000,000,000, and a rate is at
least 1 and has no number over 1,000,000.

## Stills
`source NAME still` declares a single image, such as a logo, a title card or a photograph. The line
takes no other words.

    source logo still
    V1 logo at 01:00:00:00 for 120 fadein 12

- It's the same picture for as long as it's wanted, and is repeated on purpose. So it's never an
  `overrun` or `reuse`.
- A dissolve needs no spare frames of it. One is still listed if it's longer than its clips have room
  for, or if a recording on its other side lacks frames.
- `from` may be left out. If it's there, it only has to look like a frame number or a timecode, and
  isn't used. In an EDL, source in only has to look like a timecode. In `show`, FROM is `still`.
- Any clip of it carries on with the same footage as any other, and is in step with it. That goes
  for shots, and for a transition's first line in an EDL.
- A sound clip of it, typed or from an EDL, is a mistake.

Otherwise it's a picture like any other. It hides what's beneath unless it's an overlay, it can fade,
and it can be a `flash` or a `stray`.

## Reading EDLs
An editing system exports a CMX 3600 edit decision list, or EDL, for each picture track. Other
formats, such as AAF and XML, aren't read. A line `edl FILE`, below the sources that the list uses,
adds its clips to any others. FILE is relative to the timeline's folder, or to the current one for
standard input. These words may follow it:

| Word | Meaning |
|-|-|
| `V2` … | The track for its picture, if not V1. |
| `A5` … | The track for its sound channel 1, if not A1. The other channels follow on. |
| `overlay` | Its picture clips are overlays. |
| `wild` | Its sound clips are wild. |

For example, examples/reel2.txt declares its sources and names one list:

    timeline rate 24 start 02:00:00:00

    source "harbor wide.mov" rate 24 start 09:15:00:00 length 00:00:06:14
    source A002 rate 24 start 14:02:00:00 length 1440 slate 4A clap 14:02:01:00
    source S002 rate 24 start 14:01:50:00 length 2000 slate 4A clap 14:02:01:00

    edl reel2.edl

This is reel2.edl:

    TITLE: Reel 2
    FCM: NON-DROP FRAME
    001  BL    B  C      00:00:00:00 00:00:00:00 02:00:00:00 02:00:00:00
    001  AX    B  D  012 09:15:02:00 09:15:06:00 02:00:00:00 02:00:04:00
    * TO CLIP NAME: harbor wide.mov
    002  AX    V  C      09:15:06:00 09:15:06:00 02:00:04:00 02:00:04:00
    002  A002  V  D  024 14:02:05:00 14:02:08:00 02:00:04:00 02:00:07:00
    * FROM CLIP NAME: harbor wide.mov
    003  S002  A  C      14:02:05:02 14:02:08:02 02:00:04:00 02:00:07:00
    004  A002  V  C      14:02:08:00 14:02:08:00 02:00:07:00 02:00:07:00
    004  BL    V  D  024 00:00:00:00 00:00:01:00 02:00:07:00 02:00:08:00

It's the same as typing these:

    V1 "harbor wide.mov" at 02:00:00:00 for 96 from 09:15:02:00 fadein 12
    A1 "harbor wide.mov" at 02:00:00:00 for 96 from 09:15:02:00 fadein 12
    V1 A002 at 02:00:04:00 for 96 from 14:02:05:00 dissolve 24 lead 0 fadeout 24
    A1 S002 at 02:00:04:00 for 72 from 14:02:05:02

Both commands call a clip by its file and its line there, so `check examples/reel2.txt` prints:

    02:00:04:00  slip      A1  reel2.edl:9  S002 is 2 frames early against A002 (reel2.edl:7), for 72 frames
    02:00:04:00  dissolve  V1  reel2.edl:7  the 24-frame dissolve reaches 10 frames past the end of harbor wide.mov
    2 faults in 192 frames.

A line gives an event's number, reel, channels, transition, source in and out, and record in and out.
- Channels are `V`, `A`, `A2` to `A4`, `AA` (1 and 2), any of those sounds followed by `/V`, or `B`
  (`A/V`). Each gets a clip, from record in up to record out. Source in is its `from`, and source out
  isn't used. Reel `BL` makes no clip, so lower tracks show. Nor does a line with no record length.
- The source is the one in the event's `* FROM CLIP NAME:` comment, if that's declared, or else the
  reel. An event's second line goes by `* TO CLIP NAME:`. The space after `*` is optional.
- Timecodes count as their timeline or source was declared, but may have `:` for `;`. So declare a
  sound at its timecode's rate, and not its sample rate. The first `FCM:` line must agree with the
  timeline's `drop`.
- `C` is a cut. `D 024`, or a wipe such as `W001 024`, is an event's second line, and means
  `dissolve 24 lead 0`. The first line names what's going out, on the same channels, and must end
  where the second starts. If it has no length and isn't `BL`, it must carry on with the footage of
  the clip that ends there.
- From `BL`, the transition is a fade in. To `BL`, the outgoing clip lasts 24 frames longer, and
  fades out over them.

Blank lines, later `FCM:` lines, and those that start with `*`, `>>>`, `TITLE:` or `EFFECTS NAME IS`
are skipped. Any other line is a mistake, including keys and `M2` speed changes. So is an undeclared
source, a file that can't be read, a list with no events, and whatever would be a mistake if typed.
The run then exits with 2 and names the place, as in `cut.edl:12`.

## What's proved and what's tested
A rule that's *proved* has been shown to hold for every edit, by `stet prove`. One that's *tested* has
been tried on examples and on random films, by `stet test`.

The proofs start once the text has been read, and stop before the report is put into words. So reading
and wording are only tested. So is the fact that the program doesn't crash, and the proofs say nothing
about a run that does.

### Proved
**The edit**
- Putting the clips together loses none and adds none. It's refused exactly when there are no clips,
  two overlap on a track, one starts before the timeline, a dissolve has no clip to come from, or a
  fade meets a dissolve. Fades that don't fit in their clip are refused too.
- In an EDL event that's accepted, each line with a source and a length gives one clip for each of its
  channels, just as it's written, and there are no others. A fade to black from a line with no length
  lengthens a clip that ends there, and changes no other.
- What's visible on each frame is exactly the pictures that are playing and that no opaque clip above
  them hides. A clip hides nothing while it fades, or while it dissolves to or from an overlay.
- Frame rates never drift. Each source frame comes from an exact fraction that's rounded down once,
  and is counted on through razor cuts.
- The timecode that's worked out for a frame is the one that a counter would show there, in drop-frame
  too.

**Gaps and footage**
- Every brief black gap is listed, and nothing else is. So a gap that an opaque clip covers is never
  called black, even while that clip fades.
- Every brief silence between sounds is found, and nothing else is. Both kinds of gap are found at
  their exact lengths.
- A dissolve passes exactly when it fits its two clips and both sources have every frame that it needs.
- If no overrun or failed dissolve is found, no clip plays a frame that nobody recorded.
- A still is never said to run out, in a clip or in a dissolve, or to be reused.

**Sound**
- A frame of a sound is found to have slipped exactly when pictures that were recorded with it are
  visible and it's in sync with none of them, unless it's `wild` or in a crossfade that fits. The
  offset is exact.
- The first slip of each sound clip is listed, and no slip is listed where there isn't one.
- If one `from` leaves a sound early and the next leaves it late, one of the two is in sync.
- The two sides of a razor cut are equally far out from any other clip.
- `slate` is listed for just the sounds that the table of faults describes.

**Reuse**
- Footage is only listed as reused if it was recorded, and the audience sees it in two different clips.
  A frame that a faster source skips between two that it shows counts as seen.
- Recorded footage that's seen again is always found as reuse of its latest showing, unless the program
  takes the two for one showing. It does so within one clip, and where footage carries on across a cut.
  It also does for two clips that are seen together in step, which are never reuse of each other.

It's also proved that the faults are listed in the order of the film.

### Only tested
- Nothing is proved about `flash` and `stray`, or about which clips are one shot.
- Whether footage carries on across a cut, and whether two clips are in step, are only tested. A wrong
  answer could hide a real repeat, or list a false one.
- It's only tested that each silence, overrun and reuse that's found reaches the report, and each slip
  after a clip's first.
- The details of a fault are only tested. They include which clips overrun, how many frames are
  lacking, which picture a slip names if there are several, and where one slip ends and the next starts.
- For EDLs, it's only tested which events are refused, that every event's clips reach the timeline,
  and that a fade to black lengthens the clip on the right track.
- The refusal of a still's sound clip is only tested. So are the default for `--brief`, and the order
  of layers and of faults on the same frame.

### How it's tested
The main test compares all that `check` and `show` print with a slow model, which looks at one frame at
a time and shares no logic with the program. It does so for 2,000 random films that are typed, and
2,000 that are exported as EDLs. Half of each have stills.

Other tests don't rest on the model. They change an edit in a way that shouldn't matter, such as by
adding razor cuts or overlays, or by moving a cut within its crossfade, and expect the same flashes,
strays or slips. Many of them try every pair of seven usual rates. There are also examples of the
faults and the mistakes, and tests of damaged input and of the largest numbers.

The time taken grows with the number of clips and with how many play at once, and not with their
length. A script runs films of 200,000 clips, and an EDL of 300,000, which each take under a second.

To run all of the proofs and tests, use `stet prove --thorough` and `stet test --thorough --scripts`.
