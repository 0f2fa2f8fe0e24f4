# Faults in the Final Cut

`cutcheck` flattens a film's editing timeline, and lists by timecode the faults that are too brief
to notice while watching.

    stet build                                   # writes the program to tmp/main
    tmp/main check examples/reel1.txt            # lists the faults
    tmp/main check examples/reel1.txt --brief 2  # only gaps and shots of up to 2 frames are too brief
    tmp/main show examples/reel1.txt             # lists what's visible, and how each sound lines up

The first `check` prints:

    01:00:00:12  overrun   V2  line 18  the clip reaches 2 frames past the end of title
    01:00:04:00  dissolve  V1  line 13  the 24-frame dissolve reaches 10 frames before the start of gulls
    01:00:07:00  black                  no opaque picture for 2 frames
    01:00:07:00  silence                no sound for 2 frames
    01:00:11:22  flash     V1  line 14  buried skipper shows for 2 frames
    01:00:14:00  slip      A1  line 23  boom is 2 frames early against skipper (line 14), for 72 frames
    01:00:17:00  stray     V1  line 15  nets lasts only 3 frames
    01:00:17:03  reuse     V1  line 16  36 frames of harbor from 09:15:05:00, also seen at 01:00:03:00 (line 12)
    8 faults in 480 frames.

Name `-` to read standard input. The exit code is 0 if all is well, 1 if `check` found faults, 2 if
the command line or the timeline can't be read, and 3 if the output was lost.

## The faults
"Brief" is at most a quarter of a second, rounded up to whole frames, unless you give `--brief`.

| Fault | What it means |
|-|-|
| `black` | For a brief time no track has an opaque clip. A title over black is still black. |
| `silence` | For a brief time between two sounds, no track has any. |
| `flash` | A shot is seen briefly, and the rest of it is buried under higher tracks. |
| `stray` | A shot is seen briefly because that's all there is of it. |
| `reuse` | The audience sees the same footage twice. Buried frames don't count. |
| `slip` | A sound is over half a frame out from the visible picture that was recorded with it. |
| `overrun` | A clip needs frames that its source doesn't have. |
| `dissolve` | A dissolve needs frames that a source doesn't have, or more room than its clips give. |

A cut that carries on with the same footage can't be seen, so the clips on its two sides are one shot.

## Writing a timeline
    timeline rate 24 start 01:00:00:00

    source skipper rate 24 length 1440 slate 4A clap 24   # a comment
    source boom    rate 30 length 2000 slate 4A clap 90
    source "gulls, wide" rate 29.97 drop start 10:00:00;00 length 00:00:20;00

    V1 skipper       at 01:00:00:00 for 96 from 120
    V1 "gulls, wide" at 01:00:04:00 for 48 from 10:00:02;00 dissolve 12
    A1 boom          at 01:00:00:00 for 144 from 210

The `timeline` line comes first, and a source comes before its clips. Clips, and the words after a
name, may be in any order. Quotes and `#` work as they do in a shell.

| Line | Word | Meaning |
|-|-|-|
| `timeline`, `source NAME` | `rate` | Frames a second, as in `25` or `30000/1001`. `23.976`, `29.97`, `47.952`, `59.94` and `119.88` stand for the exact NTSC fractions. A sound's may be its sample rate. |
| | `drop` | Optional. Its timecodes are drop-frame, and have a `;` before the frames. |
| | `start` | Optional. Its first frame, if that isn't 0. |
| `source NAME` | `length` | How many frames were recorded. |
| | `slate`, `clap` | Optional. Sources with the same slate were recorded together, and `clap` is the frame of the clap in this one. A source's own sound and picture need no slate. |
| `V1 NAME`, `A1 NAME` … | `at`, `for` | The clip's first frame in the timeline, and how many it lasts. Clips on one track can't overlap, and V2 lies over V1. |
| | `from` | The source frame that it starts with. |
| | `dissolve` | Optional. The length of a dissolve or a crossfade from the clip that ends where this one starts. |
| | `lead` | Optional. How many frames of the dissolve come before the cut, if not half, rounded down. |
| `V1 NAME` … | `overlay` | Optional. What's beneath shows through. Other picture clips are opaque. |
| `A1 NAME` … | `wild` | Optional. The sound isn't meant to be in sync. |

Every position and length is a whole number of frames or a timecode, and frame 0 is 00:00:00:00.
`from` and a source's line count in that source's frames, and the rest in the timeline's. Clips play
at their true speed, and each timeline frame shows the source frame that's current as it starts.

So that the arithmetic stays exact, a frame number is at most 1,000,000,000,000, and a rate is at
least 1 and has no number over 1,000,000.

## What's proved and what's tested
These are proved for every timeline, once it has been read:
- On every frame, flattening gives exactly the clips that are playing and that no opaque clip on a
  higher track hides.
- A gap that an opaque clip covers is never found as black. Every brief run of frames with no opaque
  clip is found, at its exact length, and nothing else is.
- A dissolve passes exactly when it fits its clips and both sources contain every frame it needs.
- The source frame under a timeline frame is the exact fraction, rounded down once.
- A sound's offset from a picture is exact. Given what's visible, the sound has slipped exactly when
  there's a picture of its take, none is within half a frame, and it isn't `wild`.
- The hours, minutes, seconds and frames worked out for a frame are a valid timecode, and count back
  to that frame, in drop-frame too.

The rest is only tested. These are compared with a frame-by-frame model on 1,000 random timelines:
which frames a dissolve covers, whether it fits and what shows through it; flashes, strays, reuse,
silence and which clips overrun; and which sources make a take, and which pictures a sound is held
against. Examples test the reading of the text, and the way from what's found to the printed report.
That nothing panics is tested on damaged input and the largest numbers, and isn't proved.

The time taken grows with the number of clips and with how many play at once, and not with their
length. A test runs 200,000 clips on three tracks, which take about half a second.
