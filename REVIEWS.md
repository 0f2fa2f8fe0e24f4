# Reviews

## 2027-01-09, at 9aca29f (after stills)

### What was tried
- 4,000 random films at six rates, with stills, fades and dissolves. Typed and as EDLs, they got the
  same faults. In the 3,946 that weren't refused, black, silence, overruns, dissolves and the number
  of slipped frames agreed with a new frame-by-frame model. The third with no stills printed just
  what the program did before stills.
- By hand: flashes and strays beside overlays and fades; odd names, `from`s, tracks and `--brief`;
  an EDL that's named twice, cut short or reached through links; a full output; `show` piped back in.
- 500,000 clips, 200,000 sources, 3,000 layers and clips of 10^12 frames: each under 2 s, no panic.

### One bug
**An overlay on a track of its own can hide a flash or a stray beneath it.** It's a narrow case: the
brief shot has an opaque clip and an overlay on one track.

    timeline rate 24
    source logo still
    source a rate 24 length 1000
    V1 a at 0 for 200 from 0
    V2 logo at 50 for 52
    V2 logo at 102 for 2 overlay
    V3 a at 50 for 50 from 500
    V4 logo at 0 for 200 overlay

- **Right answer:** a `flash` of line 5 at 00:00:04:04, and exit 1, as `check` gives without the last
  line (or without line 6). The buried logo fills the screen for 2 frames, as `show` confirms. Rule 8
  in NOTES.md says that a title or an inset never hides a flash beneath it, and README.md says that
  an overlay and an opaque clip on different tracks are never one shot.
- **The program:** `No faults in 200 frames.`, and exit 0. It's the same with a recording, in step,
  in place of the still. A `stray` is lost in the same way.

### For the owner to decide
Each was seen, and README.md or NOTES.md allows it. The clips use the sources above.

These pass with "No faults":
1. **A picture that pops back after its fade out.** `V1 logo at 0 for 96 fadeout 24` and
   `V1 logo at 96 for 2` are one shot, though the logo returns at full strength for 2 frames. The same
   goes for a recording, and for a buried copy that outlasts the fade.
2. **A corner graphic that goes opaque for 2 frames.** `V2 logo at 72 for 2`, between two overlays of
   `logo` on V2, blots out the film. Likewise, the bug's flash is missed without V4 if line 6 lasts 98
   frames. Now that there are fades, should an overlay and an opaque clip on one track be one shot?
3. **Sound that's never checked.** A sound source with no slate passes though it's 5 frames out and
   isn't `wild`. So does one that shares a wrong slate with another sound.
4. **An EDL that's cut short in its last timecode.** A record out of `00:00:02:20`, cut to
   `00:00:02:2`, is read as frame 2. The clip lost 18 frames, and its overrun wasn't listed.
5. **A misspelled clip name, if the reel is declared.** With `source AX still`, an `AX` event whose
   clip name isn't declared is taken for that still, so it can't be an overrun or reuse. And an event
   on reel `BL` makes no clip, even if its clip name is a declared still.
6. **A timeline that's a link to a file in another folder.** Its EDLs are looked for from the link's
   folder, so another list of the same name there is checked instead.
7. **A title that blinks off for a frame, and a 2-frame hole in dialogue under music.**

These are listed or refused:

8. **A dissolve from a still to a recording with no spare frames** is listed, as in
   `V1 a at 48 for 48 from 0 dissolve 24` after `logo`. That follows SPEC.md, but the ticket says to
   stop listing dissolves to or from a still for lack of footage. It's the open question in NOTES.md.
9. **An `M2` line for a still** refuses the whole EDL, though a still is the same at any speed.

## 2027-01-09, at 9f7de31 (a second look)
The code hasn't changed, so the bug and the nine cases above still stand.

### What was tried
- Flashes, strays and reuse, which the last review's model left out, on 12,000 random films against a
  new frame-by-frame model. Each was also run with razor cuts added, and with its overlays removed.
  The 6,000 at a single rate all agreed. Of the 6,000 at mixed rates, razor cuts changed the reused
  frames in 366 (case 7 below), overlays hid some reuse in 75, and the model differed on shots in 5
  and on reuse in 24. Two of each kind were looked at, and came down to single source frames. No flash
  or stray was changed by a razor cut, or by a track of nothing but overlays.
- The same edit typed with centered dissolves, and as an EDL has to give it. Inserts at mixed rates.
- 20,000 films of extreme rates and numbers, with no panic. Drop-frame text, read and printed around
  every minute of two hours at all three rates, against a counter.
- `#`, quotes and control characters in names; odd and linked folders; a FIFO; a 75 s pause in the input.
- 200,000 clips that repeat or carry on across tracks, 100 insets and 200 sound tracks: each under 2 s.

### Two bugs
**1. From an EDL, a crossfade that's centered on a cut within one take is called a slip.**

    timeline rate 24
    source a rate 24 length 1000
    V1 a at 0 for 48 from 0
    V1 a at 48 for 48 from 240
    A1 a at 0 for 48 from 0
    A1 a at 48 for 48 from 240 dissolve 4

That gets `No faults in 96 frames.` An EDL's transition starts at its event, so this is the same edit,
frame for frame. Put it in cut.edl, and replace the four clips with `edl cut.edl`:

    001 a V C     00:00:00:00 00:00:02:00 00:00:00:00 00:00:02:00
    002 a V C     00:00:10:00 00:00:12:00 00:00:02:00 00:00:04:00
    003 a A C     00:00:00:00 00:00:01:22 00:00:00:00 00:00:01:22
    003 a A D 004 00:00:09:22 00:00:12:00 00:00:01:22 00:00:04:00

- **Right answer:** no faults, and exit 0. Each sound is exactly in sync with its shot. Rule 12 in
  NOTES.md says that an edit gets the same faults from EDLs as when it's typed, and rule 5 that sound
  that's in sync is never called slipped.
- **The program:** `00:00:01:22  slip  A1  cut.edl:4  a is 192 frames early against a (cut.edl:1), for
  2 frames`, and exit 1. This is an everyday edit: an interview of 200 shots, with two cameras, a boom
  and a crossfade at each cut, got no faults when typed and 199 slips as an EDL.
- **The documents disagree here.** The answer does follow from two lesser rules: `D 004` means
  `dissolve 4 lead 0`, and sync is judged between a sound's cuts. Typed with `lead 0`, it's a slip too.

**2. An inset that's exactly in step is called reuse after a short cutaway.** It's a narrow case: the
source is slower than the timeline, and holds one frame from before the cutaway until after it.

    timeline rate 24
    source a rate 1 length 1000
    source b rate 24 length 1000
    V1 a at 0 for 96 from 0
    V2 a at 0 for 96 from 0 overlay
    V3 b at 30 for 12 from 0

- **Right answer:** no faults, as `check` gives without any one of the three clips. NOTES.md says that
  two clips that are seen together in step aren't reuse, and nor is a frame that's held within one clip.
- **The program:** `00:00:01:18  reuse  V2  line 5  1 frame of a from 00:00:01:00, also seen at
  00:00:01:00 (line 4)`, and exit 1. A source at 24 in a timeline at 60 does it with a 1-frame cutaway.

### For the owner to decide
Each was seen, and README.md or NOTES.md allows it. Rates are 24 unless they're given.

These pass with "No faults":
1. **Black at the head of the film, if `start` is left out.** With sound at `01:00:00:00` and picture
   2 frames later, the film is taken to open with an hour of black. An EDL doesn't set `start`.
2. **A main picture that's 5 frames out of sync,** if an inset from a second camera is in sync.
3. **A slip between two names for one recording.** An EDL's `V` and `A` lines have one number and one
   `FROM CLIP NAME`, and their reel is declared too. The picture goes by the reel and the sound by the
   name, so 5 frames out isn't checked.
4. **A 2-frame hole on V2, if the next clip has `fadein 6`.** The buried shot pops up at full strength,
   but counts as seen for 8 frames.
5. **An event with 4 seconds of source in 2 of record, and no `M2` line.** It's checked at true speed,
   so the footage that it shares with the next event isn't listed as reuse.

These are listed:

6. **At mixed rates, going back to a take after an insert.** Take a 23.976 source, with its sound uncut
   from 0. In a timeline at 59.94, after an insert on V1, `V1 a at 41 for 59` is a `slip` with any
   `from`: 16 is 1 frame early and 17 is 1 1/2 late. At 29.97, `from 32` is the frame that playing on
   would reach, and is a slip too. A patch does likewise: `V2 a at 21 for 74 from 16`, over
   `V1 a at 0 for 100 from 0`, makes the last 5 frames a `flash`.
7. **A razor cut in a faster source splits a reuse, and shrinks it.** At 120, one fault of 236 frames
   became two of 116.
8. **A centered dissolve that lacks frames before its source's start** is one `dissolve` fault when
   it's typed. From an EDL it's an `overrun` as well, and both are listed where the dissolve starts.
9. **A razor cut that's past both midnight and the end of its recording,** with `from` as a time of
   day, adds a slip of 2,073,600 frames to the real overruns. Rule 11 has no such exception.
