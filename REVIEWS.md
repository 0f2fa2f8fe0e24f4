# Reviews

## 2027-01-09, at 9aca29f (after stills)

### What was tried
- 4,000 random films at six rates, with stills, fades and dissolves. Typed and as EDLs, they got the
  same faults. In the 3,946 that weren't refused, black, silence, overruns, dissolves and the number
  of slipped frames agreed with a new frame-by-frame model. The third with no stills printed just
  what the program did before stills.
- By hand: flashes and strays beside overlays and fades; odd names, `from`s, tracks and `--brief`;
  an EDL that's named twice, cut short or reached through links; a full output; `show` piped back in.
- 500,000 clips, 200,000 sources, 3,000 layers and clips of 10^12 frames: each under 2 s, no panic.

### One bug
**An overlay on a track of its own can hide a flash or a stray beneath it.** It's a narrow case: the
brief shot has an opaque clip and an overlay on one track.

    timeline rate 24
    source logo still
    source a rate 24 length 1000
    V1 a at 0 for 200 from 0
    V2 logo at 50 for 52
    V2 logo at 102 for 2 overlay
    V3 a at 50 for 50 from 500
    V4 logo at 0 for 200 overlay

- **Right answer:** a `flash` of line 5 at 00:00:04:04, and exit 1, as `check` gives without the last
  line (or without line 6). The buried logo fills the screen for 2 frames, as `show` confirms. Rule 8
  in NOTES.md says that a title or an inset never hides a flash beneath it, and README.md says that
  an overlay and an opaque clip on different tracks are never one shot.
- **The program:** `No faults in 200 frames.`, and exit 0. It's the same with a recording, in step,
  in place of the still. A `stray` is lost in the same way.

### For the owner to decide
Each was seen, and README.md or NOTES.md allows it. The clips use the sources above.

These pass with "No faults":
1. **A picture that pops back after its fade out.** `V1 logo at 0 for 96 fadeout 24` and
   `V1 logo at 96 for 2` are one shot, though the logo returns at full strength for 2 frames. The same
   goes for a recording, and for a buried copy that outlasts the fade.
2. **A corner graphic that goes opaque for 2 frames.** `V2 logo at 72 for 2`, between two overlays of
   `logo` on V2, blots out the film. Likewise, the bug's flash is missed without V4 if line 6 lasts 98
   frames. Now that there are fades, should an overlay and an opaque clip on one track be one shot?
3. **Sound that's never checked.** A sound source with no slate passes though it's 5 frames out and
   isn't `wild`. So does one that shares a wrong slate with another sound.
4. **An EDL that's cut short in its last timecode.** A record out of `00:00:02:20`, cut to
   `00:00:02:2`, is read as frame 2. The clip lost 18 frames, and its overrun wasn't listed.
5. **A misspelled clip name, if the reel is declared.** With `source AX still`, an `AX` event whose
   clip name isn't declared is taken for that still, so it can't be an overrun or reuse. And an event
   on reel `BL` makes no clip, even if its clip name is a declared still.
6. **A timeline that's a link to a file in another folder.** Its EDLs are looked for from the link's
   folder, so another list of the same name there is checked instead.
7. **A title that blinks off for a frame, and a 2-frame hole in dialogue under music.**

These are listed or refused:

8. **A dissolve from a still to a recording with no spare frames** is listed, as in
   `V1 a at 48 for 48 from 0 dissolve 24` after `logo`. That follows SPEC.md, but the ticket says to
   stop listing dissolves to or from a still for lack of footage. It's the open question in NOTES.md.
9. **An `M2` line for a still** refuses the whole EDL, though a still is the same at any speed.
