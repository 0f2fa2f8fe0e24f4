# Notes

## Rules that must always hold
1. The checker sees what the audience sees: on every frame, each clip that no opaque clip hides,
   and no other.
2. No brief black gap is missed, and a frame that has an opaque clip on any track is never called
   black, even while that clip fades.
3. A dissolve passes only when both sources contain every frame that it needs.
4. Frame rates never drift: the source frame under a timeline frame comes from exact fractions,
   however long the clip is.
5. Sound that's in sync is never called slipped. Outside crossfades, sound that's a frame out, at the
   slowest of the timeline's rate, its picture source's and its own source's, always is.
6. Cuts that move nothing never make a slip or hide one. That goes for cutting a clip in two, and
   for moving a cut within a crossfade that fits. The one exception is a new cut inside a dissolve,
   which is listed as a `dissolve` fault.
7. A sound is never passed unchecked just because no other source has its slate.
8. A timecode means the very frame. One in the report takes me there, in drop-frame too, and one
   that's read never has its frames taken for samples.
9. Footage is only called reused if the audience sees it twice.
10. A still is never said to run out, or to be reused.
11. No overlay, on any track, hides a flash or a stray in the opaque picture beneath it.
12. An edit gets the same faults from EDLs as when it's typed by hand. No event is ever dropped or
    guessed at: it's checked, or the run is refused.

## Other rules
These are the ones that neither SPEC.md nor README.md gives.

### Reading a timeline
- Reading stops at the first mistake, and names its line. Overlapping clips on a track, a clip
  before `start`, a dissolve with no clip to come from and a fade that meets a dissolve are
  mistakes, and not faults. Those are looked for once every line has been read, and so is the clip
  that an EDL's transition goes out of. A timeline with no clips is put down to line 1.
- Lines are UTF-8, and end with LF or CR LF. Any other line break within a line, such as a lone CR,
  is a mistake, even in a comment or in a line of an EDL that's skipped.
- Drop-frame timecode is refused where `drop` wasn't declared, and non-drop where it was. Only an
  EDL may have `:` for `;`.
- `still` only declares a still right after a source's name. A source or a slate may be called that.
- A frame or a timecode that isn't used may have any digits, of any size, and either `:` or `;`
  before its frames. That goes for a still's `from`, for the source in of a still or of `BL`, and for
  source out.

### Reading an EDL
- A timeline may name an EDL outside its own folder, by `..` or by a path that starts with `/`. So
  the program may read any file that its user can.
- An EDL that can't be read is put down to its `edl` line, and one with no events to its own line 1.
- Its lines may be indented. Its positions have to be timecodes, and not numbers of frames.
- Every `C` line starts an event, even if it repeats the number before it. So a `FROM CLIP NAME`
  comment below two such lines names only the second one's source.
- Every line but `BL` needs a declared source, even if it has no length. A clip name that's only
  declared below the `edl` line is a mistake, and so are two different names for one line.
- A line with no length makes no sound clip, so it may have a still on a sound channel.
- An event's second line has its first line's number. It needs some record length, unless it's `BL`.
  A transition from `BL` to `BL` makes nothing. One of 0 frames is a mistake.
- The clip that a transition goes out of may be typed, or in another list. If it has to fade out and
  already does, that's a mistake. A first line with no length may give its source in by the time of
  day, even where the clip has run past both midnight and the end of its recording.

### Cuts, dissolves and fades
- A cut carries on with the same footage if it goes to the source frame after the last one shown, to
  the one that playing on would have shown, or to any between those.
- Fades, `dissolve`, `overlay` and `wild` don't stop a cut from being a razor cut. Its two sides are
  still two clips, each with its own line in what's printed, and its own room for dissolves.
- A dissolve doesn't fit if it reaches past the far end of either clip, even at a razor cut, or into
  the dissolve before it. It's then flattened as a cut, and sync is judged by what that cut shows.
  One that only lacks footage is flattened as written.
- What's beneath shows through a dissolve if either of its clips is an overlay.
- A fade is refused if it shares a frame with a dissolve as that's written, even one that doesn't
  fit. A fade in's cut is its clip's start, and a fade out's is its end, however long the fade is.

### Finding faults
- The film runs from the timeline's `start` to the end of its last clip, picture or sound. So a
  picture that starts a little late, or stops just before the sound does, is a `black` fault.
- A fading sound isn't silence, and is checked for sync.
- Sound needs its source until its last timeline frame ends, and picture only until that starts.
- Only the fades of the two clips make their cut one that can be seen. A title's fade doesn't, and
  nor does a fade that's only partway through there.
- A brief shot is only a `flash` if some of that same shot is buried. Footage on the other side of a
  fade's cut, or of a cut between an overlay and an opaque clip, doesn't count.
- Two clips of a source that are seen together are in step if they're less than a frame apart at the
  slower of the source's rate and the timeline's. They're then never reuse of each other, whatever
  covers them in between, and nor are the clips across their razor cuts.
- A frame that a slower source holds within one clip, or across a cut that carries on with the same
  footage, isn't reuse, whatever their fades and overlays. Nor is repeated sound, since music and
  room tone are repeated on purpose.
- Footage counts as seen in a dissolve or under an overlay. So do the frames that a faster source
  skips between two that one clip shows.
- Any declared source can match a slate, even if no clip uses it.

### What's printed
- `check` lists faults by time, then by kind in the order of README.md's table, then by line, as if
  each EDL were typed at its `edl` line, and then by track, with picture before sound.
  `show` lists sounds by track and then time.
- A dissolve is listed at its cut, and an overrun at its clip's start, even if they're buried. The
  frames that they lack, and reused frames, are counted at the source's rate.
- Reuse is listed against the latest appearance of that footage to have started, and not against
  every earlier one. A razor cut doesn't start a new one.
- `slate` is listed at the start of each such sound clip, with the slate as written. `show` says
  that the sound is "off screen".
