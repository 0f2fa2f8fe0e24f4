# Notes

## Open questions
- **At mixed rates, is it the same edit if a crossfade's cut moves by part of a source frame?** It's
  taken not to be, since a clip starts at the beginning of its `from` frame, so the sound has moved.
  With 23.976 footage at 29.97, `at 50 from 240 dissolve 6` starts its crossfade at source frame 237.6.
  If that's in sync, an EDL that gives 238 passes, and one that gives 237 is a slip after the crossfade.

## Rules that must always hold
1. The checker sees what the audience sees: on every frame, each clip that no opaque clip hides,
   and no other.
2. A gap that an opaque clip on another track covers is never reported as black, and no brief black
   gap is missed.
3. A dissolve passes only when both sources contain every frame that it needs.
4. Frame rates never drift: the source frame under a timeline frame comes from exact fractions,
   however long the clip is.
5. Sound that's in sync is never called slipped. Outside crossfades, sound that's a frame out, at the
   slowest of the timeline's rate, its picture source's and its own source's, always is.
6. A timecode in the report takes me to the very frame, in drop-frame too.
7. Footage is only called reused if the audience sees it twice.
8. No overlay, on any track, hides a flash or a stray in the opaque picture beneath it.
9. A timecode's frames are never taken for samples.
10. A sound is never passed unchecked just because no other source has its slate.
11. Cutting a clip in two, and moving nothing, never makes a slip or hides one. The one exception
    is a cut inside a dissolve, which is listed as a `dissolve` fault.
12. An edit gets the same faults from EDLs as when it's typed by hand.
13. No event is ever dropped or guessed at: it's checked, or the run is refused.
14. A fade is never called black, unless its clip is an overlay.
15. A still is never said to run out, or to be reused.
16. An edit gets the same slips wherever the cuts are put within its crossfades, so long as those fit.

## Other rules
- The only formats are the two in README.md, and not AAF or XML.
- Black and shots that are longer than brief are taken to be meant.
- Sound that's out by more than README.md allows is a slip, however large, unless the clip is `wild`.
- It's only silence where no sound track plays, so a hole in the dialogue under music isn't listed.
- Repeated sound isn't reuse. Music and room tone are repeated on purpose.
- A hole in a title isn't a gap, even over black. An overlay's fade doesn't cover black either.
- The film runs from the timeline's `start` to the end of its last clip, picture or sound. So a
  picture that starts a little late, or stops just before the sound does, is a `black` fault.
- Reading stops at the first mistake, and names its line. Overlapping clips on a track, a clip
  before `start`, a dissolve with no clip to come from and a fade that meets a dissolve are
  mistakes, and not faults. Those are looked for once every line has been read, and so is the clip
  that an EDL's transition goes out of.
- A timeline with no clips is a mistake for both commands, and is put down to line 1.
- Lines end with LF or CR LF. Any other line break within a line, such as a lone CR, is a mistake,
  even in a comment.
- There are no speed changes.
- A fade is refused if it shares a frame with a dissolve as that's written, even one that doesn't
  fit. A fade in's cut is its clip's start, and a fade out's is its end, however long the fade is.
- A fading sound counts as any other does, for silence and for sync.
- A dissolve doesn't fit if it reaches past the far end of either clip, or into the dissolve before
  it. It's then flattened as a cut. One that only lacks footage is flattened as written.
- A dissolve may not reach past a razor cut. One inside it leaves it too little room, so it's listed
  as a `dissolve` fault and flattened as a cut. Sync is then judged by what that cut shows.
- A dissolve is listed at its cut, and an overrun at its clip's start, even if they're buried. The
  frames that they lack, and reused frames, are counted at the source's rate.
- Sound needs its source until its last timeline frame ends, and picture only until that starts.
- What's beneath shows through a dissolve if either of its clips is an overlay.
- Fades, `dissolve`, `overlay` and `wild` don't stop a cut from being a razor cut. Its two sides are
  still two clips, each with its own line in what's printed, and its own room for dissolves.
- A cut carries on with the same footage if it goes to the source frame after the last one shown, to
  the one that playing on would have shown, or to any between those.
- Only the fades of the two clips make their cut one that can be seen. A title's fade doesn't, and
  nor does a fade that's only partway through there.
- A brief shot is only a `flash` if some of that same shot is buried. Footage on the other side of a
  fade's cut, or of a cut between an overlay and an opaque clip, doesn't count.
- Two clips of a source that are seen together are in step, and so aren't reuse, if they're less
  than a frame apart at the slower of the source's rate and the timeline's. They're then never reuse
  of each other, whatever covers them in between, and nor are the clips across their razor cuts.
- Footage counts as seen in a dissolve or under an overlay. So do the frames that a faster source
  skips between two that one clip shows.
- Reuse is listed against the latest appearance of that footage to have started, and not against
  every earlier one. A razor cut doesn't start a new one. A frame that a slower source holds within
  one clip, or across a cut that carries on with the same footage, isn't reuse, whatever their fades
  and overlays.
- `slate` is listed at the start of each such sound clip, with the slate as written. Any declared
  source can match a slate, even if no clip uses it. `show` says that the sound is "off screen".
- Two sound sources match each other's slate. So if a boom and a radio mic have the same
  misspelling, neither is checked or listed.
- `check` lists faults by time, then by kind in the order of README.md's table, then by line, as if
  each EDL were typed at its `edl` line, and then by track, with picture before sound.
  `show` lists sounds by track and then time.
- The timeline's own timecodes don't wrap at midnight.
- Drop-frame timecode is refused where `drop` wasn't declared, and non-drop where it was. Only an
  EDL may have `:` for `;`.
- An EDL's lines are UTF-8 and end as a timeline's do, even those that are skipped. They may be
  indented. Its positions have to be timecodes, and not numbers of frames.
- Source out, and the source in of `BL`, only have to look like timecodes.
- Every line but `BL` needs a declared source, even if it has no length. A clip name that's only
  declared below the `edl` line is a mistake, and so are two different names for one line.
- An event's second line has its first line's number. It needs some record length, unless it's `BL`.
  A transition from `BL` to `BL` makes nothing. One of 0 frames is a mistake.
- The clip that a transition goes out of may be typed, or in another list. If it has to fade out and
  already does, that's a mistake. A first line with no length may give its source in by the time of
  day, even where the clip has run past both midnight and the end of its recording.
- An EDL that can't be read is put down to its `edl` line, and one with no events to its own line 1.
- A timeline may name an EDL outside its own folder, by `..` or by a path that starts with `/`. So
  the program may read any file that its user can.
- Every `C` line starts an event, even if it repeats the number before it. So a `FROM CLIP NAME`
  comment below two such lines names only the second one's source.
- `still` only declares a still right after a source's name. A source or a slate may be called that.
- A dissolve between a still and a recording is listed if the recording lacks frames. Only the still's
  side is let off.
- A still's `from` or source in may have any digits, of any size, and either `:` or `;` before its
  frames.
- Clips of one still are one shot wherever they're seen together or one straight after the other,
  with README.md's exceptions for fades and overlays.
- An EDL's line with no length makes no sound clip, so it may have a still on a sound channel.
