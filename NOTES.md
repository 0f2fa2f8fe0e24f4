# Notes

## Open questions
- **May a dissolve reach past a razor cut?** No. A razor cut inside a dissolve leaves it too little
  room, so it's listed as a `dissolve` fault and flattened as a cut. Sync is then judged by what that
  cut shows, which is the one way that a razor cut can make or hide a slip.
- **Do two sound sources match each other's slate?** Yes. So if a boom and a radio mic have the same
  misspelling, neither is checked or listed. A match could have to be in a picture clip.

## Rules that must always hold
1. The checker sees what the audience sees: on every frame, each clip that no opaque clip hides,
   and no other.
2. A gap that an opaque clip on another track covers is never reported as black, and no brief black
   gap is missed.
3. A dissolve passes only when both sources contain every frame that it needs.
4. Frame rates never drift: the source frame under a timeline frame comes from exact fractions,
   however long the clip is.
5. Sound that's in sync is never called slipped, and sound that's a frame out always is.
6. A timecode in the report takes me to the very frame, in drop-frame too.
7. Footage is only called reused if the audience sees it twice.
8. A title or an inset never hides a flash in the opaque picture beneath it.
9. A timecode's frames are never taken for samples.
10. A sound is never passed unchecked just because no other source has its slate.
11. Cutting a clip in two, and moving nothing, never makes a slip or hides one. For a cut inside a
    dissolve, see the first question.

## Other rules
- The only format is the one in README.md, and not EDL, AAF or XML.
- Black and shots that are longer than brief are taken to be meant.
- Sound may be off by half a timeline frame, since moving a clip by whole frames can't always get
  closer. Anything more is a slip, however large, unless the clip is `wild`.
- It's only silence where no sound track plays, so a hole in the dialogue under music isn't listed.
- Repeated sound isn't reuse. Music and room tone are repeated on purpose.
- A hole in a title isn't a gap, even over black. A fade of 4 frames from black is listed as `black`.
- The film runs from the timeline's `start` to the end of its last clip, picture or sound. So a
  picture that starts a little late, or stops just before the sound does, is a `black` fault.
- Reading stops at the first mistake, and names its line. Overlapping clips on a track, a clip
  before `start` and a dissolve with no clip to come from are mistakes, and not faults. Those three
  are looked for once every line has been read, track by track.
- A timeline with no clips is a mistake for both commands, and is put down to line 1.
- Lines end with LF or CR LF. Any other line break within a line, such as a lone CR, is a mistake,
  even in a comment.
- There are no fades or speed changes. To stand for a fade, make that part of the clip an `overlay`,
  on the same track.
- A dissolve doesn't fit if it reaches past the far end of either clip, or into the dissolve before
  it. It's then flattened as a cut. One that only lacks footage is flattened as written.
- A dissolve is listed at its cut, and an overrun at its clip's start, even if they're buried. The
  frames that they lack, and reused frames, are counted at the source's rate.
- Sound needs its source until its last timeline frame ends, and picture only until that starts.
- What's beneath shows through a dissolve if either of its clips is an overlay.
- `dissolve`, `overlay` and `wild` don't stop a cut from being a razor cut. Its two sides are still
  two clips, each with its own line in what's printed, and its own room for dissolves.
- A cut carries on with the same footage if it goes to the source frame after the last one shown, to
  the one that playing on would have shown, or to any between those.
- Two clips of a source that are seen together are in step, and so aren't reuse, if they're less
  than a frame apart at the slower of the source's rate and the timeline's.
- Footage counts as seen in a dissolve or under an overlay. So do the frames that a faster source
  skips between two that one clip shows.
- Reuse is listed against the latest appearance of that footage to have started, and not against
  every earlier one. A razor cut doesn't start a new one. A frame that a slower source holds within
  one shot or one clip, or across a razor cut, isn't reuse.
- Sync is judged between a sound's cuts, and not in the parts of a crossfade beyond them.
- `slate` is listed at the start of each such sound clip, with the slate as written. Any declared
  source can match a slate, even if no clip uses it. `show` says that the sound is "off screen".
- `check` lists faults by time, then by kind in the order of README.md's table, and then by line.
  `show` lists sounds by track and then time.
- The timeline's own timecodes don't wrap at midnight.
- Drop-frame timecode is refused where `drop` wasn't declared, and non-drop where it was.
