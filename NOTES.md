# Notes

## Open questions
SPEC.md is a brief, so these were decided without its owner.

- **Which text format?** SPEC.md names none, so the program has its own, which README.md describes.
  It doesn't read EDL, AAF or XML.
- **How brief is "tiny"?** A quarter of a second, rounded up to whole frames. `--brief` changes it.
  Longer black and longer shots are taken to be meant.
- **How far may sound be off?** Half a timeline frame, since moving a clip by whole frames can't
  always get closer than that. Anything more is a slip, however large, unless the clip is `wild`.
- **Is a hole in the sound a gap?** Yes, if it's brief and no sound track plays in it.
- **Is repeated sound "reused footage"?** No. Music and room tone are repeated on purpose.

## Rules that must always hold
1. The checker sees what the audience sees: on every frame, each clip that no opaque clip hides,
   and no other.
2. A gap that an opaque clip on another track covers is never reported as black, and no brief black
   gap is missed.
3. A dissolve passes only when both sources contain every frame that it needs.
4. Frame rates never drift: the source frame under a timeline frame comes from exact fractions,
   however long the clip is.
5. Sound that's in sync is never called slipped, and sound that's a frame out always is.
6. A timecode in the report takes me to the very frame, in drop-frame too.
7. Footage is only called reused if the audience sees it twice.
