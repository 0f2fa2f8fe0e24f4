// Where something is written: on a line of the timeline, or of an EDL that it names.

// `file` is as the timeline has it.
pub data EdlLine { file: Frozen<Text>, line: Int }

pub data Place {
  line: Int,  // In the timeline. For a place in an EDL, it's the `edl` line.
  in_edl: EdlLine? = none,
}

// Returns "line 12" or "cut.edl:12".
pub fn Place.name(self) -> Text {
  if @in_edl is some(edl) { "{edl.file}:{edl.line}" } else { "line {@line}" }
}

// Returns "12" or "cut.edl:12", for a column that's already headed LINE.
pub fn Place.short_name(self) -> Text {
  if @in_edl is none { "{@line}" } else { @name() }
}

// Sorts places as if each EDL were typed at its `edl` line.
pub fn Place.order(self) -> (Int, Int) { (@line, @in_edl?.line else 0) }

expect Place { line: 5 }.name() == "line 5" and Place { line: 5 }.short_name() == "5"

expect Place { line: 5, in_edl: EdlLine { file: Frozen.of("a.edl"), line: 12 } }.short_name()
  == "a.edl:12"
