// What clips are taken from: recordings and stills.
import ./invalid { Invalid }
import ./place { Place }
import ./span { Span }
import ./timecode { Frame, Timebase }
import ./track { Medium }

// Slates that differ only in the case of the letters A to Z are the same, and have the same `key`.
pub type Slate { pub readonly written: Text, pub readonly key: Text }
  claim @key == @written.lower_ascii()

pub fn Slate.new(written: Str) -> Slate { Slate { written, key: written.lower_ascii() } }

pub data Source {
  name: Text,  // No other source has it.
  timebase: Timebase,
  recorded: Span?,  // In the source's own frame numbers. A still has no run of frames.
  slate: Slate?,    // Sources with the same slate were recorded together.
  clap: Frame,      // The same instant in each of those. With no slate, any frame will do.
}

// Returns a single image, which is shown at the timeline's rate for as long as it's wanted.
pub fn Source.still(name: Str, timebase: Timebase) -> Source {
  Source { name, timebase, recorded: none, slate: none, clap: 0 }
}

pub fn Source.is_still(self) -> Bool { @recorded is none }

pub fn Source.is_recorded_with(self, other: Source) -> Bool {
  @name == other.name
    or (@slate is some(ours) and other.slate is some(theirs) and ours.key == theirs.key)
}

// Refuses the clip at `place` if it would take sound from a still.
pub fn Source.check_medium(self, medium: Medium, place: Place) {
  if medium == :sound and @is_still() {
    fail Invalid { place, message: "`{@name}` is a still, so it has no sound" }
  }
}
