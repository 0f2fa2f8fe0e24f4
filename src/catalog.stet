// The sources that have been declared so far, and which of them an EDL's line means.
import ./invalid { Invalid }
import ./place { Place }
import ./source { Source }

pub type Catalog {
  by_name: Map<Text, Frozen<Source>>,

  // The clip names that no source had, each with the first line that went by its reel instead.
  passed_over: Map<Text, Place>,
}

pub fn Catalog.new() -> Catalog { Catalog { by_name: Map(), passed_over: Map() } }

fn undeclared(place: Place, name: Str) -> Invalid {
  Invalid { place, message: "no source `{name}` is declared above the `edl` line" }
}

// Refuses a name that the line at `place` can't give to a new source.
pub fn Catalog.check_new_name(self, place: Place, name: Str) {
  if @by_name.has(name) {
    fail Invalid { place, message: "there's already a source `{name}`" }
  }

  // An event that went by its reel would have been checked against the wrong source.
  if @passed_over.get(name) is some(event) { fail undeclared(event, name) }
}

// Adds a source whose name has passed `check_new_name`.
pub fn Catalog.add(edit self, take source: Source) {
  name = source.name
  @by_name[name] = Frozen.of(source)
}

pub fn Catalog.get(self, name: Str) -> Frozen<Source>? { @by_name.get(name) }

pub fn Catalog.all(self) -> List<Frozen<Source>> { @by_name.values() }

// An EDL's line goes by its clip name if that's declared, and otherwise by its reel.
pub fn Catalog.for_edl_line(edit self, place: Place, reel: Str, clip_name: Str?) -> Frozen<Source> {
  name = clip_name else { return @get(reel) else fail undeclared(place, reel) }

  if @get(name) is some(source) { return source }

  _ = @passed_over.get_or_insert(name, place)
  @get(reel) else fail Invalid {
    place,
    message: "neither `{name}` nor `{reel}` is declared above the `edl` line",
  }
}
