// Which appearance showed each frame of a source last. Each goes by its position in a list of them.
import sorted { SortedMap }
import ./span { Span }

// Source frames, and the appearance that showed them last.
pub data Use { footage: Span, appearance: Int }

// One source's uses, which don't overlap, by the end of their footage. Keeping only the last use of
// each frame means that n showings give n - 1 faults, and not one for each pair.
pub type History { uses: SortedMap<Int, Use> }
  claim @uses.is_valid()
  claim every entry in @uses.entries() {
    entry.value.footage.start < entry.value.footage.end and entry.value.footage.end == entry.key
  }

  claim every a in @uses.entries() {
    every b in @uses.entries() { a.key >= b.key or a.key <= b.value.footage.start }
  }

pub fn History.new() -> History {
  claim every source_frame: Int {
    every other: Int { not result.credits(source_frame, other) }
  }

  History { uses: SortedMap.new() }
}

pub spec fn Use.is_of(self, source_frame: Int, appearance: Int) -> Bool {
  @footage.start <= source_frame < @footage.end and @appearance == appearance
}

// Whether this is the appearance that showed a source frame last.
pub spec fn History.credits(self, source_frame: Int, appearance: Int) -> Bool {
  any entry in @uses.entries() { entry.value.is_of(source_frame, appearance) }
}

spec fn History.is_free(self, start: Int, end: Int) -> Bool {
  every entry in @uses.entries() { entry.key <= start or end <= entry.value.footage.start }
}

fn History.put(edit self, start: Int, end: Int, appearance: Int) {
  proved require start >= end or @is_free(start, end)
  claim every entry in @uses.entries() {
    (old self).uses.entries().has(entry)
      or (start < end
        and entry.value.footage.start == start
        and entry.key == end
        and entry.value.appearance == appearance)
  }

  claim every source_frame: Int {
    every other: Int {
      @credits(source_frame, other)
        == ((old self).credits(source_frame, other)
          or (start <= source_frame < end and other == appearance))
    }
  }

  if start < end {
    _ = @uses.put(end, Use { footage: Span { start, end }, appearance })
  }
}

// Records a use, and returns the parts of earlier ones that it replaces.
pub fn History.record(edit self, footage: Span, appearance: Int) -> List<Use> {
  proved require footage.start < footage.end
  claim every source_frame: Int {
    every other: Int {
      @credits(source_frame, other)
        == if footage.has(source_frame) {
          other == appearance
        } else {
          (old self).credits(source_frame, other)
        }
    }
  }

  claim every source_frame: Int {
    every other: Int {
      (any use in result { use.is_of(source_frame, other) })
        == (footage.has(source_frame) and (old self).credits(source_frame, other))
    }
  }

  claim every use in result { use.footage.start < use.footage.end }

  var replaced = List<Use>()
  while @first_ending_after(footage.start) is some(use)
      and use.footage.overlap(footage) is some(shared) {
    invariant every done in replaced {
      footage.start <= done.footage.start < done.footage.end <= footage.end
    }

    invariant every source_frame: Int {
      every other: Int {
        (old self).credits(source_frame, other)
          == (@credits(source_frame, other)
            or any done in replaced { done.is_of(source_frame, other) })
      }
    }

    _ = @uses.remove(use.footage.end)
    @put(use.footage.start, shared.start, use.appearance)
    @put(shared.end, use.footage.end, use.appearance)
    replaced.push(Use { footage: shared, appearance: use.appearance })
  }

  @put(footage.start, footage.end, appearance)
  replaced
}

fn History.first_ending_after(self, source_frame: Int) -> Use? {
  claim if result is some(use) {
    use.footage.end > source_frame and any entry in @uses.entries() { entry.value == use }
  }

  claim every entry in @uses.entries() {
    entry.key <= source_frame or (result is some(use) and use.footage.end <= entry.key)
  }

  var later = @uses.iter().greater_than(source_frame)
  later.next()?.value
}
