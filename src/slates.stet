// Sound that has no picture to be checked against, most likely because a slate is misspelled.
import ./clip { Clip }
import ./source { Source }
import ./timeline { Timeline }

spec fn has_slate(source: Source, key: Str) -> Bool {
  source.slate is some(slate) and slate.key == key
}

// Whether a sound should be in sync, but its slate leads to no other source, and its own source is
// in no picture clip.
pub spec fn is_unmatched(timeline: Timeline, sound: Clip) -> Bool {
  slate = sound.source.slate else return false
  sound.track.medium == :sound
    and not sound.is_wild
    and (every other in timeline.sources {
      if has_slate(other, slate.key) { other.name == sound.source.name }
    })
    and every clip in timeline.clips {
      if clip.track.medium == :picture { clip.source.name != sound.source.name }
    }
}

// Whether the map has just the names of the sources that have each slate, by its key.
spec fn lists_names(by_slate: Map<Text, Set<Text>>, sources: [Frozen<Source>]) -> Bool {
  (every source in sources {
    if source.slate is some(slate) {
      by_slate.get(slate.key) is some(names) and names.has(source.name)
    }
  })
    and every key, names in by_slate {
      every name in names {
        any source in sources { source.name == name and has_slate(source, key) }
      }
    }
}

fn names_by_slate(sources: [Frozen<Source>]) -> Map<Text, Set<Text>> {
  claim lists_names(result, sources)

  var found = Map<Text, Set<Text>>()
  for at, source in sources {
    invariant lists_names(found, sources[..at])

    if source.slate is some(slate) { found.get_or_insert(slate.key, Set()).add(source.name) }
  }

  found
}

// Returns the names of the sources that are in picture clips.
fn pictured_names(clips: [Clip]) -> Set<Text> {
  claim every name: Text {
    result.has(name)
      == any clip in clips { clip.track.medium == :picture and clip.source.name == name }
  }

  var found = Set<Text>()
  for clip in clips {
    if clip.is_picture() { found.add(clip.source.name) }
  }

  found
}

pub fn unmatched_sounds(timeline: Timeline) -> List<Clip> {
  claim every sound in result { timeline.clips.has(sound) and is_unmatched(timeline, sound) }
  claim every sound in timeline.clips {
    if is_unmatched(timeline, sound) { result.has(sound) }
  }

  (slated, pictured) = (names_by_slate(timeline.sources), pictured_names(timeline.clips))
  timeline.clips.filter(clip => {
    slate = clip.source.slate else return false
    is_shared = slated.get(slate.key) is some(names) and names.any(name => name != clip.source.name)
    not (clip.is_picture() or clip.is_wild or is_shared or pictured.has(clip.source.name))
  })
}
