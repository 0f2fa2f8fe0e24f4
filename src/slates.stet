// Sound that has no picture to be checked against, most likely because a slate is misspelled.
import ./timeline { Clip, Source, Timeline }

spec fn has_slate(source: Source, key: Str) -> Bool {
  source.slate is some(slate) and slate.key == key
}

// Whether a sound should be in sync, but its slate leads to no other source, and its own source is
// in no picture clip.
pub spec fn is_unmatched(timeline: Timeline, sound: Clip) -> Bool {
  slate = sound.source.slate else return false
  sound.track.medium == :sound
    and not sound.is_wild
    and (every other in timeline.sources {
      if has_slate(other, slate.key) { other.name == sound.source.name }
    })
    and every clip in timeline.clips {
      if clip.track.medium == :picture { clip.source.name != sound.source.name }
    }
}

pub fn unmatched_sounds(timeline: Timeline) -> List<Clip> {
  claim every sound in result { timeline.clips.has(sound) and is_unmatched(timeline, sound) }
  claim every sound in timeline.clips {
    if is_unmatched(timeline, sound) { result.has(sound) }
  }

  var names_by_slate = Map<Text, Set<Text>>(), pictured = Set<Text>()
  for source in timeline.sources {
    if source.slate is some(slate) {
      names_by_slate.get_or_insert(slate.key, Set()).add(source.name)
    }
  }

  for clip in timeline.clips {
    if clip.is_picture() { pictured.add(clip.source.name) }
  }

  timeline.clips.filter(clip => {
    slate = clip.source.slate else return false
    is_shared =
      names_by_slate.get(slate.key) is some(names) and names.any(name => name != clip.source.name)
    not clip.is_wild and not is_shared and not pictured.has(clip.source.name)
  })
}
