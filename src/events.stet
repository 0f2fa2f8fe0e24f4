// The events of an EDL, and the clips that they stand for.
import ./outgoing { Outgoing }
import ./place { Place }
import ./span { Span }
import ./timecode { Frame }
import ./timeline { Clip, Invalid, Medium, Source, Track }

// `offset` is how many tracks a channel comes after the first of its medium.
pub table Channel | medium: Medium | offset: Size {
  picture         | :picture       | 0
  sound_1         | :sound         | 0
  sound_2         | :sound         | 1
  sound_3         | :sound         | 2
  sound_4         | :sound         | 3
}

// What the `edl` line says of its list's clips.
pub data Routing { picture: Track, first_sound: Track, is_overlay: Bool, is_wild: Bool }

fn Routing.track(self, channel: Channel) -> Track {
  match channel.medium {
    :picture => @picture
    :sound => Track { ..@first_sound, number: @first_sound.number + channel.offset }
  }
}

pub data Footage { source: Frozen<Source>, from: Frame }

// A line of an event. Black has no footage.
pub data Row { place: Place, channels: List<Channel>, footage: Footage?, record: Span }

fn Row.clips(self, routing: Routing) -> List<Clip> {
  footage = @footage else return []
  if @record.size() == 0 { return [] }

  @channels.map(channel => Clip {
    ..Clip(@place, routing.track(channel), footage.source, @record, footage.from),
    is_overlay: routing.is_overlay and channel.medium == :picture,
    is_wild: routing.is_wild and channel.medium == :sound,
  })
}

// A dissolve or a wipe, which is an event's second line.
pub data Transition { frames: Frame, to: Row }

pub type Event { first: Row, transition: Transition? }

pub fn Event.new(take first: Row, take transition: Transition?) -> Event {
  if transition?.to is some(second) {
    if second.channels != first.channels {
      message = "the line isn't on the same channels as {second.place.name()}"
      fail Invalid { place: first.place, message }
    }

    if second.record.start != first.record.end {
      message = "the line doesn't end where {second.place.name()} starts"
      fail Invalid { place: first.place, message }
    }

    if second.footage is not none and second.record.size() == 0 {
      message = "the line has no record length, so its transition has no clip to go to"
      fail Invalid { place: second.place, message }
    }
  }

  Event { first, transition }
}

pub fn Event.clips(self, routing: Routing) -> List<Clip> {
  var going_out = @first.clips(routing)
  transition = @transition else return going_out
  if transition.to.footage is none {
    for edit clip in going_out { clip.fade_away(transition.frames, transition.to.place) }
  }

  var coming_in = transition.to.clips(routing)
  for edit clip in coming_in {
    if @first.footage is none {
      clip.set_fades(fade_in: transition.frames, fade_out: 0)
    } else {
      clip.dissolve = Span { start: clip.span.start, end: clip.span.start + transition.frames }
    }
  }

  going_out + coming_in
}

// Returns what a transition asks of clips that its own event doesn't make.
pub fn Event.outgoing(self, routing: Routing) -> List<Outgoing> {
  transition = @transition else return []
  footage = @first.footage else return []
  if @first.record.size() > 0 { return [] }

  @first.channels.map(channel => Outgoing {
    place: @first.place,
    transition: transition.to.place,
    track: routing.track(channel),
    cut: @first.record.end,
    source: footage.source,
    from: footage.from,
    fade_out: if transition.to.footage is none { transition.frames } else { 0 },
  })
}
