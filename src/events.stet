// The events of an EDL, and the clips that they stand for.
import ./clip { Clip, is_unjoined }
import ./invalid { Invalid }
import ./outgoing { Outgoing }
import ./place { Place }
import ./source { Source }
import ./span { Span }
import ./timecode { Frame }
import ./track { Medium, Track }

// `offset` is how many tracks a channel comes after the first of its medium.
pub table Channel | medium: Medium | offset: Size {
  picture         | :picture       | 0
  sound_1         | :sound         | 0
  sound_2         | :sound         | 1
  sound_3         | :sound         | 2
  sound_4         | :sound         | 3
}

// What the `edl` line says of its list's clips.
pub data Routing { picture: Track, first_sound: Track, is_overlay: Bool, is_wild: Bool }

fn Routing.track(self, channel: Channel) -> Track {
  match channel.medium {
    :picture => @picture
    :sound => Track { ..@first_sound, number: @first_sound.number + channel.offset }
  }
}

pub data Footage { source: Frozen<Source>, from: Frame }

// A line of an event. Black has no footage.
pub data Row { place: Place, channels: List<Channel>, footage: Footage?, record: Span }

// How many clips a line stands for.
spec fn Row.count(self) -> Int {
  if @footage is none or @record.start == @record.end { 0 } else { @channels.size }
}

// Whether a clip starts as a line says, on the track of the channel at this position.
spec fn Row.starts(self, clip: Clip, position: Int, routing: Routing) -> Bool {
  footage = @footage else return false
  channel = @channels.get(position) else return false
  clip.place == @place
    and clip.source == footage.source
    and clip.from == footage.from
    and clip.span.start == @record.start
    and if channel == :picture {
      clip.track == routing.picture and clip.is_overlay == routing.is_overlay and not clip.is_wild
    } else {
      clip.track.medium == routing.first_sound.medium
        and clip.track.number == routing.first_sound.number + Int(channel) - 1
        and clip.is_wild == routing.is_wild
        and not clip.is_overlay
    }
}

// Whether a clip lasts for a line's record length, and then fades out over so many more frames.
spec fn Row.ends(self, clip: Clip, fade_out: Int) -> Bool {
  clip.span.end == @record.end + fade_out and clip.fade_out == fade_out
}

spec fn cuts_in(clip: Clip) -> Bool { clip.fade_in == 0 and clip.dissolve is none }

fn Row.clips(self, routing: Routing) -> List<Clip> {
  claim result.size == @count()
  claim every at, clip in result {
    is_unjoined(clip) and @starts(clip, at, routing) and cuts_in(clip) and @ends(clip, 0)
  }

  footage = @footage else return []
  if @record.size() == 0 { return [] }

  @channels.map(channel => Clip {
    ..Clip(@place, routing.track(channel), footage.source, @record, footage.from),
    is_overlay: routing.is_overlay and channel.medium == :picture,
    is_wild: routing.is_wild and channel.medium == :sound,
  })
}

// A dissolve or a wipe, which is an event's second line.
pub data Transition { frames: Frame, to: Row }

pub type Event { first: Row, transition: Transition? }

pub fn Event.new(take first: Row, take transition: Transition?) -> Event {
  if transition?.to is some(second) {
    if second.channels != first.channels {
      message = "the line isn't on the same channels as {second.place.name()}"
      fail Invalid { place: first.place, message }
    }

    if second.record.start != first.record.end {
      message = "the line doesn't end where {second.place.name()} starts"
      fail Invalid { place: first.place, message }
    }

    if second.footage is not none and second.record.size() == 0 {
      message = "the line has no record length, so its transition has no clip to go to"
      fail Invalid { place: second.place, message }
    }
  }

  Event { first, transition }
}

spec fn Event.second_count(self) -> Int {
  if @transition is some(transition) { transition.to.count() } else { 0 }
}

spec fn Event.frames_to_black(self) -> Int {
  if @transition is some(transition) and transition.to.footage is none {
    transition.frames
  } else {
    0
  }
}

spec fn Event.is_first_clip(self, clip: Clip, position: Int, routing: Routing) -> Bool {
  @first.starts(clip, position, routing) and cuts_in(clip) and @first.ends(clip, @frames_to_black())
}

spec fn Event.is_second_clip(self, clip: Clip, position: Int, routing: Routing) -> Bool {
  transition = @transition else return false
  transition.to.starts(clip, position, routing)
    and transition.to.ends(clip, 0)
    and if @first.footage is none {
      clip.fade_in == transition.frames and clip.dissolve is none
    } else {
      clip.fade_in == 0
        and clip.dissolve is some(span)
        and span.start == clip.span.start
        and span.end == span.start + transition.frames
    }
}

fn Event.first_clips(self, routing: Routing) -> List<Clip> {
  claim if succeeds {
    result.size == @first.count()
      and every at, clip in result { is_unjoined(clip) and @is_first_clip(clip, at, routing) }
  }

  var clips = @first.clips(routing)
  if @transition is some(transition) and transition.to.footage is none {
    for edit clip in clips { clip.fade_away(transition.frames, transition.to.place) }
  }

  clips
}

fn Event.second_clips(self, routing: Routing) -> List<Clip> {
  claim if succeeds {
    result.size == @second_count()
      and every at, clip in result { is_unjoined(clip) and @is_second_clip(clip, at, routing) }
  }

  transition = @transition else return []
  var clips = transition.to.clips(routing)
  spec plain = clips
  for at, edit clip in clips {
    invariant every later in at..clips.size { clips[later] == plain[later] }
    invariant every done in 0..at {
      is_unjoined(clips[done]) and @is_second_clip(clips[done], done, routing)
    }

    if @first.footage is none {
      clip.set_fades(fade_in: transition.frames, fade_out: 0)
    } else {
      clip.dissolve = Span { start: clip.span.start, end: clip.span.start + transition.frames }
    }
  }

  clips
}

pub fn Event.clips(self, routing: Routing) -> List<Clip> {
  claim if succeeds {
    every clip in result { is_unjoined(clip) }
  }

  // No line is dropped on any of its channels, and no clip is made up.
  claim if succeeds { result.size == @first.count() + @second_count() }
  claim if succeeds {
    every at, clip in result {
      if at < @first.count() {
        @is_first_clip(clip, at, routing)
      } else {
        @is_second_clip(clip, at - @first.count(), routing)
      }
    }
  }

  @first_clips(routing) + @second_clips(routing)
}

// Returns what a transition asks of clips that its own event doesn't make.
pub fn Event.outgoing(self, routing: Routing) -> List<Outgoing> {
  // A first line with footage but no clips of its own is looked for on every one of its channels.
  claim result.size
    == if @transition is none or @first.footage is none {
      0
    } else {
      @first.channels.size - @first.count()
    }

  claim every outgoing in result {
    outgoing.cut == @first.record.end and outgoing.fade_out == @frames_to_black()
  }

  transition = @transition else return []
  footage = @first.footage else return []
  if @first.record.size() > 0 { return [] }

  @first.channels.map(channel => Outgoing {
    place: @first.place,
    transition: transition.to.place,
    track: routing.track(channel),
    cut: @first.record.end,
    source: footage.source,
    from: footage.from,
    fade_out: if transition.to.footage is none { transition.frames } else { 0 },
  })
}
