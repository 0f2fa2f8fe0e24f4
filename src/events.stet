// The events of an EDL, and the clips that they stand for.
import ./place { Place }
import ./span { Span }
import ./timecode { Frame }
import ./timeline { Clip, Medium, Source, Track }

// `offset` is how many tracks a channel comes after the first of its medium.
pub table Channel | medium: Medium | offset: Size {
  picture         | :picture       | 0
  sound_1         | :sound         | 0
  sound_2         | :sound         | 1
  sound_3         | :sound         | 2
  sound_4         | :sound         | 3
}

// What the `edl` line says of its list's clips.
pub data Routing { picture: Track, first_sound: Track, is_overlay: Bool, is_wild: Bool }

fn Routing.track(self, channel: Channel) -> Track {
  match channel.medium {
    :picture => @picture
    :sound => Track { ..@first_sound, number: @first_sound.number + channel.offset }
  }
}

pub data Footage { source: Frozen<Source>, from: Frame }

// A line of an event. Black has no footage.
pub data Row { place: Place, channels: List<Channel>, footage: Footage?, record: Span }

fn Row.clips(self, routing: Routing) -> List<Clip> {
  footage = @footage else return []
  if @record.size() == 0 { return [] }

  @channels.map(channel => Clip {
    ..Clip(@place, routing.track(channel), footage.source, @record, footage.from),
    is_overlay: routing.is_overlay and channel.medium == :picture,
    is_wild: routing.is_wild and channel.medium == :sound,
  })
}

pub data Event { first: Row }

pub fn Event.clips(self, routing: Routing) -> List<Clip> { @first.clips(routing) }
