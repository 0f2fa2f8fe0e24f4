// What the proofs in dissolves.stet need along the way.
part of dissolves

spec fn is_same_edit(clips: [Clip], written: [Clip]) -> Bool {
  clips.size == written.size and every at in 0..clips.size { as_written(clips[at]) == written[at] }
}

proof fn room_is_as_written(clips: [Clip], written: [Clip], index: Int) {
  require is_same_edit(clips, written)
  claim has_room(clips, index) == has_room(written, index)

  if index > 0 { room_is_as_written(clips, written, index - 1) }
}
