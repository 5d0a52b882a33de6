part of locating

spec fn is_hidden_among(segments: [SegmentInfo], held: [Held], id: Id) -> Bool {
  any at in 0..min(segments.size, held.size) {
    any picture in held[at] { picture.1 == id and segments[at].hidden.has(picture.0) }
  }
}

proof fn hidden_ones_are_held(
  segments: [SegmentInfo],
  files: [Stored],
  ids: [Id],
  held: [Held],
  hidden_ids: [Id],
) {
  require held.size == segments.size == files.size
  require every at, segment in segments { locates(segment, files[at], ids, held[at]) }
  require every id: Id { hidden_ids.has(id) == is_hidden_among(segments, held, id) }
  claim every id: Id {
    hidden_ids.has(id) == (ids.has(id) and is_hidden_picture(segments, files, id))
  }
}

proof fn pictures_are_held(segments: [SegmentInfo], files: [Stored], ids: [Id], held: [Held]) {
  require held.size == segments.size == files.size
  require every at, segment in segments { locates(segment, files[at], ids, held[at]) }
  claim every id in ids { is_held(held, id) == is_picture(segments, files, id) }
}
