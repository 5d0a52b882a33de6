part of merge

// The record is the tag's joined list, in this order.
spec fn is_merged_list(
  record: [u8],
  remaining: Remaining,
  files: [Stored],
  order: Order?,
  tag: Int,
) -> Bool {
  every number: Number {
    number >= remaining.pictures
      or is_in(numbers_in(record), new_number(order, number))
        == remaining.has_tag(files, tag, number)
  }
}

spec fn are_merged_lists(
  records: [List<u8>],
  remaining: Remaining,
  files: [Stored],
  order: Order?,
  first: Int,
  end: Int,
) -> Bool {
  records.size == end - first
    and every at, record in records { is_merged_list(record, remaining, files, order, first + at) }
}

spec fn records_in(batches: [Lists]) -> List<List<u8>> {
  batches.flat_map(batch => records_of(batch.parts))
}

spec fn are_merged_batches(
  batches: [Lists],
  remaining: Remaining,
  files: [Stored],
  order: Order?,
) -> Bool {
  batches.size == remaining.batches.size and every at, tags in remaining.batches {
    are_merged_lists(records_of(batches[at].parts), remaining, files, order, tags.first, tags.end)
  }
}

proof fn batches_join(
  batches: [Lists],
  remaining: Remaining,
  files: [Stored],
  order: Order?,
  end: Int,
) {
  require are_merged_batches(batches, remaining, files, order), 0 <= end <= batches.size
  decreases end
  claim are_merged_lists(
    records_in(batches[..end]),
    remaining,
    files,
    order,
    0,
    if end == 0 { 0 } else { remaining.batches[end - 1].end },
  )

  if end == 0 { return }
  batches_join(batches, remaining, files, order, end - 1)
}

spec fn fits(order: Order?, pictures: Int) -> Bool {
  if order is some(known) { known.size() == pictures } else { true }
}

// The new ranks give each picture its old one, under its new number.
spec fn are_moved(new_ranks: [Rank], old_ranks: [Rank], order: Order?, pictures: Int) -> Bool {
  fits(order, pictures)
    and (new_ranks == [] or new_ranks.size == pictures)
    and every number in 0..pictures {
      ranks.rank_in(new_ranks, new_number(order, number)) == ranks.rank_in(old_ranks, number)
    }
}

// The start of a file and these ranks have the sources' pictures, in this order.
spec fn is_begun(
  start: Encoded,
  new_ranks: [Rank],
  order: Order?,
  remaining: Remaining,
  files: [Stored],
  map: NumberMap,
) -> Bool {
  remaining.has_names(files)
    and remaining.has_ids(files, map)
    and map.has_size(remaining.pictures)
    and start.is_start(map.ids, remaining.tags)
    and are_moved(new_ranks, map.ranks, order, remaining.pictures)
}

proof fn file_is_merge(
  file: Stored,
  whole: Encoded,
  start: Encoded,
  lists: [List<u8>],
  new_ranks: [Rank],
  order: Order?,
  remaining: Remaining,
  files: [Stored],
  map: NumberMap,
) {
  require is_begun(start, new_ranks, order, remaining, files, map),
    are_merged_lists(lists, remaining, files, order, 0, remaining.tags.size)
  require whole.completes(start, lists, new_ranks), whole.is_file(file)
  claim is_merge_of(file, files, remaining.joined.keys, remaining.joined.kept, order)

  (keys, kept) = (remaining.joined.keys, remaining.joined.kept)
  segment_file.file_reads_back(file, whole, start, map.ids, new_ranks, remaining.tags, lists)
  prove every at, source in files {
    every number in 0..source.header.pictures {
      stored = offset_of(keys, at) + number
      not kept.has(stored)
        or is_same_picture(file, new_number(order, kept.place(stored)), source, number)
    }
  } by {
    if kept.has(offset_of(keys, at) + number) {
      picture_is_merged(file, lists, new_ranks, order, remaining, files, map, at, number)
    }
  }
}

proof fn picture_is_merged(
  file: Stored,
  lists: [List<u8>],
  new_ranks: [Rank],
  order: Order?,
  remaining: Remaining,
  files: [Stored],
  map: NumberMap,
  at: Int,
  number: Int,
) {
  require remaining.has_names(files),
    remaining.has_ids(files, map),
    map.has_size(remaining.pictures)
  require are_moved(new_ranks, map.ranks, order, remaining.pictures),
    are_merged_lists(lists, remaining, files, order, 0, remaining.tags.size)
  require file.has_all(map.ids, new_ranks, remaining.tags, lists)
  require 0 <= at < files.size, 0 <= number < files[at].header.pictures
  require remaining.joined.kept.has(offset_of(remaining.joined.keys, at) + number)

  spec place = remaining.joined.kept.place(offset_of(remaining.joined.keys, at) + number)
  claim is_same_picture(file, new_number(order, place), files[at], number)

  moved = new_number(order, place)
  tags_are_its_own(remaining, files, at, Number(number))
  prove every tag in 0..remaining.tags.size {
    numbers_in(file.list_at(tag)).has(Number(moved)) == remaining.has_tag(files, tag, Number(place))
  }
}

// Each joined number is one source's.
spec fn source_of(keys: [SegmentKey], end: Int, number: Int) -> Int {
  require 0 <= end <= keys.size, 0 <= number < offset_of(keys, end)
  decreases end
  claim 0 <= result < end and 0 <= number - offset_of(keys, result) < keys[result].header.pictures

  if number < offset_of(keys, end - 1) { source_of(keys, end - 1, number) } else { end - 1 }
}

proof fn matches_alike(
  segments: [SegmentInfo],
  sources: [Stored],
  kept: Kept,
  order: Order?,
  file: Stored,
  merged: SegmentInfo,
  query: Query,
  at: Int,
  number: Number,
) {
  require is_merge_of(file, sources, keys_of(segments), kept, order), merged.header == file.header
  require has_the_same_marks(segments, kept, order, merged)
  require 0 <= at < sources.size, number < sources[at].header.pictures
  require kept.has(offset_of(keys_of(segments), at) + number)

  spec moved = new_number(order, kept.place(offset_of(keys_of(segments), at) + number))
  claim 0 <= moved < 1 << 32
    and file.id_of(moved) == sources[at].id_of(number)
    and is_match(merged, file, query, Number(moved))
      == is_match(segments[at], sources[at], query, number)

  places_differ(kept)
}

// The original order

// The pictures that have the tag, by their numbers in the original order.
spec fn joined_list(remaining: Remaining, files: [Stored], tag: Int) -> List<Number> {
  claim ascends(result) and result.size <= 1 << 32
  claim every number: Number { result.has(number) == remaining.has_tag(files, tag, number) }

  all = terms.numbers_between(0, 1 << 32)
  prove every number: Number { all[number] == number }
  terms.filter_keeps(all, number => remaining.has_tag(files, tag, number))
  all.filter(number => remaining.has_tag(files, tag, number))
}

// To a proof, these two are none if the code that they call doesn't return.
fn empty_part(header: Header, tags: TagRange) -> Part? { header.lists_from(tags.first) }

fn with_list(take part: Part, take numbers: List<Number>) -> Part? {
  add_list(edit part, edit numbers, none)
  part
}

// What the encoder makes of the batch's lists, up to the tag at `end`.
spec fn original_part(
  remaining: Remaining,
  files: [Stored],
  header: Header,
  tags: TagRange,
  end: Int,
) -> Part? {
  decreases end - tags.first

  if end <= tags.first { return empty_part(header, tags) }
  with_list(
    try original_part(remaining, files, header, tags, end - 1),
    joined_list(remaining, files, end - 1),
  )
}

spec fn original_lists(remaining: Remaining, files: [Stored], header: Header) -> List<Part> {
  opaque

  claim result.size == remaining.batches.size and every at, tags in remaining.batches {
    if original_part(remaining, files, header, tags, tags.end) is some(part) { result[at] == part }
  }

  remaining.batches.map(
    tags => original_part(remaining, files, header, tags, tags.end) else Part.at(0)
  )
}

// The lists are these parts, or else their measurements.
spec fn Lists.stand_for(self, parts: [Part], is_written: Bool) -> Bool {
  if is_written {
    @parts == parts
  } else {
    @measured_size == parts.sum(part => part.size())
      and @measured_bytes == parts.sum(part => part.bytes.size)
  }
}

spec fn stand_for(batches: [Lists], parts: [Part], is_written: Bool) -> Bool {
  batches.size == parts.size
    and every at, batch in batches { batch.stand_for([parts[at]], is_written) }
}

proof fn batches_stand_for(batches: [Lists], parts: [Part], is_written: Bool) {
  require stand_for(batches, parts, is_written)
  decreases batches.size
  claim if is_written {
    batches.flat_map(batch => batch.parts) == parts
  } else {
    batches.sum(batch => batch.measured_size) == parts.sum(part => part.size())
      and batches.sum(batch => batch.measured_bytes) == parts.sum(part => part.bytes.size)
  }

  if batches.size > 0 {
    batches_stand_for(batches[..batches.size - 1], parts[..parts.size - 1], is_written)
  }
}

spec fn Lists.is_original(
  self,
  remaining: Remaining,
  files: [Stored],
  header: Header,
  tags: TagRange,
  is_written: Bool,
) -> Bool {
  opaque
  original_part(remaining, files, header, tags, tags.end) is some(part)
    and @stand_for([part], is_written)
}
