part of segment_file

// Different IDs that ascend, and have no room for a gap, follow each other.
proof fn unbroken_ids_follow(file: Stored) {
  spec header = file.header

  require file.is_well_formed(),
    file.has_sorted_ids(),
    header.highest_id - header.lowest_id == header.pictures - 1

  claim every rank in 0..header.pictures { file.id_at(rank) == header.lowest_id + rank } by {
    ids_spread(file, 0, rank)
    ids_spread(file, rank, header.pictures - 1)
  }
}

proof fn ids_spread(file: Stored, rank: Int, later: Int) {
  require file.has_valid_ids(), file.has_sorted_ids(), 0 <= rank <= later < file.header.pictures
  decreases later
  claim file.id_at(later) - file.id_at(rank) >= later - rank

  if rank < later { ids_spread(file, rank, later - 1) }
}

proof fn chunk_has_ranks(file: Stored, chunk: Int) {
  require file.has_valid_ranks(), file.has_ranks(), 0 <= chunk < file.chunks()
  claim every at, rank in ranks.ranks_in(file.rank_chunk(chunk), file.size_of(chunk)) {
    rank == file.rank_of(chunk * chunk_size + at) and rank < file.header.pictures
  }
}

proof fn rank_has_number(file: Stored, rank: Int) {
  require file.has_valid_ranks(), 0 <= rank < file.header.pictures
  claim any number in 0..file.header.pictures { file.rank_of(number) == rank }

  all = range_list(0, file.header.pictures).map(number => file.rank_of(number))
  if not all.has(rank) { pigeonhole_in_range(all + [rank], each => each, 0, all.size) }
}

// The list has, in order, each of the ranks below `end` whose ID is one of these.
spec fn lists_ranks(found: [(Rank, Id)], file: Stored, ids: [Id], end: Int) -> Bool {
  (every later in 0..found.size {
    every at in 0..later { found[at].0 < found[later].0 }
  })
    and (every pair in found {
      pair.0 < min(end, file.header.pictures) and file.id_at(pair.0) == pair.1 and ids.has(pair.1)
    })
    and every rank in 0..min(end, file.header.pictures) {
      not ids.has(file.id_at(rank)) or any pair in found { pair.0 == rank }
    }
}

spec fn have_ranks(found: [Number], sought: [Rank], file: Stored) -> Bool {
  found.size == sought.size and every at, number in found {
    number < file.header.pictures and file.rank_of(number) == sought[at]
  }
}

// `ids` are the chunk's, or there are none yet, and every ID before them is below this one.
spec fn is_at_chunk(file: Stored, chunk: Int, ids: [Id], id: Id) -> Bool {
  -1 <= chunk < file.chunks()
    and ids.size == (if chunk < 0 { 0 } else { file.size_of(chunk) })
    and (every at, each in ids { each == file.id_at(chunk * chunk_size + at) })
    and every rank in 0..chunk * chunk_size { file.id_at(rank) < id }
}

spec fn is_scanned(found: [Number], sought: [Rank], file: Stored, end: Int) -> Bool {
  found.size == sought.size and every at, rank in sought {
    every number in 0..end { file.rank_of(number) != rank or found[at] == number }
  }
}

proof fn scan_finds_all(found: [Number], sought: [Rank], file: Stored) {
  require file.has_valid_ranks(), is_scanned(found, sought, file, file.header.pictures)
  require every rank in sought { rank < file.header.pictures }
  claim have_ranks(found, sought, file)

  prove every at, rank in sought {
    found[at] < file.header.pictures and file.rank_of(found[at]) == rank
  } by {
    rank_has_number(file, rank)
  }
}

// Writing

spec fn chunk_of<T: Exact>(items: [T], chunk: Int, size: Int) -> List<T> {
  from = min(max(chunk * size, 0), items.size)
  items[from..min(from + max(size, 0), items.size)]
}

spec fn group_of(tags: [Text]) -> List<u8> {
  tags.flat_map(tag => leb128.encoding(tag.size) + tag.bytes)
}

spec fn are_id_chunks(records: [List<u8>], ids: [Id]) -> Bool {
  records.size == (ids.size + chunk_size - 1) / chunk_size
    and every at, record in records { is_id_chunk(record, chunk_of(ids, at, chunk_size)) }
}

spec fn is_id_chunk(record: [u8], ids: [Id]) -> Bool {
  number_map.is_chunk(record, ids.size)
    and number_map.ids_in(record, ids.size) == ids
    and ids.has(leb128.first(record))
    and every id in ids { leb128.first(record) <= id }
}

spec fn is_rank_chunk(record: [u8], chunk: [Rank]) -> Bool {
  ranks.is_chunk(record, chunk.size)
    and ranks.ranks_in(record, chunk.size) == chunk.map(rank => u64(rank))
}

// Each part but the last has a full run of the `count` records.
proof fn runs_join(parts: [Part], count: Int) {
  require 0 <= count, parts.size == (count + run_chunks - 1) / run_chunks
  require every run, part in parts {
    part.records().size == min(run_chunks, count - run * run_chunks)
  }

  claim records_of(parts).size == count
  claim every at, record in records_of(parts) {
    parts[at / run_chunks].records()[at % run_chunks] == record
  }

  prove every end in 0..parts.size + 1 {
    records_of(parts[..end]).size == min(end * run_chunks, count)
      and every at, record in records_of(parts[..end]) {
        parts[at / run_chunks].records().get(at % run_chunks) == record
      }
  }

  prove parts[..parts.size] == parts
}

spec fn are_groups(records: [List<u8>], tags: [Text]) -> Bool {
  records.size == (tags.size + group_size - 1) / group_size
    and every at, record in records { record == group_of(chunk_of(tags, at, group_size)) }
}

spec fn are_rank_chunks(records: [List<u8>], order: [Rank]) -> Bool {
  chunks = (order.size + chunk_size - 1) / chunk_size
  if every number, rank in order { rank == number } { return records == [] }
  records.size >= chunks
    and every at in 0..chunks { is_rank_chunk(records[at], chunk_of(order, at, chunk_size)) }
}

// The file has these records from `first` on.
spec fn Stored.has_from(self, first: Int, records: [List<u8>]) -> Bool {
  every at, record in records { @record(first + at) == record }
}

proof fn file_has_ids(file: Stored, records: [List<u8>], ids: [Id]) {
  require file.has_from(1, records), are_id_chunks(records, ids), file.header.pictures == ids.size
  require file.header.lowest_id == (ids.first() else 0),
    file.header.highest_id == (ids.last() else 0)
  claim every rank, id in ids { file.id_at(rank) == id }
  claim if terms.ids_ascend(ids) { file.has_valid_ids() }

  prove every chunk in 0..file.chunks() {
    file.record(1 + chunk) == records[chunk]
      and file.size_of(chunk) == chunk_of(ids, chunk, chunk_size).size
  }
}

proof fn file_has_ranks(file: Stored, records: [List<u8>], order: [Rank]) {
  spec first = file.first_list() + file.header.tags

  require file.has_from(first, records), record_file.count_in(file.bytes) == first + records.size
  require are_rank_chunks(records, order), order == [] or order.size == file.header.pictures

  claim every number in 0..file.header.pictures {
    file.rank_of(number) == ranks.rank_in(order, number)
  }

  claim if terms.are_distinct(order) and (every rank in order { rank < order.size }) {
    file.has_valid_ranks()
  }

  if records == [] { return }
}

proof fn file_has_tag(file: Stored, records: [List<u8>], tags: [Text], at: Int) {
  require file.has_from(1 + file.chunks(), records), are_groups(records, tags), 0 <= at < tags.size
  decreases at

  spec end = min((at / group_size + 1) * group_size, tags.size)
  claim has_varint(file.tags_from(at)) and leb128.first(file.tags_from(at)) == tags[at].size
  claim after_varint(file.tags_from(at)) == tags[at].bytes + group_of(tags[at + 1..end])
  claim file.tag_at(at) == tags[at].bytes

  if at % group_size > 0 { file_has_tag(file, records, tags, at - 1) }
  prove file.record(1 + file.chunks() + at / group_size) == records[at / group_size]
  prove file.tags_from(at) == group_of(tags[at..end])
  prove tags[at..end] == [tags[at]] + tags[at + 1..end]
  terms.varint_reads_back(
    file.tags_from(at),
    u64(tags[at].size),
    tags[at].bytes + group_of(tags[at + 1..end]),
  )
}

// Lists add just their own size to a file.
pub proof fn lists_add_their_size(start: Encoded, lists: [Part], order: [Rank]) {
  claim if start.finish(lists, order) returns whole and start.finish([], order) returns bare {
    size_of(whole.parts) == size_of(bare.parts) + size_of(lists)
      and whole.list_bytes == lists.sum(part => part.bytes.size)
      and bare.list_bytes == 0
      and whole.map_bytes == bare.map_bytes
  }
}
