part of segment_file

// Different IDs that ascend, and have no room for a gap, follow each other.
proof fn unbroken_ids_follow(file: Stored) {
  spec header = file.header

  require file.is_well_formed(),
    file.has_sorted_ids(),
    header.highest_id - header.lowest_id == header.pictures - 1

  claim every rank in 0..header.pictures { file.id_at(rank) == header.lowest_id + rank } by {
    ids_spread(file, 0, rank)
    ids_spread(file, rank, header.pictures - 1)
  }
}

proof fn ids_spread(file: Stored, rank: Int, later: Int) {
  require file.has_valid_ids(), file.has_sorted_ids(), 0 <= rank <= later < file.header.pictures
  decreases later
  claim file.id_at(later) - file.id_at(rank) >= later - rank

  if rank < later { ids_spread(file, rank, later - 1) }
}

proof fn chunk_has_ranks(file: Stored, chunk: Int) {
  require file.has_valid_ranks(), file.has_ranks(), 0 <= chunk < file.chunks()
  claim every at, rank in ranks.ranks_in(file.rank_chunk(chunk), file.size_of(chunk)) {
    rank == file.rank_of(chunk * chunk_size + at) and rank < file.header.pictures
  }
}

proof fn rank_has_number(file: Stored, rank: Int) {
  require file.has_valid_ranks(), 0 <= rank < file.header.pictures
  claim any number in 0..file.header.pictures { file.rank_of(number) == rank }

  all = range_list(0, file.header.pictures).map(number => file.rank_of(number))
  if not all.has(rank) { pigeonhole_in_range(all + [rank], each => each, 0, all.size) }
}

// The list has, in order, each of the ranks below `end` whose ID is one of these.
spec fn lists_ranks(found: [(Rank, Id)], file: Stored, ids: [Id], end: Int) -> Bool {
  (every later in 0..found.size {
    every at in 0..later { found[at].0 < found[later].0 }
  })
    and (every pair in found {
      pair.0 < min(end, file.header.pictures) and file.id_at(pair.0) == pair.1 and ids.has(pair.1)
    })
    and every rank in 0..min(end, file.header.pictures) {
      not ids.has(file.id_at(rank)) or any pair in found { pair.0 == rank }
    }
}

spec fn have_ranks(found: [Number], sought: [Rank], file: Stored) -> Bool {
  found.size == sought.size and every at, number in found {
    number < file.header.pictures and file.rank_of(number) == sought[at]
  }
}

// `ids` are the chunk's, or there are none yet, and every ID before them is below this one.
spec fn is_at_chunk(file: Stored, chunk: Int, ids: [Id], id: Id) -> Bool {
  -1 <= chunk < file.chunks()
    and ids.size == (if chunk < 0 { 0 } else { file.size_of(chunk) })
    and (every at, each in ids { each == file.id_at(chunk * chunk_size + at) })
    and every rank in 0..chunk * chunk_size { file.id_at(rank) < id }
}

spec fn is_scanned(found: [Number], sought: [Rank], file: Stored, end: Int) -> Bool {
  found.size == sought.size and every at, rank in sought {
    every number in 0..end { file.rank_of(number) != rank or found[at] == number }
  }
}

proof fn scan_finds_all(found: [Number], sought: [Rank], file: Stored) {
  require file.has_valid_ranks(), is_scanned(found, sought, file, file.header.pictures)
  require every rank in sought { rank < file.header.pictures }
  claim have_ranks(found, sought, file)

  prove every at, rank in sought {
    found[at] < file.header.pictures and file.rank_of(found[at]) == rank
  } by {
    rank_has_number(file, rank)
  }
}
