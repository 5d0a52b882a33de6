part of segment_file

// Different IDs that ascend, and have no room for a gap, follow each other.
proof fn unbroken_ids_follow(file: Stored) {
  spec header = file.header

  require file.is_well_formed(),
    file.has_sorted_ids(),
    header.highest_id - header.lowest_id == header.pictures - 1

  claim every rank in 0..header.pictures { file.id_at(rank) == header.lowest_id + rank } by {
    ids_spread(file, 0, rank)
    ids_spread(file, rank, header.pictures - 1)
  }
}

proof fn ids_spread(file: Stored, rank: Int, later: Int) {
  require file.has_valid_ids(), file.has_sorted_ids(), 0 <= rank <= later < file.header.pictures
  decreases later
  claim file.id_at(later) - file.id_at(rank) >= later - rank

  if rank < later { ids_spread(file, rank, later - 1) }
}

proof fn chunk_has_ranks(file: Stored, chunk: Int) {
  require file.has_valid_ranks(), file.has_ranks(), 0 <= chunk < file.chunks()
  claim every at, rank in ranks.ranks_in(file.rank_chunk(chunk), file.size_of(chunk)) {
    rank == file.rank_of(chunk * chunk_size + at) and rank < file.header.pictures
  }
}
