part of joined

// The map has the file's own IDs and ranks, from `start` on.
spec fn has_stretch(map: NumberMap, start: Int, file: Stored) -> Bool {
  every number in 0..file.header.pictures {
    map.ids.get(start + number) == file.id_at(number)
      and ranks.rank_in(map.ranks, start + number) == start + file.rank_of(number)
  }
}

spec fn keeps_start(before: NumberMap, map: NumberMap, end: Int) -> Bool {
  every number in 0..end {
    map.ids.get(number) == before.ids.get(number)
      and ranks.rank_in(map.ranks, number) == ranks.rank_in(before.ranks, number)
  }
}
