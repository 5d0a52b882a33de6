fn encoded(ranks: [Rank]) -> List<u8> {
  var out = List<u8>()
  put_chunk(edit out, ranks)
  out
}

fn decoded(chunk: [u8], count: Size, limit: Size = 1 << 32) -> List<Rank> {
  var ranks = List.filled_by(count, at => u32(5 * chunk_size + at))
  look_up(chunk, count, limit, edit ranks)
  ranks
}

test "the format, worked by hand" { expect encoded([12, 13, 10]) == [2, 10, 0, 0, 0, 0b00_11_10] }

test "any ranks read back" (first: Rank, others: List<Rank>) {
  ranks = [first] + others.first_items(chunk_size - 1).list()
  expect decoded(encoded(ranks), ranks.size) == ranks
}

test "a full chunk reads back, and ranks that are in order take almost no room" {
  shuffled = List.filled_by(chunk_size, at => Rank(at * at * 7919 % 5_000_011))
  rising = List.filled_by(chunk_size, at => Rank(7_000_000 + at))
  for ranks in [shuffled, rising] { expect decoded(encoded(ranks), chunk_size) == ranks }
  expect encoded(shuffled).size == 5 + 23 * 128 and encoded(rising).size == 23
}

test "a malformed chunk is refused" {
  ranks = each([12, 13, 10].map(rank => Rank(rank)), List.filled_by(99, at => Rank(at)))
  chunk = encoded(ranks)
  for size in 0..chunk.size { expect decoded(chunk[..size], ranks.size) fails Malformed {} }
  expect decoded(chunk, ranks.size, limit: 13) fails Malformed {}
}

test "a number map gives each number its ID" (ids: Set<Id>) {
  map = NumberMap.of(ids.keys())
  expect map.ids == ids.keys().sorted() and has_each_once(map.ranks)
  expect List.filled_by(ids.size, number => map.id_of(number)) == ids.keys()
}

expect not has_each_once([0, 0, 1]) and not has_each_once([0, 1, 3])
