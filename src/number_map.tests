test "the format, worked by hand" {
  // The IDs run from 10 to 13. The steps are 2, to 12, then 0, and 0 again round to 10.
  expect encode_chunk([12, 13, 10]) == [10, 3, 2, 0, 0b00_00_10]
}

test "any IDs read back" (first: Id, others: List<Id>) {
  ids = [first] + others
  expect decode_chunk(encode_chunk(ids), ids.size) == ids
}

test "the extreme IDs read back, across blocks" {
  ids = List.filled_by(chunk_size, at => if at % 3 == 0 { ~u64(at) } else { u64(at - 1) })
  expect decode_chunk(encode_chunk(ids), ids.size) == ids
}

test "IDs that were added in order take almost no room" {
  expect encode_chunk(List.filled_by(chunk_size, at => Id(7_000_000 + at))).size == 22
}

test "a chunk of the wrong length is refused" {
  bytes = encode_chunk([12, 13, 10])
  for size in 0..bytes.size { expect decode_chunk(bytes[..size], 3) is none }
  expect decode_chunk(bytes + [0], 3) is none
}
