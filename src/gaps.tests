fn encoded(values: [u32]) -> List<u8> {
  var out = List<u8>(), gaps = [u32(0); capacity]
  gaps[..values.size].copy_from(values)
  put(edit out, gaps, values.size)
  out
}

// A block is unpacked in another way if it's near the end of the bytes, so this tries both.
fn decoded(bytes: [u8], count: Count) -> List<u32> {
  var last = [u32(7); capacity], followed = [u32(7); capacity]
  block = Block.at(bytes, 0, count)
  block.unpack(bytes, edit last)
  block.unpack(bytes + List.filled(slack + 32, u8(0xff)), edit followed)
  expect block.end == bytes.size and last[..count] == followed[..count]
  copy last[..count]
}

fn plain_encoded(values: [u32]) -> List<u8> {
  var out = List<u8>()
  blocks.put(edit out, values.map(value => u64(value)))
  out
}

test "the format, worked by hand" {
  expect encoded([6, 1, 4]) == [3, 0, 0b00_001_110, 0b1]
  expect encoded([1, 0, 257, 1, 1, 0, 1, 1]) == [1, 1, 8, 2, 0b1101_1101, 128]

  // No low bits, and a bitmap of two exceptions with 8 high bits each.
  expect encoded([0, 200, 0, 0, 0, 0, 255, 0]) == [0x80, 2, 8, 0b0100_0010, 200, 255]
}

test "a block reads back, and so does the plain encoder's" (numbers: List<(u32, u8)>, copies: u8) {
  gaps = numbers
    .map(((gap, shift)) => gap >> (shift % 32))
    .first_items(capacity)
    .repeat(1 + copies % 9)
    .first_items(capacity)
    .list()
  expect decoded(encoded(gaps), gaps.size) == gaps
  expect decoded(plain_encoded(gaps), gaps.size) == gaps
}

test "every pair of low and high widths reads back, with few exceptions or many" {
  (count, period) = (each(1, 63, 127, 128), each(2, 19))
  for width in 0..=32 {
    for widest in width..=32 {
      gaps = List.filled_by(count, at => low_mask(if at % period == 1 { widest } else { width }))
      expect decoded(encoded(gaps), count) == gaps and decoded(plain_encoded(gaps), count) == gaps
    }
  }
}

test "a malformed block is refused" {
  bytes = encoded([1, 0, 257, 1, 1, 0, 1, 1])
  for size in 0..bytes.size { expect decoded(bytes[..size], 8) fails Malformed {} }
  expect decoded([33, 0], 0) fails Malformed {}                  // too wide
  expect decoded([0, 1, 1, 8, 1], 8) fails Malformed {}          // an exception past the end
  expect decoded([0x80, 1, 1, 0b1000, 1], 3) fails Malformed {}  // the same, in a bitmap
  expect decoded([0x80, 1, 1, 0b0011, 1], 3) fails Malformed {}  // more bits than exceptions
}
