fn encoded(values: [u64]) -> List<u8> {
  var out = List<u8>()
  put(edit out, values)
  out
}

fn decoded(bytes: [u8], count: Count) -> List<u64>? {
  var at = 0, values = [u64(0); capacity]
  block = try read(bytes, edit at, count)
  expect at == bytes.size
  block.unpack(edit values)
  copy values[..count]
}

test "the format, worked by hand" {
  expect encoded([]) == [0, 0]
  expect encoded([0, 0, 0]) == [0, 0]
  expect encoded([6, 1, 4]) == [3, 0, 0b00_001_110, 0b1]

  // One bit each, and an exception at position 2 whose 8 high bits are 257 >> 1.
  expect encoded([1, 0, 257, 1, 1, 0, 1, 1]) == [1, 1, 8, 2, 0b1101_1101, 128]
}

test "one huge gap doesn't widen its block" {
  var gaps = List.filled(capacity, u64(1))
  gaps[70] = 3_000_000
  expect encoded(gaps).size == 3 + 1 + 16 + 3
}

test "a block reads back" (numbers: List<u64>) {
  values = numbers.first_items(capacity)
  expect decoded(encoded(values), values.size) == values.list()
}

test "every pair of low and high widths reads back" {
  for width in 0..=64 {
    for widest in width..=64 {
      for count in [1, 127, 128] {
        values = List.filled_by(count, at => low_mask(if at % 19 == 3 { widest } else { width }))
        expect decoded(encoded(values), count) == values
      }
    }
  }
}

test "pack matches a version that goes a bit at a time" (values: List<u64>, width: Width) {
  var expected = List.filled((values.size * width + 7) / 8, u8(0))
  for bit in 0..values.size * width {
    if (values[bit / width] >> (bit % width)) & 1 == 1 { expected[bit / 8] |= u8(1) << (bit % 8) }
  }

  var packed = List<u8>()
  pack(edit packed, values, width)
  expect packed == expected
}

test "a malformed block is refused" {
  bytes = encoded([1, 0, 257, 1, 1, 0, 1, 1])
  for size in 0..bytes.size { expect decoded(bytes[..size], 8) is none }
  expect decoded([65, 0], 0) is none          // too wide
  expect decoded([0, 1, 1, 8, 1], 8) is none  // an exception past the end
}
