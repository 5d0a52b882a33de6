// What a block's bytes mean, for the claims of `blocks` and `gaps`, which describe the format.
// Their writers and their readers are each proved against this. None of it is compiled.

part proofs/layout

import ./packing { field, high_part, is_packed, low_part, nth }
import ./terms { set_in_word }

pub spec data Layout {
  width: Int,
  high_width: Int,
  exceptions: Int,
  has_bitmap: Bool,
  places: List<u8>,  // the exceptions' positions, or their bitmap
  lows: List<u8>,
  highs: List<u8>,
  size: Int,
}

// The parts of the block of `count` numbers that the bytes start with.
pub spec fn layout_of(bytes: [u8], count: Int) -> Layout {
  (first, exceptions) = (Int(byte_or_zero(bytes, 0)), Int(byte_or_zero(bytes, 1)))
  (width, has_bitmap) = (first % 128, first >= 128)
  high_width = if exceptions > 0 { Int(byte_or_zero(bytes, 2)) } else { 0 }

  places_at = if exceptions > 0 { 3 } else { 2 }
  lows_at = places_at + if has_bitmap { (count + 7) / 8 } else { exceptions }
  highs_at = lows_at + (count * width + 7) / 8
  size = highs_at + (exceptions * high_width + 7) / 8
  Layout {
    width,
    high_width,
    exceptions,
    has_bitmap,
    places: piece(bytes, places_at, lows_at),
    lows: piece(bytes, lows_at, highs_at),
    highs: piece(bytes, highs_at, size),
    size,
  }
}

spec fn piece(bytes: [u8], from: Int, to: Int) -> List<u8> {
  if 0 <= from <= to <= bytes.size { bytes[from..to] } else { [] }
}

pub spec fn Layout.positions(self) -> List<u32> {
  if @exceptions == 0 { return [] }
  if not @has_bitmap { return @places.map(place => u32(place)) }
  set_in_word(field(@places, 0, 64), 0) + set_in_word(field(@places, 64, 64), 64)
}

// The number at `at`, with the high bits that the first `exceptions` give it.
pub spec fn Layout.value(self, at: Int, exceptions: Int) -> u64 {
  decreases exceptions

  if exceptions <= 0 { return nth(@lows, @width, at) }
  before = @value(at, exceptions - 1)
  if @positions().get(exceptions - 1) is some(position) and position == at and 0 <= @width < 64 {
    before | (nth(@highs, @high_width, exceptions - 1) <<% @width)
  } else {
    before
  }
}

// The bytes start with a whole block of `count` numbers, of up to `bits` bits each.
pub spec fn is_block(bytes: [u8], count: Int, bits: Int) -> Bool {
  block = layout_of(bytes, count)
  0 <= count
    and 2 <= block.size <= bytes.size
    and block.width + block.high_width <= bits
    and (block.exceptions == 0 or block.high_width > 0)
    and block.positions().size == block.exceptions <= 128
    and every position in block.positions() { position < count }
}

pub spec fn values_in(bytes: [u8], count: Int) -> List<u64> {
  block = layout_of(bytes, count)
  range_list(0, count).map(at => block.value(at, block.exceptions))
}

pub spec fn after_block(bytes: [u8], count: Int) -> List<u8> {
  piece(bytes, layout_of(bytes, count).size, bytes.size)
}

// The bytes are just one block, which has these values.
pub spec fn is_block_of(bytes: [u8], values: [u64], bits: Int) -> Bool {
  is_block(bytes, values.size, bits)
    and layout_of(bytes, values.size).size == bytes.size
    and values_in(bytes, values.size) == values
}
