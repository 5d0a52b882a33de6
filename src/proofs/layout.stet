part of layout

pub proof fn ignores_the_rest(bytes: [u8], longer: [u8], count: Int, bits: Int) {
  require bytes.is_prefix_of(longer), is_block(bytes, count, bits)
  claim layout_of(longer, count) == layout_of(bytes, count)
  claim is_block(longer, count, bits) and values_in(longer, count) == values_in(bytes, count)
}

// What a writer puts before the block's parts.
pub spec fn Layout.head(self) -> List<u8> {
  [u8.wrap(@width % 128 + 128 * Int(@has_bitmap)), u8.wrap(@exceptions % 256)]
    + if @exceptions > 0 { [u8.wrap(@high_width % 256)] } else { [] }
}

// A writer has split the values into their low bits, and the high bits of those at `positions`.
pub spec fn is_split(values: [u64], width: Int, positions: [u32], highs: [u64]) -> Bool {
  positions.size == highs.size
    and (every at, position in positions {
      position < values.size and highs[at] == high_part(values[position], width)
    })
    and every at, value in values { high_part(value, width) == 0 or terms.is_in(positions, at) }
}

pub proof fn reads_back(bytes: [u8], block: Layout, values: [u64], highs: [u64], bits: Int) {
  require bytes == block.head() + block.places + block.lows + block.highs, block.size == bytes.size
  require 0 <= block.width, 0 <= block.high_width, block.width + block.high_width <= bits <= 64
  require values.size <= 128,
    highs.size <= 128,
    block.exceptions == highs.size,
    (block.high_width > 0) == (highs.size > 0)
  require block.places.size == if block.has_bitmap { (values.size + 7) / 8 } else { highs.size }
  require is_packed(block.lows, values, block.width),
    is_packed(block.highs, highs, block.high_width)
  require is_split(values, block.width, block.positions(), highs)
  require every high in highs { low_part(high, block.high_width) == high }
  claim layout_of(bytes, values.size) == block and is_block_of(bytes, values, bits)

  found = layout_of(bytes, values.size)
  prove found.width == block.width and found.has_bitmap == block.has_bitmap
  prove found.size == block.size
  prove found == block
  prove every at, value in values { block.value(at, highs.size) == value } by {
    is_patched(block, values, highs, at, highs.size)
    parts_join(value, block.width)
  }
}

proof fn parts_join(value: u64, width: Int) {
  require 0 <= width <= 64
  claim if high_part(value, width) == 0 { low_part(value, width) == value }
  claim if width < 64 {
    low_part(value, width) | (high_part(value, width) <<% width) == value
  }

  claim if width < 64 { value | (high_part(value, width) <<% width) == value }
}

proof fn is_patched(block: Layout, values: [u64], highs: [u64], at: Int, done: Int) {
  require 0 <= at < values.size <= 128, 0 <= done <= highs.size, 0 <= block.width <= 64
  require is_packed(block.lows, values, block.width),
    is_packed(block.highs, highs, block.high_width)
  require is_split(values, block.width, block.positions(), highs)
  require every high in highs { low_part(high, block.high_width) == high }
  decreases done
  claim block.value(at, done)
    == if terms.is_in(block.positions()[..done], at) {
      values[at]
    } else {
      low_part(values[at], block.width)
    }

  parts_join(values[at], block.width)
  if done > 0 { is_patched(block, values, highs, at, done - 1) }
}

// A value has high bits exactly if it's wider than the low ones, and they fit in what's left.
pub spec fn fits_in(value: u64, width: Int, high_width: Int) -> Bool {
  high = high_part(value, width)
  (high == 0) == (value.bit_width() <= width) and low_part(high, high_width) == high
}

pub proof fn high_part_fits(value: u64, width: Int, widest: Int) {
  require 0 <= width <= widest <= 64, value.bit_width() <= widest
  claim fits_in(value, width, widest - width)
}
