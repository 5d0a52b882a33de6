part of gaps

proof fn masked_is_field(word: u64, packed: [u8], at: Int, shift: Int, width: Width) {
  require is_word_at(word, packed, at), 0 <= shift < 64, shift + width <= 64
  claim u32.wrap(word >> shift) & low_mask(width) == field(packed, 8 * at + shift, width)

  packing.field_in_word(word, packed, at, shift, width)
}

// Half a word holds four narrow numbers.
proof fn half_has_number(word: u64, width: Width, k: Int) {
  require width <= 8, 0 <= k < 8
  claim ((if k < 4 { u32.wrap(word) } else { u32.wrap(word >> (4 * width)) }) >> (k % 4 * width))
      & low_mask(width)
    == u32.wrap(word >> (k * width)) & low_mask(width) by bits
}

proof fn narrow_lane(packed: [u8], group: Size, width: Width, k: Int, half: u32, shift: u32) {
  require width <= 8, 0 <= k < 8, group * width + 8 <= packed.size, shift == k % 4 * width
  require half == u32.wrap(packed.load_le64(group * width) >> if k < 4 { 0 } else { 4 * width })
  claim (half >> Int(shift & 31)) & low_mask(width) == nth(packed, width, 8 * group + k)

  word = packed.load_le64(group * width)
  half_has_number(word, width, k)
  masked_is_field(word, packed, group * width, k * width, width)
}

proof fn wide_lane(packed: [u8], group: Size, width: Width, k: Int, window: [u8]) {
  require 0 <= k < 8,
    group * width + slack <= packed.size,
    window == packed[group * width..][..slack]
  claim u32.wrap(window.load_le64(k * width / 8) >> (k * width % 8)) & low_mask(width)
    == nth(packed, width, 8 * group + k)

  masked_is_field(
    window.load_le64(k * width / 8),
    packed,
    group * width + k * width / 8,
    k * width % 8,
    width,
  )
}

proof fn value_joins(joined: u64, values: Values, width: Width, first: Int, k: Int) {
  require 0 <= first, 0 <= k, first + k < capacity, k * width < 64
  require is_pending(joined, values, width, first * width, (first + k) * width)
  claim is_pending(
    joined | (u64(values[first + k] & low_mask(width)) <<% (k * width)),
    values,
    width,
    first * width,
    (first + k + 1) * width,
  )
}

// The gaps have their low bits, and the high bits of the first `done` exceptions.
spec fn is_patched(gaps: [u32], block: Layout, count: Int, done: Int) -> Bool {
  count <= gaps.size and every at in 0..count { gaps[at] == block.value(at, done) }
}

proof fn parts_are_found(block: Block, bytes: [u8]) {
  require block.is_in(bytes)

  spec found = block.layout(bytes)
  claim block.positions_at <= block.lows_at <= block.highs_at <= bytes.size
  claim found.places == bytes[block.positions_at..block.lows_at]
  claim every at in 0..block.count {
    nth(bytes[block.lows_at..], block.width, at) == found.value(at, 0)
  }

  claim every at in 0..block.exceptions {
    nth(bytes[block.highs_at..], block.high_width, at) == nth(found.highs, block.high_width, at)
  }

  packing.ignores_the_rest(found.lows, bytes[block.lows_at..], block.count, block.width)
  packing.ignores_the_rest(found.highs, bytes[block.highs_at..], block.exceptions, block.high_width)
}

proof fn patch_applies(gaps: [u32], block: Layout, count: Int, done: Int, high: u32) {
  require is_patched(gaps, block, count, done), 0 <= done < block.positions().size
  require 0 <= block.width, 0 < block.high_width, block.width + block.high_width <= 32
  require high == nth(block.highs, block.high_width, done),
    high == high & low_mask(block.high_width)

  spec at = block.positions()[done]

  require at < count

  claim is_patched(gaps.with_item_at(at, gaps[at] | (high <<% block.width)), block, count, done + 1)

  patch_fits(gaps[at], high, block.width, block.high_width)
}

proof fn patch_fits(gap: u32, high: u32, width: Width, high_width: Width) {
  require 0 < high_width, width + high_width <= 32, high == high & low_mask(high_width)
  claim gap | (high <<% width) == u64(gap) | (u64(high) <<% width)
}

proof fn word_is_field(word: u64, bytes: [u8], half: Int) {
  require is_word_at(word, bytes, 8 * half)
  claim word == field(bytes, 64 * half, 64)

  packing.field_in_word(word, bytes, 8 * half, 0, 64)
}

// The positions that are in the halves of a bitmap from `half` on.
spec fn set_from(low: u64, high: u64, half: Int) -> List<u32> {
  (if half < 1 { set_in_word(low, 0) } else { [] })
    + if half < 2 { set_in_word(high, 64) } else { [] }
}

// The bitmap has a bit for just the gaps that don't fit in `width` bits.
spec fn marks_wide_gaps(bitmap: [u64; 2], gaps: Values, count: Int, width: Int) -> Bool {
  every at in 0..capacity {
    has_bit(bitmap[at / 64], at % 64) == (at < count and packing.high_part(gaps[at], width) != 0)
  }
}

proof fn bitmap_reads_back(bitmap: [u64; 2], whole: [u8], count: Count, half: Int) {
  require whole.size == 16, 0 <= half < 2, has_le64(whole, 8 * half, bitmap[half])
  require every at in count..capacity { not has_bit(bitmap[at / 64], at % 64) }

  spec kept = whole[..packed_size(count, 1)]
  claim field(kept, 64 * half, 64) == bitmap[half]

  packing.word_has_bits(bitmap[half], whole, 8 * half)
  prove every k in 0..64 {
    has_bit(bitmap[half], k) == packing.bit_in(kept, 64 * half + k)
  }

  packing.same_bits(field(kept, 64 * half, 64), bitmap[half])
}

spec fn are_listed(
  done: [u32],
  gaps: Values,
  width: Int,
  positions: [u8; capacity],
  highs: Values,
) -> Bool {
  done.size <= capacity and every at, position in done {
    position < capacity
      and positions[at] == position
      and highs[at] == packing.high_part(gaps[position], width)
  }
}

proof fn bitmap_lists_wide_gaps(bitmap: [u64; 2], gaps: Values, count: Count, width: Int) {
  require marks_wide_gaps(bitmap, gaps, count, width)

  spec all = set_from(bitmap[0], bitmap[1], 0)
  claim every position in all { position < count }
  claim every at in 0..count {
    packing.high_part(gaps[at], width) == 0 or terms.is_in(all, at)
  }

  prove every position in all {
    position < capacity and has_bit(bitmap[position / 64], position % 64)
  }
}
