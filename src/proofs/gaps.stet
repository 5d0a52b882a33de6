part of gaps

proof fn mask_gives_low_part(word: u64, width: Width) {
  claim u32.wrap(word) & low_mask(width) == packing.low_part(word, width)
}

proof fn masked_is_field(word: u64, packed: [u8], at: Int, shift: Int, width: Width) {
  require is_word_at(word, packed, at), 0 <= shift < 64, shift + width <= 64
  claim u32.wrap(word >> shift) & low_mask(width) == field(packed, 8 * at + shift, width)

  packing.field_in_word(word, packed, at, shift, width)
  mask_gives_low_part(word >> shift, width)
}

// Half a word holds four narrow numbers.
proof fn half_has_number(word: u64, width: Width, k: Int) {
  require width <= 8, 0 <= k < 8
  claim ((if k < 4 { u32.wrap(word) } else { u32.wrap(word >> (4 * width)) }) >> (k % 4 * width))
      & low_mask(width)
    == u32.wrap(word >> (k * width)) & low_mask(width) by bits
}

proof fn narrow_lane(packed: [u8], group: Size, width: Width, k: Int, half: u32, shift: u32) {
  require width <= 8, 0 <= k < 8, group * width + 8 <= packed.size, shift == k % 4 * width
  require half == u32.wrap(packed.load_le64(group * width) >> if k < 4 { 0 } else { 4 * width })
  claim (half >> Int(shift & 31)) & low_mask(width) == nth(packed, width, 8 * group + k)

  word = packed.load_le64(group * width)
  prove shift <= 24 and shift & 31 == shift
  half_has_number(word, width, k)
  packing.load_is_word(packed, group * width)
  masked_is_field(word, packed, group * width, k * width, width)
}

proof fn wide_lane(packed: [u8], group: Size, width: Width, k: Int, window: [u8]) {
  require 0 <= k < 8,
    group * width + slack <= packed.size,
    window == packed[group * width..][..slack]
  claim u32.wrap(window.load_le64(k * width / 8) >> (k * width % 8)) & low_mask(width)
    == nth(packed, width, 8 * group + k)

  packing.load_is_word(window, k * width / 8)
  masked_is_field(
    window.load_le64(k * width / 8),
    packed,
    group * width + k * width / 8,
    k * width % 8,
    width,
  )
}

proof fn value_joins(joined: u64, values: Values, width: Width, first: Int, k: Int) {
  require 0 <= first, 0 <= k, first + k < capacity, k * width < 64
  require is_pending(joined, values, width, first * width, (first + k) * width)
  claim is_pending(
    joined | (u64(values[first + k] & low_mask(width)) <<% (k * width)),
    values,
    width,
    first * width,
    (first + k + 1) * width,
  )

  at = first + k
  mask_gives_low_part(values[at], width)
  packing.value_is_pending(values, width, at)
  packing.pending_joins(
    joined,
    packing.low_part(values[at], width),
    values,
    width,
    first * width,
    at * width,
    at * width + width,
  )
}
