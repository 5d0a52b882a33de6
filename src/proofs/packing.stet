part of packing

pub proof fn same_bits(a: u64, b: u64) {
  require every k in 0..64 { has_bit(a, k) == has_bit(b, k) }
  claim a == b by bits
}

proof fn low_part_has_bits(word: u64, width: Int) {
  claim every k in 0..64 {
    has_bit(low_part(word, width), k) == (k < width and has_bit(word, k))
  }
}

// The word has the eight bytes from `at` on, with zeros past the end.
pub spec fn is_word_at(word: u64, bytes: [u8], at: Int) -> Bool {
  0 <= at and every k in 0..8 { u8.wrap(word >> (8 * k)) == byte_or_zero(bytes, at + k) }
}

pub proof fn load_is_word(bytes: [u8], at: Int) {
  claim if 0 <= at <= bytes.size - 8 { is_word_at(bytes.load_le64(at), bytes, at) }
}

pub proof fn word_has_bits(word: u64, bytes: [u8], at: Int) {
  require is_word_at(word, bytes, at)
  claim every k in 0..64 { has_bit(word, k) == bit_in(bytes, 8 * at + k) }
}

pub proof fn field_in_word(word: u64, bytes: [u8], at: Int, shift: Int, width: Int) {
  require is_word_at(word, bytes, at), 0 <= shift < 64, shift + width <= 64
  claim field(bytes, 8 * at + shift, width) == low_part(word >> shift, width)

  word_has_bits(word, bytes, at)
  same_bits(field(bytes, 8 * at + shift, width), low_part(word >> shift, width))
}

// A field of over 56 bits may reach into a ninth byte.
pub proof fn field_past_word(word: u64, bytes: [u8], at: Int, shift: Int, width: Int) {
  require is_word_at(word, bytes, at), at + 8 < bytes.size, 0 < shift < 8
  claim field(bytes, 8 * at + shift, width)
    == low_part((word >> shift) | (u64(bytes[at + 8]) <<% (64 - shift)), width)

  joined = (word >> shift) | (u64(bytes[at + 8]) <<% (64 - shift))

  prove every k in 0..64 { has_bit(joined, k) == bit_in(bytes, 8 * at + shift + k) }
  low_part_has_bits(joined, width)
}

// What follows some packed numbers doesn't change them.
pub proof fn ignores_the_rest(packed: [u8], longer: [u8], count: Int, width: Int) {
  require packed.is_prefix_of(longer), 0 <= width, count * width <= 8 * packed.size
  claim every at in 0..count { nth(longer, width, at) == nth(packed, width, at) } by {
    prove every bit in 0..8 * packed.size { bit_in(longer, bit) == bit_in(packed, bit) }
  }
}

// The bit that a writer has to put at this place.
pub spec fn bit_for(values: [u64], width: Int, bit: Int) -> Bool {
  opaque
  width > 0 and has_bit(values.get(bit / width) else 0, bit % width)
}

proof fn bits_for_value(values: [u64], width: Int, at: Int) {
  require 0 <= at < values.size
  claim every k in 0..width {
    bit_for(values, width, at * width + k) == has_bit(values[at], k)
  }
}

// The word has the bits that go from `from` up to `end`, and then zeros.
pub spec fn is_pending(word: u64, values: [u64], width: Int, from: Int, end: Int) -> Bool {
  every k in 0..64 {
    has_bit(word, k) == (from + k < end and bit_for(values, width, from + k))
  }
}

pub spec fn is_written(bytes: [u8], values: [u64], width: Int, end: Int) -> Bool {
  every bit in 0..end { bit_in(bytes, bit) == bit_for(values, width, bit) }
}

pub proof fn value_is_pending(values: [u64], width: Int, at: Int) {
  require 0 <= at < values.size
  claim is_pending(low_part(values[at], width), values, width, at * width, at * width + width)
}

pub proof fn pending_joins(
  word: u64,
  more: u64,
  values: [u64],
  width: Int,
  from: Int,
  middle: Int,
  end: Int,
) {
  require is_pending(word, values, width, from, middle),
    is_pending(more, values, width, middle, end)
  require 0 <= middle - from < 64, middle <= end
  claim is_pending(word | (more <<% (middle - from)), values, width, from, end)
}

pub proof fn pending_shifts(word: u64, values: [u64], width: Int, from: Int, end: Int, shift: Int) {
  require is_pending(word, values, width, from, end), end - from <= 64, 0 <= shift < 64
  claim is_pending(word >> shift, values, width, from + shift, end)
}

// The bytes before `at` are as they were, and the pending word has been stored after them.
pub proof fn pending_is_stored(
  word: u64,
  before: [u8],
  bytes: [u8],
  values: [u64],
  width: Int,
  at: Int,
  end: Int,
) {
  require 0 <= at <= before.size, at <= bytes.size, bytes[..at] == before[..at]
  require is_written(before, values, width, 8 * at), is_pending(word, values, width, 8 * at, end)
  require every k in 0..8 {
    if 8 * (at + k) < end { byte_or_zero(bytes, at + k) == u8.wrap(word >> (8 * k)) }
  }

  claim is_written(bytes, values, width, min(end, 8 * at + 64))
}

pub proof fn written_is_packed(bytes: [u8], values: [u64], width: Int, count: Int) {
  require 0 <= count <= values.size, 0 <= width, (count * width + 7) / 8 <= bytes.size
  require is_written(bytes, values, width, count * width)
  claim is_packed(bytes[..(count * width + 7) / 8], values[..count], width)

  prove every at in 0..count { nth(bytes, width, at) == low_part(values[at], width) } by {
    bits_for_value(values, width, at)
    same_bits(nth(bytes, width, at), low_part(values[at], width))
  }

  ignores_the_rest(bytes[..(count * width + 7) / 8], bytes, count, width)
}

// Numbers that are packed after a whole number of bytes carry on from those.
pub proof fn packed_joins(bytes: [u8], values: [u64], more_bytes: [u8], more: [u64], width: Int) {
  require is_packed(bytes, values, width),
    is_packed(more_bytes, more, width),
    values.size % 8 == 0,
    0 <= width
  claim is_packed(bytes + more_bytes, values + more, width)

  ignores_the_rest(bytes, bytes + more_bytes, values.size, width)
  prove every at in 0..more.size {
    nth(bytes + more_bytes, width, values.size + at) == nth(more_bytes, width, at)
  } by {
    same_bits(nth(bytes + more_bytes, width, values.size + at), nth(more_bytes, width, at))
  }
}

pub proof fn fits_its_width(value: u64, largest: u64) {
  claim if value <= largest { low_part(value, largest.bit_width()) == value }
}
