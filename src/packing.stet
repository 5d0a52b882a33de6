// What packed bits mean, for the claims of `gaps`, `blocks` and `ranks`. None of this is compiled.

part proofs/packing

// Bits go lowest first, and are 0 past the end.
pub spec fn bit_in(bytes: [u8], bit: Int) -> Bool {
  0 <= bit and has_bit(byte_or_zero(bytes, bit / 8), bit % 8)
}

// The number in the `width` bits from this one on.
pub spec fn field(bytes: [u8], bit: Int, width: Int) -> u64 {
  opaque

  decreases width
  claim every k in 0..64 { has_bit(result, k) == (k < width and bit_in(bytes, bit + k)) }

  if width <= 0 { return 0 }
  below = field(bytes, bit, width - 1)
  if width > 64 { return below }
  set_bit_if(below, width - 1, bit_in(bytes, bit + width - 1))
  below | (if bit_in(bytes, bit + width - 1) { u64(1) <<% (width - 1) } else { 0 })
}

// One of the numbers that are packed side by side.
pub spec fn nth(bytes: [u8], width: Int, at: Int) -> u64 { field(bytes, at * width, width) }

// A value's lowest `width` bits, and the rest of it.
pub spec fn low_part(value: u64, width: Int) -> u64 {
  if width <= 0 { 0 } else if width >= 64 { value } else { value & ((u64(1) <<% width) -% 1) }
}

pub spec fn high_part(value: u64, width: Int) -> u64 {
  if width <= 0 { value } else if width >= 64 { 0 } else { value >> width }
}

// The bytes have the low part of each value, and no byte to spare.
pub spec fn is_packed(bytes: [u8], values: [u64], width: Int) -> Bool {
  bytes.size == (values.size * width + 7) / 8
    and every at, value in values { nth(bytes, width, at) == low_part(value, width) }
}
