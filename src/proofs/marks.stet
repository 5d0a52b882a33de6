part of marks

// The list has the marked numbers below `end`, in order.
spec fn lists_marks(list: [Number], marks: Marks, end: Int) -> Bool {
  ascends(list)
    and (every number in list { number < end and marks.has(number) })
    and every number in 0..min(end, marks.size) {
      if marks.has(number) { number < 1 << 32 and list.has(Number(number)) }
    }
}

proof fn ones_in_byte(byte: u8) {
  claim u64(byte).count_ones() == range_list(0, 8).count(bit => has_bit(byte, bit))
}

// The bits of the first `end` bytes are the marks of the first `8 * end` numbers.
proof fn bytes_count_marks(marks: Marks, end: Int) {
  require 0 <= end <= marks.bits.size
  claim marks.bits[..end].sum(byte => u64(byte).count_ones()) == marks.count_below(8 * end)

  if end == 0 { return }
  bytes_count_marks(marks, end - 1)
  ones_in_byte(marks.bits[end - 1])
  byte_has_marks(marks, end - 1)
  prove every bits in 0..9 {
    marks.count_below(8 * end - 8 + bits)
      == marks.count_below(8 * end - 8)
        + range_list(0, bits).count(bit => has_bit(marks.bits[end - 1], bit))
  }
}

proof fn byte_has_marks(marks: Marks, at: Int) {
  require 0 <= at < marks.bits.size + 8
  claim every bit in 0..8 {
    has_bit(byte_or_zero(marks.bits, at), bit) == marks.has(8 * at + bit)
  }
}

proof fn word_has_marks(marks: Marks, at: Int, word: u64) {
  require 0 <= at < marks.bits.size,
    every k in 0..8 { u8.wrap(word >> (8 * k)) == byte_or_zero(marks.bits, at + k) }
  claim every bit in 0..64 { has_bit(word, bit) == marks.has(8 * at + bit) } by {
    byte_has_marks(marks, at + bit / 8)
  }
}
