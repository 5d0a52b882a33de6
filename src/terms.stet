// Terms and lemmas that the claims of several modules share. None of this is compiled.

import leb128

// The numbers are in ascending order, and none is repeated.
pub spec fn ascends(list: [u32]) -> Bool {
  every later in 0..list.size {
    every at in 0..later { list[at] < list[later] }
  }
}

pub spec fn ids_ascend(ids: [u64]) -> Bool {
  every later in 0..ids.size {
    every at in 0..later { ids[at] < ids[later] }
  }
}

pub spec fn never_falls(ids: [u64]) -> Bool {
  every at in 1..ids.size { ids[at - 1] <= ids[at] }
}

pub proof fn neighbors_ascend(list: [u32]) {
  claim ascends(list) == every at in 1..list.size { list[at - 1] < list[at] }
}

pub proof fn filter_keeps(list: [u32], keeps: fn(u32) -> Bool) {
  claim if ascends(list) { ascends(list.filter(keeps)) }
  claim every number: u32 {
    list.filter(keeps).has(number) == (list.has(number) and keeps(number))
  }
}

pub spec fn numbers_between(first: Int, end: Int) -> List<u32> {
  range_list(first, end).map(number => if 0 <= number < 1 << 32 { u32(number) } else { 0 })
}

pub spec fn is_in(list: [u32], number: Int) -> Bool {
  0 <= number < 1 << 32 and list.has(u32(number))
}

pub spec fn are_distinct(list: [u32]) -> Bool {
  every later in 0..list.size {
    every at in 0..later { list[at] != list[later] }
  }
}

// Only one ascending list has a given set of numbers.
pub proof fn same_numbers(a: [u32], b: [u32]) {
  require ascends(a), ascends(b)
  require every number in a { b.has(number) }
  require every number in b { a.has(number) }
  claim a == b
}

// One step of a loop over a word's set bits.
pub proof fn lowest_bit(word: u64) {
  claim (word == 0) == (word.count_ones() == 0)
  claim if word != 0 { (word & (word -% 1)).count_ones() == word.count_ones() - 1 }
  claim if word != 0 { has_bit(word, word.trailing_zeros()) }
  claim every k in 0..64 {
    if has_bit(word, k) { k >= word.trailing_zeros() }
  }

  claim every k in 0..64 {
    has_bit(word & (word -% 1), k) == (has_bit(word, k) and k != word.trailing_zeros())
  }
}

// The positions of a word's set bits, counted from `first`.
pub spec fn set_in_word(word: u64, first: Int) -> List<u32> {
  require 0 <= first <= (1 << 32) - 64
  decreases word.count_ones()
  claim result.size == word.count_ones()
  claim every number in result { has_bit(word, number - first) }
  claim every k in 0..64 {
    if has_bit(word, k) { result.has(u32(first + k)) }
  }

  claim ascends(result)

  lowest_bit(word)
  if word == 0 { return [] }
  [u32(first + word.trailing_zeros())] + set_in_word(word & (word -% 1), first)
}

pub proof fn size_counts_members(list: [u32], end: Int) {
  require 0 <= end, ascends(list), every number in list { number < end }
  decreases end
  claim list.size == range_list(0, end).count(number => is_in(list, number))

  if end == 0 { return }
  rest = if is_in(list, end - 1) { list[..list.size - 1] } else { list }
  size_counts_members(rest, end - 1)
  count_same(range_list(0, end - 1), number => is_in(list, number), number => is_in(rest, number))
}

pub spec fn has_varint(bytes: [u8]) -> Bool { leb128.end(bytes, 0) > 0 }
pub spec fn after_varint(bytes: [u8]) -> List<u8> { bytes[leb128.end(bytes, 0)..] }

pub proof fn varint_reads_back(bytes: [u8], number: u64, rest: [u8]) {
  require bytes == leb128.encoding(number) + rest
  claim has_varint(bytes) and leb128.first(bytes) == number and after_varint(bytes) == rest
}

pub proof fn varint_ignores_the_rest(bytes: [u8], rest: [u8]) {
  require has_varint(bytes)
  claim has_varint(bytes + rest) and leb128.first(bytes + rest) == leb128.first(bytes)
  claim after_varint(bytes + rest) == after_varint(bytes) + rest

  ends_alike(bytes, rest, 0)
  prove every size in 0..bytes.size + 1 {
    leb128.value(bytes + rest, size) == leb128.value(bytes, size)
  }
}

proof fn ends_alike(bytes: [u8], rest: [u8], at: Int) {
  require leb128.end(bytes, at) > 0
  decreases 10 - at
  claim leb128.end(bytes + rest, at) == leb128.end(bytes, at)

  if bytes[at] >= 128 { ends_alike(bytes, rest, at + 1) }
}
