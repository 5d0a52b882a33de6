part of found

// The positions of the set bits in the first `end` words.
spec fn set_in(bits: [u64], end: Int) -> List<u32> {
  require 0 <= end <= bits.size <= max_words
  claim result.size == bits[..end].sum(word => word.count_ones())
  claim every number in result { number < 64 * end and is_set(bits, number) }
  claim every number: u32 {
    if number < 64 * end and is_set(bits, number) { result.has(number) }
  }

  claim ascends(result)

  if end == 0 { return [] }
  set_in(bits, end - 1) + set_in_word(bits[end - 1], 64 * (end - 1))
}

// No bit has been cleared, and only the ranks' have been set.
spec fn only_adds(before: [u64], bits: [u64], ranks: [Rank]) -> Bool {
  every rank: Rank {
    if is_set(before, rank) {
      is_set(bits, rank)
    } else {
      not is_set(bits, rank) or ranks.has(rank)
    }
  }
}

// Whether `set_bits` has passed this place, when it's at `at` in one of its four stretches.
spec fn is_done(place: Int, quarter: Int, at: Int, stretch: Int) -> Bool {
  any other in 0..4 { 0 <= place - other * quarter < at + Int(other < stretch) }
}
