part of kept

proof fn places_ascend(dropped: Marks, end: Int) {
  decreases end
  claim every number in 0..end {
    kept_below(dropped, number) + Int(not dropped.has(number)) <= kept_below(dropped, end)
  }

  if end > 0 { places_ascend(dropped, end - 1) }
}

// Each kept number has a place of its own.
pub proof fn places_differ(kept: Kept) {
  claim every number: Int { not kept.has(number) or 0 <= kept.place(number) < kept.count }
  claim every later in 0..kept.dropped.size {
    every number in 0..later {
      not kept.has(number) or kept.place(number) < kept.place(later)
    }
  }

  places_ascend(kept.dropped, kept.dropped.size)
}

pub proof fn nothing_moves(kept: Kept) {
  require kept.count == kept.dropped.size
  claim every number in 0..kept.count { kept.has(number) and kept.place(number) == number }
}

proof fn none_dropped_past_the_end(dropped: Marks, end: Int) {
  require end >= dropped.size
  decreases end
  claim end - kept_below(dropped, end) == dropped.size - kept_below(dropped, dropped.size)

  if end > dropped.size { none_dropped_past_the_end(dropped, end - 1) }
}

spec fn ones_below(word: u64, bit: Int) -> Int {
  if 0 <= bit < 64 { (word & ((u64(1) << bit) - 1)).count_ones() } else { word.count_ones() }
}

proof fn one_more_bit(word: u64, bit: Int) {
  require 0 <= bit < 64
  claim ones_below(word, bit + 1) == ones_below(word, bit) + Int(has_bit(word, bit))
}

proof fn group_has_places(group: Group, dropped: Marks, at: Int, bit: Int) {
  require 0 <= at < 1 << 26, 0 <= bit <= 64, is_group(group, dropped, at)
  decreases bit
  claim kept_below(dropped, 64 * at + bit) == group.before + bit - ones_below(group.dropped, bit)

  if bit == 0 { return }
  group_has_places(group, dropped, at, bit - 1)
  one_more_bit(group.dropped, bit - 1)
}
