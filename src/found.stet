// A search's results, and their printing.

part proofs/found

import sorted/numbers
import ./number_map { Id }
import ./ranks { Rank }
import ./terms { are_distinct, ascends, never_falls, set_in_word }

// One segment's results.
pub type Found =
  | listed(List<Id>)                // in ascending order
  | ranked(first: Id, List<Rank>)   // the same, as how far each ID is above the first
  | marked(first: Id, bits: Words)  // a bit for each ID from the first on

// This many words have a bit for every 32-bit number.
const max_words = 1 << 26

type Words = List<u64> where it.size <= max_words

pub spec fn Found.ids(self) -> List<Id> {
  match self {
    :listed(ids) => ids
    :ranked(first, _) | :marked(first, _) => above(first, @ranks())
  }
}

pub spec fn Found.ranks(self) -> List<Rank> {
  match self {
    :listed(_) => []
    :ranked(_, ranks) => ranks
    :marked(_, bits) => set_in(bits, bits.size)
  }
}

pub spec fn above(first: Id, ranks: [Rank]) -> List<Id> { ranks.map(rank => first +% Id(rank)) }

// Setting bits is quicker than sorting, for more than one picture in this many.
pub const sparse = 512

// Collects ranks in any order, and gives them back in ascending order. It lists up to `max_listed`
// of them, and then has a bit for each picture.
pub type RankSet { pictures: Size, max_listed: Size, list: List<Rank> = [], bits: List<u64> = [] }
  claim @pictures <= 1 << 32
  claim @bits.is_empty() or (@list.is_empty() and @bits.size == @pictures.ceil_div(64))

pub spec fn RankSet.has(self, rank: Rank) -> Bool { @list.has(rank) or is_set(@bits, rank) }

pub spec fn RankSet.has_no_repeats(self) -> Bool { are_distinct(@list) }

// These are the set's ranks, in ascending order.
pub spec fn RankSet.is_in_order(self, ranks: [Rank]) -> Bool {
  ascends(ranks) and every rank: Rank { ranks.has(rank) == @has(rank) }
}

pub fn RankSet.new(pictures: Size, max_listed: Size) -> RankSet {
  require pictures <= 1 << 32
  claim result.has_no_repeats() and every rank: Rank { not result.has(rank) }

  RankSet { pictures, max_listed }
}

pub simd fn RankSet.add(edit self, ranks: [Rank]) {
  claim every rank: Rank { @has(rank) == ((old self).has(rank) or ranks.has(rank)) }
  claim if (old self).has_no_repeats()
      and are_distinct(ranks)
      and (every rank in ranks { not (old self).has(rank) }) {
    @has_no_repeats()
  }

  if @bits.is_empty() and @list.size + ranks.size <= @max_listed {
    // Room that isn't used costs nothing, but growing by steps would touch twice the pages.
    if @list.size + ranks.size > 1024 { @list.reserve_exact(@max_listed - @list.size) }
    @list.extend(ranks)
  } else {
    @mark_listed()
    set_bits(edit @bits, ranks)
  }
}

simd fn RankSet.mark_listed(edit self) {
  claim @list.is_empty() and every rank: Rank { @has(rank) == (old self).has(rank) }

  @bits.grow_to(@pictures.ceil_div(64), 0)
  set_bits(edit @bits, @list.take())
}

fn RankSet.put_in_order(edit self) {
  claim every rank: Rank { @has(rank) == (old self).has(rank) }
  claim if (old self).has_no_repeats() { ascends(@list) }

  if @list.is_sorted() { return }
  if @list.size > @pictures / sparse { @mark_listed() } else { numbers.sort_u32s(edit @list) }
}

pub simd fn RankSet.add_all(edit self, take other: RankSet) {
  claim every rank: Rank { @has(rank) == ((old self).has(rank) or other.has(rank)) }
  claim if (old self).has_no_repeats()
      and other.has_no_repeats()
      and (every rank: Rank { not ((old self).has(rank) and other.has(rank)) }) {
    @has_no_repeats()
  }

  if @bits.is_empty() and not other.bits.is_empty() { swap(edit self, edit other) }
  if @bits.is_empty() and @list.size + other.list.size > @pictures / sparse { @mark_listed() }
  @add(other.list)
  add_words(edit @bits, other.bits)
}

// No rank is in two of the sets, or twice in one.
pub spec fn are_apart(sets: [RankSet]) -> Bool {
  every later, set in sets {
    set.has_no_repeats() and every at in 0..later {
      every rank: Rank { not (set.has(rank) and sets[at].has(rank)) }
    }
  }
}

pub fn union(take sets: List<RankSet>) -> RankSet {
  claim every rank: Rank {
    result.has(rank) == any set in sets { set.has(rank) }
  }

  claim if are_apart(sets) { result.has_no_repeats() }

  var all = sets.remove(0)
  for set in take sets { all.add_all(set) }

  all
}

inline fn add_words(edit bits: [u64], more: [u64]) {
  claim every rank: Rank {
    is_set(bits, rank) == (is_set(old bits, rank) or is_set(more, rank))
  }

  for at, word in more {
    invariant at <= bits.size and every place in 0..bits.size {
      bits[place] == if place < at { (old bits)[place] | more[place] } else { (old bits)[place] }
    }

    bits[at] |= word
  }
}

spec fn is_set(bits: [u64], number: u32) -> Bool {
  number / 64 < bits.size and has_bit(bits[number / 64], number % 64)
}

inline fn set_bit(edit bits: [u64], rank: Rank) {
  claim every other: Rank {
    is_set(bits, other) == (is_set(old bits, other) or other == rank)
  }

  bits[rank / 64] |= u64(1) <<% (rank % 64)
}

// Neighboring ranks often share a word, and each would wait for the last. So it goes through four
// stretches side by side.
inline fn set_bits(edit bits: [u64], ranks: [Rank]) {
  claim every rank: Rank {
    is_set(bits, rank) == (is_set(old bits, rank) or ranks.has(rank))
  }

  quarter = ranks.size / 4
  for at in 0..quarter {
    invariant only_adds(old bits, bits, ranks)

    for stretch in 0..4 {
      invariant every place, rank in ranks {
        if is_done(place, quarter, at, stretch) { is_set(bits, rank) }
      }

      set_bit(edit bits, ranks[stretch * quarter + at])
    }
  }

  for at in 4 * quarter..ranks.size {
    invariant only_adds(old bits, bits, ranks)
    invariant every place in 0..at { is_set(bits, ranks[place]) }

    set_bit(edit bits, ranks[at])
  }
}

pub fn RankSet.ascending(take self) -> List<Rank> {
  claim if @has_no_repeats() { @is_in_order(result) }

  @put_in_order()
  if not @bits.is_empty() { list_bits(@bits, edit @list) }
  take @list
}

// Sorts different numbers that are all below `limit`.
pub simd fn sort_distinct(edit list: List<u32>, limit: Size) {
  proved require limit <= 1 << 32
  claim every number: u32 { list.has(number) == (old list).has(number) }
  claim if are_distinct(old list) { ascends(list) }

  if list.size <= limit / 256 { return numbers.sort_u32s(edit list) }
  var bits = List.filled(limit.ceil_div(64), u64(0))
  set_bits(edit bits, list)
  list_bits(bits, edit list)
}

// Replaces the list by the positions of the bits.
simd fn list_bits(bits: [u64], edit list: List<u32>) {
  claim if bits.size <= max_words { list == set_in(bits, bits.size) }

  count = bits.sum(word => word.count_ones())
  list.grow_to(count + 4, 0)
  var size = 0
  for at, word in bits {
    invariant if bits.size <= max_words { list[..size] == set_in(bits, at) }

    list_word(word, 64 * at, edit list, size)
    size += word.count_ones()
  }

  list.truncate(count)
}

// Writes the positions of the word's bits from `start` on. What follows them is unspecified.
inline fn list_word(word: u64, first: Size, edit list: [u32], start: Size) {
  proved require start <= list.size
  claim start + word.count_ones() <= list.size and list[..start] == (old list)[..start]
  claim if first <= (1 << 32) - 64 {
    list[start..start + word.count_ones()] == set_in_word(word, first)
  }

  // Writing four at a time, even past the last, makes the loop's end easier to predict.
  var rest = word, next = start
  end = start + word.count_ones()
  while next < end {
    invariant start <= next <= list.size and list[..start] == (old list)[..start]
    invariant if first <= (1 << 32) - 64 {
      list[start..min(next, end)] + set_in_word(rest, first) == set_in_word(word, first)
    }

    edit four = list[next..next + 4]
    spec before = rest
    for k in 0..4 {
      invariant if first <= (1 << 32) - 64 {
        four[..min(k, before.count_ones())] + set_in_word(rest, first) == set_in_word(before, first)
      }

      proof terms.lowest_bit(rest)
      four[k] = u32.wrap(first + rest.trailing_zeros())
      rest &= rest -% 1
    }

    next += 4
  }
}

// Returns the results, given that each ID is `first` plus its rank.
pub fn RankSet.counted_from(take self, first: Id) -> Found {
  claim result.ids() == above(first, result.ranks())
  claim if @has_no_repeats() { @is_in_order(result.ranks()) }

  @put_in_order()
  if @bits.is_empty() { :ranked(first, take @list) } else { :marked(first, take @bits) }
}

pub spec fn all_ids(parts: [Found]) -> List<Id> { parts.flat_map(part => part.ids()) }

pub fn ids_in(parts: [Found]) -> List<Id> {
  claim result == all_ids(parts)

  var ids = List<Id>(), marked = List<Rank>()
  for part in parts {
    match part {
      :listed(more) => ids.extend(more)
      :ranked(first, ranks) => add_above(first, ranks, edit ids)
      :marked(first, bits) => {
        list_bits(bits, edit marked)
        add_above(first, marked, edit ids)
      }
    }
  }

  ids
}

fn add_above(first: Id, ranks: [Rank], edit ids: List<Id>) {
  claim ids == old ids + above(first, ranks)

  for rank in ranks { ids.push(first + rank) }
}

// Puts together the results of segments whose IDs are mixed.
pub fn mixed(take parts: List<Found>) -> Found {
  claim is_permutation(result.ids(), all_ids(parts))
  claim if every part in parts { never_falls(part.ids()) } { never_falls(result.ids()) }

  if parts.size == 1 { return parts.remove(0) }
  var ids = ids_in(parts)
  numbers.sort_u64s(edit ids)
  :listed(ids)
}

const buffer_size = 64 * 1024

// What one word of bits can print, with room for the whole words that are stored.
const margin = 65 * 32

// The last three digits of a line, and its end. `put_word` may look one past 999.
const endings: List<u32> =
  List.filled_by(1001, n => "{(n % 1000).zero_pad(3)}\n".bytes.load_le32(0))

// The digits that a thousand neighboring IDs share, which are all but the last three.
type Thousand { first: Id, digits: [u64; 3], size: Int where 0 <= it <= 17 }

inline fn Thousand.of(id: Id) -> Thousand {
  var digits = [u64(0); 3], rest = id / 1000, size = 0
  while rest > 0 {
    digits = [
      (digits[0] <<% 8) | ('0' + rest % 10),
      (digits[1] <<% 8) | (digits[0] >> 56),
      (digits[2] <<% 8) | (digits[1] >> 56),
    ]

    (rest, size) = (rest / 10, size + 1)
  }

  Thousand { first: id - id % 1000, digits, size }
}

// Writes the ID's line at `at`, and returns where it ends.
inline fn put_line(edit buffer: [u8], at: Size, edit thousand: Thousand, id: Id) -> Size {
  if id < thousand.first or id - thousand.first >= 1000 {
    if id < 1000 { return put_short_line(edit buffer, at, id) }
    thousand = Thousand.of(id)
  }

  edit line = buffer[at..at + 32]
  line.store_le64(0, thousand.digits[0])
  if thousand.size > 8 {
    line.store_le64(8, thousand.digits[1])
    line.store_le64(16, thousand.digits[2])
  }

  line.store_le32(thousand.size, endings[id - thousand.first])
  at + thousand.size + 4
}

fn put_short_line(edit buffer: [u8], at: Size, id: Id) -> Size {
  zeros = Int(id < 100) + Int(id < 10)
  buffer.store_le32(at, endings[id] >> (8 * zeros))
  at + 4 - zeros
}

// Writes a line for each bit of a word, whose IDs all share the thousand's digits, of up to eight.
inline fn put_word(
  edit buffer: [u8],
  start: Size,
  thousand: Thousand,
  offset: Size,
  word: u64,
) -> Size {
  (digits, size, near) = (thousand.digits[0], thousand.size, endings[offset..offset + 65])
  end = start + word.count_ones() * (size + 4)
  var at = start, rest = word

  // Writing four at a time, even past the last, makes the loop's end easier to predict.
  loop {
    edit lines = buffer[at..at + 96]
    for k in 0..4 {
      lines.store_le64(k * (size + 4), digits)
      lines.store_le32(k * (size + 4) + size, near[rest.trailing_zeros()])
      rest &= rest -% 1
    }

    at += 4 * (size + 4)
    if rest == 0 { return end }
  }
}

// Prints the part's items from `next` on, until the buffer is nearly full. Returns where it ends.
simd fn Found.fill(self, edit next: Size, edit buffer: [u8], start: Size) -> Size {
  var at = start, item = next, thousand = Thousand.of(1000)
  match self {
    :listed(ids) => while item < ids.size and at + margin <= buffer.size {
      at = put_line(edit buffer, at, edit thousand, ids[item])
      item += 1
    }
    :ranked(first, ranks) => while item < ranks.size and at + margin <= buffer.size {
      at = put_line(edit buffer, at, edit thousand, first + ranks[item])
      item += 1
    }
    :marked(first, bits) => while item < bits.size and at + margin <= buffer.size {
      var rest = bits[item]
      base = first + u64(64 * item)
      if thousand.first <= base and base - thousand.first <= 1000 - 64 and thousand.size <= 8 {
        at = put_word(edit buffer, at, thousand, Size(base - thousand.first), rest)
        rest = 0
      }

      while rest != 0 {
        at = put_line(edit buffer, at, edit thousand, base + u64(rest.trailing_zeros()))
        rest &= rest - 1
      }

      item += 1
    }
  }

  next = item
  at
}

fn Found.items(self) -> Size {
  match self {
    :listed(ids) => ids.size
    :ranked(_, ranks) => ranks.size
    :marked(_, bits) => bits.size
  }
}

// Passes a line for each ID to `write`, many lines at a time.
pub fn print<E>(parts: [Found], write: fn([u8]) fails E) {
  var buffer = List<u8>(), size = 0
  for part in parts {
    var next: Size = 0
    while next < part.items() {
      if size + margin > buffer_size {
        write(buffer[..size])
        size = 0
      }

      buffer.grow_to(min(2 * size + 2 * margin, buffer_size), 0)
      size = part.fill(edit next, edit buffer, size)
    }
  }

  if size > 0 { write(buffer[..size]) }
}
