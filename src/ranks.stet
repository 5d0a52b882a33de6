// A picture's rank is its place among its segment's IDs, in ascending order. A number map is stored
// as the sorted IDs and each number's rank, so that a search can put its results in order by
// setting bits. Ranks are cut into chunks as IDs are. A chunk is usually packed, to be read at any
// place:
//
//   1 byte    the width, in bits
//   4 bytes   the lowest rank
//   packed    how far each rank is above that
//
// If steps are much smaller, it's the byte 255, and then a chunk as `number_map` stores IDs.

part proofs/ranks

import parallel
import sorted/numbers
import ./blocks
import ./gaps { Malformed }
import ./number_map { Id, chunk_size }
import ./packing { is_packed, nth }
import ./terms

pub type Rank = u32

pub data NumberMap {
  ids: List<Id>,      // in ascending order
  ranks: List<Rank>,  // for each number, or empty if each number is its own rank
}

pub spec fn rank_in(ranks: [Rank], number: Int) -> Int {
  if ranks.get(number) is some(rank) { rank } else { number }
}

pub spec fn NumberMap.gives(self, number: Int, id: Id) -> Bool {
  @ids.get(rank_in(@ranks, number)) == id
}

pub spec fn NumberMap.has_size(self, size: Int) -> Bool {
  @ids.size == size and (@ranks == [] or @ranks.size == size)
}

// Takes the ID of each number.
pub fn NumberMap.of(take ids: List<Id>) -> NumberMap {
  proved require ids.size <= 1 << 32
  claim result.has_size(ids.size) and every number, id in ids { result.gives(number, id) }

  if ids.is_sorted() { return NumberMap { ids, ranks: [] } }

  var order = List.filled_by(ids.size, number => u32(number))
  spec all = order
  parallel.sort_by_int(edit order, number => sort_key(ids[number]))
  prove every number in order { number < ids.size }

  numbers.sort_u64s(edit ids)
  proof sorts_agree(order, all, old ids, ids)
  NumberMap { ids, ranks: inverse(order) }
}

// Takes a map whose IDs may not ascend, and returns one that gives each number the same ID.
pub fn NumberMap.sorted(take self) -> NumberMap {
  proved require @has_size(@ids.size), @ids.size <= 1 << 32
  claim result.has_size(@ids.size)
  claim every number in 0..@ids.size {
    every id: Id { not @gives(number, id) or result.gives(number, id) }
  }

  var sorted = NumberMap.of(take @ids), old_ranks = take @ranks
  if old_ranks.is_empty() { return sorted }
  if not sorted.ranks.is_empty() {
    old_ranks.parallel_each((_, edit rank) => { rank = sorted.ranks[rank] })
  }

  NumberMap { ids: take sorted.ids, ranks: old_ranks }
}

inline fn sort_key(id: Id) -> Int { Int.wrap(id ^ (u64(1) << 63)) }

pub fn NumberMap.id_of(self, number: Size) -> Id {
  if @ranks.is_empty() { @ids[number] } else { @ids[@ranks[number]] }
}

const steps_marker = 255
const head_size = 5

// The bytes are a well-formed chunk of `count` ranks.
pub spec fn is_chunk(chunk: [u8], count: Int) -> Bool {
  width = chunk.first() else return false
  if width == steps_marker { return number_map.is_chunk(chunk[1..], count) }
  width <= 32 and chunk.size == head_size + (count * width + 7) / 8
}

pub spec fn ranks_in(chunk: [u8], count: Int) -> List<u64> {
  claim result.size == max(count, 0)

  width = chunk.first() else 0
  if width == steps_marker { return number_map.ids_in(chunk[1..], count) }
  (lowest, packed) = (chunk.le32(1) else 0, chunk[min(head_size, chunk.size)..])
  range_list(0, count).map(at => u64(lowest) +% nth(packed, width, at))
}

pub fn encode_chunk(ranks: [Rank]) -> List<u8> {
  claim if not ranks.is_empty() {
    is_chunk(result, ranks.size) and ranks_in(result, ranks.size) == ranks.map(rank => u64(rank))
  }

  var out = List<u8>()
  put_chunk(edit out, ranks)
  out
}

simd fn put_chunk(edit out: List<u8>, ranks: [Rank]) {
  claim (old out).is_prefix_of(out)
  claim if not ranks.is_empty() {
    is_chunk(out[old out.size..], ranks.size)
      and ranks_in(out[old out.size..], ranks.size) == ranks.map(rank => u64(rank))
  }

  (some(lowest), some(highest)) = (ranks.min(), ranks.max()) else return
  width = u64(highest - lowest).bit_width()
  steps = number_map.encode_chunk(ranks.map(rank => Id(rank)))
  if 3 * steps.size < 2 * (head_size + gaps.packed_size(ranks.size, width)) {
    out.push(steps_marker)
    out.extend(steps)
    prove out[old out.size..][1..] == steps
    return
  }

  out.push(u8(width))
  out.put_le32(lowest)
  pack_above(edit out, ranks, lowest, width)
  spec chunk = out[old out.size..]
  prove chunk.le32(1) == lowest and chunk[head_size..] == out[old out.size + head_size..]
  prove every rank in ranks { packing.low_part(rank -% lowest, width) == rank - lowest } by {
    packing.fits_its_width(rank -% lowest, highest -% lowest)
  }
}

// Appends how far each rank is above the lowest.
inline fn pack_above(edit out: List<u8>, ranks: [Rank], lowest: Rank, width: gaps.Width) {
  spec above = ranks.map(rank => u64(rank -% lowest))
  claim (old out).is_prefix_of(out) and is_packed(out[old out.size..], above, width)

  spec var packed: List<u8> = []
  var start = 0
  while start < ranks.size {
    invariant 0 <= start <= ranks.size and (start % 8 == 0 or start == ranks.size)
    invariant out == old out + packed and is_packed(packed, above[..start], width)

    block = ranks[start..].first_items(blocks.capacity)
    var values = [u32(0); blocks.capacity]
    for at, rank in block { values[at] = rank - lowest }
    gaps.pack(edit out, values, block.size, width)
    spec added = out[old out.size + packed.size..]
    proof packing.packed_joins(
      packed,
      above[..start],
      added,
      above[start..start + block.size],
      width,
    )
    spec packed = packed + added
    start += block.size
  }
}

// Replaces some numbers in a chunk of `count` by their ranks, which have to be below `limit`.
pub simd fn look_up(chunk: [u8], count: Size, limit: Size, edit numbers: [u32]) {
  spec stored = ranks_in(chunk, count)
  spec is_valid = is_chunk(chunk, count)
    and 0 < limit <= 1 << 32
    and (every rank in stored { rank < limit })
    and (every number in old numbers { number % chunk_size < count })
  claim if succeeds and limit <= 1 << 32 {
    every number in numbers { number < limit }
  }

  claim if is_valid {
    succeeds and every at, number in old numbers { numbers[at] == stored[number % chunk_size] }
  }

  width = chunk.first() else fail Malformed {}
  var highest = u64(0)
  if width == steps_marker {
    ranks = number_map.decode_chunk(chunk[1..], count) else fail Malformed {}
    highest = ranks.max() else 0
    for edit number in numbers { number = u32.wrap(ranks[number % chunk_size]) }
  } else {
    if width > 32 or chunk.size != head_size + gaps.packed_size(count, width) { fail Malformed {} }
    (lowest, packed) = (chunk.load_le32(1), chunk[head_size..])
    for at in 0..numbers.size {
      invariant every done in 0..at { numbers[done] <= highest }

      rank = u64(lowest) + gaps.field_at(packed, Int(numbers[at] % chunk_size) * width, width)
      prove if is_valid { rank == stored[numbers[at] % chunk_size] }
      highest = max(highest, rank)
      numbers[at] = u32.wrap(rank)
    }
  }

  if highest >= limit { fail Malformed {} }
}

// Nothing calls this. It's here for its claim, that ranks decode to what was encoded.
pub fn read_back(ranks: [Rank]) -> List<Rank> {
  require 0 < ranks.size <= chunk_size
  claim succeeds and result == ranks

  var chunk = List<u8>(), decoded = List.filled_by(ranks.size, number => u32(number))
  put_chunk(edit chunk, ranks)
  look_up(chunk, ranks.size, 1 << 32, edit decoded)
  decoded
}

// Whether the list has each number below its size once.
pub fn has_each_once(ranks: [Rank]) -> Bool {
  var seen = List.filled(ranks.size.ceil_div(64), u64(0))
  for rank in ranks {
    if rank >= ranks.size { return false }
    seen[rank / 64] |= u64(1) << (rank % 64)
  }

  seen.sum(word => word.count_ones()) == ranks.size
}

// Returns where each number is in a permutation.
pub fn inverse(permutation: [u32]) -> List<u32> {
  claim result.size == permutation.size
  claim if permutation.size <= 1 << 32 { has_places(result, 0, permutation, permutation.size) }

  var places = List.filled(permutation.size, u32(0))

  // Each core reads the whole list, and fills its own stretch of the result.
  places.parallel_chunks(max(places.size.ceil_div(4), 1 << 16), (first, edit stretch) => {
    invariant if permutation.size <= 1 << 32 {
      has_places(places[..min(first, places.size)], 0, permutation, permutation.size)
    }

    fill_places(edit stretch, first, permutation)
  })

  places
}

inline fn fill_places(edit stretch: [u32], first: Size, permutation: [u32]) {
  spec fits = permutation.size <= 1 << 32
  claim if fits { has_places(stretch, first, permutation, permutation.size) }

  var own = [(u32(0), u32(0)); 256]
  for part in 0..permutation.size.ceil_div(256) {
    invariant if fits { has_places(stretch, first, permutation, 256 * part) }

    var count = 0
    (start, end) = (256 * part, min(256 * part + 256, permutation.size))
    for at in start..end {
      invariant if fits {
        are_picks(own[..count], first, stretch.size, permutation, start, at)
      }

      number = permutation[at]
      own[count] = (number, u32.wrap(at))
      count += Int((first <= number) & (number < first + stretch.size))
    }

    for pick in own[..count] { stretch[pick.0 - first] = pick.1 }
  }
}

pub fn is_rising(list: [u32]) -> Bool {
  every at in 1..list.size { list[at - 1] < list[at] }
}
