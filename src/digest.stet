// Sums up what a segment holds, so that a merge can tell that its file reads back as intended
// without keeping a second copy. It's for catching slips, and wouldn't stop a forger.

import crc
import parallel
import splitmix
import ./number_map { Id }
import ./postings { Number }
import ./ranks { Rank }

// A segment's digest is the sum of its parts', in any order.
pub type Digest = u64

pub fn sum(parts: [Digest]) -> Digest {
  var total = Digest(0)
  for part in parts { total +%= part }
  total
}

pub fn of_list(tag: Size, numbers: [Number]) -> Digest {
  splitmix.mix(of_numbers(numbers) +% splitmix.mix(u64(tag) + 1))
}

// Ranks that are in order aren't stored.
pub fn of_ranks(ranks: [Rank]) -> Digest {
  if ranks.is_sorted() { 0 } else { of_numbers(ranks) }
}

const ids_at_once = 1 << 16

pub fn of_names(ids: [Id], tags: [Text]) -> Digest {
  total = sum(parallel.filled_by(ids.size.ceil_div(ids_at_once), part => {
    var subtotal = Digest(0)
    for at, id in ids.chunk_up_to(part, ids_at_once) {
      subtotal +%= splitmix.mix(id +% u64(part * ids_at_once + at) *% 0x9e37_79b9_7f4a_7c15)
    }

    subtotal
  }))

  var checksum = u32(0)
  for tag in tags { checksum = crc.crc32c(crc.crc32c(checksum, tag), " ") }
  splitmix.mix(total +% checksum)
}

// Each number is mixed with its position, one to one, so a single wrong number always shows.
simd fn of_numbers(numbers: [u32]) -> Digest {
  var total = u64(numbers.size)
  for at, number in numbers {
    mixed = (number +% u32.wrap(at) *% 0x9e37_79b9) *% 0x85eb_ca6b
    total +%= (mixed ^ (mixed >> 15)) *% 0xc2b2_ae35
  }

  total
}

test "a digest depends on each number, on their order and on the tag" (
  numbers: Set<u32>,
  flip: u8,
) {
  var list = numbers.keys() + [7, 8]
  before = of_list(3, list)
  expect of_list(4, list) != before and of_list(3, list[1..]) != before
  expect of_list(3, numbers.keys() + [8, 7]) != before
  list[flip % list.size] ^= u32(1) << (flip % 32)
  expect of_list(3, list) != before
}
