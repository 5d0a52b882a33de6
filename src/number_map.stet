// The number map gives the permanent ID of each picture number in a segment. This module stores its
// IDs, and `ranks` says which number has which.
//
// IDs that follow each other take almost no room. They're cut into chunks, so that a search only
// reads those that have its results. A chunk is:
//
//   varint   its lowest ID
//   varint   how far its highest ID is above that
//   blocks   for each ID, how many IDs were passed over since the one before
//
// That count goes round from the highest ID to the lowest, so a step back needs no sign bit.

must not panic

part proofs/number_map

import leb128
import ./blocks { capacity }
import ./layout { layout_of, values_in }
import ./terms { after_varint, has_varint }

// The permanent name of a picture.
pub type Id = u64

pub const chunk_size = 1024

pub proof fn ids_read_back(ids: [Id]) {
  require not ids.is_empty()
  claim decode_chunk(encode_chunk(ids), ids.size) == ids
}

pub spec fn is_chunk(bytes: [u8], count: Int) -> Bool {
  rest = after_varint(bytes)
  has_varint(bytes)
    and has_varint(rest)
    and leb128.first(bytes) + leb128.first(rest) < 1 << 64
    and are_blocks(after_varint(rest), count)
}

spec fn are_blocks(bytes: [u8], count: Int) -> Bool {
  decreases count

  if count <= 0 { return bytes.size == 0 }
  size = min(count, capacity)
  blocks.starts_block(bytes, size) and are_blocks(layout.after_block(bytes, size), count - size)
}

pub spec fn ids_in(bytes: [u8], count: Int) -> List<Id> {
  (lowest, rest) = (leb128.first(bytes), after_varint(bytes))
  steps = steps_in(after_varint(rest), count)
  range_list(0, count).map(at => id_after(steps, at + 1, lowest, lowest +% leb128.first(rest)))
}

spec fn steps_in(bytes: [u8], count: Int) -> List<u64> {
  decreases count
  claim result.size == max(count, 0)

  if count <= 0 { return [] }
  size = min(count, capacity)
  values_in(bytes, size) + steps_in(layout.after_block(bytes, size), count - size)
}

spec fn id_after(steps: [u64], taken: Int, lowest: Id, highest: Id) -> Id {
  decreases taken

  if taken <= 0 or taken > steps.size { return highest }
  take_step(id_after(steps, taken - 1, lowest, highest), steps[taken - 1], lowest, highest)
}

pub fn encode_chunk(ids: [Id]) -> List<u8> {
  claim if not ids.is_empty() {
    ids.has(leb128.first(result)) and every id in ids { leb128.first(result) <= id }
  }

  claim if not ids.is_empty() {
    is_chunk(result, ids.size) and ids_in(result, ids.size) == ids
  }

  var out = List<u8>(), steps = [u64(0); capacity]
  (some(lowest), some(highest)) = (ids.min(), ids.max()) else return out
  leb128.put(edit out, lowest)
  leb128.put(edit out, highest -% lowest)

  spec head = out
  spec var body: List<u8> = []
  var previous = highest, start = 0
  while start < ids.size {
    invariant previous == if start == 0 { highest } else { ids[start - 1] }
    invariant out == head + body and are_blocks(body, start)

    block = ids[start..min(start + capacity, ids.size)]
    for at, id in block {
      invariant previous == if start + at == 0 { highest } else { ids[start + at - 1] }
      invariant are_steps(steps_in(body, start) + steps[..at], ids, lowest, highest)

      steps[at] = step_between(previous, id, lowest, highest)
      previous = id
    }

    blocks.put(edit out, steps[..block.size])
    spec added = out[head.size + body.size..]
    proof block_is_added(body, start, added, steps[..block.size])
    spec body = body + added
    start += block.size
  }

  proof chunk_reads_back(out, body, ids, lowest, highest)
  out
}

// Returns none if the bytes aren't a chunk of `count` IDs.
pub fn decode_chunk(bytes: [u8], count: Size) -> List<Id>? {
  claim if is_chunk(bytes, count) { result == ids_in(bytes, count) }

  var at = 0, ids = List<Id>(), steps = [u64(0); capacity]
  lowest = try leb128.read(bytes, edit at)
  highest = try lowest.checked_add(try leb128.read(bytes, edit at))

  spec all = steps_in(bytes[at..], count)
  prove bytes[at..] == after_varint(after_varint(bytes))
  var previous = highest
  while ids.size < count {
    invariant if is_chunk(bytes, count) {
      0 <= at <= bytes.size
        and are_blocks(bytes[at..], count - ids.size)
        and steps_in(bytes[at..], count - ids.size) == all[ids.size..]
        and is_walked(ids, previous, all, lowest, highest)
    }

    size = min(capacity, count - ids.size)
    (try blocks.read(bytes, edit at, size)).unpack(edit steps)

    for step in steps[..size] {
      invariant if is_chunk(bytes, count) { is_walked(ids, previous, all, lowest, highest) }

      previous = take_step(previous, step, lowest, highest)
      ids.push(previous)
    }
  }

  if at == bytes.size { ids } else { none }
}

pub fn lowest_in(chunk: [u8]) -> Id? {
  var at = 0
  leb128.read(chunk, edit at)
}

fn step_between(previous: Id, id: Id, lowest: Id, highest: Id) -> u64 {
  claim if lowest <= previous <= highest and lowest <= id <= highest {
    take_step(previous, result, lowest, highest) == id
  }

  if id > previous { id - previous - 1 } else { (highest -% previous) +% (id -% lowest) }
}

fn take_step(previous: Id, step: u64, lowest: Id, highest: Id) -> Id {
  room = highest -% previous
  if step < room { previous +% step +% 1 } else { lowest +% (step - room) }
}
