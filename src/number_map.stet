// The number map gives the permanent ID of each picture number in a segment. This module stores its
// IDs, and `ranks` says which number has which.
//
// IDs that follow each other take almost no room. They're cut into chunks, so that a search only
// reads those that have its results. A chunk is:
//
//   varint   its lowest ID
//   varint   how far its highest ID is above that
//   blocks   for each ID, how many IDs were passed over since the one before
//
// That count goes round from the highest ID to the lowest, so a step back needs no sign bit.

must not panic

import leb128
import ./blocks

// The permanent name of a picture.
pub type Id = u64

pub const chunk_size = 1024

pub fn encode_chunk(ids: [Id]) -> List<u8> {
  var out = List<u8>(), steps = [u64(0); blocks.capacity]
  (some(lowest), some(highest)) = (ids.min(), ids.max()) else return out
  leb128.put(edit out, lowest)
  leb128.put(edit out, highest -% lowest)

  var previous = highest
  for start in 0..ids.size by blocks.capacity {
    block = ids[start..min(start + blocks.capacity, ids.size)]
    for at, id in block {
      steps[at] = step_between(previous, id, lowest, highest)
      previous = id
    }

    blocks.put(edit out, steps[..block.size])
  }

  out
}

// Returns none if the bytes aren't a chunk of `count` IDs.
pub fn decode_chunk(bytes: [u8], count: Size) -> List<Id>? {
  var at = 0, ids = List<Id>(), steps = [u64(0); blocks.capacity]
  lowest = try leb128.read(bytes, edit at)
  highest = try lowest.checked_add(try leb128.read(bytes, edit at))

  var previous = highest
  for start in 0..count by blocks.capacity {
    size = min(blocks.capacity, count - start)
    (try blocks.read(bytes, edit at, size)).unpack(edit steps)
    for step in steps[..size] {
      previous = take_step(previous, step, lowest, highest)
      ids.push(previous)
    }
  }

  if at == bytes.size { ids } else { none }
}

pub fn lowest_in(chunk: [u8]) -> Id? {
  var at = 0
  leb128.read(chunk, edit at)
}

fn step_between(previous: Id, id: Id, lowest: Id, highest: Id) -> u64 {
  claim if lowest <= previous <= highest and lowest <= id <= highest {
    take_step(previous, result, lowest, highest) == id
  }

  if id > previous { id - previous - 1 } else { (highest -% previous) +% (id -% lowest) }
}

fn take_step(previous: Id, step: u64, lowest: Id, highest: Id) -> Id {
  room = highest -% previous
  if step < room { previous +% step +% 1 } else { lowest +% (step - room) }
}
