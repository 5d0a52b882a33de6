part of number_map

// A block that's added after full ones adds its steps after theirs.
proof fn block_is_added(bytes: [u8], count: Int, block: [u8], steps: [u64]) {
  require count >= 0, count % capacity == 0, are_blocks(bytes, count), 0 < steps.size <= capacity
  require blocks.holds_just(block, steps)
  decreases count
  claim are_blocks(bytes + block, count + steps.size)
  claim steps_in(bytes + block, count + steps.size) == steps_in(bytes, count) + steps

  if count == 0 {
    prove bytes + block == block
    prove are_blocks(block[block.size..], 0) and steps_in(block[block.size..], 0) == []
    return
  }

  size = layout_of(bytes, capacity).size
  layout.ignores_the_rest(bytes, bytes + block, capacity, 64)
  prove (bytes + block)[size..] == bytes[size..] + block
  block_is_added(bytes[size..], count - capacity, block, steps)
}

spec fn are_steps(steps: [u64], ids: [Id], lowest: Id, highest: Id) -> Bool {
  steps.size <= ids.size and every at, step in steps {
    take_step(if at == 0 { highest } else { ids[at - 1] }, step, lowest, highest) == ids[at]
  }
}

proof fn chunk_reads_back(bytes: [u8], body: [u8], ids: [Id], lowest: Id, highest: Id) {
  require lowest <= highest,
    bytes == leb128.encoding(lowest) + leb128.encoding(highest - lowest) + body
  require are_blocks(body, ids.size), are_steps(steps_in(body, ids.size), ids, lowest, highest)
  claim is_chunk(bytes, ids.size)
    and ids_in(bytes, ids.size) == ids
    and leb128.first(bytes) == lowest

  prove every at in 0..ids.size {
    id_after(steps_in(body, ids.size), at + 1, lowest, highest) == ids[at]
  }
}

spec fn is_walked(ids: [Id], last: Id, steps: [u64], lowest: Id, highest: Id) -> Bool {
  last == id_after(steps, ids.size, lowest, highest)
    and every at, id in ids { id == id_after(steps, at + 1, lowest, highest) }
}
