// A posting list holds the numbers of the pictures that have one tag, in ascending order.
//
// It's stored as a varint count, and then a block for every 128 numbers:
//
//   varint   how far the block's last number is past the first number that the block could have
//   block    for each of its other numbers, the gap: how many numbers were passed over before it
//
// The varint lets an intersection skip a block without unpacking it.

import leb128
import ./blocks

// A picture's place in its segment. A merge changes it, so it's never shown to a user.
pub type Number = u32

// How many blocks a search had before it, and how many of them it had to unpack.
pub data Work { blocks: Int = 0, unpacked: Int = 0 }

// One block of a list, whose numbers are all in first..=last.
type Span { first: Number, last: Number, count: blocks.Count, gaps: blocks.Block } where count > 0

// A stored list, with its blocks found but not unpacked.
pub type Packed { pub readonly count: Size, spans: List<Span> }

pub fn put(edit out: List<u8>, numbers: [Number]) {
  leb128.put(edit out, u64(numbers.size))
  var next = 0, gaps = [u64(0); blocks.capacity]
  for start in 0..numbers.size by blocks.capacity {
    block = numbers[start..min(start + blocks.capacity, numbers.size)]
    last = block[block.size - 1]
    leb128.put(edit out, gap(next, last))
    for at in 0..block.size - 1 {
      gaps[at] = gap(next, block[at])
      next = Int(block[at]) + 1
    }

    blocks.put(edit out, gaps[..block.size - 1])
    next = Int(last) + 1
  }
}

fn gap(next: Int, number: Number) -> u64 {
  require next >= 0

  u64.of(Int(number) - next) else panic("a posting list is in ascending order")
}

// Returns none if the bytes aren't a list of numbers below `picture_count`.
pub fn Packed.of(bytes: [u8], picture_count: Size) -> Packed? {
  var at = 0, next: Size = 0, spans = List<Span>()
  count = try Size.of(try leb128.read(bytes, edit at))
  for start in 0..count by blocks.capacity {
    first = try Number.of(next)
    last = try first.checked_add(try Number.of(try leb128.read(bytes, edit at)))
    if last >= picture_count { return none }
    size = min(blocks.capacity, count - start)
    spans.push(Span { first, last, count: size, gaps: try blocks.read(bytes, edit at, size - 1) })
    next = Int(last) + 1
  }

  if at == bytes.size { Packed { count, spans } } else { none }
}

// Returns every number in the list, or none if a block is malformed.
pub fn Packed.unpack(self, edit work: Work) -> List<Number>? {
  var numbers = List<Number>(), scratch = [u64(0); blocks.capacity]
  for span in @spans {
    if not span.unpack(edit scratch) { return none }
    for number in scratch[..span.count] { numbers.push(Number(number)) }
  }

  work.blocks += @spans.size
  work.unpacked += @spans.size
  numbers
}

// Returns those of the ascending candidates that are in the list, or if `is_wanted` is false, those
// that aren't. It only unpacks a block that a candidate falls in, and returns none if that block is
// malformed.
pub fn Packed.select(
  self,
  candidates: [Number],
  is_wanted: Bool,
  edit work: Work,
) -> List<Number>? {
  var selected = List<Number>(), scratch = [u64(0); blocks.capacity], rest = candidates
  for span in @spans {
    if rest.is_empty() { break }
    if rest[0] > span.last { continue }
    if not span.unpack(edit scratch) { return none }
    work.unpacked += 1

    // The block ends with span.last, so `at` stays inside it.
    var at = 0
    while not rest.is_empty() and rest[0] <= span.last {
      while scratch[at] < rest[0] { at += 1 }
      if (scratch[at] == rest[0]) == is_wanted { selected.push(rest[0]) }
      rest = rest[1..]
    }
  }

  if not is_wanted { selected.extend(rest) }
  work.blocks += @spans.size
  selected
}

// Writes the block's numbers at the start of `numbers`. Returns false if they pass its last one.
fn Span.unpack(self, edit numbers: [u64; blocks.capacity]) -> Bool {
  @gaps.unpack(edit numbers)
  var next = u64(@first)
  for edit number in numbers[..@count - 1] {
    if number >= @last or next + number >= @last { return false }
    number += next
    next = number + 1
  }

  numbers[@count - 1] = @last
  true
}
