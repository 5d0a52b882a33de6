// A posting list holds the numbers of the pictures that have one tag, in ascending order.
//
// It's stored as a varint count, and then a block for every 128 numbers:
//
//   varint   how far the block's last number is past the first number that the block could have
//   block    for each of its other numbers, the gap: how many numbers were passed over before it
//
// The varint lets an intersection skip a block without unpacking it.

import leb128
import ./blocks { Count, capacity }
import ./gaps { Malformed, Values }

// A picture's place in its segment. A merge changes it, so it's never shown to a user.
pub type Number = u32

// How many blocks a search had before it, and how many of them it had to unpack.
pub data Work { blocks: Int = 0, unpacked: Int = 0 }

// One block of a list, whose numbers are all in first..=last.
type Span { first: Number, last: Number, count: Count, gaps: gaps.Block } where count > 0

// Goes through a stored list, a block at a time.
pub type Cursor {
  bytes: [u8],
  picture_count: Size,
  pub readonly count: Size,
  unpacked: Int = 0,  // how many blocks it has unpacked
  at: Size,
  left: Size,      // how many numbers are in the blocks to come
  next: Size = 0,  // the first number that the next block could have
}

pub simd fn put(edit out: List<u8>, numbers: [Number]) {
  leb128.put(edit out, u64(numbers.size))
  var next = 0
  for start in 0..numbers.size by capacity {
    block = numbers[start..min(start + capacity, numbers.size)]
    (count, last) = (block.size - 1, block[block.size - 1])
    var values = [u32(0); capacity], disorder = u32(block[0] < next)
    values[0] = u32.wrap(block[0] - next)
    for at in 1..block.size {
      values[at] = block[at] -% block[at - 1] -% 1
      disorder |= u32(block[at] <= block[at - 1])
    }

    if disorder != 0 { panic("a posting list is in ascending order") }
    values[count] = 0
    leb128.put(edit out, u64(last - next))
    gaps.put(edit out, values, count)
    next = Int(last) + 1
  }
}

// The list may only have numbers below `picture_count`. Each block is checked as it's reached.
pub fn Cursor.of(bytes: [u8], picture_count: Size) -> Cursor {
  var at = 0
  count = leb128.read(bytes, edit at) else fail Malformed {}

  // Every block takes three bytes or more, so a wrong count can't ask for much memory.
  if count > picture_count or count > capacity * bytes.size { fail Malformed {} }
  Cursor { bytes, picture_count, count: Size(count), at, left: Size(count) }
}

pub fn Work.add(edit self, cursor: Cursor) {
  @blocks += cursor.count.ceil_div(capacity)
  @unpacked += cursor.unpacked
}

inline fn Cursor.next_span(edit self) -> Span? {
  if @left == 0 {
    if @at != @bytes.size { fail Malformed {} }
    return none
  }

  var at: Int = @at
  reach = leb128.read(@bytes, edit at) else fail Malformed {}
  if reach >= @picture_count - @next { fail Malformed {} }
  (first, last, count) = (Number(@next), Number(@next + Int(reach)), min(@left, capacity))
  block = gaps.Block.at(@bytes, at, count - 1)
  (@at, @left, @next) = (block.end, @left - count, Int(last) + 1)
  Span { first, last, count, gaps: block }
}

pub fn Cursor.skip_blocks(edit self, count: Size) {
  for _ in 0..count { _ = @next_span() }
}

// Passes over the blocks that end before this number.
pub fn Cursor.skip_to(edit self, number: Int) {
  while @next < number {
    (at, left, next) = (@at, @left, @next)
    span = @next_span() else return
    if span.last >= number {
      (@at, @left, @next) = (at, left, next)
      return
    }
  }
}

// Writes the span's numbers at the start of `numbers`. What follows them is unspecified.
inline fn Cursor.unpack(edit self, span: Span, edit numbers: Values) {
  span.gaps.unpack(@bytes, edit numbers)
  count = span.count - 1
  room = Int(span.last) - span.first - count  // what the gaps can add up to
  if span.gaps.widest() <= 24 {
    add_up(edit numbers, count, span.first)
    if count > 0 and numbers[count - 1] -% span.first >= span.last - span.first {
      fail Malformed {}
    }
  } else {
    // Wider gaps could wrap all the way round.
    if numbers[..count].sum(gap => Int(gap)) > room { fail Malformed {} }
    add_up(edit numbers, count, span.first)
  }

  numbers[count] = span.last
  @unpacked += 1
}

// Turns gaps into numbers, sixteen at a time.
inline fn add_up(edit numbers: Values, count: Count, first: Number) {
  var before = [first -% 1; 16]
  for group in 0..(count + 15) / 16 {
    var row = [u32(0); 16]
    for k in 0..16 { row[k] = numbers[16 * group + k] +% 1 }
    row = plus_earlier<8>(plus_earlier<4>(plus_earlier<2>(plus_earlier<1>(row))))
    for k in 0..16 { numbers[16 * group + k] = before[k] +% row[k] }
    for k in 0..16 { before[k] +%= row[15] }
  }
}

inline fn plus_earlier<distance>(row: [u32; 16]) -> [u32; 16] {
  var sums = [u32(0); 16]
  for k in 0..16 {
    sums[k] = row[k] +% if k >= distance { row[(k + 16 - distance) % 16] } else { 0 }
  }

  sums
}

// Unpacks as many of the next blocks as fit in `numbers`, and returns how many numbers they had.
pub simd fn Cursor.read(edit self, edit numbers: [Number]) -> Size {
  var size = 0, values = [u32(0); capacity]
  while min(@left, capacity) <= numbers.size - size {
    span = @next_span() else break
    @unpack(span, edit values)
    numbers[size..size + span.count].copy_from(values[..span.count])
    size += span.count
  }

  size
}

// A tag's list in one of several segments that are being joined, whose numbers start at `offset`.
pub data StoredList { tag: Size, offset: Size, pictures: Size, bytes: [u8] }

// Adds every number in the list, with its offset, to the end of `numbers`.
pub simd fn StoredList.append_to(self, edit numbers: List<Number>) {
  require @offset + max(@pictures, 1) <= 1 << 32

  var cursor = Cursor.of(@bytes, @pictures)
  (start, offset) = (numbers.size, Number(@offset))
  numbers.grow_by(cursor.count, 0)
  _ = cursor.read(edit numbers[start..])
  if offset > 0 {
    for edit number in numbers[start..] { number +%= offset }  // The cursor has checked its range.
  }
}

// A filter looks up this many neighboring numbers at once.
const window = 4096

// Keeps the candidates that are in a list, or else those that aren't. It only unpacks a block that
// a candidate falls in.
pub type Filter {
  pub readonly cursor: Cursor,
  is_wanted: Bool,
  numbers: Values,  // the block that was unpacked last
  size: Count = 0,
  noted: Count = 0,  // how many of that block's numbers have gone into `recent`

  // Each of the list's latest numbers is at its place modulo `window`, so a lookup needs no branch.
  recent: [Number; window],
}

pub fn Filter.of(take cursor: Cursor, is_wanted: Bool) -> Filter {
  var filter = Filter { cursor, is_wanted, numbers: [0; capacity], recent: [0; window] }
  filter.recent[0] = 1  // No place starts with a number that belongs there.
  filter
}

// Moves the candidates that pass to the front, and returns how many there are. Candidates have to
// ascend, from one call to the next too.
pub simd fn Filter.select(edit self, edit candidates: [Number]) -> Size {
  var at = 0, kept = 0
  is_wanted = @is_wanted
  while at < candidates.size and @reach(candidates[at]) {
    last = Number(min(Int(candidates[at]) + window - 1, Int(@numbers[@size - 1])))
    unnoted = @numbers[@noted..@size]
    var count = unnoted.size
    if last < @numbers[@size - 1] {
      count = unnoted.find_where(number => number > last) else count
    }

    for number in unnoted[..count] { @recent[number % window] = number }
    @noted += count
    while at < candidates.size and candidates[at] <= last {
      candidate = candidates[at]
      candidates[kept] = candidate
      kept += Int((@recent[candidate % window] == candidate) == is_wanted)
      at += 1
    }
  }

  if is_wanted { return kept }
  candidates.copy_items(at, kept, candidates.size - at)
  kept + candidates.size - at
}

// Moves on to the block that the candidate falls in. Returns false if the list ends before that.
inline fn Filter.reach(edit self, candidate: Number) -> Bool {
  if @size > 0 and candidate <= @numbers[@size - 1] { return true }
  while @cursor.next_span() is some(span) {
    if span.last < candidate { continue }
    @cursor.unpack(span, edit @numbers)
    (@size, @noted) = (span.count, 0)
    return true
  }

  false
}
