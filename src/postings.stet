// A posting list holds the numbers of the pictures that have one tag, in ascending order.
//
// It's stored as a varint count, and then a block for every 128 numbers:
//
//   varint   how far the block's last number is past the first number that the block could have
//   block    for each of its other numbers, the gap: how many numbers were passed over before it
//
// The varint lets an intersection skip a block without unpacking it.

part proofs/postings

import leb128
import ./blocks { Count, capacity }
import ./gaps { Malformed, Values }
import ./layout { after_block, is_block, values_in }
import ./terms { after_varint, ascends, has_varint }

// A picture's place in its segment. A merge changes it, so it's never shown to a user.
pub type Number = u32

// How many blocks a search had before it, and how many of them it had to unpack.
pub data Work { blocks: Int = 0, unpacked: Int = 0 }

// One block of a list, whose numbers are all in first..=last.
type Span { first: Number, last: Number, count: Count, gaps: gaps.Block } where count > 0

// Goes through a stored list, a block at a time.
pub type Cursor {
  bytes: [u8],
  picture_count: Size,
  pub readonly count: Size,
  unpacked: Int = 0,  // how many blocks it has unpacked
  at: Size,
  left: Size,      // how many numbers are in the blocks to come
  next: Size = 0,  // the first number that the next block could have
}

// The bytes are a well-formed list, of numbers below `pictures`.
pub spec fn is_list(bytes: [u8], pictures: Int) -> Bool {
  has_varint(bytes)
    and are_spans(after_varint(bytes), leb128.first(bytes), 0)
    and every number in numbers_in(bytes) { number < pictures }
}

pub spec fn numbers_in(bytes: [u8]) -> List<Number> {
  spans_in(after_varint(bytes), leb128.first(bytes), 0)
}

spec fn are_spans(bytes: [u8], count: Int, next: Int) -> Bool {
  decreases count
  claim if result { count <= capacity * bytes.size }

  if count <= 0 { return bytes.size == 0 }
  size = min(count, capacity)
  is_span(bytes, size, next)
    and are_spans(after_span(bytes, size), count - size, last_in(bytes, next) + 1)
}

spec fn spans_in(bytes: [u8], count: Int, next: Int) -> List<Number> {
  decreases count
  claim result.size == max(count, 0)

  if count <= 0 { return [] }
  size = min(count, capacity)
  span_in(bytes, size, next)
    + spans_in(after_span(bytes, size), count - size, last_in(bytes, next) + 1)
}

spec fn is_span(bytes: [u8], count: Int, next: Int) -> Bool {
  0 <= next
    and has_varint(bytes)
    and is_block(after_varint(bytes), count - 1, 32)
    and after_gaps(values_in(after_varint(bytes), count - 1), next, count - 1)
      <= last_in(bytes, next)
      < 1 << 32
}

spec fn span_in(bytes: [u8], count: Int, next: Int) -> List<Number> {
  added_up(values_in(after_varint(bytes), count - 1), next, last_in(bytes, next))
}

spec fn last_in(bytes: [u8], next: Int) -> Int { next + leb128.first(bytes) }

spec fn after_span(bytes: [u8], count: Int) -> List<u8> {
  after_block(after_varint(bytes), count - 1)
}

spec fn added_up(values: [u64], first: Int, last: Int) -> List<Number> {
  range_list(0, values.size).map(at => as_number(after_gaps(values, first, at + 1) - 1))
    + [as_number(last)]
}

// The first number that could come after this many gaps, and their numbers.
spec fn after_gaps(values: [u64], first: Int, count: Int) -> Int {
  decreases count

  if count <= 0 or count > values.size {
    first
  } else {
    after_gaps(values, first, count - 1) + values[count - 1] + 1
  }
}

spec fn as_number(number: Int) -> Number {
  if 0 <= number < 1 << 32 { Number(number) } else { 0 }
}

pub proof fn list_ascends(bytes: [u8], pictures: Int) {
  require is_list(bytes, pictures), 0 <= pictures
  claim ascends(numbers_in(bytes)) and numbers_in(bytes).size <= pictures

  spans_ascend(after_varint(bytes), leb128.first(bytes), 0)
  terms.size_counts_members(numbers_in(bytes), pictures)
}

pub simd fn put(edit out: List<u8>, numbers: [Number]) {
  claim (old out).is_prefix_of(out)
  claim is_list(out[old out.size..], 1 << 32) and numbers_in(out[old out.size..]) == numbers

  leb128.put(edit out, u64(numbers.size))
  spec head = out
  spec var body: List<u8> = []
  var start = 0, next = 0
  while start < numbers.size {
    invariant out == head + body and next == next_after(numbers[..start], 0)
    invariant are_spans(body, start, 0) and spans_in(body, start, 0) == numbers[..start]

    block = numbers[start..min(start + capacity, numbers.size)]
    put_span(edit out, block, next)
    spec added = out[head.size + body.size..]
    proof span_is_added(body, start, 0, added, block)
    spec body = body + added
    (start, next) = (start + block.size, Int(block[block.size - 1]) + 1)
  }
}

inline fn put_span(edit out: List<u8>, block: [Number], next: Size) {
  require 0 < block.size <= capacity
  claim (old out).is_prefix_of(out) and is_span_of(out[old out.size..], block, next)

  (count, last) = (block.size - 1, block[block.size - 1])
  var values = [u32(0); capacity], disorder = u32(block[0] < next)
  values[0] = u32.wrap(block[0] - next)
  for at in 1..block.size {
    invariant if disorder == 0 {
      next <= block[0] and every done in 1..at { block[done - 1] < block[done] }
    }

    values[at] = block[at] -% block[at - 1] -% 1
    disorder |= u32(block[at] <= block[at - 1])
  }

  if disorder != 0 { panic("a posting list is in ascending order") }
  values[count] = 0
  leb128.put(edit out, u64(last - next))
  spec gaps_at = out.size
  gaps.put(edit out, values, count)
  proof span_reads_back(out[old out.size..], out[gaps_at..], values[..count], block, next)
}

// The blocks to come are well formed.
pub spec fn Cursor.is_valid(self) -> Bool {
  @at <= @bytes.size
    and are_spans(@bytes[@at..], @left, @next)
    and every number in @remaining() { number < @picture_count }
}

// The numbers in the blocks to come.
pub spec fn Cursor.remaining(self) -> List<Number> {
  spans_in(@bytes[min(@at, @bytes.size)..], @left, @next)
}

// The list may only have numbers below `picture_count`. Each block is checked as it's reached.
pub fn Cursor.of(bytes: [u8], picture_count: Size) -> Cursor {
  claim if is_list(bytes, picture_count) {
    succeeds and result.is_valid() and result.remaining() == numbers_in(bytes)
  }

  claim if succeeds { result.count == numbers_in(bytes).size }

  proof if is_list(bytes, picture_count) { list_ascends(bytes, picture_count) }
  var at = 0
  count = leb128.read(bytes, edit at) else fail Malformed {}

  // Every block takes three bytes or more, so a wrong count can't ask for much memory.
  if count > picture_count or count > capacity * bytes.size { fail Malformed {} }
  Cursor { bytes, picture_count, count: Size(count), at, left: Size(count) }
}

pub fn Work.add(edit self, cursor: Cursor) {
  @blocks += cursor.count.ceil_div(capacity)
  @unpacked += cursor.unpacked
}

inline fn Cursor.next_span(edit self) -> Span? {
  spec before = (old self).remaining()
  claim @bytes == old @bytes
  claim if (old self).is_valid() {
    succeeds and @is_valid() and match result {
      some(span) => span.is_in(@bytes)
        and span.count == min(before.size, capacity)
        and before == span.numbers(@bytes) + @remaining()
      none => before == [] and @remaining() == []
    }
  }

  if @left == 0 {
    if @at != @bytes.size { fail Malformed {} }
    return none
  }

  var at: Int = @at
  reach = leb128.read(@bytes, edit at) else fail Malformed {}
  if reach >= @picture_count - @next { fail Malformed {} }
  (first, last, count) = (Number(@next), Number(@next + Int(reach)), min(@left, capacity))
  prove @bytes[at..] == after_varint(@bytes[@at..])
  block = gaps.Block.at(@bytes, at, count - 1)
  (@at, @left, @next) = (block.end, @left - count, Int(last) + 1)
  Span { first, last, count, gaps: block }
}

pub fn Cursor.skip_blocks(edit self, count: Size) {
  spec before = (old self).remaining()
  claim if (old self).is_valid() {
    succeeds and @is_valid() and @remaining() == before[min(count * capacity, before.size)..]
  }

  for _done in 0..count {
    invariant if (old self).is_valid() {
      @is_valid() and @remaining() == before[min(_done * capacity, before.size)..]
    }

    _ = @next_span()
  }
}

// Passes over the blocks that end before this number.
pub fn Cursor.skip_to(edit self, number: Int) {
  while @next < number {
    (at, left, next) = (@at, @left, @next)
    span = @next_span() else return
    if span.last >= number {
      (@at, @left, @next) = (at, left, next)
      return
    }
  }
}

// Writes the span's numbers at the start of `numbers`. What follows them is unspecified.
inline fn Cursor.unpack(edit self, span: Span, edit numbers: Values) {
  claim @bytes == old @bytes
    and @is_valid() == (old self).is_valid()
    and @remaining() == (old self).remaining()
  claim if span.is_in(@bytes) { succeeds and numbers[..span.count] == span.numbers(@bytes) }

  span.gaps.unpack(@bytes, edit numbers)
  spec unpacked = numbers
  count = span.count - 1
  room = Int(span.last) - span.first - count  // what the gaps can add up to
  if span.gaps.widest() <= 24 {
    add_up(edit numbers, count, span.first)
    proof if span.is_in(@bytes) { nothing_wraps(span, @bytes, unpacked, numbers) }
    if count > 0 and numbers[count - 1] -% span.first >= span.last - span.first {
      fail Malformed {}
    }
  } else {
    // Wider gaps could wrap all the way round.
    proof if span.is_in(@bytes) { gaps_have_room(span, @bytes, unpacked) }
    if numbers[..count].sum(gap => Int(gap)) > room { fail Malformed {} }
    add_up(edit numbers, count, span.first)
    proof if span.is_in(@bytes) { nothing_wraps(span, @bytes, unpacked, numbers) }
  }

  numbers[count] = span.last
  @unpacked += 1
}

// Turns gaps into numbers, sixteen at a time.
inline fn add_up(edit numbers: Values, count: Count, first: Number) {
  claim is_added_up(old numbers, numbers, first, count)

  var before = [first -% 1; 16]
  for group in 0..(count + 15) / 16 {
    invariant is_added_up(old numbers, numbers, first, 16 * group)
    invariant every at in 16 * group..capacity { numbers[at] == (old numbers)[at] }
    invariant every each in before {
      each == if group == 0 { first -% 1 } else { numbers[16 * group - 1] }
    }

    var row = [u32(0); 16]
    for k in 0..16 { row[k] = numbers[16 * group + k] +% 1 }
    row = running_sums(row)
    for k in 0..16 { numbers[16 * group + k] = before[k] +% row[k] }
    for k in 0..16 { before[k] +%= row[15] }
  }
}

inline fn running_sums(row: [u32; 16]) -> [u32; 16] {
  claim result[0] == row[0] and every k in 1..16 { result[k] == result[k - 1] +% row[k] }

  plus_earlier<8>(plus_earlier<4>(plus_earlier<2>(plus_earlier<1>(row))))
}

inline fn plus_earlier<distance>(row: [u32; 16]) -> [u32; 16] {
  var sums = [u32(0); 16]
  for k in 0..16 {
    sums[k] = row[k] +% if k >= distance { row[(k + 16 - distance) % 16] } else { 0 }
  }

  sums
}

// Unpacks as many of the next blocks as fit in `numbers`, and returns how many numbers they had.
pub simd fn Cursor.read(edit self, edit numbers: [Number]) -> Size {
  spec before = (old self).remaining()
  claim if succeeds { result <= numbers.size }
  claim if (old self).is_valid() {
    succeeds
      and @is_valid()
      and before == numbers[..result] + @remaining()
      and result
        == if before.size <= numbers.size {
          before.size
        } else {
          numbers.size - numbers.size % capacity
        }
  }

  var size = 0, values = [u32(0); capacity]
  while min(@left, capacity) <= numbers.size - size {
    invariant if (old self).is_valid() {
      @is_valid()
        and before == numbers[..size] + @remaining()
        and (size % capacity == 0 or @left == 0)
    }

    span = @next_span() else break
    @unpack(span, edit values)
    numbers[size..size + span.count].copy_from(values[..span.count])
    size += span.count
  }

  size
}

// A tag's list in one of several segments that are being joined, whose numbers start at `offset`.
pub data StoredList { tag: Size, offset: Size, pictures: Size, bytes: [u8] }

pub spec fn StoredList.numbers(self) -> List<Number> {
  numbers_in(@bytes).map(number => as_number(@offset + number))
}

pub spec fn StoredList.has(self, number: Number) -> Bool {
  terms.is_in(numbers_in(@bytes), number - @offset)
}

// Adds every number in the list, with its offset, to the end of `numbers`.
pub simd fn StoredList.append_to(self, edit numbers: List<Number>) {
  require @offset + max(@pictures, 1) <= 1 << 32
  claim if is_list(@bytes, @pictures) { succeeds and numbers == old numbers + @numbers() }
  claim if is_list(@bytes, @pictures) {
    every number: Number {
      numbers.has(number) == ((old numbers).has(number) or @has(number))
    }
  }

  var cursor = Cursor.of(@bytes, @pictures)
  (start, offset) = (numbers.size, Number(@offset))
  numbers.grow_by(cursor.count, 0)
  _ = cursor.read(edit numbers[start..])
  if offset > 0 {
    for edit number in numbers[start..] { number +%= offset }  // The cursor has checked its range.
  }
}

// Nothing calls this. It's here for its claim, that a list decodes to what was encoded.
pub fn read_back(numbers: [Number], pictures: Size) -> List<Number> {
  require numbers.all(number => number < pictures), pictures <= 1 << 32
  claim succeeds and result == numbers

  var bytes = List<u8>(), decoded = List<Number>()
  put(edit bytes, numbers)
  StoredList { tag: 0, offset: 0, pictures, bytes }.append_to(edit decoded)
  decoded
}

// A filter looks up this many neighboring numbers at once.
pub const window = 4096

// Keeps the candidates that are in a list, or else those that aren't. It only unpacks a block that
// a candidate falls in.
pub type Filter {
  pub readonly cursor: Cursor,
  is_wanted: Bool,
  numbers: Values,  // the block that was unpacked last
  size: Count = 0,
  noted: Count = 0,  // how many of that block's numbers have gone into `recent`

  // Each of the list's latest numbers is at its place modulo `window`, so a lookup needs no branch.
  recent: [Number; window],
}

pub spec fn Filter.is_valid(self) -> Bool {
  @cursor.is_valid()
    and @noted <= @size
    and ascends(@numbers[..@size] + @cursor.remaining())
    and every number: Number {
      if is_noted(@recent, number) {
        @size > 0
          and number <= @numbers[@size - 1]
          and (@noted == @size or number < @numbers[@noted])
      }
    }
}

// Whether the list has the number. A filter may forget those below its latest candidate.
spec fn Filter.has(self, number: Number) -> Bool {
  is_noted(@recent, number)
    or (any at in @noted..@size { @numbers[at] == number })
    or @cursor.remaining().has(number)
}

pub spec fn Filter.passes(self, number: Number) -> Bool { @has(number) == @is_wanted }

pub fn Filter.of(take cursor: Cursor, is_wanted: Bool) -> Filter {
  claim result.cursor == cursor and if cursor.is_valid() { result.is_valid() }
  claim every number: Number {
    result.passes(number) == (cursor.remaining().has(number) == is_wanted)
  }

  proof remaining_ascends(cursor)
  var filter = Filter { cursor, is_wanted, numbers: [0; capacity], recent: [0; window] }
  filter.recent[0] = 1  // No place starts with a number that belongs there.
  filter
}

// Moves the candidates that pass to the front, and returns how many there are. Candidates have to
// ascend, from one call to the next too.
pub simd fn Filter.select(edit self, edit candidates: [Number]) -> Size {
  spec is_ready = (old self).is_valid() and ascends(old candidates)
  claim if succeeds { result <= candidates.size }
  claim if is_ready {
    succeeds
      and candidates[..result] == (old candidates).filter(number => (old self).passes(number))
  }

  // It will give the same answers for any later candidates.
  claim if is_ready {
    @is_valid() and every number: Number {
      if number >= ((old candidates).last() else 0) { @passes(number) == (old self).passes(number) }
    }
  }

  var at: Size = 0, kept: Size = 0
  while at < candidates.size and @reach(candidates[at]) {
    invariant kept <= at <= candidates.size and candidates[at..] == (old candidates)[at..]
    invariant if is_ready {
      @is_valid()
        and agree_from(self, old self, if at == 0 { 0 } else { (old candidates)[at - 1] })
        and candidates[..kept] == (old candidates)[..at].filter(number => (old self).passes(number))
    }

    spec from = at
    last = @note_window(candidates[at])
    @sift(last, edit candidates, edit at, edit kept)
    proof if is_ready {
      filter_same(
        (old candidates)[from..at],
        number => is_noted(@recent, number) == @is_wanted,
        number => (old self).passes(number),
      )
    }
  }

  proof if is_ready {
    prove every number in (old candidates)[at..] { not (old self).has(number) }
    prove (old candidates)[at..].filter(number => (old self).passes(number))
      == if @is_wanted { [] } else { candidates[at..] }
  }

  if @is_wanted { return kept }
  candidates.copy_items(at, kept, candidates.size - at)
  kept + candidates.size - at
}

// Notes the block's numbers in the window that starts at `first`, and returns where that ends.
inline fn Filter.note_window(edit self, first: Number) -> Number {
  claim if (old self).is_valid() and (old self).is_at(first) {
    @is_valid() and agree_from(self, old self, first) and first <= result and every number: Number {
      if first <= number <= result { is_noted(@recent, number) == @has(number) }
    }
  }

  last = Number(min(Int(first) + window - 1, Int(@numbers[@size - 1])))
  unnoted = @numbers[@noted..@size]
  var count = unnoted.size
  if last < @numbers[@size - 1] {
    count = unnoted.find_where(number => number > last) else count
  }

  note_all(edit @recent, unnoted[..count])
  @noted += count
  last
}

inline fn note_all(edit recent: [Number; window], numbers: [Number]) {
  claim every number: Number {
    if is_noted(recent, number) { is_noted(old recent, number) or numbers.has(number) }
  }

  // A number is only forgotten if another one takes its place.
  claim every number: Number {
    if is_noted(old recent, number) or numbers.has(number) {
      other = recent[number % window]
      other == number or (numbers.has(other) and other % window == number % window)
    }
  }

  for number in numbers { recent[number % window] = number }
}

// Goes through the candidates from `at` that aren't above `last`, and keeps those that pass.
inline fn Filter.sift(
  self,
  last: Number,
  edit candidates: [Number],
  edit at: Size,
  edit kept: Size,
) {
  proved require kept <= at <= candidates.size
  claim is_sifted(self, last, old candidates, old at, old kept, candidates, at, kept)
  claim at == candidates.size or (old candidates)[at] > last

  is_wanted = @is_wanted
  while at < candidates.size and candidates[at] <= last {
    candidate = candidates[at]
    candidates[kept] = candidate
    kept += Int((@recent[candidate % window] == candidate) == is_wanted)
    at += 1
  }
}

spec fn Filter.is_at(self, candidate: Number) -> Bool {
  @size > 0 and candidate <= @numbers[@size - 1]
}

// Moves on to the block that the candidate falls in. Returns false if the list ends before that.
inline fn Filter.reach(edit self, candidate: Number) -> Bool {
  claim if (old self).is_valid() {
    succeeds
      and @is_valid()
      and agree_from(self, old self, candidate)
      and if result {
        @is_at(candidate)
      } else {
        every number: Number { number < candidate or not @has(number) }
      }
  }

  if @size > 0 and candidate <= @numbers[@size - 1] { return true }
  loop {
    invariant if (old self).is_valid() { @is_valid() and agree_from(self, old self, candidate) }

    proof remaining_ascends(@cursor)
    span = @cursor.next_span() else return false
    prove if (old self).is_valid() {
      span.numbers(@cursor.bytes).last() == span.last
        and every number in span.numbers(@cursor.bytes) { number <= span.last }
    }

    if span.last < candidate { continue }
    @cursor.unpack(span, edit @numbers)
    (@size, @noted) = (span.count, 0)
    return true
  }
}
