part of postings

// Writing

// The gaps are those before the block's first numbers.
spec fn are_gaps(values: [u64], block: [Number], next: Int) -> Bool {
  values.size < block.size and every at, gap in values {
    gap == block[at] - if at == 0 { next } else { block[at - 1] + 1 }
  }
}

// The bytes are just one block, which has these numbers.
spec fn is_span_of(bytes: [u8], block: [Number], next: Int) -> Bool {
  0 < block.size <= capacity
    and is_span(bytes, block.size, next)
    and span_in(bytes, block.size, next) == block
    and after_span(bytes, block.size) == []
}

proof fn span_reads_back(bytes: [u8], packed: [u8], values: [u64], block: [Number], next: Int) {
  require values.size + 1 == block.size <= capacity,
    ascends(block),
    0 <= next <= block[0],
    are_gaps(values, block, next)
  require bytes == leb128.encoding(block[values.size] - next) + packed,
    layout.is_block_of(packed, values, 32)
  claim is_span_of(bytes, block, next)

  terms.varint_reads_back(bytes, u64(block[values.size] - next), packed)
  prove every at in 0..values.size { after_gaps(values, next, at + 1) == block[at] + 1 }
}

proof fn span_ignores_the_rest(bytes: [u8], rest: [u8], count: Int, next: Int) {
  require is_span(bytes, count, next)
  claim is_span(bytes + rest, count, next)
    and span_in(bytes + rest, count, next) == span_in(bytes, count, next)
  claim last_in(bytes + rest, next) == last_in(bytes, next)
  claim after_span(bytes + rest, count) == after_span(bytes, count) + rest

  terms.varint_ignores_the_rest(bytes, rest)
  layout.ignores_the_rest(after_varint(bytes), after_varint(bytes + rest), count - 1, 32)
}

spec fn next_after(numbers: [Number], next: Int) -> Int {
  if numbers.last() is some(last) { Int(last) + 1 } else { next }
}

// A block that's added after full ones adds its numbers after theirs.
proof fn span_is_added(bytes: [u8], count: Int, next: Int, added: [u8], block: [Number]) {
  require count >= 0, count % capacity == 0, are_spans(bytes, count, next)
  require is_span_of(added, block, next_after(spans_in(bytes, count, next), next))
  decreases count
  claim are_spans(bytes + added, count + block.size, next)
  claim spans_in(bytes + added, count + block.size, next) == spans_in(bytes, count, next) + block

  if count == 0 { return }

  span_ignores_the_rest(bytes, added, capacity, next)
  span_is_added(
    after_span(bytes, capacity),
    count - capacity,
    last_in(bytes, next) + 1,
    added,
    block,
  )
}

// Reading

proof fn gaps_ascend(values: [u64], first: Int, last: Int) {
  require 0 <= first, after_gaps(values, first, values.size) <= last < 1 << 32
  claim ascends(added_up(values, first, last))
  claim every number in added_up(values, first, last) { first <= number <= last }
  claim every at in 0..values.size + 1 { after_gaps(values, first, at) <= last }
}

proof fn spans_ascend(bytes: [u8], count: Int, next: Int) {
  require are_spans(bytes, count, next)
  decreases count
  claim ascends(spans_in(bytes, count, next))
    and every number in spans_in(bytes, count, next) { next <= number }

  if count <= 0 { return }
  size = min(count, capacity)
  gaps_ascend(values_in(after_varint(bytes), size - 1), next, last_in(bytes, next))
  spans_ascend(after_span(bytes, size), count - size, last_in(bytes, next) + 1)
}

spec fn Span.is_in(self, bytes: [u8]) -> Bool {
  values = @gaps.values(bytes)
  @gaps.is_in(bytes)
    and values.size == @count - 1
    and after_gaps(values, @first, values.size) <= @last
}

spec fn Span.numbers(self, bytes: [u8]) -> List<Number> {
  added_up(@gaps.values(bytes), @first, @last)
}

// Each of the first `end` numbers is its gap and one more above the one before, but may have
// wrapped.
spec fn is_added_up(values: Values, numbers: Values, first: Number, end: Int) -> Bool {
  end <= capacity and every at in 0..end {
    numbers[at] == (if at == 0 { first -% 1 } else { numbers[at - 1] }) +% (values[at] +% 1)
  }
}

proof fn nothing_wraps(span: Span, bytes: [u8], unpacked: Values, numbers: Values) {
  spec values = span.gaps.values(bytes)

  require span.is_in(bytes), every at, gap in values { unpacked[at] == gap }
  require is_added_up(unpacked, numbers, span.first, values.size)

  claim every at in 0..values.size {
    numbers[at] == span.numbers(bytes)[at] and span.first <= numbers[at] < span.last
  }

  gaps_ascend(values, span.first, span.last)
  prove every at in 0..values.size { numbers[at] == after_gaps(values, span.first, at + 1) - 1 }
}

proof fn gaps_have_room(span: Span, bytes: [u8], unpacked: Values) {
  spec values = span.gaps.values(bytes)

  require span.is_in(bytes), every at, gap in values { unpacked[at] == gap }

  claim unpacked[..values.size].sum(gap => Int(gap)) <= span.last - span.first - values.size

  prove every at in 0..values.size + 1 {
    after_gaps(values, span.first, at) == span.first + at + unpacked[..at].sum(gap => Int(gap))
  }
}

// Filtering

pub proof fn remaining_ascends(cursor: Cursor) {
  claim if cursor.is_valid() { ascends(cursor.remaining()) }

  if cursor.is_valid() {
    spans_ascend(cursor.bytes[cursor.at..], cursor.left, cursor.next)
  }
}

spec fn is_noted(recent: [Number; window], number: Number) -> Bool {
  recent[number % window] == number
}

// The two filters find the same numbers, from this one up.
spec fn agree_from(a: Filter, b: Filter, from: Int) -> Bool {
  every number: Number {
    if number >= from { a.has(number) == b.has(number) }
  }
}

// The candidates from `from` up to `at` have been tried, and those that passed have been kept.
spec fn is_sifted(
  filter: Filter,
  last: Number,
  before: [Number],
  from: Int,
  kept_before: Int,
  candidates: [Number],
  at: Int,
  kept: Int,
) -> Bool {
  0 <= kept_before <= from <= at <= before.size == candidates.size
    and 0 <= kept <= at
    and candidates[at..] == before[at..]
    and (every place in from..at { before[place] <= last })
    and candidates[..kept]
      == before[..kept_before]
        + before[from..at].filter(number => is_noted(filter.recent, number) == filter.is_wanted)
}
