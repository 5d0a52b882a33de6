// A bit for each of a segment's numbers. What a mark stands for is up to its user.
//
// It takes the same room on disk whichever bits are set, so renumbering can't make it larger.

part proofs/marks

import bytes { Bytes }
import ./order { Order }
import ./postings { Number }
import ./terms { ascends, is_in }

pub type Marks { pub readonly size: Size, bits: List<u8> }
  claim @bits.size == (@size + 7) / 8
  // The last byte's spare bits are 0, so they're never counted or listed.
  claim @size % 8 == 0 or (@bits.last() else 0) >> (@size % 8) == 0

pub Marks is Bytes
pub Marks is Equal

pub fn Marks.new(size: Size) -> Marks {
  claim result.size == size
  claim every number in 0..size { not result.has(number) }

  Marks { size, bits: List.filled((size + 7) / 8, u8(0)) }
}

pub fn Marks.has(self, number: Int) -> Bool {
  0 <= number < @size and has_bit_at(@bits[number / 8], number % 8)
}

pub fn Marks.set(edit self, number: Size, is_marked: Bool) {
  require number < @size
  claim @size == old @size and @has(number) == is_marked
  claim every other in 0..@size { other == number or @has(other) == (old self).has(other) }

  @bits[number / 8] = with_bit(@bits[number / 8], number % 8, is_marked)
}

pub fn Marks.set_all(edit self, numbers: [Number], is_marked: Bool) {
  claim @size == old @size
  claim every number in 0..@size {
    @has(number) == if is_in(numbers, number) { is_marked } else { (old self).has(number) }
  }

  for number in numbers { @set(number, is_marked) }
}

pub fn Marks.add_all(edit self, other: Marks) {
  require other.size == @size
  claim @size == old @size
  claim every number in 0..@size {
    @has(number) == ((old self).has(number) or other.has(number))
  }

  for at, edit byte in @bits { byte |= other.bits[at] }
}

pub fn Marks.has_all(self, other: Marks) -> Bool {
  require other.size == @size
  claim result == every number in 0..other.size { @has(number) or not other.has(number) }

  other.numbers().all(number => @has(number))
}

// Adds the other segment's marks after these.
pub fn Marks.append(edit self, other: Marks) {
  claim @size == old @size + other.size
  claim every number in 0..@size {
    @has(number) == ((old self).has(number) or other.has(number - old @size))
  }

  offset = @size
  @size += other.size
  @bits.grow_to((@size + 7) / 8, 0)
  for number in other.numbers() { @set(offset + number, true) }
}

// Each picture keeps its mark under its new number.
pub fn Marks.renumbered(self, order: Order) -> Marks {
  require order.size() == @size
  claim result.size == @size
  claim every number in 0..@size { result.has(number) == @has(order.old_numbers[number]) }

  var moved = Marks.new(@size)
  for number, old_number in order.old_numbers { moved.set(number, @has(old_number)) }
  moved
}

// Returns the marks of the 64 numbers from `64 * at` on.
pub inline fn Marks.word(self, at: Size) -> u64 {
  require 64 * at < @size
  claim every bit in 0..64 { has_bit(result, bit) == @has(64 * at + bit) }

  word = @bits[8 * at..].load_le64_padded()
  proof word_has_marks(self, 8 * at, word)
  word
}

// Returns the marked numbers in ascending order.
pub fn Marks.numbers(self) -> List<Number> {
  claim ascends(result) and every number in result { @has(number) }
  claim every number in 0..@size {
    if @has(number) { number < 1 << 32 and result.has(Number(number)) }
  }

  var numbers = List<Number>()
  for word in 0..@bits.size.ceil_div(8) {
    var rest = @word(word)
    spec var from = 0
    while rest != 0 {
      invariant 0 <= from <= 64 and lists_marks(numbers, self, 64 * word + from)
      invariant every bit in 0..64 {
        has_bit(rest, bit) == (bit >= from and @has(64 * word + bit))
      }

      spec from = rest.trailing_zeros() + 1
      numbers.push(Number(64 * word + rest.trailing_zeros()))
      rest &= rest - 1
    }
  }

  numbers
}

pub spec fn Marks.count_below(self, end: Int) -> Int {
  range_list(0, end).count(number => number < @size and @has(number))
}

pub fn Marks.count(self) -> Int {
  claim result == @count_below(@size)

  proof bytes_count_marks(self, @bits.size)
  prove every end in @size..8 * @bits.size + 1 { @count_below(end) == @count_below(@size) }
  @bits.sum(byte => u64(byte).count_ones())
}

type Bit = Int where 0 <= it < 8

fn has_bit_at(byte: u8, bit: Bit) -> Bool { (byte >> bit) & 1 == 1 }

fn with_bit(byte: u8, bit: Bit, is_set: Bool) -> u8 {
  claim every other in 0..8 {
    has_bit_at(result, other) == if other == bit { is_set } else { has_bit_at(byte, other) }
  }

  if is_set { byte | (u8(1) << bit) } else { byte & ~(u8(1) << bit) }
}

test "marks agree with a set, and keep their size on disk" (changes: List<(u8, Bool)>) {
  var marks = Marks.new(259), model = Set<Int>()
  for (number, is_marked) in changes {
    marks.set(number, is_marked)
    if is_marked { _ = model.add(number) } else { _ = model.swap_remove(number) }
  }

  expect every number in -1..260 { marks.has(number) == model.has(number) }
  expect marks.count() == model.size
  expect bytes.encode(marks).size == bytes.encode(Marks.new(259)).size
}
