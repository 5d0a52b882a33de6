// Says which of a segment's pictures are hidden, with a bit for each number.
//
// It takes the same room on disk whichever bits are set, so renumbering can't make it larger.

import bytes { Bytes }
import ./order { Order }
import ./postings { Number }

pub type Marks { pub readonly size: Size, bits: List<u8> }
  claim @bits.size == (@size + 7) / 8

pub Marks is Bytes
pub Marks is Equal

pub fn Marks.new(size: Size) -> Marks {
  claim result.size == size
  claim every number in 0..size { not result.has(number) }

  Marks { size, bits: List.filled((size + 7) / 8, u8(0)) }
}

pub fn Marks.has(self, number: Int) -> Bool {
  0 <= number < @size and has_bit_at(@bits[number / 8], number % 8)
}

pub fn Marks.set(edit self, number: Size, is_marked: Bool) {
  require number < @size
  claim @size == old @size and @has(number) == is_marked
  claim every other in 0..@size { other == number or @has(other) == (old self).has(other) }

  @bits[number / 8] = with_bit(@bits[number / 8], number % 8, is_marked)
}

// Adds the other segment's marks after these.
pub fn Marks.append(edit self, other: Marks) {
  claim @size == old @size + other.size
  claim every number in 0..@size {
    @has(number) == ((old self).has(number) or other.has(number - old @size))
  }

  offset = @size
  @size += other.size
  @bits.grow_to((@size + 7) / 8, 0)
  for number in 0..other.size { @set(offset + number, other.has(number)) }
}

// Each picture keeps its mark under its new number.
pub fn Marks.renumbered(self, order: Order) -> Marks {
  require order.size() == @size
  claim result.size == @size
  claim every number in 0..@size { result.has(number) == @has(order.old_numbers[number]) }

  var moved = Marks.new(@size)
  for number, old_number in order.old_numbers { moved.set(number, @has(old_number)) }
  moved
}

// Returns the marked numbers in ascending order.
pub fn Marks.numbers(self) -> List<Number> {
  var numbers = List<Number>()
  for at in 0..@bits.size by 8 {
    var rest = @bits[at..].load_le64_padded()
    while rest != 0 {
      numbers.push(Number(8 * at + rest.trailing_zeros()))
      rest &= rest - 1
    }
  }

  numbers
}

pub fn Marks.count(self) -> Int { @bits.sum(byte => u64(byte).count_ones()) }

type Bit = Int where 0 <= it < 8

fn has_bit_at(byte: u8, bit: Bit) -> Bool { (byte >> bit) & 1 == 1 }

fn with_bit(byte: u8, bit: Bit, is_set: Bool) -> u8 {
  claim every other in 0..8 {
    has_bit_at(result, other) == if other == bit { is_set } else { has_bit_at(byte, other) }
  }

  if is_set { byte | (u8(1) << bit) } else { byte & ~(u8(1) << bit) }
}

test "marks agree with a set, and keep their size on disk" (changes: List<(u8, Bool)>) {
  var marks = Marks.new(259), model = Set<Int>()
  for (number, is_marked) in changes {
    marks.set(number, is_marked)
    if is_marked { _ = model.add(number) } else { _ = model.swap_remove(number) }
  }

  expect every number in -1..260 { marks.has(number) == model.has(number) }
  expect marks.count() == model.size
  expect bytes.encode(marks).size == bytes.encode(Marks.new(259)).size
}
