// A set of a segment's numbers. The manifest has one for the segment's hidden pictures and one for
// its outdated entries, and a search has one for all that it excludes.
//
// Every command reads the manifest, and its sets are usually small. So a set's numbers are just
// listed, until a bit for each picture would be smaller. Either way, the room that they take
// depends only on how many there are, so renumbering can't make it larger.

import bytes { Bytes }
import ./marks { Marks }
import ./postings { Number }
import ./ranks
import ./terms { ascends, is_in }

// Its numbers are all below `size`.
pub type NumberSet { pub readonly size: Size, form: Form }
  claim match @form {
    :listed(list) => is_listing(list, @size)
    :marked(marks) => marks.size == @size
  }

// A list has four bytes for each number, in ascending order.
type Form = listed(List<u8>) | marked(Marks)

pub NumberSet is Bytes
pub NumberSet is Equal

spec fn is_listing(list: [u8], size: Int) -> Bool {
  list.size % 4 == 0 and every at in 0..list.size / 4 {
    list.load_le32(4 * at) < size
      and (at == 0 or list.load_le32(4 * (at - 1)) < list.load_le32(4 * at))
  }
}

spec fn numbers_in(list: [u8]) -> List<Number> {
  range_list(0, list.size / 4).map(at => list.load_le32(4 * at))
}

pub spec fn NumberSet.has(self, number: Int) -> Bool {
  0 <= number < @size and match @form {
    :listed(list) => is_in(numbers_in(list), number)
    :marked(marks) => marks.has(number)
  }
}

pub fn NumberSet.new(size: Size) -> NumberSet {
  claim result.size == size and every number in 0..size { not result.has(number) }

  NumberSet { size, form: :listed([]) }
}

// Keeps a bit for each picture, as the first version of the manifest always did.
pub fn NumberSet.marked(take marks: Marks) -> NumberSet {
  claim result.size == old marks.size
  claim every number in 0..marks.size { result.has(number) == marks.has(number) }

  NumberSet { size: marks.size, form: :marked(marks) }
}

pub fn NumberSet.of(take marks: Marks) -> NumberSet {
  claim result.size == marks.size
  claim every number in 0..marks.size { result.has(number) == marks.has(number) }

  if is_few(marks.count(), marks.size) {
    listing(marks.numbers(), marks.size)
  } else {
    NumberSet.marked(marks)
  }
}

fn is_few(count: Int, size: Size) -> Bool { count == 0 or count < size / 32 }

fn listing(numbers: [Number], size: Size) -> NumberSet {
  proved require ascends(numbers), every number in numbers { number < size }
  claim result.size == size
  claim every number in 0..size { result.has(number) == is_in(numbers, number) }

  var list = List<u8>()
  list.put_le32s(numbers, number => number)
  NumberSet { size, form: :listed(list) }
}

pub fn NumberSet.count(self) -> Int {
  claim result == range_list(0, @size).count(number => @has(number))

  proof if @form is :listed(list) {
    terms.neighbors_ascend(numbers_in(list))
    terms.size_counts_members(numbers_in(list), @size)
  }

  match @form {
    :listed(list) => list.size / 4
    :marked(marks) => marks.count()
  }
}

pub fn NumberSet.is_empty(self) -> Bool {
  claim if result {
    every number in 0..@size { not @has(number) }
  }

  @count() == 0
}

pub fn NumberSet.contains(self, number: Number) -> Bool {
  claim result == @has(number)

  var alone = [number]
  @keep_others(edit alone) == 0
}

// Returns the numbers in ascending order.
pub fn NumberSet.numbers(self) -> List<Number> {
  claim ascends(result) and every number: Int { is_in(result, number) == @has(number) }

  match @form {
    :listed(list) => list.load_le32s(number => number)
    :marked(marks) => marks.numbers()
  }
}

pub fn NumberSet.marks(self) -> Marks {
  claim result.size == @size and every number in 0..@size { result.has(number) == @has(number) }

  if @form is :marked(marks) { return marks }
  var marks = Marks.new(@size)
  marks.set_all(@numbers(), true)
  marks
}

// Puts the ascending numbers in the set, or takes them out.
pub fn NumberSet.set(edit self, numbers: [Number], is_member: Bool) {
  require ranks.is_rising(numbers), numbers.all(number => number < @size)
  claim @size == old @size
  claim every number in 0..@size {
    @has(number) == if is_in(numbers, number) { is_member } else { (old self).has(number) }
  }

  if numbers.is_empty() { return }
  if @form is :listed(_) and is_few(@count() + numbers.size, @size) {
    all = if is_member { together(@numbers(), numbers) } else { without(@numbers(), numbers) }
    self = listing(all, @size)
  } else {
    var marks = @marks()
    marks.set_all(numbers, is_member)
    self = NumberSet.of(marks)
  }
}

// It's for a search, and isn't saved, so it takes whichever form is quicker to make.
pub fn NumberSet.union(self, other: NumberSet) -> NumberSet {
  require other.size == @size
  claim result.size == @size
  claim every number in 0..@size { result.has(number) == (@has(number) or other.has(number)) }

  if other.is_empty() { return self }
  if @form is :listed(_) and other.form is :listed(_) {
    return listing(together(@numbers(), other.numbers()), @size)
  }

  var marks = @marks()
  marks.add_all(other.marks())
  NumberSet.marked(marks)
}

fn without(take numbers: List<Number>, others: [Number]) -> List<Number> {
  proved require ascends(numbers), ascends(others)
  claim ascends(result)
  claim every number: Number {
    result.has(number) == (numbers.has(number) and not others.has(number))
  }

  numbers.truncate(remove_all(edit numbers, proof_only(others), others.size, at => others[at]))
  numbers
}

fn together(numbers: [Number], others: [Number]) -> List<Number> {
  proved require ascends(numbers), ascends(others)
  claim ascends(result)
  claim every number: Number {
    result.has(number) == (numbers.has(number) or others.has(number))
  }

  var all = List<Number>(), at = 0, other_at = 0
  all.reserve_exact(numbers.size + others.size)
  while at < numbers.size and other_at < others.size {
    (number, other) = (numbers[at], others[other_at])
    all.push(min(number, other))
    (at, other_at) = (at + Int(number <= other), other_at + Int(other <= number))
  }

  all.extend(numbers[at..])
  all.extend(others[other_at..])
  all
}

// Moves those of the ascending numbers that aren't in the set to the front, and returns how many
// there are.
pub fn NumberSet.keep_others(self, edit numbers: [Number]) -> Size {
  claim result <= numbers.size
  claim if ascends(old numbers) {
    numbers[..result] == (old numbers).filter(number => not @has(number))
  }

  proof if @form is :listed(list) { terms.neighbors_ascend(numbers_in(list)) }
  match @form {
    :listed(list) => remove_all(
      edit numbers,
      proof_only(numbers_in(list)),
      list.size / 4,
      at => list.load_le32(4 * at),
    )
    :marked(marks) => {
      var kept = 0
      for at in 0..numbers.size {
        invariant kept <= at and numbers[at..] == (old numbers)[at..]
        invariant numbers[..kept] == (old numbers)[..at].filter(each => not @has(each))

        number = numbers[at]
        numbers[kept] = number
        kept += Int(not marks.has(number))
      }

      kept
    }
  }
}

// Closes up `numbers` without the `count` others, and returns how many are left. Both ascend, and
// each leaps ahead to the other, so the shorter one sets the number of steps.
inline fn remove_all(
  edit numbers: [Number],
  others: ProofOnly<List<Number>>,
  count: Size,
  other_at: fn(Int) -> Number,
) -> Size {
  spec both_ascend = ascends(old numbers) and ascends(others)
  proved require count == others.size and every place, other in others { other_at(place) == other }
  claim result <= numbers.size
  claim if both_ascend {
    numbers[..result] == (old numbers).filter(number => not others.has(number))
  }

  var at = 0, kept = 0, other = 0
  while at < numbers.size {
    // What's been kept is the answer for the numbers so far.
    invariant if both_ascend and 0 <= kept <= at <= numbers.size {
      numbers[..kept] == (old numbers)[..at].filter(number => not others.has(number))
    }

    invariant 0 <= kept <= at <= numbers.size
      and 0 <= other <= count
      and numbers[at..] == (old numbers)[at..]

    invariant if both_ascend and other > 0 and at < numbers.size { others[other - 1] < numbers[at] }

    var end = count
    while other < end {
      invariant 0 <= other <= end <= count and (end == count or others[end] >= numbers[at])
      invariant if both_ascend and other > 0 { others[other - 1] < numbers[at] }

      middle = (other + end) / 2
      if other_at(middle) < numbers[at] { other = middle + 1 } else { end = middle }
    }

    var run = numbers.size - at
    if other < count {
      run = numbers[at..].partition_point(number => number < other_at(other))
    }

    prove if both_ascend {
      every number in numbers[at..at + run] { not others.has(number) }
    }

    prove if both_ascend and run == 0 { others.has(numbers[at]) }
    prove if both_ascend {
      (old numbers)[at..at + max(run, 1)].filter(number => not others.has(number))
        == numbers[at..at + run]
    }

    if kept < at { numbers.copy_items(at, kept, run) }
    (at, kept) = (at + max(run, 1), kept + run)
  }

  kept
}
