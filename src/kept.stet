// Says which numbers a merge keeps, and what they become once the others have been dropped.
//
// Every number of every list is looked up here, so it's small enough to stay in the cache: a bit
// for each number, and a count for every 64.

part proofs/kept

import ./marks { Marks }
import ./postings { Number }

pub type Kept {
  pub readonly dropped: Marks,
  pub readonly count: Size,  // of the numbers that are kept
  groups: List<Group>,
}
  claim @dropped.size <= 1 << 32 and @count == kept_below(@dropped, @dropped.size)
  claim @groups.size == (@dropped.size + 63) / 64
  claim every at, group in @groups { is_group(group, @dropped, at) }

pub Kept is Equal

// Which of 64 numbers are dropped, and how many earlier ones are kept.
data Group { dropped: u64, before: Number }

spec fn is_group(group: Group, dropped: Marks, at: Int) -> Bool {
  group.before == kept_below(dropped, 64 * at)
    and every bit in 0..64 { has_bit(group.dropped, bit) == dropped.has(64 * at + bit) }
}

spec fn kept_below(dropped: Marks, end: Int) -> Int {
  decreases end
  claim 0 <= result <= max(end, 0)

  if end <= 0 { 0 } else { kept_below(dropped, end - 1) + Int(not dropped.has(end - 1)) }
}

pub spec fn Kept.has(self, number: Int) -> Bool {
  0 <= number < @dropped.size and not @dropped.has(number)
}

// What a number becomes, if it's kept.
pub spec fn Kept.place(self, number: Int) -> Int { kept_below(@dropped, number) }

// The kept number that has this place.
pub spec fn Kept.number_at(self, place: Int) -> Int {
  require 0 <= place < @count
  claim @has(result) and @place(result) == place

  last_up_to(@dropped, place, @dropped.size)
}

spec fn last_up_to(dropped: Marks, place: Int, end: Int) -> Int {
  require 0 <= place < kept_below(dropped, end)
  decreases end
  claim 0 <= result < end and not dropped.has(result) and kept_below(dropped, result) == place

  if place < kept_below(dropped, end - 1) { last_up_to(dropped, place, end - 1) } else { end - 1 }
}

pub fn Kept.without(take dropped: Marks) -> Kept {
  require dropped.size <= 1 << 32
  claim result.dropped == dropped

  var groups = List<Group>(), gone = 0
  for at in 0..dropped.size.ceil_div(64) {
    invariant groups.size == at and 64 * at - gone == kept_below(dropped, 64 * at)

    word = dropped.word(at)
    groups.push(Group { dropped: word, before: Number(64 * at - gone) })
    proof group_has_places(groups[at], dropped, at, 64)
    gone += word.count_ones()
  }

  proof none_dropped_past_the_end(dropped, 64 * groups.size)
  Kept { count: dropped.size - gone, dropped, groups }
}

pub fn Kept.dropped_count(self) -> Size { @dropped.size - @count }

// Returns whether the number is kept, and its place.
pub inline fn Kept.look_up(self, number: Number) -> (Bool, Number) {
  require number < @dropped.size
  claim result.0 == @has(number) and result.1 == @place(number)

  (group, bit) = (@groups[number / 64], number % 64)
  proof group_has_places(group, @dropped, number / 64, bit)
  gone = (group.dropped & ((u64(1) << bit) - 1)).count_ones()
  ((group.dropped >> bit) & 1 == 0, Number(Int(group.before) + bit - gone))
}

// Returns the first number that has this many kept ones below it.
pub fn Kept.start_of(self, place: Size) -> Size {
  var low = 0, high = @dropped.size
  while low < high {
    middle = (low + high) / 2
    if @look_up(Number(middle)).1 < place { low = middle + 1 } else { high = middle }
  }

  low
}

pub spec fn Kept.are_places_of(self, places: [Number], numbers: [Number]) -> Bool {
  every place: Number {
    places.has(place) == any number in numbers { @has(number) and @place(number) == place }
  }
}

// Moves the places of the kept numbers to the front, and returns how many there are.
pub simd fn Kept.close_up(self, edit numbers: [Number]) -> Size {
  claim result <= numbers.size
  claim if every number in old numbers { number < @dropped.size } {
    @are_places_of(numbers[..result], old numbers)
  }

  proof if @count == @dropped.size { nothing_moves(self) }
  if @dropped_count() == 0 { return numbers.size }
  var size = 0
  for at in 0..numbers.size {
    invariant size <= at and numbers[at..] == (old numbers)[at..]
    invariant @are_places_of(numbers[..size], (old numbers)[..at])

    (is_kept, place) = @look_up(numbers[at])
    numbers[size] = place
    size += Int(is_kept)
  }

  size
}

// Each kept number's item moves to its place.
pub fn Kept.items_of<T: Plain>(self, take items: List<T>) -> List<T> {
  require items.size == @dropped.size
  claim result.size == @count
  claim every number, item in items {
    if @has(number) {
      @place(number) < result.size and identical(result[@place(number)], item)
    }
  }

  var place = 0
  for number in 0..items.size {
    invariant place == @place(number) and items.size == @dropped.size
    invariant every done in 0..number {
      not @has(done) or (@place(done) < place and identical(items[@place(done)], (old items)[done]))
    }

    items[place] = items[number]
    place += Int(not @dropped.has(number))
  }

  items.truncate(place)
  items
}

// Each kept number's mark moves to its place.
pub fn Kept.marks_of(self, marks: Marks) -> Marks {
  require marks.size == @dropped.size
  claim result.size == @count
  claim every number in 0..marks.size {
    if @has(number) { result.has(@place(number)) == marks.has(number) }
  }

  proof places_differ(self)
  var numbers = marks.numbers(), moved = Marks.new(@count)
  numbers.truncate(@close_up(edit numbers))
  moved.set_all(numbers, true)
  moved
}
