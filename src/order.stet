// A new order for a segment's pictures, in which none is lost and none is repeated.

import ./postings { Number }

pub type Order {
  pub readonly old_numbers: List<Number>,  // for each new number, the old one
  pub readonly new_numbers: List<Number>,  // for each old number, the new one
}
  claim are_inverses(@old_numbers, @new_numbers) and are_inverses(@new_numbers, @old_numbers)

fn are_inverses(there: [Number], back: [Number]) -> Bool {
  there.size == back.size
    and every at in 0..there.size { there[at] < back.size and back[there[at]] == at }
}

// Returns none unless the list has each number below its size once. So whatever proposes an order
// needs no proof of its own.
pub fn Order.of(take old_numbers: List<Number>) -> Order? {
  claim if result is some(order) { order.old_numbers == old old_numbers }

  var new_numbers = List.filled(old_numbers.size, Number(0))
  for at, number in old_numbers {
    if number >= new_numbers.size { return none }
    new_numbers[number] = try Number.of(at)
  }

  if not are_inverses(old_numbers, new_numbers) or not are_inverses(new_numbers, old_numbers) {
    return none
  }

  Order { old_numbers, new_numbers }
}

pub fn Order.size(self) -> Size { @old_numbers.size }

test "only a permutation is an order" {
  expect Order.of([2, 0, 1])?.new_numbers == [1, 2, 0] and Order.of([]) is not none
  expect Order.of([0, 0, 1]) is none and Order.of([0, 1, 3]) is none
}
