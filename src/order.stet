// A new order for a segment's pictures, in which none is lost and none is repeated.

import parallel
import ./postings { Number }
import ./ranks

pub type Order {
  pub readonly old_numbers: List<Number>,  // for each new number, the old one
  pub readonly new_numbers: List<Number>,  // for each old number, the new one
}
  claim are_inverses(@old_numbers, @new_numbers) and are_inverses(@new_numbers, @old_numbers)
  claim @old_numbers.size <= 1 << 32

fn are_inverses(there: [Number], back: [Number]) -> Bool {
  there.size == back.size
    and every at in 0..there.size { there[at] < back.size and back[there[at]] == at }
}

// Returns none unless the list has each number below its size once. So whatever proposes an order
// needs no proof of its own.
pub fn Order.of(take old_numbers: List<Number>) -> Order? {
  claim if result is some(order) { order.old_numbers == old old_numbers }

  new_numbers = ranks.inverse(old_numbers)
  if not check_inverses(old_numbers, new_numbers) or not check_inverses(new_numbers, old_numbers) {
    return none
  }

  Order { old_numbers, new_numbers }
}

// Each core checks this many numbers at a time.
const stretch = 1 << 16

fn check_inverses(there: [Number], back: [Number]) -> Bool {
  claim result == are_inverses(there, back)

  if there.size != back.size { return false }
  passes = parallel.filled_by(there.size / stretch + 1, part => leads_back(there, back, part))
  prove every at in 0..there.size {
    if passes[at / stretch] { there[at] < back.size and back[there[at]] == at }
  }

  passes.all(has_passed => has_passed)
}

fn leads_back(there: [Number], back: [Number], part: Size) -> Bool {
  every at in part * stretch..min((part + 1) * stretch, there.size) {
    there[at] < back.size and back[there[at]] == at
  }
}

pub fn Order.size(self) -> Size { @old_numbers.size }

test "only a permutation is an order" {
  expect Order.of([2, 0, 1])?.new_numbers == [1, 2, 0] and Order.of([]) is not none
  expect Order.of([0, 0, 1]) is none and Order.of([0, 1, 3]) is none
}
