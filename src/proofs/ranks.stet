part of ranks

// If one of the first `end` items is a number in the stretch, the stretch has a place where it is.
spec fn has_places(stretch: [u32], first: Int, permutation: [u32], end: Int) -> Bool {
  every at in 0..min(end, permutation.size) {
    if stretch.get(permutation[at] - first) is some(place) {
      permutation.get(place) == permutation[at]
    } else {
      true
    }
  }
}

// The picks are numbers of the stretch with their places, and include all those in `from..end`.
spec fn are_picks(
  picks: [(u32, u32)],
  first: Int,
  size: Int,
  permutation: [u32],
  from: Int,
  end: Int,
) -> Bool {
  (every pick in picks { permutation.get(pick.1) == pick.0 })
    and every at in max(from, 0)..min(end, permutation.size) {
      not (first <= permutation[at] < first + size)
        or any pick in picks { pick.0 == permutation[at] }
    }
}

proof fn sorts_agree(order: [u32], numbers: [u32], unsorted: [Id], ids: [Id]) {
  require numbers.size == unsorted.size, every at, number in numbers { number == at }
  require is_permutation(order, numbers), is_permutation(ids, unsorted), terms.never_falls(ids)
  require terms.never_falls(order.map(number => unsorted.get(number) else 0))
  claim order.map(number => unsorted.get(number) else 0) == ids

  picked = order.map(number => unsorted.get(number) else 0)
  permutation_sorted(picked, ids, (a, b) => a < b)
}
