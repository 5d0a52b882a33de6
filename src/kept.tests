fn marks_at(size: Size, numbers: [Number]) -> Marks {
  var marks = Marks.new(size)
  marks.set_all(numbers.filter(number => number < size), true)
  marks
}

test "it agrees with a plain list of the kept numbers" (choices: List<u8>, others: Set<u8>) {
  (size, is_inverted) = (each(0, 63, 64, 65, 256), each(false, true))
  all = List.filled_by(size, number => Number(number))
  plain = all.filter(number => choices.has(u8(number)) == is_inverted)
  kept = Kept.without(marks_at(size, all.filter(number => not plain.has(number))))
  expect kept.count == plain.size and kept.dropped_count() == size - plain.size
  expect kept.items_of(all) == plain
  for place in 0..=plain.size {
    expect kept.start_of(place) == if place == 0 { 0 } else { Int(plain[place - 1]) + 1 }
  }

  chosen = all.filter(number => others.has(u8(number)))
  places = chosen.filter_map(number => plain.find(number)).map(place => Number(place))
  var closed = copy chosen
  closed.truncate(kept.close_up(edit closed))
  expect closed == places
  expect kept.marks_of(marks_at(size, chosen)) == marks_at(plain.size, places)
}
