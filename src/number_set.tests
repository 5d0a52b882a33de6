const size = 256  // Up to 7 numbers are listed.

fn ascending(numbers: [u8]) -> List<Number> { Set.of(numbers).keys().sorted().map(n => Number(n)) }

test "it agrees with plain marks" (changes: List<(List<u8>, Bool)>, candidates: List<u8>) {
  var set = NumberSet.new(size), model = Marks.new(size)
  for (choices, is_member) in changes {
    numbers = ascending(choices.map(choice => choice % 16 * 17))
    set.set(numbers, is_member)
    for number in numbers { model.set(number, is_member) }
    expect set.marks() == model and set == NumberSet.of(model)
    expect set.count() == model.count()
    expect every number in 0..size { set.contains(Number(number)) == model.has(number) }
    expect set.numbers() == List.filled_by(size, n => Number(n)).filter(n => model.has(n))

    all = ascending(candidates + [0, 17, 34, 35, 255])
    var others = copy all
    others.truncate(set.keep_others(edit others))
    expect others == all.filter(number => not model.has(number))
  }
}

test "a union has the numbers of both, in either form" (first: List<u8>, second: List<u8>) {
  more: List<u8> = each([], [0, 1, 2, 3, 100, 101, 254, 255])
  var (one, other) = (NumberSet.new(size), NumberSet.new(size))
  one.set(ascending(first), true)
  other.set(ascending(second + more), true)
  expect one.union(other).numbers() == ascending(first + second + more)
  expect other.union(one).numbers() == ascending(first + second + more)
}

test "its size on disk doesn't depend on which numbers it has" {
  count = each(1, 7, 8, 100)
  var first = NumberSet.new(size), last = NumberSet.new(size)
  first.set(List.filled_by(count, at => Number(at)), true)
  last.set(List.filled_by(count, at => Number(size - 2 * count + 2 * at)), true)
  expect bytes.encode(first).size == bytes.encode(last).size
}

test "a saved list that's out of order, repeats a number or is past the end is refused" {
  var set = NumberSet.new(size)
  set.set([5, 9], true)
  var saved = bytes.encode(set)
  expect bytes.try_decode<NumberSet>(saved) == set
  saved.store_le32(saved.find_bytes([9, 0, 0, 0]) else panic("9 is listed"), each(4, 5, size))
  expect bytes.try_decode<NumberSet>(saved) is none
}
