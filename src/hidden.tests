const size = 256  // Up to 7 hidden pictures are listed.

fn ascending(numbers: [u8]) -> List<Number> { Set.of(numbers).keys().sorted().map(n => Number(n)) }

test "it agrees with plain marks" (changes: List<(List<u8>, Bool)>, candidates: List<u8>) {
  var hidden = Hidden.new(size), model = Marks.new(size)
  for (choices, is_hidden) in changes {
    numbers = ascending(choices.map(choice => choice % 16 * 17))
    hidden.set(numbers, is_hidden)
    for number in numbers { model.set(number, is_hidden) }
    expect hidden.marks() == model and hidden == Hidden.of(model)
    expect hidden.count() == model.count()
    expect every number in 0..size { hidden.contains(Number(number)) == model.has(number) }
    expect hidden.numbers() == List.filled_by(size, n => Number(n)).filter(n => model.has(n))

    all = ascending(candidates + [0, 17, 34, 35, 255])
    var visible = copy all
    visible.truncate(hidden.keep_visible(edit visible))
    expect visible == all.filter(number => not model.has(number))
  }
}

test "a union has the numbers of both, in either form" (first: List<u8>, second: List<u8>) {
  more: List<u8> = each([], [0, 1, 2, 3, 100, 101, 254, 255])
  var (one, other) = (Hidden.new(size), Hidden.new(size))
  one.set(ascending(first), true)
  other.set(ascending(second + more), true)
  expect one.union(other).numbers() == ascending(first + second + more)
  expect other.union(one).numbers() == ascending(first + second + more)
}

test "its size on disk doesn't depend on which pictures are hidden" {
  count = each(1, 7, 8, 100)
  var first = Hidden.new(size), last = Hidden.new(size)
  first.set(List.filled_by(count, at => Number(at)), true)
  last.set(List.filled_by(count, at => Number(size - 2 * count + 2 * at)), true)
  expect bytes.encode(first).size == bytes.encode(last).size
}

test "a saved list that's out of order, repeats a number or is past the end is refused" {
  var hidden = Hidden.new(size)
  hidden.set([5, 9], true)
  var saved = bytes.encode(hidden)
  expect bytes.try_decode<Hidden>(saved) == hidden
  saved.store_le32(saved.find_bytes([9, 0, 0, 0]) else panic("9 is listed"), each(4, 5, size))
  expect bytes.try_decode<Hidden>(saved) is none
}
