const all_numbers = 1 << 32

fn encoded(numbers: [Number]) -> List<u8> {
  var out = List<u8>()
  put(edit out, numbers)
  out
}

fn decoded(bytes: [u8], picture_count: Size = all_numbers) -> List<Number>? {
  var numbers = List<Number>()
  list = StoredList { tag: 0, offset: 0, pictures: picture_count, bytes }
  list.append_to(edit numbers) catch _ { return none }
  numbers
}

// The candidates are given to the filter in batches, as a search gives them.
fn selected(
  list: [Number],
  candidates: [Number],
  is_wanted: Bool,
  batch_size: Size = 100,
) -> (List<Number>, Work) {
  bytes = encoded(list)
  var filter = Filter.of(Cursor.of(bytes, all_numbers), is_wanted), found = List<Number>()
  for chunk in candidates.chunks(batch_size) {
    var batch = copy chunk
    kept = filter.select(edit batch)
    found.extend(batch[..kept])
  }

  var work = Work {}
  work.add(filter.cursor)
  (found, work)
}

// Runs of numbers with gaps between them, so that a short input makes several blocks.
fn from_runs(runs: [(u8, u8)]) -> List<Number> {
  var numbers = List<Number>(), next = 0
  for (skipped, size) in runs.first_items(20) {
    next += skipped
    for _ in 0..size {
      numbers.push(Number(next))
      next += 1
    }
  }

  numbers
}

test "the format, worked by hand" {
  // There are 3 numbers, the last is 9, and the gaps before the others are 2 and 0.
  expect encoded([2, 3, 9]) == [3, 9, 2, 0, 0b00_10]
  expect encoded([]) == [0]
}

test "neighbors take no bits" {
  expect encoded(List.filled_by(128, at => Number(5000 + at))).size == 10
}

test "any list reads back" (numbers: Set<Number>) {
  list = numbers.keys().sorted()
  expect decoded(encoded(list)) == list
}

test "a list of several blocks reads back" (runs: List<(u8, u8)>) {
  expect decoded(encoded(from_runs(runs))) == from_runs(runs)
}

test "a list reads back at the edges of a block, and of the numbers" {
  for size in [1, 127, 128, 129, 256, 257] {
    list = List.filled_by(size, at => Number(all_numbers - 1 - 3 * (size - 1 - at)))
    expect decoded(encoded(list)) == list
  }
}

test "select agrees with a filter" (list_runs: List<(u8, u8)>, runs: List<(u8, u8)>, wanted: Bool) {
  (list, candidates) = (from_runs(list_runs), from_runs(runs))
  members = Set.of(list)
  expect selected(list, candidates, wanted).0 == candidates.filter(n => members.has(n) == wanted)
}

test "select tells apart numbers that share a place in its window" (picks: List<(u8, u8)>) {
  spread = (picks.map(((lap, place)) => Number(Int(lap % 8) * window + Int(place % 3) * 2047)))
  list = Set.of(spread[..spread.size / 2]).keys().sorted()
  candidates = Set.of(spread + [0, 1]).keys().sorted()
  for wanted in [true, false] {
    expected = candidates.filter(n => list.has(n) == wanted)
    expect selected(list, candidates, wanted, batch_size: 3).0 == expected
  }
}

test "select only unpacks the blocks that candidates fall in" {
  evens = List.filled_by(1280, at => Number(2 * at))
  (found, work) = selected(evens, [300, 301, 302, 2000], true)
  expect found == [300, 302, 2000] and work == Work { blocks: 10, unpacked: 2 }
}

test "a malformed list is refused" {
  bytes = encoded([2, 3, 9])
  for size in 0..bytes.size { expect decoded(bytes[..size]) is none }
  expect decoded(bytes + [0]) is none
  expect decoded(bytes, picture_count: 9) is none
  expect decoded([3, 3, 2, 0, 0b00_10]) is none              // The gaps reach the last number.
  expect decoded([2, 9, 32, 0, 255, 255, 255, 255]) is none  // A gap goes all the way round.
}

test "any bytes are refused, or are an ascending list" (bytes: List<u8>) {
  if decoded(bytes) is some(list) {
    expect every at in 1..list.size { list[at - 1] < list[at] }
  }
}
