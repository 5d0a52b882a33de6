import random
import system { FakeDisk }
import ./samples { Tag }
import ./segment_file

with Fs, Disk, FileInfo, FileControl = FakeDisk.new()

// It checks that counting agrees, and that both do when the cores share them.
fn found_ids(reader: Reader, excluded: NumberSet, query: Query, edit work: Work) -> List<Id> {
  ids = found.ids_in([find(reader, excluded, query, edit work)])
  var other_work = Work {}
  expect count(reader, excluded, query, edit other_work) == ids.size
  expect count(reader, excluded, query, edit other_work, limit: 0) == ids.size
  expect found.ids_in([find(reader, excluded, query, edit other_work, limit: 0)]) == ids
  ids
}

test "a search agrees with looking at each picture" (
  pictures: List<List<Tag>>,
  wanted: List<Tag>,
  unwanted: List<Tag>,
  hidden_numbers: List<u8>,
) {
  var expected = List<Id>(), work = Work {}
  var hidden = Marks.new(pictures.size)
  for at, tags in pictures {
    if hidden_numbers.any(number => number == at) {
      hidden.set(at, true)
      continue
    }

    if wanted.all(tag => tags.has(tag)) and not unwanted.any(tag => tags.has(tag)) {
      expected.push(samples.id_at(at))
    }
  }

  query = Query(wanted.map(tag => "{tag.name}"), unwanted.map(tag => "{tag.name}"))
  expect found_ids(
    segment_file.saved(samples.segment_of(pictures)),
    NumberSet.of(hidden),
    query,
    edit work,
  ) == expected.sorted()
}

test "a search across many blocks and chunks" {
  reader = segment_file.saved(samples.multiples(5000, tags: 7))
  var work = Work {}
  ids = found_ids(
    reader,
    NumberSet.new(5000),
    Query(["by2", "by7", "by3"], ["by5", "no"]),
    edit work,
  )
  matching = List.filled_by(5000, at => at).filter(at => at % 42 == 0 and at % 5 != 0)
  expect ids == matching.map(at => samples.id_at(at)).sorted()
}

test "a search without many tags, rare and common, agrees with looking at each picture" (
  wanted: List<u8>,
  seed: u8,
) {
  var rng = random.new(seed), hidden = Marks.new(600), work = Work {}
  for number in 0..600 { hidden.set(number, rng.chance(0.1)) }
  needed = wanted.first_items(2).map(n => 1 + n % 4)
  unwanted = List.filled_by(rng.below(100), _ => 2 + rng.below(200))
  expected = List.filled_by(600, at => at).filter(at => {
    not hidden.has(at)
      and needed.all(n => at % n == 0)
      and unwanted.all(n => n > 150 or at % n != 0)
  })

  query = Query(needed.map(n => "by{n}"), unwanted.map(n => "by{n}"))
  reader = segment_file.saved(samples.multiples(600, tags: 150))
  expect found_ids(reader, NumberSet.of(hidden), query, edit work)
    == expected.map(at => samples.id_at(at)).sorted()

  // Every list's blocks are counted, once.
  lists = Set.of(needed).keys().map(n => Int(n)) + Set.of(unwanted).keys().filter(n => n <= 150)
  expect work.blocks == lists.sum(n => 600.ceil_div(n).ceil_div(blocks.capacity))
}

test "a rare tag lets the search skip most of a common one" {
  var segment = samples.multiples(1280, tags: 1), work = Work {}
  segment.add(500_000, ["by1", "rare"])
  expect found_ids(
    segment_file.saved(segment),
    NumberSet.new(1281),
    Query(["by1", "rare"]),
    edit work,
  ) == [500_000]
  expect work == Work { blocks: 12, unpacked: 2 }
}

test "a search of a renumbered file finds the same pictures" (
  pictures: List<List<Tag>>,
  wanted: Tag,
  unwanted: Tag,
  seed: u8,
) {
  segment = samples.segment_of(pictures)
  var rng = random.new(seed), hidden = Marks.new(pictures.size), work = Work {}
  var shuffled = List.filled_by(pictures.size, at => Number(at))
  rng.shuffle(edit shuffled)
  for number in 0..pictures.size { hidden.set(number, rng.chance(0.3)) }
  order = Order.of(shuffled) else panic("a shuffle is an order")

  query = Query([wanted.name], [unwanted.name])
  before = found_ids(segment_file.saved(segment), NumberSet.of(hidden), query, edit work)
  after = found_ids(
    segment_file.saved(segment.renumbered(order)),
    NumberSet.of(hidden.renumbered(order)),
    query,
    edit work,
  )
  expect after.sorted() == before.sorted()
}
