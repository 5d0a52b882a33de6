import splitmix

fn printed(parts: [Found]) -> Text {
  var out = List<u8>()
  print(parts, piece => out.extend(piece))
  out.into_text() else panic("digits are text")
}

fn plain_printed(ids: [Id]) -> Text { ids.map(id => "{id}\n").join("") }

test "any IDs are printed as they're plainly written" (numbers: List<(Id, u8)>) {
  ids = numbers.map(((id, shift)) => id >> (shift % 64)).sorted()
  expect printed([:listed(ids), :listed([]), :listed(ids)]) == plain_printed(ids + ids)
}

test "IDs are printed across each power of ten, and across buffers" {
  firsts = List.filled_by(16, n => u64(10).pow(n + 4) - 2048) + [0, Id.max_value() - 4095]
  for first in firsts {
    ids = List.filled_by(4096, at => first + u64(at))
    expect printed([:marked(first, List.filled(64, ~u64(0)))]) == plain_printed(ids)

    bits = List.filled_by(64, at => if at % 5 == 0 { 0 } else { splitmix.mix(u64(at)) >> at })
    marked =
      List.filled_by(4096, at => Rank(at)).filter(at => (bits[at / 64] >> (at % 64)) & 1 == 1)
    expected = plain_printed(marked.map(rank => first + rank))
    expect printed([:marked(first, bits)]) == expected
      and printed([:ranked(first, marked)]) == expected
  }
}

test "a set gives its ranks back in order" (choices: Set<u16>, spread: u8, max_listed: u8) {
  ranks = choices.keys().map(rank => Rank(rank % 2048)).sorted()
  var distinct = copy ranks, set = RankSet.new(2048 + 100 * Int(spread), max_listed)
  distinct.dedup()
  var other = copy set
  for at, batch in distinct.reversed().chunks(5).list() {
    if at % 3 == 0 { set.add(batch) } else { other.add(batch) }
  }

  set.add_all(other)
  expect set.ascending() == distinct
  expect ids_in([set.counted_from(7)]) == distinct.map(rank => Id(rank) + 7)
}

test "distinct numbers are sorted, whether they're few or many" (numbers: Set<u8>, spread: u8) {
  var list = numbers.keys().map(number => u32(number) * (1 + u32(spread)))
  expected = list.sorted()
  sort_distinct(edit list, 256 * (1 + Int(spread)))
  expect list == expected
}
