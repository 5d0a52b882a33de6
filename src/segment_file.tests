import system { FakeDisk }
import ./plain_segment { Segment }
import ./postings { StoredList }
import ./ranks { NumberMap }
import ./samples

with Fs, Disk, FileInfo, FileControl = FakeDisk.new()

pub fn encode(segment: Segment) -> Encoded {
  (tags, map) = (segment.lists.keys().sorted(), NumberMap.of(segment.ids))
  start = Encoded.start(map.ids, tags)
  lists = start.header.encode_lists((tag, edit list) => list.extend(segment.lists[tags[tag]]))
  start.finish(lists, map.ranks)
}

// Reads the whole segment, as plainly as it can.
pub fn read_segment(reader: Reader) -> Segment {
  var lists = Map<Text, List<Number>>()
  stored = reader.read_tags()
  tags = stored.edges.chunks(2).map(edges => stored.text[edges[0]..edges[1]].utf8_lossy())
  run = reader.read_lists(0, tags.size)
  for at, tag in tags {
    list = StoredList { tag: at, offset: 0, pictures: reader.header.pictures, bytes: run.nth(at) }
    list.append_to(edit lists.get_or_insert(tag, []))
  }

  count = reader.header.pictures
  var map = NumberMap { ids: List.filled(count, 0), ranks: List.filled(count, 0) }
  reader.read_ids(edit map.ids)
  reader.read_ranks(edit map.ranks)
  Segment.of(List.filled_by(map.ids.size, number => map.id_of(number)), lists)
    else panic("it's whole")
}

pub fn file_of(encoded: Encoded) -> List<u8> {
  file = record_file.contents_of(encoded.parts)
  expect file.size == encoded.size()
  file
}

fn encode_list(list: [Number]) -> List<u8> {
  var out = List<u8>()
  postings.put(edit out, list)
  out
}

pub fn saved(segment: Segment) -> Reader {
  encoded = encode(segment)
  io.save("segment", file_of(encoded))
  Reader.of(:owned(io.open("segment")), encoded.header)
}

test "a segment reads back" (pictures: List<List<samples.Tag>>) {
  segment = samples.segment_of(pictures)
  expect read_segment(saved(segment)) == segment
}

test "a segment reads back at the edges of a chunk and of a group" {
  segment = samples.multiples(each(1023, 1024, 1025), tags: each(63, 64, 65))
  expect read_segment(saved(segment)) == segment
}

test "every tag is found, and no other" {
  segment = samples.multiples(300, tags: 300)
  reader = saved(segment)
  for tag, list in segment.lists {
    expect reader.find_list(tag) == encode_list(list)
    expect reader.find_list("{tag}!") is none
  }

  expect reader.find_list("") is none and reader.find_list("z") is none
}

test "another segment's file is refused" {
  _ = saved(samples.multiples(10, tags: 3))
  other = encode(samples.multiples(11, tags: 3))
  expect Reader.of(:owned(io.open("segment")), other.header) fails record_file.Damaged { .. }
}

// None of these changes a segment's counts, or its range of IDs.
type Variation = swap_numbers(u8, u8) | swap_tags(u8, u8) | move_id(u8) | rename_tag

fn varied(variations: [Variation]) -> Encoded {
  var ids = List.filled_by(6, at => Id(10 * at)), tags = [0, 1, 2, 0, 1, 0]
  var names: List<Text> = ["cat", "dog", "ink"]
  for variation in variations {
    match variation {
      :swap_numbers(a, b) => {
        ids.swap(a % 6, b % 6)
        tags.swap(a % 6, b % 6)
      }
      :swap_tags(a, b) => tags.swap(a % 6, b % 6)
      :move_id(at) => if 0 < ids[at % 6] < 50 { ids[at % 6] ^= 1 }
      :rename_tag => names[0].add("s")
    }
  }

  var segment = Segment.new()
  for at, id in ids { segment.add(id, [names[tags[at]][..]]) }
  encode(segment)
}

test "a header opens the file that it was made for, and no other" (
  shared: List<Variation>,
  more: List<Variation>,
) {
  (expected, other) = (varied(shared), varied(shared + more))
  io.save("segment", file_of(other))
  if file_of(other) == file_of(expected) {
    _ = Reader.of(:owned(io.open("segment")), expected.header)
  } else {
    expect Reader.of(:owned(io.open("segment")), expected.header) fails record_file.Damaged { .. }
  }
}

test "every picture is located, and no other" {
  (count, spacing, is_shuffled) = (each(1, 1024, 3000), each(1, 3), each(false, true))
  ids = List.filled_by(
    count,
    at => Id(5 + spacing * if is_shuffled { at * 7919 % count } else { at }),
  )
  reader = saved(Segment.of(ids, Map()) else panic("there are no lists"))
  for step in [1, 997] {
    sought = List.filled_by(9100 / step, at => Id(at * step))
    expected = List.filled_by(count, at => (Number(at), ids[at]))
    expect reader.locate(sought)
      == expected.filter(((_, id)) => id % u64(step) == 0 and id / u64(step) < sought.size)
  }
}

test "pictures are located by shortcuts, or if those fail by reading every rank" {
  (count, has_few_stops) = (2 * least_for_shortcuts, each(false, true))
  ids = List.filled_by(
    count,
    at => Id(
      if has_few_stops {
        (at + 16) % count
      } else {
        at * 7918 % (count - 1) + at / (count - 1) * at
      }
    ),
  )
  reader = saved(Segment.of(ids, Map()) else panic("there are no lists"))
  for number in [1, 70_001, count - 2] {
    expect reader.locate([ids[number]]) == [(Number(number), ids[number])]
    expect (reader.ranks_to_numbers_by_walk([Rank(ids[number])]) is none) == has_few_stops
  }

  expect read_segment(reader).ids == ids
}

// The claims about reading only cover a well-formed file, so this checks that it's what is written.
fn check_stored(_segment: Segment, _header: Header, _bytes: List<u8>) {
  spec file = Stored { header: _header, bytes: _bytes }
  tested claim file.is_well_formed() and _header.tags == _segment.lists.size
  tested claim _header.pictures == _segment.ids.size
    and every number, id in _segment.ids { file.id_of(number) == id }
  tested claim every tag, list in _segment.lists {
    every number in 0.._header.pictures {
      file.has_tag(Number(number), tag.bytes) == list.has(Number(number))
    }
  }
}

fn check_encoding(segment: Segment) {
  encoded = encode(segment)
  check_stored(segment, encoded.header, file_of(encoded))
}

test "a file is well formed, and holds its segment" (pictures: List<List<samples.Tag>>) {
  check_encoding(samples.segment_of([[samples.Tag.cat]] + pictures.first_items(12).list()))
}

test "a file of two groups of tags is well formed" {
  set_max_claim_steps(2_000_000_000)
  var segment = Segment.new()
  tags = List.filled_by(group_size + 1, n => "tag{n}")
  segment.add(7, tags.map(tag => tag[..]))
  check_encoding(segment)
}

const version1 = embed "../test/version1/"

test "a file that the first version wrote is well formed" {
  (_, file) = version1.first_where(((name, _)) => name == "3.segment") else panic("it's there")
  header = Header { pictures: 3, tags: 2, lowest_id: 11, highest_id: 501 }
  io.save("segment", file)
  segment = read_segment(Reader.of(:owned(io.open("segment")), header))
  expect segment.ids == [31, 11, 501]
  check_stored(segment, header, copy file)
}

test "tags are only at their own places, in every group" {
  segment = samples.multiples(3, tags: 2 * group_size + 1)
  (reader, tags) = (saved(segment), ["another"] + segment.lists.keys().sorted())
  places = List.filled_by(tags.size - 1, at => u32(at + 1))
  expect reader.has_tags_at(tags, places) and not reader.has_tags_at(tags, places[..group_size])
  for at in 0..places.size {
    var wrong = copy places
    wrong[at] -= 1
    expect not reader.has_tags_at(tags, wrong)
  }
}
