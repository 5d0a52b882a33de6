// Searches one segment's file.

import ./marks { Marks }
import ./number_map { Id, chunk_size }
import ./order { Order }
import ./postings { Number, Packed, Work }
import ./segment_file { Reader }
import ./segments { Segment }

// A picture matches if it has every wanted tag and no unwanted one.
pub data Query { wanted: List<Text> = [], unwanted: List<Text> = [] }

// What a search is meant to find. The tests compare `find` with the same rule.
spec fn is_match(segment: Segment, hidden: Marks, query: Query, number: Int) -> Bool {
  not hidden.has(number)
    and (every tag in query.wanted { segment.has_tag(number, tag) })
    and (every tag in query.unwanted { not segment.has_tag(number, tag) })
}

spec fn is_result(segment: Segment, hidden: Marks, query: Query, id: Id) -> Bool {
  any number in 0..segment.ids.size {
    segment.ids[number] == id and is_match(segment, hidden, query, number)
  }
}

// No order can add a picture to a search's results, or take one away.
pub proof fn renumbering_keeps_results(
  segment: Segment,
  hidden: Marks,
  order: Order,
  query: Query,
  id: Id,
) {
  require order.size() == segment.ids.size, hidden.size == segment.ids.size
  claim is_result(segment.renumbered(order), hidden.renumbered(order), query, id)
    == is_result(segment, hidden, query, id)

  (moved, moved_hidden) = (segment.renumbered(order), hidden.renumbered(order))
  prove every number in 0..order.size() {
    is_match(moved, moved_hidden, query, number)
      == is_match(segment, hidden, query, order.old_numbers[number])
  }
}

// Returns the IDs of the visible pictures that match, in the order of their numbers.
pub fn find(reader: Reader, hidden: Marks, query: Query, edit work: Work) -> List<Id> {
  var numbers = intersect(reader, query.wanted, edit work)
  for tag in query.unwanted {
    record = reader.find_list(tag) else continue
    numbers = packed(reader, record).select(numbers, false, edit work) else fail reader.damaged()
  }

  numbers.retain(number => not hidden.has(number))
  ids_of(reader, numbers)
}

// Returns the numbers that have all the tags.
fn intersect(reader: Reader, tags: [Text], edit work: Work) -> List<Number> {
  if tags.is_empty() {
    return List.filled_by(reader.header.pictures, at => Number(at))
  }

  var records = List<List<u8>>()
  for tag in tags { records.push(reader.find_list(tag) else return []) }

  // The shortest list goes first, so that the others have the most blocks to skip.
  lists = records.map(record => packed(reader, record)).sorted_by(list => list.count)
  var numbers = lists[0].unpack(edit work) else fail reader.damaged()
  for list in lists[1..] {
    numbers = list.select(numbers, true, edit work) else fail reader.damaged()
  }

  numbers
}

fn packed(reader: Reader, record: [u8]) -> Packed {
  Packed.of(record, reader.header.pictures) else fail reader.damaged()
}

fn ids_of(reader: Reader, numbers: [Number]) -> List<Id> {
  var ids = List<Id>()
  for neighbors in numbers.chunks_by(number => number / chunk_size) {
    chunk = reader.read_chunk(neighbors[0] / chunk_size)
    for number in neighbors { ids.push(chunk[number % chunk_size]) }
  }

  ids
}
