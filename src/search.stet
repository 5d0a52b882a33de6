// Searches one segment's file.

import ./marks { Marks }
import ./number_map { Id, chunk_size }
import ./postings { Number, Packed, Work }
import ./segment_file { Reader }

// A picture matches if it has every wanted tag and no unwanted one.
pub data Query { wanted: List<Text> = [], unwanted: List<Text> = [] }

// Returns the IDs of the visible pictures that match, in the order of their numbers.
pub fn find(reader: Reader, hidden: Marks, query: Query, edit work: Work) -> List<Id> {
  var numbers = intersect(reader, query.wanted, edit work)
  for tag in query.unwanted {
    record = reader.find_list(tag) else continue
    numbers = packed(reader, record).select(numbers, false, edit work) else fail reader.damaged()
  }

  numbers.retain(number => not hidden.has(number))
  ids_of(reader, numbers)
}

// Returns the numbers that have all the tags.
fn intersect(reader: Reader, tags: [Text], edit work: Work) -> List<Number> {
  if tags.is_empty() {
    return List.filled_by(reader.header.pictures, at => Number(at))
  }

  var records = List<List<u8>>()
  for tag in tags { records.push(reader.find_list(tag) else return []) }

  // The shortest list goes first, so that the others have the most blocks to skip.
  lists = records.map(record => packed(reader, record)).sorted_by(list => list.count)
  var numbers = lists[0].unpack(edit work) else fail reader.damaged()
  for list in lists[1..] {
    numbers = list.select(numbers, true, edit work) else fail reader.damaged()
  }

  numbers
}

fn packed(reader: Reader, record: [u8]) -> Packed {
  Packed.of(record, reader.header.pictures) else fail reader.damaged()
}

fn ids_of(reader: Reader, numbers: [Number]) -> List<Id> {
  var ids = List<Id>()
  for neighbors in numbers.chunks_by(number => number / chunk_size) {
    chunk = reader.read_chunk(neighbors[0] / chunk_size)
    for number in neighbors { ids.push(chunk[number % chunk_size]) }
  }

  ids
}
