// A segment on disk is a record file, whose records are:
//
//   the header
//   the number map's chunks
//   the tags in sorted order, 64 to a record, each after its size
//   the posting list of each tag, in the same order
//
// So a search reads a few records of tags, its own lists, and the chunks that have its results.

import bytes { Bytes }
import cursor
import io
import parallel
import ./number_map { Id, chunk_size }
import ./postings { Number }
import ./record_file
import ./segments { Segment }

const group_size = 64

// What a segment holds. None of it depends on the order of the pictures.
pub data Header { pictures: Size, tags: Size, lowest_id: Id, highest_id: Id }

pub Header is Bytes { is_saved = true }

// A segment's whole file, and how many of its bytes are in the lists and in the number map.
pub data Encoded { header: Header, file: List<u8>, list_bytes: Size, map_bytes: Size }

pub type Reader { records: record_file.Reader, pub readonly header: Header }

fn Header.first_group(self) -> Size { 1 + @pictures.ceil_div(chunk_size) }
fn Header.first_list(self) -> Size { @first_group() + @tags.ceil_div(group_size) }

pub fn encode(segment: Segment) -> Encoded {
  tags = segment.lists.keys().sorted()
  header = Header {
    pictures: segment.ids.size,
    tags: tags.size,
    lowest_id: segment.ids.min() else 0,
    highest_id: segment.ids.max() else 0,
  }

  chunks = parallel.map(segment.ids.chunks(chunk_size).list(), ids => number_map.encode_chunk(ids))
  lists = parallel.map(tags, tag => encode_list(segment.lists[tag]))
  (map_bytes, list_bytes) = (chunks.sum(chunk => chunk.size), lists.sum(list => list.size))

  var records: List<List<u8>> = [bytes.encode(header)]
  records.append(chunks)
  for group in tags.chunks(group_size) { records.push(encode_group(group)) }
  records.append(lists)
  Encoded { header, file: record_file.encode(records), list_bytes, map_bytes }
}

fn encode_list(numbers: [Number]) -> List<u8> {
  var out = List<u8>()
  postings.put(edit out, numbers)
  out
}

fn encode_group(tags: [Text]) -> List<u8> {
  var out = List<u8>()
  for tag in tags { cursor.put_length_prefixed(edit out, tag) }
  out
}

// Fails unless the file has the header that's expected, so that no other segment can stand in.
pub fn Reader.of(take file: io.File, header: Header) -> Reader {
  records = record_file.Reader.of(file)
  if bytes.try_decode<Header>(records.read(0)) != header { fail records.damaged() }
  if header.pictures > segments.max_pictures
      or header.tags > records.count
      or records.count != header.first_list() + header.tags {
    fail records.damaged()
  }

  Reader { records, header }
}

pub fn Reader.file_size(self) -> Size { @records.size }
pub fn Reader.damaged(self) -> record_file.Damaged { @records.damaged() }

// Returns the IDs of the numbers from `chunk * chunk_size` on.
pub fn Reader.read_chunk(self, chunk: Size) -> List<Id> {
  count = min(chunk_size, @header.pictures - chunk * chunk_size)
  number_map.decode_chunk(@records.read(1 + chunk), count) else fail @damaged()
}

pub fn Reader.read_ids(self) -> List<Id> {
  var ids = List<Id>()
  for chunk in 0..@header.pictures.ceil_div(chunk_size) { ids.append(@read_chunk(chunk)) }
  ids
}

fn Reader.read_group(self, group: Size) -> List<Text> {
  record = @records.read(@header.first_group() + group)
  var tags = List<Text>(), rest = cursor.new(record)
  while not rest.is_at_end() {
    tag = rest.length_prefixed() catch _ { fail @damaged() }
    tags.push(tag.utf8() else fail @damaged())
  }

  if tags.size != min(group_size, @header.tags - group * group_size) { fail @damaged() }
  tags
}

// Returns the bytes of the tag's posting list, or none if no picture here has the tag.
pub fn Reader.find_list(self, tag: Str) -> List<u8>? {
  var low = 0, high = @header.tags.ceil_div(group_size)
  while low < high {
    group = (low + high) / 2
    tags = @read_group(group)
    if tag < tags[0] {
      high = group
    } else if tag > tags[tags.size - 1] {
      low = group + 1
    } else {
      at = try tags.find_where(other => other == tag)
      return @records.read(@header.first_list() + group * group_size + at)
    }
  }

  none
}

// Reads every record, so it finds any damage.
pub fn Reader.read_segment(self) -> Segment {
  var lists = Map<Text, List<Number>>()
  for group in 0..@header.tags.ceil_div(group_size) {
    for at, tag in @read_group(group) {
      record = @records.read(@header.first_list() + group * group_size + at)
      var numbers = List<Number>()
      postings.Cursor.of(record, @header.pictures).append_to(edit numbers) catch _ {
        fail @damaged()
      }

      lists[tag] = numbers
    }
  }

  Segment.of(@read_ids(), lists) else fail @damaged()
}
