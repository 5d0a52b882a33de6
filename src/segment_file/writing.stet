// Makes a segment's file.

part of segment_file

// A segment's whole file, and how many of its bytes are in the lists and in the number map.
pub data Encoded { header: Header, parts: List<Part>, list_bytes: Size, map_bytes: Size }

pub fn Encoded.size(self) -> Size { record_file.file_size(@parts) }

// Starts a file with the records that are the same in any order. IDs and tags have to be sorted.
pub fn Encoded.start(ids: [Id], tags: [Text]) -> Encoded {
  claim result.is_start(ids, tags)

  header = Header {
    pictures: ids.size,
    tags: tags.size,
    lowest_id: ids.first() else 0,
    highest_id: ids.last() else 0,
  }

  groups = encode_groups(header.first_group(), tags)
  chunks = encode_chunks(1, ids, number_map.encode_chunk)
  map_bytes = byte_count(chunks)
  Encoded { header, parts: chunks + [groups], list_bytes: 0, map_bytes }
}

fn encode_groups(first: Size, tags: [Text]) -> Part {
  claim are_groups(result.records(), tags)

  Part.of(
    first,
    List.filled_by(
      tags.size.ceil_div(group_size),
      group => encode_group(tags.chunk_up_to(group, group_size)),
    ),
  )
}

fn encode_group(tags: [Text]) -> List<u8> {
  claim result == group_of(tags)

  var out = List<u8>()
  for tag in tags { cursor.put_length_prefixed(edit out, tag) }
  out
}

// Returns an empty part, for the lists of the tags from this one on.
pub fn Header.lists_from(self, tag: Size) -> Part { Part.at(@first_list() + tag) }

// Completes the file with the records that depend on the order, which include the header.
pub fn Encoded.finish(take self, take lists: List<Part>, order: [Rank]) -> Encoded {
  claim result.completes(self, records_of(lists), order)
  claim size_of(result.parts)
    == size_of(@parts) + @header.room() + size_of(lists) + size_of(encode_ranks(@header, order))

  (chunks, room) = (encode_ranks(@header, order), @header.room())
  @list_bytes = byte_count(lists)
  @map_bytes += byte_count(chunks)
  @parts.append(lists)
  @parts.append(chunks)
  @header.fingerprint = record_file.fingerprint(@parts)
  head = Part.of(0, [bytes.encode(@header)])
  if head.size() != room {
    panic("a fingerprint takes the same room whatever its value")
  }

  @parts.insert(0, head)
  self
}

// How much the header adds to a file, whatever its fingerprint.
fn Header.room(self) -> Size {
  Part.of(0, [bytes.encode(Header { ..self, fingerprint: [0; 8] })]).size()
}

// Returns the chunks of ranks and of shortcuts, or none of them if each number is its own rank.
fn encode_ranks(header: Header, order: [Rank]) -> List<Part> {
  claim are_rank_chunks(records_of(result), order)

  if every number, rank in order { rank == number } { return [] }
  var chunks = encode_chunks(header.first_ranks(), order, ranks.encode_chunk)
  if header.shortcuts() > 0 {
    more = encode_chunks(header.first_shortcuts(), shortcuts.of(order), ranks.encode_chunk)
    chunks.append(more)
  }

  chunks
}

fn byte_count(parts: [Part]) -> Size { parts.sum(part => part.bytes.size) }

// Cuts IDs or ranks into chunks, and encodes each as a record, from position `first` on.
inline fn encode_chunks<T: Plain>(
  first: Size,
  items: [T],
  encode: pure fn([T]) -> List<u8>,
) -> List<Part> {
  claim records_of(result).size == items.size.ceil_div(chunk_size)
  claim every at, record in records_of(result) { record == encode(chunk_of(items, at, chunk_size)) }

  chunks = items.size.ceil_div(chunk_size)
  parts = parallel.filled_by(chunks.ceil_div(run_chunks), run => {
    start = run * run_chunks
    count = min(run_chunks, chunks - start)
    Part.of(
      first + start,
      List.filled_by(count, at => encode(items.chunk_up_to(start + at, chunk_size))),
    )
  })

  proof runs_join(parts, chunks)
  parts
}

// Encodes every tag's list, whose numbers `fill` adds to the empty list that it's given.
pub inline fn Header.encode_lists(self, fill: pure fn(Size, edit List<Number>)) -> List<Part> {
  parallel.filled_by(@tags.ceil_div(group_size), group => {
    var part = @lists_from(group * group_size), list = List<Number>()
    for tag in group * group_size..min((group + 1) * group_size, @tags) {
      list.clear()
      fill(tag, edit list)
      part.add((edit out) => postings.put(edit out, list))
    }

    part
  })
}
