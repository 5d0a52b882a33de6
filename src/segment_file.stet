// A segment on disk is a record file, whose records are:
//
//   the header
//   the chunks of IDs, in ascending order
//   the tags in sorted order, 64 to a record, each after its size
//   the posting list of each tag, in the same order
//   the chunks of ranks, unless each number is its own rank
//   the shortcuts, in chunks like those of ranks, if there are ranks and many pictures
//
// So a search reads a few records of tags, its own lists, and the chunks that have its results.
//
// A file of version 1 has no ranks, and has its IDs in the order of their numbers.

part stored, proofs/segment_file

import bytes { Bytes }
import cursor
import io
import leb128
import parallel
import sorted/numbers
import ./gaps { Malformed }
import ./handle { Handle }
import ./number_map { Id, chunk_size }
import ./postings { Number }
import ./ranks { Rank }
import ./record_file { Fingerprint, Part, Run, Table, records_of, size_of }
import ./shortcuts
import ./terms { after_varint, ascends, has_varint }

// A picture's number has 32 bits.
pub const max_pictures = 1 << 32

// A segment would have more than `max_pictures`.
pub data TooManyPictures {}

const group_size = 64

// A core encodes this many chunks at a time, and no more than this many are read at once.
const run_chunks = 16

// With fewer pictures, reading all the ranks is as quick as taking shortcuts.
const least_for_shortcuts = 64 * chunk_size

// What a segment holds. The manifest has a copy, by which it knows the segment's file.
pub data Header {
  pictures: Size,
  tags: Size,
  lowest_id: Id,
  highest_id: Id,
  fingerprint: Fingerprint? = none,  // of the other records, unless an earlier program wrote them
}

pub Header is Bytes { is_saved = true }

pub fn Header.chunks(self) -> Size { @pictures.ceil_div(chunk_size) }
fn Header.first_group(self) -> Size { 1 + @chunks() }
fn Header.first_list(self) -> Size { @first_group() + @tags.ceil_div(group_size) }
fn Header.first_ranks(self) -> Size { @first_list() + @tags }

fn Header.first_shortcuts(self) -> Size { @first_ranks() + @chunks() }

fn Header.shortcuts(self) -> Size {
  if @pictures < least_for_shortcuts { 0 } else { shortcuts.count(@pictures) }
}

fn size_of_chunk(chunk: Size, total: Size) -> Size { min(chunk_size, total - chunk * chunk_size) }

// A segment's whole file, and how many of its bytes are in the lists and in the number map.
pub data Encoded { header: Header, parts: List<Part>, list_bytes: Size, map_bytes: Size }

pub fn Encoded.size(self) -> Size { record_file.file_size(@parts) }

// Starts a file with the records that are the same in any order. IDs and tags have to be sorted.
pub fn Encoded.start(ids: [Id], tags: [Text]) -> Encoded {
  claim result.is_start(ids, tags)

  header = Header {
    pictures: ids.size,
    tags: tags.size,
    lowest_id: ids.first() else 0,
    highest_id: ids.last() else 0,
  }

  groups = encode_groups(header.first_group(), tags)
  chunks = id_parts(1, ids)
  map_bytes = byte_count(chunks)
  Encoded { header, parts: chunks + [groups], list_bytes: 0, map_bytes }
}

fn encode_groups(first: Size, tags: [Text]) -> Part {
  claim are_groups(result.records(), tags)

  Part.of(
    first,
    List.filled_by(
      tags.size.ceil_div(group_size),
      group => encode_group(tags.chunk_up_to(group, group_size)),
    ),
  )
}

fn encode_group(tags: [Text]) -> List<u8> {
  claim result == group_of(tags)

  var out = List<u8>()
  for tag in tags { cursor.put_length_prefixed(edit out, tag) }
  out
}

// Returns an empty part, for the lists of the tags from this one on.
pub fn Header.lists_from(self, tag: Size) -> Part { Part.at(@first_list() + tag) }

// Completes the file with the records that depend on the order, which include the header.
pub fn Encoded.finish(take self, take lists: List<Part>, order: [Rank]) -> Encoded {
  claim result.completes(self, records_of(lists), order)
  claim size_of(result.parts)
    == size_of(@parts) + @header.room() + size_of(lists) + size_of(encode_ranks(@header, order))

  (chunks, room) = (encode_ranks(@header, order), @header.room())
  @list_bytes = byte_count(lists)
  @map_bytes += byte_count(chunks)
  @parts.append(lists)
  @parts.append(chunks)
  @header.fingerprint = record_file.fingerprint(@parts)
  head = Part.of(0, [bytes.encode(@header)])
  if head.size() != room {
    panic("a fingerprint takes the same room whatever its value")
  }

  @parts.insert(0, head)
  self
}

// How much the header adds to a file, whatever its fingerprint.
fn Header.room(self) -> Size {
  Part.of(0, [bytes.encode(Header { ..self, fingerprint: [0; 8] })]).size()
}

// Returns the chunks of ranks and of shortcuts, or none of them if each number is its own rank.
fn encode_ranks(header: Header, order: [Rank]) -> List<Part> {
  claim are_rank_chunks(records_of(result), order)

  if every number, rank in order { rank == number } { return [] }
  var chunks = rank_parts(header.first_ranks(), order)
  if header.shortcuts() > 0 {
    more = rank_parts(header.first_shortcuts(), shortcuts.of(order))
    chunks.append(more)
  }

  chunks
}

fn byte_count(parts: [Part]) -> Size { parts.sum(part => part.bytes.size) }

fn id_parts(first: Size, ids: [Id]) -> List<Part> {
  claim are_id_chunks(records_of(result), ids)

  chunks = ids.size.ceil_div(chunk_size)
  parts =
    parallel.filled_by(chunks.ceil_div(run_chunks), run => id_part(first, ids, run * run_chunks))
  proof runs_join(parts, chunks)
  parts
}

fn id_part(first: Size, ids: [Id], chunk: Size) -> Part {
  claim result.records().size == min(run_chunks, ids.size.ceil_div(chunk_size) - chunk)
  claim every at, record in result.records() {
    is_id_chunk(record, chunk_of(ids, chunk + at, chunk_size))
  }

  count = min(run_chunks, ids.size.ceil_div(chunk_size) - chunk)
  Part.of(
    first + chunk,
    List.filled_by(count, at => number_map.encode_chunk(ids.chunk_up_to(chunk + at, chunk_size))),
  )
}

fn rank_parts(first: Size, order: [Rank]) -> List<Part> {
  claim records_of(result).size == order.size.ceil_div(chunk_size)
  claim every at, record in records_of(result) {
    is_rank_chunk(record, chunk_of(order, at, chunk_size))
  }

  chunks = order.size.ceil_div(chunk_size)
  parts = parallel.filled_by(
    chunks.ceil_div(run_chunks),
    run => rank_part(first, order, run * run_chunks),
  )
  proof runs_join(parts, chunks)
  parts
}

fn rank_part(first: Size, order: [Rank], chunk: Size) -> Part {
  claim result.records().size == min(run_chunks, order.size.ceil_div(chunk_size) - chunk)
  claim every at, record in result.records() {
    is_rank_chunk(record, chunk_of(order, chunk + at, chunk_size))
  }

  count = min(run_chunks, order.size.ceil_div(chunk_size) - chunk)
  Part.of(
    first + chunk,
    List.filled_by(count, at => ranks.encode_chunk(order.chunk_up_to(chunk + at, chunk_size))),
  )
}

// Encodes every tag's list, whose numbers `fill` adds to the empty list that it's given.
pub inline fn Header.encode_lists(self, fill: pure fn(Size, edit List<Number>)) -> List<Part> {
  parallel.filled_by(@tags.ceil_div(group_size), group => {
    var part = @lists_from(group * group_size), list = List<Number>()
    for tag in group * group_size..min((group + 1) * group_size, @tags) {
      list.clear()
      fill(tag, edit list)
      part.add((edit out) => postings.put(edit out, list))
    }

    part
  })
}

pub type Reader { records: record_file.Reader, pub readonly header: Header }

// Fails unless the file has the header that's expected.
pub fn Reader.of(take file: Handle<io.File>, header: Header) -> Reader {
  from file

  records = record_file.Reader.of(file)
  if bytes.try_decode<Header>(records.read(0)) != header { fail records.damaged() }
  if header.pictures > max_pictures or header.tags > records.count { fail records.damaged() }

  with_ranks = header.first_shortcuts() + header.shortcuts().ceil_div(chunk_size)
  if records.count != header.first_ranks()
      and (records.version == 1 or records.count != with_ranks) {
    fail records.damaged()
  }

  Reader { records, header }
}

pub fn Reader.file_size(self) -> Size { @records.size }
pub fn Reader.damaged(self) -> record_file.Damaged { @records.damaged() }

pub fn Reader.has_ranks(self) -> Bool { @records.count > @header.first_ranks() }

// Returns the lowest ID if the others follow it with none left out. Then no chunk of IDs is needed.
pub fn Reader.unbroken_from(self) -> Id? {
  claim every file: Stored {
    if @is_of(file) and result is some(lowest) {
      every rank in 0..@header.pictures { file.id_at(rank) == lowest + rank }
    }
  } by {
    unbroken_ids_follow(file)
  }

  is_unbroken = @header.highest_id -% @header.lowest_id == u64.wrap(@header.pictures - 1)
  if @records.version > 1 and is_unbroken { @header.lowest_id } else { none }
}

fn Reader.read_id_chunk(self, chunk: Size) -> List<Id> {
  claim every file: Stored {
    if succeeds and @reads(file) and chunk < file.chunks() {
      result.size == file.size_of(chunk)
        and every at, id in result { id == file.id_at(chunk * chunk_size + at) }
    }
  }

  count = size_of_chunk(chunk, @header.pictures)
  number_map.decode_chunk(@records.read(1 + chunk), count) else fail @damaged()
}

// Reads the IDs as they're stored, which is in ascending order unless the file is of version 1.
pub fn Reader.read_ids(self, edit ids: [Id]) {
  require ids.size == @header.pictures
  claim every file: Stored {
    if succeeds and @reads(file) {
      every rank, id in ids { id == file.id_at(rank) }
    }
  }

  run = @read_run(1, @header.first_group())
  decode_ids(run, edit ids) catch _ { fail @damaged() }
  if @records.version > 1 and not ids.is_sorted() { fail @damaged() }
}

fn decode_ids(run: Run, edit ids: [Id]) {
  claim every file: Stored {
    if succeeds
        and file.is_well_formed()
        and file.header.pictures == ids.size
        and run.has_just(file.bytes, 1, 1 + file.chunks()) {
      every rank, id in ids { id == file.id_at(rank) }
    }
  }

  ids.parallel_chunks(chunk_size, (first, edit chunk) => {
    decoded = number_map.decode_chunk(run.nth(first / chunk_size), chunk.size)
    chunk.copy_from(decoded else fail Malformed {})
  })
}

fn Reader.read_run(self, first: Size, end: Size) -> Run {
  claim every file: Stored {
    if succeeds and @reads(file) { result.has_just(file.bytes, first, end) }
  }

  var run = Run.new()
  @records.read_run(@records.table(first, end), first, end, edit run)
  run
}

// Returns the IDs at the ascending ranks, in ascending order.
pub fn Reader.ids_at(self, sought: [Rank]) -> List<Id> {
  claim every file: Stored {
    if succeeds
        and @reads(file)
        and ascends(sought)
        and (every rank in sought { rank < @header.pictures }) {
      terms.ids_ascend(result) and every id: Id {
        result.has(id) == any rank in sought { file.id_at(rank) == id }
      }
    }
  }

  var ids = @look_up_ids(sought)
  spec unsorted = ids
  if @records.version == 1 { numbers.sort_u64s(edit ids) }
  prove every id: Id { ids.has(id) == unsorted.has(id) }
  ids
}

fn Reader.look_up_ids(self, sought: [Rank]) -> List<Id> {
  claim if succeeds { result.size == sought.size }
  claim every file: Stored {
    if succeeds and @reads(file) {
      every at, rank in sought { rank >= @header.pictures or result[at] == file.id_at(rank) }
    }
  }

  if @unbroken_from() is some(lowest) { return sought.map(rank => lowest + rank) }

  var ids = List<Id>(), chunk = -1, in_chunk = List<Id>()
  ids.reserve_exact(sought.size)
  for done, rank in sought {
    invariant ids.size == done and every file: Stored {
      if @reads(file) {
        (every at in 0..done {
          sought[at] >= @header.pictures or ids[at] == file.id_at(sought[at])
        })
          and (chunk >= file.chunks()
            or every at, id in in_chunk { id == file.id_at(chunk * chunk_size + at) })
      }
    }

    if rank / chunk_size != chunk {
      chunk = rank / chunk_size
      in_chunk = @read_id_chunk(chunk)
    }

    ids.push(in_chunk[rank % chunk_size])
  }

  ids
}

// Returns the number and the ID of each of these pictures that's here, in the order of the numbers.
pub fn Reader.locate(self, ascending: [Id]) -> List<(Number, Id)> {
  claim every file: Stored {
    if succeeds and @reads(file) and terms.ids_ascend(ascending) { file.locates(ascending, result) }
  }

  ranked = @ranks_of(ascending)
  if ranked.is_empty() or not @has_ranks() { return ranked }

  sought = ranked.map(((rank, _)) => rank)
  their_numbers = @walk_to(sought) else @scan_for(sought)
  found = List.filled_by(ranked.size, at => (their_numbers[at], ranked[at].1))
  prove every file: Stored {
    if @reads(file) and terms.ids_ascend(ascending) {
      have_ranks(their_numbers, sought, file) and file.locates(ascending, found)
    }
  }

  found.sorted()
}

fn Reader.ranks_of(self, ascending: [Id]) -> List<(Rank, Id)> {
  claim every file: Stored {
    if succeeds and @reads(file) and terms.ids_ascend(ascending) {
      lists_ranks(result, file, ascending, @header.pictures)
    }
  }

  lowest = @unbroken_from() else {
    // A segment's cost mustn't grow with the IDs that are sought, since thousands may span them
    // all.
    must_scan = @records.version == 1 or ascending.size > 2 * @header.pictures
    return if must_scan { @scan_ids(ascending) } else { @search_ids(ascending) }
  }

  var found = List<(Rank, Id)>()
  for id in ascending {
    if lowest <= id <= @header.highest_id { found.push((Rank(id - lowest), id)) }
  }

  found
}

// Looks for each stored ID among these, so they may be stored in any order.
fn Reader.scan_ids(self, ids: [Id]) -> List<(Rank, Id)> {
  spec is_ordered = terms.ids_ascend(ids)
  claim every file: Stored {
    if succeeds and @reads(file) and is_ordered { lists_ranks(result, file, ids, @header.pictures) }
  }

  var found = List<(Rank, Id)>()
  for chunk in 0..@header.chunks() {
    invariant every file: Stored {
      if @reads(file) and is_ordered { lists_ranks(found, file, ids, chunk * chunk_size) }
    }

    for at, id in @read_id_chunk(chunk) {
      invariant every file: Stored {
        if @reads(file) and is_ordered { lists_ranks(found, file, ids, chunk * chunk_size + at) }
      }

      place = ids.partition_point(other => other < id)
      if ids.get(place) == id { found.push((Rank(chunk * chunk_size + at), id)) }
    }
  }

  found
}

// For IDs that are stored in ascending order. It only reads the chunks that could have these.
fn Reader.search_ids(self, ascending: [Id]) -> List<(Rank, Id)> {
  spec is_ordered = terms.ids_ascend(ascending) and @records.version > 1
  claim every file: Stored {
    if succeeds and @reads(file) and is_ordered {
      lists_ranks(result, file, ascending, @header.pictures)
    }
  }

  var found = List<(Rank, Id)>(), chunk = -1, ids = List<Id>()
  for done, id in ascending {
    invariant every file: Stored {
      if @reads(file) and is_ordered {
        lists_ranks(found, file, ascending[..done], @header.pictures)
          and is_at_chunk(file, chunk, ids, if done == 0 { 0 } else { ascending[done - 1] })
      }
    }

    while chunk + 1 < @header.chunks() and (ids.is_empty() or ids[ids.size - 1] < id) {
      invariant every file: Stored {
        if @reads(file) and is_ordered { is_at_chunk(file, chunk, ids, id) }
      }

      chunk = @last_chunk_up_to(id, chunk + 1)
      ids = @read_id_chunk(chunk)
    }

    at = ids.partition_point(other => other < id)

    if ids.get(at) == id { found.push((Rank(chunk * chunk_size + at), id)) }
  }

  found
}

// Returns the last chunk that doesn't start above the ID, or `first` if that's later.
fn Reader.last_chunk_up_to(self, id: Id, first: Size) -> Size {
  claim if succeeds { first <= result < max(@header.chunks(), first + 1) }
  claim every file: Stored {
    if succeeds and @reads(file) and file.has_sorted_ids() {
      result == first or file.id_at(result * chunk_size) <= id
    }
  }

  var low = first, high = @header.chunks()
  while high - low > 1 {
    // Every chunk that's passed over ends below the ID.
    invariant every file: Stored {
      if @reads(file) and file.has_sorted_ids() {
        low == first or file.id_at(low * chunk_size) <= id
      }
    }

    middle = (low + high) / 2
    lowest = number_map.lowest_in(@records.read(1 + middle)) else fail @damaged()
    if lowest <= id { low = middle } else { high = middle }
  }

  low
}

// Returns the number that has each rank, or none if that would read more chunks than there are.
fn Reader.walk_to(self, sought: [Rank]) -> List<Number>? {
  claim every file: Stored {
    if succeeds and @reads(file) and file.has_ranks() and result is some(found) {
      have_ranks(found, sought, file)
    }
  }

  var steps_left: Int = @header.chunks(), found = List<Number>()
  if @header.shortcuts() == 0 or sought.size * shortcuts.spacing > steps_left { return none }

  table = @records.table(@header.first_ranks(), @records.count)
  var run = Run.new(), other_run = Run.new()
  for done, rank in sought {
    invariant every file: Stored {
      if @reads(file) and file.has_ranks() {
        table.is_of(file.bytes) and have_ranks(found, sought[..done], file)
      }
    }

    found.push(
      try shortcuts.number_of(
        rank,
        edit steps_left,
        number => @rank_of(number, table, edit run),
        stop => @shortcut_of(stop, table, edit other_run),
      )
    )
  }

  found
}

fn Reader.rank_of(self, number: Number, table: Table, edit run: Run) -> Rank {
  require number < @header.pictures
  claim every file: Stored {
    if succeeds and @reads(file) and file.has_ranks() and table.is_of(file.bytes) {
      result == file.rank_of(number)
    }
  }

  var items = [number]
  chunk = Int(number) / chunk_size
  position = @header.first_ranks() + chunk
  @records.read_run(table, position, position + 1, edit run)
  @look_up_ranks(chunk, run.record(position), edit items)
  items[0]
}

// A wrong shortcut would only lose time, since a walk ends at a rank that it has read.
fn Reader.shortcut_of(self, stop: u32, table: Table, edit run: Run) -> u32 {
  var items = [stop]
  (chunk, total) = (Int(stop) / chunk_size, @header.shortcuts())
  position = @header.first_shortcuts() + chunk
  @load(table, position, edit run)
  ranks.look_up(run.record(position), size_of_chunk(chunk, total), total, edit items) catch _ {
    fail @damaged()
  }

  items[0]
}

// Returns the number that has each of the ascending ranks, by reading all the ranks.
fn Reader.scan_for(self, sought: [Rank]) -> List<Number> {
  spec are_ranks = ascends(sought) and every rank in sought { rank < @header.pictures }
  claim every file: Stored {
    if succeeds and @reads(file) and are_ranks { have_ranks(result, sought, file) }
  }

  var found = List.filled(sought.size, Number(0)), may_be_sought = [false; 4096], count = 0
  for rank in sought { may_be_sought[rank % 4096] = true }
  prove every rank in sought { may_be_sought[rank % 4096] }
  var lookup = RankLookup.new(), run = List<Rank>(), first = 0
  while first < @header.pictures {
    invariant every file: Stored {
      if @reads(file) and are_ranks {
        lookup.is_of(file) and is_scanned(found, sought, file, first)
      }
    }

    @read_rank_run(first, edit run, edit lookup)
    for at, rank in run {
      invariant every file: Stored {
        if @reads(file) and are_ranks { is_scanned(found, sought, file, first + at) }
      }

      if not may_be_sought[rank % 4096] { continue }
      place = sought.partition_point(other => other < rank)
      if sought.get(place) == rank { (found[place], count) = (Number(first + at), count + 1) }
    }

    first += run.size
  }

  if count != sought.size { fail @damaged() }
  prove every file: Stored {
    if @reads(file) and are_ranks { have_ranks(found, sought, file) }
  } by {
    scan_finds_all(found, sought, file)
  }

  found
}

// Replaces the run by the ranks of the next numbers, from `first` on.
fn Reader.read_rank_run(self, first: Size, edit run: List<Rank>, edit lookup: RankLookup) {
  require first < @header.pictures
  claim first + run.size <= @header.pictures
  claim every file: Stored {
    if succeeds and @reads(file) and (old lookup).is_of(file) {
      lookup.is_of(file) and every at, rank in run { rank == file.rank_of(first + at) }
    }
  }

  size = min(run_chunks * chunk_size, @header.pictures - first)
  run.grow_to(size, 0)
  run.truncate(size)
  for at, edit number in run { number = Number(first + at) }
  @to_ranks(edit run, edit lookup)
}

// What one lookup of ranks leaves for the next.
pub type RankLookup { table: Table? = none, run: Run }

pub fn RankLookup.new() -> RankLookup { RankLookup { run: Run.new() } }

pub spec fn RankLookup.is_of(self, file: Stored) -> Bool {
  @run.is_of(file.bytes) and if @table is some(table) { table.is_of(file.bytes) } else { true }
}

// Replaces each of the ascending numbers by its rank.
pub fn Reader.to_ranks(self, edit ascending: [Number], edit lookup: RankLookup) {
  spec are_numbers = ascends(old ascending)
    and every number in old ascending { number < @header.pictures }
  claim every file: Stored {
    if succeeds and @reads(file) and (old lookup).is_of(file) and are_numbers {
      lookup.is_of(file)
        and every at, number in old ascending { ascending[at] == file.rank_of(number) }
    }
  }

  if ascending.is_empty() or not @has_ranks() { return }
  first = @header.first_ranks()
  if lookup.table is none { lookup.table = @records.table(first, @records.count) }
  table = lookup.table else panic("the table was just read")

  var at = 0
  while at < ascending.size {
    invariant every file: Stored {
      if @reads(file) and (old lookup).is_of(file) and are_numbers {
        lookup.is_of(file)
          and table.is_of(file.bytes)
          and every done in 0..at { ascending[done] == file.rank_of((old ascending)[done]) }
      }
    }

    chunk = Int(ascending[at]) / chunk_size
    end = at + count_in_chunk(ascending[at..], chunk)
    if not lookup.run.has(first + chunk) {
      wanted = 1 + chunks_in_a_row(ascending[end..], chunk + 1)
      @records.read_run(table, first + chunk, first + chunk + wanted, edit lookup.run)
    }

    @look_up_ranks(chunk, lookup.run.record(first + chunk), edit ascending[at..end])
    at = end
  }
}

inline fn Reader.look_up_ranks(self, chunk: Size, record: [u8], edit some_numbers: [Number]) {
  claim every file: Stored {
    if succeeds
        and @is_of(file)
        and file.has_ranks()
        and record == file.rank_chunk(chunk)
        and (every number in old some_numbers {
          number < @header.pictures and number / chunk_size == chunk
        }) {
      every at, number in old some_numbers { some_numbers[at] == file.rank_of(number) }
    }
  } by {
    if chunk < file.chunks() { chunk_has_ranks(file, chunk) }
  }

  count = size_of_chunk(chunk, @header.pictures)
  ranks.look_up(record, count, @header.pictures, edit some_numbers) catch _ { fail @damaged() }
}

fn count_in_chunk(ascending: [Number], chunk: Size) -> Size {
  claim result <= ascending.size
  claim if ascends(ascending) {
    every number in ascending[..result] { number / chunk_size <= chunk }
  }

  ascending.first_items(chunk_size).partition_point(number => number / chunk_size <= chunk)
}

// Returns how many chunks in a row, from this one on, have some of the numbers.
fn chunks_in_a_row(ascending: [Number], chunk: Size) -> Size {
  var rest = ascending, count = 0
  while count < run_chunks - 1 and not rest.is_empty() and rest[0] / chunk_size == chunk + count {
    rest = rest[count_in_chunk(rest, chunk + count)..]
    count += 1
  }

  count
}

// Reads each number's rank.
pub fn Reader.read_ranks(self, edit all: [Rank]) {
  require all.size == @header.pictures
  claim every file: Stored {
    if succeeds and @reads(file) {
      every number, rank in all { rank == file.rank_of(number) }
    }
  }

  var lookup = RankLookup.new(), run = List<Rank>(), first = 0
  while first < all.size {
    invariant 0 <= first <= all.size and every file: Stored {
      if @reads(file) {
        lookup.is_of(file) and every number in 0..first { all[number] == file.rank_of(number) }
      }
    }

    @read_rank_run(first, edit run, edit lookup)
    all[first..first + run.size].copy_from(run)
    first += run.size
  }

  if not ranks.has_each_once(all) { fail @damaged() }

  // Only the shortcuts' checksums matter.
  if @has_ranks() { _ = @read_run(@header.first_shortcuts(), @records.count) }
}

// A segment's tags in sorted order.
pub data Tags {
  text: List<u8> = [],
  edges: List<Size> = [],       // where each tag starts in the text, and where it ends
  list_sizes: List<Size> = [],  // in bytes
}

pub fn Reader.read_tags(self) -> Tags {
  (first_group, first_list) = (@header.first_group(), @header.first_list())
  table = @records.table(first_group, @header.first_ranks())
  var run = Run.new(), tags = Tags {}
  @records.read_run(table, first_group, first_list, edit run)
  for group in 0..run.size() {
    var rest = cursor.new(run.nth(group))
    for at in group * group_size..min((group + 1) * group_size, @header.tags) {
      size = @next_tag(edit rest).size
      end = tags.text.size + rest.position()
      tags.edges.extend([end - size, end])
      (from, to) = @records.bounds(table, first_list + at, first_list + at + 1)
      tags.list_sizes.push(to - from)
    }

    if not rest.is_at_end() { fail @damaged() }
    tags.text.extend(run.nth(group))
  }

  tags
}

// Whether the segment's tags are those at these places among `tags`.
pub fn Reader.has_tags_at(self, tags: [Text], places: [u32]) -> Bool {
  claim every file: Stored {
    if succeeds and result and @reads(file) { file.has_tags_at(tags, places) }
  }

  if places.size != @header.tags { return false }
  run = @read_run(@header.first_group(), @header.first_list())
  var rest = cursor.new([])
  for at, place in places {
    invariant every file: Stored {
      if @reads(file) {
        (at % group_size == 0 or rest.rest == file.tags_from(at)) and every done in 0..at {
          places[done] < tags.size and tags[places[done]].bytes == file.tag_at(done)
        }
      }
    }

    if at % group_size == 0 { rest = cursor.new(run.nth(at / group_size)) }
    if @next_tag(edit rest) != tags[place].bytes { return false }
  }

  true
}

fn Reader.next_tag(self, edit rest: cursor.Cursor) -> [u8] {
  rest.length_prefixed() catch _ { fail @damaged() }
}

// Returns the bytes of the tag's posting list, or none if no picture here has the tag.
pub fn Reader.find_list(self, tag: Str) -> List<u8>? {
  claim every file: Stored {
    if succeeds and @reads(file) {
      match result {
        some(list) => any at in 0..@header.tags {
          file.tag_at(at) == tag.bytes and list == file.list_at(at)
        }
        none => every at in 0..@header.tags { file.tag_at(at) != tag.bytes }
      }
    }
  }

  if @header.tags == 0 { return none }
  first_group = @header.first_group()
  var low = 0, high = @header.tags.ceil_div(group_size), run = Run.new()
  table = @records.table(first_group, first_group + high)
  while high - low > 1 {
    invariant 0 <= low < high and (high - 1) * group_size < @header.tags
    invariant every file: Stored {
      if @reads(file) {
        run.is_of(file.bytes)
          and table.is_of(file.bytes)
          and (low == 0 or not tag.bytes.less(file.tag_at(low * group_size)))
          and (high * group_size >= @header.tags or tag.bytes.less(file.tag_at(high * group_size)))
      }
    }

    middle = (low + high) / 2
    @load(table, first_group + middle, edit run)
    var rest = cursor.new(run.record(first_group + middle))
    prove every file: Stored {
      if @reads(file) { rest.rest == file.tags_from(middle * group_size) }
    }

    first = @next_tag(edit rest)

    // Without this step, the proof takes a long search.
    prove every file: Stored {
      if @reads(file) { first == file.tag_at(middle * group_size) }
    }

    if tag.bytes < first { high = middle } else { low = middle }
  }

  @load(table, first_group + low, edit run)
  var rest = cursor.new(run.record(first_group + low))
  end = min((low + 1) * group_size, @header.tags)
  for at in low * group_size..end {
    invariant every file: Stored {
      if @reads(file) {
        (at == end or rest.rest == file.tags_from(at))
          and every done in 0..at { file.tag_at(done) != tag.bytes }
      }
    }

    if @next_tag(edit rest) == tag.bytes { return @records.read(@header.first_list() + at) }
  }

  none
}

// Whether `lists_among` is quicker than finding this many lists one by one.
pub fn Reader.is_worth_scanning(self, count: Size) -> Bool { count > @header.tags / group_size }

// Returns the posting lists of those of these tags that are here, by going through all that are.
pub fn Reader.lists_among(self, sought: Set<List<u8>>) -> List<List<u8>> {
  claim every file: Stored {
    if succeeds and @reads(file) { file.has_lists_among(sought, result, @header.tags) }
  }

  run = @read_run(@header.first_group(), @header.first_list())
  var rest = cursor.new([]), lists = List<List<u8>>()
  for at in 0..@header.tags {
    invariant every file: Stored {
      if @reads(file) {
        (at % group_size == 0 or rest.rest == file.tags_from(at))
          and file.has_lists_among(sought, lists, at)
      }
    }

    if at % group_size == 0 { rest = cursor.new(run.nth(at / group_size)) }
    if sought.has(@next_tag(edit rest)) { lists.push(@records.read(@header.first_list() + at)) }
  }

  lists
}

// Reads one record into the run, unless it's there already.
fn Reader.load(self, table: Table, position: Size, edit run: Run) {
  claim every file: Stored {
    if succeeds and @reads(file) and table.is_of(file.bytes) and (old run).is_of(file.bytes) {
      run.is_of(file.bytes)
    }
  }

  if not run.has(position) { @records.read_run(table, position, position + 1, edit run) }
}

// Reads the lists of the tags from `first` up to `end`.
pub fn Reader.read_lists(self, first: Size, end: Size) -> Run {
  claim every file: Stored {
    if succeeds and @reads(file) { file.has_lists(result, first, end) }
  }

  @read_run(@header.first_list() + first, @header.first_list() + end)
}
