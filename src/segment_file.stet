// A segment on disk is a record file, whose records are:
//
//   the header
//   the chunks of IDs, in ascending order
//   the tags in sorted order, 64 to a record, each after its size
//   the posting list of each tag, in the same order
//   the chunks of ranks, unless each number is its own rank
//   the shortcuts, in chunks like those of ranks, if there are ranks and many pictures
//
// So a search reads a few records of tags, its own lists, and the chunks that have its results.
//
// A picture's number leads to its rank, and its rank to its ID. The parts in segment_file/ write
// the file, and read its IDs, ranks and tags.
//
// A file of version 1 has no ranks, and has its IDs in the order of their numbers.

part segment_file/writing, segment_file/ids, segment_file/ranks, segment_file/tags
part segment_file/stored, proofs/segment_file

import bytes { Bytes }
import cursor
import io
import leb128
import parallel
import sorted/numbers
import ./gaps { Malformed }
import ./handle { Handle }
import ./number_map { Id, chunk_size }
import ./postings { Number }
import ./ranks { Rank }
import ./record_file { Fingerprint, Part, Run, Table, records_of, size_of }
import ./shortcuts
import ./terms { after_varint, ascends, has_varint }

// A picture's number has 32 bits.
pub const max_pictures = 1 << 32

// A segment would have more than `max_pictures`.
pub data TooManyPictures {}

const group_size = 64

// A core encodes this many chunks at a time, and no more than this many are read at once.
const run_chunks = 16

// With fewer pictures, reading all the ranks is as quick as taking shortcuts.
const least_for_shortcuts = 64 * chunk_size

// What a segment holds. The manifest has a copy, by which it knows the segment's file.
pub data Header {
  pictures: Size,
  tags: Size,
  lowest_id: Id,
  highest_id: Id,
  fingerprint: Fingerprint? = none,  // of the other records, unless an earlier program wrote them
}

pub Header is Bytes { is_saved = true }

pub fn Header.chunks(self) -> Size { @pictures.ceil_div(chunk_size) }
fn Header.first_group(self) -> Size { 1 + @chunks() }
fn Header.first_list(self) -> Size { @first_group() + @tags.ceil_div(group_size) }
fn Header.first_ranks(self) -> Size { @first_list() + @tags }

fn Header.first_shortcuts(self) -> Size { @first_ranks() + @chunks() }

fn Header.shortcuts(self) -> Size {
  if @pictures < least_for_shortcuts { 0 } else { shortcuts.count(@pictures) }
}

fn size_of_chunk(chunk: Size, total: Size) -> Size { min(chunk_size, total - chunk * chunk_size) }

pub type Reader { records: record_file.Reader, pub readonly header: Header }

// Fails unless the file has the header that's expected.
pub fn Reader.of(take file: Handle<io.File>, header: Header) -> Reader {
  from file

  records = record_file.Reader.of(file)
  if bytes.try_decode<Header>(records.read(0)) != header { fail records.damaged() }
  if header.pictures > max_pictures or header.tags > records.count { fail records.damaged() }

  with_ranks = header.first_shortcuts() + header.shortcuts().ceil_div(chunk_size)
  if records.count != header.first_ranks()
      and (records.version == 1 or records.count != with_ranks) {
    fail records.damaged()
  }

  Reader { records, header }
}

pub fn Reader.file_size(self) -> Size { @records.size }
pub fn Reader.damaged(self) -> record_file.Damaged { @records.damaged() }

pub fn Reader.has_ranks(self) -> Bool { @records.count > @header.first_ranks() }

// Returns the number and the ID of each of these pictures that's here, in the order of the numbers.
pub fn Reader.locate(self, ascending: [Id]) -> List<(Number, Id)> {
  claim every file: Stored {
    if succeeds and @reads(file) and terms.ids_ascend(ascending) { file.locates(ascending, result) }
  }

  ranked = @ids_to_ranks(ascending)
  if ranked.is_empty() or not @has_ranks() { return ranked }

  sought = ranked.map(((rank, _)) => rank)
  their_numbers = @ranks_to_numbers_by_walk(sought) else @ranks_to_numbers_by_scan(sought)
  found = List.filled_by(ranked.size, at => (their_numbers[at], ranked[at].1))
  prove every file: Stored {
    if @reads(file) and terms.ids_ascend(ascending) {
      have_ranks(their_numbers, sought, file) and file.locates(ascending, found)
    }
  }

  found.sorted()
}

fn Reader.read_run(self, first: Size, end: Size) -> Run {
  claim every file: Stored {
    if succeeds and @reads(file) { result.has_just(file.bytes, first, end) }
  }

  var run = Run.new()
  @records.read_run(@records.table(first, end), first, end, edit run)
  run
}

// Reads one record into the run, unless it's there already.
fn Reader.load(self, table: Table, position: Size, edit run: Run) {
  claim every file: Stored {
    if succeeds and @reads(file) and table.is_of(file.bytes) and (old run).is_of(file.bytes) {
      run.is_of(file.bytes)
    }
  }

  if not run.has(position) { @records.read_run(table, position, position + 1, edit run) }
}
