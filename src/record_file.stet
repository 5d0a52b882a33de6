// A file of records that never changes. Any record can be read by itself, and has its own checksum.
//
//   8 bytes   "PICTAG", a zero and the format's version
//   8 bytes   where the first record starts
//   12 each   a record's CRC-32C, and where it ends, which is where the next one starts
//   the rest  the records
//
// Numbers are little-endian. A checksum covers the record's position and the version too, so that
// one record can't pass for another.

part proofs/record_file

import crc
import io
import xxh
import ./handle { Handle }

// The versions differ only in what a segment keeps in its records.
pub type Version = Int where 1 <= it <= 2

const latest: Version = 2
const magic: [u8; 7] = ['P', 'I', 'C', 'T', 'A', 'G', 0]
const head_size = 16
const entry_size = 12

// A file is missing, or doesn't hold what was written to it.
pub data Damaged { file: Text }

// Some neighboring records of a file that's being made. Each core can fill a part of its own.
pub type Part { first: Size, pub readonly bytes: List<u8> = [], entries: List<Entry> = [] }
  claim @bytes.size == (@entries.last()?.end else 0)
  claim every at, entry in @entries {
    entry.end <= @bytes.size and (at == 0 or @entries[at - 1].end <= entry.end)
  }

data Entry { checksum: u32, end: Size }

pub Part is Equal

pub fn Part.at(first: Size) -> Part { Part { first } }

pub spec fn Part.records(self) -> List<List<u8>> {
  range_list(0, @entries.size).map(at => @record(at))
}

spec fn Part.record(self, at: Int) -> List<u8> {
  if 0 <= at < @entries.size {
    @bytes[if at == 0 { 0 } else { @entries[at - 1].end }..@entries[at].end]
  } else {
    []
  }
}

pub spec fn records_of(parts: [Part]) -> List<List<u8>> { parts.flat_map(part => part.records()) }

// Adds a record, whose bytes `put` appends.
pub inline fn Part.add(edit self, put: fn(edit List<u8>)) {
  claim (old @bytes).is_prefix_of(@bytes)
    and @records() == (old self).records() + [@bytes[old @bytes.size..]]

  start = @bytes.size
  put(edit @bytes)
  position = @first + @entries.size
  @entries.push(Entry { checksum: checksum(latest, position, @bytes[start..]), end: @bytes.size })
}

pub fn Part.of(first: Size, records: [List<u8>]) -> Part {
  claim result.records() == records

  var part = Part.at(first)
  for record in records { part.add((edit bytes) => bytes.extend(record)) }
  part
}

// How much it adds to a file.
pub fn Part.size(self) -> Size { entry_size * @entries.size + @bytes.size }

pub spec fn size_of(parts: [Part]) -> Int { parts.sum(part => part.size()) }

pub spec fn size_on_disk(parts: [Part]) -> Int { head_size + size_of(parts) }

pub fn file_size(parts: [Part]) -> Size { head_size + parts.sum(part => part.size()) }

// Tells some records from any others. As bytes, it takes the same room whatever its value.
pub type Fingerprint = [u8; 8]

pub fn fingerprint(parts: [Part]) -> Fingerprint {
  var hash = xxh.Xxh64.new()
  for part in parts {
    for entry in part.entries { hash.add(entry.checksum.le_bytes()) }
  }

  hash.digest().le_bytes()
}

// Passes the file's bytes to `add`, a piece at a time.
pub fn write<E>(parts: [Part], add: fn([u8]) fails E) {
  add(head_of(parts))
  for part in parts { add(part.bytes) }
}

// Returns all that comes before the first record.
fn head_of(parts: [Part]) -> List<u8> {
  claim result.size == head_size + entry_size * parts.sum(part => part.entries.size)
  claim has_bounds(result, bounds_of(parts), result.size)

  var head = List<u8>(), start = head_size + entry_size * parts.sum(part => part.entries.size)
  head.reserve_exact(start)
  head.extend(magic)
  head.push(u8(latest))
  head.put_le64(u64(start))
  spec first = start
  for done, part in parts {
    invariant has_bounds(head, bounds_of(parts[..done]), first)
      and start == first + bytes_of(parts[..done]).size

    if head.size != head_size + entry_size * part.first { panic("a file's parts are in order") }
    for at, entry in part.entries {
      invariant has_bounds(
        head,
        bounds_of(parts[..done]) + ends_of(part.entries[..at], start - first),
        first,
      )

      spec before = head
      head.put_le32(entry.checksum)
      head.put_le64(u64(start + entry.end))
      proof starts_stay(before, head)
    }

    start += part.bytes.size
  }

  head
}

pub fn encode(records: [List<u8>]) -> List<u8> {
  claim has_records(result, records)

  contents_of([Part.of(0, records)])
}

pub spec fn has_records(contents: [u8], records: [List<u8>]) -> Bool {
  version_in(contents) == latest
    and count_in(contents) == records.size
    and every position, record in records { record_in(contents, position) == record }
}

// Returns all that `write` passes on.
pub fn contents_of(parts: [Part]) -> List<u8> {
  claim if file_size(parts) returns size { result.size == size }
  claim result.size == size_on_disk(parts) and has_records(result, records_of(parts))

  var out = List<u8>()
  spec var pieces = 0
  write(parts, piece => {
    invariant out
      == if pieces == 0 {
        []
      } else {
        head_of(parts) + parts[..pieces - 1].flat_map(part => part.bytes)
      }

    out.extend(piece)
    spec pieces += 1
  })

  proof sizes_add_up(parts)
  proof file_has_records(head_of(parts), bounds_of(parts), bytes_of(parts), records_of(parts))
  out
}

fn checksum(version: Version, position: Int, record: [u8]) -> u32 {
  crc.crc32c(crc.crc32c(0, (u64(position) + (u64(version - 1) << 56)).le_bytes()), record)
}

pub type Reader {
  handle: Handle<io.File>,
  pub readonly version: Version,
  pub readonly size: Size,
  pub readonly count: Size,
}

fn Reader.file(self) -> read io.File { @handle.get() }

pub spec fn version_in(contents: [u8]) -> Int { byte_or_zero(contents, magic.size) }

pub spec fn count_in(contents: [u8]) -> Int { (start_in(contents, 0) - head_size) / entry_size }

pub spec fn record_in(contents: [u8], position: Int) -> List<u8> {
  (from, to) = (start_in(contents, position), start_in(contents, position + 1))
  if from <= to <= contents.size { contents[from..to] } else { [] }
}

spec fn start_in(contents: [u8], position: Int) -> Int {
  at = 8 + entry_size * position
  if 0 <= at <= contents.size - 8 { contents.load_le64(at) } else { 0 }
}

// Every read of the file so far has agreed with these contents.
pub spec fn Reader.holds(self, contents: [u8]) -> Bool { io.holds(@file().name, contents) }

pub spec fn Reader.name(self) -> Text { @file().name }

pub spec fn Reader.is_of(self, contents: [u8]) -> Bool {
  @version == version_in(contents) and @count == count_in(contents)
}

pub fn Reader.of(take handle: Handle<io.File>) -> Reader {
  claim every contents: List<u8> {
    if succeeds and result.holds(contents) { result.is_of(contents) }
  }

  file = handle.get()
  damaged = Damaged { file: file.name }
  size = file.size()
  head = file.read_exact(0, head_size) else fail damaged
  version = Version.of(head[magic.size]) else fail damaged
  table_end = head.load_le64(8)
  if not head.starts_with(magic) or table_end < head_size or table_end > size { fail damaged }

  last_end = file.read_exact(Int(table_end) - 8, 8) else fail damaged
  if last_end.load_le64(0) != size { fail damaged }
  Reader { handle, version, size, count: (Int(table_end) - head_size) / entry_size }
}

pub fn Reader.damaged(self) -> Damaged { Damaged { file: @file().name } }

pub fn Reader.read(self, position: Size) -> List<u8> {
  claim every contents: List<u8> {
    if succeeds and @holds(contents) { result == record_in(contents, position) }
  }

  table = @table(position, position + 1)
  (start, end) = @bounds(table, position, position + 1)
  record = @file().read_exact(start, end - start) else fail @damaged()
  if checksum(@version, position, record) != table.checksum(position) { fail @damaged() }
  record
}

// Where some neighboring records are. With it, any run of them takes just one read.
pub type Table { first: Size, entries: List<u8> }

pub spec fn Table.is_of(self, contents: [u8]) -> Bool {
  appears_at(contents, @entries, 8 + entry_size * @first)
}

pub fn Reader.table(self, first: Size, end: Size) -> Table {
  claim every contents: List<u8> {
    if succeeds and @holds(contents) { result.is_of(contents) }
  }

  if end > @count { fail @damaged() }
  entries = @file().read_exact(8 + entry_size * first, 8 + entry_size * (end - first))
  Table { first, entries: entries else fail @damaged() }
}

fn Table.start(self, position: Size) -> u64 { @entries.load_le64(entry_size * (position - @first)) }

fn Table.checksum(self, position: Size) -> u32 {
  @entries.load_le32(entry_size * (position - @first) + 8)
}

// Returns where the records start and end. That's only known to be right once they've been read.
pub fn Reader.bounds(self, table: Table, first: Size, end: Size) -> (Size, Size) {
  claim every contents: List<u8> {
    if succeeds and table.is_of(contents) {
      result.0 == start_in(contents, first) and result.1 == start_in(contents, end)
    }
  }

  (from, to) = (table.start(first), table.start(end))
  if from > to or to > @size { fail @damaged() }
  (Size(from), Size(to))
}

// Some neighboring records that have been read. It keeps its memory from one run to the next, since
// touching a new page costs more than reading one.
pub type Run { first: Size = 0, bounds: List<Size> = [0], buffer: List<u8> = [] }
  claim @bounds.first() == 0

pub fn Run.new() -> Run { Run {} }

pub fn Run.has(self, position: Size) -> Bool { 0 <= position - @first < @bounds.size - 1 }

pub fn Run.size(self) -> Size { @bounds.size - 1 }

pub fn Run.nth(self, at: Size) -> [u8] { @buffer[@bounds[at]..@bounds[at + 1]] }

pub fn Run.record(self, position: Size) -> [u8] { @nth(position - @first) }

pub spec fn Run.is_of(self, contents: [u8]) -> Bool {
  every at in 0..@bounds.size - 1 {
    @bounds[at] <= @bounds[at + 1] <= @buffer.size
      and @buffer[@bounds[at]..@bounds[at + 1]] == record_in(contents, @first + at)
  }
}

pub spec fn Run.has_just(self, contents: [u8], first: Int, end: Int) -> Bool {
  @is_of(contents) and @first == first and @bounds.size - 1 == max(end - first, 0)
}

// Puts the records from `first` up to `end` in the run, in place of those that it had.
pub fn Reader.read_run(self, table: Table, first: Size, end: Size, edit run: Run) {
  claim every contents: List<u8> {
    if succeeds and @holds(contents) and table.is_of(contents) {
      run.has_just(contents, first, end)
    }
  }

  (from, to) = @bounds(table, first, end)
  run.first = first
  run.bounds.truncate(1)
  run.buffer.grow_to(to - from, 0)
  if @file().read_at(from, edit run.buffer[..to - from]) != to - from { fail @damaged() }

  for position in first..end {
    invariant run.first == first and run.bounds.size == 1 + position - first and run.bounds[0] == 0
    invariant every contents: List<u8> {
      if @holds(contents) and table.is_of(contents) {
        run.is_of(contents) and from + run.bounds[position - first] == start_in(contents, position)
      }
    }

    (start, stop) = @bounds(table, position, position + 1)
    record = run.buffer[..to - from].slice(start - from, stop - from) else fail @damaged()
    if checksum(@version, position, record) != table.checksum(position) { fail @damaged() }
    run.bounds.push(stop - from)
  }
}
