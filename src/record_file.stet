// A file of records that never changes. Any record can be read by itself, and has its own checksum.
//
//   8 bytes   "PICTAG", a zero and the format's version
//   8 bytes   where the first record starts
//   12 each   a record's CRC-32C, and where it ends, which is where the next one starts
//   the rest  the records
//
// Numbers are little-endian. A checksum covers the record's position too, so that one record can't
// pass for another.

import crc
import io

const magic: [u8; 8] = ['P', 'I', 'C', 'T', 'A', 'G', 0, 1]
const head_size = 16
const entry_size = 12

// A file is missing, or doesn't hold what was written to it.
pub data Damaged { file: Text }

pub type Reader { file: io.File, pub readonly size: Size, pub readonly count: Size }

pub fn encode(records: [List<u8>]) -> List<u8> {
  var out = List<u8>(), end = head_size + entry_size * records.size
  out.reserve_exact(end + records.sum(record => record.size))
  out.extend(magic)
  out.put_le64(u64(end))
  for position, record in records {
    end += record.size
    out.put_le32(checksum(position, record))
    out.put_le64(u64(end))
  }

  for record in records { out.extend(record) }
  out
}

fn checksum(position: Int, record: [u8]) -> u32 {
  crc.crc32c(crc.crc32c(0, u64(position).le_bytes()), record)
}

pub fn Reader.of(take file: io.File) -> Reader {
  damaged = Damaged { file: file.name }
  size = file.size()
  head = file.read_exact(0, head_size) else fail damaged
  table_end = head.load_le64(8)
  if not head.starts_with(magic) or table_end < head_size or table_end > size { fail damaged }

  last_end = file.read_exact(Int(table_end) - 8, 8) else fail damaged
  if last_end.load_le64(0) != size { fail damaged }
  Reader { file, size, count: (Int(table_end) - head_size) / entry_size }
}

pub fn Reader.read(self, position: Size) -> List<u8> {
  if position >= @count { fail @damaged() }
  entry = @file.read_exact(8 + entry_size * position, 8 + entry_size) else fail @damaged()
  (start, end) = (entry.load_le64(0), entry.load_le64(entry_size))
  if start > end or end > @size { fail @damaged() }

  record = @file.read_exact(Int(start), Int(end - start)) else fail @damaged()
  if checksum(position, record) != entry.load_le32(8) { fail @damaged() }
  record
}

pub fn Reader.damaged(self) -> Damaged { Damaged { file: @file.name } }
