import system { FakeDisk }

with Fs, Disk, FileInfo, FileControl = FakeDisk.new()

const samples: List<List<u8>> = [[1, 2, 3], [], [0, 0], [9]]

fn read_back(bytes: [u8]) -> List<List<u8>> {
  Fs.files["records"] = bytes
  reader = Reader.of(:owned(io.open("records")))
  List.filled_by(reader.count, position => reader.read(position))
}

fn read_as_run(bytes: [u8]) -> List<List<u8>> {
  Fs.files["records"] = bytes
  reader = Reader.of(:owned(io.open("records")))
  var run = Run.new()
  reader.read_run(reader.table(0, reader.count), 0, reader.count, edit run)
  List.filled_by(reader.count, position => copy run.record(position))
}

test "records read back" (records: List<List<u8>>) {
  expect read_back(encode(records)) == records and read_as_run(encode(records)) == records
}

test "one version can't pass for the other" {
  var bytes = encode(samples)
  bytes[magic.size] = 1
  expect read_back(bytes) fails Damaged { .. }
}

test "a flip of any bit is noticed" {
  for at in 0..encode(samples).size {
    for bit in 0..8 {
      var bytes = encode(samples)
      bytes[at] ^= u8(1) << bit
      expect read_back(bytes) fails Damaged { file: "records" }
      expect read_as_run(bytes) fails Damaged { file: "records" }
    }
  }
}

test "a file that's too short or too long is noticed" {
  bytes = encode(samples)
  for size in 0..bytes.size { expect read_back(bytes[..size]) fails Damaged { .. } }
  expect read_back(bytes + [0]) fails Damaged { .. }
}
