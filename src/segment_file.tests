import system { FakeDisk }
import ./samples

with Fs, Disk, FileInfo, FileControl = FakeDisk.new()

pub fn saved(segment: Segment) -> Reader {
  encoded = encode(segment)
  io.save("segment", encoded.file)
  Reader.of(io.open("segment"), encoded.header)
}

test "a segment reads back" (pictures: List<List<samples.Tag>>) {
  segment = samples.segment_of(pictures)
  expect saved(segment).read_segment() == segment
}

test "a segment reads back at the edges of a chunk and of a group" {
  segment = samples.multiples(each(1023, 1024, 1025), tags: each(63, 64, 65))
  expect saved(segment).read_segment() == segment
}

test "every tag is found, and no other" {
  segment = samples.multiples(300, tags: 300)
  reader = saved(segment)
  for tag, list in segment.lists {
    expect reader.find_list(tag) == encode_list(list)
    expect reader.find_list("{tag}!") is none
  }

  expect reader.find_list("") is none and reader.find_list("z") is none
}

test "another segment's file is refused" {
  _ = saved(samples.multiples(10, tags: 3))
  other = encode(samples.multiples(11, tags: 3))
  expect Reader.of(io.open("segment"), other.header) fails record_file.Damaged { .. }
}
