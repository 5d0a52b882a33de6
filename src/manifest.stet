// The manifest lists an index's segments, and which entries in each are hidden or outdated. Saving
// it is what commits a change.

import bytes { Bytes }
import ./marks { Marks }
import ./number_set { NumberSet }
import ./segment_file { Header }

// What the manifest says about one segment. An *entry* is one picture's ID and tags in a segment.
pub data SegmentInfo {
  file: Size,
  header: Header,
  hidden: NumberSet,
  outdated: NumberSet,  // what retagged and deleted pictures have left here, hidden or not
} where hidden.size == header.pictures and outdated.size == header.pictures

// Nothing in it is hidden or outdated.
pub fn SegmentInfo.new(file: Size, header: Header) -> SegmentInfo {
  SegmentInfo {
    file,
    header,
    hidden: NumberSet.new(header.pictures),
    outdated: NumberSet.new(header.pictures),
  }
}

// Whether searches see the picture with this number.
pub spec fn SegmentInfo.shows(self, number: Int) -> Bool {
  0 <= number < @header.pictures and not @hidden.has(number) and not @outdated.has(number)
}

pub SegmentInfo is Bytes {
  version = 3
  fn upgrade(take old: SegmentInfoV2) -> SegmentInfo {
    SegmentInfo {
      file: old.file,
      header: old.header,
      outdated: NumberSet.new(old.header.pictures),
      hidden: take old.hidden,
    }
  }
}

data SegmentInfoV2 { file: Size, header: Header, hidden: NumberSet }
  where hidden.size == header.pictures

pub SegmentInfoV2 is Bytes {
  version = 2
  fn upgrade(take old: SegmentInfoV1) -> SegmentInfoV2 {
    SegmentInfoV2 { file: old.file, header: old.header, hidden: NumberSet.marked(take old.hidden) }
  }
}

data SegmentInfoV1 { file: Size, header: Header, hidden: Marks }
  where hidden.size == header.pictures

pub SegmentInfoV1 is Bytes

pub data Manifest {
  segments: List<SegmentInfo> = [],  // oldest first
  next_file: Size = 1,               // A number that a manifest has listed is never used again.
}

pub Manifest is Bytes {
  is_saved = true
  segments as "entries"  // the name that every version has saved
}

pub fn Manifest.files(self) -> List<Size> { @segments.map(segment => segment.file) }

// Tells a segment from any other. Marking its pictures doesn't change it.
pub data SegmentKey { file: Size, header: Header }

pub fn keys_of(segments: [SegmentInfo]) -> List<SegmentKey> {
  segments.map(segment => SegmentKey { file: segment.file, header: segment.header })
}

// Where a segment's pictures start, with the segments end to end. A merge's claims about the lists
// and about the hidden marks both go by this.
pub spec fn offset_of(keys: [SegmentKey], at: Int) -> Int {
  require 0 <= at <= keys.size
  claim result >= 0

  if at == 0 { 0 } else { offset_of(keys, at - 1) + keys[at - 1].header.pictures }
}

pub proof fn offsets_ascend(keys: [SegmentKey], later: Int) {
  require 0 <= later <= keys.size
  claim every at in 0..later {
    offset_of(keys, at) + keys[at].header.pictures <= offset_of(keys, later)
  }
}

pub type Mark = hidden | outdated

pub fn SegmentInfo.marked(self, mark: Mark) -> read NumberSet {
  match mark {
    :hidden => @hidden
    :outdated => @outdated
  }
}

// These are the segments' marks of one kind, end to end.
pub spec fn are_joined(marks: Marks, segments: [SegmentInfo], mark: Mark) -> Bool {
  marks.size == offset_of(keys_of(segments), segments.size) and every at, segment in segments {
    every number in 0..segment.header.pictures {
      marks.has(offset_of(keys_of(segments), at) + number) == segment.marked(mark).has(number)
    }
  }
}

pub fn joined_marks(segments: [SegmentInfo], mark: Mark) -> Marks {
  claim are_joined(result, segments, mark)

  spec keys = keys_of(segments)
  var joined = Marks.new(0)
  for done, next in segments {
    invariant joined.size == offset_of(keys, done)
    invariant every at in 0..done {
      every number in 0..segments[at].header.pictures {
        joined.has(offset_of(keys, at) + number) == segments[at].marked(mark).has(number)
      }
    }

    proof offsets_ascend(keys, done)
    joined.append(next.marked(mark).marks())
  }

  joined
}
