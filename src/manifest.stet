// The manifest lists an index's segments, and which pictures in each are hidden or outdated. Saving
// it is what commits a change.

import bytes { Bytes }
import ./marks { Marks }
import ./number_set { NumberSet }
import ./segment_file { Header }

pub data Entry {
  file: Size,
  header: Header,
  hidden: NumberSet,
  outdated: NumberSet,  // what retagged and deleted pictures have left here, hidden or not
} where hidden.size == header.pictures and outdated.size == header.pictures

// Nothing in it is hidden or outdated.
pub fn Entry.new(file: Size, header: Header) -> Entry {
  Entry {
    file,
    header,
    hidden: NumberSet.new(header.pictures),
    outdated: NumberSet.new(header.pictures),
  }
}

// Whether searches see the picture with this number.
pub spec fn Entry.shows(self, number: Int) -> Bool {
  0 <= number < @header.pictures and not @hidden.has(number) and not @outdated.has(number)
}

pub Entry is Bytes {
  version = 3
  fn upgrade(take old: EntryV2) -> Entry {
    Entry {
      file: old.file,
      header: old.header,
      outdated: NumberSet.new(old.header.pictures),
      hidden: take old.hidden,
    }
  }
}

data EntryV2 { file: Size, header: Header, hidden: NumberSet } where hidden.size == header.pictures

pub EntryV2 is Bytes {
  version = 2
  fn upgrade(take old: EntryV1) -> EntryV2 {
    EntryV2 { file: old.file, header: old.header, hidden: NumberSet.marked(take old.hidden) }
  }
}

data EntryV1 { file: Size, header: Header, hidden: Marks } where hidden.size == header.pictures

pub EntryV1 is Bytes

pub data Manifest {
  entries: List<Entry> = [],  // oldest first
  next_file: Size = 1,        // A number that a manifest has listed is never used again.
}

pub Manifest is Bytes { is_saved = true }

pub fn Manifest.files(self) -> List<Size> { @entries.map(entry => entry.file) }

// Tells a segment from any other. Marking its pictures doesn't change it.
pub data SegmentKey { file: Size, header: Header }

pub fn keys_of(entries: [Entry]) -> List<SegmentKey> {
  entries.map(entry => SegmentKey { file: entry.file, header: entry.header })
}

// Where a segment's pictures start, with the segments end to end. A merge's claims about the lists
// and about the hidden marks both go by this.
pub spec fn offset_of(segments: [SegmentKey], segment: Int) -> Int {
  require 0 <= segment <= segments.size
  claim result >= 0

  if segment == 0 {
    0
  } else {
    offset_of(segments, segment - 1) + segments[segment - 1].header.pictures
  }
}

pub proof fn offsets_ascend(segments: [SegmentKey], later: Int) {
  require 0 <= later <= segments.size
  claim every segment in 0..later {
    offset_of(segments, segment) + segments[segment].header.pictures <= offset_of(segments, later)
  }
}

pub type Mark = hidden | outdated

pub fn Entry.marked(self, mark: Mark) -> read NumberSet {
  match mark {
    :hidden => @hidden
    :outdated => @outdated
  }
}

// These are the segments' marks of one kind, end to end.
pub spec fn are_joined(marks: Marks, entries: [Entry], mark: Mark) -> Bool {
  marks.size == offset_of(keys_of(entries), entries.size) and every at, entry in entries {
    every number in 0..entry.header.pictures {
      marks.has(offset_of(keys_of(entries), at) + number) == entry.marked(mark).has(number)
    }
  }
}

pub fn joined_marks(entries: [Entry], mark: Mark) -> Marks {
  claim are_joined(result, entries, mark)

  spec keys = keys_of(entries)
  var joined = Marks.new(0)
  for done, next in entries {
    invariant joined.size == offset_of(keys, done)
    invariant every at in 0..done {
      every number in 0..entries[at].header.pictures {
        joined.has(offset_of(keys, at) + number) == entries[at].marked(mark).has(number)
      }
    }

    proof offsets_ascend(keys, done)
    joined.append(next.marked(mark).marks())
  }

  joined
}
