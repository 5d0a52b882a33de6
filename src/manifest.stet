// The manifest lists an index's segments, and which pictures in each are hidden. Saving it is what
// commits a change.

import bytes { Bytes }
import ./hidden { Hidden }
import ./marks { Marks }
import ./segment_file { Header }

pub data Entry { file: Size, header: Header, hidden: Hidden } where hidden.size == header.pictures

pub Entry is Bytes {
  version = 2
  fn upgrade(take old: EntryV1) -> Entry {
    Entry { file: old.file, header: old.header, hidden: Hidden.marked(take old.hidden) }
  }
}

data EntryV1 { file: Size, header: Header, hidden: Marks } where hidden.size == header.pictures

pub EntryV1 is Bytes

pub data Manifest {
  entries: List<Entry> = [],  // oldest first
  next_file: Size = 1,        // A number that a manifest has listed is never used again.
}

pub Manifest is Bytes { is_saved = true }

pub fn Manifest.files(self) -> List<Size> { @entries.map(entry => entry.file) }
