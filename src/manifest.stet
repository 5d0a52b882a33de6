// The manifest lists an index's segments, and which pictures in each are hidden. Saving it is what
// commits a change.

import bytes { Bytes }
import ./marks { Marks }
import ./segment_file { Header }

pub data Entry { file: Size, header: Header, hidden: Marks } where hidden.size == header.pictures

pub data Manifest {
  entries: List<Entry> = [],  // oldest first
  next_file: Size = 1,        // A number that a manifest has listed is never used again.
}

pub Manifest is Bytes { is_saved = true }

pub fn Manifest.files(self) -> List<Size> { @entries.map(entry => entry.file) }
