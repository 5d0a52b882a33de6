// The manifest lists an index's segments. Saving it is what commits a change.

import bytes { Bytes }
import ./segment_file { Header }

pub data Entry { file: Size, header: Header }

pub data Manifest {
  entries: List<Entry> = [],  // oldest first
  next_file: Size = 1,        // A number that a manifest has listed is never used again.
}

pub Manifest is Bytes { is_saved = true }
