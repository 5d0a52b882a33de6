// The commands that describe an index: `stats` and `check`.

import ./joined
import ./store { Store, segment_name }

// An outdated entry counts neither as a picture nor as hidden.
pub data SegmentStats {
  name: Text,
  pictures: Int,
  hidden: Int,
  outdated: Int,
  tags: Size,
  bytes: Size,
}

pub fn stats(store: Store) -> List<SegmentStats> {
  store.view((seen, manifest) => manifest.segments.map(segment => SegmentStats {
    name: segment_name(segment.file),
    pictures: segment.header.pictures - segment.outdated.count(),
    hidden: segment.outdated.union(segment.hidden).count() - segment.outdated.count(),
    outdated: segment.outdated.count(),
    tags: segment.header.tags,
    bytes: seen.open_segment(segment).file_size(),
  }))
}

// Reads the whole index, and fails if any of it is damaged.
pub fn check(store: Store) {
  store.view((seen, manifest) => {
    for segment in manifest.segments { _ = joined.digest_of(seen, segment) }
  })
}
