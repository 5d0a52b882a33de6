// The manifest as the last version without outdated entries had it.
data EarlierManifest { entries: List<SegmentInfoV2> = [], next_file: Size = 1 }

EarlierManifest is Bytes { is_saved = true }

const header = Header { pictures: 2, tags: 0, lowest_id: 1, highest_id: 2, fingerprint: [7; 8] }

test "an earlier version's manifest has nothing outdated, and keeps what's hidden" {
  var segment = SegmentInfo.new(1, header)
  segment.hidden.set([1], true)
  earlier = EarlierManifest {
    entries: [SegmentInfoV2 { file: 1, header, hidden: segment.hidden }],
    next_file: 2,
  }

  expect bytes.try_decode<Manifest>(bytes.encode(earlier))
    == Manifest { segments: [segment], next_file: 2 }
}

test "an earlier version can't read a manifest that has outdated entries" {
  var segment = SegmentInfo.new(1, header)
  segment.outdated.set([1], true)
  saved = bytes.encode(Manifest { segments: [segment], next_file: 2 })
  expect bytes.try_decode<EarlierManifest>(saved) is none
}
