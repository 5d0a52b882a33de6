// Merges segments into one.
//
// The slow part, `prepare`, holds no lock, so pictures can be added and hidden while it runs. It
// never looks at what's hidden. `commit` takes that from the manifest as it is by then.

import ./manifest { Entry }
import ./marks { Marks }
import ./segment_file { Encoded }
import ./segments { Segment }
import ./store { Store }

// Another merge has replaced some of this one's segments.
pub data Overtaken {}

pub data Report { segments: Size, pictures: Size }

type Prepared { sources: List<Size>, encoded: Encoded }

// Merges the newest segments, or else all of them. Returns none if the index is empty.
pub fn run(store: Store, newest: Size?) -> Report? {
  prepared = try prepare(store, newest)
  commit(store, prepared)
  Report { segments: prepared.sources.size, pictures: prepared.encoded.header.pictures }
}

fn prepare(store: Store, newest: Size?) -> Prepared? {
  (sources, joined) = store.view(manifest => {
    entries = manifest.entries.last_items(newest else manifest.entries.size)
    var segment = Segment.new()
    for entry in entries { segment.append(store.open_segment(entry).read_segment()) }
    (entries.map(entry => entry.file), segment)
  })

  if sources.is_empty() { return none }
  Prepared { sources, encoded: segment_file.encode(joined) }
}

fn commit(store: Store, prepared: Prepared) {
  store.change((edit manifest) => {
    files = manifest.files()
    start = files.find(prepared.sources[0]) else fail Overtaken {}
    end = start + prepared.sources.size
    if files.slice(start, end) != prepared.sources[..] { fail Overtaken {} }

    var hidden = Marks.new(0)
    for source in manifest.entries[start..end] { hidden.append(source.hidden) }
    file = store.save_segment(edit manifest, prepared.encoded)
    manifest.entries.replace_range(start, end, [
      Entry { file, header: prepared.encoded.header, hidden },
    ])
  })
}
