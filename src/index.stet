// What the commands do to an index.

import sorted/numbers
import ./manifest { Entry }
import ./number_map { Id }
import ./postings { Work }
import ./search { Query }
import ./segment_file
import ./segments { Segment }
import ./store { Store }

pub type IdProblem = already_added(Id)

// Adds the pictures as a new segment. If any ID is taken, it adds none of them.
pub fn add(store: Store, segment: Segment) {
  encoded = segment_file.encode(segment)
  sorted_ids = segment.ids.sorted()
  store.change((edit manifest) => {
    if sorted_ids.is_empty() { return }
    for entry in manifest.entries {
      each_held(store, entry, sorted_ids, (_, id) => fail IdProblem.already_added(id))
    }

    file = store.save_segment(edit manifest, encoded)
    manifest.entries.push(Entry { file, header: encoded.header })
  })
}

// Calls `visit` with the number and the ID of each of these pictures that's in the segment.
fn each_held<E>(store: Store, entry: Entry, sorted_ids: [Id], visit: fn(Size, Id) fails E) {
  // New IDs are usually above all the old ones, and then no map has to be read.
  start = sorted_ids.partition_point(id => id < entry.header.lowest_id)
  candidates = sorted_ids[start..].first_items(
    sorted_ids[start..].partition_point(id => id <= entry.header.highest_id)
  )

  if candidates.is_empty() { return }
  sought = Set.of(candidates)
  for number, id in store.open_segment(entry).read_ids() {
    if sought.has(id) { visit(number, id) }
  }
}

pub data Found { ids: List<Id> = [], work: Work = Work {} }

// The IDs are sorted, so that not even their order depends on the numbering.
pub fn find(store: Store, query: Query) -> Found {
  var found = Found {}
  for entry in store.load().entries {
    found.ids.append(search.find(store.open_segment(entry), query, edit found.work))
  }

  numbers.sort_u64s(edit found.ids)
  found
}
