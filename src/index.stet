// What the commands do to an index.

import cores
import io
import ./blocks
import ./found { Found }
import ./hidden { Hidden }
import ./joined
import ./manifest { Entry }
import ./number_map { Id }
import ./postings { Number, Work }
import ./record_file { Damaged }
import ./search { Query, worth_sharing }
import ./segment_file { Encoded, Header, Reader, Stored }
import ./store { Store, segment_name }
import ./terms { ids_ascend }

pub type IdProblem = already_added(Id) | unknown(Id)

// Adds the pictures as a new segment. If any ID is taken, it adds none of them.
pub fn add(store: Store, encoded: Encoded, sorted_ids: [Id]) {
  // The other segments stay as they are, and so does what's hidden in them.
  claim before Store.save(_, now) {
    last Store.load returned was and was.entries.is_prefix_of(now.entries)
  }

  store.change((edit manifest) => {
    if sorted_ids.is_empty() { return }
    for entry in manifest.entries {
      if held_in(store, entry, sorted_ids).first() is some((_, id)) {
        fail IdProblem.already_added(id)
      }
    }

    file = store.save_segment(edit manifest, encoded)
    manifest.entries.push(Entry {
      file,
      header: encoded.header,
      hidden: Hidden.new(sorted_ids.size),
    })
  })
}

// The number and the ID of some of a segment's pictures.
type Held = List<(Number, Id)>

// Just these pictures have been hidden, or shown again.
spec fn marks_just(was: Entry, now: Entry, file: Stored, ids: [Id], is_hidden: Bool) -> Bool {
  now.file == was.file and now.header == was.header and every number in 0..was.header.pictures {
    now.hidden.has(number)
      == if ids.has(file.id_of(number)) { is_hidden } else { was.hidden.has(number) }
  }
}

// Hides the pictures, or shows them again. If any ID is unknown, it changes none of them.
pub fn set_hidden(store: Store, ids: [Id], is_hidden: Bool) {
  claim before Store.save(_, now) {
    last Store.load returned was
      and now.entries.size == was.entries.size
      and every at, entry in was.entries {
        every file: Stored {
          if store.holds(entry, file) { marks_just(entry, now.entries[at], file, ids, is_hidden) }
        }
      }
  }

  store.change((edit manifest) => {
    held = locate_all(store, manifest.entries, ids)
    spec was = manifest.entries
    for at in 0..held.size {
      invariant manifest.entries.size == was.size and manifest.entries[at..] == was[at..]
      invariant every done in 0..at {
        is_marked(was[done], manifest.entries[done], held[done], is_hidden)
      }

      mark(edit manifest.entries[at], held[at], is_hidden)
    }
  })
}

spec fn is_marked(was: Entry, now: Entry, held: Held, is_hidden: Bool) -> Bool {
  now.file == was.file and now.header == was.header and every number in 0..was.header.pictures {
    is_named = any picture in held { picture.0 == number }
    now.hidden.has(number) == if is_named { is_hidden } else { was.hidden.has(number) }
  }
}

fn mark(edit entry: Entry, held: Held, is_hidden: Bool) {
  claim is_marked(old entry, entry, held, is_hidden)

  entry.hidden.set(held.map(((number, _)) => number), is_hidden)
}

// Returns which of the pictures each segment has. It fails if one is in none of them.
fn locate_all(store: Store, entries: [Entry], ids: [Id]) -> List<Held> {
  claim if succeeds { result.size == entries.size }
  claim if succeeds {
    every id in ids {
      any held in result {
        any picture in held { picture.1 == id }
      }
    }
  }

  claim if succeeds {
    every at, held in result {
      every file: Stored {
        if store.holds(entries[at], file) { file.locates(ids, held) }
      }
    }
  }

  sorted_ids = Set.of(ids).keys().sorted()
  var all = List<Held>(), found = Set<Id>()
  prove ids_ascend(sorted_ids) and every id: Id { sorted_ids.has(id) == ids.has(id) }
  for done, entry in entries {
    invariant all.size == done and every at, held in all {
      every file: Stored {
        if store.holds(entries[at], file) { file.locates(ids, held) }
      }
    }

    held = held_in(store, entry, sorted_ids)
    for (_, id) in held { found.add(id) }
    all.push(held)
  }

  if ids.first_where(id => not found.has(id)) is some(id) { fail IdProblem.unknown(id) }
  all
}

// Returns the number and the ID of each of these pictures that's in the segment.
fn held_in(store: Store, entry: Entry, sorted_ids: [Id]) -> Held {
  claim every file: Stored {
    if succeeds and store.holds(entry, file) and ids_ascend(sorted_ids) {
      file.locates(sorted_ids, result)
    }
  }

  // New IDs are usually above all the old ones, and then no map has to be read.
  start = sorted_ids.partition_point(id => id < entry.header.lowest_id)
  end = sorted_ids.partition_point(id => id <= entry.header.highest_id)
  if start >= end { [] } else { store.open_segment(entry).locate(sorted_ids[start..end]) }
}

// The IDs ascend through all the parts, so that not even their order depends on the numbering.
pub fn find(store: Store, query: Query, limit: Int = worth_sharing) -> (List<Found>, Work) {
  (parts, work) = in_each_segment(store, limit, (reader, hidden, edit done) => {
    (reader.header, search.find(reader, hidden, query, edit done, limit))
  })

  (in_order(parts), work)
}

pub fn count(store: Store, query: Query, limit: Int = worth_sharing) -> (Int, Work) {
  (counts, work) = in_each_segment(store, limit, (reader, hidden, edit done) => {
    search.count(reader, hidden, query, edit done, limit)
  })

  (counts.sum(), work)
}

// Searches the segments in turn, until those so far show that the rest are worth sharing.
inline fn in_each_segment<T: Copy + Owned>(
  store: Store,
  limit: Int,
  look: concurrent fn(Reader, Hidden, edit Work) -> T fails io.Error | Damaged,
) -> (List<T>, Work) {
  store.view(manifest => {
    var results = List<T>(), work = Work {}, rest = manifest.entries[..]
    var searched = 0, left = rest.sum(entry => entry.header.pictures)
    while rest.first() is some(entry) {
      effort = F64(2 * blocks.capacity * work.unpacked) * F64(left) / F64(max(searched, 1))
      if rest.size > 1 and effort > F64(limit) { break }
      results.push(look(store.open_segment(entry), entry.hidden, edit work))
      (searched, left, rest) =
        (searched + entry.header.pictures, left - entry.header.pictures, rest[1..])
    }

    if rest.is_empty() { return (results, work) }
    shared = cores.map(rest, entry => {
      var done = Work {}
      (look(store.open_segment(entry), entry.hidden, edit done), done)
    })

    for (result, done) in take shared {
      results.push(result)
      work = Work { blocks: work.blocks + done.blocks, unpacked: work.unpacked + done.unpacked }
    }

    (results, work)
  })
}

// Usually each segment has its own range of IDs. Only those that overlap have to be sorted
// together.
fn in_order(take parts: List<(Header, Found)>) -> List<Found> {
  parts.sort_by(part => part.0.lowest_id)
  var groups = List<List<Found>>(), highest: Id? = none
  for (header, part) in take parts {
    if highest is some(id) and header.lowest_id <= id {
      groups[groups.size - 1].push(part)
    } else {
      groups.push([part])
    }

    highest = max(highest else 0, header.highest_id)
  }

  var ordered = List<Found>()
  for group in take groups {
    if group.size == 1 { ordered.append(group) } else { ordered.push(found.mixed(group)) }
  }

  ordered
}

pub data SegmentStats { name: Text, pictures: Size, hidden: Int, tags: Size, bytes: Size }

pub fn stats(store: Store) -> List<SegmentStats> {
  store.view(manifest => manifest.entries.map(entry => SegmentStats {
    name: segment_name(entry.file),
    pictures: entry.header.pictures,
    hidden: entry.hidden.count(),
    tags: entry.header.tags,
    bytes: store.open_segment(entry).file_size(),
  }))
}

// Reads the whole index, and fails if any of it is damaged.
pub fn check(store: Store) {
  store.view(manifest => {
    for entry in manifest.entries { _ = joined.digest_of(store, entry) }
  })
}
