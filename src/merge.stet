// Merges segments into one, and renumbers its pictures if that makes it smaller.
//
// The slow part, `prepare`, holds no lock, so pictures can be added and hidden while it runs. It
// never looks at what's hidden. `commit` takes that from the manifest as it is by then.

import ./bisection
import ./hidden { Hidden }
import ./manifest { Entry }
import ./marks { Marks }
import ./order { Order }
import ./postings
import ./ranks { NumberMap }
import ./rows { Rows, StoredList }
import ./segment_file { Encoded }
import ./segments { Segment }
import ./store { Store }

// Another merge has replaced some of this one's segments.
pub data Overtaken {}

// The bytes in a segment's whole file, and how many of them are posting lists and the number map.
pub data Sizes { total: Size, lists: Size, map: Size }

pub data Outcome { original: Sizes, reordered: Sizes, is_renumbered: Bool, saved: Size }

pub data Report { segments: Size, pictures: Size, outcome: Outcome }

// What a merge will write. It has an order only if it renumbers.
type Choice { segment: Segment, encoded: Encoded, order: Order?, outcome: Outcome }

type Prepared { sources: List<Size>, choice: Choice }

// Merges the newest segments, or else all of them. Returns none if the index is empty.
pub fn run(store: Store, newest: Size?) -> Report? {
  prepared = try prepare(store, newest)
  commit(store, prepared)
  Report {
    segments: prepared.sources.size,
    pictures: prepared.choice.segment.ids.size,
    outcome: prepared.choice.outcome,
  }
}

fn prepare(store: Store, newest: Size?) -> Prepared? {
  (sources, joined) = store.view(manifest => {
    entries = manifest.entries.last_items(newest else manifest.entries.size)
    var segment = Segment.new()
    for entry in entries { segment.append(store.open_segment(entry).read_segment()) }
    (entries.map(entry => entry.file), segment)
  })

  if sources.is_empty() { return none }
  order = Order.of(proposal_for(joined)) else panic("bisection places every picture once")
  Prepared { sources, choice: choose(joined, order) }
}

// Returns the old number for each new one.
pub fn proposal_for(segment: Segment) -> List<u32> {
  lists = segment.lists.map((_, list) => {
    var stored = List<u8>()
    postings.put(edit stored, list)
    stored
  })

  pictures = segment.ids.size
  var table = Rows.new(pictures, segment.lists.map((_, list) => list.size))
  stored =
    List.filled_by(lists.size, tag => StoredList { tag, offset: 0, pictures, bytes: lists[tag] })
  table.add(stored) catch _ { panic("the lists were just written") }

  old_ranks = NumberMap.of(segment.ids).ranks
  var numbers = List.filled_by(pictures, number => u32(number))
  for number, rank in old_ranks { numbers[rank] = u32(number) }
  bisection.propose(table, old_ranks).map(rank => numbers[rank])
}

// Encodes the segment in both orders, and keeps the new one only if its whole file is smaller.
fn choose(take joined: Segment, take proposed: Order) -> Choice {
  spec original_size = segment_file.encode(old joined).size()
  spec reordered_size = segment_file.encode((old joined).renumbered(old proposed)).size()
  claim result.order == if reordered_size < original_size { some(old proposed) } else { none }
  claim identical(
    result.segment,
    if result.order is some(order) { (old joined).renumbered(order) } else { old joined },
  )
  claim result.encoded == segment_file.encode(result.segment)
  claim result.outcome.is_renumbered == (result.order is not none)
  claim result.outcome.saved == original_size - result.encoded.size()

  // Whatever order is proposed, trying it never costs disk space.
  claim result.encoded.size() <= original_size

  renumbered = joined.renumbered(proposed)
  (original, reordered) = (segment_file.encode(joined), segment_file.encode(renumbered))
  saved = original.size() - reordered.size()
  outcome = Outcome {
    original: sizes(original),
    reordered: sizes(reordered),
    is_renumbered: saved > 0,
    saved: max(saved, 0),
  }

  if outcome.is_renumbered {
    Choice { segment: renumbered, encoded: reordered, order: proposed, outcome }
  } else {
    Choice { segment: joined, encoded: original, order: none, outcome }
  }
}

fn sizes(encoded: Encoded) -> Sizes {
  Sizes { total: encoded.size(), lists: encoded.list_bytes, map: encoded.map_bytes }
}

fn commit(store: Store, prepared: Prepared) {
  choice = prepared.choice
  store.change((edit manifest) => {
    files = manifest.files()
    start = files.find(prepared.sources[0]) else fail Overtaken {}
    end = start + prepared.sources.size
    if files.slice(start, end) != prepared.sources[..] { fail Overtaken {} }

    marks = manifest.entries[start..end].map(entry => entry.hidden.marks())
    hidden = Hidden.of(carry_hidden(marks, choice.order))
    file = store.save_segment(edit manifest, choice.encoded)
    entry = Entry { file, header: choice.encoded.header, hidden }

    // The sources are about to be removed, and then a slip in the encoder couldn't be undone.
    if store.open_segment(entry).read_segment() != choice.segment {
      panic("a merged segment reads back as it was written")
    }

    manifest.entries.replace_range(start, end, [entry])
  })
}

// Where a source's pictures start, with the sources end to end.
spec fn offset_of(sources: [Marks], source: Int) -> Int {
  sources[..source].sum(marks => marks.size)
}

spec fn new_number(order: Order?, number: Int) -> Int {
  if order is some(known) and known.new_numbers.get(number) is some(moved) { moved } else { number }
}

// Each picture is hidden under its new number exactly if it was under its old one.
fn carry_hidden(sources: [Marks], order: Order?) -> Marks {
  claim every source, marks in sources {
    every number in 0..marks.size {
      result.has(new_number(order, offset_of(sources, source) + number)) == marks.has(number)
    }
  }

  var joined = Marks.new(0)
  for done, next in sources {
    invariant joined.size == offset_of(sources, done)

    invariant every source in 0..done {
      every number in 0..sources[source].size {
        joined.has(offset_of(sources, source) + number) == sources[source].has(number)
      }
    }

    joined.append(next)
  }

  if order is some(known) { joined.renumbered(known) } else { joined }
}
