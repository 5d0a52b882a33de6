import system { FakeDisk }
import ./changes
import ./plain_segment { Segment }
import ./samples { Tag, index_of }

with Fs, Disk, FileInfo, FileControl = FakeDisk.new()

// Reads all that remains of the index, in batches of a tag or two.
fn read_all(store: Store) -> Segment {
  joined = store.view((seen, manifest) => Joined.open(seen, manifest.segments, batch_bytes: 8))
  remaining = Remaining.of(store, joined)
  var lists = Map<Text, List<Number>>()
  for tags in remaining.batches {
    batch = remaining.read(store, tags)
    for tag in tags.first..tags.end {
      remaining.join(
        store,
        joined.lists(batch),
        tag,
        edit lists.get_or_insert(remaining.tags[tag], []),
      )
    }
  }

  map = remaining.read_map(store)
  expect map.ids.is_sorted() and remaining.tags == lists.keys().sorted()
  Segment.of(List.filled_by(remaining.pictures, number => map.id_of(number)), lists)
    else panic("it's whole")
}

test "what remains is the segment that the pictures that weren't deleted would make" (
  parts: List<List<(List<Tag>, Bool)>>,
) {
  var segments = List<Segment>(), deleted = List<Id>(), rest = Segment.new(), position = 0
  for pictures in parts.first_items(4) {
    segments.push(samples.segment_of(pictures.map(picture => picture.0), first_position: position))
    for (tags, is_deleted) in pictures {
      id = samples.id_at(position)
      if is_deleted { deleted.push(id) } else { rest.add(id, tags.map(tag => tag.name)) }
      position += 1
    }
  }

  store = index_of(segments)
  changes.delete(store, deleted)
  expect read_all(store) == rest
}
