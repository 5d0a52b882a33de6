// Segments and indexes for the other tests to use.

import ./changes
import ./found
import ./index_search
import ./number_map { Id }
import ./plain_segment { Segment }
import ./search { Query }
import ./segment_file
import ./store as stores { Store }

// There are only a few, so that generated pictures often share them.
pub table Tag {
  cat
  dog
  ink
  oil
  sky
}

// The IDs are distinct, and out of order.
pub fn id_at(position: Int) -> u64 { u64(position * 7919 % 100_003) }

pub fn segment_of(pictures: [List<Tag>], first_position: Int = 0) -> Segment {
  var segment = Segment.new()
  for at, tags in pictures {
    segment.add(id_at(first_position + at), tags.map(tag => tag.name))
  }

  segment
}

// The picture at each position has the tag "by3" if 3 divides the position, and so on.
pub fn multiples(count: Int, tags: Int) -> Segment {
  var segment = Segment.new()
  for at in 0..count {
    names = List.filled_by(tags, n => n + 1).filter(n => at % n == 0).map(n => "by{n}")
    segment.add(id_at(at), names.map(name => name[..]))
  }

  segment
}

const theme_tags = 12

// Even and odd IDs have different themes, so sorting them apart pays.
pub fn themed(ids: [Id]) -> Segment {
  var segment = Segment.new()
  for id in ids {
    tags = List.filled_by(theme_tags, n => "theme{id % 2}_{n}")
    segment.add(id, tags.map(tag => tag[..]))
  }

  segment
}

pub fn add(store: Store, segment: Segment) {
  changes.add(store, segment_file.encode(segment), segment.ids.sorted())
}

pub fn index_of(segments: [Segment], name: Str = "art") -> Store {
  from constants

  stores.create("./{name}")
  store = stores.open_to_edit("./{name}")
  for segment in segments { add(store, segment) }
  store
}

// It checks that counting agrees, and that the cores find the same.
pub fn ids_found(store: Store, wanted: List<Text> = []) -> List<Id> {
  query = Query(wanted)
  ids = found.ids_in(index_search.find(store, query).0)
  expect found.ids_in(index_search.find(store, query, limit: 0).0) == ids
  expect index_search.count(store, query, limit: 0).0 == ids.size
  ids
}
