// Segments for the other tests to use.

import ./plain_segment { Segment }

// There are only a few, so that generated pictures often share them.
pub table Tag {
  cat
  dog
  ink
  oil
  sky
}

// The IDs are distinct, and out of order.
pub fn id_at(position: Int) -> u64 { u64(position * 7919 % 100_003) }

pub fn segment_of(pictures: [List<Tag>], first_position: Int = 0) -> Segment {
  var segment = Segment.new()
  for at, tags in pictures {
    segment.add(id_at(first_position + at), tags.map(tag => tag.name))
  }

  segment
}

// The picture at each position has the tag "by3" if 3 divides the position, and so on.
pub fn multiples(count: Int, tags: Int) -> Segment {
  var segment = Segment.new()
  for at in 0..count {
    names = List.filled_by(tags, n => n + 1).filter(n => at % n == 0).map(n => "by{n}")
    segment.add(id_at(at), names.map(name => name[..]))
  }

  segment
}
