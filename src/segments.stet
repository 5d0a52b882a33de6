// A segment in memory: some pictures, and the posting lists of their tags.

import ./number_map { Id }
import ./postings { Number }

// A picture's number has 32 bits.
pub const max_pictures = 1 << 32

pub type Segment {
  pub readonly ids: List<Id> = [],                      // the ID of each number
  pub readonly lists: Map<Text, List<Number>> = Map(),  // the numbers that have each tag
}
  claim @ids.size <= max_pictures
  claim every _, list in @lists {
    every number in list { number < @ids.size }
  }

pub Segment is Equal

// A segment would have more than `max_pictures`.
pub data TooManyPictures {}

pub fn Segment.new() -> Segment { Segment {} }

// Returns none if a list has a number with no ID.
pub fn Segment.of(take ids: List<Id>, take lists: Map<Text, List<Number>>) -> Segment? {
  if ids.size > max_pictures { return none }
  if not lists.all((_, list) => list.all(number => number < ids.size)) { return none }
  Segment { ids, lists }
}

// Gives the picture the next number. A tag that's repeated counts once.
pub fn Segment.add(edit self, id: Id, tags: [Str]) {
  number = Number.of(@ids.size) else fail TooManyPictures {}
  @ids.push(id)
  for tag in tags {
    edit list = @lists.get_or_insert(tag, [])
    if list.last() != number { list.push(number) }
  }
}
