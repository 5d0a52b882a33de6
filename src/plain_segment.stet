// A segment in memory: some pictures, and the posting lists of their tags.
//
// This is the plain model of adding, joining and renumbering. The commands never hold a segment in
// this form, and the tests compare their files with it.

import sorted/numbers
import ./number_map { Id }
import ./order { Order }
import ./postings { Number }
import ./segment_file { TooManyPictures, max_pictures }
import ./terms { ascends, is_in }

pub type Segment {
  pub readonly ids: List<Id> = [],                      // the ID of each number
  pub readonly lists: Map<Text, List<Number>> = Map(),  // the numbers that have each tag
}
  claim @ids.size <= max_pictures
  claim every _, list in @lists {
    every number in list { number < @ids.size }
  }

pub Segment is Equal

pub fn Segment.new() -> Segment { Segment {} }

// Returns none if a list has a number with no ID.
pub fn Segment.of(take ids: List<Id>, take lists: Map<Text, List<Number>>) -> Segment? {
  if ids.size > max_pictures { return none }
  if not lists.all((_, list) => list.all(number => number < ids.size)) { return none }
  Segment { ids, lists }
}

pub spec fn Segment.has_tag(self, number: Int, tag: Text) -> Bool { holds(@lists, tag, number) }

spec fn holds(lists: Map<Text, List<Number>>, tag: Text, number: Int) -> Bool {
  lists.get(tag) is some(list) and is_in(list, number)
}

// Gives the picture the next number. A tag that's repeated counts once.
pub fn Segment.add(edit self, id: Id, tags: [Str]) {
  number = Number.of(@ids.size) else fail TooManyPictures {}
  @ids.push(id)
  for tag in tags {
    edit list = @lists.get_or_insert(tag, [])
    if list.last() != number { list.push(number) }
  }
}

// Adds the other segment's pictures after these, in their order.
pub fn Segment.append(edit self, other: Segment) {
  claim fails == (old @ids.size + other.ids.size > max_pictures)
  claim if succeeds { @ids == old @ids + other.ids }
  claim if succeeds {
    every tag: Text, number: Int {
      @has_tag(number, tag)
        == ((old self).has_tag(number, tag) or other.has_tag(number - old @ids.size, tag))
    }
  }

  offset = @ids.size
  if offset + other.ids.size > max_pictures { fail TooManyPictures {} }
  @ids.extend(other.ids)
  for tag, list in other.lists {
    invariant every name: Text, number: Int {
      holds(@lists, name, number)
        == (holds(old @lists, name, number)
          or (not _rest.has(name) and holds(other.lists, name, number - offset)))
    }

    append_shifted(edit @lists.get_or_insert(tag, []), list, offset)
  }
}

fn append_shifted(edit list: List<Number>, more: [Number], offset: Size) {
  claim every number: Int {
    is_in(list, number) == (is_in(old list, number) or is_in(more, number - offset))
  }

  for number in more { list.push(Number(offset + number)) }
}

// Each picture keeps its ID and its tags under its new number.
pub fn Segment.renumbered(self, order: Order) -> Segment {
  require order.size() == @ids.size
  claim result.ids.size == @ids.size
  claim every number in 0..@ids.size { result.ids[number] == @ids[order.old_numbers[number]] }
  claim every tag: Text {
    every number in 0..@ids.size {
      result.has_tag(number, tag) == @has_tag(order.old_numbers[number], tag)
    }
  }

  var lists = Map<Text, List<Number>>()
  for tag, list in @lists {
    invariant every _, done in lists {
      every number in done { number < @ids.size }
    }

    invariant every name: Text {
      every number in 0..@ids.size {
        holds(lists, name, number)
          == (not _rest.has(name) and holds(@lists, name, order.old_numbers[number]))
      }
    }

    lists[tag] = renumbered_list(list, order)
  }

  Segment { ids: order.old_numbers.map(number => @ids[number]), lists }
}

pub fn renumbered_list(list: [Number], order: Order) -> List<Number> {
  proved require every number in list { number < order.size() }
  claim result.is_sorted() and every number in result { number < order.size() }
  claim if ascends(list) { ascends(result) }
  claim every number in 0..order.size() {
    is_in(result, number) == is_in(list, order.old_numbers[number])
  }

  var moved = list.map(number => order.new_numbers[number])
  numbers.sort_u32s(edit moved)
  moved
}
