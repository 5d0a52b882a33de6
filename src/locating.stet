// Finds which segment has the picture with each ID, and under which number.

part proofs/locating

import ./manifest { SegmentInfo }
import ./number_map { Id }
import ./postings { Number }
import ./segment_file { Stored }
import ./store { Store }
import ./terms { ids_ascend }

pub type IdProblem = already_added(Id) | unknown(Id)

// The number and the ID of some of a segment's pictures.
pub type Held = List<(Number, Id)>

// Whether this number is one of these pictures, and not an outdated entry with the same ID.
pub spec fn is_named(segment: SegmentInfo, file: Stored, ids: [Id], number: Int) -> Bool {
  0 <= number < segment.header.pictures
    and ids.has(file.id_of(number))
    and not segment.outdated.has(number)
}

// The list has each of these pictures that's in the segment, and no other.
spec fn locates(segment: SegmentInfo, file: Stored, ids: [Id], held: [(Number, Id)]) -> Bool {
  (every picture in held {
    is_named(segment, file, ids, picture.0) and file.id_of(picture.0) == picture.1
  })
    and every number in 0..segment.header.pictures {
      not is_named(segment, file, ids, number) or any picture in held { picture.0 == number }
    }
}

spec fn locates_in_each(store: Store, segments: [SegmentInfo], ids: [Id], all: [Held]) -> Bool {
  all.size == segments.size and every at, held in all {
    every file: Stored {
      if store.holds(segments[at], file) { locates(segments[at], file, ids, held) }
    }
  }
}

pub spec fn is_picture(segments: [SegmentInfo], files: [Stored], id: Id) -> Bool {
  any at, segment in segments {
    at < files.size and any number: Number { is_named(segment, files[at], [id], number) }
  }
}

pub spec fn is_hidden_picture(segments: [SegmentInfo], files: [Stored], id: Id) -> Bool {
  any at, segment in segments {
    at < files.size and any number: Number {
      is_named(segment, files[at], [id], number) and segment.hidden.has(number)
    }
  }
}

// Returns which of the pictures each segment has.
fn locate(store: Store, segments: [SegmentInfo], ids: [Id]) -> List<Held> {
  claim never uses files except [files.read]
  claim if succeeds { locates_in_each(store, segments, ids, result) }

  sorted_ids = Set.of(ids).keys().sorted()
  var all = List<Held>()
  prove ids_ascend(sorted_ids) and every id: Id { sorted_ids.has(id) == ids.has(id) }
  for done, segment in segments {
    invariant all.size == done and every at, held in all {
      every file: Stored {
        if store.holds(segments[at], file) { locates(segments[at], file, ids, held) }
      }
    }

    all.push(held_in(store, segment, sorted_ids))
  }

  all
}

// Returns the number and the ID of each of these pictures that's in the segment.
fn held_in(store: Store, segment: SegmentInfo, sorted_ids: [Id]) -> Held {
  claim every file: Stored {
    if succeeds and store.holds(segment, file) and ids_ascend(sorted_ids) {
      locates(segment, file, sorted_ids, result)
    }
  }

  // New IDs are usually above all the old ones, and then no map has to be read.
  start = sorted_ids.partition_point(id => id < segment.header.lowest_id)
  end = sorted_ids.partition_point(id => id <= segment.header.highest_id)
  if start >= end { return [] }
  var held = store.open_segment(segment).locate(sorted_ids[start..end])
  held.retain(((number, _)) => not segment.outdated.contains(number))
  held
}

pub spec fn has_none(store: Store, segments: [SegmentInfo], ids: [Id]) -> Bool {
  every segment in segments {
    every file: Stored {
      not store.holds(segment, file) or locates(segment, file, ids, [])
    }
  }
}

pub fn refuse_taken(store: Store, segments: [SegmentInfo], sorted_ids: [Id]) {
  claim if succeeds and ids_ascend(sorted_ids) { has_none(store, segments, sorted_ids) }

  for segment in segments {
    if held_in(store, segment, sorted_ids).first() is some((_, id)) {
      fail IdProblem.already_added(id)
    }
  }
}

// Like `locate`, but it fails if one of the pictures is in no segment.
pub fn locate_or_refuse(store: Store, segments: [SegmentInfo], ids: [Id]) -> List<Held> {
  claim never uses files except [files.read]
  claim if succeeds { locates_in_each(store, segments, ids, result) }
  claim if succeeds {
    every id in ids {
      any held in result {
        any picture in held { picture.1 == id }
      }
    }
  }

  held = locate(store, segments, ids)
  refuse_unknown(unknown_among(ids, held))
  held
}

pub fn refuse_unknown(unknown: [Id]) {
  if unknown.first() is some(id) { fail IdProblem.unknown(id) }
}

spec fn is_held(all: [Held], id: Id) -> Bool {
  any held in all {
    any picture in held { picture.1 == id }
  }
}

// Returns the IDs that no segment holds, in the order that they were given.
fn unknown_among(ids: [Id], all: [Held]) -> List<Id> {
  claim result == ids.filter(id => not is_held(all, id))

  var found = Set<Id>()
  for done, held in all {
    invariant every id: Id { found.has(id) == is_held(all[..done], id) }

    for (_, id) in held { found.add(id) }
  }

  ids.filter(id => not found.has(id))
}

// Where some pictures are, which of them are hidden, and which of the IDs are no picture's.
pub data Survey { held: List<Held>, hidden_ids: List<Id>, unknown: List<Id> }

pub fn survey(store: Store, segments: [SegmentInfo], ids: [Id]) -> Survey {
  claim if succeeds { locates_in_each(store, segments, ids, result.held) }
  claim every files: List<Stored> {
    if succeeds and store.holds_all(segments, files) {
      every id: Id {
        result.hidden_ids.has(id) == (ids.has(id) and is_hidden_picture(segments, files, id))
      }
    }
  }

  claim every files: List<Stored> {
    if succeeds and store.holds_all(segments, files) {
      result.unknown.size == ids.count(id => not is_picture(segments, files, id))
    }
  }

  held = locate(store, segments, ids)
  var hidden_ids = List<Id>()
  for at, segment in segments { hidden_ids.append(hidden_in(segment, held[at])) }

  prove every files: List<Stored> {
    if store.holds_all(segments, files) {
      every id: Id {
        hidden_ids.has(id) == (ids.has(id) and is_hidden_picture(segments, files, id))
      }
    }
  } by {
    hidden_ones_are_held(segments, files, ids, held, hidden_ids)
  }

  unknown = unknown_among(ids, held)
  prove every files: List<Stored> {
    if store.holds_all(segments, files) {
      unknown.size == ids.count(id => not is_picture(segments, files, id))
    }
  } by {
    pictures_are_held(segments, files, ids, held)
    count_same(ids, id => not is_held(held, id), id => not is_picture(segments, files, id))
  }

  Survey { held, hidden_ids, unknown }
}

fn hidden_in(segment: SegmentInfo, held: Held) -> List<Id> {
  claim every id: Id {
    result.has(id) == any picture in held { picture.1 == id and segment.hidden.has(picture.0) }
  }

  var ids = List<Id>()
  for (number, id) in held {
    if segment.hidden.contains(number) { ids.push(id) }
  }

  ids
}
