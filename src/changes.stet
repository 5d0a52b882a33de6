// The commands that change an index's pictures.

import ./locating { Held, has_none, is_hidden_picture, is_named, is_picture }
import ./manifest { Mark, SegmentInfo }
import ./number_map { Id }
import ./segment_file { Encoded, Stored }
import ./store { Store }
import ./terms { ids_ascend }

// Adds the pictures as a new segment. If any ID is taken, it adds none of them.
pub fn add(store: Store, encoded: Encoded, sorted_ids: [Id]) {
  proved require ids_ascend(sorted_ids)

  // The other segments stay as they are, and so does what's hidden in them.
  claim before Store.save(_, now) {
    last Store.load returned was and was.segments.is_prefix_of(now.segments)
  }

  // It saves nothing if a picture in any segment has one of these IDs.
  claim before Store.save_segment(_, _, _) {
    last Store.load returned was and has_none(store, was.segments, sorted_ids)
  }

  // It only succeeds once it has saved the segment, and listed it with every picture visible.
  claim if succeeds { Store.save returned _ }
  claim before Store.save(_, now) {
    sorted_ids.is_empty()
      or any Store.save_segment(_, _, saved) returned file {
        saved == encoded
          and now.segments.last() is some(segment)
          and segment.file == file
          and segment.header == encoded.header
          and every number in 0..segment.header.pictures { segment.shows(number) }
      }
  }

  store.change((edit manifest) => {
    if sorted_ids.is_empty() { return }
    locating.refuse_taken(store, manifest.segments, sorted_ids)
    file = store.save_segment(edit manifest, encoded)
    manifest.segments.push(SegmentInfo.new(file, encoded.header))
  })
}

// Just these pictures have been hidden, or shown again.
spec fn hides_just(
  was: SegmentInfo,
  now: SegmentInfo,
  file: Stored,
  ids: [Id],
  is_hidden: Bool,
) -> Bool {
  now.file == was.file
    and now.header == was.header
    and now.outdated == was.outdated
    and every number in 0..was.header.pictures {
      now.hidden.has(number)
        == if is_named(was, file, ids, number) { is_hidden } else { was.hidden.has(number) }
    }
}

// Hides the pictures, or shows them again. If any ID is unknown, it changes none of them.
pub fn set_hidden(store: Store, ids: [Id], is_hidden: Bool) {
  claim if succeeds { Store.save returned _ }
  claim before Store.save(_, now) {
    last Store.load returned was
      and now.segments.size == was.segments.size
      and every at, segment in was.segments {
        every file: Stored {
          if store.holds(segment, file) {
            hides_just(segment, now.segments[at], file, ids, is_hidden)
          }
        }
      }
  }

  store.change((edit manifest) => {
    held = locating.locate_or_refuse(store, manifest.segments, ids)
    mark_each(edit manifest.segments, held, :hidden, is_hidden)
  })
}

// Just these pictures' entries have become outdated, in each segment of `was`.
spec fn outdates_just(store: Store, was: [SegmentInfo], now: [SegmentInfo], ids: [Id]) -> Bool {
  was.size <= now.size and every at, segment in was {
    now[at].file == segment.file
      and now[at].header == segment.header
      and now[at].hidden == segment.hidden
      and every file: Stored {
        not store.holds(segment, file) or every number in 0..segment.header.pictures {
          now[at].outdated.has(number)
            == (segment.outdated.has(number) or is_named(segment, file, ids, number))
        }
      }
  }
}

// Removes the pictures for good. If any ID is unknown, it removes none of them.
pub fn delete(store: Store, ids: [Id]) {
  claim if succeeds { Store.save returned _ }
  claim before Store.save(_, now) {
    last Store.load returned was
      and now.segments.size == was.segments.size
      and outdates_just(store, was.segments, now.segments, ids)
  }

  store.change((edit manifest) => {
    held = locating.locate_or_refuse(store, manifest.segments, ids)
    mark_each(edit manifest.segments, held, :outdated, true)
  })
}

pub type IfUnknown = refuse | add

// Carries out both `retag` and `add --replace`. The pictures go in a new segment, and take the
// place of those with the same IDs. An unknown ID either stops it from changing anything, or
// becomes a new picture. Returns how many were new.
pub fn put_pictures(
  store: Store,
  encoded: Encoded,
  sorted_ids: [Id],
  if_unknown: IfUnknown,
) -> Size {
  // One manifest has both the old entries outdated and the new ones listed, so that no search sees
  // both or neither.
  claim if succeeds { Store.save.calls.size == 1 }
  claim before Store.save(_, now) {
    last Store.load returned was
      and now.segments.size == was.segments.size + Int(not sorted_ids.is_empty())
      and outdates_just(store, was.segments, now.segments, sorted_ids)
  }

  // Each picture in the saved segment is hidden exactly if it was before, and none is outdated.
  claim before Store.save(_, now) {
    sorted_ids.is_empty()
      or last Store.load returned was
        and any Store.save_segment(_, _, saved) returned file {
          saved == encoded
            and now.segments.last() is some(segment)
            and segment.file == file
            and segment.header == encoded.header
            and hides_as_before(store, was.segments, segment, sorted_ids)
        }
  }

  // It counts just the IDs that no picture had, and only adds any if it's asked to.
  claim if succeeds {
    last Store.load returned was and every files: List<Stored> {
      if store.holds_all(was.segments, files) {
        result == sorted_ids.count(id => not is_picture(was.segments, files, id))
      }
    }
  }

  claim if succeeds and if_unknown is :refuse { result == 0 }

  var added: Size = 0
  store.change((edit manifest) => {
    if sorted_ids.is_empty() { return }
    located = locating.survey(store, manifest.segments, sorted_ids)
    if if_unknown is :refuse { locating.refuse_unknown(located.unknown) }
    mark_each(edit manifest.segments, located.held, :outdated, true)
    file = store.save_segment(edit manifest, encoded)
    segment = with_hidden(store, SegmentInfo.new(file, encoded.header), located.hidden_ids)
    manifest.segments.push(segment)
    added = located.unknown.size
  })

  added
}

spec fn hides_as_before(store: Store, was: [SegmentInfo], segment: SegmentInfo, ids: [Id]) -> Bool {
  (every number in 0..segment.header.pictures { not segment.outdated.has(number) })
    and every files: List<Stored>, file: Stored {
      not (store.holds_all(was, files) and store.holds(segment, file))
        or every number in 0..segment.header.pictures {
          id = file.id_of(number)
          segment.hidden.has(number) == (ids.has(id) and is_hidden_picture(was, files, id))
        }
    }
}

fn with_hidden(store: Store, take segment: SegmentInfo, ids: [Id]) -> SegmentInfo {
  claim if succeeds {
    result.file == segment.file
      and result.header == segment.header
      and result.outdated == segment.outdated
  }

  claim every file: Stored {
    if succeeds and store.holds(segment, file) { hides_just(segment, result, file, ids, true) }
  }

  held = locating.locate_or_refuse(store, [segment], ids)
  mark_in(edit segment, held[0], :hidden, true)
  segment
}

// Just these pictures have gained the mark, or lost it.
spec fn is_marked(
  was: SegmentInfo,
  now: SegmentInfo,
  held: Held,
  mark: Mark,
  is_set: Bool,
) -> Bool {
  now.file == was.file
    and now.header == was.header
    and (mark is :hidden or now.hidden == was.hidden)
    and (mark is :outdated or now.outdated == was.outdated)
    and every number in 0..was.header.pictures {
      is_held = any picture in held { picture.0 == number }
      now.marked(mark).has(number) == if is_held { is_set } else { was.marked(mark).has(number) }
    }
}

// Sets or clears the mark on the pictures that each segment holds.
fn mark_each(edit segments: [SegmentInfo], held: [Held], mark: Mark, is_set: Bool) {
  require held.size == segments.size
  claim every at, segment in segments {
    is_marked((old segments)[at], segment, held[at], mark, is_set)
  }

  for at, edit segment in segments {
    invariant every done in 0..at {
      is_marked((old segments)[done], segments[done], held[done], mark, is_set)
    }

    mark_in(edit segment, held[at], mark, is_set)
  }
}

fn mark_in(edit segment: SegmentInfo, held: Held, mark: Mark, is_set: Bool) {
  claim is_marked(old segment, segment, held, mark, is_set)

  numbers = held.map(((number, _)) => number)
  match mark {
    // allow(slow-guard): it only goes through the pictures that were named.
    :hidden => segment.hidden.set(numbers, is_set)
    // allow(slow-guard): so does this.
    :outdated => segment.outdated.set(numbers, is_set)
  }
}
