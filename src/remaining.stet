// Reads joined segments without their outdated entries, and without the tags that only those had.
// A merge sees just what it would if they had never been added.

import cores
import ./joined { Batch, Joined, TagRange, are_by_tag, cover, is_listed }
import ./kept { Kept }
import ./manifest { offset_of }
import ./marks { Marks }
import ./number_map { Id }
import ./postings { Number, StoredList }
import ./ranks { NumberMap }
import ./segment_file { Stored }
import ./store { Store }

pub type Remaining {
  pub readonly joined: read Joined,
  pub readonly pictures: Size,
  pub readonly tags: List<Text>,         // in sorted order
  pub readonly places: List<Size>,       // where each of those is among the joined tags
  pub readonly batches: List<TagRange>,  // which cover the tags, in order
}
  claim @pictures == @joined.kept.count
  claim cover(@batches, @tags.size)
  claim @places.size == @tags.size and are_places(@places, 0, @joined.tags.size)
  claim every tag, place in @places {
    place < @joined.tags.size and @tags.get(tag) == @joined.tags[place]
  }

spec fn are_places(places: [Size], first: Int, end: Int) -> Bool {
  every later, place in places {
    first <= place < end and every at in 0..later { places[at] < place }
  }
}

pub spec fn Remaining.reads(self, store: Store, files: [Stored]) -> Bool {
  @joined.reads(store, files)
}

// The files' tags have their joined places, and no remaining picture has one that's left out.
pub spec fn Remaining.has_names(self, files: [Stored]) -> Bool {
  @joined.has_names(files) and every place in 0..@joined.tags.size {
    not is_used(@joined, files, place) or any each in @places { each == place }
  }
}

spec fn is_used(joined: Joined, files: [Stored], place: Int) -> Bool {
  any number: Number {
    joined.kept.has(number) and joined.has_tag(files, place, number)
  }
}

pub fn Remaining.of(store: Store, joined: Joined) -> Remaining {
  claim if succeeds { identical(result.joined, joined) }
  claim every files: List<Stored> {
    if succeeds and joined.reads(store, files) { result.has_names(files) }
  }

  joined.check_names(store)
  places = if joined.kept.dropped_count() == 0 {
    List<Size>.filled_by(joined.tags.size, place => place)
  } else {
    used_places(store, joined)
  }

  Remaining {
    joined,
    pictures: joined.kept.count,
    tags: places.map(place => joined.tags[place]),
    batches: batches_among(places, joined),
    places,
  }
}

// These are the places in the range of just the tags that a remaining picture has.
spec fn are_used(places: [Size], joined: Joined, files: [Stored], first: Int, end: Int) -> Bool {
  every place in first..end {
    is_used(joined, files, place) == any each in places { each == place }
  }
}

spec fn end_of(batches: [TagRange]) -> Int { batches.last()?.end else 0 }

fn used_places(store: Store, joined: Joined) -> List<Size> {
  claim if succeeds { are_places(result, 0, joined.tags.size) }
  claim every files: List<Stored> {
    if succeeds and joined.reads(store, files) and joined.has_names(files) {
      are_used(result, joined, files, 0, joined.tags.size)
    }
  }

  parts = cores.map(joined.batches, tags => used_among(store, joined, tags))
  prove parts.size == joined.batches.size
  prove every at, tags in joined.batches { are_places(parts[at], tags.first, tags.end) }
  prove every files: List<Stored> {
    if joined.reads(store, files) and joined.has_names(files) {
      every at, tags in joined.batches { are_used(parts[at], joined, files, tags.first, tags.end) }
    }
  }

  prove cover(joined.batches, joined.tags.size)
  var places = List<Size>()
  for at, part in parts {
    invariant are_places(places, 0, end_of(joined.batches[..at]))
    invariant every files: List<Stored> {
      if joined.reads(store, files) and joined.has_names(files) {
        are_used(places, joined, files, 0, end_of(joined.batches[..at]))
      }
    }

    places.extend(part)
  }

  places
}

fn used_among(store: Store, joined: Joined, tags: TagRange) -> List<Size> {
  claim if succeeds { are_places(result, tags.first, tags.end) }
  claim every files: List<Stored> {
    if succeeds and joined.reads(store, files) and joined.has_names(files) {
      are_used(result, joined, files, tags.first, tags.end)
    }
  }

  batch = joined.read(store, tags)
  stored = joined.lists(batch)
  var places = List<Size>(), numbers = List<Number>()
  for place in tags.first..tags.end {
    invariant are_places(places, tags.first, place) and every files: List<Stored> {
      if joined.are_lists(files, tags, stored) {
        are_used(places, joined, files, tags.first, place)
      }
    }

    joined.join(store, stored, place, edit numbers)
    if numbers.any(number => joined.kept.look_up(number).0) { places.push(place) }
  }

  places
}

// Each batch has what remains of a joined one.
fn batches_among(places: [Size], joined: Joined) -> List<TagRange> {
  claim if are_places(places, 0, joined.tags.size) { cover(result, places.size) }

  var batches = List<TagRange>(), first = 0
  for at, batch in joined.batches {
    invariant cover(batches, first) and first <= places.size
    invariant if are_places(places, 0, joined.tags.size) and at > 0 {
      every later in first..places.size { places[later] >= joined.batches[at - 1].end }
    }

    end = places.partition_point(place => place < batch.end)
    if first < end {
      batches.push(TagRange { first, end })
      first = end
    }
  }

  batches
}

// Each remaining picture has its ID in the map, under its number among those.
pub spec fn Remaining.has_ids(self, files: [Stored], map: NumberMap) -> Bool {
  (keys, kept) = (@joined.keys, @joined.kept)
  files.size == keys.size and every at in 0..files.size {
    every number in 0..keys[at].header.pictures {
      whole = offset_of(keys, at) + number
      not kept.has(whole) or map.gives(kept.place(whole), files[at].id_of(number))
    }
  }
}

pub fn Remaining.read_map(self, store: Store) -> NumberMap {
  claim if succeeds { result.has_size(@pictures) }
  claim every files: List<Stored> {
    if succeeds and @reads(store, files) { @has_ids(files, result) }
  }

  proof if @pictures == @joined.pictures { kept.nothing_moves(@joined.kept) }
  proof kept.places_differ(@joined.kept)
  if @joined.kept.dropped_count() == 0 { return @joined.read_map(store) }
  without_dropped(@joined.read_unsorted_map(store), @joined.kept).sorted()
}

// The IDs stay in the order that they're stored in, which is much quicker to sort than that of the
// numbers.
fn without_dropped(take map: NumberMap, kept: Kept) -> NumberMap {
  proved require map.has_size(kept.dropped.size)
  claim result.has_size(kept.count)
  claim every number in 0..kept.dropped.size {
    every id: Id {
      not (kept.has(number) and map.gives(number, id)) or result.gives(kept.place(number), id)
    }
  }

  if map.ranks.is_empty() {
    return NumberMap { ids: kept.items_of(take map.ids), ranks: [] }
  }

  var dropped = Marks.new(map.ids.size)
  for number in kept.dropped.numbers() { dropped.set(map.ranks[number], true) }
  kept_ranks = Kept.without(dropped)
  var ranks = kept.items_of(take map.ranks)
  spec old_ranks = ranks
  for at, edit rank in ranks {
    invariant every done in 0..at {
      kept_ranks.has(old_ranks[done]) and ranks[done] == kept_ranks.place(old_ranks[done])
    }

    (is_kept, place) = kept_ranks.look_up(rank)
    if not is_kept { panic("no two numbers have the same rank") }
    rank = place
  }

  if kept_ranks.count != kept.count { panic("no two numbers have the same rank") }
  NumberMap { ids: kept_ranks.items_of(take map.ids), ranks }
}

// Whether the remaining picture with this number has the remaining tag at this place.
pub spec fn Remaining.has_tag(self, files: [Stored], tag: Int, number: Number) -> Bool {
  @places.get(tag) is some(place) and any whole: Number {
    @joined.kept.has(whole)
      and @joined.kept.place(whole) == number
      and @joined.has_tag(files, place, whole)
  }
}

pub fn Remaining.read(self, store: Store, tags: TagRange) -> Batch {
  claim every files: List<Stored> {
    if succeeds and @reads(store, files) and @has_names(files) { @is_batch(files, tags, result) }
  }

  @joined.read(store, TagRange { first: @places[tags.first], end: @places[tags.end - 1] + 1 })
}

pub spec fn Remaining.is_batch(self, files: [Stored], tags: TagRange, batch: Batch) -> Bool {
  batch.is_of(@joined, files) and every tag in tags.first..tags.end {
    @places.get(tag) is some(place) and batch.tags.first <= place < batch.tags.end
  }
}

// The joined lists are well formed, and say which entries have each of these remaining tags.
pub spec fn Remaining.are_lists(
  self,
  files: [Stored],
  tags: TagRange,
  lists: [StoredList],
) -> Bool {
  @joined.has_names(files)
    and (every list in lists { postings.is_list(list.bytes, list.pictures) })
    and every tag in tags.first..tags.end {
      @places.get(tag) is some(place) and every number: Number {
        is_listed(lists, place, number) == @joined.has_tag(files, place, number)
      }
    }
}

// Replaces `numbers` by the tag's list. It takes the joined lists of the tag's batch.
pub fn Remaining.join(
  self,
  store: Store,
  lists: [StoredList],
  tag: Size,
  edit numbers: List<Number>,
) {
  proved require are_by_tag(lists)
  claim every files: List<Stored>, tags: TagRange {
    if succeeds and @are_lists(files, tags, lists) and tags.first <= tag < tags.end {
      every number: Number { numbers.has(number) == @has_tag(files, tag, number) }
    }
  }

  @joined.join(store, lists, @places[tag], edit numbers)
  prove every files: List<Stored>, tags: TagRange {
    if @are_lists(files, tags, lists) and tags.first <= tag < tags.end {
      every number in numbers { number < @joined.pictures }
    }
  } by {
    joined.tagged_are_in_range(@joined, files, @places[tag])
  }

  numbers.truncate(@joined.kept.close_up(edit numbers))
}

// A remaining picture has the tags that it has in its source, and no others.
pub proof fn tags_are_its_own(remaining: Remaining, files: [Stored], at: Int, number: Number) {
  require remaining.has_names(files), 0 <= at < files.size, number < files[at].header.pictures
  require remaining.joined.kept.has(offset_of(remaining.joined.keys, at) + number)

  spec place = remaining.joined.kept.place(offset_of(remaining.joined.keys, at) + number)
  claim place < remaining.pictures and every name: Text {
    files[at].has_tag(number, name.bytes) == any tag, each in remaining.tags {
      each.bytes == name.bytes and remaining.has_tag(files, tag, Number(place))
    }
  }

  (all, whole) = (remaining.joined, offset_of(remaining.joined.keys, at) + number)
  joined.tags_are_its_own(all, files, at, number)
  kept.places_differ(all.kept)
}
