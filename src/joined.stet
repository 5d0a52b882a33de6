// Reads some segments as if they were one, with their pictures end to end.
//
// The lists stay in their files, and are read a batch of tags at a time whenever they're needed.
// A file is only open while it's being read, since there may be thousands.

part proofs/joined

import cores
import parallel
import ./dictionary { Dictionary }
import ./digest { Digest }
import ./gaps { Malformed }
import ./kept { Kept }
import ./manifest { SegmentInfo, SegmentKey, joined_marks, keys_of, offset_of }
import ./postings { Cursor, Number, StoredList }
import ./ranks { NumberMap, Rank }
import ./record_file { Damaged, Run }
import ./segment_file { Stored, TooManyPictures, max_pictures }
import ./store { Store }
import ./terms

pub type Joined {
  sources: List<Source>,
  pub readonly keys: List<SegmentKey>,   // of the sources
  pub readonly pictures: Size,           // which include the outdated entries
  pub readonly kept: Kept,               // the numbers that aren't outdated
  pub readonly tags: List<Text>,         // in sorted order
  pub readonly batches: List<TagRange>,  // which cover the tags, in order
}
  claim @sources.size == @keys.size and @pictures == offset_of(@keys, @keys.size)
  claim @pictures <= max_pictures and @kept.dropped.size == @pictures
  claim cover(@batches, @tags.size)
  claim every at, source in @sources { at < @keys.size and is_source(source, @keys, at) }

spec fn is_source(source: Source, keys: [SegmentKey], at: Int) -> Bool {
  source.segment.file == keys[at].file
    and source.segment.header == keys[at].header
    and source.offset == offset_of(keys, at)
}

// The tags from `first` up to `end`.
pub data TagRange { first: Size, end: Size }

pub spec fn cover(batches: [TagRange], tags: Int) -> Bool {
  tags == (batches.last()?.end else 0) and every at, batch in batches {
    batch.first < batch.end and batch.first == if at == 0 { 0 } else { batches[at - 1].end }
  }
}

type Source {
  segment: SegmentInfo,
  offset: Size,       // the number of its first picture
  places: List<u32>,  // where each of its tags is among the joined tags
}

// A batch has about `batch_bytes` of lists, or more if it has dozens of files to open.
pub fn Joined.open(
  store: Store,
  segments: [SegmentInfo],
  batch_bytes: Size = 512 * 1024,
) -> Joined {
  claim if succeeds { result.keys == keys_of(segments) }
  claim if succeeds {
    manifest.are_joined(result.kept.dropped, segments, :outdated)
  }

  keys = keys_of(segments)
  var dictionary = Dictionary.new(), sources = List<Source>(), pictures = 0, sizes = List<Int>()
  for done, segment in segments {
    invariant sources.size == done and pictures == offset_of(keys, done)
    invariant every at, source in sources { is_source(source, keys, at) }

    own = store.open_segment(segment).read_tags()
    var (places, missing) = dictionary.find_all(own.text, own.edges)
    for at in missing {
      (start, end) = (own.edges[2 * at], own.edges[2 * at + 1])
      tag = own.text[start..end]
      if tag.is_empty() or tag.has(' ') or tag.utf8() is none { fail store.damaged(segment) }
      places[at] = dictionary.add(own.text, start, end)
    }

    sizes.grow_to(dictionary.size(), 0)
    for at, number in places { sizes[number] += own.list_sizes[at] }
    sources.push(Source { segment, offset: pictures, places })
    pictures += segment.header.pictures
    if pictures > max_pictures { fail TooManyPictures {} }
  }

  (tags, numbers) = dictionary.sorted()
  place_of = ranks.inverse(numbers)
  for edit source in sources {
    for edit place in source.places { place = place_of[place] }
    if not ranks.is_rising(source.places) { fail store.damaged(source.segment) }
  }

  limit = batch_bytes * max(sources.size / 16, 1)
  Joined {
    sources,
    keys,
    pictures,
    kept: Kept.without(joined_marks(segments, :outdated)),
    batches: batches_of(List.filled_by(tags.size, tag => sizes[numbers[tag]]), limit),
    tags,
  }
}

fn batches_of(sizes: [Int], limit: Size) -> List<TagRange> {
  claim cover(result, sizes.size)

  var batches = List<TagRange>(), first = 0, total = 0
  for tag, size in sizes {
    total += size
    if total >= limit or tag == sizes.size - 1 {
      batches.push(TagRange { first, end: tag + 1 })
      (first, total) = (tag + 1, 0)
    }
  }

  batches
}

// These are the sources' files, which are well formed, and every read so far has agreed with them.
pub spec fn Joined.reads(self, store: Store, files: [Stored]) -> Bool {
  files.size == @sources.size
    and every at, source in @sources { store.holds(source.segment, files[at]) }
}

// Each picture has its ID in the map, under its joined number.
pub spec fn Joined.has_ids(self, files: [Stored], map: NumberMap) -> Bool {
  files.size == @keys.size and every at in 0..files.size {
    every number in 0..@keys[at].header.pictures {
      map.gives(offset_of(@keys, at) + number, files[at].id_of(number))
    }
  }
}

pub fn Joined.read_map(self, store: Store) -> NumberMap {
  claim if succeeds { result.has_size(@pictures) }
  claim every files: List<Stored> {
    if succeeds and @reads(store, files) { @has_ids(files, result) }
  }

  // Unless each source's IDs were above the last one's, the ranks have to be worked out again.
  map = @read_unsorted_map(store)
  if map.ids.is_sorted() { return map }
  NumberMap.of(List.filled_by(@pictures, number => map.id_of(number)))
}

// Returns the sources' maps end to end, so the IDs may not ascend.
pub fn Joined.read_unsorted_map(self, store: Store) -> NumberMap {
  claim if succeeds { result.has_size(@pictures) }
  claim every files: List<Stored> {
    if succeeds and @reads(store, files) { @has_ids(files, result) }
  }

  var map = NumberMap { ids: List.filled(@pictures, 0), ranks: [] }
  for done, source in @sources {
    invariant every files: List<Stored> {
      if @reads(store, files) {
        every at in 0..done { has_stretch(map, offset_of(@keys, at), files[at]) }
      }
    }

    proof manifest.offsets_ascend(@keys, done)
    source.read_map(store, edit map)
  }

  map
}

// Fills the source's own stretch of the map.
fn Source.read_map(self, store: Store, edit map: NumberMap) {
  proved require map.has_size(map.ids.size)
  claim map.has_size(old map.ids.size)
  claim if succeeds { keeps_start(old map, map, @offset) }
  claim every file: Stored {
    if succeeds and store.holds(@segment, file) { has_stretch(map, @offset, file) }
  }

  reader = store.open_segment(@segment)
  (start, end) = (@offset, @offset + reader.header.pictures)
  reader.read_ids(edit map.ids[start..end])
  if not reader.has_ranks() and map.ranks.is_empty() { return }

  if map.ranks.is_empty() {
    map.ranks = parallel.filled_by(map.ids.size, number => Rank(number))
  }

  reader.read_ranks(edit map.ranks[start..end])
  if start > 0 {
    for edit rank in map.ranks[start..end] { rank += Rank(start) }
  }
}

// Each tag of each of these well-formed files has its place among the joined tags.
pub spec fn Joined.has_names(self, files: [Stored]) -> Bool {
  files.size == @sources.size
    and every at, source in @sources { source.has_names(files[at], @tags) }
}

spec fn Source.has_names(self, file: Stored, tags: [Text]) -> Bool {
  file.header == @segment.header
    and file.is_well_formed()
    and terms.ascends(@places)
    and file.has_tags_at(tags, @places)
}

// The dictionary only proposes the tags' places. A slip there would give pictures the wrong tags,
// and a digest wouldn't show that.
pub fn Joined.check_names(self, store: Store) {
  claim every files: List<Stored> {
    if succeeds and @reads(store, files) { @has_names(files) }
  }

  for done, source in @sources {
    invariant every files: List<Stored> {
      if @reads(store, files) {
        every at in 0..done { @sources[at].has_names(files[at], @tags) }
      }
    }

    proof terms.neighbors_ascend(source.places)
    reader = store.open_segment(source.segment)
    if not ranks.is_rising(source.places) or not reader.has_tags_at(@tags, source.places) {
      panic("each source's tags have their places among the joined ones")
    }
  }
}

// Whether the picture with this joined number has the tag at this place.
pub spec fn Joined.has_tag(self, files: [Stored], tag: Int, number: Number) -> Bool {
  files.size == @sources.size and any at, source in @sources {
    any own, place in source.places {
      place == tag
        and terms.is_in(postings.numbers_in(files[at].list_at(own)), number - source.offset)
    }
  }
}

// The stored lists of some tags. For each source, it has the first of that source's own tags that's
// among them, and the lists from there on.
pub type Batch { pub readonly tags: TagRange, runs: List<(Int, Run)> }

pub spec fn Batch.is_of(self, joined: Joined, files: [Stored]) -> Bool {
  joined.has_names(files)
    and @runs.size == files.size
    and every at, run in @runs { joined.sources[at].has_run(files[at], @tags, run.0, run.1) }
}

pub fn Joined.read(self, store: Store, tags: TagRange) -> Batch {
  claim if succeeds { result.tags == tags }
  claim every files: List<Stored> {
    if succeeds and @reads(store, files) and @has_names(files) { result.is_of(self, files) }
  }

  var runs = List<(Int, Run)>()
  for done, source in @sources {
    invariant runs.size == done and every files: List<Stored> {
      if @reads(store, files) and @has_names(files) {
        every at, run in runs { @sources[at].has_run(files[at], tags, run.0, run.1) }
      }
    }

    runs.push(source.read(store, tags))
  }

  Batch { tags, runs }
}

fn Source.read(self, store: Store, tags: TagRange) -> (Int, Run) {
  claim every file: Stored {
    if succeeds and store.holds(@segment, file) and terms.ascends(@places) {
      @has_run(file, tags, result.0, result.1)
    }
  }

  first = @places.partition_point(place => place < tags.first)
  end = @places.partition_point(place => place < tags.end)
  (first, if first < end { store.open_segment(@segment).read_lists(first, end) } else { Run.new() })
}

pub spec fn is_listed(lists: [StoredList], tag: Int, number: Number) -> Bool {
  any list in lists { list.tag == tag and list.has(number) }
}

// The lists are well formed, and say which pictures have each of these tags.
pub spec fn Joined.are_lists(self, files: [Stored], tags: TagRange, lists: [StoredList]) -> Bool {
  (every list in lists { postings.is_list(list.bytes, list.pictures) })
    and every tag in tags.first..tags.end {
      every number: Number {
        is_listed(lists, tag, number) == @has_tag(files, tag, number)
      }
    }
}

// Returns the batch's lists in the order of their tags, and for each tag in that of their sources.
pub fn Joined.lists(self, batch: Batch) -> List<StoredList> {
  claim are_by_tag(result)
  claim every files: List<Stored> {
    if batch.is_of(self, files) { @are_lists(files, batch.tags, result) }
  }

  var lists = List<StoredList>()
  for at, source in @sources {
    invariant every files: List<Stored> {
      if batch.is_of(self, files) { @has_lists(files, batch.tags, lists, at) }
    }

    (first, run) = (batch.runs[at].0, batch.runs[at].1)
    lists.append(source.lists(first, run))
  }

  lists.sort_by_int(list => list.tag)
  prove every files: List<Stored> {
    if batch.is_of(self, files) { @are_lists(files, batch.tags, lists) }
  } by {
    lists_have_tags(self, files, batch.tags, lists)
  }

  lists
}

fn Source.lists(self, first: Int, run: Run) -> List<StoredList> {
  from run
  claim result.size == run.size()
  claim every file: Stored {
    if file.header == @segment.header and file.has_lists(run, first, first + run.size()) {
      every at, list in result { @has_list(file, first + at, list) }
    }
  }

  List.filled_by(run.size(), at => StoredList {
    tag: @places[first + at],
    offset: @offset,
    pictures: @segment.header.pictures,
    bytes: run.nth(at),
  })
}

pub spec fn are_by_tag(lists: [StoredList]) -> Bool {
  every later in 0..lists.size {
    every at in 0..later { lists[at].tag <= lists[later].tag }
  }
}

// Replaces `numbers` by the tag's joined list.
pub fn Joined.join(self, store: Store, lists: [StoredList], tag: Size, edit numbers: List<Number>) {
  spec are_valid = every list in lists { postings.is_list(list.bytes, list.pictures) }
  proved require are_by_tag(lists)
  claim if are_valid {
    succeeds and every number: Number { numbers.has(number) == is_listed(lists, tag, number) }
  }

  numbers.clear()
  var at = lists.partition_point(list => list.tag < tag)
  while at < lists.size and lists[at].tag == tag {
    lists[at].append_to(edit numbers) catch Malformed(_) { fail @damaged(store, lists[at]) }
    at += 1
  }
}

fn Joined.damaged(self, store: Store, list: StoredList) -> Damaged {
  source = @sources.last_where(source => source.offset <= list.offset) else panic("it has a source")
  store.damaged(source.segment)
}

// Reads every record of a segment, so it finds any damage.
pub fn digest_of(store: Store, segment: SegmentInfo) -> Digest {
  joined = Joined.open(store, [segment])
  of_map = digest_of_map(joined.read_map(store), joined.tags)
  lists = cores.map(joined.batches, tags => {
    var sum = Digest(0), numbers = List<Number>()
    batch = joined.read(store, tags)
    stored = joined.lists(batch)
    for tag in tags.first..tags.end {
      joined.join(store, stored, tag, edit numbers)
      sum +%= digest.of_list(tag, numbers)
    }

    sum
  })

  of_map +% digest.sum(lists)
}

// It takes the map, so that its memory is free before the lists are read.
fn digest_of_map(take map: NumberMap, tags: [Text]) -> Digest {
  digest.of_names(map.ids, tags) +% digest.of_ranks(map.ranks)
}
