// Merges segments into one, drops their outdated entries, and renumbers the remaining pictures if
// that makes it smaller.
//
// Merges take turns. The slow part, `prepare`, keeps no other command out, so pictures can be
// added, hidden, retagged and deleted while it runs. It only looks at what was outdated when it
// began. `commit` takes the marks of the other entries from the manifest as it is by then.

part proofs/merge

import cores
import io
import parallel
import system
import ./bisection
import ./digest { Digest }
import ./found
import ./index_search { is_match, is_result }
import ./joined { Joined, TagRange }
import ./kept { Kept, places_differ }
import ./manifest {
  SegmentInfo, Manifest, Mark, SegmentKey, joined_marks, keys_of, offset_of, offsets_ascend,
}
import ./marks { Marks }
import ./number_map { Id }
import ./number_set { NumberSet }
import ./order { Order }
import ./plain_segment
import ./postings { Number, StoredList, numbers_in }
import ./ranks { NumberMap, Rank }
import ./record_file { Damaged, Part, records_of }
import ./remaining { Remaining, tags_are_its_own }
import ./rows { Rows }
import ./search { Query }
import ./segment_file { Encoded, Header, Stored }
import ./store { Store }
import ./terms { ascends, is_in }

// An old manifest has been put back, or some of the segments have been replaced out of turn, as by
// an earlier version's merge.
pub data Overtaken {}

// The bytes in a segment's whole file, and how many of them are posting lists and the number map.
pub data Sizes { total: Size, lists: Size, map: Size }

spec fn Sizes.are_of(self, file: Encoded) -> Bool {
  @total == record_file.size_on_disk(file.parts)
    and @lists == file.list_bytes
    and @map == file.map_bytes
}

pub data Outcome { original: Sizes, reordered: Sizes, is_renumbered: Bool, saved: Size }

// It has no outcome if no picture remains, since no segment is written then.
pub data Report { segments: Size, pictures: Size, dropped: Size, outcome: Outcome? }

// What a merge will write. It has an order only if it renumbers.
type Choice { encoded: Encoded, digest: Digest, order: Order?, outcome: Outcome }

type Prepared { sources: List<SegmentKey>, kept: Kept, choice: Choice }

// The file is in the new order exactly if that's smaller, and the saving is the real difference.
spec fn is_report_of(outcome: Outcome, file: Encoded) -> Bool {
  outcome.is_renumbered == (outcome.reordered.total < outcome.original.total)
    and file.size() == min(outcome.original.total, outcome.reordered.total)
    and outcome.saved == outcome.original.total - file.size()
}

// No merge can add a picture to a search's results, or take one away, whatever has been hidden or
// outdated since it began. `choose` claims the first of these conditions, and `commit` the others.
pub proof fn merging_keeps_results(
  segments: [SegmentInfo],
  sources: [Stored],
  kept: Kept,
  order: Order?,
  file: Stored,
  merged: SegmentInfo,
  query: Query,
  id: Id,
) {
  require is_merge_of(file, sources, keys_of(segments), kept, order), merged.header == file.header
  require drops_only_outdated(segments, kept), has_the_same_marks(segments, kept, order, merged)
  claim is_result(merged, file, query, id)
    == any at, source in sources { is_result(segments[at], source, query, id) }

  keys = keys_of(segments)
  prove every at, source in sources {
    every number: Number {
      not (is_match(segments[at], source, query, number) and source.id_of(number) == id)
        or is_result(merged, file, query, id)
    }
  } by {
    matches_alike(segments, sources, kept, order, file, merged, query, at, number)
  }

  prove every moved: Number {
    not (is_match(merged, file, query, moved) and file.id_of(moved) == id)
      or any at, source in sources { is_result(segments[at], source, query, id) }
  } by {
    whole = kept.number_at(if order is some(known) { known.old_numbers[moved] } else { moved })
    from = source_of(keys, keys.size, whole)
    number = Number(whole - offset_of(keys, from))
    matches_alike(segments, sources, kept, order, file, merged, query, from, number)
  }
}

// Merges the newest segments, or else all of them. Returns none if the index is empty.
pub fn run(store: Store, newest: Size?) -> Report? {
  // It saves one file, which is the chosen one, and reports that choice.
  claim if succeeds { Store.save_segment.calls.size <= 1 }
  claim if succeeds and result is some(report) and report.pictures > 0 {
    report.outcome is some(outcome)
      and any Store.save_segment(_, _, saved) returned _ { is_report_of(outcome, saved) }
  }

  claim if succeeds and result is some(report) {
    any commit(_, committed) returned _ {
      report == committed.report() and any prepare returned made { made == committed }
    }
  }

  // It only picks its segments once it's its turn.
  claim before prepare(_, _) { Store.take_merge_turn returned _ }

  _turn = store.take_merge_turn()
  prepared = try prepare(store, newest)
  report = prepared.report()
  commit(store, prepared)
  report
}

fn Prepared.report(self) -> Report {
  Report {
    segments: @sources.size,
    pictures: @kept.count,
    dropped: @kept.dropped_count(),
    outcome: if @kept.count > 0 { @choice.outcome } else { none },
  }
}

fn prepare(store: Store, newest: Size?) -> Prepared? {
  claim never uses files except [files.read, system.Disk.lock]
  claim if succeeds and result is some(prepared) {
    is_report_of(prepared.choice.outcome, prepared.choice.encoded)
  }

  // The segments that will be replaced are those that were joined, in that order.
  claim if succeeds and result is some(prepared) {
    any choose(_, joined, _) returned choice {
      joined.keys == prepared.sources and joined.kept == prepared.kept and choice == prepared.choice
    }
  }

  joined = store.view((seen, manifest) => {
    Joined.open(seen, manifest.segments.last_items(newest else manifest.segments.size))
  })

  if joined.keys.is_empty() { return none }
  Prepared { sources: joined.keys, kept: joined.kept, choice: choose_among(store, joined) }
}

// The sources are read more than once, and a merge that takes no turn may remove them meanwhile.
fn choose_among(store: Store, joined: Joined) -> Choice {
  claim if succeeds { is_report_of(result.outcome, result.encoded) }

  choose(store, joined, propose) catch Damaged(damage) {
    if store.view((_, manifest) => start_of(joined.keys, manifest)) is none { fail Overtaken {} }
    fail damage
  }
}

// Returns where the sources start among the manifest's segments, if they're all still there.
fn start_of(sources: [SegmentKey], manifest: Manifest) -> Size? {
  keys = keys_of(manifest.segments)
  start = try keys.find(try sources.first())
  if keys.slice(start, start + sources.size) == sources { start } else { none }
}

// Takes how many pictures have each tag, and each number's rank. Returns the old number for each
// new one.
fn propose(store: Store, remaining: Remaining, counts: [Size], old_ranks: [Rank]) -> List<Number> {
  joined = remaining.joined
  var joined_counts = List<Size>.filled(joined.tags.size, 0)
  for tag, place in remaining.places { joined_counts[place] = counts[tag] }
  var rows = Rows.new(remaining.pictures, joined_counts)
  loop {
    for tags in remaining.batches {
      batch = remaining.read(store, tags)
      rows.add(joined.lists(batch), joined.kept) catch _ {
        panic("these lists have been unpacked before")
      }
    }

    if not rows.widen() { break }
  }

  var proposal = bisection.propose(rows, old_ranks)
  if not old_ranks.is_empty() {
    old_numbers = ranks.inverse(old_ranks)
    proposal.parallel_each((_, edit rank) => { rank = old_numbers[rank] })
  }

  proposal
}

// The file has just the sources' kept entries, and each has its ID and its tags under its new
// number.
spec fn is_merge_of(
  file: Stored,
  sources: [Stored],
  keys: [SegmentKey],
  kept: Kept,
  order: Order?,
) -> Bool {
  sources.size == keys.size
    and kept.dropped.size == offset_of(keys, keys.size)
    and file.header.pictures == kept.count
    and fits(order, file.header.pictures)
    and every at, source in sources {
      source.header == keys[at].header and every number in 0..source.header.pictures {
        whole = offset_of(keys, at) + number
        not kept.has(whole)
          or is_same_picture(file, new_number(order, kept.place(whole)), source, number)
      }
    }
}

spec fn is_same_picture(file: Stored, moved: Int, source: Stored, number: Int) -> Bool {
  0 <= moved < 1 << 32
    and 0 <= number < 1 << 32
    and file.id_of(moved) == source.id_of(number)
    and every tag: Text {
      file.has_tag(Number(moved), tag.bytes) == source.has_tag(Number(number), tag.bytes)
    }
}

// Measures the file in both orders, and keeps the new one only if its whole file is smaller.
fn choose(
  store: Store,
  joined: Joined,
  proposer: fn(Store, Remaining, [Size], [Rank]) -> List<Number> fails io.Error | Damaged,
) -> Choice {
  claim if succeeds { is_report_of(result.outcome, result.encoded) }
  claim if succeeds { result.outcome.is_renumbered == (result.order is not none) }

  // Whichever order is kept, no picture gains or loses an ID or a tag.
  claim every sources: List<Stored>, file: Stored {
    if succeeds and joined.reads(store, sources) and result.encoded.is_file(file) {
      is_merge_of(file, sources, joined.keys, joined.kept, result.order)
    }
  } except [proposer]

  // The sizes that it reports for the original order are those of the file that it would write in
  // that order, which is the one that it does write if it doesn't renumber.
  claim every sources: List<Stored> {
    if succeeds and joined.reads(store, sources) {
      any Remaining.read_map(rest, _) returned old_map {
        begun = Encoded.start(old_map.ids, rest.tags)
        if begun.finish(original_lists(rest, sources, begun.header), old_map.ranks) returns file {
          result.outcome.original.are_of(file)
            and (result.order is not none or result.encoded == file)
        }
      }
    }
  } except [proposer]

  // The order that will move the marks is the one that the file was made with.
  claim if succeeds {
    any finish_file(_, _, _, order, _) returned made {
      order == result.order and made.0 == result.encoded
    }
  }

  // A file's ranks are in the same order as its lists.
  claim before finish_file(_, _, _, order, new_ranks) {
    any Remaining.read_map returned old_map {
      new_ranks == if order is some(known) { ranks_in(known, old_map.ranks) } else { old_map.ranks }
    }
  }

  remaining = Remaining.of(store, joined)
  map = remaining.read_map(store)
  spec whole_map = map
  (start, names, old_ranks) = start_file(map, remaining.tags)

  // The original order seldom wins, so its lists are only measured, and made again if it does.
  measured = encode_lists(store, remaining, start.header, none, is_written: false)
  original = sizes(start.finish([], old_ranks), measured)
  prove every sources: List<Stored> {
    if remaining.reads(store, sources) {
      if start.finish(original_lists(remaining, sources, start.header), old_ranks) returns file {
        original.are_of(file)
      }
    }
  } by {
    segment_file.lists_add_their_size(
      start,
      original_lists(remaining, sources, start.header),
      old_ranks,
    )
  }

  proposal = proposer(store, remaining, measured.counts, old_ranks)
  order = Order.of(proposal) else panic("bisection places every picture once")
  if order.size() != remaining.pictures { panic("bisection leaves no picture out") }
  (reordered, new_digest) = {
    new_ranks = ranks_in(order, old_ranks)
    prove every sources: List<Stored> {
      if remaining.reads(store, sources) {
        is_begun(start, new_ranks, order, remaining, sources, whole_map)
      }
    }

    finish_file(store, remaining, start, order, new_ranks)
  }

  outcome = outcome_of(original, sizes(reordered, Lists {}))
  if outcome.is_renumbered {
    return Choice { encoded: reordered, digest: names +% new_digest, order, outcome }
  }

  prove every sources: List<Stored> {
    if remaining.reads(store, sources) {
      is_begun(start, old_ranks, none, remaining, sources, whole_map)
    }
  }

  (encoded, its_digest) = finish_file(store, remaining, start, none, old_ranks)
  if sizes(encoded, Lists {}) != original { panic("a file is the size that was measured") }
  Choice { encoded, digest: names +% its_digest, order: none, outcome }
}

fn outcome_of(original: Sizes, reordered: Sizes) -> Outcome {
  claim result.original == original and result.reordered == reordered
  claim result.is_renumbered == (reordered.total < original.total)

  // Whatever order is proposed, trying it never costs disk space.
  claim original.total - result.saved
    == if result.is_renumbered { reordered.total } else { original.total }

  saved = original.total - reordered.total
  Outcome { original, reordered, is_renumbered: saved > 0, saved: max(saved, 0) }
}

// Returns the records that are the same in any order, their digest, and each number's rank.
fn start_file(take map: NumberMap, tags: [Text]) -> (Encoded, Digest, List<Rank>) {
  (Encoded.start(map.ids, tags), digest.of_names(map.ids, tags), take map.ranks)
}

// Returns the whole file in this order, and the digest of what it adds to the start.
fn finish_file(
  store: Store,
  remaining: Remaining,
  start: Encoded,
  order: read Order?,
  new_ranks: [Rank],
) -> (Encoded, Digest) {
  claim if succeeds {
    any encode_lists(_, _, _, used, is_written) returned lists {
      used == order and is_written and result.0 == start.finish(lists.parts, new_ranks)
    }
  }

  claim every sources: List<Stored>, map: NumberMap, file: Stored {
    if succeeds
        and remaining.reads(store, sources)
        and is_begun(start, new_ranks, order, remaining, sources, map)
        and result.0.is_file(file) {
      is_merge_of(file, sources, remaining.joined.keys, remaining.joined.kept, order)
    }
  }

  claim every sources: List<Stored> {
    if succeeds
        and order is none
        and remaining.reads(store, sources)
        and remaining.has_names(sources) {
      result.0 == start.finish(original_lists(remaining, sources, start.header), new_ranks)
    }
  }

  var lists = encode_lists(store, remaining, start.header, order, is_written: true)
  spec records = records_of(lists.parts)
  whole = start.finish(lists.parts.take(), new_ranks)
  prove every sources: List<Stored>, map: NumberMap, file: Stored {
    if remaining.reads(store, sources)
        and is_begun(start, new_ranks, order, remaining, sources, map)
        and whole.is_file(file) {
      is_merge_of(file, sources, remaining.joined.keys, remaining.joined.kept, order)
    }
  } by {
    file_is_merge(file, whole, start, records, new_ranks, order, remaining, sources, map)
  }

  (whole, digest.of_ranks(new_ranks) +% lists.digest)
}

// Each picture keeps its rank, and so its ID, under its new number.
fn ranks_in(order: Order, old_ranks: [Rank]) -> List<Rank> {
  require old_ranks.is_empty() or old_ranks.size == order.size()
  claim result.size == order.size()
  claim every number, old_number in order.old_numbers {
    result[number] == if old_ranks.is_empty() { old_number } else { old_ranks[old_number] }
  }

  parallel.filled_by(order.size(), number => {
    old_number = order.old_numbers[number]
    if old_ranks.is_empty() { old_number } else { old_ranks[old_number] }
  })
}

// The posting lists in one order, or just their measurements.
data Lists {
  parts: List<Part> = [],
  digest: Digest = 0,
  counts: List<Size> = [],   // how many pictures have each tag
  measured_bytes: Size = 0,  // of lists that were only measured, and aren't in the parts
  measured_size: Size = 0,   // what those would add to the file
}

// Unless they're to be written, it only measures them.
fn encode_lists(
  store: Store,
  remaining: Remaining,
  header: Header,
  order: read Order?,
  is_written: Bool,
) -> Lists {
  claim every files: List<Stored> {
    if succeeds
        and is_written
        and remaining.reads(store, files)
        and remaining.has_names(files)
        and fits(order, remaining.pictures) {
      are_merged_lists(records_of(result.parts), remaining, files, order, 0, remaining.tags.size)
    }
  }

  claim every files: List<Stored> {
    if succeeds and order is none and remaining.reads(store, files) and remaining.has_names(files) {
      result.stand_for(original_lists(remaining, files, header), is_written)
    }
  }

  batches = cores.map(
    remaining.batches,
    tags => encode_batch(store, remaining, header, order, tags, is_written),
  )
  prove every files: List<Stored> {
    if is_written
        and remaining.reads(store, files)
        and remaining.has_names(files)
        and fits(order, remaining.pictures) {
      are_merged_batches(batches, remaining, files, order)
    }
  }

  prove every files: List<Stored> {
    if is_written
        and remaining.reads(store, files)
        and remaining.has_names(files)
        and fits(order, remaining.pictures) {
      are_merged_lists(records_in(batches), remaining, files, order, 0, remaining.tags.size)
    }
  } by {
    if are_merged_batches(batches, remaining, files, order) {
      batches_join(batches, remaining, files, order, batches.size)
    }
  }

  prove every files: List<Stored> {
    if order is none and remaining.reads(store, files) and remaining.has_names(files) {
      batches.size == remaining.batches.size and every at, tags in remaining.batches {
        batches[at].is_original(remaining, files, header, tags, is_written)
      }
    }
  }

  spec all = batches
  whole = Lists.join(batches)
  prove every files: List<Stored> {
    if order is none and remaining.reads(store, files) and remaining.has_names(files) {
      whole.stand_for(original_lists(remaining, files, header), is_written)
    }
  } by {
    batches_stand_for(all, original_lists(remaining, files, header), is_written)
  }

  whole
}

fn encode_batch(
  store: Store,
  remaining: Remaining,
  header: Header,
  order: read Order?,
  tags: TagRange,
  is_written: Bool,
) -> Lists {
  claim every files: List<Stored> {
    if succeeds
        and is_written
        and remaining.reads(store, files)
        and remaining.has_names(files)
        and fits(order, remaining.pictures)
        and tags.first <= tags.end {
      are_merged_lists(records_of(result.parts), remaining, files, order, tags.first, tags.end)
    }
  }

  claim every files: List<Stored> {
    if succeeds and order is none and remaining.reads(store, files) and remaining.has_names(files) {
      result.is_original(remaining, files, header, tags, is_written)
    }
  }

  batch = remaining.read(store, tags)
  stored = remaining.joined.lists(batch)
  var lists = Lists {}, part = header.lists_from(tags.first), numbers = List<Number>()
  for tag in tags.first..tags.end {
    invariant lists.parts.is_empty() and every files: List<Stored> {
      if remaining.are_lists(files, tags, stored) and fits(order, remaining.pictures) {
        are_merged_lists(part.records(), remaining, files, order, tags.first, tag)
      }
    }

    invariant every files: List<Stored> {
      if order is none and remaining.are_lists(files, tags, stored) {
        original_part(remaining, files, header, tags, tag) == part
      }
    }

    remaining.join(store, stored, tag, edit numbers)
    spec (earlier, list) = (part, numbers)
    add_list(edit part, edit numbers, order)
    prove if order is none { ascends(list) }
    prove if order is none { with_list(earlier, list) == part }
    prove every files: List<Stored> {
      if order is none and remaining.are_lists(files, tags, stored) {
        list == joined_list(remaining, files, tag)
      }
    } by {
      terms.same_numbers(list, joined_list(remaining, files, tag))
    }

    lists.counts.push(numbers.size)
    if is_written { lists.digest +%= digest.of_list(tag, numbers) }
  }

  if is_written {
    lists.parts.push(part)
  } else {
    (lists.measured_bytes, lists.measured_size) = (part.bytes.size, part.size())
  }

  lists
}

// Puts the list in this order, and adds it to the part.
fn add_list(edit part: Part, edit numbers: List<Number>, order: read Order?) {
  claim part.records().last() is some(record)
    and part.records() == (old part).records() + [record]
    and every number: Number {
      (order is some(known) and number >= known.size())
        or is_in(numbers_in(record), new_number(order, number)) == (old numbers).has(number)
    }

  claim if order is none { ascends(old numbers) }

  if order is some(known) { renumber(edit numbers, known) }
  part.add((edit out) => postings.put(edit out, numbers))
  proof postings.list_ascends(part.bytes[old part.bytes.size..], 1 << 32)
}

fn Lists.join(take batches: List<Lists>) -> Lists {
  claim records_of(result.parts) == records_in(batches)
  claim result.parts == batches.flat_map(batch => batch.parts)
  claim result.measured_size == batches.sum(batch => batch.measured_size)
  claim result.measured_bytes == batches.sum(batch => batch.measured_bytes)

  var all = Lists {}
  for batch in take batches {
    all.digest +%= batch.digest
    all.counts.extend(batch.counts)
    all.measured_bytes += batch.measured_bytes
    all.measured_size += batch.measured_size
    all.parts.append(take batch.parts)
  }

  all
}

// Gives the list's pictures their new numbers, in ascending order.
fn renumber(edit list: List<Number>, order: Order) {
  claim if ascends(old list) and (every number in old list { number < order.size() }) {
    list == plain_segment.renumbered_list(old list, order)
  }

  // No picture gains the tag or loses it.
  claim every number in list { number < order.size() }
  claim every number, old_number in order.old_numbers {
    list.has(Number(number)) == (old list).has(old_number)
  }

  claim if ascends(old list) { ascends(list) }

  for edit number in list { number = order.new_numbers[number] }
  prove every at, number in old list {
    number < order.size() and list[at] == order.new_numbers[number]
  }

  prove if ascends(old list) { terms.are_distinct(list) }
  found.sort_distinct(edit list, order.size())
  proof if ascends(old list) {
    terms.same_numbers(list, plain_segment.renumbered_list(old list, order))
  }
}

fn sizes(encoded: Encoded, lists: Lists) -> Sizes {
  Sizes {
    total: encoded.size() + lists.measured_size,
    lists: encoded.list_bytes + lists.measured_bytes,
    map: encoded.map_bytes,
  }
}

// The sources, which were at `start`, have become one segment with the same marks, or none if all
// their entries were dropped. No other segment has changed.
spec fn is_merged(was: [SegmentInfo], now: [SegmentInfo], start: Int, prepared: Prepared) -> Bool {
  end = start + prepared.sources.size
  0 <= start <= end <= was.size
    and keys_of(was[start..end]) == prepared.sources
    and drops_only_outdated(was[start..end], prepared.kept)
    and if prepared.kept.count == 0 {
      now == was[..start] + was[end..]
    } else {
      start < now.size
        and now == was[..start] + [now[start]] + was[end..]
        and has_the_same_marks(was[start..end], prepared.kept, prepared.choice.order, now[start])
    }
}

fn commit(store: Store, take prepared: Prepared) {
  // It goes by the manifest as it is once the lock is held, whatever was marked meanwhile.
  claim before Store.save(_, now) {
    last Store.load returned was
      and start_of(prepared.sources, was) is some(start)
      and is_merged(was.segments, now.segments, start, prepared)
  }

  // The new segment is the chosen file, and that has been saved and read back.
  claim if succeeds and prepared.kept.count > 0 {
    Store.save_segment(_, _, prepared.choice.encoded) returned _
  }

  claim before Store.save_segment(_, _, saved) { saved == prepared.choice.encoded }
  claim before Store.save(_, now) {
    prepared.kept.count == 0 or any joined.digest_of(_, segment) returned sum {
      now.segments.has(segment)
        and sum == prepared.choice.digest
        and segment.header == prepared.choice.encoded.header
        and last Store.save_segment returned file
        and file == segment.file
    }
  }

  edit choice = prepared.choice
  store.change((edit manifest) => {
    start = start_of(prepared.sources, manifest) else fail Overtaken {}
    end = start + prepared.sources.size
    (sources, kept) = (manifest.segments[start..end], prepared.kept)

    // Only an old manifest can have made a dropped entry a picture again.
    if not can_drop(sources, kept) { fail Overtaken {} }
    if kept.count == 0 { return manifest.segments.remove_range(start, end) }

    hidden = carry(sources, :hidden, kept, choice.order)
    outdated = carry(sources, :outdated, kept, choice.order.take())
    file = store.save_segment(edit manifest, choice.encoded)
    segment = SegmentInfo { file, header: choice.encoded.header, hidden, outdated }
    choice.encoded.parts.clear()

    // The sources are about to be removed, and then a slip in the encoder couldn't be undone.
    if joined.digest_of(store, segment) != choice.digest {
      panic("a merged segment reads back as it was written")
    }

    manifest.segments.replace_range(start, end, [segment])
  })
}

spec fn new_number(order: Order?, number: Int) -> Int {
  if order is some(known) and known.new_numbers.get(number) is some(moved) { moved } else { number }
}

// No picture is dropped, whether it's hidden or not.
spec fn drops_only_outdated(sources: [SegmentInfo], kept: Kept) -> Bool {
  every at, segment in sources {
    every number in 0..segment.header.pictures {
      kept.has(offset_of(keys_of(sources), at) + number) or segment.outdated.has(number)
    }
  }
}

fn can_drop(sources: [SegmentInfo], kept: Kept) -> Bool {
  claim if result { drops_only_outdated(sources, kept) }

  proof offsets_ascend(keys_of(sources), sources.size)
  joined_marks(sources, :outdated).has_all(kept.dropped)
}

spec fn has_the_same_marks(
  sources: [SegmentInfo],
  kept: Kept,
  order: Order?,
  merged: SegmentInfo,
) -> Bool {
  are_carried(merged.hidden, sources, :hidden, kept, order)
    and are_carried(merged.outdated, sources, :outdated, kept, order)
}

// Each kept entry has the mark under its new number exactly if it had it under its old one.
spec fn are_carried(
  moved: NumberSet,
  sources: [SegmentInfo],
  mark: Mark,
  kept: Kept,
  order: Order?,
) -> Bool {
  every at, segment in sources {
    every number in 0..segment.header.pictures {
      whole = offset_of(keys_of(sources), at) + number
      not kept.has(whole)
        or moved.has(new_number(order, kept.place(whole))) == segment.marked(mark).has(number)
    }
  }
}

fn carry(sources: [SegmentInfo], mark: Mark, kept: Kept, order: read Order?) -> NumberSet {
  claim are_carried(result, sources, mark, kept, order)

  marks = kept.marks_of(joined_marks(sources, mark))
  NumberSet.of(if order is some(known) { marks.renumbered(known) } else { marks })
}
