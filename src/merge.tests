import random
import splitmix
import system { FakeDisk }
import ./changes
import ./number_map { Id }
import ./plain_segment { Segment }
import ./ranks { NumberMap }
import ./samples { Tag, add, ids_found, index_of, themed }
import ./store as stores

with Fs, Disk, FileInfo, FileControl = FakeDisk.new()

fn id_range(from: Int, to: Int) -> List<Id> { List.filled_by(to - from, at => Id(from + at)) }

fn retag(store: Store, sorted_ids: [Id], tag: Str) {
  var segment = Segment.new()
  for id in sorted_ids { segment.add(id, [tag]) }
  _ = changes.put_pictures(store, segment_file.encode(segment), sorted_ids, :refuse)
}

fn folder_size(name: Str) -> Int { io.list("./{name}").sum(entry => entry.stat.size) }

fn merged(store: Store) -> Outcome { run(store, none)?.outcome else panic("there are pictures") }

test "the reported saving is the difference between the folders on disk" {
  hidden = id_range(20, 60)
  store = index_of([themed(id_range(0, 150)), themed(id_range(150, 400))])
  changes.set_hidden(store, hidden, true)
  outcome = merged(store)

  unmerged = index_of([themed(id_range(0, 400))], "plain")
  changes.set_hidden(unmerged, hidden, true)
  expect outcome.is_renumbered and outcome.saved > 0
  expect outcome.saved == folder_size("plain") - folder_size("art")
  expect ids_found(store, ["theme1_0"]) == ids_found(unmerged, ["theme1_0"])
}

test "the original order is kept if the number map eats up what the lists save" {
  var segment = Segment.new()
  for id in id_range(0, 400) {
    segment.add(id, if splitmix.mix(id) % 2 == 0 { ["cat"] } else { ["dog"][..0] })
  }

  outcome = merged(index_of([segment]))
  expect outcome.reordered.lists < outcome.original.lists
  expect outcome.reordered.total > outcome.original.total
  expect not outcome.is_renumbered and outcome.saved == 0
  expect io.read("art/2.segment") == segment_file.file_of(segment_file.encode(segment))
}

fn joined_in(store: Store) -> Joined {
  store.view((seen, manifest) => Joined.open(seen, manifest.segments))
}

// Chooses between the original order and this one.
fn choose_with(store: Store, old_numbers: List<Number>) -> Choice {
  choose(store, joined_in(store), (_, _, _, _) => old_numbers)
}

test "a tie keeps the original order" {
  segment = themed([5, 1, 3])
  choice = choose_with(index_of([segment]), [1, 0, 2])
  expect choice.outcome.original.total == choice.outcome.reordered.total
  expect choice.order is none and choice.encoded == segment_file.encode(segment)
}

// The plain version holds the segment in memory, and encodes it in both orders.
fn expect_plain_choice(choice: Choice, whole: Segment, order: Order) {
  (original, reordered) = (segment_file.encode(whole), segment_file.encode(whole.renumbered(order)))
  is_smaller = reordered.size() < original.size()
  file = segment_file.file_of(if is_smaller { reordered } else { original })
  expect segment_file.file_of(choice.encoded) == file
  expect choice.order == if is_smaller { some(order) } else { none }
  expect choice.outcome == Outcome {
    original: Sizes { total: original.size(), lists: original.list_bytes, map: original.map_bytes },
    reordered: Sizes {
      total: reordered.size(),
      lists: reordered.list_bytes,
      map: reordered.map_bytes,
    },
    is_renumbered: is_smaller,
    saved: original.size() - file.size,
  }
}

test "for any segments and any order, a merge writes what the plain version does" (
  parts: List<List<List<Tag>>>,
  seed: u8,
) {
  var segments = List<Segment>(), whole = Segment.new(), rng = random.new(seed)
  for pictures in parts.first_items(4).list() + [[[Tag.cat]]] {
    segments.push(samples.segment_of(pictures, first_position: whole.ids.size))
    whole.append(segments[segments.size - 1])
  }

  var shuffled = List.filled_by(whole.ids.size, at => Number(at))
  rng.shuffle(edit shuffled)
  if seed % 2 == 0 { shuffled.sort_by(number => whole.ids[number]) }  // This often wins.
  order = Order.of(shuffled) else panic("a shuffle is an order")
  expect_plain_choice(choose_with(index_of(segments), shuffled), whole, order)
}

// Returns the old number for each new one, as bisection proposes. It's here, and not in
// samples.tests, because `propose` is private.
pub fn proposal_for(segment: Segment) -> List<Number> {
  if segment.ids.is_empty() { return [] }
  store = index_of([segment], "proposal")
  joined = joined_in(store)
  counts: List<Size> = joined.tags.map(tag => segment.lists[tag].size)
  propose(store, Remaining.of(store, joined), counts, joined.read_map(store).ranks)
}

test "a merge whose sources are removed as it reads them is overtaken, and not damaged" {
  store = index_of([themed([1]), themed([2])])
  joined = joined_in(store)
  _ = run(store, none)
  expect choose_among(store, joined) fails Overtaken {}
}

test "what's hidden, unhidden and added during a merge survives its renumbering" {
  store = index_of([themed(id_range(0, 150)), themed(id_range(150, 400))])
  changes.set_hidden(store, [3, 4], true)

  prepared = prepare(store, none) else panic("there are segments")
  changes.set_hidden(store, [1, 149, 150, 398], true)
  changes.set_hidden(store, [4], false)
  add(store, themed([400, 401]))
  changes.set_hidden(store, [401], true)
  commit(store, prepared)

  expected = id_range(0, 402).filter(id => id is not (1 | 3 | 149 | 150 | 398 | 401))
  expect prepared.choice.outcome.is_renumbered and ids_found(store) == expected
  expect ids_found(store, ["theme1_0"]) == expected.filter(id => id % 2 == 1)
}

fn segment_bytes(name: Str) -> List<List<u8>> {
  io.list_names("./{name}")
    .filter(file => file.ends_with(".segment"))
    .map(file => io.read("./{name}/{file}"))
}

test "a merge writes and reports what it would if the outdated entries had never been added" {
  // The largest fills the rows in several stretches.
  (count, step) = each((3, 2), (400, 3), (400, 400), (14_000, 3))
  all = id_range(0, count)
  (gone, rest) = (all.filter(id => id % u64(step) == 0), all.filter(id => id % u64(step) != 0))
  var own_tags = Segment.new()
  own_tags.add(99_999, ["a", "theme0_5x", "theme1_0", "z"])
  store = index_of([themed(all[count / 3..]), own_tags, themed(all[..count / 3])])
  changes.delete(store, gone + [99_999])

  (early, late) = (rest.filter(id => id < count / 3), rest.filter(id => id >= count / 3))
  plain = run(index_of([themed(late + early)], "plain"), none) else panic("there is a segment")
  expect run(store, none) == Report { ..plain, segments: 3, dropped: gone.size + 1 }
  expect segment_bytes("art") == segment_bytes("plain")
}

test "what's deleted and added again during a merge stays so, until the next one drops it" {
  store = index_of([themed(id_range(0, 150)), themed(id_range(150, 400))])
  changes.set_hidden(store, [2, 7, 200], true)
  changes.delete(store, [1, 2, 150])

  prepared = prepare(store, none) else panic("there are segments")
  changes.delete(store, [0, 7, 151, 399])
  add(store, themed([2, 7]))
  commit(store, prepared)

  expected = id_range(0, 400).filter(id => id is not (0 | 1 | 150 | 151 | 200 | 399))
  expect prepared.choice.outcome.is_renumbered and ids_found(store) == expected
  expect run(store, none)?.dropped == 4 and ids_found(store) == expected
  expect ids_found(store, ["theme1_0"]) == expected.filter(id => id % 2 == 1)
}

test "a merge that's running doesn't bring back a retagged picture's old tags" {
  store = index_of([themed(id_range(0, 400))])
  changes.set_hidden(store, [3], true)
  retag(store, [1, 2], "cat")

  prepared = prepare(store, none) else panic("there are segments")
  retag(store, [2, 3, 5], "dog")
  commit(store, prepared)

  expect prepared.choice.outcome.is_renumbered
  for _ in 0..2 {
    expect ids_found(store, ["cat"]) == [1] and ids_found(store, ["dog"]) == [2, 5]
    expect ids_found(store, ["theme1_0"]) == id_range(7, 400).filter(id => id % 2 == 1)
    expect ids_found(store) == id_range(0, 400).filter(id => id != 3)
    _ = run(store, none)
  }
}

test "a merge in which no picture remains removes its segments, and writes none" {
  store = index_of([themed([1]), themed([2]), themed([3, 4])])
  changes.delete(store, [2, 3, 4])
  expect run(store, 2) == Report { segments: 2, pictures: 0, dropped: 3, outcome: none }
  expect io.list_names("art") == ["1.segment", "lock", "manifest"] and ids_found(store) == [1]
}

test "a merge doesn't drop a picture that an old manifest has brought back" {
  store = index_of([themed([1, 2])])
  earlier = io.read("art/manifest")
  changes.delete(store, id_range(1, each(2, 3)))
  prepared = prepare(store, none) else panic("there is a segment")
  io.save("art/manifest", earlier)
  expect commit(store, prepared) fails Overtaken {}
  expect ids_found(store) == [1, 2]
}

test "a merge that was overtaken changes nothing" {
  store = index_of([themed([1]), themed([2])])
  prepared = prepare(store, none) else panic("there are segments")
  _ = run(store, each(1, 2))
  before = io.read("art/manifest")
  expect commit(store, prepared) fails Overtaken {}
  expect io.read("art/manifest") == before and ids_found(store) == [1, 2]
}

test "a merge changes nothing in an index that was rebuilt while it ran" {
  store = index_of([themed([1, 2, 3])])
  prepared = prepare(store, none) else panic("there are segments")
  for name in io.list_names("art") { io.remove("art/{name}") }
  changes.set_hidden(index_of([themed([3, 2, 1])]), [3], true)
  expect commit(store, prepared) fails Overtaken {}
  expect ids_found(store) == [1, 2]
}

test "a merge changes nothing once an old manifest has been put back" {
  store = index_of([themed([1])])
  (earlier, prepared) = (io.read("art/manifest"), prepare(store, none) else panic("there is one"))
  for id in id_range(2, 4) { add(store, themed([id])) }
  io.save("art/manifest", earlier)
  expect commit(store, prepared) fails stores.OldManifest { .. }
  expect io.list_names("art") == ["1.segment", "2.segment", "3.segment", "manifest"]
}

// A change that's killed may leave a manifest that the next one can read, but that isn't yet safe.
test "a power cut after a killed change leaves a sound index" {
  set_time_limit(120s)
  (killed_at, cut_at) = (each(0..16), each(0..16))
  store = index_of([themed([1])])
  Disk.snapshot_at = killed_at
  add(store, themed([2]))
  if killed_at == 15 { expect not Disk.has_snapshot() }  // So no change was left out.
  var disk = Disk.at_snapshot()
  disk.kill_process()
  disk.power_loss_after = cut_at
  with Fs, Disk, FileInfo, FileControl = take disk {
    add(stores.open_to_edit("./art"), themed([3])) catch io.Error(_) {}
    Disk.restart(each(0..16))
    expect ids_found(stores.open_to_read("./art")).has(1)
  }
}

test "number maps are joined end to end" (ids: Set<Id>, cut: u8, kind: u8) {
  var all = if kind % 3 == 0 { ids.keys() } else { ids.keys().sorted() }
  middle = cut % (all.size + 1)
  if kind % 3 == 1 { all[middle..].reverse() }
  store = index_of([themed(all[..middle]), themed(all[middle..])])
  expect joined_in(store).read_map(store) == NumberMap.of(all)
}

test "lists that take several batches are merged as the plain version merges them" {
  segments = [samples.multiples(300, tags: 90), themed(id_range(200_000, 200_100))]
  var whole = copy segments[0]
  whole.append(segments[1])
  store = index_of(segments)
  joined = store.view((seen, manifest) => Joined.open(seen, manifest.segments, batch_bytes: 50))
  order = Order.of(proposal_for(whole)) else panic("a proposal is an order")
  expect joined.batches.size > 20
  expect_plain_choice(choose(store, joined, propose), whole, order)
}

test "the digest of a merge's file is the one that the merge expects, and no other segment's" {
  store = index_of([themed(id_range(0, 150)), themed(id_range(150, 400))])
  prepared = prepare(store, none) else panic("there are segments")
  commit(store, prepared)
  unmerged = index_of([themed(id_range(0, 400))], "plain")
  expect store.view((seen, manifest) => joined.digest_of(seen, manifest.segments[0]))
    == prepared.choice.digest
  expect unmerged.view((seen, manifest) => joined.digest_of(seen, manifest.segments[0]))
    != prepared.choice.digest
}
