// Searches one segment's file.
//
// The caller says which numbers are excluded whatever their tags: those of the hidden pictures and
// the outdated entries.

part proofs/search

import cores
import ./blocks
import ./found { Found, RankSet }
import ./gaps { Malformed }
import ./marks { Marks }
import ./number_map { Id }
import ./number_set { NumberSet }
import ./order { Order }
import ./plain_segment { Segment }
import ./postings { Cursor, Filter, Number, Work, is_list, numbers_in }
import ./ranks { Rank }
import ./segment_file { RankLookup, Reader, Stored }
import ./terms { ascends, ids_ascend, numbers_between }

// A picture matches if it has every wanted tag and no unwanted one.
pub type Query {
  pub readonly wanted: List<Text>,
  pub readonly unwanted: List<Text>,

  // A segment either looks up each of `unwanted`, or tests each of its own tags against this. Those
  // are stored as bytes, and there may be thousands of segments, so the set is made once, here.
  unwanted_set: Set<List<u8>>,
}
  // Each tag costs a search the memory and the time for its list.
  claim @wanted.all_distinct(tag => tag) and @unwanted.all_distinct(tag => tag)
  claim every name: List<u8> {
    @unwanted_set.has(name) == any tag in @unwanted { tag.bytes == name }
  }

pub Query is Equal

// A repeated tag stays where it first came, since the order affects which blocks are unpacked.
pub fn Query.new(wanted: [Text], unwanted: [Text] = []) -> Query {
  claim result.asks_for(wanted, unwanted)

  Query {
    wanted: Set.of(wanted).keys(),
    unwanted: Set.of(unwanted).keys(),
    unwanted_set: Set.of(unwanted.map(tag => copy tag.bytes)),
  }
}

pub spec fn Query.asks_for(self, wanted: [Text], unwanted: [Text]) -> Bool {
  every tag: Text {
    @wanted.has(tag) == wanted.has(tag) and @unwanted.has(tag) == unwanted.has(tag)
  }
}

pub spec fn has_tags(file: Stored, query: Query, number: Number) -> Bool {
  (every tag in query.wanted { file.has_tag(number, tag.bytes) })
    and every tag in query.unwanted { not file.has_tag(number, tag.bytes) }
}

// What a search is meant to find.
pub spec fn is_match(file: Stored, excluded: NumberSet, query: Query, number: Number) -> Bool {
  number < file.header.pictures and not excluded.has(number) and has_tags(file, query, number)
}

pub spec fn matching(file: Stored, excluded: NumberSet, query: Query) -> List<Number> {
  claim ascends(result) and every number: Number {
    result.has(number) == is_match(file, excluded, query, number)
  }

  all = numbers_between(0, min(file.header.pictures, 1 << 32))
  prove every number: Number { number >= file.header.pictures or all[number] == number }
  terms.filter_keeps(all, number => is_match(file, excluded, query, number))
  all.filter(number => is_match(file, excluded, query, number))
}

pub spec fn is_result(file: Stored, excluded: NumberSet, query: Query, id: Id) -> Bool {
  any number: Number {
    is_match(file, excluded, query, number) and file.id_of(number) == id
  }
}

// The same rules, for the plain model.
spec fn is_model_match(segment: Segment, hidden: Marks, query: Query, number: Int) -> Bool {
  not hidden.has(number)
    and (every tag in query.wanted { segment.has_tag(number, tag) })
    and (every tag in query.unwanted { not segment.has_tag(number, tag) })
}

spec fn is_model_result(segment: Segment, hidden: Marks, query: Query, id: Id) -> Bool {
  any number in 0..segment.ids.size {
    segment.ids[number] == id and is_model_match(segment, hidden, query, number)
  }
}

// No order can add a picture to a search's results, or take one away.
pub proof fn renumbering_keeps_results(
  segment: Segment,
  hidden: Marks,
  order: Order,
  query: Query,
  id: Id,
) {
  require order.size() == segment.ids.size, hidden.size == segment.ids.size
  claim is_model_result(segment.renumbered(order), hidden.renumbered(order), query, id)
    == is_model_result(segment, hidden, query, id)

  (moved, moved_hidden) = (segment.renumbered(order), hidden.renumbered(order))
  prove every number in 0..order.size() {
    is_model_match(moved, moved_hidden, query, number)
      == is_model_match(segment, hidden, query, order.old_numbers[number])
  }
}

// Matches are found this many at a time, so that they stay in the cache.
const batch_size = 2048

type Batch = [Number; batch_size]

// Starting other cores takes about as long as unpacking half this many numbers.
pub const worth_sharing = 1_400_000

const max_shares = 4

// Reading a chunk of ranks takes about as long as unpacking this many numbers.
const chunk_effort = 600

// Up to this many unwanted tags are always looked up one by one. A segment may go through all of
// its own tags to find more.
const max_lookups = 16

// Up to this many rare unwanted tags get a filter each. Marking their pictures instead would take a
// bit for every picture, and couldn't skip any of their blocks.
const max_rare_filters = 16

// A filter's test of a candidate stays in the cache, and the cores can share those. Marking a
// number costs several times as much, on one core. So a list is only rare if there are this many
// candidates for each of its numbers, or it's no longer than a filter's window. The figure is a
// rough one.
const candidates_per_rare = 16

// Found ranks are listed until there's more than one for each word of a bit set. From there on, the
// bits are about as quick to go through, and a list would soon take more memory.
const pictures_per_word = 64

// Returns the pictures that match. The cores share a search whose effort is over `limit`.
pub fn find(
  reader: Reader,
  excluded: NumberSet,
  query: Query,
  edit work: Work,
  limit: Int = worth_sharing,
) -> Found {
  require excluded.size == reader.header.pictures
  claim never uses files except [files.read]
  claim every file: Stored {
    if succeeds and reader.reads(file) {
      ids_ascend(result.ids())
        and every id: Id { result.ids().has(id) == is_result(file, excluded, query, id) }
    }
  }

  plan = Plan.of(reader, excluded, query, edit work) else return :listed([])
  ids_of(reader, plan.lists.ranks(reader, plan.excluded(), edit work, limit))
}

// Returns how many pictures match, for which it needs no IDs.
pub fn count(
  reader: Reader,
  excluded: NumberSet,
  query: Query,
  edit work: Work,
  limit: Int = worth_sharing,
) -> Int {
  require excluded.size == reader.header.pictures
  claim never uses files except [files.read]
  claim every file: Stored {
    if succeeds and reader.reads(file) { result == matching(file, excluded, query).size }
  }

  plan = Plan.of(reader, excluded, query, edit work) else return 0
  plan.lists.count(plan.excluded(), edit work, limit) catch Malformed(_) { fail reader.damaged() }
}

// What a search has left to do, once it has read its lists and dealt with the rare unwanted tags.
type Plan {
  lists: Lists,
  given: read NumberSet,  // what the caller excluded
  with_rare: NumberSet?,  // that and the pictures of the rare tags, if their lists were taken out
}

fn Plan.excluded(self) -> read NumberSet { @with_rare else @given }

// Returns none if no picture here has one of the wanted tags.
fn Plan.of(reader: Reader, excluded: NumberSet, query: Query, edit work: Work) -> Plan? {
  from excluded
  require excluded.size == reader.header.pictures
  claim every file: Stored {
    if succeeds and reader.reads(file) {
      match result {
        some(plan) => plan.gives(matching(file, excluded, query), file)
        none => every number: Number { not has_tags(file, query, number) }
      }
    }
  }

  var lists = try Lists.of(reader, query)
  prove every file: Stored {
    if reader.reads(file) { lists.matches(excluded) == matching(file, excluded, query) }
  } by {
    lists_give_matches(lists, file, excluded, query)
  }

  with_rare = lists.exclude_rare(excluded, edit work) catch Malformed(_) { fail reader.damaged() }
  Plan { lists, given: excluded, with_rare }
}

fn ids_of(reader: Reader, take ranks: RankSet) -> Found {
  spec are_ranks = (old ranks).has_no_repeats()
    and every rank: Rank { not (old ranks).has(rank) or rank < reader.header.pictures }
  claim every file: Stored {
    if succeeds and reader.reads(file) and are_ranks { are_ids_of(result.ids(), ranks, file) }
  }

  if reader.unbroken_from() is some(lowest) {
    results = ranks.counted_from(lowest)
    prove every file: Stored {
      if reader.is_of(file) and are_ranks { are_ids_of(results.ids(), old ranks, file) }
    } by {
      unbroken_ids(old ranks, results.ranks(), lowest, file)
    }

    return results
  }

  :listed(reader.ranks_to_sorted_ids(ranks.ascending()))
}

// Returns the ranks of the pictures that match.
fn Lists.ranks(self, reader: Reader, excluded: NumberSet, edit work: Work, limit: Int) -> RankSet {
  spec is_ready = @is_valid() and @pictures == reader.header.pictures
  claim every file: Stored {
    if succeeds and reader.reads(file) and is_ready {
      has_ranks_of(result, @matches(excluded), file)
    }
  }

  chunks = if reader.has_ranks() { min(@candidates / 2, reader.header.chunks()) } else { 0 }
  is_shared = @effort + chunk_effort * chunks > limit

  // Ranks that come in order need no sorting, and a share's are better marked with the others'.
  needs_sorting = reader.has_ranks() and not is_shared
  max_listed = @pictures / if needs_sorting { found.sparse } else { pictures_per_word }
  sets = in_shares(
    is_shared,
    edit work,
    share => @ranks_in(share, reader, excluded, max_listed),
  ) catch Malformed(_) {
    fail reader.damaged()
  }

  prove every file: Stored {
    if reader.reads(file) and is_ready { are_shares_of(sets, self, excluded, file) }
  }

  prove every file: Stored {
    if reader.reads(file) and is_ready {
      found.are_apart(sets) and have_all_ranks(sets, @matches(excluded), file)
    }
  } by {
    sets_divide(sets, self, excluded, file)
  }

  found.union(sets)
}

fn Lists.ranks_in(
  self,
  share: Share,
  reader: Reader,
  excluded: NumberSet,
  max_listed: Size,
) -> (RankSet, Work) {
  spec is_ready = @is_valid() and @pictures == reader.header.pictures
  claim every file: Stored {
    if succeeds and reader.reads(file) and is_ready {
      has_ranks_of(result.0, @matches_in(share, excluded), file)
    }
  }

  var matches = Matches.of(self, share), batch = [Number(0); batch_size]
  var ranks = RankSet.new(@pictures, max_listed), lookup = RankLookup.new()
  spec var done: List<Number> = []
  proof if is_ready { share_ascends(self, share, excluded) }
  while matches.next(excluded, edit batch) is some(size) {
    invariant if is_ready {
      matches.is_valid() and done + matches.remaining(excluded) == @matches_in(share, excluded)
    }

    invariant every file: Stored {
      if reader.reads(file) and is_ready { lookup.is_of(file) and has_ranks_of(ranks, done, file) }
    }

    spec numbers = batch[..min(size, batch_size)]
    prove if is_ready {
      every number in numbers {
        number < @pictures and every earlier in done { earlier < number }
      }
    }

    reader.numbers_to_ranks(edit batch[..size], edit lookup)
    ranks.add(batch[..size])
    spec done = done + numbers
  }

  (ranks, matches.work())
}

fn Lists.count(self, excluded: NumberSet, edit work: Work, limit: Int) -> Int {
  claim if succeeds and @is_valid() and excluded.size == @pictures {
    result == @matches(excluded).size
  }

  if @unwanted.is_empty() and @wanted.size <= 1 {
    prove @passing(@all_candidates()) == @all_candidates()
    if @wanted is [list] { return count_included(list, excluded, edit work) }
    proof if @pictures <= 1 << 32 { all_but_the_excluded(excluded, @pictures) }
    return @pictures - excluded.count()
  }

  counts = in_shares(@effort > limit, edit work, share => @count_in(share, excluded))
  proof shares_cover(self, counts.size, excluded)
  prove if @is_valid() {
    every end in 0..counts.size + 1 {
      counts[..end].sum() == @matches_before(end, counts.size, excluded).size
    }
  }

  counts.sum()
}

fn Lists.count_in(self, share: Share, excluded: NumberSet) -> (Int, Work) {
  claim if @is_valid() { succeeds and result.0 == @matches_in(share, excluded).size }

  var matches = Matches.of(self, share), batch = [Number(0); batch_size], total = 0
  while matches.next(excluded, edit batch) is some(size) {
    invariant if @is_valid() {
      matches.is_valid()
        and total + matches.remaining(excluded).size == @matches_in(share, excluded).size
    }

    total += size
  }

  (total, matches.work())
}

// One of `count` equal stretches of the candidates.
data Share { index: Size, count: Size where it > 0 }

// Returns where the share starts and ends, among this many.
fn Share.range(self, total: Size) -> (Size, Size) {
  (total * @index / @count, total * (@index + 1) / @count)
}

// A block that two shares both unpack counts twice in the work.
inline fn in_shares<T: Copy + Owned, E: Copy>(
  is_shared: Bool,
  edit work: Work,
  look: concurrent fn(Share) -> (T, Work) fails E,
) -> List<T> {
  shares: List<(T, Work)> = if is_shared {
    cores.map(
      List.filled_by(max_shares, index => Share { index, count: max_shares }),
      share => look(share),
    )
  } else {
    [look(Share { index: 0, count: 1 })]
  }

  work.blocks += shares[0].1.blocks
  results_of(shares, edit work)
}

// Returns the cores' results, and adds the blocks that they unpacked to the work.
pub fn results_of<T: Copy + Owned>(take shares: List<(T, Work)>, edit work: Work) -> List<T> {
  claim result.size == shares.size and every at, share in shares { identical(result[at], share.0) }

  var results = List<T>()
  for (each, done) in take shares {
    work.unpacked += done.unpacked
    results.push(each)
  }

  results
}

// A list says how many numbers it has, so only the blocks with excluded ones have to be unpacked.
fn count_included(list: [u8], excluded: NumberSet, edit work: Work) -> Int {
  claim if is_list(list, excluded.size) {
    succeeds and result == included(numbers_in(list), excluded).size
  }

  var filter = Filter.of(Cursor.of(list, excluded.size), true), numbers = excluded.numbers()
  proof if is_list(list, excluded.size) {
    included_are_the_rest(numbers_in(list), excluded, numbers)
    filter_same(numbers, number => filter.passes(number), number => numbers_in(list).has(number))
  }

  left = filter.cursor.count - filter.select(edit numbers)
  work.add(filter.cursor)
  left
}

// The stored lists of a query's tags.
type Lists {
  wanted: List<List<u8>>,  // shortest first, so that the others have the most blocks to skip
  unwanted: List<List<u8>>,
  pictures: Size,
  candidates: Size,
  effort: Int,  // about how many numbers the search will unpack or test
}

// Returns none if no picture here has one of the wanted tags.
fn Lists.of(reader: Reader, query: Query) -> Lists? {
  claim every file: Stored {
    if succeeds and reader.reads(file) {
      match result {
        some(lists) => lists.are_for(file, query)
        none => every number: Number { not has_tags(file, query, number) }
      }
    }
  }

  pictures = reader.header.pictures
  var wanted = List<List<u8>>()
  for done, tag in query.wanted {
    invariant wanted.size == done and every file: Stored {
      if reader.reads(file) {
        every at, list in wanted { is_list_of(list, file, query.wanted[at].bytes) }
      }
    }

    wanted.push(try list_of(reader, tag))
  }

  unwanted = unwanted_lists(reader, query)
  Lists.arranged(wanted, unwanted, pictures) catch Malformed(_) { fail reader.damaged() }
}

fn unwanted_lists(reader: Reader, query: Query) -> List<List<u8>> {
  spec pictures = reader.header.pictures
  claim every file: Stored {
    if succeeds and reader.reads(file) {
      (every list in result { is_list(list, pictures) }) and every number: Number {
        is_in_none(result, number)
          == every tag in query.unwanted { not file.has_tag(number, tag.bytes) }
      }
    }
  }

  if query.unwanted.size > max_lookups and reader.is_worth_scanning(query.unwanted.size) {
    return reader.lists_among(query.unwanted_set)
  }

  var unwanted = List<List<u8>>()
  for tag in query.unwanted {
    if list_of(reader, tag) is some(list) { unwanted.push(list) }
  }

  unwanted
}

inline fn list_of(reader: Reader, tag: Str) -> List<u8>? {
  claim every file: Stored {
    if succeeds and reader.reads(file) {
      match result {
        some(list) => is_list_of(list, file, tag.bytes)
        none => every number: Number { not file.has_tag(number, tag.bytes) }
      }
    }
  }

  reader.find_list(tag)
}

fn Lists.arranged(
  take wanted: List<List<u8>>,
  take unwanted: List<List<u8>>,
  pictures: Size,
) -> Lists {
  claim if succeeds {
    result.pictures == pictures and result.candidates == result.all_candidates().size
  }

  claim if succeeds {
    result.unwanted == unwanted and every list in result.wanted { wanted.has(list) }
  }

  claim if succeeds {
    every number: Number {
      is_in_all(result.wanted, number) == is_in_all(wanted, number)
    }
  }

  wanted.sort_by(list => count_of(list, pictures))
  candidates = if wanted.first() is some(lead) { count_of(lead, pictures) } else { pictures }
  effort =
    candidates + effort_of(wanted, candidates, pictures) + effort_of(unwanted, candidates, pictures)
  Lists { wanted, unwanted, pictures, candidates, effort }
}

fn effort_of(lists: [List<u8>], candidates: Size, pictures: Size) -> Int {
  lists.sum(list => min(count_of(list, pictures), candidates * blocks.capacity))
}

// A filter takes a window's memory and a pass over the candidates, however short its list is. So if
// many unwanted lists are short, this takes them out, and returns `excluded` with their pictures
// too.
fn Lists.exclude_rare(edit self, excluded: NumberSet, edit work: Work) -> NumberSet? {
  claim @pictures == old @pictures
  claim if succeeds and (old self).is_valid() and excluded.size == @pictures {
    now = result else excluded
    @is_valid() and now.size == @pictures and @matches(now) == (old self).matches(excluded)
  }

  (pictures, longest) = (@pictures, max(@candidates / candidates_per_rare, postings.window))
  if @unwanted.count(list => count_of(list, pictures) <= longest) <= max_rare_filters {
    return none
  }

  (rare, common) = split_by_count(@unwanted.take(), longest, pictures)
  @unwanted = common
  @effort -= effort_of(rare, @candidates, pictures)
  var marks = excluded.marks()
  mark_all(edit marks, rare, edit work)
  widened = NumberSet.marked(marks)
  proof if (old self).is_valid() and excluded.size == pictures {
    matches_stay(old self, excluded, self, widened)
  }

  widened
}

// Returns the lists that have at most `longest` numbers, and the others.
fn split_by_count(
  take lists: List<List<u8>>,
  longest: Int,
  pictures: Size,
) -> (List<List<u8>>, List<List<u8>>) {
  claim if succeeds { are_split(lists, result.0, result.1) }

  var short = List<List<u8>>(), long = List<List<u8>>()
  for list in take lists {
    if count_of(list, pictures) <= longest { short.push(list) } else { long.push(list) }
  }

  (short, long)
}

fn mark_all(edit marks: Marks, lists: [List<u8>], edit work: Work) {
  claim marks.size == old marks.size
  claim if succeeds and (every list in lists { is_list(list, marks.size) }) {
    every number: Number {
      marks.has(number) == ((old marks).has(number) or not is_in_none(lists, number))
    }
  }

  var numbers = List<Number>()
  for list in lists {
    var cursor = Cursor.of(list, marks.size)
    numbers.grow_to(cursor.count, 0)
    size = cursor.read(edit numbers)
    marks.set_all(numbers[..size], true)
    work.add(cursor)
  }
}

fn count_of(list: [u8], pictures: Size) -> Size { Cursor.of(list, pictures).count }

// The pictures that one share of a search has to try.
type Candidates {
  lead: Cursor?,  // the list that gives them, or none if every picture is one
  taken: Size,    // how many have been tried, or are in earlier shares
  end: Size,      // how many there are up to the end of this share
}

fn Candidates.of(lists: Lists, share: Share) -> Candidates {
  claim if lists.is_valid() {
    succeeds and result.is_valid() and result.remaining() == lists.candidates_in(share)
  }

  (first_block, end_block) = share.range(lists.candidates.ceil_div(blocks.capacity))
  end = min(end_block * blocks.capacity, lists.candidates)
  taken = min(first_block * blocks.capacity, end)
  list = lists.wanted.first() else return Candidates { lead: none, taken, end }
  var lead = Cursor.of(list, lists.pictures)
  lead.skip_blocks(first_block)
  Candidates { lead, taken, end }
}

// Writes the next candidates at the start of `batch`, and returns how many there are.
fn Candidates.next(edit self, edit batch: Batch) -> Size {
  claim if (old self).is_valid() {
    succeeds
      and @is_valid()
      and result == min((old self).remaining().size, batch_size)
      and (old self).remaining() == batch[..result] + @remaining()
  }

  var size = min(batch.size, @end - @taken)
  if edit @lead is some(lead) {
    size = lead.read(edit batch[..size])
  } else {
    for at in 0..size { batch[at] = Number(@taken + at) }
  }

  @taken += size
  size
}

type Matches {
  candidates: Candidates,
  filters: List<Filter>,  // the lists other than the candidates'
}

fn Matches.of(lists: Lists, share: Share) -> Matches {
  claim if lists.is_valid() {
    succeeds and result.is_valid() and every excluded: NumberSet {
      result.remaining(excluded) == lists.matches_in(share, excluded)
    }
  }

  others = lists.wanted[min(1, lists.wanted.size)..]
  var filters = List<Filter>()
  filters.reserve_exact(others.size + lists.unwanted.size)
  for at in 0..others.size + lists.unwanted.size {
    invariant filters.size == at
    invariant if lists.is_valid() {
      every done, filter in filters {
        is_filter_of(filter, (others + lists.unwanted)[done], done < others.size)
      }
    }

    list = if at < others.size { others[at][..] } else { lists.unwanted[at - others.size][..] }
    filters.push(Filter.of(Cursor.of(list, lists.pictures), at < others.size))
  }

  proof if lists.is_valid() { filters_agree(lists, share, filters) }
  Matches { candidates: Candidates.of(lists, share), filters }
}

// Writes the next matches at the start of `batch` and returns how many there are, which may
// be 0. Returns none once the candidates have run out.
fn Matches.next(edit self, excluded: NumberSet, edit batch: Batch) -> Size? {
  spec before = (old self).remaining(excluded)
  claim if (old self).is_valid() {
    succeeds and @is_valid() and match result {
      some(size) => size <= batch_size
        and ascends(batch[..size])
        and before == batch[..size] + @remaining(excluded)
      none => before == []
    }
  }

  size = @candidates.next(edit batch)
  if size == 0 { return none }
  spec (tried, rest) = (batch[..min(size, batch_size)], @candidates.remaining())
  passed = apply_all(edit @filters, edit batch[..size])
  proof if (old self).is_valid() {
    filter_same(
      rest,
      number => all_pass(@filters, @filters.size, number),
      number => all_pass(old @filters, @filters.size, number),
    )
    terms.filter_keeps(batch[..passed], number => not excluded.has(number))
  }

  excluded.keep_others(edit batch[..passed])
}

// Moves the numbers that pass every filter to the front, and returns how many there are.
fn apply_all(edit filters: [Filter], edit numbers: [Number]) -> Size {
  spec is_ready = ascends(old numbers) and every filter in old filters { filter.is_valid() }
  spec last = (old numbers).last() else 0
  claim if is_ready {
    succeeds
      and result <= numbers.size
      and numbers[..result] == passing_all(old numbers, old filters, filters.size)
      and every at, filter in filters { carries_on(filter, (old filters)[at], last) }
  }

  var size = numbers.size
  for at in 0..filters.size {
    invariant if is_ready {
      numbers[..size] == passing_all(old numbers, old filters, at)
        and every done in 0..at { carries_on(filters[done], (old filters)[done], last) }
    }

    proof one_more_filter(old numbers, old filters, at)

    size = filters[at].select(edit numbers[..size])
  }

  size
}

fn Matches.work(self) -> Work {
  var work = Work {}
  if @candidates.lead is some(lead) { work.add(lead) }
  for filter in @filters { work.add(filter.cursor) }
  work
}
