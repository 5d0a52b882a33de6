// Searches one segment's file.

import cores
import io
import ./blocks
import ./found { Found, RankSet }
import ./gaps { Malformed }
import ./hidden { Hidden }
import ./marks { Marks }
import ./number_map { Id }
import ./order { Order }
import ./postings { Cursor, Filter, Number, Work }
import ./record_file { Damaged }
import ./segment_file { RankLookup, Reader }
import ./segments { Segment }

// A picture matches if it has every wanted tag and no unwanted one.
pub data Query { wanted: List<Text> = [], unwanted: List<Text> = [] }

// What a search is meant to find. The tests compare `find` with the same rule.
spec fn is_match(segment: Segment, hidden: Marks, query: Query, number: Int) -> Bool {
  not hidden.has(number)
    and (every tag in query.wanted { segment.has_tag(number, tag) })
    and (every tag in query.unwanted { not segment.has_tag(number, tag) })
}

spec fn is_result(segment: Segment, hidden: Marks, query: Query, id: Id) -> Bool {
  any number in 0..segment.ids.size {
    segment.ids[number] == id and is_match(segment, hidden, query, number)
  }
}

// No order can add a picture to a search's results, or take one away.
pub proof fn renumbering_keeps_results(
  segment: Segment,
  hidden: Marks,
  order: Order,
  query: Query,
  id: Id,
) {
  require order.size() == segment.ids.size, hidden.size == segment.ids.size
  claim is_result(segment.renumbered(order), hidden.renumbered(order), query, id)
    == is_result(segment, hidden, query, id)

  (moved, moved_hidden) = (segment.renumbered(order), hidden.renumbered(order))
  prove every number in 0..order.size() {
    is_match(moved, moved_hidden, query, number)
      == is_match(segment, hidden, query, order.old_numbers[number])
  }
}

// Matches are found this many at a time, so that they stay in the cache.
const batch_size = 2048

// Starting other cores takes about as long as unpacking half this many numbers.
pub const worth_sharing = 1_400_000

const max_shares = 4

// Reading a chunk of ranks takes about as long as unpacking this many numbers.
const chunk_effort = 600

// Returns the visible pictures that match. The cores share a search whose effort is over `limit`.
pub fn find(
  reader: Reader,
  hidden: Hidden,
  query: Query,
  edit work: Work,
  limit: Int = worth_sharing,
) -> Found {
  lists = Lists.of(reader, query) else return :listed([])
  chunks = if reader.has_ranks() { min(lists.candidates / 2, reader.header.chunks()) } else { 0 }
  is_shared = lists.effort + chunk_effort * chunks > limit

  // Ranks that come in order need no sorting, and a share's are better marked with the others'.
  pictures = reader.header.pictures
  max_listed = pictures / if reader.has_ranks() and not is_shared { found.sparse } else { 64 }
  var sets = in_shares(is_shared, edit work, (share, edit done) => {
    var ranks = RankSet.new(pictures, max_listed), lookup = RankLookup.new()
    each_match(reader, lists, hidden, share, edit done, (edit batch) => {
      reader.to_ranks(edit batch, edit lookup)
      ranks.add(batch)
    })

    ranks
  })

  var all = sets.remove(0)
  for set in take sets { all.add_all(set) }
  if reader.unbroken_from() is some(lowest) { return all.counted_from(lowest) }
  :listed(reader.ids_at(all.ascending()))
}

// Returns how many visible pictures match, for which it needs no IDs.
pub fn count(
  reader: Reader,
  hidden: Hidden,
  query: Query,
  edit work: Work,
  limit: Int = worth_sharing,
) -> Int {
  lists = Lists.of(reader, query) else return 0
  if lists.unwanted.is_empty() {
    if lists.wanted.is_empty() { return reader.header.pictures - hidden.count() }
    if lists.wanted is [list] {
      return count_visible(list, hidden, edit work) catch _ { fail reader.damaged() }
    }
  }

  in_shares(lists.effort > limit, edit work, (share, edit done) => {
    var total = 0
    each_match(reader, lists, hidden, share, edit done, (edit batch) => { total += batch.size })
    total
  }).sum()
}

// One of `count` equal stretches of the candidates.
data Share { index: Size, count: Size where it > 0 }

// Returns where the share starts and ends, among this many.
fn Share.range(self, total: Size) -> (Size, Size) {
  (total * @index / @count, total * (@index + 1) / @count)
}

// A block that two shares both unpack counts twice in the work.
inline fn in_shares<T: Copy + Owned>(
  is_shared: Bool,
  edit work: Work,
  look: concurrent fn(Share, edit Work) -> T fails io.Error | Damaged,
) -> List<T> {
  if not is_shared { return [look(Share { index: 0, count: 1 }, edit work)] }

  shares = cores.map(
    List.filled_by(max_shares, index => Share { index, count: max_shares }),
    share => {
      var done = Work {}
      (look(share, edit done), done)
    },
  )

  work.blocks += shares[0].1.blocks
  var results = List<T>()
  for (result, done) in take shares {
    work.unpacked += done.unpacked
    results.push(result)
  }

  results
}

// A list says how many numbers it has, so only the blocks with hidden ones have to be unpacked.
fn count_visible(list: [u8], hidden: Hidden, edit work: Work) -> Int {
  var filter = Filter.of(Cursor.of(list, hidden.size), true), numbers = hidden.numbers()
  visible = filter.cursor.count - filter.select(edit numbers)
  work.add(filter.cursor)
  visible
}

// The stored lists of a query's tags.
type Lists {
  wanted: List<List<u8>>,  // shortest first, so that the others have the most blocks to skip
  unwanted: List<List<u8>>,
  candidates: Size,
  effort: Int,  // about how many numbers the search will unpack or test
}

// Returns none if no picture here has one of the wanted tags.
fn Lists.of(reader: Reader, query: Query) -> Lists? {
  var wanted = List<List<u8>>()
  for tag in query.wanted { wanted.push(try reader.find_list(tag)) }
  unwanted = query.unwanted.filter_map(tag => reader.find_list(tag))

  wanted.sort_by(list => count_of(reader, list))
  candidates = if wanted.first() is some(lead) {
    count_of(reader, lead)
  } else {
    reader.header.pictures
  }

  reach = candidates * blocks.capacity
  effort = candidates
    + wanted.sum(list => min(count_of(reader, list), reach))
    + unwanted.sum(list => min(count_of(reader, list), reach))
  Lists { wanted, unwanted, candidates, effort }
}

fn count_of(reader: Reader, list: [u8]) -> Size {
  Cursor.of(list, reader.header.pictures).count catch _ { fail reader.damaged() }
}

// Calls `visit` with the visible numbers that match, in ascending batches.
inline fn each_match(
  reader: Reader,
  lists: Lists,
  hidden: Hidden,
  share: Share,
  edit work: Work,
  visit: fn(edit [Number]) fails io.Error | Damaged,
) {
  {
    var matches = Matches.of(lists, reader.header.pictures, share)
    var batch = [Number(0); batch_size]
    while matches.next(edit batch) is some(size) {
      visible = hidden.keep_visible(edit batch[..size])
      visit(edit batch[..visible])
    }

    matches.add_work(edit work)
  } catch Malformed(_) {
    fail reader.damaged()
  }
}

type Matches {
  lead: Cursor?,          // the list that gives the candidates, or none if every picture is one
  filters: List<Filter>,  // the other lists
  taken: Size,            // how many candidates have been tried, or are in earlier shares
  end: Size,              // how many there are up to the end of this share
}

fn Matches.of(lists: Lists, pictures: Size, share: Share) -> Matches {
  (first_block, end_block) = share.range(lists.candidates.ceil_div(blocks.capacity))
  var lead: Cursor? = none, filters = List<Filter>()
  filters.reserve_exact(max(lists.wanted.size - 1, 0) + lists.unwanted.size)
  for at, list in lists.wanted {
    var cursor = Cursor.of(list, pictures)
    if at > 0 {
      filters.push(Filter.of(cursor, true))
    } else {
      cursor.skip_blocks(first_block)
      lead = cursor
    }
  }

  for list in lists.unwanted { filters.push(Filter.of(Cursor.of(list, pictures), false)) }
  end = min(end_block * blocks.capacity, lists.candidates)
  Matches { lead, filters, taken: min(first_block * blocks.capacity, end), end }
}

// Writes the next matches at the start of `batch` and returns how many there are, which may be 0.
// Returns none once the candidates have run out.
fn Matches.next(edit self, edit batch: [Number]) -> Size? {
  var size = min(batch.size, @end - @taken)
  if edit @lead is some(lead) {
    size = lead.read(edit batch[..size])
  } else {
    for at in 0..size { batch[at] = Number(@taken + at) }
  }

  if size == 0 { return none }
  @taken += size
  for edit filter in @filters { size = filter.select(edit batch[..size]) }
  size
}

fn Matches.add_work(self, edit work: Work) {
  if @lead is some(lead) { work.add(lead) }
  for filter in @filters { work.add(filter.cursor) }
}
