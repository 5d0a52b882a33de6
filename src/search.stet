// Searches one segment's file.

import io
import ./found { Found, RankSet }
import ./gaps { Malformed }
import ./hidden { Hidden }
import ./marks { Marks }
import ./number_map { Id }
import ./order { Order }
import ./postings { Cursor, Filter, Number, Work }
import ./record_file { Damaged }
import ./segment_file { RankLookup, Reader }
import ./segments { Segment }

// A picture matches if it has every wanted tag and no unwanted one.
pub data Query { wanted: List<Text> = [], unwanted: List<Text> = [] }

// What a search is meant to find. The tests compare `find` with the same rule.
spec fn is_match(segment: Segment, hidden: Marks, query: Query, number: Int) -> Bool {
  not hidden.has(number)
    and (every tag in query.wanted { segment.has_tag(number, tag) })
    and (every tag in query.unwanted { not segment.has_tag(number, tag) })
}

spec fn is_result(segment: Segment, hidden: Marks, query: Query, id: Id) -> Bool {
  any number in 0..segment.ids.size {
    segment.ids[number] == id and is_match(segment, hidden, query, number)
  }
}

// No order can add a picture to a search's results, or take one away.
pub proof fn renumbering_keeps_results(
  segment: Segment,
  hidden: Marks,
  order: Order,
  query: Query,
  id: Id,
) {
  require order.size() == segment.ids.size, hidden.size == segment.ids.size
  claim is_result(segment.renumbered(order), hidden.renumbered(order), query, id)
    == is_result(segment, hidden, query, id)

  (moved, moved_hidden) = (segment.renumbered(order), hidden.renumbered(order))
  prove every number in 0..order.size() {
    is_match(moved, moved_hidden, query, number)
      == is_match(segment, hidden, query, order.old_numbers[number])
  }
}

// Matches are found this many at a time, so that they stay in the cache.
const batch_size = 2048

// Returns the visible pictures that match.
pub fn find(reader: Reader, hidden: Hidden, query: Query, edit work: Work) -> Found {
  lists = Lists.of(reader, query) else return :listed([])
  var ranks = RankSet.new(reader.header.pictures), lookup = RankLookup.new()
  each_match(reader, lists, hidden, edit work, (edit batch) => {
    reader.to_ranks(edit batch, edit lookup)
    ranks.add(batch)
  })

  if reader.unbroken_from() is some(lowest) { return ranks.counted_from(lowest) }
  :listed(reader.ids_at(ranks.ascending()))
}

// Returns how many visible pictures match, for which it needs no IDs.
pub fn count(reader: Reader, hidden: Hidden, query: Query, edit work: Work) -> Int {
  lists = Lists.of(reader, query) else return 0
  if lists.unwanted.is_empty() {
    if lists.wanted.is_empty() { return reader.header.pictures - hidden.count() }
    if lists.wanted is [list] {
      return count_visible(list, hidden, edit work) catch _ { fail reader.damaged() }
    }
  }

  var total = 0
  each_match(reader, lists, hidden, edit work, (edit batch) => { total += batch.size })
  total
}

// A list says how many numbers it has, so only the blocks with hidden ones have to be unpacked.
fn count_visible(list: [u8], hidden: Hidden, edit work: Work) -> Int {
  var filter = Filter.of(Cursor.of(list, hidden.size), true), numbers = hidden.numbers()
  visible = filter.cursor.count - filter.select(edit numbers)
  work.add(filter.cursor)
  visible
}

// The stored lists of a query's tags.
type Lists { wanted: List<List<u8>>, unwanted: List<List<u8>> }

// Returns none if no picture here has one of the wanted tags.
fn Lists.of(reader: Reader, query: Query) -> Lists? {
  var wanted = List<List<u8>>()
  for tag in query.wanted { wanted.push(try reader.find_list(tag)) }
  Lists { wanted, unwanted: query.unwanted.filter_map(tag => reader.find_list(tag)) }
}

// Calls `visit` with the visible numbers that match, in ascending batches.
inline fn each_match(
  reader: Reader,
  lists: Lists,
  hidden: Hidden,
  edit work: Work,
  visit: fn(edit [Number]) fails io.Error | Damaged,
) {
  {
    var matches = Matches.of(lists.wanted, lists.unwanted, reader.header.pictures)
    var batch = [Number(0); batch_size]
    while matches.next(edit batch) is some(size) {
      visible = hidden.keep_visible(edit batch[..size])
      visit(edit batch[..visible])
    }

    matches.add_work(edit work)
  } catch Malformed(_) {
    fail reader.damaged()
  }
}

type Matches {
  lead: Cursor?,          // the list that gives the candidates, or none if every picture is one
  filters: List<Filter>,  // the other lists
  pictures: Size,
  taken: Size = 0,  // how many candidates there have been
}

fn Matches.of(wanted: [List<u8>], unwanted: [List<u8>], pictures: Size) -> Matches {
  // The shortest list goes first, so that the others have the most blocks to skip.
  var cursors = wanted.map(list => Cursor.of(list, pictures)).sorted_by(cursor => cursor.count)
  lead = if cursors.is_empty() { none } else { some(cursors.remove(0)) }
  var filters = List<Filter>()
  filters.reserve_exact(cursors.size + unwanted.size)
  for cursor in take cursors { filters.push(Filter.of(cursor, true)) }
  for list in unwanted { filters.push(Filter.of(Cursor.of(list, pictures), false)) }
  Matches { lead, filters, pictures }
}

// Writes the next matches at the start of `batch` and returns how many there are, which may be 0.
// Returns none once the candidates have run out.
fn Matches.next(edit self, edit batch: [Number]) -> Size? {
  var size = min(batch.size, @pictures - @taken)
  if edit @lead is some(lead) {
    size = lead.read(edit batch)
  } else {
    for at in 0..size { batch[at] = Number(@taken + at) }
  }

  if size == 0 { return none }
  @taken += size
  for edit filter in @filters { size = filter.select(edit batch[..size]) }
  size
}

fn Matches.add_work(self, edit work: Work) {
  if @lead is some(lead) { work.add(lead) }
  for filter in @filters { work.add(filter.cursor) }
}
