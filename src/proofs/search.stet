part of search

// The list has the pictures that have the tag.
spec fn is_list_of(list: [u8], file: Stored, tag: [u8]) -> Bool {
  is_list(list, file.header.pictures)
    and every number: Number { numbers_in(list).has(number) == file.has_tag(number, tag) }
}

spec fn is_in_all(lists: [List<u8>], number: Number) -> Bool {
  every list in lists { numbers_in(list).has(number) }
}

spec fn is_in_none(lists: [List<u8>], number: Number) -> Bool {
  every list in lists { not numbers_in(list).has(number) }
}

spec fn Lists.is_valid(self) -> Bool {
  @pictures <= 1 << 32
    and @candidates == @all_candidates().size
    and (every list in @wanted { is_list(list, @pictures) })
    and every list in @unwanted { is_list(list, @pictures) }
}

spec fn Lists.passes(self, number: Number) -> Bool {
  is_in_all(@wanted, number) and is_in_none(@unwanted, number)
}

spec fn Lists.are_for(self, file: Stored, query: Query) -> Bool {
  @is_valid()
    and @pictures == file.header.pictures
    and every number: Number { @passes(number) == has_tags(file, query, number) }
}

spec fn Lists.all_candidates(self) -> List<Number> {
  if @wanted.first() is some(lead) { numbers_in(lead) } else { numbers_between(0, @pictures) }
}

// Where one of `count` shares starts among the candidates.
spec fn Lists.start_of(self, index: Int, count: Int) -> Int {
  claim 0 <= result <= @all_candidates().size

  size = @all_candidates().size
  if index <= 0 or count <= 0 { return 0 }
  min((size + blocks.capacity - 1) / blocks.capacity * index / count * blocks.capacity, size)
}

spec fn Lists.candidates_in(self, share: Share) -> List<Number> {
  end = @start_of(share.index + 1, share.count)
  @all_candidates()[min(@start_of(share.index, share.count), end)..end]
}

spec fn included(numbers: [Number], excluded: NumberSet) -> List<Number> {
  numbers.filter(number => not excluded.has(number))
}

spec fn Lists.passing(self, numbers: [Number]) -> List<Number> {
  numbers.filter(number => @passes(number))
}

spec fn Lists.matches_in(self, share: Share, excluded: NumberSet) -> List<Number> {
  included(@passing(@candidates_in(share)), excluded)
}

spec fn Lists.matches(self, excluded: NumberSet) -> List<Number> {
  included(@passing(@all_candidates()), excluded)
}

spec fn Plan.gives(self, numbers: [Number], file: Stored) -> Bool {
  @lists.is_valid()
    and @lists.pictures == file.header.pictures == @excluded().size
    and @lists.matches(@excluded()) == numbers
}

// The matches of the first `end` of `count` shares.
spec fn Lists.matches_before(self, end: Int, count: Int, excluded: NumberSet) -> List<Number> {
  included(@passing(@all_candidates()[..@start_of(end, count)]), excluded)
}

// Every candidate is in exactly one share.
proof fn shares_cover(lists: Lists, count: Size, excluded: NumberSet) {
  require count == 1 or count == max_shares
  claim lists.matches_before(0, count, excluded) == []
    and lists.matches_before(count, count, excluded) == lists.matches(excluded)
  claim every index in 0..count {
    lists.matches_before(index + 1, count, excluded)
      == lists.matches_before(index, count, excluded)
        + lists.matches_in(Share { index, count }, excluded)
  }
}

proof fn candidates_ascend(lists: Lists) {
  require lists.is_valid()
  claim ascends(lists.all_candidates())

  if lists.wanted.first() is some(lead) { postings.list_ascends(lead, lists.pictures) }
}

proof fn lists_give_matches(lists: Lists, file: Stored, excluded: NumberSet, query: Query) {
  require lists.are_for(file, query)
  claim lists.matches(excluded) == matching(file, excluded, query)

  candidates_ascend(lists)
  terms.filter_keeps(lists.all_candidates(), number => lists.passes(number))
  terms.filter_keeps(lists.passing(lists.all_candidates()), number => not excluded.has(number))
  terms.same_numbers(lists.matches(excluded), matching(file, excluded, query))
}

spec fn are_split(lists: [List<u8>], one: [List<u8>], other: [List<u8>]) -> Bool {
  (every list in lists { one.has(list) or other.has(list) })
    and (every list in one { lists.has(list) })
    and every list in other { lists.has(list) }
}

// It makes no difference whether a picture is left out by a list or by the set.
proof fn matches_stay(was: Lists, excluded: NumberSet, now: Lists, widened: NumberSet) {
  require was.is_valid(), now.wanted == was.wanted, now.pictures == was.pictures
  require every number: Number {
    (is_in_none(now.unwanted, number) and not widened.has(number))
      == (is_in_none(was.unwanted, number) and not excluded.has(number))
  }

  claim now.matches(widened) == was.matches(excluded)

  candidates_ascend(was)
  terms.filter_keeps(was.all_candidates(), number => was.passes(number))
  terms.filter_keeps(was.passing(was.all_candidates()), number => not excluded.has(number))
  terms.filter_keeps(now.all_candidates(), number => now.passes(number))
  terms.filter_keeps(now.passing(now.all_candidates()), number => not widened.has(number))
  terms.same_numbers(now.matches(widened), was.matches(excluded))
}

// Counting the excluded pictures that are in a list gives the number of its included ones.
proof fn included_are_the_rest(list: [Number], excluded: NumberSet, numbers: [Number]) {
  require ascends(list),
    ascends(numbers),
    every number: Int { terms.is_in(numbers, number) == excluded.has(number) }
  claim included(list, excluded).size == list.size - numbers.filter(number => list.has(number)).size

  terms.same_numbers(
    list.filter(number => excluded.has(number)),
    numbers.filter(number => list.has(number)),
  )
}

spec fn all_pass(filters: [Filter], end: Int, number: Number) -> Bool {
  every at in 0..min(end, filters.size) { filters[at].passes(number) }
}

spec fn passing_all(numbers: [Number], filters: [Filter], end: Int) -> List<Number> {
  claim if ascends(numbers) { ascends(result) }
  claim every number in result { numbers.has(number) }

  terms.filter_keeps(numbers, number => all_pass(filters, end, number))
  numbers.filter(number => all_pass(filters, end, number))
}

proof fn one_more_filter(numbers: [Number], filters: [Filter], at: Int) {
  require 0 <= at < filters.size
  claim passing_all(numbers, filters, at).filter(number => filters[at].passes(number))
    == passing_all(numbers, filters, at + 1)
}

// The filter has been used, but on no candidate above `last`.
spec fn carries_on(filter: Filter, before: Filter, last: Int) -> Bool {
  filter.is_valid() and every number: Number {
    number < last or filter.passes(number) == before.passes(number)
  }
}

spec fn Candidates.is_valid(self) -> Bool {
  left = @end - @taken
  0 <= left and match @lead {
    some(lead) => lead.is_valid()
      and left <= lead.remaining().size
      and (left % blocks.capacity == 0 or left == lead.remaining().size)
    none => @end <= 1 << 32
  }
}

spec fn Candidates.remaining(self) -> List<Number> {
  match @lead {
    some(lead) => lead.remaining()[..max(min(@end - @taken, lead.remaining().size), 0)]
    none => numbers_between(@taken, @end)
  }
}

spec fn Matches.is_valid(self) -> Bool {
  @candidates.is_valid()
    and ascends(@candidates.remaining())
    and every filter in @filters { filter.is_valid() }
}

spec fn Matches.remaining(self, excluded: NumberSet) -> List<Number> {
  included(passing_all(@candidates.remaining(), @filters, @filters.size), excluded)
}

spec fn is_filter_of(filter: Filter, list: [u8], is_wanted: Bool) -> Bool {
  filter.is_valid() and every number: Number {
    filter.passes(number) == (numbers_in(list).has(number) == is_wanted)
  }
}

proof fn filters_agree(lists: Lists, share: Share, filters: [Filter]) {
  spec others = lists.wanted[min(1, lists.wanted.size)..]
  spec tried = lists.candidates_in(share)

  require lists.is_valid(), filters.size == others.size + lists.unwanted.size
  require every at, filter in filters {
    is_filter_of(filter, (others + lists.unwanted)[at], at < others.size)
  }

  claim ascends(tried) and passing_all(tried, filters, filters.size) == lists.passing(tried)

  candidates_ascend(lists)
  filter_same(
    tried,
    number => all_pass(filters, filters.size, number),
    number => lists.passes(number),
  )
}

proof fn all_but_the_excluded(excluded: NumberSet, end: Int) {
  require 0 <= end <= 1 << 32
  decreases end
  claim included(numbers_between(0, end), excluded).size
    == end - range_list(0, end).count(number => excluded.has(number))

  if end == 0 { return }
  all_but_the_excluded(excluded, end - 1)
}

// The set has the ranks of just these numbers.
spec fn has_ranks_of(ranks: RankSet, numbers: [Number], file: Stored) -> Bool {
  ranks.has_no_repeats() and every rank: Rank {
    ranks.has(rank) == any number in numbers { file.rank_of(number) == rank }
  }
}

proof fn share_ascends(lists: Lists, share: Share, excluded: NumberSet) {
  require lists.is_valid()
  claim ascends(lists.matches_in(share, excluded))
    and every number in lists.matches_in(share, excluded) { number < lists.pictures }

  candidates_ascend(lists)
  terms.filter_keeps(lists.candidates_in(share), number => lists.passes(number))
  terms.filter_keeps(lists.passing(lists.candidates_in(share)), number => not excluded.has(number))
}

// Each match is in one share, and in no other.
proof fn shares_divide(lists: Lists, count: Size, excluded: NumberSet) {
  require count == 1 or count == max_shares, ascends(lists.matches(excluded))
  claim every number: Number {
    lists.matches(excluded).has(number) == any index in 0..count {
      lists.matches_in(Share { index, count }, excluded).has(number)
    }
  }

  claim every later in 0..count {
    every index in 0..later {
      every number in lists.matches_in(Share { index, count }, excluded) {
        not lists.matches_in(Share { index: later, count }, excluded).has(number)
      }
    }
  }

  shares_cover(lists, count, excluded)
  parts = range_list(0, count).map(index => lists.matches_in(Share { index, count }, excluded))
  prove every end in 0..count + 1 {
    parts[..end].flat_map(part => part) == lists.matches_before(end, count, excluded)
  }

  prove parts[..count] == parts
  pieces_are_apart(parts)
  prove every index in 0..count {
    parts[index] == lists.matches_in(Share { index, count }, excluded)
  }
}

proof fn pieces_are_apart(parts: [List<Number>]) {
  require ascends(parts.flat_map(part => part))
  decreases parts.size
  claim every number: Number {
    parts.flat_map(part => part).has(number) == any part in parts { part.has(number) }
  }

  claim every later in 0..parts.size {
    every at in 0..later {
      every number in parts[at] { not parts[later].has(number) }
    }
  }

  if parts.size == 0 { return }
  earlier = parts[..parts.size - 1]
  pieces_are_apart(earlier)
}

spec fn are_shares_of(sets: [RankSet], lists: Lists, excluded: NumberSet, file: Stored) -> Bool {
  (sets.size == 1 or sets.size == max_shares) and every index, set in sets {
    has_ranks_of(set, lists.matches_in(Share { index, count: sets.size }, excluded), file)
  }
}

spec fn have_all_ranks(sets: [RankSet], numbers: [Number], file: Stored) -> Bool {
  every rank: Rank {
    (any set in sets { set.has(rank) }) == any number in numbers { file.rank_of(number) == rank }
  }
}

proof fn sets_divide(sets: [RankSet], lists: Lists, excluded: NumberSet, file: Stored) {
  require lists.is_valid(),
    file.is_well_formed(),
    lists.pictures == file.header.pictures,
    are_shares_of(sets, lists, excluded, file)
  claim found.are_apart(sets) and have_all_ranks(sets, lists.matches(excluded), file)

  prove lists.matches(excluded) == lists.matches_in(Share { index: 0, count: 1 }, excluded)

  share_ascends(lists, Share { index: 0, count: 1 }, excluded)
  shares_divide(lists, sets.size, excluded)
  prove every index, set in sets {
    every rank: Rank {
      not set.has(rank) or any number in lists.matches(excluded) { file.rank_of(number) == rank }
    }
  } by {
    own = lists.matches_in(Share { index, count: sets.size }, excluded)
    prove has_ranks_of(set, own, file)
      and every number in own { lists.matches(excluded).has(number) }
  }

  prove every number in lists.matches(excluded) {
    0 <= file.rank_of(number) < 1 << 32 and any set in sets { set.has(Rank(file.rank_of(number))) }
  } by {
    prove 0 <= file.rank_of(number) < 1 << 32 and lists.matches(excluded).has(number)
    prove every index in 0..sets.size {
      not lists.matches_in(Share { index, count: sets.size }, excluded).has(number)
        or sets[index].has(Rank(file.rank_of(number)))
    }
  }
}

// The list has the IDs at the set's ranks, in ascending order.
spec fn are_ids_of(ids: [Id], ranks: RankSet, file: Stored) -> Bool {
  ids_ascend(ids) and every id: Id {
    ids.has(id) == any rank: Rank { ranks.has(rank) and file.id_at(rank) == id }
  }
}

proof fn unbroken_ids(ranks: RankSet, ordered: [Rank], lowest: Id, file: Stored) {
  require ranks.is_in_order(ordered), every rank in ordered { file.id_at(rank) == lowest + rank }
  claim are_ids_of(found.above(lowest, ordered), ranks, file)

  prove every at, rank in ordered { found.above(lowest, ordered)[at] == lowest + rank }
}
