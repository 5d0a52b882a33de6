// Reads a segment's ranks, and goes from numbers to ranks and back.

part of segment_file

// What one lookup of ranks leaves for the next.
pub type RankLookup { table: Table? = none, run: Run }

pub fn RankLookup.new() -> RankLookup { RankLookup { run: Run.new() } }

pub spec fn RankLookup.is_of(self, file: Stored) -> Bool {
  @run.is_of(file.bytes) and if @table is some(table) { table.is_of(file.bytes) } else { true }
}

// Replaces each of the ascending numbers by its rank.
pub fn Reader.numbers_to_ranks(self, edit ascending: [Number], edit lookup: RankLookup) {
  spec are_numbers = ascends(old ascending)
    and every number in old ascending { number < @header.pictures }
  claim every file: Stored {
    if succeeds and @reads(file) and (old lookup).is_of(file) and are_numbers {
      lookup.is_of(file)
        and every at, number in old ascending { ascending[at] == file.rank_of(number) }
    }
  }

  if ascending.is_empty() or not @has_ranks() { return }
  first = @header.first_ranks()
  if lookup.table is none { lookup.table = @records.table(first, @records.count) }
  table = lookup.table else panic("the table was just read")

  var at = 0
  while at < ascending.size {
    invariant every file: Stored {
      if @reads(file) and (old lookup).is_of(file) and are_numbers {
        lookup.is_of(file)
          and table.is_of(file.bytes)
          and every done in 0..at { ascending[done] == file.rank_of((old ascending)[done]) }
      }
    }

    chunk = Int(ascending[at]) / chunk_size
    end = at + count_in_chunk(ascending[at..], chunk)
    if not lookup.run.has(first + chunk) {
      wanted = 1 + chunks_in_a_row(ascending[end..], chunk + 1)
      @records.read_run(table, first + chunk, first + chunk + wanted, edit lookup.run)
    }

    @numbers_to_ranks_in_chunk(chunk, lookup.run.record(first + chunk), edit ascending[at..end])
    at = end
  }
}

inline fn Reader.numbers_to_ranks_in_chunk(
  self,
  chunk: Size,
  record: [u8],
  edit some_numbers: [Number],
) {
  claim every file: Stored {
    if succeeds
        and @is_of(file)
        and file.has_ranks()
        and record == file.rank_chunk(chunk)
        and (every number in old some_numbers {
          number < @header.pictures and number / chunk_size == chunk
        }) {
      every at, number in old some_numbers { some_numbers[at] == file.rank_of(number) }
    }
  } by {
    if chunk < file.chunks() { chunk_has_ranks(file, chunk) }
  }

  count = size_of_chunk(chunk, @header.pictures)
  ranks.look_up(record, count, @header.pictures, edit some_numbers) catch _ { fail @damaged() }
}

fn count_in_chunk(ascending: [Number], chunk: Size) -> Size {
  claim result <= ascending.size
  claim if ascends(ascending) {
    every number in ascending[..result] { number / chunk_size <= chunk }
  }

  ascending.first_items(chunk_size).partition_point(number => number / chunk_size <= chunk)
}

// Returns how many chunks in a row, from this one on, have some of the numbers.
fn chunks_in_a_row(ascending: [Number], chunk: Size) -> Size {
  var rest = ascending, count = 0
  while count < run_chunks - 1 and not rest.is_empty() and rest[0] / chunk_size == chunk + count {
    rest = rest[count_in_chunk(rest, chunk + count)..]
    count += 1
  }

  count
}

// Reads each number's rank.
pub fn Reader.read_ranks(self, edit all: [Rank]) {
  require all.size == @header.pictures
  claim every file: Stored {
    if succeeds and @reads(file) {
      every number, rank in all { rank == file.rank_of(number) }
    }
  }

  var lookup = RankLookup.new(), run = List<Rank>(), first = 0
  while first < all.size {
    invariant 0 <= first <= all.size and every file: Stored {
      if @reads(file) {
        lookup.is_of(file) and every number in 0..first { all[number] == file.rank_of(number) }
      }
    }

    @read_rank_run(first, edit run, edit lookup)
    all[first..first + run.size].copy_from(run)
    first += run.size
  }

  if not ranks.has_each_once(all) { fail @damaged() }

  // Only the shortcuts' checksums matter.
  if @has_ranks() { _ = @read_run(@header.first_shortcuts(), @records.count) }
}

// Replaces the run by the ranks of the next numbers, from `first` on.
fn Reader.read_rank_run(self, first: Size, edit run: List<Rank>, edit lookup: RankLookup) {
  require first < @header.pictures
  claim first + run.size <= @header.pictures
  claim every file: Stored {
    if succeeds and @reads(file) and (old lookup).is_of(file) {
      lookup.is_of(file) and every at, rank in run { rank == file.rank_of(first + at) }
    }
  }

  size = min(run_chunks * chunk_size, @header.pictures - first)
  run.grow_to(size, 0)
  run.truncate(size)
  for at, edit number in run { number = Number(first + at) }
  @numbers_to_ranks(edit run, edit lookup)
}

// Returns the number that has each rank, or none if that would read more chunks than there are.
fn Reader.ranks_to_numbers_by_walk(self, sought: [Rank]) -> List<Number>? {
  claim every file: Stored {
    if succeeds and @reads(file) and file.has_ranks() and result is some(found) {
      have_ranks(found, sought, file)
    }
  }

  var steps_left: Int = @header.chunks(), found = List<Number>()
  if @header.shortcuts() == 0 or sought.size * shortcuts.spacing > steps_left { return none }

  table = @records.table(@header.first_ranks(), @records.count)
  var run = Run.new(), other_run = Run.new()
  for done, rank in sought {
    invariant every file: Stored {
      if @reads(file) and file.has_ranks() {
        table.is_of(file.bytes) and have_ranks(found, sought[..done], file)
      }
    }

    found.push(
      try shortcuts.number_of(
        rank,
        edit steps_left,
        number => @number_to_rank(number, table, edit run),
        stop => @shortcut_of(stop, table, edit other_run),
      )
    )
  }

  found
}

fn Reader.number_to_rank(self, number: Number, table: Table, edit run: Run) -> Rank {
  require number < @header.pictures
  claim every file: Stored {
    if succeeds and @reads(file) and file.has_ranks() and table.is_of(file.bytes) {
      result == file.rank_of(number)
    }
  }

  var items = [number]
  chunk = Int(number) / chunk_size
  position = @header.first_ranks() + chunk
  @records.read_run(table, position, position + 1, edit run)
  @numbers_to_ranks_in_chunk(chunk, run.record(position), edit items)
  items[0]
}

// A wrong shortcut would only lose time, since a walk ends at a rank that it has read.
fn Reader.shortcut_of(self, stop: u32, table: Table, edit run: Run) -> u32 {
  var items = [stop]
  (chunk, total) = (Int(stop) / chunk_size, @header.shortcuts())
  position = @header.first_shortcuts() + chunk
  @load(table, position, edit run)
  ranks.look_up(run.record(position), size_of_chunk(chunk, total), total, edit items) catch _ {
    fail @damaged()
  }

  items[0]
}

// Returns the number that has each of the ascending ranks, by reading all the ranks.
fn Reader.ranks_to_numbers_by_scan(self, sought: [Rank]) -> List<Number> {
  spec are_ranks = ascends(sought) and every rank in sought { rank < @header.pictures }
  claim every file: Stored {
    if succeeds and @reads(file) and are_ranks { have_ranks(result, sought, file) }
  }

  var found = List.filled(sought.size, Number(0)), may_be_sought = [false; 4096], count = 0
  for rank in sought { may_be_sought[rank % 4096] = true }
  prove every rank in sought { may_be_sought[rank % 4096] }
  var lookup = RankLookup.new(), run = List<Rank>(), first = 0
  while first < @header.pictures {
    invariant every file: Stored {
      if @reads(file) and are_ranks {
        lookup.is_of(file) and is_scanned(found, sought, file, first)
      }
    }

    @read_rank_run(first, edit run, edit lookup)
    for at, rank in run {
      invariant every file: Stored {
        if @reads(file) and are_ranks { is_scanned(found, sought, file, first + at) }
      }

      if not may_be_sought[rank % 4096] { continue }
      place = sought.partition_point(other => other < rank)
      if sought.get(place) == rank { (found[place], count) = (Number(first + at), count + 1) }
    }

    first += run.size
  }

  if count != sought.size { fail @damaged() }
  prove every file: Stored {
    if @reads(file) and are_ranks { have_ranks(found, sought, file) }
  } by {
    scan_finds_all(found, sought, file)
  }

  found
}
