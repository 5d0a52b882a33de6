// Reads a segment's IDs, and goes from ranks to IDs and back.

part of segment_file

// Returns the lowest ID if the others follow it with none left out. Then no chunk of IDs is needed.
pub fn Reader.unbroken_from(self) -> Id? {
  claim every file: Stored {
    if @is_of(file) and result is some(lowest) {
      every rank in 0..@header.pictures { file.id_at(rank) == lowest + rank }
    }
  } by {
    unbroken_ids_follow(file)
  }

  is_unbroken = @header.highest_id -% @header.lowest_id == u64.wrap(@header.pictures - 1)
  if @records.version > 1 and is_unbroken { @header.lowest_id } else { none }
}

fn Reader.read_id_chunk(self, chunk: Size) -> List<Id> {
  claim every file: Stored {
    if succeeds and @reads(file) and chunk < file.chunks() {
      result.size == file.size_of(chunk)
        and every at, id in result { id == file.id_at(chunk * chunk_size + at) }
    }
  }

  count = size_of_chunk(chunk, @header.pictures)
  number_map.decode_chunk(@records.read(1 + chunk), count) else fail @damaged()
}

// Reads the IDs as they're stored, which is in ascending order unless the file is of version 1.
pub fn Reader.read_ids(self, edit ids: [Id]) {
  require ids.size == @header.pictures
  claim every file: Stored {
    if succeeds and @reads(file) {
      every rank, id in ids { id == file.id_at(rank) }
    }
  }

  run = @read_run(1, @header.first_group())
  decode_ids(run, edit ids) catch _ { fail @damaged() }
  if @records.version > 1 and not ids.is_sorted() { fail @damaged() }
}

fn decode_ids(run: Run, edit ids: [Id]) {
  claim every file: Stored {
    if succeeds
        and file.is_well_formed()
        and file.header.pictures == ids.size
        and run.has_just(file.bytes, 1, 1 + file.chunks()) {
      every rank, id in ids { id == file.id_at(rank) }
    }
  }

  ids.parallel_chunks(chunk_size, (first, edit chunk) => {
    decoded = number_map.decode_chunk(run.nth(first / chunk_size), chunk.size)
    chunk.copy_from(decoded else fail Malformed {})
  })
}

// Returns the IDs at the ascending ranks, in ascending order.
pub fn Reader.ranks_to_sorted_ids(self, sought: [Rank]) -> List<Id> {
  claim every file: Stored {
    if succeeds
        and @reads(file)
        and ascends(sought)
        and (every rank in sought { rank < @header.pictures }) {
      terms.ids_ascend(result) and every id: Id {
        result.has(id) == any rank in sought { file.id_at(rank) == id }
      }
    }
  }

  var ids = @ranks_to_ids(sought)
  spec unsorted = ids
  if @records.version == 1 { numbers.sort_u64s(edit ids) }
  prove every id: Id { ids.has(id) == unsorted.has(id) }
  ids
}

fn Reader.ranks_to_ids(self, sought: [Rank]) -> List<Id> {
  claim if succeeds { result.size == sought.size }
  claim every file: Stored {
    if succeeds and @reads(file) {
      every at, rank in sought { rank >= @header.pictures or result[at] == file.id_at(rank) }
    }
  }

  if @unbroken_from() is some(lowest) { return sought.map(rank => lowest + rank) }

  var ids = List<Id>(), chunk = -1, in_chunk = List<Id>()
  ids.reserve_exact(sought.size)
  for done, rank in sought {
    invariant ids.size == done and every file: Stored {
      if @reads(file) {
        (every at in 0..done {
          sought[at] >= @header.pictures or ids[at] == file.id_at(sought[at])
        })
          and (chunk >= file.chunks()
            or every at, id in in_chunk { id == file.id_at(chunk * chunk_size + at) })
      }
    }

    if rank / chunk_size != chunk {
      chunk = rank / chunk_size
      in_chunk = @read_id_chunk(chunk)
    }

    ids.push(in_chunk[rank % chunk_size])
  }

  ids
}

// Returns the rank and the ID of each of these pictures that's here.
fn Reader.ids_to_ranks(self, ascending: [Id]) -> List<(Rank, Id)> {
  claim every file: Stored {
    if succeeds and @reads(file) and terms.ids_ascend(ascending) {
      lists_ranks(result, file, ascending, @header.pictures)
    }
  }

  lowest = @unbroken_from() else {
    // Thousands of segments may each span all the IDs that are sought, so a small one's cost
    // mustn't grow with those.
    must_scan = @records.version == 1 or ascending.size > 2 * @header.pictures
    return if must_scan {
      @ids_to_ranks_by_scan(ascending)
    } else {
      @ids_to_ranks_by_search(ascending)
    }
  }

  var found = List<(Rank, Id)>()
  for id in ascending {
    if lowest <= id <= @header.highest_id { found.push((Rank(id - lowest), id)) }
  }

  found
}

// Looks for each stored ID among these, so they may be stored in any order.
fn Reader.ids_to_ranks_by_scan(self, ids: [Id]) -> List<(Rank, Id)> {
  spec is_ordered = terms.ids_ascend(ids)
  claim every file: Stored {
    if succeeds and @reads(file) and is_ordered { lists_ranks(result, file, ids, @header.pictures) }
  }

  var found = List<(Rank, Id)>()
  for chunk in 0..@header.chunks() {
    invariant every file: Stored {
      if @reads(file) and is_ordered { lists_ranks(found, file, ids, chunk * chunk_size) }
    }

    for at, id in @read_id_chunk(chunk) {
      invariant every file: Stored {
        if @reads(file) and is_ordered { lists_ranks(found, file, ids, chunk * chunk_size + at) }
      }

      place = ids.partition_point(other => other < id)
      if ids.get(place) == id { found.push((Rank(chunk * chunk_size + at), id)) }
    }
  }

  found
}

// For IDs that are stored in ascending order. It only reads the chunks that could have these.
fn Reader.ids_to_ranks_by_search(self, ascending: [Id]) -> List<(Rank, Id)> {
  spec is_ordered = terms.ids_ascend(ascending) and @records.version > 1
  claim every file: Stored {
    if succeeds and @reads(file) and is_ordered {
      lists_ranks(result, file, ascending, @header.pictures)
    }
  }

  var found = List<(Rank, Id)>(), chunk = -1, ids = List<Id>()
  for done, id in ascending {
    invariant every file: Stored {
      if @reads(file) and is_ordered {
        lists_ranks(found, file, ascending[..done], @header.pictures)
          and is_at_chunk(file, chunk, ids, if done == 0 { 0 } else { ascending[done - 1] })
      }
    }

    while chunk + 1 < @header.chunks() and (ids.is_empty() or ids[ids.size - 1] < id) {
      invariant every file: Stored {
        if @reads(file) and is_ordered { is_at_chunk(file, chunk, ids, id) }
      }

      chunk = @last_chunk_up_to(id, chunk + 1)
      ids = @read_id_chunk(chunk)
    }

    at = ids.partition_point(other => other < id)

    if ids.get(at) == id { found.push((Rank(chunk * chunk_size + at), id)) }
  }

  found
}

// Returns the last chunk that doesn't start above the ID, or `first` if that's later.
fn Reader.last_chunk_up_to(self, id: Id, first: Size) -> Size {
  claim if succeeds { first <= result < max(@header.chunks(), first + 1) }
  claim every file: Stored {
    if succeeds and @reads(file) and file.has_sorted_ids() {
      result == first or file.id_at(result * chunk_size) <= id
    }
  }

  var low = first, high = @header.chunks()
  while high - low > 1 {
    // Every chunk that's passed over ends below the ID.
    invariant every file: Stored {
      if @reads(file) and file.has_sorted_ids() {
        low == first or file.id_at(low * chunk_size) <= id
      }
    }

    middle = (low + high) / 2
    lowest = number_map.lowest_in(@records.read(1 + middle)) else fail @damaged()
    if lowest <= id { low = middle } else { high = middle }
  }

  low
}
