// What a segment's file means, for the claims about reading it. None of this is compiled.

part of segment_file

// No list in memory is longer.
const max_size = 1 << 48

// All the bytes of a file, and the header that the manifest has for it.
pub spec data Stored { header: Header, bytes: List<u8> }

pub spec fn Stored.id_of(self, number: Int) -> Id { @id_at(@rank_of(number)) }

pub spec fn Stored.has_tag(self, number: Number, tag: [u8]) -> Bool {
  any at in 0..@header.tags {
    @tag_at(at) == tag and postings.numbers_in(@list_at(at)).has(number)
  }
}

// The list has the number and the ID of each of these pictures that's in the file, and no other.
pub spec fn Stored.locates(self, ids: [Id], found: [(Number, Id)]) -> Bool {
  (every pair in found {
    pair.0 < @header.pictures and @id_of(pair.0) == pair.1 and ids.has(pair.1)
  })
    and every number in 0..@header.pictures {
      not ids.has(@id_of(number)) or any pair in found { pair.0 == number }
    }
}

// The file is well formed, and every read so far has agreed with it. Nothing ever changes a
// segment's file, so that's true unless it's damaged.
pub spec fn Reader.reads(self, file: Stored) -> Bool {
  @is_of(file) and io.holds(@name(), file.bytes)
}

pub spec fn Reader.name(self) -> Text { @records.name() }

pub spec fn Reader.is_of(self, file: Stored) -> Bool {
  @header == file.header and file.is_well_formed() and @records.is_of(file.bytes)
}

pub spec fn Stored.is_well_formed(self) -> Bool {
  0 < @header.pictures <= max_pictures
    and @bytes.size <= max_size
    and @has_valid_ids()
    and @has_valid_ranks()
    and @has_valid_tags()
}

spec fn Stored.record(self, position: Int) -> List<u8> { record_file.record_in(@bytes, position) }

spec fn Stored.chunks(self) -> Int { (@header.pictures + chunk_size - 1) / chunk_size }

spec fn Stored.size_of(self, chunk: Int) -> Int {
  min(chunk_size, @header.pictures - chunk * chunk_size)
}

spec fn Stored.first_list(self) -> Int {
  1 + @chunks() + (@header.tags + group_size - 1) / group_size
}

// IDs

pub spec fn Stored.id_at(self, rank: Int) -> Id {
  chunk = rank / chunk_size
  number_map.ids_in(@record(1 + chunk), @size_of(chunk)).get(rank % chunk_size) else 0
}

spec fn Stored.has_sorted_ids(self) -> Bool { record_file.version_in(@bytes) > 1 }

spec fn Stored.has_valid_ids(self) -> Bool {
  (every chunk in 0..@chunks() {
    number_map.is_chunk(@record(1 + chunk), @size_of(chunk))
      and (not @has_sorted_ids() or leb128.first(@record(1 + chunk)) == @id_at(chunk * chunk_size))
  })
    and every later in 0..@header.pictures {
      @header.lowest_id <= @id_at(later) <= @header.highest_id and every rank in 0..later {
        if @has_sorted_ids() { @id_at(rank) < @id_at(later) } else { @id_at(rank) != @id_at(later) }
      }
    }
}

// Ranks

spec fn Stored.has_ranks(self) -> Bool {
  record_file.count_in(@bytes) > @first_list() + @header.tags
}

spec fn Stored.rank_chunk(self, chunk: Int) -> List<u8> {
  @record(@first_list() + @header.tags + chunk)
}

pub spec fn Stored.rank_of(self, number: Int) -> Int {
  if not @has_ranks() { return number }
  chunk = number / chunk_size
  Int(ranks.ranks_in(@rank_chunk(chunk), @size_of(chunk)).get(number % chunk_size) else 0)
}

// Each rank belongs to exactly one number.
spec fn Stored.has_valid_ranks(self) -> Bool {
  pictures = @header.pictures
  (every chunk in 0..@chunks() {
    not @has_ranks() or ranks.is_chunk(@rank_chunk(chunk), @size_of(chunk))
  })
    and (every later in 0..pictures {
      @rank_of(later) < pictures
        and every number in 0..later { @rank_of(number) != @rank_of(later) }
    })
}

// Tags

// The rest of a group of tags, from this one on.
spec fn Stored.tags_from(self, at: Int) -> List<u8> {
  decreases at

  if at <= 0 or at % group_size == 0 { return @record(1 + @chunks() + at / group_size) }
  before = @tags_from(at - 1)
  after_varint(before)[first_tag(before).size..]
}

spec fn first_tag(group: [u8]) -> List<u8> {
  after_varint(group)[..min(Int(leb128.first(group)), after_varint(group).size)]
}

pub spec fn Stored.tag_at(self, at: Int) -> List<u8> { first_tag(@tags_from(at)) }

pub spec fn Stored.list_at(self, at: Int) -> List<u8> { @record(@first_list() + at) }

pub spec fn Stored.has_tags_at(self, tags: [Text], places: [u32]) -> Bool {
  places.size == @header.tags
    and every at, place in places { place < tags.size and tags[place].bytes == @tag_at(at) }
}

// The run has the lists of the tags from `first` up to `end`.
pub spec fn Stored.has_lists(self, run: Run, first: Int, end: Int) -> Bool {
  run.has_just(@bytes, @first_list() + first, @first_list() + end)
}

// These are the lists of just those of the first `end` tags that are sought.
pub spec fn Stored.has_lists_among(
  self,
  sought: Set<List<u8>>,
  lists: [List<u8>],
  end: Int,
) -> Bool {
  (every list in lists {
    any at in 0..end { sought.has(@tag_at(at)) and list == @list_at(at) }
  }) and every at in 0..end { not sought.has(@tag_at(at)) or lists.has(@list_at(at)) }
}

spec fn Stored.has_valid_tags(self) -> Bool {
  every later in 0..@header.tags {
    has_varint(@tags_from(later))
      and @tag_at(later).size == leb128.first(@tags_from(later))
      and postings.is_list(@list_at(later), @header.pictures)
      and every at in 0..later { @tag_at(at).less(@tag_at(later)) }
  }
}

// Writing

// The file is what's written for this.
pub spec fn Encoded.is_file(self, file: Stored) -> Bool {
  file.header == @header
    and file.bytes.size <= max_size
    and record_file.has_records(file.bytes, records_of(@parts))
}

// This is the start of a file with these IDs and tags.
pub spec fn Encoded.is_start(self, ids: [Id], tags: [Text]) -> Bool {
  (records, chunks) = (records_of(@parts), (ids.size + chunk_size - 1) / chunk_size)
  @header.pictures == ids.size
    and @header.tags == tags.size
    and @header.lowest_id == (ids.first() else 0)
    and @header.highest_id == (ids.last() else 0)
    and chunks <= records.size
    and are_id_chunks(records[..chunks], ids)
    and are_groups(records[chunks..], tags)
}

// After its header, this has that start, and then these lists and ranks.
pub spec fn Encoded.completes(self, start: Encoded, lists: [List<u8>], order: [Rank]) -> Bool {
  (records, before) = (records_of(@parts), records_of(start.parts) + lists)
  @header == Header { ..start.header, fingerprint: @header.fingerprint }
    and before.size < records.size
    and records[1..1 + before.size] == before
    and are_rank_chunks(records[1 + before.size..], order)
}

pub spec fn Stored.has_all(
  self,
  ids: [Id],
  order: [Rank],
  tags: [Text],
  lists: [List<u8>],
) -> Bool {
  @header.pictures == ids.size
    and @header.tags == tags.size == lists.size
    and (every rank, id in ids { @id_at(rank) == id })
    and (every number in 0..ids.size { @rank_of(number) == ranks.rank_in(order, number) })
    and every at, tag in tags { @tag_at(at) == tag.bytes and @list_at(at) == lists[at] }
}

// A file holds what it was made from, and it's well formed if that was.
pub proof fn file_reads_back(
  file: Stored,
  whole: Encoded,
  start: Encoded,
  ids: [Id],
  order: [Rank],
  tags: [Text],
  lists: [List<u8>],
) {
  require start.is_start(ids, tags), whole.completes(start, lists, order), whole.is_file(file)
  require lists.size == tags.size, order == [] or order.size == ids.size
  claim file.has_all(ids, order, tags, lists)
  claim if 0 < ids.size <= max_pictures
      and terms.ids_ascend(ids)
      and terms.are_distinct(order)
      and (every rank in order { rank < ids.size })
      and (every later in 0..tags.size {
        every at in 0..later { tags[at].bytes.less(tags[later].bytes) }
      })
      and (every list in lists { postings.is_list(list, ids.size) }) {
    file.is_well_formed()
  }

  records = records_of(start.parts)
  file_has_ids(file, records[..file.chunks()], ids)
  file_has_ranks(file, records_of(whole.parts)[1 + records.size + lists.size..], order)
  prove every at, tag in tags {
    file.tag_at(at) == tag.bytes
      and has_varint(file.tags_from(at))
      and leb128.first(file.tags_from(at)) == tag.size
  } by {
    file_has_tag(file, records[file.chunks()..], tags, at)
  }
}
