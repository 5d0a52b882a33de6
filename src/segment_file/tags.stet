// Reads a segment's tags, and their posting lists.

part of segment_file

// Goes through all of a segment's tags in order, from one group to the next.
type TagWalk {
  groups: read Run,
  rest: cursor.Cursor,  // of the current group
  taken: Size = 0,
}

fn TagWalk.of(groups: Run) -> TagWalk { TagWalk { groups, rest: cursor.new([]) } }

spec fn TagWalk.is_of(self, file: Stored) -> Bool {
  @groups.has_just(file.bytes, 1 + file.chunks(), file.first_list())
    and (@taken % group_size == 0 or @rest.rest == file.tags_from(@taken))
}

inline fn Reader.next_tag(self, edit walk: TagWalk) -> [u8] {
  claim if succeeds { walk.taken == old walk.taken + 1 }
  claim every file: Stored {
    if succeeds and @is_of(file) and (old walk).is_of(file) and old walk.taken < @header.tags {
      walk.is_of(file) and result == file.tag_at(old walk.taken)
    }
  }

  if walk.taken % group_size == 0 {
    walk.rest = cursor.new(walk.groups.nth(walk.taken / group_size))
  }

  walk.taken += 1
  @next_in_group(edit walk.rest)
}

fn Reader.next_in_group(self, edit rest: cursor.Cursor) -> [u8] {
  rest.length_prefixed() catch _ { fail @damaged() }
}

// A segment's tags in sorted order.
pub data Tags {
  text: List<u8> = [],
  edges: List<Size> = [],       // where each tag starts in the text, and where it ends
  list_sizes: List<Size> = [],  // in bytes
}

pub fn Reader.read_tags(self) -> Tags {
  (first_group, first_list) = (@header.first_group(), @header.first_list())
  table = @records.table(first_group, @header.first_ranks())
  var groups = Run.new(), tags = Tags {}
  @records.read_run(table, first_group, first_list, edit groups)
  var walk = TagWalk.of(groups)
  for at in 0..@header.tags {
    start = tags.text.size
    tags.text.extend(@next_tag(edit walk))
    tags.edges.extend([start, tags.text.size])
    (from, to) = @records.bounds(table, first_list + at, first_list + at + 1)
    tags.list_sizes.push(to - from)

    ends_group = walk.taken % group_size == 0 or walk.taken == @header.tags
    if ends_group and not walk.rest.is_at_end() { fail @damaged() }
  }

  tags
}

// Whether the segment's tags are those at these places among `tags`.
pub fn Reader.has_tags_at(self, tags: [Text], places: [u32]) -> Bool {
  claim every file: Stored {
    if succeeds and result and @reads(file) { file.has_tags_at(tags, places) }
  }

  if places.size != @header.tags { return false }
  groups = @read_run(@header.first_group(), @header.first_list())
  var walk = TagWalk.of(groups)
  for at, place in places {
    invariant walk.taken == at and every file: Stored {
      if @reads(file) {
        walk.is_of(file) and every done in 0..at {
          places[done] < tags.size and tags[places[done]].bytes == file.tag_at(done)
        }
      }
    }

    if @next_tag(edit walk) != tags[place].bytes { return false }
  }

  true
}

// Returns the bytes of the tag's posting list, or none if no picture here has the tag.
pub fn Reader.find_list(self, tag: Str) -> List<u8>? {
  claim every file: Stored {
    if succeeds and @reads(file) {
      match result {
        some(list) => any at in 0..@header.tags {
          file.tag_at(at) == tag.bytes and list == file.list_at(at)
        }
        none => every at in 0..@header.tags { file.tag_at(at) != tag.bytes }
      }
    }
  }

  if @header.tags == 0 { return none }
  first_group = @header.first_group()
  var low = 0, high = @header.tags.ceil_div(group_size), run = Run.new()
  table = @records.table(first_group, first_group + high)
  while high - low > 1 {
    invariant 0 <= low < high and (high - 1) * group_size < @header.tags
    invariant every file: Stored {
      if @reads(file) {
        run.is_of(file.bytes)
          and table.is_of(file.bytes)
          and (low == 0 or not tag.bytes.less(file.tag_at(low * group_size)))
          and (high * group_size >= @header.tags or tag.bytes.less(file.tag_at(high * group_size)))
      }
    }

    middle = (low + high) / 2
    @load(table, first_group + middle, edit run)
    var rest = cursor.new(run.record(first_group + middle))
    prove every file: Stored {
      if @reads(file) { rest.rest == file.tags_from(middle * group_size) }
    }

    first = @next_in_group(edit rest)

    // Without this step, the proof takes a long search.
    prove every file: Stored {
      if @reads(file) { first == file.tag_at(middle * group_size) }
    }

    if tag.bytes < first { high = middle } else { low = middle }
  }

  @load(table, first_group + low, edit run)
  var rest = cursor.new(run.record(first_group + low))
  end = min((low + 1) * group_size, @header.tags)
  for at in low * group_size..end {
    invariant every file: Stored {
      if @reads(file) {
        (at == end or rest.rest == file.tags_from(at))
          and every done in 0..at { file.tag_at(done) != tag.bytes }
      }
    }

    if @next_in_group(edit rest) == tag.bytes { return @records.read(@header.first_list() + at) }
  }

  none
}

// Whether `lists_among` is quicker than finding this many lists one by one.
pub fn Reader.is_worth_scanning(self, count: Size) -> Bool { count > @header.tags / group_size }

// Returns the posting lists of those of these tags that are here, by going through all that are.
pub fn Reader.lists_among(self, sought: Set<List<u8>>) -> List<List<u8>> {
  claim every file: Stored {
    if succeeds and @reads(file) { file.has_lists_among(sought, result, @header.tags) }
  }

  groups = @read_run(@header.first_group(), @header.first_list())
  var walk = TagWalk.of(groups), lists = List<List<u8>>()
  for at in 0..@header.tags {
    invariant walk.taken == at and every file: Stored {
      if @reads(file) { walk.is_of(file) and file.has_lists_among(sought, lists, at) }
    }

    if sought.has(@next_tag(edit walk)) { lists.push(@records.read(@header.first_list() + at)) }
  }

  lists
}

// Reads the lists of the tags from `first` up to `end`.
pub fn Reader.read_lists(self, first: Size, end: Size) -> Run {
  claim every file: Stored {
    if succeeds and @reads(file) { file.has_lists(result, first, end) }
  }

  @read_run(@header.first_list() + first, @header.first_list() + end)
}
