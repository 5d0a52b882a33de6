// Reads a segment's tags, and their posting lists.

part of segment_file

// A segment's tags in sorted order.
pub data Tags {
  text: List<u8> = [],
  edges: List<Size> = [],       // where each tag starts in the text, and where it ends
  list_sizes: List<Size> = [],  // in bytes
}

pub fn Reader.read_tags(self) -> Tags {
  (first_group, first_list) = (@header.first_group(), @header.first_list())
  table = @records.table(first_group, @header.first_ranks())
  var run = Run.new(), tags = Tags {}
  @records.read_run(table, first_group, first_list, edit run)
  for group in 0..run.size() {
    var rest = cursor.new(run.nth(group))
    for at in group * group_size..min((group + 1) * group_size, @header.tags) {
      size = @next_tag(edit rest).size
      end = tags.text.size + rest.position()
      tags.edges.extend([end - size, end])
      (from, to) = @records.bounds(table, first_list + at, first_list + at + 1)
      tags.list_sizes.push(to - from)
    }

    if not rest.is_at_end() { fail @damaged() }
    tags.text.extend(run.nth(group))
  }

  tags
}

// Whether the segment's tags are those at these places among `tags`.
pub fn Reader.has_tags_at(self, tags: [Text], places: [u32]) -> Bool {
  claim every file: Stored {
    if succeeds and result and @reads(file) { file.has_tags_at(tags, places) }
  }

  if places.size != @header.tags { return false }
  run = @read_run(@header.first_group(), @header.first_list())
  var rest = cursor.new([])
  for at, place in places {
    invariant every file: Stored {
      if @reads(file) {
        (at % group_size == 0 or rest.rest == file.tags_from(at)) and every done in 0..at {
          places[done] < tags.size and tags[places[done]].bytes == file.tag_at(done)
        }
      }
    }

    if at % group_size == 0 { rest = cursor.new(run.nth(at / group_size)) }
    if @next_tag(edit rest) != tags[place].bytes { return false }
  }

  true
}

fn Reader.next_tag(self, edit rest: cursor.Cursor) -> [u8] {
  rest.length_prefixed() catch _ { fail @damaged() }
}

// Returns the bytes of the tag's posting list, or none if no picture here has the tag.
pub fn Reader.find_list(self, tag: Str) -> List<u8>? {
  claim every file: Stored {
    if succeeds and @reads(file) {
      match result {
        some(list) => any at in 0..@header.tags {
          file.tag_at(at) == tag.bytes and list == file.list_at(at)
        }
        none => every at in 0..@header.tags { file.tag_at(at) != tag.bytes }
      }
    }
  }

  if @header.tags == 0 { return none }
  first_group = @header.first_group()
  var low = 0, high = @header.tags.ceil_div(group_size), run = Run.new()
  table = @records.table(first_group, first_group + high)
  while high - low > 1 {
    invariant 0 <= low < high and (high - 1) * group_size < @header.tags
    invariant every file: Stored {
      if @reads(file) {
        run.is_of(file.bytes)
          and table.is_of(file.bytes)
          and (low == 0 or not tag.bytes.less(file.tag_at(low * group_size)))
          and (high * group_size >= @header.tags or tag.bytes.less(file.tag_at(high * group_size)))
      }
    }

    middle = (low + high) / 2
    @load(table, first_group + middle, edit run)
    var rest = cursor.new(run.record(first_group + middle))
    prove every file: Stored {
      if @reads(file) { rest.rest == file.tags_from(middle * group_size) }
    }

    first = @next_tag(edit rest)

    // Without this step, the proof takes a long search.
    prove every file: Stored {
      if @reads(file) { first == file.tag_at(middle * group_size) }
    }

    if tag.bytes < first { high = middle } else { low = middle }
  }

  @load(table, first_group + low, edit run)
  var rest = cursor.new(run.record(first_group + low))
  end = min((low + 1) * group_size, @header.tags)
  for at in low * group_size..end {
    invariant every file: Stored {
      if @reads(file) {
        (at == end or rest.rest == file.tags_from(at))
          and every done in 0..at { file.tag_at(done) != tag.bytes }
      }
    }

    if @next_tag(edit rest) == tag.bytes { return @records.read(@header.first_list() + at) }
  }

  none
}

// Whether `lists_among` is quicker than finding this many lists one by one.
pub fn Reader.is_worth_scanning(self, count: Size) -> Bool { count > @header.tags / group_size }

// Returns the posting lists of those of these tags that are here, by going through all that are.
pub fn Reader.lists_among(self, sought: Set<List<u8>>) -> List<List<u8>> {
  claim every file: Stored {
    if succeeds and @reads(file) { file.has_lists_among(sought, result, @header.tags) }
  }

  run = @read_run(@header.first_group(), @header.first_list())
  var rest = cursor.new([]), lists = List<List<u8>>()
  for at in 0..@header.tags {
    invariant every file: Stored {
      if @reads(file) {
        (at % group_size == 0 or rest.rest == file.tags_from(at))
          and file.has_lists_among(sought, lists, at)
      }
    }

    if at % group_size == 0 { rest = cursor.new(run.nth(at / group_size)) }
    if sought.has(@next_tag(edit rest)) { lists.push(@records.read(@header.first_list() + at)) }
  }

  lists
}

// Reads the lists of the tags from `first` up to `end`.
pub fn Reader.read_lists(self, first: Size, end: Size) -> Run {
  claim every file: Stored {
    if succeeds and @reads(file) { file.has_lists(result, first, end) }
  }

  @read_run(@header.first_list() + first, @header.first_list() + end)
}
