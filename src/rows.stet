// Each picture's tags, as bisection needs them.
//
// A row has a fixed size, so rows are swapped in place and read with no branches. To fit, rare tags
// may share a code, and a picture with more tags than most loses its commonest. That only affects
// which order is proposed, since the merge takes the tags themselves from the lists.

import parallel
import ./blocks
import ./kept { Kept }
import ./postings { Cursor, Number, StoredList }

// Stands for a tag. Commoner tags have lower codes.
pub type Code = u16

pub const code_count = 1 << 16

// Each unused place in a row has its own position as its code. If they shared one, counting it
// would wait for the count before.
pub const first_tag_code = 64

// Codes from here on are shared, if there are too many tags.
const first_shared_code = 1 << 14

// The label is a picture's rank, but counts its tags while the row is being filled.
pub data Row<n> { label: u32, tags: [Code; n] }

// These take half a cache line, one and two.
pub type Table = narrow(List<Row<14>>) | medium(List<Row<30>>) | wide(List<Row<62>>)

pub data Rows {
  table: Table,
  codes: List<Code?>,  // for each tag, or none if it can't affect the order
  total: Int,          // how many tags the pictures have in all, of those with a code
  sharing: Size,       // the most tags that have the same code
}

// A tag that only one picture has, or that all have, is the same in any order.
pub fn affects_order(count: Int, pictures: Int) -> Bool { 1 < count < pictures }

// Takes how many pictures have each tag.
pub fn Rows.new(pictures: Size, counts: [Size]) -> Rows {
  var tags =
    List.filled_by(counts.size, tag => tag).filter(tag => affects_order(counts[tag], pictures))
  tags.sort_by_int(tag => -counts[tag])
  var codes = List<Code?>.filled(counts.size, none)
  for place, tag in tags {
    code = first_tag_code + place
    shared = first_shared_code + (code - first_shared_code) % (code_count - first_shared_code)
    codes[tag] = Code(if code < code_count { code } else { shared })
  }

  total = tags.sum(tag => counts[tag])
  table: Table = if total <= 14 * pictures {
    :narrow(empty_rows<14>(pictures))
  } else if total <= 30 * pictures {
    :medium(empty_rows<30>(pictures))
  } else {
    :wide(empty_rows<62>(pictures))
  }

  unshared = first_shared_code - first_tag_code
  sharing = max(tags.size - unshared, 1).ceil_div(code_count - first_shared_code)
  Rows { table, codes, total, sharing }
}

// If the filled rows have lost over a tenth of the tags, and wider ones exist, this replaces them
// by empty ones of the next size and returns true. That happens if a few pictures have many tags.
pub fn Rows.widen(edit self) -> Bool {
  (pictures, kept) = match @table {
    :narrow(rows) => (rows.size, tags_in(rows))
    :medium(rows) => (rows.size, tags_in(rows))
    :wide(_) => return false
  }

  if 10 * kept >= 9 * @total { return false }
  was_narrow = replace(edit @table, :wide([])) is :narrow(_)
  @table = if was_narrow {
    :medium(empty_rows<30>(pictures))
  } else {
    :wide(empty_rows<62>(pictures))
  }

  true
}

fn tags_in<n>(rows: [Row<n>]) -> Int {
  parallel.reduce(rows, 0, (sum, row) => sum + row.label, (a, b) => a + b)
}

fn empty_rows<n>(pictures: Size) -> List<Row<n>> {
  var empty = Row<n> { label: 0, tags: [0; n] }
  for place in 0..n { empty.tags[place] = Code(place) }
  parallel.filled_by(pictures, _ => empty)
}

// Each kept number has the row at its place.
pub fn Rows.add(edit self, lists: [StoredList], kept: Kept) {
  match edit @table {
    :narrow(rows) => add_to(edit rows, lists, kept, @codes)
    :medium(rows) => add_to(edit rows, lists, kept, @codes)
    :wide(rows) => add_to(edit rows, lists, kept, @codes)
  }
}

// Each core fills its own stretch of rows. More stretches would unpack short lists more often.
const stretches = 4

fn add_to<n>(edit rows: [Row<n>], lists: [StoredList], kept: Kept, codes: [Code?]) {
  rows.parallel_chunks(max(rows.size.ceil_div(stretches), 4096), (first, edit stretch) => {
    var numbers = [Number(0); blocks.capacity]
    end = first + stretch.size
    (joined_first, joined_end) = (kept.start_of(first), kept.start_of(end))
    for list in lists {
      code = codes[list.tag] else continue
      (from, to) = (joined_first - list.offset, joined_end - list.offset)
      if to <= 0 or from >= list.pictures { continue }

      offset = Number(list.offset)
      var cursor = Cursor.of(list.bytes, list.pictures)
      cursor.skip_to(from)
      loop {
        size = cursor.read(edit numbers)
        is_last = size < blocks.capacity or numbers[size - 1] >= to

        // The cursor has checked its range.
        for edit number in numbers[..size] { number +%= offset }
        count = kept.close_up(edit numbers[..size])
        for place in numbers[..count] {
          if first <= place < end { stretch.prefetch(place - first) }
        }

        for place in numbers[..count] {
          if first <= place < end { add_tag(edit stretch[place - first], code) }
        }

        if is_last { break }
      }
    }
  })
}

inline fn add_tag<n>(edit row: Row<n>, code: Code) {
  if row.label < n {
    row.tags[row.label] = code
    row.label += 1
  } else {
    var commonest = 0
    for place in 1..n {
      commonest = if row.tags[place] < row.tags[commonest] { place } else { commonest }
    }

    row.tags[commonest] = max(row.tags[commonest], code)
  }
}
