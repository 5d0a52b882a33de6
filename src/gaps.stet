// Bit-packs the gaps of a posting list, up to 128 to a block.
//
// This is the format of `blocks`, for 32-bit numbers, with one addition. Renumbering leaves many
// blocks with dozens of exceptions. Such a block has a bit for each gap in place of the positions,
// and says so by the top bit of its first byte.

part proofs/gaps

import masks
import ./blocks { Count, capacity }
import ./layout { Layout, fits_in, is_block, is_block_of, is_split, layout_of, values_in }
import ./packing { field, is_packed, is_pending, is_word_at, is_written, nth }
import ./terms { set_in_word }

pub type Values = [u32; capacity]

// The bytes aren't what an encoder writes.
pub data Malformed {}

pub type Width = Int where 0 <= it <= 32

const bitmap_flag = 0x80

// Whole words are stored and loaded, and so reach up to this far past the bits that matter.
const slack = 40

// A block that has been found in its bytes, which is all that it takes to skip it.
pub type Block {
  count: Count,
  width: Width,
  high_width: Width,
  exceptions: Count,
  has_bitmap: Bool,
  positions_at: Size,
  lows_at: Size,
  highs_at: Size,
  pub readonly end: Size,
}

spec fn Block.start(self) -> Int { @positions_at - 2 - Int(@exceptions > 0) }

spec fn Block.own(self, bytes: [u8]) -> List<u8> { bytes.slice(@start(), bytes.size) else [] }

spec fn Block.layout(self, bytes: [u8]) -> Layout { layout_of(@own(bytes), @count) }

// The bytes have a well-formed block where this says.
pub spec fn Block.is_in(self, bytes: [u8]) -> Bool {
  found = @layout(bytes)
  is_block(@own(bytes), @count, 32)
    and found.width == @width
    and found.high_width == @high_width
    and found.exceptions == @exceptions
    and found.has_bitmap == @has_bitmap
    and @lows_at == @positions_at + found.places.size
    and @highs_at == @lows_at + found.lows.size
}

pub spec fn Block.values(self, bytes: [u8]) -> List<u64> { values_in(@own(bytes), @count) }

// Finds the block of `count` gaps that starts at `at`.
pub inline fn Block.at(bytes: [u8], at: Size, count: Count) -> Block {
  claim if at <= bytes.size and is_block(bytes[at..], count, 32) {
    succeeds
      and result.is_in(bytes)
      and result.values(bytes) == values_in(bytes[at..], count)
      and result.end <= bytes.size
      and bytes[result.end..] == layout.after_block(bytes[at..], count)
  }

  if at + 2 > bytes.size { fail Malformed {} }
  width = Width.of(bytes[at] % bitmap_flag) else fail Malformed {}
  exceptions = Count.of(bytes[at + 1]) else fail Malformed {}
  has_bitmap = bytes[at] >= bitmap_flag

  var high_width: Width = 0
  if exceptions > 0 {
    high_width = Width.of(bytes.get(at + 2) else fail Malformed {}) else fail Malformed {}
    if high_width == 0 or width + high_width > 32 { fail Malformed {} }
  }

  positions_at = at + 2 + Int(exceptions > 0)
  lows_at = positions_at + if has_bitmap { packed_size(count, 1) } else { exceptions }
  highs_at = lows_at + packed_size(count, width)
  end = highs_at + packed_size(exceptions, high_width)
  if end > bytes.size { fail Malformed {} }
  Block { count, width, high_width, exceptions, has_bitmap, positions_at, lows_at, highs_at, end }
}

// How many bits a gap can have.
pub fn Block.widest(self) -> Int { @width + @high_width }

// Writes the block's gaps at the start of `gaps`. What follows them is unspecified.
pub inline fn Block.unpack(self, bytes: [u8], edit gaps: Values) {
  claim if @is_in(bytes) {
    succeeds and every at, gap in @values(bytes) { gaps[at] == gap }
  }

  proof if @is_in(bytes) { parts_are_found(self, bytes) }
  unpack_bits(bytes[@lows_at..], @count, @width, edit gaps)
  if @exceptions == 0 { return }

  (positions, highs) = (bytes[@positions_at..@lows_at], bytes[@highs_at..])
  var bit = 0
  spec block = @layout(bytes)
  if not @has_bitmap {
    for done, position in positions {
      invariant bit == done * @high_width
      invariant if @is_in(bytes) { is_patched(gaps, block, @count, done) }

      if position >= @count { fail Malformed {} }
      high = field_at(highs, bit, @high_width)
      proof if @is_in(bytes) { patch_applies(gaps, block, @count, done, high) }
      gaps[position] |= high <<% @width
      bit += @high_width
    }

    return
  }

  spec (low_half, high_half) = (field(positions, 0, 64), field(positions, 64, 64))
  spec var done = 0
  for half in 0..2 {
    invariant bit == done * @high_width and done >= 0
    invariant if @is_in(bytes) {
      is_patched(gaps, block, @count, done)
        and done <= @exceptions
        and block.positions()[done..] == set_from(low_half, high_half, half)
    }

    var rest = positions[min(8 * half, positions.size)..].load_le64_padded()
    proof word_is_field(rest, positions, half)
    prove if rest != 0 { has_bit(rest, rest.bit_width() - 1) }
    prove if @is_in(bytes) {
      every position in set_in_word(rest, 64 * half) { position < @count }
    }

    if rest != 0 and 64 * half + rest.bit_width() > @count { fail Malformed {} }
    while rest != 0 {
      invariant bit == done * @high_width and done >= 0
      invariant if @is_in(bytes) {
        is_patched(gaps, block, @count, done)
          and done <= @exceptions
          and block.positions()[done..]
            == set_in_word(rest, 64 * half) + set_from(low_half, high_half, half + 1)
      }

      high = field_at(highs, bit, @high_width)
      proof if @is_in(bytes) {
        prove done < @exceptions and block.positions()[done] == 64 * half + rest.trailing_zeros()
        patch_applies(gaps, block, @count, done, high)
      }

      gaps[64 * half + rest.trailing_zeros()] |= high <<% @width
      bit += @high_width
      rest &= rest - 1
      spec done += 1
    }
  }

  if bit != @exceptions * @high_width { fail Malformed {} }
}

// Returns the `width` bits from this one on, with zeros past the end.
pub inline fn field_at(packed: [u8], bit: Size, width: Width) -> u32 {
  claim result == field(packed, bit, width)

  at = bit / 8
  word = if at + 8 <= packed.size { packed.load_le64(at) } else { last_word(packed, at) }
  proof masked_is_field(word, packed, at, bit % 8, width)
  u32.wrap(word >> (bit % 8)) & low_mask(width)
}

fn last_word(packed: [u8], at: Size) -> u64 {
  claim is_word_at(result, packed, at)

  packed[min(at, packed.size)..].load_le64_padded()
}

// Eight numbers fill a whole number of bytes, so they're unpacked together, as one vector.
inline fn unpack_bits(packed: [u8], count: Count, width: Width, edit values: Values) {
  claim is_unpacked(packed, width, values, count)

  groups = (count + 7) / 8
  if width == 0 {
    values.fill(0)
  } else if groups * width + slack > packed.size {
    for at in 0..count { values[at] = field_at(packed, at * width, width) }
  } else if width <= 8 {
    var shifts = [u32(0); 8]
    for k in 0..8 { shifts[k] = u32(k % 4 * width) }
    for group in 0..groups { unpack_narrow(packed, group, width, shifts, edit values) }
  } else {
    for group in 0..groups { unpack_wide(packed, group, width, edit values) }
  }
}

spec fn is_unpacked(packed: [u8], width: Int, values: [u32], end: Int) -> Bool {
  end <= values.size and every at in 0..end { values[at] == nth(packed, width, at) }
}

inline fn unpack_narrow(
  packed: [u8],
  group: Size,
  width: Width,
  shifts: [u32; 8],
  edit values: Values,
) {
  proved require width <= 8 and every k in 0..8 { shifts[k] == k % 4 * width }
  proved require is_unpacked(packed, width, values, 8 * group)
  claim is_unpacked(packed, width, values, 8 * group + 8)

  word = packed.load_le64(group * width)
  (front, back, mask) = (u32.wrap(word), u32.wrap(word >> (4 * width)), low_mask(width))
  var row = [u32(0); 8]
  for k in 0..8 {
    row[k] = if k < 4 { front } else { back }
  }

  for k in 0..8 {
    proof narrow_lane(packed, group, width, k, row[k], shifts[k])
    values[8 * group + k] = (row[k] >> Int(shifts[k] & 31)) & mask
  }
}

inline fn unpack_wide(packed: [u8], group: Size, width: Width, edit values: Values) {
  proved require is_unpacked(packed, width, values, 8 * group)
  claim is_unpacked(packed, width, values, 8 * group + 8)

  (window, mask) = (packed[group * width..][..slack], low_mask(width))
  for k in 0..8 {
    proof wide_lane(packed, group, width, k, window)
    values[8 * group + k] = u32.wrap(window.load_le64(k * width / 8) >> (k * width % 8)) & mask
  }
}

// Appends a block of the first `count` gaps. The others have to be 0.
pub inline fn put(edit out: List<u8>, gaps: Values, count: Count) {
  claim (old out).is_prefix_of(out) and is_block_of(out[old out.size..], gaps[..count], 32)

  (width, high_width, bitmap) = choose_widths(gaps, count)
  var positions = [u8(0); capacity], highs = [u32(0); capacity]
  exceptions = list_exceptions(gaps, count, width, bitmap, edit positions, edit highs)
  spec found = set_from(bitmap[0], bitmap[1], 0)

  has_bitmap = exceptions > packed_size(count, 1)
  out.extend([u8(width + bitmap_flag * Int(has_bitmap)), u8(exceptions)])
  if exceptions > 0 { out.push(u8(high_width)) }
  spec places_at = out.size
  if has_bitmap { put_bitmap(edit out, bitmap, count) } else { out.extend(positions[..exceptions]) }
  spec places = out[places_at..]
  pack(edit out, gaps, count, width)
  spec lows = out[places_at + places.size..]
  pack(edit out, highs, exceptions, high_width)
  spec block = Layout {
    width,
    high_width: if exceptions > 0 { high_width } else { 0 },
    exceptions,
    has_bitmap,
    places,
    lows,
    highs: out[places_at + places.size + lows.size..],
    size: out.size - old out.size,
  }

  prove block.positions() == found
  proof layout.reads_back(out[old out.size..], block, gaps[..count], highs[..exceptions], 32)
}

// Returns the widths of the low and the high bits, and which gaps have high ones.
inline fn choose_widths(gaps: Values, count: Count) -> (Width, Width, [u64; 2]) {
  claim result.0 + result.1 <= 32 and every gap in gaps { fits_in(gap, result.0, result.1) }
  claim marks_wide_gaps(result.2, gaps, count, result.0)

  var widths = [u8(0); capacity], all_bits = u32(0)
  for gap in gaps { all_bits |= gap }

  for at in 0..count { widths[at] = u8(u64(gaps[at]).bit_width()) }
  widest = Width(u64(all_bits).bit_width())
  width = best_width(widths, widest, count)
  prove every gap in gaps { fits_in(gap, width, widest - width) } by {
    layout.high_part_fits(gap, width, widest)
  }

  (width, widest - width, wider_than(widths, width))
}

// Writes each exception's position and its high bits, and returns how many there are.
inline fn list_exceptions(
  gaps: Values,
  _count: Count,
  width: Width,
  bitmap: [u64; 2],
  edit positions: [u8; capacity],
  edit highs: Values,
) -> Count {
  spec all = set_from(bitmap[0], bitmap[1], 0)
  proved require marks_wide_gaps(bitmap, gaps, _count, width)
  claim is_split(gaps[.._count], width, all, highs[..result])
  claim every at, position in all { positions[at] == position }

  var exceptions: Count = 0
  for half in 0..2 {
    invariant exceptions <= all.size and all[exceptions..] == set_from(bitmap[0], bitmap[1], half)
    invariant are_listed(all[..exceptions], gaps, width, positions, highs)

    var rest = bitmap[half]
    while rest != 0 {
      invariant exceptions <= all.size
        and all[exceptions..]
          == set_in_word(rest, 64 * half) + set_from(bitmap[0], bitmap[1], half + 1)
      invariant are_listed(all[..exceptions], gaps, width, positions, highs)

      at = 64 * half + rest.trailing_zeros()
      prove exceptions < all.size and all[exceptions] == at
      (positions[exceptions], highs[exceptions]) = (u8(at), u32.wrap(u64(gaps[at]) >> width))
      exceptions += 1
      rest &= rest - 1
    }
  }

  proof bitmap_lists_wide_gaps(bitmap, gaps, _count, width)
  exceptions
}

inline fn put_bitmap(edit out: List<u8>, bitmap: [u64; 2], count: Count) {
  proved require every at in count..capacity { not has_bit(bitmap[at / 64], at % 64) }
  claim (old out).is_prefix_of(out) and out.size == old out.size + packed_size(count, 1)
  claim every half in 0..2 { field(out[old out.size..], 64 * half, 64) == bitmap[half] }

  end = out.size + packed_size(count, 1)
  out.put_le64(bitmap[0])
  out.put_le64(bitmap[1])
  spec whole = out[old out.size..]
  proof bitmap_reads_back(bitmap, whole, count, 0)
  proof bitmap_reads_back(bitmap, whole, count, 1)
  out.truncate(end)
}

// Returns the width of the low bits that makes the smallest block. An exception counts as one bit
// more than it takes, since it's slower to unpack.
inline fn best_width(widths: [u8; capacity], widest: Width, count: Count) -> Width {
  claim result <= widest

  var best: Width = widest, best_bits = count * widest
  for width in reverse 0..widest {
    bitmap = wider_than(widths, width)
    exceptions = bitmap[0].count_ones() + bitmap[1].count_ones()
    position_bytes = min(exceptions, packed_size(count, 1))
    bits = count * width + 8 + 8 * position_bytes + exceptions * (widest - width + 1)
    best = if bits < best_bits { width } else { best }
    best_bits = min(bits, best_bits)
  }

  best
}

inline fn wider_than(widths: [u8; capacity], width: Width) -> [u64; 2] {
  limit = u8(width)
  [masks.bitmask_x64(k => widths[k] > limit), masks.bitmask_x64(k => widths[64 + k] > limit)]
}

// Appends the low bits of the first `count` values. The others have to be 0.
pub inline fn pack(edit out: List<u8>, values: Values, count: Count, width: Width) {
  claim (old out).is_prefix_of(out) and is_packed(out[old out.size..], values[..count], width)

  if width == 0 { return }
  (start, size) = (out.size, packed_size(count, width))
  out.grow_by(size + slack, 0)
  if width <= 14 {
    pack_by<4>(edit out[start..], values, count, width)
  } else {
    pack_by<1>(edit out[start..], values, count, width)
  }

  proof packing.written_is_packed(out[start..], values, width, count)
  out.truncate(start + size)
}

// Stores `step` values at a time, which have to fit in 56 bits.
inline fn pack_by<step>(edit packed: [u8], values: Values, count: Count, width: Width) {
  proved require step * width <= 56
  claim is_written(packed, values, width, count * width)

  mask = low_mask(width)
  var pending = u64(0), bit = 0
  for group in 0..(count + step - 1) / step {
    invariant bit == step * group * width and bit >= 0 and is_written(packed, values, width, bit)
    invariant is_pending(pending, values, width, bit - bit % 8, bit)

    var joined = u64(0)
    for k in 0..step {
      proof value_joins(joined, values, width, step * group, k)
      joined |= u64(values[step * group + k] & mask) <<% (k * width)
    }

    spec end = bit + step * width
    spec before = packed
    proof packing.pending_joins(pending, joined, values, width, bit - bit % 8, bit, end)
    pending |= joined <<% (bit % 8)
    packed.store_le64(bit / 8, pending)
    proof packing.pending_is_stored(pending, before, packed, values, width, bit / 8, end)
    proof packing.pending_shifts(
      pending,
      values,
      width,
      bit - bit % 8,
      end,
      8 * (end / 8 - bit / 8),
    )
    pending >>= 8 * ((bit % 8 + step * width) / 8)
    bit += step * width
  }
}

pub inline fn packed_size(count: Size, width: Width) -> Size { (count * width + 7) / 8 }

pub inline fn low_mask(width: Width) -> u32 { u32((u64(1) << width) - 1) }
