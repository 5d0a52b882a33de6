// Bit-packs the gaps of a posting list, up to 128 to a block.
//
// This is the format of `blocks`, for 32-bit numbers, with one addition. Renumbering leaves many
// blocks with dozens of exceptions. Such a block has a bit for each gap in place of the positions,
// and says so by the top bit of its first byte.

part proofs/gaps

import masks
import ./blocks { Count, capacity }
import ./packing { field, is_packed, is_pending, is_word_at, is_written, nth }

pub type Values = [u32; capacity]

// The bytes aren't what an encoder writes.
pub data Malformed {}

type Width = Int where 0 <= it <= 32

const bitmap_flag = 0x80

// Whole words are stored and loaded, and so reach up to this far past the bits that matter.
const slack = 40

// A block that has been found in its bytes, which is all that it takes to skip it.
pub type Block {
  count: Count,
  width: Width,
  high_width: Width,
  exceptions: Count,
  has_bitmap: Bool,
  positions_at: Size,
  lows_at: Size,
  highs_at: Size,
  pub readonly end: Size,
}

// Finds the block of `count` gaps that starts at `at`.
pub inline fn Block.at(bytes: [u8], at: Size, count: Count) -> Block {
  if at + 2 > bytes.size { fail Malformed {} }
  width = Width.of(bytes[at] % bitmap_flag) else fail Malformed {}
  exceptions = Count.of(bytes[at + 1]) else fail Malformed {}
  has_bitmap = bytes[at] >= bitmap_flag

  var high_width: Width = 0
  if exceptions > 0 {
    high_width = Width.of(bytes.get(at + 2) else fail Malformed {}) else fail Malformed {}
    if high_width == 0 or width + high_width > 32 { fail Malformed {} }
  }

  positions_at = at + 2 + Int(exceptions > 0)
  lows_at = positions_at + if has_bitmap { packed_size(count, 1) } else { exceptions }
  highs_at = lows_at + packed_size(count, width)
  end = highs_at + packed_size(exceptions, high_width)
  if end > bytes.size { fail Malformed {} }
  Block { count, width, high_width, exceptions, has_bitmap, positions_at, lows_at, highs_at, end }
}

// How many bits a gap can have.
pub fn Block.widest(self) -> Int { @width + @high_width }

// Writes the block's gaps at the start of `gaps`. What follows them is unspecified.
pub inline fn Block.unpack(self, bytes: [u8], edit gaps: Values) {
  unpack_bits(bytes[@lows_at..], @count, @width, edit gaps)
  if @exceptions == 0 { return }

  (positions, highs) = (bytes[@positions_at..@lows_at], bytes[@highs_at..])
  (width, high_width) = (@width, @high_width)
  var bit = 0
  if not @has_bitmap {
    for position in positions {
      if position >= @count { fail Malformed {} }
      gaps[position] |= field_at(highs, bit, high_width) <<% width
      bit += high_width
    }

    return
  }

  for half in 0..2 {
    var rest = positions[min(8 * half, positions.size)..].load_le64_padded()
    if rest != 0 and 64 * half + rest.bit_width() > @count { fail Malformed {} }
    while rest != 0 {
      gaps[64 * half + rest.trailing_zeros()] |= field_at(highs, bit, high_width) <<% width
      bit += high_width
      rest &= rest - 1
    }
  }

  if bit != @exceptions * high_width { fail Malformed {} }
}

// Returns the `width` bits from this one on, with zeros past the end.
pub inline fn field_at(packed: [u8], bit: Size, width: Width) -> u32 {
  claim result == field(packed, bit, width)

  at = bit / 8
  word = if at + 8 <= packed.size { packed.load_le64(at) } else { last_word(packed, at) }
  proof packing.load_is_word(packed, at)
  proof masked_is_field(word, packed, at, bit % 8, width)
  u32.wrap(word >> (bit % 8)) & low_mask(width)
}

fn last_word(packed: [u8], at: Size) -> u64 {
  claim is_word_at(result, packed, at)

  packed[min(at, packed.size)..].load_le64_padded()
}

// Eight numbers fill a whole number of bytes, so they're unpacked together, as one vector.
inline fn unpack_bits(packed: [u8], count: Count, width: Width, edit values: Values) {
  claim is_unpacked(packed, width, values, count)

  groups = (count + 7) / 8
  if width == 0 {
    values.fill(0)
  } else if groups * width + slack > packed.size {
    for at in 0..count { values[at] = field_at(packed, at * width, width) }
  } else if width <= 8 {
    var shifts = [u32(0); 8]
    for k in 0..8 { shifts[k] = u32(k % 4 * width) }
    for group in 0..groups {
      invariant is_unpacked(packed, width, values, 8 * group)

      unpack_narrow(packed, group, width, shifts, edit values)
    }
  } else {
    for group in 0..groups {
      invariant is_unpacked(packed, width, values, 8 * group)

      unpack_wide(packed, group, width, edit values)
    }
  }
}

spec fn is_unpacked(packed: [u8], width: Int, values: [u32], end: Int) -> Bool {
  end <= values.size and every at in 0..end { values[at] == nth(packed, width, at) }
}

inline fn unpack_narrow(
  packed: [u8],
  group: Size,
  width: Width,
  shifts: [u32; 8],
  edit values: Values,
) {
  proved require width <= 8 and every k in 0..8 { shifts[k] == k % 4 * width }
  proved require is_unpacked(packed, width, values, 8 * group)
  claim is_unpacked(packed, width, values, 8 * group + 8)

  word = packed.load_le64(group * width)
  (front, back, mask) = (u32.wrap(word), u32.wrap(word >> (4 * width)), low_mask(width))
  var row = [u32(0); 8]
  for k in 0..8 {
    row[k] = if k < 4 { front } else { back }
  }

  for k in 0..8 {
    invariant is_unpacked(packed, width, values, 8 * group + k)

    proof narrow_lane(packed, group, width, k, row[k], shifts[k])
    values[8 * group + k] = (row[k] >> Int(shifts[k] & 31)) & mask
  }
}

inline fn unpack_wide(packed: [u8], group: Size, width: Width, edit values: Values) {
  proved require is_unpacked(packed, width, values, 8 * group)
  claim is_unpacked(packed, width, values, 8 * group + 8)

  (window, mask) = (packed[group * width..][..slack], low_mask(width))
  for k in 0..8 {
    invariant is_unpacked(packed, width, values, 8 * group + k)

    proof wide_lane(packed, group, width, k, window)
    values[8 * group + k] = u32.wrap(window.load_le64(k * width / 8) >> (k * width % 8)) & mask
  }
}

// Appends a block of the first `count` gaps. The others have to be 0.
pub inline fn put(edit out: List<u8>, gaps: Values, count: Count) {
  var widths = [u8(0); capacity], all_bits = u32(0)
  for gap in gaps { all_bits |= gap }
  for at in 0..count { widths[at] = u8(u64(gaps[at]).bit_width()) }
  widest = Width(u64(all_bits).bit_width())
  width = best_width(widths, widest, count)
  bitmap = wider_than(widths, width)

  var positions = [u8(0); capacity], highs = [u32(0); capacity], exceptions: Count = 0
  for half in 0..2 {
    var rest = bitmap[half]
    while rest != 0 {
      at = 64 * half + rest.trailing_zeros()
      (positions[exceptions], highs[exceptions]) = (u8(at), u32.wrap(u64(gaps[at]) >> width))
      exceptions += 1
      rest &= rest - 1
    }
  }

  has_bitmap = exceptions > packed_size(count, 1)
  out.extend([u8(width + bitmap_flag * Int(has_bitmap)), u8(exceptions)])
  if exceptions > 0 { out.push(u8(widest - width)) }
  if has_bitmap {
    end = out.size + packed_size(count, 1)
    for half in bitmap { out.put_le64(half) }
    out.truncate(end)
  } else {
    out.extend(positions[..exceptions])
  }

  pack(edit out, gaps, count, width)
  pack(edit out, highs, exceptions, widest - width)
}

// Returns the width of the low bits that makes the smallest block. An exception counts as one bit
// more than it takes, since it's slower to unpack.
inline fn best_width(widths: [u8; capacity], widest: Width, count: Count) -> Width {
  var best: Width = widest, best_bits = count * widest
  for width in reverse 0..widest {
    bitmap = wider_than(widths, width)
    exceptions = bitmap[0].count_ones() + bitmap[1].count_ones()
    position_bytes = min(exceptions, packed_size(count, 1))
    bits = count * width + 8 + 8 * position_bytes + exceptions * (widest - width + 1)
    best = if bits < best_bits { width } else { best }
    best_bits = min(bits, best_bits)
  }

  best
}

inline fn wider_than(widths: [u8; capacity], width: Width) -> [u64; 2] {
  limit = u8(width)
  [masks.bitmask_x64(k => widths[k] > limit), masks.bitmask_x64(k => widths[64 + k] > limit)]
}

// Appends the low bits of the first `count` values. The others have to be 0.
pub inline fn pack(edit out: List<u8>, values: Values, count: Count, width: Width) {
  claim (old out).is_prefix_of(out) and is_packed(out[old out.size..], values[..count], width)

  if width == 0 { return }
  (start, size) = (out.size, packed_size(count, width))
  out.grow_by(size + slack, 0)
  if width <= 14 {
    pack_by<4>(edit out[start..], values, count, width)
  } else {
    pack_by<1>(edit out[start..], values, count, width)
  }

  proof packing.written_is_packed(out[start..], values, width, count)
  spec packed = out[start..][..size]
  out.truncate(start + size)
  prove out[start..] == packed
}

// Stores `step` values at a time, which have to fit in 56 bits.
inline fn pack_by<step>(edit packed: [u8], values: Values, count: Count, width: Width) {
  proved require step * width <= 56
  claim is_written(packed, values, width, count * width)

  mask = low_mask(width)
  var pending = u64(0), bit = 0
  for group in 0..(count + step - 1) / step {
    invariant bit == step * group * width and bit >= 0 and is_written(packed, values, width, bit)
    invariant is_pending(pending, values, width, bit - bit % 8, bit)

    var joined = u64(0)
    for k in 0..step {
      invariant is_pending(joined, values, width, bit, bit + k * width)

      proof value_joins(joined, values, width, step * group, k)
      joined |= u64(values[step * group + k] & mask) <<% (k * width)
    }

    spec end = bit + step * width
    spec before = packed
    proof packing.pending_joins(pending, joined, values, width, bit - bit % 8, bit, end)
    pending |= joined <<% (bit % 8)
    packed.store_le64(bit / 8, pending)
    proof packing.pending_is_stored(pending, before, packed, values, width, bit / 8, end)
    proof packing.pending_shifts(
      pending,
      values,
      width,
      bit - bit % 8,
      end,
      8 * (end / 8 - bit / 8),
    )
    pending >>= 8 * ((bit % 8 + step * width) / 8)
    bit += step * width
  }

  prove count * width <= bit
}

pub inline fn packed_size(count: Size, width: Width) -> Size { (count * width + 7) / 8 }

pub inline fn low_mask(width: Width) -> u32 { u32((u64(1) << width) - 1) }
