// Bit-packs up to 128 numbers into a block.
//
// Renumbering gives a posting list long runs of tiny gaps with a few huge ones between them. If the
// largest gap set the width of its whole block, most of the gain would be lost. So a block has the
// width that makes it smallest, and stores the bits that don't fit as exceptions:
//
//   1 byte     the width, in bits
//   1 byte     the number of exceptions
//   1 byte     the width of the exceptions' high bits, if there are any exceptions
//   1 each     the exceptions' positions
//   packed     the low bits of every number
//   packed     the high bits of every exception
//
// Packed bits go lowest first, and are padded to a whole byte. The reader has to know the count.

must not panic

import ./layout { Layout, fits_in, is_block, is_block_of, is_split, layout_of }
import ./packing { is_packed, is_pending, is_written, nth }

pub const capacity = 128

pub type Count = Int where 0 <= it <= capacity
type Width = Int where 0 <= it <= 64

// A block that has been found in its bytes, which is all that it takes to skip it.
pub type Block {
  count: Count,
  width: Width,
  high_width: Width,
  positions: [u8],
  low_bits: [u8],
  high_bits: [u8],
  layout: ProofOnly<Layout>,
} where positions.size <= capacity, low_bits.size <= 8 * capacity, high_bits.size <= 8 * capacity
  claim @positions.is_empty() or @width < 64
  claim every position in @positions { position < @count }
  claim @layout.width == @width and @layout.high_width == @high_width and not @layout.has_bitmap
  claim @layout.places == @positions and @layout.exceptions == @positions.size
  claim @layout.lows == @low_bits and @layout.highs == @high_bits
  claim @count * @width <= 8 * @low_bits.size
    and @positions.size * @high_width <= 8 * @high_bits.size

// The bytes start with a block of this format, which never has a bitmap.
pub spec fn starts_block(bytes: [u8], count: Int) -> Bool {
  is_block(bytes, count, 64) and not layout_of(bytes, count).has_bitmap
}

pub spec fn holds_just(bytes: [u8], values: [u64]) -> Bool {
  starts_block(bytes, values.size) and is_block_of(bytes, values, 64)
}

pub fn put(edit out: List<u8>, values: [u64]) {
  require values.size <= capacity
  claim (old out).is_prefix_of(out) and holds_just(out[old out.size..], values)

  (width, high_width) = best_widths(values)
  prove every value in values { fits_in(value, width, high_width) } by {
    layout.high_part_fits(value, width, width + high_width)
  }

  var positions = [u8(0); capacity], highs = [u64(0); capacity], exceptions: Count = 0
  spec var found: List<u32> = []
  if high_width > 0 and width < 64 {
    for at, value in values {
      invariant exceptions <= at and is_split(values[..at], width, found, highs[..exceptions])

      positions[exceptions] = u8(at)
      highs[exceptions] = value >> width
      exceptions += Int(value >> width != 0)
      spec found = if value >> width != 0 { found + [u32(at)] } else { found }
    }
  }

  out.extend([u8(width), u8(exceptions)])
  if exceptions > 0 { out.push(u8(high_width)) }
  out.extend(positions[..exceptions])
  spec lows_at = out.size
  pack(edit out, values, width)
  spec lows = out[lows_at..]
  pack(edit out, highs[..exceptions], high_width)
  spec block = Layout {
    width,
    high_width: if exceptions > 0 { high_width } else { 0 },
    exceptions,
    has_bitmap: false,
    places: positions[..exceptions],
    lows,
    highs: out[lows_at + lows.size..],
    size: out.size - old out.size,
  }

  prove block.positions() == found
  proof layout.reads_back(out[old out.size..], block, values, highs[..exceptions], 64)
}

// Returns the block of `count` numbers at `at` and moves past it, or none if it's malformed.
pub fn read(bytes: [u8], edit at: Int, count: Count) -> Block? {
  claim if 0 <= old at <= bytes.size and starts_block(bytes[old at..], count) {
    result is some(block)
      and block.values() == layout.values_in(bytes[old at..], count)
      and at == old at + layout_of(bytes[old at..], count).size
  }

  width = try Width.of(try next_byte(bytes, edit at))
  exceptions = try Count.of(try next_byte(bytes, edit at))
  high_width = if exceptions == 0 { 0 } else { try Width.of(try next_byte(bytes, edit at)) }
  if exceptions > 0 and (high_width == 0 or width + high_width > 64) { return none }

  positions = try next_bytes(bytes, edit at, exceptions)
  if positions.any(position => position >= count) { return none }
  low_bits = try next_bytes(bytes, edit at, packed_size(count, width))
  high_bits = try next_bytes(bytes, edit at, packed_size(exceptions, high_width))
  Block {
    count,
    width,
    high_width,
    positions,
    low_bits,
    high_bits,
    layout: proof_only(layout_of(bytes[old at..], count)),
  }
}

pub spec fn Block.values(self) -> List<u64> {
  range_list(0, @count).map(at => @layout.value(at, @layout.exceptions))
}

// Writes the block's numbers at the start of `values`.
pub fn Block.unpack(self, edit values: [u64; capacity]) {
  claim values[..@values().size] == @values()

  each_packed(@low_bits, @count, @width, (at, low) => {
    invariant every done in 0..at { values[done] == @layout.value(done, 0) }

    values[at] = low
  })

  each_packed(@high_bits, @positions.size, @high_width, (at, high) => {
    invariant every place in 0..@count { values[place] == @layout.value(place, at) }

    values[@positions[at]] |= high <<% @width
  })
}

// Returns the widths of the low and the high bits that make the smallest block.
fn best_widths(values: [u64]) -> (Width, Width) {
  require values.size <= capacity
  claim result.0 + result.1 <= 64
    and every value in values { value.bit_width() <= result.0 + result.1 }

  var counts = [u8(0); 65], widest: Width = 0
  for value in values {
    counts[value.bit_width()] += 1
    widest = max(widest, value.bit_width())
  }

  var best: Width = widest, best_bits = values.size * widest, exceptions = 0
  for width in reverse 0..widest {
    exceptions += counts[width + 1]
    bits = values.size * width + 8 + exceptions * (8 + widest - width)
    if bits < best_bits { (best, best_bits) = (width, bits) }
  }

  (best, widest - best)
}

fn packed_size(count: Count, width: Width) -> Size { (count * width + 7) / 8 }

fn low_mask(width: Width) -> u64 {
  if width == 64 { ~u64(0) } else { (u64(1) << width) - 1 }
}

// Appends the low bits of each value.
fn pack(edit out: List<u8>, values: [u64], width: Width) {
  claim (old out).is_prefix_of(out) and is_packed(out[old out.size..], values, width)

  mask = low_mask(width)
  var pending = u64(0), pending_bits = 0
  spec var added: List<u8> = []
  for at, value in values {
    invariant out == old out + added and is_written(added, values, width, 8 * added.size)
    invariant 0 <= pending_bits < 64 and 8 * added.size + pending_bits == at * width
    invariant is_pending(pending, values, width, 8 * added.size, at * width)

    low = value & mask
    spec end = at * width + width
    prove low == packing.low_part(value, width)
    proof packing.value_is_pending(values, width, at)
    pending |= low <<% pending_bits
    pending_bits += width
    if pending_bits >= 64 {
      out.put_le64(pending)
      proof packing.pending_is_stored(
        pending,
        added,
        out[old out.size..],
        values,
        width,
        added.size,
        end,
      )
      spec added = out[old out.size..]
      pending_bits -= 64

      pending = if pending_bits == 0 { 0 } else { low >> (width - pending_bits) }
    }
  }

  for byte in 0..(pending_bits + 7) / 8 {
    invariant out.size == old out.size + added.size + byte and (old out + added).is_prefix_of(out)
    invariant every k in 0..byte {
      out[old out.size + added.size + k] == u8.wrap(pending >> (8 * k))
    }

    out.push(u8.wrap(pending >> (8 * byte)))
  }

  spec all = out[old out.size..]
  proof packing.pending_is_stored(
    pending,
    added,
    all,
    values,
    width,
    added.size,
    values.size * width,
  )
  proof packing.written_is_packed(all, values, width, values.size)
}

// Calls visit with the position and the value of each packed number.
inline fn each_packed(packed: [u8], count: Count, width: Width, visit: fn(Int, u64)) {
  require packed.size <= 8 * capacity
  proved require count * width <= 8 * packed.size

  // The spare bytes let even the last number be read by whole loads.
  var padded = [u8(0); 8 * capacity + 9]
  padded[..packed.size].copy_from(packed)
  proof packing.ignores_the_rest(packed, padded, count, width)
  for at in 0..count { visit(at, packed_at(padded, width, at)) }
}

inline fn packed_at(padded: [u8], width: Width, at: Count) -> u64 {
  claim result == nth(padded, width, at)

  (byte, shift) = (at * width / 8, at * width % 8)
  loaded = padded.load_le64(byte)
  var word = loaded >> shift
  proof packing.load_is_word(padded, byte)
  proof if shift + width <= 64 { packing.field_in_word(loaded, padded, byte, shift, width) }
  if width > 56 and shift > 0 {
    word |= u64(padded[byte + 8]) <<% (64 - shift)
    proof packing.field_past_word(loaded, padded, byte, shift, width)
  }

  word & low_mask(width)
}

fn next_byte(bytes: [u8], edit at: Int) -> u8? { (try next_bytes(bytes, edit at, 1))[0] }

// Returns the `size` bytes at `at` and moves past them, or none if the bytes end first.
pub fn next_bytes(bytes: [u8], edit at: Int, size: Int) -> [u8]? {
  claim if result is some(found) { found.size == size }

  if at < 0 or size < 0 or size > bytes.size - at { return none }
  at += size
  bytes[at - size..at]
}
