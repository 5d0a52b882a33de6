// Numbers tags as they're met, from 0. A tag has no whitespace, and isn't empty.

import parallel
import splitmix

pub type Dictionary {
  slots: List<u32>,  // a hash table of the short tags: 0 if empty, or else a tag's number plus 1
  keys: List<Key> = [],
  long_tags: Map<List<u8>, u32> = Map(),
  seed: u64,  // random, so that nobody can choose tags that crowd the same slots
}

// A short tag's bytes, each exclusive-ored with a space so that none is 0, and then zeros. It's all
// zeros for a long tag.
type Key { front: u64, back: u64 }

const key_size = 16
const spaces: u64 = 0x2020_2020_2020_2020

const key_masks: List<Key> = List.filled_by(key_size + 1, size => Key {
  front: ones(min(size, 8)),
  back: ones(max(size - 8, 0)),
})

fn ones(bytes: Int) -> u64 {
  if bytes == 8 { ~u64(0) } else { (u64(1) << (8 * bytes)) - 1 }
}

inline fn Key.of(text: [u8], start: Size, size: Size) -> Key {
  mask = key_masks[size]
  (front, back) = if start + key_size <= text.size {
    (text.load_le64(start), text.load_le64(start + 8))
  } else {
    (text[start..].load_le64_padded(), text[min(start + 8, text.size)..].load_le64_padded())
  }

  Key { front: (front ^ spaces) & mask.front, back: (back ^ spaces) & mask.back }
}

inline fn Key.hash(self, seed: u64) -> u64 { splitmix.mix(splitmix.mix(@front ^ seed) ^ @back) }

fn Key.tag(self) -> List<u8> {
  var tag = List<u8>()
  tag.put_le64(@front ^ spaces)
  tag.put_le64(@back ^ spaces)
  tag.truncate(tag.find_or_end(' '))
  tag
}

pub fn Dictionary.new() -> Dictionary {
  Dictionary { slots: List.filled(64, 0), seed: Random.bytes(8).load_le64(0) }
}

pub fn Dictionary.size(self) -> Size { @keys.size }

// Returns the slot that has the key, or the empty one where it would go.
inline fn Dictionary.slot_of(self, key: Key) -> Size {
  mask = u64(@slots.size - 1)
  var slot = key.hash(@seed) & mask
  while @slots[slot] != 0 {
    other = @keys[@slots[slot] - 1]
    if (other.front ^ key.front) | (other.back ^ key.back) == 0 { break }
    slot = (slot + 1) & mask
  }

  Size(slot)
}

// Looks up `text[start..end]`. It's quickest if the text goes on past that.
fn Dictionary.find(self, text: [u8], start: Size, end: Size) -> u32? {
  if end - start > key_size { return @long_tags.get(text[start..end]) }
  held = @slots[@slot_of(Key.of(text, start, end - start))]
  if held == 0 { none } else { held - 1 }
}

// Tags are looked up this many at a time, a step at a time, so that their cache misses overlap.
const lookups = 64

// Looks up the tags that start and end at each pair of edges. Returns their numbers, and the places
// among those of the tags that aren't here.
pub simd fn Dictionary.find_all(self, text: [u8], edges: [Size]) -> (List<u32>, List<Size>) {
  var numbers = List.filled(edges.size / 2, u32(0)), missing = List<Size>()
  var keys = [Key { front: 0, back: 0 }; lookups], slots = [u64(0); lookups]
  mask = u64(@slots.size - 1)
  for first in 0..numbers.size by lookups {
    edit held = numbers[first..min(first + lookups, numbers.size)]
    spans = edges[2 * first..2 * (first + held.size)]
    for at in 0..held.size {
      keys[at] = Key.of(text, spans[2 * at], min(spans[2 * at + 1] - spans[2 * at], key_size))
      slots[at] = keys[at].hash(@seed) & mask
      @slots.prefetch(Int(slots[at]))
    }

    for at in 0..held.size {
      held[at] = @slots[slots[at]] -% 1  // An empty slot gives a number that no tag has.
      @keys.prefetch(held[at])
    }

    for at in 0..held.size {
      (start, end) = (spans[2 * at], spans[2 * at + 1])
      if end - start <= key_size and @keys.get(held[at]) == keys[at] { continue }
      if @find(text, start, end) is some(number) {
        held[at] = number
      } else {
        missing.push(first + at)
      }
    }
  }

  (numbers, missing)
}

// Returns the number of `text[start..end]`, which is the next one if the tag is new.
pub fn Dictionary.add(edit self, text: [u8], start: Size, end: Size) -> u32 {
  if @find(text, start, end) is some(known) { return known }

  number = u32(@keys.size)
  if end - start > key_size {
    @long_tags[text[start..end]] = number
    @keys.push(Key { front: 0, back: 0 })
    return number
  }

  @keys.push(Key.of(text, start, end - start))
  if 3 * @keys.size > @slots.size {
    @slots = List.filled(4 * @slots.size, 0)
    for earlier in 0..number { @place(earlier) }
  }

  @place(number)
  number
}

fn Dictionary.place(edit self, number: u32) {
  key = @keys[number]
  if key.front != 0 { @slots[@slot_of(key)] = number + 1 }
}

// Returns the tags in sorted order, and the number of each. They have to be UTF-8.
pub fn Dictionary.sorted(self) -> (List<Text>, List<u32>) {
  var tags = @keys.map(key => key.tag())
  for tag, number in @long_tags { tags[number] = tag }

  // Most comparisons are settled by the first 16 bytes, as two numbers.
  var order = List.filled_by(tags.size, number => {
    (front, back) = (tags[number], tags[number][min(8, tags[number].size)..])
    (front.load_le64_padded().swap_bytes(), back.load_le64_padded().swap_bytes(), u32(number))
  })

  parallel.sort_with(edit order, (a, b) => {
    if a.0 != b.0 { a.0 < b.0 } else if a.1 != b.1 { a.1 < b.1 } else { tags[a.2] < tags[b.2] }
  })

  numbers = order.map(item => item.2)
  (numbers.map(number => tags[number].take().into_text() else panic("a tag is UTF-8")), numbers)
}

test "it agrees with a Map, on tags that differ only in their length or their end" (
  choices: List<(u8, u8)>,
) {
  var dictionary = Dictionary.new(), model = Map<Text, u32>()
  for (size, last) in choices.repeat(2) + List.filled_by(99, n => (u8(n), u8(n / 20))) {
    tag = "\u{0}".repeat(size % 20) + ["\u{0}", "!", "a", "é"][last % 4]
    text = "x {tag} {"y".repeat(last % 17)}"
    (found, missing) = dictionary.find_all(text, [2, 2 + tag.size])
    expect model.get(tag) == if missing.is_empty() { some(found[0]) } else { none }
    next = u32(model.size)
    expect dictionary.add(text, 2, 2 + tag.size) == model.get_or_insert(tag, next)
  }

  (tags, numbers) = dictionary.sorted()
  expect tags == model.keys().sorted() and numbers == tags.map(tag => model[tag])
}

test "tags that crowd one dictionary are spread out in the next" (size: u8, first: u16) {
  var known = Dictionary.new(), next = Dictionary.new()
  for n in 0..5000 {
    tag = (Int(first) + n).zero_pad(1 + size % key_size)
    _ = known.add(tag, 0, tag.size)
  }

  for key in known.keys {
    if known.slot_of(key) % 1024 < 50 { _ = next.add(key.tag(), 0, key.tag().size) }
  }

  // A lookup may have to pass a whole run of full slots.
  expect next.size() > 100
  expect next.slots.split_where(slot => slot == 0).all(run => run.size < 100)
}
