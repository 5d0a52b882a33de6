// Proposes an order that brings pictures with the same tags together, by recursive graph bisection
// (Dhulipala and others, "Compressing Graphs and Indexes with Recursive Graph Bisection", 2016).
//
// It divides the pictures into halves, swaps pictures between them while that makes the lists
// cheaper to store, and then does the same inside each half. It's only a heuristic: the merge
// checks that the result is a permutation, and measures whether it helps.

import splitmix
import ./number_map { Id }
import ./postings { Number }
import ./segments { Segment }

// A part this small is left in ID order. Halving it again would cost the number map another bit for
// each picture, which is about all that the lists would gain.
const leaf_size = 32

const max_rounds = 20

// A smaller job isn't worth handing to another core.
const job_size = 4096

// Gains are whole numbers, of this many units to a bit. The first swap in an even mix of millions
// gains only millionths of a bit, and if that rounded to nothing, the halves would never separate.
const units_per_bit = 1 << 24

// Some of the pictures, with a private copy of their tags, so that a small part fits in the cache.
// Tags are numbered afresh in each part, and those that can't affect its order are left out.
type Part {
  numbers: List<Number>,
  starts: List<Size>,  // where each picture's tags start, and then where the last one's end
  tags: List<u32>,
  tag_count: Size,
}

// 0 for the first half, and 1 for the second.
type Side = u8 where it <= 1

// A part's division into halves.
type Split {
  sides: List<Side>,       // for each picture
  counts: List<[u32; 2]>,  // for each tag, how many pictures on each side have it
}

// A picture that might change sides. Those with the lowest rank would gain the most.
type Move { picture: u32, gain: Int, rank: Int }

// Returns the old number for each new one.
pub fn propose(segment: Segment) -> List<Number> {
  savings = List.filled_by(segment.ids.size + 1, count => saving_from_joining(count))
  arrange(Part.of(segment), segment.ids, savings)
}

// `count` numbers among `size` take about count * log2(size / (count + 1)) bits as gaps. The halves
// are the same size, so the term with log2(size) doesn't change when a picture moves. This returns
// how much the other term falls when one more picture joins `count` that have the same tag.
fn saving_from_joining(count: Size) -> i32 {
  n = F64(count)
  bits = (n + 1.0) * (n + 2.0).log2() - n * (n + 1.0).log2()
  i32((bits * F64(units_per_bit)).round().to_int() else panic("a saving is under 64 bits"))
}

fn arrange(take part: Part, ids: [Id], savings: [i32]) -> List<Number> {
  size = part.numbers.size
  if size <= leaf_size or part.tag_count == 0 {
    return part.numbers.sorted_by(number => ids[number])
  }

  var halves = halve(part, savings)
  if size < job_size {
    return arrange(take halves.0, ids, savings) + arrange(take halves.1, ids, savings)
  }

  // Each job moves its half out, since a closure that only captured it would have to copy it.
  var jobs: List<(Part?, List<Number>)> = [(take halves.0, []), (take halves.1, [])]
  jobs.parallel_each((_, edit job) => {
    if job.0.take() is some(half) { job.1 = arrange(half, ids, savings) }
  })

  jobs[0].1 + jobs[1].1
}

// It takes the part, so that its memory is free before the halves are arranged.
fn halve(take part: Part, savings: [i32]) -> (Part, Part) {
  var split = Split.of(part)
  for round in 0..max_rounds {
    if split.improve(part, savings, round) == 0 { break }
  }

  (part.half(split, 0), part.half(split, 1))
}

// A tag that only one picture has, or that all have, is the same in any order.
fn affects_order(count: Int, pictures: Int) -> Bool { 1 < count < pictures }

fn Part.of(segment: Segment) -> Part {
  size = segment.ids.size
  var lists = List<[Number]>(), starts = List<Size>.filled(size + 1, 0)
  for _, list in segment.lists {
    if affects_order(list.size, size) { lists.push(list) }
  }

  for list in lists {
    for number in list { starts[number] += 1 }
  }

  // Each picture's place is filled from its end, which leaves `starts` at its start.
  for at in 1..=size { starts[at] += starts[at - 1] }
  var tags = List.filled(starts[size], u32(0))
  for tag, list in lists {
    for number in list {
      starts[number] -= 1
      tags[starts[number]] = u32(tag)
    }
  }

  Part { numbers: List.filled_by(size, at => Number(at)), starts, tags, tag_count: lists.size }
}

fn Part.tags_of(self, picture: Int) -> [u32] { @tags[@starts[picture]..@starts[picture + 1]] }

fn Part.half(self, split: Split, side: Side) -> Part {
  size = split.sides.count(other => other == side)
  var half = Part { numbers: [], starts: [0], tags: [], tag_count: 0 }
  var renamed = List<u32?>.filled(@tag_count, none), total = 0
  for tag, counts in split.counts {
    if not affects_order(counts[side], size) { continue }
    renamed[tag] = u32(half.tag_count)
    half.tag_count += 1
    total += counts[side]
  }

  half.tags.reserve_exact(total)
  for picture, number in @numbers {
    if split.sides[picture] != side { continue }
    for tag in @tags_of(picture) {
      if renamed[tag] is some(new_tag) { half.tags.push(new_tag) }
    }

    half.numbers.push(number)
    half.starts.push(half.tags.size)
  }

  half
}

// Divides the pictures as they stand.
fn Split.of(part: Part) -> Split {
  size = part.numbers.size
  sides = List<Side>.filled_by(size, picture => if picture < size / 2 { 0 } else { 1 })
  var counts = List.filled(part.tag_count, [u32(0); 2])
  for picture, side in sides {
    for tag in part.tags_of(picture) { counts[tag][side] += 1 }
  }

  Split { sides, counts }
}

// Pairs the pictures that would gain the most by changing sides, swaps those pairs that really do
// gain, and returns how many there were.
fn Split.improve(edit self, part: Part, savings: [i32], round: Int) -> Int {
  (lefts, rights) = (@ranked_moves(part, savings, 0, round), @ranked_moves(part, savings, 1, round))
  var swaps = 0
  for at, left in lefts {
    right = rights[at]
    if left.gain + right.gain <= 0 { break }

    // The estimates ignore the tags that the two share, and this round's earlier swaps. Trusting
    // them would let two like crowds change places for ever.
    if @move(part, savings, left.picture) + @move(part, savings, right.picture) > 0 {
      swaps += 1
    } else {
      _ = @move(part, savings, left.picture) + @move(part, savings, right.picture)
    }
  }

  swaps
}

// Returns a side's pictures, with what each would gain if it alone moved, and the best first.
fn Split.ranked_moves(self, part: Part, savings: [i32], side: Side, round: Int) -> List<Move> {
  gains = @counts.map(counts => {
    (here, there) = (counts[side], counts[1 - side])
    if here == 0 { 0 } else { savings[there] - savings[here - 1] }
  })

  var moves = List<Move>()
  moves.reserve_exact(@sides.size / 2 + 1)
  for picture, its_side in @sides {
    if its_side == side { moves.push(Move { picture: u32(picture), gain: 0, rank: 0 }) }
  }

  moves.parallel_chunks(
    job_size,
    (_, edit chunk) => for edit move in chunk {
      move.gain = part.tags_of(move.picture).sum(tag => Int(gains[tag]))

      // Ties are broken by a hash. By position, two halves with the same pattern would only ever
      // pair like with like.
      move.rank = Int(splitmix.mix(u64(move.picture) + (u64(round) << 32)) % 16) - 16 * move.gain
    },
  )

  moves.sort_by_int(move => move.rank)
  moves
}

// Moves the picture to the other side, and returns what that gains.
fn Split.move(edit self, part: Part, savings: [i32], picture: Int) -> Int {
  (from, to) = (@sides[picture], 1 - @sides[picture])
  var gain = 0
  for tag in part.tags_of(picture) {
    edit counts = @counts[tag]
    counts[from] -= 1
    gain += savings[counts[to]] - savings[counts[from]]
    counts[to] += 1
  }

  @sides[picture] = to
  gain
}
