// Proposes an order that brings pictures with the same tags together, by recursive graph bisection
// (Dhulipala and others, "Compressing Graphs and Indexes with Recursive Graph Bisection", 2016).
//
// It divides the pictures into halves, swaps pictures between them while that makes the lists
// cheaper to store, and then does the same inside each half. It's only a heuristic: the merge
// checks that the result is a permutation, and measures whether it helps.
//
// In a large segment, the rounds of swaps are tried on a sample of each part. That shows which half
// each tag belongs in, and then one round swaps all of the part's pictures accordingly.

import parallel
import splitmix
import sorted/numbers
import ./ranks { Rank }
import ./rows { Code, Row, Rows, affects_order, code_count, first_tag_code }

// A segment is sampled more thinly as it grows past this size, down to one picture in `max_stride`.
const full_size = 65_536
const max_stride = 16
const least_sample = 64

// The first few samples are thinner still, since each has only one core.
const max_sample = 100_000

// A part whose sample would be this small is sorted by its commonest tags, and not halved again.
const leaf_sample = 32

const max_rounds = 12

// A smaller job isn't worth handing to another core.
const job_size = 32_768

// Gains are whole numbers, of this many units to a bit. The first swap in an even mix gains very
// little, and if that rounded to nothing, the halves would never separate.
const units_per_bit = 1 << 20

// 0 for the first half, and 1 for the second.
type Side = Int where 0 <= it <= 1

type Plan { stride: Size where it > 0, savings: List<i32> }

// Takes the rank of each old number, or nothing if those are the same. Returns the rank of each new
// number.
pub fn propose(take rows: Rows, ranks: [Rank]) -> List<Rank> {
  sharing = rows.sharing
  match take rows.table {
    :narrow(table) => propose_for(table, sharing, ranks)
    :medium(table) => propose_for(table, sharing, ranks)
    :wide(table) => propose_for(table, sharing, ranks)
  }
}

fn propose_for<n>(take rows: List<Row<n>>, sharing: Size, ranks: [Rank]) -> List<Rank> {
  rows.parallel_chunks(
    job_size,
    (first, edit chunk) => for at, edit row in chunk {
      row.label = if ranks.is_empty() { Rank(first + at) } else { ranks[first + at] }
    },
  )

  stride = (rows.size / full_size).clamp(1, max_stride)

  // A half has one more picture in the middle of a swap, and a row may have a shared code twice.
  largest_sample = min(rows.size / stride + 2 * least_sample, 2 * max_sample)
  largest_count = (largest_sample / 2 + 2) * min(sharing, n)
  savings = parallel.filled_by(largest_count + 1, count => saving_from_joining(count))
  var tally = Tally.new()
  arrange(edit rows, Plan { stride, savings }, edit tally)
  parallel.map(rows, row => row.label)
}

// `count` numbers among `size` take about count * log2(size / (count + 1)) bits as gaps. The halves
// are the same size, so the term with log2(size) doesn't change when a picture moves. This returns
// how much the other term falls when one more picture joins `count` that have the same tag.
fn saving_from_joining(count: Size) -> i32 {
  n = F64(count)
  bits = (n + 1.0) * (n + 2.0).log2() - n * (n + 1.0).log2()
  i32((bits * F64(units_per_bit)).round().to_int() else panic("a saving is under 64 bits"))
}

fn arrange<n>(edit rows: [Row<n>], plan: Plan, edit tally: Tally) {
  if rows.size <= leaf_sample * plan.stride or not halve(edit rows, plan, edit tally) {
    return sort_leaf(edit rows, edit tally)
  }

  middle = rows.size / 2
  if rows.size < 4 * job_size {
    arrange(edit rows[..middle], plan, edit tally)
    arrange(edit rows[middle..], plan, edit tally)
  } else {
    parallel.parts(edit rows, [0, middle, rows.size], (_, edit half) => {
      var own = Tally.new()
      arrange(edit half, plan, edit own)
    })
  }
}

// Returns false, with nothing moved, if it sees no tag that tells the pictures apart.
fn halve<n>(edit rows: [Row<n>], plan: Plan, edit tally: Tally) -> Bool {
  stride = max(min(plan.stride, rows.size / least_sample), rows.size / max_sample)
  if stride <= 1 {
    is_halved = improve(edit rows, plan.savings, edit tally)
    tally.clear()
    return is_halved
  }

  // The hash keeps the sample from falling into step with a pattern in the pictures.
  var sample = List.filled_by(rows.size / stride, at => {
    rows[at * stride + below(stride, u64(at + rows.size))]
  })

  is_halved = improve(edit sample, plan.savings, edit tally)
  if is_halved {
    heaviest = tally.weigh_newcomers(plan.savings)
    (lefts, rights) = misplaced(scores_of(rows, tally.weights[0], tally.weights[0], heaviest))
    for at, left in lefts { rows.swap(left, rights[at]) }
  }

  tally.clear()
  is_halved
}

// Returns a number below `limit`, which looks random.
fn below(limit: Size, seed: u64) -> Size { Size(splitmix.mix(seed).mul_high(u64(limit))) }

// Swaps pictures between the halves while that gains, and leaves their counts in the tally. Returns
// false if no tag tells them apart.
fn improve<n>(edit rows: [Row<n>], savings: [i32], edit tally: Tally) -> Bool {
  tally.count(rows[..rows.size / 2], 0)
  tally.count(rows[rows.size / 2..], 1)
  if not tally.tags()
      .any(code => code >= first_tag_code and affects_order(tally.total(code), rows.size)) {
    return false
  }

  for round in 0..max_rounds {
    heaviest = tally.weigh_members(savings)
    var (lefts, rights) = misplaced(scores_of(rows, tally.weights[0], tally.weights[1], heaviest))

    // By position, two halves with the same pattern would only ever pair like with like.
    for at in 1..rights.size { rights.swap(at, below(at + 1, u64(at + (round << 32)))) }

    // The scores ignore the tags that the two share, and this round's earlier swaps. Trusting them
    // would let two like crowds change places for ever.
    var swaps = 0
    for at, left in lefts {
      right = rights[at]
      if tally.move(rows[left], 0, savings) + tally.move(rows[right], 1, savings) > 0 {
        rows.swap(left, right)
        swaps += 1
      } else {
        _ = tally.move(rows[left], 1, savings) + tally.move(rows[right], 0, savings)
      }
    }

    if swaps <= rows.size / 512 { break }
  }

  true
}

// How much a picture would rather be in the second half, in units that suit its part.
type Score = i16

// Scores each picture by its own half's weights, none of which is further from 0 than `heaviest`.
fn scores_of<n>(
  rows: [Row<n>],
  first_weights: [i32],
  second_weights: [i32],
  heaviest: Int,
) -> List<Score> {
  (middle, shift) = (rows.size / 2, max(u64(n * heaviest).bit_width() - 15, 0))
  var scores = List.filled(rows.size, Score(0))
  score(rows[..middle], first_weights, shift, edit scores[..middle])
  score(rows[middle..], second_weights, shift, edit scores[middle..])
  scores
}

fn score<n>(rows: [Row<n>], weights: [i32], shift: Int, edit scores: [Score]) {
  require 0 <= shift < 64

  if rows.size > 8 * job_size {
    scores.parallel_chunks(job_size, (first, edit chunk) => {
      score(rows[first..first + chunk.size], weights, shift, edit chunk)
    })

    return
  }

  table = weights[..code_count]
  for at, row in rows {
    var sum = 0
    for code in row.tags { sum += table[code] }
    scores[at] = Score(sum >> shift)
  }
}

// Returns as many pictures from the first half as from the second, whose swapping would give the
// first half the lower scores. Scores that are very close count as equal.
simd fn misplaced(scores: [Score]) -> (List<u32>, List<u32>) {
  var lowest = Score.max_value(), highest = Score.min_value()
  for value in scores {
    (lowest, highest) = (min(lowest, value), max(highest, value))
  }

  bin_bits = (u64(scores.size).bit_width() - 1).clamp(4, 11)
  shift = max(u64(Int(highest) - lowest).bit_width() - bin_bits, 0)

  middle = scores.size / 2
  var bins = List.filled(1 << bin_bits, [u32(0); 2])
  for value in scores[..middle] { bins[(Int(value) - lowest) >> shift][0] += 1 }
  for value in scores[middle..] { bins[(Int(value) - lowest) >> shift][1] += 1 }

  // The median's bin gives the ties that make the two lists the same size.
  var median = 0, low_lefts = 0, low_rights = 0
  while low_lefts + low_rights + bins[median][0] + bins[median][1] < middle {
    (low_lefts, low_rights) = (low_lefts + bins[median][0], low_rights + bins[median][1])
    median += 1
  }

  count = max(middle - low_lefts - bins[median][0], low_rights)
  (from, to) = (Int(lowest) + (median << shift), Int(lowest) + ((median + 1) << shift))
  (
    gather(scores, 0, middle, count, value => value >= to, value => from <= value < to),
    gather(scores, middle, scores.size, count, value => value < from, value => from <= value < to),
  )
}

// Returns `count` positions from `start..end`: all that must move, and then some that may.
inline fn gather(
  scores: [Score],
  start: Size,
  end: Size,
  count: Size,
  must_move: fn(Score) -> Bool,
  may_move: fn(Score) -> Bool,
) -> List<u32> {
  var found = List.filled(count + 1, u32(0)), size = 0
  for at, value in scores[start..end] {
    found[size] = u32.wrap(start + at)
    size += Int(must_move(value))
  }

  for at in start..end {
    if size == count { break }
    found[size] = u32.wrap(at)
    size += Int(may_move(scores[at]))
  }

  found.truncate(count)
  found
}

// Sorts the labels by the part's 32 commonest tags, and then by rank. The tags are read as a Gray
// code, so that a run of pictures with one tag tends to carry on across a change in a commoner one.
fn sort_leaf<n>(edit rows: [Row<n>], edit tally: Tally) {
  tally.count(rows, 0)
  var commonest = List<u64>()
  for code in tally.tags() {
    count = tally.total(code)
    if code >= first_tag_code and affects_order(count, rows.size) {
      commonest.push((u64(rows.size - count) << 16) + code)
    }
  }

  numbers.sort_u64s(edit commonest)
  edit bits = tally.weights[0][..code_count]
  for place, key in commonest.first_items(32) { bits[Code.wrap(key)] = i32.wrap(1 << (31 - place)) }

  var keys = rows.map(row => {
    var held = u32(0)
    for code in row.tags { held |= u32.wrap(bits[code]) }
    for shift in [1, 2, 4, 8, 16] { held ^= held >> shift }
    (u64(held) << 32) + row.label
  })

  numbers.sort_u64s(edit keys)
  for at, key in keys { rows[at].label = u32.wrap(key) }
  tally.clear()
}

// The tags of one part. It's all zeros between parts, and only touches the codes that a part has.
type Tally {
  counts: List<[u32; 2]>,   // for each code, how many pictures in each half have it
  weights: [List<i32>; 2],  // for each half and code, how much it pulls toward the second half
  present: List<Code>,      // the codes whose counts aren't zero, up to `size`
  size: Size = 0,
}

fn Tally.new() -> Tally {
  Tally {
    counts: List.filled(code_count, [0; 2]),
    weights: [List.filled(code_count, 0), List.filled(code_count, 0)],
    present: List.filled(code_count + 1, 0),
  }
}

fn Tally.tags(self) -> [Code] { @present[..@size] }

fn Tally.total(self, code: Code) -> Int { Int(@counts[code][0]) + @counts[code][1] }

inline fn Tally.count<n>(edit self, rows: [Row<n>], side: Side) {
  edit counts = @counts[..code_count]
  edit present = @present[..]
  var size = @size
  for row in rows {
    for code in row.tags {
      present[size] = code
      size += Int(counts[code][0] | counts[code][1] == 0)
      counts[code][side] += 1
    }
  }

  @size = size
}

fn Tally.clear(edit self) {
  for code in @present[..@size] {
    (@counts[code], @weights[0][code], @weights[1][code]) = ([0, 0], 0, 0)
  }

  @size = 0
}

// Sets the weights for the pictures that were counted, each of which would leave its own half.
// Returns how far the heaviest is from 0.
fn Tally.weigh_members(edit self, savings: [i32]) -> Int {
  var heaviest = 0
  for code in @present[..@size] {
    if code < first_tag_code { continue }
    (first, second) = (Int(@counts[code][0]), Int(@counts[code][1]))
    in_first = savings[second] - savings[max(first - 1, 0)]
    in_second = savings[max(second - 1, 0)] - savings[first]
    (@weights[0][code], @weights[1][code]) = (in_first, in_second)

    // The first is never the lower of the two.
    heaviest = max(heaviest, max(Int(in_first), -Int(in_second)))
  }

  heaviest
}

// The same for pictures that weren't counted. They use the first half's weights, wherever they are.
fn Tally.weigh_newcomers(edit self, savings: [i32]) -> Int {
  var heaviest = 0
  for code in @present[..@size] {
    if code < first_tag_code { continue }
    @weights[0][code] = savings[@counts[code][1]] - savings[@counts[code][0]]
    heaviest = max(heaviest, Int(@weights[0][code]).abs())
  }

  heaviest
}

// Counts the picture in the other half, and returns what that gains.
inline fn Tally.move<n>(edit self, row: Row<n>, from: Side, savings: [i32]) -> Int {
  edit counts = @counts[..code_count]
  var gain = 0
  for code in row.tags {
    (here, there) = (counts[code][from] - 1, counts[code][1 - from])
    (counts[code][from], counts[code][1 - from]) = (here, there + 1)
    gain += (Int(savings[there]) - savings[here]) * Int(code >= first_tag_code)
  }

  gain
}
