// Finds the number that has a given rank, without reading the whole number map (Munro and others,
// "Succinct Representations of Permutations", 2003).
//
// Take a rank as a number, look up that number's rank, and so on. The ranks are a permutation, so
// this comes round to the first rank again, and the step before is the answer. That may be millions
// of steps, so every 16th number is a stop, whose shortcut leads back to the stop before it.

import ./postings { Number }
import ./ranks { Rank }

// A lookup takes about twice this many steps, and the shortcuts add one part in this many to a map.
pub const spacing = 16

pub fn count(pictures: Size) -> Size { pictures.ceil_div(spacing) }

// A core follows this many walks side by side, so that their cache misses overlap.
const walks_at_once = 1024

// Returns each stop's shortcut. Stops are counted from 0, so stop 2 is the number 32.
pub fn of(ranks: [Rank]) -> List<u32> {
  var next_stops = List.filled(count(ranks.size), u32(0))
  next_stops.parallel_chunks(walks_at_once, (first, edit ends) => {
    var walks = List.filled_by(ends.size, at => (u32(at), Number((first + at) * spacing)))
    while not walks.is_empty() {
      for edit walk in walks { walk.1 = ranks[walk.1] }
      var going = 0
      for at in 0..walks.size {
        walk = walks[at]
        ends[walk.0] = walk.1 / spacing
        walks[going] = walk
        going += Int(walk.1 % spacing != 0)
      }

      walks.truncate(going)
    }
  })

  var shortcuts = List.filled(next_stops.size, u32(0))
  for stop, next in next_stops { shortcuts[next] = u32(stop) }
  shortcuts
}

// Returns the number that has the rank. Some orders have long stretches with no stop, so it uses up
// one of `steps_left` for each lookup, and returns none if they run out.
pub inline fn number_of<E>(
  rank: Rank,
  edit steps_left: Int,
  rank_of: fn(Number) -> Rank fails E,
  shortcut_of: fn(u32) -> u32 fails E,
) -> Number? {
  var number = rank, has_gone_back = false
  while steps_left > 0 {
    steps_left -= 1
    if number % spacing == 0 and not has_gone_back {
      (number, has_gone_back) = (shortcut_of(number / spacing) * spacing, true)
    }

    next = rank_of(number)
    if next == rank { return number }
    number = next
  }

  none
}
