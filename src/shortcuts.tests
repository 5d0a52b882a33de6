import random

fn steps_to_find_all(ranks: [Rank]) -> Int {
  shortcuts = of(ranks)
  var steps_left = ranks.size * ranks.size
  for number, rank in ranks {
    expect number_of(rank, edit steps_left, at => ranks[at], stop => shortcuts[stop])
      == Number(number)
  }

  ranks.size * ranks.size - steps_left
}

fn shuffled(size: Size, seed: u8) -> List<Rank> {
  var ranks = List.filled_by(size, at => Rank(at)), rng = random.new(seed)
  rng.shuffle(edit ranks)
  ranks
}

test "every rank's number is found" (size: u8, seed: u8) {
  _ = steps_to_find_all(shuffled(size, seed))
}

test "a lookup in a shuffled order takes about twice the spacing" {
  expect steps_to_find_all(shuffled(20_000, 1)) < 20_000 * 5 * spacing / 2
}

test "a lookup gives up on a long stretch with no stop" {
  ranks = List.filled_by(320, at => Rank((at + spacing) % 320))
  shortcuts = of(ranks)
  var steps_left = 19
  expect number_of(1, edit steps_left, at => ranks[at], stop => shortcuts[stop]) is none
  _ = steps_to_find_all(ranks)
}
