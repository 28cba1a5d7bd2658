import random { Rng }
import ./route { find_route }

// About a third of the edges are closed, so that many floods are cut off and many wind.
fn random_maze<w, h>(edit rng: Rng) -> Edges<w, h> {
  var open = Edges<w, h>.empty()
  for bit in 0..w * h {
    open.top.add_if(bit, bit >= w and rng.chance(0.65))
    open.left.add_if(bit, bit % w > 0 and rng.chance(0.65))
  }

  open
}

// A small batch comes after a full one, whose leftovers must not matter.
fn compare<w, h>(seed: u64) {
  var rng = random.new(seed), floods = Floods<w, h>.new()
  for size in [lanes, rng.below(lanes)] {
    var expected = List<Int?>()
    for _ in 0..size {
      open = random_maze<w, h>(edit rng)
      start = rng.below(w * h)
      goals = Bits<w, h>.single(rng.below(w * h))
      floods.add(open, Bits<w, h>.single(start), goals)
      expected.push(find_route(open, start, goals)?.length)
    }

    distances = floods.run()
    for lane, length in expected { expect distances.get(lane) == length }
  }
}

test "each lane agrees with a single flood" (seed: u64) {
  compare<3, 3>(seed)
  compare<9, 9>(seed)
  compare<70, 4>(seed)
}
