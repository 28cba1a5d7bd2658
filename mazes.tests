// Boards for the tests of floods.
import random { Rng }
import ./bits { Cells, only, stride }
import ./edges { Edges, edge_at }

pub fn cell<w, h>(x: Int, y: Int) -> Cells<w, h> { only<w, h>(stride<w>() * y + x) }

// The edges along the tops of some cells, and the left sides of others.
pub fn edges_of<w, h>(tops: [(Int, Int)], lefts: [(Int, Int)]) -> Edges<w, h> {
  var edges = Edges<w, h>.empty()
  places = tops.map(((x, y)) => edge_at<w, h>(stride<w>() * y + x, :top))
    + lefts.map(((x, y)) => edge_at<w, h>(stride<w>() * y + x, :left))
  for (arm, bit) in places { edges.add(arm, bit) }
  edges
}

// About a third of the edges are closed, so that many floods are cut off and many wind.
pub fn random_maze<w, h>(edit rng: Rng) -> Edges<w, h> {
  places = List.filled_by(w * h, i => (i % w, i / w))
  tops = places.filter(((_, y)) => y > 0 and rng.chance(0.65))
  edges_of<w, h>(tops, places.filter(((x, _)) => x > 0 and rng.chance(0.65)))
}

pub fn random_cell<w, h>(edit rng: Rng) -> Cells<w, h> { cell<w, h>(rng.below(w), rng.below(h)) }
