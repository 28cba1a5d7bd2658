// Which bit of a set stands for which wall.
part of wall_set

// Word k of a stencil's two shapes.
spec fn merged_word<w, h>(anchors: Anchors<w, h>, k: Int) -> u64 {
  require 0 <= k < 2 * words_per_shape<w, h>()

  size = words_per_shape<w, h>()

  interleaved(anchors.words[k % size / 2])[2 * (k / size) + k % 2]
}

proof fn pair_is_set<w, h>(
  before: [u64],
  words: [u64],
  stencil: Int,
  anchors: Anchors<w, h>,
  index: Int,
) {
  spec size = words_per_shape<w, h>()
  spec first = 2 * stencil * size

  require stencil >= 0, words.size == before.size
  require every k in 0..words.size {
    words[k]
      == if first <= k < first + 2 * size { merged_word(anchors, k - first) } else { before[k] }
  }

  claim has_index_in(words, index)
    == if stencil_of<w, h>(index) == stencil {
      index < 64 * words.size and has_wall(anchors, stencil, index)
    } else {
      has_index_in(before, index)
    }
}

proof fn table_is_right<w, h>(word: Int) {
  require 0 <= word < words_per_shape<w, h>()
  claim are_cells_of<w>(cells_by_word<w, h>[word], word)
}

internal proof fn index_is_unique<w, h>(a: Wall, b: Wall) {
  require is_on_grid<w, h>(a), is_on_grid<w, h>(b)
  claim geometry.x_of<w, h>(index_of<w, h>(a)) == a.x
    and geometry.y_of<w, h>(index_of<w, h>(a)) == a.y
  claim if index_of<w, h>(a) == index_of<w, h>(b) { a == b }

  prove index_of<w, h>(a).floor_mod(number_count<w, h>()) == stride<w>() * a.y + a.x
  prove index_of<w, h>(b).floor_mod(number_count<w, h>()) == stride<w>() * b.y + b.x
}

// Each bit of a tidy set stands for a wall.
internal proof fn walls_decide_bits<w, h>(a: WallSet<w, h>, b: WallSet<w, h>, index: Int) {
  require w > 0, h > 0, a.is_tidy(), b.is_tidy()
  require every wall: Wall { a.holds(wall) == b.holds(wall) }
  claim a.has_index(index) == b.has_index(index)

  if a.has_index(index) or b.has_index(index) {
    wall = Wall {
      shape: index / number_count<w, h>(),
      x: geometry.x_of<w, h>(index),
      y: geometry.y_of<w, h>(index),
    }

    prove index_of<w, h>(wall) == index
    prove a.holds(wall) == b.holds(wall)
  }
}

spec fn differing_bit(a: u64, b: u64) -> Int {
  opaque

  require a != b
  claim 0 <= result < 64 and has_bit(a, result) != has_bit(b, result)

  (a ^ b).trailing_zeros()
}
