// Which bit of a set stands for which wall.
part of wall_set

// Word k of a stencil's two shapes.
spec fn merged_word<w, h>(anchors: Anchors<w, h>, k: Int) -> u64 {
  require 0 <= k < 2 * words_per_shape<w, h>()

  size = words_per_shape<w, h>()

  interleaved(anchors.words[k % size / 2])[2 * (k / size) + k % 2]
}

proof fn pair_is_set<w, h>(
  before: [u64],
  words: [u64],
  stencil: Int,
  anchors: Anchors<w, h>,
  index: Int,
) {
  spec size = words_per_shape<w, h>()
  spec first = 2 * stencil * size

  require stencil >= 0, words.size == before.size
  require every k in 0..words.size {
    words[k]
      == if first <= k < first + 2 * size { merged_word(anchors, k - first) } else { before[k] }
  }

  claim has_index_in(words, index)
    == if stencil_of<w, h>(index) == stencil {
      index < 64 * words.size and has_wall(anchors, stencil, index)
    } else {
      has_index_in(before, index)
    }

  layout.wall_is_in_word(anchors, stencil, index)
  if stencil_of<w, h>(index) == stencil and index < 64 * words.size {
    k = index / 64 - first
    anchor = index % number_count<w, h>()
    prove 0 <= k < 2 * size
      and k % size / 2 == anchor / 128
      and k / size == index / number_count<w, h>() % 2
    prove index % 64 % 2 == anchor % 2 and 32 * (k % 2) + index % 64 / 2 == anchor % 128 / 2
    prove words[index / 64] == merged_word(anchors, k)
  }
}

proof fn table_is_right<w, h>(word: Int) {
  require 0 <= word < words_per_shape<w, h>()
  claim are_cells_of<w>(cells_by_word<w, h>[word], word)

  prove cells_by_word<w, h> == cell_table<w, h>()
}

proof fn lowest_bit_goes(word: u64) {
  spec lowest = word.trailing_zeros()

  require word != 0

  claim lowest < 64 and has_bit(word, lowest) and every k in 0..lowest { not has_bit(word, k) }
  claim every k in 0..64 {
    has_bit(word & (word -% 1), k) == (has_bit(word, k) and k != lowest)
  }
}

internal proof fn index_is_unique<w, h>(a: Wall, b: Wall) {
  require is_on_grid<w, h>(a), is_on_grid<w, h>(b)
  claim geometry.x_of<w, h>(index_of<w, h>(a)) == a.x
    and geometry.y_of<w, h>(index_of<w, h>(a)) == a.y
  claim if index_of<w, h>(a) == index_of<w, h>(b) { a == b }

  prove index_of<w, h>(a).floor_mod(number_count<w, h>()) == stride<w>() * a.y + a.x
  prove index_of<w, h>(b).floor_mod(number_count<w, h>()) == stride<w>() * b.y + b.x
}
