// Which trials a word of anchors stands for.
part of trials

spec fn is_queued(waiting: Queue, size: Int, trial: Int) -> Bool {
  any i in 0..min(size, full) { waiting[i] == trial }
}

// Whether the word has the trial's bit, where its lowest bit stands for `first`.
spec fn is_in_word(word: u64, first: Int, trial: Int) -> Bool {
  opaque
  (trial - first).floor_mod(2 * squad_size) == 0
    and has_bit(word, (trial - first).floor_div(2 * squad_size))
}

spec fn is_wanted<w, h>(anchors: Anchors<w, h>, stencil: Int, member: Int, trial: Int) -> Bool {
  opaque
  trial.floor_mod(squad_size) == member and has_wall(anchors, stencil, trial.floor_div(squad_size))
}

proof fn first_bit_goes(word: u64, first: Int) {
  spec rest = masks.clear_first_set_bit(word)
  claim rest.count_ones() == max(word.count_ones() - 1, 0)
    and (word.count_ones() == 0) == (word == 0)
  claim every t: AnyInt {
    is_in_word(word, first, t.n)
      == (is_in_word(rest, first, t.n)
        or (word != 0 and t.n == first + 2 * squad_size * word.trailing_zeros()))
  }

  prove every k in 0..64 {
    has_bit(word, k) == (has_bit(rest, k) or (word != 0 and k == word.trailing_zeros()))
  }
}

proof fn empty_word(word: u64) {
  claim (word.count_ones() == 0) == (word == 0)
  claim every first: AnyInt {
    every t: AnyInt { not is_in_word(0, first.n, t.n) }
  }
}

// Whether the same trials are either queued or still wanted.
spec fn are_conserved<w, h>(
  was_waiting: Queue,
  was_size: Int,
  was_wanted: Anchors<w, h>,
  waiting: Queue,
  size: Int,
  wanted: Anchors<w, h>,
  stencil: Int,
  member: Int,
) -> Bool {
  every t: AnyInt {
    (is_queued(waiting, size, t.n) or is_wanted(wanted, stencil, member, t.n))
      == (is_queued(was_waiting, was_size, t.n) or is_wanted(was_wanted, stencil, member, t.n))
  }
}

spec fn has_only<w, h>(cells: LaneCells<w, h, lanes>, lane: Int, number: Int) -> Bool {
  (every b: AnyInt {
    cells.even.holds(lane, b.n) == (number % 2 == 0 and bits.wrapped<w, h>(b.n) == number / 2)
  })
    and (every b: AnyInt {
      cells.odd.holds(lane, b.n) == (number % 2 == 1 and bits.wrapped<w, h>(b.n) == number / 2)
    })
}

proof fn starts_are_right<w, h>(
  trip: Trip,
  starts: LaneCells<w, h, lanes>,
  lane: Int,
  number: Int,
) {
  require 0 <= lane < lanes, 0 <= number < number_count<w, h>(), has_only(starts, lane, number)
  require trip.start == node_at(number), 2 * trip.period == number_count<w, h>()
  claim waves.are_starts(trip, starts.nodes(lane)) and starts.odd.has_any(lane) == trip.start.is_odd

  prove starts.odd.holds(lane, number / 2) == trip.start.is_odd
}
