// Asks a question about every place for a shape at once.
//
// A wall's anchor is the number of the cell at its (x, y). For anchors of one color, each part of a
// shape is in the same lane of the board's bitboards, and the same number of bits from the anchor.
// So turning that lane by that much asks about the part for all of those anchors.
part proofs/stencil

import ./bits { Bits, Cells, Lane, number_count, stride, wrapped, wraps_around }
import ./edges { Edges, arm_of, bit_of, edge_at, has_edge }
import ./geometry { covers, fills, has_number, has_post, number, touches_twice }
import ./rings { AnyInt }
import ./setup { Post, Segment, encloses, has_loop, is_joint, is_post, joints_of, posts_of }

// A set of anchors for each of two shapes. Lanes 0 and 1 have the first shape's even and odd ones.
pub type Anchors<w, h> = Bits<w, h, 4>

pub spec fn has_anchor<w, h>(anchors: Anchors<w, h>, shape: Int, anchor: Int) -> Bool {
  anchors.holds(2 * shape + anchor.floor_mod(2), anchor.floor_div(2))
}

// A set of posts, as in Cells, beside two empty lanes.
type Posts<w, h> = Bits<w, h, 4>

const empty_lane = 2

// Two shapes, which together fill a vector.
pub type Stencil<w, h> {
  // The anchors where the shape fits on the empty board.
  fits: Anchors<w, h>,
  // Those where it encloses cells by itself.
  pub readonly enclosing: Anchors<w, h>,
  edges: Probes<2>,
  joints: Probes<1>,
  posts: Probes<3>,
}

pub spec fn Stencil.fits_at(self, shape: Int, anchor: Int) -> Bool {
  has_anchor(@fits, shape, anchor)
}

// Whether the probes for one of the two shapes ask about exactly these segments, their joints
// and their posts.
pub spec fn Stencil.stands_for(self, shape: Int, segments: [Segment]) -> Bool {
  opaque
  (every edges: Edges<w, h> {
    every a: AnyInt {
      finds(@edges, edges, shape, a.n) == covers(edges, segments, a.n)
    }
  })
    and (every posts: Cells<w, h> {
      every a: AnyInt {
        finds(@joints, as_posts(posts), shape, a.n) == fills(posts, segments, a.n)
      }
    })
    and (every posts: Cells<w, h> {
      every a: AnyInt {
        if touches_twice(posts, segments, a.n) { finds_two(@posts, posts, shape, a.n) }
      }
    })
    and (not encloses(segments)
      or every a: AnyInt { has_anchor(@enclosing, shape, a.n) == @fits_at(shape, a.n) })
}

// Most shapes have no more parts than `usual`, and those need no loop.
type Probes<usual> { first: [Probe; usual], rest: List<Probe> }

inline fn Probes.each(self, visit: fn(Int, Probe)) {
  for i in 0..usual { visit(i, @first[i]) }

  // The loop's own test comes after more work.
  if not @rest.is_empty() {
    for i, probe in @rest { visit(usual + i, probe) }
  }
}

fn Probes.of(all: [Probe]) -> Probes<usual> {
  require all.size >= usual
  claim result.size() == all.size and every i in 0..all.size { result.at(i) == all[i] }

  var first = [all[0]; usual]
  for i in 1..usual { first[i] = all[i] }
  Probes { first, rest: all[usual..] }
}

// Where one part of the shapes is, for each lane of anchors.
type Probe { lane: [Lane; 4], turn: [Int; 4] }
  claim every lane in 0..4 { @turn[lane] <= 0 }

// A shape, and the anchors where it fits.
pub data Fitted<w, h> { segments: List<Segment>, fits: Cells<w, h> }

pub fn Stencil.of(shapes: [Fitted<w, h>; 2]) -> Stencil<w, h> {
  claim every shape in 0..2 {
    every a: AnyInt {
      result.fits_at(shape, a.n) == has_number(shapes[shape].fits, a.n)
    }
  }

  claim every shape in 0..2 {
    shapes[shape].fits.is_blank()
      or shapes[shape].segments.size == 0
      or result.stands_for(shape, shapes[shape].segments)
  }

  // A shape that fits nowhere needs no offsets, and they might be too large to work out.
  parts: List<List<Segment>> =
    shapes.map(shape => if shape.fits.is_empty() { [] } else { shape.segments })
  fits = Anchors<w, h>.from_words((i, lane) => shapes[lane / 2].fits.words[i][lane % 2])
  prove every shape in 0..2 {
    every color in 0..2 {
      every b: AnyInt {
        fits.holds(2 * shape + color, b.n) == shapes[shape].fits.holds(color, b.n)
      }
    }
  }

  loops = parts.map(segments => has_loop(segments))
  joints = parts.map(segments => joints_of(segments))
  posts = parts.map(segments => posts_of(segments))
  stencil = Stencil {
    fits,
    enclosing: Anchors<w, h>.from_words((i, lane) => if loops[lane / 2] {
      fits.words[i][lane]
    } else {
      0
    }),
    edges: edge_probes<w, h>(parts),
    joints: post_probes<w, h, 1>(joints),
    posts: post_probes<w, h, 3>(posts),
  }

  prove every shape in 0..2 {
    parts[shape].size == 0 or stencil.stands_for(shape, parts[shape])
  } by {
    all_probes_find(stencil, shape, parts[shape], joints[shape], posts[shape])
  }

  stencil
}

// The shape with fewer edges asks about its last one again.
fn edge_probes<w, h>(shapes: [List<Segment>]) -> Probes<2> {
  require shapes.size == 2
  claim every shape in 0..2 {
    shapes[shape].size == 0 or are_edge_probes<w, h>(result, shape, shapes[shape])
  }

  count = max(2, max(shapes[0].size, shapes[1].size))
  Probes<2>.of(List.filled_by(count, i => edge_probe<w, h>(shapes, i)))
}

fn edge_probe<w, h>(shapes: [List<Segment>], i: Size) -> Probe {
  require shapes.size == 2
  claim every shape in 0..2 {
    shapes[shape].size == 0
      or is_edge_probe<w, h>(result, shape, shapes[shape][min(i, shapes[shape].size - 1)])
  }

  Probe.of((shape, color) => {
    segment = shapes[shape].first_items(i + 1).last() else return (0, 0)
    edge_at<w, h>(color + stride<w>() * segment.y + segment.x, segment.side)
  })
}

// The shape with fewer posts asks about an empty lane.
fn post_probes<w, h, usual>(shapes: [List<Post>]) -> Probes<usual> {
  require shapes.size == 2
  claim every shape in 0..2 { are_post_probes<w, h, usual>(result, shape, shapes[shape]) }

  count = max(usual, max(shapes[0].size, shapes[1].size))
  Probes<usual>.of(List.filled_by(count, i => post_probe<w, h>(shapes, i)))
}

fn post_probe<w, h>(shapes: [List<Post>], i: Size) -> Probe {
  require shapes.size == 2
  claim every shape in 0..2 { is_post_probe<w, h>(result, shape, shapes[shape], i) }

  Probe.of((shape, color) => {
    post = shapes[shape].get(i) else return (empty_lane, 0)
    offset = (color + stride<w>() * post.y + post.x).floor_mod(number_count<w, h>())
    (offset % 2, offset / 2)
  })
}

fn Probe.of(place: fn(Int, Int) -> (Int, Int)) -> Probe {
  var probe = Probe { lane: [0; 4], turn: [0; 4] }
  for i in 0..4 {
    (lane, distance) = place(i / 2, i % 2)
    (probe.lane[i], probe.turn[i]) = (lane, -distance)
  }

  probe
}

// The anchors that put this part on one of the bits.
inline fn Probe.hits<w, h>(self, bits: Bits<w, h, 4>) -> Anchors<w, h> {
  claim every lane in 0..4 {
    every b: AnyInt { result.holds(lane, b.n) == @finds(bits, lane, b.n) }
  }

  if bits.words.size > 1 { return @long_hits(bits) }
  bits.picked(@lane).turned_each(@turn)
}

// Lanes of several words turn by different numbers of words, which a vector can't do.
fn Probe.long_hits<w, h>(self, bits: Bits<w, h, 4>) -> Anchors<w, h> {
  claim every lane in 0..4 {
    every b: AnyInt { result.holds(lane, b.n) == @finds(bits, lane, b.n) }
  }

  size = bits.words.size
  var anchors = Anchors<w, h>.empty()
  for lane in 0..4 {
    invariant every k in 0..lane {
      every i in 0..size { is_hit_word(self, bits, k, i, anchors.words[i][k]) }
    }

    (source, distance) = (@lane[lane], -@turn[lane])
    var from = distance / 64, to = 0
    while to < size {
      invariant 0 <= to <= size
        and (to == 0 and from == distance / 64 or from == (distance / 64 + to) % size)
      invariant every k in 0..lane {
        every i in 0..size { is_hit_word(self, bits, k, i, anchors.words[i][k]) }
      }

      invariant every i in 0..to { is_hit_word(self, bits, lane, i, anchors.words[i][lane]) }

      low = bits.words[from][source]
      proof hit_word(self, bits, lane, to, from)
      from = if from + 1 == size { 0 } else { from + 1 }
      anchors.words[to][lane] = joined_words(low, bits.words[from][source], distance & 63)
      to += 1
    }
  }

  prove every lane in 0..4 {
    every b: AnyInt { anchors.holds(lane, b.n) == @finds(bits, lane, b.n) }
  } by {
    hit_bit(self, bits, anchors, lane, b.n)
  }

  anchors
}

// The 64 bits that begin this far into the low word.
inline fn joined_words(low: u64, high: u64, shift: Int) -> u64 {
  require 0 <= shift < 64
  claim every k in 0..64 {
    has_bit(result, k)
      == if k + shift < 64 { has_bit(low, k + shift) } else { has_bit(high, k + shift - 64) }
  }

  (low >> shift) | (high <<% 1 <<% (63 - shift))
}

inline fn any_hit<w, h, usual>(probes: Probes<usual>, bits: Bits<w, h, 4>) -> Anchors<w, h> {
  claim every shape in 0..2 {
    every a: AnyInt {
      has_anchor(result, shape, a.n) == finds(probes, bits, shape, a.n)
    }
  }

  var anchors = Anchors<w, h>.empty()
  probes.each((_i, probe) => {
    invariant has_hits(anchors, probes, _i, bits)

    prove probe == probes.at(_i)
    proof next_hits(anchors, probes, _i, bits, probe.hits(bits))
    anchors = anchors.union(probe.hits(bits))
  })

  anchors
}

inline fn as_posts<w, h>(posts: Cells<w, h>) -> Posts<w, h> {
  claim every lane in 0..4 {
    every b: AnyInt { result.holds(lane, b.n) == posts.holds(lane, b.n) }
  }

  Posts<w, h>.from_words((i, lane) => if lane < 2 { posts.words[i][lane % 2] } else { 0 })
}

// The anchors where the shape would lie on an edge from each set. This says nothing about an anchor
// where it doesn't fit.
pub inline fn Stencil.covering_both(
  self,
  first: Edges<w, h>,
  second: Edges<w, h>,
) -> Anchors<w, h> {
  claim every shape in 0..2 {
    every segments: List<Segment> {
      every a: AnyInt {
        if @stands_for(shape, segments) {
          has_anchor(result, shape, a.n)
            == (covers(first, segments, a.n) and covers(second, segments, a.n))
        }
      }
    }
  }

  var on_first = Anchors<w, h>.empty(), on_second = Anchors<w, h>.empty()
  @edges.each((_i, probe) => {
    proof {
      next_hits(on_first, @edges, _i, first, probe.hits(first))
      next_hits(on_second, @edges, _i, second, probe.hits(second))
    }

    on_first = on_first.union(probe.hits(first))
    on_second = on_second.union(probe.hits(second))
  })

  proof {
    all_hits(on_first, @edges, first)
    all_hits(on_second, @edges, second)
  }

  on_first.within(on_second)
}

// The anchors where the shape fits, lies only on open edges and fills none of the joints.
pub inline fn Stencil.clear_of(self, open: Edges<w, h>, joints: Cells<w, h>) -> Anchors<w, h> {
  claim every shape in 0..2 {
    every a: AnyInt {
      if has_anchor(result, shape, a.n) { @fits_at(shape, a.n) }
    }
  }

  claim every shape in 0..2 {
    every segments: List<Segment> {
      every a: AnyInt {
        if @stands_for(shape, segments) {
          has_anchor(result, shape, a.n)
            == (@fits_at(shape, a.n)
              and not covers(open.complement(), segments, a.n)
              and not fills(joints, segments, a.n))
        }
      }
    }
  }

  @fits.without(any_hit(@edges, open.complement())).without(any_hit(@joints, as_posts(joints)))
}

// The anchors where two or more of the shape's posts would be among these.
pub inline fn Stencil.touching_twice(self, posts: Cells<w, h>) -> Anchors<w, h> {
  claim every shape in 0..2 {
    every segments: List<Segment> {
      every a: AnyInt {
        if @stands_for(shape, segments) and touches_twice(posts, segments, a.n) {
          has_anchor(result, shape, a.n)
        }
      }
    }
  }

  padded = as_posts(posts)
  var once = Anchors<w, h>.empty(), twice = Anchors<w, h>.empty()
  @posts.each((_i, probe) => {
    invariant has_hits(once, @posts, _i, padded) and has_second_hits(twice, @posts, _i, padded)

    hits = probe.hits(padded)
    prove probe == @posts.at(_i)

    twice = twice.union(once.within(hits))
    once = once.union(hits)
  })

  prove every shape in 0..2 {
    every a: AnyInt {
      if finds_two(@posts, posts, shape, a.n) { has_anchor(twice, shape, a.n) }
    }
  }

  twice
}
