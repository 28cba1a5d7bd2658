// Asks a question about every place for a shape at once.
//
// A wall's anchor is the number of the cell at its (x, y). For anchors of one color, each part of a
// shape is in the same lane of the board's bitboards, and the same number of bits from the anchor.
// So turning that lane by that much asks about the part for all of those anchors.
import ./bits { Bits, Cells, Lane, number_count, stride }
import ./edges { Edges, edge_at }
import ./setup { Post, Segment, has_loop, joints_of, posts_of }

// A set of anchors for each of two shapes. Lanes 0 and 1 have the first shape's even and odd ones.
pub type Anchors<w, h> = Bits<w, h, 4>

// A set of posts, as in Cells, beside two empty lanes.
type Posts<w, h> = Bits<w, h, 4>

const empty_lane = 2

// Two shapes, which together fill a vector.
pub type Stencil<w, h> {
  // The anchors where the shape fits on the empty board.
  fits: Anchors<w, h>,
  // Those where it encloses cells by itself.
  pub readonly enclosing: Anchors<w, h>,
  edges: Probes<2>,
  joints: Probes<1>,
  posts: Probes<3>,
}

// Most shapes have no more parts than `usual`, and those need no loop.
type Probes<usual> { first: [Probe; usual], rest: List<Probe> }

inline fn Probes.each(self, visit: fn(Probe)) {
  for i in 0..usual { visit(@first[i]) }

  // The loop's own test comes after more work.
  if not @rest.is_empty() {
    for probe in @rest { visit(probe) }
  }
}

// Makes at least `count` probes.
fn Probes.of(count: Size, probe_at: fn(Int) -> Probe) -> Probes<usual> {
  var first = [probe_at(0); usual]
  for i in 1..usual { first[i] = probe_at(i) }
  Probes { first, rest: List.filled_by(max(count - usual, 0), i => probe_at(usual + i)) }
}

// Where one part of the shapes is, for each lane of anchors.
type Probe { lane: [Lane; 4], turn: [Int; 4] }

// A shape, and the anchors where it fits.
pub data Fitted<w, h> { segments: List<Segment>, fits: Cells<w, h> }

pub fn Stencil.of(shapes: [Fitted<w, h>; 2]) -> Stencil<w, h> {
  // A shape that fits nowhere needs no offsets, and they might be too large to work out.
  parts: List<List<Segment>> =
    shapes.map(shape => if shape.fits.is_empty() { [] } else { shape.segments })
  fits = Anchors<w, h>.from_words((i, lane) => shapes[lane / 2].fits.words[i][lane % 2])
  loops = parts.map(segments => has_loop(segments))
  Stencil {
    fits,
    enclosing: Anchors<w, h>.from_words((i, lane) => if loops[lane / 2] {
      fits.words[i][lane]
    } else {
      0
    }),
    edges: edge_probes<w, h>(parts),
    joints: post_probes<w, h, 1>(parts.map(segments => joints_of(segments))),
    posts: post_probes<w, h, 3>(parts.map(segments => posts_of(segments))),
  }
}

// The shape with fewer edges asks about its last one again.
fn edge_probes<w, h>(shapes: [List<Segment>]) -> Probes<2> {
  Probes<2>.of(max(shapes[0].size, shapes[1].size), i => Probe.of((shape, color) => {
    segment = shapes[shape].first_items(i + 1).last() else return (0, 0)
    edge_at<w, h>(color + stride<w>() * segment.y + segment.x, segment.side)
  }))
}

// The shape with fewer posts asks about an empty lane.
fn post_probes<w, h, usual>(shapes: [List<Post>]) -> Probes<usual> {
  Probes<usual>.of(max(shapes[0].size, shapes[1].size), i => Probe.of((shape, color) => {
    post = shapes[shape].get(i) else return (empty_lane, 0)
    offset = (color + stride<w>() * post.y + post.x) % number_count<w, h>()
    (offset % 2, offset / 2)
  }))
}

fn Probe.of(place: fn(Int, Int) -> (Int, Int)) -> Probe {
  var probe = Probe { lane: [0; 4], turn: [0; 4] }
  for i in 0..4 {
    (lane, distance) = place(i / 2, i % 2)
    (probe.lane[i], probe.turn[i]) = (lane, -distance)
  }

  probe
}

// The anchors that put this part on one of the bits.
inline fn Probe.hits<w, h>(self, bits: Bits<w, h, 4>) -> Anchors<w, h> {
  if bits.words.size > 1 { return @long_hits(bits) }
  bits.picked(@lane).turned_each(@turn)
}

// Lanes of several words turn by different numbers of words, which a vector can't do.
fn Probe.long_hits<w, h>(self, bits: Bits<w, h, 4>) -> Anchors<w, h> {
  size = bits.words.size
  var anchors = Anchors<w, h>.empty()
  for lane in 0..4 {
    (source, distance) = (@lane[lane], -@turn[lane])
    var from = distance / 64, to = 0
    while to < size {
      low = bits.words[from][source]
      from = if from + 1 == size { 0 } else { from + 1 }
      anchors.words[to][lane] =
        (low >> (distance & 63)) | (bits.words[from][source] <<% 1 <<% (63 - (distance & 63)))
      to += 1
    }
  }

  anchors
}

inline fn any_hit<w, h, usual>(probes: Probes<usual>, bits: Bits<w, h, 4>) -> Anchors<w, h> {
  var anchors = Anchors<w, h>.empty()
  probes.each(probe => anchors = anchors.union(probe.hits(bits)))
  anchors
}

inline fn as_posts<w, h>(posts: Cells<w, h>) -> Posts<w, h> {
  Posts<w, h>.from_words((i, lane) => if lane < 2 { posts.words[i][lane % 2] } else { 0 })
}

// The anchors where the shape would lie on an edge from each set. This says nothing about an anchor
// where it doesn't fit.
pub inline fn Stencil.covering_both(
  self,
  first: Edges<w, h>,
  second: Edges<w, h>,
) -> Anchors<w, h> {
  var on_first = Anchors<w, h>.empty(), on_second = Anchors<w, h>.empty()
  @edges.each(probe => {
    on_first = on_first.union(probe.hits(first))
    on_second = on_second.union(probe.hits(second))
  })

  on_first.within(on_second)
}

// The anchors where the shape fits, lies only on open edges and fills none of the joints.
pub inline fn Stencil.clear_of(self, open: Edges<w, h>, joints: Cells<w, h>) -> Anchors<w, h> {
  @fits.without(any_hit(@edges, open.complement())).without(any_hit(@joints, as_posts(joints)))
}

// The anchors where two or more of the shape's posts would be among these.
pub inline fn Stencil.touching_twice(self, posts: Cells<w, h>) -> Anchors<w, h> {
  padded = as_posts(posts)
  var once = Anchors<w, h>.empty(), twice = Anchors<w, h>.empty()
  @posts.each(probe => {
    hits = probe.hits(padded)
    twice = twice.union(once.within(hits))
    once = once.union(hits)
  })

  twice
}
