// What a stencil's probes find.
part of stencil

spec fn Probe.finds<w, h>(self, bits: Bits<w, h, 4>, lane: Int, bit: Int) -> Bool {
  0 <= lane < 4 and bits.holds(@lane[lane], bit - @turn[lane])
}

spec fn Probes.size(self) -> Int { usual + @rest.size }

spec fn Probes.at(self, i: Int) -> Probe {
  opaque

  require 0 <= i < @size()

  if i < usual { @first[i] } else { @rest[i - usual] }
}

// Whether any of the first few probes finds a bit.
spec fn finds_within<w, h, usual>(
  probes: Probes<usual>,
  count: Int,
  bits: Bits<w, h, 4>,
  lane: Int,
  bit: Int,
) -> Bool {
  any i in 0..min(count, probes.size()) { probes.at(i).finds(bits, lane, bit) }
}

spec fn finds<w, h, usual>(
  probes: Probes<usual>,
  bits: Bits<w, h, 4>,
  shape: Int,
  anchor: Int,
) -> Bool {
  opaque

  finds_within(probes, probes.size(), bits, 2 * shape + anchor.floor_mod(2), anchor.floor_div(2))
}

spec fn has_hits<w, h, usual>(
  anchors: Anchors<w, h>,
  probes: Probes<usual>,
  count: Int,
  bits: Bits<w, h, 4>,
) -> Bool {
  opaque

  every lane in 0..4 {
    every b: AnyInt {
      anchors.holds(lane, b.n) == finds_within(probes, count, bits, lane, b.n)
    }
  }
}

proof fn next_hits<w, h, usual>(
  anchors: Anchors<w, h>,
  probes: Probes<usual>,
  i: Int,
  bits: Bits<w, h, 4>,
  hits: Anchors<w, h>,
) {
  require 0 <= i < probes.size(), has_hits(anchors, probes, i, bits)
  require every lane in 0..4 {
    every b: AnyInt { hits.holds(lane, b.n) == probes.at(i).finds(bits, lane, b.n) }
  }

  claim has_hits(anchors.union(hits), probes, i + 1, bits)
}

proof fn all_hits<w, h, usual>(anchors: Anchors<w, h>, probes: Probes<usual>, bits: Bits<w, h, 4>) {
  require has_hits(anchors, probes, probes.size(), bits)
  claim every shape in 0..2 {
    every a: AnyInt {
      has_anchor(anchors, shape, a.n) == finds(probes, bits, shape, a.n)
    }
  }
}

// Whether two of the first few probes each find a bit.
spec fn finds_twice<w, h, usual>(
  probes: Probes<usual>,
  count: Int,
  bits: Bits<w, h, 4>,
  lane: Int,
  bit: Int,
) -> Bool {
  any j in 0..min(count, probes.size()) {
    probes.at(j).finds(bits, lane, bit) and finds_within(probes, j, bits, lane, bit)
  }
}

spec fn has_second_hits<w, h, usual>(
  anchors: Anchors<w, h>,
  probes: Probes<usual>,
  count: Int,
  bits: Bits<w, h, 4>,
) -> Bool {
  opaque
  every lane in 0..4 {
    every b: AnyInt {
      if finds_twice(probes, count, bits, lane, b.n) { anchors.holds(lane, b.n) }
    }
  }
}

spec fn finds_two<w, h>(probes: Probes<3>, posts: Cells<w, h>, shape: Int, anchor: Int) -> Bool {
  opaque
  finds_twice(
    probes,
    probes.size(),
    as_posts(posts),
    2 * shape + anchor.floor_mod(2),
    anchor.floor_div(2),
  )
}

proof fn post_probes_find<w, h>(
  probes: Probes<3>,
  shape: Int,
  segments: [Segment],
  posts: [Post],
  cells: Cells<w, h>,
  anchor: Int,
) {
  require are_post_probes<w, h, 3>(probes, shape, posts),
    every post: Post { posts.has(post) == is_post(segments, post) }
  claim if touches_twice(cells, segments, anchor) { finds_two(probes, cells, shape, anchor) }

  lane = 2 * shape + anchor.floor_mod(2)
  prove every i in 0..posts.size {
    probes.at(i).finds(as_posts(cells), lane, anchor.floor_div(2))
      == has_post(cells, anchor, posts[i])
  }
}

spec fn is_hit_word<w, h>(probe: Probe, bits: Bits<w, h, 4>, lane: Int, i: Int, word: u64) -> Bool {
  opaque
  every k in 0..64 { has_bit(word, k) == probe.finds(bits, lane, 64 * i + k) }
}

proof fn hit_word<w, h>(probe: Probe, bits: Bits<w, h, 4>, lane: Int, to: Int, from: Int) {
  spec size = bits.words.size

  require 0 <= lane < 4, 0 <= to < size, from == (-probe.turn[lane] / 64 + to) % size

  claim is_hit_word(
    probe,
    bits,
    lane,
    to,
    joined_words(
      bits.words[from][probe.lane[lane]],
      bits.words[if from + 1 == size { 0 } else { from + 1 }][probe.lane[lane]],
      -probe.turn[lane] % 64,
    ),
  )

  distance = -probe.turn[lane]
  prove every k in 0..64 {
    probe.finds(bits, lane, 64 * to + k)
      == if k + distance % 64 < 64 {
        has_bit(bits.words[from][probe.lane[lane]], k + distance % 64)
      } else {
        has_bit(
          bits.words[if from + 1 == size { 0 } else { from + 1 }][probe.lane[lane]],
          k + distance % 64 - 64,
        )
      }
  } by {
    unfold bits.holds(probe.lane[lane], 64 * to + k + distance)
  }
}

proof fn hit_bit<w, h>(
  probe: Probe,
  bits: Bits<w, h, 4>,
  anchors: Anchors<w, h>,
  lane: Int,
  bit: Int,
) {
  spec i = bit.floor_div(64).floor_mod(bits.words.size)

  require 0 <= lane < 4, is_hit_word(probe, bits, lane, i, anchors.words[i][lane])

  claim anchors.holds(lane, bit) == probe.finds(bits, lane, bit)

  prove wrapped<w, h>(bit) == 64 * i + bit.floor_mod(64)
  prove anchors.holds(lane, bit) == probe.finds(bits, lane, 64 * i + bit.floor_mod(64))
  wraps_around(bits, probe.lane[lane], -probe.turn[lane], bit)
}

// Whether the probe asks about this segment of one of the two shapes.
spec fn is_edge_probe<w, h>(probe: Probe, shape: Int, segment: Segment) -> Bool {
  opaque
  0 <= shape < 2 and every color in 0..2 {
    at = color + number<w>(segment.x, segment.y)
    probe.lane[2 * shape + color] == arm_of(at, segment.side)
      and probe.turn[2 * shape + color] == -wrapped<w, h>(bit_of<w>(at, segment.side))
  }
}

// Whether it asks about a list's post, or about an empty lane if there's no such post.
spec fn is_post_probe<w, h>(probe: Probe, shape: Int, posts: [Post], i: Int) -> Bool {
  opaque
  0 <= shape < 2 and every color in 0..2 {
    if posts.get(i) is some(post) {
      at = color + number<w>(post.x, post.y)
      probe.lane[2 * shape + color] == at.floor_mod(2)
        and probe.turn[2 * shape + color] == -wrapped<w, h>(at.floor_div(2))
    } else {
      probe.lane[2 * shape + color] == empty_lane
    }
  }
}

spec fn are_edge_probes<w, h>(probes: Probes<2>, shape: Int, segments: [Segment]) -> Bool {
  0 < segments.size <= probes.size() and every i in 0..probes.size() {
    is_edge_probe<w, h>(probes.at(i), shape, segments[min(i, segments.size - 1)])
  }
}

spec fn are_post_probes<w, h, usual>(probes: Probes<usual>, shape: Int, posts: [Post]) -> Bool {
  posts.size <= probes.size()
    and every i in 0..probes.size() { is_post_probe<w, h>(probes.at(i), shape, posts, i) }
}

proof fn edge_probes_find<w, h>(
  probes: Probes<2>,
  shape: Int,
  segments: [Segment],
  edges: Edges<w, h>,
  anchor: Int,
) {
  require are_edge_probes<w, h>(probes, shape, segments)
  claim finds(probes, edges, shape, anchor) == covers(edges, segments, anchor)

  lane = 2 * shape + anchor.floor_mod(2)
  prove every i in 0..probes.size() {
    s = segments[min(i, segments.size - 1)]
    probes.at(i).finds(edges, lane, anchor.floor_div(2))
      == has_edge(edges, anchor + number<w>(s.x, s.y), s.side)
  }
}

proof fn joint_probes_find<w, h>(
  probes: Probes<1>,
  shape: Int,
  segments: [Segment],
  joints: [Post],
  cells: Cells<w, h>,
  anchor: Int,
) {
  require are_post_probes<w, h, 1>(probes, shape, joints)
  require every post: Post { joints.has(post) == is_joint(segments, post) }
  claim finds(probes, as_posts(cells), shape, anchor) == fills(cells, segments, anchor)

  lane = 2 * shape + anchor.floor_mod(2)
  prove every i in 0..probes.size() {
    probes.at(i).finds(as_posts(cells), lane, anchor.floor_div(2))
      == (i < joints.size and has_post(cells, anchor, joints[i]))
  }
}

proof fn all_probes_find<w, h>(
  stencil: Stencil<w, h>,
  shape: Int,
  segments: [Segment],
  joints: [Post],
  ends: [Post],
) {
  require are_post_probes<w, h, 3>(stencil.posts, shape, ends),
    every post: Post { ends.has(post) == is_post(segments, post) }
  require not encloses(segments) or every a: AnyInt {
    has_anchor(stencil.enclosing, shape, a.n) == stencil.fits_at(shape, a.n)
  }

  require are_edge_probes<w, h>(stencil.edges, shape, segments),
    are_post_probes<w, h, 1>(stencil.joints, shape, joints)
  require every post: Post { joints.has(post) == is_joint(segments, post) }
  claim stencil.stands_for(shape, segments)

  prove every posts: Cells<w, h> {
    every a: AnyInt {
      if touches_twice(posts, segments, a.n) { finds_two(stencil.posts, posts, shape, a.n) }
    }
  } by {
    post_probes_find(stencil.posts, shape, segments, ends, posts, a.n)
  }

  prove every edges: Edges<w, h> {
    every a: AnyInt {
      finds(stencil.edges, edges, shape, a.n) == covers(edges, segments, a.n)
    }
  } by {
    edge_probes_find(stencil.edges, shape, segments, edges, a.n)
  }

  prove every posts: Cells<w, h> {
    every a: AnyInt {
      finds(stencil.joints, as_posts(posts), shape, a.n) == fills(posts, segments, a.n)
    }
  } by {
    joint_probes_find(stencil.joints, shape, segments, joints, posts, a.n)
  }
}
