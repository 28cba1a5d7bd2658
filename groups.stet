// Tracks which walls touch each other, to find the few new walls that could cut the board in two.
//
// A part of the board can only be cut off by a closed loop of walls, where the rim and the holes
// count as walls. A new wall closes a loop only if it touches one connected group at two posts, or
// has a loop of its own. Any other wall leaves every runner a route.
part proofs/groups

import ./bits { Cells }
import ./geometry { are_nested, has_number, is_subset, share_a_post, touches_twice }
import ./lists { push_snugly }
import ./rings { AnyInt }
import ./setup { Segment, encloses }
import ./stencil { Anchors, Stencil, has_anchor }

// Both lists only grow as walls are placed, so taking one back just shortens them.
pub type Groups<w, h> {
  // Each wall adds the posts of the whole group that it became part of. The groups that it joined
  // stay in the list, which does no harm, since they are subsets of the new one.
  pub readonly groups: List<Cells<w, h>>,
  // Each wall adds a mask for each stencil, of the anchors where its shapes may now close a loop.
  pub readonly masks: List<Anchors<w, h>>,
}

// Whether the mask has every anchor where one of the stencil's shapes would close a loop.
pub spec fn is_mask<w, h>(
  mask: Anchors<w, h>,
  stencil: Stencil<w, h>,
  groups: [Cells<w, h>],
) -> Bool {
  opaque
  every shape in 0..2 {
    every segments: List<Segment> {
      every a: AnyInt {
        if stencil.stands_for(shape, segments)
            and stencil.fits_at(shape, a.n)
            and not has_anchor(mask, shape, a.n) {
          not encloses(segments)
            and every group in groups { not touches_twice(group, segments, a.n) }
        }
      }
    }
  }
}

// Whether the list ends with a mask for each stencil.
pub spec fn end_with_masks<w, h>(
  masks: [Anchors<w, h>],
  stencils: [Stencil<w, h>],
  groups: [Cells<w, h>],
) -> Bool {
  masks.size >= stencils.size and every i in 0..stencils.size {
    is_mask(masks[masks.size - stencils.size + i], stencils[i], groups)
  }
}

// The borders are the posts of the rim, and of each hole.
pub fn Groups.new(borders: [Cells<w, h>], stencils: [Stencil<w, h>]) -> Groups<w, h> {
  claim are_nested(result.groups) and end_with_masks(result.masks, stencils, result.groups)
  claim every border in borders {
    any group in result.groups { is_subset(border, group) }
  }

  var groups = List<Cells<w, h>>()
  for posts in borders {
    spec before = groups
    group = joined(groups, posts)
    groups.retain(other => not touch(other, group))
    groups.push(group)
    proof stay_apart(before, posts, group, groups)
  }

  Groups { groups, masks: stencils.map(stencil => first_mask(stencil, groups)) }
}

fn first_mask<w, h>(stencil: Stencil<w, h>, groups: [Cells<w, h>]) -> Anchors<w, h> {
  claim is_mask(result, stencil, groups)

  var mask = copy stencil.enclosing
  for done, group in groups {
    mask = with_group(mask, stencil, group, proof_only(groups[..done]))
  }

  mask
}

inline fn with_group<w, h>(
  mask: Anchors<w, h>,
  stencil: Stencil<w, h>,
  group: Cells<w, h>,
  earlier: ProofOnly<List<Cells<w, h>>>,
) -> Anchors<w, h> {
  claim if is_mask(mask, stencil, earlier) { is_mask(result, stencil, earlier + [group]) }

  mask.union(stencil.touching_twice(group))
}

// The anchors where each stencil's shapes may close a loop.
pub inline fn Groups.closing(self, stencil_count: Size) -> [Anchors<w, h>] {
  @masks[@masks.size - stencil_count..]
}

pub inline fn Groups.add_wall(edit self, posts: Cells<w, h>, stencils: [Stencil<w, h>]) {
  claim if are_nested(old @groups) { are_nested(@groups) }
  claim if end_with_masks(old @masks, stencils, old @groups) {
    end_with_masks(@masks, stencils, @groups)
  }

  claim @groups.last() is some(group) and is_subset(posts, group)

  claim @groups.size == old @groups.size + 1 and @groups[..old @groups.size] == old @groups
  claim @masks.size == old @masks.size + stencils.size and @masks[..old @masks.size] == old @masks

  group = joined(@groups, posts)
  spec before = @groups
  push_snugly(edit @groups, group)

  // Groups never split, so an anchor that closed a loop still does, and only this group adds any.
  for stencil in stencils {
    earlier = @masks[@masks.size - stencils.size]
    push_snugly(edit @masks, with_group(earlier, stencil, group, proof_only(before)))
  }
}

pub inline fn Groups.remove_last_walls(edit self, count: Size, stencil_count: Size) {
  @groups.truncate(@groups.size - count)
  @masks.truncate(@masks.size - count * stencil_count)
}

// The posts, with those of every group that they touch.
inline fn joined<w, h>(groups: [Cells<w, h>], posts: Cells<w, h>) -> Cells<w, h> {
  claim is_joined(result, groups, groups.size, posts)

  var all = copy posts
  for group in groups { all = with_touching(all, group, posts) }

  all
}

// Adds the group to the set if it has one of the posts, without a branch.
inline fn with_touching<w, h>(
  set: Cells<w, h>,
  group: Cells<w, h>,
  posts: Cells<w, h>,
) -> Cells<w, h> {
  claim every n: AnyInt {
    has_number(result, n.n)
      == (has_number(set, n.n) or (share_a_post(group, posts) and has_number(group, n.n)))
  }

  shared = group.within(posts).folded()
  proof sharing(group, posts)
  prove ((shared[0] | shared[1]) == 0) == not share_a_post(group, posts)
  all = Cells<w, h>.from_words(
    (i, lane) => set.words[i][lane]
      | if (shared[lane] | shared[lane ^ 1]) == 0 { 0 } else { group.words[i][lane] }
  )
  prove every lane in 0..2 {
    every b: AnyInt {
      all.holds(lane, b.n)
        == (set.holds(lane, b.n) or ((shared[0] | shared[1]) != 0 and group.holds(lane, b.n)))
    }
  } by {
    cases lane
  }

  all
}

fn touch<w, h>(a: Cells<w, h>, b: Cells<w, h>) -> Bool {
  claim result == share_a_post(a, b)

  proof sharing(a, b)
  a.meets(b)
}
