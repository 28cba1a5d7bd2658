// Tracks which walls touch each other, to find the few new walls that could cut the board in two.
//
// A part of the board can only be cut off by a closed loop of walls, where the rim and the holes
// count as walls. A new wall closes a loop only if it touches one connected group at two posts, or
// has a loop of its own. Any other wall leaves every runner a route.
import ./bits { Cells }
import ./lists { push_snugly }
import ./stencil { Anchors, Stencil }

// Both lists only grow as walls are placed, so taking one back just shortens them.
pub type Groups<w, h> {
  // Each wall adds the posts of the whole group that it became part of. The groups that it joined
  // stay in the list, which does no harm, since they are subsets of the new one.
  pub readonly groups: List<Cells<w, h>>,
  // Each wall adds a mask for each stencil, of the anchors where its shapes may now close a loop.
  pub readonly masks: List<Anchors<w, h>>,
}

// The borders are the posts of the rim, and of each hole.
pub fn Groups.new(borders: [Cells<w, h>], stencils: [Stencil<w, h>]) -> Groups<w, h> {
  var groups = List<Cells<w, h>>()
  for posts in borders {
    group = joined(groups, posts)
    groups.retain(other => not other.meets(group))
    groups.push(group)
  }

  masks = stencils.map(stencil => {
    var anchors = copy stencil.enclosing
    for group in groups { anchors = anchors.union(stencil.touching_twice(group)) }
    anchors
  })

  Groups { groups, masks }
}

// The anchors where each stencil's shapes may close a loop.
pub inline fn Groups.closing(self, stencil_count: Size) -> [Anchors<w, h>] {
  @masks[@masks.size - stencil_count..]
}

pub inline fn Groups.add_wall(edit self, posts: Cells<w, h>, stencils: [Stencil<w, h>]) {
  claim @groups.size == old @groups.size + 1 and @groups[..old @groups.size] == old @groups
  claim @masks.size == old @masks.size + stencils.size and @masks[..old @masks.size] == old @masks

  group = joined(@groups, posts)
  push_snugly(edit @groups, group)

  // Groups never split, so an anchor that closed a loop still does, and only this group adds any.
  for stencil in stencils {
    earlier = @masks[@masks.size - stencils.size]
    push_snugly(edit @masks, earlier.union(stencil.touching_twice(group)))
  }
}

pub inline fn Groups.remove_last_walls(edit self, count: Size, stencil_count: Size) {
  @groups.truncate(@groups.size - count)
  @masks.truncate(@masks.size - count * stencil_count)
}

// The posts, with those of every group that they touch.
inline fn joined<w, h>(groups: [Cells<w, h>], posts: Cells<w, h>) -> Cells<w, h> {
  var all = copy posts
  for group in groups {
    shared = group.within(posts).folded()
    all = Cells<w, h>.from_words(
      (i, lane) => all.words[i][lane]
        | if (shared[lane] | shared[lane ^ 1]) == 0 { 0 } else { group.words[i][lane] }
    )
  }

  all
}
