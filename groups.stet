// Tracks which walls touch each other, to find the few new walls that could cut the board in two.
//
// A part of the board can only be cut off by a closed loop of walls, where the rim and the holes
// count as walls. A new wall closes a loop only if it touches one connected group at two posts, or
// has a loop of its own. Any other wall leaves every runner a route.
import ./bits { Bits }
import ./layout { Layout, Stencil }

// Both lists only grow as walls are placed, so taking one back just shortens them.
pub type Groups<w, h> {
  // Each wall adds the posts of the whole group that it became part of. The groups that it joined
  // stay in the list, which does no harm, since they are subsets of the new one.
  groups: List<Bits<w, h>>,
  // Each wall adds a mask for each shape, of the anchors where that shape may now close a loop.
  closing: List<Bits<w, h>>,
  shape_count: Size,
}

pub fn Groups.new(board: Layout<w, h>) -> Groups<w, h> {
  var groups = List<Bits<w, h>>()
  for posts in board.borders {
    group = joined(groups, posts)
    groups.retain(other => not other.meets(group))
    groups.push(group)
  }

  closing = board.stencils.map(stencil => {
    var anchors = if stencil.has_loop { stencil.fits } else { Bits<w, h>.empty() }
    for group in groups { anchors = anchors.union(stencil.touching_twice(group)) }
    anchors
  })

  Groups { groups, closing, shape_count: board.stencils.size }
}

// The anchors where the shape may close a loop.
pub inline fn Groups.closing(self, shape: Int) -> Bits<w, h> {
  @closing[@closing.size - @shape_count + shape]
}

pub inline fn Groups.add_wall(edit self, posts: Bits<w, h>, stencils: [Stencil<w, h>]) {
  group = joined(@groups, posts)
  @groups.push(group)

  // Groups never split, so an anchor that closed a loop still does, and only this group adds any.
  for stencil in stencils {
    earlier = @closing[@closing.size - @shape_count]
    @closing.push(earlier.union(stencil.touching_twice(group)))
  }
}

pub inline fn Groups.remove_last_wall(edit self) {
  @groups.truncate(@groups.size - 1)
  @closing.truncate(@closing.size - @shape_count)
}

// The posts, with those of every group that they touch.
inline fn joined<w, h>(groups: [Bits<w, h>], posts: Bits<w, h>) -> Bits<w, h> {
  var all = copy posts
  for group in groups { all = all.union(group.only_if(group.meets(posts))) }
  all
}
