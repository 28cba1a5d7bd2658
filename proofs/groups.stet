// Joining groups keeps them apart, or nested.
part of groups

proof fn sharing<w, h>(a: Cells<w, h>, b: Cells<w, h>) {
  claim share_a_post(a, b) == (a.within(b).has_any(0) or a.within(b).has_any(1))

  prove every lane in 0..2 {
    every i: AnyInt {
      if a.within(b).holds(lane, i.n) { share_a_post(a, b) }
    }
  } by {
    prove has_number(a, 2 * i.n + lane) and has_number(b, 2 * i.n + lane)
  }
}

// Whether the set has the posts, and those of the first few groups that touch them.
spec fn is_joined<w, h>(
  set: Cells<w, h>,
  groups: [Cells<w, h>],
  count: Int,
  posts: Cells<w, h>,
) -> Bool {
  every n: AnyInt {
    has_number(set, n.n)
      == (has_number(posts, n.n) or any i in 0..min(count, groups.size) {
        share_a_post(groups[i], posts) and has_number(groups[i], n.n)
      })
  }
}

spec fn are_apart<w, h>(groups: [Cells<w, h>]) -> Bool {
  every a in groups {
    every b in groups { a == b or not share_a_post(a, b) }
  }
}

proof fn stay_apart<w, h>(
  before: [Cells<w, h>],
  posts: Cells<w, h>,
  joined: Cells<w, h>,
  after: [Cells<w, h>],
) {
  require are_apart(before), is_joined(joined, before, before.size, posts), after.has(joined)
  require every group in after {
    group == joined or (before.has(group) and not share_a_post(group, joined))
  }

  require every group in before { share_a_post(group, joined) or after.has(group) }
  claim are_apart(after) and is_subset(posts, joined)
  claim every group in before { after.has(group) or is_subset(group, joined) }
}
