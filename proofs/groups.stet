// Joining groups keeps them apart, or nested.
part of groups

proof fn sharing<w, h>(a: Cells<w, h>, b: Cells<w, h>) {
  claim share_a_post(a, b) == (a.within(b).has_any(0) or a.within(b).has_any(1))

  prove every lane in 0..2 {
    every i: AnyInt {
      if a.within(b).holds(lane, i.n) { share_a_post(a, b) }
    }
  } by {
    prove has_number(a, 2 * i.n + lane) and has_number(b, 2 * i.n + lane)
  }

  prove every n: AnyInt {
    if has_number(a, n.n) and has_number(b, n.n) {
      a.within(b).holds(n.n.floor_mod(2), n.n.floor_div(2))
    }
  }
}

// Whether the set has the posts, and those of the first few groups that touch them.
spec fn is_joined<w, h>(
  set: Cells<w, h>,
  groups: [Cells<w, h>],
  count: Int,
  posts: Cells<w, h>,
) -> Bool {
  every n: AnyInt {
    has_number(set, n.n)
      == (has_number(posts, n.n) or any i in 0..min(count, groups.size) {
        share_a_post(groups[i], posts) and has_number(groups[i], n.n)
      })
  }
}

spec fn are_apart<w, h>(groups: [Cells<w, h>]) -> Bool {
  every a in groups {
    every b in groups { a == b or not share_a_post(a, b) }
  }
}

// A group that touches the joined one is all in it.
proof fn is_swallowed<w, h>(
  groups: [Cells<w, h>],
  posts: Cells<w, h>,
  joined: Cells<w, h>,
  i: Int,
) {
  require are_nested(groups), is_joined(joined, groups, groups.size, posts), 0 <= i < groups.size
  claim if share_a_post(groups[i], joined) { is_subset(groups[i], joined) }

  unfold are_nested(groups)
  if not share_a_post(groups[i], posts) {
    prove every j in 0..groups.size {
      if share_a_post(groups[j], posts) and share_a_post(groups[i], groups[j]) {
        is_subset(groups[i], groups[j])
      }
    } by {
      cases j < i, j == i
    }
  }
}

proof fn stay_nested<w, h>(groups: [Cells<w, h>], posts: Cells<w, h>, joined: Cells<w, h>) {
  require is_joined(joined, groups, groups.size, posts)
  claim if are_nested(groups) { are_nested(groups + [joined]) }

  if are_nested(groups) {
    prove every i in 0..groups.size {
      if share_a_post(groups[i], joined) { is_subset(groups[i], joined) }
    } by {
      is_swallowed(groups, posts, joined, i)
    }
  }
}

proof fn stay_apart<w, h>(
  before: [Cells<w, h>],
  posts: Cells<w, h>,
  joined: Cells<w, h>,
  after: [Cells<w, h>],
) {
  require are_apart(before), is_joined(joined, before, before.size, posts), after.has(joined)
  require every group in after {
    group == joined or (before.has(group) and not share_a_post(group, joined))
  }

  require every group in before { share_a_post(group, joined) or after.has(group) }
  claim are_apart(after) and is_subset(posts, joined)
  claim every group in before { after.has(group) or is_subset(group, joined) }

  prove are_nested(before)
  prove every i in 0..before.size {
    if share_a_post(before[i], joined) { is_subset(before[i], joined) }
  } by {
    is_swallowed(before, posts, joined, i)
  }
}
