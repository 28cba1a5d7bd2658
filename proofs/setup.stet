// Where a shape's segments meet.
part of setup

internal proof fn joint_has_two(segments: [Segment], post: Post) {
  claim is_joint(segments, post) == any j in 0..segments.size {
    any i in 0..j { segments[i].touches(post) and segments[j].touches(post) }
  }

  if segments.size > 0 { joint_has_two(segments[..segments.size - 1], post) }
}

proof fn loops_have_joints(part: [Segment], all: [Segment]) {
  require is_closed(part), every s in part { all.has(s) }
  claim every s in part {
    every post: Post {
      if s.touches(post) { is_joint(all, post) }
    }
  }
}
