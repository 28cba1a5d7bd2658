// Where a shape's segments meet.
part of setup

internal proof fn joint_has_two(segments: [Segment], post: Post) {
  claim is_joint(segments, post) == any j in 0..segments.size {
    any i in 0..j { segments[i].touches(post) and segments[j].touches(post) }
  }

  if segments.size > 0 { joint_has_two(segments[..segments.size - 1], post) }
}
