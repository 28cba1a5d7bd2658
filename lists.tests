test "short lists and long ones keep what's pushed" {
  var list = List<Int>()
  for i in 0..3 * longest_snug { push_snugly(edit list, i) }
  expect list == List.filled_by(3 * longest_snug, i => i)
}
