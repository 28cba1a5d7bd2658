// Pushes onto a list that a Race holds. A program may keep thousands of races, and a search only
// goes a few turns past each, so doubling a short list would leave half of its memory unused.
pub inline fn push_snugly<T>(edit list: List<T>, take item: T) {
  if list.size < longest_snug { list.reserve_exact(1) }
  list.push(item)
}

// Longer lists double as usual, so that a push takes constant time on average.
const longest_snug = 128
