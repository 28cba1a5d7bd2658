// Whether some keys look random.

// Among n random numbers of b bits, n(n - 1) / 2^(b + 1) pairs are equal on average. The standard
// deviation is about the square root of that, and this allows four.
pub fn expect_even_spread(keys: Set<u64>) {
  for bits in 1..=24 {
    var slots = Map<u64, Int>()
    for key in keys { slots.increment(key % (u64(1) << bits)) }
    pairs = slots.values().sum(count => count * (count - 1) / 2)
    expected = F64(keys.size * (keys.size - 1) / 2) / F64(1 << bits)
    expect (F64(pairs) - expected).abs() < 4.0 * expected.sqrt()
  }
}
