import big { Integer }
import random

test "shares agree with exact integers, far beyond the largest float" (seed: u64) {
  var rng = random.new(seed)
  var counts: List<PathCount> = [one], exact: List<Integer> = [Integer.from_int(1)]
  for last in 0..3000 {
    // Mostly the count doubles, and sometimes it gains an earlier one, which may be far smaller.
    other = if rng.chance(0.7) { last } else { rng.below(last + 1) }
    sum = zero.plus(counts[other]).plus(counts[last])
    exact_sum = exact[other].add(exact[last])
    expected = exact[other].divide_to_float(exact_sum) else panic("a share is at most 1")
    error = (counts[other].share_of(sum) - expected).abs()
    expect error <= 1e-12 * expected + F64.smallest_normal()
    counts.push(sum)
    exact.push(exact_sum)
  }

  expect counts[3000].scale >= 3
}
