import random

test "it removes the nearest entry first, as a plain list does" (seed: u64) {
  // The longest lengths take the distances past 2^64 many times.
  max_length = each(3, 1000, Int.max_value())
  var rng = random.new(seed), frontier = Frontier.new(), added: u32 = 1
  var model: List<Entry> = [Entry { distance: 0, node: 0 }]
  frontier.start(0)
  while frontier.pop() is some(entry) {
    expect model.all(other => entry.distance <= other.distance)
    _ = model.swap_remove(model.find(entry) else panic("this entry was never added"))

    if added >= 200 { continue }
    for _ in 0..rng.between(1, 2) {
      length = if rng.chance(0.5) { max_length } else { 1 + rng.below(max_length) }
      next = Entry { distance: entry.distance + length, node: added }
      frontier.push(next)
      model.push(next)
      added += 1
    }
  }

  expect model.is_empty()
}
