// Tests of sides that start again a point apart.

import random
import ../rewind { Settings }
import ./pairs { Pair, pair }
import ./runs { with_points, without_points }

// Returns how many of some fresh keys have a clean run finish within a number of bits.
fn keys_within(stopped: Pair, keys: Size, bits: Size) -> Size {
  var rng = random.new(1), count: Size = 0
  for _ in 0..keys {
    var both = copy stopped
    both.start_again(edit rng, 1_000_000)
    if both.run_clean() <= bits { count += 1 }
    both.expect_finished()
  }

  count
}

test "with points off, a side that has agreed alone costs 20 rounds more than a new conversation" {
  var both = pair(100_000, Settings { ..without_points, budget: 1_000_000 })
  both.lose_bit(125_184)
  expect not both.first.is_agreed() and both.second.is_agreed()
  expect keys_within(both, 100, 127_040) >= 95
}

test "sides that are a long interval apart cost 20 rounds more than if both were at the earlier" {
  var both = pair(100_000, Settings { ..with_points, stretch: 32, interval: 1000 })
  both.lose_bit(96_368)
  expect both.counts() == (32_000, 64_000)
  expect keys_within(both, 100, 103_776) >= 95
}
