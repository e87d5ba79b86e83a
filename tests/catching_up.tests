// Tests of sides that start again a point apart.

import random
import ../rewind { Settings }
import ./pairs { Gap, Pair, clean_bits, pair, round_bits }
import ./runs { with_points, without_points }

// Returns how many of some fresh keys have a clean run finish within a number of bits.
fn keys_within(stopped: Pair, keys: Size, bits: Size) -> Size {
  var rng = random.new(1), count: Size = 0
  for _ in 0..keys {
    var both = copy stopped
    both.start_again(edit rng, 1_000_000)
    if both.run_clean() <= bits { count += 1 }
    both.expect_finished()
  }

  count
}

test "with points off, a side that has agreed alone costs 20 rounds more than a new conversation" {
  var both = pair(100_000, Settings { ..without_points, budget: 1_000_000 })
  both.lose_bit(125_184)
  expect not both.first.is_agreed() and both.second.is_agreed()
  expect keys_within(both, 100, 127_040) >= 95
}

test "sides that are a long interval apart cost 20 rounds more than if both were at the earlier" {
  var both = pair(100_000, Settings { ..with_points, stretch: 32, interval: 1000 })
  both.lose_bit(96_368)
  expect both.counts() == (32_000, 64_000)
  expect keys_within(both, 100, 103_776) >= 95
}

test "however far apart the points are, catching up costs six rounds unless a hash is lucky" (
  gap: Gap,
) {
  settings = gap.settings(check_bits: 32)
  level_bits = clean_bits(gap.turns_left(), settings)
  expect keys_within(gap.stopped(32), 5, level_bits + 6 * round_bits(settings)) >= 4
}

test "the README's budget for catching up is enough for 99 keys in 100" {
  (check_bits, extra_rounds) = each((4, 30), (8, 15))
  half_stretch = each(16, 32, 64)
  (interval, rest) = each((1, 300), (2, 100), (40, 101))
  is_first_ahead = each(true, false)
  gap = Gap { half_stretch, interval, shared_points: 1, rest, is_first_ahead }
  settings = gap.settings(check_bits)
  budget = clean_bits(gap.turns_left(), settings) + extra_rounds * round_bits(settings)
  expect keys_within(gap.stopped(check_bits), 300, budget) >= 297
}
