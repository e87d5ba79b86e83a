// Tests of sides that start again a point apart.

import random
import ../chatter { random_key }
import ../rewind { Settings }
import ./pairs { Gap, Pair, clean_bits, pair, round_bits }
import ./runs { Run, clean, run_for, with_points, without_points }

// Returns how many of some fresh keys have a clean run finish within a number of bits.
fn keys_within(stopped: Pair, keys: Size, bits: Size) -> Size {
  var rng = random.new(1), count: Size = 0
  for _ in 0..keys {
    var both = copy stopped
    both.start_again(edit rng, 1_000_000)
    if both.run_clean() <= bits { count += 1 }
    both.expect_finished()
  }

  count
}

test "with points off, a side that has agreed alone costs 20 rounds more than a new conversation" {
  var both = pair(100_000, Settings { ..without_points, budget: 1_000_000 })
  both.lose_bit(125_184)
  expect not both.first.is_agreed() and both.second.is_agreed()
  expect keys_within(both, 100, 127_040) >= 95
}

test "sides that are a long interval apart cost 20 rounds more than if both were at the earlier" {
  var both = pair(100_000, Settings { ..with_points, stretch: 32, interval: 1000 })
  both.lose_bit(96_368)
  expect both.counts() == (32_000, 64_000)
  expect keys_within(both, 100, 103_776) >= 95
}

test "however far apart the points are, catching up costs six rounds unless a hash is lucky" (
  gap: Gap,
) {
  settings = gap.settings(check_bits: 32)
  level_bits = clean_bits(gap.turns_left(), settings)
  expect keys_within(gap.stopped(32), 5, level_bits + 6 * round_bits(settings)) >= 4
}

test "the README's budget for catching up is enough for 99 keys in 100" {
  (check_bits, extra_rounds) = each((4, 30), (8, 15))
  half_stretch = each(16, 32, 64)
  (interval, rest) = each((1, 300), (2, 100), (40, 101))
  is_first_ahead = each(true, false)
  gap = Gap { half_stretch, interval, shared_points: 1, rest, is_first_ahead }
  settings = gap.settings(check_bits)
  budget = clean_bits(gap.turns_left(), settings) + extra_rounds * round_bits(settings)
  expect keys_within(gap.stopped(check_bits), 300, budget) >= 297
}

// Asks after every bit, so this also expects that nothing confirmed or agreed is taken back.
fn expect_short_runs_to_finish(take stopped: Run, seed: Int) {
  var rng = random.new(seed), run = stopped
  for _ in 0..10 {
    if run.sides().all(side => side.is_agreed()) { break }
    run.start_again(random_key(edit rng), 500)
    run.pass_all(clean)
  }

  run.expect_finished()
}

// The second side sends the nth bit, and the first never receives it.
fn after_losing(nth: Size) -> Run {
  var run = run_for(1000, with_points)
  run.pass_until(nth - 1, clean)
  _ = run.second.side.send()
  run.second.ask(run.expected, run.span)
  run
}

test "short runs finish after one lost bit has left the sides a point apart" {
  run = after_losing(464)
  expect run.first.count() == 0 and run.second.count() == 256
  expect_short_runs_to_finish(run, each(0..20))
}

test "short runs finish after one flipped bit has left the sides a point apart" {
  var run = run_for(1000, Settings { ..with_points, budget: 500 })
  run.pass_all((at, bit) => bit != (at == 462))
  expect run.first.count() == 256 and run.second.count() == 0
  expect_short_runs_to_finish(run, each(0..20))
}

test "short runs finish after one side has agreed alone" {
  run = after_losing(1904)
  expect run.first.count() == 768 and run.second.side.is_agreed()
  expect_short_runs_to_finish(run, each(0..20))
}

test "short runs with 1 flip in 1000 finish 5000 turns" {
  var rng = random.new(1)
  for _ in 0..200 {
    var both = pair(5000, Settings { ..with_points, key: random_key(edit rng), budget: 500 })
    for runs in 0..200 {
      if both.is_agreed() { break }
      if runs > 0 { both.start_again(edit rng, 500) }
      _ = both.run(_ => rng.chance(0.001))
    }

    both.expect_finished()
  }
}
