// Tests of sides that start again a point apart.

import random
import ../rewind { CheckBits, Cost, Settings }
import ./helpers/chatter { Chatter }
import ./helpers/draws { Gap, random_key }
import ./helpers/pair {
  Pair, clean, clean_bits, is_firsts, quick_pair, round_bits, watched_pair, with_points,
  without_points,
}
import ./helpers/walk { Walk }

// Returns how many of some fresh keys have a clean run finish within a number of bits.
fn keys_within(stopped: Pair<Walk>, keys: Size, bits: Size) -> Size {
  var rng = random.new(1), count: Size = 0
  for _ in 0..keys {
    var both = copy stopped
    both.start_again(random_key(edit rng), 1_000_000)
    both.run(clean)
    if both.bits <= bits { count += 1 }
    both.expect_finished()
  }

  count
}

test "with points off, a side that has agreed alone costs 20 rounds more than a new conversation" {
  var both = quick_pair(100_000, Settings { ..without_points, budget: 1_000_000 })
  both.lose_bit(125_184)
  expect not both.first.is_agreed() and both.second.is_agreed()
  expect keys_within(both, 100, 127_040) >= 95
}

test "sides that are a long interval apart cost 20 rounds more than if both were at the earlier" {
  var both = quick_pair(100_000, Settings { ..with_points, stretch: 32, interval: 1000 })
  both.lose_bit(96_368)
  expect both.counts() == (32_000, 64_000)
  expect keys_within(both, 100, 103_776) >= 95
}

test "a side that's a point ahead, or has agreed alone, goes back just as far as the other needs" {
  interval = each(1, 2, 3, 4, 5, 7, 12, 100)
  settings = Settings { ..with_points, stretch: 32, check_bits: 32, interval }
  turns = 25 * 32 - 5
  for earlier in 0..turns by 32 * interval {
    later = min(earlier + 32 * interval, turns)
    for is_first_ahead in [true, false] {
      var both = watched_pair(turns, settings)
      both.stop_apart(later, is_first_ahead)
      both.start_again([8; 16], 100_000)
      both.run(clean)
      both.expect_finished()

      // One side drops the turns between the two, and the other is rewound over them. Each also
      // loses the two stretches that it tried before the search.
      for side in both.sides() { expect side.cost().repeating <= later - earlier + 2 * 32 }
      expect both.bits == clean_bits(turns - earlier, settings) + 6 * 96
    }
  }
}

test "with points off, a side that has agreed alone takes all the turns again for the other" {
  var both = watched_pair(1000, without_points)
  both.stop_apart(1000, is_first_ahead: each(true, false))
  both.start_again([8; 16], 100_000)
  both.run(clean)
  both.expect_finished()
  expect both.bits == 1680 + 4 * 80
}

test "however far apart the points are, catching up costs six rounds unless a hash is lucky" (
  gap: Gap,
) {
  settings = gap.settings(check_bits: 32)
  level_bits = clean_bits(gap.turns_left(), settings)
  expect keys_within(gap.stopped(32), 5, level_bits + 6 * round_bits(settings)) >= 4
}

test "the README's budget for catching up is enough for 99 keys in 100" {
  (check_bits, extra_rounds) = each((4, 30), (8, 15))
  half_stretch = each(16, 32, 64)
  (interval, rest) = each((1, 300), (2, 100), (40, 101))
  is_first_ahead = each(true, false)
  gap = Gap { half_stretch, interval, shared_points: 1, rest, is_first_ahead }
  settings = gap.settings(check_bits)
  budget = clean_bits(gap.turns_left(), settings) + extra_rounds * round_bits(settings)
  expect keys_within(gap.stopped(check_bits), 300, budget) >= 297
}

// Asks after every bit, so this also expects that nothing confirmed or agreed is taken back.
fn expect_short_runs_to_finish(take stopped: Pair<Chatter>, seed: Int) {
  var rng = random.new(seed), both = stopped
  for _ in 0..10 {
    if both.is_agreed() { break }
    both.start_again(random_key(edit rng), 500)
    both.run(clean)
  }

  both.expect_finished()
}

test "short runs finish after one lost bit has left the sides a point apart" {
  var both = watched_pair(1000, with_points)
  both.lose_bit(464)
  expect both.counts() == (0, 256)
  expect_short_runs_to_finish(both, each(0..20))
}

test "short runs finish after one flipped bit has left the sides a point apart" {
  var both = watched_pair(1000, Settings { ..with_points, budget: 500 })
  both.run_flipping(at => at == 462)
  expect both.counts() == (256, 0)
  expect_short_runs_to_finish(both, each(0..20))
}

test "short runs finish after one side has agreed alone" {
  var both = watched_pair(1000, with_points)
  both.lose_bit(1904)
  expect both.counts().0 == 768 and both.second.is_agreed()
  expect_short_runs_to_finish(both, each(0..20))
}

test "short runs with 1 flip in 1000 finish 5000 turns" {
  var rng = random.new(1)
  for _ in 0..200 {
    var both = quick_pair(5000, Settings { ..with_points, key: random_key(edit rng), budget: 500 })
    for runs in 0..200 {
      if both.is_agreed() { break }
      if runs > 0 { both.start_again(random_key(edit rng), 500) }
      both.run_flipping(_ => rng.chance(0.001))
    }

    both.expect_finished()
  }
}

// Returns how many clean runs it takes to finish, which mustn't be more than `most`.
fn runs_to_finish(
  take stopped: Pair<Walk>,
  edit rng: random.Rng,
  budget: Size,
  most: Size,
) -> Size {
  var both = stopped, runs: Size = 0
  while not both.is_agreed() and runs < most {
    both.start_again(random_key(edit rng), budget)
    both.run(clean)
    runs += 1
  }

  expect both.is_agreed()
  both.expect_finished()
  runs
}

// The least budget of six rounds or more with which level sides finish.
fn least_budget(gap: Gap, settings: Settings) -> Size {
  stretches = min(gap.interval, gap.turns_left().ceil_div(settings.stretch))
  rounds = stretches + 64.ceil_div(gap.half_stretch)
  max(rounds * round_bits(settings) - 2 * settings.check_bits, 6 * round_bits(settings))
}

test "with any budget that lets level sides finish, sides that are apart take two more runs at most" {
  gap = Gap {
    half_stretch: each(16, 22, 32, 64),
    interval: each(1, 2, 5, 9),
    shared_points: each(0, 1),
    rest: each(100, 300),
    is_first_ahead: each(true, false),
  }

  var rng = random.new(1)
  settings = gap.settings(check_bits: 32)
  (level, apart) = (quick_pair(gap.turns_left(), settings), gap.stopped(32))

  // These end at every stage of a run that has to find the other side first.
  for spare_bits in 0..8 * round_bits(settings) by 32 {
    budget = least_budget(gap, settings) + spare_bits
    _ = runs_to_finish(apart, edit rng, budget, runs_to_finish(level, edit rng, budget, 3) + 2)
  }
}

// A run whose budget is in tenths of the least one, and in which each side may hear noise.
data Window { tenths: Tenths, noise_for_first: Noise, noise_for_second: Noise }
type Tenths = Int where 0 <= it <= 30
type Windows = List<Window> where it.size <= 6

table Noise | flips_per_bit: F64 {
  quiet     | 0.0
  light     | 0.002
  heavy     | 0.03
  garbage   | 0.5
}

fn pass_window(
  edit both: Pair<Walk>,
  window: Window,
  budget: Size,
  settings: Settings,
  edit rng: random.Rng,
) {
  both.start_again(random_key(edit rng), budget * window.tenths / 10)
  both.run_flipping(at => {
    noise = if is_firsts(at, settings) { window.noise_for_second } else { window.noise_for_first }
    rng.chance(noise.flips_per_bit)
  })
}

test "whatever happened in earlier runs, clean runs with the least budget finish" (
  gap: Gap,
  check_bits: CheckBits,
  windows: Windows,
  seed: u32,
) {
  settings = gap.settings(check_bits)
  budget = least_budget(gap, settings)
  var rng = random.new(seed), both = gap.stopped(check_bits)
  for window in windows { pass_window(edit both, window, budget, settings, edit rng) }

  // Level sides take three. The rest are for short checks that pass by chance.
  _ = runs_to_finish(both, edit rng, budget, 3 + 80 / check_bits)
}

test "a side that starts again can still take all its turns again for a new side" (
  gap: Gap,
  seed: u32,
) {
  settings = gap.settings(check_bits: 8)
  var rng = random.new(seed), both = gap.stopped(8)
  key = random_key(edit rng)
  both.first.start_again(key, 1_000_000)
  both.second =
    quick_pair(both.expected.turns.size, Settings { ..settings, key, budget: 1_000_000 }).second
  both.run_flipping(_ => rng.chance(0.003))
  both.expect_finished()
}

test "runs that are empty or all noise don't make a side forget that it's ahead" {
  var rng = random.new(each(0..10)), both = quick_pair(1000, with_points)
  both.lose_bit(464)
  for _ in 0..6 {
    both.start_again(random_key(edit rng), 0)
    both.start_again(random_key(edit rng), 500)
    both.run_flipping(_ => rng.chance(0.5))
    both.start_again(random_key(edit rng), 500)
    both.run(clean)
  }

  both.expect_finished()
}

test "wherever a run that catches up is cut short, the next costs no more than it has to" {
  gap = Gap {
    half_stretch: each(16, 64),
    interval: each(1, 7),
    shared_points: each(0, 1),
    rest: each(100, 300),
    is_first_ahead: each(true, false),
  }

  settings = gap.settings(check_bits: 32)
  var rng = random.new(1), catching_up = gap.stopped(32)
  later = max(catching_up.counts().0, catching_up.counts().1)
  apart_bits = clean_bits(gap.turns_left(), settings) + 6 * round_bits(settings)
  catching_up.start_again(random_key(edit rng), 1_000_000)
  while catching_up.first.action() is not :stop {
    for _ in 0..32 { catching_up.pass_bit() }
    var both = copy catching_up
    (firsts, seconds) = both.counts()
    both.start_again(random_key(edit rng), 1_000_000)
    var in_short_runs = copy both
    both.run(clean)
    both.expect_finished()
    expect both.bits <= apart_bits
    if firsts == seconds and later < firsts < both.expected.turns.size {
      expect both.bits == clean_bits(both.expected.turns.size - firsts, settings)
    }

    // Level sides take three runs. One more finds the gap, and one finds that it has closed.
    _ = runs_to_finish(in_short_runs, edit rng, least_budget(gap, settings), 3 + 2)
  }
}

test "sides that have caught up and taken leave only take leave again" {
  var rng = random.new(1), both = quick_pair(1000, without_points)
  both.stop_apart(1000, is_first_ahead: each(true, false))
  both.start_again(random_key(edit rng), 100_000)
  both.run(clean)
  both.start_again(random_key(edit rng), 100_000)
  both.run(clean)
  expect both.bits <= 400
}

// Starts both sides again, and returns the bits of a clean run.
fn next_run(edit both: Pair<Walk>, edit rng: random.Rng, budget: Size = 100_000) -> Size {
  both.start_again(random_key(edit rng), budget)
  both.run(clean)
  both.bits
}

test "a side that has heard a whole farewell knows that the other has caught up" {
  var rng = random.new(each(0..10))
  var both = quick_pair(1000, Settings { ..without_points, check_bits: 32 })
  both.lose_bit(2240)
  expect not both.first.is_agreed() and both.second.is_agreed()
  expect next_run(edit both, edit rng) == 3200 and both.is_agreed()

  expect next_run(edit both, edit rng) == 384
  both.expect_finished()
  expect both.first.cost() == Cost { conversation: 1000, checking: 3695, repeating: 1128 }
  expect both.second.cost() == Cost { conversation: 1000, checking: 3824, repeating: 1000 }
}

test "a side that has found that it's ahead begins its next run at its previous point" {
  var rng = random.new(each(0..10))
  var both = quick_pair(1000, Settings { ..with_points, check_bits: 32 })
  both.lose_bit(704)
  expect both.counts() == (0, 256)
  expect next_run(edit both, edit rng, budget: 768) == 768 and both.counts() == (0, 256)

  both.start_again(random_key(edit rng), 0)
  expect both.counts() == (0, 256)
  expect both.second.cost() == Cost { conversation: 0, checking: 960, repeating: 512 }

  repeated = (both.first.cost().repeating, both.second.cost().repeating)
  expect next_run(edit both, edit rng) == 3456
  both.expect_finished()
  expect (both.first.cost().repeating, both.second.cost().repeating) == repeated
}

test "a side that has agreed alone on no turns lets the other agree too" {
  var rng = random.new(each(0..10))
  var both = quick_pair(0, Settings { ..with_points, check_bits: 32 })
  both.lose_bit(192)
  expect not both.first.is_agreed() and both.second.is_agreed()
  expect next_run(edit both, edit rng) == 640
  both.expect_finished()
  expect both.first.cost() == Cost { conversation: 0, checking: 831, repeating: 0 }
  expect both.second.cost() == Cost { conversation: 0, checking: 832, repeating: 0 }
}
