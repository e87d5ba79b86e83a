// Tests of how the sides find and mend what noise has done.

import random
import ../rewind { Settings, Side }
import ./helpers/chatter { Chatter, chatter }
import ./helpers/draws { Length, ShortInterval, Trial, Turns, random_key }
import ./helpers/pair { Pair, clean, pair, short_round, short_rounds }
import ./helpers/weather { Forecast, weather_by_bit }

test "a flipped turn, or a flip in the first check, costs one repeated stretch" {
  flipped = short_round + each(0..40)
  var both = pair(96, short_rounds(1000))
  both.run_flipping(at => at == flipped)
  both.expect_finished()
  expect both.first.cost().repeating == 32
}

test "a flip in the second check leaves one side a stretch ahead, and a search brings it back" {
  flipped = short_round + each(40..48)
  var both = pair(256, short_rounds(2000))
  both.run_flipping(at => at == flipped)

  // Eight rounds of talk, four that are lost, four of long check, and five to take leave.
  both.expect_finished()
  expect both.first.cost().total() == (8 + 4 + 4 + 5) * short_round
}

// Returns two sides whose transcripts share some stretches, and then differ for some more. Each has
// talked to an impostor, who has the key and so passes every check.
fn led_apart(
  turns: Size,
  shared_stretches: Size,
  first_extra: Size,
  second_extra: Size,
) -> Pair<Chatter> {
  settings = short_rounds(1_000_000)
  both = pair(turns, settings)
  fake_first = Chatter { ..chatter(1, turns), lie_at: 32 * shared_stretches }
  fake_second = Chatter { ..chatter(~u64(1), turns), lie_at: 32 * shared_stretches + 1 }
  var firsts = Pair { ..both, second: Side.new(:second, fake_second, settings) }
  var seconds = Pair { ..both, first: Side.new(:first, fake_first, settings) }

  // Once a side has all its extra stretches, its link inverts every bit.
  end = (shared_stretches + max(first_extra, second_extra)) * short_round
  firsts.run_until(end, (at, bit) => bit != (at >= (shared_stretches + first_extra) * short_round))
  seconds.run_until(
    end,
    (at, bit) => bit != (at >= (shared_stretches + second_extra) * short_round),
  )
  Pair { ..firsts, second: seconds.second }
}

test "sides that went separate ways meet again, at a cost in proportion to how far they went" {
  shared_stretches = each(0, 1, 31, 32, 33, 70)
  first_extra = each(0, 1, 2, 5, 40)
  second_extra = each(0, 1, 3, 40)
  var both = led_apart(32 * 120, shared_stretches, first_extra, second_extra)
  both.run(clean)
  apart = max(first_extra, second_extra)
  both.expect_finished()
  cost = both.first.cost()
  expect cost.repeating >= 32 * first_extra
  expect cost.total() <= (120 + 9 + 20 * apart) * short_round
}

test "the long check catches sides that each finished a different conversation" {
  var both = led_apart(32 * 10, 6, 4, 4)
  both.run(clean)
  both.expect_finished()
  expect both.first.cost().repeating >= 4 * 32
}

test "whichever one or two bits are flipped, both sides agree and leave" {
  one = each(0..12 * short_round)

  // That's 12 rounds on a clean link, and the rest for the flips and a wait for a side that's gone.
  for gap in [0, 1, 8, 47, 48, 100] {
    var both = pair(70, short_rounds(100_000))
    both.run_flipping(at => at == one or at == one + gap)
    both.expect_finished()
    for side in both.sides() { expect side.cost().total() <= (12 + 23) * short_round }
  }
}

// Under these settings, a short check matches by chance in one round of 16.
fn weakest_settings(edit rng: random.Rng, budget: Size) -> Settings {
  Settings { key: random_key(edit rng), budget, stretch: 32, check_bits: 4 }
}

fn expect_steady_noise_survived(seed: u32, turns: Turns) {
  var rng = random.new(seed)
  var both = pair(turns, weakest_settings(edit rng, 40_000), seed)
  both.run_flipping(_ => rng.chance(0.01))
  both.expect_finished()
}

test "steady noise of 1 in 100 is survived, even with the shortest checks" (
  seed: u32,
  turns: Turns,
) {
  expect_steady_noise_survived(seed, turns)
}

test "a side doesn't leave because one round looked like a farewell" {
  expect_steady_noise_survived(2_681_615_416, 141)
}

test "whatever the link does, a side ends with the right transcript or at the end of its budget" (
  seed: u32,
  turns: Turns,
  forecast: Forecast,
) {
  var rng = random.new(seed)
  budget = rng.below(4000)
  var both = pair(turns, weakest_settings(edit rng, budget), seed)
  both.run_through(weather_by_bit(forecast), edit rng)
  both.expect_right_or_out_of(budget)
}

test "whatever the link did, both sides finish once it's clean" (
  seed: u32,
  turns: Turns,
  forecast: Forecast,
) {
  var rng = random.new(seed)
  noisy_bits = weather_by_bit(forecast).size
  var both = pair(turns, weakest_settings(edit rng, 2 * turns + 4 * noisy_bits + 4000), seed)
  both.run_through(weather_by_bit(forecast), edit rng)
  both.expect_finished()
}

test "with any settings and any link, a side is right or has spent its budget" (
  trial: Trial,
  interval: ShortInterval?,
  length: Length,
  forecast: Forecast,
) {
  var rng = random.new(trial.seed)
  budget = rng.below(8000)
  var both = trial.pair(edit rng, budget, interval, length)
  both.run_through(weather_by_bit(forecast), edit rng)
  both.expect_right_or_out_of(budget)
}

test "with any settings, both sides finish once the link is clean" (
  trial: Trial,
  interval: ShortInterval?,
  length: Length,
  forecast: Forecast,
) {
  var rng = random.new(trial.seed)
  var both = trial.pair(edit rng, 100_000, interval, length)
  both.run_through(weather_by_bit(forecast), edit rng)
  both.expect_finished()
}

// Heavy noise fails a stretch in many places at once, which would hide a part that isn't hashed.
test "with any settings, about one flip in every three rounds is survived" (
  trial: Trial,
  interval: ShortInterval?,
  length: Length,
) {
  var rng = random.new(trial.seed)
  var both = trial.pair(edit rng, 100_000, interval, length)
  flips_per_bit = 1.0 / F64(6 * (trial.half_stretch + trial.check_bits))
  both.run_flipping(_ => rng.chance(flips_per_bit))
  both.expect_finished()
}

test "a flip in any turn is caught, wherever in a byte the stretches and the conversation end" {
  stretch = each(32, 34, 36, 38, 64, 70, 128, 130, 256)
  turns = 3 * stretch - each(0, 5)
  start = pair(turns, Settings { key: [7; 16], budget: 10_000, stretch, check_bits: 32 })
  for turn in 0..turns {
    var both = copy start
    both.run_flipping(at => at == turn + 64 * (turn / stretch))
    both.expect_finished()
    expect both.first.cost().repeating == min(stretch, turns - turn / stretch * stretch)
  }
}

test "a flip that ends the conversation too soon or too late for one side is mended" {
  // Some of these end just before a stretch does, and some just after.
  start = pair(1000, Settings { key: [7; 16], budget: 10_000 }, max_ones: each(24..42))
  for flipped in 0..160 {
    var both = copy start
    both.run_flipping(at => at == flipped)
    both.expect_finished()
  }
}
