// Tests of noise that keeps time with the rounds.

import random
import ../rewind { CheckBits, Interval, Settings }
import ./helpers/draws { Gap, random_key }
import ./helpers/pair { Pair, quick_pair, round_bits, without_points }
import ./helpers/walk { Walk }

fn flip_steadily(edit both: Pair<Walk>, spacing: Size, place: Size) {
  both.run_flipping(at => at % spacing == place)
}

test "one flip in every five rounds doesn't stop a conversation, wherever it falls" {
  stretch = each(32, 64, 128)
  interval: Interval? = each(none, some(1), some(4))
  round = stretch + 16
  start = quick_pair(1000, Settings { ..without_points, budget: 3000 * round, stretch, interval })
  for place in 0..5 * round {
    var both = copy start
    flip_steadily(edit both, 5 * round, place)
    both.expect_finished()
  }
}

type Rounds = Int where 5 <= it <= 12

// A flip in the second check does most harm, since only the first side can tell.
test "flips five rounds or more apart stop neither new sides nor ones that have to catch up" (
  gap: Gap,
  check_bits: CheckBits,
  rounds: Rounds,
  seed: u32,
) {
  settings = Settings { ..gap.settings(check_bits), budget: 10_000_000 }
  round = round_bits(settings)
  var rng = random.new(seed), apart = gap.stopped(check_bits)
  apart.start_again(random_key(edit rng), settings.budget)
  spacing = rounds * round + each(0, rng.below(round))
  place = rng.below(rounds) * round + each(round - 1, rng.below(round))
  for start in [quick_pair(gap.turns_left(), settings), apart] {
    var both = copy start
    flip_steadily(edit both, spacing, place)
    both.expect_finished()
  }
}

test "flips four rounds apart can stop a conversation, and a shorter stretch gets through them" {
  var stopped = quick_pair(1000, Settings { ..without_points, budget: 1_000_000 })
  flip_steadily(edit stopped, 320, 79)
  expect stopped.counts() == (0, 0)

  // The README advises 46. With no other noise, 48 will do, which makes it exactly five rounds.
  start = quick_pair(1000, Settings { ..without_points, stretch: each(46, 48) })
  for place in 0..320 {
    var both = copy start
    flip_steadily(edit both, 320, place)
    both.expect_finished()
  }
}

test "the README's stretch for a flip every 320 bits gets through a stray flip as well" (
  seed: u32,
) {
  var rng = random.new(seed)
  var both = quick_pair(1000, Settings { ..without_points, key: random_key(edit rng), stretch: 46 })
  (stray, place) = (rng.below(2000), rng.below(320))
  both.run_flipping(at => at == stray or at % 320 == place)
  both.expect_finished()
}

// The README warns of this.
test "after other noise, flips that are exactly five rounds apart can hold up the rest of a run" {
  settings = Settings { ..without_points, budget: 300_000, stretch: 32, check_bits: 32 }
  var rng = random.new(1), both = quick_pair(1000, settings)
  both.run_flipping(at => at == 204 or at % 480 == 366)
  expect both.counts() == (0, 0)

  both.start_again(random_key(edit rng), 300_000)
  flip_steadily(edit both, 480, 366)
  both.expect_finished()
}
