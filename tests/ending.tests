// Tests of the final long check, and of taking leave.

import random
import ../rewind { Key, Settings }
import ./helpers/draws { Length, ShortInterval, Trial }
import ./helpers/pair { clean, pair, short_round, short_rounds, without_points }
import ./helpers/weather { Weather }

// Three rounds of talk, four of long check, four of farewells, and one of receipts.
const bits_to_leave_after_96_turns = 12 * short_round

test "a mismatch starts the long check again" {
  var both = pair(96, short_rounds(1000))

  // This damages what each side hears in the third round of the long check.
  both.run_flipping(at => at == 5 * short_round or at == 5 * short_round + 1)
  both.expect_finished()
  expect both.first.cost().total() == bits_to_leave_after_96_turns + 3 * short_round
}

test "any one flip in 64 bits of long check keeps the side that hears it from agreeing" {
  stretch = each(32, 64, 128)
  round = stretch + 16
  unharmed =
    pair(stretch, Settings { key: [7; 16], budget: round + 128 / stretch * round, stretch })
  for bit in 0..128 {
    var both = copy unharmed
    both.run_flipping(at => at == round + bit / stretch * round + bit % stretch)
    hearer = if bit % 2 == 0 { both.second } else { both.first }
    expect hearer.finish() fails :out_of_budget(_)
  }
}

test "one round of long check that's replayed never adds up to a whole one" {
  var both = pair(96, short_rounds(10_000)), sent = List<Bool>()
  both.run((at, bit) => {
    sent.push(bit)
    if at >= 4 * short_round and at % short_round < 32 {
      sent[3 * short_round + at % short_round]
    } else {
      bit
    }
  })

  expect both.first.finish() fails :out_of_budget(_)
  expect both.second.finish() fails :out_of_budget(_)
}

test "a farewell isn't missed where its hash matches the long check's" {
  key: Key = [0, 0, 2, 2, 0, 2, 225, 225, 2, 2, 1, 2, 1, 1, 0, 0]
  var both = pair(1, Settings { key, budget: 100_000, stretch: 32, check_bits: 4 }, 0)
  both.run(clean)
  both.expect_finished()
  expect both.totals() == (10 * 40, 10 * 40)
}

test "noise that damages a farewell and mends the check that says so leaves nobody waiting" {
  var both = pair(96, without_points)
  both.run_flipping(at => 383 <= at <= 391)

  // That's one round more than on a clean link.
  both.expect_finished()
  expect both.totals() == (8 * 80, 8 * 80)
}

// Inverts one side's first bit in each default round, and then the checks that would say so.
fn is_hidden_flip(at: Size, side: Int) -> Bool { at % 80 == side or at % 80 >= 64 }

test "wherever a burst of up to ten rounds falls, both sides leave at a cost in proportion" {
  length = each(9, 17, 90, 170, 330, 480, 640, 800)
  only_side = each(none, some(0), some(1))
  unharmed = pair(8 * 64, without_points)
  for start in 0..13 * 80 by 3 {
    var both = copy unharmed
    both.run_flipping(at => {
      start <= at < start + length and (only_side.map(side => is_hidden_flip(at, side)) else true)
    })

    both.expect_finished()
    for side in both.sides() {
      // That's 13 rounds on a clean link, 4 to meet again, and the wait for a side that's gone.
      expect side.cost().total() <= (13 + 4 + 16) * 80 + length
    }
  }
}

// No protocol can rule this out, as the README explains.
test "a side that misses every farewell and receipt stays until its budget ends, and succeeds" {
  var both = pair(96, without_points)
  both.run_flipping(at => 4 * 80 <= at < 22 * 80 and is_hidden_flip(at, 1))
  both.expect_finished()
  expect both.totals() == (100_000, 22 * 80)
}

test "a side that has agreed stays for one that hasn't" {
  var both = pair(96, short_rounds(100_000))

  // For 30 rounds of the long check, the second side can't hear the first.
  both.run_flipping(at => 3 * short_round <= at < 33 * short_round and at % short_round == 0)
  both.expect_finished()
  expect both.first.cost().total() < 50 * short_round
}

test "a side that has agreed stays through a long outage for one that hasn't" {
  outage_end = 2_400_000
  settings = Settings { key: [7; 16], budget: 2 * outage_end, stretch: 32, check_bits: 4 }
  var both = pair(32, settings, secret: 930)

  // The second side misses the last round of the long check, and then the link sticks at 1. With
  // this secret, four of the rounds that follow look like farewells.
  both.run((at, bit) => { 5 * 40 <= at < outage_end or bit != (at == 4 * 40) })

  both.expect_finished()
  expect both.first.cost().total() < outage_end + 100 * 40
}

test "with any settings, a burst of up to ten rounds near the end leaves nobody waiting" (
  trial: Trial,
  interval: ShortInterval?,
  length: Length,
  weather: Weather,
) {
  var rng = random.new(trial.seed)
  round = 2 * (trial.half_stretch + trial.check_bits)
  var both = trial.pair(edit rng, 1_000_000, interval, length)
  var unharmed = copy both
  unharmed.run(clean)
  unharmed.expect_finished()
  clean_bits = unharmed.bits

  start = max(clean_bits - rng.below(10 * round), 0)
  burst = rng.below(10 * round + 1)
  both.run_through(List.filled(start, Weather.clean) + List.filled(burst, weather), edit rng)
  both.expect_finished()
  (first_bits, second_bits) = both.totals()
  expect (first_bits - second_bits).abs() <= 16 * round

  // This leaves room to mend a few stretches that passed a short check by chance.
  expect max(first_bits, second_bits) <= clean_bits + 100 * round
}
