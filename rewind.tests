import random
import siphash
import ./tests/helpers/chatter { Chatter, chatter }
import ./tests/helpers/draws { HalfStretch, Length, ShortInterval, Trial, Turns, random_key }
import ./tests/helpers/pair { Pair, clean, pair, short_round, short_rounds, without_points }
import ./tests/helpers/weather { Forecast, Weather, weather_by_bit }

test "a clean link gives the unprotected conversation, and nothing is rewound" (
  key: Key,
  secret: u64,
  turns: Turns,
  half_stretch: HalfStretch,
  check_bits: CheckBits,
  interval: ShortInterval?,
) {
  settings = Settings { key, budget: 100_000, stretch: 2 * half_stretch, check_bits, interval }
  var both = pair(turns, settings, secret)
  both.run(clean)
  both.expect_finished()
  for side in both.sides() {
    expect side.cost().repeating == 0 and side.cost().total() == both.bits
  }
}

test "a farewell isn't missed where its hash matches the long check's" {
  key: Key = [0, 0, 2, 2, 0, 2, 225, 225, 2, 2, 1, 2, 1, 1, 0, 0]
  var both = pair(1, Settings { key, budget: 100_000, stretch: 32, check_bits: 4 }, 0)
  both.run(clean)
  both.expect_finished()
  expect both.totals() == (10 * 40, 10 * 40)
}

test "on a clean link, the turns cross as they are" {
  var both = pair(100, short_rounds(1000)), bodies = List<Bool>()
  both.run((at, bit) => {
    if at % short_round < 32 { bodies.push(bit) }
    bit
  })

  expect bodies[..100] == both.expected.turns
}

test "the link is given the bits of a side that stays after the other has left" {
  var both = pair(96, without_points)

  // The first side misses the check that follows the second's receipt, and waits for another.
  both.run_flipping(at => at == 7 * 80 - 1)
  both.expect_finished()
  expect both.totals() == (both.bits, 7 * 80)
}

test "a flipped turn, or a flip in the first check, costs one repeated stretch" {
  flipped = short_round + each(0..40)
  var both = pair(96, short_rounds(1000))
  both.run_flipping(at => at == flipped)
  both.expect_finished()
  expect both.first.cost().repeating == 32
}

// Three rounds of talk, then three of long check, and the body of a fourth.
const bits_to_agree_on_96_turns = 6 * short_round + 32

test "it fails exactly when the budget ends before the long checks agree" {
  budget = each(0..400)
  var both = pair(96, short_rounds(budget))
  both.run(clean)
  for side in both.sides() {
    expect side.is_agreed() == (budget >= bits_to_agree_on_96_turns)
  }

  both.expect_right_or_out_of(budget)
}

// The rest of that round, four rounds of farewells, and one of receipts.
const bits_to_leave_after_96_turns = 12 * short_round

test "a mismatch starts the long check again" {
  var both = pair(96, short_rounds(1000))

  // This damages what each side hears in the third round of the long check.
  both.run_flipping(at => at == 5 * short_round or at == 5 * short_round + 1)
  both.expect_finished()
  expect both.first.cost().total() == bits_to_leave_after_96_turns + 3 * short_round
}

test "any one flip in 64 bits of long check keeps the side that hears it from agreeing" {
  stretch = each(32, 64, 128)
  round = stretch + 16
  unharmed =
    pair(stretch, Settings { key: [7; 16], budget: round + 128 / stretch * round, stretch })
  for bit in 0..128 {
    var both = copy unharmed
    both.run_flipping(at => at == round + bit / stretch * round + bit % stretch)
    hearer = if bit % 2 == 0 { both.second } else { both.first }
    expect hearer.finish() fails :out_of_budget(_)
  }
}

test "one round of long check that's replayed never adds up to a whole one" {
  var both = pair(96, short_rounds(10_000)), sent = List<Bool>()
  both.run((at, bit) => {
    sent.push(bit)
    if at >= 4 * short_round and at % short_round < 32 {
      sent[3 * short_round + at % short_round]
    } else {
      bit
    }
  })

  expect both.first.finish() fails :out_of_budget(_)
  expect both.second.finish() fails :out_of_budget(_)
}

test "finishing early is a different failure" {
  var end = Side.new(:first, chatter(1, 96), short_rounds(1000))
  _ = end.send()
  expect end.finish() fails :stopped_early(Cost { conversation: 1, checking: 0, repeating: 0 })
}

test "a failure says how many bits were spent" {
  cost = Cost { conversation: 60, checking: 30, repeating: 10 }
  expect "{Failure.out_of_budget(cost)}"
    == "the budget ended after 100 bits in all, before the long checks agreed"
  expect "{Failure.stopped_early(cost)}" == "stopped after 100 bits, before the long checks agreed"
}

test "settings outside their ranges are refused" {
  expect Stretch.of(30) is none and Stretch.of(33) is none and Stretch.of(32) == 32
  expect CheckBits.of(3) is none and CheckBits.of(33) is none
}

test "a flip in the second check leaves one side a stretch ahead, and a search brings it back" {
  flipped = short_round + each(40..48)
  var both = pair(256, short_rounds(2000))
  both.run_flipping(at => at == flipped)

  // Eight rounds of talk, four that are lost, four of long check, and five to take leave.
  both.expect_finished()
  expect both.first.cost().total() == (8 + 4 + 4 + 5) * short_round
}

// Returns two sides whose transcripts share some stretches, and then differ for some more. Each has
// talked to an impostor, who has the key and so passes every check.
fn led_apart(
  turns: Size,
  shared_stretches: Size,
  first_extra: Size,
  second_extra: Size,
) -> Pair<Chatter> {
  settings = short_rounds(1_000_000)
  both = pair(turns, settings)
  fake_first = Chatter { ..chatter(1, turns), lie_at: 32 * shared_stretches }
  fake_second = Chatter { ..chatter(~u64(1), turns), lie_at: 32 * shared_stretches + 1 }
  var firsts = Pair { ..both, second: Side.new(:second, fake_second, settings) }
  var seconds = Pair { ..both, first: Side.new(:first, fake_first, settings) }

  // Once a side has all its extra stretches, its link inverts every bit.
  end = (shared_stretches + max(first_extra, second_extra)) * short_round
  firsts.run_until(end, (at, bit) => bit != (at >= (shared_stretches + first_extra) * short_round))
  seconds.run_until(
    end,
    (at, bit) => bit != (at >= (shared_stretches + second_extra) * short_round),
  )
  Pair { ..firsts, second: seconds.second }
}

test "sides that went separate ways meet again, at a cost in proportion to how far they went" {
  shared_stretches = each(0, 1, 31, 32, 33, 70)
  first_extra = each(0, 1, 2, 5, 40)
  second_extra = each(0, 1, 3, 40)
  var both = led_apart(32 * 120, shared_stretches, first_extra, second_extra)
  both.run(clean)
  apart = max(first_extra, second_extra)
  both.expect_finished()
  cost = both.first.cost()
  expect cost.repeating >= 32 * first_extra
  expect cost.total() <= (120 + 9 + 20 * apart) * short_round
}

test "the long check catches sides that each finished a different conversation" {
  var both = led_apart(32 * 10, 6, 4, 4)
  both.run(clean)
  both.expect_finished()
  expect both.first.cost().repeating >= 4 * 32
}

test "whichever one or two bits are flipped, both sides agree and leave" {
  one = each(0..12 * short_round)

  // That's 12 rounds on a clean link, and the rest for the flips and a wait for a side that's gone.
  for gap in [0, 1, 8, 47, 48, 100] {
    var both = pair(70, short_rounds(100_000))
    both.run_flipping(at => at == one or at == one + gap)
    both.expect_finished()
    for side in both.sides() { expect side.cost().total() <= (12 + 23) * short_round }
  }
}

test "noise that damages a farewell and mends the check that says so leaves nobody waiting" {
  var both = pair(96, without_points)
  both.run_flipping(at => 383 <= at <= 391)

  // That's one round more than on a clean link.
  both.expect_finished()
  expect both.totals() == (8 * 80, 8 * 80)
}

// Inverts one side's first bit in each default round, and then the checks that would say so.
fn is_hidden_flip(at: Size, side: Int) -> Bool { at % 80 == side or at % 80 >= 64 }

test "wherever a burst of up to ten rounds falls, both sides leave at a cost in proportion" {
  length = each(9, 17, 90, 170, 330, 480, 640, 800)
  only_side = each(none, some(0), some(1))
  unharmed = pair(8 * 64, without_points)
  for start in 0..13 * 80 by 3 {
    var both = copy unharmed
    both.run_flipping(at => {
      start <= at < start + length and (only_side.map(side => is_hidden_flip(at, side)) else true)
    })

    both.expect_finished()
    for side in both.sides() {
      // That's 13 rounds on a clean link, 4 to meet again, and the wait for a side that's gone.
      expect side.cost().total() <= (13 + 4 + 16) * 80 + length
    }
  }
}

// No protocol can rule this out, as the README explains.
test "a side that misses every farewell and receipt stays until its budget ends, and succeeds" {
  var both = pair(96, without_points)
  both.run_flipping(at => 4 * 80 <= at < 22 * 80 and is_hidden_flip(at, 1))
  both.expect_finished()
  expect both.totals() == (100_000, 22 * 80)
}

test "a side that has agreed stays for one that hasn't" {
  var both = pair(96, short_rounds(100_000))

  // For 30 rounds of the long check, the second side can't hear the first.
  both.run_flipping(at => 3 * short_round <= at < 33 * short_round and at % short_round == 0)
  both.expect_finished()
  expect both.first.cost().total() < 50 * short_round
}

test "a side that has agreed stays through a long outage for one that hasn't" {
  outage_end = 2_400_000
  settings = Settings { key: [7; 16], budget: 2 * outage_end, stretch: 32, check_bits: 4 }
  var both = pair(32, settings, secret: 930)

  // The second side misses the last round of the long check, and then the link sticks at 1. With
  // this secret, four of the rounds that follow look like farewells.
  both.run((at, bit) => { 5 * 40 <= at < outage_end or bit != (at == 4 * 40) })

  both.expect_finished()
  expect both.first.cost().total() < outage_end + 100 * 40
}

test "if the budget ends before one side has heard the long check, only that side fails" {
  var both = pair(96, short_rounds(8 * short_round))
  both.run_flipping(at => at == 6 * short_round)
  both.expect_right(:first)
  expect both.second.finish() fails :out_of_budget(_)
}

// Under these settings, a short check matches by chance in one round of 16.
fn weakest_settings(edit rng: random.Rng, budget: Size) -> Settings {
  Settings { key: random_key(edit rng), budget, stretch: 32, check_bits: 4 }
}

fn expect_steady_noise_survived(seed: u32, turns: Turns) {
  var rng = random.new(seed)
  var both = pair(turns, weakest_settings(edit rng, 40_000), seed)
  both.run_flipping(_ => rng.chance(0.01))
  both.expect_finished()
}

test "steady noise of 1 in 100 is survived, even with the shortest checks" (
  seed: u32,
  turns: Turns,
) {
  expect_steady_noise_survived(seed, turns)
}

test "a side doesn't leave because one round looked like a farewell" {
  expect_steady_noise_survived(2_681_615_416, 141)
}

test "whatever the link does, a side ends with the right transcript or at the end of its budget" (
  seed: u32,
  turns: Turns,
  forecast: Forecast,
) {
  var rng = random.new(seed)
  budget = rng.below(4000)
  var both = pair(turns, weakest_settings(edit rng, budget), seed)
  both.run_through(weather_by_bit(forecast), edit rng)
  both.expect_right_or_out_of(budget)
}

test "whatever the link did, both sides finish once it's clean" (
  seed: u32,
  turns: Turns,
  forecast: Forecast,
) {
  var rng = random.new(seed)
  noisy_bits = weather_by_bit(forecast).size
  var both = pair(turns, weakest_settings(edit rng, 2 * turns + 4 * noisy_bits + 4000), seed)
  both.run_through(weather_by_bit(forecast), edit rng)
  both.expect_finished()
}

test "with any settings and any link, a side is right or has spent its budget" (
  trial: Trial,
  interval: ShortInterval?,
  length: Length,
  forecast: Forecast,
) {
  var rng = random.new(trial.seed)
  budget = rng.below(8000)
  var both = trial.pair(edit rng, budget, interval, length)
  both.run_through(weather_by_bit(forecast), edit rng)
  both.expect_right_or_out_of(budget)
}

test "with any settings, both sides finish once the link is clean" (
  trial: Trial,
  interval: ShortInterval?,
  length: Length,
  forecast: Forecast,
) {
  var rng = random.new(trial.seed)
  var both = trial.pair(edit rng, 100_000, interval, length)
  both.run_through(weather_by_bit(forecast), edit rng)
  both.expect_finished()
}

test "with any settings, a burst of up to ten rounds near the end leaves nobody waiting" (
  trial: Trial,
  interval: ShortInterval?,
  length: Length,
  weather: Weather,
) {
  var rng = random.new(trial.seed)
  round = 2 * (trial.half_stretch + trial.check_bits)
  var both = trial.pair(edit rng, 1_000_000, interval, length)
  var unharmed = copy both
  unharmed.run(clean)
  unharmed.expect_finished()
  clean_bits = unharmed.bits

  start = max(clean_bits - rng.below(10 * round), 0)
  burst = rng.below(10 * round + 1)
  both.run_through(List.filled(start, Weather.clean) + List.filled(burst, weather), edit rng)
  both.expect_finished()
  (first_bits, second_bits) = both.totals()
  expect (first_bits - second_bits).abs() <= 16 * round

  // This leaves room to mend a few stretches that passed a short check by chance.
  expect max(first_bits, second_bits) <= clean_bits + 100 * round
}

test "the link is given every bit once and in order, whichever side stops first" (
  trial: Trial,
  interval: ShortInterval?,
  length: Length,
) {
  var rng = random.new(trial.seed), numbers = List<Size>()
  var both = trial.pair(edit rng, 10_000, interval, length)
  both.run_flipping(at => {
    numbers.push(at)
    rng.chance(0.005)
  })

  bits_used = max(both.totals().0, both.totals().1)
  expect numbers.size == bits_used
  for at, number in numbers { expect number == at }
}

// Heavy noise fails a stretch in many places at once, which would hide a part that isn't hashed.
test "with any settings, about one flip in every three rounds is survived" (
  trial: Trial,
  interval: ShortInterval?,
  length: Length,
) {
  var rng = random.new(trial.seed)
  var both = trial.pair(edit rng, 100_000, interval, length)
  flips_per_bit = 1.0 / F64(6 * (trial.half_stretch + trial.check_bits))
  both.run_flipping(_ => rng.chance(flips_per_bit))
  both.expect_finished()
}

test "a flip in any turn is caught, wherever in a byte the stretches and the conversation end" {
  stretch = each(32, 34, 36, 38, 64, 70, 128, 130, 256)
  turns = 3 * stretch - each(0, 5)
  start = pair(turns, Settings { key: [7; 16], budget: 10_000, stretch, check_bits: 32 })
  for turn in 0..turns {
    var both = copy start
    both.run_flipping(at => at == turn + 64 * (turn / stretch))
    both.expect_finished()
    expect both.first.cost().repeating == min(stretch, turns - turn / stretch * stretch)
  }
}

test "a flip that ends the conversation too soon or too late for one side is mended" {
  // Some of these end just before a stretch does, and some just after.
  start = pair(1000, Settings { key: [7; 16], budget: 10_000 }, max_ones: each(24..42))
  for flipped in 0..160 {
    var both = copy start
    both.run_flipping(at => at == flipped)
    both.expect_finished()
  }
}

test "sides with different keys never agree" {
  var both = pair(96, short_rounds(100_000))
  both.second = pair(96, Settings { ..short_rounds(100_000), key: [8; 16] }).second
  both.run(clean)
  expect both.first.finish() fails :out_of_budget(_)
  expect both.second.finish() fails :out_of_budget(_)
}

test "sides that disagree about where a point falls never agree" {
  var both = pair(96, Settings { ..short_rounds(100_000), interval: 1 })
  both.second = pair(96, Settings { ..short_rounds(100_000), interval: each(none, some(2)) }).second
  both.run(clean)
  expect both.first.finish() fails :out_of_budget(_)
  expect both.second.finish() fails :out_of_budget(_)
}

test "sides that disagree about when the conversation is over never agree" {
  var both = pair(96, short_rounds(100_000))
  both.second = pair(each(64, 95, 97), short_rounds(100_000)).second
  both.run(clean)
  expect both.first.finish() fails :out_of_budget(_)
  expect both.second.finish() fails :out_of_budget(_)
}

// Returns the number of bits that are sent, and their hash, for each of four runs.
fn record_runs(interval: Interval?) -> List<(Int, u64)> {
  var recorded = List<(Int, u64)>()
  for (stretch, flips_per_bit) in [(64, 0.0), (32, 0.02), (70, 0.01), (256, 0.002)] {
    var rng = random.new(1), sent = List<u8>()
    var both =
      pair(1000, Settings { key: [7; 16], budget: 100_000, stretch, check_bits: 4, interval })
    both.run((_, bit) => {
      sent.push(u8(Int(bit)))
      bit != rng.chance(flips_per_bit)
    })

    recorded.push((sent.size, siphash.siphash13([7; 16], 0, sent)))
  }

  recorded
}

// These were recorded before the package had points.
test "with points off, every bit on the link is as it always was" {
  expect record_runs(none) == [
    (1512, 10_567_043_225_710_852_054),
    (9800, 4_837_755_081_780_517_517),
    (3276, 7_526_711_427_384_118_786),
    (5544, 16_298_507_459_409_514_128),
  ]
}

// These were recorded before a side could start again.
test "with points on, a side that's never started again sends the bits that it always did" {
  expect record_runs(3) == [
    (2232, 7_930_546_264_452_682_611),
    (23_360, 4_691_856_931_525_647_205),
    (12_480, 15_848_902_373_465_600_564),
    (3960, 13_947_146_181_918_701_018),
  ]
}
