// Tests of sides that start again from what they've confirmed. Those about sides that are a point
// apart are in catching_up.tests.

import random
import ../rewind { Cost, Key, SameKey, Settings }
import ./helpers/chatter { Chatter }
import ./helpers/draws { Ones, ShortInterval, Trial, random_key }
import ./helpers/pair {
  Pair, clean, clean_bits, is_firsts, watched_pair, with_points, without_points,
}
import ./helpers/weather { Forecast, arrival, weather_by_bit }

const new_key: Key = [8; 16]

// Two sides whose budget has ended with 512 of their 1000 turns confirmed.
fn stopped_halfway() -> Pair<Chatter> {
  var both = watched_pair(1000, Settings { ..with_points, budget: 1200 })
  both.expect_after(1200, 512)
  both
}

fn expect_cost(both: Pair<Chatter>, conversation: Size, checking: Size, repeating: Size) {
  for side in both.sides() {
    expect side.cost() == Cost { conversation, checking, repeating }
  }
}

test "sides whose budget has ended go on from their last point" {
  var both = stopped_halfway()
  both.start_again(new_key, 100_000)
  both.expect_after(0, 512)
  expect_cost(both, 512, 496, 192)

  both.expect_after(480, 768)
  both.run(clean)
  both.expect_finished()
  expect both.bits == 1200
  for side in both.sides() {
    expect side.finish().conversation.log == both.expected.turns
    expect side.finish().cost == Cost { conversation: 1000, checking: 1208, repeating: 192 }
  }
}

test "the sides needn't have stopped after the same number of bits" {
  var both = watched_pair(1000, with_points)
  both.expect_after(1000, 512)
  both.lose_link(100)
  both.start_again(new_key, 100_000)
  both.expect_after(0, 512)
  both.run(clean)
  both.expect_finished()
  expect both.bits == 1200
  expect both.first.finish().cost.total() == 2200
  expect both.second.finish().cost.total() == 2300
}

test "with nothing confirmed, the conversation starts from its first turn" {
  var both = watched_pair(1000, Settings { ..without_points, budget: 1000 })
  both.expect_after(1000, 0)
  both.start_again(new_key, 100_000)
  both.run(clean)
  both.expect_finished()
  expect both.bits == 1680
  expect_cost(both, 1000, 872, 808)
}

test "short runs add up to a whole conversation" {
  var both = watched_pair(1000, Settings { ..with_points, budget: 500 })
  for count in [256, 512, 768] {
    both.expect_after(500, count)
    for side in both.sides() { expect side.action() is :stop }
    both.start_again([u8.wrap(count / 256); 16], 500)
  }

  both.run(clean)
  both.expect_finished()
  expect_cost(both, 1000, 940, 60)
}

test "a new budget can end too" {
  var both = stopped_halfway()
  both.start_again(new_key, 100)
  both.run(clean)
  both.expect_after(100, 512)
  for side in both.sides() {
    expect side.finish() fails :out_of_budget(Cost {
      conversation: 596,
      checking: 512,
      repeating: 192,
    })
  }
}

fn expect_failure(both: Pair<Chatter>, message: Str) {
  for side in both.sides() {
    _ = side.finish() catch failure {
      expect failure is :out_of_budget(_) and "{failure}" == message
      continue
    }

    expect false
  }
}

test "a failure doesn't call the bits of all the runs a budget" {
  var both = stopped_halfway()
  expect_failure(both, "the budget ended after 1200 bits in all, before the long checks agreed")
  both.start_again(new_key, 100)
  both.run(clean)
  expect_failure(both, "the budget ended after 1300 bits in all, before the long checks agreed")
  expect_cost(both, 596, 512, 192)
}

// Five of these are too few for the conversation.
type SmallBudget = Int where 0 <= it <= 300
type SmallBudgets = List<SmallBudget> where it.size <= 4

test "however many budgets have ended, a failure gives the bits that they came to" (
  first_budget: SmallBudget,
  later_budgets: SmallBudgets,
) {
  var both = watched_pair(1000, Settings { ..with_points, budget: first_budget, interval: 1 })
  both.run(clean)
  for count, budget in later_budgets {
    both.start_again([u8(count); 16], budget)
    both.run(clean)
  }

  bits = first_budget + later_budgets.sum()
  expect_failure(both, "the budget ended after {bits} bits in all, before the long checks agreed")
}

test "only the new run counts against the new budget, and the old one lapses" {
  var both = watched_pair(1000, with_points)
  both.expect_after(1000, 512)
  both.start_again(new_key, 100)
  both.expect_after(99, 512)
  for side in both.sides() { expect side.finish() fails :stopped_early(_) }
  both.run(clean)
  expect both.bits == 100
  for side in both.sides() { expect side.finish() fails :out_of_budget(_) }
}

test "a new budget may be as large as any" {
  var both = stopped_halfway()
  both.start_again(new_key, 1 << 56)
  both.run(clean)
  both.expect_finished()
}

test "sides that have agreed only take leave again" {
  var both = watched_pair(1000, each(with_points, without_points))
  both.run(clean)
  both.start_again(new_key, each(0, 100_000))
  both.expect_after(0, 1000, is_agreed: true)
  both.run(clean)
  both.expect_finished()
  expect both.bits <= 400
  for side in both.sides() { expect side.finish().cost.repeating == 0 }
}

test "noise in the new run never takes back what was confirmed" {
  var rng = random.new(each(0..20)), both = stopped_halfway()
  both.start_again(new_key, 100_000)
  both.run_flipping(_ => rng.chance(0.01))
  both.expect_finished()
}

test "after any bit, a new run takes the bits of a new conversation of the remaining turns" {
  settings = Settings { ..with_points, stretch: each(34, 128), interval: each(none, some(2)) }
  turns = each(0, 4 * settings.stretch, 4 * settings.stretch + 3)
  var earlier = watched_pair(turns, settings)
  for bits in 0..=clean_bits(turns, settings) {
    earlier.run_until(bits, clean)
    var both = copy earlier
    fresh_bits = clean_bits(turns - both.counts().0, settings)
    dropped = both.first.cost().conversation - both.counts().0
    both.start_again(new_key, 100_000)
    both.run(clean)
    both.expect_finished()
    expect if earlier.first.is_agreed() { both.bits <= fresh_bits } else { both.bits == fresh_bits }

    expect_cost(both, turns, bits + both.bits - turns - dropped, dropped)
  }
}

test "noise doesn't have the turns that both sides started again with sent again" {
  var both = watched_pair(1000, Settings { ..with_points, interval: each(1, 3, 4) })
  both.run_until(each(700, 1000, 100_000), clean)
  count = both.counts().0
  both.start_again(new_key, 100_000)
  both.run_until(each(0, 80, 640), clean)
  for _ in 0..100 {
    both.fail_round()
    for side in both.sides() { expect side.cost().conversation >= count }
  }

  both.run(clean)
  both.expect_finished()
  expect count < 1000 or both.first.cost().repeating == 0
}

test "sides that noise has led behind their last point go on from that point" {
  var both = watched_pair(1000, with_points)
  both.expect_after(1440, 768)
  fewest = each(0, 512, 704)
  while both.first.cost().conversation > fewest { both.fail_round() }
  both.start_again(new_key, 100_000)
  both.run(clean)
  both.expect_finished()
  expect both.bits == clean_bits(1000 - 768, with_points)
}

// Returns the bits of a new run on a clean link.
fn new_bits(old_key: Key, key: Key) -> List<Bool> {
  var both = watched_pair(1000, Settings { ..with_points, key: old_key })
  both.expect_after(1000, 512)
  both.start_again(key, 100_000)
  bits_to_come(both)
}

test "the new run's hashes depend on the new key, and not on the old one" {
  expect new_bits([1; 16], new_key) == new_bits([2; 16], new_key)
  expect new_bits([1; 16], new_key) != new_bits([1; 16], [9; 16])
}

test "a recording doesn't fool a side that's asked to start again with the key that it has" {
  recording = bits_to_come(watched_pair(1000, with_points))
  var side = watched_pair(1000, Settings { ..with_points, budget: 100 }).first
  while side.action() is not :stop {
    if side.action() is :send { _ = side.send() } else { side.receive(false) }
  }

  side.start_again(with_points.key, 100_000) catch _ {}
  for bit in recording {
    match side.action() {
      :send => _ = side.send()
      :receive => side.receive(bit)
      :stop => break
    }
  }

  expect side.confirmed().transcript.size == 0
}

test "the latest key is refused, and a fresh one still works" {
  var both = stopped_halfway()
  expect both.first.start_again(with_points.key, 100_000) fails SameKey {}
  expect both.second.start_again(with_points.key, 100_000) fails SameKey {}
  for side in both.sides() { expect side.action() is :stop }
  both.expect_after(1200, 512)
  expect_cost(both, 704, 496, 0)

  both.start_again(new_key, 100_000)
  expect both.first.start_again(new_key, 0) fails SameKey {}
  both.run(clean)
  both.expect_finished()
  expect both.bits == 1200

  // Older keys aren't remembered.
  expect both.start_again(with_points.key, 100_000) succeeds
}

test "a refusal says that the key has to be fresh" {
  var both = stopped_halfway()
  both.first.start_again(with_points.key, 100_000) catch refusal {
    expect "{refusal}" == "starting again needs a fresh key, and this is the latest run's"
    return
  }

  expect false
}

// Returns the rest of a run's bits on a clean link.
fn bits_to_come(take both: Pair<Chatter>) -> List<Bool> {
  var rest = both, sent = List<Bool>()
  rest.run((_, bit) => {
    sent.push(bit)
    bit
  })

  sent
}

test "a side that's refused in the middle of a run sends the same bits as if it hadn't been asked" {
  var both = watched_pair(1000, with_points)
  both.run_until(each(0, 1, 70, 400, 463, 1001, 1950), clean)
  var refused = copy both
  expect refused.first.start_again(with_points.key, 10) fails SameKey {}
  expect refused.second.start_again(with_points.key, 10) fails SameKey {}
  expect bits_to_come(refused) == bits_to_come(both)
}

test "wherever the link is lost, and whichever side last heard the other, the sides finish" {
  settings = Settings { ..with_points, interval: each(none, some(1), some(3)) }
  var earlier = watched_pair(450, settings)
  for bits in 0..clean_bits(450, settings) by 7 {
    earlier.run_until(bits, clean)
    for is_first_deaf in [true, false] {
      var both = copy earlier
      both.run_until(bits + 100, (at, bit) => bit and is_firsts(at, settings) == is_first_deaf)
      both.start_again(new_key, 5000)
      both.run(clean)
      both.expect_finished()
      expect both.bits < 5000
    }
  }
}

// A run that's cut short, with noise that may go in just one direction.
data Attempt { forecast: Forecast, is_one_way: Bool }
type Attempts = List<Attempt> where it.size <= 5

test "whatever the link did in earlier runs, no confirmed turn is lost, and a clean run finishes" (
  trial: Trial,
  interval: ShortInterval,
  max_ones: Ones?,
  attempts: Attempts,
) {
  var rng = random.new(trial.seed)
  var both = trial.watched_pair(edit rng, interval, max_ones)
  var unharmed = copy both
  unharmed.run(clean)

  for attempt in attempts {
    var sent = List<Bool>()
    weathers = weather_by_bit(attempt.forecast)
    start = rng.below(unharmed.bits)
    spared = if attempt.is_one_way { some(rng.below(2)) } else { none }
    both.run_until(start + rng.below(weathers.size + 1), (at, bit) => {
      sent.push(bit)
      weather = if at % 2 == spared { none } else { weathers.get(at - start) }
      arrival(sent, weather else :clean, edit rng)
    })

    both.lose_link(rng.below(200))
    both.start_again(random_key(edit rng), 1_000_000)
  }

  both.run(clean)
  both.expect_finished()

  // This leaves room for a search, in which a few short checks may pass by chance.
  expect both.bits <= unharmed.bits + 100 * 2 * (trial.half_stretch + trial.check_bits)
}

// Inverts rounds 21 to 120, and the bits in `flips`.
fn after_long_burst(has_started_again: Bool, flips: [Size]) -> Pair<Chatter> {
  var both = watched_pair(4096, Settings { ..without_points, stretch: 128, check_bits: 32 })
  if has_started_again { both.start_again(new_key, 100_000) }
  both.run_flipping(at => 3840 <= at < 23_040 or flips.has(at))
  both.expect_finished()
  both
}

test "sides that have heard no offer since starting again go back to where they started" {
  expect after_long_burst(has_started_again: false, flips: []).bits == 26_688
  expect after_long_burst(has_started_again: true, flips: []).bits == 30_336
}

test "once they've heard an offer that they can take, a burst costs them what it costs new sides" {
  both = after_long_burst(has_started_again: each(false, true), flips: [0, 192])
  expect both.bits == 27_264
  expect both.first.cost() == Cost { conversation: 4096, checking: 14_080, repeating: 9088 }
  expect both.second.cost() == Cost { conversation: 4096, checking: 22_528, repeating: 640 }
}
