// Tests of sides that start again from what they've confirmed.

import random
import ../chatter { random_key }
import ../weather { Forecast, arrival, weather_by_bit }
import ../rewind { Cost, Key, SameKey, Settings }
import ./runs { Run, Trial, clean, is_firsts, run_for, stopped_apart, with_points, without_points }

const new_key: Key = [8; 16]

// Two sides whose budget has ended with 512 of their 1000 turns confirmed.
fn stopped_halfway() -> Run {
  var run = run_for(1000, Settings { ..with_points, budget: 1200 })
  run.expect_after(1200, 512)
  run
}

fn expect_cost(run: Run, conversation: Size, checking: Size, repeating: Size) {
  for side in run.sides() {
    expect side.cost() == Cost { conversation, checking, repeating }
  }
}

test "sides whose budget has ended go on from their last point" {
  var run = stopped_halfway()
  run.start_again(new_key, 100_000)
  run.expect_after(0, 512)
  expect_cost(run, 512, 496, 192)

  run.expect_after(480, 768)
  run.pass_all(clean)
  run.expect_finished()
  expect run.bits == 1200
  for side in run.sides() {
    expect side.finish().conversation.log == run.expected
    expect side.finish().cost == Cost { conversation: 1000, checking: 1208, repeating: 192 }
  }
}

// Has the second side go on alone over a dead link.
fn lose_link(edit run: Run, bits: Size) {
  for _ in 0..bits {
    match run.second.side.action() {
      :send => _ = run.second.side.send()
      :receive => run.second.side.receive(false)
      :stop => {}
    }

    run.second.ask(run.expected, run.span)
  }
}

test "the sides needn't have stopped after the same number of bits" {
  var run = run_for(1000, with_points)
  run.expect_after(1000, 512)
  lose_link(edit run, 100)
  run.start_again(new_key, 100_000)
  run.expect_after(0, 512)
  run.pass_all(clean)
  run.expect_finished()
  expect run.bits == 1200
  expect run.first.side.finish().cost.total() == 2200
  expect run.second.side.finish().cost.total() == 2300
}

test "with nothing confirmed, the conversation starts from its first turn" {
  var run = run_for(1000, Settings { ..without_points, budget: 1000 })
  run.expect_after(1000, 0)
  run.start_again(new_key, 100_000)
  run.pass_all(clean)
  run.expect_finished()
  expect run.bits == 1680
  expect_cost(run, 1000, 872, 808)
}

test "short runs add up to a whole conversation" {
  var run = run_for(1000, Settings { ..with_points, budget: 500 })
  for count in [256, 512, 768] {
    run.expect_after(500, count)
    for side in run.sides() { expect side.action() is :stop }
    run.start_again([u8.wrap(count / 256); 16], 500)
  }

  run.pass_all(clean)
  run.expect_finished()
  expect_cost(run, 1000, 940, 60)
}

test "a new budget can end too" {
  var run = stopped_halfway()
  run.start_again(new_key, 100)
  run.pass_all(clean)
  run.expect_after(100, 512)
  for side in run.sides() {
    expect side.finish() fails :out_of_budget(Cost {
      conversation: 596,
      checking: 512,
      repeating: 192,
    })
  }
}

fn expect_failure(run: Run, message: Str) {
  for side in run.sides() {
    _ = side.finish() catch failure {
      expect failure is :out_of_budget(_) and "{failure}" == message
      continue
    }

    expect false
  }
}

test "a failure doesn't call the bits of all the runs a budget" {
  var run = stopped_halfway()
  expect_failure(run, "the budget ended after 1200 bits in all, before the long checks agreed")
  run.start_again(new_key, 100)
  run.pass_all(clean)
  expect_failure(run, "the budget ended after 1300 bits in all, before the long checks agreed")
  expect_cost(run, 596, 512, 192)
}

// Five of these are too few for the conversation.
type SmallBudget = Int where 0 <= it <= 300
type SmallBudgets = List<SmallBudget> where it.size <= 4

test "however many budgets have ended, a failure gives the bits that they came to" (
  first_budget: SmallBudget,
  later_budgets: SmallBudgets,
) {
  var run = run_for(1000, Settings { ..with_points, budget: first_budget, interval: 1 })
  run.pass_all(clean)
  for count, budget in later_budgets {
    run.start_again([u8(count); 16], budget)
    run.pass_all(clean)
  }

  bits = first_budget + later_budgets.sum()
  expect_failure(run, "the budget ended after {bits} bits in all, before the long checks agreed")
}

test "only the new run counts against the new budget, and the old one lapses" {
  var run = run_for(1000, with_points)
  run.expect_after(1000, 512)
  run.start_again(new_key, 100)
  run.expect_after(99, 512)
  for side in run.sides() { expect side.finish() fails :stopped_early(_) }
  run.pass_all(clean)
  expect run.bits == 100
  for side in run.sides() { expect side.finish() fails :out_of_budget(_) }
}

test "a new budget may be as large as any" {
  var run = stopped_halfway()
  run.start_again(new_key, 1 << 56)
  run.pass_all(clean)
  run.expect_finished()
}

test "sides that have agreed only take leave again" {
  var run = run_for(1000, each(with_points, without_points))
  run.pass_all(clean)
  run.start_again(new_key, each(0, 100_000))
  run.expect_after(0, 1000, is_agreed: true)
  run.pass_all(clean)
  run.expect_finished()
  expect run.bits <= 400
  for side in run.sides() { expect side.finish().cost.repeating == 0 }
}

test "noise in the new run never takes back what was confirmed" {
  var rng = random.new(each(0..20)), run = stopped_halfway()
  run.start_again(new_key, 100_000)
  run.pass_all((_, bit) => bit != rng.chance(0.01))
  run.expect_finished()
}

// The bits of a new conversation on a clean link.
fn clean_bits(turns: Size, settings: Settings) -> Size {
  var run = run_for(turns, settings)
  run.pass_all(clean)
  run.bits
}

test "after any bit, a new run takes the bits of a new conversation of the remaining turns" {
  settings = Settings { ..with_points, stretch: each(34, 128), interval: each(none, some(2)) }
  turns = each(0, 4 * settings.stretch, 4 * settings.stretch + 3)
  var earlier = run_for(turns, settings)
  for bits in 0..=clean_bits(turns, settings) {
    earlier.pass_until(bits, clean)
    var run = copy earlier
    fresh_bits = clean_bits(turns - run.first.count(), settings)
    dropped = run.first.side.cost().conversation - run.first.count()
    run.start_again(new_key, 100_000)
    run.pass_all(clean)
    run.expect_finished()
    expect if earlier.first.side.is_agreed() {
      run.bits <= fresh_bits
    } else {
      run.bits == fresh_bits
    }

    expect_cost(run, turns, bits + run.bits - turns - dropped, dropped)
  }
}

// Passes a round in which every offer arrives, but the checks don't.
fn fail_round(edit run: Run) {
  run.pass_until(run.bits + 80, (at, bit) => bit != (at % 80 == 64))
}

test "noise doesn't have the turns that both sides started again with sent again" {
  var run = run_for(1000, Settings { ..with_points, interval: each(1, 3, 4) })
  run.pass_until(each(700, 1000, 100_000), clean)
  count = run.first.count()
  run.start_again(new_key, 100_000)
  run.pass_until(each(0, 80, 640), clean)
  for _ in 0..100 {
    fail_round(edit run)
    for side in run.sides() { expect side.cost().conversation >= count }
  }

  run.pass_all(clean)
  run.expect_finished()
  expect count < 1000 or run.first.side.cost().repeating == 0
}

test "sides that noise has led behind their last point go on from that point" {
  var run = run_for(1000, with_points)
  run.expect_after(1440, 768)
  fewest = each(0, 512, 704)
  while run.first.side.cost().conversation > fewest { fail_round(edit run) }
  run.start_again(new_key, 100_000)
  run.pass_all(clean)
  run.expect_finished()
  expect run.bits == clean_bits(1000 - 768, with_points)
}

// Returns the bits of a new run on a clean link.
fn new_bits(old_key: Key, key: Key) -> List<Bool> {
  var run = run_for(1000, Settings { ..with_points, key: old_key })
  run.expect_after(1000, 512)
  run.start_again(key, 100_000)
  bits_to_come(run)
}

test "the new run's hashes depend on the new key, and not on the old one" {
  expect new_bits([1; 16], new_key) == new_bits([2; 16], new_key)
  expect new_bits([1; 16], new_key) != new_bits([1; 16], [9; 16])
}

test "a recording doesn't fool a side that's asked to start again with the key that it has" {
  recording = bits_to_come(run_for(1000, with_points))
  var side = run_for(1000, Settings { ..with_points, budget: 100 }).first.side
  while side.action() is not :stop {
    if side.action() is :send { _ = side.send() } else { side.receive(false) }
  }

  side.start_again(with_points.key, 100_000) catch _ {}
  for bit in recording {
    match side.action() {
      :send => _ = side.send()
      :receive => side.receive(bit)
      :stop => break
    }
  }

  expect side.confirmed().transcript.size == 0
}

test "the latest key is refused, and a fresh one still works" {
  var run = stopped_halfway()
  expect run.first.side.start_again(with_points.key, 100_000) fails SameKey {}
  expect run.second.side.start_again(with_points.key, 100_000) fails SameKey {}
  for side in run.sides() { expect side.action() is :stop }
  run.expect_after(1200, 512)
  expect_cost(run, 704, 496, 0)

  run.start_again(new_key, 100_000)
  expect run.first.side.start_again(new_key, 0) fails SameKey {}
  run.pass_all(clean)
  run.expect_finished()
  expect run.bits == 1200

  // Older keys aren't remembered.
  expect run.start_again(with_points.key, 100_000) succeeds
}

test "a refusal says that the key has to be fresh" {
  var run = stopped_halfway()
  run.first.side.start_again(with_points.key, 100_000) catch refusal {
    expect "{refusal}" == "starting again needs a fresh key, and this is the latest run's"
    return
  }

  expect false
}

// Returns the rest of a run's bits on a clean link.
fn bits_to_come(take run: Run) -> List<Bool> {
  var rest = run, sent = List<Bool>()
  rest.pass_all((_, bit) => {
    sent.push(bit)
    bit
  })

  sent
}

test "a side that's refused in the middle of a run sends the same bits as if it hadn't been asked" {
  var run = run_for(1000, with_points)
  run.pass_until(each(0, 1, 70, 400, 463, 1001, 1950), clean)
  var refused = copy run
  expect refused.first.side.start_again(with_points.key, 10) fails SameKey {}
  expect refused.second.side.start_again(with_points.key, 10) fails SameKey {}
  expect bits_to_come(refused) == bits_to_come(run)
}

test "a side that's a point ahead, or has agreed alone, goes back just as far as the other needs" {
  interval = each(1, 2, 3, 4, 5, 7, 12, 100)
  settings = Settings { ..with_points, stretch: 32, check_bits: 32, interval }
  turns = 25 * 32 - 5
  for earlier in 0..turns by 32 * interval {
    later = min(earlier + 32 * interval, turns)
    for is_first_ahead in [true, false] {
      var run = stopped_apart(turns, settings, later, is_first_ahead)
      run.start_again(new_key, 100_000)
      run.pass_all(clean)
      run.expect_finished()

      // One side drops the turns between the two, and the other is rewound over them. Each also
      // loses the two stretches that it tried before the search.
      for side in run.sides() { expect side.cost().repeating <= later - earlier + 2 * 32 }
      expect run.bits == clean_bits(turns - earlier, settings) + 6 * 96
    }
  }
}

test "with points off, a side that has agreed alone takes all the turns again for the other" {
  var run = stopped_apart(1000, without_points, 1000, is_first_ahead: each(true, false))
  run.start_again(new_key, 100_000)
  run.pass_all(clean)
  run.expect_finished()
  expect run.bits == 1680 + 4 * 80
}

test "wherever the link is lost, and whichever side last heard the other, the sides finish" {
  settings = Settings { ..with_points, interval: each(none, some(1), some(3)) }
  var earlier = run_for(450, settings)
  for bits in 0..clean_bits(450, settings) by 7 {
    earlier.pass_until(bits, clean)
    for is_first_deaf in [true, false] {
      var run = copy earlier
      run.pass_until(bits + 100, (at, bit) => bit and is_firsts(at, settings) == is_first_deaf)
      run.start_again(new_key, 5000)
      run.pass_all(clean)
      run.expect_finished()
      expect run.bits < 5000
    }
  }
}

// A run that's cut short, with noise that may go in just one direction.
data Attempt { forecast: Forecast, is_one_way: Bool }
type Attempts = List<Attempt> where it.size <= 5

test "whatever the link did in earlier runs, no confirmed turn is lost, and a clean run finishes" (
  trial: Trial,
  attempts: Attempts,
) {
  var rng = random.new(trial.seed)
  var run = trial.run(edit rng)
  var unharmed = copy run
  unharmed.pass_all(clean)

  for attempt in attempts {
    var sent = List<Bool>()
    weathers = weather_by_bit(attempt.forecast)
    start = rng.below(unharmed.bits)
    spared = if attempt.is_one_way { some(rng.below(2)) } else { none }
    run.pass_until(start + rng.below(weathers.size + 1), (at, bit) => {
      sent.push(bit)
      weather = if at % 2 == spared { none } else { weathers.get(at - start) }
      arrival(sent, weather else :clean, edit rng)
    })

    lose_link(edit run, rng.below(200))
    run.start_again(random_key(edit rng), 1_000_000)
  }

  run.pass_all(clean)
  run.expect_finished()

  // This leaves room for a search, in which a few short checks may pass by chance.
  expect run.bits <= unharmed.bits + 100 * 2 * (trial.half_stretch + trial.check_bits)
}

// Inverts rounds 21 to 120, and the bits in `flips`.
fn after_long_burst(has_started_again: Bool, flips: [Size]) -> Run {
  var run = run_for(4096, Settings { ..without_points, stretch: 128, check_bits: 32 })
  if has_started_again { run.start_again(new_key, 100_000) }
  run.pass_all((at, bit) => bit != (3840 <= at < 23_040 or flips.has(at)))
  run.expect_finished()
  run
}

test "sides that have heard no offer since starting again go back to where they started" {
  expect after_long_burst(has_started_again: false, flips: []).bits == 26_688
  expect after_long_burst(has_started_again: true, flips: []).bits == 30_336
}

test "once they've heard an offer that they can take, a burst costs them what it costs new sides" {
  run = after_long_burst(has_started_again: each(false, true), flips: [0, 192])
  expect run.bits == 27_264
  expect run.first.side.cost() == Cost { conversation: 4096, checking: 14_080, repeating: 9088 }
  expect run.second.side.cost() == Cost { conversation: 4096, checking: 22_528, repeating: 640 }
}
