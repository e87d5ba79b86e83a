// Tests of what a caller is told along the way.

import random
import ../chatter { chatter, random_key }
import ../weather { Forecast, arrival, weather_by_bit }
import ../rewind { Cost, Interval, Settings, Side }
import ./runs { Trial, clean, is_firsts, run_for, with_points, without_points }

test "each point is confirmed after its long check" {
  turns = each(1000, 1024)
  var run = run_for(turns, with_points)
  for (bits, count) in [(320, 0), (480, 256), (960, 512), (1440, 768), (1760, 768)] {
    run.expect_after(bits, count)
  }

  run.expect_after(1920, turns, is_agreed: true)
  run.pass_all(clean)
  run.expect_finished()
  for side in run.sides() {
    expect side.finish().cost == Cost { conversation: turns, checking: 2160 - turns, repeating: 0 }
  }
}

test "a side whose budget ends keeps its last point" {
  var run = run_for(1000, Settings { ..with_points, budget: 1200 })
  run.expect_after(1200, 512)
  for side in run.sides() {
    expect side.action() is :stop and side.confirmed().conversation.log == run.expected[..512]
    expect side.finish() fails :out_of_budget(Cost {
      conversation: 704,
      checking: 496,
      repeating: 0,
    })
  }
}

test "a caller that gives up keeps its last point" {
  var run = run_for(1000, with_points)
  run.expect_after(1000, 512)
  for side in run.sides() { expect side.finish() fails :stopped_early(_) }
}

test "a point can follow every stretch" {
  var run = run_for(200, Settings { ..with_points, stretch: 32, check_bits: 4, interval: 1 })
  run.pass_all(clean)
  run.expect_finished()
  expect run.bits == 1600 and run.first.counts == [32, 64, 96, 128, 160, 192, 200]
}

test "on a clean link, a point takes just the rounds of one long check" {
  (stretch, rounds) =
    each((32, 4), (42, 4), (44, 3), (62, 3), (64, 2), (126, 2), (128, 1), (200, 1))
  interval = each(1, 2, 3)
  turns = each(0, 1, interval * stretch, interval * stretch + 1, 6 * stretch)
  var off = run_for(turns, Settings { ..without_points, stretch })
  var on = run_for(turns, Settings { ..without_points, stretch, interval })
  off.pass_all(clean)
  on.pass_all(clean)
  on.expect_finished()

  points = max(turns - 1, 0) / (interval * stretch)
  checking = off.bits - turns + points * rounds * (stretch + 16)
  for side in on.sides() {
    expect side.cost() == Cost { conversation: turns, checking, repeating: 0 }
  }
}

test "an interval is any number from 1" {
  expect Interval.of(0) is none
  settings = Settings { ..without_points, interval: Int.max_value() }
  var first = Side.new(:first, chatter(1, 1000), settings)
  var second = Side.new(:second, chatter(2, 1000), settings)
  rewind.connect(edit first, edit second, clean)
  expect first.finish().cost.total() == 1680
}

test "with points off, nothing is confirmed until the whole is agreed" {
  var run = run_for(1000, without_points)
  run.expect_after(1280, 0)
  run.expect_after(1440, 1000, is_agreed: true)
  run.pass_all(clean)
  expect run.bits == 1680 and run.first.counts == [1000] and run.second.counts == [1000]
}

test "a side says that the whole is agreed exactly when finishing would succeed" {
  var run = run_for(each(0, 1, 256, 300), each(without_points, with_points))
  for bits in 0..1000 {
    run.pass_until(bits, clean)
    for side in run.sides() {
      agreement = side.finish() catch _ {
        expect not side.is_agreed()
        continue
      }

      expect side.is_agreed() and agreement.transcript == side.confirmed().transcript
      expect agreement.conversation == side.confirmed().conversation
    }
  }
}

test "a side that has missed a point catches up with one that confirmed it" {
  var run = run_for(1000, with_points)
  run.pass_until(2320, (at, bit) => bit != (at >= 320 and is_firsts(at, with_points)))
  expect run.first.count() == 256 and run.second.count() == 0
  run.pass_all(clean)
  run.expect_finished()
}

test "a point is never taken for the end, by a side whose conversation is over there" {
  settings = Settings { ..with_points, stretch: each(32, 64, 128) }
  point = 4 * settings.stretch
  (first_turns, second_turns) = each((point, 1000), (1000, point))
  var first = Side.new(:first, chatter(1, first_turns), settings)
  var second = Side.new(:second, chatter(2, second_turns), settings)
  rewind.connect(edit first, edit second, clean)
  for side in [first, second] {
    expect not side.is_agreed() and side.confirmed().transcript.size == 0
    expect side.finish() fails :out_of_budget(_)
  }
}

test "wrong stretches that pass their short checks are never confirmed" (seed: u32) {
  var rng = random.new(seed)
  key = random_key(edit rng)
  var run = run_for(1000, Settings { ..with_points, key, stretch: 32, check_bits: 4, interval: 2 })
  run.pass_all((_, bit) => bit != rng.chance(0.02))
  run.expect_finished()
}

test "any one flip in a point's long check keeps the side that hears it from confirming" {
  stretch = each(32, 64, 128)
  round = stretch + 16
  start = run_for(2 * stretch, Settings { ..with_points, stretch, interval: 1 })
  for flipped in 0..128 {
    var run = copy start
    at_flip = round + flipped / stretch * round + flipped % stretch
    run.pass_until(round + 128 / stretch * round, (at, bit) => bit != (at == at_flip))
    expect run.first.count() == if flipped % 2 == 0 { stretch } else { 0 }
    expect run.second.count() == if flipped % 2 == 0 { 0 } else { stretch }
  }
}

test "a round of a point's long check that's replayed never adds up to a whole one" {
  var run = run_for(1000, Settings { ..with_points, budget: 10_000 }), sent = List<Bool>()
  run.pass_all((at, bit) => {
    sent.push(bit)
    if at >= 5 * 80 and at % 80 < 64 { sent[4 * 80 + at % 80] } else { bit }
  })

  expect run.bits == 10_000 and run.first.count() == 0 and run.second.count() == 0
}

test "wherever a flip falls around a point, it costs a few rounds" {
  stretch = each(32, 64, 128)
  round = stretch + 16
  start = run_for(2 * stretch, Settings { ..with_points, stretch, interval: 1 })
  var unharmed = copy start
  unharmed.pass_all(clean)
  for flipped in 0..(2 + 128 / stretch) * round {
    var run = copy start
    run.pass_all((at, bit) => bit != (at == flipped))
    run.expect_finished()
    expect run.bits <= unharmed.bits + 4 * round
  }
}

test "a side that has gone on alone comes back for the other" {
  var run = run_for(1000, with_points)

  // Only the first side misses that the point's last round has passed.
  run.pass_all((at, bit) => bit != (at == 479))
  run.expect_finished()

  // Two more rounds fail, and it takes one to meet and one to leave the point together.
  expect run.bits == 2160 + 4 * 80
}

test "heavy noise doesn't keep the sides at points that they've both confirmed" {
  var rng = random.new(each(0..5))
  var run = run_for(1000, Settings { ..with_points, budget: 150_000, stretch: 32, interval: 1 })
  run.pass_all((_, bit) => bit != rng.chance(0.02))
  run.expect_finished()
}

test "what's confirmed stays, when noise leads the sides back behind it" {
  settings = Settings { ..with_points, interval: each(1, 4) }
  var run = run_for(1000, settings), fewest_held = 1000
  while run.first.count() < 512 { run.pass_until(run.bits + 80, clean) }

  // Every offer arrives, but no round passes, so the search goes back as fast as it may.
  for _ in 0..100 {
    run.pass_until(run.bits + 80, (at, bit) => bit != (at % 80 == 64))
    fewest_held = min(fewest_held, run.first.side.cost().conversation)
  }

  expect fewest_held == 0 and run.first.count() == 512 and run.second.count() == 512
  run.pass_all(clean)
  run.expect_finished()
}

test "whatever the link does, every point is right, and the cost is in proportion to the noise" (
  trial: Trial,
  forecast: Forecast,
  is_one_way: Bool,
) {
  var rng = random.new(trial.seed), sent = List<Bool>()
  var run = trial.run(edit rng)
  var unharmed = copy run
  unharmed.pass_all(clean)

  // Noise in one direction lets one side confirm what the other misses.
  weathers = weather_by_bit(forecast)
  start = rng.below(unharmed.bits)
  spared = if is_one_way { some(rng.below(2)) } else { none }
  run.pass_all((at, bit) => {
    sent.push(bit)
    if at % 2 == spared {
      bit
    } else {
      arrival(sent, weathers.get(at - start) else :clean, edit rng)
    }
  })

  run.expect_finished()

  // Long noise at the very end may keep one side, as it may with points off.
  [first, second] = run.sides()
  round = 2 * (trial.half_stretch + trial.check_bits)
  expect min(first.cost().total(), second.cost().total())
    <= unharmed.bits + 3 * weathers.size + 100 * round
}

test "wherever a burst falls among the points, nobody is left waiting" {
  settings = Settings { ..with_points, stretch: each(32, 64), interval: 1 }
  round = settings.stretch + 16
  rounds = each(1, 3, 12, 40)
  only_side = each(none, some(true), some(false))
  start = run_for(4 * settings.stretch, settings)
  var unharmed = copy start
  unharmed.pass_all(clean)

  // These all begin before the last stretch.
  for from in 0..3 * (1 + 128 / settings.stretch) * round by 13 {
    var run = copy start
    run.pass_all((at, bit) => {
      is_exposed = only_side.map(is_first => is_firsts(at, settings) == is_first) else true
      bit != (from <= at < from + rounds * round and is_exposed)
    })

    run.expect_finished()
    expect run.bits <= unharmed.bits + (2 * rounds + 10) * round
  }
}
