// Tests of points, and of what a caller is told along the way.

import random
import ../rewind { Conversation, Cost, Interval, Settings }
import ./helpers/draws { Ones, ShortInterval, Trial, random_key }
import ./helpers/pair { clean, is_firsts, pair, pair_of, watched_pair, with_points, without_points }
import ./helpers/weather { Forecast, arrival, weather_by_bit }

test "each point is confirmed after its long check" {
  turns = each(1000, 1024)
  var both = watched_pair(turns, with_points)
  for (bits, count) in [(320, 0), (480, 256), (960, 512), (1440, 768), (1760, 768)] {
    both.expect_after(bits, count)
  }

  both.expect_after(1920, turns, is_agreed: true)
  both.run(clean)
  both.expect_finished()
  for side in both.sides() {
    expect side.finish().cost == Cost { conversation: turns, checking: 2160 - turns, repeating: 0 }
  }
}

test "a side whose budget ends keeps its last point" {
  var both = watched_pair(1000, Settings { ..with_points, budget: 1200 })
  both.expect_after(1200, 512)
  for side in both.sides() {
    expect side.action() is :stop
      and side.confirmed().conversation.log == both.expected.turns[..512]
    expect side.finish() fails :out_of_budget(Cost {
      conversation: 704,
      checking: 496,
      repeating: 0,
    })
  }
}

test "a caller that gives up keeps its last point" {
  var both = watched_pair(1000, with_points)
  both.expect_after(1000, 512)
  for side in both.sides() { expect side.finish() fails :stopped_early(_) }
}

test "a point can follow every stretch" {
  var both = watched_pair(200, Settings { ..with_points, stretch: 32, check_bits: 4, interval: 1 })
  both.run(clean)
  both.expect_finished()
  expect both.bits == 1600 and both.callers[0].counts == [32, 64, 96, 128, 160, 192, 200]
}

test "on a clean link, a point takes just the rounds of one long check" {
  (stretch, rounds) =
    each((32, 4), (42, 4), (44, 3), (62, 3), (64, 2), (126, 2), (128, 1), (200, 1))
  interval = each(1, 2, 3)
  turns = each(0, 1, interval * stretch, interval * stretch + 1, 6 * stretch)
  var off = watched_pair(turns, Settings { ..without_points, stretch })
  var on = watched_pair(turns, Settings { ..without_points, stretch, interval })
  off.run(clean)
  on.run(clean)
  on.expect_finished()

  points = max(turns - 1, 0) / (interval * stretch)
  checking = off.bits - turns + points * rounds * (stretch + 16)
  for side in on.sides() {
    expect side.cost() == Cost { conversation: turns, checking, repeating: 0 }
  }
}

test "an interval is any number from 1" {
  expect Interval.of(0) is none
  var both = pair(1000, Settings { ..without_points, interval: Int.max_value() })
  both.run(clean)
  expect both.first.finish().cost.total() == 1680
}

test "with points off, nothing is confirmed until the whole is agreed" {
  var both = watched_pair(1000, without_points)
  both.expect_after(1280, 0)
  both.expect_after(1440, 1000, is_agreed: true)
  both.run(clean)
  expect both.bits == 1680 and both.callers[0].counts == [1000] and both.callers[1].counts == [1000]
}

test "a side says that the whole is agreed exactly when finishing would succeed" {
  var both = watched_pair(each(0, 1, 256, 300), each(without_points, with_points))
  for bits in 0..1000 {
    both.run_until(bits, clean)
    for side in both.sides() {
      agreement = side.finish() catch _ {
        expect not side.is_agreed()
        continue
      }

      expect side.is_agreed() and agreement.transcript == side.confirmed().transcript
      expect agreement.conversation == side.confirmed().conversation
    }
  }
}

test "a side that has missed a point catches up with one that confirmed it" {
  var both = watched_pair(1000, with_points)
  both.run_until(2320, (at, bit) => bit != (at >= 320 and is_firsts(at, with_points)))
  expect both.counts() == (256, 0)
  both.run(clean)
  both.expect_finished()
}

test "a point is never taken for the end, by a side whose conversation is over there" {
  settings = Settings { ..with_points, stretch: each(32, 64, 128) }
  point = 4 * settings.stretch
  (first_turns, second_turns) = each((point, 1000), (1000, point))
  var both = pair(first_turns, settings)
  both.second = pair(second_turns, settings).second
  both.run(clean)
  for side in both.sides() {
    expect not side.is_agreed() and side.confirmed().transcript.size == 0
    expect side.finish() fails :out_of_budget(_)
  }
}

test "wrong stretches that pass their short checks are never confirmed" (seed: u32) {
  var rng = random.new(seed)
  key = random_key(edit rng)
  var both =
    watched_pair(1000, Settings { ..with_points, key, stretch: 32, check_bits: 4, interval: 2 })
  both.run_flipping(_ => rng.chance(0.02))
  both.expect_finished()
}

test "any one flip in a point's long check keeps the side that hears it from confirming" {
  stretch = each(32, 64, 128)
  round = stretch + 16
  start = watched_pair(2 * stretch, Settings { ..with_points, stretch, interval: 1 })
  for flipped in 0..128 {
    var both = copy start
    at_flip = round + flipped / stretch * round + flipped % stretch
    both.run_until(round + 128 / stretch * round, (at, bit) => bit != (at == at_flip))
    expect both.counts().0 == if flipped % 2 == 0 { stretch } else { 0 }
    expect both.counts().1 == if flipped % 2 == 0 { 0 } else { stretch }
  }
}

test "a round of a point's long check that's replayed never adds up to a whole one" {
  var both = watched_pair(1000, Settings { ..with_points, budget: 10_000 }), sent = List<Bool>()
  both.run((at, bit) => {
    sent.push(bit)
    if at >= 5 * 80 and at % 80 < 64 { sent[4 * 80 + at % 80] } else { bit }
  })

  expect both.bits == 10_000 and both.counts() == (0, 0)
}

test "wherever a flip falls around a point, it costs a few rounds" {
  stretch = each(32, 64, 128)
  round = stretch + 16
  start = watched_pair(2 * stretch, Settings { ..with_points, stretch, interval: 1 })
  var unharmed = copy start
  unharmed.run(clean)
  for flipped in 0..(2 + 128 / stretch) * round {
    var both = copy start
    both.run_flipping(at => at == flipped)
    both.expect_finished()
    expect both.bits <= unharmed.bits + 4 * round
  }
}

test "a side that has gone on alone comes back for the other" {
  var both = watched_pair(1000, with_points)

  // Only the first side misses that the point's last round has passed.
  both.run_flipping(at => at == 479)
  both.expect_finished()

  // Two more rounds fail, and it takes one to meet and one to leave the point together.
  expect both.bits == 2160 + 4 * 80
}

test "heavy noise doesn't keep the sides at points that they've both confirmed" {
  var rng = random.new(each(0..5))
  var both =
    watched_pair(1000, Settings { ..with_points, budget: 150_000, stretch: 32, interval: 1 })
  both.run_flipping(_ => rng.chance(0.02))
  both.expect_finished()
}

test "what's confirmed stays, when noise leads the sides back behind it" {
  settings = Settings { ..with_points, interval: each(1, 4) }
  var both = watched_pair(1000, settings), fewest_held = 1000
  while both.counts().0 < 512 { both.run_until(both.bits + 80, clean) }

  // No round passes, so the search goes back as fast as it may.
  for _ in 0..100 {
    both.fail_round()
    fewest_held = min(fewest_held, both.first.cost().conversation)
  }

  expect fewest_held == 0 and both.counts() == (512, 512)
  both.run(clean)
  both.expect_finished()
}

test "whatever the link does, every point is right, and the cost is in proportion to the noise" (
  trial: Trial,
  interval: ShortInterval,
  max_ones: Ones?,
  forecast: Forecast,
  is_one_way: Bool,
) {
  var rng = random.new(trial.seed), sent = List<Bool>()
  var both = trial.watched_pair(edit rng, interval, max_ones)
  var unharmed = copy both
  unharmed.run(clean)

  // Noise in one direction lets one side confirm what the other misses.
  weathers = weather_by_bit(forecast)
  start = rng.below(unharmed.bits)
  spared = if is_one_way { some(rng.below(2)) } else { none }
  both.run((at, bit) => {
    sent.push(bit)
    if at % 2 == spared {
      bit
    } else {
      arrival(sent, weathers.get(at - start) else :clean, edit rng)
    }
  })

  both.expect_finished()

  // Long noise at the very end may keep one side, as it may with points off.
  [first, second] = both.sides()
  round = 2 * (trial.half_stretch + trial.check_bits)
  expect min(first.cost().total(), second.cost().total())
    <= unharmed.bits + 3 * weathers.size + 100 * round
}

test "wherever a burst falls among the points, nobody is left waiting" {
  settings = Settings { ..with_points, stretch: each(32, 64), interval: 1 }
  round = settings.stretch + 16
  rounds = each(1, 3, 12, 40)
  only_side = each(none, some(true), some(false))
  start = watched_pair(4 * settings.stretch, settings)
  var unharmed = copy start
  unharmed.run(clean)

  // These all begin before the last stretch.
  for from in 0..3 * (1 + 128 / settings.stretch) * round by 13 {
    var both = copy start
    both.run((at, bit) => {
      is_exposed = only_side.map(is_first => is_firsts(at, settings) == is_first) else true
      bit != (from <= at < from + rounds * round and is_exposed)
    })

    both.expect_finished()
    expect both.bits <= unharmed.bits + (2 * rounds + 10) * round
  }
}

// Always says the same bit, until there have been enough ones.
data Steady { bit: Bool, ones_left: Size }

Steady is Conversation {
  fn is_over(self) -> Bool { @ones_left == 0 }

  fn say(edit self) -> Bool {
    @ones_left -= Int(@bit)
    @bit
  }

  fn hear(edit self, bit: Bool) { @ones_left -= Int(bit) }
}

// An impostor who has the key stands in for a coincidence in the long hash.
test "a side never confirms or agrees on turns that contradict those that it has confirmed" {
  // With the impostor, the conversation either ends before the first point, or reaches it.
  ones_left = each(20, 100)
  settings = Settings { key: [7; 16], budget: 20_000, stretch: 32, interval: 1 }
  (ones, zeros) = (Steady { bit: true, ones_left }, Steady { bit: false, ones_left })
  var both = pair_of(ones, zeros, settings), impostors = pair_of(ones, ones, settings)
  both.run_until(5 * 48, clean)
  impostors.lose_link(5 * 48)

  confirmed = copy both.first.confirmed()
  expect confirmed.transcript.size == 32
  both.second = impostors.second
  both.run(clean)
  expect both.second.confirmed().transcript.size == min(ones_left, 32)
  expect both.first.confirmed() == confirmed and not both.first.is_agreed()
}
