// Tests of when a side fails, and what it says.

import ../rewind { CheckBits, Cost, Failure, Settings, Side, Stretch }
import ./helpers/chatter { chatter }
import ./helpers/pair { clean, pair, short_round, short_rounds }

// Three rounds of talk, then three of long check, and the body of a fourth.
const bits_to_agree_on_96_turns = 6 * short_round + 32

test "it fails exactly when the budget ends before the long checks agree" {
  budget = each(0..400)
  var both = pair(96, short_rounds(budget))
  both.run(clean)
  for side in both.sides() {
    expect side.is_agreed() == (budget >= bits_to_agree_on_96_turns)
  }

  both.expect_right_or_out_of(budget)
}

test "if the budget ends before one side has heard the long check, only that side fails" {
  var both = pair(96, short_rounds(8 * short_round))
  both.run_flipping(at => at == 6 * short_round)
  both.expect_right(:first)
  expect both.second.finish() fails :out_of_budget(_)
}

test "finishing early is a different failure" {
  var end = Side.new(:first, chatter(1, 96), short_rounds(1000))
  _ = end.send()
  expect end.finish() fails :stopped_early(Cost { conversation: 1, checking: 0, repeating: 0 })
}

test "a failure says how many bits were spent" {
  cost = Cost { conversation: 60, checking: 30, repeating: 10 }
  expect "{Failure.out_of_budget(cost)}"
    == "the budget ended after 100 bits in all, before the long checks agreed"
  expect "{Failure.stopped_early(cost)}" == "stopped after 100 bits, before the long checks agreed"
}

test "settings outside their ranges are refused" {
  expect Stretch.of(30) is none and Stretch.of(33) is none and Stretch.of(32) == 32
  expect CheckBits.of(3) is none and CheckBits.of(33) is none
}

test "sides with different keys never agree" {
  var both = pair(96, short_rounds(100_000))
  both.second = pair(96, Settings { ..short_rounds(100_000), key: [8; 16] }).second
  both.run(clean)
  expect both.first.finish() fails :out_of_budget(_)
  expect both.second.finish() fails :out_of_budget(_)
}

test "sides that disagree about where a point falls never agree" {
  var both = pair(96, Settings { ..short_rounds(100_000), interval: 1 })
  both.second = pair(96, Settings { ..short_rounds(100_000), interval: each(none, some(2)) }).second
  both.run(clean)
  expect both.first.finish() fails :out_of_budget(_)
  expect both.second.finish() fails :out_of_budget(_)
}

test "sides that disagree about when the conversation is over never agree" {
  var both = pair(96, short_rounds(100_000))
  both.second = pair(each(64, 95, 97), short_rounds(100_000)).second
  both.run(clean)
  expect both.first.finish() fails :out_of_budget(_)
  expect both.second.finish() fails :out_of_budget(_)
}
