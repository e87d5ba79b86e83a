// Tests of `connect`. Those of the calls that it makes are in tests/.

import random
import ./tests/helpers/draws { Length, ShortInterval, Trial }
import ./tests/helpers/pair { pair, without_points }

test "the link is given the bits of a side that stays after the other has left" {
  var both = pair(96, without_points), bits_carried = 0

  // The first side misses the check that follows the second's receipt, and waits for another.
  connect(edit both.first, edit both.second, (at, bit) => {
    bits_carried += 1
    bit != (at == 7 * 80 - 1)
  })

  both.expect_finished()
  expect both.totals() == (bits_carried, 7 * 80)
}

test "the link is given every bit once and in order, whichever side stops first" (
  trial: Trial,
  interval: ShortInterval?,
  length: Length,
) {
  var rng = random.new(trial.seed), numbers = List<Size>()
  var both = trial.pair(edit rng, 10_000, interval, length)
  connect(edit both.first, edit both.second, (at, bit) => {
    numbers.push(at)
    bit != rng.chance(0.005)
  })

  bits_used = max(both.totals().0, both.totals().1)
  expect numbers.size == bits_used
  for at, number in numbers { expect number == at }
}
