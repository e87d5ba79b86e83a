// Tests of a link with no noise.

import ../rewind { CheckBits, Key, Settings }
import ./helpers/draws { HalfStretch, ShortInterval, Turns }
import ./helpers/pair { clean, pair, short_round, short_rounds }

test "a clean link gives the unprotected conversation, and nothing is rewound" (
  key: Key,
  secret: u64,
  turns: Turns,
  half_stretch: HalfStretch,
  check_bits: CheckBits,
  interval: ShortInterval?,
) {
  settings = Settings { key, budget: 100_000, stretch: 2 * half_stretch, check_bits, interval }
  var both = pair(turns, settings, secret)
  both.run(clean)
  both.expect_finished()
  for side in both.sides() {
    expect side.cost().repeating == 0 and side.cost().total() == both.bits
  }
}

test "on a clean link, the turns cross as they are" {
  var both = pair(100, short_rounds(1000)), bodies = List<Bool>()
  both.run((at, bit) => {
    if at % short_round < 32 { bodies.push(bit) }
    bit
  })

  expect bodies[..100] == both.expected.turns
}
