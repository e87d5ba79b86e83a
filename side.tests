// These tests look inside a side. rewind.tests has those that a user could write.

import random
import ./chatter { chatter, unprotected }
import ./rewind { connect }

test "a side keeps what it agreed on, even if it's then rewound" {
  settings = Settings { key: [7; 16], budget: 3_000_000, stretch: 32 }
  var first = Side.new(:first, chatter(1, 96), settings)
  var second = Side.new(:second, chatter(2, 96), settings)

  // Both agree in the seventh round, and then hear noise for so long that an offer matches by
  // chance.
  var rng = random.new(1)
  connect(edit first, edit second, (at, bit) => if at < 7 * 48 { bit } else { rng.chance(0.5) })
  expected = unprotected(chatter(1, 96), chatter(2, 96))
  expect first.history.transcript.bits() != expected
  expect first.finish().transcript.bits() == expected
}
