// These tests look inside a side. rewind.tests has those that a user could write.

import random
import ./chatter { Chatter, chatter, unprotected }
import ./rewind { connect }

test "a side keeps what it agreed on, even if it's then rewound" {
  settings = Settings { key: [7; 16], budget: 3_000_000, stretch: 32 }
  var first = Side.new(:first, chatter(1, 96), settings)
  var second = Side.new(:second, chatter(2, 96), settings)

  // Both agree in the seventh round, and then hear noise for so long that an offer matches by
  // chance.
  var rng = random.new(1)
  connect(edit first, edit second, (at, bit) => if at < 7 * 48 { bit } else { rng.chance(0.5) })
  expected = unprotected(chatter(1, 96), chatter(2, 96))
  expect first.history.transcript.bits() != expected
  expect first.finish().transcript.bits() == expected
}

// Watches a side from outside, and remembers every state that it has saved and not gone back past.
type Watcher { saved: List<Chatter>, farthest: Size = 0, turns_undone: Size = 0 }

fn Watcher.check(edit self, end: Side<Chatter>) {
  history = end.history
  position = history.saved.position
  if position == @saved.size { @saved.push(history.conversation) }
  @saved.truncate(position + 1)
  @farthest = max(@farthest, position)
  expect history.saved.count() <= 1 + @farthest.bit_width()

  if history.turns_undone > @turns_undone {
    @turns_undone = history.turns_undone
    expect history.conversation == @saved[position]
    expect history.transcript.bits() == history.conversation.log
  }
}

test "under noise, a side keeps few states, and only returns to those that it saved" (seed: u32) {
  settings = Settings { key: [7; 16], budget: 100_000, stretch: 32, check_bits: 4 }
  var rng = random.new(seed)
  var first = Side.new(:first, chatter(1, 1000), settings)
  var second = Side.new(:second, chatter(2, 1000), settings)
  var first_watcher = Watcher { saved: [chatter(1, 1000)] }
  var second_watcher = Watcher { saved: [chatter(2, 1000)] }
  while first.action() is not :stop and second.action() is not :stop {
    is_flipped = rng.chance(0.02)
    if first.action() is :send {
      second.receive(first.send() != is_flipped)
    } else {
      first.receive(second.send() != is_flipped)
    }

    first_watcher.check(first)
    second_watcher.check(second)
  }

  expect first_watcher.turns_undone > 0 and first_watcher.farthest == 32
}
