// Checks that confirming a point and asking about it take no longer as the transcript grows, and
// that a long conversation is quick to start again and to catch up.

import rewind { Conversation, Settings, Side }
import ../tests/helpers/walk { Walk, walks }

const turns = 10_000_000

// Follows a side from its confirmed turns alone.
data Caller { walk: Walk, points: Size = 0 }

fn Caller.ask(edit self, side: Side<Walk>) {
  confirmed = side.confirmed()
  seen = turns - @walk.turns_left
  if confirmed.transcript.size == seen { return }
  for turn in seen..confirmed.transcript.size { @walk.step(confirmed.transcript.bit(turn)) }
  if confirmed.conversation != @walk { panic("a point's turns don't lead to its state") }
  @points += 1
}

fn ask_after_every_bit() {
  settings = Settings { key: [7; 16], budget: 40_000_000, interval: 1 }
  var ann = Caller { walk: walks(turns).0 }, bo = Caller { walk: walks(turns).1 }
  var first = Side.new(:first, ann.walk, settings), second = Side.new(:second, bo.walk, settings)

  start = Clock.monotonic()
  while first.action() is not :stop {
    if first.action() is :send {
      second.receive(first.send())
    } else {
      first.receive(second.send())
    }

    ann.ask(first)
    bo.ask(second)
  }

  elapsed = Clock.monotonic() - start
  Console.print("{turns} turns took {elapsed}")

  // A script isn't optimized. This takes about a second, and a third of that once it's built.
  if elapsed > 10s { panic("that's more than a few seconds") }
  if ann.points != turns / 64 or bo.points != turns / 64 { panic("a point was missed") }
  for side in [first, second] {
    if side.finish().cost.total() != 37_500_240 { panic("the run took the wrong number of bits") }
  }
}

fn start_again_late() {
  settings = Settings { key: [7; 16], budget: 30_000_000, interval: 1 }
  var ann = Caller { walk: walks(turns).0 }, bo = Caller { walk: walks(turns).1 }
  var first = Side.new(:first, ann.walk, settings), second = Side.new(:second, bo.walk, settings)

  start = Clock.monotonic()
  rewind.connect(edit first, edit second, (_, bit) => bit)
  first.start_again([8; 16], 10_000_000)
  second.start_again([8; 16], 10_000_000)
  for side in [first, second] {
    if side.confirmed().transcript.size != 8_000_000 { panic("the wrong turns are confirmed") }
  }

  rewind.connect(edit first, edit second, (_, bit) => bit)
  elapsed = Clock.monotonic() - start
  Console.print("{turns} turns in two runs took {elapsed}")

  if elapsed > 10s { panic("that's more than a few seconds") }
  ann.ask(first)
  bo.ask(second)
  if not ann.walk.is_over() or ann.walk.state != bo.walk.state { panic("the turns are wrong") }
  for side in [first, second] {
    if side.finish().cost.total() != 30_000_000 + 7_500_240 {
      panic("the new run took the wrong number of bits")
    }
  }
}

fn catch_up_on_all() {
  settings = Settings { key: [7; 16], budget: 20_000_000 }
  (ann, bo) = walks(turns)
  var first = Side.new(:first, ann, settings), second = Side.new(:second, bo, settings)

  // The second side agrees as it sends the last bit of its long check, and that bit is lost.
  while not second.is_agreed() {
    if first.action() is :send {
      second.receive(first.send())
    } else {
      bit = second.send()
      if not second.is_agreed() { first.receive(bit) }
    }
  }

  // One run finds the gap, and the next has just the bits that a new conversation needs to agree.
  start = Clock.monotonic()
  for (key, budget) in [(u8(8), 6 * 80), (9, (turns / 64 + 2) * 80 - 16)] {
    if first.is_agreed() { panic("the sides weren't apart") }
    first.start_again([key; 16], budget)
    second.start_again([key; 16], budget)
    rewind.connect(edit first, edit second, (_, bit) => bit)
  }

  elapsed = Clock.monotonic() - start
  Console.print("catching up on {turns} turns took {elapsed}")

  if elapsed > 10s { panic("that's more than a few seconds") }
  if first.finish().transcript != second.finish().transcript { panic("the turns are wrong") }
}

fn main() {
  ask_after_every_bit()
  start_again_late()
  catch_up_on_all()
}
