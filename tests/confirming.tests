// Tests of what a caller is told along the way.

import ../chatter { Chatter, chatter, unprotected }
import ../rewind { Settings, Side }

const without_points = Settings { key: [7; 16], budget: 100_000 }

// One side, with a caller that asks what's confirmed after every bit.
data Caller {
  side: Side<Chatter>,
  start: Chatter,
  // Each count of confirmed turns that it has been told, after the first.
  counts: List<Size> = [],
}

fn Caller.count(self) -> Size { @side.confirmed().transcript.size }

// Expects the confirmed turns to be a start of the true ones, with the state that they lead to.
fn Caller.ask(edit self, expected: [Bool]) {
  earlier = @counts.last() else 0
  expect @count() >= earlier
  if @count() > earlier { @counts.push(@count()) }

  confirmed = @side.confirmed()
  expect confirmed.conversation.log == expected[..@count()]
  for turn in 0..@count() { expect confirmed.transcript.bit(turn) == expected[turn] }
  if @count() == 0 { expect confirmed.conversation == @start }
  if @side.is_agreed() { expect @count() == expected.size }
}

data Run { first: Caller, second: Caller, expected: List<Bool>, bits: Size = 0 }

fn run_of(first: Chatter, second: Chatter, settings: Settings) -> Run {
  Run {
    first: Caller { side: Side.new(:first, first, settings), start: first },
    second: Caller { side: Side.new(:second, second, settings), start: second },
    expected: unprotected(first, second),
  }
}

fn run_for(turns: Size, settings: Settings) -> Run {
  run_of(chatter(1, turns), chatter(2, turns), settings)
}

fn Run.sides(self) -> [Side<Chatter>; 2] { [@first.side, @second.side] }

// Goes on until `end` bits have crossed, or both sides have stopped. `link` is as for `connect`.
fn Run.pass_until(edit self, end: Size, link: fn(Size, Bool) -> Bool) {
  while @bits < end {
    (firsts, seconds) = (@first.side.action(), @second.side.action())
    if firsts is :stop and seconds is :stop { return }
    sent = if firsts is :send {
      @first.side.send()
    } else {
      seconds is :send and @second.side.send()
    }

    arrived = link(@bits, sent)
    if firsts is :receive { @first.side.receive(arrived) }
    if seconds is :receive { @second.side.receive(arrived) }
    @bits += 1
    @first.ask(@expected)
    @second.ask(@expected)
  }
}

fn Run.pass_all(edit self, link: fn(Size, Bool) -> Bool) { @pass_until(1 << 40, link) }

fn clean(_at: Size, bit: Bool) -> Bool { bit }

// Expects both sides to have this many turns confirmed after some bits of a clean link.
fn Run.expect_after(edit self, bits: Size, count: Size, is_agreed: Bool = false) {
  @pass_until(bits, clean)
  expect @bits == bits and @first.count() == count and @second.count() == count
  for side in @sides() { expect side.is_agreed() == is_agreed }
}

test "with points off, nothing is confirmed until the whole is agreed" {
  var run = run_for(1000, without_points)
  run.expect_after(1280, 0)
  run.expect_after(1440, 1000, is_agreed: true)
  run.pass_all(clean)
  expect run.bits == 1680 and run.first.counts == [1000] and run.second.counts == [1000]
}

test "a side says that the whole is agreed exactly when finishing would succeed" {
  var run = run_for(each(0, 1, 200), without_points)
  for bits in 0..1000 {
    run.pass_until(bits, clean)
    for side in run.sides() {
      agreement = side.finish() catch _ {
        expect not side.is_agreed()
        continue
      }

      expect side.is_agreed() and agreement.transcript == side.confirmed().transcript
      expect agreement.conversation == side.confirmed().conversation
    }
  }
}
