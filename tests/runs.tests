// Two sides for tests, whose callers check what's confirmed after every bit.

import random
import ../chatter { Chatter, chatter, random_key, unprotected }
import ../rewind { CheckBits, Key, Settings, Side, Transcript }

pub const without_points = Settings { key: [7; 16], budget: 100_000 }
pub const with_points = Settings { ..without_points, interval: 4 }

// One side, with a caller that asks what's confirmed after every bit.
pub data Caller {
  side: Side<Chatter>,
  // What it was last told.
  turns: Transcript = Transcript.new(),
  state: Chatter,
  was_agreed: Bool = false,
  // Whether it has begun a run with more confirmed than the other, and confirmed no more since.
  has_been_ahead: Bool = false,
  // Each count of confirmed turns that it has been told, after the first.
  counts: List<Size> = [],
}

pub fn Caller.count(self) -> Size { @side.confirmed().transcript.size }

// Expects the confirmed turns to be a start of the true ones, with the state that they lead to.
pub fn Caller.ask(edit self, expected: [Bool], span: Int) {
  confirmed = @side.confirmed()
  if @count() > @turns.size {
    expect confirmed.transcript.bits() == expected[..@count()]
    expect confirmed.conversation.log == expected[..@count()]
    @counts.push(@count())
    @has_been_ahead = false
    @turns = confirmed.transcript
    @state = confirmed.conversation
  }

  expect confirmed.transcript == @turns and confirmed.conversation == @state
  expect not @side.is_agreed() or @count() == expected.size
  expect @side.is_agreed() or not @was_agreed
  @was_agreed = @side.is_agreed()
  expect @side.cost().conversation <= @count() + span
}

fn Caller.start_again(edit self, key: Key, budget: Size) {
  (was_agreed, bits) = (@side.is_agreed(), @side.cost().total())
  @side.start_again(key, budget)
  expect @side.confirmed().transcript == @turns and @side.confirmed().conversation == @state
  expect @side.is_agreed() == was_agreed
  expect @side.cost().total() == bits

  // A side that has been ahead may begin at the point before.
  previous = @counts.get(@counts.size - 2) else 0
  held = @side.cost().conversation
  expect held == @count() or (@has_been_ahead and held == previous)
}

// `span` is the turns in an interval, or in the whole conversation if points are off.
pub data Run { first: Caller, second: Caller, expected: List<Bool>, span: Int, bits: Size = 0 }

pub fn run_of(first: Chatter, second: Chatter, settings: Settings) -> Run {
  Run {
    first: Caller { side: Side.new(:first, first, settings), state: first },
    second: Caller { side: Side.new(:second, second, settings), state: second },
    expected: unprotected(first, second),
    span: settings.interval.map(interval => interval * settings.stretch) else first.turns,
  }
}

pub fn run_for(turns: Size, settings: Settings) -> Run {
  run_of(chatter(1, turns), chatter(2, turns), settings)
}

pub fn Run.sides(self) -> [Side<Chatter>; 2] { [@first.side, @second.side] }

// Goes on until `end` bits have crossed, or both sides have stopped. `link` is as for `connect`.
pub fn Run.pass_until(edit self, end: Size, link: fn(Size, Bool) -> Bool) {
  while @bits < end {
    (firsts, seconds) = (@first.side.action(), @second.side.action())
    if firsts is :stop and seconds is :stop { return }
    sent = if firsts is :send {
      @first.side.send()
    } else {
      seconds is :send and @second.side.send()
    }

    arrived = link(@bits, sent)
    if firsts is :receive { @first.side.receive(arrived) }
    if seconds is :receive { @second.side.receive(arrived) }
    @bits += 1
    @first.ask(@expected, @span)
    @second.ask(@expected, @span)
    expect (@first.count() - @second.count()).abs() <= @span
  }
}

pub fn Run.pass_all(edit self, link: fn(Size, Bool) -> Bool) { @pass_until(1 << 40, link) }

// Starts both sides again, and expects that to change nothing that their callers were told.
pub fn Run.start_again(edit self, key: Key, budget: Size) {
  @first.start_again(key, budget)
  @second.start_again(key, budget)
  if @first.count() > @second.count() { @first.has_been_ahead = true }
  if @second.count() > @first.count() { @second.has_been_ahead = true }
  @bits = 0
}

pub fn clean(_at: Size, bit: Bool) -> Bool { bit }

// Expects both sides to have this many turns confirmed after some bits of a clean link.
pub fn Run.expect_after(edit self, bits: Size, count: Size, is_agreed: Bool = false) {
  @pass_until(bits, clean)
  expect @bits == bits and @first.count() == count and @second.count() == count
  for side in @sides() { expect side.is_agreed() == is_agreed }
}

// Expects both sides to have been told of each point in turn, and then to agree on the whole.
pub fn Run.expect_finished(self) {
  var counts = List<Size>()
  for point in @span..@expected.size by max(@span, 1) { counts.push(point) }
  if @expected.size > 0 { counts.push(@expected.size) }
  expect @first.counts == counts and @second.counts == counts
  for side in @sides() { expect side.finish().transcript.bits() == @expected }
}

// Whether a bit is one that the first side sends, in rounds of these settings.
pub fn is_firsts(at: Size, settings: Settings) -> Bool {
  slot = at % (settings.stretch + 2 * settings.check_bits)
  if slot < settings.stretch {
    slot % 2 == 0
  } else {
    slot < settings.stretch + settings.check_bits
  }
}

// Two sides that stop when one has confirmed `count` turns, and the other has just missed that.
pub fn stopped_apart(turns: Size, settings: Settings, count: Size, is_first_ahead: Bool) -> Run {
  var run = run_for(turns, settings)
  while run.first.count() < count and run.second.count() < count {
    var next = copy run
    next.pass_until(run.bits + settings.stretch, clean)
    if next.first.count() < count {
      run = next
      run.pass_until(run.bits + 2 * settings.check_bits, clean)
    } else {
      run.pass_until(next.bits, (at, bit) => bit != (is_firsts(at, settings) == is_first_ahead))
    }
  }

  expect (run.first.count() == count) == is_first_ahead and run.first.count() != run.second.count()
  run
}

// Any settings with points on, and a conversation whose length may depend on what's said.
pub data Trial {
  seed: u32,
  half_stretch: HalfStretch,
  check_bits: CheckBits,
  interval: ShortInterval,
  max_ones: Ones?,
}

pub type HalfStretch = Int where 16 <= it <= 80
pub type ShortInterval = Int where 1 <= it <= 4
pub type Ones = Int where 0 <= it <= 400

pub fn Trial.run(self, edit rng: random.Rng) -> Run {
  settings = Settings {
    key: random_key(edit rng),
    budget: 1_000_000,
    stretch: 2 * @half_stretch,
    check_bits: @check_bits,
    interval: @interval,
  }

  first = Chatter { secret: @seed, turns: 800, max_ones: @max_ones }
  run_of(first, Chatter { ..first, secret: ~u64(@seed) }, settings)
}
