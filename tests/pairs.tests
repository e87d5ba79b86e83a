// Two sides for tests that need long conversations or many of them. They're checked after each run,
// which is far quicker than after every bit.

import random
import ../chatter { random_key, unprotected }
import ../rewind { CheckBits, Settings, Side }
import ./helpers/walk { Walk, walks }

pub data Pair {
  first: Side<Walk>,
  second: Side<Walk>,
  // The unprotected conversation, and the state that it ends in.
  expected: List<Bool>,
  final_state: u64,
}

pub fn pair(turns: Size, settings: Settings) -> Pair {
  (first, second) = walks(turns)
  expected = unprotected(first, second)
  var end = copy first
  for bit in expected { end.step(bit) }
  Pair {
    first: Side.new(:first, first, settings),
    second: Side.new(:second, second, settings),
    expected,
    final_state: end.state,
  }
}

pub fn round_bits(settings: Settings) -> Size { settings.stretch + 2 * settings.check_bits }

// The turns that each side has confirmed.
pub fn Pair.counts(self) -> (Size, Size) {
  (@first.confirmed().transcript.size, @second.confirmed().transcript.size)
}

pub fn Pair.is_agreed(self) -> Bool { @first.is_agreed() and @second.is_agreed() }

fn Pair.totals(self) -> (Int, Int) { (@first.cost().total(), @second.cost().total()) }

// Goes on until both sides stop, and returns the bits that that took.
pub fn Pair.run(edit self, is_flipped: fn(Size) -> Bool) -> Size {
  (counts, totals) = (@counts(), @totals())
  var bits: Size = 0
  rewind.connect(edit @first, edit @second, (at, bit) => {
    bits += 1
    bit != is_flipped(at)
  })

  expect @counts().0 >= counts.0 and @counts().1 >= counts.1
  expect max(@totals().0 - totals.0, @totals().1 - totals.1) == bits
  bits
}

pub fn Pair.run_clean(edit self) -> Size { @run(_ => false) }

pub fn Pair.pass_bit(edit self, is_flipped: Bool = false) {
  if @first.action() is :send {
    @second.receive(@first.send() != is_flipped)
  } else {
    @first.receive(@second.send() != is_flipped)
  }
}

// The second side sends the nth bit from now, and the first never receives it.
pub fn Pair.lose_bit(edit self, nth: Size) {
  for _ in 1..nth { @pass_bit() }
  _ = @second.send()
}

// Stops when one side has confirmed `count` turns, and the other has just missed that.
pub fn Pair.stop_apart(edit self, count: Size, is_first_ahead: Bool) {
  var unharmed = copy self, bits = 0
  while unharmed.counts().0 < count {
    unharmed.pass_bit()
    bits += 1
  }

  // Each side hears one of the last two bits of the long check, if the stretch is 128 or less.
  for at in 0..bits {
    is_heard_by_the_other = (@first.action() is :send) == is_first_ahead
    @pass_bit(is_flipped: at >= bits - 2 and is_heard_by_the_other)
  }

  (firsts, seconds) = @counts()
  expect max(firsts, seconds) == count
    and (firsts > seconds) == is_first_ahead
    and firsts != seconds
}

pub fn Pair.start_again(edit self, edit rng: random.Rng, budget: Size) {
  (counts, totals) = (@counts(), @totals())
  key = random_key(edit rng)
  @first.start_again(key, budget)
  @second.start_again(key, budget)
  expect @counts() == counts and @totals() == totals
}

pub fn Pair.expect_finished(self) {
  for side in [@first, @second] {
    agreement = side.finish()
    expect agreement.transcript.bits() == @expected
    expect agreement.conversation.state == @final_state
  }
}

// The bits of a new conversation on a clean link.
pub fn clean_bits(turns: Size, settings: Settings) -> Size {
  var both = pair(turns, Settings { ..settings, budget: 1 << 40 })
  both.run_clean()
}

// Any way for two sides to stop a point apart. The later point may be the conversation's end.
pub data Gap {
  half_stretch: HalfStretch,
  interval: GapInterval,
  shared_points: SharedPoints,
  // The turns that follow the earlier point, in hundredths of an interval.
  rest: Rest,
  is_first_ahead: Bool,
}

pub type HalfStretch = Int where 16 <= it <= 64
pub type GapInterval = Int where 1 <= it <= 60
pub type SharedPoints = Int where 0 <= it <= 3
pub type Rest = Int where 1 <= it <= 300

pub fn Gap.settings(self, check_bits: CheckBits) -> Settings {
  Settings {
    key: [7; 16],
    budget: 1 << 40,
    stretch: 2 * @half_stretch,
    check_bits,
    interval: @interval,
  }
}

fn Gap.span(self) -> Size { 2 * @half_stretch * @interval }

pub fn Gap.turns_left(self) -> Size { (@span() * @rest).ceil_div(100) }

pub fn Gap.stopped(self, check_bits: CheckBits) -> Pair {
  shared = @shared_points * @span()
  var both = pair(shared + @turns_left(), @settings(check_bits))
  both.stop_apart(shared + min(@span(), @turns_left()), @is_first_ahead)
  both
}
