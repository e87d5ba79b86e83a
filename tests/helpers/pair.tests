// Two sides and the link between them, which is how every test holds a conversation.

import random
import ../../rewind { Conversation, Key, Role, Settings, Side }
import ./caller { Caller }
import ./chatter { Chatter, Talk, chatter, unprotected }
import ./walk { Walk, walks }
import ./weather { Weather, arrival }

pub const without_points = Settings { key: [7; 16], budget: 100_000 }
pub const with_points = Settings { ..without_points, interval: 4 }

// A round of these settings has 32 bits of body, and then two checks of 8.
pub fn short_rounds(budget: Size) -> Settings { Settings { ..without_points, budget, stretch: 32 } }

pub const short_round = 48

pub fn round_bits(settings: Settings) -> Size { settings.stretch + 2 * settings.check_bits }

// Whether a bit is one that the first side sends, in rounds of these settings.
pub fn is_firsts(at: Size, settings: Settings) -> Bool {
  slot = at % round_bits(settings)
  if slot < settings.stretch {
    slot % 2 == 0
  } else {
    slot < settings.stretch + settings.check_bits
  }
}

// A link is given each bit and its number in the run, and returns the bit that arrives.
pub fn clean(_at: Size, bit: Bool) -> Bool { bit }

pub data Pair<C: Conversation + Equal> {
  first: Side<C>,
  second: Side<C>,
  // Those of the first run.
  settings: Settings,
  expected: Talk<C>,
  // The bits that have crossed in this run.
  bits: Size = 0,
  // A pair that's watched has a caller for each side, which checks it after every bit. That's too
  // slow for long conversations, or for very many.
  callers: List<Caller<C>>,
}

pub fn pair_of<C: Conversation + Equal>(
  first: C,
  second: C,
  settings: Settings,
  is_watched: Bool = false,
) -> Pair<C> {
  Pair {
    first: Side.new(:first, first, settings),
    second: Side.new(:second, second, settings),
    settings,
    expected: unprotected(first, second),
    callers: if is_watched { [Caller.new(:first, first), Caller.new(:second, second)] } else { [] },
  }
}

pub fn pair(
  turns: Size,
  settings: Settings,
  secret: u64 = 1,
  max_ones: Size? = none,
  is_watched: Bool = false,
) -> Pair<Chatter> {
  first = Chatter { secret, turns, max_ones }
  pair_of(first, Chatter { ..first, secret: ~secret }, settings, is_watched)
}

pub fn watched_pair(turns: Size, settings: Settings) -> Pair<Chatter> {
  pair_of(chatter(1, turns), chatter(2, turns), settings, is_watched: true)
}

// A Chatter's state grows with its turns, so long conversations use this.
pub fn quick_pair(turns: Size, settings: Settings) -> Pair<Walk> {
  (first, second) = walks(turns)
  pair_of(first, second, settings)
}

// The bits of a new conversation on a clean link.
pub fn clean_bits(turns: Size, settings: Settings) -> Size {
  var both = quick_pair(turns, Settings { ..settings, budget: 1 << 40 })
  both.run(clean)
  both.bits
}

pub fn Pair.sides(self) -> [Side<C>; 2] { [@first, @second] }

// The turns that each side has confirmed.
pub fn Pair.counts(self) -> (Size, Size) {
  (@first.confirmed().transcript.size, @second.confirmed().transcript.size)
}

// The bits that each side has spent.
pub fn Pair.totals(self) -> (Int, Int) { (@first.cost().total(), @second.cost().total()) }

pub fn Pair.is_agreed(self) -> Bool { @first.is_agreed() and @second.is_agreed() }

// The turns in an interval, or in the whole conversation if points are off.
fn Pair.span(self) -> Size {
  @settings.interval.map(interval => interval * @settings.stretch) else @expected.turns.size
}

fn Pair.ask_callers(edit self) {
  if @callers.is_empty() { return }
  span = @span()
  @callers[0].ask(@first, @expected.turns, span)
  @callers[1].ask(@second, @expected.turns, span)
  (firsts, seconds) = @counts()
  expect (firsts - seconds).abs() <= span
}

// Goes on until `end` bits have crossed in this run, or both sides have stopped.
pub fn Pair.run_until(edit self, end: Size, link: fn(Size, Bool) -> Bool) {
  while @bits < end {
    (firsts, seconds) = (@first.action(), @second.action())
    if firsts is :stop and seconds is :stop { return }
    sent = if firsts is :send { @first.send() } else { seconds is :send and @second.send() }
    arrived = link(@bits, sent)
    if firsts is :receive { @first.receive(arrived) }
    if seconds is :receive { @second.receive(arrived) }
    @bits += 1
    @ask_callers()
  }
}

// Goes on until both sides have stopped.
pub fn Pair.run(edit self, link: fn(Size, Bool) -> Bool) {
  (counts, totals, start) = (@counts(), @totals(), @bits)
  if @callers.is_empty() {
    var bits = start
    rewind.connect(edit @first, edit @second, (at, bit) => {
      bits += 1
      link(start + at, bit)
    })

    @bits = bits
  } else {
    @run_until(1 << 40, link)
  }

  expect @counts().0 >= counts.0 and @counts().1 >= counts.1
  expect max(@totals().0 - totals.0, @totals().1 - totals.1) == @bits - start
}

pub fn Pair.run_flipping(edit self, is_flipped: fn(Size) -> Bool) {
  @run((at, bit) => bit != is_flipped(at))
}

// Runs both sides through the weather of each bit, and then over a clean link.
pub fn Pair.run_through(edit self, weathers: [Weather], edit rng: random.Rng) {
  var sent = List<Bool>()
  @run((at, bit) => {
    sent.push(bit)
    arrival(sent, weathers.get(at) else :clean, edit rng)
  })
}

pub fn Pair.pass_bit(edit self, is_flipped: Bool = false) {
  @run_until(@bits + 1, (_, bit) => bit != is_flipped)
}

pub fn Pair.pass_round(edit self) { @run_until(@bits + round_bits(@settings), clean) }

// Passes a round in which every offer arrives, but the first side's short check doesn't.
pub fn Pair.fail_round(edit self) {
  (start, settings) = (@bits, @settings)
  @run_until(start + round_bits(settings), (at, bit) => bit != (at - start == settings.stretch))
}

// The second side sends the run's nth bit, counting from 1, and the first never receives it.
pub fn Pair.lose_bit(edit self, nth: Size) {
  @run_until(nth - 1, clean)
  _ = @second.send()
  @ask_callers()
}

// Has the second side go on alone over a dead link.
pub fn Pair.lose_link(edit self, bits: Size) {
  for _ in 0..bits {
    match @second.action() {
      :send => _ = @second.send()
      :receive => @second.receive(false)
      :stop => {}
    }

    @ask_callers()
  }
}

// Stops when one side has confirmed `count` turns, and the other has just missed that.
pub fn Pair.stop_apart(edit self, count: Size, is_first_ahead: Bool) {
  var unharmed = Pair { ..self, callers: [] }
  while unharmed.counts().0 < count { unharmed.pass_bit() }

  // The side that's to be behind misses its last bit of the long check. A body has 128 bits of that
  // at most, and the rest is filler.
  last_bits = unharmed.bits - max(@settings.stretch - 128, 0) - 2
  missed = last_bits + Int(not is_first_ahead)
  @run_until(unharmed.bits, (at, bit) => bit != (at == missed))

  (ahead, behind) = if is_first_ahead { @counts() } else { (@counts().1, @counts().0) }
  expect ahead == count and behind < count
}

// Starts both sides again, and expects that to change nothing that their callers were told.
pub fn Pair.start_again(edit self, key: Key, budget: Size) {
  (counts, totals) = (@counts(), @totals())
  @first.start_again(key, budget)
  @second.start_again(key, budget)
  @bits = 0
  expect @counts() == counts and @totals() == totals

  if @callers.is_empty() { return }
  @callers[0].ask_on_starting_again(@first, is_ahead: counts.0 > counts.1)
  @callers[1].ask_on_starting_again(@second, is_ahead: counts.1 > counts.0)
}

// Expects both sides to have this many turns confirmed after some bits of a clean link.
pub fn Pair.expect_after(edit self, bits: Size, count: Size, is_agreed: Bool = false) {
  @run_until(bits, clean)
  expect @bits == bits and @counts() == (count, count)
  expect @first.is_agreed() == is_agreed and @second.is_agreed() == is_agreed
}

// Expects a side to end with the unprotected conversation, and in the state that it leads to.
pub fn Pair.expect_right(self, role: Role) {
  side = if role is :first { @first } else { @second }
  agreement = side.finish()
  expect agreement.transcript.bits() == @expected.turns
  expect agreement.conversation == if role is :first { @expected.first } else { @expected.second }
  expect agreement.cost == side.cost() and agreement.cost.conversation == @expected.turns.size
}

// Expects that of each side that hasn't failed at the very end of its budget.
pub fn Pair.expect_right_or_out_of(self, budget: Size) {
  for at, side in @sides() {
    expect side.cost().total() <= budget
    _ = side.finish() catch failure {
      expect failure is :out_of_budget(cost) and cost.total() == budget
      continue
    }

    @expect_right(Role.all[at])
  }
}

// Expects it of both sides, and that their callers were told of each point in turn.
pub fn Pair.expect_finished(self) {
  for role in Role.all { @expect_right(role) }
  for caller in @callers {
    size = @expected.turns.size
    var counts = List<Size>()
    for point in @span()..size by max(@span(), 1) { counts.push(point) }
    if size > 0 { counts.push(size) }
    expect caller.counts == counts
  }
}
