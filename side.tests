// Tests that look inside a side, or forge what it hears from what's there.

import random
import ./rewind { CheckBits, Interval }
import ./tests/helpers/chatter { Chatter, chatter }
import ./tests/helpers/draws { HalfStretch, random_key }
import ./tests/helpers/pair { Pair, clean, pair, pair_of, short_rounds }

fn sides(turns: Size, settings: Settings) -> Pair<Chatter> {
  pair_of(chatter(1, turns), chatter(2, turns), settings)
}

fn Pair.is_running(self) -> Bool {
  @first.action() is not :stop and @second.action() is not :stop
}

test "a side keeps what it agreed on, even if it's then rewound" {
  var rng = random.new(1), both = sides(96, short_rounds(3_000_000))

  // Both agree in the seventh round, and then hear noise for so long that an offer matches by
  // chance.
  both.run((at, bit) => if at < 7 * 48 { bit } else { rng.chance(0.5) })
  expect both.first.history.transcript.bits() != both.expected.turns
  both.expect_right(:first)
}

test "a side that noise has rewound after it agreed still hears that the other is leaving" {
  var both = pair(256, short_rounds(10_000), secret: 3056)

  // The link sticks at 0 for nine rounds, from the last bit of the farewell that the first side
  // needs. With these secrets, one of those rounds looks like an offer to go back.
  both.run((at, bit) => bit and not 16 * 48 - 17 <= at < 25 * 48)
  expect both.first.history.turns_undone > 0
  both.expect_finished()

  // After the noise, one receipt makes up the farewell, and it takes a round to answer that.
  for side in both.sides() { expect side.run.bits_used == (25 + 1 + 1) * 48 }
}

// Watches a side from outside, and remembers every state that it has saved and not gone back past.
type Watcher { saved: List<Chatter>, farthest: Size = 0, turns_undone: Size = 0 }

fn Watcher.check(edit self, end: Side<Chatter>) {
  history = end.history
  position = history.saved.position
  if position == @saved.size { @saved.push(history.conversation) }
  @saved.truncate(position + 1)
  @farthest = max(@farthest, position)
  expect history.saved.count() <= 1 + @farthest.bit_width()

  if history.turns_undone > @turns_undone {
    @turns_undone = history.turns_undone
    expect history.conversation == @saved[position]
    expect history.transcript.bits() == history.conversation.log
  }
}

test "under noise, a side keeps few states, and only returns to those that it saved" (seed: u32) {
  interval: Interval? = each(none, some(2))
  settings = Settings { key: [7; 16], budget: 100_000, stretch: 32, check_bits: 4, interval }
  var rng = random.new(seed), both = sides(1000, settings)
  var first_watcher = Watcher { saved: [chatter(1, 1000)] }
  var second_watcher = Watcher { saved: [chatter(2, 1000)] }
  while both.is_running() {
    both.pass_bit(is_flipped: rng.chance(0.02))
    first_watcher.check(both.first)
    second_watcher.check(both.second)
  }

  expect first_watcher.turns_undone > 0 and first_watcher.farthest == 32
}

// Runs 60 stretches through one burst of garbage, and returns how many were saved although wrong.
fn expect_cheap_burst(seed: u32) -> Int {
  var rng = random.new(seed)
  start = rng.below(50 * 48)
  length = rng.below(200 * 48)
  settings = Settings { key: random_key(edit rng), budget: 100_000, stretch: 32 }
  var both = pair(32 * 60, settings)
  expected = copy both.expected.turns

  var wrong_saves = 0
  while both.is_running() {
    positions = [both.first.history.saved.position, both.second.history.saved.position]
    is_flipped = start <= both.bits < start + length and rng.chance(0.5)
    both.pass_bit(is_flipped)
    wrong_saves += Int(both.first.has_saved_wrong(positions[0], expected))
    wrong_saves += Int(both.second.has_saved_wrong(positions[1], expected))
  }

  // One side has left, and the other's bits count too.
  both.run(clean)

  // A stretch that passes by chance leads the sides apart, which can cost 20 rounds to mend.
  expect both.bits <= (60 + 9 + 9 + 20 * wrong_saves) * 48 + 2 * length
  both.expect_finished()
  wrong_saves
}

fn Side.has_saved_wrong(self, earlier_position: Size, expected: [Bool]) -> Bool {
  @history.saved.position > earlier_position
    and @history.transcript.bits() != expected[..@history.transcript.size]
}

test "a burst of noise costs at most about twice its length" (seed: u32) {
  _ = expect_cheap_burst(seed)
}

test "a burst in which a short check passes by chance is mended too" {
  expect expect_cheap_burst(87_252_246) == 1
}

test "bits of long check that matched before a rewind don't count after it" {
  var both = sides(96, short_rounds(100_000))
  for _ in 0..4 { both.pass_round() }

  // Two more rounds of long check match, but fail, and so does the search until it goes back.
  while both.first.history.saved.position == 3 { both.fail_round() }

  while both.first.run.activity is not :checking_whole { both.pass_round() }

  for _ in 0..4 {
    expect not both.first.ending.is_agreed()
    both.pass_round()
  }

  expect both.first.ending.is_agreed()
}

test "a side gives up at most one saved stretch for each round that has failed" {
  var both = sides(32 * 200, short_rounds(100_000))
  for _ in 0..128 { both.pass_round() }

  // No round passes, so the search goes back as fast as it may.
  for failed_rounds in 1..=100 {
    both.fail_round()
    expect 128 - both.first.history.saved.position <= failed_rounds
    expect 128 - both.second.history.saved.position <= failed_rounds
  }

  expect both.first.history.saved.position < 128
}

// One side that has just agreed on 8 stretches, and whose link is now in the hands of a test.
data Stray { side: Side<Chatter>, agreed_digest: u64 }

fn stray(
  role: Role,
  half_stretch: HalfStretch,
  check_bits: CheckBits,
  interval: Interval? = none,
) -> Stray {
  settings = Settings {
    key: [7; 16],
    budget: 1_000_000,
    stretch: 2 * half_stretch,
    check_bits,
    interval,
  }

  var both = sides(8 * settings.stretch, settings)
  while not both.first.ending.is_agreed() or both.first.run.part is not :body { both.pass_bit() }

  agreed_digest = both.first.history.saved.latest().digest
  Stray { side: if role is :first { both.first } else { both.second }, agreed_digest }
}

// What the other side would send for this message, in the round that's about to start.
fn Stray.body_for(self, message: Message) -> u64 {
  key = @side.settings.key
  fingerprints.long_check(key, @agreed_digest, @side.run.round, message, @side.role.other())
}

// Gives the side a round with this body, and with a short check that matches or doesn't.
fn Side.hear_round(edit self, body: u64, is_check_right: Bool) {
  round = @run.round
  while @run.round == round and @action() is not :stop {
    if @action() is :send {
      _ = @send()
      continue
    }

    if @run.part is :body {
      at = (@settings.stretch - @run.bits_left_in_part) / 2
      @receive(at < 64 and ((body >> at) & 1) == 1)
    } else {
      bit = ((@run.checks.sent_by(@role.other()) >> @run.heard.size) & 1) == 1
      @receive(bit == is_check_right)
    }
  }
}

// A round that looks like a message, after 16 or more that don't.
data Coincidence { message: Message, extra_rounds: ExtraRounds }
type ExtraRounds = Int where 0 <= it <= 40
type Coincidences = List<Coincidence> where it.size <= 12

// A longer body holds a whole farewell, which noise doesn't make.
type ShortHalfStretch = HalfStretch where it < 64

test "however many rounds of an outage look like messages, a side stays if they're far apart" (
  role: Role,
  half_stretch: ShortHalfStretch,
  check_bits: CheckBits,
  coincidences: Coincidences,
  seed: u32,
) {
  var rng = random.new(seed), alone = stray(role, half_stretch, check_bits)
  for coincidence in coincidences {
    for _ in 0..16 + coincidence.extra_rounds {
      alone.side.hear_round(0, is_check_right: rng.chance(0.5))
    }

    alone.side.hear_round(alone.body_for(coincidence.message), is_check_right: true)
  }

  for _ in 0..100 { alone.side.hear_round(0, is_check_right: rng.chance(0.5)) }
  expect alone.side.action() is not :stop
}

// What noise may make of a round: it can match an offer of any saved state, or a short check.
data Detour { offer_distance: OfferDistance?, is_check_right: Bool }
type OfferDistance = Int where 0 <= it <= 8
type Detours = List<Detour> where it.size <= 30

fn Side.take_detour(edit self, detour: Detour) {
  body = detour.offer_distance.map(distance => {
    saved = @history.saved
    offered = saved.get(saved.position_back(distance)) else panic("that position is saved")
    key = @settings.key
    fingerprints.fingerprint(key, offered.digest, @run.round, :offer, @role.other())
  })

  @hear_round(body else 0, detour.is_check_right)
}

test "wherever noise has led a side that agreed, it leaves if it hears 64 bits of receipts" (
  role: Role,
  half_stretch: HalfStretch,
  check_bits: CheckBits,
  detours: Detours,
  seed: u32,
) {
  interval: Interval? = each(none, some(1), some(3))
  var rng = random.new(seed), alone = stray(role, half_stretch, check_bits, interval)
  agreed = alone.side.finish().transcript
  for detour in detours { alone.side.take_detour(detour) }

  // The other side sends receipts for 16 rounds, of which just enough get through, and leaves.
  var gets_through = List.filled_by(16, round => round < 64.ceil_div(half_stretch))
  rng.shuffle(edit gets_through)
  for is_heard in gets_through + List.filled(16, false) {
    body = if is_heard { alone.body_for(:receipt) } else { 0 }
    alone.side.hear_round(body, is_check_right: rng.chance(0.5))
  }

  expect alone.side.ending.may_leave
  expect alone.side.finish().transcript == agreed
}

// Says the given turns, whichever side they fall to.
data Script { turns: List<Bool>, taken: Size = 0 }

Script is Conversation {
  fn is_over(self) -> Bool { @taken == @turns.size }

  fn say(edit self) -> Bool {
    @taken += 1
    @turns[@taken - 1]
  }

  fn hear(edit self, _bit: Bool) { @taken += 1 }
}

test "turns that look like the long check of the point before them cost nothing" {
  settings = Settings { key: [7; 16], budget: 100_000, stretch: 32, interval: 1 }
  digest = twin_of(fingerprints.next_digest(settings.key, 0, 32, [0, 0, 0, 0]))
  lookalike = List.filled_by(32, turn => {
    check = fingerprints.long_check(settings.key, digest, 6, :needs_more, Role.all[turn % 2])
    ((check >> (turn / 2)) & 1) == 1
  })

  script = Script { turns: List.filled(32, false) + lookalike + [true] }
  var both = pair_of(script, script, settings)
  both.run_until(5 * 48 + 32, clean)
  expect both.first.run.activity is :talking and not both.first.run.point.may_go_on
  both.run(clean)
  expect both.first.finish().cost == Cost { conversation: 65, checking: 20 * 48 - 65, repeating: 0 }
}

test "a wrong stretch that's saved at a point isn't confirmed" {
  settings = Settings { key: [7; 16], budget: 100_000, stretch: 32, check_bits: 4, interval: 2 }
  var both = sides(1000, settings)
  expected = copy both.expected.turns
  var rng = random.new(1), wrong_points = 0
  while not both.first.is_agreed() {
    position = both.first.history.saved.position
    both.pass_bit(is_flipped: rng.chance(0.02))
    wrong_points += Int(both.first.has_saved_wrong(position, expected) and both.first.is_at_point())
    confirmed = both.first.confirmed()
    expect confirmed.conversation.log == expected[..confirmed.transcript.size]
  }

  expect wrong_points > 0
}

test "if noise looks like an offer behind where a side started again, the other follows it there" {
  settings = Settings { key: [7; 16], budget: 1_000_000, stretch: 32, interval: each(1, 3, 4) }
  var both = sides(32 * 400, settings)

  // They start again often, and at last with the first side either level or a point ahead.
  var rng = random.new(1)
  while both.first.confirmed().transcript.size < 32 * 300 {
    both.pass_round()
    if both.first.run.point.is_confirmed() { both.start_again(random_key(edit rng), 1_000_000) }
  }

  is_ahead = each(true, false)
  behind = copy both.second
  while is_ahead and both.first.confirmed().transcript.size == 32 * 300 { both.pass_round() }

  both.second = behind
  both.start_again([9; 16], 1_000_000)
  for round in 0..9 {
    both.first.hear_round(0, is_check_right: false)
    both.second.take_detour(Detour {
      offer_distance: if round == 8 { 1 } else { none },
      is_check_right: false,
    })
  }

  expect both.second.history.saved.position < 300

  // They meet nearby, and not at the conversation's start.
  both.run(clean)
  both.expect_finished()
  for side in both.sides() { expect side.cost().repeating <= 32 * 30 }
}

test "level sides that noise has led to their previous point don't take each other to be behind" {
  settings = Settings { key: [7; 16], budget: 100_000, stretch: 32, interval: each(1, 4) }
  var both = sides(1000, settings)
  while both.first.confirmed().transcript.size < 256 { both.pass_round() }

  both.start_again([8; 16], 100_000)
  for round in 0..9 {
    both.second.hear_round(0, is_check_right: false)
    offer_distance: OfferDistance? = if round == 8 { settings.interval } else { none }
    both.first.take_detour(Detour { offer_distance, is_check_right: false })
  }

  expect both.first.history.transcript.size == both.first.history.previous.turns
  for _ in 0..each(0..10) { both.fail_round() }

  both.start_again([9; 16], 100_000)
  for side in both.sides() { expect side.history.transcript.size == 256 }
}
