// These tests look inside a side. rewind.tests has those that a user could write.

import random
import siphash
import ./tests/helpers/chatter { Chatter, chatter, unprotected }
import ./tests/helpers/draws { random_key }
import ./rewind { CheckBits, Interval, connect }

test "a side keeps what it agreed on, even if it's then rewound" {
  settings = Settings { key: [7; 16], budget: 3_000_000, stretch: 32 }
  var first = Side.new(:first, chatter(1, 96), settings)
  var second = Side.new(:second, chatter(2, 96), settings)

  // Both agree in the seventh round, and then hear noise for so long that an offer matches by
  // chance.
  var rng = random.new(1)
  connect(edit first, edit second, (at, bit) => if at < 7 * 48 { bit } else { rng.chance(0.5) })
  expected = unprotected(chatter(1, 96), chatter(2, 96)).turns
  expect first.history.transcript.bits() != expected
  expect first.finish().transcript.bits() == expected
}

test "a side that noise has rewound after it agreed still hears that the other is leaving" {
  settings = Settings { key: [7; 16], budget: 10_000, stretch: 32 }
  a = chatter(3056, 256)
  b = chatter(~u64(3056), 256)
  var first = Side.new(:first, a, settings), second = Side.new(:second, b, settings)

  // The link sticks at 0 for nine rounds, from the last bit of the farewell that the first side
  // needs. With these secrets, one of those rounds looks like an offer to go back.
  connect(edit first, edit second, (at, bit) => bit and not 16 * 48 - 17 <= at < 25 * 48)
  expect first.history.turns_undone > 0

  for end in [first, second] {
    // After the noise, one receipt makes up the farewell, and it takes a round to answer that.
    expect end.run.bits_used == (25 + 1 + 1) * 48
    agreement = end.finish()
    expect agreement.transcript.bits() == unprotected(a, b).turns
    expect agreement.conversation.log == unprotected(a, b).turns
  }
}

fn pass_bit(edit first: Side<Chatter>, edit second: Side<Chatter>, is_flipped: Bool) {
  if first.action() is :send {
    second.receive(first.send() != is_flipped)
  } else {
    first.receive(second.send() != is_flipped)
  }
}

// Watches a side from outside, and remembers every state that it has saved and not gone back past.
type Watcher { saved: List<Chatter>, farthest: Size = 0, turns_undone: Size = 0 }

fn Watcher.check(edit self, end: Side<Chatter>) {
  history = end.history
  position = history.saved.position
  if position == @saved.size { @saved.push(history.conversation) }
  @saved.truncate(position + 1)
  @farthest = max(@farthest, position)
  expect history.saved.count() <= 1 + @farthest.bit_width()

  if history.turns_undone > @turns_undone {
    @turns_undone = history.turns_undone
    expect history.conversation == @saved[position]
    expect history.transcript.bits() == history.conversation.log
  }
}

test "under noise, a side keeps few states, and only returns to those that it saved" (seed: u32) {
  interval: Interval? = each(none, some(2))
  settings = Settings { key: [7; 16], budget: 100_000, stretch: 32, check_bits: 4, interval }
  var rng = random.new(seed)
  var first = Side.new(:first, chatter(1, 1000), settings)
  var second = Side.new(:second, chatter(2, 1000), settings)
  var first_watcher = Watcher { saved: [chatter(1, 1000)] }
  var second_watcher = Watcher { saved: [chatter(2, 1000)] }
  while first.action() is not :stop and second.action() is not :stop {
    pass_bit(edit first, edit second, is_flipped: rng.chance(0.02))
    first_watcher.check(first)
    second_watcher.check(second)
  }

  expect first_watcher.turns_undone > 0 and first_watcher.farthest == 32
}

// Runs 60 stretches through one burst of garbage, and returns how many were saved although wrong.
fn expect_cheap_burst(seed: u32) -> Int {
  var rng = random.new(seed)
  start = rng.below(50 * 48)
  length = rng.below(200 * 48)
  settings = Settings { key: random_key(edit rng), budget: 100_000, stretch: 32 }
  var first = Side.new(:first, chatter(1, 32 * 60), settings)
  var second = Side.new(:second, chatter(~u64(1), 32 * 60), settings)
  expected = unprotected(first.history.conversation, second.history.conversation).turns

  var wrong_saves = 0
  while first.action() is not :stop and second.action() is not :stop {
    positions = [first.history.saved.position, second.history.saved.position]
    is_flipped = start <= first.run.bits_used < start + length and rng.chance(0.5)
    pass_bit(edit first, edit second, is_flipped)
    wrong_saves += Int(first.has_saved_wrong(positions[0], expected))
    wrong_saves += Int(second.has_saved_wrong(positions[1], expected))
  }

  // One side has left, and the other's bits count too.
  connect(edit first, edit second, (_, bit) => bit)
  bits_used = max(first.run.bits_used, second.run.bits_used)

  // A stretch that passes by chance leads the sides apart, which can cost 20 rounds to mend.
  expect bits_used <= (60 + 9 + 9 + 20 * wrong_saves) * 48 + 2 * length
  expect first.finish().transcript.bits() == expected
  expect second.finish().transcript.bits() == expected
  wrong_saves
}

fn Side.has_saved_wrong(self, earlier_position: Size, expected: [Bool]) -> Bool {
  @history.saved.position > earlier_position
    and @history.transcript.bits() != expected[..@history.transcript.size]
}

test "a burst of noise costs at most about twice its length" (seed: u32) {
  _ = expect_cheap_burst(seed)
}

test "a burst in which a short check passes by chance is mended too" {
  expect expect_cheap_burst(87_252_246) == 1
}

// Passes one round between two sides with a stretch of 32 and checks of 8.
fn pass_round(edit first: Side<Chatter>, edit second: Side<Chatter>, are_checks_flipped: Bool) {
  for at in 0..48 {
    pass_bit(edit first, edit second, are_checks_flipped and at == 32)
  }
}

fn sides(turns: Size) -> (Side<Chatter>, Side<Chatter>) {
  settings = Settings { key: [7; 16], budget: 100_000, stretch: 32 }
  (Side.new(:first, chatter(1, turns), settings), Side.new(:second, chatter(2, turns), settings))
}

test "bits of long check that matched before a rewind don't count after it" {
  var (first, second) = sides(96)
  for _ in 0..4 {
    pass_round(edit first, edit second, are_checks_flipped: false)
  }

  // Two more rounds of long check match, but fail, and so does the search until it goes back.
  while first.history.saved.position == 3 {
    pass_round(edit first, edit second, are_checks_flipped: true)
  }

  while first.run.activity is not :checking_whole {
    pass_round(edit first, edit second, are_checks_flipped: false)
  }

  for _ in 0..4 {
    expect not first.ending.is_agreed()
    pass_round(edit first, edit second, are_checks_flipped: false)
  }

  expect first.ending.is_agreed()
}

test "a side gives up at most one saved stretch for each round that has failed" {
  var (first, second) = sides(32 * 200)
  for _ in 0..128 {
    pass_round(edit first, edit second, are_checks_flipped: false)
  }

  // Every offer arrives, but no round passes, so the search goes back as fast as it may.
  for failed_rounds in 1..=100 {
    pass_round(edit first, edit second, are_checks_flipped: true)
    expect 128 - first.history.saved.position <= failed_rounds
    expect 128 - second.history.saved.position <= failed_rounds
  }

  expect first.history.saved.position < 128
}

type HalfStretch = Int where 16 <= it <= 80

// One side that has just agreed on 8 stretches, and whose link is now in the hands of a test.
data Stray { side: Side<Chatter>, agreed_digest: u64 }

fn stray(
  role: Role,
  half_stretch: HalfStretch,
  check_bits: CheckBits,
  interval: Interval? = none,
) -> Stray {
  settings = Settings {
    key: [7; 16],
    budget: 1_000_000,
    stretch: 2 * half_stretch,
    check_bits,
    interval,
  }

  var first = Side.new(:first, chatter(1, 8 * settings.stretch), settings)
  var second = Side.new(:second, chatter(2, 8 * settings.stretch), settings)
  while not first.ending.is_agreed() or first.run.part is not :body {
    pass_bit(edit first, edit second, is_flipped: false)
  }

  agreed_digest = first.history.saved.latest().digest
  Stray { side: if role is :first { first } else { second }, agreed_digest }
}

// What the other side would send for this message, in the round that's about to start.
fn Stray.body_for(self, message: Message) -> u64 {
  key = @side.settings.key
  fingerprints.long_check(key, @agreed_digest, @side.run.round, message, @side.role.other())
}

// Gives the side a round with this body, and with a short check that matches or doesn't.
fn Stray.hear_round(edit self, body: u64, is_check_right: Bool) {
  round = @side.run.round
  while @side.run.round == round and @side.action() is not :stop {
    if @side.action() is :send {
      _ = @side.send()
      continue
    }

    if @side.run.part is :body {
      at = (@side.settings.stretch - @side.run.bits_left_in_part) / 2
      @side.receive(at < 64 and ((body >> at) & 1) == 1)
    } else {
      bit = ((@side.run.checks.sent_by(@side.role.other()) >> @side.run.heard.size) & 1) == 1
      @side.receive(bit == is_check_right)
    }
  }
}

// A round that looks like a message, after 16 or more that don't.
data Coincidence { message: Message, extra_rounds: ExtraRounds }
type ExtraRounds = Int where 0 <= it <= 40
type Coincidences = List<Coincidence> where it.size <= 12

// A longer body holds a whole farewell, which noise doesn't make.
type ShortHalfStretch = Int where 16 <= it < 64

test "however many rounds of an outage look like messages, a side stays if they're far apart" (
  role: Role,
  half_stretch: ShortHalfStretch,
  check_bits: CheckBits,
  coincidences: Coincidences,
  seed: u32,
) {
  var rng = random.new(seed), alone = stray(role, half_stretch, check_bits)
  for coincidence in coincidences {
    for _ in 0..16 + coincidence.extra_rounds {
      alone.hear_round(0, is_check_right: rng.chance(0.5))
    }

    alone.hear_round(alone.body_for(coincidence.message), is_check_right: true)
  }

  for _ in 0..100 { alone.hear_round(0, is_check_right: rng.chance(0.5)) }
  expect alone.side.action() is not :stop
}

// What noise may make of a round: it can match an offer of any saved state, or a short check.
data Detour { offer_distance: OfferDistance?, is_check_right: Bool }
type OfferDistance = Int where 0 <= it <= 8
type Detours = List<Detour> where it.size <= 30

fn Stray.take_detour(edit self, detour: Detour) {
  body = detour.offer_distance.map(distance => {
    saved = @side.history.saved
    offered = saved.get(saved.position_back(distance)) else panic("that position is saved")
    key = @side.settings.key
    fingerprints.fingerprint(key, offered.digest, @side.run.round, :offer, @side.role.other())
  })

  @hear_round(body else 0, detour.is_check_right)
}

test "wherever noise has led a side that agreed, it leaves if it hears 64 bits of receipts" (
  role: Role,
  half_stretch: HalfStretch,
  check_bits: CheckBits,
  detours: Detours,
  seed: u32,
) {
  interval: Interval? = each(none, some(1), some(3))
  var rng = random.new(seed), alone = stray(role, half_stretch, check_bits, interval)
  agreed = alone.side.finish().transcript
  for detour in detours { alone.take_detour(detour) }

  // The other side sends receipts for 16 rounds, of which just enough get through, and leaves.
  var gets_through = List.filled_by(16, round => round < 64.ceil_div(half_stretch))
  rng.shuffle(edit gets_through)
  for is_heard in gets_through + List.filled(16, false) {
    body = if is_heard { alone.body_for(:receipt) } else { 0 }
    alone.hear_round(body, is_check_right: rng.chance(0.5))
  }

  expect alone.side.ending.may_leave
  expect alone.side.finish().transcript == agreed
}

// Works out a round's long check from the turns alone, with none of the package's code.
fn plain_long_check(settings: Settings, turns: [Bool], round: Size, sender: Int) -> u64 {
  var digest: u64 = 0
  for start in 0..turns.size by settings.stretch {
    end = min(start + settings.stretch, turns.size)
    var bytes = List.filled(end.ceil_div(8), u8(0))
    for turn in 0..end {
      if turns[turn] { bytes[turn / 8] |= u8(128) >> (turn % 8) }
    }

    digest = siphash.siphash13(settings.key, digest +% u64(end), bytes[start / 8..])
  }

  siphash.siphash13(settings.key, digest, u64(16 * round + 8 + sender).le_bytes()) <<% 1
}

type Turns = Int where 0 <= it <= 300

test "the long check on the link is a fresh hash of the whole transcript in each round" (
  key: Key,
  turns: Turns,
  half_stretch: HalfStretch,
) {
  settings = Settings { key, budget: 100_000, stretch: 2 * half_stretch }
  var first = Side.new(:first, chatter(1, turns), settings)
  var second = Side.new(:second, chatter(2, turns), settings)
  var link = List<Bool>()
  connect(edit first, edit second, (_, bit) => {
    link.push(bit)
    bit
  })

  said = unprotected(chatter(1, turns), chatter(2, turns)).turns
  talking_rounds = turns.ceil_div(settings.stretch)
  for done in talking_rounds..talking_rounds + 64.ceil_div(half_stretch) {
    for sender in 0..2 {
      expected = plain_long_check(settings, said, done + 1, sender)
      for at in 0..min(half_stretch, 64) {
        expect link[done * (settings.stretch + 16) + 2 * at + sender] == ((expected >> at) & 1 == 1)
      }
    }
  }
}

// Says the given turns, whichever side they fall to.
data Script { turns: List<Bool>, taken: Size = 0 }

Script is Conversation {
  fn is_over(self) -> Bool { @taken == @turns.size }

  fn say(edit self) -> Bool {
    @taken += 1
    @turns[@taken - 1]
  }

  fn hear(edit self, _bit: Bool) { @taken += 1 }
}

test "turns that look like the long check of the point before them cost nothing" {
  settings = Settings { key: [7; 16], budget: 100_000, stretch: 32, interval: 1 }
  digest = twin_of(fingerprints.next_digest(settings.key, 0, 32, [0, 0, 0, 0]))
  lookalike = List.filled_by(32, turn => {
    check = fingerprints.long_check(settings.key, digest, 6, :needs_more, Role.all[turn % 2])
    ((check >> (turn / 2)) & 1) == 1
  })

  script = Script { turns: List.filled(32, false) + lookalike + [true] }
  var first = Side.new(:first, script, settings), second = Side.new(:second, script, settings)
  while first.run.bits_used < 5 * 48 + 32 {
    if first.action() is :send {
      second.receive(first.send())
    } else {
      first.receive(second.send())
    }
  }

  expect first.run.activity is :talking and not first.run.point.may_go_on
  connect(edit first, edit second, (_, bit) => bit)
  expect first.finish().cost == Cost { conversation: 65, checking: 20 * 48 - 65, repeating: 0 }
}

test "a wrong stretch that's saved at a point isn't confirmed" {
  settings = Settings { key: [7; 16], budget: 100_000, stretch: 32, check_bits: 4, interval: 2 }
  var first = Side.new(:first, chatter(1, 1000), settings)
  var second = Side.new(:second, chatter(2, 1000), settings)
  expected = unprotected(chatter(1, 1000), chatter(2, 1000)).turns
  var rng = random.new(1), wrong_points = 0
  while not first.is_agreed() {
    position = first.history.saved.position
    pass_bit(edit first, edit second, is_flipped: rng.chance(0.02))
    wrong_points += Int(first.has_saved_wrong(position, expected) and first.is_at_point())
    confirmed = first.confirmed()
    expect confirmed.conversation.log == expected[..confirmed.transcript.size]
  }

  expect wrong_points > 0
}

// Always says the same bit, until there have been enough ones.
data Steady { bit: Bool, ones_left: Size }

Steady is Conversation {
  fn is_over(self) -> Bool { @ones_left == 0 }

  fn say(edit self) -> Bool {
    @ones_left -= Int(@bit)
    @bit
  }

  fn hear(edit self, bit: Bool) { @ones_left -= Int(bit) }
}

// An impostor who has the key stands in for a coincidence in the long hash.
test "a side never confirms or agrees on turns that contradict those that it has confirmed" {
  // With the impostor, the conversation either ends before the first point, or reaches it.
  ones_left = each(20, 100)
  settings = Settings { key: [7; 16], budget: 20_000, stretch: 32, interval: 1 }
  var first = Side.new(:first, Steady { bit: true, ones_left }, settings)
  var second = Side.new(:second, Steady { bit: false, ones_left }, settings)
  var impostor = Side.new(:second, Steady { bit: true, ones_left }, settings)
  for _ in 0..5 * 48 {
    if first.action() is :send {
      second.receive(first.send())
      impostor.receive(false)
    } else {
      first.receive(second.send())
      _ = impostor.send()
    }
  }

  confirmed = copy first.confirmed()
  expect confirmed.transcript.size == 32
  connect(edit first, edit impostor, (_, bit) => bit)
  expect impostor.confirmed().transcript.size == min(ones_left, 32)
  expect first.confirmed() == confirmed and not first.is_agreed()
}

test "if noise looks like an offer behind where a side started again, the other follows it there" {
  settings = Settings { key: [7; 16], budget: 1_000_000, stretch: 32, interval: each(1, 3, 4) }
  var first = Side.new(:first, chatter(1, 32 * 400), settings)
  var second = Side.new(:second, chatter(2, 32 * 400), settings)

  // They start again often, and at last with the first side either level or a point ahead.
  var rng = random.new(1)
  while first.confirmed().transcript.size < 32 * 300 {
    pass_round(edit first, edit second, are_checks_flipped: false)
    if first.run.point.is_confirmed() {
      key = random_key(edit rng)
      first.start_again(key, 1_000_000)
      second.start_again(key, 1_000_000)
    }
  }

  is_ahead = each(true, false)
  var behind = copy second
  while is_ahead and first.confirmed().transcript.size == 32 * 300 {
    pass_round(edit first, edit second, are_checks_flipped: false)
  }

  first.start_again([9; 16], 1_000_000)
  behind.start_again([9; 16], 1_000_000)
  var misled = Stray { side: behind, agreed_digest: 0 }
  var deaf = Stray { side: first, agreed_digest: 0 }
  for round in 0..9 {
    deaf.hear_round(0, is_check_right: false)
    misled.take_detour(Detour {
      offer_distance: if round == 8 { 1 } else { none },
      is_check_right: false,
    })
  }

  expect misled.side.history.saved.position < 300

  // They meet nearby, and not at the conversation's start.
  connect(edit deaf.side, edit misled.side, (_, bit) => bit)
  for end in [deaf.side, misled.side] {
    expect end.finish().transcript.bits()
      == unprotected(chatter(1, 32 * 400), chatter(2, 32 * 400)).turns
    expect end.cost().repeating <= 32 * 30
  }
}

test "level sides that noise has led to their previous point don't take each other to be behind" {
  settings = Settings { key: [7; 16], budget: 100_000, stretch: 32, interval: each(1, 4) }
  var first = Side.new(:first, chatter(1, 1000), settings)
  var second = Side.new(:second, chatter(2, 1000), settings)
  while first.confirmed().transcript.size < 256 {
    pass_round(edit first, edit second, are_checks_flipped: false)
  }

  first.start_again([8; 16], 100_000)
  second.start_again([8; 16], 100_000)
  var misled = Stray { side: first, agreed_digest: 0 }
  var deaf = Stray { side: second, agreed_digest: 0 }
  for round in 0..9 {
    deaf.hear_round(0, is_check_right: false)
    offer_distance: OfferDistance? = if round == 8 { settings.interval } else { none }
    misled.take_detour(Detour { offer_distance, is_check_right: false })
  }

  expect misled.side.history.transcript.size == misled.side.history.previous.turns
  for _ in 0..each(0..10) {
    pass_round(edit misled.side, edit deaf.side, are_checks_flipped: true)
  }

  misled.side.start_again([9; 16], 100_000)
  deaf.side.start_again([9; 16], 100_000)
  for end in [misled.side, deaf.side] { expect end.history.transcript.size == 256 }
}
