// One end of a protected conversation, as a state machine that sends and receives single bits.
//
// This file has a side's state, the rules that it keeps, and the calls that a user makes. The rest
// is in its parts:
// - side/rounds.stet takes it through each round.
// - side/searching.stet makes and follows offers to meet.
// - side/long_checks.stet confirms a point, or agrees on the whole.
// - side/terms.stet defines the terms that the claims use.
// - side/clean_link.stet has the proof about a clean link. The claims that start from `is_on_track`
//   are steps in it.

part side/clean_link, side/long_checks, side/rounds, side/searching, side/terms

import ./catching_up { CatchUp }
import ./ending { Ending }
import ./evidence { Evidence, Match, bits_in, is_long_check, spells }
import ./fingerprints {
  Heard, HeardOffer, Key, Message, Purpose, Role, ShortChecks, digest_of, twin_of,
}
import ./history { Confirmed, Conversation, Count, History }
import ./long_check { LongCheck, Reply }
import ./outcome { Agreement, Cost, Failure, SameKey }
import ./point { Point }
import ./replay { both_end_together, ends_after, replayed }
import ./search { Search }
import ./settings { Settings }
import ./transcript { Transcript, is_prefix }

// What the caller has to do for the next bit on the link.
pub type Action = send | receive | stop

// All that a side forgets when it starts again. Every run begins with these defaults.
type Run {
  bits_used: Size = 0,
  search: Search = Search.new(),
  failed_rounds: ProofOnly<Count> = proof_only(Count {}),
  // How far the long check of the latest saved state has got, if that's a point.
  point: Point = Point.new(is_confirmed: true),

  round: Size = 0,
  activity: Activity = :talking,
  part: Part = :body,
  bits_left_in_part: Size = 0,
  // What's left to send in this part, from the lowest bit.
  outgoing: u64 = 0,
  heard: Heard = Heard.new(),
  // The digest that this round's checks are about, and what they should be.
  digest: u64 = 0,
  checks: ShortChecks = ShortChecks { first: 0, second: 0 },
  is_round_failed: Bool = false,
}

pub type Side<C: Conversation> {
  run: Run = Run {},

  // A new run keeps these, apart from the key and the budget.
  role: Role,
  settings: Settings,
  // The bits of all the runs before this one.
  earlier_bits: Size = 0,

  // Of these, it keeps what's confirmed, whether the side is ahead, and whether it has agreed.
  history: History<C>,
  catch_up: CatchUp = CatchUp.new(),
  ending: Ending = Ending.new(),
  // The digest of the whole conversation, once that's agreed.
  agreed_digest: u64? = none,
  evidence: ProofOnly<Evidence>,
}
  claim every method {
    @role == old @role and identical(@history.start(), (old @history).start())
  }
  claim every method except [start_again] {
    @settings == old @settings
      and @earlier_bits == old @earlier_bits
      and @history.saved.pins() <= (old @history).saved.pins()
  }
  // What's confirmed is never taken back.
  claim every method {
    is_prefix((old @history).confirmed.transcript.turns(), @history.confirmed.transcript.turns())
      and (not (old @ending).is_agreed()
        or (@ending.is_agreed() and identical(@history.confirmed, old @history.confirmed)))
  }
  // While a side has one key, its rounds never count back, so it can't be played an earlier one.
  claim every method {
    if @settings.key == old @settings.key { @run.round >= old @run.round }
  }
  claim every method except [receive] { @evidence.received == old @evidence.received }
  // Turns are only ever confirmed with the key of the present run.
  claim every method {
    @evidence.confirming_key == @settings.key
      or (@evidence.confirming_key == old @evidence.confirming_key
        and @history.confirmed.transcript.size == old @history.confirmed.transcript.size
        and @ending.is_agreed() == (old @ending).is_agreed())
  }
  claim @run.bits_used <= @settings.budget
  claim (@agreed_digest is not none) == @ending.is_agreed()
  // In each run, a side gives up at most one saved stretch for each round that has failed, apart
  // from returning to its previous point.
  claim @history.stretches_given_up.value + @run.search.allowance <= @run.failed_rounds.value
  // A digest is always that of the whole transcript up to its point.
  claim @history.has_true_digests(@settings.key, @settings.stretch)
  // Whatever was rewound, the conversation is in the state that the transcript leads to.
  claim @history.has_true_states(@role)
  claim if @ending.is_agreed() {
    @is_led_to(@history.confirmed.transcript, @history.confirmed.conversation)
  }
  // Only bits that matched for the transcript that a side has now count toward agreeing on it.
  claim if @ending.is_agreed() {
    @has_long_check_of(@history.confirmed.transcript)
  } else {
    @ending.check.matched_bits <= bits_in(@evidence.matches)
      and @has_heard(@evidence.matches, @history.saved.latest().digest)
      and (@evidence.matches.is_empty() or @history.saved.latest().conversation.is_over())
  }
  claim every part in @evidence.matches { part.round <= @run.round }
  // The same goes for a point.
  claim @ending.is_agreed()
    or @history.confirmed.transcript.size == 0
    or @has_point_check_of(@history.confirmed.transcript)
  claim @run.point.is_confirmed()
    or (@run.point.check.matched_bits <= bits_in(@evidence.point_matches)
      and @has_heard(@evidence.point_matches, twin_of(@history.saved.latest().digest)))
  claim every part in @evidence.point_matches { part.round <= @run.round }
  claim @history.has_confirmed_stretches(@settings.stretch)
  claim @history.has_true_positions(@settings.stretch) and @history.new_turns() <= @settings.stretch
  claim if @run.point.is_confirmed() {
    @history.confirmed_turns_held == @history.saved.latest().turns
  }
  // A side takes no turn past a point that it hasn't confirmed.
  claim every position in 0..@stretches_begun() {
    if @settings.has_point_at(position) {
      position * @settings.stretch <= @history.confirmed.transcript.size
    }
  }
  // When no bits are left, the side is on its way to the next part.
  claim @run.bits_left_in_part == 0 or @fits_its_round()

pub fn Side.new(role: Role, take conversation: C, settings: Settings) -> Side<C> {
  claim result.run.bits_used == 0 and result.settings == settings and not result.ending.is_agreed()
  claim result.role == role and result.evidence.received.is_empty()
  claim result.evidence.confirming_key == settings.key
  claim result.earlier_bits == 0 and result.history.saved.pins() == 0
  claim identical(result.history.start(), old conversation)

  var side = Side<C> {
    role,
    settings,
    history: History.new(conversation),
    evidence: proof_only(Evidence { confirming_key: settings.key }),
  }

  side.start_round()
  side
}

// Says what to do next. Once this is `:stop`, call `finish` or `start_again`.
pub fn Side.action(self) -> Action {
  claim if @run.bits_used == @settings.budget { result is :stop }

  // A side never gives up while it has bits left.
  claim if result is :stop { @ending.is_agreed() or @run.bits_used == @settings.budget }

  if @ending.may_leave or @run.bits_used >= @settings.budget { return :stop }
  is_firsts_bit = match @run.part {
    :body => (@run.bits_left_in_part & 1) == 0
    :first_check => true
    :second_check => false
  }

  if is_firsts_bit == (@role is :first) { :send } else { :receive }
}

// Returns the bit to put on the link.
pub fn Side.send(edit self) -> Bool {
  require @action() is :send

  claim @run.bits_used == old @run.bits_used + 1
  claim if (old self).is_on_track() {
    @has_followed(old self, result) and (old self).is_due_from(@role, result)
  }

  prove if @is_turn() and @run.bits_left_in_part > 0 { @history.is_turn_of(@role) }
  prove (@run.bits_left_in_part & 1) == @run.bits_left_in_part % 2 and @settings.stretch % 2 == 0
  spec before = self
  bit = if @is_turn() { @history.say() } else { @next_outgoing_bit() }
  @run.bits_left_in_part -= 1
  proof if before.is_on_track() and before.is_hashing() { sending_keeps_track(before, self) }
  @count_bit()
  bit
}

// Takes in the bit that came over the link. If nothing came, pass either value.
pub fn Side.receive(edit self, bit: Bool) {
  require @action() is :receive

  claim @run.bits_used == old @run.bits_used + 1
  claim @evidence.received == old @evidence.received + [bit]
  claim if (old self).is_on_track() and (old self).is_due_from(@role.other(), bit) {
    @has_followed(old self, bit)
  }

  prove if @is_turn() and @run.bits_left_in_part > 0 { @history.is_turn_of(@role.other()) }
  prove (@run.bits_left_in_part & 1) == @run.bits_left_in_part % 2 and @settings.stretch % 2 == 0
  spec before = self
  if @is_turn() { @history.hear(bit) }
  @run.heard.push(bit)
  @evidence = proof_only(Evidence { ..@evidence, received: @evidence.received + [bit] })
  @run.bits_left_in_part -= 1
  proof if before.is_on_track() and before.is_hashing() and before.is_due_from(@role.other(), bit) {
    hearing_keeps_track(before, self, bit)
  }

  @count_bit()
}

// Returns the turns that are safe to act on, and this side's state after them. They only ever grow.
// The result is only borrowed, so asking is cheap. To keep it past the next bit, copy it.
pub fn Side.confirmed(self) -> read Confirmed<C> {
  claim identical(result, @history.confirmed)
  claim identical(
    replayed(@history.start(), @role, result.transcript.turns()),
    some(result.conversation),
  )

  // It takes a whole long check to confirm any turns.
  claim if @is_agreed() {
    @has_long_check_of(result.transcript)
  } else {
    result.transcript.size == 0 or @has_point_check_of(result.transcript)
  }

  // The side is never more than one interval ahead of this.
  claim if @settings.interval is some(interval) {
    @history.transcript.size <= result.transcript.size + interval * @settings.stretch
  } by {
    stays_within_interval(self)
  }

  @history.confirmed
}

// Whether the whole conversation is agreed, so that `finish` would succeed. The other side may
// still need this one, and can fail if it leaves before `action` says to stop.
pub fn Side.is_agreed(self) -> Bool { @ending.is_agreed() }

// Begins a new run from what's confirmed, and drops any later turns. It may be called at any time.
// A side that has found the other to be a point behind begins at that point instead.
// Both sides need the same fresh key and the same budget, and then begin on the link together.
// It refuses the key of the latest run, but doesn't remember older ones.
pub fn Side.start_again(edit self, key: Key, budget: Size) fails SameKey {
  claim fails == (key == old @settings.key)
  claim if fails { identical(self, old self) }
  claim if succeeds {
    @settings == Settings { ..old @settings, key, budget } and @run.bits_used == 0
  }

  // Nothing that was confirmed or agreed is lost.
  claim identical(@history.confirmed, old @history.confirmed)
    and @is_agreed() == (old self).is_agreed()

  // The new run goes on from exactly there, or from the point before if the other was behind.
  claim if succeeds {
    turns = if @catch_up.is_ahead {
      @history.previous.turns
    } else {
      @history.confirmed.transcript.size
    }

    @history.transcript.turns() == @history.confirmed.transcript.turns()[..turns]
  }

  claim if @catch_up.is_ahead { old @catch_up.is_ahead }
  claim if succeeds and not @catch_up.is_ahead {
    identical(@history.conversation, @history.confirmed.conversation)
  }

  // No bit or turn goes missing from the cost.
  claim @earlier_bits + @run.bits_used == old @earlier_bits + old @run.bits_used
  claim @history.transcript.size + @history.turns_undone
    == old @history.transcript.size + old @history.turns_undone

  if key == @settings.key { fail SameKey {} }

  @settings.key = key
  @settings.budget = budget
  @earlier_bits += @run.bits_used
  @run = Run {}

  @history.start_again(key, @settings.stretch)
  digest = @history.saved.latest().digest
  @catch_up = @catch_up.next_run(@history.transcript.size, digest, @ending)
  @ending = Ending.new(is_agreed: @ending.is_agreed())
  if @ending.is_agreed() { @agreed_digest = digest }
  @evidence = proof_only(Evidence { ..@evidence, matches: [], point_matches: [] })

  if @catch_up.is_ahead { @history.return_to_previous_point(@settings.stretch) }
  @start_round()
}

// Returns the agreed transcript. It may be called at any time, such as when the link is lost.
pub fn Side.finish(take self) -> Agreement<C> fails Failure {
  claim fails == not (old self).is_agreed()
  claim if not (old @ending).is_agreed() and old @run.bits_used == old @settings.budget {
    fails :out_of_budget(_)
  }

  claim if not (old @ending).is_agreed() and old @run.bits_used < old @settings.budget {
    fails :stopped_early(_)
  }

  claim if succeeds { (old self).is_led_to(result.transcript, result.conversation) }
  claim if succeeds {
    result.transcript.turns() == (old self).confirmed().transcript.turns()
      and identical(result.conversation, (old self).confirmed().conversation)
  }

  claim if succeeds { (old self).has_long_check_of(result.transcript) }
  claim if succeeds {
    result.cost.total() == old @earlier_bits + old @run.bits_used
      and result.cost.conversation == result.transcript.size
  }

  cost = @cost()
  if not @is_agreed() {
    fail if @run.bits_used >= @settings.budget {
      :out_of_budget(cost)
    } else {
      :stopped_early(cost)
    }
  }

  agreed = @history.into_confirmed()
  Agreement { transcript: agreed.transcript, conversation: agreed.conversation, cost }
}

// Returns what has been spent so far, in all the runs together.
pub fn Side.cost(self) -> Cost {
  claim result.total() == @earlier_bits + @run.bits_used

  turns_taken = @history.transcript.size + @history.turns_undone
  kept = if @is_agreed() { @confirmed().transcript.size } else { @history.transcript.size }
  checking = @earlier_bits + @run.bits_used - turns_taken
  Cost { conversation: kept, checking, repeating: turns_taken - kept }
}
