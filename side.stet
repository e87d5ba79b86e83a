// One end of a protected conversation, as a state machine that sends and receives single bits.
//
// The link's time is cut into rounds that all have the same shape, so two sides that disagree about
// everything else still agree on who sends each bit:
//
//     | body: `stretch` bits, alternating | the first side's check | the second side's check |
//
// What a side puts in the body depends on its `Activity`. The round passes if the other side's
// short check is what this side expected.

// The claims that start from `is_on_track` are steps in this part's proof about a clean link.
part clean_link

import ./ending { Ending, Reply }
import ./evidence { Evidence, Match, bits_in, is_long_check, spells }
import ./fingerprints { Heard, Key, Message, Purpose, Role, ShortChecks, digest_of, point_digest }
import ./history { Confirmed, Conversation, Count, History }
import ./lead { Lead, Offer }
import ./outcome { Agreement, Cost, Failure, SameKey }
import ./point { Point }
import ./replay { both_end_together, ends_after, replayed }
import ./search { Search }
import ./settings { Settings }
import ./transcript { Transcript, is_prefix }

// What the caller has to do for the next bit on the link.
pub type Action = send | receive | stop

type Part = body | first_check | second_check

// What a side uses a round's body for. Each has its own check, so that a round only passes if both
// sides were doing the same thing. Pausing is the long check of a point, and confirming is that of
// the whole conversation.
table Activity | check: Purpose {
  talking      | :stretch_check
  searching    | :meeting_check
  pausing      | :point_check
  confirming   | :ending_check
}

pub type Side<C: Conversation> {
  role: Role,
  settings: Settings,
  history: History<C>,
  search: Search = Search.new(),
  lead: Lead = Lead.new(),
  // The bits of this run, and of all those before it.
  bits_used: Size = 0,
  earlier_bits: Size = 0,

  round: Size = 0,
  activity: Activity = :talking,
  part: Part = :body,
  bits_left_in_part: Size = 0,
  // What's left to send in this part, from the lowest bit.
  outgoing: u64 = 0,
  heard: Heard = Heard.new(),
  // The digest that this round's checks are about, and what they should be.
  digest: u64 = 0,
  checks: ShortChecks = ShortChecks { first: 0, second: 0 },
  is_round_failed: Bool = false,
  failed_rounds: ProofOnly<Count> = proof_only(Count {}),

  // How far the long check of the latest saved state has got, if that's a point.
  point: Point = Point.new(is_confirmed: true),
  ending: Ending = Ending.new(),
  evidence: ProofOnly<Evidence>,
  // The digest of the whole conversation, once that's agreed.
  agreed_digest: u64? = none,
}
  claim every method {
    @role == old @role and identical(@history.start(), (old @history).start())
  }
  claim every method except [start_again] {
    @settings == old @settings
      and @earlier_bits == old @earlier_bits
      and @history.saved.pins() <= (old @history).saved.pins()
  }
  // What's confirmed is never taken back.
  claim every method {
    is_prefix((old @history).confirmed.transcript.turns(), @history.confirmed.transcript.turns())
      and (not old @ending.is_agreed
        or (@ending.is_agreed and identical(@history.confirmed, old @history.confirmed)))
  }
  // While a side has one key, its rounds never count back, so it can't be played an earlier one.
  claim every method {
    if @settings.key == old @settings.key { @round >= old @round }
  }
  claim every method except [receive] { @evidence.received == old @evidence.received }
  // Turns are only ever confirmed with the key of the present run.
  claim every method {
    @evidence.confirming_key == @settings.key
      or (@evidence.confirming_key == old @evidence.confirming_key
        and @history.confirmed.transcript.size == old @history.confirmed.transcript.size
        and @ending.is_agreed == old @ending.is_agreed)
  }
  claim @bits_used <= @settings.budget
  claim (@agreed_digest is not none) == @ending.is_agreed
  // In each run, a side gives up at most one saved stretch for each round that has failed, apart
  // from returning to its previous point.
  claim @history.stretches_given_up.value + @search.allowance <= @failed_rounds.value
  // A digest is always that of the whole transcript up to its point.
  claim @history.has_true_digests(@settings.key, @settings.stretch)
  // Whatever was rewound, the conversation is in the state that the transcript leads to.
  claim @history.has_true_states(@role)
  claim if @ending.is_agreed {
    @is_led_to(@history.confirmed.transcript, @history.confirmed.conversation)
  }
  // Only bits that matched for the transcript that a side has now count toward agreeing on it.
  claim if @ending.is_agreed {
    @has_long_check_of(@history.confirmed.transcript)
  } else {
    @ending.matched_bits <= bits_in(@evidence.matches)
      and @has_heard(@evidence.matches, @history.saved.latest().digest)
      and (@evidence.matches.is_empty() or @history.saved.latest().conversation.is_over())
  }
  claim every part in @evidence.matches { part.round <= @round }
  // The same goes for a point.
  claim @ending.is_agreed
    or @history.confirmed.transcript.size == 0
    or @has_point_check_of(@history.confirmed.transcript)
  claim @point.is_confirmed
    or (@point.matched_bits <= bits_in(@evidence.point_matches)
      and @has_heard(@evidence.point_matches, point_digest(@history.saved.latest().digest)))
  claim every part in @evidence.point_matches { part.round <= @round }
  claim @history.has_confirmed_stretches(@settings.stretch)
  claim @history.has_true_positions(@settings.stretch) and @history.new_turns() <= @settings.stretch
  claim if @point.is_confirmed {
    @history.confirmed_turns_held == @history.saved.latest().turns
  }
  // A side takes no turn past a point that it hasn't confirmed.
  claim every position in 0..@stretches_begun() {
    if @settings.has_point_at(position) {
      position * @settings.stretch <= @history.confirmed.transcript.size
    }
  }
  // When no bits are left, the side is on its way to the next part.
  claim @bits_left_in_part == 0 or @fits_its_round()

// Whether this side's conversation, given the other's turns in a transcript, says its own turns in
// it and ends there in this state.
spec fn Side.is_led_to(self, transcript: Transcript, end: C) -> Bool {
  identical(replayed(@history.start(), @role, transcript.turns()), some(end)) and end.is_over()
}

// Whether this side was made with this role and conversation.
internal spec fn Side.began_as(self, role: Role, start: C) -> Bool {
  @role == role and identical(@history.start(), start)
}

// The stretches of the transcript, counting one that isn't saved yet.
spec fn Side.stretches_begun(self) -> Int {
  @history.saved.position + Int(@history.new_turns() > 0)
}

// Whether this side has received 64 bits of the other's long check for all of a transcript.
spec fn Side.has_long_check_of(self, transcript: Transcript) -> Bool {
  @was_confirmed_by(digest_of(@evidence.confirming_key, @settings.stretch, transcript.turns()))
}

// Whether it has received as many of the other's long check for a point after all of a transcript.
spec fn Side.has_point_check_of(self, transcript: Transcript) -> Bool {
  digest = digest_of(@evidence.confirming_key, @settings.stretch, transcript.turns())
  @was_confirmed_by(point_digest(digest))
}

spec fn Side.was_confirmed_by(self, digest: u64) -> Bool {
  matches = @evidence.confirming_matches
  bits_in(matches) >= 64
    and @evidence.is_about(matches, @evidence.confirming_key, digest, @role.other())
}

spec fn Side.has_heard(self, matches: [Match], digest: u64) -> Bool {
  @evidence.is_about(matches, @settings.key, digest, @role.other())
}

// The bits of long check that have come in this round.
spec fn Side.new_match(self) -> Match {
  Match { round: @round, start: @evidence.round_start, size: @heard.size }
}

// Whether `heard` holds what has come in this round, none of which has been counted yet.
spec fn Side.is_listening(self) -> Bool {
  @heard.size == min(@evidence.received.size - @evidence.round_start, 64)
    and @bits_left_in_part <= @settings.stretch
    and @heard.size == min(@bits_from(@role.other()), 64)
    and spells(@evidence.received, @new_match(), @heard.bits)
    and (every part in @evidence.matches { part.round < @round })
    and every part in @evidence.point_matches { part.round < @round }
}

// How the history stands at this point in a round.
spec fn Side.fits_its_round(self) -> Bool {
  if @part is :body and not @is_listening() { return false }
  if @part is not :body or @activity is not :talking { return @fits_checks() }
  slots = @settings.stretch - @bits_left_in_part
  not @history.saved.latest().conversation.is_over()
    and (@point.is_confirmed or not @is_at_point())
    and @history.new_turns() <= slots
    and (@history.new_turns() == slots or @history.conversation.is_over())
}

// How it stands once the round has no more turns to take.
spec fn Side.fits_checks(self) -> Bool {
  match @activity {
    :talking => @history.has_whole_stretch(@settings.stretch)
      and @digest == digest_of(@settings.key, @settings.stretch, @history.transcript.turns())
    :searching => @history.new_turns() == 0
    :pausing => @history.new_turns() == 0 and @is_at_point() and not @history.conversation.is_over()
    :confirming =>
      @history.new_turns() == 0 and (@ending.is_agreed or @history.conversation.is_over())
  }
}

pub fn Side.new(role: Role, take conversation: C, settings: Settings) -> Side<C> {
  claim result.bits_used == 0 and result.settings == settings and not result.ending.is_agreed
  claim result.role == role and result.evidence.received.is_empty()
  claim result.evidence.confirming_key == settings.key
  claim result.earlier_bits == 0 and result.history.saved.pins() == 0
  claim identical(result.history.start(), old conversation)

  var side = Side<C> {
    role,
    settings,
    history: History.new(conversation),
    evidence: proof_only(Evidence { confirming_key: settings.key }),
  }

  side.start_round()
  side
}

// Says what to do next. Once this is `:stop`, call `finish` or `start_again`.
pub fn Side.action(self) -> Action {
  claim if @bits_used == @settings.budget { result is :stop }

  // A side never gives up while it has bits left.
  claim if result is :stop { @ending.is_agreed or @bits_used == @settings.budget }

  if @ending.may_leave or @bits_used >= @settings.budget { return :stop }
  is_firsts_bit = match @part {
    :body => (@bits_left_in_part & 1) == 0
    :first_check => true
    :second_check => false
  }

  if is_firsts_bit == (@role is :first) { :send } else { :receive }
}

// Returns the bit to put on the link.
pub fn Side.send(edit self) -> Bool {
  require @action() is :send

  claim @bits_used == old @bits_used + 1
  claim if (old self).is_on_track() {
    @has_followed(old self, result) and (old self).is_due_from(@role, result)
  }

  prove if @is_turn() and @bits_left_in_part > 0 { @history.is_turn_of(@role) }
  prove (@bits_left_in_part & 1) == @bits_left_in_part % 2 and @settings.stretch % 2 == 0
  spec before = self
  bit = if @is_turn() { @history.say() } else { @next_outgoing_bit() }
  @bits_left_in_part -= 1
  proof if before.is_on_track() and before.is_hashing() { sending_keeps_track(before, self) }
  @count_bit()
  bit
}

// Takes in the bit that came over the link. If nothing came, pass either value.
pub fn Side.receive(edit self, bit: Bool) {
  require @action() is :receive

  claim @bits_used == old @bits_used + 1
  claim @evidence.received == old @evidence.received + [bit]
  claim if (old self).is_on_track() and (old self).is_due_from(@role.other(), bit) {
    @has_followed(old self, bit)
  }

  prove if @is_turn() and @bits_left_in_part > 0 { @history.is_turn_of(@role.other()) }
  prove (@bits_left_in_part & 1) == @bits_left_in_part % 2 and @settings.stretch % 2 == 0
  spec before = self
  if @is_turn() { @history.hear(bit) }
  @heard.push(bit)
  @evidence = proof_only(Evidence { ..@evidence, received: @evidence.received + [bit] })
  @bits_left_in_part -= 1
  proof if before.is_on_track() and before.is_hashing() and before.is_due_from(@role.other(), bit) {
    hearing_keeps_track(before, self, bit)
  }

  @count_bit()
}

// Returns the turns that are safe to act on, and this side's state after them. They only ever grow.
// The result is only borrowed, so asking is cheap. To keep it past the next bit, copy it.
pub fn Side.confirmed(self) -> read Confirmed<C> {
  claim identical(result, @history.confirmed)
  claim identical(
    replayed(@history.start(), @role, result.transcript.turns()),
    some(result.conversation),
  )

  // It takes a whole long check to confirm any turns.
  claim if @is_agreed() {
    @has_long_check_of(result.transcript)
  } else {
    result.transcript.size == 0 or @has_point_check_of(result.transcript)
  }

  // The side is never more than one interval ahead of this.
  claim if @settings.interval is some(interval) {
    @history.transcript.size <= result.transcript.size + interval * @settings.stretch
  } by {
    stays_within_interval(self)
  }

  @history.confirmed
}

// Whether the whole conversation is agreed, so that `finish` would succeed. The other side may
// still need this one, and can fail if it leaves before `action` says to stop.
pub fn Side.is_agreed(self) -> Bool { @ending.is_agreed }

// Begins a new run from what's confirmed, and drops any later turns. It may be called at any time.
// A side that has found the other to be a point behind begins at that point instead.
// Both sides need the same fresh key and the same budget, and then begin on the link together.
// It refuses the key of the latest run, but doesn't remember older ones.
pub fn Side.start_again(edit self, key: Key, budget: Size) fails SameKey {
  claim fails == (key == old @settings.key)
  claim if fails { identical(self, old self) }
  claim if succeeds {
    @settings == Settings { ..old @settings, key, budget } and @bits_used == 0
  }

  // Nothing that was confirmed or agreed is lost.
  claim identical(@history.confirmed, old @history.confirmed)
    and @is_agreed() == (old self).is_agreed()

  // The new run goes on from exactly there, or from the point before if the other was behind.
  claim if succeeds {
    turns = if @lead.is_ahead {
      @history.previous_turns
    } else {
      @history.confirmed.transcript.size
    }

    @history.transcript.turns() == @history.confirmed.transcript.turns()[..turns]
  }

  claim if @lead.is_ahead { old @lead.is_ahead }
  claim if succeeds and not @lead.is_ahead {
    identical(@history.conversation, @history.confirmed.conversation)
  }

  // No bit or turn goes missing from the cost.
  claim @earlier_bits + @bits_used == old @earlier_bits + old @bits_used
  claim @history.transcript.size + @history.turns_undone
    == old @history.transcript.size + old @history.turns_undone

  if key == @settings.key { fail SameKey {} }

  @settings.key = key
  @settings.budget = budget
  @history.start_again(key, @settings.stretch)
  @search = Search.new()
  @earlier_bits += @bits_used
  @bits_used = 0
  @round = 0
  @failed_rounds = proof_only(Count {})
  @evidence = proof_only(Evidence { ..@evidence, matches: [], point_matches: [] })
  @bits_left_in_part = 0
  @point = Point.new(is_confirmed: true)

  // A side that sends receipts has heard that the other has agreed too.
  if @ending.message() is :receipt { @lead.note_caught_up() }
  @ending = Ending.new(is_agreed: @ending.is_agreed)
  digest = @history.saved.latest().digest
  if @ending.is_agreed { @agreed_digest = digest }
  @lead.start_again(@history.transcript.size, digest)
  if @lead.is_ahead { @history.return_to_previous_point(@settings.stretch) }
  @start_round()
}

// Returns the agreed transcript. It may be called at any time, such as when the link is lost.
pub fn Side.finish(take self) -> Agreement<C> fails Failure {
  claim fails == not (old self).is_agreed()
  claim if not old @ending.is_agreed and old @bits_used == old @settings.budget {
    fails :out_of_budget(_)
  }

  claim if not old @ending.is_agreed and old @bits_used < old @settings.budget {
    fails :stopped_early(_)
  }

  claim if succeeds { (old self).is_led_to(result.transcript, result.conversation) }
  claim if succeeds {
    result.transcript.turns() == (old self).confirmed().transcript.turns()
      and identical(result.conversation, (old self).confirmed().conversation)
  }

  claim if succeeds { (old self).has_long_check_of(result.transcript) }
  claim if succeeds {
    result.cost.total() == old @earlier_bits + old @bits_used
      and result.cost.conversation == result.transcript.size
  }

  cost = @cost()
  if not @is_agreed() {
    fail if @bits_used >= @settings.budget { :out_of_budget(cost) } else { :stopped_early(cost) }
  }

  agreed = @history.into_confirmed()
  Agreement { transcript: agreed.transcript, conversation: agreed.conversation, cost }
}

// Returns what has been spent so far, in all the runs together.
pub fn Side.cost(self) -> Cost {
  claim result.total() == @earlier_bits + @bits_used

  turns_taken = @history.transcript.size + @history.turns_undone
  kept = if @is_agreed() { @confirmed().transcript.size } else { @history.transcript.size }
  checking = @earlier_bits + @bits_used - turns_taken
  Cost { conversation: kept, checking, repeating: turns_taken - kept }
}

// Whether the next bit on the link is a turn of the conversation.
fn Side.is_turn(self) -> Bool {
  @part is :body and @activity is :talking and not @history.conversation.is_over()
}

fn Side.next_outgoing_bit(edit self) -> Bool {
  bit = (@outgoing & 1) == 1
  @outgoing >>= 1
  bit
}

fn Side.count_bit(edit self) {
  proved require @bits_used < @settings.budget and @fits_its_round()

  claim @bits_used == old @bits_used + 1
  claim if (old self).is_on_track() { @has_counted_bit(old self) }

  @bits_used += 1
  if @bits_left_in_part == 0 { @end_part() }
}

fn Side.end_part(edit self) {
  proved require @bits_left_in_part == 0 and @fits_its_round()

  claim if (old self).is_on_track() { @has_ended_part(old self) }

  spec before = self
  match @part {
    :body => {
      @end_body()
      @start_check(:first_check)

      // The proof is far quicker if it takes each part and activity alone.
      prove if before.is_on_track() { @has_ended_part(before) } by { cases before.activity }
    }
    :first_check => {
      @end_check()
      @start_check(:second_check)

      // As above.
      prove if before.is_on_track() { @has_ended_part(before) }
    }
    :second_check => {
      @end_check()
      @end_round()
      @start_round()

      // As above.
      prove if before.is_on_track() {
        identical(
          some(@pace()),
          before.pace().after_part(@settings, before.history.conversation.is_over()),
        )
      } by {
        cases before.activity
      }

      prove if before.is_on_track() { @has_ended_part(before) } by { cases before.activity }
    }
  }
}

fn Side.start_round(edit self) {
  proved require @bits_left_in_part == 0 and @history.new_turns() == 0

  claim if @activity is :pausing | :confirming { @has_swapped_hashes() }

  @round += 1
  @activity = @next_activity()
  @is_round_failed = false
  @part = :body
  @bits_left_in_part = @settings.stretch
  @heard = Heard.new()
  @evidence = proof_only(Evidence { ..@evidence, round_start: @evidence.received.size })
  @outgoing = match @activity {
    :talking => 0
    :searching => @offer()
    :pausing => @point_check(@role, @point.message(@settings.long_check_part()))
    :confirming => @long_check(@role, @ending.message())
  }
}

fn Side.next_activity(self) -> Activity {
  // Once both have agreed there's nothing to look for, and every round is a chance to say so.
  if @ending.message() is :receipt { return :confirming }
  if @search.is_needed() { return :searching }
  if @history.conversation.is_over() { return :confirming }
  if @is_at_point() and not @point.may_go_on { :pausing } else { :talking }
}

// Whether a point falls at the latest saved state, if the conversation goes on from there.
fn Side.is_at_point(self) -> Bool {
  claim result == @settings.has_point_at(@history.saved.position)

  position = @history.saved.position
  @settings.interval is some(interval) and position > 0 and position % interval == 0
}

fn Side.end_body(edit self) {
  proved require @bits_left_in_part == 0 and @part is :body and @fits_its_round()

  claim @fits_checks()
  claim if (old self).is_on_track() { @has_ended_body(old self) }

  // A side that has agreed listens whatever it's doing, since the other may be about to leave.
  if @activity is :confirming or @ending.is_agreed { @read_long_check() }
  if @activity is :searching { @read_offer() }
  if @activity is :pausing { @read_point_check() }

  // Turns can look like a long check by chance, so it's left to the short checks to fail the round.
  if @activity is :talking and @is_at_point() and @point_reply() is not :mismatch {
    @point.note_other_waiting()
  }

  @digest = match @activity {
    :talking => @history.digest(@settings.key)
    :searching | :pausing => @history.saved.latest().digest
    :confirming => @final_digest()
  }

  @checks = fingerprints.short_checks(@settings.key, @digest, @round, @activity.check)
}

// A side that already knows that the round has failed spoils its check, so the other fails it too.
fn Side.start_check(edit self, part: Part) {
  proved require part is not :body and @fits_checks()

  claim @fits_checks() and @part == part and @bits_left_in_part == @settings.check_bits

  check = @checks.sent_by(@role)
  @part = part
  @bits_left_in_part = @settings.check_bits
  @heard = Heard.new()
  @outgoing = if @is_round_failed { ~check } else { check }
}

// The side that sent this check has heard nothing, and that matches anything.
fn Side.end_check(edit self) {
  if not @heard.matches(@checks.sent_by(@role.other())) { @is_round_failed = true }
}

fn Side.end_round(edit self) {
  proved require @bits_left_in_part == 0 and @fits_checks()

  claim @history.new_turns() == 0
  claim @failed_rounds.value == old @failed_rounds.value + Int(old @is_round_failed)
  claim if (old self).is_on_track() { @has_passed_round(old self) }

  @ending.note_round(has_passed: not @is_round_failed)
  if @is_round_failed {
    @failed_rounds = proof_only(Count { value: @failed_rounds.value + 1 })
    @search.note_failure()
    if @activity is :talking { @history.rewind_to(@history.saved.position) }
    return
  }

  match @activity {
    :talking => {
      @history.save(@digest)
      @point = Point.new(@history.is_confirmed())
      if @lead.is_ahead and @history.may_confirm() { @point.note_other_waiting() }
      @evidence = proof_only(Evidence { ..@evidence, point_matches: [] })
      @search.note_progress()
    }
    :searching => @search.note_meeting()
    :pausing => {
      @point.note_pass()
      if @point.may_go_on { @lead.note_caught_up() }
      @search.note_progress()
    }
    :confirming => @search.note_progress()
  }
}

// Returns the fingerprint of a saved state that this side is willing to go back to.
fn Side.offer(self) -> u64 {
  checkpoint = @history.saved.get(@position_to_offer()) else panic("only saved ones are offered")
  has_confirmed_more = checkpoint.turns < @history.confirmed.transcript.size
  @offer_from(@role, checkpoint.digest, @lead.offer(@round, has_confirmed_more))
}

fn Side.position_to_offer(self) -> Size {
  saved = @history.saved

  // To lead the other side further back would cut short the offers that this one is counting.
  if @lead.is_counting(@round) { return saved.position }

  // The other side may be a point ahead, and what this one has saved may have passed by chance.
  if @lead.is_lost and @search.has_reached(saved.position - @history.floor) {
    return @history.floor
  }

  // The other side has the state at which this one started again, or will offer an earlier one.
  back = max(saved.position_back(@search.distance()), @history.floor)
  if saved.position - back <= @search.allowance { back } else { saved.position }
}

fn Side.offer_from(self, sender: Role, digest: u64, offer: Offer) -> u64 {
  // A fingerprint's label has no room for the mark.
  subject = if offer is :marked { ~digest } else { digest }
  fingerprints.fingerprint(@settings.key, subject, @round, :offer, sender)
}

// Returns how the other side has just offered the state with this digest, if it has.
fn Side.heard_offer(self, digest: u64) -> Offer? {
  sender = @role.other()
  if @heard.matches(@offer_from(sender, digest, :plain)) { return :plain }
  if not @lead.has_started_again { return none }
  if @heard.matches(@offer_from(sender, digest, :marked)) { :marked } else { none }
}

// If this side has the state that the other offered, it goes back there. It compares the offer with
// all that it can reach, so the two needn't agree on how long they've been searching.
fn Side.read_offer(edit self) {
  proved require @bits_left_in_part == 0 and @history.new_turns() == 0

  claim @history.new_turns() == 0

  found = @history.saved.find_within(
    @search.allowance,
    checkpoint => @heard_offer(checkpoint.digest) is not none,
  )
  if found is not none { @lead.note_shared_state() }
  if @read_lead() {
    @history.return_to_previous_point(@settings.stretch)
  } else if found is some(position) and position < @history.saved.position {
    @search.spend(@history.saved.position - position)
    @history.rewind_to(position)
  } else {
    return
  }

  @point = Point.new(@history.is_confirmed())
  @ending.note_rewind()
  @evidence = proof_only(Evidence { ..@evidence, matches: [], point_matches: [] })
}

// Returns true once the offers have shown that the other side is waiting at the previous point.
fn Side.read_lead(edit self) -> Bool {
  // If noise only looks like this offer, the next run finds out again.
  if @lead.is_ahead and @heard_offer(@lead.confirmed_digest) is not none { @lead.note_caught_up() }

  if not @lead.is_in_doubt(@history.confirmed.transcript.size) { return false }
  previous = @history.previous_point(@settings.stretch) else return false
  offer = @heard_offer(previous.digest) else return false
  if @lead.note_previous_point(offer, @round, @heard.size) { return true }

  // If the point is near, the sides could meet there first, and this one would never find out.
  @is_round_failed = true
  false
}

fn Side.read_point_check(edit self) {
  proved require @is_listening()
  proved require @bits_left_in_part == 0
    and @part is :body
    and @activity is :pausing
    and @fits_checks()

  claim if (old self).is_on_track() {
    not @is_round_failed
      and @history.may_confirm()
      and not @point.may_go_on
      and identical(some(@point), after_clean_point_reply(old @point, @settings.long_check_part()))
  }

  reply = @point_reply()
  if reply is :mismatch { @is_round_failed = true }
  spec point_matches = if reply is :mismatch {
    []
  } else {
    @evidence.point_matches + [@new_match()]
  }

  @evidence = proof_only(Evidence { ..@evidence, point_matches })
  was_confirmed = @point.is_confirmed
  @point.note_reply(reply, @heard.size)
  if @point.is_confirmed and not was_confirmed {
    @history.confirm()
    @evidence = proof_only(
      Evidence { ..@evidence, confirming_matches: point_matches, confirming_key: @settings.key }
    )
  }
}

fn Side.point_reply(self) -> Reply {
  spec message = @point.message(@settings.long_check_part())
  claim if @history.may_confirm()
      and not @ending.is_agreed
      and @heard.size >= 2
      and is_start_of(@heard, @point_check(@role.other(), message)) {
    result == reply_to(message)
  }

  claim if @is_listening() and result is not :mismatch {
    digest = point_digest(@history.saved.latest().digest)
    is_long_check(@evidence.received, @new_match(), @settings.key, digest, @role.other())
  }

  // Whatever the hashes say, nothing may contradict what's confirmed, or follow what's agreed.
  is_possible = @point.is_confirmed or (@history.may_confirm() and not @ending.is_agreed)
  if not is_possible { return :mismatch }

  sender = @role.other()
  if @heard.matches(@point_check(sender, :long_check)) { return :long_check }
  if @heard.matches(@point_check(sender, :farewell)) { :farewell } else { :mismatch }
}

fn Side.point_check(self, sender: Role, message: Message) -> u64 {
  digest = point_digest(@history.saved.latest().digest)
  fingerprints.long_check(@settings.key, digest, @round, message, sender)
}

fn Side.read_long_check(edit self) {
  proved require @bits_left_in_part == 0 and @part is :body and @is_listening()
  proved require @ending.is_agreed or (@activity is :confirming and @fits_checks())

  claim if (old self).is_on_track() {
    not @is_round_failed
      and @history.may_confirm()
      and @holds_what_it_agreed()
      and identical(some(@ending), after_clean_reply(old @ending, @settings.long_check_part()))
  }

  reply = @reply()
  if reply is :mismatch and @activity is :confirming { @is_round_failed = true }
  spec matches = if reply is :mismatch { [] } else { @evidence.matches + [@new_match()] }
  @evidence =
    proof_only(if @ending.is_agreed { @evidence } else { Evidence { ..@evidence, matches } })
  @ending.note_reply(reply, @heard.size)
  if @ending.is_agreed and @agreed_digest is none {
    @history.confirm()
    @evidence = proof_only(
      Evidence { ..@evidence, confirming_matches: matches, confirming_key: @settings.key }
    )
    @agreed_digest = @history.saved.latest().digest
  }
}

fn Side.reply(self) -> Reply {
  proved require @is_listening()

  claim if @history.may_confirm()
      and @heard.size >= 2
      and is_start_of(@heard, @long_check(@role.other(), @ending.message())) {
    result == reply_to(@ending.message())
  }

  claim if not @ending.is_agreed and result is not :mismatch {
    digest = @history.saved.latest().digest
    @history.may_confirm()
      and is_long_check(@evidence.received, @new_match(), @settings.key, digest, @role.other())
  }

  // Whatever the hashes say, nothing may contradict a point that's confirmed.
  if not @ending.is_agreed and not @history.may_confirm() { return :mismatch }

  sender = @role.other()
  if @heard.matches(@long_check(sender, :long_check)) { return :long_check }
  if @heard.matches(@long_check(sender, :farewell)) { return :farewell }

  // A receipt answers a farewell. To accept one any sooner would weaken the long check.
  if @ending.is_agreed and @heard.matches(@long_check(sender, :receipt)) { return :receipt }
  :mismatch
}

fn Side.long_check(self, sender: Role, message: Message) -> u64 {
  fingerprints.long_check(@settings.key, @final_digest(), @round, message, sender)
}

// The digest that the long checks are about. Once it's agreed, no rewind changes it.
fn Side.final_digest(self) -> u64 { @agreed_digest else @history.saved.latest().digest }

proof fn stays_within_interval<C: Conversation>(side: Side<C>) {
  spec stretch = side.settings.stretch
  claim if side.settings.interval is some(interval) {
    side.history.transcript.size <= side.history.confirmed.transcript.size + interval * stretch
  }

  begun = side.stretches_begun()
  prove side.history.transcript.size <= begun * stretch
  if side.settings.interval is some(interval) and begun > 0 {
    last_point = begun - 1 - (begun - 1) % interval
    prove last_point == 0 or side.settings.has_point_at(last_point)
  }
}
