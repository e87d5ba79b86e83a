part of side

// The link's time is cut into rounds that all have the same shape, so two sides that disagree about
// everything else still agree on who sends each bit:
//
//     | body: `stretch` bits, alternating | the first side's check | the second side's check |
//
// What a side puts in the body depends on its `Activity`. The round passes if the other side's
// short check is what this side expected.

type Part = body | first_check | second_check

// What a side uses a round's body for. Each has its own short check, so that a round only passes if
// both sides were doing the same thing. The last two are long checks.
table Activity   | check: Purpose {
  talking        | :stretch_check
  searching      | :meeting_check
  checking_point | :point_check
  checking_whole | :ending_check
}

// Whether the next bit on the link is a turn of the conversation.
fn Side.is_turn(self) -> Bool {
  @run.part is :body and @run.activity is :talking and not @history.conversation.is_over()
}

fn Side.next_outgoing_bit(edit self) -> Bool {
  bit = (@run.outgoing & 1) == 1
  @run.outgoing >>= 1
  bit
}

fn Side.count_bit(edit self) {
  proved require @run.bits_used < @settings.budget and @fits_its_round()

  claim @run.bits_used == old @run.bits_used + 1
  claim if (old self).is_on_track() { @has_counted_bit(old self) }

  @run.bits_used += 1
  if @run.bits_left_in_part == 0 { @end_part() }
}

fn Side.end_part(edit self) {
  proved require @run.bits_left_in_part == 0 and @fits_its_round()

  claim if (old self).is_on_track() { @has_ended_part(old self) }

  spec before = self
  match @run.part {
    :body => {
      @end_body()
      @start_check(:first_check)

      // The proof is far quicker if it takes each part alone.
      prove if before.is_on_track() { @has_ended_part(before) }
    }
    :first_check => {
      @end_check()
      @start_check(:second_check)

      // As above.
      prove if before.is_on_track() { @has_ended_part(before) }
    }
    :second_check => @next_round()
  }
}

// Ends the last part of a round, and starts the next round.
fn Side.next_round(edit self) {
  proved require @run.bits_left_in_part == 0 and @run.part is :second_check and @fits_checks()

  claim if (old self).is_on_track() { @has_ended_part(old self) }

  spec before = self
  @end_check()
  @end_round()
  prove if before.is_on_track() { @has_passed_round(before) }
  @start_round()

  // The proof is far quicker if it takes each activity alone.
  prove if before.is_on_track() {
    identical(
      some(@pace()),
      before.pace().after_part(@settings, before.history.conversation.is_over()),
    )
  } by {
    cases before.run.activity
  }

  prove if before.is_on_track() { @has_ended_part(before) }
}

fn Side.start_round(edit self) {
  proved require @run.bits_left_in_part == 0 and @history.new_turns() == 0

  claim if @run.activity is :checking_point | :checking_whole { @has_swapped_hashes() }

  @run.round += 1
  @run.activity = @next_activity()
  @run.is_round_failed = false
  @run.part = :body
  @run.bits_left_in_part = @settings.stretch
  @run.heard = Heard.new()
  @evidence = proof_only(Evidence { ..@evidence, round_start: @evidence.received.size })
  @run.outgoing = match @run.activity {
    :talking => 0
    :searching => @offer()
    :checking_point => @long_check(:point, @role, @message(:point))
    :checking_whole => @long_check(:whole, @role, @message(:whole))
  }
}

fn Side.next_activity(self) -> Activity {
  // Once both have agreed there's nothing to look for, and every round is a chance to say so.
  if @ending.has_heard_farewell() { return :checking_whole }
  if @run.search.is_needed() { return :searching }
  if @history.conversation.is_over() { return :checking_whole }
  if @is_at_point() and not @run.point.may_go_on { :checking_point } else { :talking }
}

// Whether a point falls at the latest saved state, if the conversation goes on from there.
fn Side.is_at_point(self) -> Bool {
  claim result == @settings.has_point_at(@history.saved.position)

  position = @history.saved.position
  @settings.interval is some(interval) and position > 0 and position % interval == 0
}

fn Side.end_body(edit self) {
  proved require @run.bits_left_in_part == 0 and @run.part is :body and @fits_its_round()

  claim @fits_checks()
  claim if (old self).is_on_track() { @has_ended_body(old self) }

  // A side that has agreed listens whatever it's doing, since the other may be about to leave.
  if @run.activity is :checking_whole or @ending.is_agreed() { @read_long_check(:whole) }
  if @run.activity is :searching { @follow_offer() }
  if @run.activity is :checking_point { @read_long_check(:point) }

  // Turns can look like a long check by chance, so it's left to the short checks to fail the round.
  if @run.activity is :talking and @is_at_point() and @reply(:point) is not :mismatch {
    @run.point.note_other_waiting()
  }

  @run.digest = match @run.activity {
    :talking => @history.digest(@settings.key)
    :searching | :checking_point => @history.saved.latest().digest
    :checking_whole => @final_digest()
  }

  @run.checks =
    fingerprints.short_checks(@settings.key, @run.digest, @run.round, @run.activity.check)
}

// A side that already knows that the round has failed spoils its check, so the other fails it too.
fn Side.start_check(edit self, part: Part) {
  proved require part is not :body and @fits_checks()

  claim @fits_checks() and @run.part == part and @run.bits_left_in_part == @settings.check_bits

  check = @run.checks.sent_by(@role)
  @run.part = part
  @run.bits_left_in_part = @settings.check_bits
  @run.heard = Heard.new()
  @run.outgoing = if @run.is_round_failed { ~check } else { check }
}

// The side that sent this check has heard nothing, and that matches anything.
fn Side.end_check(edit self) {
  if not @run.heard.matches(@run.checks.sent_by(@role.other())) { @run.is_round_failed = true }
}

fn Side.end_round(edit self) {
  proved require @run.bits_left_in_part == 0 and @fits_checks()

  claim @history.new_turns() == 0
  claim @run.failed_rounds.value == old @run.failed_rounds.value + Int(old @run.is_round_failed)
  claim if (old self).is_on_track() { @has_passed_round(old self) }

  @ending.note_round(has_passed: not @run.is_round_failed)
  if @run.is_round_failed {
    @run.failed_rounds = proof_only(Count { value: @run.failed_rounds.value + 1 })
    @run.search.note_failure()
    if @run.activity is :talking { @history.rewind_to(@history.saved.position) }
    return
  }

  match @run.activity {
    :talking => {
      @history.save(@run.digest)
      @run.point = Point.new(@history.is_settled(), @catch_up.must_wait(@history))
      @evidence = proof_only(Evidence { ..@evidence, point_matches: [] })
      @run.search.note_progress()
    }
    :searching => @run.search.note_meeting()
    :checking_point => {
      @run.point.note_pass()
      if @run.point.may_go_on { @catch_up.note_going_on() }
      @run.search.note_progress()
    }
    :checking_whole => @run.search.note_progress()
  }
}
