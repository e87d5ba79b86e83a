part of side

// The proof that a clean link keeps two sides in step, one bit at a time. Nothing runs this.

// Enough bits for a round for each stretch, and four for each long check.
internal spec fn ample_budget(settings: Settings, turns: Size) -> Int {
  (rounds_to_reach(settings, turns.ceil_div(settings.stretch)) + 4) * round_bits(settings)
}

// The most rounds that it takes to save some stretches, with four for each point among them.
spec fn rounds_to_reach(settings: Settings, stretches: Int) -> Int {
  opaque

  claim if stretches == 0 { result == 0 }

  interval = settings.interval else return stretches
  if stretches > 0 { stretches + 4 * ((stretches - 1) / interval) } else { stretches }
}

spec fn round_bits(settings: Settings) -> Int { settings.stretch + 2 * settings.check_bits }

// Runs two new sides over a clean link until the first stops.
internal fn run_on_clean_link<A: Conversation, B: Conversation>(
  a: A,
  b: B,
  settings: Settings,
  turns: Size,
) -> (Side<A>, Side<B>) {
  proved require ends_after(a, b, turns)

  claim have_stopped_in_step(result.0, result.1, a, b)
  claim if settings.budget >= ample_budget(settings, turns) { result.0.has_agreed() }

  var first = Side.new(:first, a, settings), second = Side.new(:second, b, settings)
  proof both_end_together(a, b, turns, first.history.transcript.turns())
  while first.action() is not :stop {
    invariant first.settings == settings
    invariant identical(first.history.start(), a) and identical(second.history.start(), b)
    invariant are_in_step(first, second) and first.pace().is_punctual(settings, turns)
    decreases settings.budget - first.run.bits_used

    proof both_end_together(a, b, turns, first.history.transcript.turns())
    spec before = first.pace()
    pass_clean_bit(edit first, edit second)
    proof stays_punctual(before, first.pace(), settings, turns)
  }

  proof agrees_in_time(first.pace(), settings, turns)
  (first, second)
}

internal spec fn Side.has_agreed(self) -> Bool { @ending.is_agreed() }

internal spec fn have_stopped_in_step<A: Conversation, B: Conversation>(
  first: Side<A>,
  second: Side<B>,
  a: A,
  b: B,
) -> Bool {
  are_in_step(first, second)
    and first.action() is :stop
    and identical(first.history.start(), a)
    and identical(second.history.start(), b)
}

// Passes the next bit from whichever side sends it to the other.
fn pass_clean_bit<A: Conversation, B: Conversation>(edit a: Side<A>, edit b: Side<B>) {
  proved require are_in_step(a, b) and a.action() is not :stop
  proved require a.history.conversation.is_over() == b.history.conversation.is_over()

  claim are_in_step(a, b)
  claim identical(some(a.pace()), (old a).next_pace()) and a.settings == old a.settings
  claim identical(a.history.start(), (old a).history.start())
  claim identical(b.history.start(), (old b).history.start())

  proof hashes_agree(a, b)
  if a.action() is :send { b.receive(a.send()) } else { a.receive(b.send()) }
}

spec fn are_in_step<A: Conversation, B: Conversation>(a: Side<A>, b: Side<B>) -> Bool {
  a.role is :first
    and b.role is :second
    and a.settings == b.settings
    and identical(a.pace(), b.pace())
    and a.history.transcript.turns() == b.history.transcript.turns()
    and a.is_on_track()
    and b.is_on_track()
}

proof fn hashes_agree<A: Conversation, B: Conversation>(a: Side<A>, b: Side<B>) {
  require are_in_step(a, b)

  claim if a.is_hashing() and a.run.bits_left_in_part > 0 {
    every sender: Role { a.hash_from(sender) == b.hash_from(sender) }
  }
}

// How far a side has got. On a clean link, that doesn't depend on what's said.
spec data Pace {
  bits_used: Int,
  turns: Int,
  position: Int,
  round: Int,
  activity: Activity,
  part: Part,
  bits_left: Int,
  // This only matters while the side is checking a point.
  point: Point?,
  ending: Ending,
}

spec fn Side.pace(self) -> Pace {
  Pace {
    bits_used: @run.bits_used,
    turns: @history.transcript.size,
    position: @history.saved.position,
    round: @run.round,
    activity: @run.activity,
    part: @run.part,
    bits_left: @run.bits_left_in_part,
    point: if @run.activity is :checking_point { some(@run.point) } else { none },
    ending: @ending,
  }
}

spec fn Side.next_pace(self) -> Pace? {
  @pace().after_bit(@settings, @history.conversation.is_over())
}

spec fn Pace.after_bit(self, settings: Settings, is_over: Bool) -> Pace? {
  is_turn = @part is :body and @activity is :talking and not is_over
  next = Pace {
    ..self,
    bits_used: @bits_used + 1,
    turns: @turns + Int(is_turn),
    bits_left: @bits_left - 1,
  }

  if next.bits_left == 0 { next.after_part(settings, is_over) } else { next }
}

spec fn Pace.after_part(self, settings: Settings, is_over: Bool) -> Pace? {
  match @part {
    :body => {
      bits = min(settings.stretch / 2, 64)
      ending = if @activity is :checking_whole {
        try after_clean_reply(@ending, bits)
      } else {
        @ending
      }

      point: Point? = if @point is some(paused) {
        some(try after_clean_point_reply(paused, bits))
      } else {
        none
      }

      Pace { ..self, part: :first_check, bits_left: settings.check_bits, point, ending }
    }
    :first_check => Pace { ..self, part: :second_check, bits_left: settings.check_bits }
    :second_check => {
      ending = try after_clean_round(@ending)
      position = @position + Int(@activity is :talking)
      point = if is_over { none } else { @next_point(settings) }
      activity: Activity = if is_over {
        :checking_whole
      } else if point is none {
        :talking
      } else {
        :checking_point
      }

      Pace {
        ..self,
        position,
        round: @round + 1,
        activity,
        part: :body,
        bits_left: settings.stretch,
        point,
        ending,
      }
    }
  }
}

// The point at which a side spends the next round, if its conversation isn't over.
spec fn Pace.next_point(self, settings: Settings) -> Point? {
  if @point is some(paused) {
    return if paused.is_confirmed() and paused.is_other_done { none } else { some(paused) }
  }

  if settings.has_point_at(@position + 1) { some(Point.new(is_confirmed: false)) } else { none }
}

// These three are optional because, to a proof, they're none if a count overflows.
fn after_clean_reply(ending: Ending, bits: Size) -> Ending? {
  var next = copy ending
  next.note_reply(reply_to(ending.message()), bits)
  next
}

fn after_clean_point_reply(point: Point, bits: Size) -> Point? {
  var next = copy point
  next.note_reply(reply_to(point.message(bits)), bits)
  next
}

fn after_clean_round(ending: Ending) -> Ending? {
  var next = copy ending
  next.note_round(has_passed: true)
  next
}

// Whether no round has been lost, in a conversation of `total` turns.
spec fn Pace.is_punctual(self, settings: Settings, total: Size) -> Bool {
  body_bits = if @part is :body { settings.stretch - @bits_left } else { settings.stretch }
  check_bits = match @part {
    :body => 0
    :first_check => settings.check_bits - @bits_left
    :second_check => 2 * settings.check_bits - @bits_left
  }

  saved_slots = @position * settings.stretch
  long_checks = @round - Int(@part is :body) - rounds_to_reach(settings, @position)
  @bits_left > 0
    and @position >= 0
    and @bits_used == (@round - 1) * round_bits(settings) + body_bits + check_bits
    and match @activity {
      :talking => saved_slots < total
        and @turns == min(saved_slots + body_bits, total)
        and @round <= rounds_to_reach(settings, @position + 1)
      :checking_point => @turns == saved_slots < total
        and settings.has_point_at(@position)
        and @point is some(point)
        and if point.is_confirmed() {
          @part is not :body and point.is_other_done and long_checks <= 4
        } else {
          16 * long_checks <= point.check.matched_bits < 64
        }
      :searching => false
      :checking_whole => @turns == total
        and @position == total.ceil_div(settings.stretch)
        and (@ending.is_agreed() or 16 * long_checks <= @ending.check.matched_bits < 64)
    }
    and (@activity is :checking_whole or @ending.check.matched_bits == 0)
    and (@activity is :checking_point or @point is none)
}

proof fn stays_punctual(pace: Pace, next: Pace, settings: Settings, total: Size) {
  require pace.is_punctual(settings, total), pace.activity is not :searching
  require identical(some(next), pace.after_bit(settings, pace.turns == total))

  claim next.is_punctual(settings, total)
}

proof fn agrees_in_time(pace: Pace, settings: Settings, total: Size) {
  require pace.is_punctual(settings, total)

  claim pace.ending.is_agreed() or pace.bits_used < ample_budget(settings, total)
}

// On a clean link, a side hears the same message that it sends.
fn reply_to(message: Message) -> Reply {
  match message {
    :needs_more => :needs_more
    :done => :done
    :receipt => :receipt
  }
}

// Whether a side has taken a step along a clean link, in which this bit crossed.
spec fn Side.has_followed(self, before: Side<C>, bit: Bool) -> Bool {
  turns = before.history.transcript.turns()
  @is_on_track()
    and identical(some(@pace()), before.next_pace())
    and @history.transcript.turns() == if before.is_turn() { turns + [bit] } else { turns }
}

spec fn Side.has_counted_bit(self, before: Side<C>) -> Bool {
  counted = Pace { ..before.pace(), bits_used: before.run.bits_used + 1 }
  is_over = before.history.conversation.is_over()
  @is_on_track()
    and identical(
      some(@pace()),
      if counted.bits_left == 0 { counted.after_part(@settings, is_over) } else { some(counted) },
    )
    and @history.transcript.turns() == before.history.transcript.turns()
}

spec fn Side.has_ended_part(self, before: Side<C>) -> Bool {
  is_over = before.history.conversation.is_over()
  @is_on_track()
    and identical(some(@pace()), before.pace().after_part(@settings, is_over))
    and @history.transcript.turns() == before.history.transcript.turns()
}

spec fn Side.has_read_long_check(self, before: Side<C>, subject: Subject) -> Bool {
  bits = @settings.long_check_part()
  not @run.is_round_failed and @history.holds_all_confirmed() and match subject {
    :point => not @run.point.may_go_on
      and identical(some(@run.point), after_clean_point_reply(before.run.point, bits))
    :whole =>
      @holds_what_it_agreed() and identical(some(@ending), after_clean_reply(before.ending, bits))
  }
}

spec fn Side.has_ended_body(self, before: Side<C>) -> Bool {
  bits = @settings.long_check_part()
  not @run.is_round_failed
    and @run.checks == @due_checks()
    and @history.holds_all_confirmed()
    and @history.turns_undone == 0
    and @history.transcript.turns() == before.history.transcript.turns()
    and @history.saved.position == before.history.saved.position
    and identical(@run.search, before.run.search)
    and @holds_what_it_agreed()
    and (if @run.activity is :checking_whole {
      identical(some(@ending), after_clean_reply(before.ending, bits))
    } else {
      identical(@ending, before.ending)
    })
    and (@run.activity is not :checking_point
      or (identical(some(@run.point), after_clean_point_reply(before.run.point, bits))
        and not @run.point.may_go_on))
}

spec fn Side.has_passed_round(self, before: Side<C>) -> Bool {
  identical(some(@ending), after_clean_round(before.ending))
    and not @run.search.is_needed()
    and @history.holds_all_confirmed()
    and @history.turns_undone == 0
    and @history.transcript.turns() == before.history.transcript.turns()
    and @history.saved.position == before.history.saved.position + Int(@run.activity is :talking)
    and @history.conversation.is_over() == before.history.conversation.is_over()
    and @holds_what_it_agreed()
    and match @run.activity {
      :talking => identical(@run.point, Point.new(is_confirmed: false))
      :checking_point => @run.point.may_go_on
          == (before.run.point.is_confirmed() and before.run.point.is_other_done)
        and (@run.point.may_go_on or identical(@run.point, before.run.point))
      :searching | :checking_whole => true
    }
}

// Whether a side that has agreed is still where it did so.
spec fn Side.holds_what_it_agreed(self) -> Bool {
  digest = @agreed_digest else return true
  @run.activity is :checking_whole
    and @history.conversation.is_over()
    and @history.confirmed.transcript.turns() == @history.transcript.turns()
    and digest == @history.saved.latest().digest
}

// Whether all that a side has heard is what a side that's in step with it would have sent.
spec fn Side.is_on_track(self) -> Bool {
  not @run.is_round_failed
    and not @run.search.is_needed()
    and @run.activity is not :searching
    and @history.turns_undone == 0
    and @history.holds_all_confirmed()
    and (@run.activity is not :checking_point or not @run.point.may_go_on)
    and @run.bits_left_in_part
      <= (if @run.part is :body { @settings.stretch } else { @settings.check_bits })
    and @holds_what_it_agreed()
    and (@run.part is :body or @run.checks == @due_checks())
    and (not @is_hashing() or @has_swapped_hashes())
}

spec fn Side.due_checks(self) -> ShortChecks {
  digest = digest_of(@settings.key, @settings.stretch, @history.transcript.turns())
  fingerprints.short_checks(@settings.key, digest, @run.round, @run.activity.check)
}

spec fn Side.is_hashing(self) -> Bool { @run.part is not :body or @run.activity is not :talking }

spec fn Side.has_swapped_hashes(self) -> Bool {
  @run.heard.size == min(@bits_from(@role.other()), 64)
    and is_start_of(@run.heard, @hash_from(@role.other()))
    and @run.outgoing == rest_of(@hash_from(@role), @bits_from(@role))
}

// The hash that a side sends in this part of the round.
spec fn Side.hash_from(self, sender: Role) -> u64 {
  if @run.part is not :body { return @run.checks.sent_by(sender) }
  subject: Subject = if @run.activity is :checking_point { :point } else { :whole }
  @long_check(subject, sender, @message(subject))
}

// How many bits a side has sent in this part of the round.
spec fn Side.bits_from(self, sender: Role) -> Int {
  if @run.part is :body {
    return (@settings.stretch - @run.bits_left_in_part + Int(sender is :first)) / 2
  }

  if (@run.part is :first_check) == (sender is :first) {
    @settings.check_bits - @run.bits_left_in_part
  } else {
    0
  }
}

// Whether a bit is the next of a side's hash, if that's what's being sent.
spec fn Side.is_due_from(self, sender: Role, bit: Bool) -> Bool {
  not @is_hashing() or bit == has_bit(@hash_from(sender), @bits_from(sender))
}

spec fn is_start_of(heard: Heard, hash: u64) -> Bool {
  every at in 0..heard.size { has_bit(heard.bits, at) == has_bit(hash, at) }
}

// What's left of a hash once some of its bits have been sent.
spec fn rest_of(hash: u64, sent: Int) -> u64 {
  opaque

  claim if sent == 0 { result == hash }

  if 0 <= sent < 64 { hash >> sent } else { 0 }
}

proof fn lowest_bit_is_next(hash: u64, sent: Int) {
  require sent >= 0

  claim ((rest_of(hash, sent) & 1) == 1) == has_bit(hash, sent)
  claim rest_of(hash, sent) >> 1 == rest_of(hash, sent + 1)
}

// Whether a side has gone one bit further in a part, and its hashes are the same.
spec fn is_a_bit_later<C: Conversation>(before: Side<C>, after: Side<C>) -> Bool {
  after.run.bits_left_in_part == before.run.bits_left_in_part - 1
    and after.role == before.role
    and after.settings == before.settings
    and after.run.round == before.run.round
    and after.run.activity == before.run.activity
    and after.run.part == before.run.part
    and after.run.checks == before.run.checks
    and identical(after.ending, before.ending)
    and identical(after.run.point, before.run.point)
    and after.history.saved.latest().digest == before.history.saved.latest().digest
    and after.final_digest() == before.final_digest()
}

proof fn only_the_sender_moves<C: Conversation>(before: Side<C>, after: Side<C>) {
  require before.action() is not :stop, is_a_bit_later(before, after)
  require before.run.part is not :body or before.run.bits_left_in_part <= before.settings.stretch

  spec sender = if before.action() is :send { before.role } else { before.role.other() }
  claim after.bits_from(sender) == before.bits_from(sender) + 1

  claim after.bits_from(sender.other()) == before.bits_from(sender.other())

  prove (before.run.bits_left_in_part & 1) == before.run.bits_left_in_part % 2
}

proof fn sending_keeps_track<C: Conversation>(before: Side<C>, after: Side<C>) {
  require before.is_on_track(), before.is_hashing(), before.action() is :send
  require is_a_bit_later(before, after)
  require after.run.outgoing == before.run.outgoing >> 1,
    identical(after.run.heard, before.run.heard)

  claim after.has_swapped_hashes()
    and before.is_due_from(before.role, (before.run.outgoing & 1) == 1)

  role = before.role
  only_the_sender_moves(before, after)
  prove after.hash_from(role.other()) == before.hash_from(role.other())
  lowest_bit_is_next(before.hash_from(role), before.bits_from(role))
}

proof fn hearing_keeps_track<C: Conversation>(before: Side<C>, after: Side<C>, bit: Bool) {
  require before.is_on_track(), before.is_hashing(), before.action() is :receive
  require before.is_due_from(before.role.other(), bit)
  require is_a_bit_later(before, after), after.run.outgoing == before.run.outgoing
  require after.run.heard.size == min(before.run.heard.size + 1, 64)
  require every at in 0..after.run.heard.size {
    has_bit(after.run.heard.bits, at)
      == if at < before.run.heard.size { has_bit(before.run.heard.bits, at) } else { bit }
  }

  claim after.has_swapped_hashes()

  role = before.role
  only_the_sender_moves(before, after)
  prove after.hash_from(role) == before.hash_from(role)
  prove after.hash_from(role.other()) == before.hash_from(role.other())
}
