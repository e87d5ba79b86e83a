part of side

// The terms that a side's claims are written in. Only proofs use these.

// Whether this side's conversation, given the other's turns in a transcript, says its own turns in
// it and ends there in this state.
spec fn Side.is_led_to(self, transcript: Transcript, end: C) -> Bool {
  identical(replayed(@history.start(), @role, transcript.turns()), some(end)) and end.is_over()
}

// Whether this side was made with this role and conversation.
internal spec fn Side.began_as(self, role: Role, start: C) -> Bool {
  @role == role and identical(@history.start(), start)
}

// The stretches of the transcript, counting one that isn't saved yet.
spec fn Side.stretches_begun(self) -> Int {
  @history.saved.position + Int(@history.new_turns() > 0)
}

// Whether this side has received 64 bits of the other's long check for all of a transcript.
spec fn Side.has_long_check_of(self, transcript: Transcript) -> Bool {
  @was_confirmed_by(digest_of(@evidence.confirming_key, @settings.stretch, transcript.turns()))
}

// Whether it has received as many of the other's long check for a point after all of a transcript.
spec fn Side.has_point_check_of(self, transcript: Transcript) -> Bool {
  digest = digest_of(@evidence.confirming_key, @settings.stretch, transcript.turns())
  @was_confirmed_by(twin_of(digest))
}

spec fn Side.was_confirmed_by(self, digest: u64) -> Bool {
  matches = @evidence.confirming_matches
  bits_in(matches) >= 64
    and @evidence.is_about(matches, @evidence.confirming_key, digest, @role.other())
}

spec fn Side.has_heard(self, matches: [Match], digest: u64) -> Bool {
  @evidence.is_about(matches, @settings.key, digest, @role.other())
}

// The bits of long check that have come in this round.
spec fn Side.new_match(self) -> Match {
  Match { round: @run.round, start: @evidence.round_start, size: @run.heard.size }
}

// Whether `heard` holds what has come in this round, none of which has been counted yet.
spec fn Side.is_listening(self) -> Bool {
  @run.heard.size == min(@evidence.received.size - @evidence.round_start, 64)
    and @run.bits_left_in_part <= @settings.stretch
    and @run.heard.size == min(@bits_from(@role.other()), 64)
    and spells(@evidence.received, @new_match(), @run.heard.bits)
    and (every part in @evidence.matches { part.round < @run.round })
    and every part in @evidence.point_matches { part.round < @run.round }
}

// How the history stands at this point in a round.
spec fn Side.fits_its_round(self) -> Bool {
  if @run.part is :body and not @is_listening() { return false }
  if @run.part is not :body or @run.activity is not :talking { return @fits_checks() }
  slots = @settings.stretch - @run.bits_left_in_part
  not @history.saved.latest().conversation.is_over()
    and (@run.point.is_confirmed() or not @is_at_point())
    and @history.new_turns() <= slots
    and (@history.new_turns() == slots or @history.conversation.is_over())
}

// How it stands once the round has no more turns to take.
spec fn Side.fits_checks(self) -> Bool {
  match @run.activity {
    :talking => @history.has_whole_stretch(@settings.stretch)
      and @run.digest == digest_of(@settings.key, @settings.stretch, @history.transcript.turns())
    :searching => @history.new_turns() == 0
    :checking_point =>
      @history.new_turns() == 0 and @is_at_point() and not @history.conversation.is_over()
    :checking_whole =>
      @history.new_turns() == 0 and (@ending.is_agreed() or @history.conversation.is_over())
  }
}

proof fn stays_within_interval<C: Conversation>(side: Side<C>) {
  spec stretch = side.settings.stretch
  claim if side.settings.interval is some(interval) {
    side.history.transcript.size <= side.history.confirmed.transcript.size + interval * stretch
  }

  begun = side.stretches_begun()
  prove side.history.transcript.size <= begun * stretch
  if side.settings.interval is some(interval) and begun > 0 {
    last_point = begun - 1 - (begun - 1) % interval
    prove last_point == 0 or side.settings.has_point_at(last_point)
  }
}
