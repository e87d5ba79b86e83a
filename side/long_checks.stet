part of side

// The body of a round of the long check, at a point or at the end of the conversation.

fn Side.read_point_check(edit self) {
  proved require @is_listening()
  proved require @run.bits_left_in_part == 0
    and @run.part is :body
    and @run.activity is :checking_point
    and @fits_checks()

  claim if (old self).is_on_track() {
    not @run.is_round_failed
      and @history.holds_all_confirmed()
      and not @run.point.may_go_on
      and identical(
        some(@run.point),
        after_clean_point_reply(old @run.point, @settings.long_check_part()),
      )
  }

  reply = @point_reply()
  if reply is :mismatch { @run.is_round_failed = true }
  spec point_matches = if reply is :mismatch {
    []
  } else {
    @evidence.point_matches + [@new_match()]
  }

  @evidence = proof_only(Evidence { ..@evidence, point_matches })
  was_confirmed = @run.point.is_confirmed
  @run.point.note_reply(reply, @run.heard.size)
  if @run.point.is_confirmed and not was_confirmed {
    @history.confirm()
    @evidence = proof_only(
      Evidence { ..@evidence, confirming_matches: point_matches, confirming_key: @settings.key }
    )
  }
}

fn Side.point_reply(self) -> Reply {
  spec message = @run.point.message(@settings.long_check_part())
  claim if @history.holds_all_confirmed()
      and not @ending.is_agreed
      and @run.heard.size >= 2
      and is_start_of(@run.heard, @point_check(@role.other(), message)) {
    result == reply_to(message)
  }

  claim if @is_listening() and result is not :mismatch {
    digest = twin_of(@history.saved.latest().digest)
    is_long_check(@evidence.received, @new_match(), @settings.key, digest, @role.other())
  }

  // Whatever the hashes say, nothing may contradict what's confirmed, or follow what's agreed.
  is_possible =
    @run.point.is_confirmed or (@history.holds_all_confirmed() and not @ending.is_agreed)
  if not is_possible { return :mismatch }

  sender = @role.other()
  if @run.heard.matches(@point_check(sender, :needs_more)) { return :needs_more }
  if @run.heard.matches(@point_check(sender, :done)) { :done } else { :mismatch }
}

fn Side.point_check(self, sender: Role, message: Message) -> u64 {
  digest = twin_of(@history.saved.latest().digest)
  fingerprints.long_check(@settings.key, digest, @run.round, message, sender)
}

fn Side.read_long_check(edit self) {
  proved require @run.bits_left_in_part == 0 and @run.part is :body and @is_listening()
  proved require @ending.is_agreed or (@run.activity is :checking_whole and @fits_checks())

  claim if (old self).is_on_track() {
    not @run.is_round_failed
      and @history.holds_all_confirmed()
      and @holds_what_it_agreed()
      and identical(some(@ending), after_clean_reply(old @ending, @settings.long_check_part()))
  }

  reply = @reply()
  if reply is :mismatch and @run.activity is :checking_whole { @run.is_round_failed = true }
  spec matches = if reply is :mismatch { [] } else { @evidence.matches + [@new_match()] }
  @evidence =
    proof_only(if @ending.is_agreed { @evidence } else { Evidence { ..@evidence, matches } })
  @ending.note_reply(reply, @run.heard.size)
  if @ending.is_agreed and @agreed_digest is none {
    @history.confirm()
    @evidence = proof_only(
      Evidence { ..@evidence, confirming_matches: matches, confirming_key: @settings.key }
    )
    @agreed_digest = @history.saved.latest().digest
  }
}

fn Side.reply(self) -> Reply {
  proved require @is_listening()

  claim if @history.holds_all_confirmed()
      and @run.heard.size >= 2
      and is_start_of(@run.heard, @long_check(@role.other(), @ending.message())) {
    result == reply_to(@ending.message())
  }

  claim if not @ending.is_agreed and result is not :mismatch {
    digest = @history.saved.latest().digest
    @history.holds_all_confirmed()
      and is_long_check(@evidence.received, @new_match(), @settings.key, digest, @role.other())
  }

  // Whatever the hashes say, nothing may contradict a point that's confirmed.
  if not @ending.is_agreed and not @history.holds_all_confirmed() { return :mismatch }

  sender = @role.other()
  if @run.heard.matches(@long_check(sender, :needs_more)) { return :needs_more }
  if @run.heard.matches(@long_check(sender, :done)) { return :done }

  // A receipt answers a farewell. To accept one any sooner would weaken the long check.
  if @ending.is_agreed and @run.heard.matches(@long_check(sender, :receipt)) { return :receipt }
  :mismatch
}

fn Side.long_check(self, sender: Role, message: Message) -> u64 {
  fingerprints.long_check(@settings.key, @final_digest(), @run.round, message, sender)
}

// The digest that the long checks are about. Once it's agreed, no rewind changes it.
fn Side.final_digest(self) -> u64 { @agreed_digest else @history.saved.latest().digest }
