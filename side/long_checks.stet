part of side

// The body of a round of the long check. It's the same at a point and at the end of the
// conversation, except where the code asks for the `Subject`. What a side does once the check is
// complete is up to point.stet and ending.stet.

// What a long check is about, and the activity that sends it.
table Subject | activity: Activity {
  point       | :checking_point
  whole       | :checking_whole
}

fn Side.progress(self, subject: Subject) -> LongCheck {
  match subject {
    :point => @run.point.check
    :whole => @ending.check
  }
}

// Returns what this side has to say in this round.
fn Side.message(self, subject: Subject) -> Message {
  match subject {
    :point => @run.point.message(@settings.long_check_part())
    :whole => @ending.message()
  }
}

// These differ, so confirming some turns is never taken for agreeing that they're all there are.
fn Side.digest_to_check(self, subject: Subject) -> u64 {
  match subject {
    :point => twin_of(@history.saved.latest().digest)
    :whole => @final_digest()
  }
}

// The digest of the whole conversation. Once it's agreed, no rewind changes it.
fn Side.final_digest(self) -> u64 { @agreed_digest else @history.saved.latest().digest }

fn Side.long_check(self, subject: Subject, sender: Role, message: Message) -> u64 {
  fingerprints.long_check(@settings.key, @digest_to_check(subject), @run.round, message, sender)
}

// Returns what the other side has said in this round.
fn Side.reply(self, subject: Subject) -> Reply {
  claim if @history.holds_all_confirmed()
      and (subject is :whole or not @ending.is_agreed())
      and @run.heard.size >= 2
      and is_start_of(@run.heard, @long_check(subject, @role.other(), @message(subject))) {
    result == reply_to(@message(subject))
  }

  claim if result is not :mismatch and not @progress(subject).is_complete {
    @history.holds_all_confirmed() and not @ending.is_agreed()
  }

  claim if @is_listening() and result is :needs_more | :done {
    digest = @digest_to_check(subject)
    is_long_check(@evidence.received, @new_match(), @settings.key, digest, @role.other())
  }

  claim if result is :receipt { subject is :whole and @ending.is_agreed() }

  // Whatever the hashes say, nothing may contradict what's confirmed, or follow what's agreed.
  is_complete = @progress(subject).is_complete
  if not is_complete and (@ending.is_agreed() or not @history.holds_all_confirmed()) {
    return :mismatch
  }

  sender = @role.other()
  if @run.heard.matches(@long_check(subject, sender, :needs_more)) { return :needs_more }
  if @run.heard.matches(@long_check(subject, sender, :done)) { return :done }

  // A receipt answers a farewell. To accept one any sooner would weaken the long check.
  if subject is :point or not is_complete { return :mismatch }
  if @run.heard.matches(@long_check(subject, sender, :receipt)) { :receipt } else { :mismatch }
}

// Takes in the other side's reply, and confirms the transcript if that completes the check.
fn Side.read_long_check(edit self, subject: Subject) {
  proved require @run.bits_left_in_part == 0 and @run.part is :body and @is_listening()
  proved require (subject is :whole and @ending.is_agreed())
    or (@run.activity == subject.activity and @fits_checks())

  // It leaves the other subject alone.
  claim if subject is :point {
    identical(@ending, old @ending) and @agreed_digest == old @agreed_digest
  } else {
    identical(@run.point, old @run.point)
  }

  claim if (old self).is_on_track() and @run.activity == subject.activity {
    @has_read_long_check(old self, subject)
  }

  reply = @reply(subject)
  if reply is :mismatch and @run.activity == subject.activity { @run.is_round_failed = true }

  was_complete = @progress(subject).is_complete
  spec earlier = if subject is :point { @evidence.point_matches } else { @evidence.matches }
  spec matches = if reply is :mismatch { [] } else { earlier + [@new_match()] }
  match subject {
    :point => {
      @run.point.note_reply(reply, @run.heard.size)
      @evidence = proof_only(Evidence { ..@evidence, point_matches: matches })
    }
    :whole => {
      @ending.note_reply(reply, @run.heard.size)
      @evidence =
        proof_only(if was_complete { @evidence } else { Evidence { ..@evidence, matches } })
    }
  }

  // This can't ask `progress`, since the side's claims don't hold again until it has confirmed.
  is_complete = if subject is :point { @run.point.is_confirmed() } else { @ending.is_agreed() }
  if was_complete or not is_complete { return }

  @history.confirm()
  @evidence =
    proof_only(Evidence { ..@evidence, confirming_matches: matches, confirming_key: @settings.key })
  if subject is :whole { @agreed_digest = @history.saved.latest().digest }
}
