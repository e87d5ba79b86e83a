part of side

// The body of a round of searching, in which each side offers a saved state to meet at.

// Returns the fingerprint of a saved state that this side is willing to go back to.
fn Side.offer(self) -> u64 {
  position = @catch_up.position_to_offer(@history, @run.search, @run.round)
    else @run.search.position_to_offer(@history.saved)
  checkpoint = @history.saved.get(position) else panic("only saved ones are offered")
  has_confirmed_more = checkpoint.turns < @history.confirmed.transcript.size
  mark = @catch_up.mark_for(@run.round, has_confirmed_more)
  fingerprints.offer(@settings.key, checkpoint.digest, @run.round, mark, @role)
}

// If this side has the state that the other offered, it goes back there. It compares the offer with
// all that it can reach, so the two needn't agree on how long they've been searching.
fn Side.follow_offer(edit self) {
  proved require @run.bits_left_in_part == 0 and @history.new_turns() == 0

  claim @history.new_turns() == 0

  offer = HeardOffer {
    key: @settings.key,
    round: @run.round,
    sender: @role.other(),
    heard: @run.heard,
  }

  found = @history.saved.find_within(
    @run.search.allowance,
    checkpoint => @catch_up.mark_on(offer, checkpoint.digest) is not none,
  )

  verdict = @catch_up.note_offer(offer, found is not none, @history, @settings.stretch)
  if verdict is :fail_round { @run.is_round_failed = true }
  if verdict is :go_to_previous_point {
    @history.return_to_previous_point(@settings.stretch)
  } else if found is some(position) and position < @history.saved.position {
    @run.search.spend(@history.saved.position - position)
    @history.rewind_to(position)
  } else {
    return
  }

  @run.point = Point.new(@history.is_settled())
  @ending.note_rewind()
  @evidence = proof_only(Evidence { ..@evidence, matches: [], point_matches: [] })
}
