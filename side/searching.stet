part of side

// The body of a round of searching, in which each side offers a saved state to meet at.

// Returns the fingerprint of a saved state that this side is willing to go back to.
fn Side.offer(self) -> u64 {
  checkpoint = @history.saved.get(@position_to_offer()) else panic("only saved ones are offered")
  has_confirmed_more = checkpoint.turns < @history.confirmed.transcript.size
  @offer_from(@role, checkpoint.digest, @lead.offer(@round, has_confirmed_more))
}

fn Side.position_to_offer(self) -> Size {
  saved = @history.saved

  // To lead the other side further back would cut short the offers that this one is counting.
  if @lead.is_counting(@round) { return saved.position }

  // The other side may be a point ahead, and what this one has saved may have passed by chance.
  if @lead.is_lost and @search.has_reached(saved.position - @history.floor) {
    return @history.floor
  }

  // The other side has the state at which this one started again, or will offer an earlier one.
  back = max(saved.position_back(@search.distance()), @history.floor)
  if saved.position - back <= @search.allowance { back } else { saved.position }
}

fn Side.offer_from(self, sender: Role, digest: u64, offer: Offer) -> u64 {
  // A fingerprint's label has no room for the mark.
  subject = if offer is :marked { ~digest } else { digest }
  fingerprints.fingerprint(@settings.key, subject, @round, :offer, sender)
}

// Returns how the other side has just offered the state with this digest, if it has.
fn Side.heard_offer(self, digest: u64) -> Offer? {
  sender = @role.other()
  if @heard.matches(@offer_from(sender, digest, :plain)) { return :plain }
  if not @lead.has_started_again { return none }
  if @heard.matches(@offer_from(sender, digest, :marked)) { :marked } else { none }
}

// If this side has the state that the other offered, it goes back there. It compares the offer with
// all that it can reach, so the two needn't agree on how long they've been searching.
fn Side.read_offer(edit self) {
  proved require @bits_left_in_part == 0 and @history.new_turns() == 0

  claim @history.new_turns() == 0

  found = @history.saved.find_within(
    @search.allowance,
    checkpoint => @heard_offer(checkpoint.digest) is not none,
  )
  if found is not none { @lead.note_shared_state() }
  if @read_lead() {
    @history.return_to_previous_point(@settings.stretch)
  } else if found is some(position) and position < @history.saved.position {
    @search.spend(@history.saved.position - position)
    @history.rewind_to(position)
  } else {
    return
  }

  @point = Point.new(@history.is_confirmed())
  @ending.note_rewind()
  @evidence = proof_only(Evidence { ..@evidence, matches: [], point_matches: [] })
}

// Returns true once the offers have shown that the other side is waiting at the previous point.
fn Side.read_lead(edit self) -> Bool {
  // If noise only looks like this offer, the next run finds out again.
  if @lead.is_ahead and @heard_offer(@lead.confirmed_digest) is not none { @lead.note_caught_up() }

  if not @lead.is_in_doubt(@history.confirmed.transcript.size) { return false }
  previous = @history.previous_point(@settings.stretch) else return false
  offer = @heard_offer(previous.digest) else return false
  if @lead.note_previous_point(offer, @round, @heard.size) { return true }

  // If the point is near, the sides could meet there first, and this one would never find out.
  @is_round_failed = true
  false
}
