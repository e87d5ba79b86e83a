// Decides when a side that has started again goes back to its previous point for the other.
//
// The sides may begin a run one point apart, and neither is told. Level sides mustn't spend a bit
// on finding out, so it's left to the search. The side that's behind keeps offering to meet where
// it began. The one that's ahead goes there, however far that is, once 64 bits of those offers have
// matched. On fewer, noise could cost a whole interval.
//
// What's left of the run may then be too short to reach a point. So that side begins its later runs
// there too, until it hears that the other has caught up.
//
// A side may also offer that point when it has confirmed more, as after a rewind. It then marks
// every second offer, so that it isn't taken to be behind. It doesn't mark them all, since a side
// that has never started again doesn't know the mark.

import ./ending { long_check_bits }

pub type Offer = plain | marked

pub type Lead {
  pub readonly has_started_again: Bool = false,
  // What this side had confirmed when the run began.
  confirmed_turns: Size = 0,
  pub readonly confirmed_digest: u64 = 0,
  // Whether it has heard no offer that it could take since it started again.
  pub readonly is_lost: Bool = false,
  is_listening: Bool = false,
  // The bits of offers of the previous point that have come in a row, and the last one's round.
  matched_bits: Size = 0,
  matched_round: Size = 0,
  has_heard_mark: Bool = false,
  // Whether the other side was a point behind, and hasn't been heard to catch up. This outlasts a
  // run.
  pub readonly is_ahead: Bool = false,
}

// In their first run, the sides begin level.
pub fn Lead.new() -> Lead { Lead {} }

pub fn Lead.start_again(edit self, confirmed_turns: Size, confirmed_digest: u64) {
  self = Lead {
    has_started_again: true,
    confirmed_turns,
    confirmed_digest,
    is_lost: true,
    is_listening: not @is_ahead,
    is_ahead: @is_ahead,
  }
}

// Returns how to offer a state in this round.
pub fn Lead.offer(self, round: Size, has_confirmed_more: Bool) -> Offer {
  if @has_started_again and has_confirmed_more and round % 2 == 0 { :marked } else { :plain }
}

// Whether the other side may have been behind since the run began, given what's confirmed now.
pub fn Lead.is_in_doubt(self, confirmed_turns: Size) -> Bool {
  @is_listening and confirmed_turns == @confirmed_turns
}

// Whether an offer of the previous point in this round would add to earlier ones.
pub fn Lead.is_counting(self, round: Size) -> Bool {
  @is_listening and @matched_bits > 0 and round == @matched_round + 1
}

// Takes in an offer of the previous point, of `bits` bits. Returns whether to go there now.
pub fn Lead.note_previous_point(edit self, offer: Offer, round: Size, bits: Size) -> Bool {
  if not @is_counting(round) {
    @matched_bits = 0
    @has_heard_mark = false
  }

  // However long a round is, it takes two to be sure that there's no mark.
  @matched_bits += min(bits, long_check_bits / 2)
  @matched_round = round
  if offer is :marked { @has_heard_mark = true }
  if @matched_bits < long_check_bits { return false }

  @is_listening = false
  @is_ahead = not @has_heard_mark
  true
}

pub fn Lead.note_shared_state(edit self) { @is_lost = false }

pub fn Lead.note_caught_up(edit self) { @is_ahead = false }
