// How two sides that start again a point apart catch up with each other.
//
// Neither is told that they're apart, and level sides mustn't spend a bit on finding out. So it's
// left to the search, which begins once two rounds have failed:
// 1. The side that's behind hears no offer that it can take, so it keeps offering to meet where it
//    began (`position_to_offer`).
// 2. The other hears those as offers of its previous point. Once 64 bits of them have matched, it
//    knows that it's ahead, and goes there, however far that is (`note_offer`). On fewer, noise
//    could cost a whole interval.
// 3. They take the turns again, and the side that's ahead stops at the later point so that the
//    other can confirm it (`must_wait`).
// 4. The run may be too short for that. So the side that's ahead begins its later runs at its
//    previous point too (`is_ahead`), until it hears that the other has caught up. That's when they
//    go on from a point together (`note_going_on`), when the other offers the later point
//    (`note_offer`), or when the other has sent a whole farewell (`next_run`).
//
// A side may also offer its previous point when it isn't behind, as after a rewind. It then marks
// every second offer (`mark_for`). It doesn't mark them all, since a side that has never started
// again doesn't know the mark.

import ./ending { Ending }
import ./fingerprints { HeardOffer, Mark }
import ./history { Conversation, History }
import ./long_check { long_check_bits }
import ./search { Search }

pub type CatchUp {
  // Whether the other side was a point behind, and hasn't been heard to catch up. This is all that
  // outlasts a run.
  pub readonly is_ahead: Bool = false,
  // It's none in a first run, since the sides begin that one level.
  run: LaterRun? = none,
}

type LaterRun {
  // What this side had confirmed when the run began.
  confirmed_turns: Size,
  confirmed_digest: u64,
  // Whether it has heard no offer that it could take.
  is_lost: Bool = true,
  // Whether it began the run at its previous point, or has been sent back there.
  has_gone_back: Bool,
  streak: Streak = Streak {},
}

// The offers of the previous point that have come in a row.
type Streak { bits: Size = 0, last_round: Size = 0, has_mark: Bool = false }

// What an offer means for a side that may be ahead.
pub type Verdict =
  // It's left to the ordinary search.
  | search_on
  // The other may be behind. If the point is near, the sides could meet there before that's
  // certain, and this one would never find out. So the round has to fail.
  | fail_round
  | go_to_previous_point

pub fn CatchUp.new() -> CatchUp { CatchUp {} }

// Returns what a side knows as it starts again, given what it has confirmed, and how far its last
// run had got with taking leave.
pub fn CatchUp.next_run(
  self,
  confirmed_turns: Size,
  confirmed_digest: u64,
  ending: Ending,
) -> CatchUp {
  is_ahead = @is_ahead and not ending.has_heard_farewell()
  CatchUp { is_ahead, run: LaterRun { confirmed_turns, confirmed_digest, has_gone_back: is_ahead } }
}

// Returns where to offer to meet in this round, or none to leave that to the ordinary search.
pub fn CatchUp.position_to_offer<C: Conversation>(
  self,
  history: History<C>,
  search: Search,
  round: Size,
) -> Size? {
  run = try @run
  saved = history.saved

  // To lead the other side further back would cut short the offers that this one is counting.
  if run.is_counting(round) { return saved.position }

  // The other side may be a point ahead, and what this one has saved may have passed by chance.
  if run.is_lost and search.has_reached(saved.position - saved.floor) { saved.floor } else { none }
}

// Returns how to offer a state in this round.
pub fn CatchUp.mark_for(self, round: Size, has_confirmed_more: Bool) -> Mark {
  if @run is not none and has_confirmed_more and round % 2 == 0 { :marked } else { :plain }
}

// Returns how an offer is marked, or none if it isn't an offer of the state with this digest.
pub fn CatchUp.mark_on(self, offer: HeardOffer, digest: u64) -> Mark? {
  if offer.is_of(digest, :plain) { return :plain }
  if @run is not none and offer.is_of(digest, :marked) { :marked } else { none }
}

// Takes in the other side's offer, which `can_be_taken` if the ordinary search has found its state.
pub fn CatchUp.note_offer<C: Conversation>(
  edit self,
  offer: HeardOffer,
  can_be_taken: Bool,
  history: History<C>,
  stretch: Size,
) -> Verdict {
  require stretch > 0

  edit run = @run else return :search_on
  if can_be_taken { run.is_lost = false }

  // If noise only looks like this offer, the next run finds out again.
  if @is_ahead and @mark_on(offer, run.confirmed_digest) is not none { @is_ahead = false }

  if not @is_in_doubt(history.confirmed.transcript.size) { return :search_on }
  previous = history.pinned_previous_point(stretch) else return :search_on
  mark = @mark_on(offer, previous.digest) else return :search_on
  @count_offer(mark, offer.round, offer.heard.size)
}

// Whether the other side may have been behind since the run began, given what's confirmed now.
fn CatchUp.is_in_doubt(self, confirmed_turns: Size) -> Bool {
  @run is some(run) and not run.has_gone_back and confirmed_turns == run.confirmed_turns
}

// Counts `bits` bits of an offer of the previous point.
fn CatchUp.count_offer(edit self, mark: Mark, round: Size, bits: Size) -> Verdict {
  edit run = @run else return :search_on
  if not run.is_counting(round) { run.streak = Streak {} }

  // However long a round is, it takes two to be sure that there's no mark.
  run.streak.bits += min(bits, long_check_bits / 2)
  run.streak.last_round = round
  if mark is :marked { run.streak.has_mark = true }
  if run.streak.bits < long_check_bits { return :fail_round }

  run.has_gone_back = true
  @is_ahead = not run.streak.has_mark
  :go_to_previous_point
}

// Whether an offer of the previous point in this round would add to earlier ones.
fn LaterRun.is_counting(self, round: Size) -> Bool {
  not @has_gone_back and @streak.bits > 0 and round == @streak.last_round + 1
}

// Whether a side that has just saved a stretch has to stop for the other, if it's at a point.
pub fn CatchUp.must_wait<C: Conversation>(self, history: History<C>) -> Bool {
  @is_ahead and history.holds_all_confirmed()
}

// Both sides have confirmed a point, and are going on from it.
pub fn CatchUp.note_going_on(edit self) { @is_ahead = false }
