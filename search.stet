// Decides when a side looks for a meeting point, and how far back.

import ./checkpoints { Checkpoints }

// Most failures are one flipped bit, which a plain retry mends sooner than a search would.
const failures_before_search = 2

// What a round that moves the conversation on takes off the allowance. It doesn't take it all,
// since such a round can pass by chance, and would then undo a long search.
const relief: Size = 8

pub type Search {
  failures_in_a_row: Size = 0,
  // How many saved stretches a side may give up. Each failed round earns one, so a fingerprint that
  // matches by chance can't throw away more than the noise has already cost.
  pub readonly allowance: Size = 0,
}

pub fn Search.new() -> Search { Search {} }

pub fn Search.is_needed(self) -> Bool { @failures_in_a_row >= failures_before_search }

// Returns how many stretches back to offer to meet. As the failures go on, every fourth offer looks
// back, by 1, 2, 1, 4, 1, 2, 1, 8 and so on. The rest are of where the side is now, which is all
// that's needed if the other side is merely ahead, or has just made a rewind that this one should
// follow. Since near offers keep coming up, a long burst of noise needn't end in a long rewind.
fn Search.distance(self) -> Size {
  if @allowance == 0 { 0 } else { (1 << @allowance.trailing_zeros()) / 4 }
}

// Returns which saved position to offer. It doesn't go behind the floor, since the other side has
// that state, or will offer an earlier one.
pub fn Search.position_to_offer<T: Owned>(self, saved: Checkpoints<T>) -> Size {
  back = max(saved.position_back(@distance()), saved.floor)
  if saved.position - back <= @allowance { back } else { saved.position }
}

// Whether the search has gone on for long enough to look this many stretches back.
pub fn Search.has_reached(self, distance: Int) -> Bool { distance <= @allowance / 4 }

pub fn Search.note_failure(edit self) {
  @failures_in_a_row += 1
  @allowance += 1
}

// The two sides are at the same point again.
pub fn Search.note_meeting(edit self) { @failures_in_a_row = 0 }

pub fn Search.note_progress(edit self) {
  @failures_in_a_row = 0
  @allowance = max(@allowance - relief, 0)
}

pub fn Search.spend(edit self, stretches: Size) {
  require stretches <= @allowance

  @allowance -= stretches
}
