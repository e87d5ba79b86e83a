// Decides when a finished conversation is agreed, and when a side may leave.
//
// A side that has agreed can't leave at once, since the other may have missed its long check. It
// goes on sending one, marked as a farewell, until it hears a farewell back.

// How many bits of long check have to match, with no mismatch between them. They may not fit in one
// body, so they're added up over rounds, each with a fresh hash.
const long_check_bits = 64

// Once both have agreed, a side only stays so that the other can hear that and leave too. It can't
// tell whether the other has already gone, so it gives up after this many failed rounds.
const farewell_attempts = 8

// What a side heard from the other in a round of the long check.
pub type Reply = mismatch | long_check | farewell

pub type Ending {
  matched_bits: Size = 0,
  pub readonly is_agreed: Bool = false,
  // Whether this side has both sent and heard a farewell.
  is_mutual: Bool = false,
  failed_farewells: Size = 0,
  pub readonly may_leave: Bool = false,
}

pub fn Ending.new() -> Ending { Ending {} }

// Takes in a reply of `bits` bits.
pub fn Ending.note_reply(edit self, reply: Reply, bits: Size) {
  if @is_agreed {
    if reply is :farewell { @is_mutual = true }
  } else {
    @matched_bits = if reply is :mismatch { 0 } else { @matched_bits + bits }
    @is_agreed = @matched_bits >= long_check_bits
  }
}

// What matched so far was about a transcript that this side no longer has.
pub fn Ending.note_rewind(edit self) { @matched_bits = 0 }

// `is_confirmed` says that this was a round of the long check, and that it passed.
pub fn Ending.note_round(edit self, is_confirmed: Bool) {
  if not @is_mutual { return }
  if not is_confirmed { @failed_farewells += 1 }
  @may_leave = is_confirmed or @failed_farewells >= farewell_attempts
}
