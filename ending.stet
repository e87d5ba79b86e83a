// Decides when a finished conversation is agreed, and when a side may leave.
//
// A side that has agreed can't leave at once, since the other may have missed its long check. It
// goes on sending one, marked as a farewell, until it has heard a whole farewell back.

// How many bits have to match to make a long check or a farewell. They may not fit in one body, so
// they're added up over rounds, each with a fresh hash.
const long_check_bits = 64

// Once both have agreed, a side only stays so that the other can hear that and leave too. It can't
// tell whether the other has already gone, so it gives up after this many rounds.
const max_rounds_waited = 16

// What a side heard from the other in a round of the long check.
pub type Reply = mismatch | long_check | farewell

pub type Ending {
  // The bits of long check that have matched since the last mismatch.
  matched_bits: Size = 0,
  pub readonly is_agreed: Bool = false,

  // The bits of farewell that this side has heard while it sent its own.
  farewell_bits: Size = 0,
  farewell_bits_this_round: Size = 0,
  // Those that came in rounds that passed, in which the other side must have heard as many.
  farewell_bits_returned: Size = 0,
  rounds_waited: Size = 0,
  pub readonly may_leave: Bool = false,
}
  claim if @may_leave { @is_agreed }
  claim every pub method except [note_reply] {
    @is_agreed == old @is_agreed and @matched_bits <= old @matched_bits
  }

pub fn Ending.new() -> Ending {
  claim not result.is_agreed and result.matched_bits == 0

  Ending {}
}

// Takes in a reply of `bits` bits.
pub fn Ending.note_reply(edit self, reply: Reply, bits: Size) {
  claim @is_agreed == (old @is_agreed or reply is not :mismatch and old @matched_bits + bits >= 64)
  claim if not @is_agreed {
    @matched_bits == if reply is :mismatch { 0 } else { old @matched_bits + bits }
  }

  if @is_agreed {
    if reply is :farewell { @farewell_bits_this_round = bits }
  } else {
    @matched_bits = if reply is :mismatch { 0 } else { @matched_bits + bits }
    @is_agreed = @matched_bits >= long_check_bits
  }
}

// What matched so far was about a transcript that this side no longer has.
pub fn Ending.note_rewind(edit self) { @matched_bits = 0 }

pub fn Ending.note_round(edit self, has_passed: Bool) {
  if not @is_agreed { return }
  if @farewell_bits >= long_check_bits { @rounds_waited += 1 }
  @farewell_bits += @farewell_bits_this_round
  if has_passed { @farewell_bits_returned += @farewell_bits_this_round }
  @farewell_bits_this_round = 0
  @may_leave = @farewell_bits_returned >= long_check_bits or @rounds_waited >= max_rounds_waited
}
