// Counts how much of the other side's long check has matched, at a point or at the end.

// How many bits have to match to make a long check or a farewell. They may not fit in one body, so
// they're added up over rounds, each with a fresh hash.
pub const long_check_bits = 64

// What a side heard from the other in a round of the long check.
pub type Reply = mismatch | needs_more | done | receipt

pub type LongCheck {
  // The bits that have matched since the last mismatch.
  pub readonly matched_bits: Size = 0,
  pub readonly is_complete: Bool,
}

pub fn LongCheck.new(is_complete: Bool) -> LongCheck { LongCheck { is_complete } }

// Whether the check will be complete if `bits` more bits match.
pub fn LongCheck.is_complete_after(self, bits: Size) -> Bool {
  @is_complete or @matched_bits + bits >= long_check_bits
}

// Takes in a reply of `bits` bits. A check that's complete stays so.
pub fn LongCheck.note_reply(edit self, reply: Reply, bits: Size) {
  claim @is_complete
    == (old @is_complete or reply is not :mismatch and old @matched_bits + bits >= 64)
  claim if not @is_complete {
    @matched_bits == if reply is :mismatch { 0 } else { old @matched_bits + bits }
  }

  if @is_complete { return }
  @matched_bits = if reply is :mismatch { 0 } else { @matched_bits + bits }
  @is_complete = @matched_bits >= long_check_bits
}
