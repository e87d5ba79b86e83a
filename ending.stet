// Decides when a finished conversation is agreed, and when a side may leave.
//
// A side that has agreed can't leave at once, since the other may have missed its long check. It
// goes on sending one that says it's done, which here is its farewell, until it has heard a whole
// farewell back. The other may have missed that too, so it then sends receipts, and leaves when it
// hears one. A round that passes wouldn't do for a receipt, since noise can turn a spoiled short
// check into a good one.

import ./fingerprints { Message }
import ./long_check { LongCheck, Reply, long_check_bits }

// Once both have agreed, a side only stays so that the other can hear that and leave too. It can't
// tell whether the other has already gone, so it gives up after this many rounds.
const max_rounds_waited = 16

// Now and then noise looks like part of a farewell, and a long outage would add those up to a whole
// one. So the parts are forgotten after this many rounds without another. To forget them at the
// first mismatch would leave a side waiting too often, since the other only stays for a while.
const rounds_to_forget_farewell = 16

pub type Ending {
  pub readonly check: LongCheck,

  // The bits of farewell or receipt that this side has heard since it agreed.
  farewell_bits: Size = 0,
  farewell_bits_this_round: Size = 0,
  rounds_since_farewell: Size = 0,
  has_receipt_this_round: Bool = false,
  rounds_waited: Size = 0,
  pub readonly may_leave: Bool = false,
}
  claim if @may_leave { @is_agreed() }
  claim every pub method except [note_reply] {
    @is_agreed() == (old self).is_agreed() and @check.matched_bits <= old @check.matched_bits
  }

// A side that agreed in an earlier run only has to take leave.
pub fn Ending.new(is_agreed: Bool = false) -> Ending {
  claim result.is_agreed() == is_agreed and result.check.matched_bits == 0

  Ending { check: LongCheck.new(is_complete: is_agreed) }
}

pub fn Ending.is_agreed(self) -> Bool { @check.is_complete }

// Returns what this side has to say in a round of the long check.
pub fn Ending.message(self) -> Message {
  if not @is_agreed() { return :needs_more }
  if @has_heard_farewell() { :receipt } else { :done }
}

// Whether this side has agreed, and then heard a whole farewell, so it knows that both have.
pub fn Ending.has_heard_farewell(self) -> Bool {
  @is_agreed() and @farewell_bits >= long_check_bits
}

// Takes in a reply of `bits` bits.
pub fn Ending.note_reply(edit self, reply: Reply, bits: Size) {
  if @is_agreed() {
    if reply is :done | :receipt { @farewell_bits_this_round = bits }
    @has_receipt_this_round = reply is :receipt
  } else {
    @check.note_reply(reply, bits)
  }
}

// What matched so far was about a transcript that this side no longer has.
pub fn Ending.note_rewind(edit self) { @check = LongCheck.new(@check.is_complete) }

pub fn Ending.note_round(edit self, has_passed: Bool) {
  if not @is_agreed() { return }
  if @has_heard_farewell() {
    @rounds_waited += 1
    @may_leave = (@has_receipt_this_round and has_passed) or @rounds_waited >= max_rounds_waited
  } else if @farewell_bits_this_round > 0 {
    @farewell_bits += @farewell_bits_this_round
    @rounds_since_farewell = 0
  } else {
    @rounds_since_farewell += 1
    if @rounds_since_farewell >= rounds_to_forget_farewell { @farewell_bits = 0 }
  }

  @farewell_bits_this_round = 0
  @has_receipt_this_round = false
}
