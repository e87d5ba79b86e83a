// Decides when a point is confirmed, and when a side may go on from it.
//
// A point has the same long check as the end of the conversation. A side that has confirmed can't
// go on at once, since the other may have missed some of that. To ask afterward would add a round,
// so a side's check says that it's done if it won't need another once this one has matched. Both
// go on after a round that passes in which both say so.
//
// Noise may still let one side go on alone, and a side that's rewound doesn't stop again at a point
// that it has confirmed. So in the stretch after a point, a side listens for the other's long
// check. If it hears that, the round will fail, and it stays at the point for the next.

import ./fingerprints { Message }
import ./long_check { LongCheck, Reply }

pub type Point {
  pub readonly check: LongCheck,
  pub readonly is_other_done: Bool = false,
  pub readonly may_go_on: Bool = false,
}
  claim if @may_go_on { @is_confirmed() }

// A side goes straight on from a point that it confirmed earlier, unless it's told to wait there.
pub fn Point.new(is_confirmed: Bool, must_wait: Bool = false) -> Point {
  Point {
    check: LongCheck.new(is_complete: is_confirmed),
    may_go_on: is_confirmed and not must_wait,
  }
}

// Whether this side has confirmed the point, now or before it was rewound.
pub fn Point.is_confirmed(self) -> Bool { @check.is_complete }

// Returns what this side has to say in a round that holds `bits` bits of the other's long check.
pub fn Point.message(self, bits: Size) -> Message {
  if @check.is_complete_after(bits) { :done } else { :needs_more }
}

// Takes in a reply of `bits` bits.
pub fn Point.note_reply(edit self, reply: Reply, bits: Size) {
  @is_other_done = reply is :done
  @check.note_reply(reply, bits)
}

// A round of the long check has passed.
pub fn Point.note_pass(edit self) { @may_go_on = @is_confirmed() and @is_other_done }

// This side went on, and heard that the other is still here.
pub fn Point.note_other_waiting(edit self) { @may_go_on = false }
