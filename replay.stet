// What it means for a conversation to have led to a transcript. Only proofs use this.

import ./fingerprints { Role }
import ./history { Conversation }

// Returns a conversation after one more turn, or none if it's over or would say the other bit.
pub fn after_turn<C: Conversation>(conversation: C, is_mine: Bool, bit: Bool) -> C? {
  if conversation.is_over() { return none }
  var next = copy conversation
  if not is_mine { next.hear(bit) } else if next.say() != bit { return none }
  next
}

// The state in which some turns leave one side, or none if it wouldn't have taken them.
pub spec fn replayed<C: Conversation>(start: C, role: Role, turns: [Bool]) -> C? {
  opaque

  decreases turns.size

  bit = turns.last() else return start
  turn = turns.size - 1
  before = try replayed(start, role, turns[..turn])
  after_turn(before, (turn % 2 == 0) == (role is :first), bit)
}

// Returns the bit that one side says, and the two sides once the other has heard it. It's none if
// either is over.
fn exchange<A: Conversation, B: Conversation>(speaker: A, hearer: B) -> (Bool, A, B)? {
  if speaker.is_over() or hearer.is_over() { return none }
  var spoke = copy speaker, heard = copy hearer
  bit = spoke.say()
  heard.hear(bit)
  (bit, spoke, heard)
}

pub spec data Talk<A: Conversation, B: Conversation> { turns: List<Bool>, first: A, second: B }

// The first `count` turns of a conversation with no protection and no noise, or none if it's
// shorter than that.
pub spec fn unprotected<A: Conversation, B: Conversation>(a: A, b: B, count: Int) -> Talk<A, B>? {
  opaque

  decreases count

  if count <= 0 { return Talk { turns: [], first: a, second: b } }
  before = try unprotected(a, b, count - 1)
  if count % 2 == 1 {
    (bit, first, second) = try exchange(before.first, before.second)
    Talk { turns: before.turns + [bit], first, second }
  } else {
    (bit, second, first) = try exchange(before.second, before.first)
    Talk { turns: before.turns + [bit], first, second }
  }
}

// If both sides would have taken the same turns, those are the unprotected conversation's.
pub proof fn same_turns_are_unprotected<A: Conversation, B: Conversation>(
  a: A,
  b: B,
  turns: [Bool],
) {
  require replayed(a, :first, turns) is not none, replayed(b, :second, turns) is not none
  decreases turns.size

  claim unprotected(a, b, turns.size) is some(talk)
    and talk.turns == turns
    and identical(some(talk.first), replayed(a, :first, turns))
    and identical(some(talk.second), replayed(b, :second, turns))

  if turns.size > 0 { same_turns_are_unprotected(a, b, turns[..turns.size - 1]) }
}

// Whether the unprotected conversation has this many turns, and both sides agree that it's over.
pub spec fn ends_after<A: Conversation, B: Conversation>(a: A, b: B, count: Size) -> Bool {
  unprotected(a, b, count) is some(talk) and talk.first.is_over() and talk.second.is_over()
}

// Two sides that have taken the same turns are over just when they've taken all of them.
pub proof fn both_end_together<A: Conversation, B: Conversation>(
  a: A,
  b: B,
  count: Size,
  turns: [Bool],
) {
  require ends_after(a, b, count)
  require replayed(a, :first, turns) is not none, replayed(b, :second, turns) is not none

  claim turns.size <= count
  claim replayed(a, :first, turns) is some(first) and first.is_over() == (turns.size == count)
  claim replayed(b, :second, turns) is some(second) and second.is_over() == (turns.size == count)

  same_turns_are_unprotected(a, b, turns)
  if turns.size < count { goes_on_until(a, b, turns.size, count) }
}

proof fn goes_on_until<A: Conversation, B: Conversation>(a: A, b: B, earlier: Int, later: Int) {
  require 0 <= earlier < later, unprotected(a, b, later) is not none
  decreases later

  claim unprotected(a, b, earlier) is some(talk)
    and not talk.first.is_over()
    and not talk.second.is_over()

  if earlier < later - 1 { goes_on_until(a, b, earlier, later - 1) }
}
