// A caller that asks its side what's confirmed after every bit, and checks each answer.

import ../../rewind { Conversation, Role, Side, Transcript }

pub data Caller<C: Conversation + Equal> {
  role: Role,
  // The turns that it was last told, and the state that it has worked out from them.
  turns: Transcript = Transcript.new(),
  state: C,
  was_agreed: Bool = false,
  // Whether it has begun a run with more confirmed than the other, and confirmed no more since.
  has_been_ahead: Bool = false,
  // Each count of confirmed turns that it has been told, after the first.
  counts: List<Size> = [],
}

pub fn Caller.new(role: Role, take start: C) -> Caller<C> { Caller { role, state: start } }

// Expects the confirmed turns to be a start of the true ones, with the state that they lead to, and
// the side to be at most `span` turns further on.
pub fn Caller.ask(edit self, side: Side<C>, expected: [Bool], span: Size) {
  confirmed = side.confirmed()
  count = confirmed.transcript.size
  if count > @turns.size {
    expect confirmed.transcript.bits() == expected[..count]
    for turn in @turns.size..count {
      if (turn % 2 == 0) == (@role is :first) {
        _ = @state.say()
      } else {
        @state.hear(expected[turn])
      }
    }

    @turns = confirmed.transcript
    @counts.push(count)
    @has_been_ahead = false
  }

  expect confirmed.transcript == @turns and confirmed.conversation == @state
  expect not side.is_agreed() or count == expected.size
  expect side.is_agreed() or not @was_agreed
  @was_agreed = side.is_agreed()
  expect side.cost().conversation <= count + span
}

pub fn Caller.ask_on_starting_again(edit self, side: Side<C>, is_ahead: Bool) {
  expect side.confirmed().transcript == @turns and side.confirmed().conversation == @state
  expect side.is_agreed() == @was_agreed

  // A side that has been ahead in an earlier run may begin at the point before.
  previous = @counts.get(@counts.size - 2) else 0
  held = side.cost().conversation
  expect held == @turns.size or (@has_been_ahead and held == previous)
  if is_ahead { @has_been_ahead = true }
}
