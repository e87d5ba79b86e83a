// Rules about two sides together. Each function here makes the calls that a user would, and its
// claim is proved for every pair of conversations. Nothing runs them.

import ./fingerprints { Key }
import ./history { Conversation }
import ./outcome { Agreement }
import ./replay { ends_after, same_turns_are_unprotected, unprotected }
import ./rewind { connect }
import ./settings { Settings }
import ./side { Side, ample_budget, run_on_clean_link }

// Whether two sides were given the whole of the unprotected conversation, and its final states.
spec fn are_right<A: Conversation, B: Conversation>(
  a: A,
  b: B,
  first: Agreement<A>,
  second: Agreement<B>,
) -> Bool {
  unprotected(a, b, first.transcript.size) is some(talk)
    and talk.first.is_over()
    and talk.second.is_over()
    and first.transcript.turns() == talk.turns
    and second.transcript.turns() == talk.turns
    and identical(first.conversation, talk.first)
    and identical(second.conversation, talk.second)
}

// Whichever bits are flipped, two sides that finish with the same transcript have the right one.
pub fn same_transcripts_are_right<A: Conversation, B: Conversation>(
  a: A,
  b: B,
  settings: Settings,
  flips: [Bool],
) -> ProofOnly<Bool> {
  claim result

  var first = Side.new(:first, a, settings), second = Side.new(:second, b, settings)
  connect(edit first, edit second, (at, bit) => bit != (flips.get(at) else false))
  firsts = first.finish() catch _ { return proof_only(true) }
  seconds = second.finish() catch _ { return proof_only(true) }
  if firsts.transcript != seconds.transcript { return proof_only(true) }

  proof same_turns_are_unprotected(a, b, firsts.transcript.turns())
  proof_only(are_right(a, b, firsts, seconds))
}

// Whichever bits are flipped, and wherever the budget stops them, two sides that have confirmed the
// same turns have the start of the unprotected conversation, and the states that it leads to.
pub fn same_confirmed_turns_are_right<A: Conversation, B: Conversation>(
  a: A,
  b: B,
  settings: Settings,
  flips: [Bool],
) -> ProofOnly<Bool> {
  claim result

  var first = Side.new(:first, a, settings), second = Side.new(:second, b, settings)
  connect(edit first, edit second, (at, bit) => bit != (flips.get(at) else false))
  firsts = first.confirmed()
  seconds = second.confirmed()
  if firsts.transcript != seconds.transcript { return proof_only(true) }

  proof same_turns_are_unprotected(a, b, firsts.transcript.turns())
  proof_only(
    unprotected(a, b, firsts.transcript.size) is some(talk)
      and firsts.transcript.turns() == talk.turns
      and identical(firsts.conversation, talk.first)
      and identical(seconds.conversation, talk.second)
  )
}

// A run after the first, and the bits that are flipped in it.
pub data NewRun { key: Key, budget: Size, flips: List<Bool> }

// However often they start again, and whichever bits are flipped, two sides that finish with
// the same transcript have the right one.
pub fn same_transcripts_of_many_runs_are_right<A: Conversation, B: Conversation>(
  a: A,
  b: B,
  settings: Settings,
  flips: [Bool],
  runs: [NewRun],
) -> ProofOnly<Bool> {
  claim result

  var first = Side.new(:first, a, settings), second = Side.new(:second, b, settings)
  connect(edit first, edit second, (at, bit) => bit != (flips.get(at) else false))
  for run in runs {
    invariant first.began_as(:first, a) and second.began_as(:second, b)

    // A side that refuses the key goes on as it was.
    first.start_again(run.key, run.budget) catch _ {}
    second.start_again(run.key, run.budget) catch _ {}
    connect(edit first, edit second, (at, bit) => bit != (run.flips.get(at) else false))
  }

  firsts = first.finish() catch _ { return proof_only(true) }
  seconds = second.finish() catch _ { return proof_only(true) }
  if firsts.transcript != seconds.transcript { return proof_only(true) }

  proof same_turns_are_unprotected(a, b, firsts.transcript.turns())
  proof_only(are_right(a, b, firsts, seconds))
}

// On a clean link, both sides stop together and nothing is rewound. With an ample budget they both
// succeed, and whenever they do, it's with the unprotected conversation.
pub fn clean_link_changes_nothing<A: Conversation, B: Conversation>(
  a: A,
  b: B,
  settings: Settings,
  turns: Size,
) -> ProofOnly<Bool> {
  proved require ends_after(a, b, turns)

  claim result

  (first, second) = run_on_clean_link(a, b, settings, turns)
  if first.action() is not :stop or second.action() is not :stop { return proof_only(false) }
  if first.cost().repeating > 0 or second.cost().repeating > 0 { return proof_only(false) }

  firsts = first.finish() catch _ {
    return proof_only(settings.budget < ample_budget(settings, turns))
  }

  seconds = second.finish() catch _ { return proof_only(false) }
  proof same_turns_are_unprotected(a, b, firsts.transcript.turns())
  proof_only(
    are_right(a, b, firsts, seconds) and firsts.cost.repeating == 0 and seconds.cost.repeating == 0
  )
}
