// What a side's caller is told when a conversation ends, or a call fails.

import ./history { Conversation }
import ./transcript { Transcript }

// Where the bits on the link went, counting both directions and every run.
pub data Cost {
  // The turns that are in the transcript.
  conversation: Size,
  // Short checks, long checks, searches for a meeting point, and the filler in the last stretch.
  checking: Size,
  // The turns that were rewound, or dropped on starting again.
  repeating: Size,
}

pub fn Cost.total(self) -> Int { @conversation + @checking + @repeating }

// `conversation` is this side's state after the last turn of the transcript.
pub data Agreement<C: Conversation> { transcript: Transcript, conversation: C, cost: Cost }

// Why there's no agreed transcript, and what had been spent by then.
pub type Failure = out_of_budget(Cost) | stopped_early(Cost)

Failure is Shown {
  fn text(self) -> Text {
    match self {
      :out_of_budget(cost) =>
        "the budget ended after {cost.total()} bits in all, before the long checks agreed"
      :stopped_early(cost) => "stopped after {cost.total()} bits, before the long checks agreed"
    }
  }
}

// A side was asked to start again with the key of its latest run.
pub data SameKey {}

SameKey is Shown {
  fn text(self) -> Text {
    "starting again needs a fresh key, and this is the latest run's"
  }
}
