// A conversation for the benchmark, and for tests that need long ones or many of them.

import rewind { Conversation }

// Each bit depends on all those before it, and so does the state, which stays small. A turn takes
// almost no time.
pub data Walk { secret: u64, turns_left: Size, state: u64 = 0 }

// Returns the first side's half of a conversation, and the second's.
pub fn walks(turns: Size) -> (Walk, Walk) {
  (Walk { secret: 1 << 63, turns_left: turns }, Walk { secret: 0, turns_left: turns })
}

pub fn Walk.step(edit self, bit: Bool) {
  @state = (@state +% u64(Int(bit)) +% 1) *% 0x9e37_79b9_7f4a_7c15
  @turns_left -= 1
}

pub Walk is Conversation {
  fn is_over(self) -> Bool { @turns_left == 0 }

  fn say(edit self) -> Bool {
    bit = ((@state ^ @secret) >> 63) == 1
    @step(bit)
    bit
  }

  fn hear(edit self, bit: Bool) { @step(bit) }
}
