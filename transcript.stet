// The bits of a conversation, packed eight to a byte.

// The bits of the last byte that aren't in use are 0, so equal transcripts have equal bytes.
pub type Transcript {
  // The first turn is the highest bit of the first byte.
  pub readonly bytes: List<u8> = [],
  // The number of turns.
  pub readonly size: Size = 0,
}
  claim @bytes.size == @size.ceil_div(8)

pub Transcript is Equal

// A transcript prints as its bits, such as 0110.
Transcript is Shown {
  fn text(self) -> Text {
    @bits().map(bit => if bit { "1" } else { "0" }).join("")
  }
}

pub fn Transcript.new() -> Transcript { Transcript {} }

// Returns the bit that was said in a turn. Turns count from 0, and the first side has the even
// ones.
pub fn Transcript.bit(self, turn: Int) -> Bool {
  require 0 <= turn < @size

  ((@bytes[turn >> 3] >> (7 - (turn & 7))) & 1) == 1
}

pub fn Transcript.bits(self) -> List<Bool> { List.filled_by(@size, turn => @bit(turn)) }

internal fn Transcript.push(edit self, bit: Bool) {
  claim @size == old @size + 1

  if (@size & 7) == 0 { @bytes.push(0) }
  @bytes[@size >> 3] |= u8(Int(bit)) << (7 - (@size & 7))
  @size += 1
}

// Keeps only the first `size` turns.
internal fn Transcript.truncate(edit self, size: Size) {
  require size <= @size

  claim @size == size

  @bytes.truncate(size.ceil_div(8))
  if (size & 7) != 0 { @bytes[size >> 3] &= ~(u8(0xff) >> (size & 7)) }
  @size = size
}
