// The bits of a conversation, packed eight to a byte.

// The bits of the last byte that aren't in use are 0, so equal transcripts have equal bytes.
pub type Transcript {
  // The first turn is the highest bit of the first byte.
  pub readonly bytes: List<u8> = [],
  // The number of turns.
  pub readonly size: Size = 0,
}
  claim @bytes.size == @size.ceil_div(8)
  claim every turn in @size..8 * @bytes.size { not bit_in(@bytes, turn) }

pub Transcript is Equal

spec fn bit_in(bytes: [u8], turn: Int) -> Bool {
  0 <= turn < 8 * bytes.size and ((bytes[turn / 8] >> (7 - turn % 8)) & 1) == 1
}

// The bits that were said, in order.
pub spec fn Transcript.turns(self) -> [Bool] {
  opaque

  claim result.size == @size
  claim every turn in 0..@size { result[turn] == bit_in(@bytes, turn) }

  range_list(0, @size).map(turn => bit_in(@bytes, turn))
}

pub spec fn is_prefix(start: [Bool], whole: [Bool]) -> Bool {
  start.size <= whole.size and whole[..start.size] == start
}

// Some turns as bytes, with the first in the highest bit, and zeros after the last.
pub spec fn packed(turns: [Bool]) -> [u8] {
  opaque

  claim result.size == turns.size.ceil_div(8)

  range_list(0, turns.size.ceil_div(8)).map(at => packed_byte(turns, 8 * at))
}

spec fn packed_byte(turns: [Bool], start: Int) -> u8 {
  weight(turns, start, 128)
    | weight(turns, start + 1, 64)
    | weight(turns, start + 2, 32)
    | weight(turns, start + 3, 16)
    | weight(turns, start + 4, 8)
    | weight(turns, start + 5, 4)
    | weight(turns, start + 6, 2)
    | weight(turns, start + 7, 1)
}

spec fn weight(turns: [Bool], turn: Int, value: u8) -> u8 {
  if 0 <= turn < turns.size and turns[turn] { value } else { 0 }
}

// The bytes hold the turns and nothing else, so no trace is left of those that were rewound.
pub proof fn bytes_are_packed_turns(transcript: Transcript) {
  claim transcript.bytes == packed(transcript.turns())

  prove every at in 0..transcript.bytes.size {
    transcript.bytes[at] == packed_byte(transcript.turns(), 8 * at)
  } by {
    byte_is_packed(transcript, at)
  }
}

proof fn byte_is_packed(transcript: Transcript, at: Int) {
  require 0 <= at < transcript.bytes.size

  claim transcript.bytes[at] == packed_byte(transcript.turns(), 8 * at)

  turns = transcript.turns()
  prove every k in 0..8 {
    (8 * at + k < turns.size and turns[8 * at + k])
      == (((transcript.bytes[at] >> (7 - k)) & 1) == 1)
  }
}

// A transcript prints as its bits, such as 0110.
Transcript is Shown {
  fn text(self) -> Text {
    @bits().map(bit => if bit { "1" } else { "0" }).join("")
  }
}

pub fn Transcript.new() -> Transcript {
  claim result.size == 0

  Transcript {}
}

// Returns the bit that was said in a turn. Turns count from 0, and the first side has the even
// ones.
pub fn Transcript.bit(self, turn: Int) -> Bool {
  require 0 <= turn < @size

  claim result == @turns()[turn]

  ((@bytes[turn >> 3] >> (7 - (turn & 7))) & 1) == 1
}

pub fn Transcript.bits(self) -> List<Bool> {
  claim result == @turns()

  List.filled_by(@size, turn => @bit(turn))
}

internal fn Transcript.push(edit self, bit: Bool) {
  claim @size == old @size + 1 and @turns() == (old self).turns() + [bit]

  if (@size & 7) == 0 { @bytes.push(0) }
  @bytes[@size >> 3] |= u8(Int(bit)) << (7 - (@size & 7))
  @size += 1
}

// Keeps only the first `size` turns.
internal fn Transcript.truncate(edit self, size: Size) {
  require size <= @size

  claim @size == size and @turns() == (old self).turns()[..size]

  @bytes.truncate(size.ceil_div(8))
  if (size & 7) != 0 { @bytes[size >> 3] &= ~(u8(0xff) >> (size & 7)) }
  @size = size
}

// Grows to the first `size` turns of a longer transcript, in a time that only depends on the new
// ones.
internal fn Transcript.extend_to(edit self, longer: Transcript, size: Size) {
  proved require is_prefix(@turns(), longer.turns()) and @size <= size <= longer.size

  claim @size == size and @turns() == longer.turns()[..size]

  @bytes.truncate(@size / 8)
  @bytes.extend(longer.bytes[@size / 8..size.ceil_div(8)])
  if (size & 7) != 0 { @bytes[size >> 3] &= ~(u8(0xff) >> (size & 7)) }
  @size = size
}
