// A conversation for tests, and the plain, unprotected way to hold it.

import ../../rewind { Conversation }

// Each bit depends on this side's secret and on every bit before it, so one wrong bit changes all
// that follows. It remembers all that it said and heard, which shows what state it's really in.
pub data Chatter {
  secret: u64,
  turns: Size,
  // It ends sooner if this many ones have been said, so a wrong bit can change its length.
  max_ones: Size? = none,
  // An impostor says the opposite in this turn.
  lie_at: Size? = none,
  mixed: u64 = 0,
  ones: Size = 0,
  log: List<Bool> = [],
}

fn mix(n: u64) -> u64 {
  product = (n +% 1) *% 0x9e37_79b9_7f4a_7c15
  product ^ (product >> 29)
}

fn Chatter.record(edit self, bit: Bool) {
  if @is_over() { panic("a turn was taken after the end") }
  @mixed = mix(@mixed ^ u64(Int(bit)))
  @ones += Int(bit)
  @log.push(bit)
}

pub Chatter is Conversation {
  fn is_over(self) -> Bool { @log.size == @turns or @ones == @max_ones }

  fn say(edit self) -> Bool {
    bit = ((mix(@mixed ^ @secret) >> 63) == 1) != (@lie_at == @log.size)
    @record(bit)
    bit
  }

  fn hear(edit self, bit: Bool) { @record(bit) }
}

pub fn chatter(secret: u64, turns: Size) -> Chatter { Chatter { secret, turns } }

// A whole conversation's turns, and the states that they leave the two sides in.
pub data Talk<C: Conversation> { turns: List<Bool>, first: C, second: C }

// Returns what two sides say to each other over a perfect link, with no protection.
pub fn unprotected<C: Conversation>(take first: C, take second: C) -> Talk<C> {
  var a = first, b = second, bits = List<Bool>()
  while not a.is_over() {
    is_firsts_turn = bits.size % 2 == 0
    bit = if is_firsts_turn { a.say() } else { b.say() }
    if is_firsts_turn { b.hear(bit) } else { a.hear(bit) }
    bits.push(bit)
  }

  Talk { turns: bits, first: a, second: b }
}
