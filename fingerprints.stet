// The keyed hashes that the two sides compare.
//
// Each saved state has a 64-bit digest of the whole transcript so far, which is chained from the
// one before, so no stretch is hashed twice. Digests are never sent. What's sent is a fingerprint,
// which is a hash of a digest and the number of the round. So if two short fingerprints match by
// chance, that doesn't make them any likelier to match in the next round.

import siphash
import ./transcript { packed }

pub type Key = [u8; 16]

// The first side has the first turn.
pub type Role = first | second

// Fingerprints for different purposes are unrelated, so one can't be taken for another. A
// fingerprint's label has room for eight.
pub type Purpose =
  | stretch_check
  | meeting_check
  | ending_check
  | offer
  | needs_more
  | done
  | receipt
  | point_check

// What a side's long check says of it: that it needs more rounds of the other's, or that it's done.
// Receipts are only sent at the end of the conversation, by a side that has heard that both are.
pub type Message = needs_more | done | receipt

// A marked offer comes from a side that has confirmed more than it offers. See catching_up.stet.
pub type Mark = plain | marked

pub const empty_digest: u64 = 0

pub fn Role.other(self) -> Role {
  if self is :first { :second } else { :first }
}

// SipHash-1-3. No proof needs to look inside it.
pub spec fn hash(key: Key, first: u64, bytes: [u8]) -> u64 {
  opaque
  siphash.siphash_with_prefix_spec(key[..], first, bytes, 1, 3)
}

// What the digest of a transcript should be: a chain of hashes, one for each stretch, that takes in
// every turn.
pub spec fn digest_of(key: Key, stretch: Int, turns: [Bool]) -> u64 {
  opaque

  require stretch > 0
  decreases turns.size

  if turns.size == 0 { return empty_digest }
  start = turns.size - 1 - (turns.size - 1) % stretch
  earlier = digest_of(key, stretch, turns[..start])
  hash(key, earlier +% u64.wrap(turns.size), packed(turns)[start / 8..])
}

// Returns the digest of a transcript of `turns` turns, from an earlier digest and the bytes since.
// The count tells zeros that were said from those that only fill the last byte.
pub fn next_digest(key: Key, earlier: u64, turns: Size, bytes: [u8]) -> u64 {
  claim result == hash(key, earlier +% u64(turns), bytes)

  siphash.siphash13(key, earlier +% u64(turns), bytes)
}

// A fingerprint's label has no room for more purposes, so two things are told apart by hashing this
// in place of the digest: a point's long check from the final one, and a marked offer from a plain
// one. Those can't be confused with each other, since an offer's purpose is never a long check's.
pub fn twin_of(digest: u64) -> u64 {
  claim result != digest

  ~digest
}

// What a fingerprint should be: a hash of the whole digest, and of a number that differs for each
// round, purpose and sender.
pub spec fn fingerprint_of(
  key: Key,
  digest: u64,
  round: Size,
  purpose: Purpose,
  sender: Role,
) -> u64 {
  opaque
  hash(key, digest, u64(16 * round + 2 * Int(purpose) + Int(sender)).le_bytes())
}

// Returns the 64 bits that a side sends for a digest in the body of a round.
pub fn fingerprint(key: Key, digest: u64, round: Size, purpose: Purpose, sender: Role) -> u64 {
  claim result == fingerprint_of(key, digest, round, purpose, sender)

  label = (u64(round) << 4) | (u64(Int(purpose)) << 1) | u64(Int(sender))
  prove label == 16 * round + 2 * Int(purpose) + Int(sender)
  proof unfold fingerprint_of(key, digest, round, purpose, sender)
  siphash.siphash13(key, digest, label.le_bytes())
}

// Returns a round's part of the long check. The two lowest bits tell the messages apart, since the
// parts that are sent could otherwise match by chance, and a missed message keeps a side waiting.
pub fn long_check(key: Key, digest: u64, round: Size, message: Message, sender: Role) -> u64 {
  claim has_bit(result, 0) == (message is not :needs_more)
  claim if message is not :needs_more {
    (has_bit(result, 1) == has_bit(fingerprint_of(key, digest, round, :done, sender), 0))
      == (message is :done)
  }

  match message {
    :needs_more => fingerprint(key, digest, round, :needs_more, sender) <<% 1
    :done => (fingerprint(key, digest, round, :done, sender) <<% 1) | 1
    :receipt => {
      done_bit = fingerprint(key, digest, round, :done, sender) & 1
      (fingerprint(key, digest, round, :receipt, sender) <<% 2) | ((done_bit ^ 1) << 1) | 1
    }
  }
}

// Returns an offer to meet at the state with this digest.
pub fn offer(key: Key, digest: u64, round: Size, mark: Mark, sender: Role) -> u64 {
  fingerprint(key, if mark is :marked { twin_of(digest) } else { digest }, round, :offer, sender)
}

// The two checks that end a round. Only as many of their low bits are sent as the settings say.
pub data ShortChecks { first: u32, second: u32 }

// One hash has enough bits for both sides, and this is worked out in every round.
pub fn short_checks(key: Key, digest: u64, round: Size, purpose: Purpose) -> ShortChecks {
  both = fingerprint(key, digest, round, purpose, :first)
  ShortChecks { first: u32.wrap(both), second: u32(both >> 32) }
}

pub fn ShortChecks.sent_by(self, sender: Role) -> u64 {
  if sender is :first { @first } else { @second }
}

// The bits that a side has heard in one part of a round, starting from the lowest.
pub type Heard { pub readonly bits: u64 = 0, pub readonly size: Int = 0 } where 0 <= size <= 64
  claim @size == 64 or (@bits >> @size) == 0

pub fn Heard.new() -> Heard {
  claim result.size == 0

  Heard {}
}

// A fingerprint has 64 bits, and whatever follows those in a long round is only filler.
pub fn Heard.push(edit self, bit: Bool) {
  claim @size == min(old @size + 1, 64)
  claim every at in 0..@size {
    has_bit(@bits, at) == if at < old @size { has_bit(old @bits, at) } else { bit }
  }

  if @size == 64 { return }
  @bits |= u64(Int(bit)) << @size
  @size += 1
}

// Whether all that was heard matches the low bits of a fingerprint.
pub fn Heard.matches(self, fingerprint: u64) -> Bool {
  claim result == every at in 0..@size { has_bit(@bits, at) == has_bit(fingerprint, at) }

  (@bits ^ fingerprint).trailing_zeros() >= @size
}

// What a side has heard of the other's offer in a round.
pub data HeardOffer { key: Key, round: Size, sender: Role, heard: Heard }

pub fn HeardOffer.is_of(self, digest: u64, mark: Mark) -> Bool {
  @heard.matches(offer(@key, digest, @round, mark, @sender))
}
