// What a side has to have received before it may call a transcript confirmed or agreed. Only proofs
// use this.

import ./fingerprints { Key, Role, fingerprint_of }

// A part of the long check: `size` bits that came in a round, from bit `start` of those received.
pub spec data Match { round: Size, start: Int, size: Int }

pub spec data Evidence {
  // Every bit that has come over the link, in all the runs.
  received: List<Bool> = [],
  // How many of those had come when this round began.
  round_start: Int = 0,
  // The parts that count toward the final long check.
  matches: List<Match> = [],
  // Those that count toward confirming a point.
  point_matches: List<Match> = [],
  // Those that confirmed the latest point or the whole, and the key of the run that they came in.
  confirming_matches: List<Match> = [],
  confirming_key: Key,
}

pub spec fn bits_in(matches: [Match]) -> Int { matches.sum(part => part.size) }

// Whether each part is the sender's hash of this digest, and no two are from the same round. One
// bit of a part isn't hash, so it takes parts of 16 or more for 64 bits to hold 60 that are.
pub spec fn Evidence.is_about(self, matches: [Match], key: Key, digest: u64, sender: Role) -> Bool {
  (every part in matches {
    part.size >= 16 and is_long_check(@received, part, key, digest, sender)
  }) and every i in 1..matches.size { matches[i - 1].round < matches[i].round }
}

// The lowest bit says whether its sender is done, and the others are the hash.
pub spec fn is_long_check(
  received: [Bool],
  part: Match,
  key: Key,
  digest: u64,
  sender: Role,
) -> Bool {
  needs_more = fingerprint_of(key, digest, part.round, :needs_more, sender) <<% 1
  done = (fingerprint_of(key, digest, part.round, :done, sender) <<% 1) | 1
  spells(received, part, needs_more) or spells(received, part, done)
}

pub spec fn spells(received: [Bool], part: Match, word: u64) -> Bool {
  0 <= part.start
    and 0 <= part.size <= 64
    and part.start + part.size <= received.size
    and every at in 0..part.size { received[part.start + at] == has_bit(word, at) }
}
