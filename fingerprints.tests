const key: Key = [7; 16]

test "a digest depends on the key, the past, the number of turns and the new bits" {
  digests = [
    next_digest(key, 1, 8, [0x80]),
    next_digest([8; 16], 1, 8, [0x80]),
    next_digest(key, 2, 8, [0x80]),
    next_digest(key, 1, 7, [0x80]),
    next_digest(key, 1, 8, [0x81]),
  ]

  expect Set.of(digests).size == digests.size
}

test "each round, purpose and sender has its own fingerprint" {
  var seen = Set<u64>()
  for round in 0..40 {
    for purpose in Purpose.all {
      for sender in Role.all { seen.add(fingerprint(key, 5, round, purpose, sender)) }
    }
  }

  expect seen.size == 40 * Purpose.all.size * 2
}

test "a marked offer is unlike a plain one, and unlike the long check of a point" (
  digest: u64,
  round: Size,
) {
  hashes = [
    offer(key, digest, round, :plain, :first),
    offer(key, digest, round, :marked, :first),
    fingerprint(key, twin_of(digest), round, :needs_more, :first),
    fingerprint(key, twin_of(digest), round, :done, :first),
  ]

  expect Set.of(hashes).size == hashes.size
}

test "the two lowest bits tell a round's three messages apart" (digest: u64, round: Size) {
  low_bits = Message.all.map(message => long_check(key, digest, round, message, :first) & 3)
  expect Set.of(low_bits).size == 3
}

test "the 4-bit checks of two transcripts match in about one round of 16, for each side apart" {
  var first = 0, second = 0, both = 0
  for round in 0..25_600 {
    a = short_checks(key, 1, round, :stretch_check)
    b = short_checks(key, 2, round, :stretch_check)
    first_matches = ((a.first ^ b.first) & 15) == 0
    second_matches = ((a.second ^ b.second) & 15) == 0
    first += Int(first_matches)
    second += Int(second_matches)
    both += Int(first_matches and second_matches)
  }

  // These are four standard deviations each way.
  expect 1445 <= first <= 1755 and 1445 <= second <= 1755 and 60 <= both <= 140
}

test "every bit that's heard is compared, up to 64" (sent: u64) {
  size = each(1, 16, 63, 64, 70)
  var heard = Heard.new()
  for at in 0..size { heard.push(at >= 64 or ((sent >> at) & 1) == 1) }
  expect heard.matches(sent)
  for at in 0..64 { expect heard.matches(sent ^ (u64(1) << at)) == (at >= size) }
}
