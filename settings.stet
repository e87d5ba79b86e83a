// What the two sides have to settle between them before a conversation.

import ./fingerprints { Key }

// Each side has half of a body, and a fingerprint of under 16 bits would match too often by chance.
pub type Stretch = Int where 32 <= it <= 1 << 56 and it % 2 == 0

// With fewer than 4 bits, wrong stretches would pass about as often as they could be taken back.
// The two sides' checks share one 64-bit hash.
pub type CheckBits = Int where 4 <= it <= 32

// A number of stretches.
pub type Interval = Int where it >= 1

// Both sides need the same settings.
pub data Settings {
  // Picks the hashes. Use 16 fresh random bytes, which whoever causes the noise doesn't know.
  key: Key,
  // The most bits that may cross the link in one run, counting both directions.
  budget: Size,
  // The turns between checks.
  stretch: Stretch = 64,
  // The size of each side's short check.
  check_bits: CheckBits = 8,
  // The stretches between confirmed points. With none, nothing is confirmed until the end.
  interval: Interval? = none,
}

// Whether a point falls after this many stretches, if the conversation goes on from there.
internal spec fn Settings.has_point_at(self, position: Int) -> Bool {
  @interval is some(interval) and position > 0 and position % interval == 0
}

// How many bits of a side's long check fit in one round.
internal fn Settings.long_check_part(self) -> Size { min(@stretch / 2, 64) }
