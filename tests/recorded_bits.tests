// Tests that the bits on the link never change, so that devices with different versions of the
// package can still talk to each other.

import random
import siphash
import ../rewind { CheckBits, Interval, Key, Settings }
import ./helpers/chatter { Chatter }
import ./helpers/draws { HalfStretch, Turns, random_key }
import ./helpers/pair { Pair, clean, pair, watched_pair, with_points }

// Works out a round's long check from the turns alone, with none of the package's code.
fn plain_long_check(settings: Settings, turns: [Bool], round: Size, sender: Int) -> u64 {
  var digest: u64 = 0
  for start in 0..turns.size by settings.stretch {
    end = min(start + settings.stretch, turns.size)
    var bytes = List.filled(end.ceil_div(8), u8(0))
    for turn in 0..end {
      if turns[turn] { bytes[turn / 8] |= u8(128) >> (turn % 8) }
    }

    digest = siphash.siphash13(settings.key, digest +% u64(end), bytes[start / 8..])
  }

  siphash.siphash13(settings.key, digest, u64(16 * round + 8 + sender).le_bytes()) <<% 1
}

test "the long check on the link is a fresh hash of the whole transcript in each round" (
  key: Key,
  turns: Turns,
  half_stretch: HalfStretch,
) {
  settings = Settings { key, budget: 100_000, stretch: 2 * half_stretch }
  var both = watched_pair(turns, settings)
  var link = List<Bool>()
  both.run((_, bit) => {
    link.push(bit)
    bit
  })

  said = both.expected.turns
  talking_rounds = turns.ceil_div(settings.stretch)
  for done in talking_rounds..talking_rounds + 64.ceil_div(half_stretch) {
    for sender in 0..2 {
      expected = plain_long_check(settings, said, done + 1, sender)
      for at in 0..min(half_stretch, 64) {
        expect link[done * (settings.stretch + 16) + 2 * at + sender] == ((expected >> at) & 1 == 1)
      }
    }
  }
}

// Returns the number of bits that are sent, and their hash, for each of four first runs.
fn record_first_runs(interval: Interval?) -> List<(Int, u64)> {
  var recorded = List<(Int, u64)>()
  for (stretch, flips_per_bit) in [(64, 0.0), (32, 0.02), (70, 0.01), (256, 0.002)] {
    var rng = random.new(1), sent = List<u8>()
    var both =
      pair(1000, Settings { key: [7; 16], budget: 100_000, stretch, check_bits: 4, interval })
    both.run((_, bit) => {
      sent.push(u8(Int(bit)))
      bit != rng.chance(flips_per_bit)
    })

    recorded.push((sent.size, siphash.siphash13([7; 16], 0, sent)))
  }

  recorded
}

test "with points off, a first run sends the bits that were recorded" {
  expect record_first_runs(none) == [
    (1512, 10_567_043_225_710_852_054),
    (9800, 4_837_755_081_780_517_517),
    (3276, 7_526_711_427_384_118_786),
    (5544, 16_298_507_459_409_514_128),
  ]
}

test "with points on, a first run sends the bits that were recorded" {
  expect record_first_runs(3) == [
    (2232, 7_930_546_264_452_682_611),
    (23_360, 4_691_856_931_525_647_205),
    (12_480, 15_848_902_373_465_600_564),
    (3960, 13_947_146_181_918_701_018),
  ]
}

// How two sides stand when they start again.
type Standing = level | first_ahead | second_ahead | first_agreed | second_agreed

fn Standing.sides(self, check_bits: CheckBits) -> Pair<Chatter> {
  var both = watched_pair(1000, Settings { ..with_points, check_bits })
  match self {
    :level => both.run_until(1000, clean)
    :first_ahead => both.stop_apart(512, is_first_ahead: true)
    :second_ahead => both.stop_apart(512, is_first_ahead: false)
    :first_agreed => both.stop_apart(1000, is_first_ahead: true)
    :second_agreed => both.stop_apart(1000, is_first_ahead: false)
  }

  both
}

// Starts the sides again until both have agreed. Returns the number of bits that they sent, and the
// hash of those.
fn record_new_runs(take stopped: Pair<Chatter>, budget: Size, flips_per_bit: F64) -> (Int, u64) {
  var both = stopped, rng = random.new(1), sent = List<u8>()
  while not both.is_agreed() {
    both.start_again(random_key(edit rng), budget)
    both.run((_, bit) => {
      sent.push(u8(Int(bit)))
      bit != rng.chance(flips_per_bit)
    })
  }

  both.expect_finished()
  (sent.size, siphash.siphash13([7; 16], 0, sent))
}

fn record_clean_run(standing: Standing, check_bits: CheckBits) -> (Int, u64) {
  record_new_runs(standing.sides(check_bits), 100_000, 0.0)
}

fn record_noisy_run(standing: Standing, check_bits: CheckBits) -> (Int, u64) {
  record_new_runs(standing.sides(check_bits), 100_000, 0.01)
}

fn record_short_runs(standing: Standing, check_bits: CheckBits) -> (Int, u64) {
  record_new_runs(standing.sides(check_bits), 500, 0.001)
}

test record_clean_run {
  :level, 4         => (1080, 9_878_403_541_308_210_446)
  :level, 8         => (1200, 15_793_117_847_305_372_187)
  :first_ahead, 4   => (1800, 14_256_842_733_364_215_910)
  :first_ahead, 8   => (2000, 6_412_334_627_540_637_367)
  :second_ahead, 4  => (1800, 10_422_726_125_210_908_629)
  :second_ahead, 8  => (2000, 18_238_065_234_224_648_149)
  :first_agreed, 4  => (936, 17_629_680_418_283_989_426)
  :first_agreed, 8  => (1040, 6_701_576_264_583_221_838)
  :second_agreed, 4 => (936, 12_921_531_201_806_951_110)
  :second_agreed, 8 => (1040, 1_184_501_149_277_173_575)
}

test record_noisy_run {
  :level, 4         => (2808, 17_155_943_042_298_652_544)
  :level, 8         => (4160, 4_361_852_633_801_068_098)
  :first_ahead, 4   => (5688, 9_433_039_428_020_501_711)
  :first_ahead, 8   => (6320, 7_322_519_689_938_024_958)
  :second_ahead, 4  => (4608, 9_943_383_340_721_239_107)
  :second_ahead, 8  => (4640, 16_654_455_343_229_507_054)
  :first_agreed, 4  => (1944, 10_323_264_477_181_654_080)
  :first_agreed, 8  => (2000, 4_861_137_068_222_722_689)
  :second_agreed, 4 => (1872, 13_605_040_083_174_685_921)
  :second_agreed, 8 => (1680, 6_380_443_146_958_202_305)
}

test record_short_runs {
  :level, 4         => (1000, 4_209_959_452_177_650_828)
  :level, 8         => (1000, 3_963_719_098_194_399_407)
  :first_ahead, 4   => (2000, 15_944_425_001_111_822_243)
  :first_ahead, 8   => (3000, 5_093_647_321_489_722_840)
  :second_ahead, 4  => (2000, 16_986_033_230_966_543_050)
  :second_ahead, 8  => (3000, 6_222_127_055_106_743_994)
  :first_agreed, 4  => (1000, 10_321_272_794_852_742_197)
  :first_agreed, 8  => (1000, 5_269_215_816_966_748_981)
  :second_agreed, 4 => (1000, 12_519_076_624_529_343_114)
  :second_agreed, 8 => (1000, 14_127_656_264_774_908_710)
}
