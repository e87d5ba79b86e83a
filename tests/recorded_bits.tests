// Tests that the bits on the link never change, so that devices with different versions of the
// package can still talk to each other.

import random
import siphash
import ../rewind { CheckBits, Settings }
import ./helpers/chatter { Chatter }
import ./helpers/draws { random_key }
import ./helpers/pair { Pair, clean, watched_pair, with_points }

// How two sides stand when they start again.
type Standing = level | first_ahead | second_ahead | first_agreed | second_agreed

fn Standing.sides(self, check_bits: CheckBits) -> Pair<Chatter> {
  var both = watched_pair(1000, Settings { ..with_points, check_bits })
  match self {
    :level => both.run_until(1000, clean)
    :first_ahead => both.stop_apart(512, is_first_ahead: true)
    :second_ahead => both.stop_apart(512, is_first_ahead: false)
    :first_agreed => both.stop_apart(1000, is_first_ahead: true)
    :second_agreed => both.stop_apart(1000, is_first_ahead: false)
  }

  both
}

// Starts the sides again until both have agreed. Returns the number of bits that they sent, and the
// hash of those.
fn record_new_runs(take stopped: Pair<Chatter>, budget: Size, flips_per_bit: F64) -> (Int, u64) {
  var both = stopped, rng = random.new(1), sent = List<u8>()
  while not both.is_agreed() {
    both.start_again(random_key(edit rng), budget)
    both.run((_, bit) => {
      sent.push(u8(Int(bit)))
      bit != rng.chance(flips_per_bit)
    })
  }

  both.expect_finished()
  (sent.size, siphash.siphash13([7; 16], 0, sent))
}

fn record_clean_run(standing: Standing, check_bits: CheckBits) -> (Int, u64) {
  record_new_runs(standing.sides(check_bits), 100_000, 0.0)
}

fn record_noisy_run(standing: Standing, check_bits: CheckBits) -> (Int, u64) {
  record_new_runs(standing.sides(check_bits), 100_000, 0.01)
}

fn record_short_runs(standing: Standing, check_bits: CheckBits) -> (Int, u64) {
  record_new_runs(standing.sides(check_bits), 500, 0.001)
}

test record_clean_run {
  :level, 4         => (1080, 9_878_403_541_308_210_446)
  :level, 8         => (1200, 15_793_117_847_305_372_187)
  :first_ahead, 4   => (1800, 14_256_842_733_364_215_910)
  :first_ahead, 8   => (2000, 6_412_334_627_540_637_367)
  :second_ahead, 4  => (1800, 10_422_726_125_210_908_629)
  :second_ahead, 8  => (2000, 18_238_065_234_224_648_149)
  :first_agreed, 4  => (936, 17_629_680_418_283_989_426)
  :first_agreed, 8  => (1040, 6_701_576_264_583_221_838)
  :second_agreed, 4 => (936, 12_921_531_201_806_951_110)
  :second_agreed, 8 => (1040, 1_184_501_149_277_173_575)
}

test record_noisy_run {
  :level, 4         => (2808, 17_155_943_042_298_652_544)
  :level, 8         => (4160, 4_361_852_633_801_068_098)
  :first_ahead, 4   => (5688, 9_433_039_428_020_501_711)
  :first_ahead, 8   => (6320, 7_322_519_689_938_024_958)
  :second_ahead, 4  => (4608, 9_943_383_340_721_239_107)
  :second_ahead, 8  => (4640, 16_654_455_343_229_507_054)
  :first_agreed, 4  => (1944, 10_323_264_477_181_654_080)
  :first_agreed, 8  => (2000, 4_861_137_068_222_722_689)
  :second_agreed, 4 => (1872, 13_605_040_083_174_685_921)
  :second_agreed, 8 => (1680, 6_380_443_146_958_202_305)
}

test record_short_runs {
  :level, 4         => (1000, 4_209_959_452_177_650_828)
  :level, 8         => (1000, 3_963_719_098_194_399_407)
  :first_ahead, 4   => (2000, 15_944_425_001_111_822_243)
  :first_ahead, 8   => (3000, 5_093_647_321_489_722_840)
  :second_ahead, 4  => (2000, 16_986_033_230_966_543_050)
  :second_ahead, 8  => (3000, 6_222_127_055_106_743_994)
  :first_agreed, 4  => (1000, 10_321_272_794_852_742_197)
  :first_agreed, 8  => (1000, 5_269_215_816_966_748_981)
  :second_agreed, 4 => (1000, 12_519_076_624_529_343_114)
  :second_agreed, 8 => (1000, 14_127_656_264_774_908_710)
}
