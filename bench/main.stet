// Measures how much of the link carries conversation at several levels of noise, and the time that
// the package takes for each bit.

import random
import rewind { Settings, Side }
import ../tests/helpers/walk { walks }

// Returns how many bits get through before the next flip, if one in `period` is flipped at random.
fn clean_run(edit rng: random.Rng, period: Int) -> Int {
  run = (1.0 - rng.float()).ln() / (1.0 - 1.0 / F64(period)).ln()
  run.to_int() else panic("a run is at most 37 periods long")
}

fn measure(
  turns: Size,
  period: Int?,
  stretch: rewind.Stretch,
  check_bits: rewind.CheckBits,
  interval: rewind.Interval? = none,
) {
  settings = Settings { key: [7; 16], budget: 100 * turns, stretch, check_bits, interval }
  (ann, bo) = walks(turns)
  var first = Side.new(:first, ann, settings), second = Side.new(:second, bo, settings)
  var rng = random.new(1), next_flip = period.map(n => clean_run(edit rng, n)) else -1

  start = Clock.monotonic()
  rewind.connect(edit first, edit second, (at, bit) => {
    if at != next_flip { return bit }
    next_flip += 1 + clean_run(edit rng, period else panic("a clean link has no flips"))
    not bit
  })

  elapsed = Clock.monotonic() - start
  agreement = first.finish()
  if agreement.transcript != second.finish().transcript { panic("the transcripts differ") }

  total = F64(agreement.cost.total())
  noise = period.map(n => "1 in {n}") else "none"
  points = interval.map(n => ", interval {n}") else ""
  share = (100.0 * F64(turns) / total).to_fixed(1)
  time = (1e9 * elapsed.float_seconds() / total / 2.0).to_fixed(1)
  Console.print(
    "flips {noise}, stretch {stretch}, checks of {check_bits}{points}: {share}% conversation, {time} ns a bit for each side"
  )
}

fn main() {
  turns = 10_000_000
  measure(turns, none, 64, 8)
  for (period, stretch) in [
    (100_000, 1024),
    (10_000, 256),
    (1000, 96),
    (1000, 64),
    (100, 32),
    (50, 32),
  ] {
    for check_bits in [4, 8] { measure(turns, period, stretch, check_bits) }
  }

  for interval in [64, 16, 4, 1] {
    measure(turns, none, 64, 8, interval)
    measure(turns, 1000, 64, 8, interval)
    for period in [100, 50] { measure(turns, period, 32, 4, interval) }
  }
}
