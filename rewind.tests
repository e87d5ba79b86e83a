import ./chatter { Chatter, chatter, unprotected }

// A round of these settings has 32 bits of body, and then two checks of 8.
const round_bits = 48

fn settings_with(budget: Size) -> Settings { Settings { key: [7; 16], budget, stretch: 32 } }

data Pair { first: Side<Chatter>, second: Side<Chatter>, expected: List<Bool> }

fn pair(turns: Size, settings: Settings, secret: u64 = 1) -> Pair {
  first = chatter(secret, turns)
  second = chatter(~secret, turns)
  Pair {
    first: Side.new(:first, first, settings),
    second: Side.new(:second, second, settings),
    expected: unprotected(first, second),
  }
}

fn Pair.run(edit self, is_flipped: fn(Size) -> Bool) {
  connect(edit @first, edit @second, (at, bit) => bit != is_flipped(at))
}

// Expects a side to end with the unprotected conversation, and in the state that it leads to.
fn Pair.expect_right(self, end: Side<Chatter>) -> Cost {
  agreement = end.finish()
  expect agreement.transcript.bits() == @expected
  expect agreement.conversation.log == @expected
  expect agreement.cost.conversation == @expected.size
  agreement.cost
}

// Returns the first side's cost.
fn Pair.expect_both_right(self) -> Cost {
  _ = @expect_right(@second)
  @expect_right(@first)
}

type Turns = Int where 0 <= it <= 700
type HalfStretch = Int where 16 <= it <= 100

test "a clean link gives the unprotected conversation, and nothing is rewound" (
  key: Key,
  secret: u64,
  turns: Turns,
  half_stretch: HalfStretch,
  check_bits: CheckBits,
) {
  settings = Settings { key, budget: 100_000, stretch: 2 * half_stretch, check_bits }
  var both = pair(turns, settings, secret), bits_carried = 0
  both.run(_ => {
    bits_carried += 1
    false
  })

  for cost in [both.expect_right(both.first), both.expect_right(both.second)] {
    expect cost.repeating == 0 and cost.total() == bits_carried
  }
}

test "on a clean link, the turns cross as they are" {
  var both = pair(100, settings_with(1000)), bodies = List<Bool>()
  connect(edit both.first, edit both.second, (at, bit) => {
    if at % round_bits < 32 { bodies.push(bit) }
    bit
  })

  expect bodies[..100] == both.expected
}

test "a flipped turn, or a flip in the first check, costs one repeated stretch" {
  flipped = round_bits + each(0..40)
  var both = pair(96, settings_with(1000))
  both.run(at => at == flipped)
  expect both.expect_both_right().repeating == 32
}

// Three rounds of talk, then three of long check, and the body of a fourth.
const bits_to_agree_on_96_turns = 6 * round_bits + 32

test "it fails exactly when the budget ends before the long checks agree" {
  budget = each(0..400)
  var both = pair(96, settings_with(budget))
  both.run(_ => false)
  for end in [both.first, both.second] {
    if budget >= bits_to_agree_on_96_turns {
      expect both.expect_right(end).total() <= budget
    } else {
      _ = end.finish() catch failure {
        expect failure is :out_of_budget(cost) and cost.total() == budget
        continue
      }

      expect false
    }
  }
}

test "a mismatch starts the long check again" {
  var both = pair(96, settings_with(1000))

  // This damages what each side hears in the third round of the long check.
  both.run(at => at == 5 * round_bits or at == 5 * round_bits + 1)
  expect both.expect_both_right().total() == bits_to_agree_on_96_turns + 3 * round_bits
}

test "finishing early is a different failure" {
  var end = Side.new(:first, chatter(1, 96), settings_with(1000))
  _ = end.send()
  expect end.finish() fails :stopped_early(Cost { conversation: 1, checking: 0, repeating: 0 })
}

test "settings outside their ranges are refused" {
  expect Stretch.of(30) is none and Stretch.of(33) is none and Stretch.of(32) == 32
  expect CheckBits.of(3) is none and CheckBits.of(33) is none
}
