// Two devices look for the first time slot that both have free, over links of growing noise.

import random
import rewind { Conversation, Settings, Side }

const slot_count = 1000

// Slot by slot, the first device says whether it's free, and the second whether it's free too.
data Scheduler {
  // Saved states share the calendar, since it's frozen.
  is_free: Frozen<List<Bool>>,
  slot: Size = 0,
  // What the first device said of this slot, once it has spoken.
  is_proposed: Bool? = none,
  is_booked: Bool = false,
}

fn Scheduler.record(edit self, bit: Bool) {
  is_proposed = @is_proposed.take() else {
    @is_proposed = bit
    return
  }

  if is_proposed and bit { @is_booked = true } else { @slot += 1 }
}

Scheduler is Conversation {
  fn is_over(self) -> Bool { @is_booked or @slot == slot_count }

  fn say(edit self) -> Bool {
    bit = @is_free[@slot] and (@is_proposed else true)
    @record(bit)
    bit
  }

  fn hear(edit self, bit: Bool) { @record(bit) }
}

Scheduler is Shown {
  fn text(self) -> Text {
    if @is_booked { "slot {@slot}" } else { "no slot" }
  }
}

fn scheduler(is_free: fn(Int) -> Bool) -> Scheduler {
  Scheduler { is_free: Frozen.of(List.filled_by(slot_count, slot => is_free(slot))) }
}

// Holds the conversation as it is, and returns what each device ends up believing.
fn unprotected(take ann: Scheduler, take bo: Scheduler, noise: F64) -> Text {
  var first = ann, second = bo, rng = random.new(1)
  while not first.is_over() or not second.is_over() {
    question = not first.is_over() and first.say()
    if not second.is_over() { second.hear(question != rng.chance(noise)) }
    answer = not second.is_over() and second.say()
    if not first.is_over() { first.hear(answer != rng.chance(noise)) }
  }

  "Ann books {first}, Bo books {second}"
}

fn protected(take ann: Scheduler, take bo: Scheduler, noise: F64) -> Text {
  // Real devices would share 16 fresh random bytes. These make the demo repeat.
  settings = Settings { key: [42; 16], budget: 10_000, stretch: 32 }
  var first = Side.new(:first, ann, settings), second = Side.new(:second, bo, settings)
  var rng = random.new(1)
  rewind.connect(edit first, edit second, (_, bit) => bit != rng.chance(noise))

  anns = first.finish() catch failure { return "Ann gives up: {failure}" }
  bos = second.finish() catch failure { return "Bo gives up: {failure}" }
  cost = anns.cost
  spent = "{cost.conversation} bits of talk, {cost.checking} of checking, {cost.repeating} repeated"
  "Ann books {anns.conversation}, Bo books {bos.conversation} ({spent})"
}

fn main() {
  // Only slot 800 suits both, but one wrong bit can make it seem that another does.
  ann = scheduler(slot => slot % 2 == 0)
  bo = scheduler(slot => slot % 2 == 1 or slot == 800)
  for flips in [0, 2, 10, 100] {
    noise = F64(flips) / 1000.0
    Console.print("With {flips} flips in 1000 bits")
    Console.print("  unprotected: {unprotected(ann, bo, noise)}")
    Console.print("  protected:   {protected(ann, bo, noise)}")
  }
}
