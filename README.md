# rewind
This package lets two devices hold a rapid conversation of single bits over a noisy link, when they can't afford a repair code on every turn.

The devices talk unprotected for a short stretch, and then swap short hashes of the conversation so far. If those disagree, they back up to a state that they share, and go on from there. At the end they compare long hashes. Each then gets the agreed transcript and a count of the bits that were spent, or a failure if the bit budget ended first.

To see it work, run the demo from this folder. It has two devices book a meeting at four levels of noise, with and without protection.

```sh
stet build demo/main.stet -o tmp/demo && tmp/demo
```

## Using it
Add the package with `stet add DIR you/rewind`. Write each device's half as a `Conversation`, and wrap it in a `Side`. This program holds both sides, and mends one flipped bit:

```stet
import you/rewind { Conversation, Settings, Side }

// The sides take turns to say the bits of a byte each, and both learn the other's.
data Swap { mine: u8, theirs: u8 = 0, turns: Int = 0 }

Swap is Conversation {
  fn is_over(self) -> Bool { @turns == 16 }

  fn say(edit self) -> Bool {
    bit = ((@mine >> (@turns / 2)) & 1) == 1
    @turns += 1
    bit
  }

  fn hear(edit self, bit: Bool) {
    if bit { @theirs |= u8(1) << (@turns / 2) }
    @turns += 1
  }
}

fn main() {
  // Draw a fresh key for every conversation, and give it to both devices.
  var key: rewind.Key = [0; 16]
  key.copy_from(Random.bytes(16))

  // With short checks of the default 8 bits, about one key in 100 would miss the flip at first, and
  // mending it would cost more than is printed below.
  settings = Settings { key, budget: 2000, check_bits: 32 }
  var ann = Side.new(:first, Swap { mine: 17 }, settings)
  var bo = Side.new(:second, Swap { mine: 200 }, settings)

  // This link is in memory, and flips the fourth bit that crosses it.
  rewind.connect(edit ann, edit bo, (at, bit) => bit != (at == 3))

  agreement = ann.finish()
  Console.print("heard {agreement.conversation.theirs} in {agreement.transcript}")
  Console.print("{agreement.cost.checking} bits of checking, {agreement.cost.repeating} repeated")
}
```
```text
heard 200 in 1000000110000101
864 bits of checking, 16 repeated
```

The package does no input or output. On a real device, you drive one side yourself, over a port of your own:

```stet
import you/rewind { Agreement, Conversation, Side }

pub port Link {
  put(bit: Bool)
  get() -> Bool
}

pub fn converse<C: Conversation>(take new_side: Side<C>) -> Agreement<C> {
  var side = new_side
  loop {
    match side.action() {
      :send => Link.put(side.send())
      :receive => side.receive(Link.get())
      :stop => break
    }
  }

  side.finish()
}
```

- **The sides alternate,** one bit each, and `:first` starts. Given the same transcript, both have to agree on when it's over.
- **A conversation is copied to save it, and may be resumed from a copy.** Keep all its state in it. It may hear bits that were never said, so it mustn't panic on those. Act only on what `confirmed` or `finish` gives you.
- **Keep a conversation's state small,** since it's copied after every stretch. One that kept its turns in a list took about 1 s for a million turns, and 12 s for three million. Put large inputs in a `Frozen`, which the copies share.
- **The link may change any bit, but not lose or add one.** If nothing arrives in a bit's time, receive either value. If the link is gone for good, call `finish`, which fails with `:stopped_early` unless the transcript was already agreed. If it may come back, see "Starting again".

| Setting (the same on both sides) | Meaning | Default |
|-|-|-|
| `key` | 16 random bytes that pick the hashes, fresh for each conversation, and each time that it starts again. Whoever controls the link can forge a conversation if they know the key, or replay an old one if it's used again. | |
| `budget` | The most bits that may cross the link in one run, in both directions together. | |
| `stretch` | The turns between checks: an even number, 32 or more. | 64 |
| `check_bits` | The size of each side's short check, from 4 to 32. | 8 |
| `interval` | The stretches between confirmed points: 1 or more, or `none` for no points. | `none` |

The link's time is cut into *rounds* of `stretch + 2 * check_bits` bits. A clean run takes one for each stretch, and a few more to end. Read "Limits and warnings" before you rely on the package.

## What you can rely on
The compiler proves these, for any conversation and any settings:
- On a clean link, two new sides have exactly the conversation that they'd have had with no protection, and nothing is rewound. They succeed if it ends in the same turn for both, and the budget is large enough.
- Under any noise, two sides that finish with the same transcript have the right one.
- A side only returns to a state that it really saved, and keeps a logarithmic number of them.
- A side never goes over its budget, and it fails unless it has heard a whole long check that matches.

It's only tested that the hashes catch a wrong transcript, and that the sides get any further after noise or after starting again. It isn't proved that a call never panics. The last two sections of this page have the full lists.

## Confirming along the way
A long conversation can be confirmed at *points* along the way, which are as safe to act on as the end, and outlast a failure. With an `interval`, a point falls after every so many stretches of the transcript, except where the conversation is over. There each side confirms all the turns so far, by a check as strong as the final one, and it takes no more turns until it has. So a failure loses at most one interval.

```stet
import you/rewind { Conversation, Settings, Side }

// The sides take 1000 turns to say their patterns, and each counts the ones that it hears.
data Tally { pattern: u8, turns: Int = 0, ones_heard: Int = 0 }

Tally is Conversation {
  fn is_over(self) -> Bool { @turns == 1000 }

  fn say(edit self) -> Bool {
    bit = ((@pattern >> (@turns / 2 % 8)) & 1) == 1
    @turns += 1
    bit
  }

  fn hear(edit self, bit: Bool) {
    @ones_heard += Int(bit)
    @turns += 1
  }
}

fn main() {
  var key: rewind.Key = [0; 16]
  key.copy_from(Random.bytes(16))

  // This budget is too small for the whole conversation.
  settings = Settings { key, budget: 1200, interval: 4 }
  var ann = Side.new(:first, Tally { pattern: 17 }, settings)
  var bo = Side.new(:second, Tally { pattern: 200 }, settings)

  var turns_seen = 0
  loop {
    // On a real device, Bo's calls would be the link's.
    match ann.action() {
      :send => bo.receive(ann.send())
      :receive => ann.receive(bo.send())
      :stop => break
    }

    confirmed = ann.confirmed()
    if confirmed.transcript.size > turns_seen {
      var ones = 0
      for turn in turns_seen..confirmed.transcript.size {
        ones += Int(confirmed.transcript.bit(turn))
      }

      Console.print(
        "confirmed turns {turns_seen} to {confirmed.transcript.size - 1}, with {ones} ones"
      )
      turns_seen = confirmed.transcript.size
    }
  }

  last = copy ann.confirmed()
  agreement = ann.finish() catch failure {
    Console.print("{failure}")
    Console.print(
      "kept {last.transcript.size} turns, with {last.conversation.ones_heard} ones from Bo"
    )
    return
  }

  Console.print("agreed on all {agreement.transcript.size} turns")
}
```
```text
confirmed turns 0 to 255, with 80 ones
confirmed turns 256 to 511, with 80 ones
the budget ended after 1200 bits in all, before the long checks agreed
kept 512 turns, with 96 ones from Bo
```

You can ask between any two bits, and once the side has stopped. Asking changes nothing.

| Ask | To get |
|-|-|
| `side.confirmed().transcript` | The confirmed turns, and their count as its `size`. They never shrink or change, even if noise rewinds the side behind them. |
| `side.confirmed().conversation` | Your conversation's state after exactly those turns. |
| `side.is_agreed()` | Whether the whole conversation is agreed, which is exactly when `finish` would succeed. |

Before the first point, that's no turns and the starting state. Once the whole is agreed, it's all the turns and the final state, even with no `interval`.

- **The two sides may stop at different points,** up to one interval apart, since noise can let one confirm a point that the other misses. `start_again` allows for that.
- **Read new turns with `bit(turn)`,** which takes no longer as the transcript grows. `bits()` and `copy` go through all of it.

## Starting again
`side.start_again(key, budget)` begins a new run from what the side has confirmed. Call it between any two bits, or in place of `finish`, as often as you like. Both devices call it with the same fresh key and the same budget, and then begin on the link together, as new sides do. They needn't have stopped after the same number of bits.

```stet
import you/rewind { Conversation, Settings, Side }

// The sides take 1000 turns, and each counts the ones that it hears.
data Tally { bit: Bool, turns: Int = 0, ones_heard: Int = 0 }

Tally is Conversation {
  fn is_over(self) -> Bool { @turns == 1000 }

  fn say(edit self) -> Bool {
    @turns += 1
    @bit
  }

  fn hear(edit self, bit: Bool) {
    @ones_heard += Int(bit)
    @turns += 1
  }
}

fn fresh_key() -> rewind.Key {
  var key: rewind.Key = [0; 16]
  key.copy_from(Random.bytes(16))
  key
}

fn main() {
  // This budget is too small for the whole conversation.
  settings = Settings { key: fresh_key(), budget: 1200, interval: 4 }
  var ann = Side.new(:first, Tally { bit: false }, settings)
  var bo = Side.new(:second, Tally { bit: true }, settings)
  rewind.connect(edit ann, edit bo, (_, bit) => bit)

  // If either side needs another run, both take part.
  if not ann.is_agreed() or not bo.is_agreed() {
    Console.print("starting again after {ann.confirmed().transcript.size} turns")
    key = fresh_key()
    ann.start_again(key, 100_000)
    bo.start_again(key, 100_000)
    rewind.connect(edit ann, edit bo, (_, bit) => bit)
  }

  agreement = ann.finish()
  Console.print("agreed on all {agreement.transcript.size} turns")
  Console.print("{agreement.cost.checking} bits of checking, {agreement.cost.repeating} repeated")
}
```
```text
starting again after 512 turns
agreed on all 1000 turns
1208 bits of checking, 192 repeated
```

- **The key of the side's latest run is refused.** The call fails with `rewind.SameKey`, which you can catch, and leaves the side exactly as it was. Older keys aren't noticed, and a recording made under one could pass for the other side, so draw a new key every time.
- **The confirmed turns stay confirmed, and later ones are dropped** and count as repeating. With nothing confirmed, the conversation starts from its first turn. Either way, transcripts still begin at the first turn, and points fall where they would have.
- **The budget is for the new run alone,** and what was left of the old one lapses. The cost covers all the runs together, in success or failure. The role and the other settings stay.
- **If both sides had confirmed the same turns, those aren't sent again.** On a clean link, the new run takes exactly the bits of a new conversation of the remaining turns, unless the sides have only just caught up. Sides that had both agreed stay agreed, and only take leave.
- **If one side had confirmed more, it takes the extra turns again for the other.** The sides find this out by themselves, in a few rounds. "Catching up", below, says what budget that needs.
- **The call hashes all the confirmed turns with the new key,** so nothing in the new run rests on an old one. That takes about 2 ms for ten million turns, which adds up if a long conversation starts again very often.

## What it costs
A clean run takes one round for each stretch, and then from three to nine more to end it (five by default). Noise adds to that, so leave room in the budget. bench/main.stet measured these on ten million turns, with random flips:

| Flips | `stretch` | Share of the link that's conversation, with checks of 4 bits | With 8 bits |
|-|-:|-:|-:|
| 1 in 100,000 | 1024 | 98% | 98% |
| 1 in 10,000 | 256 | 93% | 91% |
| 1 in 1,000 | 64 | 78% | 72% |
| 1 in 100 | 32 | 37% | 29% |
| 1 in 50 | 32 | 14% | 8% |

Beyond that, use a repair code. A side takes 3 to 6 ns for each bit. Besides its saved states, it holds the transcript at one bit a turn, a second copy of the turns that are confirmed, and the conversation's state after those and at the point before.

**On a clean link, a point takes the rounds of one long check:** four with a stretch of 32, two with 64, and one with 128 or more. Those bits count as checking, and come out of the budget. On a noisy link a point takes more, since a flip in the long check starts it again for the side that hears it. A single flip there usually costs four rounds or fewer. These are the shares that are conversation with points:

| Flips | `stretch` | `check_bits` | No points | `interval` 64 | 16 | 4 | 1 |
|-|-:|-:|-:|-:|-:|-:|-:|
| None | 64 | 8 | 80% | 78% | 71% | 53% | 27% |
| 1 in 1,000 | 64 | 8 | 72% | 69% | 64% | 48% | 24% |
| 1 in 100 | 32 | 4 | 37% | 34% | 29% | 18% | 7% |
| 1 in 50 | 32 | 4 | 14% | 13% | 11% | 6% | 2% |

## Limits and warnings
### Ending a conversation
- **One side can succeed while the other fails,** if the budget ends during the long checks. No protocol can rule that out.
- **Leaving as soon as `is_agreed` is true can make the other side fail.** It may have missed your long check, and still need you. To be safe, go on until `action` says `:stop`.
- **Long noise at the very end can use up the budget.** If it lasts more than ten rounds while the sides take leave, one may miss that the other has gone. That side stays until its budget ends, and then succeeds. It can't leave sooner without the risk of deserting a side that still needs it, so don't make the budget longer than you'd wait. Shorter noise only does this if it happens to look like the other side's last message, which is about one round in a million with the smallest settings.

### Catching up
If only one side hears a long check, the two stop a point apart, or one has agreed when the other hasn't. Once they start again, the side that's ahead takes the extra turns again for the other, and stays confirmed or agreed meanwhile.
- **Finding the gap takes a few rounds.** On a clean link that's four rounds (five with a stretch under 64, and six under 44), however long the interval is. A short check that passes by chance adds a few. So budget for a run from the earlier point and 15 rounds more, or 30 with checks of under 8 bits. That's enough for 99 keys in 100.
- **Short runs catch up too, if the budget is six rounds or more.** Any such budget that would let level sides finish will do, and a round is `stretch + 2 * check_bits` bits. The side that's ahead remembers it, and begins later runs at the other's point until it hears that the other has caught up. On a clean link that costs one or two more runs, and now and then a few more if short checks pass by chance. With under six rounds, sides that are apart may never finish.
- **Sides that have caught up may be slow once more.** Until both have confirmed more, one may not have heard that the other caught up. A new run can then take as long as if they were still apart.

### Regular noise
The shares in "What it costs" are for random flips. **Flips that keep time with the rounds can stop a conversation altogether,** at a rate that would otherwise cost little. With the defaults, one flip every 320 bits, in the last bit of a round, leaves both sides with nothing however long the budget is.

**Single flips at a steady spacing of five rounds or more never stop a conversation, if they're a run's only noise.** That holds at any settings, though they can make it several times longer. After other noise, even one stray flip, flips that are exactly five or seven rounds apart in the second side's check can hold up the rest of the run, until you start again.

So if a flip comes every `spacing` bits, choose a `stretch` of less than `spacing / 5 - 2 * check_bits`, at which the spacing isn't exactly seven rounds. For 320 bits and checks of 8, choose 46, since 48 would make it exactly five. No settings are safe for a spacing of under 200 bits, which needs a repair code.

## How it works
Each round has a body of `stretch` bits, and then a short check from each side. A side uses the body in one of four ways.
1. **Talking.** The body is the next turns of the conversation. If the checks agree, each side saves its state. If not, it tries that stretch again.
2. **Searching.** After two failures in a row, the body is a hash of a saved state that the side offers to meet at. The offers go back by doubling distances, and a side that has the offered state returns to it. States are thinned as they age, so after n stretches a side keeps at most log2(n) + 2.
3. **Checking a point.** At a point, the body is a long check of the transcript so far, whose hashes are unrelated to the final one's. A side confirms the point when 64 bits in a row have matched. The check also says whether its sender needs another round, so the sides go on together. If noise lets one go on alone, it hears that the other is waiting, and comes back.
4. **Checking the whole.** Once the conversation is over, the body is a long check of the whole transcript. A side agrees when 64 bits in a row have matched. It keeps that result, and stays until the other side says that it has agreed too, and that it knows that both have. That is called taking leave.

Sides that start again a point apart fail two rounds, and then search. The one that's behind keeps offering the point where it began, and once 64 bits of that have matched, the other goes straight there.

If the hashes (SipHash-1-3) behave as random ones, a wrong transcript has a chance of about 2^-60 each time that it reaches a long check. The design follows Haeupler's meeting points, from "Interactive Channel Capacity Revisited" (2014), but is a simpler variant, and doesn't claim that paper's rates.

## What's proved
The proofs are for any conversation and any settings, with or without points. All but the first hold however often a side starts again. Those about two sides together are in proved.stet. Run `stet prove --thorough` to check them, which takes some minutes.

They leave out three things:
- **They don't show that the hashes catch a wrong transcript.** So it's only tested that what a side confirms or agrees on is what the other side really said. The chance of 2^-60 supposes that SipHash is sound.
- **They don't show that the sides get any further after noise, or after starting again.** That's only tested too.
- **They don't show that a call never panics.** The rules are about calls that return.

These are proved:
- **On a clean link, two new sides have exactly the unprotected conversation.** Nothing is rewound, and they stop together. They succeed, with its turns and its final states, if the budget has a round for each stretch, four for each point and four more. The conversation has to end, in the same turn for both. Exactly how many rounds a point takes, and how soon the sides leave, are only tested.
- **Under any noise, two sides that have the same turns have the right ones.** If they finish with the same transcript, it's the unprotected conversation, and they have its final states. If they've confirmed the same turns, those are its start.
- **A side's own half is always right.** In what it confirms or finishes with, its own turns are what it would say, and its state is the one that all those turns lead to. It only finishes with a conversation that's over.
- **Confirming a point or agreeing on the whole takes a whole long check.** The side has received 64 bits that match what the other side would send for exactly those turns, with the key of the run that they came in. At least 60 of the bits are hash, and each round's share comes from a different hash. A point's check hashes a different value from the final check of the same turns.
- **What's confirmed is never taken back,** whatever a side receives. The confirmed turns only grow, and stop changing once the whole is agreed. They're then what `finish` returns.
- **A side takes no turn past a point that it hasn't confirmed,** so it's never more than one interval ahead of what's confirmed.
- **A rewind returns to a state that the side really saved,** and to the turns that it had then. A saved state is never changed, only dropped.
- **Within a run, a side gives up at most one saved stretch for each round that has failed,** apart from going back to exactly its previous point to catch up. When it does that is only tested.
- **A side keeps a logarithmic number of saved states.** After n stretches that's at most log2(n) + 2, or two more if it has started again. It also keeps the states at its last two confirmed points.
- **Starting again changes nothing that's confirmed or agreed.** The side is then at exactly the confirmed turns and their state, or at its previous point if it had taken the other to be behind. It has the new key, all of the new budget and its other settings as they were, and can only return to states that it held before.
- **Starting again fails exactly when the key is the latest run's,** and then changes nothing.
- **A run never uses more bits than its budget,** and a side only stops sooner if it has agreed.
- **`finish` succeeds exactly when `is_agreed` is true.** Otherwise it fails with `:out_of_budget` if the budget has ended, or `:stopped_early` if it hasn't.
- **The three parts of the cost add up** to the bits that were sent and received in all the runs. That's proved for `side.cost()` and for an agreement's cost. The cost that a failure carries is only tested, as is the split between checking and repeating after noise or starting again.

## What's only tested
Run the tests with `stet test --thorough --scripts`.
- An agreed transcript is the right one, under random flips, bursts, and a link that sticks, inverts, echoes or replays. That's tried with stretches of up to 256, all sizes of check, and conversations whose length depends on what's said.
- Under the same noise, each side confirms every point in order with the right turns, and the two sides' latest points are at most one interval apart.
- A point is never taken for the end of the conversation.
- The bits on the link match 38 recordings, of first runs with points on and off, and of runs after starting again.
- A new run on a clean link takes the bits and has the cost that "Starting again" gives, and its hashes don't depend on an old key.
- Sides that start again find each other and finish, even if one is a point ahead, has agreed alone or had been rewound. If they're level, failed rounds don't lead them behind where they started, and neither takes the other to be behind.
- Catching up takes the rounds and the runs that "Catching up" gives, with any budget from the least one up, and after noisy runs.
- Confirming a point and asking about it take no longer as the transcript grows. Ten million turns with a point after each stretch take about a third of a second.
- Single flips at a steady spacing of five rounds or more don't stop the sides, even if they have to catch up.
- A mismatch starts a long check again.
- Once the link is clean, the sides meet and finish, at a cost in proportion to the noise, or to how far they'd been led apart. That includes noise that lets only one side confirm a point. The one exception is the noise at the very end that's described under "Ending a conversation".
- A side only leaves once it has heard that the other has agreed, even in a long outage. It then leaves within 16 rounds, wherever noise has led it.

The ranges of the settings are checked at run time, as is a call of `send` or `receive` out of turn, which panics.
