# Reviews

## 2027-01-09, of d8e69f6
**No bug found.** No run gave a wrong turn or state, lost a confirmed turn, miscounted its bits or panicked.

### Tried
All of it was from a separate project that adds the package.
- 600,000 drawn conversations, checked against the unprotected one after every bit. They had stretches of 32 to 200, checks of 4 to 32 bits, points on and off, no turns, constant turns, and lengths that depend on what's said. Each had up to 11 spells of noise, in one direction or both, and started again after about half of them. Once the link was clean, both sides always agreed. About 21,000 began their last run a point apart, and those that began it level and not yet agreed took exactly the bits of a new conversation.
- Outages of 100, 3,000 and 100,000 rounds in 200,000 turns, half of them just after starting again. Recovering took at most 1.2 more rounds for each round of outage.
- Budgets of 0 and 1, the largest stretch and interval, and starting again twice in a row.
- The README's three programs, which print what it says, the demo, and the benchmark, whose shares match its tables.

### For the owner to decide
These are gaps that README.md or NOTES.md names, worst first. Settings are the defaults, and the link is clean, unless it says otherwise.
1. **Losing one bit can stop short runs for good.** Take the ticket's case 4 (1,000 turns, interval 4, every budget 500), and lose the link just before bit 464 arrives. The second side has confirmed 256 turns and the first none. After 1,000 more runs it's still so, and each failure only says that the budget ended. A budget of 960 finishes in three runs. With points off, losing bit 1,424 leaves one side agreed alone, and the new run takes 3,040 bits, where a new conversation takes 1,680. This is NOTES.md's open question.
2. **The README's budget for that case is too small for short intervals,** unless "room to spare" is generous. "Two intervals and their long checks" is 6 rounds with an interval of 1. In 2,000 tries, catching up took at least 7 and up to 12, or up to 24 with checks of 4 bits. With a stretch of 128 it's 4 rounds, against 6 to 15.
3. **Starting again often makes the time quadratic,** since each call hashes all that's confirmed. Ten million turns with an interval of 4 take 0.3 s in one run, 26 s with budgets of 2,000, and 138 s with case 4's budgets of 500. The README gives the time of one call and the reason for it, but the ticket says "as often as I like".
4. **A key that's used again isn't refused,** even by `start_again`, which has the old one. A side that started again with its old key and was played a recording of an earlier conversation under that key agreed on all of it, with no peer there. With a fresh key it didn't.
5. **A failure can name a budget that was never set.** The ticket's case 5, whose budgets are 1,200 and 100, says "the budget of 1300 bits ended".
6. **A conversation whose state grows takes quadratic time too,** since it's copied after every stretch. One that keeps its turns in a `List<Bool>` takes 1 s for a million turns, and 10 s for three million.

Two gaps that the owner has already been told of are as the README says. A one-way outage of 15 rounds at the end kept a side for all of a budget of 100,000, though none of up to 14 did. With 1,000 turns and a budget of 1,440, one flip in the long check had one side agree and the other not.

### The proofs didn't pass here
With Stet 20270105-b000e3838, `grade notes` said that `stet prove --thorough` doesn't pass on this commit. Plain `stet prove` reaches its search limit on the claim at side.stet:170 (a confirmed point has had a whole long check) in `Side.end_body`, and most other claims depend on that one. It found no counterexample. The next change to the code will probably have to steady that proof first.

## 2027-01-09, of 29a850d
**No bug found.** This second review looked at what drawn noise seldom reaches: exact timings, regular noise and lucky hashes.

### Tried
- Losing the link at every pair of bits in two runs, and finishing in a third: 16.6 million cases of up to three stretches, with stretches of 32, 34, 64 and 130. All agreed on the right turns, and level sides that hadn't agreed took exactly the bits of a new conversation.
- Bursts of 1, 3 and 10 rounds, of six kinds, at every bit of the first 25 rounds after starting again from each point or from the end: 815,400 cases. All agreed, and left within 40 rounds.
- 360,000 conversations in which short checks and offers were forged to match, by a scratch copy that lets the link see what a side expects. About 36,000 times they started again a point apart. All agreed on the right turns once the link was clean. About 2,000 kept a side until its budget ended, each after more than ten rounds of noise at the end, as the README warns.
- Rule 13, against ec15372. The benchmark gives the same shares, and five settings take 0.3% more instructions, which is too little to time.
- A separate project whose conversations were a variant, an empty record that never ends, and a record with a Text, a Map, a NaN, a large array and 50 MB of `Frozen` input. They were right over 30 noisy runs, and that project's `stet release` passed.
- 100 million noisy turns with an interval of 1, in which both sides together took 50 MB.

### For the owner to decide
These are besides the six above. Neither gave a wrong answer or lost a confirmed turn.
1. **Regular noise can stop a conversation that far heavier random noise doesn't.** With the defaults, 1,000 turns and a budget of a million, flip each bit whose number is 79 more than a multiple of 320. That's one flip in every fourth round, in the second side's check. Both sides fail, and the first holds no turns, with each of four keys. Random flips at that rate took at most 4,160 bits. With a stretch of 1,024, one flip in 4,160 stops it too. With the defaults, so does a flip every 160 bits, at 144 of its 160 offsets, and points don't help. Rule 7 holds, since the noise never ends. But the README's rates are only for random flips, and it doesn't warn of interference that keeps time with the rounds.
2. **Catching up after starting again a point apart can take far more than the README's two intervals, even long ones on a clean link.** The sides sometimes go back behind the point that both had confirmed, and send those turns again. The table is for losing the last bit of a point's long check, and then starting again with many different keys.

| `stretch` | `check_bits` | `interval` | Keys | Went behind both points | Took over 3 intervals | Most intervals taken |
|-:|-:|-:|-:|-:|-:|-:|
| 64 | 8 | 16 | 20,000 | 0 | 0 | 3.0 |
| 64 | 4 | 16 | 20,000 | 9 | 1,337 | 7.4 |
| 32 | 8 | 1,000 | 2,000 | 5 | 5 | 3.8 |
| 32 | 8 | 30,000 | 255 | 86 | 6 | 6.9 |

The gate wasn't run, so this review says nothing new about the proof that failed above.
