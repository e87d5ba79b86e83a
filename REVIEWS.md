# Reviews

## 2027-01-09, of d8e69f6
**No bug found.** No run gave a wrong turn or state, lost a confirmed turn, miscounted its bits or panicked.

### Tried
All of it was from a separate project that adds the package.
- 600,000 drawn conversations, checked against the unprotected one after every bit. They had stretches of 32 to 200, checks of 4 to 32 bits, points on and off, no turns, constant turns, and lengths that depend on what's said. Each had up to 11 spells of noise, in one direction or both, and started again after about half of them. Once the link was clean, both sides always agreed. About 21,000 began their last run a point apart, and those that began it level and not yet agreed took exactly the bits of a new conversation.
- Outages of 100, 3,000 and 100,000 rounds in 200,000 turns, half of them just after starting again. Recovering took at most 1.2 more rounds for each round of outage.
- Budgets of 0 and 1, the largest stretch and interval, and starting again twice in a row.
- The README's three programs, which print what it says, the demo, and the benchmark, whose shares match its tables.

### For the owner to decide
These are gaps that README.md or NOTES.md names, worst first. Settings are the defaults, and the link is clean, unless it says otherwise.
1. **Losing one bit can stop short runs for good.** Take the ticket's case 4 (1,000 turns, interval 4, every budget 500), and lose the link just before bit 464 arrives. The second side has confirmed 256 turns and the first none. After 1,000 more runs it's still so, and each failure only says that the budget ended. A budget of 960 finishes in three runs. With points off, losing bit 1,424 leaves one side agreed alone, and the new run takes 3,040 bits, where a new conversation takes 1,680. This is NOTES.md's open question.
2. **The README's budget for that case is too small for short intervals,** unless "room to spare" is generous. "Two intervals and their long checks" is 6 rounds with an interval of 1. In 2,000 tries, catching up took at least 7 and up to 12, or up to 24 with checks of 4 bits. With a stretch of 128 it's 4 rounds, against 6 to 15.
3. **Starting again often makes the time quadratic,** since each call hashes all that's confirmed. Ten million turns with an interval of 4 take 0.3 s in one run, 26 s with budgets of 2,000, and 138 s with case 4's budgets of 500. The README gives the time of one call and the reason for it, but the ticket says "as often as I like".
4. **A key that's used again isn't refused,** even by `start_again`, which has the old one. A side that started again with its old key and was played a recording of an earlier conversation under that key agreed on all of it, with no peer there. With a fresh key it didn't.
5. **A failure can name a budget that was never set.** The ticket's case 5, whose budgets are 1,200 and 100, says "the budget of 1300 bits ended".
6. **A conversation whose state grows takes quadratic time too,** since it's copied after every stretch. One that keeps its turns in a `List<Bool>` takes 1 s for a million turns, and 10 s for three million.

Two gaps that the owner has already been told of are as the README says. A one-way outage of 15 rounds at the end kept a side for all of a budget of 100,000, though none of up to 14 did. With 1,000 turns and a budget of 1,440, one flip in the long check had one side agree and the other not.

### The proofs didn't pass here
With Stet 20270105-b000e3838, `grade notes` said that `stet prove --thorough` doesn't pass on this commit. Plain `stet prove` reaches its search limit on the claim at side.stet:170 (a confirmed point has had a whole long check) in `Side.end_body`, and most other claims depend on that one. It found no counterexample. The next change to the code will probably have to steady that proof first.
