# Notes

## Open questions
SPEC.md is a short brief, so these were decided here.
- **Who speaks when?** The sides alternate, one bit each, and the first side starts. The conversation itself says when it's over.
- **What can the link do?** It can change any bit, but it can't lose or add one. Both sides count the same bit slots.
- **Where do the hashes' keys come from?** The caller gives both sides the same key. The package doesn't exchange one.
- **Must both sides report the same outcome?** No protocol can promise that, since the last message may be damaged. If the budget ends during the long checks, one side can succeed while the other fails.
- **Can noise at the very end cost more than its length?** Yes, and no protocol can rule it out. A side that has agreed can't tell a peer that has left from one that still needs it behind a dead link. If it gave up after some time, a long enough outage would make the other side fail. So it stays, which is the safer half of rule 7, and only bits are lost.
- **Should a side wait for 64 bits of receipt before it leaves?** It leaves after one round, so noise that looks like a receipt and its short check can send it off early. The other has agreed by then, but may stay until its budget ends. A round of noise has a chance of 2^-20 of that with the smallest settings, and 2^-40 with the defaults. To wait for 64 bits would rule it out, but add a round to every clean run with the defaults, and three with a stretch of 32.

## Rules that must always hold
1. On a clean link, I get exactly the conversation that I'd have had with no protection, and nothing is rewound.
2. If I'm told that a transcript is agreed, it's the right one, whatever the noise did (short of a coincidence in a long hash).
3. My side only ever returns to a state that it really saved.
4. My side keeps only a logarithmic number of saved states.
5. My side never goes over the bit budget, and if that ends before the long checks agree, I'm told that it failed.
6. Every bit on the link is accounted for, as conversation, checking or repeating.
7. Noise only costs me in proportion to how long it lasted. Once the link is clean again, the sides find each other and finish. The one exception is in the last two open questions: noise while the sides take leave can keep one of them until its budget ends, if it lasts more than ten rounds or happens to look like a receipt.

## Other rules
- A flipped turn repeats its whole stretch, and the last stretch is padded to full length. The padding counts as checking.
- A side gives up at most one saved stretch for each round that has failed.
- A side that has agreed, but never hears that the other has, stays until the budget ends and then succeeds. The bits that it spends count as checking, or as repeating if noise leads it to take turns again.
- A side only believes that the other has agreed on 64 bits of farewell. It forgets those that it has heard after 16 rounds without more, so an outage can't add up to one by chance.
- A side that has agreed listens for the other's farewell in every round, even if it's searching or has been rewound.
- A side that has heard that both agreed stops searching, and leaves within 16 more rounds.
- Sides with different keys, or that disagree about when the conversation is over, fail when the budget ends.
- In a failure's cost, `conversation` counts the turns that the side held at the time, which may be wrong ones.
- `connect` panics if both sides want to send, or both to receive, as when they have the same role.
