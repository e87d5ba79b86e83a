# Notes

## Open questions
The owner has settled the earlier eight, whose answers are in README.md and below.
- **Should rule 16 also hold after other noise in the same run?** It doesn't. With a stretch of 32 and checks of 32, flip bit 204, counting from 0, and every 480th from 366: nothing is ever agreed. Only spacings of exactly five or seven rounds, in the second side's check, have been seen to do this. Mending it would change the bits of a side that's never started again. Decided here that rule 13 comes first, and the README gives the exception.

## Rules that must always hold
1. On a clean link, I get exactly the conversation that I'd have had with no protection, and nothing is rewound.
2. If I'm told that a transcript is agreed, it's the right one, whatever the noise did (short of a coincidence in a long hash).
3. My side only ever returns to a state that it really saved.
4. My side keeps only a logarithmic number of saved states.
5. My side never goes over the bit budget of its run, and if that ends before the long checks agree, I'm told that it failed.
6. Every bit on the link is accounted for, as conversation, checking or repeating, over all the runs together.
7. Noise only costs me in proportion to how long it lasted. Once the link is clean again, the sides find each other and finish. The one exception is that noise while the sides take leave can keep one of them until its budget ends, if it lasts more than ten rounds or happens to look like a receipt.
8. Whatever the noise does, what I'm told is confirmed is the start of the true conversation, with the state that it leads to (short of a coincidence in a long hash), and it's never taken back.
9. With points on, my side is never more than one interval ahead of what it has confirmed.
10. Rules 1 to 7 hold with points on, and points add no exception to rule 7.
11. Confirming a point is never taken for agreeing that the conversation is over. I'm told that the whole is agreed exactly when finishing would succeed.
12. Starting again, catching up or being refused never loses a confirmed turn.
13. A side that's never started again sends the same bits as it did before the package could start again, and is no slower.
14. However the sides came to be apart, clean runs finish with any budget of six rounds or more that would let level sides finish.
15. On a clean link, catching up takes what a run from the earlier point would, and a few more rounds that don't grow with the interval. Level sides take exactly the bits of a new conversation of the remaining turns, unless they were apart and haven't both confirmed more since.
16. If single flips at a steady spacing of five rounds or more are a run's only noise, they never stop the conversation, at any settings.

## Other rules
- A flipped turn repeats its whole stretch, and the last stretch is padded to full length. The padding counts as checking.
- A side gives up at most one saved stretch for each round that has failed, besides the unconfirmed ones that it drops on starting again, and those that it gives up to catch up.
- A side that has agreed, but never hears that the other has, stays until the budget ends and then succeeds. It can't tell a peer that has left from one that still needs it behind a dead link. The bits that it spends count as checking, or as repeating if noise leads it to take turns again.
- A side only believes that the other has agreed on 64 bits of farewell. It forgets those that it has heard after 16 rounds without more, so an outage can't add up to one by chance.
- A side that has agreed listens for the other's farewell in every round, even if it's searching or has been rewound.
- A side leaves on one round of receipt, since a longer wait would slow every clean run. A round of noise has a chance of 2^-20 of looking like one with the smallest settings, and 2^-40 with the defaults.
- A side that has heard that both agreed stops searching, and leaves within 16 more rounds.
- Sides with different keys, or that disagree about where a point falls or when the conversation is over, fail when the budget ends.
- A point counts as confirmed as soon as the last bit of its long check has come, before that round's short checks.
- A side that has confirmed a point stays there until a round passes in which the other says that it has too.
- A side that comes back to a point that it has confirmed, with the same turns, only stops there if it hears that the other is waiting, or knows that the other is a point behind.
- If one side's conversation is over where the other has a point, neither confirms those turns.
- A side never confirms or agrees on a transcript that contradicts what it has already confirmed, even if the long check matches.
- In a failure's cost, `conversation` counts the turns that the side held at the time, which may be wrong ones. If it had been rewound behind a point, or had gone back to catch up, they may be fewer than it has confirmed.
- A side that starts again while it's rewound behind what it has confirmed goes forward to that at once, unless it knows that it's ahead.
- A side that has started again doesn't offer to meet behind where it started, until it has followed an offer there. So if both began with the same turns, noise only has them sent again if it happens to look like such an offer.
- A side only believes that the other is a point behind on 64 bits of offers in a row, so that a moment of noise doesn't cost a whole interval.
- A side that's ahead begins each run at its previous point until it hears that the other has caught up: by going on from the later point together, by an offer of that point, or by a whole farewell. Runs in which it hears nothing don't make it forget.
- Until a side that has started again hears an offer that it can take, it can't tell noise from being a point behind. So once four rounds have failed for each stretch that it has saved in that run, it only offers to meet where it started, and level sides then take those stretches again.
- Whether a failure is `:out_of_budget` depends on the latest run alone.
- `connect` panics if both sides want to send, or both to receive, as when they have the same role.
