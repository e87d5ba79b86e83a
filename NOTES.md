# Notes

## Rules that must always hold
1. On a clean link, I get exactly the conversation that I'd have had with no protection, and nothing is rewound.
2. Whatever the noise does, what I'm told is confirmed is the start of the true conversation, and what I'm told is agreed is all of it, with the state that it leads to (short of a coincidence in a long hash). It's never taken back, even by starting again, catching up or being refused.
3. My side only ever returns to a state that it really saved, and keeps only a logarithmic number of them.
4. My side never goes over the bit budget of its run, and if that ends before the long checks agree, I'm told that it failed.
5. Every bit on the link is accounted for, as conversation, checking or repeating, over all the runs together.
6. Noise only costs me in proportion to how long it lasted. Once the link is clean again, the sides find each other and finish. The one exception is that noise while the sides take leave can keep one of them until its budget ends, if it lasts more than ten rounds or happens to look like a receipt.
7. With points on, my side is never more than one interval ahead of what it has confirmed.
8. Confirming a point is never taken for agreeing that the conversation is over. I'm told that the whole is agreed exactly when finishing would succeed.
9. However the sides came to be apart, clean runs finish with any budget of six rounds or more that would let level sides finish.
10. On a clean link, catching up takes what a run from the earlier point would, and a few more rounds that don't grow with the interval. Level sides take exactly the bits of a new conversation of the remaining turns, unless they were apart and haven't both confirmed more since.
11. If single flips at a steady spacing of five rounds or more are a run's only noise, they never stop the conversation, at any settings.

## Other rules
### Costs and failures
- The last stretch is padded to full length, and the padding counts as checking.
- The bits that a side spends after it has agreed count as checking, or as repeating if it takes turns again.
- In a failure's cost, `conversation` counts the turns that the side held at the time, which may be wrong ones. If it had been rewound behind a point, or had gone back to catch up, they may be fewer than it has confirmed.
- Whether a failure is `:out_of_budget` depends on the latest run alone.
- Sides with different keys, or that disagree about where a point falls or when the conversation is over, fail when the budget ends. If one's conversation is over where the other has a point, neither confirms those turns.
- `connect` panics if both sides want to send, or both to receive, as when they have the same role.

### Points
- A point counts as confirmed as soon as the last bit of its long check has come, before that round's short checks. The side then stays there until a round passes in which the other says that it's done too.
- A side that comes back to a point that it has confirmed, with the same turns, only stops there if it hears that the other is waiting, or knows that the other is a point behind.
- A side never confirms or agrees on a transcript that contradicts what it has already confirmed, even if the long check matches.

### Taking leave
- A side that has agreed listens for the other's farewell in every round, even if it's searching or has been rewound. It only believes 64 bits of farewell, and forgets those that it has heard after 16 rounds without more, so an outage can't add up to one by chance.
- A side that has heard a whole farewell stops searching. It leaves on one round of receipt, since a longer wait would slow every clean run. A round of noise has a chance of 2^-40 of looking like one with the default settings.

### Starting again and catching up
- A side that starts again while it's rewound behind what it has confirmed goes forward to that at once, unless it knows that it's ahead.
- A side that has started again doesn't offer to meet behind where it started, until it has followed an offer there. So if both began with the same turns, noise only has them sent again if it happens to look like such an offer.
- Until a side that has started again hears an offer that it can take, it can't tell noise from being a point behind. So once four rounds have failed for each stretch that it has saved in that run, it only offers to meet where it started, and level sides then take those stretches again.
- A side that's ahead hears that the other has caught up by going on from the later point together, by an offer of that point, or by a whole farewell. Runs in which it hears nothing don't make it forget that it's ahead.
