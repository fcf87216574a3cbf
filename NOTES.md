# Notes

## Open questions
- The spec's first line says that words land "twenty minutes further into the conversation", and
  later that they take twenty minutes each way. The game follows the second: words land twenty
  minutes after you say them, which is forty minutes after the talk that you were hearing.

## Rules that must always hold
1. Nobody reacts to words that haven't reached them. Mine take exactly twenty minutes to get home,
   and theirs take exactly twenty to get to me.
2. Nothing I've sent can be recalled, changed or lost.
3. Whenever I spend a minute, the kitchen spends one too.
4. The family takes my words as a reply to whatever they were just talking about.
5. The right words at the right moment always mend a quarrel, nothing else does, and it stays mended.
6. Every evening has a peace that I can reach, and what the game shows me is enough to time it.
7. The ending shows the whole evening twice: in the order that I heard it, and in the order that
   they did.
