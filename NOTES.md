# Notes

## Open questions
- The spec's first line says that words land "twenty minutes further into the conversation", and
  later that they take twenty minutes each way. The game follows the second: words land twenty
  minutes after you say them, which is forty minutes after the talk that you were hearing.
- Must the peace stay reachable, or only be reachable from the start? A saying that can mend a quarrel
  goes three times, so wasting them can put it out of reach. The limit shows only in the list that
  `say` prints, so a player can run into it unwarned. The alternatives are to announce it, or to drop
  it, and then repeating a saying all evening would do as well as aiming it.
- Should words of your own vote at all? They do, but they're read a clause at a time, so "Sell it, over
  my dead body" and "I refuse, absolutely, to sell" still vote to sell. The alternative is that only
  `say keep` and `say sell` vote, and then "Please don't sell" wouldn't count.

## Rules that must always hold
1. Nobody reacts to words that haven't reached them. Mine take exactly twenty minutes to get home,
   and theirs take exactly twenty to get to me.
2. Nothing I've sent can be recalled, changed or lost.
3. Whenever I spend a minute, the kitchen spends one too.
4. The family takes my words as a reply to whatever they were just talking about.
5. The right words at the right moment always mend a quarrel, nothing else does, and it stays mended.
6. Every evening has a peace that I can reach, and what the game shows me is enough to time it.
7. The ending shows the whole evening twice: in the order that I heard it, and in the order that
   they did.

## Other rules
These give some of the puzzle away.
- The kitchen sits down at 17:00, votes from 21:30 and goes to bed at 21:40. You play from 17:20 to
  22:00. Words that land after bedtime reach only the dog, and show only in their half of the ending.
- An evening's number settles the order and length of the talk, and which of two grievances each
  relative has. The habits are the same on every evening, and the first subject after the opening is
  always the mustard.
- A quiet moment lasts 10 minutes, and each relative has three. Mum's comes 45 minutes after the
  pods go in to soak, Davy's 50 after the dog drops his lead, and Ros's 48 after the kettle goes on.
- The kettle whistles for the 3 minutes before Ros's tea. Only the last word of a message gets past
  it, and the message has no other effect.
- Peace means that all three quarrels are mended. It doesn't depend on the house.
- Your vote decides the house. It's the last "keep" or "let it go" that landed while the house was
  the subject, at any time in the evening. With no vote, the house stays undecided.
- Only a keepsake's saying can mend a quarrel. Each of those six can be sent three times, so that
  repeating one can't stand in for aiming it. Wasting all three can put that evening's peace out of reach.
- Words of your own mean keep or sell only if they plainly ask for it, or plainly refuse the other, as
  in "I'm sorry, but sell" or "I don't think we should let it go". A question, a request for both, or
  one with a strange word in its clause is no vote, and you're told so at once. Otherwise the family
  goes by the first word of feeling, such as sorry, thanks or love. Either can cause a happy accident.
- A saying can be addressed, as in `say tin to Mum`, but everybody hears it. `talk`, and a `say` with
  only a name, a number or punctuation, send nothing and list your sayings.
- You hear the kitchen, and can speak, from every room. Looking, notes and refused commands take no time.
- A chore that's begun in the call's last minutes is finished, but the call still ends at 22:00.
- `sleep` and `quit` can't be undone, so they're refused if anything follows them on the line.
- `quit`, or the end of input, leaves at once with no ending. Nothing is saved.
