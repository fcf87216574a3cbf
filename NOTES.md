# Notes

## Open questions
None.

## Rules that must always hold
1. Nobody reacts to words that haven't reached them. Mine take exactly twenty minutes to get home,
   and theirs take exactly twenty to get to me.
2. Nothing I've sent can be recalled, changed or lost.
3. Whenever I spend a minute, the kitchen spends one too.
4. The family takes my words as a reply to whatever they were just talking about.
5. The right words at the right moment always mend a quarrel, nothing else does, and it stays mended.
6. Every evening has a peace that I can reach from the start, and what the game shows me is enough to
   reach and time it. I may still waste it.
7. The ending shows the whole evening twice: in the order that I heard it, and in the order that
   they did.
8. The house is decided only by a keep or a sell that I sent as that saying, by the closed rule in
   README.md's limits, and never by a guess at my own words.
9. Whenever I send a limited saying, I'm told truly how many tries are left.
10. I can gain a promise only after its wish has reached Mars, and nothing that I'm shown, or can
    look at, gives a wish away sooner.
11. Someone comes round exactly when their promise lands, with the kettle silent, in their quiet
    moment, or in talk about the house before 21:30 while they're in the kitchen. They stay round.
12. On every evening I can bring all three round from what the game shows me, even if I unpack
    everything first and search one wrong room for each wish.
13. Whatever the notes call made up, come round or past mending, the ending bears out.
14. Reading the notes takes no time, and changes nothing.
15. A refused command takes no time, sends nothing and uses no try.

## Other rules
These give some of the puzzle away.
- The kitchen sits down at 17:00, votes from 21:30 and goes to bed at 21:40. You play from 17:20 to
  22:00. Words that land after bedtime, promises too, reach only the dog, and show only in their half
  of the ending.
- An evening's number settles the order and length of the talk, and which of two grievances and
  two wishes each relative has. The habits are the same on every evening, and the first subject after
  the opening is always the mustard.
- A quiet moment lasts 10 minutes, and each relative has three. Mum's comes 45 minutes after the
  pods go in to soak, Davy's 50 after the dog drops his lead, and Ros's 48 after the kettle goes on.
- The kettle whistles for the 3 minutes before Ros's tea. Only the last word of a message gets past
  it, and the message has no other effect.
- Peace means that all three quarrels are mended. It doesn't depend on the house, or on who has come round.
- Your vote decides the house. It's the last saying keep or sell that landed while the house was the
  subject, at any time in the evening. With no vote, the house stays undecided. The list of sayings
  and `help` both say how to vote.
- Keep and sell are matched strictly (rule 8). Any other saying's name is matched as the whole remark,
  whatever its case, punctuation and symbols, and with or without "the" or "Aunt". In a vote, "Aunt" is
  allowed only in "to Aunt Ros" or "to Aunt Rosalind".
- Only a keepsake's saying can mend a quarrel. Each of those six can be sent three times, so that
  repeating one can't stand in for aiming it. Wasting all three can put that evening's peace out of reach.
  You're told the limit when you find one, and by `help`. Sayings with no limit say nothing of one.
- `ask mum`, `ask davy` and `ask ros`, by any of their names, each send a question, which is a saying
  with three tries. So `say` lists them, and sends one that's typed out, or named as in `say ask mum`.
  Any other `ask` sends nothing, and lists the three. The opening and `help` explain asking.
- In that relative's quiet moment, a question gets their wish if their quarrel is mended, as often as
  it's asked. If it isn't mended, they say that there's something to put right first. Anywhere else
  it's taken for a question about the subject. A second there, to anyone, is a repeat like any other.
- A wish points to a room by something that `look` shows, never by its name, and an evening's three
  point to different rooms. The first to reach you tells you to `search`, unless you sleep through it.
- Every place on Mars that a wish names has a description in its room, for `look at` and `look in`. It's
  the same before and after the wish arrives, and looking finds nothing.
- `search` takes six minutes, and is refused unless you've heard a wish that's still to be searched
  for. If one that has reached you by its end points to this room, you find the thing, once, and gain
  its promise, a saying with three tries. A search that names another room anywhere in the line, even
  as "the cupola's" or "the stores", is refused, since it can't take you there. Naming only the room that
  you're in makes no difference. `notes` shows each wish that has reached you, and its promise once found.
- A promise never votes or mends a quarrel. From 21:30 until bedtime, Mum says each time that it's too
  late. Where it would count, one that's made again gets a reassurance. Anywhere else it's a remark on
  the subject. `help` says where promises count.
- At the vote, each who has come round says so, and Davy or Ros then goes with your choice. Mum has no
  vote, even once she has come round. Any count that's spoken is true, and is of Davy, Ros and you.
  The epilogue tells what came of each promise that brought someone round.
  All three earn the best ending, whatever becomes of the house. After a peace with fewer, the
  epilogue says how many came round, and that all could have.
- Words of your own that speak of keeping or selling go as typed, and you're told at once that they
  won't count as a vote. They're known by a word such as keep, kept, sell, sold, save or "let ... go",
  even in "sell1" or "Let it, please, go", but not inside another word, such as "housekeeper". In talk
  about the house, Mum asks for a plain keep or sell, every time, unless the kettle drowns them. Any
  earlier vote stands, and nothing that follows is taken for a repeat of them.
- On other subjects, words of your own mean keep or sell if they plainly ask for it, or plainly refuse
  the other, as in "Keep the mustard" or "I don't think we should let it go". Otherwise the family
  goes by the first word of feeling, such as sorry, thanks or love. Either can cause a happy accident.
- A saying can be addressed, as in `say tin to Mum` or `say to Mum: sell`, but everybody hears it.
  For a keepsake's saying or a promise, one name before or after it does the same, with or without a
  comma. With any other saying, such a name makes it your own words, as in "Sorry, Mum".
  `talk`, and a `say` with only a name, a number or punctuation, send nothing and list your sayings.
- You hear the kitchen, and can speak, from every room. Looking, notes and refused commands take no time.
- From the start, with or without Dad's card, `notes` has a `Now:` line directly under each name, and
  `help` says so. It reads "Made up at 18:52.", "Made up at 18:52, and came round at 20:11.", "Past
  mending tonight." or "Not made up yet." A time is the kitchen's minute, and a repeat doesn't move it.
- That line goes only by what has reached Mars, even if the kitchen is further on. An unmended quarrel
  is past mending once you've heard all three tries of the saying that answers it land, drowned or not,
  or heard that relative's third quiet moment end. So for the notes, a last try is spent only once
  you've heard it land.
- Reading, opening or looking at your notes does what `notes` does, in any room.
- A chore that's begun in the call's last minutes is finished, but the call still ends at 22:00.
- A wait of more than 300 minutes is refused, and the refusal shows how to write a time. A shorter one
  that outlasts the call stops at 22:00.
- `sleep` and `quit` can't be undone, so they're refused if anything follows them on the line.
- `quit`, or the end of input, leaves at once with no ending. Nothing is saved.
