# Notes

## Rules that must always hold
src/pages.tests cites some of these by number.

1. Nobody reacts to words that haven't reached them. Yours take exactly twenty minutes to get home,
   and theirs take exactly twenty to get to you.
2. Nothing that you've sent can be recalled, changed or lost.
3. Whenever you spend a minute, the kitchen spends one too.
4. The family takes your words as a reply to whatever they were just talking about.
5. The right words at the right moment always mend a quarrel, nothing else does, and it stays mended.
6. Every evening has a peace that you can reach from the start, and what the game shows you is enough
   to reach and time it. You may still waste it.
7. The ending shows the whole evening twice: in the order that you heard it, and in the order that
   they did.
8. Your vote decides the house, and with no vote it stays undecided. The vote is the last saying keep
   or sell, by the closed rule in README.md's limits, that landed in any talk about the house with the
   kettle silent. A promise never votes, and nor does a guess at your own words.
9. Each question, each promise and each of the six sayings that can mend a quarrel has three tries.
   Whenever you send one, you're told truly how many are left.
10. You can gain a promise only after its wish has reached Mars, and nothing that you're shown, or can
    look at, gives a wish away sooner.
11. Someone comes round exactly when their promise lands, with the kettle silent, in their quiet
    moment, or in talk about the house before 21:30 while they're in the kitchen. They stay round.
12. On every evening you can bring all three round from what the game shows you, even if you unpack
    everything first and search one wrong room for each wish.
13. Whatever the notes call made up, come round or past mending, the ending bears out.
14. Looking, reading the notes and refused commands take no time and change nothing, so they send
    nothing, find nothing and use no try.

## Other rules
These give some of the puzzle away.

### The evening
- The kitchen sits down at 17:00, votes from 21:30 and goes to bed ten minutes later. Words that land
  after bedtime reach only the dog, and show only in the family's half of the ending.
- An evening's number settles the order and length of the talk, and which of two grievances and two
  wishes each relative has. The habits are the same on every evening, and the first subject after the
  opening is always the mustard.
- A quiet moment lasts 10 minutes, and each relative has three. Mum's comes 45 minutes after the pods
  go in to soak, Davy's 50 after the dog drops his lead, and Ros's 48 after the kettle goes on.
- The kettle whistles for the 3 minutes before Ros's tea. Only the last word of a message gets past
  it, and the message has no other effect.
- You hear the kitchen, and can speak, from every room.

### Sayings
- Apart from keep and sell, a saying's name is matched as the whole remark, whatever its case,
  punctuation and symbols, and with or without "the" or "Aunt".
- A saying can be addressed, as in `say tin to Mum`, but everybody hears it. For a keepsake's saying or
  a promise, one name before or after it does the same, with or without a comma. With any other saying,
  such a name makes it your own words, as in "Sorry, Mum".
- `talk`, and a `say` with only a name or punctuation, send nothing and list your sayings.
- `ask mum`, `ask davy` and `ask ros`, by any of their names, each send a question. That's a saying, so
  `say` lists it, and sends one that's typed out, or named as in `say ask mum`. Any other `ask`, even
  `ask the mum` or `ask aunt davy`, sends nothing and lists the three.
- You're told a saying's limit when you find it, and a saying with no limit never mentions one. The
  opening explains asking, and the list of sayings says how to vote. `help` gives all three, and says
  where promises count and that the notes show where you stand.

### Your own words
- They go as typed. If they have a word such as keep, kept, sell, sold, save or "let ... go", you get
  a notice at once that they won't count as a vote. "sell1" and "Let it, please, go" bring it too, but
  "housekeeper" doesn't.
- In talk about the house, Mum answers words that brought the notice by asking for a plain keep or
  sell, every time. Nothing that follows is taken for a repeat of them.
- On other subjects, they mean keep or sell if the game recognizes a request for it, or a refusal of
  the other, as in "Keep the mustard" or "I don't think we should let it go". Otherwise the family goes
  by the first word of feeling, such as sorry, thanks or love, unless its clause has already said "not"
  or the like. Either can cause a happy accident.

### Quarrels, wishes and promises
- Only a keepsake's saying can mend a quarrel. Peace means that all three are mended, whatever becomes
  of the house and whoever has come round.
- In that relative's quiet moment, a question gets their wish if their quarrel is mended, as often as
  it's asked. If it isn't mended, they say that there's something to put right first. Anywhere else
  it's taken for a question about the subject, and on the house or a trifle a second, to anyone, is a
  repeat.
- A wish points to a room by something that `look` shows, never by its name, and an evening's three
  point to different rooms. The first to reach you tells you to `search`, unless you sleep through it.
- Every place on Mars that a wish names has a description in its room, for `look at` and `look in`.
  It's the same before and after the wish arrives.
- `search` takes six minutes, and is refused unless you've heard a wish that's still to be searched
  for. If one that has reached you by its end points to this room, you find the thing, once, and gain
  its promise. A search that names another room anywhere in the line, even as "the cupola's" or "the
  stores", is refused. One that names only the room that you're in is a plain search.
- A promise that's made again, where it would count, gets a reassurance. From 21:30 until bedtime, Mum
  says of every promise that it's too late. Anywhere else, one that doesn't count is a remark on the
  subject.
- In their quiet moment, a relative who's at peace gives their usual reassurance to anything but a
  question or the promise that brings them round, even to a vote or a promise that didn't count.

### The vote and the ending
- At the vote, each who has come round says so, and Davy or Ros then goes with your choice. Mum has no
  vote, even once she has come round. Any count that's spoken is true. Mum's at 21:37 is of Davy and
  Ros alone, and her verdict counts you too.
- The epilogue tells what came of each promise that brought someone round. The best ending doesn't
  depend on the house. After a peace that falls short of it, the epilogue says how many came round,
  and that all three could have.

### The notes
- From the start, with or without Dad's card, `notes` has a `Now:` line directly under each name. It
  reads "Made up at 18:52.", "Made up at 18:52, and came round at 20:11.", "Past mending tonight." or
  "Not made up yet." A time is the kitchen's minute, and a repeat doesn't move it.
- That line goes only by what has reached Mars. An unmended quarrel is past mending once you've heard
  all three tries of the saying that answers it land, drowned or not, or heard that relative's third
  quiet moment end.
- The notes show each wish that has reached you, and its promise once found.
- Reading, opening or looking at your notes does what `notes` does, in any room.

### Waiting and leaving
- A chore that's begun in the call's last minutes is finished, but the call still ends at 22:00.
- A wait of more than 300 minutes is refused, and the refusal shows how to write a time. A shorter one
  that outlasts the call stops at 22:00.
- `sleep` and `quit` can't be undone, so they're refused if anything follows them on the line.
- `quit`, or the end of input, leaves at once with no ending. Nothing is saved.
