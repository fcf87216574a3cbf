# Reviews

## 2027-01-06, of 4cd7298
Four small bugs, all in how a typed line is read. I found none in the delay, the quarrels, the
promises, the notes' `Now:` lines or the ending.

### What I tried
- About 10,000 random games in the built program, over all 999 evenings, with words aimed at the edges
  of quiet moments, the kettle, Davy's walk, 21:30 and bedtime. I checked them against a separate model
  that reads only what's printed. Every `Now:` line (258,000 readings of the notes), every landing
  time, both halves of the ending, the house, the peace and the best ending (143 games) agreed with it.
- Odd lines by hand: names, numbers, emoji, control characters, CR LF, bytes that aren't text, near
  misses of sayings, and commands with extra words.
- A real terminal and Ctrl-D, the game piped into itself, a folder as input, and bad evening numbers.
- A three-megabyte remark, and a 100 KB remark in every minute of the call. The slowest took 3.6 s.

### Bugs
Each starts a new game with `--evening 1`.

1. **`search` with a room's name spends six minutes on another room, if any word follows the name.**
   - Input: `go store`, `unpack`, `unpack`, `wait until 18:32`, `say stopwatch`, `ask davy`,
     `wait until 19:13`, `search the cupola for the eyepiece` (or `search cupola ladder`).
   - Right answer: it's refused, and the clock stays at 19:13, as it does for `search the cupola`.
     NOTES.md says "`search` with a room's name is refused, since it can't take you there".
   - What it did: "You go through the store, and find nothing.", and the clock went to 19:19. The
     player had named the right room, and a quiet moment lasts only ten minutes.
2. **A sell with some kinds of question mark sells the house.** Few players will type these.
   - Input: `wait until 21:12`, `say keep`, `say sell❔`, `sleep`.
   - Right answer: "The house is kept", as with `say sell?` or `say sell❓`. NOTES.md says "a remark with
     a question mark is never keep or sell", and README.md's Limits say the same.
   - What it did: it sent "Let it go. It's done its job.", and the ending has "The house is sold."
     `say sell﹖` is sent as that saying too.
3. **`say` with only a name sends the name.**
   - Input: `say Mum`. So do `say Davy`, `say Aunt Ros` and `say Pip`.
   - Right answer: nothing is sent, no time passes and the sayings are listed, as for `say to Mum`.
     NOTES.md says that "a `say` with only a name, a number or punctuation" sends nothing, and README.md
     called that proved.
   - What it did: `You say: "Mum" (It will land at 17:40.)`. It took a minute, and Mum later answers "I
     think that was about the mustard." A number is sent too if it's typed as `say 3.` or `say 1.5`.
4. **Some plain requests about a trifle aren't understood.**
   - Input: `say Throw away the mustard`, `wait 40`. So too `Throw out the mustard`, `Keep your mustard`
     and `Keep the jar of mustard`.
   - Right answer: the replies that `Throw the mustard away` and `Keep the mustard` get, the second with
     its happy accident. NOTES.md says that your own words "mean keep or sell if they plainly ask for it".
   - What it did: "I think that was about the mustard. It's a lot to take in, love, but thank you."

### Gaps, for the owner to decide
- **The notes are forty minutes late to say that the tries are gone.** After `go store`, `unpack`,
  `unpack` and `say stopwatch` three times, a fourth is refused at 17:38, but Davy is "Not made up yet."
  until 18:17. This is the open question in NOTES.md. Should it stay so?
- **A vote in other words can be lost with no warning.** After `wait until 21:12`, `say Take the offer`
  gets no notice that it won't count, Mum doesn't ask for a plain vote, and the offer lapses. Only words
  such as keep and sell bring the notice. Should talk of the offer bring it too?
- **A near miss of a saying goes as your own words.** At 18:32, with the stopwatch found,
  `say Davy, stopwatch` sends just those two words, and mends nothing. After the real apology,
  `say Davy, what would make it alright?` gets "Don't milk it", and no wish. The page shows what was sent
  and counts no try, but nothing says that it wasn't the saying. Should it?
- **`wait 1830` ends the evening.** It's read as 1,830 minutes, though `wait 18:30` is a time, and it
  can't be undone. Should a wait that's longer than the whole call be refused?

## 2027-01-06, of 5522937
A second look at the same code, where the review above didn't look. Its four bugs haven't been fixed.
I found seven more. The first two can lose or reverse a vote, on rare wording, and the rest are small.

### What I tried
- A new player for the built program, which reads only what's printed, unpacks everything first and
  searches a wrong room for each wish. It reached the peace and the best ending on all 999 evenings.
- A game on each evening that speaks in nearly every minute, 229,000 landings in all. Each game reached
  its end, Davy never spoke while he was out, and no row was too wide.
- Reading all of the story against when each line can be said, and about 100 remarks in my own words.
- `look`, `open`, `go`, `search`, `listen`, `tend` and `recall` with the game's own nouns, other ways to
  write a time, and tending the beans all evening.
- A closed input, a full disk, a last line with no newline, 20,000 readings of the notes, and remarks
  of 100,000 clauses or of one huge word. None took a second.

### Bugs
Each starts a new game with `--evening 1`.

1. **"Let it go, Aunt" sells the house.**
   - Input: `wait until 21:12`, `say keep`, `say Let it go, Aunt`, `sleep`.
   - Right answer: it goes as typed, with the notice, and the house is kept, as with `say Let it go, Davy`
     or `say Let it go, Aunt Ros`. NOTES.md says that a saying's name "is matched as the whole remark",
     and its rule 8 that your own words never decide the house.
   - What it did: it sent "Let it go. It's done its job.", and the ending has "The house is sold."
     `say 🚫 sell` does the same, and `say sell 👎` is sent as that saying too.
2. **"Saved" and "saving" bring no notice, so a vote is lost with no warning.**
   - Input: `wait until 21:12`, `say The house must be saved`, `sleep`. So too `It's worth saving` and
     `Let the house... go`.
   - Right answer: the notice that it won't count, and Mum's request for a plain vote, as for `Save the
     house`, `The house must be kept` and `It's worth keeping`. NOTES.md names save and "let ... go".
   - What it did: no notice, "I think that was about the house.", and the offer lapses.
3. **Opening a parcel that's in another room spends six minutes on this room's.**
   - Input: `go bunk`, `open Aunt Ros's hatbox`. So too `unpack the crate`.
   - Right answer: it's refused and takes no time, since the hatbox is in the cupola.
   - What it did: it unpacked Mum's sandwich tin, and the clock went from 17:23 to 17:29.
4. **`go` takes the room that you're leaving for the one that you want.**
   - Input: `go store`, `go to the bunk from the store`.
   - Right answer: you go to the bunk, or it's refused as unclear.
   - What it did: "You're in the store already." In the same place, `go to the bunk from the cupola`
     spends three minutes going to the cupola.
5. **`recall` says that the family has heard words that it never will.**
   - Input: `wait until 21:25`, `say keep`, `wait until 21:50`, `recall`.
   - Right answer: they can't be recalled, with no word of their being heard. They landed at 21:45, and
     NOTES.md says that words after bedtime "reach only the dog".
   - What it did: "They've heard it. It's part of the family now." It says so too of words that you've
     just heard the kettle drown, after `wait until 18:04`, `say keep`, `wait 45`.
6. **`look` denies things that the game has just said are there, one of them a clue.**
   - Input: `go bunk`, `unpack`, `unpack`, `wait until 18:57`, `say tin`, `say letter`, `ask mum`,
     `wait 40`, `look at the shelf`, `look in the book`.
   - Right answer: anything but a denial. Mum has said that the rota is "in that book", the hint says
     "LOOK for the place", and the shelf has "One book".
   - What it did: "You see nothing of the kind in the bunk.", in the very room to search. The store
     denies `look at the pockets`, which another wish names, and `look at the parcel`, which `open` opens.
7. **Some of your own words on a trifle are read against NOTES.md.**
   - Input: `wait until 19:35`, `say I can't thank you enough`, `sleep`.
   - Right answer: the reply and the happy accident that `Thank you` gets, since "the family goes by the
     first word of feeling".
   - What it did: "I think that was about the marrow." At 17:20, `say I've never been so sorry` is lost
     in the same way. And `say Sell-by dates mean nothing`, which defends the mustard and asks for no
     sale, gets "There. The mustard has to go. Even Mars says so."

### Gaps, for the owner to decide
- **Mum seems to accept a vote or a promise that didn't count.** After `go bunk`, `unpack`,
  `wait until 18:57`, `say tin`, `wait until 20:15`, `say keep`, she answers "You've said it, and I've got
  it safe.", and the offer lapses. Davy's promise gets the same answer there. It's her reply to nearly
  anything in a quiet moment, once you've made up. Should a keep, a sell or a stray promise get another?
- **The count at the vote leaves out a vote that you've already cast.** After `wait until 18:45`,
  `say keep`, Mum says "One each. This is your last chance, Kit." at 21:37, and "two to one" at 21:40.
  NOTES.md says that a count "is of Davy, Ros and you". Should the first count include you?
- **Nothing says when the vote closes until it's too late.** The opening gives "half past nine", but
  neither it nor `help` gives 21:40. After `wait until 21:20`, `say keep` is told only "It will land at
  21:40", and Mum says "no vote from Kit". Should `help` give bedtime, or a late sending bring a warning?
