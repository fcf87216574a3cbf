# Reviews

## 2027-01-06, of 4cd7298
Four small bugs, all in how a typed line is read. I found none in the delay, the quarrels, the
promises, the notes' `Now:` lines or the ending.

### What I tried
- About 10,000 random games in the built program, over all 999 evenings, with words aimed at the edges
  of quiet moments, the kettle, Davy's walk, 21:30 and bedtime. I checked them against a separate model
  that reads only what's printed. Every `Now:` line (258,000 readings of the notes), every landing
  time, both halves of the ending, the house, the peace and the best ending (143 games) agreed with it.
- Odd lines by hand: names, numbers, emoji, control characters, CR LF, bytes that aren't text, near
  misses of sayings, and commands with extra words.
- A real terminal and Ctrl-D, the game piped into itself, a folder as input, and bad evening numbers.
- A three-megabyte remark, and a 100 KB remark in every minute of the call. The slowest took 3.6 s.

### Bugs
Each starts a new game with `--evening 1`.

1. **`search` with a room's name spends six minutes on another room, if any word follows the name.**
   - Input: `go store`, `unpack`, `unpack`, `wait until 18:32`, `say stopwatch`, `ask davy`,
     `wait until 19:13`, `search the cupola for the eyepiece` (or `search cupola ladder`).
   - Right answer: it's refused, and the clock stays at 19:13, as it does for `search the cupola`.
     NOTES.md says "`search` with a room's name is refused, since it can't take you there".
   - What it did: "You go through the store, and find nothing.", and the clock went to 19:19. The
     player had named the right room, and a quiet moment lasts only ten minutes.
2. **A sell with some kinds of question mark sells the house.** Few players will type these.
   - Input: `wait until 21:12`, `say keep`, `say sell❔`, `sleep`.
   - Right answer: "The house is kept", as with `say sell?` or `say sell❓`. NOTES.md says "a remark with
     a question mark is never keep or sell", and README.md's Limits say the same.
   - What it did: it sent "Let it go. It's done its job.", and the ending has "The house is sold."
     `say sell﹖` is sent as that saying too.
3. **`say` with only a name sends the name.**
   - Input: `say Mum`. So do `say Davy`, `say Aunt Ros` and `say Pip`.
   - Right answer: nothing is sent, no time passes and the sayings are listed, as for `say to Mum`.
     NOTES.md says that "a `say` with only a name, a number or punctuation" sends nothing, and README.md
     called that proved.
   - What it did: `You say: "Mum" (It will land at 17:40.)`. It took a minute, and Mum later answers "I
     think that was about the mustard." A number is sent too if it's typed as `say 3.` or `say 1.5`.
4. **Some plain requests about a trifle aren't understood.**
   - Input: `say Throw away the mustard`, `wait 40`. So too `Throw out the mustard`, `Keep your mustard`
     and `Keep the jar of mustard`.
   - Right answer: the replies that `Throw the mustard away` and `Keep the mustard` get, the second with
     its happy accident. NOTES.md says that your own words "mean keep or sell if they plainly ask for it".
   - What it did: "I think that was about the mustard. It's a lot to take in, love, but thank you."

### Gaps, for the owner to decide
- **The notes are forty minutes late to say that the tries are gone.** After `go store`, `unpack`,
  `unpack` and `say stopwatch` three times, a fourth is refused at 17:38, but Davy is "Not made up yet."
  until 18:17. This is the open question in NOTES.md. Should it stay so?
- **A vote in other words can be lost with no warning.** After `wait until 21:12`, `say Take the offer`
  gets no notice that it won't count, Mum doesn't ask for a plain vote, and the offer lapses. Only words
  such as keep and sell bring the notice. Should talk of the offer bring it too?
- **A near miss of a saying goes as your own words.** At 18:32, with the stopwatch found,
  `say Davy, stopwatch` sends just those two words, and mends nothing. After the real apology,
  `say Davy, what would make it alright?` gets "Don't milk it", and no wish. The page shows what was sent
  and counts no try, but nothing says that it wasn't the saying. Should it?
- **`wait 1830` ends the evening.** It's read as 1,830 minutes, though `wait 18:30` is a time, and it
  can't be undone. Should a wait that's longer than the whole call be refused?
