# When This Reaches You

A text adventure. Your family is deciding whether to sell the old house, and you're attending from
a greenhouse on Mars. Words take twenty minutes each way, and the family takes yours as a reply to
whatever was just said in the kitchen.

    stet build
    tmp/main                # a random evening
    tmp/main --evening 1    # one of the 999, the same each time

Try `say keep` and then `wait 40`:

      17:40  Ros: There is a jar of mustard in this pantry that expired eleven
             years ago.
    > 17:40  Kit: Keep it, it was Dad's.
      17:40  Mum: It was! He had it on everything. Fancy Kit remembering his
             mustard.

Mum, your brother Davy and Aunt Ros each hold something against you, and each has a habit that
leads to a few quiet minutes. `go` round your rooms, `unpack` the parcels and `tend` the beans to
find the right words, and Dad's timings of the family. Then `wait until` the minute, and `say` them.
`notes` gathers your clues, `help` lists the commands, and `sleep` skips to the ending, which prints
the evening as you heard it and as they did.

## Limits
- **Only the sayings keep and sell can vote.** Words of your own never do, however plain they are, and
  the game says so when they speak of keeping or selling. `keep it` and `keep the house` are other
  names for keep, and `sell it`, `sell the house` and `let it go` for sell. With a question mark, any
  of them is words of your own.
- **Each of the six sayings that can mend a quarrel goes three times.** The game says so when you find
  one, and counts down as you send it. A peace can be reached from the start, but you can waste it.

## What's proved
- **The delay.** In each minute, the kitchen receives exactly what you said twenty minutes before.
  Words that are still on their way make no difference to what it does. Mars can hear a minute of
  the kitchen's only once it's twenty minutes old, and can't open the whole record before 22:00.
  The compiler also refuses code that copies the call or starts a second one during a command, and
  code outside the call that runs the kitchen. That no page quotes a line early by some other
  route, such as straight from the script, is only tested.
- **What you send.** `say` sends your words once and takes a minute, unless there are none (a name
  or a number alone counts as none), or it's a saying that you haven't found or have used up. Nothing
  else sends anything, and a saying that can mend a quarrel goes at most three times. Each time
  it does, the page says truly how many tries are left. Nothing that's been said on either planet is
  changed or taken back, and what's on its way when the call ends still lands. No command loses a
  keepsake. Reading what you type, and finding the sayings, are only tested.
- **Time.** The two households have always lived the same number of minutes, and your clock stays
  between 17:20 and 22:00. Waits and chores take their full time, or all that's left of the call.
  Looking, notes and refused commands take none. No command but `quit` leaves before 22:00. How long
  each chore is, and where `listen` stops, are only tested.
- **Replies.** Words that land before bedtime, with the kettle silent, get the reply that was
  written for the subject of that minute. Any others leave no trace in what the family remembers, and
  a remark is taken for a repeat only if they've heard the like on that subject.
- **Quarrels.** One is mended exactly when the words that answer it have landed in that relative's
  quiet moment, with the kettle silent, and it stays mended. The epilogue ends with "You have made
  peace" exactly when all three are.
- **The vote.** It's the last saying keep or sell that landed in any talk about the house, with the
  kettle silent, and words of your own never change it. A remark with a `?` is never one of those
  sayings. If your own words are recognised as speaking of keeping or selling, and are heard in that
  talk, the only reply is a request for a plain vote, and nothing later is taken for a repeat of them.
  Mum announces the vote as it stands at bedtime. The epilogue opens with "The house is kept" exactly
  when the vote is to keep it, and "The house is sold" exactly when it's to sell. Which remarks are
  names of keep and sell, recognising those other words, and the notice about them are only tested.
- **The pages.** Each command's page, except that of `sleep`, has every line that reached Mars
  while it ran. The page that reaches 22:00 has every line of both evenings, and the epilogue.
  Their order, that each comes once and under the right heading, how a line and its time are
  written, and the opening page are only tested.
- **Crashes.** No index, sum or contract in the game's own code can fail, short of tending the beans
  more often than an evening allows. It stops on purpose if the scenes overrun bedtime or an empty
  parcel is unpacked, and that neither happens is only tested.

The proofs about replies, quarrels and the vote go by the evening's timetable. That it agrees with
what the family is heard to say and do is tested, in every minute of all 999 evenings. The proofs
are about commands that finish, and don't cover running out of memory.

## What's only tested
- Every evening has a reachable peace. A test player, who reads only what's printed and says each
  thing once, makes peace on all 999 evenings, even after idling for the first hundred minutes. It
  unpacks only when a page says that there's more, and tends the beans three times by rote.
- The prompt, the notes, `help` and Dad's cards give true times, habits keep their timings, and Davy
  is silent while he's out.
- Finding a saying gives its limit if it has one, and no other saying mentions one. `help` gives the
  limit and the way to vote.
- A page has exactly the kitchen's lines that became twenty minutes old during its command, and
  quotes no later one. Played without `sleep`, the pages add up to "the evening as you heard it",
  line for line. The ending's two evenings hold the same lines from the family, twenty minutes apart.
- On subjects other than the house, a plain request to keep or sell in your own words, or a plain
  refusal, is taken as it's meant. The roundabout ones that were tried never get the opposite reply.
- The program prints each page whole, and wrapping loses no word.
- The writing fits its place: who answers in a quiet moment, each mending, and the rest of the epilogue.

## The code
src/call.stet keeps the delay, between src/kitchen.stet on Earth and src/game.stet on Mars.
src/evening.stet draws the timetable, src/leanings.stet finds a keep or a sell in your own words, and
src/story/ has the writing. NOTES.md has the finer rules.
