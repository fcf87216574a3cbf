# When This Reaches You

A text adventure. Your family is deciding whether to sell the old house, and you're attending from
a greenhouse on Mars. Words take twenty minutes each way, and the family takes yours as a reply to
whatever was just said in the kitchen.

    stet build
    tmp/main                # a random evening
    tmp/main --evening 1    # one of the 999, the same each time

Try `say keep` and then `wait 40`:

      17:40  Ros: There is a jar of mustard in this pantry that expired eleven
             years ago.
    > 17:40  Kit: Keep it, it was Dad's.
      17:40  Mum: It was! He had it on everything. Fancy Kit remembering his
             mustard.

Mum, your brother Davy and Aunt Ros each hold something against you, and each has a habit that
leads to a few quiet minutes. `go` round your rooms, `unpack` the parcels and `tend` the beans to
find the right words, and Dad's timings of the family. Then `wait until` the minute, and `say` them.

Then `ask` each what would make it all right, in the same quiet moment. Their wish points to one of
your rooms, where `search` gives you a promise. Land that well, and they come round about the house.
All three earn the best ending.

`notes` gathers your clues, and says where you stand with each of them, as far as you've heard. `help`
lists the commands, and `sleep` skips to the ending, which prints the evening as you heard it and as
they did.

## Limits
- **Only the sayings keep and sell can vote.** Words of your own never do, however plain they are, and
  the game says so when they speak of keeping or selling. `keep it` and `keep the house` are other
  names for keep, and `sell it`, `sell the house` and `let it go` for sell. With a question mark, any
  of them is words of your own. So is a sell that ends in "to" and a name, as `say sell it to Davy` does.
- **Each saying that can mend a quarrel, each question and each promise goes three times.** The game
  says so, and counts down as you send it. The best ending can be reached from the start, but you can
  waste it, and the peace too.

## What's proved
- **The delay.** In each minute, the kitchen receives exactly what you said twenty minutes before.
  Words that are still on their way make no difference to what it does. Mars can hear a minute of
  the kitchen's only once it's twenty minutes old, and can't open the whole record before 22:00.
  The compiler also refuses code that copies the call or starts a second one during a command, and
  code outside the call that runs the kitchen. That no page quotes a line early by some other
  route, such as straight from the script, is only tested.
- **What you send.** `say` sends your words once and takes a minute, unless there are none (a name
  or a number alone counts as none), or it's a saying that you haven't found or have used up. `ask`
  sends a question in the same way, and nothing else sends anything. A question, a promise or a saying
  that can mend a quarrel goes at most three times, and each time the page says truly how many are left.
  Nothing that's been said on either planet is changed or taken back, and what's on its way when the
  call ends still lands. No command loses a keepsake. Reading what you type, which question is whose,
  and finding the keepsakes are only tested.
- **Time.** The two households have always lived the same number of minutes, and your clock stays
  between 17:20 and 22:00. Waits and chores take their full time, and a search six minutes, or all
  that's left of the call. Looking, notes and refused commands take none. No command but `quit` leaves
  before 22:00. How long each chore is, and where `listen` stops, are only tested.
- **Replies.** Words that land before bedtime, with the kettle silent, get the reply that was
  written for the subject of that minute. Any others leave no trace in what the family remembers, and
  a remark is taken for a repeat only if they've heard the like on that subject.
- **Quarrels.** One is mended exactly when the words that answer it have landed in that relative's
  quiet moment, with the kettle silent, and it stays mended. The epilogue ends with "You have made
  peace" exactly when all three are.
- **Wishes.** A relative answers with their wish when their question lands in their quiet moment, with
  the kettle silent and their quarrel mended, and nothing else counts as naming one. You gain a promise
  exactly when a search ends in its wish's room, after that wish has reached Mars, and can't send it
  before. A search is refused exactly when you've heard no wish that's still to be searched for. The
  compiler refuses code outside the kitchen that asks who holds which wish. That no page gives a wish
  away early by some other route is only tested.
- **Promises.** Somebody comes round exactly when their promise has landed, with the kettle silent, in
  their quiet moment, or in talk about the house before 21:30 while they're in the kitchen. They stay
  round, and a promise never votes or mends a quarrel. The epilogue has an outcome for each promise
  that brought someone round, and has the best ending exactly when all three came round. That it has
  no other promise, and what's said and counted at the vote, are only tested.
- **Where you stand.** It's worked out from the timetable and the kitchen's minutes that have reached
  Mars, and no later ones. You've made up exactly when the answer has landed well in one of those, and
  they've then come round exactly when a promise has. Each time is the first such minute. An unmended
  quarrel is past mending exactly when its answer has been heard to land three times, or its last quiet
  moment to end. The ending bears all of that out: its epilogue has a quarrel mended if it was ever
  made up, unmended if it was ever past mending, and a promise kept for whoever had come round. Reading
  the notes changes nothing. That the notes print this, in the right words and place, is only tested.
- **The vote.** It's the last saying keep or sell that landed in any talk about the house, with the
  kettle silent, and words of your own never change it. A remark with a `?` is never one of those
  sayings. If your own words are recognised as speaking of keeping or selling, and are heard in that
  talk, the only reply is a request for a plain vote, and nothing later is taken for a repeat of them.
  Mum announces the vote as it stands at bedtime. The epilogue opens with "The house is kept" exactly
  when the vote is to keep it, and "The house is sold" exactly when it's to sell. Which remarks are
  names of keep and sell, which end in "to" and a name, recognising those other words, and the notice
  about them are only tested.
- **The pages.** Each command's page, except that of `sleep`, has every line that reached Mars
  while it ran. The page that reaches 22:00 has every line of both evenings, and the epilogue.
  Their order, that each comes once and under the right heading, how a line and its time are
  written, and the opening page are only tested.
- **Crashes.** No index, sum or contract in the game's own code can fail, short of tending the beans
  more often than an evening allows. It stops on purpose if the scenes overrun bedtime, no three
  wishes point to different rooms or an empty parcel is unpacked. That none of those happens is only tested.

The proofs about replies, quarrels, wishes, promises, where you stand and the vote go by the evening's
timetable. That it agrees with what the family is heard to say and do is tested, in every minute of all
999 evenings. The proofs are about commands that finish, and don't cover running out of memory.

## What's only tested
- Every evening has a reachable peace. A test player, who reads only what's printed and says each
  thing once, makes peace on all 999 evenings, even after idling for the first hundred minutes. It
  unpacks only when a page says that there's more, and tends the beans three times by rote.
- All three can be brought round on every evening. The same player does it on all 999, after unpacking
  everything first, and searching a wrong room for each wish.
- An evening's three wishes point to three different rooms, each by something that only that room
  shows. The first to arrive tells you to search, and the notes hold each wish and its promise.
- The `Now:` lines in the notes agree with the ending's lines and its epilogue, at every turn of a
  hundred roughly played evenings.
- Whoever has come round says so at the vote, and every spoken count is true, for each set of them and
  each way of voting.
- The prompt, the notes, `help` and Dad's cards give true times, habits keep their timings, and Davy
  is silent while he's out.
- Finding a saying gives its limit if it has one, and no other saying mentions one. `help` gives the
  limit, the way to vote, and how to ask, search and promise.
- A page has exactly the kitchen's lines that became twenty minutes old during its command, and
  quotes no later one. Played without `sleep`, the pages add up to "the evening as you heard it",
  line for line. The ending's two evenings hold the same lines from the family, twenty minutes apart.
- On subjects other than the house, a plain request to keep or sell in your own words, or a plain
  refusal, is taken as it's meant. The roundabout ones that were tried never get the opposite reply.
- The program prints each page whole, and wrapping loses no word.
- The writing fits its place: who answers in a quiet moment, each mending, and the rest of the epilogue.

## The code
src/call.stet keeps the delay, between src/kitchen.stet on Earth and src/game.stet on Mars.
src/evening.stet draws the timetable, src/wishes.stet ties each wish to its room and its promise,
src/standing.stet works out where you stand, src/leanings.stet finds a keep or a sell in your own
words, and src/story/ has the writing. NOTES.md has the finer rules.
