# When This Reaches You

A text adventure. Your family is deciding whether to sell the old house, and you're attending from
a greenhouse on Mars. Words take twenty minutes each way, and the family takes yours as a reply to
whatever was just said in the kitchen.

    stet build
    tmp/main                # a random evening
    tmp/main --evening 1    # one of the 999, the same each time

Try `say keep` and then `wait 40`:

      17:40  Ros: There is a jar of mustard in this pantry that expired eleven
             years ago.
    > 17:40  Kit: Keep it, it was Dad's.
      17:40  Mum: It was! He had it on everything. Fancy Kit remembering his
             mustard.

Mum, your brother Davy and Aunt Ros each hold something against you, and each has a habit that
leads to a few quiet minutes. `go` round your rooms, `unpack` the parcels and `tend` the beans to
find the right words, and Dad's timings of the family. Then `wait until` the minute, and `say` them.

Then `ask` each what would make it all right, in the same quiet moment. Their wish points to one of
your rooms, where `search` gives you a promise. Land that well, and they come round about the house.
All three earn the best ending.

`notes` gathers your clues, and says where you stand with each of them, as far as you've heard. `help`
lists the commands, and `sleep` skips to the ending, which prints the evening as you heard it and as
they did.

## Limits
- **Only the sayings keep and sell can vote.** Words of your own never do, however plain they are.
  `keep it` and `keep the house` are other names for keep, and `sell it`, `sell the house` and
  `let it go` are other names for sell.
- **A vote is read by a closed rule.** It has to be one of those names, or the saying's wording typed
  out, in any case, with nothing added but spaces, "the", curly quotation marks and `. , ; : ! - ' "`.
  Any other word or character, even a question mark, makes it your own words, with a notice that they
  won't count. You can still address it by "to" and a name, as in `say to Aunt Ros: sell` or
  `say keep to Mum`, and only Ros can be "Aunt" there. But a sell that ends in a name, as
  `say sell it to Davy` does, is your own words.
- **The vote closes at 21:40, so send yours by 21:19.** The game doesn't warn you of that.
- **You can waste your chances.** The best ending can be reached from the start of every evening, but
  running out of tries or of quiet moments can put it out of reach, and the peace too.
- **What your own words mean is a guess, and so is whether they bring the notice.** "Throw away the
  mustard" isn't understood, and "The house must be saved" brings no notice.
- **`look` and `go` heed only a line's last word,** so `go to the bunk from the store` means the store.
  Opening any parcel unpacks the one in the room that you're in.
- **Only a bare whole number sends nothing.** `say 3` lists your sayings, but `say 3.` is sent.
- **`recall` says "They've heard it" of anything that has landed,** even if the kettle drowned it or it
  came after bedtime.

## What's proved
Your words *land* when they reach the kitchen. The family *takes them in* if that's before bedtime,
with the kettle silent.

- **The delay.** In each minute, the kitchen receives exactly what you said twenty minutes before. Words
  that are still on their way make no difference to what it does. You can hear a minute in the kitchen
  only once it's twenty minutes old, and can't see the whole evening before 22:00. The compiler refuses
  code that would listen ahead by copying the call, starting a second one during a command, or running
  the kitchen from outside the call.
- **What you send.** `say` and `ask` send once, and take a minute. They send nothing if there are no
  words, or if it's a saying that you haven't found or have used up. No other command sends anything.
  Nothing that's been said on either planet is changed or taken back, and what's on its way when the
  call ends still lands. That a name or a number alone counts as no words is only tested.
- **Tries and keepsakes.** A question, a promise or a saying that can mend a quarrel goes at most three
  times, and each time you're told truly how many are left. No command loses a keepsake. Finding the
  keepsakes is only tested.
- **Time.** The two households have always lived the same number of minutes, and your clock stays
  between 17:20 and 22:00. Waits, chores and the six-minute search take their full time, or all that's
  left of the call. Looking, notes and refused commands take none. Only `quit` leaves before 22:00.
  Which chores are allowed, how long each is, and where `listen` stops are only tested.
- **Replies.** Words that are taken in get a reply that was written for the subject of that minute. The
  family remembers nothing of any others. It takes a remark for a repeat only if it has already
  understood one in the same way, on that subject.
- **Quarrels.** One is mended exactly when the words that answer it have been taken in during that
  relative's quiet moment, and it stays mended. The epilogue ends with "You have made peace" exactly
  when all three are mended.
- **Wishes.** A relative answers with their wish exactly when their question is taken in during their
  quiet moment, with their quarrel mended. A search is refused exactly when it names another room, or no
  wish that has reached you is still to be searched for. Finding the rooms' names in your line is only
  tested. You gain a promise exactly when a search ends in its wish's room, after that wish has reached
  you, and you can't send it before. Only the kitchen's code can look up who holds which wish.
- **Promises.** Somebody comes round exactly when their promise has been taken in during their quiet
  moment, or in talk about the house before 21:30 while they're in the kitchen. They stay round, and a
  promise never votes or mends a quarrel. The epilogue tells what came of each promise that brought
  someone round, and has the best ending exactly when it counts all three as round. Making that count,
  leaving out the other promises, and what's said and counted at the vote are only tested.
- **Where you stand.** It goes only by what has reached Mars. It's "made up" exactly when you've heard
  the quarrel mended, and "came round" exactly when you've also heard them come round. Each time is the
  minute in the kitchen when it first happened. An unmended quarrel is "past mending" exactly when
  you've heard its answer land three times, or heard that relative's last quiet moment end. The epilogue
  bears out all three, whenever you looked. Reading the notes changes nothing. That the notes print
  this, in the right words and place, is only tested.
- **The vote.** Your vote is the last saying keep or sell that was taken in during any talk about the
  house. Words of your own never change it. If the game sees that they speak of keeping or selling, and
  they're taken in during that talk, the only reply is a request for a plain vote, and nothing later is
  taken for a repeat of them. Mum announces the vote as it stands at bedtime. The epilogue opens with
  "The house is kept" exactly when the vote is to keep it, and "The house is sold" exactly when it's to
  sell. A remark is never keep or sell unless it meets the rule under Limits. Splitting it into words,
  who counts as a name, that a remark which meets the rule does vote, and the notice that your own
  words won't count are only tested.
- **The pages.** A page is what one command prints. Except for `sleep`, it has every line that reached
  Mars while the command ran. The page that reaches 22:00 has every line of the evening, as you heard it
  and as they did, and the epilogue. Their order, that each comes once and under the right heading, how
  a line and its time are written, and the opening page are only tested.
- **Crashes.** The game's own code can crash in only four ways: the talk runs past bedtime, no three
  wishes point to different rooms, an empty parcel is unpacked, or the beans are tended far more often
  than an evening allows. That none of those happens is only tested.

Several of these rules share the same gaps:
- **Reading what you type is otherwise only tested.** That includes which command a line is, which saying
  a remark is, if any, and what your own words mean.
- **The proofs take the story as it's written,** such as which saying answers which quarrel, which
  question is whose, and which room and promise go with each wish.
- **They go by the evening's timetable** of subjects, quiet moments, walks and the kettle. That it
  agrees with what the family is heard to say and do is tested, in every minute of all 999 evenings.
- **That no page gives away a line or a wish early by some other route,** such as quoting the script, is
  only tested.
- **They're about commands that finish,** and don't cover running out of memory.

## What's only tested
- Every evening has a reachable peace. A test player, who reads only what's printed and says each
  thing once, makes peace on all 999 evenings, even after idling for the first hundred minutes. It
  unpacks only when a page says that there's more, and tends the beans three times by rote.
- All three can be brought round on every evening. The same player does it on all 999, after unpacking
  everything first, and searching a wrong room for each wish.
- An evening's three wishes point to three different rooms, each by something that only that room
  shows. The first to arrive tells you to search, and the notes hold each wish and its promise. Every
  place on Mars that a wish names can be looked at in its room, and gives no wish away.
- A wait of more than 300 minutes is refused. One name beside a keepsake's saying or a promise, as in
  `say Davy, stopwatch`, addresses it as "to" and that name does.
- The `Now:` lines in the notes agree with the ending's lines and its epilogue, at every turn of a
  hundred roughly played evenings.
- Whoever has come round says so at the vote, and every spoken count is true, for each set of them and
  each way of voting.
- The prompt, the notes, `help` and Dad's cards give true times, habits keep their timings, and Davy
  is silent while he's out.
- Finding a saying gives its limit if it has one, and no other saying mentions one. `help` gives the
  limit, the way to vote, and how to ask, search and promise.
- A page has exactly the kitchen's lines that became twenty minutes old during its command, and
  quotes no later one. Played without `sleep`, the pages add up to "the evening as you heard it",
  line for line. The ending's two evenings hold the same lines from the family, twenty minutes apart.
- On subjects other than the house, the plain requests and refusals to keep or sell that were tried
  are taken as they're meant. The roundabout ones never get the opposite reply.
- The program prints each page whole, and wrapping loses no word.
- The writing fits its place: who answers in a quiet moment, each mending, and the rest of the epilogue.

## The code
src/call.stet keeps the delay, between src/kitchen.stet on Earth and src/game.stet on Mars.
src/evening.stet draws the timetable, src/wishes.stet ties each wish to its room and its promise,
src/standing.stet works out where you stand, src/leanings.stet finds a keep or a sell in your own
words, and src/story/ has the writing. NOTES.md has the finer rules.
