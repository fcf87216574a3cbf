# When This Reaches You

This is a text adventure for the terminal. Your family is deciding whether to sell the old house, and
you're attending from a greenhouse on Mars. Words take twenty minutes each way, and the family takes
yours as a reply to whatever was just said in the kitchen.

## Building and playing
You need the Stet toolchain. From this folder, build the game and start it:

    stet build
    tmp/main                # plays a random evening
    tmp/main --evening 1    # plays one of the 999, the same each time

You type one command on each line. In this example, Mum has just asked about the house. You tell her to
keep it, and wait forty minutes for the answer. The game prints much more, so `tail` keeps just the end:

    $ printf 'say keep\nwait 40\nquit\n' | tmp/main --evening 1 | tail -n 12
      17:40  Ros: There is a jar of mustard in this pantry that expired eleven
             years ago.
    > 17:40  Kit: Keep it, it was Dad's.
      17:40  Mum: It was! He had it on everything. Fancy Kit remembering his
             mustard.
      17:40  (The mustard is lifted onto the mantelpiece, next to the wedding
             photograph.)

    [It's 18:01. You're hearing 17:41. Words sent now land at 18:21.]

    You take out the earpiece. In the kitchen, the evening goes on without you.

You play from 17:20 to 22:00. Mum, your brother Davy and Aunt Ros each hold something against you, and
each has a habit that leads to a few quiet minutes.

1. **Make peace.** `go` round your rooms, `unpack` the parcels and `tend` the beans to find the right
   words, and Dad's timings of the family. Then `wait until` the minute, and `say` the words so that
   they land in that relative's quiet moment.
2. **Bring them round.** `ask` each what would make it all right, in the same quiet moment. Their wish
   points to one of your rooms, where `search` gives you a promise. Land that well, and they come round
   about the house. Bringing all three round earns the best ending.
3. **Decide the house.** `say keep` or `say sell`, so that it lands while they're talking about it.

The lines that the game gives you are called *sayings*, and `say` alone lists them, with the tries that
you have left. You can also say anything in your own words. `notes` gathers your clues, and says where
you stand with each relative. `help` lists the commands, and `sleep` skips to the ending, which prints
the evening as you heard it and as they did.

## Limits
- **Only the sayings keep and sell can vote.** Words of your own never do, however plain they are.
  `keep it` and `keep the house` are other names for keep, and `sell it`, `sell the house` and
  `let it go` are other names for sell.
- **A vote is read by a closed rule.** It has to be one of those names, or the saying's wording typed
  out, in any case, with nothing added but spaces, "the", curly quotation marks and `. , ; : ! - ' "`.
  Any other word or character, even a question mark, makes it your own words, with a notice that they
  won't count. You can still address it by "to" and a name, as in `say to Aunt Ros: sell` or
  `say keep to Mum`, and only Ros can be "Aunt" there. But a sell that ends in a name, as
  `say sell it to Davy` does, is your own words.
- **The vote closes at 21:40, so send yours by 21:19.** The game doesn't warn you of that.
- **You can waste your chances.** The best ending can be reached from the start of every evening, but
  running out of tries or of quiet moments can put it out of reach, and the peace too.
- **What your own words mean is a guess, and so is whether they bring the notice.** "Throw away the
  mustard" isn't understood, and "The house must be saved" brings no notice.
- **`look` and `go` heed only a line's last word,** so `go to the bunk from the store` means the store.
  Opening any parcel unpacks the one in the room that you're in.
- **Only a bare whole number sends nothing.** `say 3` lists your sayings, but `say 3.` is sent.
- **`recall` says "They've heard it" of anything that has landed,** even if the kettle drowned it or it
  came after bedtime.

## What's proved
`stet prove --thorough` proves these for every command that finishes. They take the story and the
evening's timetable as written. Your words *land* when they reach the kitchen, and are *taken in* if
that's before bedtime, with the kettle silent.

- **The delay.** Your words land exactly twenty minutes after you say them, and make no difference to
  the kitchen until then. The call lets you hear a minute there only once it's twenty minutes old.
- **Sending.** Only `say` and `ask` send anything. Nothing that's been said is changed or taken back,
  and what's on its way when the call ends still lands.
- **Time.** Both households have always lived the same number of minutes. Waits, chores and searches
  take their full time, or all that's left of the call. Looking, notes and refused commands take none.
- **Tries.** A question, a promise or a saying that can mend a quarrel goes at most three times, and
  each time you're told truly how many are left.
- **Replies.** Words that are taken in get a reply that was written for the subject of that minute.
- **Quarrels.** One is mended, for good, exactly when its answer is taken in during that relative's
  quiet moment. The epilogue announces peace exactly when all three are mended.
- **Wishes.** A relative names theirs exactly when their question is taken in during their quiet moment,
  with their quarrel mended. You gain its promise only when a search ends in its room, after the wish
  has reached you.
- **Promises.** Somebody comes round, for good, exactly when their promise is taken in during their
  quiet moment, or in talk about the house before 21:30 while they're in the kitchen.
- **The vote.** It's the last saying keep or sell that was taken in during talk about the house, and
  Mum's verdict and the epilogue follow it. No remark outside the closed rule is either saying.
- **Where you stand.** It's worked out only from what has reached Mars. Whenever it's made up, come
  round or past mending, that's still so at the end of the evening.
- **The pages.** Every command but `sleep` prints each line that reached Mars while it ran. The ending
  has every line of the evening, as you heard it and as they did, and the epilogue.
- **Crashes.** The game's own code can crash only if memory runs out, the talk runs past bedtime, no
  three wishes point to different rooms, an empty parcel is unpacked, or the beans are tended far more
  often than an evening allows.

## What's only tested
Everything else is at most tested, by `stet test --thorough --scripts`. These are the main parts.

- **Every evening can be won.** On all 999, a test player who goes by what's printed makes peace, even
  after idling for a hundred minutes. In another game, it searches a wrong room for each wish, and still
  brings all three round. It tends the beans by rote.
- **The timetable agrees with what you hear,** in every minute of all 999 evenings. The prompt, `help`
  and Dad's cards give true times.
- **Your line is read rightly, within the limits above.** That covers which command or saying it is,
  splitting it into words, finding the names of people and rooms, that a remark within the closed rule
  does vote, and the guesses at your own words.
- **The story fits together.** Each keepsake can be found and answers the right quarrel, each wish
  points to its room, and the chores are allowed where they should be and take as long as `help` says.
- **Those who came round are counted truly,** at the vote and for the best ending.
- **The pages are laid out rightly.** Each line comes once, in order and with its time, the notes put
  where you stand into the right words, and no page quotes a line or a wish before it has arrived.
- **Play doesn't reach any of the crashes above.** Running out of memory isn't tested.

## The code
NOTES.md has the finer rules. The code is in src/, where each .tests file covers one module or one
subject, and playing.tests has the helpers that they share. test/run.sh plays the built program.

| To change | Look in |
|-|-|
| The delay, and what has reached Mars | call.stet |
| The family, its timetable and its wishes | kitchen.stet, family.stet, evening.stet, wishes.stet |
| What each command does, the sayings and the rooms | game.stet, words.stet, habitat.stet |
| How a line is read | command.stet, remarks.stet, addressing.stet |
| The guesses at your own words | leanings.stet for the reply, and notice.stet for the notice |
| The notes | notebook.stet, standing.stet |
| How a page is set out | transcript.stet, page.stet |
| The writing | story/ |
