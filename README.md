# When This Reaches You

A text adventure. Your family is deciding whether to sell the old house, and you're attending from
a greenhouse on Mars. Words take twenty minutes each way, and the family takes yours as a reply to
whatever was just said in the kitchen.

    stet build
    tmp/main                # a random evening
    tmp/main --evening 1    # one of the 999, the same each time

Try `say keep` and then `wait 40`:

      17:40  Ros: There is a jar of mustard in this pantry that expired eleven
             years ago.
    > 17:40  Kit: Keep it, it was Dad's.
      17:40  Mum: It was! He had it on everything. Fancy Kit remembering his
             mustard.

Mum, your brother Davy and Aunt Ros each hold something against you, and each has a habit that
leads to a few quiet minutes. `go` round your rooms, `unpack` the parcels and `tend` the beans to
find the right words, and Dad's timings of the family. Then `wait until` the minute, and `say` them.
`notes` gathers your clues, `help` lists the commands, and `sleep` skips to the ending, which prints
the evening as you heard it and as they did.

## What's proved
- In each minute, the kitchen receives exactly what you said twenty minutes before. Words that are
  still on their way make no difference to what it does.
- When Mars listens for a minute of the kitchen's, it gets it only once it's twenty minutes old.
  That the screen shows no more than this before the ending is only tested.
- Nothing that's been said on either planet is changed or taken back. What's on its way when the
  call ends still lands, and only `say` sends anything.
- The two households have always lived the same number of minutes. `wait N` and the chores take
  their full time, or all that's left of the call. What each command costs is only tested.
- A quarrel is mended exactly when the words that answer it land in that relative's quiet moment,
  with the kettle silent, and it stays mended. Your vote changes only by a "keep" or a "let it go"
  that lands while the house is the subject. That the timetable agrees with what's printed, and how
  your own words are understood, are only tested.

## What's only tested
- Every evening has a reachable peace. A test player, who reads only what's printed and says each
  thing once, makes peace on all 999 evenings, even after idling for the first hundred minutes.
- Replies are about the last thing said, habits keep their timings, and Davy is silent while he's out.
- The ending's two evenings hold the same lines from the family, twenty minutes apart.

## The code
src/call.stet keeps the delay, between src/kitchen.stet on Earth and src/game.stet on Mars.
src/evening.stet draws the timetable, and src/story/ has the writing. NOTES.md has the finer rules.
