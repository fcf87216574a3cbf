#!/bin/sh
# Plays the built program, $PROGRAM, through a pipe. It runs in an empty folder.
set -eu

expect_text() {
  grep -qF -- "$1" out || { echo "expected '$1', but got: $(tail -n 40 out | cut -c 1-200)"; exit 1; }
}

printf 'say keep\nwait 40\n' | "$PROGRAM" --evening 1 > out
expect_text "> 17:40  Kit: Keep it, it was Dad's."
expect_text 'The mustard is lifted onto the mantelpiece'

# A whole evening, played to a peace. The habits' signs come at 18:27, 18:45 and 19:11.
"$PROGRAM" --evening 5 > out <<'END'
go bunk
unpack
unpack
go store
unpack
unpack
go greenhouse
tend
tend
tend
wait until 18:52
say letter
wait until 19:15
say stopwatch
wait until 19:39
say label
wait until 21:15
say sell
sleep
END
expect_text 'THE EVENING AS YOU HEARD IT'
expect_text 'THE EVENING AS THEY HEARD IT'
expect_text 'The house is sold, kindly.'
expect_text 'You have made peace.'
if grep -q '.\{79\}' out; then echo 'a line is too wide for a terminal'; exit 1; fi

# The second act, played to the best ending.
"$PROGRAM" --evening 1 > out <<'END'
go bunk
unpack
go store
unpack
unpack
go greenhouse
tend
tend
tend
wait until 18:32
say stopwatch
ask davy
wait until 18:57
say tin
ask mum
wait until 19:13
go cupola
search
wait until 19:24
say label
ask ros
wait until 19:38
go bunk
search
wait until 19:51
say eyepiece
wait until 20:05
go store
search
wait until 20:15
say rota
notes
wait until 20:37
say latchkey
sleep
END
expect_text '  Now:    Made up at 18:52.'
expect_text 'The house is never quite decided.'
expect_text 'All three came round.'
expect_text 'You have made peace. THE END.'
if grep -q '.\{79\}' out; then echo 'a line is too wide for a terminal'; exit 1; fi

# Bytes that aren't text, a speech of three megabytes, and a great many commands that take no time.
{
  printf 'say \377\376 mustard \033[2J\n'
  printf 'say '
  yes go | head -n 1000000 | tr '\n' ' '
  echo
  yes dance | head -n 100000
  echo sleep
} | "$PROGRAM" --evening 1 > out
expect_text 'THE END.'
if grep -q "$(printf '\033')" out; then echo 'an escape was printed'; exit 1; fi

# A speech as long, about keeping the house, that lands in the vote.
{
  printf 'wait until 21:12\nsay '
  yes 'keep it.' | head -n 350000 | tr '\n' ' '
  printf '\nread notes\nsleep\n'
} | "$PROGRAM" --evening 1 > out
expect_text "That won't count as a vote."
expect_text "21:32  Mum: I shan't guess at that"
expect_text 'The offer lapses.'

# An ask and a search as long, and a sell that's padded out before its buyer.
{
  for verb in ask search; do
    printf '%s ' "$verb"
    yes mum | head -n 750000 | tr '\n' ' '
    echo
  done
  printf 'wait until 21:12\nsay sell '
  yes the | head -n 750000 | tr '\n' ' '
  printf 'house to Davy\nsleep\n'
} | "$PROGRAM" --evening 1 > out
expect_text "There's one question, and three people"
expect_text 'Search for what?'
expect_text 'The offer lapses.'

# As long again: a search that names its room first, an addressed keepsake, and a vote.
{
  for start in 'search cupola' 'say Davy, stopwatch' 'wait until 21:12\nsay to Aunt Ros: sell'; do
    printf '%b ' "$start"
    yes the | head -n 750000 | tr '\n' ' '
    echo
  done
  echo sleep
} | "$PROGRAM" --evening 1 > out
expect_text 'SEARCH, by itself,'
expect_text "You haven't found the words for that yet."
expect_text 'The house is sold.'

"$PROGRAM" --help > out
expect_text usage

# Output that can't be written is an error, reported under the program's plain name.
status=0
"$PROGRAM" < /dev/null > /dev/full 2> out || status=$?
[ "$status" = 1 ] || { echo "a full disk gave status $status"; exit 1; }
expect_text 'when-this-reaches-you: "standard output": the disk is full'
