// The notes: the clues that they gather, and the line that says where you stand with each relative.
import ./habitat { Room }
import ./playing { Session, between, davys_promise_found, stopwatch_found, the_apology }

test "the notes hold only what you've found and heard" {
  var game = Session(5)
  expect not game.enter("notes").contains("JEAN")
  expect game.enter("go bunk; unpack; wait until 17:32; notes").contains("Began: Not that")
  expect game.enter("wait 1; notes").contains("Proposed during peas.' Began: 17:13 DAVY")
  expect not game.enter("wait until 17:49; notes").contains("funeral")
  expect game.enter("say miss; notes")
    .contains("MUM Now: Not made up yet. Said: \"I kept a chair for Kit at the funeral")
  expect game.enter("notes").contains("On its way, to land at 18:09: \"I miss it")
  expect not game.enter("wait until 18:09; notes").contains("On its way")
}

test "the notes keep every sign of a habit that you've heard, under the right name" {
  var game = Session(5)
  _ = game.enter("go bunk; unpack; go store; unpack; go cupola; unpack; wait until 21:59")
  notes = game.enter("notes")
  ending = between(game.enter("sleep"), "AS THEY HEARD IT", "AFTERWARDS")
  for (heading, next, sign) in [
    ("MUM Now", "DAVY Now", " (Mum tips a trug"),
    ("DAVY Now", "AUNT ROS Now", " (Bishop the dog drops"),
    ("AUNT ROS Now", "[It's", " (Aunt Ros puts the kettle"),
  ] {
    times = ending.split_text(sign).list()[..3].map(before => copy before.last_bytes(5))
    expect between(notes, heading, next).trim().ends_with("Began: {times.join(", ")}")
  }
}

test "the notes and recall agree on the minute when words land" {
  var game = Session(1)
  expect game.enter("say keep; wait until 17:39; notes").contains("On its way, to land at 17:40")
  expect game.enter("recall").contains("342 million kilometres away")
  expect not game.enter("wait 1; notes").contains("On its way")
  expect game.enter("recall").contains("They've heard it.")
}

test "reading your notes prints just what notes does, and takes no time" {
  var game = Session(1)
  expect game.enter("read notes") == Session(1).enter("notes")
  expect game.now() == 20
}

test "every way of looking at your notes, in every room, prints just what notes does" {
  var game = Session(1)
  _ = game.enter("go bunk; unpack; say tin; go {each(Room.all).name}")
  notes = game.enter("notes")
  for verb in ["read", "look at", "look", "l", "examine", "x", "open"] {
    for noun in ["notes", "my notes", "the NOTES."] {
      expect (verb, noun, game.enter("{verb} {noun}")) == (verb, noun, notes)
    }
  }
}

const not_made_up = "Not made up yet."
const past_mending = "Past mending tonight."

// Reads the notes after these commands on evening 1, and returns the line directly under each name.
fn lines_after(commands: Str) -> List<Text> {
  notes = Session(1).play("{commands}; notes").text()
  ["MUM", "DAVY", "AUNT ROS"].map(name => between(notes, "{name}\n  Now:    ", "\n"))
}

fn only_davy(line: Str) -> List<Text> { [not_made_up, line, not_made_up] }

test "the Now line is there from the start, with no card, and reading it takes no time" {
  expect lines_after("look") == [not_made_up, not_made_up, not_made_up]
  expect Session(1).enter("notes").contains("[It's 17:20.")
}

test "the Now line gives the minute when a quarrel was mended, and the rest of the notes follow" {
  expect lines_after("{the_apology}; wait until 19:30") == only_davy("Made up at 18:52.")

  davys =
    between(Session(1).enter("{the_apology}; wait until 19:30; notes"), "DAVY Now", "AUNT ROS")
  expect davys.starts_with(": Made up at 18:52. Said: \"Not that I count")
  expect between(davys, "I got the strimmer.\" ", " Card: 'DAVY.")
    .starts_with("Wish: \"Pip getting")
}

test "a second apology doesn't move the Now line's time" {
  expect lines_after(
    "{the_apology}; wait until 19:30; wait until 19:51; say stopwatch; wait until 20:40"
  ) == only_davy("Made up at 18:52.")
}

test "the Now line gives the minute of the apology, and not of the question or the quiet moment" {
  expect lines_after(
    "{stopwatch_found}; wait until 18:32; ask davy; say stopwatch; wait until 19:30"
  ) == only_davy("Made up at 18:53.")
}

test "the Now line adds the minute when they came round, which a second promise doesn't move" {
  expect lines_after(
    "{davys_promise_found}; wait until 19:51; say eyepiece; say eyepiece; wait until 20:40"
  ) == only_davy("Made up at 18:52, and came round at 20:11.")
}

test "the Now line counts a promise in talk about the house, but not one on the marrow" {
  expect lines_after("{davys_promise_found}; wait until 20:01; say eyepiece; wait until 20:41")
    == only_davy("Made up at 18:52, and came round at 20:21.")
  expect lines_after("{davys_promise_found}; wait until 19:35; say eyepiece; wait until 20:40")
    == only_davy("Made up at 18:52.")
}

test "an apology that the kettle drowns makes nothing up" {
  expect lines_after("tend; tend; tend; wait until 18:04; say label; wait until 19:00")
    == [not_made_up, not_made_up, not_made_up]
}

test "the Now line changes in the minute that the news reaches Mars, and no sooner" {
  expect lines_after("{the_apology}; wait until 19:11") == only_davy(not_made_up)
  expect lines_after("{the_apology}; wait until 19:12") == only_davy("Made up at 18:52.")

  promised = "{davys_promise_found}; wait until 19:51; say eyepiece"
  expect lines_after("{promised}; wait until 20:30") == only_davy("Made up at 18:52.")
  expect lines_after("{promised}; wait until 20:31")
    == only_davy("Made up at 18:52, and came round at 20:11.")
}

test "a quarrel is past mending when the saying that answers it has been wasted three times" {
  (said, line) = each(
    ("say stopwatch; say stopwatch; say stopwatch", past_mending),
    ("say stopwatch; say stopwatch", not_made_up),
    ("say stubs; say stubs; say stubs", not_made_up),
    ("say stopwatch; say stubs; say stopwatch", not_made_up),
    ("ask davy; ask davy; ask davy", not_made_up),
  )

  expect lines_after("{stopwatch_found}; {said}; wait until 18:30") == only_davy(line)
}

test "a quarrel is past mending when the kettle has drowned all three tries" {
  expect lines_after("tend; tend; tend; wait until 18:03; say label; say label; say label; wait 40")
    == [not_made_up, not_made_up, past_mending]
}

test "a last try that mends the quarrel is never called past mending, even on its way" {
  sent = "{stopwatch_found}; say stopwatch; say stopwatch; wait until 18:32; say stopwatch"
  expect lines_after("{sent}; wait {each(1..=38)}") == only_davy(not_made_up)
  expect lines_after(sent) == only_davy(not_made_up)
  expect lines_after("{sent}; wait until 19:30") == only_davy("Made up at 18:52.")
}

test "the notes don't give away that a last try will miss, until it's heard to" {
  sent = "{stopwatch_found}; say stopwatch; say stopwatch; wait until 18:31; say stopwatch"
  expect lines_after(sent) == only_davy(not_made_up)
  expect lines_after("{sent}; wait until 19:10") == only_davy(not_made_up)
  expect lines_after("{sent}; wait until 19:11") == only_davy(past_mending)
}

test "a quarrel is past mending when the last quiet moment is over" {
  expect lines_after("wait until 21:28") == [past_mending, not_made_up, past_mending]
  expect lines_after("wait until 21:28; wait until 21:55")
    == [past_mending, past_mending, past_mending]
}

// Davy's last quiet moment is from 21:20 until 21:30.
test "the notes wait to hear the last quiet moment end, and count an apology in its last minute" {
  expect lines_after("wait until 21:49")[1] == not_made_up
  expect lines_after("wait until 21:50")[1] == past_mending

  sent = "{stopwatch_found}; wait until 21:09; say stopwatch"
  expect lines_after("{sent}; wait until 21:48")[1] == not_made_up
  expect lines_after("{sent}; wait until {each("21:49", "21:59")}")[1] == "Made up at 21:29."
}

test "help says that the notes show where you stand" {
  expect Session(1).enter("help").contains("notes See where you stand with each of them")
}
