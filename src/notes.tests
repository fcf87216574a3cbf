// The line in the notes that says where you stand with each of them.
import ./command
import ./game { Game }
import ./playing { Session, between, davys_promise_found, the_apology }

const not_yet = "Not made up yet."

const stopwatch_found = "go store; unpack; unpack"

// Reads the notes, and returns what's on the line directly under each name.
fn Game.now_lines(edit self) -> List<Text> {
  notes = @play(command.parse("notes")).text()
  ["MUM", "DAVY", "AUNT ROS"].map(name => between(notes, "{name}\n  Now:    ", "\n"))
}

// Mum's line, Davy's and Ros's, after these commands on evening 1.
fn lines_after(commands: Str) -> List<Text> {
  var game = Game.start(1).0
  for line in commands.split(';') { _ = game.play(command.parse(line)) }
  game.now_lines()
}

fn only_davy(line: Str) -> List<Text> { [not_yet, line, not_yet] }

test "the line is there from the start, with no card, and reading it takes no time" {
  expect lines_after("look") == [not_yet, not_yet, not_yet]
  expect Session(1).enter("notes").contains("[It's 17:20.")
}

test "it gives the minute when a quarrel was mended, and the rest of the notes follow" {
  expect lines_after("{the_apology}; wait until 19:30") == only_davy("Made up at 18:52.")

  davys =
    between(Session(1).enter("{the_apology}; wait until 19:30; notes"), "DAVY Now", "AUNT ROS")
  expect davys.starts_with(": Made up at 18:52. Said: \"Not that I count")
  expect between(davys, "I got the strimmer.\" ", " Card: 'DAVY.")
    .starts_with("Wish: \"Pip getting")
}

test "a second apology doesn't move it" {
  expect lines_after(
    "{the_apology}; wait until 19:30; wait until 19:51; say stopwatch; wait until 20:40"
  ) == only_davy("Made up at 18:52.")
}

test "it's the minute of the apology, and not of the question or the quiet moment" {
  expect lines_after(
    "{stopwatch_found}; wait until 18:32; ask davy; say stopwatch; wait until 19:30"
  ) == only_davy("Made up at 18:53.")
}

test "it adds the minute when they came round, which a second promise doesn't move" {
  expect lines_after(
    "{davys_promise_found}; wait until 19:51; say eyepiece; say eyepiece; wait until 20:40"
  ) == only_davy("Made up at 18:52, and came round at 20:11.")
}

test "a promise counts in talk about the house too, but not on the marrow" {
  expect lines_after("{davys_promise_found}; wait until 20:01; say eyepiece; wait until 20:41")
    == only_davy("Made up at 18:52, and came round at 20:21.")
  expect lines_after("{davys_promise_found}; wait until 19:35; say eyepiece; wait until 20:40")
    == only_davy("Made up at 18:52.")
}

test "an apology that the kettle drowns makes nothing up" {
  expect lines_after("tend; tend; tend; wait until 18:04; say label; wait until 19:00")
    == [not_yet, not_yet, not_yet]
}

test "the line changes in the minute that the news reaches Mars, and no sooner" {
  expect lines_after("{the_apology}; wait until 19:11") == only_davy(not_yet)
  expect lines_after("{the_apology}; wait until 19:12") == only_davy("Made up at 18:52.")

  promised = "{davys_promise_found}; wait until 19:51; say eyepiece"
  expect lines_after("{promised}; wait until 20:30") == only_davy("Made up at 18:52.")
  expect lines_after("{promised}; wait until 20:31")
    == only_davy("Made up at 18:52, and came round at 20:11.")
}

test "help says that the notes show where you stand" {
  expect Session(1).enter("help").contains("notes See where you stand with each of them")
}
