// The clock and the delay, as the player meets them.
import ./playing { Session }

// Only this file can see inside a Game, so the other tests look through these.
pub fn said_in(game: Game) -> List<Words?> { game.call.said }
pub fn now_in(game: Game) -> Size { game.call.now() }
pub fn home_in(game: Game) -> Habitat { game.home }

test "an answer about the house is taken for one about the mustard" {
  var game = Session(1)
  expect game.enter("say keep").contains("It will land at 17:40.")
  expect not game.enter("wait until 17:59").contains("Kit:")
  expect game.enter("wait 1").contains("> 17:40 Kit: Keep it, it was Dad's. 17:40 Mum: It was!")
}

test "each command takes its time" {
  (typed, length) = each(
    ("say keep", 1),
    ("say Hello, all", 1),
    ("go bunk", 3),
    ("tend", 5),
    ("go bunk; unpack", 9),
    ("go bunk; unpack; unpack; unpack; tend; go bunk", 15),
    ("unpack", 0),
    ("look; look at beans", 0),
    ("say stopwatch", 0),
    ("wait until 21:59; tend", 280),
    ("listen", 3),
    ("wait", 10),
    ("wait 7", 7),
    ("wait until 18:00", 40),
    ("wait 300", 280),
    ("wait 1000000", 0),
    ("sleep", 280),
    ("wait until 17:20", 0),
    ("say", 0),
    ("say 2", 0),
    ("say \"\"", 0),
    ("help", 0),
    ("notes", 0),
    ("recall", 0),
    ("dance", 0),
    ("", 0),
  )

  var game = Session(1)
  _ = game.enter(typed)
  expect game.now() == 20 + length
}

test "nothing can be recalled" {
  var game = Session(1)
  expect game.enter("recall").contains("haven't said anything")
  expect game.enter("say sell; wait 2; undo").contains("54 million kilometres away")
  expect game.enter("wait 40").contains("Kit: Let it go.")
  expect game.enter("recall").contains("They've heard it.")
}

test "the kitchen is heard while you work" {
  var game = Session(1)
  expect game.enter("tend").contains("17:03 Davy: There's an offer")
  expect game.enter("go store").contains("17:06 Ros: And I say over my dead body")
  expect game.enter("unpack").contains("17:10 Mum: And I can't choose")
}
