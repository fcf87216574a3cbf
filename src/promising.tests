// Promises, and what comes of them at the vote and afterwards.
import ./playing { Session, davys_promise_found }

test "a promise brings Davy round in his quiet moment, or in talk about the house" {
  (sent, lands) = each(("19:51", "20:11"), ("20:05", "20:25"))
  ending = Session(1).enter(
    "{davys_promise_found}; wait until {sent}; say eyepiece; wait until 21:12; say keep; sleep"
  )

  expect ending.contains("{lands} (Davy has come round.")
  expect ending.contains("AFTERWARDS The house is kept")
  expect ending.contains("You made up with 1 of the 3.")
}

test "it doesn't on a trifle, or while he's out, or from half past nine" {
  var game = Session(1)
  _ = game.enter(davys_promise_found)
  for sent in ["19:35", "20:50", "21:10"] { _ = game.enter("wait until {sent}; say eyepiece") }

  ending = game.enter("sleep")
  expect ending.contains("19:55 Mum: That's a lot to promise for a marrow")
  expect ending.contains("21:10 Mum: That's a handsome promise about the house")
  expect ending.contains("21:30 Mum: It's too late for promises now")
  expect ending.contains("21:32 Davy: Sell. I'm sorry, but sell.")
  expect ending.contains("AFTERWARDS The offer lapses.") and not ending.contains("come round")
}

test "a promise that missed him isn't taken for a repeat when he's back" {
  ending = Session(1).enter(
    "{davys_promise_found}; wait until 20:58; say eyepiece; say eyepiece; say eyepiece; sleep"
  )

  expect ending.contains("21:19 Pip: Kit's still going on about the house.")
  expect ending.contains("21:20 (Davy has come round.")
}

test "help gives search, and where promises count" {
  help = Session(1).enter("help")
  expect help.contains("search Search this room")
  expect help.contains(
    "It brings them round if it lands in their quiet moment, or in talk about the house before "
      + "21:30 while they're in the kitchen. The kettle must be silent."
  )
}
