// That help says what a player needs, and that it's true.
import ./playing { Session, between, the_apology }

test "help's example of timing comes true if you follow it" {
  var game = Session(1)
  help = game.enter("help")
  expect help.contains(
    "To land words at 18:50, say them at 18:30, while you're still hearing 18:10."
  )

  lands = between(help, "To land words at ", ",")
  speak_at = between(help, "say them at ", ",")
  hearing = between(help, "still hearing ", ".")
  expect game.enter("wait until {speak_at}").contains("[It's {speak_at}. You're hearing {hearing}.")
  expect game.enter("say Hello; wait 40").contains("> {lands} Kit: Hello")
}

test "each chore takes as long as help says" {
  (usage, before, chore) = each(
    ("Go to the", "look", "go bunk"),
    ("Take out a keepsake", "go bunk", "unpack"),
    ("Tend the beans", "look", "tend"),
    ("Search this room", "{the_apology}; wait 40", "search"),
  )

  var game = Session(1)
  promised = between(game.enter("{before}; help"), usage, " minutes)")
  start = game.now()
  _ = game.enter(chore)
  expect promised.ends_with("({game.now() - start}")
}

test "the opening, the list of sayings and help all say how to vote" {
  var game = Session(1)
  for page in [Session(1).opening, game.enter("say"), game.enter("help")] {
    expect page.contains("SAY KEEP and SAY SELL are how you vote")
  }
}
