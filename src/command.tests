// The other names of the commands. The tests of `parse` alone are beside it.
import ./playing { Session }

test "another name for say, notes or help prints the same page, and takes no time" {
  (other, usual) =
    each(("i", "say"), ("inventory", "say"), ("clues", "notes"), ("hint", "notes"), ("?", "help"))

  page = Session(1).enter(other)
  expect page == Session(1).enter(usual) and page.contains("[It's 17:20.")
}

test "send is another name for say, and cancel, unsend and unsay are others for recall" {
  var game = Session(1)
  expect game.enter("send keep").starts_with("You say: \"Keep it, it was Dad's.\"")
  for verb in ["cancel", "unsend", "unsay"] {
    expect game.enter(verb)
      .starts_with("It's 18 million kilometres away, and nothing can catch it up. [It's 17:21.")
  }
}

test "climb, walk and enter are other names for go, and 'wait till' is another for 'wait until'" {
  var game = Session(1)
  for (typed, room, now) in [
    ("climb up to the cupola", "CUPOLA.", "17:23"),
    ("walk to bunk", "BUNK.", "17:26"),
    ("enter store", "STORE.", "17:29"),
  ] {
    page = game.enter(typed)
    expect page.contains("{room} ") and page.contains("[It's {now}.")
    expect game.enter("look").starts_with(room)
  }

  expect game.enter("wait till 6.30").contains("[It's 18:30.")
  expect game.enter("wait until 18:00").starts_with("It's 18:30 already. [It's 18:30.")
}
