// Promises, and what comes of them at the vote and afterwards.
import ./playing { Session, between, davys_promise_found }

test "a promise brings Davy round in his quiet moment, or in talk about the house" {
  (sent, lands) = each(("19:51", "20:11"), ("20:05", "20:25"))
  ending = Session(1).enter(
    "{davys_promise_found}; wait until {sent}; say eyepiece; wait until 21:12; say keep; sleep"
  )

  expect ending.contains("{lands} (Davy has come round.")
  for stale in ["Sell. I'm sorry, but sell.", "One each", "two to one"] {
    expect not ending.contains(stale)
  }

  expect between(ending, "AFTERWARDS ", " There was a way")
    == "The house is kept, and not everybody comes to it. "
      + "Mum says that it was lovely to hear from you. There was a moment, over the peas. "
      + "You time things for Davy now. A Martian sunset, he tells people, is two hours of blue. "
      + "Aunt Ros sends a card at Christmas, signed in full. She was nearly human over her tea. "
      + "The eyepiece comes home, as promised. The loft is Pip's observatory now, and Davy holds her "
      + "up by the pyjamas. The beans got nothing from you tonight, and don't bring it up. "
      + "You made up with 1 of the 3."
}

test "a promise doesn't bring Davy round on a trifle, or while he's out, or from half past nine" {
  var game = Session(1)
  _ = game.enter(davys_promise_found)
  for sent in ["19:35", "20:50", "21:10"] { _ = game.enter("wait until {sent}; say eyepiece") }

  ending = game.enter("sleep")
  expect ending.contains("19:55 Mum: That's a lot to promise for a marrow")
  expect ending.contains("21:10 Mum: That's a handsome promise about the house")
  expect ending.contains("21:30 Mum: It's too late for promises now")
  expect ending.contains("21:32 Davy: Sell. I'm sorry, but sell.")
  expect ending.contains("AFTERWARDS The offer lapses.") and not ending.contains("come round")
  expect not between(ending, "AFTERWARDS", "THE END").contains("promise")
}

test "a promise that missed Davy isn't taken for a repeat when he's back" {
  ending = Session(1).enter(
    "{davys_promise_found}; wait until 20:58; say eyepiece; say eyepiece; say eyepiece; sleep"
  )

  expect ending.contains("21:19 Pip: Kit's still going on about the house.")
  expect ending.contains("21:20 (Davy has come round.")
}

test "help gives search, and where promises count" {
  help = Session(1).enter("help")
  expect help.contains("search Search this room")
  expect help.contains(
    "It brings them round if it lands in their quiet moment, or in talk about the house before "
      + "21:30 while they're in the kitchen. The kettle must be silent."
  )
}

data Plan { mum: Bool, davy: Bool, ros: Bool }

fn Plan.count(self) -> Int { [@mum, @davy, @ros].count(is_promised => is_promised) }

fn each_plan() -> Plan {
  Plan { mum: each(true, false), davy: each(true, false), ros: each(true, false) }
}

// Plays evening 1 to its end, with the promises in the plan. If there's to be no peace, somebody
// who gets no promise gets no apology either.
fn play(plan: Plan, is_peace: Bool, vote: Str) -> Text {
  var game = Session(1)
  _ = game.enter("go bunk; unpack; go store; unpack; unpack; go greenhouse; tend; tend; tend")
  for (is_made, commands) in [
    (plan.davy or is_peace, "wait until 18:32; say stopwatch; ask davy"),
    (plan.mum or is_peace, "wait until 18:57; say tin; ask mum"),
    (true, "wait until 19:13; go cupola; search"),
    (plan.ros or is_peace, "wait until 19:24; say label; ask ros"),
    (true, "wait until 19:38; go bunk; search"),
    (plan.davy, "wait until 19:51; say eyepiece"),
    (true, "wait until 20:05; go store; search"),
    (plan.mum, "wait until 20:15; say rota"),
    (plan.ros, "wait until 20:37; say latchkey"),
  ] {
    if is_made { _ = game.enter(commands) }
  }

  game.enter("wait until 21:12; say {vote}; sleep")
}

test "at the vote, each who has come round says so, and every count is true" {
  (plan, is_peace, vote) = (each_plan(), each(true, false), each("keep", "sell", "miss"))
  theirs = between(play(plan, is_peace, vote), "AS THEY HEARD IT", "AFTERWARDS")
  voting = between(theirs, "21:30 Mum: Half past nine.", "The light goes off.")
  expect voting.starts_with(" Phones down. I've come round") == plan.mum
  expect voting.contains("21:32 Davy: I've come round. Whatever Kit says") == plan.davy
  expect voting.contains("21:32 Davy: Sell.") == not plan.davy
  expect voting.contains("21:35 Ros: I have come round") == plan.ros
  expect voting.contains("21:35 Ros: Keep.") == not plan.ros

  hands = [vote, if plan.davy { vote } else { "sell" }, if plan.ros { vote } else { "keep" }]
  with_kit = if vote == "miss" { 0 } else { hands.count(hand => hand == vote) }
  for (claimed, is_true) in [
    ("One each", not plan.davy and not plan.ros),
    ("Ros for keeping", not plan.ros),
    ("Davy for selling", not plan.davy),
    ("Davy goes with you", plan.davy),
    ("Ros goes with you", plan.ros),
    ("both go with you", plan.davy and plan.ros),
    ("two to one", with_kit == 2),
    ("three to none", with_kit == 3),
    ("so say all of us", with_kit == 3 and plan.mum),
  ] {
    expect (claimed, voting.contains(claimed) and not is_true) == (claimed, false)
  }

  expect voting.contains("21:40 Mum: Kit says keep") == (vote == "keep")
  expect voting.contains("21:40 Mum: Kit says let it go") == (vote == "sell")
  expect voting.contains("To Kit, who asked.") == (plan.count() == 3)
}

test "the epilogue has each promise that brought somebody round, as fits the house" {
  (plan, is_peace) = (each_plan(), each(true, false))
  (vote, house, mums, davys, ross) = each(
    ("keep", "The house is kept", "goes round the house", "Pip's observatory", "lets herself in"),
    ("sell", "The house is sold", "go to Mum's flat", "The new people lend", "Mum's new door"),
    ("miss", "", "the house is waiting", "is still theirs", "Whichever door"),
  )

  afterwards = between(play(plan, is_peace, vote), "AFTERWARDS ", " THE END.")
  has_peace = is_peace or plan.count() == 3
  undecided = if has_peace { "The house is never quite decided." } else { "The offer lapses." }
  expect afterwards.starts_with(if house.is_empty() { undecided } else { house })
  expect Plan {
    mum: afterwards.contains(mums),
    davy: afterwards.contains(davys),
    ros: afterwards.contains(ross),
  } == plan

  expect afterwards.count("promised") == plan.count()

  expect afterwards.contains("All three came round.") == (plan.count() == 3)
  expect afterwards.ends_with("You have made peace.") == has_peace
  tally = ["none", "one", "two", "three"][plan.count()]
  expect afterwards.contains(
    "Of the three, {tally} came round about the house. All three could have"
  ) == (has_peace and plan.count() < 3)
}
