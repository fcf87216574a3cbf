// Asking what would make it all right, and the wishes that come back.
import ./playing { Session, between }

test "each question goes three times, and on the mustard it's about the mustard" {
  var game = Session(1)
  for (name, left) in [("davy", "two tries"), ("David", "one try"), ("davy", "no tries")] {
    page = game.enter("ask {name}")
    expect page.starts_with("You say: \"Davy, what would make it all right?\"")
    expect page.contains("(You have {left} left for that.)")
  }

  expect game.enter("ask davy").contains("as many times as you can mean it. [It's 17:23.")
  expect game.enter("ask Aunt Ros").contains(
    "Ros, what would make it all right?\" (It will land at 17:43.) (You have two tries left"
  )

  expect game.enter("wait 40").contains(
    "> 17:40 Kit: Davy, what would make it all right? 17:40 Ros: Nothing would make this mustard"
  )
}

test "any of a relative's names will do" {
  (name, title) = each(
    ("mum", "Mum"),
    ("JEAN", "Mum"),
    ("Gran.", "Mum"),
    ("davy?", "Davy"),
    ("David", "Davy"),
    ("ros", "Aunt Ros"),
    ("Rosalind", "Aunt Ros"),
    ("aunt rosalind", "Aunt Ros"),
  )

  expect Session(1)
    .enter("ask {name}")
    .starts_with("You say: \"{title}, what would make it all right?\" (It will land at 17:40.)")
}

test "any other ask sends nothing, and lists the three" {
  rest = each("", "pip", "mum about the house", "aunt", "aunt mum", "mum to davy", "mum, davy", "2")
  page = Session(1).enter("ask {rest}")
  expect not page.contains("You say") and page.contains("[It's 17:20.")
  for question in ["ask mum \"Mum, what", "ask davy \"Davy, what", "ask ros \"Aunt Ros, what"] {
    expect page.contains(question)
  }
}

test "a question that's typed out shares its tries with ask, and both lists count them" {
  var game = Session(1)
  expect game.enter("ask ros; say Ros, what would make it all right?").contains("one try left")
  expect between(game.enter(each("ask", "say")), "ask ros", "[It's").contains("right?\" (1 left)")
}

test "in somebody else's quiet moment, a question is about that, even if they're at peace" {
  apology = each("wait 1", "say stopwatch")
  page = Session(1).enter("go store; unpack; unpack; wait until 18:32; {apology}; ask mum; wait 40")

  expect page.contains("Kit: Mum, what would make it all right? 18:53 Davy: A dry towel")
}

test "the opening and help explain ask, and that it can follow an apology at once" {
  for page in [Session(1).opening, Session(1).enter("help")] {
    expect page.contains("ASK MUM, ASK DAVY or ASK ROS in their quiet moment")
    expect page.contains("can follow your apology at once: waiting to hear how that went costs")
  }
}
