// Asking what would make it all right, and the wishes that come back.
import ./habitat { Room }
import ./playing { Session, between, landmarks, stopwatch_found, the_apology }
import ./story/wishing { wish_line }
import ./wishes { Wish }
import ./words { plain_words }

const davys_wish = "Pip getting a night in the loft"

fn names_a_wish(page: Str) -> Bool { Wish.all.any(wish => page.contains(wish_line(wish).words)) }

test "each question goes three times, and on the mustard it's about the mustard" {
  var game = Session(1)
  for (name, left) in [("davy", "two tries"), ("David", "one try"), ("davy", "no tries")] {
    page = game.enter("ask {name}")
    expect page.starts_with("You say: \"Davy, what would make it all right?\"")
    expect page.contains("(You have {left} left for that.)")
  }

  expect game.enter("ask davy").contains("as many times as you can mean it. [It's 17:23.")
  expect game.enter("ask Aunt Ros").contains(
    "Ros, what would make it all right?\" (It will land at 17:43.) (You have two tries left"
  )

  expect game.enter("wait 40").contains(
    "> 17:40 Kit: Davy, what would make it all right? 17:40 Ros: Nothing would make this mustard"
  )

  expect not names_a_wish(game.enter("sleep"))
}

test "ask takes any of a relative's names" {
  (name, title) = each(
    ("mum", "Mum"),
    ("JEAN", "Mum"),
    ("Gran.", "Mum"),
    ("davy?", "Davy"),
    ("David", "Davy"),
    ("ros", "Aunt Ros"),
    ("Rosalind", "Aunt Ros"),
    ("aunt rosalind", "Aunt Ros"),
  )

  expect Session(1)
    .enter("ask {name}")
    .starts_with("You say: \"{title}, what would make it all right?\" (It will land at 17:40.)")
}

test "an ask with anything but one relative's name sends nothing, and lists the three questions" {
  rest = each("", "pip", "mum about the house", "aunt", "aunt mum", "mum to davy", "mum, davy", "2")
  page = Session(1).enter("ask {rest}")
  expect not page.contains("You say") and page.contains("[It's 17:20.")
  for question in ["ask mum \"Mum, what", "ask davy \"Davy, what", "ask ros \"Aunt Ros, what"] {
    expect page.contains(question)
  }
}

test "a question that's typed out shares its tries with ask, and both lists count them" {
  var game = Session(1)
  expect game.enter("ask ros; say Ros, what would make it all right?").contains("one try left")
  expect between(game.enter(each("ask", "say")), "ask ros", "[It's").contains("right?\" (1 left)")
}

test "in somebody else's quiet moment, a question is about that, even if they're at peace" {
  apology = each("wait 1", "say stopwatch")
  page = Session(1).enter("{stopwatch_found}; wait until 18:32; {apology}; ask mum; wait 40")

  expect page.contains("Kit: Mum, what would make it all right? 18:53 Davy: A dry towel")
}

test "the opening and help explain ask, and that it can follow an apology at once" {
  for page in [Session(1).opening, Session(1).enter("help")] {
    expect page.contains("ASK MUM, ASK DAVY or ASK ROS in their quiet moment")
    expect page.contains("can follow your apology at once: waiting to hear how that went costs")
  }
}

test "a question a minute behind the apology gets the wish, which takes twenty minutes to come" {
  var game = Session(1)
  page = game.enter("{the_apology}; wait until 19:12")
  expect page.contains("18:52 Davy: You hang on to it for me.") and not names_a_wish(page)
  expect not names_a_wish(game.enter("notes"))
  expect game.enter("wait 1").contains("18:53 Davy: {davys_wish}")
  expect between(game.enter("notes"), "DAVY Now", "AUNT ROS").contains("Wish: \"{davys_wish}")
}

test "a question ahead of the apology gets no wish, until it's asked again" {
  var game = Session(1)
  page =
    game.enter("{stopwatch_found}; wait until 18:32; ask davy; say stopwatch; wait until 19:30")

  expect page.contains("18:52 Davy: Nice of you to ask. There's something to put right first")
  expect page.contains("18:53 Davy: You hang on to it for me.") and not names_a_wish(page)
  expect game.enter("wait until 19:51; ask davy; wait 40").contains("20:11 Davy: {davys_wish}")
}

test "the notes have a wish once, however often it's named, and without that relative's card" {
  notes = Session(1)
    .enter("tend; tend; tend; wait until 18:06; say label; ask ros; ask ros; wait 45; notes")

  expect names_a_wish(between(notes, "AUNT ROS", "Card: Dad timed")) and notes.count("Wish:") == 1
}

test "each wish points to its room by something that only that room shows, and names no room" {
  wish = each(Wish.all)
  told = plain_words(wish_line(wish).words)
  for room in Room.all {
    shown = plain_words(Session(1).enter("go {room.name}; look"))
    expect landmarks.any(thing => told.has(thing) and shown.has(thing)) == (room == wish.room)
    expect not wish_line(wish).words.lower_ascii().contains(room.name)
  }
}

test "say sends a question by its name" {
  page = Session(1).enter("say ask mum")
  expect page.starts_with("You say: \"Mum, what would make it all right?\"")
  expect page.contains("(You have two tries left for that.)")
}
