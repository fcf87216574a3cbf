import ./family

// Plays the commands, and returns what the last of them printed, without its wrapping.
fn Game.enter(edit self, commands: Str) -> Text {
  var page = Page {}
  for line in commands.split(';') { page = @play(command.parse(line)) }
  page.text().words().list().join(" ")
}

fn first_evening() -> Game { Game.start(1).0 }

test "an answer about the house is taken for one about the mustard" {
  var game = first_evening()
  expect game.enter("say keep").contains("It will land at 17:40.")
  expect not game.enter("wait until 17:59").contains("Kit:")
  expect game.enter("wait 1").contains("> 17:40 Kit: Keep it, it was Dad's. 17:40 Mum: It was!")
}

test "each command takes its time" {
  (typed, length) = each(
    ("say keep", 1),
    ("say Hello, all", 1),
    ("go bunk", 3),
    ("tend", 5),
    ("go bunk; unpack", 9),
    ("go bunk; unpack; unpack; unpack; tend; go bunk", 15),
    ("unpack", 0),
    ("look; look at beans", 0),
    ("say stopwatch", 0),
    ("wait until 21:59; tend", 280),
    ("listen", 3),
    ("wait", 10),
    ("wait 7", 7),
    ("wait until 18:00", 40),
    ("wait 1000000", 280),
    ("sleep", 280),
    ("wait until 17:20", 0),
    ("say", 0),
    ("say 2", 0),
    ("say \"\"", 0),
    ("help", 0),
    ("recall", 0),
    ("dance", 0),
    ("", 0),
  )

  var game = first_evening()
  _ = game.enter(typed)
  expect game.call.now() == 20 + length
}

test "a saying can be named or typed out, and other words go as they are" {
  var game = first_evening()
  _ = game.enter("say SELL; say keep it it was dads; \"Keep the house.\"")
  expect game.call.said[20] == :saying(:sell)
  expect game.call.said[21] == :saying(:keep)
  expect game.call.said[22] == :own("Keep the house.")
}

test "nothing can be recalled" {
  var game = first_evening()
  expect game.enter("recall").contains("haven't said anything")
  expect game.enter("say sell; wait 2; undo").contains("54 million kilometres away")
  expect game.enter("wait 40").contains("Kit: Let it go.")
  expect game.enter("recall").contains("They've heard it.")
}

test "the kitchen is heard while you work" {
  var game = first_evening()
  expect game.enter("tend").contains("17:03 Davy: There's an offer")
  expect game.enter("go store").contains("17:06 Ros: And I say over my dead body")
  expect game.enter("unpack").contains("17:10 Mum: And I can't choose")
}

test "a keepsake gives you something to say, three times" {
  var game = first_evening()
  expect game.enter("say tin").contains("haven't found the words")
  expect game.enter("look at tin").contains("nothing of the kind")
  expect game.enter("go bunk; unpack").contains("Now you can SAY TIN")
  expect game.enter("go store; look at tin").contains("You forgot these")
  expect game.enter("say tin; say the sandwich tin; say").contains("I'm sorry.\" (1 left)")
  expect game.enter("say I couldn't face it so I crept out, I'm sorry").contains("It will land")
  expect game.enter("say tin").contains("as many times as you can mean it")
  expect game.call.said.count(spoken => spoken == :saying(:tin)) == 3
}

test "every saying and every card can be found" {
  var game = first_evening()
  expect not game.enter("tend; tend").contains("SAY LABEL")
  expect game.enter("tend").contains("SAY LABEL")
  for room in ["bunk", "store", "cupola"] {
    expect game.enter("go {room}; unpack").contains("a card in Dad's handwriting")
    expect not game.enter("unpack").contains("a card in Dad's handwriting")
    expect game.enter("unpack").contains("nothing left here")
  }

  expect Set.of(game.home.sayings()) == Set.of(Saying.all)
  expect game.home.cards() == family.Relative.all
}
