import ./family
import ./playing { Session, Timed, between, two_evenings }

// Only this file can see inside a Game, so the other tests look through these.
pub fn said_in(game: Game) -> List<Words?> { game.call.said }
pub fn now_in(game: Game) -> Size { game.call.now() }
pub fn home_in(game: Game) -> Habitat { game.home }

test "an answer about the house is taken for one about the mustard" {
  var game = Session(1)
  expect game.enter("say keep").contains("It will land at 17:40.")
  expect not game.enter("wait until 17:59").contains("Kit:")
  expect game.enter("wait 1").contains("> 17:40 Kit: Keep it, it was Dad's. 17:40 Mum: It was!")
}

test "each command takes its time" {
  (typed, length) = each(
    ("say keep", 1),
    ("say Hello, all", 1),
    ("go bunk", 3),
    ("tend", 5),
    ("go bunk; unpack", 9),
    ("go bunk; unpack; unpack; unpack; tend; go bunk", 15),
    ("unpack", 0),
    ("look; look at beans", 0),
    ("say stopwatch", 0),
    ("wait until 21:59; tend", 280),
    ("listen", 3),
    ("wait", 10),
    ("wait 7", 7),
    ("wait until 18:00", 40),
    ("wait 300", 280),
    ("wait 1000000", 0),
    ("sleep", 280),
    ("wait until 17:20", 0),
    ("say", 0),
    ("say 2", 0),
    ("say \"\"", 0),
    ("help", 0),
    ("notes", 0),
    ("recall", 0),
    ("dance", 0),
    ("", 0),
  )

  var game = Session(1)
  _ = game.enter(typed)
  expect game.now() == 20 + length
}

test "nothing can be recalled" {
  var game = Session(1)
  expect game.enter("recall").contains("haven't said anything")
  expect game.enter("say sell; wait 2; undo").contains("54 million kilometres away")
  expect game.enter("wait 40").contains("Kit: Let it go.")
  expect game.enter("recall").contains("They've heard it.")
}

test "the notes and recall agree on the minute when words land" {
  var game = Session(1)
  expect game.enter("say keep; wait until 17:39; notes").contains("On its way, to land at 17:40")
  expect game.enter("recall").contains("342 million kilometres away")
  expect not game.enter("wait 1; notes").contains("On its way")
  expect game.enter("recall").contains("They've heard it.")
}

test "the kitchen is heard while you work" {
  var game = Session(1)
  expect game.enter("tend").contains("17:03 Davy: There's an offer")
  expect game.enter("go store").contains("17:06 Ros: And I say over my dead body")
  expect game.enter("unpack").contains("17:10 Mum: And I can't choose")
}

test "a keepsake gives you something to say, three times" {
  var game = Session(1)
  expect game.enter("say tin").contains("haven't found the words")
  expect game.enter("look at tin").contains("nothing of the kind")
  expect game.enter("look at the greenhouse").contains("Forty feet of runner beans")
  expect game.enter("go bunk; unpack").contains("Now you can SAY TIN")
  expect game.enter("go store; look at tin").contains("You forgot these")
  expect game.enter("say tin to Mum; say the sandwich tin; say").contains("I'm sorry.\" (1 left)")
  expect game.enter("say I couldn't face it so I crept out, I'm sorry").contains("It will land")
  expect game.enter("say tin").contains("as many times as you can mean it")
  expect game.said().count(spoken => spoken == :saying(:tin)) == 3
}

test "you're told of the three tries before they run out" {
  var game = Session(1)
  found = game.enter("go bunk; unpack")
  expect found.contains("You can say it only three times")
  expect game.enter("say tin").contains("(You have two tries left for that.)")
  expect game.enter("say tin").contains("(You have one try left for that.)")
  expect game.enter("say tin").contains("(You have no tries left for that.)")
  expect game.enter("say tin").contains("as many times as you can mean it. [It's 17:32.")
  expect between(game.enter("unpack"), "SAY LETTER", "[It's").contains("only three times")
  expect game.enter("help").contains("only three times")
}

const whole_search =
  "go bunk;unpack;unpack;go store;unpack;unpack;go cupola;unpack;unpack;greenhouse;tend;tend;tend"

fn mentions_a_limit(page: Str) -> Bool {
  ["three times", "tries", "try left"].any(phrase => page.contains(phrase))
}

test "finding a saying gives its limit exactly when a fourth sending would be refused" {
  var game = Session(1), limited = 0, unlimited = 0
  for line in whole_search.split(';') {
    page = game.enter(line)
    (_, some(offer)) = page.cut_text("Now you can SAY ") else continue
    sendings = List.filled_by(4, _ => game.enter("say {offer.cut(':').0}"))
    if sendings[3].starts_with("You say") {
      unlimited += 1
      expect not mentions_a_limit(page) and not sendings.any(sending => mentions_a_limit(sending))
    } else {
      limited += 1
      expect offer.contains("You can say it only three times")
    }
  }

  expect (limited, unlimited) == (6, 1)
}

test "in any order, each sending gives that saying's own count, once, or no count if it has none" (
  sayings: List<Saying>,
) {
  var game = Session(1), sent = Map<Saying, Int>()
  _ = game.enter(whole_search)
  for saying in sayings.first_items(100) {
    page = game.enter("say {saying.name}")
    if not page.starts_with("You say") { continue }
    if saying is :keep | :sell | :sorry | :miss | :drawing {
      expect not mentions_a_limit(page)
      continue
    }

    left = ["two tries", "one try", "no tries"][sent.get(saying) else 0]
    expect page.contains("(You have {left} left for that.)") and page.count("left for that") == 1
    sent.increment(saying)
  }
}

test "every saying but the promises, and every card, can be found with no search" {
  var game = Session(1)
  expect not game.enter("tend; tend").contains("SAY LABEL")
  expect game.enter("tend").contains("SAY LABEL")
  for room in ["bunk", "store", "cupola"] {
    expect game.enter("go {room}; unpack").contains("a card in Dad's handwriting")
    expect not game.enter("unpack").contains("a card in Dad's handwriting")
    expect game.enter("unpack").contains("nothing left here")
  }

  expect Set.of(game.home().sayings())
    == Set.of(Saying.all.filter(saying => saying.gist != :promise))
  expect game.home().cards() == family.Relative.all
}

test "each room and parcel says that there's more to find exactly when there is" {
  var game = Session(1)
  for room in ["bunk", "store", "cupola"] {
    expect game.enter("go {room}").contains("There's more here to UNPACK.")
    expect game.enter("unpack").contains("There's something else underneath.")
    expect game.enter("look").contains("There's more here to UNPACK.")
    last = game.enter("unpack")
    expect last.contains("Now you can SAY") and not last.contains("something else underneath")
    expect not game.enter("look").contains("UNPACK")
  }

  expect game.enter("go greenhouse").contains("You could TEND the beans.")
  expect game.enter("tend; tend").contains("something white down among the oldest stems")
}

test "the notes hold only what you've found and heard" {
  var game = Session(5)
  expect not game.enter("notes").contains("JEAN")
  expect game.enter("go bunk; unpack; wait until 17:32; notes").contains("Began: Not that")
  expect game.enter("wait 1; notes").contains("Proposed during peas.' Began: 17:13 DAVY")
  expect not game.enter("wait until 17:49; notes").contains("funeral")
  expect game.enter("say miss; notes")
    .contains("MUM Now: Not made up yet. Said: \"I kept a chair for Kit at the funeral")
  expect game.enter("notes").contains("On its way, to land at 18:09: \"I miss it")
  expect not game.enter("wait until 18:09; notes").contains("On its way")
}

test "the notes keep every sign of a habit that you've heard, under the right name" {
  var game = Session(5)
  _ = game.enter("go bunk; unpack; go store; unpack; go cupola; unpack; wait until 21:59")
  notes = game.enter("notes")
  ending = between(game.enter("sleep"), "AS THEY HEARD IT", "AFTERWARDS")
  for (heading, next, sign) in [
    ("MUM Now", "DAVY Now", " (Mum tips a trug"),
    ("DAVY Now", "AUNT ROS Now", " (Bishop the dog drops"),
    ("AUNT ROS Now", "[It's", " (Aunt Ros puts the kettle"),
  ] {
    times = ending.split_text(sign).list()[..3].map(before => copy before.last_bytes(5))
    expect between(notes, heading, next).trim().ends_with("Began: {times.join(", ")}")
  }
}

test "reading your notes prints just what notes does, and takes no time" {
  var game = Session(1)
  expect game.enter("read notes") == Session(1).enter("notes")
  expect game.now() == 20
}

test "so does every way of looking at them, in every room" {
  var game = Session(1)
  _ = game.enter("go bunk; unpack; say tin; go {each(habitat.Room.all).name}")
  notes = game.enter("notes")
  for verb in ["read", "look at", "look", "l", "examine", "x", "open"] {
    for noun in ["notes", "my notes", "the NOTES."] {
      expect (verb, noun, game.enter("{verb} {noun}")) == (verb, noun, notes)
    }
  }
}

// The kitchen's tests hold it to these same figures.
test "Dad's cards give the true timings" {
  var game = Session(1)
  cards = game.enter("go bunk; unpack; go store; unpack; go cupola; unpack; look at cards")
  for timing in [
    "soak: 45 min later",
    "anything for the next 10.",
    "walks 20 min. Home 50 min after",
    "drying paws (10 min)",
    "48 min later she has her tea, and is human for 10.",
    "nothing in the 3 before that",
  ] {
    expect cards.contains(timing)
  }
}

test "help's example of timing comes true if you follow it" {
  var game = Session(1)
  help = game.enter("help")
  expect help.contains(
    "To land words at 18:50, say them at 18:30, while you're still hearing 18:10."
  )

  lands = between(help, "To land words at ", ",")
  speak_at = between(help, "say them at ", ",")
  hearing = between(help, "still hearing ", ".")
  expect game.enter("wait until {speak_at}").contains("[It's {speak_at}. You're hearing {hearing}.")
  expect game.enter("say Hello; wait 40").contains("> {lands} Kit: Hello")
}

test "each chore takes as long as help says" {
  (usage, before, chore) = each(
    ("Go to the", "look", "go bunk"),
    ("Take out a keepsake", "go bunk", "unpack"),
    ("Tend the beans", "look", "tend"),
    ("Search this room", "{playing.the_apology}; wait 40", "search"),
  )

  var game = Session(1)
  promised = between(game.enter("{before}; help"), usage, " minutes)")
  start = game.now()
  _ = game.enter(chore)
  expect promised.ends_with("({game.now() - start}")
}

test "a chore that's begun in the last minute is finished before the ending" {
  page = Session(1).enter("go bunk; wait until 21:59; unpack")
  expect between(page, "Now you can SAY TIN", "The line goes quiet").contains("I crept out")
}

test "the ending shows each remark beside what you were answering, and beside what they were" {
  ending = Session(1).enter("say keep; wait until 21:50; say Goodnight, Bishop; sleep")
  yours = between(ending, "AS YOU HEARD IT", "AS THEY HEARD IT")
  theirs = between(ending, "AS THEY HEARD IT", "AFTERWARDS")
  expect yours.contains("do we let it go? > 17:20 Kit: Keep it, it was Dad's. 17:23 Davy:")
  expect theirs.contains("eleven years ago. > 17:40 Kit: Keep it, it was Dad's. 17:40 Mum: It was!")

  expect yours.contains("> 21:50 Kit: Goodnight, Bishop") and not yours.contains("thumps his tail")
  expect theirs.contains("> 22:10 Kit: Goodnight, Bishop 22:10 (The kitchen is dark.")
  expect ending.contains("The mustard is dusted weekly")
  expect ending.contains("You made up with 0 of the 3.")
}

test "the kitchen's verdict and the epilogue both follow your vote, and whom you made up with" {
  (vote, verdict, house_at_peace, house_at_odds) = each(
    (
      "say keep",
      "Kit says keep",
      "The house is kept. It still leaks",
      "The house is kept, and not",
    ),
    (
      "say sell",
      "Kit says let it go",
      "The house is sold, kindly.",
      "The house is sold. The money",
    ),
    ("say miss", "", "The house is never quite decided.", "The offer lapses."),
  )

  var game = Session(5), outcomes = List<Text>(), mended = 0
  _ = game.enter("go bunk; unpack; unpack; go store; unpack; unpack; greenhouse; tend; tend; tend")
  for (apology, if_said, if_not) in [
    ("wait until 18:52; say letter", "You finish the letter.", "Mum says that it was lovely"),
    ("wait until 19:15; say stopwatch", "You time things for Davy", "Davy drives home"),
    ("wait until 19:39; say label", "The first named variety", "Aunt Ros sends a card"),
  ] {
    is_said = each(true, false)
    if is_said {
      _ = game.enter(apology)
      mended += 1
    }

    outcomes.push(if is_said { if_said } else { if_not })
  }

  ending = game.enter("wait until 21:15; {vote}; sleep")
  is_peace = mended == 3
  undecided = if is_peace { "Kit never did say." } else { "One each, and no vote from Kit." }
  expect ending.contains("21:40 Mum: {if verdict.is_empty() { undecided } else { verdict }}")
  expect ending.contains("very polite about the coats") == not is_peace

  afterwards = between(ending, "AFTERWARDS ", " THE END.")
  expect afterwards.starts_with(if is_peace { house_at_peace } else { house_at_odds })
  for outcome in outcomes { expect afterwards.contains(outcome) }
  expect afterwards.ends_with("You have made peace.") == is_peace
  expect afterwards.contains("You made up with {mended} of the 3.") == not is_peace
  expect afterwards.ends_with("again with --evening 5.") == not is_peace
}

test "each happy misunderstanding is remembered once in the epilogue" {
  (trifle, remark, legacy) = each(
    (evening.Trifle.mustard, "keep", "The mustard is dusted weekly"),
    (evening.Trifle.tooth, "sell", "each planet's tooth fairy"),
    (evening.Trifle.spider, "It's yours", "Commander Knees lives"),
    (evening.Trifle.moustache, "miss", "The moustache, with your blessing"),
    (evening.Trifle.smell, "sorry", "your science project"),
    (evening.Trifle.gnome, "keep", "The gnome is moved"),
    (evening.Trifle.recorder, "miss", "second oboe"),
    (evening.Trifle.marrow, "Thank you", "Mr Pruitt is asked in"),
  )

  for number in 1..=10 {
    scene =
      Evening(number).scenes.first_where(scene => scene.subject == :trifle(trifle)) else continue
    twice = "wait until {on_clock(scene.start - 20)}; say {remark}; say {remark}"
    var game = Session(number)
    ending = game.enter("{twice}; sleep")
    expect between(ending, "AFTERWARDS", "THE END").count(legacy) == 1

    // None of these was about the house, so none was a vote.
    expect ending.contains("AFTERWARDS The offer lapses.")
    return
  }

  panic("none of these evenings has the {trifle.name}")
}

test "quitting skips the ending" { expect not Session(1).enter("quit").contains("THE END") }

test "however you play, the two evenings hold the same lines, twenty minutes apart" (
  number: evening.Number,
  commands: List<Command>,
) {
  var game = Game.start(number).0, last_page = Page {}
  for command in commands + [Command.sleep] {
    if game.is_over() or command is :quit { continue }
    said_before = said_in(game)
    last_page = game.play(command)
    expect said_in(game)[..said_before.size] == said_before
  }

  (yours, theirs) = two_evenings(last_page)
  family_at_home = theirs.filter(line => line.minute <= 280 and not line.text.starts_with("Kit:"))
  family_on_mars = yours.filter(line => {
    not line.text.starts_with("Kit:") and not line.text.starts_with("(Your voice")
  })

  expect family_on_mars == family_at_home.map(line => Timed { ..line, minute: line.minute + 20 })

  sent = yours.filter(line => line.text.starts_with("Kit:")).map(line => line.minute + 20)
  expect sent == theirs.filter(line => line.text.starts_with("Kit:")).map(line => line.minute)
  expect sent.size == said_in(game).count(spoken => spoken is not none)
}

test "'sleep until 19:00' doesn't throw the evening away, and the airlock isn't a parcel" {
  var game = Session(1)
  expect not game.enter("sleep until 19:00").contains("THE END")
  expect game.enter("go store; open airlock").contains("careful not to slam")
  expect game.now() == 23
}

test "the opening, the list of sayings and help all say how to vote" {
  var game = Session(1)
  for page in [Session(1).opening, game.enter("say"), game.enter("help")] {
    expect page.contains("SAY KEEP and SAY SELL are how you vote")
  }
}
