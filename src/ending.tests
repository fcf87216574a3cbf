// The ending: the two evenings, the verdict and the epilogue.
import ./command { Command }
import ./evening { Evening }
import ./game { Game, said_in }
import ./minutes { on_clock }
import ./page { Page }
import ./playing { Session, Timed, between, two_evenings }

test "the ending shows each remark beside what you were answering, and beside what they were" {
  ending = Session(1).enter("say keep; wait until 21:50; say Goodnight, Bishop; sleep")
  yours = between(ending, "AS YOU HEARD IT", "AS THEY HEARD IT")
  theirs = between(ending, "AS THEY HEARD IT", "AFTERWARDS")
  expect yours.contains("do we let it go? > 17:20 Kit: Keep it, it was Dad's. 17:23 Davy:")
  expect theirs.contains("eleven years ago. > 17:40 Kit: Keep it, it was Dad's. 17:40 Mum: It was!")

  expect yours.contains("> 21:50 Kit: Goodnight, Bishop") and not yours.contains("thumps his tail")
  expect theirs.contains("> 22:10 Kit: Goodnight, Bishop 22:10 (The kitchen is dark.")
  expect ending.contains("The mustard is dusted weekly")
  expect ending.contains("You made up with 0 of the 3.")
}

test "however you play, the two evenings hold the same lines, twenty minutes apart" (
  number: evening.Number,
  commands: List<Command>,
) {
  var game = Game.start(number).0, last_page = Page {}
  for command in commands + [Command.sleep] {
    if game.is_over() or command is :quit { continue }
    said_before = said_in(game)
    last_page = game.play(command)
    expect said_in(game)[..said_before.size] == said_before
  }

  (yours, theirs) = two_evenings(last_page)
  family_at_home = theirs.filter(line => line.minute <= 280 and not line.text.starts_with("Kit:"))
  family_on_mars = yours.filter(line => {
    not line.text.starts_with("Kit:") and not line.text.starts_with("(Your voice")
  })

  expect family_on_mars == family_at_home.map(line => Timed { ..line, minute: line.minute + 20 })

  sent = yours.filter(line => line.text.starts_with("Kit:")).map(line => line.minute + 20)
  expect sent == theirs.filter(line => line.text.starts_with("Kit:")).map(line => line.minute)
  expect sent.size == said_in(game).count(spoken => spoken is not none)
}

test "the kitchen's verdict and the epilogue both follow your vote, and whom you made up with" {
  (vote, verdict, house_at_peace, house_at_odds) = each(
    (
      "say keep",
      "Kit says keep",
      "The house is kept. It still leaks",
      "The house is kept, and not",
    ),
    (
      "say sell",
      "Kit says let it go",
      "The house is sold, kindly.",
      "The house is sold. The money",
    ),
    ("say miss", "", "The house is never quite decided.", "The offer lapses."),
  )

  var game = Session(5), outcomes = List<Text>(), mended = 0
  _ = game.enter("go bunk; unpack; unpack; go store; unpack; unpack; greenhouse; tend; tend; tend")
  for (apology, if_said, if_not) in [
    ("wait until 18:52; say letter", "You finish the letter.", "Mum says that it was lovely"),
    ("wait until 19:15; say stopwatch", "You time things for Davy", "Davy drives home"),
    ("wait until 19:39; say label", "The first named variety", "Aunt Ros sends a card"),
  ] {
    is_said = each(true, false)
    if is_said {
      _ = game.enter(apology)
      mended += 1
    }

    outcomes.push(if is_said { if_said } else { if_not })
  }

  ending = game.enter("wait until 21:15; {vote}; sleep")
  is_peace = mended == 3
  undecided = if is_peace { "Kit never did say." } else { "One each, and no vote from Kit." }
  expect ending.contains("21:40 Mum: {if verdict.is_empty() { undecided } else { verdict }}")
  expect ending.contains("very polite about the coats") == not is_peace

  afterwards = between(ending, "AFTERWARDS ", " THE END.")
  expect afterwards.starts_with(if is_peace { house_at_peace } else { house_at_odds })
  for outcome in outcomes { expect afterwards.contains(outcome) }
  expect afterwards.ends_with("You have made peace.") == is_peace
  expect afterwards.contains("You made up with {mended} of the 3.") == not is_peace
  expect afterwards.ends_with("again with --evening 5.") == not is_peace
}

test "each happy misunderstanding is remembered once in the epilogue" {
  (trifle, remark, legacy) = each(
    (evening.Trifle.mustard, "keep", "The mustard is dusted weekly"),
    (evening.Trifle.tooth, "sell", "each planet's tooth fairy"),
    (evening.Trifle.spider, "It's yours", "Commander Knees lives"),
    (evening.Trifle.moustache, "miss", "The moustache, with your blessing"),
    (evening.Trifle.smell, "sorry", "your science project"),
    (evening.Trifle.gnome, "keep", "The gnome is moved"),
    (evening.Trifle.recorder, "miss", "second oboe"),
    (evening.Trifle.marrow, "Thank you", "Mr Pruitt is asked in"),
  )

  for number in 1..=10 {
    scene =
      Evening(number).scenes.first_where(scene => scene.subject == :trifle(trifle)) else continue
    twice = "wait until {on_clock(scene.start - 20)}; say {remark}; say {remark}"
    var game = Session(number)
    ending = game.enter("{twice}; sleep")
    expect between(ending, "AFTERWARDS", "THE END").count(legacy) == 1

    // None of these was about the house, so none was a vote.
    expect ending.contains("AFTERWARDS The offer lapses.")
    return
  }

  panic("none of these evenings has the {trifle.name}")
}

test "a chore that's begun in the last minute is finished before the ending" {
  page = Session(1).enter("go bunk; wait until 21:59; unpack")
  expect between(page, "Now you can SAY TIN", "The line goes quiet").contains("I crept out")
}

test "quitting skips the ending" { expect not Session(1).enter("quit").contains("THE END") }
