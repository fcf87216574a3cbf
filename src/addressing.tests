// Naming somebody in a line: beside a saying, after "to", or alone.
import ./command
import ./playing { Session, stopwatch_found }
import ./remarks { understand }

test "an apology with a name is still the apology" {
  remark = each("Davy, stopwatch", "stopwatch, Davy", "david the stopwatch", "Aunt Ros, stopwatch")
  var game = Session(1)
  page = game.enter("{stopwatch_found}; wait until 18:32; say {remark}")
  expect page.starts_with("You say: \"It should have been yours. It's got your name inside.\"")
  expect page.contains("(You have two tries left for that.)")
  expect game.enter("wait until 19:30; notes").contains("DAVY Now: Made up at 18:52.")
}

test "a promise with a name is still the promise, and so is one that begins with Pip's" {
  remark = each("eyepiece, Davy", "Pip shall have a good long look at it. I promise.")
  notes = Session(1)
    .enter("{playing.davys_promise_found}; wait until 19:51; say {remark}; wait until 20:40; notes")

  expect notes.contains("DAVY Now: Made up at 18:52, and came round at 20:11.")
}

test "a name doesn't send a saying that you haven't found" {
  expect Session(1)
    .enter("say tin, Mum")
    .starts_with("You haven't found the words for that yet. [It's 17:20.")
}

test "a name alone lists the sayings" {
  page = Session(1).enter(each("say Mum", "say Aunt Ros"))
  expect page.contains("on the tip of your tongue") and page.contains("[It's 17:20.")
}

test "a sorry with a name is your own words" {
  expect Session(1)
    .enter("say Sorry, Mum")
    .starts_with("You say: \"Sorry, Mum\" (It will land at 17:40.)")
}

test "say ignores 'Aunt' and symbols beside a saying, but ask is strict about 'Aunt' and 'the'" {
  var game = Session(1)
  for (typed, start, now) in [
    ("say Sorry, Aunt", "You say: \"I'm sorry. That was my fault.\"", "17:21"),
    ("say sorry 👎", "You say: \"I'm sorry. That was my fault.\"", "17:22"),
    ("say Aunt", "You can say anything you like.", "17:22"),
    ("say Aunt Davy", "You can say anything you like.", "17:22"),
    ("say Aunt Davy, tin", "You haven't found the words for that yet.", "17:22"),
    ("ask the mum", "There's one question, and three people", "17:22"),
    ("ask aunt davy", "There's one question, and three people", "17:22"),
  ] {
    page = game.enter(typed)
    expect page.starts_with(start) and page.contains("[It's {now}.")
  }
}

test "ask, a vote and any other saying each have their own rule for 'the', 'Aunt' and Pip" {
  (name, can_ask, can_vote, can_say) = each(
    ("Mum", true, true, true),
    ("Aunt Ros", true, true, true),
    ("the Mum", false, true, true),
    ("Aunt the Ros", false, true, true),
    ("Pip", false, true, true),
    ("Aunt Davy", false, false, true),
    ("Ros, Aunt", false, false, true),
    ("Aunt", false, false, false),
  )

  expect (command.parse("ask {name}") is :ask(_)) == can_ask
  for frame in ["to {name}: @", "@ to {name}"] {
    expect (understand(frame.replace("@", "keep")) == :saying(:keep)) == can_vote
    expect (understand(frame.replace("@", "sorry")) == :saying(:sorry)) == can_say
  }
}
