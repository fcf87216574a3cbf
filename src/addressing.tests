// Naming somebody in a line: beside a saying, after "to", or alone.
import ./command
import ./habitat { Habitat, Keepsake }
import ./playing { Session, stopwatch_found }
import ./remarks { is_wordless, understand }
import ./wishes { Wish }
import ./words { Saying, Words, wording }

test "an apology with a name is still the apology" {
  remark = each("Davy, stopwatch", "stopwatch, Davy", "david the stopwatch", "Aunt Ros, stopwatch")
  var game = Session(1)
  page = game.enter("{stopwatch_found}; wait until 18:32; say {remark}")
  expect page.starts_with("You say: \"It should have been yours. It's got your name inside.\"")
  expect page.contains("(You have two tries left for that.)")
  expect game.enter("wait until 19:30; notes").contains("DAVY Now: Made up at 18:52.")
}

test "a promise with a name is still the promise, and so is one that begins with Pip's" {
  remark = each("eyepiece, Davy", "Pip shall have a good long look at it. I promise.")
  notes = Session(1)
    .enter("{playing.davys_promise_found}; wait until 19:51; say {remark}; wait until 20:40; notes")

  expect notes.contains("DAVY Now: Made up at 18:52, and came round at 20:11.")
}

test "a name doesn't send a saying that you haven't found" {
  expect Session(1)
    .enter("say tin, Mum")
    .starts_with("You haven't found the words for that yet. [It's 17:20.")
}

test "a name alone lists the sayings" {
  page = Session(1).enter(each("say Mum", "say Aunt Ros"))
  expect page.contains("on the tip of your tongue") and page.contains("[It's 17:20.")
}

test "a sorry with a name is your own words" {
  expect Session(1)
    .enter("say Sorry, Mum")
    .starts_with("You say: \"Sorry, Mum\" (It will land at 17:40.)")
}

test "say ignores 'Aunt' and symbols beside a saying, but ask is strict about 'Aunt' and 'the'" {
  var game = Session(1)
  for (typed, start, now) in [
    ("say Sorry, Aunt", "You say: \"I'm sorry. That was my fault.\"", "17:21"),
    ("say sorry 👎", "You say: \"I'm sorry. That was my fault.\"", "17:22"),
    ("say Aunt", "You can say anything you like.", "17:22"),
    ("say Aunt Davy", "You can say anything you like.", "17:22"),
    ("say Aunt Davy, tin", "You haven't found the words for that yet.", "17:22"),
    ("ask the mum", "There's one question, and three people", "17:22"),
    ("ask aunt davy", "There's one question, and three people", "17:22"),
  ] {
    page = game.enter(typed)
    expect page.starts_with(start) and page.contains("[It's {now}.")
  }
}

test "ask, a vote and any other saying each have their own rule for 'the', 'Aunt' and Pip" {
  (name, can_ask, can_vote, can_say) = each(
    ("Mum", true, true, true),
    ("Aunt Ros", true, true, true),
    ("the Mum", false, true, true),
    ("Aunt the Ros", false, true, true),
    ("Pip", false, true, true),
    ("Aunt Davy", false, false, true),
    ("Ros, Aunt", false, false, true),
    ("Aunt", false, false, false),
  )

  expect (command.parse("ask {name}") is :ask(_)) == can_ask
  for frame in ["to {name}: @", "@ to {name}"] {
    expect (understand(frame.replace("@", "keep")) == :saying(:keep)) == can_vote
    expect (understand(frame.replace("@", "sorry")) == :saying(:sorry)) == can_say
  }
}

test "a saying can be addressed to Aunt Ros, and talking to Mum doesn't send 'to Mum'" {
  var game = Session(5)
  expect game.enter("tend; tend; tend; wait until 19:39; say label to Aunt Ros; wait 40")
    .contains("My bean. On Mars.")
  expect game.enter("talk to Mum").contains("on the tip of your tongue")
}

// Every name that the game prints for somebody in the kitchen.
fn each_listener() -> Text {
  each("Mum", "Jean", "Gran", "Davy", "David", "Ros", "Aunt Ros", "Rosalind", "Pip", "Philippa")
}

test "naming a listener makes no difference to which saying is meant, unless it may be a buyer" {
  (saying, listener) = (each(Saying.all), each_listener())
  for typed in [
    "{saying.name} to {listener}",
    "to {listener}: {saying.name}",
    "\"{wording(saying)}\" to {listener}",
  ] {
    may_name_a_buyer = saying is :sell and not typed.starts_with("to ")
    expected: Words = if may_name_a_buyer { :own(typed) } else { :saying(saying) }
    expect (typed, understand(typed)) == (typed, expected)
  }
}

test "no name of sell that ends in a listener is the saying, and each gets the notice" {
  name = each("sell", "sell it", "sell the house", "let it go", "Let it go. It's done its job.")
  frame = each("@ to #", "@, TO #!", "to Mum: @ to #")
  spoken = understand(frame.replace("@", name).replace("#", each_listener()))
  expect spoken is :own(_) and spoken.sounds_like_a_vote()
}

// The saying's name, its wording, and the title of the thing that gives it.
fn ways_to_type(saying: Saying) -> List<Text> {
  var ways: List<Text> = [saying.name, wording(saying)]
  for keepsake in Keepsake.all {
    if keepsake.gives == saying { ways.push(keepsake.title) }
  }

  for wish in Wish.all {
    if wish.promise == saying { ways.push(wish.thing) }
  }

  ways
}

test "one name addresses any saying that has to be found, and makes any other your own words" {
  (saying, listener) = (each(Saying.all), each_listener())
  is_known_at_first = Habitat().sayings().has(saying)
  for way in ways_to_type(saying) {
    for frame in ["#, @", "# @", "@, #", "@ #", "#,the @!"] {
      typed = frame.replace("@", way).replace("#", listener)
      expected: Words = if is_known_at_first { :own(typed) } else { :saying(saying) }
      expect (typed, understand(typed), is_wordless(typed)) == (typed, expected, false)
    }
  }
}

test "a second name or another word beside a saying makes it your own words" {
  saying = each(Saying.all)
  for frame in ["Davy, @, Mum", "Mum, Davy, @", "Davy, @ to Mum", "to Mum: @, Davy", "Bishop, @"] {
    typed = frame.replace("@", saying.name)
    expect understand(typed) == :own(typed)
  }
}

test "a command that names a listener, and has no words for them, sends nothing" {
  listener = each_listener()
  var game = Session(1)
  for typed in [
    "say @",
    "say @!",
    "\"@\"",
    "say to @",
    "talk to @",
    "talk with @",
    "talk to @ about the house",
  ] {
    expect game.enter(typed.replace("@", listener)).contains("on the tip of your tongue")
    expect game.now() == 20
  }
}

test "a name with any other word is something to send" {
  expect not is_wordless(each("Mum, Davy", "Mum to Davy", "to Mum: Davy", "Oh, Mum"))
}
