// Searching for what has been wished for, and the promises that it gives.
import ./habitat { Room }
import ./playing { Session, between, davys_promise_found, stopwatch_found, the_apology }
import ./wishes { Wish }
import ./words { Saying, wording }

const refused = "You've heard no wish that's still to be searched for."
const hint = "SEARCH when you're there"

test "search is refused, and takes no time, until a wish has reached you" {
  (before, now) = each(
    ("look", "17:20"),
    ("{the_apology}; go cupola; wait until 19:12", "19:12"),
    ("{stopwatch_found}; wait until 18:32; ask davy; say stopwatch; wait 56", "19:30"),
  )

  expect Session(1).enter("{before}; search").contains("{refused} [It's {now}.")
}

test "the first wish to reach you tells you to search, and no later one does" {
  var game = Session(1)
  expect not game.enter("{the_apology}; ask davy; wait until 19:12").contains("SEARCH")
  page = game.enter(each("wait 1", "listen", "say keep", "go bunk", "wait 300"))
  expect between(page, "look at the sky.", hint).size < 70 and page.count(hint) == 1
  expect page.contains("THE END") or not game.enter("wait 300").contains(hint)
}

test "you aren't told to search if you sleep through the wish" {
  expect not Session(1).enter("{the_apology}; sleep").contains(hint)
}

test "a search takes six minutes, and finds the promise only in the right room, and only once" {
  var game = Session(1)
  expect game.enter("{the_apology}; wait until 19:13; search")
    .contains("find nothing. [It's 19:19.")
  expect not game.enter("notes").contains("EYEPIECE") and not game.enter("say").contains("eyepiece")

  promise = "\"Pip shall have a good long look at it. I promise.\""
  expect game.enter("go cupola; search").contains(
    "Now you can SAY EYEPIECE: {promise} You can say it only three times, so aim it well. [It's 19:28."
  )

  expect game.enter("say").contains("say eyepiece {promise} (3 left)")
  expect between(game.enter("notes"), "DAVY Now", "AUNT ROS").contains("SAY EYEPIECE: {promise}")
  expect game.enter("search").contains("{refused} [It's 19:28.")
  expect game.enter("go bunk; look at eyepiece").starts_with("A brass eyepiece")
}

test "a wish that arrives during a search counts, even in its last minute" {
  (start, is_found) = each(("19:31", false), ("19:32", true), ("19:37", true))

  // Davy's wish has come, and Mum's comes at 19:38.
  page = Session(1).enter(
    "go bunk; unpack; {the_apology}; wait until 18:57; say tin; ask mum; go bunk; "
      + "wait until {start}; search"
  )

  expect page.contains("Now you can SAY ROTA") == is_found
  expect page.contains("find nothing") == not is_found
}

test "a room that's been searched has no more to give, and its parcel is as it was" {
  var game = Session(1)
  _ = game.enter("go bunk; unpack; {the_apology}; ask davy; wait until 18:57; say tin; ask mum")
  expect game.enter("wait until 19:38; go cupola; search").count("Now you can SAY") == 1
  expect game.enter("search").contains("find nothing")
  expect game.enter("unpack").contains("a card in Dad's handwriting")
}

test "a search that names another room doesn't spend six minutes on this one" {
  expect Session(1)
    .enter("{the_apology}; wait until 19:13; search the cupola")
    .ends_with(
      "the room that you're in. [It's 19:13. You're hearing 18:53. Words sent now land at 19:33.]"
    )
}

test "a search that names another room is refused, even with more words after the name" {
  typed = each("search the cupola for the eyepiece", "search cupola ladder")
  expect Session(1)
    .enter("{the_apology}; wait until 19:13; {typed}")
    .starts_with("SEARCH, by itself, searches the room that you're in. [It's 19:13.")
}

test "naming the room that you're in searches it" {
  wished = "{the_apology}; wait until 19:13"
  expect Session(1).enter("{wished}; search the store").contains("find nothing. [It's 19:19.")

  page = Session(1).enter("{wished}; go cupola; search the cupola for the eyepiece")
  expect page.contains("Now you can SAY EYEPIECE") and page.contains("[It's 19:22.")
}

// In each frame, @ is the room that's named, and # is the one that you're in.
test "wherever a search names a room, it's refused unless you're there, and then it's a plain one" {
  (here, named) = (each(Room.all), each(Room.all))
  before = "{each("look", "{the_apology}; wait until 19:13")}; go {here.name}"
  var start = Session(1)
  _ = start.enter(before)
  for frame in ["@", "the @ for it", "in the @, please", "the @'s corners", "# and @", "@ from #"] {
    typed = "search {frame.replace("@", named.name.upper_ascii()).replace("#", here.name)}"
    var game = copy start, expected = copy start
    page = game.enter(typed)
    if named == here {
      expect (typed, page) == (typed, expected.enter("search"))
    } else {
      expect (typed, page.starts_with("SEARCH, by itself,")) == (typed, true)
    }

    // The notes show the time, and what's been found and sent.
    expect game.enter("notes") == expected.enter("notes")
  }
}

test "a promise goes three times, and on a trifle it's about the trifle" {
  var game = Session(1)
  _ = game.enter("{davys_promise_found}; wait until 19:35")
  for left in ["two tries", "one try", "no tries"] {
    expect game.enter("say eyepiece").contains("(You have {left} left for that.)")
  }

  expect game.enter("say eyepiece").contains("as many times as you can mean it. [It's 19:38.")
  expect game.enter("wait 40").contains("19:55 Mum: That's a lot to promise for a marrow")
}

test "each promise belongs to one wish" {
  expect Wish.all.map(wish => wish.promise) == Saying.all.filter(saying => saying.gist is :promise)
}

// In one game Davy has named his wish. In the other he wasn't asked until after his quiet moment.
test "until a wish arrives, nothing that you can look at shows that there is one, or which" {
  room = each("greenhouse", "bunk", "store", "cupola")
  var told = Session(1), untold = Session(1)
  _ = told.enter("{the_apology}; go {room}; wait until 19:12")
  _ = untold.enter("{the_apology.replace("ask", "wait 10; ask")}; go {room}; wait until 19:12")
  for typed in ["look", "notes", "say", "ask", "help", "search", "recall"] {
    expect told.enter(typed) == untold.enter(typed)
  }

  for wish in Wish.all {
    expect told.enter("look at {wish.thing}").starts_with("You see nothing of the kind")
    for typed in [wish.promise.name, wish.thing, wording(wish.promise)] {
      expect told.enter("say {typed}").starts_with("You haven't found the words")
    }
  }
}
