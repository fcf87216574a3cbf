// Looking at the places that the wishes name.
import ./playing { Session, the_apology }
import ./story/wishing { wish_line }
import ./wishes { Wish }

test "the book and the pockets are there to look at, and give nothing away" {
  (typed, place, secret) = each(
    ("go bunk; look in the book", "book", "rota"),
    ("go store; look at the pockets", "pockets", "logbook"),
    ("go store; look in the pocket", "pockets", "logbook"),
  )

  page = Session(1).enter(typed)
  expect page.contains(place) and not page.contains(secret) and page.contains("[It's 17:23.")
}

test "the book isn't in the greenhouse" {
  expect Session(1)
    .enter("look at the book")
    .starts_with("You see nothing of the kind in the greenhouse.")
}

// Every place on Mars in each wish, in the wish's own words. A new wish has to have a row.
table places_in(wish: Wish) -> List<Text> {
  :clocks     => ["that book", "your shelf"]
  :sweet_peas => ["your things", "the runner beans"]
  :help       => ["the pockets", "your spare suit"]
  :telescope  => ["a ladder", "the sky"]
  :welcome    => ["the airlock"]
  :likeness   => ["your little window"]
}

// On evening 1, all three wishes have arrived by 20:05.
const all_three_asked =
  "tend; tend; tend; go bunk; unpack; {the_apology}; wait until 18:57; say tin; ask mum; "
    + "wait until 19:24; say label; ask ros"

test "each place that a wish names is described in its room, with no sign of any wish" {
  (wish, verb) = (each(Wish.all), each("look at", "look in"))
  var before = Session(1), after = Session(1)
  _ = before.enter("go {wish.room.name}")
  notes = after.enter("{all_three_asked}; go {wish.room.name}; wait until 20:05; notes")
  expect notes.count("Wish:") == 3

  for place in places_in(wish) {
    expect wish_line(wish).words.contains(place)
    seen = copy before.enter("{verb} {place}").cut('[').0
    expect (place, seen.contains("nothing of the kind")) == (place, false)
    expect not Wish.all.any(other => seen.contains(other.promise.name))
    expect after.enter("{verb} {place}").starts_with("{seen}[It's 20:05.")
  }

  expect after.enter("notes") == notes
}
