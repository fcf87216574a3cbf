// The rooms on Mars: their parcels, Dad's cards and the beans.
import ./playing { Session }

test "every saying but the promises, and every card, can be found with no search" {
  var game = Session(1)
  expect not game.enter("tend; tend").contains("SAY LABEL")
  expect game.enter("tend").contains("SAY LABEL")
  for room in ["bunk", "store", "cupola"] {
    expect game.enter("go {room}; unpack").contains("a card in Dad's handwriting")
    expect not game.enter("unpack").contains("a card in Dad's handwriting")
    expect game.enter("unpack").contains("nothing left here")
  }

  expect Set.of(game.home().sayings())
    == Set.of(Saying.all.filter(saying => saying.gist != :promise))
  expect game.home().cards() == Relative.all
}

test "each room and parcel says that there's more to find exactly when there is" {
  var game = Session(1)
  for room in ["bunk", "store", "cupola"] {
    expect game.enter("go {room}").contains("There's more here to UNPACK.")
    expect game.enter("unpack").contains("There's something else underneath.")
    expect game.enter("look").contains("There's more here to UNPACK.")
    last = game.enter("unpack")
    expect last.contains("Now you can SAY") and not last.contains("something else underneath")
    expect not game.enter("look").contains("UNPACK")
  }

  expect game.enter("go greenhouse").contains("You could TEND the beans.")
  expect game.enter("tend; tend").contains("something white down among the oldest stems")
}

// The kitchen's tests hold it to these same figures.
test "Dad's cards give the true timings" {
  var game = Session(1)
  cards = game.enter("go bunk; unpack; go store; unpack; go cupola; unpack; look at cards")
  for timing in [
    "soak: 45 min later",
    "anything for the next 10.",
    "walks 20 min. Home 50 min after",
    "drying paws (10 min)",
    "48 min later she has her tea, and is human for 10.",
    "nothing in the 3 before that",
  ] {
    expect cards.contains(timing)
  }
}

test "the jobs among the beans come round again, and the epilogue notices a lot of them" {
  (count, outcome) = each(
    (5, "the beans go on climbing in the dark."),
    (8, "The beans have never been so fussed over."),
  )

  var game = Session(1)
  for tending in 1..=count {
    expect game.enter("tend").contains("you go from flower to flower with a paintbrush")
      == (tending is 4 | 8)
  }

  expect game.enter("sleep").contains(outcome)
}

test "the airlock isn't a parcel, so opening it is only a look" {
  var game = Session(1)
  expect game.enter("go store; open airlock").contains("careful not to slam")
  expect game.now() == 23
}
