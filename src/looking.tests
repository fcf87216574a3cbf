// Looking at the places that the wishes name.
import ./playing { Session }

test "the book and the pockets are there to look at, and give nothing away" {
  (typed, place, secret) = each(
    ("go bunk; look in the book", "book", "rota"),
    ("go store; look at the pockets", "pockets", "logbook"),
    ("go store; look in the pocket", "pockets", "logbook"),
  )

  page = Session(1).enter(typed)
  expect page.contains(place) and not page.contains(secret) and page.contains("[It's 17:23.")
}

test "the book isn't in the greenhouse" {
  expect Session(1)
    .enter("look at the book")
    .starts_with("You see nothing of the kind in the greenhouse.")
}
