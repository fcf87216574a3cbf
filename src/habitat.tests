// The rooms on Mars: their parcels, Dad's cards and the beans.
import ./playing { Session }

test "the jobs among the beans come round again, and the epilogue notices a lot of them" {
  (count, outcome) = each(
    (5, "the beans go on climbing in the dark."),
    (8, "The beans have never been so fussed over."),
  )

  var game = Session(1)
  for tending in 1..=count {
    expect game.enter("tend").contains("you go from flower to flower with a paintbrush")
      == (tending is 4 | 8)
  }

  expect game.enter("sleep").contains(outcome)
}
