// The notice that words of your own won't count as a vote.
import ./playing { Session, expect_no_vote_from, no_vote_notice }

test "you're told at once that words about keeping or selling won't count" {
  (remark, is_warned) = each(
    ("Why not sell it?", true),
    ("Sell it and split the money", true),
    ("Sell the old house", true),
    ("Let it, please, go", true),
    ("Let me think about it. I have to go", false),
    ("Sell the house", false),
    ("I love you all", false),
    ("Let's go and find the housekeeper", false),
    ("keep", false),
  )

  expect Session(1).enter("say {remark}").contains("won't count as a vote") == is_warned
}

test "any form of the words keep, sell or let go gets the notice" {
  expect_no_vote_from(
    each(
      "I want it sold",
      "It should be kept",
      "Mum keeps the house",
      "Nobody sells that house",
      "It's not for sale",
      "I'm for letting it go",
    )
  )
}

test "on another subject, your own keep gets the notice, and can still be a happy accident" {
  var game = Session(1)
  expect game.enter("say Keep the mustard").contains(no_vote_notice)
  expect game.enter("wait 40").contains(
    "17:40 Mum: Keep the mustard? Well, if it means that much to you, love. "
      + "17:40 (The mustard is lifted onto the mantelpiece"
  )
}
