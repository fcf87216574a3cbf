// The vote that decides the house: what casts it, and what comes close and doesn't.
import ./playing { Session, expect_no_vote_from, no_vote_notice }
import ./remarks { understand }
import ./words { Saying, Words, wording }

test "a plain answer to Mum's question is the saying, and decides the house" {
  (remark, landed, outcome) = each(
    ("Keep it!", "Keep it, it was Dad's.", "kept"),
    ("let it go", "Let it go. It's done its job.", "sold"),
    ("Sell the house", "Let it go. It's done its job.", "sold"),
  )

  var game = Session(1)
  expect not game.enter("wait until 21:12; say {remark}").contains("won't count")
  ending = game.enter("sleep")
  expect ending.contains("> 21:32 Kit: {landed}")
  expect ending.contains("AFTERWARDS The house is {outcome}")
}

test "a sell with only plain punctuation or an address overturns a keep" {
  remark = each(
    "SELL!",
    "Sell the house.",
    "“Let it go”",
    "Let it go. It’s done its job.",
    "to Aunt Ros: sell",
  )

  var game = Session(1)
  sending = game.enter("wait until 21:12; say keep; say {remark}")
  expect sending.starts_with("You say: \"Let it go. It's done its job.\"")
  expect not sending.contains("won't count")
  expect game.enter("sleep").contains("AFTERWARDS The house is sold")
}

test "a sell with anything added goes as typed, and leaves the house kept" {
  remark = each(
    "Let it go, Aunt",
    "🚫 sell",
    "sell 👎",
    "sell❔",
    "sell :(",
    "Aunt, sell",
    "Let it go, Davy",
    "Let. It. Go. 👎",
  )

  var game = Session(1)
  sending = game.enter("wait until 21:12; say keep; say {remark}")
  expect sending.starts_with("You say: \"{remark}\" (It will land at 21:33.) {no_vote_notice}")

  ending = game.enter("sleep")
  expect ending.contains("> 21:33 Kit: {remark} 21:33 Mum: I shan't guess at that, love.")
  expect ending.contains("AFTERWARDS The house is kept")
}

test "a keep that's addressed to somebody still keeps the house" {
  ending = Session(1).enter("wait until 21:12; say keep to Mum; sleep")
  expect ending.contains("AFTERWARDS The house is kept")
}

test "selling to somebody is no vote" {
  expect_no_vote_from(each("sell it to Davy", "sell to Davy", "let it go to Pip"))
}

test "a question about keeping or selling is no vote" {
  expect_no_vote_from(each("Sell?", "keep it?"))
}

test "a vote that's sent at 21:19 counts" {
  expect Session(1)
    .enter("wait until 21:19; say keep; sleep")
    .contains("AFTERWARDS The house is kept")
}

test "a vote that's sent at 21:20 is too late, though recall says that they've heard it" {
  var game = Session(1)
  expect game.enter("wait until 21:20; say keep; wait until 21:50; recall")
    .starts_with("They've heard it. It's part of the family now.")
  expect game.enter("sleep").contains("AFTERWARDS The offer lapses.")
}

test "the house isn't decided by a guess at your own words" {
  expect_no_vote_from(
    each(
      "Keep the memories. Take the offer",
      "You want to sell. I disagree",
      "Sell it, over my dead body",
      "Please don't sell",
      "No selling",
      "I love that house, keep it",
      "I'm sorry, but sell",
      "Don't worry - sell it",
      "Can't we keep it?",
      "Selling would be a mistake",
      "Please let Mum go on living there",
      "Save me some peas",
    )
  )
}

test "words of your own leave an earlier vote standing" {
  ending =
    Session(1).enter("wait until 18:45; say sell; wait until 21:12; say Please don't sell; sleep")

  expect ending.contains("19:05 (Pip, who is keeping score, writes KIT: SELL")
  expect not ending.contains("KIT: KEEP")
  expect ending.contains("AFTERWARDS The house is sold.")
}

test "a real vote isn't taken for a repeat of your own words" {
  ending = Session(1).enter("wait until 21:12; say Please don't sell; say keep; sleep")
  expect ending.contains(
    "21:33 Ros: There. Kit says keep the house. Sense, from two hundred million miles away. "
      + "21:33 (Pip, who is keeping score, writes KIT: KEEP"
  )

  expect not ending.contains("still going on")
  expect ending.contains("AFTERWARDS The house is kept")
}

test "a question mark anywhere makes keep or sell your own words, and no other saying" {
  saying = each(Saying.all)
  name = each(copy saying.name, copy wording(saying))
  frame = each("@?", "?@", "@?!", "@ ? to Mum", "to Ros: @?", "@？", "¿@", "@‽")
  typed = frame.replace("@", name)
  expected: Words = if saying is :keep | :sell { :own(typed) } else { :saying(saying) }
  expect understand(typed) == expected
}

fn each_name_of_a_vote() -> (Text, Saying) {
  if each(true, false) { return (each("keep", "keep it", "keep the house"), :keep) }
  (each("sell", "sell it", "sell the house", "let it go"), :sell)
}

test "the other names of keep and sell are matched as any name is, unless they're questions" {
  (name, saying) = each_name_of_a_vote()
  frame = each("@", "@!", "\"@.\"", "@ to Mum", "to Aunt Ros: @")
  typed = frame.replace("@", name)
  cased = each(copy typed, typed.upper_ascii())
  expected: Words = if saying is :sell and frame == "@ to Mum" {
    :own(cased)
  } else {
    :saying(saying)
  }

  expect understand(cased) == expected
  expect understand("{typed}?") is :own(_)
}

test "a name of keep or sell with any more words is no vote" (number: u32) {
  (name, _) = each_name_of_a_vote()
  more = each("un{number}", "don't", "please", "no", "Mum", "or sell it", "or keep it")
  typed = each("{more} {name}", "{name} {more}", "{name}. {more}", "{more}, {name}")
  expect understand(typed) == :own(typed)
}

fn each_way_to_vote() -> (Text, Saying) {
  if each(true, false) { return each_name_of_a_vote() }
  vote = each(Saying.keep, Saying.sell)
  (wording(vote), vote)
}

// Puts the character before the vote, and after it. A letter that touched it would make a new word.
fn expect_vote_only_if_listed(char: Char, name: Str, vote: Saying) {
  is_listed = char.is_space() or `.,;:!-'"‘’“”`.chars.has(char)
  gap = if char is 'a'..='z' | 'A'..='Z' { " " } else { "" }
  for typed in ["{char} {name} ", "{name} {char}", "{char}{gap}{name}", "{name}{gap}{char}"] {
    expected: Words = if is_listed { :saying(vote) } else { :own(typed) }
    expect understand(typed) == expected
    expect (typed, understand(typed).sounds_like_a_vote()) == (typed, not is_listed)
  }
}

test "any character that isn't listed makes a vote your own words, with the notice" (char: Char) {
  (name, vote) = each_way_to_vote()
  expect_vote_only_if_listed(char, name, vote)
}

test "each unlisted character of Latin-1 or of general punctuation makes a vote your own words" {
  (name, vote) = each_way_to_vote()
  first = each(0, 0x2000)
  for code in first..first + 256 {
    expect_vote_only_if_listed(Char.of(u32(code)) else panic("not a character"), name, vote)
  }
}

test "any word but 'the' makes a vote your own words, with the notice, however it's punctuated" {
  (name, vote) = each_way_to_vote()
  spelled = name.replace(" ", each(" ", "-", ". ", ", the "))
  for word in ["the", "Aunt", "Aunt Ros", "Mum", "to", "to Aunt", "to Aunt Davy", "a", "not"] {
    for typed in ["{word}, {spelled}", "{spelled} {word}", "to Ros: {word} {spelled}"] {
      expected: Words = if word == "the" { :saying(vote) } else { :own(typed) }
      expect understand(typed) == expected
      expect (typed, understand(typed).sounds_like_a_vote()) == (typed, word != "the")
    }
  }
}
