// How the player's own words about keeping and selling are understood. Most sentences are built
// from what they mean, by putting a request in the place of the @ in a frame.
import ./evening { Evening }
import ./kitchen { Kitchen }
import ./notice
import ./playing { Session }
import ./words { Gist, Words }

test "a plain request has a leaning, an unclear one only brings the notice, and others do neither" {
  cases: List<(Text, Leaning?, Bool)> = [
    ("No selling!", :keep, true),
    ("The house stays", :keep, true),
    ("Don't sell, keep it", :keep, true),
    ("We're not keeping it", :let_go, true),
    ("So sell up, Mum", :let_go, true),
    ("Bin the mustard", :let_go, true),
    ("Keep safe, everyone", none, true),
    ("no keep it", none, true),
    ("I'm for selling", none, true),
    ("Please don't. Never mind", none, false),
    ("Is it raining?", none, false),
  ]

  (text, leaning, brings_notice) = each(cases)
  expect leaning_in(text) == leaning
  expect notice.sounds_like_a_vote(text) == brings_notice
}

data Request { text: Text, asks: Gist, opposite: Gist }

fn each_request() -> Request {
  thing = each("it", "the house", "that old place", "Dad's house")
  if each(true, false) {
    return Request { text: each("keep {thing}", "save {thing}"), asks: :keep, opposite: :let_go }
  }

  text = each("sell {thing}", "let {thing} go", "get rid of {thing}", "throw {thing} out")
  Request { text, asks: :let_go, opposite: :keep }
}

fn Request.heard_in(self, frame: Str) -> Gist? { Words.own(frame.replace("@", @text)).gist() }

const asking: List<Text> = [
  "@",
  "Please @!",
  "I think we should @",
  "Let's just @ now",
  "No, @",
  "@, Mum",
  "@ for Pip's sake",
  "@ because it's right",
  "@. I can't bear all this",
  "I'm sorry, but @",
  "I love you all. @",
  "Don't worry - @",
  "Don't argue—@",
]

const refusing: List<Text> = [
  "Don't @",
  "I don't think we should @",
  "I'd rather we didn't @",
  "We shan't @",
  "No, never @",
  "Sorry, we can’t @",
]

test "a plain request to keep or sell leans that way, and a plain refusal leans the other" {
  request = each_request()
  for frame in asking {
    expect (frame, request.heard_in(frame)) == (frame, some(request.asks))
  }

  for frame in refusing {
    expect (frame, request.heard_in(frame)) == (frame, some(request.opposite))
  }
}

const roundabout_refusals: List<Text> = [
  "Nobody wants to @",
  "I refuse to @",
  "It would be mad to @",
  "I'd rather die than @",
  "Anything but @",
  "If you @ I'll never forgive you",
  "@ over my dead body",
  "@? You must be joking",
  "@! Never!",
  "@. No, wait",
  "I do not, ever, want to @",
  "Mum doesn't want to @",
  "Davy would @, I suppose",
  "We could @, but I'd hate that",
  "don`t @",
]

const roundabout_requests: List<Text> = [
  "Why not @",
  "Can't we @",
  "Couldn't you just @?",
  "I don't want to but @",
  "We can't not @",
  "Don't be afraid to @",
  "I never said we shouldn't @",
]

test "a roundabout request to keep or sell is never taken for its opposite" {
  request = each_request()
  for frame in roundabout_refusals {
    expect (frame, request.heard_in(frame)) != (frame, some(request.asks))
  }

  for frame in roundabout_requests {
    expect (frame, request.heard_in(frame)) != (frame, some(request.opposite))
  }
}

test "words that ask both to keep and to sell are taken for neither" {
  (first, second) = each(("keep it", "sell it"), ("let it go", "don't let it go"))
  expect Words.own(each("{first}. {second}", "{second}, or {first}")).gist() is none
}

// English has more ways to refuse than could be listed, and any strange word might be one.
test "a request to keep or sell with an unknown word beside it has no leaning" (number: u32) {
  request = each_request()
  strange = "un{number}"
  for frame in ["{strange} @", "I {strange} want to @", "@ {strange}", "Never @ {strange}"] {
    expect (frame, request.heard_in(frame)) == (frame, none)
  }
}

test "however it's put, a request in your own words casts no vote, and nobody says that it has" {
  request = each_request()
  var kitchen = Kitchen(Evening(1))
  for frame in asking + refusing + roundabout_refusals + roundabout_requests {
    arrival = kitchen.live(272, :own(frame.replace("@", request.text))).arrival else panic("lost")
    expect arrival.reply is [line] and line.words.ends_with("a plain keep or sell?")
    expect kitchen.vote is none
  }
}

test "a request about the mustard is understood only in the forms that the game knows" {
  (remark, reply) = each(
    ("Keep the mustard Mum", "Keep the mustard? Well, if it means that much to you, love."),
    ("Keep the mustard, Jean", "Keep the mustard? Well, if it means that much to you, love."),
    ("Keep the mustard Jean", "I think that was about the mustard."),
    ("Throw away the mustard", "I think that was about the mustard."),
  )

  expect Session(1).enter("say {remark}; wait 39").contains("17:40 Mum: {reply}")
}

test "Mum doesn't agree that it was Dad's when you haven't said so" {
  page = Session(1).enter("say Keep the old house; wait 40")
  expect page.contains("Kit: Keep the old house") and not page.contains("It was!")
  expect page.contains("The mustard is lifted onto the mantelpiece")
}
