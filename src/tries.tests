// The three tries that a limited saying has, and what you're told of them.
import ./playing { Session, between }
import ./words { Saying }

test "a keepsake gives you something to say, three times" {
  var game = Session(1)
  expect game.enter("say tin").contains("haven't found the words")
  expect game.enter("look at tin").contains("nothing of the kind")
  expect game.enter("look at the greenhouse").contains("Forty feet of runner beans")
  expect game.enter("go bunk; unpack").contains("Now you can SAY TIN")
  expect game.enter("go store; look at tin").contains("You forgot these")
  expect game.enter("say tin to Mum; say the sandwich tin; say").contains("I'm sorry.\" (1 left)")
  expect game.enter("say I couldn't face it so I crept out, I'm sorry").contains("It will land")
  expect game.enter("say tin").contains("as many times as you can mean it")
  expect game.said().count(spoken => spoken == :saying(:tin)) == 3
}

test "you're told of the three tries before they run out" {
  var game = Session(1)
  found = game.enter("go bunk; unpack")
  expect found.contains("You can say it only three times")
  expect game.enter("say tin").contains("(You have two tries left for that.)")
  expect game.enter("say tin").contains("(You have one try left for that.)")
  expect game.enter("say tin").contains("(You have no tries left for that.)")
  expect game.enter("say tin").contains("as many times as you can mean it. [It's 17:32.")
  expect between(game.enter("unpack"), "SAY LETTER", "[It's").contains("only three times")
  expect game.enter("help").contains("only three times")
}

const every_keepsake_found =
  "go bunk;unpack;unpack;go store;unpack;unpack;go cupola;unpack;unpack;greenhouse;tend;tend;tend"

fn mentions_a_limit(page: Str) -> Bool {
  ["three times", "tries", "try left"].any(phrase => page.contains(phrase))
}

test "finding a saying gives its limit exactly when a fourth sending would be refused" {
  var game = Session(1), limited = 0, unlimited = 0
  for line in every_keepsake_found.split(';') {
    page = game.enter(line)
    (_, some(offer)) = page.cut_text("Now you can SAY ") else continue
    sendings = List.filled_by(4, _ => game.enter("say {offer.cut(':').0}"))
    if sendings[3].starts_with("You say") {
      unlimited += 1
      expect not mentions_a_limit(page) and not sendings.any(sending => mentions_a_limit(sending))
    } else {
      limited += 1
      expect offer.contains("You can say it only three times")
    }
  }

  expect (limited, unlimited) == (6, 1)
}

test "in any order, each sending gives that saying's own count, once, or no count if it has none" (
  sayings: List<Saying>,
) {
  var game = Session(1), sent = Map<Saying, Int>()
  _ = game.enter(every_keepsake_found)
  for saying in sayings.first_items(100) {
    page = game.enter("say {saying.name}")
    if not page.starts_with("You say") { continue }
    if saying is :keep | :sell | :sorry | :miss | :drawing {
      expect not mentions_a_limit(page)
      continue
    }

    left = ["two tries", "one try", "no tries"][sent.get(saying) else 0]
    expect page.contains("(You have {left} left for that.)") and page.count("left for that") == 1
    sent.increment(saying)
  }
}
