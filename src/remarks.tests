// Which saying a remark is, if any, and that words of your own go as typed. Votes and names have
// their own files.
import ./playing { Session }

test "a saying can be named or typed out, and other words go as they are" {
  var game = Session(1)
  _ = game.enter("say SELL; say keep it it was dads; \"Keep the old house.\"")
  expect game.said()[20] == :saying(:sell)
  expect game.said()[21] == :saying(:keep)
  expect game.said()[22] == :own("Keep the old house.")
}

test "each saying is understood by its name and by its wording" {
  saying = each(Saying.all)
  expect understand(each(copy saying.name, copy wording(saying))) == :saying(saying)
}

test "each keepsake's title stands for its saying" {
  (title, name) = each(
    ("sandwich tin", "tin"),
    ("unsent letter", "letter"),
    ("parking stubs", "stubs"),
    ("stopwatch", "stopwatch"),
    ("crayon rubbing", "rubbing"),
    ("Pip's drawing", "drawing"),
    ("seed label", "label"),
    ("seed packet", "packet"),
    ("brass eyepiece", "eyepiece"),
  )

  expect understand("the {title}") is :saying(saying) and saying.name == name
}

test "a bare whole number lists the sayings, but one with a full stop is sent" {
  var game = Session(1)
  expect game.enter("say ask mum; say 3").contains("on the tip of your tongue")
  expect game.enter("say 3.").starts_with("You say: \"3.\" (It will land at 17:41.)")
}

test "words of your own are sent whole, as you typed them" {
  remark = each(
    "Grüße, \"Mum\", and the tin to Davy",
    "I'm sorry. That was my fault. Mostly.",
    "42 beans",
    "on and ".repeat(2000) + "on",
  )

  var game = Session(1)
  _ = game.enter("say {remark}")
  expect game.said()[20] == :own(remark)
}

test "a quotation at either end of your words keeps its marks" {
  remark = each(`Tell Davy "sorry"`, `"Home" is the word`)
  expect Session(1).enter("say {remark}; wait 40").contains("Kit: {remark} 17:40")
}

table Piece   | text: Str {
  word        | "Peas"
  accented    | "Grüße"
  quotation   | "\"the old house\""
  inches      | "6\""
  apostrophes | "'tis Dad's'"
  punctuation | "...?!"
  brackets    | "(really)"
}

test "whatever words of your own are made of, every character is sent" (
  before: List<Piece>,
  after: List<Piece>,
) {
  remark = (before + [Piece.word] + after).map(piece => piece.text).join(" ")
  var game = Session(1)
  _ = game.enter("say {remark}")
  expect game.said()[20] == :own(remark)
}
