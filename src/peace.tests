// Every evening has a reachable peace, with clues enough to time it.
//
// This plays each one as an attentive player would. The player knows nothing of the program's
// tables or state: it reads the printed pages, and types commands.
import ./command
import ./evening
import ./game { Game }
import ./page { Page, Paragraph }

// What it takes a person's English to see: which line from the kitchen each of Dad's cards is
// about.
table Card | heading: Str | sign: Str            | speaker: Str {
  jean     | "'JEAN."     | "pea pods"           | "Mum:"
  davy     | "'DAVY."     | "lead"               | "Davy:"
  ros      | "'ROS."      | "puts the kettle on" | "Ros:"
}

// A keepsake answers a complaint if both mention the same one of these.
const clues: List<Text> = ["funeral", "tin", "stubs", "stopwatch", "door frame", "the string"]

type Player { game: Game, seen: List<Paragraph> }

fn Player.enter(edit self, line: Str) { @seen.append(@game.play(command.parse(line)).paragraphs) }

fn minutes_in(clock: Str) -> Int {
  (hour, some(minute)) = clock.trim().cut(':') else panic("{clock} isn't a time")
  (hour.to_int() else panic("no hour")) * 60 + (minute.to_int() else panic("no minute"))
}

// The time in the latest prompt.
fn Player.now(self) -> Int {
  prompt =
    @seen.last_where(paragraph => paragraph.text.starts_with("[It's ")) else panic("no prompt")
  minutes_in(prompt.text[6..11])
}

// The figure on the card that comes before "min later" or "min after".
fn Player.lead(self, card: Card) -> Int {
  text = (@seen.first_where(paragraph => paragraph.text.contains(card.heading))
    else panic("no card")).text
  at = text.find_bytes(" min later") else text.find_bytes(" min after") else panic("no figure")
  text[at - 2..at].to_int() else panic("no figure")
}

fn mentions(text: Str, clue: Str) -> Bool {
  [" ", ".", ","].any(after => text.contains(" {clue}{after}"))
}

// The name of the saying whose keepsake has to do with this relative's complaint.
fn Player.answer(self, card: Card) -> Text {
  for at, offer in @seen {
    offered = offer.text.strip_prefix("Now you can SAY ") else continue
    keepsake = @seen[at - 2].text
    for clue in clues.filter(word => mentions(keepsake, word)) {
      if @seen.any(line => line.text.starts_with(card.speaker) and mentions(line.text, clue)) {
        return offered.cut(':').0
      }
    }
  }

  panic("nothing answers {card.name}")
}

// Whether words sent now would land in the ten minutes that the card promises.
fn Player.is_time_for(self, card: Card, lead: Int) -> Bool {
  sign = @seen.last_where(line => line.text.starts_with("(") and line.text.contains(card.sign))
    else return false

  0 <= @now() + 20 - (minutes_in(sign.margin) + lead) < 10
}

// Whether the page that the command prints says that there's more to unpack.
fn Player.is_told_of_more(edit self, line: Str) -> Bool {
  start = @seen.size
  @enter(line)
  @seen[start..].any(paragraph => {
    paragraph.text is "There's more here to UNPACK." | "There's something else underneath."
  })
}

// Unpacks only for as long as the game says that there's more.
fn Player.search(edit self) {
  for room in ["bunk", "store", "cupola", "greenhouse"] {
    var is_more = @is_told_of_more("go {room}")
    while is_more { is_more = @is_told_of_more("unpack") }
  }

  for _ in 0..3 { @enter("tend") }
}

// Says each of the three things once, and returns how the evening ended.
fn play_attentively(number: evening.Number, first_command: Str) -> Text {
  (game, opening) = Game.start(number)
  var player = Player { game, seen: opening.paragraphs }
  player.enter(first_command)
  player.search()

  var plans = Card.all.map(card => (card, player.lead(card), player.answer(card)))
  while not plans.is_empty() and not player.game.is_over() {
    if plans.find_where(((card, lead, _)) => player.is_time_for(card, lead)) is some(at) {
      player.enter("say {plans.remove(at).2}")
    } else {
      player.enter("wait 5")
    }
  }

  if not player.game.is_over() { player.enter("sleep") }
  Page { paragraphs: player.seen.last_items(2) }.text()
}

test "a player who reads the clues makes peace on every evening, with no word wasted" {
  set_time_limit(300s)
  for number in 1..=evening.count {
    expect (number, play_attentively(number, "look"))
      == (number, "You have made peace. THE END.\n\n")
  }
}

test "so does one who lets the first hundred minutes go by" {
  set_time_limit(300s)
  for number in 1..=evening.count {
    expect (number, play_attentively(number, "wait 100"))
      == (number, "You have made peace. THE END.\n\n")
  }
}
