// Every evening has a reachable peace, with clues enough to time it, and on every evening all
// three can be brought round.
//
// This plays each one as an attentive player would. The player knows nothing of the program's
// tables or state: it reads the printed pages, and types commands.
import ./command
import ./evening
import ./family
import ./game { Game }
import ./page { Page, Paragraph }
import ./playing { landmarks }
import ./words { plain_words }

// What it takes a person's English to see: which line from the kitchen each of Dad's cards is
// about.
table Card | heading: Str | sign: Str            | speaker: Str {
  jean     | "'JEAN."     | "pea pods"           | "Mum:"
  davy     | "'DAVY."     | "lead"               | "Davy:"
  ros      | "'ROS."      | "puts the kettle on" | "Ros:"
}

// A keepsake answers a complaint if both mention the same one of these.
const clues: List<Text> = ["funeral", "tin", "stubs", "stopwatch", "door frame", "the string"]

type Player { game: Game, seen: List<Paragraph> }

fn Player.enter(edit self, line: Str) { @seen.append(@game.play(command.parse(line)).paragraphs) }

fn minutes_in(clock: Str) -> Int {
  (hour, some(minute)) = clock.trim().cut(':') else panic("{clock} isn't a time")
  (hour.to_int() else panic("no hour")) * 60 + (minute.to_int() else panic("no minute"))
}

// The time in the latest prompt.
fn Player.now(self) -> Int {
  prompt =
    @seen.last_where(paragraph => paragraph.text.starts_with("[It's ")) else panic("no prompt")
  minutes_in(prompt.text[6..11])
}

// The figure on the card that comes before "min later" or "min after".
fn Player.lead(self, card: Card) -> Int {
  text = (@seen.first_where(paragraph => paragraph.text.contains(card.heading))
    else panic("no card")).text
  at = text.find_bytes(" min later") else text.find_bytes(" min after") else panic("no figure")
  text[at - 2..at].to_int() else panic("no figure")
}

fn mentions(text: Str, clue: Str) -> Bool {
  [" ", ".", ","].any(after => text.contains(" {clue}{after}"))
}

// The name of the saying whose keepsake has to do with this relative's complaint.
fn Player.answer(self, card: Card) -> Text {
  for at, offer in @seen {
    offered = offer.text.strip_prefix("Now you can SAY ") else continue
    keepsake = @seen[at - 2].text
    for clue in clues.filter(word => mentions(keepsake, word)) {
      if @seen.any(line => line.text.starts_with(card.speaker) and mentions(line.text, clue)) {
        return offered.cut(':').0
      }
    }
  }

  panic("nothing answers {card.name}")
}

// Whether this many remarks, sent from now, would land in the ten minutes that the card promises.
fn Player.is_time_for(self, card: Card, lead: Int, remarks: Int = 1) -> Bool {
  sign = @seen.last_where(line => line.text.starts_with("(") and line.text.contains(card.sign))
    else return false

  0 <= @now() + 20 - (minutes_in(sign.margin) + lead) <= 10 - remarks
}

// Whether the page that the command prints says that there's more to unpack.
fn Player.is_told_of_more(edit self, line: Str) -> Bool {
  start = @seen.size
  @enter(line)
  @seen[start..].any(paragraph => {
    paragraph.text is "There's more here to UNPACK." | "There's something else underneath."
  })
}

// Unpacks only for as long as the game says that there's more.
fn Player.unpack_everything(edit self) {
  for room in ["bunk", "store", "cupola", "greenhouse"] {
    var is_more = @is_told_of_more("go {room}")
    while is_more { is_more = @is_told_of_more("unpack") }
  }

  for _ in 0..3 { @enter("tend") }
}

// Says each of the three things once, and returns how the evening ended.
fn play_attentively(number: evening.Number, first_command: Str) -> Text {
  (game, opening) = Game.start(number)
  var player = Player { game, seen: opening.paragraphs }
  player.enter(first_command)
  player.unpack_everything()

  var plans = Card.all.map(card => (card, player.lead(card), player.answer(card)))
  while not plans.is_empty() and not player.game.is_over() {
    if plans.find_where(((card, lead, _)) => player.is_time_for(card, lead)) is some(at) {
      player.enter("say {plans.remove(at).2}")
    } else {
      player.enter("wait 5")
    }
  }

  if not player.game.is_over() { player.enter("sleep") }
  Page { paragraphs: player.seen.last_items(2) }.text()
}

test "a player who reads the clues makes peace on every evening, with no word wasted" {
  set_time_limit(300s)
  for number in 1..=evening.count {
    expect (number, play_attentively(number, "look"))
      == (number, "You have made peace. THE END.\n\n")
  }
}

test "a player who lets the first hundred minutes go by still makes peace on every evening" {
  set_time_limit(300s)
  for number in 1..=evening.count {
    expect (number, play_attentively(number, "wait 100"))
      == (number, "You have made peace. THE END.\n\n")
  }
}

const rooms: List<Text> = ["greenhouse", "bunk", "store", "cupola"]

// How far the player has got with one relative.
type Stage =
  | unasked
  | asked
  | guessing(room: Text)
  | seeking(room: Text)
  | holding(promise: Text)
  | done

data Errand { card: Card, lead: Int, stage: Stage = :unasked }

// The room that this relative's answer points to, once it has been heard.
fn Player.room_wished_for(self, card: Card) -> Text? {
  name = card.speaker.replace(":", ",")
  asked = try @seen.find_last_where(
    line => line.margin.starts_with(">") and line.text.contains("{name} what")
  )
  told = plain_words(@seen[asked + 1].text)
  rooms.first_where(room => {
    look = @seen.first_where(paragraph => paragraph.text.starts_with("{room.upper_ascii()}. "))
      else panic("no {room}")
    plain_words(look.text).any(word => landmarks.has(word) and told.has(word))
  })
}

fn Player.room(self) -> Text {
  look = @seen.last_where(
    paragraph => rooms.any(room => paragraph.text.starts_with("{room.upper_ascii()}. "))
  ) else panic("no room")
  look.text.cut('.').0.lower_ascii()
}

// Returns the name of the promise that was found, if any.
fn Player.search(edit self) -> Text? {
  start = @seen.size
  @enter("search")
  @seen[start..]
    .filter_map(paragraph => paragraph.text.strip_prefix("Now you can SAY "))
    .first()
    .map(offer => copy offer.cut(':').0)
}

// Says whatever is due to this relative now, and returns whether there was anything.
fn Player.speak(edit self, edit errand: Errand) -> Bool {
  match errand.stage {
    :unasked if @is_time_for(errand.card, errand.lead, remarks: 2) => {
      @enter("say {@answer(errand.card)}")
      @enter("ask {errand.card.name}")
      errand.stage = :asked
    }
    :holding(promise) if @is_time_for(errand.card, errand.lead) => {
      @enter("say {promise}")
      errand.stage = :done
    }
    else => return false
  }

  true
}

// Takes one step towards this relative's promise, by way of the wrong room, if there's one to take.
fn Player.seek(edit self, edit errand: Errand, wrong_room: Str) -> Bool {
  if errand.stage is :asked and @room_wished_for(errand.card) is some(room) {
    errand.stage = :guessing(room)
  }

  match errand.stage {
    :guessing(_) if @room() != wrong_room => @enter("go {wrong_room}")
    :guessing(room) => {
      expect @search() is none
      errand.stage = :seeking(room)
    }
    :seeking(room) if @room() != room => @enter("go {room}")
    :seeking(_) => errand.stage = :holding(@search() else panic("the wish misled"))
    else => return false
  }

  true
}

// Sends each apology, question and promise once, and returns how the evening ended.
fn play_second_act(number: evening.Number) -> Text {
  (game, opening) = Game.start(number)
  var player = Player { game, seen: opening.paragraphs }
  player.unpack_everything()

  // This isn't knowledge that helps: it's to make sure that each first guess is wasted.
  tonight = evening.Evening(number)
  wrong_room = rooms.first_where(
    room => not family.Relative.all.any(who => tonight.wish_of(who).room.name == room)
  ) else panic("no fourth room")

  var errands = Card.all.map(card => Errand { card, lead: player.lead(card) })
  while not errands.all(errand => errand.stage is :done) and not player.game.is_over() {
    var has_acted = false
    for edit errand in errands { has_acted = has_acted or player.speak(edit errand) }
    for edit errand in errands {
      has_acted = has_acted or player.seek(edit errand, wrong_room)
    }

    if not has_acted { player.enter("wait 5") }
  }

  if not player.game.is_over() { player.enter("sleep") }
  Page { paragraphs: player.seen.last_items(4) }.text()
}

test "a player who unpacks everything, and searches a wrong room for each wish, brings all three round" {
  set_time_limit(300s)
  for number in 1..=evening.count {
    ending = play_second_act(number)
    expect (number, ending.starts_with("All three came round.")) == (number, true)
    expect ending.ends_with("You have made peace. THE END.\n\n")
  }
}
