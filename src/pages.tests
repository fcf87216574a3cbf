// What's printed during play, checked against the ending's two evenings.
//
// These tests read nothing but the pages, so they'd notice a page that shows too little, too much
// or too soon, wherever it got its lines from.
import random
import ./command
import ./evening { Evening }
import ./family { Relative }
import ./game { Game }
import ./minutes
import ./page { Page, Paragraph }
import ./playing { Timed, answer_to, as_timed, position, two_evenings }
import ./story/peace
import ./words { wording }

// A page, and the time on Mars once it's printed.
data Turn { paragraphs: List<Paragraph>, now: Int }

data Playthrough { turns: List<Turn>, yours: List<Timed>, theirs: List<Timed>, afterwards: Text }

const goodbye = "The line goes quiet. It has been quiet for twenty minutes."

fn clock_at(text: Str) -> Int {
  minutes.from_clock(text[..5]) else panic("no time in {text}")
}

fn turn_of(page: Page) -> Turn {
  prompt = page.paragraphs.last()?.text.strip_prefix("[It's ") else panic("no prompt")
  now = clock_at(prompt)
  (heard, lands) = (minutes.on_clock(now - 20), minutes.on_clock(now + 20))
  expect prompt[5..] == ". You're hearing {heard}. Words sent now land at {lands}.]"
  Turn { paragraphs: page.paragraphs, now }
}

// Types the lines, and then stays awake to the end.
fn play_through(number: evening.Number, typed: [Text]) -> Playthrough {
  (new_game, opening) = Game.start(number)
  var game = new_game, page = opening, turns = List<Turn>()
  while not game.is_over() {
    turns.push(turn_of(page))
    page = game.play(command.parse(typed.get(turns.size - 1) else "wait 300"))
  }

  turns.push(Turn { paragraphs: page.paragraphs[..position(page, goodbye)], now: 300 })
  (yours, theirs) = two_evenings(page)
  Playthrough {
    turns,
    yours,
    theirs,
    afterwards: page.paragraphs[position(page, "AFTERWARDS")..]
      .map(paragraph => paragraph.text)
      .join(" "),
  }
}

// Rules 1 and 3: a page has exactly the kitchen's lines that became twenty minutes old meanwhile.
fn Playthrough.expect_news_on_time(self) {
  var before = 19
  for turn in @turns {
    expect turn.paragraphs.filter_map(as_timed)
      == @theirs.filter(line => before < line.minute + 20 <= turn.now)
    before = turn.now
  }
}

// Rule 1: nor does a page quote a line ahead of its time, in the notes or anywhere else.
fn Playthrough.expect_nothing_early(self) {
  var first_spoken = Map<Text, Int>()
  for line in @theirs.filter(line => not line.text.starts_with("Kit: ")) {
    words = if line.text.starts_with("(") {
      line.text.trim_chars(ascii_set("()"))
    } else {
      line.text.cut(' ').1 else panic("no speaker")
    }

    _ = first_spoken.get_or_insert(words, line.minute)
  }

  for turn in @turns {
    printed = turn.paragraphs.map(paragraph => paragraph.text).join("\n")
    for words, minute in first_spoken {
      if minute + 20 > turn.now {
        expect (turn.now, printed.find_bytes(words)) == (turn.now, none)
      }
    }
  }
}

// Rule 7: the first evening is what was printed in play, in the same order, by Kit's clock.
fn Playthrough.expect_ending_as_heard(self) {
  var seen = List<Timed>()
  for turn in @turns {
    for paragraph in turn.paragraphs {
      if paragraph.text.strip_prefix("You say: \"") is some(rest) {
        (words, some(lands)) = rest.cut_text("\" (It will land at ") else panic("no landing time")
        seen.push(Timed { minute: clock_at(lands) - 20, text: "Kit: {words}" })
      }

      line = as_timed(paragraph) else continue
      text = match line.text.strip_prefix("Kit: ") {
        some(words) => "(Your voice, long after: \"{words}\")"
        none => line.text
      }

      seen.push(Timed { minute: line.minute + 20, text })
    }
  }

  expect seen == @yours
}

// Rule 2: each remark lands twenty minutes on, word for word unless the kettle is screaming.
fn Playthrough.expect_remarks_to_land(self) {
  boils = @theirs.filter(line => line.text.contains("kettle boils")).map(line => line.minute)
  landed = @yours.filter(line => line.text.starts_with("Kit: ")).map(sent => {
    minute = sent.minute + 20
    if not boils.any(start => start <= minute < start + 3) {
      return Timed { minute, text: sent.text }
    }

    Timed { minute, text: "Kit: ...eeeeeeEEEEEE... {sent.text.words().last() else ""}" }
  })

  expect @theirs.filter(line => line.text.starts_with("Kit: ")) == landed
}

// How each relative's quiet moment is heard to end.
table closing_words(relative: Relative) -> Str {
  :mum  => "(The last pod is done."
  :davy => "(Davy hangs up the dog's towel"
  :ros  => "(Aunt Ros rinses her cup"
}

// How the epilogue begins on each relative whose quarrel wasn't mended.
table regret(relative: Relative) -> Str {
  :mum  => "Mum says that it was lovely"
  :davy => "Davy drives home"
  :ros  => "Aunt Ros sends a card"
}

fn minutes_of(lines: [Timed], start: Str) -> List<Int> {
  lines.filter(line => line.text.starts_with(start)).map(line => line.minute)
}

// Each page of notes, as the time on Mars and the line under this relative's name.
fn Playthrough.now_lines(self, relative: Relative) -> List<Timed> {
  name = relative.title.upper_ascii()
  @turns.filter_map(turn => {
    at = try turn.paragraphs.find_where(paragraph => paragraph.text == name)
    expect turn.paragraphs[at + 1].margin == "  Now:    "
    Timed { minute: turn.now, text: turn.paragraphs[at + 1].text }
  })
}

// Rule 13: the notes say what the ending's lines say, twenty minutes on, and the epilogue agrees.
fn Playthrough.expect_notes_borne_out(self, tonight: Evening, relative: Relative) {
  last_reply = peace.mending(tonight.grievance_of(relative)).last() else panic("no reply")
  made_up = minutes_of(@theirs, last_reply.text()).first()
  came_round = minutes_of(@theirs, "({relative.title} has come round.").first()
  last_chance = minutes_of(@theirs, closing_words(relative))[2]
  last_try = minutes_of(@yours, "Kit: {wording(answer_to(tonight, relative))}").get(2)

  for line in @now_lines(relative) {
    hearing = line.minute - 20
    expected: Text = if made_up is some(at) and at <= hearing {
      and_round = if came_round is some(later) and later <= hearing {
        ", and came round at {minutes.on_clock(later)}"
      } else {
        ""
      }

      "Made up at {minutes.on_clock(at)}{and_round}."
    } else if last_chance <= hearing or (last_try is some(sent) and sent + 20 <= hearing) {
      "Past mending tonight."
    } else {
      "Not made up yet."
    }

    expect line == Timed { minute: line.minute, text: expected }
    if line.text.starts_with("Made up") { expect not @afterwards.contains(regret(relative)) }
    if line.text.starts_with("Past mending") { expect @afterwards.contains(regret(relative)) }
  }
}

fn check_pages(number: evening.Number, typed: [Text]) {
  played = play_through(number, typed)
  played.expect_news_on_time()
  played.expect_nothing_early()
  played.expect_ending_as_heard()
  played.expect_remarks_to_land()
  for relative in Relative.all { played.expect_notes_borne_out(Evening(number), relative) }
}

table Move        | typed: Str {
  keep            | "say keep"
  sell            | "say sell"
  tin             | "say tin"
  own_words       | "say Thank you, all of you"
  ask             | "ask davy"
  list_sayings    | "say"
  recall          | "recall"
  notes           | "notes"
  look            | "look"
  examine         | "look at card"
  help            | "help"
  nonsense        | "dance"
  listen          | "listen"
  wait_a_little   | "wait 1"
  wait_a_while    | "wait 19"
  wait_for_a_time | "wait until 21:35"
  go_bunk         | "go bunk"
  go_greenhouse   | "go greenhouse"
  unpack          | "unpack"
  tend            | "tend"
  search          | "search"
}

test "however you play, the pages show each line on time, and the ending agrees with them" (
  number: evening.Number,
  moves: List<Move>,
) {
  check_pages(number, moves.map(move => copy move.typed))
}

// Generated plays are short, and the kitchen is silent in most minutes.
test "the pages show each line on time if you speak and give one other command, by turns, all evening" {
  other = each(Move.all.filter(move => move is not :wait_for_a_time))
  var typed: List<Text> = ["go bunk", "unpack"]
  for _ in 0..280 { typed.append(["say keep", other.typed]) }
  check_pages(3, typed)
}

// Generated plays seldom mend anything. This one finds every keepsake, and then aims roughly at
// each quiet moment, from a little before it to a little after. It reads the notes at every turn.
fn rough_play(tonight: Evening) -> List<Text> {
  var rng = random.new(tonight.number), typed: List<Text> = ["tend", "tend", "tend"]
  for room in ["bunk", "store", "cupola"] { typed.append(["go {room}", "unpack", "unpack"]) }
  for minute in 80..300 {
    typed.push("wait until {minutes.on_clock(minute)}")
    for scene in tonight.scenes {
      :quiet(who, _) = scene.subject else continue
      if minute + 20 < scene.start - 4 or minute + 20 >= scene.end + 4 { continue }
      wish = tonight.wish_of(who)
      match rng.below(16) {
        0 | 1 => typed.push("say {answer_to(tonight, who).name}")
        2 | 3 => typed.push("ask {who.name}")
        4 | 5 => typed.push("say {wish.promise.name}")
        6 => typed.append(["go {wish.room.name}", "search"])
        else => {}
      }
    }
  }

  typed.flat_map(line => [copy line, "notes"])
}

test "the ending bears out the notes, and is the same if they're never read" {
  set_time_limit(120s)
  var kinds = Set<(Relative, List<u8>)>()
  for number in 1..=100 {
    tonight = Evening(number)
    typed = rough_play(tonight)
    played = play_through(number, typed)
    for relative in Relative.all {
      played.expect_notes_borne_out(tonight, relative)
      for line in played.now_lines(relative) {
        kinds.add((relative, line.text.bytes.filter(byte => not byte.is_digit())))
      }
    }

    unread = play_through(number, typed.filter(line => line != "notes"))
    expect (unread.yours, unread.theirs, unread.afterwards)
      == (played.yours, played.theirs, played.afterwards)
  }

  // Each of the three was seen with each of the four lines.
  expect kinds.size == 12
}
