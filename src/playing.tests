// What the tests share: a way to play, some plays on evening 1, and ways to read a page.
import ./command
import ./evening { Evening }
import ./family { Relative }
import ./game { Game, home_in, now_in, said_in }
import ./habitat { Habitat }
import ./minutes
import ./page { Page, Paragraph }
import ./words { Saying, Words }

pub type Session { game: Game, pub readonly opening: Text }

pub fn Session.new(number: evening.Number) -> Session {
  (game, opening) = Game.start(number)
  Session { game, opening: unwrapped(opening) }
}

// Plays the commands, which have semicolons between them, and returns the last one's page.
pub fn Session.play(edit self, commands: Str) -> Page {
  var page = Page {}
  for line in commands.split(';') { page = @game.play(command.parse(line)) }
  page
}

// The same, but returns the page as one line of text.
pub fn Session.enter(edit self, commands: Str) -> Text { unwrapped(@play(commands)) }

// What left Mars in each minute since five o'clock.
pub fn Session.said(self) -> List<Words?> { said_in(@game) }

pub fn Session.now(self) -> Size { now_in(@game) }

pub fn Session.home(self) -> Habitat { home_in(@game) }

// This finds the saying that answers Davy on evening 1, by 17:35.
pub const stopwatch_found = "go store; unpack; unpack"

// This mends his quarrel at 18:52, and asks him a minute later.
pub const the_apology = "{stopwatch_found}; wait until 18:32; say stopwatch; ask davy"

// This finds his promise, the eyepiece, by 19:22.
pub const davys_promise_found = "{the_apology}; wait until 19:13; go cupola; search"

// The saying that mends this relative's quarrel.
pub fn answer_to(tonight: Evening, relative: Relative) -> Saying {
  Saying.all.first_where(saying => saying.answers == tonight.grievance_of(relative))
    else panic("no answer")
}

// The things in the rooms that a reader might take a wish to point to.
pub const landmarks: List<Text> = "beans glass dust bed shelf window parcel suit airlock filters crate ladder stool sky dish hatbox".words()
  .map(word => copy word)

fn unwrapped(page: Page) -> Text { page.text().words().list().join(" ") }

// The text from one heading to the next.
pub fn between(text: Str, first: Str, second: Str) -> Text {
  (_, some(rest)) = text.cut_text(first) else panic("no {first}")
  (section, some(_)) = rest.cut_text(second) else panic("no {second}")
  section
}

// A line that has a time in its margin.
pub data Timed { minute: Int, text: Text }

pub fn as_timed(paragraph: Paragraph) -> Timed? {
  minute = try minutes.from_clock(paragraph.margin.trim_chars(">").trim())
  Timed { minute, text: paragraph.text }
}

pub fn position(page: Page, text: Str) -> Size {
  page.paragraphs.find_where(paragraph => paragraph.text == text) else panic("no {text}")
}

// The ending's lines as you heard them, and as they did.
pub fn two_evenings(ending: Page) -> (List<Timed>, List<Timed>) {
  yours = position(ending, "THE EVENING AS YOU HEARD IT")
  theirs = position(ending, "THE EVENING AS THEY HEARD IT")
  (evening_in(ending.paragraphs[yours..theirs]), evening_in(ending.paragraphs[theirs..]))
}

// An evening's lines follow its heading and one gap, with nothing between them.
fn evening_in(section: [Paragraph]) -> List<Timed> {
  lines = section.filter_map(as_timed)
  expect section[2..2 + lines.size].all(paragraph => as_timed(paragraph) is not none)
  lines
}

pub const no_vote_notice = "(That won't count as a vote. If you meant one, SAY KEEP or SAY SELL.)"

// Checks what comes of a remark about keeping or selling that's timed to land in the final vote.
pub fn expect_no_vote_from(remark: Str) {
  var game = Session(1)
  sending = game.enter("wait until 21:12; say {remark}")
  expect sending.starts_with("You say: \"{remark}\" (It will land at 21:32.) {no_vote_notice}")

  ending = game.enter("sleep")
  expect between(ending, "> 21:32 Kit: {remark} ", " 21:35 Ros")
    == "21:32 Mum: I shan't guess at that, love. If it's a vote, can you give us a plain keep or sell?"
  expect not ending.contains("KIT:")
  expect ending.contains("AFTERWARDS The offer lapses.")
}
