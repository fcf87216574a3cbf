// Helpers for the tests that only type commands and read the pages.
import ./command
import ./evening
import ./game { Game }
import ./page { Page }

pub type Session { game: Game, pub readonly opening: Text }

pub fn Session.new(number: evening.Number) -> Session {
  (game, opening) = Game.start(number)
  Session { game, opening: unwrapped(opening) }
}

// Plays the commands, and returns what the last of them printed.
pub fn Session.enter(edit self, commands: Str) -> Text {
  var page = Page {}
  for line in commands.split(';') { page = @game.play(command.parse(line)) }
  unwrapped(page)
}

// On evening 1, this mends Davy's quarrel at 18:52, and asks him a minute later.
pub const the_apology = "go store; unpack; unpack; wait until 18:32; say stopwatch; ask davy"

// This finds his promise, the eyepiece, by 19:22.
pub const davys_promise_found = "{the_apology}; wait until 19:13; go cupola; search"

// The things in the rooms that a reader might take a wish to point to.
pub const landmarks: List<Text> = "beans glass dust bed shelf window parcel suit airlock filters crate ladder stool sky dish hatbox".words()
  .map(word => copy word)

fn unwrapped(page: Page) -> Text { page.text().words().list().join(" ") }

// The text from one heading to the next.
pub fn between(text: Str, first: Str, second: Str) -> Text {
  (_, some(rest)) = text.cut_text(first) else panic("no {first}")
  (section, some(_)) = rest.cut_text(second) else panic("no {second}")
  section
}
