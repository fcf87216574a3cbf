// Reads what the player types.
import printf
import unicode
import ./addressing
import ./family { Relative }
import ./habitat { Chore, Room }
import ./minutes
import ./words { plain_words }

pub type Command =
  | look
  | examine(name: Text)
  | chore(Chore)
  | search(named: List<Room>)
  | notes
  | list_sayings
  | say(Text)
  | list_questions
  | ask(Relative)
  | recall
  | listen
  | wait(Size)
  | wait_until(Int)
  | sleep
  | help
  | quit
  | unclear(advice: Text)

const default_wait = 10

// A larger number is likely to be a time, such as 1830, and a wait can't be undone.
const longest_wait = 300

pub fn parse(line: Str) -> Command {
  typed = printf.replace_control_chars(line.replace("\t", " "))
  text = unicode.trim(typed)
  if text.starts_with("\"") { return :say(text) }
  (verb, after) = text.cut(' ')
  rest = unicode.trim(after else "")
  terms = plain_words(rest)
  noun = terms.last() else ""
  match verb.lower_ascii()[..] {
    "look" | "l" | "examine" | "x" | "read" => parse_look(noun)
    "go" | "walk" | "enter" | "climb" => parse_go(noun)
    "unpack" => :chore(:unpack)
    "open" => if rest.is_empty() or is_parcel(noun) { :chore(:unpack) } else { look_at(noun) }
    "tend" | "water" => :chore(:tend)
    "search" => :search(rooms_named_in(terms))
    "notes" | "clues" | "hint" => :notes
    "inventory" | "i" | "talk" => :list_sayings
    "say" | "send" => if rest.is_empty() { :list_sayings } else { :say(rest) }
    "ask" => parse_ask(terms)
    "recall" | "unsay" | "unsend" | "undo" | "cancel" => :recall
    "listen" => :listen
    "wait" | "z" => parse_wait(rest.lower_ascii().trim_prefix("for ").words().list())
    "sleep" if rest.is_empty() => :sleep
    "sleep" => :unclear("SLEEP, by itself, skips to the ending. For less than that, WAIT.")
    "help" | "?" => :help
    "quit" | "q" if rest.is_empty() => :quit
    "quit" | "q" => :unclear("QUIT, by itself, leaves the game. To speak, begin with SAY.")
    name if rest.is_empty() and Room.from_name(name) is some(room) => :chore(:go(room))
    else => :unclear("That isn't something you can do here. HELP lists what is.")
  }
}

fn is_parcel(name: Str) -> Bool { name is "parcel" | "parcels" | "crate" | "hatbox" | "box" }

fn parse_look(name: Str) -> Command {
  if name is "" | "around" | "room" { :look } else { look_at(name) }
}

fn look_at(name: Str) -> Command {
  if name == "notes" { :notes } else { :examine(name) }
}

fn parse_go(name: Str) -> Command {
  room =
    Room.from_name(name) else return :unclear("Go where? The greenhouse, bunk, store or cupola?")
  :chore(:go(room))
}

// "The cupola's ladder" names a room too, and a plain word has no apostrophe.
fn rooms_named_in(terms: [Text]) -> List<Room> {
  Room.all.filter(room => terms.any(term => term.trim_suffix("s") == room.name))
}

fn parse_ask(terms: [Text]) -> Command {
  if addressing.relative_named(terms) is some(relative) { :ask(relative) } else { :list_questions }
}

fn parse_wait(terms: [Str]) -> Command {
  match terms {
    [] => :wait(default_wait)
    [time] | ["until" | "till", time] if minutes.from_clock(time) is some(at) => :wait_until(at)
    [count] | [count, "minute" | "minutes" | "min" | "mins"] if length(count) is some(n) => :wait(n)
    else => :unclear("Wait how long? Try WAIT 5, or WAIT UNTIL 18:30.")
  }
}

fn length(digits: Str) -> Size? {
  count = try digits.to_int()
  if 0 < count <= longest_wait { count } else { none }
}

test parse {
  "say"                      => :list_sayings
  "  SAY   Keep it, Mum "    => :say("Keep it, Mum")
  "\"hello\""                => :say("\"hello\"")
  "wait"                     => :wait(10)
  "wait for 7 minutes"       => :wait(7)
  "Wait until 6:30"          => :wait_until(90)
  "wait 18:30"               => :wait_until(90)
  "go to the Bunk"           => :chore(:go(:bunk))
  "cupola"                   => :chore(:go(:cupola))
  "water the beans"          => :chore(:tend)
  "open Davy's crate"        => :chore(:unpack)
  "look"                     => :look
  "look at the sandwich tin" => :examine("tin")
  "undo"                     => :recall
}

test "a wait that makes no sense is refused" {
  expect parse("wait {each("0", "-3", "soon", "until", "99999999999999999999")}") is :unclear(_)
  expect parse("wait {"for ".repeat(200_000)}") is :unclear(_)
}

test "what's said can't steer the terminal" {
  expect parse("say a\u{1b}[2Jb") is :say(text) and not text.has('\u{1b}')
}

test "a line that goes on to something else can't end the evening, or spend any of it" (
  number: u32,
) {
  verb = each("sleep", "quit", "q", "open", "greenhouse", "bunk", "store", "cupola")
  rest = each("{number}", "until 19:00", "the thing{number}", "well, Pip", "tin")
  expect parse("{verb} {rest}") is :unclear(_) | :examine(_)
}
