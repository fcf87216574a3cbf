// The game's own words to the player.
import /src/habitat { minutes_for, search_minutes }
import /src/page { Page }

pub const how_to_vote =
  "SAY KEEP and SAY SELL are how you vote, if they land in talk about the house. "
    + "Words of your own never vote."

const how_to_ask =
  "Once you've made it up with one of them, ASK MUM, ASK DAVY or ASK ROS in their quiet moment, "
    + "and they'll say what they want for the house. The question can follow your apology at once: "
    + "waiting to hear how that went costs too long."

pub const first_wish =
  "(That's somewhere in your rooms. LOOK for the place, and SEARCH when you're there.)"

pub fn add_introduction(edit page: Page, evening_number: Int) {
  page.tell("WHEN THIS REACHES YOU (evening {evening_number})")
  page.tell(
    "You are Kit, six years gone from Earth, and you grow beans on Mars. Dad died last year. "
      + "Today Mum, your brother Davy, his daughter Pip and Aunt Ros are sitting down in the "
      + "kitchen to decide about the house, and you have been propped against the bread bin."
  )

  page.tell(
    "Words take twenty minutes each way. What you hear is already over, and what you say will "
      + "land in a conversation that hasn't happened yet. You would like, by the end of the "
      + "evening, to have made it up with Mum, Davy and Ros. The words for that are somewhere among "
      + "your things. (HELP lists what you can do.)"
  )

  page.tell(how_to_ask)
}

pub fn add_help(edit page: Page) {
  commands: List<(Text, Text)> = [
    ("look", "Look around. Or at something: LOOK AT BEANS."),
    ("go bunk", "Go to the greenhouse, bunk, store or cupola ({minutes_for(:go(:bunk))} minutes)."),
    (
      "unpack",
      "Take out a keepsake, and have something new to say ({minutes_for(:unpack)} minutes).",
    ),
    ("tend", "Tend the beans ({minutes_for(:tend)} minutes)."),
    ("search", "Search this room for what somebody has wished for ({search_minutes} minutes)."),
    ("say", "List the things that you have to say."),
    ("say keep", "Send one of them. It takes a minute, and can't be recalled."),
    ("say ANYTHING", "Send words of your own."),
    ("ask mum", "Ask Mum, Davy or Ros what would make it all right. It takes a minute."),
    (
      "notes",
      "See where you stand with each of them, what you know of them, and what's still on its way.",
    ),
    ("listen", "Wait for the next thing from the kitchen."),
    ("wait", "Wait ten minutes. Or: WAIT 3, WAIT UNTIL 18:30."),
    ("sleep", "Let the rest of the evening go by, and see how it ends."),
    ("quit", "Leave now."),
  ]

  for (usage, meaning) in commands { page.add("  {usage.pad_end(16)}", meaning) }

  page.tell(how_to_vote)
  page.tell(how_to_ask)
  page.tell(
    "SEARCH where their wish points, and you'll have a promise to make. It brings them round if it "
      + "lands in their quiet moment, or in talk about the house before 21:30 while they're in the "
      + "kitchen. The kettle must be silent."
  )

  page.tell(
    "A keepsake's saying that could mend a quarrel can be said only three times, and so can each "
      + "question and each promise."
  )

  page.tell(
    "The kitchen's lines show the time when they were spoken. To land words at 18:50, say them "
      + "at 18:30, while you're still hearing 18:10."
  )
}

// After a sending, which has used one of the three.
pub type TriesLeft = Int where 0 <= it <= 2

pub table tries_left(left: TriesLeft) -> Str {
  0 => "(You have no tries left for that.)"
  1 => "(You have one try left for that.)"
  2 => "(You have two tries left for that.)"
}
