// How Mars looks: the rooms, the beans, the keepsakes and Dad's cards.
import /src/family { Relative, quiet_length, walk_length, whistle_length }
import /src/habitat { Keepsake, Room }
import /src/wishes { Wish }

pub fn description(room: Room) -> Text {
  match room {
    :greenhouse => "Forty feet of runner beans stand in the pink light, climbing rather higher "
      + "than they would at home. Dust hisses on the glass. It's the only place on the planet that "
      + "smells of rain."
    :bunk => "A bed, a shelf, and a window the size of a saucer. Mum's parcel came on the supply "
      + "ship three weeks ago. You've been using it as a bedside table."
    :store => "It's cold in here, and your spare suit hangs by the airlock like a man waiting for "
      + "a bus. Among the filters is Davy's crate, done up with far too much tape."
    :cupola => "A ladder, a stool, and all of the sky. The dish points patiently at where Earth "
      + "is going to be. Aunt Ros's hatbox is up here, as far off as you could put it."
  }
}

pub table scenery(room: Room, name: Str) -> Str? {
  :greenhouse | "beans" or "bean"     => "They turn anticlockwise round their poles, just as at home."
  :greenhouse | "glass" or "dust"     => "Outside, a dust devil is crossing the plain with nothing to do."
  :greenhouse | "things"              => "A trowel, some twine and a mug. Whatever you put down in here, the beans grow over."
  :bunk       | "bed"                 => "Made with hospital corners. She'd know, somehow."
  :bunk       | "shelf"               => "One book: the county bus timetable, which Dad wrote."
  :bunk       | "book" or "timetable" => "Dad's book has gone soft at the corners. Every bus in it is on time."
  :bunk       | "window"              => "A rock. You've named it, but you don't tell people."
  :bunk       | "parcel"              => "It's addressed to KIT, MARS. She has added the postcode anyway."
  :store      | "suit"                => "It has your stoop. You don't remember teaching it that."
  :store      | "pockets" or "pocket" => "The suit has nine pockets, and not one that can be undone in gloves."
  :store      | "airlock"             => "The only door you've ever been careful not to slam."
  :store      | "crate" or "tape"     => "On the side he's written THIS WAY UP, and then (WHATEVER THAT MEANS)."
  :store      | "filters"             => "Enough for eleven years. You try not to find that comforting."
  :cupola     | "earth" or "sky"      => "Lost in the glare by the sun. Even the glare is old news."
  :cupola     | "dish"                => "It ticks as it turns. All of your family fits down one wire."
  :cupola     | "ladder" or "stool"   => "You come up here to be alone, which takes some doing on Mars."
  :cupola     | "hatbox"              => "Striped, and tied with a knot that disapproves of you."
  _           | _                     => none
}

// What Kit does for the beans, after this many earlier visits. The later jobs come round again.
pub fn tending(earlier: Size) -> Text {
  first_jobs = [
    "You water the beans, a cupful each. It falls slowly here, like something being remembered.",
    "You tie in the leaders. There's something white down among the oldest stems, just out of reach.",
    "You thin the lowest leaves, and find the first scarlet flowers. And you can reach it now.",
  ]

  later_jobs = [
    "There being no bees, you go from flower to flower with a paintbrush, humming.",
    "You check for blackfly. The nearest one is a very long way off, but it's how you were raised.",
    "You unwind a tendril from the thermostat, and have a word with it.",
    "You pick one bean, as long as a finger, and eat it standing up.",
  ]

  if earlier < first_jobs.size { return first_jobs[earlier] }
  later_jobs[(earlier - first_jobs.size) % later_jobs.size]
}

pub fn keepsake(found: Keepsake) -> Text {
  match found {
    :tin => "The good sandwich tin, scrubbed and empty. Mum has taped a note to it: 'You forgot "
      + "these.' You remember carrying your boots downstairs, so as not to have to say goodbye."
    :letter => "The order of service for Dad's funeral. You put it with the unsent letter that's "
      + "under your pillow, the one for Mum to read out. It got as far as 'Dear all'."
    :stubs => "Parking stubs from the hospital, sixty-one of them, in a rubber band. There's no "
      + "note. Davy has put them in date order, and one is for Christmas Day."
    :stopwatch => "Dad's stopwatch, left to you. You thumb open the back, which nobody was ever "
      + "allowed to do. Scratched inside: DAVY, FIRST STEPS, 4.2 SEC. BEST I EVER TIMED."
    :rubbing => "A crayon rubbing of the kitchen door frame, with all your heights. Lowest and "
      + "faintest, under three coats of paint: ROSALIND, AGED 3. You'd never noticed it."
    :drawing => "Pip's drawing of you on Mars. You have eleven fingers, and are taller than the "
      + "rocket. Everyone else is along the bottom of the page, waving, with very long arms."
    :label => "The seed label from Dad's shed, which you planted without reading. 'Scarlet Ros,' "
      + "it says, in his writing. 'My sister's. Thirty years' work. I held the string.'"
  }
}

// What a search turns up for this wish.
pub fn thing_for(wish: Wish) -> Text {
  match wish {
    :clocks => "Dad's rota, folded into the bus timetable at Sundays. Seven clocks, in order, with "
      + "the turns for each. Last of all he has put: KITCHEN, 9 TURNS, KISS JEAN."
    :sweet_peas => "A seed packet, pushed down between two bean poles. 'Sweet peas, back door,' he "
      + "has written. 'No use to anybody. Grow them anyway.' It still rattles."
    :help => "Dad's logbook, from the knee pocket of the spare suit. Forty years of fuses and "
      + "plumbers. It's all jobs that can be done by telephone, if one doesn't mind the pauses."
    :telescope =>
      "A brass eyepiece, wedged behind the top rung of the ladder. The first thing that "
        + "you ever saw through it was Mars. Davy was holding you up by the pyjamas."
    :welcome => "An iron latchkey, on a nail above the airlock. You've touched it every time you "
      + "went out, and never turned over the tag. 'Rosalind's, when she's tall enough.'"
    :likeness => "An old photograph, which had slid down behind the window frame. The house has "
      + "all its slates. Behind your grandmother, a small girl is telling the photographer his job."
  }
}

// Dad wrote bus timetables, and timed his family too. The figures are the ones the kitchen keeps.
pub fn card(relative: Relative) -> Text {
  match relative {
    :mum => "'JEAN. Pods go in to soak: {relative.lead} min later she sits down to shell them. "
      + "Will forgive anything for the next {quiet_length}. Proposed during peas.'"
    :davy => "'DAVY. Dog drops the lead: he holds out, then walks {walk_length} min. Home "
      + "{relative.lead} min after the lead drops. Can be talked to while drying paws "
      + "({quiet_length} min).'"
    :ros => "'ROS. Kettle goes on: {relative.lead} min later she has her tea, and is human for "
      + "{quiet_length}. Say nothing in the {whistle_length} before that (whistle).'"
  }
}
