// What each relative wants for the house, and where on Mars the thing for it is.
import ./family { Relative }
import ./habitat { Room }
import ./words { Saying, Words }

// On any evening, each relative holds one of their two. Finding the thing gives the promise.
pub table Wish | holder: Relative | room: Room  | promise: Saying | thing: Str {
  clocks       | :mum             | :bunk       | :rota           | "Dad's rota"
  sweet_peas   | :mum             | :greenhouse | :packet         | "seed packet"
  help         | :davy            | :store      | :logbook        | "Dad's logbook"
  telescope    | :davy            | :cupola     | :eyepiece       | "brass eyepiece"
  welcome      | :ros             | :store      | :latchkey       | "iron latchkey"
  likeness     | :ros             | :bunk       | :photograph     | "old photograph"
}

pub fn open_to(relative: Relative) -> List<Wish> {
  Wish.all.filter(wish => wish.holder == relative)
}

// The wish that these words promise to meet, if they're a promise.
pub fn promised_by(said: Words) -> Wish? {
  Wish.all.first_where(wish => said == :saying(wish.promise))
}
