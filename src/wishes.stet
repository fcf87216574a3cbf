// What each relative wants for the house, and where on Mars the thing for it is.
import ./family { Relative }
import ./habitat { Room }

// On any evening, each relative holds one of their two.
pub table Wish | holder: Relative | room: Room {
  clocks       | :mum             | :bunk
  sweet_peas   | :mum             | :greenhouse
  help         | :davy            | :store
  telescope    | :davy            | :cupola
  welcome      | :ros             | :store
  likeness     | :ros             | :bunk
}

pub fn open_to(relative: Relative) -> List<Wish> {
  Wish.all.filter(wish => wish.holder == relative)
}
