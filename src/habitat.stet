// Kit's rooms on Mars, and what has been found in them.
import ./family { Relative }
import ./page { Page }
import ./story/rooms
import ./wishes { Wish }
import ./words { Saying }

// Every room opens off one tunnel. Where there's a parcel, it holds Dad's card on one relative.
pub table Room | card: Relative? {
  greenhouse   | none
  bunk         | :mum
  store        | :davy
  cupola       | :ros
}

// A parcel's keepsakes come out in this order. The label is under the beans.
pub table Keepsake | room: Room  | gives: Saying | title: Str {
  tin              | :bunk       | :tin          | "sandwich tin"
  letter           | :bunk       | :letter       | "unsent letter"
  stubs            | :store      | :stubs        | "parking stubs"
  stopwatch        | :store      | :stopwatch    | "stopwatch"
  rubbing          | :cupola     | :rubbing      | "crayon rubbing"
  drawing          | :cupola     | :drawing      | "Pip's drawing"
  label            | :greenhouse | :label        | "seed label"
}

pub type Chore = go(Room) | unpack | tend

pub const search_minutes = 6

const tendings_to_find_label = 3

pub type Habitat {
  pub readonly room: Room = :greenhouse,
  pub readonly found: List<Keepsake> = [],
  pub readonly provided_for: List<Wish> = [],  // The wishes whose things have been found.
  pub readonly tendings: Size = 0,
}

pub fn Habitat.new() -> Habitat { Habitat {} }

pub fn Habitat.sayings(self) -> List<Saying> {
  // Nothing but a wish's own thing gives its promise.
  claim every wish: Wish { result.has(wish.promise) == @provided_for.has(wish) }

  from_the_start: List<Saying> = [:keep, :sell, :sorry, :miss, :ask_mum, :ask_davy, :ask_ros]
  from_the_start + @found.map(keepsake => keepsake.gives) + @provided_for.map(wish => wish.promise)
}

// The relatives whose habits Kit has read about.
pub fn Habitat.cards(self) -> List<Relative> {
  Room.all.filter(room => @has_opened(room)).filter_map(room => room.card)
}

fn Habitat.has_opened(self, room: Room) -> Bool { @found.any(keepsake => keepsake.room == room) }

fn Habitat.next_to_unpack(self) -> Keepsake? {
  if @room is :greenhouse { return none }
  Keepsake.all.first_where(keepsake => keepsake.room == @room and not @found.has(keepsake))
}

pub table minutes_for(chore: Chore) -> Size {
  :go(_)  => 3
  :unpack => 6
  :tend   => 5
}

// Why the chore can't be done here and now, or none if it can.
pub fn Habitat.refusal(self, chore: Chore) -> Text? {
  match chore {
    :go(room) if room == @room => "You're in the {room.name} already."
    :unpack if @room is :greenhouse => "The parcels from home are in the bunk, store and cupola."
    :unpack if @next_to_unpack() is none => "There's nothing left here but the packing."
    :tend if @room is not :greenhouse => "The beans are in the greenhouse."
    else => none
  }
}

pub fn Habitat.work(edit self, chore: Chore, edit page: Page) {
  require @refusal(chore) is none
  claim page.paragraphs.starts_with(old page.paragraphs)
  claim @found.starts_with(old @found)
  claim @provided_for == old @provided_for

  match chore {
    :go(room) => {
      @room = room
      @look(edit page)
    }
    :unpack => {
      is_first = not @has_opened(@room)
      @find(@next_to_unpack() else panic("an empty parcel is refused"), edit page)
      if is_first and @room.card is some(relative) {
        page.tell(
          "With it is a card in Dad's handwriting, about {relative.title}. {rooms.card(relative)}"
        )
      }

      if @next_to_unpack() is not none { page.tell("There's something else underneath.") }
    }
    :tend => {
      page.tell(rooms.tending(@tendings))
      @tendings += 1
      if @tendings == tendings_to_find_label { @find(:label, edit page) }
    }
  }
}

fn Habitat.find(edit self, keepsake: Keepsake, edit page: Page) {
  @found.push(keepsake)
  page.tell(rooms.keepsake(keepsake))
  offer(keepsake.gives, edit page)
}

fn offer(saying: Saying, edit page: Page) {
  page.tell("Now you can SAY {saying.name.upper_ascii()}: \"{words.wording(saying)}\"")
  if saying.is_limited() {
    page.tell("You can say it only three times, so aim it well.")
  }
}

pub fn Habitat.has_reason_to_search(self, heard: [Wish]) -> Bool {
  heard.any(wish => not @provided_for.has(wish))
}

// `heard` is the wishes that have reached Mars. Nothing can be found for any other.
pub fn Habitat.search(edit self, heard: [Wish], edit page: Page) {
  claim page.paragraphs.starts_with(old page.paragraphs)
  claim @found == old @found and @room == old @room
  claim every wish: Wish {
    @provided_for.has(wish)
      == ((old @provided_for).has(wish) or (heard.has(wish) and wish.room == @room))
  }

  var is_found = false
  for wish in heard {
    if wish.room != @room or @provided_for.has(wish) { continue }
    @provided_for.push(wish)
    page.tell(rooms.thing_for(wish))
    offer(wish.promise, edit page)
    is_found = true
  }

  if not is_found {
    page.tell("You go through the {@room.name}, and find nothing.")
  }
}

pub fn Habitat.look(self, edit page: Page) {
  page.tell("{@room.name.upper_ascii()}. {rooms.description(@room)}")
  if @next_to_unpack() is not none { page.add("", "There's more here to UNPACK.") }
  if @room is :greenhouse { page.add("", "You could TEND the beans.") }
  others = Room.all.filter(room => room != @room).map(room => room.name.upper_ascii())
  page.add("", "You can GO to the {others[0]}, the {others[1]} or the {others[2]}.")
}

// A keepsake, or the thing for a wish, can be looked at anywhere, once it's found.
pub fn Habitat.examine(self, name: Str) -> Text {
  if @found.first_where(keepsake => keepsake.name == name) is some(keepsake) {
    return rooms.keepsake(keepsake)
  }

  if @provided_for.first_where(wish => wish.promise.name == name) is some(wish) {
    return rooms.thing_for(wish)
  }

  if name == @room.name { return rooms.description(@room) }
  if name is "card" | "cards" and not @cards().is_empty() {
    return @cards().map(rooms.card).join(" ")
  }

  rooms.scenery(@room, name) else "You see nothing of the kind in the {@room.name}."
}
