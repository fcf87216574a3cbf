// What can be heard in the kitchen, a line at a time.

pub table Speaker | title: Str {
  mum             | "Mum"
  davy            | "Davy"
  ros             | "Ros"
  pip             | "Pip"
  kit             | "Kit"
  room            | ""  // Something that happens, with nobody speaking.
}

pub data Line { speaker: Speaker, words: Text }

pub fn mum(words: Str) -> Line { Line { speaker: :mum, words } }
pub fn davy(words: Str) -> Line { Line { speaker: :davy, words } }
pub fn ros(words: Str) -> Line { Line { speaker: :ros, words } }
pub fn pip(words: Str) -> Line { Line { speaker: :pip, words } }
pub fn room(words: Str) -> Line { Line { speaker: :room, words } }

pub fn Line.text(self) -> Text {
  if @speaker is :room { "({@words})" } else { "{@speaker.title}: {@words}" }
}
