// What comes of the evening.
import /src/evening { Trifle }
import /src/family { Grievance, Relative, Vote }
import /src/kitchen { Kitchen }

pub fn paragraphs(kitchen: Kitchen, tendings: Size) -> List<Text> {
  // It opens with the house, which goes the way that Kit voted.
  claim result[0].starts_with("The house is kept") == (kitchen.vote == :keep)
  claim result[0].starts_with("The house is sold") == (kitchen.vote == :sell)

  // It closes by announcing peace if all three quarrels are mended, and only then.
  claim (result.last() == "You have made peace. THE END.")
    == every relative: Relative { kitchen.mended.has(relative) }

  var told: List<Text> = [house(kitchen.is_at_peace(), kitchen.vote)]
  for relative in Relative.all {
    grievance = kitchen.tonight.grievance_of(relative)
    told.push(if kitchen.mended.has(relative) { mended(grievance) } else { unmended(relative) })
  }

  if not kitchen.happy_accidents.is_empty() {
    told.push("And by pure misunderstanding: {kitchen.happy_accidents.map(legacy).join(" ")}")
  }

  told.push(beans(tendings))
  told.push(last_word(kitchen))
  told
}

fn last_word(kitchen: Kitchen) -> Text {
  if kitchen.is_at_peace() { return "You have made peace. THE END." }
  "You made up with {kitchen.mended.size} of the 3. There was a way to reach them all: "
    + "play this evening again with --evening {kitchen.tonight.number}. THE END."
}

table house(is_peace: Bool, vote: Vote?) -> Str {
  true  | some(:keep) => "The house is kept. It still leaks, but now they take turns with the buckets."
  true  | some(:sell) => "The house is sold, kindly. Davy takes out the third stair, and it creaks on in Mum's flat."
  true  | none        => "The house is never quite decided. They meet every Sunday to not decide it."
  false | some(:keep) => "The house is kept, and not everybody comes to it."
  false | some(:sell) => "The house is sold. The money divides more neatly than anything else."
  false | none        => "The offer lapses. The house waits, with the argument still in it."
}

table mended(grievance: Grievance) -> Str {
  :funeral    => "You finish the letter. Mum reads it out in the garden, to the chair."
  :goodbye    => "Mum now ends every call with a proper goodbye, twenty minutes early."
  :hospital   => "Davy starts sending you pictures of the dog, with no message. You know what they say."
  :stopwatch  => "You time things for Davy now. A Martian sunset, he tells people, is two hours of blue."
  :birthplace => "Aunt Ros is consulted about everything, and finds that she has fewer opinions."
  :beans      => "The first named variety on Mars is the Scarlet Ros. She pretends not to have kept the newspaper."
}

table unmended(relative: Relative) -> Str {
  :mum  => "Mum says that it was lovely to hear from you. There was a moment, over the peas."
  :davy => "Davy drives home with the radio off. He'd have listened, down on the mat with the dog."
  :ros  => "Aunt Ros sends a card at Christmas, signed in full. She was nearly human over her tea."
}

table legacy(trifle: Trifle) -> Str {
  :mustard   => "The mustard is dusted weekly, and is eventually mentioned in a will."
  :tooth     => "Pip gets a pound from each planet's tooth fairy."
  :spider    => "Commander Knees lives to a great age, and has four hundred children."
  :moustache => "The moustache, with your blessing, comes good in its second year."
  :smell     => "They look for your science project, and there really is one."
  :gnome     => "The gnome is moved to Dad's grave, facing the vicarage."
  :recorder  => "Pip is one day second oboe in a decent orchestra, and blames you."
  :marrow    => "Mr Pruitt is asked in. He turns out to be good with gutters."
}

table beans(tendings: Size) -> Str {
  0     => "The beans got nothing from you tonight, and don't bring it up."
  1..=5 => "In the greenhouse, the beans go on climbing in the dark."
  else  => "The beans have never been so fussed over. There'll be enough for a plateful."
}
