// What comes of the evening.
import /src/evening { Trifle }
import /src/family { Grievance, Relative, Vote }
import /src/kitchen { Kitchen }
import /src/wishes { Wish }

pub fn paragraphs(kitchen: Kitchen, tendings: Size) -> List<Text> {
  // It opens with the house, which goes the way that Kit voted.
  claim result[0].starts_with("The house is kept") == (kitchen.vote == :keep)
  claim result[0].starts_with("The house is sold") == (kitchen.vote == :sell)

  // It closes by announcing peace if all three quarrels are mended, and only then.
  claim (result.last() == "You have made peace. THE END.")
    == every relative: Relative { kitchen.mended.has(relative) }

  // It goes on to tell of each quarrel, as mended or not.
  claim every relative: Relative { tells_of_quarrel(result, kitchen, relative) }

  // It tells what came of each promise that brought somebody round.
  claim every wish in kitchen.brought_round_for { result.has(promise_kept(wish, kitchen.vote)) }

  // It has the best ending if all three came round, and only then.
  claim result.has(best_ending) == every relative: Relative { kitchen.come_round().has(relative) }

  var told: List<Text> = [house(kitchen.is_at_peace(), kitchen.vote)]
  for relative in Relative.all {
    grievance = kitchen.tonight.grievance_of(relative)
    told.push(if kitchen.mended.has(relative) { mended(grievance) } else { unmended(relative) })
  }

  // Nothing below disturbs these. Saying so here keeps the proof quick.
  prove told.size == 4 and every relative: Relative { tells_of_quarrel(told, kitchen, relative) }

  told.append(kitchen.brought_round_for.map(wish => promise_kept(wish, kitchen.vote)))
  if not kitchen.happy_accidents.is_empty() {
    told.push("And by pure misunderstanding: {kitchen.happy_accidents.map(legacy).join(" ")}")
  }

  told.push(beans(tendings))
  if reckoning(kitchen) is some(text) { told.push(text) }
  told.push(last_word(kitchen))
  told
}

spec fn tells_of_quarrel(told: [Text], kitchen: Kitchen, relative: Relative) -> Bool {
  text = told.get(1 + Int(relative)) else return false
  if kitchen.mended.has(relative) {
    text == mended(kitchen.tonight.grievance_of(relative))
  } else {
    text == unmended(relative)
  }
}

// The best ending, or how far a peace fell short of it.
fn reckoning(kitchen: Kitchen) -> Text? {
  count = Relative.all.count(relative => kitchen.come_round().has(relative))
  if count == 3 { return best_ending }
  if not kitchen.is_at_peace() { return none }
  "Of the three, {in_words(count)} came round about the house. All three could have: ask what "
    + "would make it all right, and try again with --evening {kitchen.tonight.number}."
}

table in_words(count: Int) -> Str {
  0    => "none"
  1    => "one"
  else => "two"
}

const best_ending =
  "All three came round. They ring most evenings now, all at once, about nothing at all. They've "
    + "learned to leave gaps for you, forty minutes on, and you've learned to land in them. It's "
    + "the best that this evening could have gone."

fn last_word(kitchen: Kitchen) -> Text {
  if kitchen.is_at_peace() { return "You have made peace. THE END." }
  "You made up with {kitchen.mended.size} of the 3. There was a way to reach them all: "
    + "play this evening again with --evening {kitchen.tonight.number}. THE END."
}

table house(is_peace: Bool, vote: Vote?) -> Str {
  true  | some(:keep) => "The house is kept. It still leaks, but now they take turns with the buckets."
  true  | some(:sell) => "The house is sold, kindly. Davy takes out the third stair, and it creaks on in Mum's flat."
  true  | none        => "The house is never quite decided. They meet every Sunday to not decide it."
  false | some(:keep) => "The house is kept, and not everybody comes to it."
  false | some(:sell) => "The house is sold. The money divides more neatly than anything else."
  false | none        => "The offer lapses. The house waits, with the argument still in it."
}

table mended(grievance: Grievance) -> Str {
  :funeral    => "You finish the letter. Mum reads it out in the garden, to the chair."
  :goodbye    => "Mum now ends every call with a proper goodbye, twenty minutes early."
  :hospital   => "Davy starts sending you pictures of the dog, with no message. You know what they say."
  :stopwatch  => "You time things for Davy now. A Martian sunset, he tells people, is two hours of blue."
  :birthplace => "Aunt Ros is consulted about everything, and finds that she has fewer opinions."
  :beans      => "The first named variety on Mars is the Scarlet Ros. She pretends not to have kept the newspaper."
}

table promise_kept(wish: Wish, vote: Vote?) -> Str {
  :clocks     | some(:keep) => "As promised, you read Mum the rota every Sunday, and she goes round the house with the key. Every clock is twenty minutes slow."
  :clocks     | some(:sell) => "All seven clocks go to Mum's flat. As promised, you read her the rota every Sunday. The neighbours move."
  :clocks     | none        => "As promised, you read Mum the rota every Sunday. Whatever the house is waiting for, it knows the time."

  :sweet_peas | some(:keep) => "The sweet peas that you promised come home as seed, and go up round the back door as if they'd never been away."
  :sweet_peas | some(:sell) => "The sweet peas that you promised come home as seed. Mum grows them on her balcony, and posts a few through her old letterbox."
  :sweet_peas | none        => "The sweet peas that you promised come home as seed. Mum sows them in pots, so that they can stay or go."

  :help       | some(:keep) => "You take half of the logbook, as promised. The roofer has never been chased from Mars before, and comes at once."
  :help       | some(:sell) => "You take half of the logbook, as promised, and all of the solicitor. On moving day, Davy has time for lunch."
  :help       | none        => "You take half of the logbook, as promised. Nothing is settled, but Davy finds that he can bear it in halves."

  :telescope  | some(:keep) => "The eyepiece comes home, as promised. The loft is Pip's observatory now, and Davy holds her up by the pyjamas."
  :telescope  | some(:sell) => "The eyepiece comes home, as promised. The new people lend Davy and Pip the loft for a night, and she finds you first go."
  :telescope  | none        => "The eyepiece comes home, as promised. While the loft is still theirs, Davy shows Pip where you live. She waves."

  :welcome    | some(:keep) => "The latchkey that you promised still turns. Aunt Ros lets herself in at all hours, and is never once remarked on."
  :welcome    | some(:sell) => "Davy moves the old lock to Mum's new door, so that the latchkey you promised still turns. Aunt Ros never knocks again."
  :welcome    | none        => "Aunt Ros wears the latchkey that you promised on a ribbon. Whichever door it comes to, she's told, it will be made to fit."

  :likeness   | some(:keep) => "You send the photograph, as promised. Aunt Ros hangs it in the hall, and has the gate put back to match."
  :likeness   | some(:sell) => "You send the photograph, as promised. The new people ask for a copy, and Aunt Ros goes to tea to explain it."
  :likeness   | none        => "You send the photograph, as promised. Whatever becomes of the house, Aunt Ros has got it down, room by room, on the back."
}

table unmended(relative: Relative) -> Str {
  :mum  => "Mum says that it was lovely to hear from you. There was a moment, over the peas."
  :davy => "Davy drives home with the radio off. He'd have listened, down on the mat with the dog."
  :ros  => "Aunt Ros sends a card at Christmas, signed in full. She was nearly human over her tea."
}

table legacy(trifle: Trifle) -> Str {
  :mustard   => "The mustard is dusted weekly, and is eventually mentioned in a will."
  :tooth     => "Pip gets a pound from each planet's tooth fairy."
  :spider    => "Commander Knees lives to a great age, and has four hundred children."
  :moustache => "The moustache, with your blessing, comes good in its second year."
  :smell     => "They look for your science project, and there really is one."
  :gnome     => "The gnome is moved to Dad's grave, facing the vicarage."
  :recorder  => "Pip is one day second oboe in a decent orchestra, and blames you."
  :marrow    => "Mr Pruitt is asked in. He turns out to be good with gutters."
}

table beans(tendings: Size) -> Str {
  0     => "The beans got nothing from you tonight, and don't bring it up."
  1..=5 => "In the greenhouse, the beans go on climbing in the dark."
  else  => "The beans have never been so fussed over. There'll be enough for a plateful."
}

test "each promise has its own outcome for a house kept, sold and undecided" {
  votes: List<Vote?> = [:keep, :sell, none]
  outcomes = Wish.all.flat_map(wish => votes.map(vote => promise_kept(wish, vote)))
  expect Set.of(outcomes).size == 18
}
