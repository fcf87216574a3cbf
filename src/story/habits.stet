// How each relative's habit sounds, from its first sign to the end of the quiet moment.
import /src/evening { Round }
import /src/family { Grievance, Relative }
import /src/lines { Line, davy, mum, room, ros }

// The first sign is worded the same each time, so that the player learns to listen for it.
pub table first_sign(relative: Relative) -> Str {
  :mum  => "Mum tips a trug of pea pods into the sink to soak."
  :davy => "Bishop the dog drops his lead on Davy's foot. Davy ignores it."
  :ros  => "Aunt Ros puts the kettle on the old range."
}

// What happens, if anything, this many minutes after a relative's quiet moment begins. Most of a
// habit comes before that.
pub fn stage(relative: Relative, minute: Int) -> Line? {
  if minute == -relative.lead { return room(first_sign(relative)) }
  is_over = minute == family.quiet_length
  match relative {
    :mum if minute == 0 => room("Mum sits down to shell the peas. Her shoulders come down an inch.")
    :mum if is_over => room("The last pod is done. Mum stands up, and is brisk again.")
    :davy if minute == -family.walk_length => room("Davy gives in, and takes Bishop for a walk.")
    :davy if minute == 0 => room("Davy is back. He kneels on the mat to dry Bishop's paws.")
    :davy if is_over => room("Davy hangs up the dog's towel, and folds his arms again.")
    :ros if minute == -family.whistle_length => room("The kettle boils, and starts to scream.")
    :ros if minute == 0 => room("The kettle stops. Aunt Ros wraps both hands round a cup of tea.")
    :ros if is_over => room("Aunt Ros rinses her cup, and puts her glasses back on.")
    else => none
  }
}

// What a relative says in a quiet moment, which the right words would answer.
pub fn confession(grievance: Grievance, round: Round) -> Line {
  match grievance {
    :funeral => mum(
      [
        "He asked for you at the end, Kit. I've never known if you minded missing the funeral.",
        "I'd have read it out at the funeral, if you'd sent a letter. Didn't you want to be there?",
        "Last of the peas. I'll ask once more and then I'll leave it. Were you sorry, love?",
      ][round]
    )
    :goodbye => mum(
      [
        "I heard the gate, the morning you went. I was sat there with the tin. Why didn't you knock?",
        "Egg and cress, they were, in that tin. Was it something I'd done, Kit?",
        "Last of the peas. I'll ask once more and then I'll leave it. Why no goodbye, love?",
      ][round]
    )
    :hospital => davy(
      [
        "Sixty-one trips to that hospital. I don't want a medal. I just wonder if anybody noticed.",
        "You came on all the hospital runs, didn't you, Bish? Does Kit know what that winter was?",
        "It's not the house I want shot of, it's that winter. One word about it would do, Kit.",
      ][round]
    )
    :stopwatch => davy(
      [
        "He let me hold the stopwatch once, when I had chickenpox. I thought it'd come to me.",
        "I don't need a stopwatch, I've got a phone. I'd just like to know if he thought of me.",
        "Go on then, Kit, you've got the stopwatch there. Was it ever going to be mine?",
      ][round]
    )
    :birthplace => ros(
      [
        "That's me on the door frame, under all of you. It's odd, to be a visitor where one was born.",
        "I don't know that I even want to win. I should just like to be asked, Kit.",
        "Last cup. By tomorrow nobody will remember whose door frame it was first. Will they?",
      ][round]
    )
    :beans => ros(
      [
        "I crossed the first of those beans with a paintbrush. I don't suppose they've even come up.",
        "One doesn't breed a bean for the glory. But one would like to be told whose bean it was.",
        "Last cup. No house, no children, one good bean. And it's on Mars in my brother's name.",
      ][round]
    )
  }
}
