// What's said when a quarrel is mended, and when the house is decided.
import /src/evening { Round }
import /src/family { Grievance, Relative, Vote }
import /src/lines { Line, davy, mum, pip, room, ros }

pub fn mending(grievance: Grievance) -> List<Line> {
  match grievance {
    :funeral => [
      room("The peas stop."),
      mum("Oh, Kit. He knew where you were. He knew to the minute how long it took to reach you."),
      mum(
        "He said his goodbye twenty minutes early, so you'd have it on time. There. That's done."
      ),
    ]
    :goodbye => [
      room("The peas stop."),
      mum("I couldn't face it either. I heard you on the stairs, and I sat there and let you go."),
      mum("Six years I've been cross with you for a thing we both did. Goodbye, love. Hello."),
    ]
    :hospital => [
      davy("Right. Well. It was only driving."),
      room("Davy keeps his face in the dog for some time."),
      davy("It wasn't only driving. Thanks, Kit."),
    ]
    :stopwatch => [
      davy("It's got what? What's it say? No, don't. Forty minutes, I'll be in bits."),
      room("Davy keeps his face in the dog for some time."),
      davy("You hang on to it for me. Keep it wound. I only wanted to know."),
    ]
    :birthplace => [
      room("The cup rattles, and is put down."),
      ros("Do you know, in seventy-four years that's the first time."),
      ros("I want the door frame, and I want to be asked for Christmas. The rest is only bricks."),
    ]
    :beans => [
      ros("Thriving. Scarlet, with a white lip? My bean. On Mars."),
      room("The cup rattles, and is put down."),
      ros("Pinch out the tops, or they'll get above themselves. Thank you, Kit."),
    ]
  }
}

// This takes the place of a confession, once there's nothing left to confess.
pub table contentment(relative: Relative, round: Round) -> Line {
  :mum  | 2 => mum("You used to eat these faster than I could shell them. I've saved you a pod.")
  :mum  | _ => mum("No need to say anything, Kit. It's just nice, knowing you're on.")
  :davy | 2 => davy("Pip says you're behind the sun. So I waved at the sun, like an idiot.")
  :davy | _ => davy("Did the long way in the same time. Feel like I've put a bag down.")
  :ros  | 2 => ros("I have poured you a cup, Kit. I'm aware that it's irrational.")
  :ros  | _ => ros("This is a better cup than the last, and it's the same tea.")
}

// The reply to anything more that lands in the quiet moment of someone who's at peace.
pub table reassurance(relative: Relative) -> Line {
  :mum  => mum("I know, love. You've said it, and I've got it safe.")
  :davy => davy("We're all right, Kit. Don't milk it.")
  :ros  => ros("Quite so, dear. Now hush, and let me enjoy it.")
}

pub fn tally(vote: Vote) -> Line {
  room("Pip, who is keeping score, writes KIT: {vote.name.upper_ascii()} on the back of her hand.")
}

pub fn verdict(is_peace: Bool, come_round: [Relative], vote: Vote?) -> List<Line> {
  claim result[0].words.starts_with("Kit says keep") == (vote == :keep)
  claim result[0].words.starts_with("Kit says let it go") == (vote == :sell)

  decision: List<Line> = match (is_peace, vote) {
    _ if Relative.all.all(relative => come_round.has(relative)) => all_round(vote)
    (true, some(:keep)) => [
      mum("Kit says keep, so we keep it."),
      davy("Good. I mean it. I'll get a ladder and have a look at that roof."),
      ros("And I shall hold the ladder, and say nothing at all."),
    ]
    (true, some(:sell)) => [
      mum("Kit says let it go, so we'll let it go."),
      ros("Yes. I find that I can. We'll have one more Christmas, and do it properly."),
      davy("I'll help with the boxes. We'll go slowly. We'll read everything."),
    ]
    (true, none) => [
      mum("Kit never did say. And do you know, I don't think it was ever about the house."),
      davy("The agent can wait. Same time next Sunday?"),
      ros("I'll bring a cake."),
    ]
    (false, _) => [
      show_of_hands(come_round, vote),
      room("Coats are fetched. Everybody is very polite about the coats."),
    ]
  }

  decision + [pip("Night, Kit. When this reaches you I'll be asleep."), room("The light goes off.")]
}

// One of Davy and Ros is with Kit from the start, so the count turns on the other.
fn show_of_hands(come_round: [Relative], vote: Vote?) -> Line {
  claim result.words.starts_with("Kit says keep") == (vote == :keep)
  claim result.words.starts_with("Kit says let it go") == (vote == :sell)

  match vote {
    some(:keep) if come_round.has(:davy) =>
      mum("Kit says keep, so that's three to none. We keep it.")
    some(:keep) => mum("Kit says keep, so that's two to one. We keep it.")
    some(:sell) if come_round.has(:ros) =>
      mum("Kit says let it go, so that's three to none. I'll ring the agent.")
    some(:sell) => mum("Kit says let it go, so that's two to one. I'll ring the agent.")
    none if come_round.has(:davy) or come_round.has(:ros) =>
      mum("No vote from Kit, so there's nothing to go with. We shall have to do all this again.")
    none => mum("One each, and no vote from Kit. We shall have to go through all this again.")
  }
}

// The best ending.
fn all_round(vote: Vote?) -> List<Line> {
  decision = match vote {
    some(:keep) => mum("Kit says keep, and so say all of us. I never thought I'd hear it.")
    some(:sell) =>
      mum("Kit says let it go, and so say all of us. We've each got what we needed out of it.")
    none => mum("Kit never did say, and it can wait. We've each got what we came for.")
  }

  [
    decision,
    room("Nobody fetches a coat. Davy gets down Dad's sloe gin, and Aunt Ros finds four glasses."),
    ros("To Kit, who asked."),
    room("The fourth glass is stood by the bread bin, and left there for you."),
  ]
}
