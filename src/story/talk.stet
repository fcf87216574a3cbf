// What the family says when it's left to itself.
//
// Davy's lines are dropped while he's out with the dog, so nothing may depend on one. No talk
// settles its subject either, since Kit's reply can land between any two lines.
import /src/evening { Evening, HouseTalk, Trifle }
import /src/family { Grievance, Relative }
import /src/lines { Line, davy, mum, pip, room, ros }

pub fn about_house(talk: HouseTalk, tonight: Evening, come_round: [Relative]) -> List<Line> {
  match talk {
    :opening => [
      mum("Is it on? Kit, love, it's about the house. Do we keep it, or do we let it go?"),
      davy("There's an offer, and the agent wants an answer tomorrow. I say sell."),
      ros("And I say over my dead body, which David has no doubt had valued."),
      mum("And I can't choose, so it comes down to you, Kit. We vote at half past nine."),
      pip("Kit won't hear that for twenty minutes, Gran. Then it's twenty more to answer."),
      complaint(tonight.grievance_of(:davy)),
      mum("David. Not in front of the planet."),
      complaint(tonight.grievance_of(:ros)),
      pip("Is this the argument? I was told there'd be an argument."),
      complaint(tonight.grievance_of(:mum)),
      room("Nobody says anything. The fridge shudders, and thinks better of it."),
      ros("Well, nothing from Mars. Whatever becomes of this house, that pantry needs sorting."),
    ]
    :offer => [
      mum("They seemed a nice couple, the ones who want the house. They wiped their feet."),
      ros("They called the scullery 'a space', Jean. They mean to knock it through."),
      davy("They can knock it through to Belgium for that money."),
      mum("She stood on the landing and went quiet. I did that, when we first saw the house."),
    ]
    :roof => [
      mum("The man came about the roof. He looked at the house and took his cap off."),
      davy("Nineteen thousand. There are five buckets in that loft and they've all got names."),
      ros("This house has always let in a little weather. It's how one knows what's going on."),
      mum("I do lie awake and listen to it drip. Is a house worth that? I really am asking."),
    ]
    :stairs => [
      mum("It's a lot of house for one. There are rooms I only go in to wind the clocks."),
      pip("Gran has a rest halfway up the stairs. She keeps a book there."),
      davy("There's a flat by the library with a lift. I'm only saying it exists."),
      mum("But the third stair creaks just how he left it. What do you do with a house like that?"),
    ]
    :vote => {
      count = count_of_davy_and_ros(come_round.has(:davy), come_round.has(:ros))
      Relative.all.map(relative => declaration(relative, come_round.has(relative)))
        + [mum("{count} This is your last chance, Kit. The house: keep it, or let it go?")]
    }
  }
}

// Mum opens the vote, and has none of her own.
table declaration(relative: Relative, has_come_round: Bool) -> Line {
  :mum  | false => mum("Half past nine. Phones down. It's time we said what's to be done with the house.")
  :mum  | true  => mum("Half past nine. Phones down. I've come round, and I'll be happy either way. Now, the house.")
  :davy | false => davy("Sell. I'm sorry, but sell.")
  :davy | true  => davy("I've come round. Whatever Kit says, that's my vote.")
  :ros  | false => ros("Keep. I am not sorry.")
  :ros  | true  => ros("I have come round, and I'll thank you not to stare. I go with Kit.")
}

// Mum's count before her last call. It leaves out Kit, who may have voted already.
table count_of_davy_and_ros(is_davy_round: Bool, is_ros_round: Bool) -> Str {
  false | false => "One each."
  true  | false => "That's Ros for keeping, and Davy goes with you."
  false | true  => "That's Davy for selling, and Ros goes with you."
  true  | true  => "They both go with you."
}

// Each grievance is aired in the opening, so that the player can tell which keepsake answers it.
pub fn complaint(grievance: Grievance) -> Line {
  match grievance {
    :funeral => mum(
      "I kept a chair for Kit at the funeral, and not so much as a letter came to put on it. "
        + "I'm not complaining. I'm only saying there was a chair."
    )
    :goodbye => mum(
      "Kit's good at deciding. Kit left for Mars at five in the morning without a goodbye. "
        + "I'd made sandwiches. I'd put them in the good tin."
    )
    :hospital => davy(
      "It's easy to love a house from up there. Who drove Dad to the hospital all winter? "
        + "I've still got the parking stubs. No I haven't, I posted them to Mars."
    )
    :stopwatch => davy(
      "Not that I count, I'm only the one who stayed. Dad's stopwatch went to Mars. "
        + "I got the strimmer."
    )
    :birthplace => ros(
      "I was born in the room over this one. My height is on that door frame. "
        + "But I'm only the aunt, so I have had to volunteer my opinion. Nobody asked for it."
    )
    :beans => ros(
      "I saw Kit on the news, with 'my father's beans'. Thirty years I bred those beans. "
        + "Your father held the string."
    )
  }
}

pub fn about_trifle(trifle: Trifle) -> List<Line> {
  match trifle {
    :mustard => [
      ros("There is a jar of mustard in this pantry that expired eleven years ago."),
      mum("Mustard doesn't go off, Ros. It just gets more serious."),
      davy("That mustard's got a crust. It's got a sort of fur collar."),
      ros("The lid of this mustard is bulging. Does anybody else have a view?"),
    ]
    :tooth => [
      pip("Look. Everybody look. I can make this tooth go right round."),
      ros("Not at the table, Philippa. That tooth is hanging by a rumour."),
      davy("I'm not doing the thing with the door. Don't ask me to do the thing with the door."),
      pip("If a tooth comes out on a call to Mars, which planet's fairy is it?"),
    ]
    :spider => [
      mum("Don't anybody use the big saucepan. The spider's in it again."),
      pip("He's enormous. He's got knees."),
      davy("I've put that spider out four times. He gets back before I do."),
      ros("The spider is looking at me, Jean. What is the policy?"),
    ]
    :moustache => [
      ros("Since nobody else will raise it, I should like to discuss David's moustache."),
      mum("It's only been five weeks. It may be going to turn into something."),
      davy("I'm stood right here. So is the moustache."),
      pip("It had egg in it on Tuesday. On Wednesday it was the same egg."),
    ]
    :smell => [
      mum("Can anyone else smell that? It's the cupboard under the stairs again."),
      pip("It smells like a wet sock that's been told some bad news."),
      davy("It's not the dog. I've checked the dog."),
      ros("A smell like that doesn't simply happen. Somebody is responsible."),
    ]
    :gnome => [
      pip("I found a gnome in the hedge. He's got no trousers on. He was made like that."),
      ros("Good heavens. Turn that gnome to the wall."),
      davy("That gnome's been in the hedge the whole time? Facing the vicarage?"),
      mum("Well, I never bought him. I don't know where to look, with that gnome."),
    ]
    :recorder => [
      pip("I'm going to play 'London's Burning' on my recorder now. I know most of the holes."),
      room("The recorder goes on for some time. London is not spared."),
      davy("She's had eleven lessons on that recorder. I've paid for eleven lessons."),
      pip("That was the first verse. What does everybody think of my recorder?"),
    ]
    :marrow => [
      mum("Mr Pruitt next door has left another marrow on the step. It's got a ribbon on."),
      ros("A man does not put a ribbon on a marrow for nothing, Jean."),
      davy("That marrow's the size of a toddler. It wants a car seat."),
      mum("It's only being neighbourly. But what does one do about a marrow like that?"),
    ]
  }
}
