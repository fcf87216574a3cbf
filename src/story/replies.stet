// What the family makes of Kit's words, given the subject that they land on.
import /src/evening { Trifle }
import /src/family { Relative }
import /src/lines { Line, davy, mum, pip, room, ros }
import /src/words { Gist }

// Davy may be out with the dog, so he only replies in his own quiet moment.
pub table on_house(gist: Gist) -> Line {
  :keep     => ros("There. Kit says keep the house. Sense, from two hundred million miles away.")
  :let_go   => mum("Let the house go. Well. It sounds almost gentle, the way you say it.")
  :sorry    => mum("You can't be sorry for a whole house, love. It's not an answer, either.")
  :thanks   => ros("Somebody is being thanked for the house. I shall assume that it's me.")
  :yours    => ros("Kit is giving the house away now. To whom? It's very hard to point, from Mars.")
  :love     => mum("We're all fond of the house, love. That's the trouble. Is that a keep or a sell?")
  :question => mum("What would make the house all right? That's one for a quiet moment, love.")
  :promise  => mum("That's a handsome promise about the house, love. Try it on somebody who's in.")
}

// This fits whether or not Kit has voted already.
pub fn on_doubtful_vote() -> Line {
  mum("I shan't guess at that, love. If it's a vote, can you give us a plain keep or sell?")
}

pub table on_trifle(trifle: Trifle, gist: Gist) -> Line {
  :mustard   | :keep     => mum("It was! He had it on everything. Fancy Kit remembering his mustard.")
  :mustard   | :let_go   => ros("Thank you. It takes a scientist to stand up to a condiment.")
  :mustard   | :sorry    => mum("Oh, love, it's only mustard. Have you carried that all this time?")
  :mustard   | :thanks   => ros("I merely found the mustard, Kit. But it did take nerve.")
  :mustard   | :yours    => ros("I have never seen this mustard before, and I resent the suggestion.")
  :mustard   | :love     => pip("Is there no mustard on Mars? That's the saddest thing I ever heard.")
  :mustard   | :question => ros("Nothing would make this mustard all right, Kit. It is past the help of science.")
  :mustard   | :promise  => ros("Kit is making vows to the mustard. I have known marriages built on less.")

  :tooth     | :keep     => pip("This was GRANDAD'S tooth? How did it get in my HEAD?")
  :tooth     | :let_go   => pip("You're right, Kit. It's been a good tooth. Goodbye, tooth.")
  :tooth     | :sorry    => mum("It's a milk tooth, Kit. They're meant to. Nobody's cross.")
  :tooth     | :thanks   => pip("I did do the tooth by myself. Nobody else has even mentioned that.")
  :tooth     | :yours    => pip("I know it's my tooth. Gran, is Kit getting enough air?")
  :tooth     | :love     => ros("Kit has been away too long. It is a tooth, and there's jam on it.")
  :tooth     | :question => pip("A toffee would fix the tooth. I keep telling everybody, and nobody has a toffee.")
  :tooth     | :promise  => pip("You promise? About my tooth? I'm putting that under the pillow as well.")

  :spider    | :keep     => mum("He did talk to that spider. I thought he was talking to me.")
  :spider    | :let_go   => ros("Its job? Jean, has that spider been on the staff?")
  :spider    | :sorry    => ros("So it was you who let the spider in. Six years we've wondered.")
  :spider    | :thanks   => pip("Kit's thanking the spider. It's about the flies, I expect.")
  :spider    | :yours    => pip("Mine? A whole spider? Oh, Kit. Oh, it's what I've always wanted.")
  :spider    | :love     => mum("They've nothing with legs up there, Ros. Hold the spider up.")
  :spider    | :question => pip("The spider IS all right. He'd just like a bigger saucepan.")
  :spider    | :promise  => mum("You mustn't go promising the spider things, love. He'll only stay.")

  :moustache | :keep     => ros("It was not. Your father took his moustache with him. I checked.")
  :moustache | :let_go   => mum("Even Mars is against it. I'll leave a razor where he'll find it.")
  :moustache | :sorry    => ros("We all failed to stop that moustache, Kit. You were furthest away.")
  :moustache | :thanks   => mum("He did grow it all himself, that's true. Nobody would have helped.")
  :moustache | :yours    => ros("I have no moustache, Kit. It is the light in this kitchen.")
  :moustache | :love     => mum("Kit loves the moustache. Well, that's it. We'll never shift it now.")
  :moustache | :question => ros("What would make the moustache all right? Hot water, and about four minutes.")
  :moustache | :promise  => ros("Promise that moustache nothing, Kit. It will take it as encouragement.")

  :smell     | :keep     => mum("It was not his smell. His was more of a creosote.")
  :smell     | :let_go   => ros("One cannot let a smell go, Kit. It has to want to leave.")
  :smell     | :sorry    => mum("The science project! The one with the eggs! I KNEW you'd hidden it.")
  :smell     | :thanks   => mum("I've been thanked for some things in my time, but never a smell.")
  :smell     | :yours    => ros("I beg your pardon. I only arrived at four, and the smell was here.")
  :smell     | :love     => pip("Kit likes the smell. What must it be like in the rocket?")
  :smell     | :question => mum("For the smell? We've tried bicarb, love. It seemed to enjoy it.")
  :smell     | :promise  => mum("Nobody's ever made a commitment to the smell before. It's come right out.")

  :gnome     | :keep     => mum("His? So THAT'S what he was laughing at, down the garden.")
  :gnome     | :let_go   => ros("I do not wish to know what that gnome's job was.")
  :gnome     | :sorry    => mum("Kit! You were on the parish youth committee! And all along, a gnome!")
  :gnome     | :thanks   => pip("That's all right. I just pulled, and there was a gnome on the end.")
  :gnome     | :yours    => ros("I was nineteen, it was Margate, and I won him fairly. Give him here.")
  :gnome     | :love     => ros("They screen astronauts, you know. And this one likes the gnome.")
  :gnome     | :question => ros("Trousers, Kit. Trousers would make the gnome all right.")
  :gnome     | :promise  => ros("You will promise no such thing, Kit. Not about that gnome.")

  :recorder  | :keep     => pip("Grandad had this in his MOUTH?")
  :recorder  | :let_go   => ros("Kit speaks for the whole solar system. Put down the recorder.")
  :recorder  | :sorry    => mum("You did buy her the recorder, love. And then you left the planet.")
  :recorder  | :thanks   => pip("You're welcome. I know a longer one.")
  :recorder  | :yours    => ros("If that recorder is handed to me, it will go in the range.")
  :recorder  | :love     => pip("Did you hear that? I'm big on Mars. I'm going to practise EVERY DAY.")
  :recorder  | :question => ros("Distance would make the recorder all right. You have about the right amount.")
  :recorder  | :promise  => pip("Kit PROMISED. About my recorder. You all heard.")

  :marrow    | :keep     => mum("Your father's? Has Mr Pruitt been reaching through the fence?")
  :marrow    | :let_go   => ros("It has done its job, Kit. Your mother has gone quite pink.")
  :marrow    | :sorry    => mum("Kit, have you been putting Mr Pruitt up to these marrows?")
  :marrow    | :thanks   => mum("Somebody ought to say that to Mr Pruitt. I'll just do my hair first.")
  :marrow    | :yours    => mum("I know the marrow's meant for me, thank you. That's what worries me.")
  :marrow    | :love     => ros("Gardeners. One puts them on another world, and they pine for marrow.")
  :marrow    | :question => mum("Mince and an onion, love. It's all that anyone can do for a marrow.")
  :marrow    | :promise  => mum("That's a lot to promise for a marrow, love. Mr Pruitt only did a ribbon.")
}

// The replies above to the sayings keep and sell pick up "it was Dad's" and "it's done its job",
// which the player's own words needn't have.
pub fn on_trifle_in_own_words(trifle: Trifle, gist: Gist) -> Line {
  match gist {
    :keep => mum("Keep the {trifle.name}? Well, if it means that much to you, love.")
    :let_go => ros("There. The {trifle.name} has to go. Even Mars says so.")
    :sorry | :thanks | :yours | :love | :question | :promise => on_trifle(trifle, gist)
  }
}

// Each trifle has one misunderstanding that turns out happily, and changes something for good.
pub table happy_gist(trifle: Trifle) -> Gist {
  :mustard   => :keep
  :tooth     => :let_go
  :spider    => :yours
  :moustache => :love
  :smell     => :sorry
  :gnome     => :keep
  :recorder  => :love
  :marrow    => :thanks
}

pub table happy_turn(trifle: Trifle) -> Line {
  :mustard   => room("The mustard is lifted onto the mantelpiece, next to the wedding photograph.")
  :tooth     => room("Pip gives the tooth a farewell wobble. Everybody stands.")
  :spider    => room("The spider is christened Commander Knees.")
  :moustache => room("Pip writes the review down for her father, and sticks it on the fridge.")
  :smell     => room("Mum laughs until she has to hold on to the draining board.")
  :gnome     => room("There's a snort. It's Aunt Ros. Then they're all off.")
  :recorder  => room("Pip bows to the loudspeaker, and knocks over the salt.")
  :marrow    => room("Mum looks at herself in the side of the toaster, and doesn't hate it.")
}

// These are for words that land in a quiet moment, and aren't the ones that were needed.
pub table in_quiet(relative: Relative, gist: Gist?) -> Line {
  :mum  | some(:keep)     => mum("The colander? It was my mother's, love. But I wasn't going to bin it.")
  :mum  | some(:let_go)   => mum("I've tried letting it go. It comes back, like the mint.")
  :mum  | some(:question) => mum("The peas? A bit of mint, love. Or were you wanting somebody else?")
  :mum  | _               => mum("I'm listening, love. It's just not quite what I was asking, is it?")
  :davy | some(:keep)     => davy("I'm not selling the dog, Kit. Bloody hell. Cover your ears, Bish.")
  :davy | some(:let_go)   => davy("He's twelve, he's not finished. Don't listen to Mars, Bish.")
  :davy | some(:question) => davy("A dry towel and a sausage. It's just me and the dog down here, Kit.")
  :davy | _               => davy("Yeah. Nearly, Kit. I thought you were going to say it, there.")
  :ros  | some(:keep)     => ros("This cup came free with petrol, Kit. But I shall treasure it.")
  :ros  | some(:let_go)   => ros("I'll let it go when I've drunk it.")
  :ros  | some(:question) => ros("A biscuit would make this tea all right. But you weren't asking me.")
  :ros  | _               => ros("You have my whole attention, Kit, and that was not quite it.")
}

pub fn on_something_unclear(subject: Str) -> Line {
  mum("I think that was about the {subject}. It's a lot to take in, love, but thank you.")
}

pub fn on_repetition(subject: Str) -> Line { pip("Kit's still going on about the {subject}.") }

pub fn on_whistle() -> Line { ros("WHAT? SPEAK UP, KIT. THE KETTLE'S GOING.") }

pub fn in_the_dark() -> Line {
  room("The kitchen is dark. Bishop hears you, and thumps his tail twice.")
}
