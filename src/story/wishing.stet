// What's said of the wishes, from the asking to the promise.
import /src/family { Relative }
import /src/lines { Line, davy, mum, room, ros }
import /src/wishes { Wish }

// Each points to its room by something in that room's description, and in no other's.
pub fn wish_line(wish: Wish) -> Line {
  match wish {
    :clocks => mum(
      "It's the clocks, love. House or no house, I want them wound as he wound them, and he had a "
        + "rota. He tucked it in that book you took. It'll be on your shelf."
    )
    :sweet_peas => mum(
      "I can't think of this house without his sweet peas round the door, and I never saved the "
        + "seed. But he slipped a packet in with your things. Do look among the runner beans."
    )
    :help => davy(
      "Not doing it all on my own, whichever way the house goes. Dad had a logbook, every fuse and "
        + "stopcock and who to ring. It went off with you. Try the pockets of your spare suit."
    )
    :telescope => davy(
      "Pip getting a night in the loft of this house with Dad's telescope, like we had. Only you "
        + "took the eyepiece. It'll be up a ladder somewhere, wherever you go to look at the sky."
    )
    :welcome => ros(
      "I should like never to have to knock, at this house or any after it. Mother's latchkey was "
        + "to be mine, and your father gave it to you for luck. I expect you hung it by the airlock."
    )
    :likeness => ros(
      "That somebody should remember this house as it was. There is one photograph, with Mother at "
        + "the gate, and you have it. I saw it on the news, slipping down beside your little window."
    )
  }
}

// The answer to a question that has come before the apology.
pub table not_yet(relative: Relative) -> Line {
  :mum  => mum("I'll tell you, love. But there's something to put right first, isn't there?")
  :davy => davy("Nice of you to ask. There's something to put right first, though, isn't there?")
  :ros  => ros("A handsome question, Kit, and out of order. There is something to put right first.")
}

// These are said in a quiet moment or in talk about the house, so they mention neither.
pub fn coming_round(wish: Wish) -> List<Line> {
  [acceptance(wish), room("{wish.holder.title} has come round. Pip draws a tick on her wrist.")]
}

table acceptance(wish: Wish) -> Line {
  :clocks     => mum("You found his rota. Then it's only walls, isn't it? It was the ticking I couldn't leave.")
  :sweet_peas => mum("His sweet peas. Oh, Kit. Then I can have them round any door at all.")
  :help       => davy("Half. You'll do half. I hadn't thought what I'd want, if I wasn't so tired.")
  :telescope  => davy("You've still got it? She'll see where you live. Right. That's all I was after.")
  :welcome    => ros("Mother's key. Then I needn't stand guard over the door, need I? What a relief.")
  :likeness   => ros("You found her, at the gate. Then it is safe, whatever happens to the bricks.")
}

// This fits whoever the promise was for, and whether or not they came round earlier.
pub fn too_late() -> Line {
  mum("It's too late for promises now, love. It's the vote, and minds are made up.")
}
