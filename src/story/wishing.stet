// What's said of the wishes, from the asking to the promise.
import /src/family { Relative }
import /src/lines { Line, davy, mum, ros }
import /src/wishes { Wish }

// Each points to its room by something in that room's description, and in no other's.
pub fn wish_line(wish: Wish) -> Line {
  match wish {
    :clocks => mum(
      "It's the clocks, love. House or no house, I want them wound as he wound them, and he had a "
        + "rota. He tucked it in that book you took. It'll be on your shelf."
    )
    :sweet_peas => mum(
      "I can't think of this house without his sweet peas round the door, and I never saved the "
        + "seed. But he slipped a packet in with your things. Do look among the runner beans."
    )
    :help => davy(
      "Not doing it all on my own, whichever way the house goes. Dad had a logbook, every fuse and "
        + "stopcock and who to ring. It went off with you. Try the pockets of your spare suit."
    )
    :telescope => davy(
      "Pip getting a night in the loft of this house with Dad's telescope, like we had. Only you "
        + "took the eyepiece. It'll be up a ladder somewhere, wherever you go to look at the sky."
    )
    :welcome => ros(
      "I should like never to have to knock, at this house or any after it. Mother's latchkey was "
        + "to be mine, and your father gave it to you for luck. I expect you hung it by the airlock."
    )
    :likeness => ros(
      "That somebody should remember this house as it was. There is one photograph, with Mother at "
        + "the gate, and you have it. I saw it on the news, slipping down beside your little window."
    )
  }
}

// The answer to a question that has come before the apology.
pub table not_yet(relative: Relative) -> Line {
  :mum  => mum("I'll tell you, love. But there's something to put right first, isn't there?")
  :davy => davy("Nice of you to ask. There's something to put right first, though, isn't there?")
  :ros  => ros("A handsome question, Kit, and out of order. There is something to put right first.")
}
