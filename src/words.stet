// What Kit can say, and the gist that the family gets from it.
import unicode
import ./family { Grievance, Relative }
import ./leanings
import ./notice

// All that survives of Kit's meaning when the words land on the wrong subject.
pub type Gist = keep | let_go | sorry | thanks | yours | love | question | promise

// The first seven are there from the start. The others are named for the things that give them.
pub table Saying | gist: Gist | answers: Grievance? {
  keep           | :keep      | none
  sell           | :let_go    | none
  sorry          | :sorry     | none
  miss           | :love      | none
  ask_mum        | :question  | none
  ask_davy       | :question  | none
  ask_ros        | :question  | none
  tin            | :sorry     | :goodbye
  letter         | :sorry     | :funeral
  stubs          | :thanks    | :hospital
  stopwatch      | :yours     | :stopwatch
  rubbing        | :yours     | :birthplace
  drawing        | :love      | none
  label          | :thanks    | :beans
  rota           | :promise   | none
  packet         | :promise   | none
  logbook        | :promise   | none
  eyepiece       | :promise   | none
  latchkey       | :promise   | none
  photograph     | :promise   | none
}

pub table question_for(relative: Relative) -> Saying {
  :mum  => :ask_mum
  :davy => :ask_davy
  :ros  => :ask_ros
}

// One try for each quiet moment. With no limit, repeating a saying all evening would beat aiming
// it.
pub const tries_per_saying = 3

// A saying has a limit if it has to be aimed at somebody.
pub fn Saying.is_limited(self) -> Bool { @answers is not none or @gist is :question | :promise }

// What the player types to send it.
pub fn Saying.command(self) -> Text {
  if @gist is :question { @name.replace("_", " ") } else { "say {@name}" }
}

// None of these names what it's about, so each can be taken for a remark about anything.
pub table wording(saying: Saying) -> Str {
  :keep       => "Keep it, it was Dad's."
  :sell       => "Let it go. It's done its job."
  :sorry      => "I'm sorry. That was my fault."
  :miss       => "I miss it every day, you know."
  :ask_mum    => "Mum, what would make it all right?"
  :ask_davy   => "Davy, what would make it all right?"
  :ask_ros    => "Aunt Ros, what would make it all right?"
  :tin        => "I couldn't face it, so I crept out. I'm sorry."
  :letter     => "I should have been there for that. I'm so sorry."
  :stubs      => "You dealt with it all on your own, and I never said thank you."
  :stopwatch  => "It should have been yours. It's got your name inside."
  :rubbing    => "It was yours before it was ours. What do you want to do?"
  :drawing    => "It's the most beautiful thing I've ever seen."
  :label      => "That was all your work, and I never said so. It's thriving."
  :rota       => "I'll see to it with you every Sunday, just as he did. I promise."
  :packet     => "I'll raise more just like it, and send them home. I promise."
  :logbook    => "I'll take on half of it, paperwork and all. I promise."
  :eyepiece   => "Pip shall have a good long look at it. I promise."
  :latchkey   => "It will always be there for you, day or night. I promise."
  :photograph => "I'll never let anyone forget it, just as it was. I promise."
}

pub type Words = saying(Saying) | own(Text)

pub fn Words.text(self) -> Text {
  match self {
    :saying(saying) => wording(saying)
    :own(text) => text
  }
}

pub fn Words.gist(self) -> Gist? {
  // No guess at a keep or a sell gets past the notice, or is announced as Kit's choice for the
  // house.
  claim if self is :own(_) and result is some(:keep | :let_go) { @sounds_like_a_vote() }

  match self {
    :saying(saying) => saying.gist
    :own(text) => guess_gist(text)
  }
}

// Whether these are words of Kit's own about keeping or selling, which never count as a vote.
pub fn Words.sounds_like_a_vote(self) -> Bool {
  self is :own(text) and notice.sounds_like_a_vote(text)
}

// The text's words in lower case, with no punctuation, so that "Don't!" becomes "dont".
pub fn plain_words(text: Str) -> List<Text> {
  var plain = ""
  for char in unicode.lower(text).chars {
    if char is '\'' | '’' { continue }
    plain.push_char(if unicode.is_letter(char) or char.is_digit() { char } else { ' ' })
  }

  plain.words().map(word => copy word)
}

// A vote is matched on these words.
pub fn words_but_the(text: Str) -> List<Text> { plain_words(text).filter(word => word != "the") }

// Any other saying is matched on these.
pub fn words_but_the_or_aunt(text: Str) -> List<Text> {
  plain_words(text).filter(word => word is not "the" | "aunt")
}

// The plain words of each of the text's clauses.
pub fn clauses(text: Str) -> List<List<Text>> {
  text.replace("—", "-").replace("–", "-").split_in(clause_ends).map(plain_words)
}

const clause_ends = ascii_set(".,;:!?-")

// "No" is left out, since it doesn't negate anything in "no I love it".
pub fn is_negation(word: Str) -> Bool {
  word is "not" | "never" | "cannot" | "dont" | "doesnt" | "didnt" | "cant" | "wont" | "shant"
    or word is "isnt" | "arent" | "mustnt" | "shouldnt" | "wouldnt" | "couldnt"
}

// A plain request to keep or sell outweighs any feelings that come with it.
fn guess_gist(text: Str) -> Gist? {
  match leanings.leaning_in(text) {
    some(:keep) => :keep
    some(:let_go) => :let_go
    none => first_feeling(text)
  }
}

// The family goes by the first word of feeling, and notices a "don't" earlier in the same clause.
fn first_feeling(text: Str) -> Gist? {
  for clause in clauses(text) {
    at = clause.find_where(word => feeling(word) is not none) else continue
    return if clause[..at].any(word => is_negation(word)) { none } else { feeling(clause[at]) }
  }

  none
}

table feeling(word: Str) -> Gist? {
  "sorry" or "apologise" or "apologize" or "forgive" => :sorry
  "thanks" or "thank" or "grateful" => :thanks
  "yours"                           => :yours
  "love" or "miss" or "lovely" or "beautiful" or "wonderful" => :love
  _                                 => none
}

test guess_gist {
  "Keep the house!"           => :keep
  "Please DON’T sell it"      => :keep
  "don't let it go"           => :keep
  "we can't keep it"          => :let_go
  "I'm not sure, but sell"    => :let_go
  "let the old place go"      => :let_go
  "Sorry, Mum. I love you."   => :sorry
  "I'm not sorry"             => none
  "the housekeeper has to go" => none
  ""                          => none
}

test "each grievance has one answer" {
  grievance = each(Grievance.all)
  expect Saying.all.count(saying => saying.answers == grievance) == 1
}

test "a refusal to sell is never taken for a wish to sell, nor the other way round" {
  refusal = each(
    "do not",
    "don't",
    "never",
    "cannot",
    "can't",
    "won't",
    "mustn't",
    "shouldn't",
    "wouldn't",
    "couldn't",
  )

  expect guess_gist("We {refusal} sell the house") == :keep
  expect guess_gist("I {refusal} let it go") == :keep
  expect guess_gist("We {refusal} keep it") == :let_go
}

test "of the sayings, only keep and sell can be taken for a vote" {
  saying = each(Saying.all)
  expect (Words.saying(saying).gist() == :keep) == (saying is :keep)
  expect (Words.saying(saying).gist() == :let_go) == (saying is :sell)
}
