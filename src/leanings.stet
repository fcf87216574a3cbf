// Finds a leaning to keep or sell something, in words of the player's own. It's only a guess, so it
// chooses the reply on a trifle or in a quiet moment, and never decides the house.
//
// English has endless ways to refuse something, so this doesn't look for them. It accepts a request
// only if it knows all the words around it.
import ./family { Vote }
import ./words { clauses, is_negation, words_but_the_or_aunt }

// Words are unclear if they speak of keeping or selling, and don't plainly ask for one of them.
pub type Leaning = plain(Vote) | unclear

pub fn leaning_in(text: Str) -> Leaning? {
  var votes = List<Vote>(), is_in_doubt = text.has('?')
  for clause in clauses(text) {
    if mentions_a_vote(clause) {
      votes.push(vote_in(clause) else return :unclear)
    } else if is_bare_refusal(clause) or (clause is ["no" | "but", ..] and not votes.is_empty()) {
      is_in_doubt = true
    }
  }

  vote = try votes.first()
  if is_in_doubt or votes.has(opposite(vote)) { :unclear } else { :plain(vote) }
}

// "I want it sold" has no leaning that can be read, but the player may well mean it as a vote.
pub fn speaks_of_keeping_or_selling(text: Str) -> Bool {
  leaning_in(text) is not none or names_a_vote(text) or clauses(text).any(clause => {
    clause.any(word => other_forms.has(word)) or (clause.has("letting") and clause.has("go"))
  })
}

// A vote's name may touch another character, as in "sell1", or be spread over several clauses, as
// in "Let it, please, go".
fn names_a_vote(text: Str) -> Bool {
  var letters = ""
  for byte in text.bytes {
    letters.push_char(if byte.is_letter() { Char(byte) } else { ' ' })
  }

  words = words_but_the_or_aunt(letters)
  if words.any(word => word is "keep" | "sell") { return true }

  last_go = words.find_last_where(word => word == "go") else return false
  for at in 1..last_go {
    if words[at - 1] == "let" and words[at] == "it" { return true }
  }

  false
}

fn mentions_a_vote(clause: [Text]) -> Bool {
  clause.any(word => vote_words.has(word)) or (clause.has("let") and clause.has("go"))
}

// Such as the "Never!" in "Sell it! Never!"
fn is_bare_refusal(clause: [Text]) -> Bool {
  clause.any(word => is_negation(word)) and clause.all(word => can_lead_in(word))
}

// A plain clause is a lead-in, a request, and perhaps a name or a reason: "I don't think we should
// / sell the house / Mum".
fn vote_in(clause: [Text]) -> Vote? {
  start = if clause is [first, ..] and openers.has(first) { 1 } else { 0 }
  words = without_ending(clause[start..])
  if words is ["no", "selling" | "keeping", ..] { return requested(words[1..]).map(opposite) }

  lead_in = words[..try words.find_where(word => not can_lead_in(word))]
  vote = try requested(words[lead_in.size..])
  if is_question(lead_in) { return none }
  match lead_in.count(word => is_negation(word)) {
    0 => vote
    1 => opposite(vote)
    else => none
  }
}

fn without_ending(words: [Text]) -> [Text] {
  var end = words.find_where(word => word is "for" | "because") else words.size
  while end > 0 and asides.has(words[end - 1]) { end -= 1 }
  words[..end]
}

// "Can't we keep it" asks to keep it, even with no question mark.
fn is_question(lead_in: [Text]) -> Bool {
  for at in 1..lead_in.size {
    before = lead_in[at - 1]
    if lead_in[at] is "i" | "we" | "you" and (helper_verbs.has(before) or is_negation(before)) {
      return true
    }
  }

  false
}

fn requested(words: [Text]) -> Vote? {
  last = words.size - 1
  match words {
    ["keep" | "keeping" | "save", ..] if is_object(words[1..]) => :keep
    [.., "stays"] if is_object(words[..last]) => :keep
    ["sell" | "selling" | "bin", ..] if is_object(words[1..]) => :sell
    ["sell" | "selling", "up"] | ["get", "rid"] => :sell
    ["get", "rid", "of", ..] if is_object(words[3..]) => :sell
    ["let", .., "go"] | ["throw", .., "out" | "away"] if is_object(words[1..last]) => :sell
    else => none
  }
}

// Any one thing will do, since the family takes it for whatever they're talking about.
fn is_object(words: [Text]) -> Bool {
  match words {
    [] | ["it" | "this" | "that" | "them" | "him" | "house"] => true
    [article, _] | [article, "old", _] => articles.has(article)
    else => false
  }
}

fn can_lead_in(word: Str) -> Bool {
  lead_ins.has(word) or helper_verbs.has(word) or is_negation(word)
}

table opposite(vote: Vote) -> Vote {
  :keep => :sell
  :sell => :keep
}

fn word_set(listed: Str) -> Set<Text> { Set.of(listed.words().map(word => copy word)) }

const vote_words = word_set("keep keeping save stays sell selling bin rid throw")
const other_forms = word_set("keeps kept sells sold sale")
const articles = word_set("the this that my our his dads mums")
const openers = word_set("and but so oh well yes ok okay")
const helper_verbs = word_set("am are be can could do have must shall should will would")

const lead_ins = word_set(
  "i im id ill we were wed you lets want need to rather think say vote "
    + "please now then just really ever absolutely definitely"
)

const asides = word_set("please now then mum davy ros pip everyone everybody")

test leaning_in {
  "No selling!"              => :plain(:keep)
  "The house stays"          => :plain(:keep)
  "Don't sell, keep it"      => :plain(:keep)
  "We're not keeping it"     => :plain(:sell)
  "So sell up, Mum"          => :plain(:sell)
  "Bin the mustard"          => :plain(:sell)
  "Keep safe, everyone"      => :unclear
  "no keep it"               => :unclear
  "I'm for selling"          => :unclear
  "Please don't. Never mind" => none
  "Is it raining?"           => none
}
