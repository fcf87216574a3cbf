// Which words of the player's own bring the notice that they won't count as a vote. In talk about
// the house, the same words get Mum's request for a plain keep or sell.
//
// This takes in all that leanings.stet can read, and more: "I want it sold" chooses no reply, but
// the player may well mean it as a vote.
import ./leanings
import ./words { clauses, words_but_the_or_aunt }

pub fn sounds_like_a_vote(text: Str) -> Bool {
  clauses(text).any(clause => has_notice_word(clause)) or hides_keep_or_sell(text)
}

// These are the verbs that can choose a reply, and some other forms of them, which can't.
fn has_notice_word(clause: [Text]) -> Bool {
  leanings.has_request_verb(clause)
    or clause.any(word => word is "keeps" | "kept" | "sells" | "sold" | "sale")
    or (clause.has("letting") and clause.has("go"))
}

// A vote that just misses the closed rule has to get the notice, even if its name touches another
// character, as in "sell1", or is spread over several clauses, as in "Let it, please, go".
fn hides_keep_or_sell(text: Str) -> Bool {
  var letters = ""
  for byte in text.bytes {
    letters.push_char(if byte.is_letter() { Char(byte) } else { ' ' })
  }

  words = words_but_the_or_aunt(letters)
  if words.any(word => word is "keep" | "sell") { return true }

  last_go = words.find_last_where(word => word == "go") else return false
  for at in 1..last_go {
    if words[at - 1] == "let" and words[at] == "it" { return true }
  }

  false
}
