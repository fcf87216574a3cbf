// Guesses whether words of the player's own lean towards keeping something or letting it go. The
// guess only chooses the reply on a trifle or in a quiet moment. For the words that bring the
// notice, see notice.stet.
//
// English has endless ways to refuse something, so this doesn't look for them. It accepts a request
// only if it knows all the words around it.
import ./words { clauses, is_negation }

pub type Leaning = keep | let_go

// There's a leaning only if each clause with a request's verb plainly asks for the same thing, and
// nothing else casts doubt on it.
pub fn leaning_in(text: Str) -> Leaning? {
  claim if result is not none {
    any clause in clauses(text) { has_request_verb(clause) }
  }

  var found = List<Leaning>(), is_in_doubt = text.has('?')
  for clause in clauses(text) {
    if has_request_verb(clause) {
      found.push(try leaning_of_clause(clause))
    } else if is_bare_refusal(clause) or (clause is ["no" | "but", ..] and not found.is_empty()) {
      is_in_doubt = true
    }
  }

  leaning = try found.first()
  if is_in_doubt or found.has(opposite(leaning)) { none } else { leaning }
}

pub fn has_request_verb(clause: [Text]) -> Bool {
  clause.any(word => request_verbs.has(word)) or (clause.has("let") and clause.has("go"))
}

// Such as the "Never!" in "Sell it! Never!"
fn is_bare_refusal(clause: [Text]) -> Bool {
  clause.any(word => is_negation(word)) and clause.all(word => can_lead_in(word))
}

// A plain clause is a lead-in, a request, and perhaps a name or a reason: "I don't think we should
// / sell the house / Mum".
fn leaning_of_clause(clause: [Text]) -> Leaning? {
  start = if clause is [first, ..] and openers.has(first) { 1 } else { 0 }
  words = without_ending(clause[start..])
  if words is ["no", "selling" | "keeping", ..] { return requested(words[1..]).map(opposite) }

  lead_in = words[..try words.find_where(word => not can_lead_in(word))]
  leaning = try requested(words[lead_in.size..])
  if is_question(lead_in) { return none }
  match lead_in.count(word => is_negation(word)) {
    0 => leaning
    1 => opposite(leaning)
    else => none
  }
}

fn without_ending(words: [Text]) -> [Text] {
  var end = words.find_where(word => word is "for" | "because") else words.size
  while end > 0 and asides.has(words[end - 1]) { end -= 1 }
  words[..end]
}

// "Can't we keep it" asks to keep it, even with no question mark.
fn is_question(lead_in: [Text]) -> Bool {
  for at in 1..lead_in.size {
    before = lead_in[at - 1]
    if lead_in[at] is "i" | "we" | "you" and (helper_verbs.has(before) or is_negation(before)) {
      return true
    }
  }

  false
}

fn requested(words: [Text]) -> Leaning? {
  last = words.size - 1
  match words {
    ["keep" | "keeping" | "save", ..] if is_object(words[1..]) => :keep
    [.., "stays"] if is_object(words[..last]) => :keep
    ["sell" | "selling" | "bin", ..] if is_object(words[1..]) => :let_go
    ["sell" | "selling", "up"] | ["get", "rid"] => :let_go
    ["get", "rid", "of", ..] if is_object(words[3..]) => :let_go
    ["let", .., "go"] | ["throw", .., "out" | "away"] if is_object(words[1..last]) => :let_go
    else => none
  }
}

// Any one thing will do, since the family takes it for whatever they're talking about.
fn is_object(words: [Text]) -> Bool {
  match words {
    [] | ["it" | "this" | "that" | "them" | "him" | "house"] => true
    [article, _] | [article, "old", _] => articles.has(article)
    else => false
  }
}

fn can_lead_in(word: Str) -> Bool {
  lead_ins.has(word) or helper_verbs.has(word) or is_negation(word)
}

table opposite(leaning: Leaning) -> Leaning {
  :keep   => :let_go
  :let_go => :keep
}

fn word_set(listed: Str) -> Set<Text> { Set.of(listed.words().map(word => copy word)) }

const request_verbs = word_set("keep keeping save stays sell selling bin rid throw")
const articles = word_set("the this that my our his dads mums")
const openers = word_set("and but so oh well yes ok okay")
const helper_verbs = word_set("am are be can could do have must shall should will would")

const lead_ins = word_set(
  "i im id ill we were wed you lets want need to rather think say vote "
    + "please now then just really ever absolutely definitely"
)

const asides = word_set("please now then mum davy ros pip everyone everybody")
