// Reads a remark, which is what follows `say`, as a vote, another saying or words of Kit's own.
import ./family { relative_called }
import ./habitat { Keepsake }
import ./wishes { Wish }
import ./words { Saying, Words, plain_words, telling_words, wording }

// A number alone is taken for a try at picking from the list of sayings.
pub fn is_wordless(typed: Str) -> Bool {
  match telling_words(typed) {
    [] => true
    [name] | ["to", name] if is_listener(name) => true
    else => typed.to_int() is not none
  }
}

// Anything that isn't a saying goes as it stands.
pub fn understand(typed: Str) -> Words {
  // A remark is a vote only if it says that and nothing else.
  claim if result is :saying(vote) and vote is :keep | :sell { says_only(typed, vote) }

  // A question is never a vote.
  claim if typed.chars.has('?') { result is not :saying(:keep | :sell) }

  // Nor does a remark sell the house if it may name a buyer.
  claim if ends_in_a_listener(typed) { result is not :saying(:sell) }

  if vote_in(typed) is some(vote) { return :saying(vote) }
  match saying_in(telling_words(typed)) {
    some(:keep | :sell) | none => :own(unquoted(typed))
    some(saying) => :saying(saying)
  }
}

spec fn says_only(typed: Str, vote: Saying) -> Bool {
  terms = words_but_the(typed)
  marks = ['.', ',', ';', ':', '!', '-', '\'', '"', '‘', '’', '“', '”']
  every char in typed.chars {
    char.is_space() or char is 'a'..='z' | 'A'..='Z' or marks.has(char)
  }
    and any at in 0..=terms.size {
      (is_address(terms[..at]) and is_name_of(vote, terms[at..]))
        or (vote is :keep and is_name_of(vote, terms[..at]) and is_address(terms[at..]))
    }
}

spec fn is_address(terms: [Text]) -> Bool {
  terms is [] | ["to", "aunt", "ros" | "rosalind"] or (terms is ["to", name] and is_listener(name))
}

spec fn is_name_of(vote: Saying, terms: [Text]) -> Bool {
  (vote is :keep and terms is ["keep"] | ["keep", "it" | "house"])
    or (vote is :keep and terms is ["keep", "it", "it", "was", "dads"])
    or (vote is :sell and terms is ["sell"] | ["sell", "it" | "house"] | ["let", "it", "go"])
    or (vote is :sell and terms is ["let", "it", "go", "its", "done", "its", "job"])
}

spec fn ends_in_a_listener(text: Str) -> Bool {
  words_but_the(text) is [.., name] and (is_listener(name) or name == "aunt")
}

// A vote decides the house, so it's read more strictly than any other saying.
fn vote_in(typed: Str) -> Saying? {
  if not typed.chars.all(can_be_in_a_vote) { return none }
  terms = words_but_the(typed)
  at = terms.find_where(word => word == "to") else return vote_called(terms)
  end = match terms[at..] {
    [_, "aunt", name, ..] if relative_called(name) == :ros => at + 3
    [_, name, ..] if is_listener(name) => at + 2
    else => return none
  }

  if at == 0 { return vote_called(terms[end..]) }

  // Only a keep can end in a name, since after a sell that may be a buyer.
  if end == terms.size and vote_called(terms[..at]) == :keep { :keep } else { none }
}

fn can_be_in_a_vote(char: Char) -> Bool {
  char is 'a'..='z' | 'A'..='Z' | '.' | ',' | ';' | ':' | '!' | '-' | '\'' | '"'
    or char is '‘' | '’' | '“' | '”'
    or char.is_space()
}

// Mum asks "keep it, or let it go?", so those answers are names too.
fn vote_called(terms: [Text]) -> Saying? {
  match terms {
    ["keep"] | ["keep", "it" | "house"] => :keep
    ["sell"] | ["sell", "it" | "house"] | ["let", "it", "go"] => :sell
    _ if terms == keep_typed_out => :keep
    _ if terms == sell_typed_out => :sell
    else => none
  }
}

const keep_typed_out = words_but_the(wording(:keep))
const sell_typed_out = words_but_the(wording(:sell))

// The whole remark is tried first, since a saying's own wording may begin with a name.
fn saying_in(terms: [Text]) -> Saying? {
  if saying_called(without_address(terms)) is some(saying) { return saying }
  [first, .., last] = terms else return none
  saying_beside(first, terms[1..]) else saying_beside(last, terms[..terms.size - 1])
}

// A name needs no "to" beside a keepsake's saying or a promise.
fn saying_beside(name: Str, key: [Text]) -> Saying? {
  if not is_listener(name) { return none }
  saying = try saying_called(key)
  is_from_a_keepsake = Keepsake.all.any(keepsake => keepsake.gives == saying)
  if is_from_a_keepsake or saying.gist is :promise { saying } else { none }
}

// A saying can be named, or called by the thing that gave it, or typed out.
fn saying_called(key: [Text]) -> Saying? {
  for saying in Saying.all {
    if key == telling_words(saying.name) or key == telling_words(wording(saying)) { return saying }
  }

  if Wish.all.first_where(wish => key == telling_words(wish.thing)) is some(wish) {
    return wish.promise
  }

  Keepsake.all.first_where(keepsake => key == telling_words(keepsake.title))?.gives
}

// "The tin to Mum" is just the tin, since everybody hears everything.
fn without_address(terms: [Text]) -> [Text] {
  match terms {
    ["to", name, ..] if is_listener(name) => terms[2..]
    [.., "to", name] if is_listener(name) => terms[..terms.size - 2]
    else => terms
  }
}

fn words_but_the(text: Str) -> List<Text> { plain_words(text).filter(word => word != "the") }

fn is_listener(name: Str) -> Bool {
  relative_called(name) is not none or name is "pip" | "philippa"
}

// Drops quotation marks that enclose the whole remark, where the closing one is optional.
fn unquoted(typed: Str) -> Str {
  inside = (typed.strip_prefix("\"") else return typed).trim_suffix("\"")
  if inside.has('"') { typed } else { inside.trim() }
}

test unquoted {
  `" Peas "`          => "Peas"
  `"Peas`             => "Peas"
  `"Peas" or "beans"` => `"Peas" or "beans"`
}
