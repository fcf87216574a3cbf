// Reads a remark, which is what follows `say`, as a vote, another saying or words of Kit's own.
// addressing.stet sets out how the first two differ over names, "the" and "Aunt".
import ./addressing {
  after_address, after_bare_name, before_address, before_bare_name, is_listener,
}
import ./habitat { Keepsake }
import ./wishes { Wish }
import ./words { Saying, Words, wording, words_but_the, words_but_the_or_aunt }

// A name alone is nothing to send. Nor is a bare whole number, which is taken for a try at picking
// from the list of sayings.
pub fn is_wordless(typed: Str) -> Bool {
  terms = words_but_the_or_aunt(typed)
  message = after_address(terms) else after_bare_name(terms) else terms[..]
  message.is_empty() or typed.to_int() is not none
}

// Anything that isn't a saying goes as it stands.
pub fn understand(typed: Str) -> Words {
  // A remark is a vote only if it says that and nothing else. So a question is never one, and nor
  // is a sell that ends in a name, which may be a buyer's.
  claim if result is :saying(vote) and vote is :keep | :sell { says_only(typed, vote) }

  if vote_in(typed) is some(vote) { return :saying(vote) }
  match saying_in(typed) {
    // The looser reading finds a sell in "sell?" too, and that mustn't vote.
    some(:keep | :sell) | none => :own(unquoted(typed))
    some(saying) => :saying(saying)
  }
}

// The closed rule in README.md's limits. It spells out its own marks and names, to check the
// code's.
spec fn says_only(typed: Str, vote: Saying) -> Bool {
  terms = words_but_the(typed)
  marks = ['.', ',', ';', ':', '!', '-', '\'', '"', '‘', '’', '“', '”']
  every char in typed.chars {
    char.is_space() or char is 'a'..='z' | 'A'..='Z' or marks.has(char)
  }
    and any at in 0..=terms.size {
      (is_address(terms[..at]) and is_name_of(vote, terms[at..]))
        or (vote is :keep and is_name_of(vote, terms[..at]) and is_address(terms[at..]))
    }
}

spec fn is_address(terms: [Text]) -> Bool {
  terms is [] | ["to", "aunt", "ros" | "rosalind"] or (terms is ["to", name] and is_listener(name))
}

spec fn is_name_of(vote: Saying, terms: [Text]) -> Bool {
  (vote is :keep and terms is ["keep"] | ["keep", "it" | "house"])
    or (vote is :keep and terms is ["keep", "it", "it", "was", "dads"])
    or (vote is :sell and terms is ["sell"] | ["sell", "it" | "house"] | ["let", "it", "go"])
    or (vote is :sell and terms is ["let", "it", "go", "its", "done", "its", "job"])
}

// A vote decides the house, so it's read more strictly than any other saying.
fn vote_in(typed: Str) -> Saying? {
  if not typed.chars.all(can_be_in_a_vote) { return none }
  terms = words_but_the(typed)

  // Only a keep can end in a name, since after a sell that may be a buyer.
  if before_address(terms) is some(message) and vote_called(message) == :keep { return :keep }
  vote_called(after_address(terms) else terms[..])
}

fn can_be_in_a_vote(char: Char) -> Bool {
  char is 'a'..='z' | 'A'..='Z' | '.' | ',' | ';' | ':' | '!' | '-' | '\'' | '"'
    or char is '‘' | '’' | '“' | '”'
    or char.is_space()
}

// Mum asks "keep it, or let it go?", so those answers are names too.
fn vote_called(terms: [Text]) -> Saying? {
  match terms {
    ["keep"] | ["keep", "it" | "house"] => :keep
    ["sell"] | ["sell", "it" | "house"] | ["let", "it", "go"] => :sell
    _ if terms == keep_typed_out => :keep
    _ if terms == sell_typed_out => :sell
    else => none
  }
}

const keep_typed_out = words_but_the(wording(:keep))
const sell_typed_out = words_but_the(wording(:sell))

// A bare name is dropped only as a last resort, since a saying's own wording may begin with one.
fn saying_in(typed: Str) -> Saying? {
  terms = words_but_the_or_aunt(typed)
  saying_called(after_address(terms) else before_address(terms) else terms[..])
    else saying_beside_name(after_bare_name(terms))
    else saying_beside_name(before_bare_name(terms))
}

// A name needs no "to" beside a keepsake's saying or a promise.
fn saying_beside_name(message: [Text]?) -> Saying? {
  saying = try saying_called(try message)
  is_from_a_keepsake = Keepsake.all.any(keepsake => keepsake.gives == saying)
  if is_from_a_keepsake or saying.gist is :promise { saying } else { none }
}

// A saying can be named, or called by the thing that gave it, or typed out.
fn saying_called(key: [Text]) -> Saying? {
  for saying in Saying.all {
    if key == words_but_the_or_aunt(saying.name) or key == words_but_the_or_aunt(wording(saying)) {
      return saying
    }
  }

  if Wish.all.first_where(wish => key == words_but_the_or_aunt(wish.thing)) is some(wish) {
    return wish.promise
  }

  Keepsake.all.first_where(keepsake => key == words_but_the_or_aunt(keepsake.title))?.gives
}

// Drops quotation marks that enclose the whole remark, where the closing one is optional.
fn unquoted(typed: Str) -> Str {
  inside = (typed.strip_prefix("\"") else return typed).trim_suffix("\"")
  if inside.has('"') { typed } else { inside.trim() }
}

test unquoted {
  `" Peas "`          => "Peas"
  `"Peas`             => "Peas"
  `"Peas" or "beans"` => `"Peas" or "beans"`
}
