// Finds the name in a line that's addressed to somebody. Everybody hears everything, so only `ask`
// cares whose name it is.
//
// The three kinds of line differ, and each difference is meant. Those over "the" and "Aunt" come
// only from how the line was split before it got here.
//
//                | Split by              | "the"   | "Aunt"           | Where a name can go
//   ask          | plain_words           | refused | only Ros's title | alone, and it can't be Pip's
//   keep or sell | words_but_the         | ignored | only Ros's title | after "to"
//   other saying | words_but_the_or_aunt | ignored | ignored          | after "to", or for some, bare
import ./family { Relative, relative_called }

// The relative whose name is all of these words.
pub fn relative_named(terms: [Text]) -> Relative? {
  match terms {
    [name] => relative_called(name)
    [title, name] if is_aunt_ros(title, name) => :ros
    else => none
  }
}

// What follows an opening address, such as the "sell" in "to Aunt Ros: sell".
pub fn after_address(terms: [Text]) -> [Text]? {
  match terms {
    ["to", name, ..] if is_listener(name) => terms[2..]
    ["to", title, name, ..] if is_aunt_ros(title, name) => terms[3..]
    else => none
  }
}

// What comes before a closing address, such as the "tin" in "tin to Mum".
pub fn before_address(terms: [Text]) -> [Text]? {
  match terms {
    [.., "to", name] if is_listener(name) => terms[..terms.size - 2]
    [.., "to", title, name] if is_aunt_ros(title, name) => terms[..terms.size - 3]
    else => none
  }
}

// What follows a name with no "to", as in "Davy, stopwatch".
pub fn after_bare_name(terms: [Text]) -> [Text]? {
  if terms is [name, ..] and is_listener(name) { terms[1..] } else { none }
}

// What comes before a name with no "to", as in "stopwatch, Davy".
pub fn before_bare_name(terms: [Text]) -> [Text]? {
  if terms is [.., name] and is_listener(name) { terms[..terms.size - 1] } else { none }
}

pub fn is_listener(name: Str) -> Bool {
  relative_called(name) is not none or name is "pip" | "philippa"
}

fn is_aunt_ros(title: Str, name: Str) -> Bool { title == "aunt" and relative_called(name) == :ros }
