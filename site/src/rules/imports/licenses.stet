// Turns the license entries of a bill of materials into a box's offers.
import unicode
import ../names { name_key_of }

// One of an entry's `licenses`. Only an expression is read for operators.
pub type Declared = named(Text) | expression(Text) | unnamed

// Different entries all apply, so they make one name, which is unknown until the policy has it.
pub fn offers_from(declared: [Declared]) -> List<Text> {
  // An entry with no name is still a license, so the others mustn't pass without it.
  if declared.all(it => it == :unnamed) { return [] }

  // Sorting first makes the answer the same whatever order the entries came in.
  var different = Map<List<Text>, Reading>()
  for reading in declared.map(it => reading_of(it)).sorted_by(it => (it.offers[..], it.term[..])) {
    _ = different.get_or_insert(license_keys(reading.offers).sorted(), reading)
  }

  readings = different.values().sorted_by(it => name_key_of(it.term.replace("(", "")))
  if readings is [only] { return only.offers }
  [readings.map(it => it.term).join(" AND ")]
}

// Capitals don't matter in a license's name.
pub fn license_keys(offers: [Text]) -> List<Text> { offers.map(name => name_key_of(name)) }

// What an entry offers by itself, and how it's written beside others.
data Reading { offers: List<Text>, term: Text }

fn reading_of(declared: Declared) -> Reading {
  match declared {
    :named(name) => Reading { offers: [name], term: name }
    :unnamed => Reading { offers: ["an unnamed license"], term: "an unnamed license" }
    :expression(text) => {
      tokens = tokens_of(text)
      offers = choice_in(tokens) else return Reading {
        offers: [text],
        term: if has_bare_or(tokens) { "({text})" } else { text },
      }

      Reading { offers, term: if offers is [only] { only } else { "({offers.join(" OR ")})" } }
    }
  }
}

fn tokens_of(expression: Str) -> List<Text> {
  spaced = expression.replace("(", " ( ").replace(")", " ) ")
  spaced.words().list().map(word => "{word}")
}

// AND binds tighter than OR, so such an expression needs brackets before it's joined to another.
fn has_bare_or(tokens: [Text]) -> Bool {
  var depth = 0
  for token in tokens {
    if token == "(" { depth += 1 }
    if token == ")" { depth -= 1 }
    if token == "OR" and depth == 0 { return true }
  }

  false
}

type Token = opening | closing | either | word

// Returns none unless the expression is well formed and has no operator but OR. A doubt never gives
// a choice, so "or" in lower case is part of a name, but "and" and "with" are operators.
fn choice_in(tokens: [Text]) -> List<Text>? {
  var names = List<Text>(), depth = 0, last = Token.opening
  for text in tokens {
    if unicode.lower(text) is "and" | "with" { return none }
    token = token_of(text)
    if not may_follow(last, token) { return none }
    match token {
      :opening => depth += 1
      :closing => depth -= 1
      :either => {}
      :word => if last == :word { names[names.size - 1].add(" {text}") } else { names.push(text) }
    }

    if depth < 0 { return none }
    last = token
  }

  if depth > 0 or last is :opening | :either { return none }
  var seen = Set<Text>()
  names.filter(name => seen.add(name_key_of(name)))
}

table token_of(text: Str) -> Token {
  "("  => :opening
  ")"  => :closing
  "OR" => :either
  else => :word
}

table may_follow(last: Token, next: Token) -> Bool {
  :opening or :either | :opening or :word   => true
  :word or :closing   | :closing or :either => true
  :word               | :word               => true
  _                   | _                   => false
}
