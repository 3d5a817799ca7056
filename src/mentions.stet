// Finds the names that a text mentions. reach.stet works out who they are.
import unicode
import ./messages { Words }
import ./names { Name }

// Whether these words have `@name`, and any that they replace didn't.
pub spec fn adds(replaced: Words?, words: Words, name: Name) -> Bool {
  opaque
  mentions(words, name) and not (replaced is some(before) and mentions(before, name))
}

// The names that `adds` is true of, in the order that they first appear.
pub spec fn added(replaced: Words?, words: Words) -> [Name] {
  names = known_names_in(words) else return []
  names.filter(name => adds(replaced, words, name))
}

spec fn mentions(words: Words, name: Name) -> Bool {
  known_names_in(words) is some(names) and names.has(name)
}

// To a proof this is none if memory runs out, where a call of `names_in` would have no value.
fn known_names_in(words: Words) -> List<Name>? { names_in(words) }

// An edit only mentions the names that it adds. Otherwise mending a typo would bring back someone
// who had left the thread, and interrupt those who have joined a team since.
pub fn names_added(replaced: Words?, words: Words) -> List<Name> {
  claim every name: Name { result.has(name) == adds(replaced, words, name) }
  claim result == added(replaced, words)

  earlier = Set.of(names_in(replaced else return names_in(words)))
  names_in(words).filter(name => not earlier.has(name))
}

// Returns each name that's mentioned, once, in the order that they first appear.
fn names_in(text: Str) -> List<Name> {
  claim never panics
  claim terminates

  var found = Set<Name>(), place = Place.between_words
  for (at, c) in unicode.char_indices(text) {
    if c == '@' and name_at(place, text[at + 1..]) is some(name) { found.add(name) }
    place = place_after(place, c, text[at..])
  }

  found.into_list()
}

// Where an `@` would be, going by the text before it.
type Place =
  | between_words
  | in_word       // as in help@ops.example
  | after_joiner  // after a word and then `-`, `_` or `+`, as in jo_@ops.example or thanks-@ann
  | in_link       // as in https://blog.example/@ann

// `rest` is the text from `c` on.
fn place_after(place: Place, c: Char, rest: Str) -> Place {
  // A mark belongs to what it's on, which may be a letter, as in é, or a symbol, as in ⚠️.
  if is_mark(c) { return place }

  kind = kind_of_first(rest)
  if rest.starts_with("://") { return :in_link }
  if place is :in_link and kind is :alphanumeric | :link_punctuation { return :in_link }

  if kind is :alphanumeric { return :in_word }
  if place is :in_word | :after_joiner and c is '-' | '_' | '+' { return :after_joiner }
  :between_words
}

// Returns the name that an `@` in this place mentions. `rest` is the text after the `@`.
fn name_at(place: Place, rest: Str) -> Name? {
  if place is :in_word | :in_link { return none }

  word = leading_word(rest)
  is_domain =
    rest.strip_prefix("{word}.") is some(after_dot) and starts_with_alphanumeric(after_dot)
  if place is :after_joiner and is_domain { return none }
  Name.of(trim_punctuation(word).lower_ascii())
}

// This takes in any script's letters and accents, so that @josé isn't a mention of jos.
fn leading_word(text: Str) -> Str {
  for (at, c) in unicode.char_indices(text) {
    is_in_word = starts_with_alphanumeric(text[at..]) or is_mark(c) or c is '-' | '_'
    if not is_in_word { return text[..at] }
  }

  text
}

type Kind = alphanumeric | link_punctuation | other

// An emoji is `other`, as a space is, so that it sets a mention apart. Most are symbols anyway, but
// Unicode has ℹ️ as a letter, and 1️⃣ and #️⃣ as a digit and a `#` with marks on them, which would
// carry on a word or a link.
fn kind_of_first(text: Str) -> Kind {
  (c, size) = text.decode_char(0) else return :other
  if unicode.is_letter(c) {
    return if c == '\u{2139}' { :other } else { :alphanumeric }
  }

  is_digit = unicode.is_digit(c)
  if (is_digit or c == '#') and starts_with_keycap(text[size..]) { return :other }
  if is_digit { return :alphanumeric }
  if is_link_punctuation(c) { :link_punctuation } else { :other }
}

fn starts_with_alphanumeric(text: Str) -> Bool { kind_of_first(text) is :alphanumeric }

// A link could have a comma or a bracket too, but those may come between it and a real mention.
fn is_link_punctuation(c: Char) -> Bool {
  c is '/' | ':' | '.' | '-' | '_' | '~' | '?' | '#' | '=' | '&' | '%' | '+' | '@'
}

// Either variation selector may come between a character and the keycap that's drawn around it.
fn starts_with_keycap(marks: Str) -> Bool {
  marks.trim_prefix("\u{fe0e}").trim_prefix("\u{fe0f}").starts_with("\u{20e3}")
}

fn is_mark(c: Char) -> Bool { unicode.category(c).label.starts_with("M") }

fn trim_punctuation(word: Str) -> Str { unicode.split_suffix_where(word, c => c is '-' | '_').0 }
