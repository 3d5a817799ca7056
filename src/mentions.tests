test "a mention is an @ and a whole name, in either case" {
  expect names_in("@bob, ask (@Ann) or @bob's @on-call.") == ["bob", "ann", "on-call"]
  expect names_in("@ann/@bob _@cy_ @dee-- @@eve") == ["ann", "bob", "cy", "dee", "eve"]
  expect names_in("@annabel") == ["annabel"]
}

test "an address, or a word that can't be a name, mentions nobody" {
  text = each("help@ops.example", "josé@ops", "@", "@ ann", "@-", "@josé", "@jose\u{301}", "@2nd")
  expect names_in(text).is_empty()
  expect names_in("@" + "a".repeat(33)).is_empty()
}

test "a mention is found whatever is around it" (before: Text, after: Text) {
  expect names_in("{before} @ann {after}").has("ann")
}

// Returns the characters that have a Unicode property, or are in a category.
fn chars_with(property: Str) -> List<Char> {
  ranges = unicode.property_ranges(property) else panic("Unicode has no such property")
  var chars = List<Char>()
  for range in ranges.chunks(2) {
    for code in range[0]..=range[1] { chars.push(Char.of(u32(code)) else panic("a surrogate")) }
  }

  chars
}

// Each emoji in each of its spellings. An ASCII character is only one as a keycap, such as 1️⃣.
fn every_emoji() -> List<Text> {
  var all = List<Text>()
  for c in chars_with("Emoji") {
    for style in ["", "\u{fe0e}", "\u{fe0f}"] {
      all.push(if Int(c) < 128 { "{c}{style}\u{20e3}" } else { "{c}{style}" })
    }
  }

  all
}

test "an emoji sets a mention apart, as a space does" {
  hiding = every_emoji().filter(emoji => {
    texts: List<Text> = ["{emoji}@ann", "@ann{emoji}", "so{emoji}@ann{emoji}there"]
    texts.any(text => names_in(text) != ["ann"])
  })

  expect (hiding.size, hiding.first_items(3)) == (0, [])
}

test "wherever an emoji stands, the same names are found as with a space there" {
  texts: List<Text> = [
    "https://x.example/a*@ann",
    "https://x.example/*/@ann",
    "https://*a-@ann",
    "https:/*/x.example/@ann",
    "jo*@ops.example",
    "jo-*@ops.example",
    "jo*-@ops.example",
    "jo-@ops*.example",
    "jo-@ops.*example",
    "@*ann @bob-*cy",
  ]

  emojis = every_emoji()
  for text in texts {
    expected = names_in(text.replace("*", " "))
    differing = emojis.filter(emoji => names_in(text.replace("*", emoji)) != expected)
    expect (text, differing.first_items(3)) == (text, [])
  }
}

test "a mark is part of a word if it's on a letter, and not if it's on a symbol" {
  for mark in chars_with("Mark") {
    expect (mark, names_in("jose{mark}@ops @jose{mark} \u{2192}{mark}@ann")) == (mark, ["ann"])
  }
}

// Returns every text that takes one piece from each list, in order.
fn combinations(parts: [List<Text>]) -> List<Text> {
  var texts: List<Text> = [""]
  for part in parts {
    texts = texts.flat_map(text => part.map(piece => "{text}{piece}"))
  }

  texts
}

// Each of these has `@ops` in it.
fn links_and_addresses() -> List<Text> {
  links = combinations([
    ["https://", "HTTP://", "git+ssh://"],
    ["blog.example", "10.0.0.1:8080", "jo@my-host"],
    ["", "/~jo/a_b", "/caf\u{e9}%20", "/cafe\u{301}", "/@cy", "?q=a+b&c", "/#top"],
    ["/", "/#", "?", "?by=", "/-", "/+", "/user:"],
    ["@ops"],
    ["", "/post", "?page=2"],
  ])
  addresses = combinations([
    ["jo", "jo.lee2", "jo+list", "o'hara", "jose\u{301}"],
    ["", "_", "__", "-", "+"],
    ["@ops", "@OPS", "@ops-eu"],
    [".example", ".co.example", ".3m.example"],
  ])
  links + addresses
}

test "a link or an address mentions nobody, and hides no mention that's beside it" {
  gap = each(" ", ",", ", ", ")", ">", "\"", "!", "\u{3002}", "\u{26a0}\u{fe0f}")
  for text in links_and_addresses() {
    expect (text, names_in("@ann{gap}{text}{gap}@bob")) == (text, ["ann", "bob"])
  }
}

test "a mention that's only a little like a link or an address is found" {
  text = each("jo-@ann", "jo+@ann. So", "jo.@ann.So", "_@ann.So_", "jo/@ann", "cc:@ann", ":/@ann")
  expect names_in(text) == ["ann"]
}

// Every proof about mentions starts from what `names_in` finds, so this checks it against the rule
// in README.md, on every text of up to five of these pieces.
const pieces: List<Text> = ["", "@", "a", "B", "7", "-", "_", " ", ".", "é"]

// Whether the characters from `start` to `end` are the name in a mention.
fn is_mention_at(chars: [Char], start: Int, end: Int) -> Bool {
  is_letter_at = List.filled_by(chars.size, at => chars[at] is 'a' | 'B' | '7' | 'é')
  after_dashes = end + (chars[end..].find_where(c => c is not '-' | '_') else chars.size - end)
  chars[start - 1] == '@'
    and is_letter_at.get(start - 2) != some(true)
    and chars[start] is 'a' | 'B'
    and chars[start..end].all(c => c is 'a' | 'B' | '7' | '-' | '_')
    and is_letter_at[end - 1]
    and is_letter_at.get(after_dashes) != some(true)
}

test "the names in every short text are those that a plain search finds" {
  for number in 0..pieces.size.pow(5) {
    text =
      List.filled_by(5, place => pieces[number / pieces.size.pow(place) % pieces.size]).join("")
    chars = text.char_list()
    var expected = List<Text>()
    for start in 1..chars.size {
      for end in start + 1..=chars.size {
        if is_mention_at(chars, start, end) {
          expected.push_unique(chars[start..end].map(c => "{c}").join("").lower_ascii())
        }
      }
    }

    expect (text, names_in(text).map(name => "{name}")) == (text, expected)
  }
}

test "a name of the greatest length is found" {
  expect names_in("@{"a".repeat(32)}--") == [Name("a".repeat(32))]
}
