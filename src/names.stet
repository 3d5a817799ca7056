// The name of a member, a team or a room. It's checked once, where it's read.

pub type Name = Text where is_name(it)

// A name doesn't end in `-` or `_`, so that those can follow a mention as punctuation.
fn is_name(text: Str) -> Bool {
  1 <= text.size <= 32
    and text.bytes.all(byte => byte is 'a'..='z' | '0'..='9' | '-' | '_')
    and text[0] is 'a'..='z'
    and text[text.size - 1] is not '-' | '_'
}

expect ["a", "on-call_2", "a".repeat(32)].all(text => is_name(text))
expect not ["", "Ann", "2nd", "ann-", "a b", "é", "a".repeat(33)].any(text => is_name(text))
