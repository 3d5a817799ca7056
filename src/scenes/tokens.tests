// Taking the members from TOKENS, and refusing the operator's slips without logging a token.
import random { Rng }
import server/scenarios { checkpoint, send_sigterm }
import ../main {
  pairs_for, restart_with, send, sign_in, sign_in_afresh, staff, token_of, with_server,
}

with scenarios

const token_a = token_of("ann")
const token_b = token_of("bob")
const token_c = token_of("cy")

type Form = plain | json

// Each pair is a name and its token.
fn Form.list(self, pairs: [(Text, Text)]) -> Text {
  match self {
    :plain => pairs.map(((name, token)) => "{name}:{token}").join(",")
    :json => "\{" + pairs.map(((name, token)) => "\"{token}\":\"{name}\"").join(",") + "}"
  }
}

// Whether the text has any six bytes in a row of the secret, or all of a shorter one.
fn has_part_of(text: Str, secret: Str) -> Bool {
  size = min(6, secret.size)
  for at in 0..=secret.size - size {
    if text.bytes.contains(secret.bytes[at..at + size]) { return true }
  }

  false
}

// Expects the start to be refused for the pair at `place`, and returns its log.
fn refusal_of(list: Str, place: Int, returning: [Str] = []) -> Text {
  if scenarios.program_is_running() { send_sigterm() }
  since = checkpoint()
  restart_with(list, returning)
  expect since.exit_codes() == [2] and since.output() == ""

  log = since.log_lines().join("\n")
  expect log.contains("pair {place} ")
  for token in [token_a, token_b, token_c] { expect not has_part_of(log, token) }

  for name in ["ann", "bob", "alexandra"] { expect not log.contains(name) }

  log
}

// Returns whether the server listens. If it doesn't, it has to have refused its settings.
fn try_to_start(list: Str) -> Bool {
  since = checkpoint()
  restart_with(list)
  is_listening = since.output().starts_with("listening")
  expect since.exit_codes().has(2) != is_listening
  is_listening
}

// ## Members

test "the members are those that the operator listed at the latest start" {
  with_server(() => {
    restart_with(pairs_for(["dee", "ann"]))
    sign_in(["dee"])
    expect send("dee", "people") == "ok 2\nperson ann\nperson dee"
    expect send("bob", "login {token_of("bob")}") == "bye bad_token"
  })
}

test "the server doesn't start with a member who couldn't be mentioned" {
  with_server(() => {
    sign_in(["ann"])
    expect send("ann", "team create ops") == "ok"
    since = checkpoint()
    restart_with(pairs_for([each("ann.lee", "ops")]))
    expect since.exit_codes() == [0, 2]
  })
}

test "the server doesn't start with more members than an inbox is sized for" {
  with_server(() => {
    members = List.filled_by(1_001, i => "m{i}")
    since = checkpoint()
    restart_with(pairs_for(members.map(member => member[..])))
    expect since.exit_codes() == [0, 2]
  })
}

test "the server starts with no members at all" {
  with_server(() => { expect try_to_start("\{}") })
}

// ## Slips

test "a token that's written before its name isn't logged" {
  with_server(() => {
    since = checkpoint()
    send_sigterm()
    restart_with("0f1e2d3c4b5a69788796a5b4c3d2e1f0:ann")
    expect since.exit_codes() == [0, 2]
    expect since.was_logged("pair 1 in TOKENS needs a token with more bytes than its name")
    expect not since.was_logged("0f1e2d3c4b5a69788796a5b4c3d2e1f0")
  })
}

test "however TOKENS is mistyped, refusing it logs no part of a token" {
  secret = "9f8e7d6c5b4a"
  token = each("0{secret}0123", "{"a".repeat(52)}{secret}", "Zm+/{secret}Zm9vYg==")
  layout = each(
    "TOKEN",
    "TOKEN:ann",
    "ann=TOKEN",
    "Ann:TOKEN",
    "ann: TOKEN",
    "ann:TOKEN,bob:TOKEN",
    "ann=TOKEN;bob:another-secret-token",
    `{"ann":"TOKEN"}`,
  )
  with_server(() => {
    since = checkpoint()
    send_sigterm()
    restart_with(layout.replace("TOKEN", token))
    expect since.exit_codes() == [0, 2]
    expect since.log_lines().filter(line => line.contains(secret)).is_empty()
  })
}

test "a pair that's the wrong way round is refused, and changes nothing" {
  with_server(() => {
    restart_with(pairs_for(["ann", "bob"]))
    sign_in(["ann"])
    expect send("ann", "create hr private\npost hr Salaries") == "ok\nok 1"
    for name in ["ann", "ann", "alexandra-featherstonehaugh"] {
      expect refusal_of("{token_a}:{name},bob:{token_b}", 1).contains("more bytes than its name")
    }

    restart_with(pairs_for(["ann", "bob"]))
    sign_in(["bob"])
    expect send("bob", "people") == "ok 2\nperson ann\nperson bob"
    sign_in_afresh(["ann"])
    expect send("ann", "threads hr") == "ok 1\nmessage hr 1 1 ann Salaries"
  })
}

test "a token has to have more bytes than its name, in either form" {
  long_name = "x".repeat(32)
  cases: List<(Text, Text, Text, Text)> = [
    ("ann:abc", "ann:abcd", "abcd", "ann"),
    ("ann:\u{e9}c", "ann:\u{e9}\u{e9}", "\u{e9}\u{e9}", "ann"),
    ("{long_name}:{token_a}", "{long_name}:{token_a}0", "{token_a}0", long_name),
    (Form.json.list([(token_a, "ann")]), Form.json.list([("ann", token_a)]), token_a, "ann"),
    (`{"\u0061bc":"ann"}`, ` { "abcd": "\u0061nn" }`, "abcd", "ann"),
  ]
  (refused, accepted, token, name) = each(cases)
  with_server(() => {
    _ = refusal_of(refused, 1)
    since = checkpoint()
    restart_with(accepted)
    expect since.was_logged("a token under 16 bytes") == (token.size < 16)
    expect send(name, "login {token}") == "ok {name}"
  })
}

test "a name that's given twice is refused at its later pair, but its token can be replaced" {
  with_server(() => {
    sign_in(["ann"])
    expect send("ann", "create hr private") == "ok"
    for (list, place) in [
      ("ann:{token_a},bob:{token_b},ann:{token_c}", 3),
      ("ann:{token_a},ann:{token_a},ann:{token_c}", 2),
      (Form.json.list([("ann", token_a), ("ann", token_c)]), 2),
      (Form.json.list([("ann", token_a), ("bob", token_b), (`\u0061nn`, token_a)]), 3),
    ] {
      expect refusal_of(list, place).contains("repeats the name")
    }

    _ = refusal_of("ann:{token_a},bob:{token_b},ann:{token_c}", 3, returning: ["ann"])
    restart_with("ann:{token_c},bob:{token_b}")
    expect send("new", "login {token_c}\nrooms") == "ok ann\nok 1\nroom hr private in"
    expect send("old", "login {token_a}") == "bye bad_token"
  })
}

test "a missing comma is refused, as is any colon in a token, and nobody is dropped" {
  with_server(() => {
    for (list, place) in [
      ("ann:{token_a} bob:{token_b},cy:{token_c}", 1),
      ("ann:{token_a};bob:{token_b},cy:{token_c}", 1),
      ("ann:{token_a}bob:{token_b},cy:{token_c}", 1),
      ("ann:{token_a},bob:{token_b}\ncy:{token_c}", 2),
      ("ann:{token_a},,bob:{token_b} cy:{token_c}", 3),
      (Form.json.list([("ann", token_a), ("bob", "{token_b}:")]), 2),
      (Form.json.list([("ann", token_a + `\u003a` + token_b)]), 1),
    ] {
      expect refusal_of(list, place).contains("colon")
    }

    _ = refusal_of("ann:{token_a} bob:{token_b},cy:{token_c}", 1, returning: ["ann,bob"])
    restart_with(pairs_for(["ann", "bob", "cy"]))
    sign_in(["ann", "bob", "cy"])
  })
}

test "a list that has none of those slips is refused in the words for what it does have" {
  (list, words) = each(
    ("ann.lee:{token_a}", "TOKENS has a bad name"),
    ("ann:{token_a},", "name:token pairs separated by commas"),
    ("ann:{token_a},bob:{token_a}", "no token can be repeated"),
    ("\{\"{token_a}\":\"ann\",}", "name:token pairs separated by commas"),
    ("\{\"{token_a}\":1}", "name:token pairs separated by commas"),
  )
  with_server(() => {
    since = checkpoint()
    restart_with(list)
    expect since.exit_codes() == [0, 2] and since.was_logged(words)
  })
}

// ## Random slips

// Tokens are often spelled as names are, which is what makes a swap dangerous.
fn some_word(edit rng: Rng, size: Int, alphabet: Str = "abcdef0123456789") -> Text {
  chars = alphabet.char_list()
  List.filled_by(size, _ => "{chars[rng.below(chars.size)]}").join("")
}

fn some_name(edit rng: Rng) -> Text {
  some_word(edit rng, 1, "abcdef") + some_word(edit rng, rng.below(32))
}

fn some_pairs(edit rng: Rng, names: [Str]) -> List<(Text, Text)> {
  names.map(name => (copy name, some_word(edit rng, 16 + rng.below(49))))
}

// Expects each pair to be one member, who signs in with its token, and nobody else to be a member.
fn expect_members(pairs: [(Text, Text)]) {
  people = pairs.map(((name, _)) => "\nperson {name}").sorted().join("")
  for (name, token) in pairs {
    expect send(name, "login {token}\npeople") == "ok {name}\nok {pairs.size}{people}"
  }
}

test "any pair that's accepted is refused the wrong way round, in words that don't depend on it" (
  seed: u64,
  form: Form,
) {
  var rng = random.new(seed)
  name = some_name(edit rng)
  size = if rng.below(2) == 0 { name.size + rng.below(2) } else { 1 + rng.below(64) }
  alphabet = if rng.below(4) == 0 { "aZ0+/=\{}[-_" } else { "abcdef0123456789" }
  token = some_word(edit rng, size, alphabet)
  with_server(() => {
    is_accepted = try_to_start(form.list([(name, token)]))
    expect is_accepted or token.size <= name.size
    if is_accepted {
      expect not try_to_start(form.list([(token, name)]))
      expect refusal_of(form.list([(token, name)]), 1)
        == refusal_of(form.list([(token_b, "bob")]), 1)
    }
  })
}

test "whichever names are listed, a start that succeeds makes each pair one member" (
  seed: u64,
  form: Form,
) {
  var rng = random.new(seed)
  names = List.filled_by(1 + rng.below(4), _ => staff[rng.below(staff.size)])
  pairs = some_pairs(edit rng, names)
  with_server(() => {
    if try_to_start(form.list(pairs)) {
      expect_members(pairs)
    } else {
      expect Set.of(names).size < names.size
    }
  })
}

test "whatever is typed for a comma, either every pair is a member or the start points to the slip" (
  seed: u64,
) {
  var rng = random.new(seed)
  pairs = some_pairs(edit rng, staff)
  place = 1 + rng.below(pairs.size - 1)
  gap = some_word(edit rng, rng.below(2), ",,, \t\n;:.|/\\&+='\"\u{ff0c}")
  list = "{Form.plain.list(pairs[..place])}{gap}{Form.plain.list(pairs[place..])}"
  with_server(() => {
    if try_to_start(list) {
      expect_members(pairs)
    } else {
      log = refusal_of(list, place)
      expect not pairs.any(((name, token)) => log.contains(name) or has_part_of(log, token))
    }
  })
}
