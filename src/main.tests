// The helpers for the tests in scenes/, which run the real main on a simulated network, disk and
// clock. They're here because no other file of tests can see main.
import server/scenarios { start, write_bytes }
import ./helpers { without_times }

// The names that random lists of members are made from.
pub const staff: [Str] = ["alex", "bob", "cy", "dee"]

// ## Starting the server

// It's spelled as a name of the greatest length is, so that it could be mistaken for one.
pub fn token_of(member: Str) -> Text {
  "c9f0f895fb98ab9159f51fd0297e236d".first_bytes(32 - member.size) + member
}

// Returns a value for TOKENS.
pub fn pairs_for(members: [Str]) -> Text {
  members.map(name => "{name}:{token_of(name)}").join(",")
}

fn settings_for(tokens: Str, returning: [Str] = [], host: Str = "127.0.0.1") -> List<Text> {
  var settings: List<Text> = ["--listen", "{host}:8090", "TOKENS={tokens}"]
  for names in returning { settings.append(["--returning", names]) }

  settings
}

// The server starts on an empty disk, with Ann, Bob and Cy as its members.
pub fn with_server(scenario: fn()) {
  settings = settings_for(pairs_for(["ann", "bob", "cy"]))
  scenarios.run(main, settings: settings.map(setting => setting[..]), scenario)
}

// Stops the server first, if it's running. Each item of `returning` is an option of its own.
pub fn restart_with(tokens: Str, returning: [Str] = [], host: Str = "127.0.0.1") {
  start(settings_for(tokens, returning, host))
}

pub fn kill_and_restart(signed_in: [Str]) {
  scenarios.kill()
  start([])
  sign_in_afresh(signed_in)
}

// ## Talking to it

// Sends a line on the named connection, which stays open, and returns what arrives.
pub fn send(connection: Str, line: Str) -> Text {
  without_times(write_bytes(connection, "{line}\n", 10s).bytes().utf8_lossy())
}

pub fn receive(connection: Str) -> Text {
  without_times(write_bytes(connection, "", 1s).bytes().utf8_lossy())
}

// Returns the reply's lines, without the live ones that were waiting.
pub fn ask(member: Str, line: Str) -> List<Text> {
  _ = receive(member)
  send(member, line).lines().map(row => copy row)
}

// Expects each request to be accepted.
pub fn send_all(member: Str, lines: [Str]) {
  _ = receive(member)
  for line in lines { expect send(member, line).starts_with("ok") }
}

// Returns the number that follows `prefix`, in each line that starts with it.
pub fn numbers_after(prefix: Str, text: Str) -> List<Int> {
  text.lines().filter_map(line => (try line.strip_prefix(prefix)).cut(' ').0.to_int())
}

// ## Signing in

// Each connection is named after its member.
pub fn sign_in(members: [Str]) {
  for member in members {
    expect send(member, "login {token_of(member)}") == "ok {member}"
  }
}

// For members who have had a connection before.
pub fn sign_in_afresh(members: [Str]) {
  for member in members { scenarios.close(member) }

  sign_in(members)
}

pub fn meet_in_lobby(members: [Str]) {
  sign_in(members)
  expect send(members[0], "create lobby public") == "ok"
  for member in members { expect send(member, "join lobby") == "ok" }
}
