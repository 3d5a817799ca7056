// These tests run the real main on a simulated network, disk and clock.
import tasks
import server/scenarios { power_loss, set_disk_fault, start, wait, write_bytes }
import ./helpers { without_times }

with scenarios

// ## Starting the server

// It's spelled as a name of the greatest length is, so that it could be mistaken for one.
pub fn token_of(member: Str) -> Text {
  "c9f0f895fb98ab9159f51fd0297e236d".first_bytes(32 - member.size) + member
}

// Returns a value for TOKENS.
pub fn pairs_for(members: [Str]) -> Text {
  members.map(name => "{name}:{token_of(name)}").join(",")
}

fn settings_for(tokens: Str, returning: [Str] = [], host: Str = "127.0.0.1") -> List<Text> {
  var settings: List<Text> = ["--listen", "{host}:8090", "TOKENS={tokens}"]
  for names in returning { settings.append(["--returning", names]) }

  settings
}

// The server starts on an empty disk, with Ann, Bob and Cy as its members.
pub fn with_server(scenario: fn()) {
  settings = settings_for(pairs_for(["ann", "bob", "cy"]))
  scenarios.run(main, settings: settings.map(setting => setting[..]), scenario)
}

// Stops the server first, if it's running. Each item of `returning` is an option of its own.
pub fn restart_with(tokens: Str, returning: [Str] = [], host: Str = "127.0.0.1") {
  start(settings_for(tokens, returning, host))
}

pub fn kill_and_restart(signed_in: [Str]) {
  scenarios.kill()
  start([])
  sign_in_afresh(signed_in)
}

// ## Talking to it

// Sends a line on the named connection, which stays open, and returns what arrives.
pub fn send(connection: Str, line: Str) -> Text {
  without_times(write_bytes(connection, "{line}\n", 10s).bytes().utf8_lossy())
}

pub fn receive(connection: Str) -> Text {
  without_times(write_bytes(connection, "", 1s).bytes().utf8_lossy())
}

// Returns the reply's lines, without the live ones that were waiting.
pub fn ask(member: Str, line: Str) -> List<Text> {
  _ = receive(member)
  send(member, line).lines().map(row => copy row)
}

// Expects each request to be accepted.
pub fn send_all(member: Str, lines: [Str]) {
  _ = receive(member)
  for line in lines { expect send(member, line).starts_with("ok") }
}

// Returns the number that follows `prefix`, in each line that starts with it.
pub fn numbers_after(prefix: Str, text: Str) -> List<Int> {
  text.lines().filter_map(line => (try line.strip_prefix(prefix)).cut(' ').0.to_int())
}

// ## Signing in

// Each connection is named after its member.
pub fn sign_in(members: [Str]) {
  for member in members {
    expect send(member, "login {token_of(member)}") == "ok {member}"
  }
}

// For members who have had a connection before.
pub fn sign_in_afresh(members: [Str]) {
  for member in members { scenarios.close(member) }

  sign_in(members)
}

pub fn meet_in_lobby(members: [Str]) {
  sign_in(members)
  expect send(members[0], "create lobby public") == "ok"
  for member in members { expect send(member, "join lobby") == "ok" }
}

// ## Failures

// The claims on `commands.run` are about accepted requests. This one is refused after its edit.
test "a refused request saves nothing" {
  with_server(() => {
    sign_in(["ann"])
    expect send("ann", "create hr private") == "ok"
    expect send("ann", "invite hr dee") == "error no_such_person"
    expect send("ann", "who hr") == "ok 1\nperson ann"

    restart_with(pairs_for(["ann", "dee"]))
    sign_in(["dee"])
    expect send("dee", "who hr") == "error no_such_room"
  })
}

test "a message that can't be saved isn't delivered, and members can still sign in and read" {
  with_server(() => {
    meet_in_lobby(["ann", "bob"])
    set_disk_fault(:full)
    expect send("ann", "post lobby lost") == "error try_later"
    expect receive("bob") == ""
    sign_in(["cy"])
    expect send("cy", "threads lobby") == "ok 0"

    set_disk_fault(:ok)
    wait(1m)  // The store sets its reserve of disk space aside again before it accepts writes.
    expect send("ann", "post lobby kept") == "ok 1"
    expect receive("bob") == "quiet room new lobby 1 1 ann kept"
  })
}

test "whatever fails, a confirmed message is kept, and so is its mention" {
  with_server(() => {
    sign_in(["ann"])
    expect send("ann", "create lobby public") == "ok"
    reply = simulate(() => send("ann", "post lobby @bob"))

    sign_in(["bob"])
    listing = send("bob", "threads lobby")
    was_saved = listing == "ok 1\nmessage lobby 1 1 ann @bob"
    expect was_saved or (listing == "ok 0" and reply != "ok 1")
    expect send("bob", "mentions")
      == if was_saved { "ok 1\npast 1 mention lobby 1 1 ann @bob" } else { "ok 0" }
    expect send("bob", "unread")
      == if was_saved { "ok 1\nthread 1 1 1 lobby 1 1 ann @bob" } else { "ok 0" }
  })
}

test "whatever fails, seen clears all or nothing, and no NUMBER is used again" {
  set_time_limit(120s)
  with_server(() => {
    sign_in(["ann"])
    send_all("ann", ["create lobby public", "post lobby @bob", "post lobby @bob"])
    sign_in(["bob"])
    reply = simulate(() => send("bob", "seen all"))

    sign_in_afresh(["ann", "bob"])
    send_all("ann", ["post lobby @bob"])
    left = numbers_after("thread ", send("bob", "unread"))
    expect left == [3] or (left == [3, 2, 1] and reply != "ok")
  })
}

// All that's saved, as Ann can list it.
const everything: Str = "rooms\nwho lobby\nwho hr\nteams\nteam show ops\nthreads lobby\nread 1\nmentions\nunread\ncatchup 1"

test "every kind of write survives a power failure just after its reply" {
  with_server(() => {
    sign_in(["ann", "bob"])
    for (sender, line) in [
      ("bob", "create lobby public"),
      ("ann", "join lobby"),
      ("ann", "create hr private"),
      ("ann", "invite hr bob"),
      ("ann", "remove hr bob"),
      ("ann", "team create ops"),
      ("ann", "team add ops ann"),
      ("bob", "post lobby hi"),
      ("bob", "reply 1 @ops"),
      ("bob", "edit 1 @ann"),
      ("bob", "reply 1 one"),
      ("bob", "reply 1 two"),
      ("ann", "seen 1 2"),
      ("ann", "seen room lobby 3"),
      ("ann", "seen all 4"),
      ("ann", "unfollow 1"),
      ("ann", "team remove ops ann"),
      ("ann", "team delete ops"),
      ("ann", "mute hr"),
      ("ann", "unmute hr"),
      ("bob", "leave lobby"),
    ] {
      earlier = send("ann", everything)
      expect send(sender, line).starts_with("ok")
      _ = receive("ann")
      confirmed = send("ann", everything)
      expect confirmed != earlier

      power_loss()
      start([])
      sign_in_afresh(["ann", "bob"])
      expect send("ann", everything) == confirmed
    }
  })
}

test "a power failure forgets neither way of following a thread" {
  with_server(() => {
    meet_in_lobby(["ann", "bob", "cy"])
    expect send("ann", "post lobby hi") == "ok 1"
    expect send("bob", "reply 1 ho").ends_with("ok 2")
    expect send("cy", "follow 1").ends_with("ok")

    power_loss()
    start([])
    sign_in_afresh(["ann", "bob", "cy"])
    expect send("ann", "reply 1 so") == "ok 3"
    expect receive("bob") == "quiet participant new lobby 1 3 ann so"
    expect receive("cy") == "quiet following new lobby 1 3 ann so"
  })
}

test "whatever fails, an edit that's sent again doesn't highlight twice" {
  with_server(() => {
    meet_in_lobby(["ann", "bob"])
    expect send("ann", "post lobby hi") == "ok 1"
    early = simulate(() => tasks.all(() => send("ann", "edit 1 @bob"), () => receive("bob")).1)
    late = receive("bob")

    sign_in_afresh(["ann", "bob"])
    for words in ["hi", "@bob"] { expect send("ann", "edit 1 {words}") == "ok" }

    heard = [early, late, receive("bob")].join("\n").lines()
    expect heard.count(line => line.starts_with("highlight")) <= 1
    expect send("bob", "mentions") == "ok 1\npast 1 mention lobby 1 1 ann @bob"
  })
}

test "a power failure forgets no highlight, no choice to leave and nobody's removal" {
  with_server(() => {
    sign_in(["ann"])
    send_all("ann", ["create hr private", "invite hr bob", "invite hr cy", "post hr @bob @cy"])

    sign_in(["bob", "cy"])
    expect send("bob", "unfollow 1") == "ok"
    expect send("ann", "remove hr cy") == "ok"

    power_loss()
    start([])
    sign_in_afresh(["ann", "bob", "cy"])
    expect send("ann", "edit 1 hello") == "ok"
    expect receive("bob") == ""
    expect send("ann", "edit 1 @bob @cy") == "ok unreached cy"
    expect receive("bob") == "quiet mention edit hr 1 1 ann @bob @cy"
    expect receive("cy") == ""
  })
}
