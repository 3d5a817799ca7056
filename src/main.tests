// These tests run the real main on a simulated network, disk and clock.
import server/scenarios { checkpoint, send_sigterm, start, wait, write_bytes }
import ./helpers { without_times }

with scenarios

fn token_of(member: Str) -> Text { "the-secret-token-of-{member}" }

fn tokens_setting(members: [Str]) -> Text {
  "TOKENS=" + members.map(member => "{member}:{token_of(member)}").join(",")
}

fn with_server(scenario: fn()) {
  settings = ["--listen", "127.0.0.1:8090", tokens_setting(["ann", "bob", "cy"])[..]]
  scenarios.run(main, settings: settings, scenario)
}

fn restart_with(members: [Str]) {
  send_sigterm()
  start(["--listen", "127.0.0.1:8090", tokens_setting(members)])
}

// Sends a line on the named connection, which stays open, and returns what arrives.
fn send(connection: Str, line: Str) -> Text {
  without_times(write_bytes(connection, "{line}\n", 10s).bytes().utf8_lossy())
}

fn receive(connection: Str) -> Text {
  without_times(write_bytes(connection, "", 1s).bytes().utf8_lossy())
}

// Each connection is named after its member.
fn log_in(members: [Str]) {
  for member in members {
    expect send(member, "login {token_of(member)}") == "ok {member}"
  }
}

// ## Connections

test "a stranger is sent away, and their later lines aren't run" {
  with_server(() => {
    for (line, goodbye) in [("people", "login_first"), ("login ann", "bad_token")] {
      reply = write_bytes(goodbye, "{line}\nlogin {token_of("ann")}\npeople\n", 1s)
      expect reply.bytes().utf8_lossy() == "bye {goodbye}\n"
      expect reply.is_closed()
    }
  })
}

test "a member may make a mistake or stay silent, and a stranger may not" {
  with_server(() => {
    log_in(["ann"])
    expect send("ann", "dance") == "error bad_request"
    expect receive("stranger") == ""
    wait(5m)
    expect receive("stranger") == "bye idle"
    expect send("ann", "people\r") == "ok 3\nperson ann\nperson bob\nperson cy"
    expect send("ann", "x".repeat(5_000)) == "bye too_long"
  })
}

test "the members are those that the operator listed at the latest start" {
  with_server(() => {
    restart_with(["dee", "ann"])
    log_in(["dee"])
    expect send("dee", "people") == "ok 2\nperson ann\nperson dee"
    expect send("bob", "login {token_of("bob")}") == "bye bad_token"
  })
}

test "the server doesn't start with a member who couldn't be mentioned" {
  with_server(() => {
    since = checkpoint()
    restart_with(["ann.lee"])
    expect since.exit_codes() == [0, 2]
  })
}

test "a shutdown doesn't wait for an idle member" {
  with_server(() => {
    log_in(["ann"])
    since = checkpoint()
    send_sigterm()
    expect since.exit_codes() == [0]
    expect checkpoint().at - since.at < 1000
    expect receive("ann") == "bye shutdown"
  })
}

// ## Failures

test "whatever fails, a confirmed message is kept" {
  with_server(() => {
    log_in(["ann"])
    expect send("ann", "create lobby public") == "ok"
    reply = simulate(() => send("ann", "post lobby hello"))

    log_in(["bob"])
    listing = send("bob", "threads lobby")
    was_saved = listing == "ok 1\nmessage lobby 1 1 ann hello"
    expect was_saved or (listing == "ok 0" and reply != "ok 1")
  })
}
