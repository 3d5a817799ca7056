// How a connection begins and ends.
import server/scenarios { checkpoint, send_sigterm, wait, write_bytes }
import ../main { receive, send, sign_in, token_of, with_server }

with scenarios

test "a stranger is sent away, and their later lines aren't run" {
  with_server(() => {
    for (line, goodbye) in [("people", "login_first"), ("login ann", "bad_token")] {
      reply = write_bytes(goodbye, "{line}\nlogin {token_of("ann")}\npeople\n", 1s)
      expect reply.bytes().utf8_lossy() == "bye {goodbye}\n"
      expect reply.is_closed()
    }
  })
}

test "a member may make a mistake or stay silent, and a stranger may not" {
  with_server(() => {
    sign_in(["ann"])
    expect send("ann", "dance") == "error bad_request"
    expect receive("stranger") == ""
    wait(5m)
    expect receive("stranger") == "bye idle"
    expect send("ann", "people\r") == "ok 3\nperson ann\nperson bob\nperson cy"
    expect send("ann", "x".repeat(5_000)) == "bye too_long"
  })
}

test "a line may have 4,096 bytes, and no more" {
  with_server(() => {
    sign_in(["ann"])
    expect send("ann", "teams".pad_end(4_096)) == "ok 0"
    expect send("ann", "teams".pad_end(4_097)) == "bye too_long"
  })
}

test "a token that a client sends in the wrong place isn't logged" {
  token = token_of("ann")
  with_server(() => {
    since = checkpoint()
    for line in [token, "login {token}x", "login ann {token}"] {
      expect send(line, line).starts_with("bye")
    }

    sign_in(["ann"])
    for line in ["login {token}", "join {token}"] { expect send("ann", line).starts_with("error") }

    expect not since.was_logged(token)
  })
}

test "a shutdown doesn't wait for an idle member" {
  with_server(() => {
    sign_in(["ann"])
    since = checkpoint()
    send_sigterm()
    expect since.exit_codes() == [0]
    expect checkpoint().at - since.at < 1000
    expect receive("ann") == "bye shutdown"
  })
}
