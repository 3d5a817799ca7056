// A name that was dropped from the members only comes back if the operator confirms it.
import random { Rng }
import server/scenarios { checkpoint, send_sigterm, set_disk_fault }
import ../main {
  pairs_for, restart_with, send, send_all, sign_in, sign_in_afresh, staff, token_of, with_server,
}

with scenarios

// The server only finds that it's no address as it tries to listen.
const bad_host: Str = "nowhere"

fn some_staff(edit rng: Rng) -> List<Str> { staff.filter(_ => rng.below(2) == 0) }

// Returns those of `names` that the log has as a word.
fn logged_names(since: scenarios.Checkpoint, names: [Str]) -> List<Str> {
  words = since.log_lines().join(" ").replace(",", " ").replace(".", " ")
  names.filter(name => words.words().has(name))
}

// Alex was in the private room hr, and has left the office.
fn lose_alex() {
  restart_with(pairs_for(["ann", "alex"]))
  sign_in(["ann"])
  send_all("ann", ["create hr private", "invite hr alex", "post hr salaries"])

  restart_with(pairs_for(["ann"]))
}

test "the server doesn't start with a former member's name, and changes nothing" {
  with_server(() => {
    lose_alex()
    send_sigterm()
    for _ in 0..2 {
      since = checkpoint()
      restart_with(pairs_for(["ann", "alex"]))
      expect send("alex", "login {token_of("alex")}\nthreads hr") == ""
      expect since.exit_codes() == [2] and since.output() == ""
      expect since.was_logged("alex") and since.was_logged("--returning")
    }

    restart_with(pairs_for(["ann"]))
    sign_in_afresh(["ann"])
    expect send("ann", "people") == "ok 1\nperson ann"
    expect send("ann", "who hr") == "ok 2\nperson alex\nperson ann"
  })
}

test "a former member who is confirmed comes back with everything, and only that once" {
  with_server(() => {
    lose_alex()
    options: List<List<Str>> = [["alex"], ["alex"], []]
    for returning in options {
      restart_with(pairs_for(["ann", "alex"]), returning)
      expect send("alex", "login {token_of("alex")}\nthreads hr")
        == "ok alex\nok 1\nmessage hr 1 1 ann salaries"
      scenarios.close("alex")
    }

    restart_with("{pairs_for(["ann", "dee"])},alex:a-new-token-for-alex")
    expect send("alex", "login a-new-token-for-alex") == "ok alex"

    restart_with(pairs_for(["ann"]))
    send_sigterm()
    since = checkpoint()
    restart_with(pairs_for(["ann", "alex", "dee"]), returning: ["alex"])
    expect since.was_logged("dee") and not since.was_logged("alex")
    restart_with(pairs_for(["ann", "alex"]))
    expect since.exit_codes() == [2, 2]
    restart_with(pairs_for(["ann", "alex", "dee"]), returning: ["alex,dee,zed"])
    sign_in(["dee"])
  })
}

test "a former member can't be invited, even to a room that they're still in" {
  with_server(() => {
    lose_alex()
    sign_in_afresh(["ann"])
    expect send("ann", "who hr") == "ok 2\nperson alex\nperson ann"
    expect send("ann", "invite hr alex") == "error no_such_person"
  })
}

test "a former member keeps their name and their place in a team, but can't be added again" {
  with_server(() => {
    sign_in(["ann"])
    send_all("ann", ["team create ops", "team add ops cy"])
    restart_with(pairs_for(["ann", "bob"]))
    sign_in_afresh(["ann"])
    expect send("ann", "team show ops") == "ok 1\nperson cy"
    expect send("ann", "team create cy") == "error name_taken"
    expect send("ann", "team remove ops cy") == "ok"
    expect send("ann", "team add ops cy") == "error no_such_person"
  })
}

test "--returning may be repeated, and ignores even what couldn't be a name" {
  with_server(() => {
    lose_alex()
    restart_with(pairs_for(["ann", "alex", "bob"]), returning: ["Not a name,,bob", "alex,"])
    sign_in(["alex", "bob"])
  })
}

test "a start that can't listen doesn't make anyone a former member" {
  with_server(() => {
    since = checkpoint()
    restart_with(pairs_for(["ann", "dee"]), host: bad_host)
    restart_with(pairs_for(["ann", "bob", "cy"]))
    restart_with(pairs_for(["ann", "bob", "cy", "dee"]))
    expect since.exit_codes() == [0, 1, 0]
    sign_in(["bob", "dee"])
  })
}

test "nobody is served until the new members are saved" {
  with_server(() => {
    send_sigterm()
    set_disk_fault(:slow(300ms))
    restart_with(pairs_for(["ann", "dee"]))
    sign_in(["dee"])
    expect send("dee", "people") == "ok 2\nperson ann\nperson dee"
  })
}

test "whatever fails as a former member returns, the same command works afterwards" {
  set_time_limit(120s)
  with_server(() => {
    lose_alex()
    simulate(() => restart_with(pairs_for(["ann", "alex"]), returning: ["alex"]))
    restart_with(pairs_for(["ann", "alex"]), returning: ["alex"])
    sign_in(["alex"])
    expect send("alex", "threads hr") == "ok 1\nmessage hr 1 1 ann salaries"
  })
}

test "over any run of starts, just those with an unconfirmed former member are refused" (
  seed: u64,
) {
  var rng = random.new(seed)
  with_server(() => {
    sign_in(["ann"])
    var successes: List<List<Str>> = [["ann", "bob", "cy"]]
    for _ in 0..8 {
      members = ["ann"] + some_staff(edit rng)
      confirmed = some_staff(edit rng)
      latest = successes[successes.size - 1]
      former =
        members.filter(name => successes.any(past => past.has(name)) and not latest.has(name))
      unconfirmed = former.filter(name => not confirmed.has(name))

      host = if rng.below(4) == 0 { bad_host } else { "127.0.0.1" }
      option = confirmed.join(",")
      since = checkpoint()
      restart_with(pairs_for(members), if option.is_empty() { [] } else { [option[..]] }, host)
      expect logged_names(since, ["ann"] + staff) == unconfirmed
      if unconfirmed.is_empty() and host != bad_host {
        sign_in_afresh(["ann"])
        expect send("ann", "people")
          == "ok {members.size}\nperson {members.sorted().join("\nperson ")}"
        successes.push(members)
      } else {
        expect since.exit_codes().last() == if unconfirmed.is_empty() { 1 } else { 2 }
        expect since.output() == ""
      }
    }
  })
}
