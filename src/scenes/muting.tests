// Muting a room, through restarts and races.
import tasks
import server/scenarios
import ../main {
  ask, kill_and_restart, meet_in_lobby, numbers_after, pairs_for, receive, restart_with, send,
  send_all, sign_in, sign_in_afresh, with_server,
}

with scenarios

test "a former member returns with their mute, unless they were removed meanwhile" {
  with_server(() => {
    meet_in_lobby(["ann", "bob", "cy"])
    for member in ["bob", "cy"] { send_all(member, ["mute lobby"]) }

    restart_with(pairs_for(["ann"]))
    sign_in_afresh(["ann"])
    send_all("ann", ["remove lobby cy"])
    restart_with(pairs_for(["ann", "bob", "cy"]), returning: ["bob,cy"])
    sign_in_afresh(["bob", "cy"])
    expect ask("bob", "rooms") == ["ok 1", "room lobby public muted"]
    expect ask("cy", "rooms") == ["ok 1", "room lobby public out"]
  })
}

test "posts that race with a mute arrive before its reply or never, and no mute outlives a removal" {
  with_server(() => {
    meet_in_lobby(["ann", "bob", "cy"])
    (_, _, heard) = simulate(
      only: [],
      () => tasks.all(
        () => send("ann", "post lobby one\nremove lobby cy\npost lobby two"),
        () => send("cy", "mute lobby\nmute lobby"),
        () => send("bob", "mute lobby"),
      ),
    )
    expect heard.lines().last() == "ok"
    expect receive("bob") == ""
    expect numbers_after("thread ", send("bob", "unread")).reversed()
      == numbers_after("quiet room new lobby ", heard)
    expect ask("cy", "rooms") == ["ok 1", "room lobby public out"]
  })
}

// ## A mute from start to end
//
// Each of these parts goes on from the one before.

fn mute_the_lobby() {
  sign_in(["ann", "bob", "cy"])
  send_all("ann", ["create lobby public", "invite lobby bob", "invite lobby cy"])
  send_all("ann", ["post lobby Lunch?"])
  for _ in 0..2 { expect ask("bob", "mute lobby") == ["ok"] }

  expect ask("bob", "rooms") == ["ok 1", "room lobby public muted"]
  expect ask("cy", "rooms") == ["ok 1", "room lobby public in"]
  expect ask("cy", "who lobby") == ["ok 3", "person ann", "person bob", "person cy"]

  send_all("ann", ["post lobby Cake", "edit 2 Pie"])
  expect receive("cy") == "quiet room new lobby 2 2 ann Cake\nquiet room edit lobby 2 2 ann Pie"
  expect receive("bob") == ""
  expect ask("bob", "unread") == ["ok 1", "thread 1 1 0 lobby 1 1 ann Lunch?"]
  expect ask("bob", "threads lobby")
    == ["ok 2", "edited lobby 2 2 ann Pie", "message lobby 1 1 ann Lunch?"]
}

fn stay_muted() {
  expect ask("bob", "post lobby Printer fixed") == ["ok 3"]
  for member in ["ann", "cy"] {
    expect receive(member) == "quiet room new lobby 3 3 bob Printer fixed"
  }

  send_all("bob", ["join lobby"])
  send_all("ann", ["invite lobby bob"])
  kill_and_restart(["ann", "bob", "cy"])
  expect ask("bob", "rooms") == ["ok 1", "room lobby public muted"]
  send_all("ann", ["post lobby Tea"])
  expect receive("bob") == ""
}

fn unmute_the_lobby() {
  send_all("ann", ["create hr private", "invite hr bob", "post hr Rota"])
  expect receive("bob") == "quiet room new hr 5 5 ann Rota"
  for _ in 0..2 { expect send("bob", "unmute lobby") == "ok" }

  send_all("ann", ["post lobby Coffee"])
  expect receive("bob") == "quiet room new lobby 6 6 ann Coffee"
  expect ask("bob", "unread") == [
    "ok 3",
    "thread 3 1 0 lobby 6 6 ann Coffee",
    "thread 2 1 0 hr 5 5 ann Rota",
    "thread 1 1 0 lobby 1 1 ann Lunch?",
  ]
}

fn be_removed_while_muted() {
  send_all("bob", ["mute hr"])
  send_all("ann", ["remove hr bob"])
  for line in ["mute hr", "unmute hr", "mute nowhere"] {
    expect ask("bob", line) == ["error no_such_room"]
  }

  send_all("ann", ["invite hr bob"])
  expect ask("bob", "rooms") == ["ok 2", "room hr private in", "room lobby public in"]
}

fn leave_while_muted() {
  send_all("cy", ["mute lobby", "leave lobby"])
  expect ask("cy", "rooms") == ["ok 1", "room lobby public out"]
  for line in ["mute lobby", "unmute lobby"] { expect ask("cy", line) == ["error not_in_room"] }

  expect ask("cy", "mute Lobby") == ["error bad_name"]
  expect ask("cy", "mute") == ["error bad_request"]
  send_all("cy", ["join lobby"])
  expect ask("cy", "rooms") == ["ok 1", "room lobby public in"]
}

test "a mute lasts through a crash, and ends with unmuting, removal or leaving" {
  with_server(() => {
    mute_the_lobby()
    stay_muted()
    unmute_the_lobby()
    be_removed_while_muted()
    leave_while_muted()
  })
}
