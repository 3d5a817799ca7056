// Listing and clearing unread messages.
import tasks
import server/scenarios
import ../main {
  ask, kill_and_restart, meet_in_lobby, numbers_after, pairs_for, receive, restart_with, send,
  send_all, sign_in, sign_in_afresh, with_server,
}

with scenarios

test "more messages can be unread than an inbox holds" {
  with_server(() => {
    sign_in(["ann", "bob"])
    send_all("ann", ["create lobby public", "post lobby Log"])
    send_all("bob", ["follow 1"])
    scenarios.close("bob")
    for id in 2..=1_501 { expect send("ann", "reply 1 x") == "ok {id}" }

    sign_in(["bob"])
    expect ask("bob", "unread") == ["ok 1", "thread 1500 1500 0 lobby 1 1 ann Log"]
    page = List.filled_by(50, i => "unread {i + 1} quiet following lobby 1 {i + 2} ann x")
    expect ask("bob", "catchup 1") == ["ok 50"] + page
    send_all("bob", ["seen 1 1499"])
    expect ask("bob", "catchup 1") == ["ok 1", "unread 1500 quiet following lobby 1 1501 ann x"]
  })
}

test "a reply that races with catching up is either listed or left unread" {
  with_server(() => {
    meet_in_lobby(["ann", "bob", "cy"])
    send_all("bob", ["post lobby hi"])
    (_, _, listed) = simulate(
      only: [],
      () => tasks.all(
        () => send("ann", "reply 1 one\nreply 1 two"),
        () => send("cy", "reply 1 three"),
        () => {
          numbers = numbers_after("unread ", send("bob", "follow 1\ncatchup 1"))
          _ = send("bob", "seen all {numbers.last() else 0}")
          numbers
        },
      ),
    )
    expect listed + numbers_after("unread ", send("bob", "catchup 1")) == [1, 2, 3]
  })
}

// ## Bob's time off
//
// Each of these parts goes on from the one before.

fn list_after_time_off() {
  sign_in(["ann"])
  send_all("ann", ["create lobby public", "invite lobby bob", "post lobby Lunch?"])
  send_all("ann", ["post lobby Review this, @bob", "reply 2 It is urgent", "reply 1 Pizza"])
  kill_and_restart(["ann"])
  sign_in(["bob"])

  review = "thread 3 2 1 lobby 2 2 ann Review this, @bob"
  lunch = "thread 1 1 0 lobby 1 1 ann Lunch?"
  expect ask("bob", "unread") == ["ok 2", review, lunch]
  expect ask("bob", "unread mentions") == ["ok 1", review]
  expect ask("bob", "unread 3") == ["ok 1", lunch]

  mention = "unread 2 highlight mention lobby 2 2 ann Review this, @bob"
  urgent = "unread 3 quiet participant lobby 2 3 ann It is urgent"
  expect ask("bob", "catchup 3") == ["ok 2", mention, urgent]
  expect ask("bob", "catchup 3 2") == ["ok 1", urgent]

  sign_in(["cy"])
  for member in ["ann", "cy"] { expect ask(member, "unread") == ["ok 0"] }
}

fn clear_up_to_a_number() {
  send_all("ann", ["reply 2 Today please", "edit 4 Pizza, @bob?"])
  expect receive("bob").lines() == [
    "quiet participant new lobby 2 5 ann Today please",
    "highlight mention edit lobby 1 4 ann Pizza, @bob?",
  ]

  lunch = "thread 5 1 1 lobby 1 1 ann Lunch?"
  send_all("bob", ["seen all 3"])
  expect ask("bob", "unread") == ["ok 2", lunch, "thread 4 1 0 lobby 2 2 ann Review this, @bob"]
  send_all("bob", ["seen 2 999"])
  send_all("ann", ["reply 2 Done"])
  expect ask("bob", "unread") == ["ok 2", "thread 6 1 0 lobby 2 2 ann Review this, @bob", lunch]
}

fn mention_in_edits() {
  send_all("bob", ["seen all"])
  send_all("ann", ["edit 4 Pasta"])
  expect ask("bob", "unread") == ["ok 0"]
  send_all("ann", ["edit 4 Pasta, @bob?"])
  expect ask("bob", "catchup 1") == ["ok 1", "unread 7 quiet mention lobby 1 4 ann Pasta, @bob?"]
  expect ask("bob", "unread mentions") == ["ok 0"]
  expect ask("bob", "mentions")[0] == "ok 2"

  send_all("ann", ["team create ops", "team add ops bob"])
  send_all("ann", ["reply 2 More", "edit 7 More, @ops", "edit 7 More, @ops @bob"])
  expect ask("bob", "catchup 2")
    == ["ok 1", "unread 10 highlight team:ops lobby 2 7 ann More, @ops @bob"]
}

fn leave_thread_and_room() {
  earlier = ask("bob", "catchup 2")
  send_all("bob", ["reply 2 Soon"])
  expect ask("bob", "catchup 2") == earlier
  send_all("bob", ["unfollow 2"])
  expect ask("bob", "catchup 2") == ["ok 0"]
  send_all("ann", ["reply 2 @ops ping"])
  expect ask("bob", "catchup 2") == ["ok 0"]
  send_all("ann", ["reply 2 @bob ping"])
  expect ask("bob", "catchup 2") == ["ok 1", "unread 11 highlight mention lobby 2 10 ann @bob ping"]
  expect ask("ann", "catchup 2") == ["ok 1", "unread 1 quiet participant lobby 2 8 bob Soon"]

  send_all("bob", ["leave lobby"])
  expect ask("bob", "unread")[0] == "ok 2"
  send_all("bob", ["seen room lobby"])
  expect ask("bob", "unread") == ["ok 0"]
}

const pay: Str = "thread 12 1 1 hr 11 11 ann Pay, @bob"

fn go_outside_a_private_room() {
  send_all("ann", ["create hr private", "invite hr bob", "post hr Pay, @bob"])
  send_all("ann", ["remove hr bob", "reply 11 Secret, @bob"])
  for (line, reply) in [
    ("unread", "ok 0"),
    ("catchup 11", "error no_such_message"),
    ("seen 11", "error no_such_message"),
    ("seen room hr", "error no_such_room"),
    ("seen all x", "error bad_number"),
    ("seen", "error bad_request"),
    ("seen all", "ok"),
  ] {
    expect ask("bob", line) == [reply]
  }

  send_all("ann", ["invite hr bob"])
  expect ask("bob", "unread") == ["ok 1", pay]
}

fn return_as_a_former_member() {
  restart_with(pairs_for(["ann", "cy"]))
  sign_in_afresh(["ann"])
  send_all("ann", ["reply 11 Gone"])
  restart_with(pairs_for(["ann", "bob", "cy"]), returning: ["bob"])
  sign_in_afresh(["ann", "bob"])
  expect ask("bob", "unread") == ["ok 1", pay]

  for id in 14..=73 { expect send("ann", "post hr Note") == "ok {id}" }

  notes = List.filled_by(60, i => "thread {72 - i} 1 0 hr {73 - i} {73 - i} ann Note")
  expect ask("bob", "unread") == ["ok 50"] + notes[..50]
  expect ask("bob", "unread 23") == ["ok 11"] + notes[50..] + [pay]
  expect ask("bob", "unread mentions") == ["ok 1", pay]
  send_all("bob", ["seen room hr 71"])
  kill_and_restart(["ann", "bob"])
  expect ask("bob", "unread") == ["ok 1", notes[0]]
}

test "Bob catches up, through edits, crashes and time outside a room and the office" {
  with_server(() => {
    list_after_time_off()
    clear_up_to_a_number()
    mention_in_edits()
    leave_thread_and_room()
    go_outside_a_private_room()
    return_as_a_former_member()
  })
}
