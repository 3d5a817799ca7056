// **Rule 7.** What's confirmed survives crashes, power failures and a failing disk, and what's
// refused isn't saved.
import tasks
import server/scenarios { power_loss, set_disk_fault, start, wait }
import ../main {
  meet_in_lobby, numbers_after, pairs_for, receive, restart_with, send, send_all, sign_in,
  sign_in_afresh, with_server,
}

with scenarios

// All that's saved, as Ann can list it.
const everything: Str = "rooms\nwho lobby\nwho hr\nteams\nteam show ops\nthreads lobby\nread 1\nmentions\nunread\ncatchup 1"

// The claims on `commands.run` are about accepted requests. This one is refused after its edit.
test "a refused request saves nothing" {
  with_server(() => {
    sign_in(["ann"])
    expect send("ann", "create hr private") == "ok"
    expect send("ann", "invite hr dee") == "error no_such_person"
    expect send("ann", "who hr") == "ok 1\nperson ann"

    restart_with(pairs_for(["ann", "dee"]))
    sign_in(["dee"])
    expect send("dee", "who hr") == "error no_such_room"
  })
}

test "a message that can't be saved isn't delivered, and members can still sign in and read" {
  with_server(() => {
    meet_in_lobby(["ann", "bob"])
    set_disk_fault(:full)
    expect send("ann", "post lobby lost") == "error try_later"
    expect receive("bob") == ""
    sign_in(["cy"])
    expect send("cy", "threads lobby") == "ok 0"

    set_disk_fault(:ok)
    wait(1m)  // The store sets its reserve of disk space aside again before it accepts writes.
    expect send("ann", "post lobby kept") == "ok 1"
    expect receive("bob") == "quiet room new lobby 1 1 ann kept"
  })
}

test "whatever fails, a confirmed message is kept, and so is its mention" {
  with_server(() => {
    sign_in(["ann"])
    expect send("ann", "create lobby public") == "ok"
    reply = simulate(() => send("ann", "post lobby @bob"))

    sign_in(["bob"])
    listing = send("bob", "threads lobby")
    was_saved = listing == "ok 1\nmessage lobby 1 1 ann @bob"
    expect was_saved or (listing == "ok 0" and reply != "ok 1")
    expect send("bob", "mentions")
      == if was_saved { "ok 1\npast 1 mention lobby 1 1 ann @bob" } else { "ok 0" }
    expect send("bob", "unread")
      == if was_saved { "ok 1\nthread 1 1 1 lobby 1 1 ann @bob" } else { "ok 0" }
  })
}

test "whatever fails, seen clears all or nothing, and no NUMBER is used again" {
  set_time_limit(120s)
  with_server(() => {
    sign_in(["ann"])
    send_all("ann", ["create lobby public", "post lobby @bob", "post lobby @bob"])
    sign_in(["bob"])
    reply = simulate(() => send("bob", "seen all"))

    sign_in_afresh(["ann", "bob"])
    send_all("ann", ["post lobby @bob"])
    left = numbers_after("thread ", send("bob", "unread"))
    expect left == [3] or (left == [3, 2, 1] and reply != "ok")
  })
}

test "every kind of write survives a power failure just after its reply" {
  with_server(() => {
    sign_in(["ann", "bob"])
    for (sender, line) in [
      ("bob", "create lobby public"),
      ("ann", "join lobby"),
      ("ann", "create hr private"),
      ("ann", "invite hr bob"),
      ("ann", "remove hr bob"),
      ("ann", "team create ops"),
      ("ann", "team add ops ann"),
      ("bob", "post lobby hi"),
      ("bob", "reply 1 @ops"),
      ("bob", "edit 1 @ann"),
      ("bob", "reply 1 one"),
      ("bob", "reply 1 two"),
      ("ann", "seen 1 2"),
      ("ann", "seen room lobby 3"),
      ("ann", "seen all 4"),
      ("ann", "unfollow 1"),
      ("ann", "team remove ops ann"),
      ("ann", "team delete ops"),
      ("ann", "mute hr"),
      ("ann", "unmute hr"),
      ("bob", "leave lobby"),
    ] {
      earlier = send("ann", everything)
      expect send(sender, line).starts_with("ok")
      _ = receive("ann")
      confirmed = send("ann", everything)
      expect confirmed != earlier

      power_loss()
      start([])
      sign_in_afresh(["ann", "bob"])
      expect send("ann", everything) == confirmed
    }
  })
}

test "a power failure forgets neither way of following a thread" {
  with_server(() => {
    meet_in_lobby(["ann", "bob", "cy"])
    expect send("ann", "post lobby hi") == "ok 1"
    expect send("bob", "reply 1 ho").ends_with("ok 2")
    expect send("cy", "follow 1").ends_with("ok")

    power_loss()
    start([])
    sign_in_afresh(["ann", "bob", "cy"])
    expect send("ann", "reply 1 so") == "ok 3"
    expect receive("bob") == "quiet participant new lobby 1 3 ann so"
    expect receive("cy") == "quiet following new lobby 1 3 ann so"
  })
}

test "whatever fails, an edit that's sent again doesn't highlight twice" {
  with_server(() => {
    meet_in_lobby(["ann", "bob"])
    expect send("ann", "post lobby hi") == "ok 1"
    early = simulate(() => tasks.all(() => send("ann", "edit 1 @bob"), () => receive("bob")).1)
    late = receive("bob")

    sign_in_afresh(["ann", "bob"])
    for words in ["hi", "@bob"] { expect send("ann", "edit 1 {words}") == "ok" }

    heard = [early, late, receive("bob")].join("\n").lines()
    expect heard.count(line => line.starts_with("highlight")) <= 1
    expect send("bob", "mentions") == "ok 1\npast 1 mention lobby 1 1 ann @bob"
  })
}

test "a power failure forgets no highlight, no choice to leave and nobody's removal" {
  with_server(() => {
    sign_in(["ann"])
    send_all("ann", ["create hr private", "invite hr bob", "invite hr cy", "post hr @bob @cy"])

    sign_in(["bob", "cy"])
    expect send("bob", "unfollow 1") == "ok"
    expect send("ann", "remove hr cy") == "ok"

    power_loss()
    start([])
    sign_in_afresh(["ann", "bob", "cy"])
    expect send("ann", "edit 1 hello") == "ok"
    expect receive("bob") == ""
    expect send("ann", "edit 1 @bob @cy") == "ok unreached cy"
    expect receive("bob") == "quiet mention edit hr 1 1 ann @bob @cy"
    expect receive("cy") == ""
  })
}
