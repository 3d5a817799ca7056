// These tests run the real main on a simulated network, disk and clock.
import tasks
import server/scenarios { power_loss, set_disk_fault, start, wait, write_bytes }
import ./helpers { without_times }

with scenarios

// ## Starting the server

// It's spelled as a name of the greatest length is, so that it could be mistaken for one.
pub fn token_of(member: Str) -> Text {
  "c9f0f895fb98ab9159f51fd0297e236d".first_bytes(32 - member.size) + member
}

// Returns a value for TOKENS.
pub fn pairs_for(members: [Str]) -> Text {
  members.map(name => "{name}:{token_of(name)}").join(",")
}

fn settings_for(tokens: Str, returning: [Str] = [], host: Str = "127.0.0.1") -> List<Text> {
  var settings: List<Text> = ["--listen", "{host}:8090", "TOKENS={tokens}"]
  for names in returning { settings.append(["--returning", names]) }

  settings
}

// The server starts on an empty disk, with Ann, Bob and Cy as its members.
pub fn with_server(scenario: fn()) {
  settings = settings_for(pairs_for(["ann", "bob", "cy"]))
  scenarios.run(main, settings: settings.map(setting => setting[..]), scenario)
}

// Stops the server first, if it's running. Each item of `returning` is an option of its own.
pub fn restart_with(tokens: Str, returning: [Str] = [], host: Str = "127.0.0.1") {
  start(settings_for(tokens, returning, host))
}

pub fn kill_and_restart(signed_in: [Str]) {
  scenarios.kill()
  start([])
  sign_in_afresh(signed_in)
}

// ## Talking to it

// Sends a line on the named connection, which stays open, and returns what arrives.
pub fn send(connection: Str, line: Str) -> Text {
  without_times(write_bytes(connection, "{line}\n", 10s).bytes().utf8_lossy())
}

pub fn receive(connection: Str) -> Text {
  without_times(write_bytes(connection, "", 1s).bytes().utf8_lossy())
}

// Returns the reply's lines, without the live ones that were waiting.
pub fn ask(member: Str, line: Str) -> List<Text> {
  _ = receive(member)
  send(member, line).lines().map(row => copy row)
}

// Expects each request to be accepted.
pub fn send_all(member: Str, lines: [Str]) {
  _ = receive(member)
  for line in lines { expect send(member, line).starts_with("ok") }
}

// Returns the number that follows `prefix`, in each line that starts with it.
pub fn numbers_after(prefix: Str, text: Str) -> List<Int> {
  text.lines().filter_map(line => (try line.strip_prefix(prefix)).cut(' ').0.to_int())
}

// ## Signing in

// Each connection is named after its member.
pub fn sign_in(members: [Str]) {
  for member in members {
    expect send(member, "login {token_of(member)}") == "ok {member}"
  }
}

// For members who have had a connection before.
pub fn sign_in_afresh(members: [Str]) {
  for member in members { scenarios.close(member) }

  sign_in(members)
}

pub fn meet_in_lobby(members: [Str]) {
  sign_in(members)
  expect send(members[0], "create lobby public") == "ok"
  for member in members { expect send(member, "join lobby") == "ok" }
}

// ## Catching up
//
// Each of these parts goes on from the one before.

fn list_after_time_off() {
  sign_in(["ann"])
  send_all("ann", ["create lobby public", "invite lobby bob", "post lobby Lunch?"])
  send_all("ann", ["post lobby Review this, @bob", "reply 2 It is urgent", "reply 1 Pizza"])
  kill_and_restart(["ann"])
  sign_in(["bob"])

  review = "thread 3 2 1 lobby 2 2 ann Review this, @bob"
  lunch = "thread 1 1 0 lobby 1 1 ann Lunch?"
  expect ask("bob", "unread") == ["ok 2", review, lunch]
  expect ask("bob", "unread mentions") == ["ok 1", review]
  expect ask("bob", "unread 3") == ["ok 1", lunch]

  mention = "unread 2 highlight mention lobby 2 2 ann Review this, @bob"
  urgent = "unread 3 quiet participant lobby 2 3 ann It is urgent"
  expect ask("bob", "catchup 3") == ["ok 2", mention, urgent]
  expect ask("bob", "catchup 3 2") == ["ok 1", urgent]

  sign_in(["cy"])
  for member in ["ann", "cy"] { expect ask(member, "unread") == ["ok 0"] }
}

fn clear_up_to_a_number() {
  send_all("ann", ["reply 2 Today please", "edit 4 Pizza, @bob?"])
  expect receive("bob").lines() == [
    "quiet participant new lobby 2 5 ann Today please",
    "highlight mention edit lobby 1 4 ann Pizza, @bob?",
  ]

  lunch = "thread 5 1 1 lobby 1 1 ann Lunch?"
  send_all("bob", ["seen all 3"])
  expect ask("bob", "unread") == ["ok 2", lunch, "thread 4 1 0 lobby 2 2 ann Review this, @bob"]
  send_all("bob", ["seen 2 999"])
  send_all("ann", ["reply 2 Done"])
  expect ask("bob", "unread") == ["ok 2", "thread 6 1 0 lobby 2 2 ann Review this, @bob", lunch]
}

fn mention_in_edits() {
  send_all("bob", ["seen all"])
  send_all("ann", ["edit 4 Pasta"])
  expect ask("bob", "unread") == ["ok 0"]
  send_all("ann", ["edit 4 Pasta, @bob?"])
  expect ask("bob", "catchup 1") == ["ok 1", "unread 7 quiet mention lobby 1 4 ann Pasta, @bob?"]
  expect ask("bob", "unread mentions") == ["ok 0"]
  expect ask("bob", "mentions")[0] == "ok 2"

  send_all("ann", ["team create ops", "team add ops bob"])
  send_all("ann", ["reply 2 More", "edit 7 More, @ops", "edit 7 More, @ops @bob"])
  expect ask("bob", "catchup 2")
    == ["ok 1", "unread 10 highlight team:ops lobby 2 7 ann More, @ops @bob"]
}

fn leave_thread_and_room() {
  earlier = ask("bob", "catchup 2")
  send_all("bob", ["reply 2 Soon"])
  expect ask("bob", "catchup 2") == earlier
  send_all("bob", ["unfollow 2"])
  expect ask("bob", "catchup 2") == ["ok 0"]
  send_all("ann", ["reply 2 @ops ping"])
  expect ask("bob", "catchup 2") == ["ok 0"]
  send_all("ann", ["reply 2 @bob ping"])
  expect ask("bob", "catchup 2") == ["ok 1", "unread 11 highlight mention lobby 2 10 ann @bob ping"]
  expect ask("ann", "catchup 2") == ["ok 1", "unread 1 quiet participant lobby 2 8 bob Soon"]

  send_all("bob", ["leave lobby"])
  expect ask("bob", "unread")[0] == "ok 2"
  send_all("bob", ["seen room lobby"])
  expect ask("bob", "unread") == ["ok 0"]
}

const pay: Str = "thread 12 1 1 hr 11 11 ann Pay, @bob"

fn go_outside_a_private_room() {
  send_all("ann", ["create hr private", "invite hr bob", "post hr Pay, @bob"])
  send_all("ann", ["remove hr bob", "reply 11 Secret, @bob"])
  for (line, reply) in [
    ("unread", "ok 0"),
    ("catchup 11", "error no_such_message"),
    ("seen 11", "error no_such_message"),
    ("seen room hr", "error no_such_room"),
    ("seen all x", "error bad_number"),
    ("seen", "error bad_request"),
    ("seen all", "ok"),
  ] {
    expect ask("bob", line) == [reply]
  }

  send_all("ann", ["invite hr bob"])
  expect ask("bob", "unread") == ["ok 1", pay]
}

fn return_as_a_former_member() {
  restart_with(pairs_for(["ann", "cy"]))
  sign_in_afresh(["ann"])
  send_all("ann", ["reply 11 Gone"])
  restart_with(pairs_for(["ann", "bob", "cy"]), returning: ["bob"])
  sign_in_afresh(["ann", "bob"])
  expect ask("bob", "unread") == ["ok 1", pay]

  for id in 14..=73 { expect send("ann", "post hr Note") == "ok {id}" }

  notes = List.filled_by(60, i => "thread {72 - i} 1 0 hr {73 - i} {73 - i} ann Note")
  expect ask("bob", "unread") == ["ok 50"] + notes[..50]
  expect ask("bob", "unread 23") == ["ok 11"] + notes[50..] + [pay]
  expect ask("bob", "unread mentions") == ["ok 1", pay]
  send_all("bob", ["seen room hr 71"])
  kill_and_restart(["ann", "bob"])
  expect ask("bob", "unread") == ["ok 1", notes[0]]
}

test "Bob catches up, through edits, crashes and time outside a room and the office" {
  with_server(() => {
    list_after_time_off()
    clear_up_to_a_number()
    mention_in_edits()
    leave_thread_and_room()
    go_outside_a_private_room()
    return_as_a_former_member()
  })
}

test "more messages can be unread than an inbox holds" {
  with_server(() => {
    sign_in(["ann", "bob"])
    send_all("ann", ["create lobby public", "post lobby Log"])
    send_all("bob", ["follow 1"])
    scenarios.close("bob")
    for id in 2..=1_501 { expect send("ann", "reply 1 x") == "ok {id}" }

    sign_in(["bob"])
    expect ask("bob", "unread") == ["ok 1", "thread 1500 1500 0 lobby 1 1 ann Log"]
    page = List.filled_by(50, i => "unread {i + 1} quiet following lobby 1 {i + 2} ann x")
    expect ask("bob", "catchup 1") == ["ok 50"] + page
    send_all("bob", ["seen 1 1499"])
    expect ask("bob", "catchup 1") == ["ok 1", "unread 1500 quiet following lobby 1 1501 ann x"]
  })
}

test "a reply that races with catching up is either listed or left unread" {
  with_server(() => {
    meet_in_lobby(["ann", "bob", "cy"])
    send_all("bob", ["post lobby hi"])
    (_, _, listed) = simulate(
      only: [],
      () => tasks.all(
        () => send("ann", "reply 1 one\nreply 1 two"),
        () => send("cy", "reply 1 three"),
        () => {
          numbers = numbers_after("unread ", send("bob", "follow 1\ncatchup 1"))
          _ = send("bob", "seen all {numbers.last() else 0}")
          numbers
        },
      ),
    )
    expect listed + numbers_after("unread ", send("bob", "catchup 1")) == [1, 2, 3]
  })
}

// ## Muting
//
// Each of these parts goes on from the one before.

fn mute_the_lobby() {
  sign_in(["ann", "bob", "cy"])
  send_all("ann", ["create lobby public", "invite lobby bob", "invite lobby cy"])
  send_all("ann", ["post lobby Lunch?"])
  for _ in 0..2 { expect ask("bob", "mute lobby") == ["ok"] }

  expect ask("bob", "rooms") == ["ok 1", "room lobby public muted"]
  expect ask("cy", "rooms") == ["ok 1", "room lobby public in"]
  expect ask("cy", "who lobby") == ["ok 3", "person ann", "person bob", "person cy"]

  send_all("ann", ["post lobby Cake", "edit 2 Pie"])
  expect receive("cy") == "quiet room new lobby 2 2 ann Cake\nquiet room edit lobby 2 2 ann Pie"
  expect receive("bob") == ""
  expect ask("bob", "unread") == ["ok 1", "thread 1 1 0 lobby 1 1 ann Lunch?"]
  expect ask("bob", "threads lobby")
    == ["ok 2", "edited lobby 2 2 ann Pie", "message lobby 1 1 ann Lunch?"]
}

fn stay_muted() {
  expect ask("bob", "post lobby Printer fixed") == ["ok 3"]
  for member in ["ann", "cy"] {
    expect receive(member) == "quiet room new lobby 3 3 bob Printer fixed"
  }

  send_all("bob", ["join lobby"])
  send_all("ann", ["invite lobby bob"])
  kill_and_restart(["ann", "bob", "cy"])
  expect ask("bob", "rooms") == ["ok 1", "room lobby public muted"]
  send_all("ann", ["post lobby Tea"])
  expect receive("bob") == ""
}

fn unmute_the_lobby() {
  send_all("ann", ["create hr private", "invite hr bob", "post hr Rota"])
  expect receive("bob") == "quiet room new hr 5 5 ann Rota"
  for _ in 0..2 { expect send("bob", "unmute lobby") == "ok" }

  send_all("ann", ["post lobby Coffee"])
  expect receive("bob") == "quiet room new lobby 6 6 ann Coffee"
  expect ask("bob", "unread") == [
    "ok 3",
    "thread 3 1 0 lobby 6 6 ann Coffee",
    "thread 2 1 0 hr 5 5 ann Rota",
    "thread 1 1 0 lobby 1 1 ann Lunch?",
  ]
}

fn be_removed_while_muted() {
  send_all("bob", ["mute hr"])
  send_all("ann", ["remove hr bob"])
  for line in ["mute hr", "unmute hr", "mute nowhere"] {
    expect ask("bob", line) == ["error no_such_room"]
  }

  send_all("ann", ["invite hr bob"])
  expect ask("bob", "rooms") == ["ok 2", "room hr private in", "room lobby public in"]
}

fn leave_while_muted() {
  send_all("cy", ["mute lobby", "leave lobby"])
  expect ask("cy", "rooms") == ["ok 1", "room lobby public out"]
  for line in ["mute lobby", "unmute lobby"] { expect ask("cy", line) == ["error not_in_room"] }

  expect ask("cy", "mute Lobby") == ["error bad_name"]
  expect ask("cy", "mute") == ["error bad_request"]
  send_all("cy", ["join lobby"])
  expect ask("cy", "rooms") == ["ok 1", "room lobby public in"]
}

test "a mute lasts through a crash, and ends with unmuting, removal or leaving" {
  with_server(() => {
    mute_the_lobby()
    stay_muted()
    unmute_the_lobby()
    be_removed_while_muted()
    leave_while_muted()
  })
}

test "a former member returns with their mute, unless they were removed meanwhile" {
  with_server(() => {
    meet_in_lobby(["ann", "bob", "cy"])
    for member in ["bob", "cy"] { send_all(member, ["mute lobby"]) }

    restart_with(pairs_for(["ann"]))
    sign_in_afresh(["ann"])
    send_all("ann", ["remove lobby cy"])
    restart_with(pairs_for(["ann", "bob", "cy"]), returning: ["bob,cy"])
    sign_in_afresh(["bob", "cy"])
    expect ask("bob", "rooms") == ["ok 1", "room lobby public muted"]
    expect ask("cy", "rooms") == ["ok 1", "room lobby public out"]
  })
}

test "posts that race with a mute arrive before its reply or never, and no mute outlives a removal" {
  with_server(() => {
    meet_in_lobby(["ann", "bob", "cy"])
    (_, _, heard) = simulate(
      only: [],
      () => tasks.all(
        () => send("ann", "post lobby one\nremove lobby cy\npost lobby two"),
        () => send("cy", "mute lobby\nmute lobby"),
        () => send("bob", "mute lobby"),
      ),
    )
    expect heard.lines().last() == "ok"
    expect receive("bob") == ""
    expect numbers_after("thread ", send("bob", "unread")).reversed()
      == numbers_after("quiet room new lobby ", heard)
    expect ask("cy", "rooms") == ["ok 1", "room lobby public out"]
  })
}

// ## Failures

// The claims on `commands.run` are about accepted requests. This one is refused after its edit.
test "a refused request saves nothing" {
  with_server(() => {
    sign_in(["ann"])
    expect send("ann", "create hr private") == "ok"
    expect send("ann", "invite hr dee") == "error no_such_person"
    expect send("ann", "who hr") == "ok 1\nperson ann"

    restart_with(pairs_for(["ann", "dee"]))
    sign_in(["dee"])
    expect send("dee", "who hr") == "error no_such_room"
  })
}

test "a message that can't be saved isn't delivered, and members can still sign in and read" {
  with_server(() => {
    meet_in_lobby(["ann", "bob"])
    set_disk_fault(:full)
    expect send("ann", "post lobby lost") == "error try_later"
    expect receive("bob") == ""
    sign_in(["cy"])
    expect send("cy", "threads lobby") == "ok 0"

    set_disk_fault(:ok)
    wait(1m)  // The store sets its reserve of disk space aside again before it accepts writes.
    expect send("ann", "post lobby kept") == "ok 1"
    expect receive("bob") == "quiet room new lobby 1 1 ann kept"
  })
}

test "whatever fails, a confirmed message is kept, and so is its mention" {
  with_server(() => {
    sign_in(["ann"])
    expect send("ann", "create lobby public") == "ok"
    reply = simulate(() => send("ann", "post lobby @bob"))

    sign_in(["bob"])
    listing = send("bob", "threads lobby")
    was_saved = listing == "ok 1\nmessage lobby 1 1 ann @bob"
    expect was_saved or (listing == "ok 0" and reply != "ok 1")
    expect send("bob", "mentions")
      == if was_saved { "ok 1\npast 1 mention lobby 1 1 ann @bob" } else { "ok 0" }
    expect send("bob", "unread")
      == if was_saved { "ok 1\nthread 1 1 1 lobby 1 1 ann @bob" } else { "ok 0" }
  })
}

test "whatever fails, seen clears all or nothing, and no NUMBER is used again" {
  set_time_limit(120s)
  with_server(() => {
    sign_in(["ann"])
    send_all("ann", ["create lobby public", "post lobby @bob", "post lobby @bob"])
    sign_in(["bob"])
    reply = simulate(() => send("bob", "seen all"))

    sign_in_afresh(["ann", "bob"])
    send_all("ann", ["post lobby @bob"])
    left = numbers_after("thread ", send("bob", "unread"))
    expect left == [3] or (left == [3, 2, 1] and reply != "ok")
  })
}

// All that's saved, as Ann can list it.
const everything: Str = "rooms\nwho lobby\nwho hr\nteams\nteam show ops\nthreads lobby\nread 1\nmentions\nunread\ncatchup 1"

test "every kind of write survives a power failure just after its reply" {
  with_server(() => {
    sign_in(["ann", "bob"])
    for (sender, line) in [
      ("bob", "create lobby public"),
      ("ann", "join lobby"),
      ("ann", "create hr private"),
      ("ann", "invite hr bob"),
      ("ann", "remove hr bob"),
      ("ann", "team create ops"),
      ("ann", "team add ops ann"),
      ("bob", "post lobby hi"),
      ("bob", "reply 1 @ops"),
      ("bob", "edit 1 @ann"),
      ("bob", "reply 1 one"),
      ("bob", "reply 1 two"),
      ("ann", "seen 1 2"),
      ("ann", "seen room lobby 3"),
      ("ann", "seen all 4"),
      ("ann", "unfollow 1"),
      ("ann", "team remove ops ann"),
      ("ann", "team delete ops"),
      ("ann", "mute hr"),
      ("ann", "unmute hr"),
      ("bob", "leave lobby"),
    ] {
      earlier = send("ann", everything)
      expect send(sender, line).starts_with("ok")
      _ = receive("ann")
      confirmed = send("ann", everything)
      expect confirmed != earlier

      power_loss()
      start([])
      sign_in_afresh(["ann", "bob"])
      expect send("ann", everything) == confirmed
    }
  })
}

test "a power failure forgets neither way of following a thread" {
  with_server(() => {
    meet_in_lobby(["ann", "bob", "cy"])
    expect send("ann", "post lobby hi") == "ok 1"
    expect send("bob", "reply 1 ho").ends_with("ok 2")
    expect send("cy", "follow 1").ends_with("ok")

    power_loss()
    start([])
    sign_in_afresh(["ann", "bob", "cy"])
    expect send("ann", "reply 1 so") == "ok 3"
    expect receive("bob") == "quiet participant new lobby 1 3 ann so"
    expect receive("cy") == "quiet following new lobby 1 3 ann so"
  })
}

test "whatever fails, an edit that's sent again doesn't highlight twice" {
  with_server(() => {
    meet_in_lobby(["ann", "bob"])
    expect send("ann", "post lobby hi") == "ok 1"
    early = simulate(() => tasks.all(() => send("ann", "edit 1 @bob"), () => receive("bob")).1)
    late = receive("bob")

    sign_in_afresh(["ann", "bob"])
    for words in ["hi", "@bob"] { expect send("ann", "edit 1 {words}") == "ok" }

    heard = [early, late, receive("bob")].join("\n").lines()
    expect heard.count(line => line.starts_with("highlight")) <= 1
    expect send("bob", "mentions") == "ok 1\npast 1 mention lobby 1 1 ann @bob"
  })
}

test "a power failure forgets no highlight, no choice to leave and nobody's removal" {
  with_server(() => {
    sign_in(["ann"])
    send_all("ann", ["create hr private", "invite hr bob", "invite hr cy", "post hr @bob @cy"])

    sign_in(["bob", "cy"])
    expect send("bob", "unfollow 1") == "ok"
    expect send("ann", "remove hr cy") == "ok"

    power_loss()
    start([])
    sign_in_afresh(["ann", "bob", "cy"])
    expect send("ann", "edit 1 hello") == "ok"
    expect receive("bob") == ""
    expect send("ann", "edit 1 @bob @cy") == "ok unreached cy"
    expect receive("bob") == "quiet mention edit hr 1 1 ann @bob @cy"
    expect receive("cy") == ""
  })
}
