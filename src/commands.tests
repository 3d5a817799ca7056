import ./helpers { Office }
import ./messages { Words }

// ## Rooms

test "anyone may find and join a public room" {
  var office = Office([("ann", "create lobby public")])
  expect office.send("bob", "rooms") == "ok 1\nroom lobby public out"
  expect office.send("bob", "invite lobby cy") == "error not_in_room"
  expect office.send("bob", "join lobby") == "ok"
  expect office.send("bob", "rooms") == "ok 1\nroom lobby public in"
  expect office.send("ann", "leave lobby") == "ok"
  expect office.send("ann", "leave lobby") == "error not_in_room"
  expect office.send("cy", "who lobby") == "ok 1\nperson bob"
}

test "a private room is hidden from those who aren't in it" {
  var office = Office([("ann", "create hr private"), ("ann", "invite hr bob")])
  expect office.send("bob", "who hr") == "ok 2\nperson ann\nperson bob"
  expect office.send("bob", "invite hr nobody") == "error no_such_person"
  expect office.send("bob", "remove hr ann") == "ok"

  outsider: Name = each("ann", "cy")
  expect office.send(outsider, "rooms") == "ok 0"
  expect office.send(outsider, "create hr public") == "error name_taken"
  for line in ["join hr", "leave hr", "who hr", "invite hr cy", "invite hr x", "remove hr bob"] {
    expect office.send(outsider, line) == "error no_such_room"
  }
}

test "the last to leave a private room loses its history, and its name stays taken" {
  var office = Office([("ann", "create hr private"), ("ann", "post hr Pay"), ("ann", "leave hr")])
  expect office.send("ann", "join hr") == "error no_such_room"
  expect office.send("ann", "read 1") == "error no_such_message"
  expect office.send("ann", "create hr private") == "error name_taken"
}

test "one member can't use up the rooms" {
  var office = Office([])
  for i in 0..500 { expect office.send("ann", "create room{i} public") == "ok" }

  expect office.send("ann", "create more public") == "error too_many"
  expect office.send("bob", "create more public") == "ok"
}

test "the office can have 10,000 rooms, and no more" {
  var office = Office([])
  for i in 0..9_999 {
    office.state.rooms.create(Name("m{i / 500}"), Name("room{i}"), :private)
  }

  expect office.send("ann", "create last public") == "ok"
  expect office.send("ann", "create more public") == "error too_many"
}

test "a malformed request is told why" {
  var office = Office([])
  for line in ["", "join", "join a b", "create a secret", "JOIN a", "join\u{b}a"] {
    expect office.send("ann", line) == "error bad_request"
  }

  expect office.send("ann", "create Lobby public") == "error bad_name"
}

// ## Threads

test "a reply to any message goes at the end of its thread" {
  var office = Office([("ann", "create lobby public")])
  expect office.send("bob", "post lobby hi") == "error not_in_room"
  expect office.send("ann", "post  lobby  tea  or café? ") == "ok 1"
  expect office.send("ann", "post lobby lunch?") == "ok 2"
  expect office.send("bob", "reply 1 tea") == "ok 3"
  expect office.send("cy", "reply 3 same") == "ok 4"
  expect office.send("cy", "reply 5 what") == "error no_such_message"
  expect office.send("dee", "read 3").lines() == [
    "ok 3",
    "message lobby 1 1 ann tea  or café?",
    "message lobby 1 3 bob tea",
    "message lobby 1 4 cy same",
  ]
  expect office.send("dee", "threads lobby").lines()
    == ["ok 2", "message lobby 2 2 ann lunch?", "message lobby 1 1 ann tea  or café?"]
}

test "long listings come in pages" {
  var office = Office([("ann", "create lobby public")])
  for _ in 0..51 { _ = office.send("ann", "post lobby hi") }
  for _ in 0..50 { _ = office.send("ann", "reply 1 ho") }

  expect office.send("ann", "threads lobby").starts_with("ok 50\nmessage lobby 51 51 ")
  expect office.send("ann", "threads lobby 2") == "ok 1\nmessage lobby 1 1 ann hi"
  expect office.send("ann", "read 1").ends_with("\nmessage lobby 1 100 ann ho")
  expect office.send("ann", "read 1 100") == "ok 1\nmessage lobby 1 101 ann ho"
}

test "someone who was removed from a private room can't read even their own message" {
  var office = Office([
    ("ann", "create hr private"),
    ("ann", "post hr secret"),
    ("ann", "invite hr bob"),
    ("bob", "remove hr ann"),
  ])
  expect office.send("bob", "read 1") == "ok 1\nmessage hr 1 1 ann secret"
  expect office.send("ann", "read 1") == "error no_such_message"
  expect office.send("ann", "reply 1 hello") == "error no_such_message"
  expect office.send("ann", "threads hr") == "error no_such_room"
  expect office.send("ann", "post hr hello") == "error no_such_room"
}

test "a message has to be one printable line" {
  var office = Office([("ann", "create lobby public")])
  for words in ["", "\u{3000}", "a\rb", "\u{1b}[2J", "a\u{2028}b", "x".repeat(4_001)] {
    expect office.send("ann", "post lobby {words}") == "error bad_text"
  }

  expect office.send("ann", "post lobby {"x".repeat(4_000)}") == "ok 1"
  for id in ["x", "-1", "9".repeat(30)] {
    expect office.send("ann", "read {id}") == "error bad_number"
  }
}

test "any line is either parsed or refused" (line: List<u8>, command: Text) {
  _ = protocol.parse(line) catch _ {}
  _ = protocol.parse("post\tlobby {command}") catch _ {}
}

test "a message's words are all that follows its room, whatever spaces are around them" (
  words: Words,
) {
  gap = each(" ", "\t", " \r", "\u{c} ")
  expect protocol.parse("{gap}post{gap}lobby{gap}{words}{gap}")
    == :command(:post("lobby", Words(words.trim())))
}

// ## Following

// Ann, Bob and Cy are in a public room, where Ann has started thread 1.
fn office_with_thread() -> Office {
  Office([
    ("ann", "create lobby public"),
    ("bob", "join lobby"),
    ("cy", "join lobby"),
    ("ann", "post lobby lunch?"),
  ])
}

test "a new thread goes to the room, and a reply to the thread's followers" {
  var office = office_with_thread()
  expect office.after("bob", "post lobby tea?")
    == ["ann: quiet room new lobby 2 2 bob tea?", "cy: quiet room new lobby 2 2 bob tea?"]
  expect office.after("bob", "reply 1 yes") == ["ann: quiet participant new lobby 1 3 bob yes"]
  expect office.after("dee", "follow 3").is_empty()
  expect office.after("ann", "reply 1 noon") == [
    "bob: quiet participant new lobby 1 4 ann noon",
    "dee: quiet following new lobby 1 4 ann noon",
  ]
}

test "replying doesn't undo a choice to leave, but following does" {
  var office = office_with_thread()
  _ = office.after("ann", "unfollow 1")
  _ = office.after("ann", "reply 1 one last thing")
  expect office.after("bob", "reply 1 yes").is_empty()
  _ = office.after("ann", "follow 1")
  expect office.after("bob", "reply 1 now") == ["ann: quiet following new lobby 1 4 bob now"]
}

test "someone who is removed from a private room doesn't get what was waiting for them" {
  var office = Office([("ann", "create hr private"), ("ann", "invite hr bob")])
  expect office.send("ann", "post hr secret") == "ok 1"
  expect office.send("bob", "follow 1") == "ok"
  expect office.after("ann", "remove hr bob").is_empty()
  expect office.after("ann", "reply 1 more").is_empty()
  expect office.send("bob", "follow 1") == "error no_such_message"
}

test "a member who falls behind is told how much they missed, and can still list their mention" {
  var office = office_with_thread()
  expect office.send("bob", "reply 1 @ann") == "ok 2"
  for _ in 0..1_001 { _ = office.send("bob", "reply 1 so") }

  expect office.deliveries().first_items(2)
    == ["ann: missed 2", "ann: quiet participant new lobby 1 4 bob so"]
  expect office.send("ann", "mentions") == "ok 1\npast 1 mention lobby 1 2 bob @ann"
}

// ## Mentions

test "a mention highlights once, reaches past a public room, and follows the thread" {
  var office = office_with_thread()
  expect office.after("ann", "post lobby @bob @dee @BOB @ann @nobody") == [
    "bob: highlight mention new lobby 2 2 ann @bob @dee @BOB @ann @nobody",
    "cy: quiet room new lobby 2 2 ann @bob @dee @BOB @ann @nobody",
    "dee: highlight mention new lobby 2 2 ann @bob @dee @BOB @ann @nobody",
  ]
  expect office.after("ann", "reply 2 well?") == [
    "bob: quiet participant new lobby 2 3 ann well?",
    "dee: quiet participant new lobby 2 3 ann well?",
  ]
}

test "a mention that directly follows a warning sign highlights" {
  var office = office_with_thread()
  words = "\u{26a0}\u{fe0f}@dee the site is down"
  expect office.after("ann", "reply 1 {words}")
    == ["dee: highlight mention new lobby 1 2 ann {words}"]
}

test "being named personally brings back someone who left, unless they name themselves" {
  var office = office_with_thread()
  _ = office.after("ann", "unfollow 1")
  _ = office.after("ann", "reply 1 @ann")
  expect office.after("bob", "reply 1 hello").is_empty()
  expect office.after("bob", "reply 1 @ann") == ["ann: highlight mention new lobby 1 4 bob @ann"]
  expect office.after("bob", "reply 1 hello") == ["ann: quiet participant new lobby 1 5 bob hello"]
}

test "a link to someone's page doesn't bring them back to a thread" {
  var office = office_with_thread()
  _ = office.after("ann", "unfollow 1")
  expect office.after("bob", "reply 1 see https://blog.example/@ann/post").is_empty()
  expect office.after("bob", "reply 1 hello").is_empty()
}

test "a mention in a private room leaves no trace for an outsider, even once they're invited" {
  var office = Office([("ann", "create hr private")])
  expect office.after("ann", "post hr a raise for @bob").is_empty()
  expect office.send("bob", "mentions") == "ok 0"
  _ = office.after("ann", "invite hr bob")
  expect office.after("ann", "reply 1 agreed").is_empty()
  expect office.send("bob", "mentions") == "ok 0"
}

test "past highlights are listed newest first, without those that can no longer be read" {
  var office = Office([
    ("ann", "create lobby public"),
    ("ann", "create hr private"),
    ("ann", "invite hr bob"),
    ("ann", "post lobby @bob hello"),
  ])
  for _ in 0..51 { _ = office.send("ann", "post hr @bob secret") }

  expect office.send("bob", "mentions")
    .starts_with("ok 50\npast 52 mention hr 52 52 ann @bob secret\n")
  expect office.send("bob", "mentions 3").lines()
    == ["ok 2", "past 2 mention hr 2 2 ann @bob secret", "past 1 mention lobby 1 1 ann @bob hello"]
  _ = office.after("ann", "remove hr bob")
  expect office.send("bob", "mentions") == "ok 1\npast 1 mention lobby 1 1 ann @bob hello"
}

// ## Teams

// As `office_with_thread`, where eng has web and ops, which both have Bob, and ops has Cy too.
fn office_with_teams() -> Office {
  var office = office_with_thread()
  for team in ["eng", "web", "ops"] { _ = office.after("ann", "team create {team}") }
  for pair in ["eng web", "eng ops", "web bob", "ops bob", "ops cy"] {
    _ = office.after("ann", "team add {pair}")
  }

  office
}

test "overlapping teams highlight each person once, for the first team that has them" {
  var office = office_with_teams()
  expect office.after("ann", "reply 1 @web @eng @ops") == [
    "bob: highlight team:web new lobby 1 2 ann @web @eng @ops",
    "cy: highlight team:eng new lobby 1 2 ann @web @eng @ops",
  ]
  expect office.after("ann", "reply 1 @ops @cy") == [
    "bob: highlight team:ops new lobby 1 3 ann @ops @cy",
    "cy: highlight mention new lobby 1 3 ann @ops @cy",
  ]
  expect office.after("ann", "reply 1 so") == ["cy: quiet participant new lobby 1 4 ann so"]
}

test "a team's mention reaches neither someone who left nor someone outside a private room" {
  var office = office_with_teams()
  _ = office.after("bob", "unfollow 1")
  expect office.after("ann", "reply 1 @eng") == ["cy: highlight team:eng new lobby 1 2 ann @eng"]

  _ = office.after("ann", "create hr private")
  _ = office.after("ann", "invite hr bob")
  expect office.after("ann", "post hr @eng") == ["bob: highlight team:eng new hr 3 3 ann @eng"]
}

test "an address at a domain with a team's name doesn't interrupt the team" {
  var office = office_with_teams()
  expect office.after("ann", "reply 1 write to jo_@ops.example").is_empty()
}

test "a team is changed by its creator or its people, and can't contain itself" {
  var office = office_with_teams()
  for line in ["team add eng dee", "team remove eng web", "team delete eng"] {
    expect office.send("dee", line) == "error not_yours"
  }

  for (line, reason) in [
    ("team add ops eng", "cycle"),
    ("team add ops ops", "cycle"),
    ("team add ops nobody", "no_such_person"),
    ("team add bob cy", "no_such_team"),
    ("team remove eng bob", "not_in_team"),
    ("team create ops", "name_taken"),
    ("team create dee", "name_taken"),
  ] {
    expect office.send("cy", line) == "error {reason}"
  }

  for line in ["team add eng dee", "team delete web", "team create web", "team remove ops bob"] {
    expect office.send("bob", line) == "ok"
  }

  expect office.send("ann", "team show eng") == "ok 2\nperson dee\nteam ops"
  expect office.send("ann", "team show ops") == "ok 1\nperson cy"
  expect office.send("ann", "teams") == "ok 3\nteam eng\nteam ops\nteam web"
}

test "a deleted team reaches nobody, and stays the reason for what it did reach" {
  var office = Office([
    ("ann", "create lobby public"),
    ("ann", "team create ops"),
    ("ann", "team add ops bob"),
    ("ann", "post lobby @ops"),
    ("ann", "team delete ops"),
  ])
  expect office.send("ann", "reply 1 @ops") == "ok 2 unreached ops"
  expect office.deliveries().is_empty()
  expect office.send("bob", "mentions") == "ok 1\npast 1 team:ops lobby 1 1 ann @ops"
  expect office.send("bob", "catchup 1") == "ok 1\nunread 1 highlight team:ops lobby 1 1 ann @ops"
}

test "a mention reaches the bottom of as many nested teams as one member may create" {
  var office = office_with_thread()
  for i in 0..200 {
    _ = office.after("ann", "team create t{i}")
    _ = office.after("ann", if i == 0 { "team add t0 dee" } else { "team add t{i} t{i - 1}" })
  }

  expect office.send("ann", "team create more") == "error too_many"
  expect office.after("ann", "reply 1 @t199")
    == ["dee: highlight team:t199 new lobby 1 2 ann @t199"]
}

// ## Edits

test "an edit highlights only those whom the message hasn't highlighted yet" {
  var office = office_with_teams()
  _ = office.after("ann", "reply 1 @web")
  expect office.after("ann", "edit 2 @web @dee") == [
    "bob: quiet earlier edit lobby 1 2 ann @web @dee",
    "dee: highlight mention edit lobby 1 2 ann @web @dee",
  ]
  _ = office.after("ann", "edit 2 never mind")
  expect office.after("ann", "edit 2 @ops @dee") == [
    "bob: quiet team:ops edit lobby 1 2 ann @ops @dee",
    "cy: highlight team:ops edit lobby 1 2 ann @ops @dee",
    "dee: quiet mention edit lobby 1 2 ann @ops @dee",
  ]
  expect office.send("dee", "mentions") == "ok 1\npast 1 mention lobby 1 2 ann @ops @dee"
  expect office.send("dee", "read 1 1") == "ok 1\nedited lobby 1 2 ann @ops @dee"
}

test "mending a typo doesn't bring back someone who left, or interrupt a team's newcomer" {
  var office = office_with_teams()
  _ = office.after("ann", "reply 1 @bob @web teh plan")
  _ = office.after("bob", "unfollow 1")
  _ = office.after("ann", "team add web dee")
  expect office.after("ann", "edit 2 @bob @web the plan").is_empty()
}

test "an edit that names someone who left brings them back, quietly if it has highlighted them" {
  var office = office_with_teams()
  _ = office.after("ann", "reply 1 @web")
  _ = office.after("bob", "unfollow 1")
  expect office.after("ann", "edit 2 @bob") == ["bob: quiet mention edit lobby 1 2 ann @bob"]
  expect office.after("ann", "reply 1 so") == ["bob: quiet participant new lobby 1 3 ann so"]
}

test "only its author edits a message, and the edit stays inside a private room" {
  var office =
    Office([("ann", "create hr private"), ("ann", "invite hr bob"), ("ann", "post hr @bob hello")])
  expect office.send("bob", "edit 1 mine") == "error not_yours"
  expect office.send("cy", "edit 1 mine") == "error no_such_message"
  _ = office.after("bob", "leave hr")
  expect office.after("ann", "edit 1 @bob @cy secret").is_empty()
}

// ## Mentions that go nowhere

test "the reply names someone outside the private room, and it takes a new mention to reach them" {
  var office = Office([("ann", "create hr private")])
  expect office.send("ann", "post hr @bob look") == "ok 1 unreached bob"
  expect office.after("ann", "invite hr bob").is_empty()
  expect office.send("ann", "reply 1 @bob look") == "ok 2"
  expect office.deliveries() == ["bob: highlight mention new hr 1 2 ann @bob look"]
}

// Ann and Bob are in the private room hr, where she has written messages 1 and 2.
fn office_with_hr() -> Office {
  Office([
    ("ann", "create hr private"),
    ("ann", "post hr @bob look"),
    ("ann", "invite hr bob"),
    ("ann", "reply 1 @bob look"),
  ])
}

test "an edit's reply lists the unreached names that it adds, once each and in order" {
  var office = office_with_hr()
  line = "edit 1 @bob look, @Cy and @bobb, @cy"
  expect office.send("ann", line) == "ok unreached cy bobb"
  expect office.send("ann", line) == "ok"
  expect office.deliveries()
    == List.filled(2, "bob: quiet participant edit hr 1 1 ann @bob look, @Cy and @bobb, @cy")
}

test "a team is unreached if it has no member, or has one outside the private room" {
  var office = office_with_hr()
  _ = office.after("ann", "team create ops")
  expect office.send("ann", "reply 1 @ops hi") == "ok 3 unreached ops"
  _ = office.after("ann", "team add ops bob")
  expect office.send("ann", "reply 1 @ops hi") == "ok 4"
  for line in ["team create night", "team add night cy", "team add ops night"] {
    _ = office.after("ann", line)
  }

  expect office.send("ann", "reply 1 @ops hi") == "ok 5 unreached ops"
  expect office.deliveries() == ["bob: highlight team:ops new hr 1 5 ann @ops hi"]

  // Neither being outside a public room nor having left the thread makes a name unreached.
  _ = office.after("ann", "create lobby public")
  expect office.send("ann", "post lobby @cy @ops @ann") == "ok 6"
  _ = office.after("cy", "unfollow 6")
  expect office.send("ann", "reply 6 @night") == "ok 7"
  expect office.deliveries().is_empty()
  expect office.send("ann", "reply 6 see https://x.example/@zed") == "ok 8"

  // A former member is nobody, whether they're named or in a team.
  office.state.members.set_current(["ann", "bob"])
  expect office.send("ann", "reply 6 @cy @night @ops") == "ok 9 unreached cy night"
  expect office.send("ann", "reply 1 @ops hi") == "ok 10"
}

test "a name isn't unreached for having been highlighted already, or for meaning just the author" {
  var office = office_with_hr()
  for line in ["team create me", "team add me ann", "edit 2 look"] { _ = office.after("ann", line) }

  expect office.send("ann", "edit 2 @bob @me look") == "ok"
}

// ## Muting

test "only my own list of rooms shows my mute, and asking twice changes nothing" {
  var office = office_with_thread()
  _ = office.after("bob", "create hr private")
  for (line, place) in [("mute lobby", "muted"), ("unmute lobby", "in")] {
    for _ in 0..2 {
      expect office.send("bob", line) == "ok"
      expect office.send("bob", "rooms") == "ok 2\nroom hr private in\nroom lobby public {place}"
      expect office.send("cy", "rooms") == "ok 1\nroom lobby public in"
      expect office.send("cy", "who lobby") == "ok 3\nperson ann\nperson bob\nperson cy"
    }
  }
}

test "mute and unmute are refused as leave is" {
  var office = Office([("ann", "create lobby public"), ("ann", "create hr private")])
  verb = each("mute", "unmute", "leave")
  for (room, refusal) in [
    ("lobby", "not_in_room"),
    ("hr", "no_such_room"),
    ("nowhere", "no_such_room"),
    ("Lobby", "bad_name"),
    ("", "bad_request"),
    ("lobby ann", "bad_request"),
  ] {
    expect office.send("bob", "{verb} {room}") == "error {refusal}"
  }
}

test "a mute lasts while I'm in the room, and I come back unmuted" {
  var office = office_with_thread()
  for line in ["mute lobby", "post lobby hi", "reply 1 hi", "edit 2 ho", "join lobby"] {
    _ = office.after("bob", line)
  }

  for line in ["invite lobby dee", "remove lobby dee"] { _ = office.after("bob", line) }
  for line in ["invite lobby bob", "unmute lobby", "leave lobby"] { _ = office.after("cy", line) }

  expect office.send("bob", "rooms") == "ok 1\nroom lobby public muted"

  (sender, line) = each(("bob", "leave lobby"), ("ann", "remove lobby bob"))
  _ = office.after(Name(sender), line)
  expect office.send("bob", "rooms") == "ok 1\nroom lobby public out"
  _ = office.after("bob", "join lobby")
  expect office.send("bob", "rooms") == "ok 1\nroom lobby public in"
}

test "a muted room's new threads send me nothing and take no NUMBER, even once I unmute it" {
  var office = office_with_thread()
  _ = office.after("bob", "mute lobby")
  expect office.after("ann", "post lobby cake") == ["cy: quiet room new lobby 2 2 ann cake"]
  expect office.after("ann", "edit 2 pie") == ["cy: quiet room edit lobby 2 2 ann pie"]
  expect office.after("bob", "unmute lobby").is_empty()
  expect office.after("ann", "edit 2 tart").has("bob: quiet room edit lobby 2 2 ann tart")
  expect office.after("ann", "post lobby tea").has("bob: quiet room new lobby 3 3 ann tea")
  expect office.send("bob", "unread").lines()
    == ["ok 2", "thread 2 1 0 lobby 3 3 ann tea", "thread 1 1 0 lobby 1 1 ann lunch?"]
}

test "a mention gets past a mute, even through nested teams or in an edit" {
  var office = office_with_teams()
  _ = office.after("bob", "mute lobby")
  (name, reason) = each(("bob", "mention"), ("eng", "team:eng"))
  (start, kind, id) = each(("post lobby", "new", 2), ("edit 1", "edit", 1))
  message = "lobby {id} {id} ann @{name}"
  expect office.after("ann", "{start} @{name}").has("bob: highlight {reason} {kind} {message}")
  expect office.send("bob", "catchup {id}") == "ok 1\nunread 2 highlight {reason} {message}"

  for words in ["@{name} please", "never mind"] {
    expect not office.after("ann", "edit {id} {words}").any(line => line.starts_with("bob"))
  }

  expect office.after("ann", "edit {id} @{name}").has("bob: quiet {reason} edit {message}")
}

test "a reply in a thread that I follow gets past a mute, and an edit of it doesn't" {
  var office = office_with_thread()
  (line, reason) = each(("follow 1", "following"), ("reply 1 yes", "participant"))
  for request in ["mute lobby", "seen all", line] { _ = office.after("bob", request) }

  id = if reason == "following" { 2 } else { 3 }
  expect office.after("ann", "reply 1 noon") == ["bob: quiet {reason} new lobby 1 {id} ann noon"]
  expect office.after("ann", "edit {id} one").is_empty()
  expect office.send("bob", "catchup 1") == "ok 1\nunread 2 quiet {reason} lobby 1 {id} ann one"
  _ = office.after("bob", "unfollow 1")
  expect office.after("ann", "reply 1 two").is_empty()
}
