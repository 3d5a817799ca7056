// These tests send lines to a State, with no network and no disk.
import ./queries

type Office { state: State }

fn Office.new(script: [(Name, Str)]) -> Office {
  var office = Office { state: State {} }
  office.state.members.set_current(["ann", "bob", "cy", "dee"])
  for (sender, line) in script { expect office.send(sender, line).starts_with("ok") }

  office
}

// Handles a request as talk.stet does. A refused request's draft is discarded.
fn Office.send(edit self, sender: Name, line: Str) -> Text {
  var draft = copy @state
  reply = respond(edit draft, sender, line) catch reason { return "error {reason.name}" }
  @state = draft
  reply
}

fn respond(edit state: State, sender: Name, line: Str) -> Text {
  match protocol.parse(line) {
    :query(query) => queries.run(state, sender, query)
    :command(command) => run(edit state, sender, command)
  }
}

// ## Rooms

test "anyone may find and join a public room" {
  var office = Office([("ann", "create lobby public")])
  expect office.send("bob", "rooms") == "ok 1\nroom lobby public out"
  expect office.send("bob", "invite lobby cy") == "error not_in_room"
  expect office.send("bob", "join lobby") == "ok"
  expect office.send("bob", "rooms") == "ok 1\nroom lobby public in"
  expect office.send("ann", "leave lobby") == "ok"
  expect office.send("ann", "leave lobby") == "error not_in_room"
  expect office.send("cy", "who lobby") == "ok 1\nperson bob"
}

test "a private room is hidden from those who aren't in it" {
  var office = Office([("ann", "create hr private"), ("ann", "invite hr bob")])
  expect office.send("bob", "who hr") == "ok 2\nperson ann\nperson bob"
  expect office.send("bob", "invite hr nobody") == "error no_such_person"
  expect office.send("bob", "remove hr ann") == "ok"

  outsider: Name = each("ann", "cy")
  expect office.send(outsider, "rooms") == "ok 0"
  expect office.send(outsider, "create hr public") == "error name_taken"
  for line in ["join hr", "leave hr", "who hr", "invite hr cy", "invite hr x", "remove hr bob"] {
    expect office.send(outsider, line) == "error no_such_room"
  }
}

test "one member can't use up the rooms" {
  var office = Office([])
  for i in 0..500 { expect office.send("ann", "create room{i} public") == "ok" }

  expect office.send("ann", "create more public") == "error too_many"
  expect office.send("bob", "create more public") == "ok"
}

test "a malformed request is told why" {
  var office = Office([])
  for line in ["", "join", "join a b", "create a secret", "JOIN a"] {
    expect office.send("ann", line) == "error bad_request"
  }

  expect office.send("ann", "create Lobby public") == "error bad_name"
}
