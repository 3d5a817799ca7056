import ./helpers { Office }

fn lobby_with(script: [(Name, Str)]) -> Office {
  var office = Office([("ann", "create lobby public"), ("ann", "invite lobby bob")])
  for (sender, line) in script { _ = office.after(sender, line) }

  office
}

// Returns the NUMBER of each row of a listing.
fn numbers_in(listing: Str) -> List<Int> {
  listing.lines()[1..].filter_map(line => (try line.words().get(1)).to_int())
}

// ## What's unread

test "a new message is unread for those who are due a line, with that line's level and reason" {
  var office = lobby_with([("ann", "post lobby hi"), ("cy", "follow 1"), ("ann", "reply 1 @bob")])
  expect office.send("bob", "catchup 2").lines() == [
    "ok 2",
    "unread 1 quiet room lobby 1 1 ann hi",
    "unread 2 highlight mention lobby 1 2 ann @bob",
  ]

  expect office.send("cy", "catchup 1") == "ok 1\nunread 1 quiet following lobby 1 2 ann @bob"
  expect office.send(each("ann", "dee"), "catchup 1") == "ok 0"
}

test "an edit renumbers a message only if it adds a mention, and an unread highlight stays one" {
  var office =
    lobby_with([("ann", "team create ops"), ("ann", "team add ops bob"), ("ann", "post lobby hi")])
  for (words, start) in [
    ("ho", "1 quiet room"),
    ("@ops", "2 highlight team:ops"),
    ("@ops @bob", "3 highlight team:ops"),
    ("nobody", "3 highlight team:ops"),
  ] {
    _ = office.after("ann", "edit 1 {words}")
    expect office.send("bob", "catchup 1") == "ok 1\nunread {start} lobby 1 1 ann {words}"
  }
}

test "following, joining, an invitation or a place in a team makes nothing earlier unread" {
  var office = lobby_with([
    ("ann", "team create ops"),
    ("ann", "post lobby @ops"),
    ("cy", "follow 1"),
    ("cy", "join lobby"),
    ("ann", "invite lobby dee"),
    ("ann", "team add ops dee"),
    ("ann", "edit 1 @ops again"),
  ])
  expect office.send(each("cy", "dee"), "catchup 1") == "ok 0"
}

// ## Listings

test "catchup pages by NUMBER, so a message that an edit renumbered comes last" {
  var office = lobby_with([("bob", "post lobby hi")])
  for _ in 0..60 { _ = office.after("ann", "reply 1 x") }

  _ = office.after("ann", "edit 2 @bob")
  expect numbers_in(office.send("bob", "catchup 1")) == List.filled_by(50, i => 2 + i)
  expect numbers_in(office.send("bob", "catchup 1 51")) == List.filled_by(10, i => 52 + i)
  expect office.send("bob", "catchup 1 60")
    == "ok 1\nunread 61 highlight mention lobby 1 2 ann @bob"
}

test "unread sums up each thread under its first message, with the highest NUMBER first" {
  var office = lobby_with([
    ("bob", "post lobby Lunch?"),
    ("ann", "reply 1 Pizza"),
    ("ann", "reply 1 Or pasta"),
    ("ann", "post lobby News"),
    ("ann", "edit 2 Pizza, @bob"),
    ("bob", "edit 1 Dinner?"),
  ])
  dinner = "thread 4 2 1 lobby 1 1 bob Dinner?"
  news = "thread 3 1 0 lobby 4 4 ann News"
  expect office.send("bob", "unread") == "ok 2\n{dinner}\n{news}"
  expect office.send("bob", "unread 4") == "ok 1\n{news}"
  expect office.send("bob", "unread mentions") == "ok 1\n{dinner}"
  expect office.send("bob", "unread mentions 4") == "ok 0"
}

test "a page of unread is full, however many threads are left out of it" {
  var office = lobby_with([("ann", "create hr private"), ("ann", "invite hr bob")])
  for line in ["post lobby @bob", "post lobby hi", "post hr @bob"] {
    for _ in 0..55 { _ = office.after("ann", line) }
  }

  _ = office.after("ann", "remove hr bob")
  expect numbers_in(office.send("bob", "unread")) == List.filled_by(50, i => 110 - i)
  expect numbers_in(office.send("bob", "unread 61")) == List.filled_by(50, i => 60 - i)
  expect numbers_in(office.send("bob", "unread mentions")) == List.filled_by(50, i => 55 - i)
  expect numbers_in(office.send("bob", "unread mentions 6")) == [5, 4, 3, 2, 1]
}

// ## Refusals

test "bad arguments are refused as by read and threads" {
  var office = lobby_with([("ann", "create hr private"), ("ann", "post hr @bob")])
  for (line, refusal) in [
    ("unread 1 2", "bad_request"),
    ("unread x", "bad_number"),
    ("unread mentions x", "bad_number"),
    ("catchup", "bad_request"),
    ("catchup 1 2 3", "bad_request"),
    ("catchup x", "bad_number"),
    ("catchup 1 -1", "bad_number"),
    ("catchup 1", "no_such_message"),
    ("catchup 2", "no_such_message"),
  ] {
    expect office.send("bob", line) == "error {refusal}"
  }
}
