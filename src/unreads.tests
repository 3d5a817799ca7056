import system { FakeDisk }
import tasks
import server/rules
import server/saved_state
import server/saved_state_disk
import ./helpers { Office }
import ./state { State, database }

fn lobby_with(script: [(Name, Str)]) -> Office {
  var office = Office([("ann", "create lobby public"), ("ann", "invite lobby bob")])
  for (sender, line) in script { _ = office.after(sender, line) }

  office
}

// Returns the NUMBER of each row of a listing.
fn numbers_in(listing: Str) -> List<Int> {
  listing.lines()[1..].filter_map(line => (try line.words().get(1)).to_int())
}

// ## What's unread

test "a new message is unread for those who are due a line, with that line's level and reason" {
  var office = lobby_with([("ann", "post lobby hi"), ("cy", "follow 1"), ("ann", "reply 1 @bob")])
  expect office.send("bob", "catchup 2").lines() == [
    "ok 2",
    "unread 1 quiet room lobby 1 1 ann hi",
    "unread 2 highlight mention lobby 1 2 ann @bob",
  ]

  expect office.send("cy", "catchup 1") == "ok 1\nunread 1 quiet following lobby 1 2 ann @bob"
  expect office.send(each("ann", "dee"), "catchup 1") == "ok 0"
}

test "an edit renumbers a message only if it adds a mention, and an unread highlight stays one" {
  var office =
    lobby_with([("ann", "team create ops"), ("ann", "team add ops bob"), ("ann", "post lobby hi")])
  for (words, start) in [
    ("ho", "1 quiet room"),
    ("@ops", "2 highlight team:ops"),
    ("@ops @bob", "3 highlight team:ops"),
    ("nobody", "3 highlight team:ops"),
  ] {
    _ = office.after("ann", "edit 1 {words}")
    expect office.send("bob", "catchup 1") == "ok 1\nunread {start} lobby 1 1 ann {words}"
  }
}

test "following, joining, an invitation or a place in a team makes nothing earlier unread" {
  var office = lobby_with([
    ("ann", "team create ops"),
    ("ann", "post lobby @ops"),
    ("cy", "follow 1"),
    ("cy", "join lobby"),
    ("ann", "invite lobby dee"),
    ("ann", "team add ops dee"),
    ("ann", "edit 1 @ops again"),
  ])
  expect office.send(each("cy", "dee"), "catchup 1") == "ok 0"
}

// ## Listings

test "catchup pages by NUMBER, so a message that an edit renumbered comes last" {
  var office = lobby_with([("bob", "post lobby hi")])
  for _ in 0..60 { _ = office.after("ann", "reply 1 x") }

  _ = office.after("ann", "edit 2 @bob")
  expect numbers_in(office.send("bob", "catchup 1")) == List.filled_by(50, i => 2 + i)
  expect numbers_in(office.send("bob", "catchup 1 51")) == List.filled_by(10, i => 52 + i)
  expect office.send("bob", "catchup 1 60")
    == "ok 1\nunread 61 highlight mention lobby 1 2 ann @bob"
}

test "unread sums up each thread under its first message, with the highest NUMBER first" {
  var office = lobby_with([
    ("bob", "post lobby Lunch?"),
    ("ann", "reply 1 Pizza"),
    ("ann", "reply 1 Or pasta"),
    ("ann", "post lobby News"),
    ("ann", "edit 2 Pizza, @bob"),
    ("bob", "edit 1 Dinner?"),
  ])
  dinner = "thread 4 2 1 lobby 1 1 bob Dinner?"
  news = "thread 3 1 0 lobby 4 4 ann News"
  expect office.send("bob", "unread") == "ok 2\n{dinner}\n{news}"
  expect office.send("bob", "unread 4") == "ok 1\n{news}"
  expect office.send("bob", "unread mentions") == "ok 1\n{dinner}"
  expect office.send("bob", "unread mentions 4") == "ok 0"
}

test "a page of unread is full, however many threads are left out of it" {
  var office = lobby_with([("ann", "create hr private"), ("ann", "invite hr bob")])
  for line in ["post lobby @bob", "post lobby hi", "post hr @bob"] {
    for _ in 0..55 { _ = office.after("ann", line) }
  }

  _ = office.after("ann", "remove hr bob")
  expect numbers_in(office.send("bob", "unread")) == List.filled_by(50, i => 110 - i)
  expect numbers_in(office.send("bob", "unread 61")) == List.filled_by(50, i => 60 - i)
  expect numbers_in(office.send("bob", "unread mentions")) == List.filled_by(50, i => 55 - i)
  expect numbers_in(office.send("bob", "unread mentions 6")) == [5, 4, 3, 2, 1]
}

// ## Clearing

// For Bob and Cy, each message's NUMBER is its id.
fn three_threads() -> Office {
  lobby_with([
    ("ann", "create all public"),
    ("ann", "post lobby @bob @cy"),
    ("ann", "post lobby @bob @cy"),
    ("ann", "post all @bob @cy"),
    ("ann", "reply 1 x"),
    ("ann", "reply 2 x"),
    ("ann", "reply 3 x"),
  ])
}

fn numbers_left(edit office: Office, person: Name) -> List<Int> {
  [1, 2, 3].flat_map(thread => numbers_in(office.send(person, "catchup {thread}"))).sorted()
}

fn left_after(line: Str) -> List<Int> {
  var office = three_threads()
  _ = office.after("bob", line)
  expect numbers_left(edit office, "cy").first_items(6) == [1, 2, 3, 4, 5, 6]
  numbers_left(edit office, "bob")
}

test "seen and unfollow clear just what they name, and just for their sender" {
  expect left_after("seen 4") == [2, 3, 5, 6]
  expect left_after("seen 4 3") == [2, 3, 4, 5, 6]
  expect left_after("unfollow 4") == [2, 3, 5, 6]
  expect left_after("seen room all") == [1, 2, 4, 5]
  expect left_after("seen room lobby 4") == [3, 5, 6]
  expect left_after("seen all 4") == [5, 6]
  expect left_after("seen all").is_empty()
}

test "nothing else clears anything" {
  line = each("seen all 0", "unread", "catchup 1", "read 1", "reply 1 x", "follow 1", "leave lobby")
  expect left_after(line) == [1, 2, 3, 4, 5, 6]
}

test "however large its NUMBER, seen clears nothing that arrives later" {
  var office = three_threads()
  _ = office.after("bob", "seen {each("1", "room lobby", "all")} {Int.max_value()}")
  _ = office.after("ann", "reply 1 later")
  expect numbers_in(office.send("bob", "catchup 1")) == [7]
}

test "a highlight that was cleared comes back quietly if an edit mentions the person again" {
  var office = three_threads()
  _ = office.after("bob", each("seen 1", "unfollow 1"))
  for words in ["hi", "@bob"] { _ = office.after("ann", "edit 1 {words}") }

  expect office.send("bob", "catchup 1") == "ok 1\nunread 7 quiet mention lobby 1 1 ann @bob"
  expect numbers_in(office.send("bob", "unread mentions")) == [6, 5]
}

test "a private room's unread messages wait, unseen and uncleared, while the person is outside" {
  var office = lobby_with([
    ("ann", "create hr private"),
    ("ann", "invite hr bob"),
    ("ann", "post hr @bob"),
    ("bob", "leave hr"),
    ("ann", "reply 1 meanwhile, @bob"),
  ])
  expect office.send("bob", "unread") == "ok 0"
  expect office.send("bob", "seen all") == "ok"
  _ = office.after("ann", "invite hr bob")
  expect office.send("bob", "unread") == "ok 1\nthread 1 1 1 hr 1 1 ann @bob"
}

test "a closed room's message stays, whether most of the others are cleared or all of them" {
  var office =
    lobby_with([("ann", "create hr private"), ("ann", "invite hr bob"), ("ann", "post hr Pay")])
  for _ in 0..11 { _ = office.after("ann", "post lobby Note") }

  _ = office.after("ann", "remove hr bob")
  _ = office.after("bob", "seen all 9")
  expect numbers_in(office.send("bob", "unread")) == [12, 11, 10]
  _ = office.after("bob", "seen all")
  expect office.send("bob", "unread") == "ok 0"
  _ = office.after("ann", "invite hr bob")
  expect office.send("bob", "unread") == "ok 1\nthread 1 1 0 hr 1 1 ann Pay"
}

// Where the messages that stay unread are.
type Place = same_thread | other_thread | other_room | closed_room

// Bob's first NUMBERs are `going` messages in thread 2 of the lobby. The rest are `staying`, and
// `is_before` says on which side of those their rows are.
fn add_backlog(edit state: State, going: Int, staying: Int, place: Place, is_before: Bool) {
  state.rooms.create("ann", "lobby", :public)
  state.rooms.create("ann", "all", :public)
  state.rooms.create("ann", "hr", :private)
  for id in staying..staying + going {
    state.unreads.add("bob", "lobby", MessageId(2), MessageId(id), :quiet(:room))
  }

  room: Name = match place {
    :same_thread | :other_thread => "lobby"
    :other_room => "all"
    :closed_room => "hr"
  }

  thread = MessageId(if place is :same_thread { 2 } else if is_before { 1 } else { 3 })
  first_id = if is_before { 0 } else { staying + going }
  for id in first_id..first_id + staying {
    state.unreads.add("bob", room, thread, MessageId(id), :quiet(:room))
  }
}

// It takes a store, since a State that's outside one is copied whole for each draft. Reading
// the disk needs between 1 and 2 MB, and a list of the rows that stay would need 6 MB more.
test "clearing needs memory for what goes, and none for what stays, wherever that is"
    with Fs, Disk, FileInfo, FileControl = FakeDisk.new() {
  set_time_limit(120s)
  place = each(Place.all)
  scope = each(Scope.thread(MessageId(2)), Scope.room("lobby"), Scope.everywhere)
  is_before = each(true, false)
  (going, staying) = (50, 50_000)
  stays_at_any_number = match place {
    :same_thread => false
    :other_thread => scope is :thread(_)
    :other_room => scope is not :everywhere
    :closed_room => true
  }

  through = if stays_at_any_number { Int.max_value() } else { going }
  with saved_state.Store = saved_state_disk.open_in(database, "data") {
    database.change(
      rules.no_caller(),
      (state, _) => add_backlog(edit state, going, staying, place, is_before),
    )
    left = tasks.isolated(limits: tasks.Limits { memory: 3 << 20 }, () => {
      database.change(rules.no_caller(), (state, _) => {
        state.unreads.clear(state.rooms, "bob", scope, through)
        state.unreads.rows.size()
      })
    })

    expect left == staying
  }
}

// ## Refusals

test "bad arguments are refused as by read and threads" {
  var office = lobby_with([("ann", "create hr private"), ("ann", "post hr @bob")])
  for (line, refusal) in [
    ("unread 1 2", "bad_request"),
    ("unread x", "bad_number"),
    ("unread mentions x", "bad_number"),
    ("catchup", "bad_request"),
    ("catchup 1 2 3", "bad_request"),
    ("catchup x", "bad_number"),
    ("catchup 1 -1", "bad_number"),
    ("catchup 1", "no_such_message"),
    ("catchup 2", "no_such_message"),
    ("seen", "bad_request"),
    ("seen room", "bad_request"),
    ("seen all 1 2", "bad_request"),
    ("seen lobby", "bad_number"),
    ("seen all x", "bad_number"),
    ("seen all 9223372036854775808", "bad_number"),
    ("seen room Lobby", "bad_name"),
    ("seen 1", "no_such_message"),
    ("seen 2", "no_such_message"),
    ("seen room hr", "no_such_room"),
    ("seen room attic", "no_such_room"),
  ] {
    expect office.send("bob", line) == "error {refusal}"
  }
}
