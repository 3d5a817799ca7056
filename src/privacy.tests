// Plays the same requests in two offices that differ only in a private room's words, and checks
// that someone outside the room receives exactly the same in both. It does the same for a mute.
import random { Rng }
import ./helpers { Office, people, pick }
import ./names { Name }

const teams: List<Text> = ["eng", "ops"]

fn random_words(edit rng: Rng) -> Text {
  names = List.filled_by(rng.below(4), _ => " @{pick(edit rng, people + teams)}")
  "x".repeat(if rng.below(10) == 0 { 3_900 } else { 1 + rng.below(9) }) + names.join("")
}

// A request, with its words apart. `room` is where the words would go.
data Request { start: Text, room: Text? = none }

// `rooms` has the room of each message so far.
fn random_request(edit rng: Rng, rooms: [Text]) -> Request {
  room = pick(edit rng, ["hr", "hr", "lobby"])
  id = max(rooms.size + 1 - rng.below(6), 1)
  person = pick(edit rng, people)
  team_entry = "{pick(edit rng, teams)} {pick(edit rng, people + teams)}"
  match rng.below(9) {
    0 => Request { start: "post {room}", room }
    1 | 2 => Request { start: "reply {id}", room: rooms.get(id - 1) else "lobby" }
    3 | 4 => Request { start: "edit {id}", room: rooms.get(id - 1) else "lobby" }
    5 => Request { start: pick(edit rng, ["follow {id}", "unfollow {id}"]) }
    6 => Request { start: "seen {pick(edit rng, ["{id}", "room {room}", "all"])} {rng.below(9)}" }
    else => Request {
      start: pick(edit rng, [
        "create {room} public",
        "join {room}",
        "leave {room}",
        "mute {room}",
        "unmute {room}",
        "invite {room} {person}",
        "invite {room} {person}",
        "remove {room} {person}",
        "team add {team_entry}",
        "team add {team_entry}",
        "team remove {team_entry}",
        "team create ops",
        "team delete ops",
      ]),
    }
  }
}

// Every listing, with each id up to one past the last.
fn listings(message_count: Int) -> List<Text> {
  var lines: List<Text> = ["people", "teams", "team show eng", "rooms", "who hr", "who lobby"]
  lines.append(["threads hr", "threads lobby", "mentions", "unread", "unread mentions"])
  for id in 1..=message_count + 1 {
    lines.append(["read {id}", "read {id} 1", "read 1 {id}", "mentions {id}"])
    lines.append(["threads hr {id}", "threads lobby {id}"])
    lines.append(["catchup {id}", "catchup 1 {id}", "unread {id}", "unread mentions {id}"])
  }

  lines
}

// Two offices that are sent the same requests. `rooms` has the room of each message so far.
type Twins { first: Office, second: Office, rooms: List<Text> }

// Dee is in lobby, in the private room hr and in the team eng. Ann has posted in each of `rooms`.
fn Twins.new(rooms: [Text]) -> Twins {
  posts = rooms.map(room => "post {room} hello")
  setup: List<(Name, Str)> = [
    ("ann", "create lobby public"),
    ("dee", "join lobby"),
    ("ann", "create hr private"),
    ("ann", "invite hr bob"),
    ("ann", "invite hr dee"),
    ("ann", "team create eng"),
    ("ann", "team add eng dee"),
  ]
  office = Office(setup + posts.map(line => (Name("ann"), line[..])))
  Twins { first: copy office, second: office, rooms }
}

// Sends the request to both offices, and returns their replies. If it's secret, its words differ.
fn Twins.play(
  edit self,
  edit rng: Rng,
  sender: Name,
  request: Request,
  is_secret: Bool = false,
) -> (Text, Text) {
  words = if request.room is none { "" } else { random_words(edit rng) }
  other_words = if is_secret { random_words(edit rng) } else { words }
  reply = @first.send(sender, "{request.start} {words}")
  if reply.starts_with("ok ") and not request.start.starts_with("edit") {
    @rooms.push(request.room else panic("only a message gets an id"))
  }

  (reply, @second.send(sender, "{request.start} {other_words}"))
}

fn Twins.expect_same_reply(edit self, sender: Name, line: Str) {
  expect @first.send(sender, line) == @second.send(sender, line)
}

fn Twins.expect_same_listings(edit self, reader: Name) {
  for line in listings(@rooms.size) { @expect_same_reply(reader, line) }
}

fn Twins.expect_same_deliveries(edit self, is_compared: fn(Text) -> Bool) {
  expect @first.deliveries().filter(is_compared) == @second.deliveries().filter(is_compared)
}

fn is_for_dee(line: Text) -> Bool { line.starts_with("dee: ") }

// Dee is in hr for her first `steps_inside` steps, so she may follow its threads, have highlights
// from it, and have lines from it still waiting when the words start to differ. She leaves unread
// messages there in just one of the offices.
test "nothing that an outsider receives depends on a private room's words" (seed: u64) {
  var rng = random.new(seed), twins = Twins(["lobby", "hr"])
  steps_inside = 20 * rng.below(2)
  for step in 0..80 {
    is_outside = step >= steps_inside
    if step == steps_inside {
      _ = twins.second.send("dee", "seen room hr")
      twins.expect_same_reply("dee", "leave hr")
    }

    sender = Name(pick(edit rng, people))
    request = random_request(edit rng, twins.rooms)

    // Once she's invited back, she may read the room's whole history.
    if is_outside and sender != "dee" and request.start == "invite hr dee" { continue }

    is_secret = is_outside and sender != "dee" and request.room == some("hr")
    (reply, other_reply) = twins.play(edit rng, sender, request, is_secret)
    if sender == "dee" { expect reply == other_reply }
    if rng.below(8) == 0 { twins.expect_same_deliveries(is_for_dee) }
  }

  twins.expect_same_deliveries(is_for_dee)
  twins.expect_same_listings("dee")
}

test "my mute changes nothing for anyone else, and none of my lines from another room" (seed: u64) {
  var rng = random.new(seed), twins = Twins([])
  muted = pick(edit rng, ["hr", "lobby"])
  for _ in 0..60 {
    _ = twins.second.send("dee", "mute {muted}")

    sender = Name(pick(edit rng, people))
    request = random_request(edit rng, twins.rooms)
    (reply, other_reply) = twins.play(edit rng, sender, request)
    expect reply == other_reply
    twins.expect_same_deliveries(line => not (is_for_dee(line) and line.contains(" {muted} ")))
  }

  twins.expect_same_reply("dee", "mentions")
  twins.expect_same_listings(Name(pick(edit rng, ["ann", "bob", "cy"])))
}

// README.md owns up to these two.
test "an outsider can count private messages by the gaps in ids" {
  var office = Office([("ann", "create lobby public"), ("ann", "create hr private")])
  for line in ["post lobby one", "post hr secret", "reply 2 secret"] {
    _ = office.after("ann", line)
  }

  expect office.send("dee", "reply 1 two") == "ok 4"
}

test "someone who was in a private room can count its highlights of them" {
  var office = Office([
    ("ann", "create lobby public"),
    ("ann", "create hr private"),
    ("ann", "invite hr dee"),
    ("ann", "post hr @dee counted"),
    ("ann", "remove hr dee"),
    ("ann", "post hr @dee not counted"),
    ("ann", "post lobby @dee"),
  ])
  expect office.send("dee", "mentions") == "ok 1\npast 2 mention lobby 3 3 ann @dee"
}
