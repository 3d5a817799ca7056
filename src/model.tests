// Runs random requests through the real commands and through a plain model of the rules in NOTES.md
// and README.md. They have to accept the same requests with the same replies, and send everyone the
// same lines.
import random { Rng }
import ./helpers { Office, people, pick }
import ./names { Name }

const team_names: List<Text> = ["eng", "web", "ops"]
const room_names: List<Text> = ["lobby", "hr"]  // Only hr is private.

data Post { room: Text, thread: Int, author: Text, names: List<Text>, is_edited: Bool = false }

data Highlight { id: Int, person: Text, reason: Text }

// One time that a message became unread. Its NUMBER is its place among the person's arrivals.
data Arrival { id: Int, person: Text, attention: Text, is_unread: Bool = true }

// The model works out who follows a thread from all that has happened in it.
type Happening = wrote | named | followed | unfollowed

type Model {
  members: List<Text> = people,
  seats: Set<(Text, Text)> = Set.of([("lobby", "ann"), ("hr", "ann")]),
  muted_seats: Set<(Text, Text)> = Set(),
  entries: Set<(Text, Text)> = Set(),  // a team, and a person or team that's directly in it
  posts: List<Post> = [],
  history: List<(Int, Text, Happening)> = [],
  highlights: List<Highlight> = [],
  arrivals: List<Arrival> = [],
}

fn Model.may_read(self, person: Text, room: Text) -> Bool {
  room == "lobby" or @seats.has((room, person))
}

fn Model.contains(self, team: Text, entry: Text) -> Bool {
  @entries.any(((outer, inner)) => outer == team and (inner == entry or @contains(inner, entry)))
}

// Returns "left", "following", "participant" or "".
fn Model.standing(self, thread: Int, person: Text) -> Text {
  events = @history.filter(event => event.0 == thread and event.1 == person).map(event => event.2)
  choice = events.find_last_where(event => event is :followed | :unfollowed)
    else return if events.is_empty() { "" } else { "participant" }
  if events[choice] is :followed { return "following" }
  if events[choice..].has(:named) { "participant" } else { "left" }
}

// Returns the level and the reason, or none to leave the person out.
fn Model.attention(self, id: Int, added: [Text], person: Text) -> Text? {
  post = @posts[id - 1]
  if person == post.author or not @may_read(person, post.room) { return none }
  if not @members.has(person) { return none }

  was_highlighted = @highlights.any(past => past.id == id and past.person == person)
  level = if was_highlighted { "quiet" } else { "highlight" }
  if added.has(person) { return "{level} mention" }

  standing = @standing(post.thread, person)
  if standing == "left" { return none }
  if added.first_where(name => @contains(name, person)) is some(team) {
    return "{level} team:{team}"
  }

  if standing != "" { return "quiet {standing}" }
  if was_highlighted { return "quiet earlier" }
  if id == post.thread and @seats.has((post.room, person)) { "quiet room" } else { none }
}

fn Model.passes_by(self, id: Int, kind: Str, added: [Text], person: Text) -> Bool {
  post = @posts[id - 1]
  is_mention = added.any(name => name == person or @contains(name, person))
  is_reply = kind == "new" and id != post.thread
  @muted_seats.has((post.room, person)) and not is_mention and not is_reply
}

fn words_with(names: [Text]) -> Text { "hi" + names.map(name => " @{name}").join("") }

fn Model.describe(self, id: Int) -> Text {
  post = @posts[id - 1]
  "{post.room} {post.thread} {id} {post.author} {words_with(post.names)}"
}

fn Model.is_unreached(self, name: Text, room: Text) -> Bool {
  if @members.has(name) { return not @may_read(name, room) }
  if not team_names.has(name) { return true }

  in_team = @members.filter(person => @contains(name, person))
  in_team.is_empty() or in_team.any(person => not @may_read(person, room))
}

fn Model.make_unread(edit self, id: Int, person: Text, attention: Text) {
  var arrival = Arrival { id, person, attention }
  for edit earlier in @arrivals {
    if earlier.id != id or earlier.person != person or not earlier.is_unread { continue }
    if earlier.attention.starts_with("highlight") { arrival.attention = earlier.attention }
    earlier.is_unread = false
  }

  @arrivals.push(arrival)
}

data Outcome { reply: Text = "ok", deliveries: List<Text> = [] }

fn Model.send_out(edit self, id: Int, kind: Str, added: [Text]) -> Outcome {
  post = @posts[id - 1]
  var lines = List<Text>()
  for person in people {
    if @passes_by(id, kind, added, person) { continue }
    attention = @attention(id, added, person) else continue
    if attention.strip_prefix("highlight ") is some(reason) {
      @highlights.push(Highlight { id, person, reason })
    }

    if kind == "new" or attention.ends_with(" mention") or attention.contains(" team:") {
      @make_unread(id, person, attention)
    }

    if added.has(person) { @history.push((post.thread, person, :named)) }
    lines.push("{person}: {attention} {kind} {@describe(id)}")
  }

  var unreached = List<Text>()
  for name in added {
    if @is_unreached(name, post.room) { unreached.push_unique(name) }
  }

  start = if kind == "new" { "ok {id}" } else { "ok" }
  reply = if unreached.is_empty() { start } else { "{start} unreached {unreached.join(" ")}" }
  Outcome { reply, deliveries: lines }
}

type Step =
  | post(room: Text, names: List<Text>)
  | reply(id: Int, names: List<Text>)
  | rewrite(id: Int, names: List<Text>)
  | follow(id: Int)
  | unfollow(id: Int)
  | seen(id: Int, number: Int?)
  | seen_room(room: Text, number: Int?)
  | seen_all(number: Int?)
  | join(room: Text)
  | leave(room: Text)
  | mute(room: Text)
  | unmute(room: Text)
  | invite(room: Text, person: Text)
  | remove(room: Text, person: Text)
  | team_add(team: Text, entry: Text)
  | team_remove(team: Text, entry: Text)

fn or_blank(number: Int?) -> Text { number.map(given => "{given}") else "" }

fn Step.line(self) -> Text {
  match self {
    :post(room, names) => "post {room} {words_with(names)}"
    :reply(id, names) => "reply {id} {words_with(names)}"
    :rewrite(id, names) => "edit {id} {words_with(names)}"
    :follow(id) => "follow {id}"
    :unfollow(id) => "unfollow {id}"
    :seen(id, number) => "seen {id} {or_blank(number)}"
    :seen_room(room, number) => "seen room {room} {or_blank(number)}"
    :seen_all(number) => "seen all {or_blank(number)}"
    :join(room) => "join {room}"
    :leave(room) => "leave {room}"
    :mute(room) => "mute {room}"
    :unmute(room) => "unmute {room}"
    :invite(room, person) => "invite {room} {person}"
    :remove(room, person) => "remove {room} {person}"
    :team_add(team, entry) => "team add {team} {entry}"
    :team_remove(team, entry) => "team remove {team} {entry}"
  }
}

fn Model.post_for(self, reader: Text, id: Int) -> Post? {
  post = try @posts.get(id - 1)
  if @may_read(reader, post.room) { post } else { none }
}

fn Model.write(edit self, post: Post) -> Outcome {
  @posts.push(post)
  @history.push((post.thread, post.author, :wrote))
  @send_out(@posts.size, "new", post.names)
}

fn Model.clear(edit self, reader: Text, last: Int?, is_meant: fn(Post) -> Bool) {
  var number = 0
  for index in 0..@arrivals.size {
    if @arrivals[index].person != reader { continue }
    number += 1
    post = @post_for(reader, @arrivals[index].id) else continue
    if is_meant(post) and number <= (last else number) { @arrivals[index].is_unread = false }
  }
}

// Returns none if the step is refused. Ann created all of the teams.
fn Model.run(edit self, sender: Text, step: Step) -> Outcome? {
  match step {
    :post(room, names) => {
      if not @seats.has((room, sender)) { return none }
      return @write(Post { room, thread: @posts.size + 1, author: sender, names })
    }
    :reply(id, names) =>
      return @write(Post { ..(try @post_for(sender, id)), author: sender, names, is_edited: false })
    :rewrite(id, names) => {
      before = try @post_for(sender, id)
      if before.author != sender { return none }
      @posts[id - 1] = Post { ..before, names, is_edited: true }
      return @send_out(id, "edit", names.filter(name => not before.names.has(name)))
    }
    :follow(id) => @history.push(((try @post_for(sender, id)).thread, sender, :followed))
    :unfollow(id) => {
      thread = (try @post_for(sender, id)).thread
      @history.push((thread, sender, :unfollowed))
      @clear(sender, none, post => post.thread == thread)
    }
    :seen(id, number) => {
      thread = (try @post_for(sender, id)).thread
      @clear(sender, number, post => post.thread == thread)
    }
    :seen_room(room, number) => {
      if not @may_read(sender, room) { return none }
      @clear(sender, number, post => post.room == room)
    }
    :seen_all(number) => @clear(sender, number, _ => true)
    :join(room) => {
      if not @may_read(sender, room) { return none }
      @seats.add((room, sender))
    }
    :leave(room) => return @run(sender, :remove(room, sender))
    :mute(room) => {
      if not @seats.has((room, sender)) { return none }
      @muted_seats.add((room, sender))
    }
    :unmute(room) => {
      if not @seats.has((room, sender)) { return none }
      @muted_seats.swap_remove((room, sender))
    }
    :invite(room, person) => {
      if not @seats.has((room, sender)) or not @members.has(person) { return none }
      @seats.add((room, person))
    }
    :remove(room, person) => {
      if not @seats.has((room, sender)) or not @seats.swap_remove((room, person)) { return none }
      @muted_seats.swap_remove((room, person))
    }
    :team_add(team, entry) => {
      if sender != "ann" and not @contains(team, sender) { return none }
      if entry == team or @contains(entry, team) { return none }
      if not team_names.has(entry) and not @members.has(entry) { return none }
      @entries.add((team, entry))
    }
    :team_remove(team, entry) => {
      if sender != "ann" and not @contains(team, sender) { return none }
      if not @entries.swap_remove((team, entry)) { return none }
    }
  }

  Outcome {}
}

fn first_page(lines: [Text]) -> Text {
  page = lines.first_items(50)
  "ok {page.size}" + page.map(line => "\n{line}").join("")
}

fn Model.rooms(self, reader: Text) -> Text {
  first_page(room_names.sorted().filter(room => @may_read(reader, room)).map(room => {
    seat = (room, reader)
    place = if not @seats.has(seat) {
      "out"
    } else if @muted_seats.has(seat) {
      "muted"
    } else {
      "in"
    }

    "room {room} {if room == "hr" { "private" } else { "public" }} {place}"
  }))
}

fn Model.mentions(self, reader: Text) -> Text {
  var lines = List<Text>()
  for index, past in @highlights.filter(past => past.person == reader) {
    if @post_for(reader, past.id) is not none {
      lines.push("past {index + 1} {past.reason} {@describe(past.id)}")
    }
  }

  first_page(lines.reversed())
}

// Oldest first.
fn Model.lines_where(self, is_listed: fn(Int, Post) -> Bool) -> List<Text> {
  var lines = List<Text>()
  for index, post in @posts {
    kind = if post.is_edited { "edited" } else { "message" }
    if is_listed(index + 1, post) { lines.push("{kind} {@describe(index + 1)}") }
  }

  lines
}

fn Model.threads(self, reader: Text, room: Text) -> Text {
  if not @may_read(reader, room) { return "error no_such_room" }
  first_page(@lines_where((id, post) => post.room == room and post.thread == id).reversed())
}

fn Model.read_thread(self, reader: Text, id: Int) -> Text {
  asked = @post_for(reader, id) else return "error no_such_message"
  first_page(@lines_where((_, post) => post.thread == asked.thread))
}

// Returns the unread messages with their NUMBERs, lowest first.
fn Model.unread_in(self, reader: Text, thread: Int) -> List<(Int, Arrival)> {
  var found = List<(Int, Arrival)>()
  for index, arrival in @arrivals.filter(arrival => arrival.person == reader) {
    if arrival.is_unread and @post_for(reader, arrival.id)?.thread == some(thread) {
      found.push((index + 1, arrival))
    }
  }

  found
}

fn Model.catch_up(self, reader: Text, id: Int, after: Int = 0) -> Text {
  asked = @post_for(reader, id) else return "error no_such_message"
  later = @unread_in(reader, asked.thread).filter(((number, _)) => number > after)
  first_page(
    later.map(((number, arrival)) => "unread {number} {arrival.attention} {@describe(arrival.id)}")
  )
}

fn Model.unread(self, reader: Text, only_mentions: Bool, before: Int = Int.max_value()) -> Text {
  var rows = List<(Int, Text)>()
  for thread in 1..=@posts.size {
    found = @unread_in(reader, thread)
    (number, _) = found.last() else continue
    highlights = found.count(((_, arrival)) => arrival.attention.starts_with("highlight"))
    if number >= before or (only_mentions and highlights == 0) { continue }
    rows.push((number, "thread {number} {found.size} {highlights} {@describe(thread)}"))
  }

  first_page(rows.sorted().reversed().map(row => row.1))
}

// Steps mostly name the latest few messages, so that they build on each other.
fn random_step(edit rng: Rng, message_count: Int, number: Int) -> Step {
  room = pick(edit rng, room_names)
  id = max(message_count - rng.below(3), 1)
  names = List.filled_by(rng.below(4), _ => pick(edit rng, people + team_names + ["zed"]))
  last = if rng.below(3) == 0 { none } else { some(number) }
  match rng.below(21) {
    0 => :post(room, names)
    1 | 2 => :reply(id, names)
    3..=6 => :rewrite(id, names)
    7 => :follow(id)
    8 | 9 => :unfollow(id)
    10 => :join(room)
    11 => :invite(room, pick(edit rng, people))
    12 => :remove(room, pick(edit rng, people))
    13 | 14 => :team_add(pick(edit rng, team_names), pick(edit rng, people + team_names))
    15 => :seen(id, last)
    16 => if rng.below(2) == 0 { :seen_room(room, last) } else { :seen_all(last) }
    17 | 18 => :mute(room)
    19 => if rng.below(3) == 0 { :leave(room) } else { :unmute(room) }
    else => :team_remove(pick(edit rng, team_names), pick(edit rng, people + team_names))
  }
}

test "the server agrees with a plain model" (seed: u64) {
  var office = Office([
    ("ann", "create lobby public"),
    ("ann", "create hr private"),
    ("ann", "team create eng"),
    ("ann", "team create web"),
    ("ann", "team create ops"),
  ])
  var model = Model {}, rng = random.new(seed)
  for _ in 0..200 {
    // Now and then the server starts again, with everyone or with all but one.
    if rng.below(25) == 0 {
      absent = pick(edit rng, people + ["nobody", "nobody"])
      model.members = people.filter(person => person != absent)
      office.state.members.set_current(model.members.map(name => Name(name)), returning: people)
    }

    sender = pick(edit rng, model.members)
    number = rng.below(model.arrivals.count(arrival => arrival.person == sender) + 3)
    step = random_step(edit rng, model.posts.size, number)
    expected = model.run(sender, step)
    reply = office.send(Name(sender), step.line())
    if expected is some(outcome) {
      expect reply == outcome.reply
    } else {
      expect reply.starts_with("error")
    }

    expect office.deliveries() == (expected?.deliveries else [])

    id = max(model.posts.size - rng.below(3), 1)
    expect office.send(Name(sender), "catchup {id} {number}") == model.catch_up(sender, id, number)
    expect office.send(Name(sender), "unread {number}") == model.unread(sender, false, number)
    expect office.send(Name(sender), "unread mentions") == model.unread(sender, true)
    expect office.send(Name(sender), "rooms") == model.rooms(sender)
  }

  for person in people {
    expect office.send(Name(person), "mentions") == model.mentions(person)
    expect office.send(Name(person), "unread") == model.unread(person, false)
    for room in room_names {
      expect office.send(Name(person), "threads {room}") == model.threads(person, room)
    }

    for id in 1..=model.posts.size {
      expect office.send(Name(person), "read {id}") == model.read_thread(person, id)
      expect office.send(Name(person), "catchup {id}") == model.catch_up(person, id)
    }
  }
}
