// Parses a line into a request. README.md lists the commands.
import ./messages { MessageId, Words }
import ./names { Name }
import ./refusal { Refusal }
import ./rooms { Visibility }

pub type Request = query(Query) | command(Command)

pub type Query =
  | people
  | teams
  | show_team(team: Name)
  | rooms
  | who(room: Name)
  | threads(room: Name, before: MessageId?)
  | read_thread(id: MessageId, after: MessageId?)
  | mentions(before: Int)
  | unread(before: Int, only_mentions: Bool)
  | catch_up(id: MessageId, after: Int)

pub type Command =
  | create_team(team: Name)
  | delete_team(team: Name)
  | add_to_team(team: Name, entry: Name)
  | remove_from_team(team: Name, entry: Name)
  | create_room(room: Name, visibility: Visibility)
  | join_room(room: Name)
  | leave_room(room: Name)
  | mute(room: Name)
  | unmute(room: Name)
  | invite(room: Name, guest: Name)
  | remove_from_room(room: Name, person: Name)
  | post(room: Name, words: Words)
  | reply(to: MessageId, words: Words)
  | edit_message(id: MessageId, words: Words)
  | follow(id: MessageId)
  | unfollow(id: MessageId)
  | seen_thread(id: MessageId, through: Int)
  | seen_room(room: Name, through: Int)
  | seen_all(through: Int)

// What the sender is told of a command that was accepted.
pub data Receipt {
  id: MessageId? = none,       // a new message's
  unreached: List<Name> = [],  // the mentions that mean nobody, or someone who can't read it
}

// Returns the token in a connection's first line.
pub fn parse_login(line: [u8]) -> Str? { (try line.utf8()).strip_prefix("login ") }

pub fn parse(line: [u8]) -> Request {
  text = line.utf8() else fail Refusal.bad_request
  match text.words().list()[..] {
    ["people"] => :query(:people)
    ["teams"] => :query(:teams)
    ["team", "show", team] => :query(:show_team(parse_name(team)))
    ["team", "create", team] => :command(:create_team(parse_name(team)))
    ["team", "delete", team] => :command(:delete_team(parse_name(team)))
    ["team", "add", team, entry] => :command(:add_to_team(parse_name(team), parse_name(entry)))
    ["team", "remove", team, entry] =>
      :command(:remove_from_team(parse_name(team), parse_name(entry)))
    ["rooms"] => :query(:rooms)
    ["who", room] => :query(:who(parse_name(room)))
    ["create", room, "public"] => :command(:create_room(parse_name(room), :public))
    ["create", room, "private"] => :command(:create_room(parse_name(room), :private))
    ["join", room] => :command(:join_room(parse_name(room)))
    ["leave", room] => :command(:leave_room(parse_name(room)))
    ["mute", room] => :command(:mute(parse_name(room)))
    ["unmute", room] => :command(:unmute(parse_name(room)))
    ["invite", room, guest] => :command(:invite(parse_name(room), parse_name(guest)))
    ["remove", room, person] => :command(:remove_from_room(parse_name(room), parse_name(person)))
    ["threads", room] => :query(:threads(parse_name(room), none))
    ["threads", room, before] => :query(:threads(parse_name(room), parse_id(before)))
    ["read", id] => :query(:read_thread(parse_id(id), none))
    ["read", id, after] => :query(:read_thread(parse_id(id), parse_id(after)))
    ["mentions"] => :query(:mentions(Int.max_value()))
    ["mentions", before] => :query(:mentions(parse_number(before)))
    ["unread"] => :query(:unread(Int.max_value(), only_mentions: false))
    ["unread", "mentions"] => :query(:unread(Int.max_value(), only_mentions: true))
    ["unread", before] => :query(:unread(parse_number(before), only_mentions: false))
    ["unread", "mentions", before] => :query(:unread(parse_number(before), only_mentions: true))
    ["catchup", id] => :query(:catch_up(parse_id(id), 0))
    ["catchup", id, after] => :query(:catch_up(parse_id(id), parse_number(after)))
    ["post", room, ..] => :command(:post(parse_name(room), parse_words(text)))
    ["reply", id, ..] => :command(:reply(parse_id(id), parse_words(text)))
    ["edit", id, ..] => :command(:edit_message(parse_id(id), parse_words(text)))
    ["follow", id] => :command(:follow(parse_id(id)))
    ["unfollow", id] => :command(:unfollow(parse_id(id)))
    ["seen", "all"] => :command(:seen_all(Int.max_value()))
    ["seen", "all", through] => :command(:seen_all(parse_number(through)))
    ["seen", "room"] => fail Refusal.bad_request
    ["seen", "room", room] => :command(:seen_room(parse_name(room), Int.max_value()))
    ["seen", "room", room, through] => :command(:seen_room(parse_name(room), parse_number(through)))
    ["seen", id] => :command(:seen_thread(parse_id(id), Int.max_value()))
    ["seen", id, through] => :command(:seen_thread(parse_id(id), parse_number(through)))
    else => fail Refusal.bad_request
  }
}

fn parse_name(word: Str) -> Name { Name.of(word) else fail Refusal.bad_name }

fn parse_number(word: Str) -> Int { word.parse_digits(10) else fail Refusal.bad_number }

fn parse_id(word: Str) -> MessageId { MessageId(parse_number(word)) }

// Returns what follows the command and its first argument.
fn parse_words(line: Str) -> Words {
  var rest = line.trim()
  for word in line.words().list().first_items(2) { rest = rest[word.size..].trim_start() }

  Words.of(rest) else fail Refusal.bad_text
}
