// Parses a line into a request. README.md lists the commands.
import ./names { Name }
import ./refusal { Refusal }
import ./rooms { Visibility }

pub type Request = query(Query) | command(Command)

pub type Query = people | rooms | who(room: Name)

pub type Command =
  | create_room(room: Name, visibility: Visibility)
  | join_room(room: Name)
  | leave_room(room: Name)
  | invite(room: Name, guest: Name)
  | remove_from_room(room: Name, person: Name)

// Returns the token in a connection's first line.
pub fn parse_login(line: [u8]) -> Str? { (try line.utf8()).strip_prefix("login ") }

pub fn parse(line: [u8]) -> Request {
  text = line.utf8() else fail Refusal.bad_request
  match text.words().list()[..] {
    ["people"] => :query(:people)
    ["rooms"] => :query(:rooms)
    ["who", room] => :query(:who(parse_name(room)))
    ["create", room, "public"] => :command(:create_room(parse_name(room), :public))
    ["create", room, "private"] => :command(:create_room(parse_name(room), :private))
    ["join", room] => :command(:join_room(parse_name(room)))
    ["leave", room] => :command(:leave_room(parse_name(room)))
    ["invite", room, guest] => :command(:invite(parse_name(room), parse_name(guest)))
    ["remove", room, person] => :command(:remove_from_room(parse_name(room), parse_name(person)))
    else => fail Refusal.bad_request
  }
}

fn parse_name(word: Str) -> Name { Name.of(word) else fail Refusal.bad_name }
