// Parses a line into a request. README.md lists the commands.
import ./refusal { Refusal }

pub type Request = query(Query)

pub type Query = people

// Returns the token in a connection's first line.
pub fn parse_login(line: [u8]) -> Str? { (try line.utf8()).strip_prefix("login ") }

pub fn parse(line: [u8]) -> Request {
  text = line.utf8() else fail Refusal.bad_request
  match text.words().list()[..] {
    ["people"] => :query(:people)
    else => fail Refusal.bad_request
  }
}
