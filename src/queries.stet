// The requests that only read.
import ./names { Name }
import ./protocol { Query }
import ./state { State }

// Returns the reply, which is `ok N` and then N lines.
pub fn run(state: State, _reader: Name, query: Query) -> Text {
  lines = match query {
    :people => state.members.current().map(name => "person {name}")
  }

  "ok {lines.size}" + lines.map(line => "\n{line}").join("")
}
