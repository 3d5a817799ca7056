// The requests that only read.
import ./names { Name }
import ./protocol { Query }
import ./refusal { Refusal }
import ./state { State }

// Returns the reply, which is `ok N` and then N lines.
pub fn run(state: State, reader: Name, query: Query) -> Text {
  lines = match query {
    :people => state.members.current().map(name => "person {name}")
    :rooms => state.rooms.all_for(reader).map(
      room => "room {room.name} {room.visibility.name} {if room.has_joined { "in" } else { "out" }}"
    )
    :who(name) => {
      room = state.rooms.get_for(reader, name) else fail Refusal.no_such_room
      room.members.keys().sorted().map(member => "person {member}")
    }
  }

  "ok {lines.size}" + lines.map(line => "\n{line}").join("")
}
