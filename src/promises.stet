// The rules in NOTES.md, each as a statement about the stored data before and after one request.
// `commands.run` is proved to keep them, whatever the request. None of this runs.
import ./names { Name }
import ./protocol { Command }
import ./state { State }

// ## Rooms

// A request moves the one person that it's about into or out of the one room, and nobody else.
pub spec fn places_follow_requests(
  before: State,
  after: State,
  sender: Name,
  command: Command,
  person: Name,
  room: Name,
) -> Bool {
  after.rooms.has_in(person, room) == match command {
    :create_room(name, _) | :join_room(name) if name == room and person == sender => true
    :invite(name, guest) if name == room and person == guest => true
    :leave_room(name) if name == room and person == sender => false
    :remove_from_room(name, removed) if name == room and person == removed => false
    else => before.rooms.has_in(person, room)
  }
}

// Someone who isn't in a room can't change who is, except by joining a public one.
pub spec fn outsiders_move_nobody(
  before: State,
  after: State,
  sender: Name,
  person: Name,
  room: Name,
) -> Bool {
  existing = before.rooms.rows.row(room) else return true
  before.rooms.has_in(sender, room)
    or (person == sender and existing.visibility is :public)
    or after.rooms.has_in(person, room) == before.rooms.has_in(person, room)
}
