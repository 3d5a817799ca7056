// The requests that write. Each one edits a draft of the State, which is discarded if the request
// is refused, so a command doesn't have to undo its earlier edits.
import ./names { Name }
import ./protocol { Command }
import ./refusal { Refusal }
import ./state { State }

// Returns the reply.
pub fn run(edit state: State, sender: Name, command: Command, now: Moment) -> Text {
  match command {
    :create_room(room, visibility) => state.rooms.create(sender, room, visibility)
    :join_room(room) => state.rooms.join(sender, room)
    :leave_room(room) => state.rooms.remove(sender, room, sender)
    :invite(room, guest) => {
      state.rooms.invite(sender, room, guest)
      if not state.members.is_current(guest) { fail Refusal.no_such_person }
    }
    :remove_from_room(room, person) => state.rooms.remove(sender, room, person)
    :post(room, words) => {
      id = state.messages.post(state.rooms, sender, room, words, now)
      return "ok {Int(id)}"
    }
    :reply(to, words) => {
      id = state.messages.reply(state.rooms, sender, to, words, now)
      return "ok {Int(id)}"
    }
  }

  "ok"
}
