// The rules in NOTES.md, each as a statement about the stored data before and after one request.
// `commands.run` is proved to keep them, whatever the request. None of this runs.
import ./messages { MessageId }
import ./names { Name }
import ./news { News }
import ./protocol { Command }
import ./state { State }

// ## Rooms

// A request moves the one person that it's about into or out of the one room, and nobody else.
pub spec fn places_follow_requests(
  before: State,
  after: State,
  sender: Name,
  command: Command,
  person: Name,
  room: Name,
) -> Bool {
  after.rooms.has_in(person, room) == match command {
    :create_room(name, _) | :join_room(name) if name == room and person == sender => true
    :invite(name, guest) if name == room and person == guest => true
    :leave_room(name) if name == room and person == sender => false
    :remove_from_room(name, removed) if name == room and person == removed => false
    else => before.rooms.has_in(person, room)
  }
}

// Someone who isn't in a room can't change who is, except by joining a public one.
pub spec fn outsiders_move_nobody(
  before: State,
  after: State,
  sender: Name,
  person: Name,
  room: Name,
) -> Bool {
  existing = before.rooms.rows.row(room) else return true
  before.rooms.has_in(sender, room)
    or (person == sender and existing.visibility is :public)
    or after.rooms.has_in(person, room) == before.rooms.has_in(person, room)
}

// ## Messages

// The message that a request writes or edits, going by the request itself.
pub spec fn news_in(before: State, sender: Name, command: Command) -> News? {
  if command is :post(room, words) {
    id = before.messages.next_number()
    return News { id, room, thread: id, author: sender, words, replaced: none }
  }

  if command is :reply(to, words) {
    parent = before.messages.row(to) else return none
    id = before.messages.next_number()
    return News {
      id,
      room: parent.room,
      thread: parent.thread,
      author: sender,
      words,
      replaced: none,
    }
  }

  :edit_message(id, words) = command else return none
  was = before.messages.row(id) else return none
  News { id, room: was.room, thread: was.thread, author: sender, words, replaced: was.words }
}

// The message is saved as it was sent, and no other message changes.
pub spec fn saves_only_the_news(before: State, after: State, news: News?, id: MessageId) -> Bool {
  if news is some(sent) and sent.id == id {
    after.messages.row(id) is some(saved)
      and saved.room == sent.room
      and saved.thread == sent.thread
      and saved.author == sent.author
      and saved.words == sent.words
      and before.messages.row(id)?.words == sent.replaced
  } else {
    after.messages.row(id) == before.messages.row(id)
  }
}

// Each person is queued what README.md's table says, and nothing if no message was written.
pub spec fn queues_what_is_due(before: State, after: State, news: News?, person: Name) -> Bool {
  match news {
    some(sent) => sent.is_queued(before, after, person)
    none => after.inboxes.count_for(person) == before.inboxes.count_for(person)
  }
}
