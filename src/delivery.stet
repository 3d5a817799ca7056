// Takes a message to the people concerned: first to their inboxes, and from there to their lines.
import ./attention { Occasion }
import ./inboxes { Cursor, Notice }
import ./lines
import ./mentions
import ./messages { MessageId, Words }
import ./names { Name }
import ./state { State }

// Announces a message that has just been written, or edited if it has `replaced` words.
pub fn announce(edit state: State, author: Name, id: MessageId, replaced: Words? = none) {
  message = state.messages.get_for(state.rooms, author, id) else panic("the author just wrote it")
  room = state.rooms.get_for(author, message.room) else panic("the author just wrote in it")
  names = mentions.names_added(replaced, message.words)
  occasion = Occasion {
    author,
    room,
    starts_thread: id == message.thread,
    mentions: mentions.resolve(names, state.members, state.teams),
    highlighted: state.highlights.people_for(id),
    follows: state.follows.of_thread(message.thread),
  }

  for person in state.members.current() {
    attention = occasion.attention_for(person) else continue
    if attention is :highlight(mention) { state.highlights.add(id, person, mention) }
    if occasion.mentions.get(person) is some(:personal) {
      state.follows.record(message.thread, person, :was_named_personally)
    }

    state.inboxes.push(person, Notice { message: id, attention, is_edit: replaced is not none })
  }
}

pub data Output { text: Text, next: Cursor }

// Returns the lines for up to `limit` notices, or none if another connection has taken over.
pub fn output_at(state: State, cursor: Cursor, limit: Int) -> Output? {
  batch = try state.inboxes.read(cursor, limit)
  var text = if batch.missed > 0 { "missed {batch.missed}\n" } else { "" }
  for notice in batch.notices {
    // The member may have been removed from the room since the notice was added.
    message = state.messages.get_for(state.rooms, cursor.member, notice.message) else continue
    text.add("{lines.describe_notice(notice, message)}\n")
  }

  Output { text, next: batch.next }
}
