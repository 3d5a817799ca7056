// Takes a message to the people concerned: first to their inboxes, and from there to their lines.
import ./attention { Occasion }
import ./inboxes { Cursor, Notice }
import ./lines
import ./mentions
import ./messages { MessageId, Words }
import ./names { Name }
import ./news { News }
import ./reach
import ./state { State }

pub spec fn news_of(state: State, author: Name, id: MessageId, replaced: Words?) -> News? {
  message = state.messages.row(id) else return none
  News { id, room: message.room, thread: message.thread, author, words: message.words, replaced }
}

// Announces a message that has just been written, or edited if it has `replaced` words. Returns
// the names that are unreached.
pub fn announce(
  edit state: State,
  author: Name,
  id: MessageId,
  replaced: Words? = none,
) -> List<Name> {
  spec before = old state

  // Everyone gets what they're due and no more, in their inbox, their highlights and their follows.
  claim news_of(before, author, id, replaced) is some(news) and news.is_announced(before, state)
  claim every thread: MessageId {
    state.follows.state_of(thread, author) == before.follows.state_of(thread, author)
  }

  claim news_of(before, author, id, replaced) is some(news)
    and result == news.unreached(before.members, before.teams, before.rooms)

  claim identical(state, State {
    ..before,
    follows: state.follows,
    highlights: state.highlights,
    unreads: state.unreads,
    inboxes: state.inboxes,
  })

  message = state.messages.get_for(state.rooms, author, id) else panic("the author just wrote it")
  room = state.rooms.get_for(author, message.room) else panic("the author just wrote in it")
  names = mentions.names_added(replaced, message.words)
  occasion = Occasion {
    author,
    room,
    starts_thread: id == message.thread,
    is_edit: replaced is not none,
    mentions: reach.resolve(names, state.members, state.teams),
    highlighted: state.highlights.people_for(id),
    follows: state.follows.of_thread(message.thread),
    muted_by: state.rooms.who_muted(message.room),
  }

  spec news = News {
    id,
    room: message.room,
    thread: message.thread,
    author,
    words: message.words,
    replaced,
  }

  prove every person: Name {
    if before.members.has(person) {
      occasion.mentions.has(person) == news.mentions(before.teams, person)
    }
  }

  prove every person: Name {
    if before.members.has(person) and occasion.mentions.get(person) is some(mention) {
      news.mentions_as(before.teams, person, mention)
    }
  }

  people = state.members.current()
  for done, person in people {
    invariant every other: Name { state.inboxes.has(other) == before.inboxes.has(other) }
    invariant every other: Name {
      if people[..done].has(other) {
        news.is_queued(before, state, other)
      } else {
        state.inboxes.count_for(other) == before.inboxes.count_for(other)
      }
    }

    invariant every other: Name, any_id: MessageId {
      if people[..done].has(other) {
        news.is_recorded(before, state, other, any_id)
      } else {
        state.highlights.has(any_id, other) == before.highlights.has(any_id, other)
      }
    }

    invariant every other: Name, thread: MessageId {
      state.follows.state_of(thread, other)
        == if people[..done].has(other) {
          news.follow_after(before, other, thread)
        } else {
          before.follows.state_of(thread, other)
        }
    }

    invariant every other: Name {
      if people[..done].has(other) {
        news.is_marked(before, state, other)
      } else {
        state.unreads.last_number(other) == before.unreads.last_number(other)
          and state.unreads.row(other, news.thread, id)
            == before.unreads.row(other, news.thread, id)
      }
    }

    prove not people[..done].has(person) and before.members.has(person)
    attention = occasion.attention_for(person) else continue

    // What was decided from the Occasion is what the stored data calls for.
    prove news.is_due_to(before, person) and news.calls_for(before, person, attention)
    if attention is :highlight(mention) { state.highlights.add(id, person, mention) }
    if occasion.mentions.get(person) is some(:personal) {
      state.follows.record(message.thread, person, :was_named_personally)
    }

    if replaced is none or occasion.mentions.has(person) {
      state.unreads.add(person, message.room, message.thread, id, attention)
    }

    state.inboxes.push(person, Notice { message: id, attention, is_edit: replaced is not none })
  }

  reach.unreached(names, state.members, state.teams, occasion.room)
}

pub data Output { text: Text, next: Cursor }

// Returns the lines for up to `limit` notices, or none if another connection has taken over.
pub fn output_at(state: State, cursor: Cursor, limit: Int) -> Output? {
  // **Privacy.** A line is only written from its notice's own message, if the member may read it
  // now.
  claim before lines.describe_notice(notice, message) {
    state.messages.row(notice.message) == some(message)
      and state.rooms.is_open_to(cursor.member, message.room)
  }

  batch = try state.inboxes.read(cursor, limit)
  var text = if batch.missed > 0 { "missed {batch.missed}\n" } else { "" }
  for notice in batch.notices {
    // The member may have been removed from the room since the notice was added.
    message = state.messages.get_for(state.rooms, cursor.member, notice.message) else continue
    text.add("{lines.describe_notice(notice, message)}\n")
  }

  Output { text, next: batch.next }
}
