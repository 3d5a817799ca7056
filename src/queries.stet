// The requests that only read.
import ./lines { describe, describe_attention, describe_mention }
import ./messages { Message, MessageId, Messages }
import ./names { Name }
import ./protocol { Query }
import ./refusal { Refusal }
import ./state { State }
import ./unreads { ThreadSummary, Unread }

const page_size = 50

// Returns the reply, which is `ok N` and then N lines.
pub fn run(state: State, reader: Name, query: Query) -> Text {
  // **Privacy.** A message is only looked up for the reader, against the rooms as they are now.
  claim before Messages.get_for(_, rooms, person, _) {
    person == reader and identical(rooms, state.rooms)
  }

  claim before describe(id, message) {
    state.messages.row(id) == some(message) and state.rooms.is_open_to(reader, message.room)
  }

  lines = match query {
    :people => name_lines("person", state.members.current())
    :teams => name_lines("team", state.teams.rows.all().keys())
    :show_team(name) => {
      team = state.teams.get(name)
      name_lines("person", team.people.keys()) + name_lines("team", team.teams.keys())
    }
    :rooms => state.rooms.all_for(reader).map(room => {
      place = if room.is_muted { "muted" } else if room.has_joined { "in" } else { "out" }
      "room {room.name} {room.visibility.name} {place}"
    })
    :who(name) => {
      room = state.rooms.get_for(reader, name) else fail Refusal.no_such_room
      name_lines("person", room.members.keys())
    }
    :threads(room, before) => {
      if state.rooms.get_for(reader, room) is none { fail Refusal.no_such_room }
      message_lines(state, reader, state.messages.threads_in(room, before, page_size))
    }
    :read_thread(id, after) => {
      thread = state.messages.thread_of(state.rooms, reader, id)
      message_lines(state, reader, state.messages.ids_in(thread, after, page_size))
    }
    :mentions(before) => state.highlights.page(reader, before, page_size, (id, highlight) => {
      message = try state.messages.get_for(state.rooms, reader, id)
      "past {highlight.number} {describe_mention(highlight.mention)} {describe(id, message)}"
    })
    :unread(before, only_mentions) => {
      page = state.unreads.threads(state.rooms, reader, page_size, summary => {
        summary.number < before and (summary.highlights > 0 or not only_mentions)
      })

      summary_lines(state, reader, page)
    }
    :catch_up(id, after) => {
      thread = state.messages.thread_of(state.rooms, reader, id)
      unread_lines(state, reader, state.unreads.in_thread(reader, thread, after, page_size))
    }
  }

  "ok {lines.size}" + lines.map(line => "\n{line}").join("")
}

fn name_lines(kind: Str, names: [Name]) -> List<Text> {
  names.sorted().map(name => "{kind} {name}")
}

fn message_lines(state: State, reader: Name, ids: [MessageId]) -> List<Text> {
  ids.map(id => {
    message = listed_message(state, reader, id)
    "{if message.is_edited { "edited" } else { "message" }} {describe(id, message)}"
  })
}

fn summary_lines(state: State, reader: Name, page: [ThreadSummary]) -> List<Text> {
  page.map(summary => {
    first = describe(summary.thread, listed_message(state, reader, summary.thread))
    "thread {summary.number} {summary.count} {summary.highlights} {first}"
  })
}

fn unread_lines(state: State, reader: Name, page: [(MessageId, Unread)]) -> List<Text> {
  page.map(((id, unread)) => {
    message = listed_message(state, reader, id)
    "unread {unread.number} {describe_attention(unread.attention)} {describe(id, message)}"
  })
}

fn listed_message(state: State, reader: Name, id: MessageId) -> Message {
  state.messages.get_for(state.rooms, reader, id) else panic("its room was checked")
}
