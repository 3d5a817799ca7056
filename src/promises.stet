// What `commands.run` is proved to keep, as statements about the stored data before and after one
// request. None of this runs.
//
// First come the rules in NOTES.md, by number. They don't go through the table in news.stet, so a
// mistake in that table would break one. Then comes exactly what each request does.
//
// The rules that aren't about one request are marked with their numbers elsewhere: 7 in
// scenes/failures.tests, 9 in members.stet, 12 in privacy.stet, 14 and 15 in pairs.stet, and 16 in
// unreads.stet.
import ./inboxes { Notice }
import ./messages { MessageId }
import ./names { Name }
import ./news { News }
import ./protocol { Command, Receipt }
import ./refusal { Refusal }
import ./state { State }
import ./unreads { Unread }

// ## Terms

pub spec fn may_read(state: State, person: Name, id: MessageId) -> Bool {
  state.messages.row(id) is some(message) and state.rooms.is_open_to(person, message.room)
}

// Whether `id` is a message in this thread.
spec fn is_in_thread(state: State, id: MessageId, thread: MessageId) -> Bool {
  state.messages.row(id)?.thread == some(thread)
}

// The message that a request writes or edits, going by the request itself.
pub spec fn news_in(before: State, sender: Name, command: Command) -> News? {
  if command is :post(room, words) {
    id = before.messages.next_id()
    return News { id, room, thread: id, author: sender, words, replaced: none }
  }

  if command is :reply(to, words) {
    parent = before.messages.row(to) else return none
    id = before.messages.next_id()
    return News {
      id,
      room: parent.room,
      thread: parent.thread,
      author: sender,
      words,
      replaced: none,
    }
  }

  :edit_message(id, words) = command else return none
  was = before.messages.row(id) else return none
  News { id, room: was.room, thread: was.thread, author: sender, words, replaced: was.words }
}

// Whether I'm a current member who may read the message, and didn't write it.
spec fn may_hear(before: State, sent: News, person: Name) -> Bool {
  before.members.has(person)
    and person != sent.author
    and before.rooms.is_open_to(person, sent.room)
}

spec fn queued_for(before: State, after: State, person: Name) -> Notice? {
  after.inboxes.added_since(before.inboxes, person)
}

// Whether the request asks to clear this one of its sender's unread messages.
spec fn asks_to_clear(before: State, command: Command, thread: MessageId, unread: Unread) -> Bool {
  match command {
    :unfollow(id) => is_in_thread(before, id, thread)
    :seen_thread(id, through) => is_in_thread(before, id, thread) and unread.number <= through
    :seen_room(room, through) => room == unread.room and unread.number <= through
    :seen_all(through) => unread.number <= through
    else => false
  }
}

// ## Rule 1: private rooms
//
// privacy.stet and `Unreads.each_summary` have the claims about what an outsider is told.

// A message in a room that's closed to me leaves no trace in anything of mine.
pub spec fn outsiders_get_nothing(before: State, after: State, news: News?) -> Bool {
  sent = news else return true
  every person: Name {
    if not before.rooms.is_open_to(person, sent.room) {
      after.inboxes.count_for(person) == before.inboxes.count_for(person)
        and (every id: MessageId {
          after.highlights.has(id, person) == before.highlights.has(id, person)
        })
        and (every thread: MessageId {
          after.follows.state_of(thread, person) == before.follows.state_of(thread, person)
        })
        and after.unreads.last_number(person) == before.unreads.last_number(person)
        and (every thread: MessageId, id: MessageId {
          after.unreads.row(person, thread, id) == before.unreads.row(person, thread, id)
        })
    }
  }
}

// ## Rule 2: one highlight

// A request queues me one notice at most. If that's a highlight, it wasn't on record and now it is,
// and the record is never forgotten. So no later request can queue me another.
pub spec fn highlights_only_once(before: State, after: State) -> Bool {
  every person: Name {
    after.inboxes.count_for(person) <= before.inboxes.count_for(person) + 1
      and (if queued_for(before, after, person) is some(notice)
          and notice.attention is :highlight(_) {
            not before.highlights.has(notice.message, person)
              and after.highlights.has(notice.message, person)
          })
      and (every id: MessageId {
        if before.highlights.has(id, person) { after.highlights.has(id, person) }
      })
  }
}

// A message only becomes an unread highlight as it goes on my record of highlights. That happens
// once, so it can't happen again after I've cleared it.
pub spec fn cleared_highlights_stay_cleared(before: State, after: State) -> Bool {
  every person: Name, thread: MessageId, id: MessageId {
    was = before.unreads.row(person, thread, id)?.attention
    now = after.unreads.row(person, thread, id)?.attention
    if now is some(:highlight(_)) and was is not some(:highlight(_)) {
      not before.highlights.has(id, person) and after.highlights.has(id, person)
    }
  }
}

// ## Rule 3: leaving a thread

// Once I've left a thread, I stay out and get nothing from it, unless I ask to follow it or someone
// else adds my own name to a message in it.
pub spec fn leaving_lasts(before: State, after: State, sender: Name, command: Command) -> Bool {
  every person: Name, thread: MessageId {
    has_left = before.follows.state_of(thread, person) is some(:left)
    rejoins = sender == person and command is :follow(id) and is_in_thread(before, id, thread)
    is_named = sender != person
      and news_in(before, sender, command) is some(sent)
      and sent.thread == thread
      and sent.names(person)

    if has_left and not rejoins and not is_named {
      after.follows.state_of(thread, person) is some(:left)
        and not (queued_for(before, after, person) is some(notice)
          and is_in_thread(after, notice.message, thread))
        and (every id: MessageId {
          if is_in_thread(after, id, thread) {
            after.highlights.has(id, person) == before.highlights.has(id, person)
          }
        })
    }
  }
}

// ## Rule 4: mentions arrive

// My own name reaches me, and so does any of my teams' unless I've left the thread. It goes on my
// record of highlights, and if I've signed in, it's queued with a mention as its reason, as a
// highlight unless the message has already highlighted me.
pub spec fn mentions_arrive(before: State, after: State, news: News?) -> Bool {
  sent = news else return true
  every person: Name, name: Name {
    has_left = before.follows.state_of(sent.thread, person) is some(:left)
    means_me = name == person or (before.teams.has_in(person, name) and not has_left)
    if sent.names(name) and means_me and may_hear(before, sent, person) {
      after.highlights.has(sent.id, person)
        and if before.inboxes.has(person) {
          queued_for(before, after, person) is some(notice)
            and notice.message == sent.id
            and notice.attention.mention() is not none
            and (notice.attention is :highlight(_) or before.highlights.has(sent.id, person))
        }
    }
  }
}

// ## Rule 5: only mentions interrupt

// I'm only highlighted, live or on record, for a message that has just added my name or that of a
// team that I'm in.
pub spec fn only_mentions_interrupt(before: State, after: State, news: News?) -> Bool {
  every person: Name, id: MessageId {
    is_live = queued_for(before, after, person) is some(notice)
      and notice.message == id
      and notice.attention is :highlight(_)
    is_recorded = after.highlights.has(id, person) and not before.highlights.has(id, person)
    if is_live or is_recorded {
      news is some(sent)
        and sent.id == id
        and (sent.names(person)
          or any team: Name { sent.names(team) and before.teams.has_in(person, team) })
    }
  }
}

// ## Rule 6: following

// Writing in a thread follows it, unless I've made a choice, and a choice takes effect. Nothing
// else changes how I follow a thread, except that being named brings me in.
pub spec fn follows_follow_requests(
  before: State,
  after: State,
  sender: Name,
  command: Command,
) -> Bool {
  every person: Name, thread: MessageId {
    was = before.follows.state_of(thread, person)
    now = after.follows.state_of(thread, person)
    if person == sender and command is :follow(id) and is_in_thread(before, id, thread) {
      now is some(:chosen)
    } else if person == sender and command is :unfollow(id) and is_in_thread(before, id, thread) {
      now is some(:left)
    } else if news_in(before, sender, command) is some(sent) and sent.thread == thread {
      joins_by_writing = person == sender and sent.replaced is none and was is none
      joins_by_name =
        sent.names(person) and may_hear(before, sent, person) and was is not some(:chosen)
      if joins_by_writing or joins_by_name { now is some(:automatic) } else { now == was }
    } else {
      now == was
    }
  }
}

// If I follow a thread and have signed in, I'm queued each reply that I may read. I'm queued each
// edit too, unless I've muted the room.
pub spec fn followers_get_replies(before: State, after: State, news: News?) -> Bool {
  sent = news else return true
  every person: Name {
    is_following = before.follows.state_of(sent.thread, person) is some(:automatic | :chosen)
    if is_following and may_hear(before, sent, person) and before.inboxes.has(person) {
      queued_for(before, after, person)?.message == some(sent.id)
        or (sent.replaced is not none and before.rooms.is_muted_by(person, sent.room))
    }
  }
}

// ## Rule 8: who is in a room

// Someone who isn't in a room can't change who is, except by joining a public one.
pub spec fn outsiders_move_nobody(before: State, after: State, sender: Name) -> Bool {
  every person: Name, room: Name {
    if before.rooms.rows.row(room) is some(existing) {
      before.rooms.has_in(sender, room)
        or (person == sender and existing.visibility is :public)
        or after.rooms.has_in(person, room) == before.rooms.has_in(person, room)
    }
  }
}

// A request moves the one person that it's about into or out of the one room, and nobody else.
pub spec fn places_follow_requests(
  before: State,
  after: State,
  sender: Name,
  command: Command,
) -> Bool {
  every person: Name, room: Name {
    after.rooms.has_in(person, room) == match command {
      :create_room(name, _) | :join_room(name) if name == room and person == sender => true
      :invite(name, guest) if name == room and person == guest => true
      :leave_room(name) if name == room and person == sender => false
      :remove_from_room(name, removed) if name == room and person == removed => false
      else => before.rooms.has_in(person, room)
    }
  }
}

// ## Rule 10: mentions that go nowhere

// If I mention a member who can't read my message, in person or through a team, the reply tells me
// so. And if it doesn't list a name, some member by that name or in that team can.
pub spec fn lost_mentions_are_reported(before: State, news: News?, receipt: Receipt) -> Bool {
  sent = news else return true
  every name: Name {
    if sent.names(name) and not receipt.unreached.has(name) {
      (every person: Name {
        if before.members.has(person) and (name == person or before.teams.has_in(person, name)) {
          before.rooms.is_open_to(person, sent.room)
        }
      })
        and any person: Name {
          before.members.has(person) and (name == person or before.teams.has_in(person, name))
        }
    }
  }
}

// ## Rule 11: unread messages

// If I've signed in, a request that queues me a new message or a mention leaves it unread, and
// makes nothing else unread.
pub spec fn unread_matches_lines(before: State, after: State) -> Bool {
  every person: Name, thread: MessageId, id: MessageId {
    is_sent = queued_for(before, after, person) is some(notice)
      and notice.message == id
      and is_in_thread(after, id, thread)
      and (not notice.is_edit or notice.attention.mention() is not none)
    now = after.unreads.row(person, thread, id)
    if before.inboxes.has(person) {
      if is_sent {
        now is not none
      } else {
        now is none or now == before.unreads.row(person, thread, id)
      }
    }
  }
}

// A message stays unread until I myself mark it seen or leave its thread.
pub spec fn unread_lasts(before: State, after: State, sender: Name, command: Command) -> Bool {
  every person: Name, thread: MessageId, id: MessageId {
    if before.unreads.row(person, thread, id) is some(was) {
      after.unreads.row(person, thread, id) is not none
        or (person == sender and asks_to_clear(before, command, thread, was))
    }
  }
}

// ## Rule 13: mutes

// Only I mute a room for me, and it stays muted until I unmute it or am out of it.
pub spec fn mutes_follow_requests(
  before: State,
  after: State,
  sender: Name,
  command: Command,
) -> Bool {
  every person: Name, room: Name {
    goes_out = before.rooms.has_in(person, room) and not after.rooms.has_in(person, room)
    after.rooms.is_muted_by(person, room) == match command {
      :mute(name) if name == room and person == sender => true
      :unmute(name) if name == room and person == sender => false
      else => before.rooms.is_muted_by(person, room) and not goes_out
    }
  }
}

// ## How a request is answered

// Whether the request should be accepted, leaving aside the quotas on rooms and teams.
pub spec fn is_permitted(state: State, sender: Name, command: Command) -> Bool {
  State { members, teams, rooms, .. } = state
  match command {
    :create_team(team) => teams.rows.row(team) is none and not members.has_had(team)
    :delete_team(team) => teams.may_change(sender, team)
    :add_to_team(team, entry) => teams.may_change(sender, team)
      and if teams.rows.row(entry) is none {
        members.has(entry)
      } else {
        not teams.encloses(entry, team)
      }
    :remove_from_team(team, entry) =>
      teams.may_change(sender, team) and (teams.lists(team, entry) or teams.nests(team, entry))
    :create_room(room, _) => rooms.rows.row(room) is none
    :join_room(room) | :seen_room(room, _) => rooms.is_open_to(sender, room)
    :leave_room(room) | :mute(room) | :unmute(room) | :post(room, _) => rooms.has_in(sender, room)
    :invite(room, guest) => rooms.has_in(sender, room) and members.has(guest)
    :remove_from_room(room, person) => rooms.has_in(sender, room) and rooms.has_in(person, room)
    :reply(id, _) | :follow(id) | :unfollow(id) | :seen_thread(id, _) => may_read(state, sender, id)
    :seen_all(_) => true
    :edit_message(id, _) =>
      may_read(state, sender, id) and state.messages.row(id)?.author == some(sender)
  }
}

// The reply to a request that's accepted gives a new message's id and the names that are unreached,
// and nothing else.
pub spec fn is_reply_to(state: State, command: Command, news: News?, receipt: Receipt) -> Bool {
  is_new = command is :post(_, _) | :reply(_, _)
  receipt.id == (if is_new { some(state.messages.next_id()) } else { none }) and match news {
    some(sent) => receipt.unreached == sent.unreached(state.members, state.teams, state.rooms)
    none => receipt.unreached.is_empty()
  }
}

// A closed room, or a message in one, is refused just as if it didn't exist.
pub spec fn hides_closed_rooms(
  state: State,
  sender: Name,
  command: Command,
  refusal: Refusal,
) -> Bool {
  match command {
    :reply(id, _) | :edit_message(id, _) | :follow(id) | :unfollow(id) => refusal
      == if may_read(state, sender, id) { Refusal.not_yours } else { Refusal.no_such_message }
    :seen_thread(_, _) => refusal is :no_such_message
    :seen_room(_, _) => refusal is :no_such_room
    :post(room, _) | :mute(room) | :unmute(room) => refusal
      == if state.rooms.is_open_to(sender, room) {
        Refusal.not_in_room
      } else {
        Refusal.no_such_room
      }
    :join_room(room) | :leave_room(room) | :invite(room, _) | :remove_from_room(room, _) =>
      (refusal is :no_such_room) == not state.rooms.is_open_to(sender, room)
    else => true
  }
}

// ## What a request changes

// A request makes the one change to a team that it asks for. Deleting a team also takes it out of
// the teams that it was in.
pub spec fn teams_follow_requests(before: State, after: State, command: Command) -> Bool {
  every team: Name, entry: Name {
    is_person = before.teams.rows.row(entry) is none
    was = (before.teams.lists(team, entry), before.teams.nests(team, entry))
    now = (after.teams.lists(team, entry), after.teams.nests(team, entry))
    now == match command {
      :add_to_team(name, added) if name == team and added == entry => if is_person {
        (true, was.1)
      } else {
        (was.0, true)
      }
      :remove_from_team(name, removed) if name == team and removed == entry => if was.0 {
        (false, was.1)
      } else {
        (false, false)
      }
      :delete_team(name) if name == team => (false, false)
      :delete_team(name) if name == entry => (was.0, false)
      else => was
    }
  }
}

// A team is there from its creation to its deletion, and belongs to its creator throughout.
pub spec fn teams_keep_creators(
  before: State,
  after: State,
  sender: Name,
  command: Command,
) -> Bool {
  every team: Name {
    after.teams.rows.row(team)?.creator == match command {
      :create_team(name) if name == team => some(sender)
      :delete_team(name) if name == team => none
      else => before.teams.rows.row(team)?.creator
    }
  }
}

// A room is created as public or private as was asked, and stays so.
pub spec fn rooms_keep_visibility(before: State, after: State, command: Command) -> Bool {
  every room: Name {
    after.rooms.rows.row(room)?.visibility == match command {
      :create_room(name, visibility) if name == room => some(visibility)
      else => before.rooms.rows.row(room)?.visibility
    }
  }
}

// The message is saved as it was sent, and no other message changes.
pub spec fn saves_only_the_news(before: State, after: State, news: News?) -> Bool {
  every id: MessageId {
    if news is some(sent) and sent.id == id {
      after.messages.row(id) is some(saved)
        and saved.room == sent.room
        and saved.thread == sent.thread
        and saved.author == sent.author
        and saved.words == sent.words
        and before.messages.row(id)?.words == sent.replaced
    } else {
      after.messages.row(id) == before.messages.row(id)
    }
  }
}

// Each person is queued what README.md's table says, and nothing if no message was written.
pub spec fn queues_what_is_due(before: State, after: State, news: News?) -> Bool {
  match news {
    some(sent) => every person: Name { sent.is_queued(before, after, person) }
    none => every person: Name {
      after.inboxes.count_for(person) == before.inboxes.count_for(person)
    }
  }
}

// A message is marked as news.stet says, and nothing else uses up a number or gives one back.
pub spec fn marks_what_is_due(before: State, after: State, news: News?) -> Bool {
  match news {
    some(sent) => every person: Name { sent.is_marked(before, after, person) }
    none => every person: Name {
      after.unreads.last_number(person) == before.unreads.last_number(person)
    }
  }
}

// Apart from the message that it writes, a request changes only the unread messages that it asks to
// clear. It clears all of those, in the rooms that are open to its sender.
pub spec fn clears_what_is_asked(
  before: State,
  after: State,
  sender: Name,
  command: Command,
) -> Bool {
  every person: Name, thread: MessageId, id: MessageId {
    is_written =
      news_in(before, sender, command) is some(sent) and sent.thread == thread and sent.id == id
    was = before.unreads.row(person, thread, id)
    is_cleared = person == sender
      and was is some(unread)
      and asks_to_clear(before, command, thread, unread)
      and before.rooms.is_open_to(person, unread.room)
    is_written or after.unreads.row(person, thread, id) == if is_cleared { none } else { was }
  }
}

// A message in a room that I've muted queues me nothing, doesn't become unread and takes none of my
// numbers, unless rule 4 or 6 promises it to me. `queues_what_is_due` and `marks_what_is_due` give
// what this requires.
pub proof fn muted_rooms_are_silent(before: State, after: State, sent: News, person: Name) {
  require sent.is_queued(before, after, person)
  require sent.is_marked(before, after, person)

  claim if before.rooms.is_muted_by(person, sent.room) and not is_promised(before, sent, person) {
    after.inboxes.count_for(person) == before.inboxes.count_for(person)
      and after.unreads.last_number(person) == before.unreads.last_number(person)
      and after.unreads.row(person, sent.thread, sent.id)
        == before.unreads.row(person, sent.thread, sent.id)
  }
}

spec fn is_promised(before: State, sent: News, person: Name) -> Bool {
  is_following = before.follows.state_of(sent.thread, person) is some(:automatic | :chosen)
  sent.mentions(before.teams, person) or (is_following and sent.replaced is none)
}
