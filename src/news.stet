// Says, in terms of the stored data, what each person is due when a message is written or edited.
// This is README.md's table, and `delivery.announce` is proved to follow it. None of it runs.
import ./attention { Attention, Mention }
import ./follows { Follow }
import ./members { Members }
import ./mentions
import ./messages { MessageId, Words }
import ./names { Name }
import ./reach
import ./rooms { Rooms }
import ./state { State }
import ./teams { Teams }

// A new message, or an edit if it has `replaced` words.
pub data News {
  id: MessageId,
  room: Name,
  thread: MessageId,
  author: Name,
  words: Words,
  replaced: Words?,
}

pub spec fn News.names(self, name: Name) -> Bool { mentions.adds(@replaced, @words, name) }

pub spec fn News.mentions(self, teams: Teams, person: Name) -> Bool {
  opaque
  @names(person) or any team: Name { @names(team) and teams.has_in(person, team) }
}

// Whether the person really is mentioned in this way. Their own name comes before any team's.
pub spec fn News.mentions_as(self, teams: Teams, person: Name, mention: Mention) -> Bool {
  match mention {
    :personal => @names(person)
    :team(team) => not @names(person) and @names(team) and teams.has_in(person, team)
  }
}

pub spec fn News.may_reach(self, state: State, person: Name) -> Bool {
  state.members.has(person)
    and person != @author
    and state.rooms.is_open_to(person, @room)
    and (@names(person) or state.follows.state_of(@thread, person) is not some(:left))
}

// A mute stops everything but a mention, or a new message in a thread that the person follows.
spec fn News.passes_by(self, state: State, person: Name) -> Bool {
  is_following = state.follows.state_of(@thread, person) is some(:automatic | :chosen)
  state.rooms.is_muted_by(person, @room)
    and not @mentions(state.teams, person)
    and not (is_following and @replaced is none)
}

pub spec fn News.is_due_to(self, state: State, person: Name) -> Bool {
  @may_reach(state, person)
    and not @passes_by(state, person)
    and (@mentions(state.teams, person)
      or state.follows.state_of(@thread, person) is not none
      or state.highlights.has(@id, person)
      or (@id == @thread and state.rooms.has_in(person, @room)))
}

// Whether this is the level and the reason for someone to whom the message is due.
pub spec fn News.calls_for(self, state: State, person: Name, attention: Attention) -> Bool {
  follow = state.follows.state_of(@thread, person)
  was_highlighted = state.highlights.has(@id, person)
  is_mentioned = @mentions(state.teams, person)
  match attention {
    :highlight(mention) => @mentions_as(state.teams, person, mention) and not was_highlighted
    :quiet(:mentioned_again(mention)) =>
      @mentions_as(state.teams, person, mention) and was_highlighted
    :quiet(:following) => not is_mentioned and follow is some(:chosen)
    :quiet(:participant) => not is_mentioned and follow is some(:automatic)
    :quiet(:earlier) => not is_mentioned and follow is none and was_highlighted
    :quiet(:room) => not is_mentioned and follow is none and not was_highlighted
  }
}

// ## What the author is told

// The names that the reply lists. It isn't given the messages, so it can't depend on any other.
pub spec fn News.unreached(self, members: Members, teams: Teams, rooms: Rooms) -> [Name] {
  opaque

  claim every name: Name {
    result.has(name)
      == (@names(name)
        and rooms.rows.row(@room) is some(row)
        and reach.is_unreached(name, members, teams, row))
  }

  room = rooms.rows.row(@room) else return []
  mentions.added(@replaced, @words).filter(name => reach.is_unreached(name, members, teams, room))
}

// ## What an announcement leaves behind

// The person's inbox has gained the one right notice if they're due one, and otherwise nothing.
pub spec fn News.is_queued(self, before: State, after: State, person: Name) -> Bool {
  gained = after.inboxes.count_for(person) - before.inboxes.count_for(person)
  if not @is_due_to(before, person) or not before.inboxes.has(person) { return gained == 0 }

  notice = after.inboxes.added_since(before.inboxes, person) else return false
  gained == 1
    and notice.message == @id
    and notice.is_edit == (@replaced is not none)
    and @calls_for(before, person, notice.attention)
}

// The person is on record as highlighted for message `id` if they were, or if this mentions them.
pub spec fn News.is_recorded(
  self,
  before: State,
  after: State,
  person: Name,
  id: MessageId,
) -> Bool {
  after.highlights.has(id, person)
    == (before.highlights.has(id, person)
      or (id == @id and @may_reach(before, person) and @mentions(before.teams, person)))
}

// Being named brings someone into the thread, and keeps a choice to follow it.
pub spec fn News.follow_after(self, before: State, person: Name, thread: MessageId) -> Follow? {
  follow = before.follows.state_of(thread, person)
  is_brought_in = thread == @thread and @names(person) and @may_reach(before, person)
  if is_brought_in and follow is not some(:chosen) { some(:automatic) } else { follow }
}

// A new message becomes unread for everyone to whom it's due, and an edit for those it mentions.
pub spec fn News.becomes_unread(self, state: State, person: Name) -> Bool {
  @is_due_to(state, person) and (@replaced is none or @mentions(state.teams, person))
}

// If it becomes unread, it has the person's next number, and its line's level and reason unless it
// was an unread highlight. Otherwise it's as it was.
pub spec fn News.is_marked(self, before: State, after: State, person: Name) -> Bool {
  was = before.unreads.row(person, @thread, @id)
  now = after.unreads.row(person, @thread, @id)
  taken = after.unreads.last_number(person) - before.unreads.last_number(person)
  if not @becomes_unread(before, person) { return taken == 0 and now == was }

  unread = now else return false
  taken == 1
    and unread.number == after.unreads.last_number(person)
    and unread.room == @room
    and if was is some(earlier) and earlier.attention is :highlight(_) {
      unread.attention == earlier.attention
    } else {
      @calls_for(before, person, unread.attention)
    }
}

pub spec fn News.marks_no_other(self, before: State, after: State) -> Bool {
  every person: Name, thread: MessageId, id: MessageId {
    (thread == @thread and id == @id)
      or after.unreads.row(person, thread, id) == before.unreads.row(person, thread, id)
  }
}

pub spec fn News.is_announced(self, before: State, after: State) -> Bool {
  (every person: Name { @is_queued(before, after, person) })
    and (every person: Name, id: MessageId { @is_recorded(before, after, person, id) })
    and (every person: Name { @is_marked(before, after, person) })
    and @marks_no_other(before, after)
    and (every person: Name, thread: MessageId {
      person == @author
        or after.follows.state_of(thread, person) == @follow_after(before, person, thread)
    })
}
