// The requests that write. Each one edits a draft of the State, which is discarded if the request
// is refused, so a command doesn't have to undo its earlier edits.
import ./delivery
import ./follows { Event, Follow }
import ./messages { MessageId }
import ./names { Name }
import ./promises
import ./protocol { Command, Receipt }
import ./refusal { Refusal }
import ./state { State }

pub fn run(edit state: State, sender: Name, command: Command, now: Moment) -> Receipt {
  spec before = old state
  spec news = promises.news_in(before, sender, command)

  // A request is accepted exactly when it's permitted, unless it goes over a quota.
  claim if succeeds { promises.is_permitted(before, sender, command) }
  claim if promises.is_permitted(before, sender, command) {
    succeeds or (fails :too_many and command is :create_team(_) | :create_room(_, _))
  }

  claim if succeeds { promises.is_reply_to(before, command, news, result) }
  claim if fails Refusal(reason) { promises.hides_closed_rooms(before, sender, command, reason) }

  // It changes what it's about, and nothing else.
  claim identical(state.members, before.members)
  claim if succeeds { promises.teams_follow_requests(before, state, command) }
  claim if succeeds { promises.teams_keep_creators(before, state, sender, command) }
  claim if succeeds { promises.rooms_keep_visibility(before, state, command) }
  claim if succeeds { promises.saves_only_the_news(before, state, news) }
  claim if succeeds { promises.queues_what_is_due(before, state, news) }
  claim if succeeds { promises.marks_what_is_due(before, state, news) }
  claim if succeeds {
    promises.clears_what_is_asked(before, state, sender, command)
  }

  // The rules in NOTES.md come last, since their proofs build on the claims above.
  // Rule 1
  claim if succeeds { promises.outsiders_get_nothing(before, state, news) }

  // Rule 2
  claim if succeeds { promises.highlights_only_once(before, state) }
  claim if succeeds { promises.cleared_highlights_stay_cleared(before, state) }

  // Rule 3
  claim if succeeds { promises.leaving_lasts(before, state, sender, command) }

  // Rule 4
  claim if succeeds { promises.mentions_arrive(before, state, news) }

  // Rule 5
  claim if succeeds { promises.only_mentions_interrupt(before, state, news) }

  // Rule 6
  claim if succeeds {
    promises.follows_follow_requests(before, state, sender, command)
  }

  claim if succeeds { promises.followers_get_replies(before, state, news) }

  // Rule 8
  claim if succeeds { promises.outsiders_move_nobody(before, state, sender) }
  claim if succeeds {
    promises.places_follow_requests(before, state, sender, command)
  }

  // Rule 10
  claim if succeeds { promises.lost_mentions_are_reported(before, news, result) }

  // Rule 11
  claim if succeeds { promises.unread_matches_lines(before, state) }
  claim if succeeds { promises.unread_lasts(before, state, sender, command) }

  // Rule 13
  claim if succeeds {
    promises.mutes_follow_requests(before, state, sender, command)
  }

  match command {
    :create_team(team) => state.teams.create(state.members, sender, team)
    :delete_team(team) => state.teams.delete(sender, team)
    :add_to_team(team, entry) => state.teams.add(state.members, sender, team, entry)
    :remove_from_team(team, entry) => state.teams.remove(sender, team, entry)
    :create_room(room, visibility) => state.rooms.create(sender, room, visibility)
    :join_room(room) => state.rooms.join(sender, room)
    :leave_room(room) => state.rooms.remove(sender, room, sender)
    :mute(room) => state.rooms.set_muted(sender, room, true)
    :unmute(room) => state.rooms.set_muted(sender, room, false)
    :invite(room, guest) => {
      state.rooms.invite(sender, room, guest)
      if not state.members.is_current(guest) { fail Refusal.no_such_person }
    }
    :remove_from_room(room, person) => state.rooms.remove(sender, room, person)
    :post(room, words) => {
      id = state.messages.post(state.rooms, sender, room, words, now)
      prove delivery.news_of(state, sender, id, none) == news
      return publish(edit state, sender, id)
    }
    :reply(to, words) => {
      id = state.messages.reply(state.rooms, sender, to, words, now)
      prove delivery.news_of(state, sender, id, none) == news
      return publish(edit state, sender, id)
    }
    :edit_message(id, words) => {
      replaced = state.messages.rewrite(state.rooms, sender, id, words)
      prove delivery.news_of(state, sender, id, replaced) == news
      return Receipt { unreached: delivery.announce(edit state, sender, id, replaced) }
    }
    :follow(id) => record_event(edit state, sender, id, :chose_to_follow)
    :unfollow(id) => {
      record_event(edit state, sender, id, :chose_to_leave)
      clear_thread(edit state, sender, id, Int.max_value())
    }
    :seen_thread(id, through) => clear_thread(edit state, sender, id, through)
    :seen_room(room, through) => {
      if state.rooms.get_for(sender, room) is none { fail Refusal.no_such_room }
      state.unreads.clear(state.rooms, sender, :room(room), through)
    }
    :seen_all(through) => state.unreads.clear(state.rooms, sender, :everywhere, through)
  }

  Receipt {}
}

fn publish(edit state: State, author: Name, id: MessageId) -> Receipt {
  spec before = old state

  claim succeeds == promises.may_read(before, author, id)
  claim if succeeds { result.id == some(id) }
  claim if succeeds {
    delivery.news_of(before, author, id, none) is some(news) and news.is_announced(before, state)
  }

  claim if succeeds {
    delivery.news_of(before, author, id, none) is some(news)
      and result.unreached == news.unreached(before.members, before.teams, before.rooms)
  }

  claim identical(state, State {
    ..before,
    follows: state.follows,
    highlights: state.highlights,
    unreads: state.unreads,
    inboxes: state.inboxes,
  })

  claim if succeeds {
    every thread: MessageId {
      state.follows.state_of(thread, author)
        == if before.messages.row(id)?.thread == some(thread)
            and before.follows.state_of(thread, author) is none {
              some(Follow.automatic)
            } else {
              before.follows.state_of(thread, author)
            }
    }
  }

  record_event(edit state, author, id, :wrote)
  Receipt { id, unreached: delivery.announce(edit state, author, id) }
}

fn record_event(edit state: State, person: Name, id: MessageId, event: Event) {
  claim if promises.may_read(old state, person, id) { succeeds } else { fails :no_such_message }

  state.follows.record(state.messages.thread_of(state.rooms, person, id), person, event)
}

fn clear_thread(edit state: State, person: Name, id: MessageId, through: Int) {
  thread = state.messages.thread_of(state.rooms, person, id)
  state.unreads.clear(state.rooms, person, :thread(thread), through)
}
