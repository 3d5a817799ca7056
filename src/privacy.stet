// Proves that a private room's words make no difference to what an outsider is told, and a mute
// none to what anyone else is due. Nothing calls this code.
import ./attention { Attention }
import ./commands
import ./messages { Message, MessageId }
import ./names { Name }
import ./news { News }
import ./protocol { Command, Receipt }
import ./refusal { Refusal }
import ./state { State }

// ## Rule 1: private rooms

// Whether the two states have the same members, teams, rooms and messages, apart from the words in
// rooms that are closed to this person. The rest, such as what's unread, may differ in any way.
spec fn look_alike(first: State, second: State, person: Name) -> Bool {
  identical(first.members, second.members)
    and identical(first.teams, second.teams)
    and identical(first.rooms, second.rooms)
    and first.messages.next_id() == second.messages.next_id()
    and every id: MessageId {
      match (first.messages.row(id), second.messages.row(id)) {
        (some(one), some(other)) => one == other
          or (one == Message { ..other, words: one.words }
            and not first.rooms.is_open_to(person, one.room))
        (one, other) => one == other
      }
    }
}

pub fn hidden_words_change_no_lookup(
  first: State,
  second: State,
  reader: Name,
  id: MessageId,
) -> ProofOnly<Bool> fails nothing {
  claim result

  one = first.messages.get_for(first.rooms, reader, id)
  other = second.messages.get_for(second.rooms, reader, id)
  proof_only(not look_alike(first, second, reader) or one == other)
}

type Outcome = replied(Receipt) | refused(Refusal)

fn outcome_of(edit state: State, sender: Name, command: Command, now: Moment) -> Outcome {
  :replied(commands.run(edit state, sender, command, now) catch refusal {
    return :refused(refusal)
  })
}

// This compares refusals too. The other requests are about rooms and teams, whose modules aren't
// given the messages.
pub fn hidden_words_change_no_reply(
  edit first: State,
  edit second: State,
  sender: Name,
  command: Command,
  now: Moment,
) -> ProofOnly<Bool> fails nothing {
  claim result

  if command is not :post(_, _) | :reply(_, _) | :edit_message(_, _) | :follow(_) | :unfollow(_)
      and command is not :seen_thread(_, _) | :seen_room(_, _) | :seen_all(_) {
    return proof_only(true)
  }

  spec is_alike = look_alike(first, second, sender)
  one = outcome_of(edit first, sender, command, now)
  other = outcome_of(edit second, sender, command, now)
  proof_only(not is_alike or one == other)
}

// ## Rule 12: other mutes

// Whatever else is muted, I'm due the same from a message, so long as my own mute of
// its room is the same. `commands.run` claims that I get just what I'm due.
pub proof fn other_mutes_change_nothing(first: State, second: State, sent: News, person: Name) {
  require identical(second, State { ..first, rooms: second.rooms })
  require identical(first.rooms.rows, second.rooms.rows)
  require first.rooms.is_muted_by(person, sent.room) == second.rooms.is_muted_by(person, sent.room)

  claim sent.is_due_to(first, person) == sent.is_due_to(second, person)
  claim sent.becomes_unread(first, person) == sent.becomes_unread(second, person)
  claim every attention: Attention {
    sent.calls_for(first, person, attention) == sent.calls_for(second, person, attention)
  }
}
