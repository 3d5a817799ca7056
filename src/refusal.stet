// Why a request was refused. The client gets "error" and the case's name, and nothing has changed.
// README.md explains these words to users.
pub type Refusal =
  | bad_request      // There's no such command, or it has the wrong arguments.
  | bad_name         // A name isn't spelled as names are.
  | no_such_person   // No current member has that name.
  | no_such_room     // There's no such room, or it's private and the sender isn't in it.
  | not_in_room      // The sender, or the person to remove, isn't in the room.
  | name_taken       // Something else already has that name.
  | too_many         // It would go over a quota.
  | bad_number       // An ID or a NUMBER isn't a number.
  | bad_text         // A message is blank, is too long or has a control character.
  | no_such_message  // There's no such message, or the sender may not read it.
  | try_later        // The server can't save or read now, as when its disk is full.
  | no_such_team     // No team has that name.
  | not_in_team      // The person or team to remove isn't directly in the team.
  | cycle            // A team would contain itself.
  | not_yours        // The sender may not change it.
