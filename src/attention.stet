// Decides, for one person and one message, whether to highlight it, deliver it quietly or leave it
// out.

import ./follows { Follow }
import ./names { Name }
import ./rooms { Room }

pub type Mention = personal | team(Name)

pub type Reason =
  // An edit mentions them, but the message has already highlighted them.
  | mentioned_again(Mention)
  | earlier      // An earlier version of the message highlighted them.
  | following    // They chose to follow the thread.
  | participant  // They follow it automatically.
  | room         // It starts a thread in a room that they've joined.

pub type Attention = highlight(Mention) | quiet(Reason)

// The mention that's given as the reason, if one is.
pub spec fn Attention.mention(self) -> Mention? {
  match self {
    :highlight(mention) | :quiet(:mentioned_again(mention)) => mention
    :quiet(:earlier | :following | :participant | :room) => none
  }
}

// All that the decision depends on, as it is just before the message goes out.
pub data Occasion {
  author: Name,
  room: Room,
  starts_thread: Bool,
  is_edit: Bool,
  mentions: Map<Name, Mention>,  // by the person reached, and for an edit just those that it adds
  highlighted: Set<Name>,        // by the message's earlier versions
  follows: Map<Name, Follow>,
  muted_by: Set<Name>,
}

// Returns none if the person is to be left out.
pub fn Occasion.attention_for(self, person: Name) -> Attention? {
  spec is_outsider = @room.visibility is :private and not @room.members.has(person)
  spec is_named = @mentions.get(person) is some(:personal)
  spec stays_out = @follows.get(person) is some(:left) and not is_named
  spec is_reachable = person != @author and not is_outsider and not stays_out

  // **Privacy.** Nothing goes to someone outside a private room, whoever mentions them.
  claim if is_outsider { result is none }

  // **Leaving.** Someone who left the thread gets nothing, unless they're named personally.
  claim if stays_out { result is none }

  // **Once.** Nobody is highlighted twice for one message.
  claim if @highlighted.has(person) { result is not some(:highlight(_)) }

  // **Interruptions.** Otherwise a mention highlights whoever it can reach, and nothing else does.
  claim (result is some(:highlight(_)))
    == (is_reachable and @mentions.has(person) and not @highlighted.has(person))

  // A message goes to all of the people concerned, unless their mute stops it, and to nobody else.
  spec is_concerned = @mentions.has(person)
    or @highlighted.has(person)
    or @follows.has(person)
    or (@starts_thread and @room.members.has(person))

  spec passes_by = @muted_by.has(person)
    and not @mentions.has(person)
    and not (@follows.has(person) and not @is_edit)

  claim (result is not none) == (is_reachable and is_concerned and not passes_by)

  // The reason that's given is true, and it's the mention if there is one.
  claim if result is some(attention) { attention.mention() == @mentions.get(person) }
  claim if result is some(:quiet(:following)) { @follows.get(person) is some(:chosen) }
  claim if result is some(:quiet(:participant)) { @follows.get(person) is some(:automatic) }
  claim if result is some(:quiet(:earlier)) {
    @highlighted.has(person) and not @follows.has(person)
  }

  claim if result is some(:quiet(:room)) {
    not @highlighted.has(person) and not @follows.has(person)
  }

  if person == @author or not @room.may_read(person) { return none }

  mention = @mentions.get(person)
  follow = @follows.get(person)
  if follow is some(:left) and mention is not some(:personal) { return none }

  if mention is some(how) {
    return if @highlighted.has(person) { :quiet(:mentioned_again(how)) } else { :highlight(how) }
  }

  // Only mentions and new replies get past a mute, since rules 4 and 6 in NOTES.md promise those.
  if @muted_by.has(person) and (@is_edit or follow is none) { return none }

  if follow is some(:chosen) { return :quiet(:following) }
  if follow is some(:automatic) { return :quiet(:participant) }
  if @highlighted.has(person) { return :quiet(:earlier) }
  if @starts_thread and @room.members.has(person) { :quiet(:room) } else { none }
}
