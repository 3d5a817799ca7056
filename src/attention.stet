// Decides, for one person and one message, whether to highlight it, deliver it quietly or leave it
// out.
must not panic

import ./follows { Follow }
import ./names { Name }
import ./rooms { Room }

pub type Mention = personal | team(Name)

pub type Reason =
  | following    // They chose to follow the thread.
  | participant  // They follow it automatically.
  | room         // It starts a thread in a room that they've joined.

pub type Attention = highlight(Mention) | quiet(Reason)

// All that the decision depends on, as it is just before the message goes out.
pub data Occasion {
  author: Name,
  room: Room,
  starts_thread: Bool,
  mentions: Map<Name, Mention>,  // by the person that each one reaches
  follows: Map<Name, Follow>,
}

// Returns none if the person is to be left out.
pub fn Occasion.attention_for(self, person: Name) -> Attention? {
  spec is_outsider = @room.visibility is :private and not @room.members.has(person)
  spec is_named = @mentions.get(person) is some(:personal)
  spec stays_out = @follows.get(person) is some(:left) and not is_named
  spec is_reachable = person != @author and not is_outsider and not stays_out

  // **Privacy.** Nothing goes to someone outside a private room, whoever mentions them.
  claim if is_outsider { result is none }

  // **Leaving.** Someone who left the thread gets nothing, unless they're named personally.
  claim if stays_out { result is none }

  // **Interruptions.** A mention highlights whoever it can reach, and nothing else does.
  claim (result is some(:highlight(_))) == (is_reachable and @mentions.has(person))

  // A message goes to all of the people concerned, and to nobody else.
  spec is_concerned =
    @mentions.has(person) or @follows.has(person) or (@starts_thread and @room.members.has(person))

  claim (result is not none) == (is_reachable and is_concerned)

  if person == @author or not @room.may_read(person) { return none }

  match (@mentions.get(person), @follows.get(person)) {
    (some(:personal), _) => :highlight(:personal)
    (_, some(:left)) => none
    (some(mention), _) => :highlight(mention)
    (none, some(:chosen)) => :quiet(:following)
    (none, some(:automatic)) => :quiet(:participant)
    (none, none) => if @starts_thread and @room.members.has(person) { :quiet(:room) } else { none }
  }
}
