// Who follows each thread, and how choices outrank what happens automatically.
import server/store
import ./messages { MessageId }
import ./names { Name }

// `chosen` and `left` are the person's own choices.
pub type Follow = automatic | chosen | left

pub type Event = wrote | was_named_personally | chose_to_follow | chose_to_leave

// `before` is none for someone who has had nothing to do with the thread.
pub table after_event(before: Follow?, event: Event) -> Follow {
  _             | :chose_to_follow => :chosen
  _             | :chose_to_leave  => :left
  some(:chosen) | _                => :chosen
  some(:left)   | :wrote           => :left
  _             | _                => :automatic
}

pub type Follows { pub readonly rows: store.Table<(MessageId, Name), Follow, store.OnDisk> }
pub Follows is store.Tables

pub fn Follows.new() -> Follows { Follows { rows: store.Table() } }

pub spec fn Follows.state_of(self, thread: MessageId, person: Name) -> Follow? {
  @rows.row((thread, person))
}

pub fn Follows.record(edit self, thread: MessageId, person: Name, event: Event) {
  spec before = (old self).state_of(thread, person)

  claim @rows.differs_only_at(old @rows, (thread, person))

  // A choice always takes effect.
  claim if event is :chose_to_follow { @state_of(thread, person) == some(:chosen) }
  claim if event is :chose_to_leave { @state_of(thread, person) == some(:left) }

  // Writing in a thread follows it, unless the writer has made a choice.
  claim if event is :wrote {
    @state_of(thread, person) == if before is none { some(Follow.automatic) } else { before }
  }

  // Being named personally brings anyone in, even someone who left, and keeps a choice to follow.
  claim if event is :was_named_personally {
    @state_of(thread, person)
      == some(if before is some(:chosen) { Follow.chosen } else { Follow.automatic })
  }

  @rows.put((thread, person), after_event(@rows.get((thread, person)), event))
}

pub fn Follows.of_thread(self, thread: MessageId) -> Map<Name, Follow> {
  claim every person: Name { result.get(person) == @state_of(thread, person) }

  Map.of(@rows.all().under(thread).to_list(), (((_, person), follow)) => (person, follow))
}
