// The messages. Other modules can only read one through `get_for`, which asks who it's for.
import unicode
import server/store
import ./names { Name }
import ./refusal { Refusal }
import ./rooms { Rooms }

pub const max_words_size = 4_000

// Ids count from 1, across all rooms, and a thread has the id of its first message.
pub type MessageId = distinct Int

pub type Words = Text where is_words(it)

// With a control character, such as CR, a message could pass for someone else's.
fn is_words(text: Str) -> Bool {
  text.size <= max_words_size
    and not unicode.trim(text).is_empty()
    and not text.chars.any(c => c.is_unsafe_to_print())
}

pub data Message {
  room: Name,
  thread: MessageId,
  author: Name,
  sent_at: Moment,
  words: Words,
  is_edited: Bool = false,
}

data MessageIndexes { thread: store.Index<MessageId>, starts_thread_in: store.Index<Name> }

MessageIndexes is store.Indexes<MessageId, Message> {
  fn add_keys(edit self, id: MessageId, message: Message) {
    @thread.add(message.thread)
    if id == message.thread { @starts_thread_in.add(message.room) }
  }
}

pub type Messages { rows: store.Table<MessageId, Message, store.OnDisk, MessageIndexes> }
pub Messages is store.Tables

pub fn Messages.new() -> Messages { Messages { rows: store.Table() } }

// ## Reading

pub spec fn Messages.row(self, id: MessageId) -> Message? { @rows.row(id) }

pub spec fn Messages.next_id(self) -> MessageId {
  MessageId(min(@rows.count_in(:all) + 1, Int.max_value()))
}

// To an outsider, a private room's message looks like one that doesn't exist.
pub fn Messages.get_for(self, rooms: Rooms, reader: Name, id: MessageId) -> Message? {
  // **Privacy.** A message is given to exactly those who may read its room now.
  claim (result is not none) == (@rows.row(id) is some(row) and rooms.is_open_to(reader, row.room))
  claim if result is some(message) { @rows.row(id) == some(message) }

  message = try @rows.get(id)
  _ = try rooms.get_for(reader, message.room)
  message
}

// Returns the thread that any of its messages is in.
pub fn Messages.thread_of(self, rooms: Rooms, reader: Name, id: MessageId) -> MessageId {
  claim succeeds == (@rows.row(id) is some(row) and rooms.is_open_to(reader, row.room))
  claim if succeeds { @rows.row(id)?.thread == some(result) } else { fails :no_such_message }

  (@get_for(rooms, reader, id) else fail Refusal.no_such_message).thread
}

// Oldest first.
pub fn Messages.ids_in(self, thread: MessageId, after: MessageId?, limit: Int) -> List<MessageId> {
  @rows.all_with_key(it => it.thread, thread).after(after).limit(limit).keys()
}

// Newest first.
pub fn Messages.threads_in(self, room: Name, before: MessageId?, limit: Int) -> List<MessageId> {
  @rows.all_with_key(it => it.starts_thread_in, room).before(before).reversed().limit(limit).keys()
}

// ## Writing

spec fn Messages.has_added(self, before: Messages, id: MessageId, message: Message) -> Bool {
  id == before.next_id()
    and before.row(id) is none
    and @row(id) == some(message)
    and @rows.differs_only_at(before.rows, id)
}

pub fn Messages.post(
  edit self,
  rooms: Rooms,
  author: Name,
  room: Name,
  words: Words,
  now: Moment,
) -> MessageId {
  claim succeeds == rooms.has_in(author, room)
  claim if fails Refusal(reason) { reason == rooms.refusal_for(author, room) }
  claim if succeeds {
    @has_added(old self, result, Message { room, thread: result, author, sent_at: now, words })
  }

  _ = rooms.get_for_member(author, room)
  id = @new_id()
  @rows.insert(id, Message { room, thread: id, author, sent_at: now, words })
  id
}

// Anyone who may read a thread may reply, so that someone who is mentioned needn't join the room.
pub fn Messages.reply(
  edit self,
  rooms: Rooms,
  author: Name,
  to: MessageId,
  words: Words,
  now: Moment,
) -> MessageId {
  claim succeeds == ((old @rows).row(to) is some(row) and rooms.is_open_to(author, row.room))
  claim succeeds or fails :no_such_message

  // A reply is in the room of what it answers, and so is just as private.
  claim if succeeds {
    (old @rows).row(to) is some(row) and @has_added(old self, result, Message {
      room: row.room,
      thread: row.thread,
      author,
      sent_at: now,
      words,
    })
  }

  parent = @get_for(rooms, author, to) else fail Refusal.no_such_message
  id = @new_id()
  @rows.insert(id, Message {
    room: parent.room,
    thread: parent.thread,
    author,
    sent_at: now,
    words,
  })

  id
}

// Returns the words that were replaced.
pub fn Messages.rewrite(
  edit self,
  rooms: Rooms,
  editor: Name,
  id: MessageId,
  words: Words,
) -> Words {
  // Only its author edits a message, and only while they may read it.
  claim succeeds
    == ((old @rows).row(id) is some(row)
      and row.author == editor
      and rooms.is_open_to(editor, row.room))

  claim if fails Refusal(reason) {
    is_readable = (old @rows).row(id) is some(row) and rooms.is_open_to(editor, row.room)
    reason == if is_readable { Refusal.not_yours } else { Refusal.no_such_message }
  }

  // An edit changes only the words, so it can't move a message to another room.
  claim @rows.differs_only_at(old @rows, id)
  claim if succeeds {
    (old @rows).row(id) is some(row)
      and result == row.words
      and @rows.row(id) == some(Message { ..row, words, is_edited: true })
  }

  message = @get_for(rooms, editor, id) else fail Refusal.no_such_message
  if message.author != editor { fail Refusal.not_yours }
  @rows.put(id, Message { ..message, words, is_edited: true })
  message.words
}

fn Messages.new_id(self) -> MessageId { MessageId(@rows.size() + 1) }
