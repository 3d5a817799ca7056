// What each signed-in member has yet to be sent. A notice is added in the same change as its
// message, so it goes out in order, and only once the message is on disk. Notices aren't saved.
import server/store
import ./attention { Attention }
import ./messages { MessageId }
import ./names { Name }

// An inbox keeps this many notices, which is enough for every member to write at once.
pub const max_backlog = 1_000

// A notice has no words. Those are fetched as it's sent, if the member may still read them.
pub data Notice { message: MessageId, attention: Attention, is_edit: Bool }

data Inbox { logins: Int = 0, notice_count: Int = 0 }

pub type Inboxes {
  inboxes: store.Table<Name, Inbox, store.Unsaved> = store.Table(),
  notices: store.Table<(Name, Int), Notice, store.Unsaved> = store.Table(),
}

pub Inboxes is store.Tables

pub fn Inboxes.new() -> Inboxes { Inboxes {} }

// Whether the member has signed in since the server started.
pub spec fn Inboxes.has(self, member: Name) -> Bool { @inboxes.row(member) is not none }

// How many notices have ever been added to the member's inbox.
pub spec fn Inboxes.count_for(self, member: Name) -> Int {
  @inboxes.row(member)?.notice_count else 0
}

// The notice that the member's inbox has gained since `before`, or the first of them.
pub spec fn Inboxes.added_since(self, before: Inboxes, member: Name) -> Notice? {
  position = before.inboxes.row(member)?.notice_count else 0
  if @count_for(member) > position { @notices.row((member, position)) } else { none }
}

// One connection's place in its member's inbox.
pub type Cursor { pub readonly member: Name, login: Int, position: Int }

// Starts at the end of the inbox and ends any earlier cursor, so that no notice is sent twice.
pub fn Inboxes.open(edit self, member: Name) -> Cursor {
  claim result.member == member and @has(member)
  claim result.position == @count_for(member) and @count_for(member) == (old self).count_for(member)
  claim result.login == ((old @inboxes).row(member)?.logins else 0) + 1
  claim @inboxes.row(member)?.logins == some(result.login)
  claim @inboxes.differs_only_at(old @inboxes, member) and identical(@notices, old @notices)

  var inbox = @inboxes.get(member) else Inbox {}
  inbox.logins += 1
  @inboxes.put(member, inbox)
  Cursor { member, login: inbox.logins, position: inbox.notice_count }
}

pub fn Inboxes.push(edit self, member: Name, notice: Notice) {
  spec before = old self

  // The notice goes at the end of this member's inbox, if they have one, and in nobody else's.
  claim if before.has(member) { @added_since(before, member) == some(notice) }
  claim every other: Name {
    @inboxes.row(other)?.logins == before.inboxes.row(other)?.logins
      and @count_for(other)
        == before.count_for(other) + if other == member and @has(member) { 1 } else { 0 }
  }

  // The only one that's dropped to make room is the oldest of a full inbox.
  claim every other: Name, position: Int {
    if other != member or @count_for(member) - max_backlog <= position < before.count_for(member) {
      @notices.row((other, position)) == before.notices.row((other, position))
    }
  }

  var inbox = @inboxes.get(member) else return  // They haven't signed in since the server started.
  @notices.insert((member, inbox.notice_count), notice)
  @notices.remove((member, inbox.notice_count - max_backlog))
  inbox.notice_count += 1
  @inboxes.put(member, inbox)
}

fn Inboxes.at(self, cursor: Cursor) -> Inbox {
  @inboxes.get(cursor.member) else panic("opening a cursor made its inbox")
}

pub fn Inboxes.is_replaced(self, cursor: Cursor) -> Bool { @at(cursor).logins != cursor.login }

// How many of the notices that are kept the cursor has yet to read.
pub fn Inboxes.backlog(self, cursor: Cursor) -> Int {
  min(@at(cursor).notice_count - cursor.position, max_backlog)
}

pub fn Inboxes.has_news(self, cursor: Cursor) -> Bool {
  @is_replaced(cursor) or @backlog(cursor) > 0
}

// `missed` counts the notices before these that were dropped because the reader fell behind.
pub data Batch { missed: Int, notices: List<Notice>, next: Cursor }

// Returns none if the member has signed in again since the cursor was opened.
pub fn Inboxes.read(self, cursor: Cursor, limit: Int) -> Batch? {
  // Only a member's latest cursor reads.
  claim (result is not none) == (@inboxes.row(cursor.member)?.logins == some(cursor.login))

  // It reads the notices of its own member that lie between it and the next cursor, and no others.
  claim if result is some(batch) {
    batch.next.member == cursor.member
      and batch.next.login == cursor.login
      and every notice in batch.notices {
        any key: (Name, Int) {
          @notices.row(key) == some(notice)
            and (cursor.member, cursor.position) <= key < (cursor.member, batch.next.position)
        }
      }
  }

  if @is_replaced(cursor) { return none }
  count = @at(cursor).notice_count
  first = max(cursor.position, count - max_backlog)
  end = min(first + limit, count)
  Batch {
    missed: first - cursor.position,
    notices: @notices.all().from((cursor.member, first)).before((cursor.member, end)).values(),
    next: Cursor { ..cursor, position: end },
  }
}
