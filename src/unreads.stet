// What each person has yet to read. It's saved, whether or not they're signed in.
import server/store
import ./attention { Attention }
import ./messages { MessageId }
import ./names { Name }
import ./open_rooms { OpenRoomCache }
import ./rooms { Rooms }

// A message takes the person's next number each time that it becomes unread.
pub data Unread { room: Name, number: Int, attention: Attention }

type RowKey = (Name, MessageId, MessageId)  // the person, the thread and the message

// `rows` has no index by number, which would slow down every post and every `seen`. So a listing
// goes through all of the rows that it chooses from.
pub type Unreads {
  rows: store.Table<RowKey, Unread, store.OnDisk> = store.Table(),
  last_numbers: store.Table<Name, Int> = store.Table(),
}

pub Unreads is store.Tables

pub fn Unreads.new() -> Unreads { Unreads {} }

pub spec fn Unreads.row(self, person: Name, thread: MessageId, id: MessageId) -> Unread? {
  @rows.row((person, thread, id))
}

pub spec fn Unreads.last_number(self, person: Name) -> Int { @last_numbers.row(person) else 0 }

// ## Adding

pub fn Unreads.add(
  edit self,
  person: Name,
  room: Name,
  thread: MessageId,
  id: MessageId,
  attention: Attention,
) {
  spec before = old self
  spec kept = if before.row(person, thread, id) is some(was) and was.attention is :highlight(_) {
    was.attention
  } else {
    attention
  }

  claim @rows.differs_only_at(before.rows, (person, thread, id))
  claim @last_numbers.differs_only_at(before.last_numbers, person)
  claim @last_number(person) == before.last_number(person) + 1
  claim @row(person, thread, id) is some(now)
    and now.room == room
    and now.number == @last_number(person)
    and now.attention == kept

  number = (@last_numbers.get(person) else 0) + 1
  @last_numbers.put(person, number)

  var unread = Unread { room, number, attention }
  if @rows.get((person, thread, id)) is some(earlier) and earlier.attention is :highlight(_) {
    unread.attention = earlier.attention
  }

  @rows.put((person, thread, id), unread)
}

// ## Clearing

pub type Scope = thread(MessageId) | room(Name) | everywhere

pub spec fn Scope.has(self, thread: MessageId, room: Name) -> Bool {
  match self {
    :thread(id) => id == thread
    :room(name) => name == room
    :everywhere => true
  }
}

// What one `seen` or `unfollow` asks for.
data Clearing { person: Name, scope: Scope, through: Int }

spec fn Clearing.clears(self, rooms: Rooms, key: RowKey, unread: Unread) -> Bool {
  key.0 == @person
    and @scope.has(key.1, unread.room)
    and unread.number <= @through
    and rooms.is_open_to(@person, unread.room)
}

spec fn Unreads.row_after(self, rooms: Rooms, clearing: Clearing, key: RowKey) -> Unread? {
  unread = @rows.row(key) else return none
  if clearing.clears(rooms, key, unread) { none } else { unread }
}

// **Rule 16.** Clears all that's numbered up to and including `through`, except in rooms that are
// closed to the person. Its memory grows with the rows that go, so a backlog can go in parts.
pub fn Unreads.clear(edit self, rooms: Rooms, person: Name, scope: Scope, through: Int) {
  spec before = old self

  claim identical(@last_numbers, before.last_numbers)
  claim every key: RowKey {
    @rows.row(key) == before.row_after(rooms, Clearing { person, scope, through }, key)
  }

  clearing = Clearing { person, scope, through }
  survey = @survey(rooms, clearing)

  // Rows go over twice as fast as a range as they do one by one, but those in the range that stay
  // then have to be held in memory and put back. That only pays if over twice as many go as stay.
  if survey.going.size > 2 * survey.staying_count {
    staying = if survey.staying_count == 0 { [] } else { @staying_rows(rooms, clearing) }
    @remove_range_except(clearing, staying)
  } else {
    @remove_one_by_one(survey.going)
  }
}

// The range of keys to look in. A room's rows aren't next to each other, so its range is all of the
// person's.
fn Clearing.key_prefix(self) -> store.Prefix<RowKey> {
  match @scope {
    :thread(thread) => (@person, thread)
    :room(_) | :everywhere => @person
  }
}

spec fn Clearing.has_in_range(self, key: RowKey) -> Bool {
  key.0 == @person and not (@scope is :thread(thread) and thread != key.1)
}

// Whether it names this row of its range. The row still stays if its room is closed.
fn Clearing.asks_for(self, unread: Unread) -> Bool {
  unread.number <= @through and not (@scope is :room(room) and room != unread.room)
}

// The rows that stay are only counted, since there may be more of them than memory holds.
data Survey { going: List<RowKey> = [], staying_count: Size = 0 }

fn Unreads.survey(self, rooms: Rooms, clearing: Clearing) -> Survey {
  claim every key in result.going { @row_after(rooms, clearing, key) is none }
  claim every key: RowKey {
    if @rows.row(key) is some(unread) and clearing.has_in_range(key) {
      if clearing.clears(rooms, key, unread) {
        result.going.has(key)
      } else {
        result.staying_count > 0
      }
    }
  }

  var open_rooms = OpenRoomCache(rooms, clearing.person), survey = Survey {}
  for row in @rows.all().under(clearing.key_prefix()) {
    invariant every key in survey.going { @row_after(rooms, clearing, key) is none }
    invariant every key: RowKey {
      if @rows.row(key) is some(unread)
          and clearing.has_in_range(key)
          and not _rest.rows_left().has(key) {
        if clearing.clears(rooms, key, unread) {
          survey.going.has(key)
        } else {
          survey.staying_count > 0
        }
      }
    }

    unread = row.value()
    if clearing.asks_for(unread) and open_rooms.has(unread.room) {
      survey.going.push(row.key())
    } else {
      survey.staying_count += 1
    }
  }

  survey
}

// Returns the rows in the range that aren't cleared.
fn Unreads.staying_rows(self, rooms: Rooms, clearing: Clearing) -> List<(RowKey, Unread)> {
  claim every (key, unread) in result { @row_after(rooms, clearing, key) == some(unread) }
  claim every key: RowKey {
    if @row_after(rooms, clearing, key) is some(unread) and clearing.has_in_range(key) {
      result.has((key, unread))
    }
  }

  var open_rooms = OpenRoomCache(rooms, clearing.person), staying = List<(RowKey, Unread)>()
  for row in @rows.all().under(clearing.key_prefix()) {
    invariant every key: RowKey {
      if @row_after(rooms, clearing, key) is some(unread)
          and clearing.has_in_range(key)
          and not _rest.rows_left().has(key) {
        staying.has((key, unread))
      }
    }

    unread = row.value()
    is_going = clearing.asks_for(unread) and open_rooms.has(unread.room)
    if not is_going { staying.push((row.key(), unread)) }
  }

  staying
}

fn Unreads.remove_one_by_one(edit self, keys: [RowKey]) {
  spec before = old @rows

  claim every key: RowKey {
    @rows.row(key) == if keys.has(key) { none } else { before.row(key) }
  }

  for key in keys { @rows.remove(key) }
}

fn Unreads.remove_range_except(edit self, clearing: Clearing, staying: [(RowKey, Unread)]) {
  spec before = old @rows
  proved require every (key, unread) in staying { @rows.row(key) == some(unread) }

  claim every key: RowKey {
    is_removed = clearing.has_in_range(key) and not staying.any(row => row.0 == key)
    @rows.row(key) == if is_removed { none } else { before.row(key) }
  }

  _ = @rows.remove_range(:under(clearing.key_prefix()))
  for done, (key, unread) in staying {
    invariant every other: RowKey {
      is_removed = clearing.has_in_range(other) and not staying[..done].any(row => row.0 == other)
      @rows.row(other) == if is_removed { none } else { before.row(other) }
    }

    @rows.put(key, unread)
  }
}

// ## Listing

// Lowest number first. The caller checks that the person may read the thread.
pub fn Unreads.in_thread(
  self,
  person: Name,
  thread: MessageId,
  after: Int,
  limit: Size,
) -> List<(MessageId, Unread)> {
  var page = List<(MessageId, Unread)>()
  for row in @rows.all().under((person, thread)) {
    unread = row.value()
    if unread.number > after {
      add_to_page(edit page, (row.key().2, unread), limit, item => item.1.number)
    }
  }

  page
}

// A thread's unread messages. `number` is the highest of theirs.
pub data ThreadSummary { thread: MessageId, number: Int = 0, count: Int = 0, highlights: Int = 0 }

fn ThreadSummary.add(edit self, unread: Unread) {
  @number = max(@number, unread.number)
  @count += 1
  if unread.attention is :highlight(_) { @highlights += 1 }
}

// Highest number first.
pub fn Unreads.threads(
  self,
  rooms: Rooms,
  person: Name,
  limit: Size,
  is_listed: fn(ThreadSummary) -> Bool,
) -> List<ThreadSummary> {
  var page = List<ThreadSummary>()
  @each_summary(rooms, person, summary => {
    if is_listed(summary) { add_to_page(edit page, summary, limit, item => -item.number) }
  })

  page
}

// A thread's rows are next to each other, so its summary is complete when the next thread starts.
fn Unreads.each_summary(self, rooms: Rooms, person: Name, visit: fn(ThreadSummary)) {
  // **Rule 1.** Nothing is counted from a room that's closed to the person.
  claim before ThreadSummary.add(_, counted) { rooms.is_open_to(person, counted.room) }

  var open_rooms = OpenRoomCache(rooms, person)
  var current: ThreadSummary? = none
  for row in @rows.all().under(person) {
    thread = row.key().1
    unread = row.value()
    if not open_rooms.has(unread.room) { continue }

    var summary = current else ThreadSummary { thread }
    if summary.thread != thread { visit(replace(edit summary, ThreadSummary { thread })) }
    summary.add(unread)
    current = summary
  }

  if current is some(last) { visit(last) }
}

// Keeps the `limit` items of lowest rank, in order, so that a listing never holds more than a page.
fn add_to_page<T: Owned>(edit page: List<T>, take item: T, limit: Size, rank: fn(T) -> Int) {
  position = page.partition_point(other => rank(other) < rank(item))
  page.insert(position, item)
  page.truncate(limit)
}
