// What each person has yet to read. It's saved, whether or not they're signed in.
import server/store
import ./attention { Attention }
import ./messages { MessageId }
import ./names { Name }
import ./rooms { Rooms }

// A message takes the person's next number each time that it becomes unread.
pub data Unread { room: Name, number: Int, attention: Attention }

type RowKey = (Name, MessageId, MessageId)  // the person, the thread and the message

// `rows` has no index by number, which would slow down every post and every `seen`. So a listing
// goes through all of the rows that it chooses from.
pub type Unreads {
  rows: store.Table<RowKey, Unread, store.OnDisk> = store.Table(),
  last_numbers: store.Table<Name, Int> = store.Table(),
}

pub Unreads is store.Tables

pub fn Unreads.new() -> Unreads { Unreads {} }

pub spec fn Unreads.row(self, person: Name, thread: MessageId, id: MessageId) -> Unread? {
  @rows.row((person, thread, id))
}

pub spec fn Unreads.last_number(self, person: Name) -> Int { @last_numbers.row(person) else 0 }

spec fn is_right(known: Map<Name, Bool>, rooms: Rooms, person: Name) -> Bool {
  every room: Name {
    if known.get(room) is some(is_open) { is_open == rooms.is_open_to(person, room) }
  }
}

// `known` has the answers so far for this person, since looking a room up copies its members.
fn may_read(edit known: Map<Name, Bool>, rooms: Rooms, person: Name, room: Name) -> Bool {
  proved require is_right(known, rooms, person)
  claim is_right(known, rooms, person) and result == rooms.is_open_to(person, room)

  if known.get(room) is some(is_open) { return is_open }

  is_open = rooms.get_for(person, room) is not none
  known[room] = is_open
  is_open
}

// ## Changing

pub fn Unreads.add(
  edit self,
  person: Name,
  room: Name,
  thread: MessageId,
  id: MessageId,
  attention: Attention,
) {
  spec before = old self
  spec kept = if before.row(person, thread, id) is some(was) and was.attention is :highlight(_) {
    was.attention
  } else {
    attention
  }

  claim @rows.differs_only_at(before.rows, (person, thread, id))
  claim @last_numbers.differs_only_at(before.last_numbers, person)
  claim @last_number(person) == before.last_number(person) + 1
  claim @row(person, thread, id) is some(now)
    and now.room == room
    and now.number == @last_number(person)
    and now.attention == kept

  number = (@last_numbers.get(person) else 0) + 1
  @last_numbers.put(person, number)

  var unread = Unread { room, number, attention }
  if @rows.get((person, thread, id)) is some(earlier) and earlier.attention is :highlight(_) {
    unread.attention = earlier.attention
  }

  @rows.put((person, thread, id), unread)
}

pub type Scope = thread(MessageId) | room(Name) | everywhere

pub spec fn Scope.has(self, thread: MessageId, room: Name) -> Bool {
  match self {
    :thread(id) => id == thread
    :room(name) => name == room
    :everywhere => true
  }
}

spec fn is_cleared(
  rooms: Rooms,
  person: Name,
  scope: Scope,
  through: Int,
  key: RowKey,
  unread: Unread,
) -> Bool {
  key.0 == person
    and scope.has(key.1, unread.room)
    and unread.number <= through
    and rooms.is_open_to(person, unread.room)
}

spec fn Unreads.row_after(
  self,
  rooms: Rooms,
  person: Name,
  scope: Scope,
  through: Int,
  key: RowKey,
) -> Unread? {
  unread = @rows.row(key) else return none
  if is_cleared(rooms, person, scope, through, key, unread) { none } else { unread }
}

// Clears what's numbered up to and including `through`, except in rooms that are closed to them.
pub fn Unreads.clear(edit self, rooms: Rooms, person: Name, scope: Scope, through: Int) {
  spec before = old self

  claim identical(@last_numbers, before.last_numbers)
  claim every key: RowKey {
    @rows.row(key) == before.row_after(rooms, person, scope, through, key)
  }

  going = @select(rooms, person, scope, through, is_going: true)
  if going.rows.size <= 2 * going.others {
    for done, (key, _) in going.rows {
      invariant every other: RowKey {
        @rows.row(other) == before.rows.row(other)
          or @rows.row(other) == before.row_after(rooms, person, scope, through, other)
      }

      invariant every i in 0..done { @rows.row(going.rows[i].0) is none }

      @rows.remove(key)
    }

    return
  }

  // As a range, rows go over twice as fast as one by one. So if few stay, those are put back.
  staying = if going.others == 0 {
    []
  } else {
    @select(rooms, person, scope, through, is_going: false).rows
  }

  _ = match scope {
    :thread(thread) => @rows.remove_range(:under((person, thread)))
    :room(_) | :everywhere => @rows.remove_range(:under(person))
  }

  spec start = @rows
  for done, (key, unread) in staying {
    invariant every other: RowKey {
      @rows.row(other) == start.row(other)
        or @rows.row(other) == before.row_after(rooms, person, scope, through, other)
    }

    invariant every i in 0..done { @rows.row(staying[i].0) == some(staying[i].1) }

    @rows.put(key, unread)
  }
}

// A room's rows aren't next to each other, so its range is all of the person's.
spec fn is_in_range(person: Name, scope: Scope, key: RowKey) -> Bool {
  key.0 == person and not (scope is :thread(thread) and thread != key.1)
}

// The others are only counted, since there may be more of them than memory holds.
data Selection { rows: List<(RowKey, Unread)> = [], others: Size = 0 }

// Of the rows in the scope's range of keys, selects either those that go or those that stay.
fn Unreads.select(
  self,
  rooms: Rooms,
  person: Name,
  scope: Scope,
  through: Int,
  is_going: Bool,
) -> Selection {
  claim every (key, unread) in result.rows {
    @rows.row(key) == some(unread)
      and is_in_range(person, scope, key)
      and is_cleared(rooms, person, scope, through, key, unread) == is_going
  }

  claim every key: RowKey {
    if @rows.row(key) is some(unread) and is_in_range(person, scope, key) {
      if is_cleared(rooms, person, scope, through, key, unread) == is_going {
        result.rows.has((key, unread))
      } else {
        result.others > 0
      }
    }
  }

  walk = match scope {
    :thread(thread) => @rows.all().under((person, thread))
    :room(_) | :everywhere => @rows.all().under(person)
  }

  var known = Map<Name, Bool>(), selection = Selection {}
  for row in walk {
    invariant is_right(known, rooms, person)
    invariant every (key, unread) in selection.rows {
      @rows.row(key) == some(unread)
        and is_in_range(person, scope, key)
        and is_cleared(rooms, person, scope, through, key, unread) == is_going
    }

    invariant every key: RowKey {
      if @rows.row(key) is some(unread)
          and is_in_range(person, scope, key)
          and not _rest.rows_left().has(key) {
        if is_cleared(rooms, person, scope, through, key, unread) == is_going {
          selection.rows.has((key, unread))
        } else {
          selection.others > 0
        }
      }
    }

    unread = row.value()
    is_meant = unread.number <= through and not (scope is :room(room) and room != unread.room)
    if is_going == (is_meant and may_read(edit known, rooms, person, unread.room)) {
      selection.rows.push((row.key(), unread))
    } else {
      selection.others += 1
    }
  }

  selection
}

// ## Listing

// Lowest number first. The caller checks that the person may read the thread.
pub fn Unreads.in_thread(
  self,
  person: Name,
  thread: MessageId,
  after: Int,
  limit: Size,
) -> List<(MessageId, Unread)> {
  var page = List<(MessageId, Unread)>()
  for row in @rows.all().under((person, thread)) {
    unread = row.value()
    if unread.number > after {
      add_to_page(edit page, (row.key().2, unread), limit, item => item.1.number)
    }
  }

  page
}

// A thread's unread messages. `number` is the highest of theirs.
pub data Summary { thread: MessageId, number: Int = 0, count: Int = 0, highlights: Int = 0 }

fn Summary.add(edit self, unread: Unread) {
  @number = max(@number, unread.number)
  @count += 1
  if unread.attention is :highlight(_) { @highlights += 1 }
}

// Highest number first.
pub fn Unreads.threads(
  self,
  rooms: Rooms,
  person: Name,
  limit: Size,
  is_listed: fn(Summary) -> Bool,
) -> List<Summary> {
  var page = List<Summary>()
  @each_summary(rooms, person, summary => {
    if is_listed(summary) { add_to_page(edit page, summary, limit, item => -item.number) }
  })

  page
}

// A thread's rows are next to each other, so its summary is complete when the next thread starts.
fn Unreads.each_summary(self, rooms: Rooms, person: Name, visit: fn(Summary)) {
  // **Privacy.** Nothing is counted from a room that's closed to the person.
  claim before Summary.add(_, counted) { rooms.is_open_to(person, counted.room) }

  var known = Map<Name, Bool>()
  var current: Summary? = none
  for row in @rows.all().under(person) {
    thread = row.key().1
    unread = row.value()
    if not may_read(edit known, rooms, person, unread.room) { continue }

    var summary = current else Summary { thread }
    if summary.thread != thread { visit(replace(edit summary, Summary { thread })) }
    summary.add(unread)
    current = summary
  }

  if current is some(last) { visit(last) }
}

// Keeps the `limit` items of lowest rank, in order, so that a listing never holds more than a page.
fn add_to_page<T: Owned>(edit page: List<T>, take item: T, limit: Size, rank: fn(T) -> Int) {
  position = page.partition_point(other => rank(other) < rank(item))
  page.insert(position, item)
  page.truncate(limit)
}
