// What each person has yet to read. It's saved, whether or not they're signed in.
import server/store
import ./attention { Attention }
import ./messages { MessageId }
import ./names { Name }
import ./rooms { Rooms }

// A message takes the person's next number each time that it becomes unread.
pub data Unread { room: Name, number: Int, attention: Attention }

type RowKey = (Name, MessageId, MessageId)  // the person, the thread and the message

// `rows` has no index by number, which would slow down every post and every `seen`. So a listing
// goes through all of the rows that it chooses from.
pub type Unreads {
  rows: store.Table<RowKey, Unread, store.OnDisk> = store.Table(),
  last_numbers: store.Table<Name, Int> = store.Table(),
}

pub Unreads is store.Tables

pub fn Unreads.new() -> Unreads { Unreads {} }

// `known` has the answers so far for this person, since looking a room up copies its members.
fn may_read(edit known: Map<Name, Bool>, rooms: Rooms, person: Name, room: Name) -> Bool {
  if known.get(room) is some(is_open) { return is_open }

  is_open = rooms.get_for(person, room) is not none
  known[room] = is_open
  is_open
}

// ## Changing

pub fn Unreads.add(
  edit self,
  person: Name,
  room: Name,
  thread: MessageId,
  id: MessageId,
  attention: Attention,
) {
  number = (@last_numbers.get(person) else 0) + 1
  @last_numbers.put(person, number)

  var unread = Unread { room, number, attention }
  if @rows.get((person, thread, id)) is some(earlier) and earlier.attention is :highlight(_) {
    unread.attention = earlier.attention
  }

  @rows.put((person, thread, id), unread)
}

pub type Scope = thread(MessageId) | room(Name) | everywhere

// Clears what's numbered up to and including `through`, except in rooms that are closed to them.
pub fn Unreads.clear(edit self, rooms: Rooms, person: Name, scope: Scope, through: Int) {
  candidates = @candidates(person, scope)
  var known = Map<Name, Bool>()
  var start = 0  // of the run of rows that are waiting to be removed
  for index, (_, unread) in candidates {
    is_meant = unread.number <= through and not (scope is :room(room) and room != unread.room)
    if is_meant and may_read(edit known, rooms, person, unread.room) { continue }

    @remove_run(candidates[start..index])
    start = index + 1
  }

  @remove_run(candidates[start..])
}

fn Unreads.candidates(self, person: Name, scope: Scope) -> List<(RowKey, Unread)> {
  match scope {
    :thread(thread) => @rows.all().under((person, thread)).to_list()
    :room(_) | :everywhere => @rows.all().under(person).to_list()
  }
}

// Removes rows that are next to each other. As a range, they go over twice as fast as one by one.
fn Unreads.remove_run(edit self, run: [(RowKey, Unread)]) {
  (last, _) = run.last() else return
  if run.size > 1 { _ = @rows.remove_range(:between(run[0].0, last)) }
  @rows.remove(last)
}

// ## Listing

// Lowest number first. The caller checks that the person may read the thread.
pub fn Unreads.in_thread(
  self,
  person: Name,
  thread: MessageId,
  after: Int,
  limit: Size,
) -> List<(MessageId, Unread)> {
  var page = List<(MessageId, Unread)>()
  for row in @rows.all().under((person, thread)) {
    unread = row.value()
    if unread.number > after {
      add_to_page(edit page, (row.key().2, unread), limit, item => item.1.number)
    }
  }

  page
}

// A thread's unread messages. `number` is the highest of theirs.
pub data Summary { thread: MessageId, number: Int = 0, count: Int = 0, highlights: Int = 0 }

fn Summary.add(edit self, unread: Unread) {
  @number = max(@number, unread.number)
  @count += 1
  if unread.attention is :highlight(_) { @highlights += 1 }
}

// Highest number first.
pub fn Unreads.threads(
  self,
  rooms: Rooms,
  person: Name,
  limit: Size,
  is_listed: fn(Summary) -> Bool,
) -> List<Summary> {
  var page = List<Summary>()
  @each_summary(rooms, person, summary => {
    if is_listed(summary) { add_to_page(edit page, summary, limit, item => -item.number) }
  })

  page
}

// A thread's rows are next to each other, so its summary is complete when the next thread starts.
fn Unreads.each_summary(self, rooms: Rooms, person: Name, visit: fn(Summary)) {
  var known = Map<Name, Bool>()
  var current: Summary? = none
  for row in @rows.all().under(person) {
    thread = row.key().1
    unread = row.value()
    if not may_read(edit known, rooms, person, unread.room) { continue }

    var summary = current else Summary { thread }
    if summary.thread != thread { visit(replace(edit summary, Summary { thread })) }
    summary.add(unread)
    current = summary
  }

  if current is some(last) { visit(last) }
}

// Keeps the `limit` items of lowest rank, in order, so that a listing never holds more than a page.
fn add_to_page<T: Owned>(edit page: List<T>, take item: T, limit: Size, rank: fn(T) -> Int) {
  position = page.partition_point(other => rank(other) < rank(item))
  page.insert(position, item)
  page.truncate(limit)
}
