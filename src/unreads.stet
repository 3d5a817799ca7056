// What each person has yet to read. It's saved, whether or not they're signed in.
import server/store
import ./attention { Attention }
import ./messages { MessageId }
import ./names { Name }

// A message takes the person's next number each time that it becomes unread.
pub data Unread { room: Name, number: Int, attention: Attention }

// `rows` is keyed by person, thread and message. It has no index by number, which would slow down
// every post and every `seen`, so a listing goes through all of the rows that it chooses from.
pub type Unreads {
  rows: store.Table<(Name, MessageId, MessageId), Unread, store.OnDisk> = store.Table(),
  last_numbers: store.Table<Name, Int> = store.Table(),
}

pub Unreads is store.Tables

pub fn Unreads.new() -> Unreads { Unreads {} }

// ## Changing

pub fn Unreads.add(
  edit self,
  person: Name,
  room: Name,
  thread: MessageId,
  id: MessageId,
  attention: Attention,
) {
  number = (@last_numbers.get(person) else 0) + 1
  @last_numbers.put(person, number)

  var unread = Unread { room, number, attention }
  if @rows.get((person, thread, id)) is some(earlier) and earlier.attention is :highlight(_) {
    unread.attention = earlier.attention
  }

  @rows.put((person, thread, id), unread)
}

// ## Listing

// Lowest number first. The caller checks that the person may read the thread.
pub fn Unreads.in_thread(
  self,
  person: Name,
  thread: MessageId,
  after: Int,
  limit: Size,
) -> List<(MessageId, Unread)> {
  var page = List<(MessageId, Unread)>()
  for row in @rows.all().under((person, thread)) {
    unread = row.value()
    if unread.number > after {
      add_to_page(edit page, (row.key().2, unread), limit, item => item.1.number)
    }
  }

  page
}

// Keeps the `limit` items of lowest rank, in order, so that a listing never holds more than a page.
fn add_to_page<T: Owned>(edit page: List<T>, take item: T, limit: Size, rank: fn(T) -> Int) {
  position = page.partition_point(other => rank(other) < rank(item))
  page.insert(position, item)
  page.truncate(limit)
}
