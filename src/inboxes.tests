fn push_notices(edit inboxes: Inboxes, first: Int, last: Int) {
  for id in first..=last {
    inboxes.push("ann", Notice { message: MessageId(id), attention: :quiet(:room), is_edit: false })
  }
}

fn ids(batch: Batch) -> List<Int> { batch.notices.map(notice => Int(notice.message)) }

test "a reader who falls behind is told how much they missed" {
  var inboxes = Inboxes()
  cursor = inboxes.open("ann")
  push_notices(edit inboxes, 1, max_backlog + 3)
  expect inboxes.notices.size() == max_backlog

  first = inboxes.read(cursor, 2) else panic("replaced")
  expect first.missed == 3 and ids(first) == [4, 5]
  rest = inboxes.read(first.next, max_backlog) else panic("replaced")
  expect rest.missed == 0 and ids(rest).first() == 6 and ids(rest).last() == max_backlog + 3
  expect not inboxes.has_news(rest.next)
}

test "two cursors never read the same notice" {
  var inboxes = Inboxes()
  earlier = inboxes.open("ann")
  push_notices(edit inboxes, 1, 1)
  later = inboxes.open("ann")
  push_notices(edit inboxes, 2, 2)
  expect inboxes.read(earlier, 9) is none
  expect inboxes.read(later, 9) is some(batch) and ids(batch) == [2]
}

// One name starts with the other, so their notices lie side by side in the table.
type Reader = ann | anna
type Step = sign_in(Reader) | push(Reader) | flood(Reader) | read(Reader, limit: Limit)
type Limit = Int where 1 <= it <= 20
type Steps = List<Step> where it.size <= 20

test "an inbox agrees with a plain list of what's waiting" (steps: Steps) {
  var inboxes = Inboxes()
  var cursors = Map<Reader, Cursor>()
  var waiting = Map<Reader, List<Int>>()
  var last = 0
  for step in [Step.sign_in(:ann)] + steps {
    match step {
      :sign_in(reader) => {
        earlier = cursors.put(reader, inboxes.open(Name(reader.name)))
        waiting[reader] = []
        if earlier is some(cursor) {
          expect inboxes.has_news(cursor) and inboxes.read(cursor, 1) is none
        }
      }
      :push(reader) | :flood(reader) => for _ in 0..if step is :flood(_) { 999 } else { 1 } {
        last += 1
        inboxes.push(Name(reader.name), Notice {
          message: MessageId(last),
          attention: :quiet(:room),
          is_edit: false,
        })

        if edit waiting.get(reader) is some(notices) { notices.push(last) }
      }
      :read(reader, limit) => if cursors.get(reader) is some(cursor) {
        batch = inboxes.read(cursor, limit) else panic("it's the latest cursor")
        kept = copy waiting[reader].last_items(1_000)
        expect batch.missed == waiting[reader].size - kept.size
        expect ids(batch) == kept.first_items(limit)
        waiting[reader] = copy kept[batch.notices.size..]
        cursors[reader] = batch.next
      }
    }

    for reader, cursor in cursors {
      expect inboxes.backlog(cursor) == min(waiting[reader].size, 1_000)
      expect inboxes.has_news(cursor) == not waiting[reader].is_empty()
    }
  }
}
