fn push_notices(edit inboxes: Inboxes, first: Int, last: Int) {
  for id in first..=last {
    inboxes.push("ann", Notice { message: MessageId(id), attention: :quiet(:room), is_edit: false })
  }
}

fn ids(batch: Batch) -> List<Int> { batch.notices.map(notice => Int(notice.message)) }

test "a reader who falls behind is told how much they missed" {
  var inboxes = Inboxes()
  cursor = inboxes.open("ann")
  push_notices(edit inboxes, 1, max_backlog + 3)
  expect inboxes.notices.size() == max_backlog

  first = inboxes.read(cursor, 2) else panic("replaced")
  expect first.missed == 3 and ids(first) == [4, 5]
  rest = inboxes.read(first.next, max_backlog) else panic("replaced")
  expect rest.missed == 0 and ids(rest).first() == 6 and ids(rest).last() == max_backlog + 3
  expect not inboxes.has_news(rest.next)
}

test "two cursors never read the same notice" {
  var inboxes = Inboxes()
  earlier = inboxes.open("ann")
  push_notices(edit inboxes, 1, 1)
  later = inboxes.open("ann")
  push_notices(edit inboxes, 2, 2)
  expect inboxes.read(earlier, 9) is none
  expect inboxes.read(later, 9) is some(batch) and ids(batch) == [2]
}
