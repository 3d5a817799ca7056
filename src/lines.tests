test "a live line has its level, reason, kind, place, time, author and words" {
  sent_at = Moment.from_ms(1_799_227_800_250)
  message = Message {
    room: "lobby",
    thread: MessageId(1),
    author: "ann",
    sent_at,
    words: "hi @ops",
  }

  notice = Notice { message: MessageId(2), attention: :highlight(:team("ops")), is_edit: true }
  expect describe_notice(notice, message)
    == "highlight team:ops edit lobby 1 2 2027-01-06T09:30:00.250Z ann hi @ops"
}
