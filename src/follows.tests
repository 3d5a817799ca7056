fn after_events(events: [Event]) -> Follow? {
  var follows = Follows()
  for event in events { follows.record(MessageId(1), "ann", event) }

  expect follows.of_thread(MessageId(2)).is_empty()
  follows.of_thread(MessageId(1)).get("ann")
}

expect after_events([]) is none
expect after_events([:wrote]) == :automatic
expect after_events([:chose_to_follow, :wrote, :was_named_personally]) == :chosen
expect after_events([:chose_to_leave, :wrote]) == :left
expect after_events([:chose_to_leave, :was_named_personally, :wrote]) == :automatic
expect after_events([:chose_to_leave, :chose_to_follow]) == :chosen
