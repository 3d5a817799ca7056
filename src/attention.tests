// Returns what Bob gets when Ann writes in a public room that he has joined.
fn for_bob(mention: Mention?, follow: Follow?, starts_thread: Bool = false) -> Attention? {
  room = Room { visibility: :public, creator: "ann", members: Set.of(["ann", "bob"]) }
  var occasion = Occasion {
    author: "ann",
    room,
    starts_thread,
    is_edit: false,
    mentions: Map(),
    highlighted: Set(),
    follows: Map(),
    muted_by: Set(),
  }

  if mention is some(how) { occasion.mentions["bob"] = how }
  if follow is some(how) { occasion.follows["bob"] = how }
  occasion.attention_for("bob")
}

test "the reason is the strongest one that applies" {
  expect for_bob(:personal, :left) == :highlight(:personal)
  expect for_bob(:team("ops"), :left) is none
  expect for_bob(:team("ops"), :chosen) == :highlight(:team("ops"))
  expect for_bob(none, :chosen, starts_thread: true) == :quiet(:following)
  expect for_bob(none, :automatic, starts_thread: true) == :quiet(:participant)
  expect for_bob(none, :left, starts_thread: true) is none
  expect for_bob(none, none, starts_thread: true) == :quiet(:room)
  expect for_bob(none, none) is none
}
