test "a mention is an @ and a whole name, in either case" {
  expect names_in("@bob, ask (@Ann) or @bob's @on-call.") == ["bob", "ann", "on-call"]
  expect names_in("@ann/@bob _@cy_ @dee-- @@eve") == ["ann", "bob", "cy", "dee", "eve"]
  expect names_in("@annabel") == ["annabel"]
}

test "an address, or a word that can't be a name, mentions nobody" {
  text = each("help@ops.example", "josé@ops", "@", "@ ann", "@-", "@josé", "@jose\u{301}", "@2nd")
  expect names_in(text).is_empty()
  expect names_in("@" + "a".repeat(33)).is_empty()
}

test "a mention is found whatever is around it" (before: Text, after: Text) {
  expect names_in("{before} @ann {after}").has("ann")
}
