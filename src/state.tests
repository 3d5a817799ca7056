// These tests break each rule in `State.rules` on purpose, which the commands never do.
import ./messages { MessageId }

fn is_allowed(before: State, after: State) -> Bool {
  var tx = saved_state.fake_tx("", Moment.epoch())
  saved_state.run_rules(before, after, edit tx)
  tx.broken_rule is none
}

test "a highlight can be added, but not forgotten" {
  var highlighted = State {}
  highlighted.highlights.add(MessageId(1), "ann", :personal)
  expect is_allowed(State {}, highlighted)
  expect not is_allowed(highlighted, State {})
}

test "a private room can't be removed or made public" {
  var private = State {}, public = State {}
  private.rooms.create("ann", "hr", :private)
  public.rooms.create("ann", "hr", :public)
  expect is_allowed(State {}, private)
  expect not is_allowed(private, public)
  expect not is_allowed(private, State {})
}
