import random { Rng }
import time
import ./commands
import ./delivery
import ./inboxes
import ./lines { describe_receipt }
import ./names { Name }
import ./protocol
import ./queries
import ./state { State }

// The members of an Office.
pub const people: List<Text> = ["ann", "bob", "cy", "dee"]

pub fn pick(edit rng: Rng, choices: [Text]) -> Text { choices[rng.below(choices.size)] }

// Drops the time from each line that has one, so that a test needn't spell it out.
pub fn without_times(text: Str) -> Text {
  text.lines().map(line => line.split(' ').filter(word => not is_time(word)).join(" ")).join("\n")
}

fn is_time(word: Str) -> Bool { time.parse(word) is not none }

// A State that tests send lines to, with no network and no disk.
pub type Office { pub state: State, cursors: Map<Name, inboxes.Cursor> = Map() }

// Everyone signs in once the script has run.
pub fn Office.new(script: [(Name, Str)]) -> Office {
  var office = Office { state: State {} }
  office.state.members.set_current(people.map(name => Name(name)))
  for (sender, line) in script { expect office.send(sender, line).starts_with("ok") }

  for member in office.state.members.current() {
    office.cursors[member] = office.state.inboxes.open(member)
  }

  office
}

// Returns what everyone has been sent since the last call, with their name before each line.
pub fn Office.deliveries(edit self) -> List<Text> {
  var lines = List<Text>()
  for member in @cursors.keys() {
    output = delivery.output_at(@state, @cursors[member], 100) else panic("nobody signs in again")
    @cursors[member] = output.next
    for line in without_times(output.text).lines() { lines.push("{member}: {line}") }
  }

  lines
}

// Sends a request that has to succeed, and returns what it causes to be delivered.
pub fn Office.after(edit self, sender: Name, line: Str) -> List<Text> {
  expect @send(sender, line).starts_with("ok")
  @deliveries()
}

// Handles a request as talk.stet does. A refused request's draft is discarded.
pub fn Office.send(edit self, sender: Name, line: Str) -> Text {
  var draft = copy @state
  reply = respond(edit draft, sender, line) catch reason { return "error {reason.name}" }
  @state = draft
  without_times(reply)
}

fn respond(edit state: State, sender: Name, line: Str) -> Text {
  match protocol.parse(line) {
    :query(query) => queries.run(state, sender, query)
    :command(command) => describe_receipt(commands.run(edit state, sender, command, Moment.epoch()))
  }
}
