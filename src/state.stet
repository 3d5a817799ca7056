// The stored data, and the rules that every change to it has to follow.
import server/saved_state
import server/store
import ./follows { Follows }
import ./highlights { Highlights }
import ./inboxes { Inboxes }
import ./members { Members }
import ./messages { Messages }
import ./rooms { Rooms }
import ./teams { Teams }

pub type State {
  pub members: Members = Members(),
  pub teams: Teams = Teams(),
  pub rooms: Rooms = Rooms(),
  pub messages: Messages = Messages(),
  pub follows: Follows = Follows(),
  pub highlights: Highlights = Highlights(),
  pub inboxes: Inboxes = Inboxes(),
}

pub State is store.Tables

pub const database = saved_state.Database<State>.new()

pub State is saved_state.Stored {
  fn rules(_before: State, _after: State, edit _tx: saved_state.Tx) {}
}
