// The stored data, and the rules that every change to it has to follow.
import server/saved_state
import server/store
import ./follows { Follows }
import ./highlights { Highlights }
import ./inboxes { Inboxes }
import ./members { Members }
import ./messages { Messages }
import ./rooms { Rooms }
import ./teams { Teams }
import ./unreads { Unreads }

pub type State {
  pub members: Members = Members(),
  pub teams: Teams = Teams(),
  pub rooms: Rooms = Rooms(),
  pub messages: Messages = Messages(),
  pub follows: Follows = Follows(),
  pub highlights: Highlights = Highlights(),
  pub unreads: Unreads = Unreads(),
  pub inboxes: Inboxes = Inboxes(),
}

pub State is store.Tables

pub const database = saved_state.Database<State>.new()

pub State is saved_state.Stored {
  // This runs after every change, and nothing is saved if a rule is broken.
  fn rules(before: State, after: State, edit tx: saved_state.Tx) {
    highlights_stay = after.highlights.rows.all_old_rows(before.highlights.rows, _ => false)
    tx.guard_rule("a highlight is never forgotten", highlights_stay)

    rooms_stay = after.rooms.rows.all_changes(
      before.rooms.rows,
      (_, was, now) => was is none or was?.visibility == now?.visibility,
    )
    tx.guard_rule("a room is never removed, made public or made private", rooms_stay)
  }
}
