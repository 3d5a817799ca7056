// Handles one connection. A write gets its reply only once it's on disk, and a read sees only
// what's on disk.
import error
import net
import server/auth_throttle
import server/config
import server/listener
import server/rules
import server/saved_state
import server/store
import ./commands
import ./delivery
import ./inboxes { Cursor, Inboxes }
import ./lines
import ./names { Name }
import ./protocol
import ./queries
import ./refusal { Refusal }
import ./state { database }

const max_line_size = 4_096
const batch_size = 16  // How many notices a connection holds in memory at once.

pub const options: listener.Options = listener.Options {
  idle_timeout: 30s,
  read_timeout: 30s,
  shutdown_timeout: 4s,
  files_per_connection: 0,
}

spec fn is_signed_in(member: Name) -> Bool {
  any auth_throttle.verify_token_text(_, _, _) returned verdict {
    verdict is :valid(name) and name == member
  }
}

pub fn handle_connection(edit connection: listener.Connection, tokens: config.Tokens) {
  // Everything that a connection writes, asks or is sent is as the member whose token it gave.
  claim before commands.run(_, sender, _, _) { is_signed_in(sender) }
  claim before queries.run(_, reader, _) { is_signed_in(reader) }
  claim before delivery.output_at(_, cursor, _) { is_signed_in(cursor.member) }

  // It only makes these edits by signing in, or through `commands.run`, which keeps the rules.
  claim never uses store.Table.put except [commands.run, Inboxes.open, saved_state.Store]
  claim never uses store.Table.insert except [commands.run, saved_state.Store]
  claim never uses store.Table.update except [commands.run, saved_state.Store]
  claim never uses store.Table.remove except [commands.run, saved_state.Store]

  connection.mark_idle()
  token_line = connection.read_line(max_line_size)
  token = protocol.parse_login(token_line) else return connection.send("bye login_first\n")
  member = match auth_throttle.verify_token_text(connection.socket, token, tokens) {
    :valid(name) => Name.of(name) else panic("main has checked the members' names")
    :invalid => return connection.send("bye bad_token\n")
    :try_later => return connection.send("bye try_later\n")
  }

  serve_member(edit connection, member) catch error.Error(failure) {
    Log.line("the store failed: {failure}")
    connection.send("bye down\n")
  }
}

fn serve_member(edit connection: listener.Connection, member: Name) {
  var cursor = database.change(rules.no_caller(), (state, tx) => {
    tx.allow_when_full()
    state.inboxes.open(member)
  })

  connection.send("ok {member}\n")
  connection.idle_timeout = forever  // A member may only listen. TCP keepalive drops a dead one.
  loop {
    connection.mark_idle()  // A shutdown doesn't wait for a connection that is between requests.
    news = database.watch(state => state.inboxes.has_news(cursor))
    line = connection.read_line_or(max_line_size, news.key, () => news.is_due())
    reply = match line {
      some(request) => "{respond(member, request)}\n"
      none => ""
    }

    // The reply comes after the notices, so that none from a thread follows the "ok" for leaving
    // it.
    is_current = send_notices(edit connection, edit cursor)
    connection.send(reply)
    if not is_current { return connection.send("bye replaced\n") }
  }
}

// Sends all of the notices that are waiting now. Returns false if another connection has taken
// over.
fn send_notices(edit connection: listener.Connection, edit cursor: Cursor) -> Bool {
  for _ in 0..database.state().inboxes.backlog(cursor).ceil_div(batch_size) {
    output = store.read_state(
      database.state(),
      state => delivery.output_at(state, cursor, batch_size),
    ) else return false

    cursor = output.next
    connection.send(output.text)
  }

  not database.state().inboxes.is_replaced(cursor)
}

// Fails only if a write may or may not have been saved.
fn respond(member: Name, line: [u8]) -> Text {
  run_request(member, line) catch e {
    match e {
      Refusal(reason) => "error {reason.name}"
      error.Error(failure) => {
        if not failure.had_no_effect() { fail failure }
        Log.line("the store refused a request: {failure}")
        "error {Refusal.try_later.name}"
      }
    }
  }
}

fn run_request(member: Name, line: [u8]) -> Text {
  match protocol.parse(line) {
    :query(query) => store.read_state(database.state(), state => queries.run(state, member, query))
    :command(command) => lines.describe_receipt(
      database.change(
        rules.no_caller(),
        (state, tx) => commands.run(edit state, member, command, tx.now),
      )
    )
  }
}

pub fn send_goodbye(socket: net.Conn, reason: listener.EndReason) {
  match reason {
    :full => _ = Net.write(socket, "bye full\n")
    :idle => _ = Net.write(socket, "bye idle\n")
    :too_long => _ = Net.write(socket, "bye too_long\n")
    :draining => _ = Net.write(socket, "bye shutdown\n")
    :stopped(_) | :closed | :aborted => {}
  }
}
