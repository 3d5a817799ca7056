// TOKENS=name:token,… chat --listen HOST:PORT [--data DIR] [--returning NAME,…]
//
// A chat server that interrupts only the people concerned. README.md describes its protocol.
import cli
import net
import settings
import system
import tasks
import server/config
import server/listener
import server/rules
import server/saved_state
import server/saved_state_disk
import ./members { max_members }
import ./names { Name }
import ./pairs

// Nothing calls privacy. It's imported so that proving this program proves its claims too.
import ./privacy
import ./state { database }
import ./talk

data Options is cli.Cli {
  listen: net.Address,    // where members connect
  data: cli.File?,        // the folder that holds the chat (data by default)
  returning: List<Text>,  // former members who are the same people as before, with commas between
}

// The slips come first, since the library's own refusals don't say which pair is wrong.
fn read_tokens() -> config.Tokens {
  if settings.secret("TOKENS") is some(setting) and pairs.slip_in(setting) is some(slip) {
    fail config.exit_error(2, slip.describe())
  }

  config.tokens_from_env("TOKENS")
}

fn member_names(tokens: config.Tokens) -> List<Name> {
  names = Set.of(tokens.names())
  if names.size > max_members {
    fail config.exit_error(2, "TOKENS has more than {max_members} members")
  }

  // A bad name isn't logged, since it may be a token that was written in the wrong place.
  bad_name_message: LogLine = "TOKENS has a bad name. Write name:token, with names such as ann-lee2"
  names.map(name => Name.of(name) else fail config.exit_error(2, bad_name_message))
}

fn check_members(names: [Name], returning: [Text]) {
  database.state().members.check_confirmed(names, returning) catch former {
    fail config.exit_error(2, describe_unconfirmed(former.names))
  }

  // People and teams are mentioned in the same way, so they can't share a name.
  if names.first_where(name => database.state().teams.rows.has(name)) is some(name) {
    fail config.exit_error(2, "TOKENS has a member with a team's name: {name}")
  }
}

// The names are added one at a time, since the log cuts a long text short.
fn describe_unconfirmed(names: [Name]) -> LogLine {
  var message: LogLine = "TOKENS has the name of a former member:"
  for name in names { message.add(" {name}") }

  message.add(". Choose another name for a newcomer, or confirm that it's the same person with ")
  message.add("--returning NAME, or --returning NAME,NAME for several")
  message
}

fn admit_members(names: [Name], returning: [Text]) {
  database.change(rules.no_caller(), (state, tx) => {
    tx.allow_when_full()
    state.members.set_current(names, returning) catch _ { panic("main has checked the members") }
  }) catch failure {
    Log.line("error: {failure}")
    tasks.quit(failure.exit_code())
  }
}

// The members change once the port is open, and before the first connection is accepted. So a start
// that can't listen makes nobody a former member, and confirms nobody.
fn run_listener(address: net.Address, tokens: config.Tokens, names: [Name], returning: [Text]) {
  has_listened = listener.serve(
    address.host,
    address.port,
    talk.options,
    port => {
      admit_members(names, returning)
      Console.line("listening on {address.line_with_port(port)}")
    },
    connection => talk.handle_connection(edit connection, tokens),
    talk.send_goodbye,
  )
  if not has_listened { tasks.quit(1) }
}

// The exit code is 2 for a bad setting, 3 if the data is in use, 4 if it's damaged, and 1 for any
// other failure.
fn main() {
  system.private_file_modes()  // so that this machine's other users can't read the chat
  options = cli.read<Options>("chat")
  tokens = read_tokens()
  names = member_names(tokens)
  returning = options.returning.flat_map(list => list.split(',').map(name => copy name))
  data: Path = options.data?.path() else "data"

  // `seen` and `unfollow` are each one change, however many unread messages they clear.
  store_options = saved_state.Options { max_change_bytes: system.no_limit }
  with saved_state.Store = saved_state_disk.open_in(database, data, store_options) {
    database.upkeep().run(() => {
      check_members(names, returning)
      run_listener(options.listen, tokens, names, returning)
    })
  }
}
