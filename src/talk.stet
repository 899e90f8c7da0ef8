// Handles one connection. A command is answered only once its change is safely on disk.
import error
import net
import server/listener
import server/rate
import server/rules
import server/saved_state
import ./protocol
import ./refusal { Refusal }
import ./state { database, State, Visitor }
import ./view

const max_line_size = 2_048
const max_knocks = 20  // How many lines a client may send without taking a seat.
const new_doorsteps = rate.Rate { name: "new doorsteps", n: 60, per: 1h }  // for each address

pub const options: listener.Options = listener.Options {
  idle_timeout: 10m,
  shutdown_timeout: 4s,
  files_per_connection: 0,
  memory_per_connection: 64 << 10,
}

pub fn handle_connection(edit connection: listener.Connection) {
  connection.send("{view.greeting}\n")
  var visitor = admit(edit connection) else return

  // A player may sit and listen for as long as they like. TCP keepalive drops a dead connection.
  connection.idle_timeout = forever
  play(edit connection, edit visitor)
}

// ## At the gate

fn admit(edit connection: listener.Connection) -> Visitor? {
  for _ in 0..max_knocks {
    connection.mark_idle()
    line = connection.read_line(max_line_size)
    visitor = answer_knock(edit connection, line) catch Refusal(reason) {
      connection.send("{reason.message()}\n")
      continue
    }

    if visitor is not none { return visitor }
  }

  connection.send("Connect again when you're ready to sit down.\n")
  none
}

fn answer_knock(edit connection: listener.Connection, line: [u8]) -> Visitor? {
  visitor = match protocol.parse_knock(decode(line)) {
    :open(name) => {
      if not rate.spend(new_doorsteps, "{connection.source()}", 1) {
        fail Refusal.too_many_doorsteps
      }

      change((state, _) => state.open_doorstep(name))
    }
    :join(code, name) => change((state, _) => state.join(code, name))
    :help => {
      connection.send("{view.greeting}\n")
      return none
    }
  }

  connection.send("{view.invitation(visitor.code)}\n{database.state().look(visitor)}\n")
  visitor
}

// ## On the doorstep

fn play(edit connection: listener.Connection, edit visitor: Visitor) {
  loop {
    connection.send(database.state().catch_up(edit visitor))
    respond(edit connection, visitor) catch Refusal(reason) {
      connection.send("{reason.message()}\n")
    }
  }
}

// Answers the player's next line, or returns early if there's news.
fn respond(edit connection: listener.Connection, visitor: Visitor) {
  line = next_line(edit connection, visitor) else return
  match protocol.parse_request(decode(line)) {
    :command(command) => change((state, _) => state.act(visitor, command))
    :look => connection.send("{database.state().look(visitor)}\n")
    :help => connection.send("{view.help}\n{view.invitation(visitor.code)}\n")
  }
}

fn next_line(edit connection: listener.Connection, visitor: Visitor) -> List<u8>? {
  news = database.watch(state => state.has_news_for(visitor)) catch _ {
    fail listener.EndReason.aborted
  }

  connection.mark_idle()
  connection.read_line_or(max_line_size, news.key, () => news.is_due()) catch :too_long {
    connection.skip_line()
    fail Refusal.bad_line
  }
}

fn decode(line: [u8]) -> Str { line.utf8() else fail Refusal.bad_line }

// ## Saving

// Runs `apply` on a draft of the State, and waits until its edits are on disk. If it fails, they're
// discarded.
fn change<T: Copy + Owned>(apply: saved_state.Edit<State, T, Refusal>) -> T {
  database.change(
    rules.no_caller(),
    (state, tx) => apply(edit state, edit tx),
  ) catch error.Error(failure) {
    Log.line("can't save a change: {failure}")
    fail if failure.had_no_effect() { Refusal.not_saved } else { Refusal.maybe_saved }
  }
}

pub fn send_goodbye(socket: net.Conn, reason: listener.EndReason) {
  match reason {
    :full => _ = Net.write(socket, "The street is crowded. Try again in a while.\n")
    :draining => _ = Net.write(socket, "The server is closing. Your doorstep is saved.\n")
    :idle | :too_long | :stopped(_) | :closed | :aborted => {}
  }
}
