// Handles one connection. A command is answered only once its change is safely on disk.
import codec
import error
import net
import server/listener
import server/rate
import server/rules
import server/saved_state
import ./doorstep { Command }
import ./protocol
import ./refusal { Refusal }
import ./state { database, State, Visitor }
import ./view

const max_line_size = 2_048
const max_knocks = 20  // How many lines a client may send without taking a seat.
const new_doorsteps = rate.Rate { name: "new doorsteps", n: 60, per: 1h }  // for each address

pub const options: listener.Options = listener.Options {
  idle_timeout: 10m,
  shutdown_timeout: 4s,
  files_per_connection: 0,
  memory_per_connection: 64 << 10,
}

pub fn handle_connection(edit connection: listener.Connection) {
  connection.send("{view.greeting}\n")
  welcome = wait_for_seat(edit connection) else return
  presence = Presence { visitor: welcome.visitor }
  connection.send(take welcome.text)  // With missed notes, it's too large to keep for the visit.

  // A player may sit and listen for as long as they like. TCP keepalive drops a dead connection.
  connection.idle_timeout = forever
  var visitor = copy welcome.visitor
  play(edit connection, edit visitor)
  presence.cancel_cleanup()  // They have quit, or the seat is no longer theirs.
}

// However a connection is cut off, even by a panic, its player is then away.
unique type Presence { visitor: Visitor } cleanup drop_out(visitor)

// A shutdown leaves every morning as it is, to be taken up again after the restart.
fn drop_out(visitor: Visitor) {
  if listener.is_draining() { return }

  // If this can't be saved, there's nobody to tell, and the others see a player who has gone quiet.
  _ = act(visitor, :leave) catch _ {}
}

// ## At the gate

// The text is left for the caller to send, since sending can fail once the seat is taken.
data Welcome { visitor: Visitor, text: Text }

type KnockOutcome = seated(Welcome) | ask_again | hang_up

fn wait_for_seat(edit connection: listener.Connection) -> Welcome? {
  for _ in 0..max_knocks {
    connection.mark_idle()
    line = connection.read_line(max_line_size)
    outcome = answer_knock(edit connection, line) catch Refusal(reason) {
      connection.send("{reason.message()}\n")
      if reason is :wrong_key { KnockOutcome.hang_up } else { KnockOutcome.ask_again }
    }

    match outcome {
      :seated(welcome) => return welcome
      :ask_again => {}
      :hang_up => return none
    }
  }

  connection.send("Connect again when you're ready to sit down.\n")
  none
}

fn answer_knock(edit connection: listener.Connection, line: [u8]) -> KnockOutcome {
  match protocol.parse_knock(decode(line)) {
    :open(name) => {
      if not rate.spend(new_doorsteps, "{connection.source()}", 1) {
        fail Refusal.too_many_doorsteps
      }

      key = new_key()
      with_key(sit_down((state, tx) => state.open_doorstep(name, key, tx.now)), key)
    }
    :join(code, name, replacing) => {
      key = new_key()
      with_key(sit_down((state, tx) => state.join(code, name, key, tx.now, replacing)), key)
    }
    :come_back(code, key) => :seated(sit_down((state, tx) => state.come_back(code, key, tx.now)))
    :help => {
      connection.send("{view.greeting}\n")
      :ask_again
    }
    :quit => :hang_up
  }
}

fn new_key() -> Text { codec.hex(Random.bytes(16)) }

// The change that seats a player also hands over their missed notes, so only one connection gets
// them.
fn sit_down(take_seat: saved_state.Edit<State, Visitor, Refusal>) -> Welcome {
  change((state, tx) => {
    visitor = take_seat(edit state, edit tx)
    Welcome { visitor, text: view.missed(state.hand_over_missed(visitor)) }
  })
}

fn with_key(welcome: Welcome, key: Str) -> KnockOutcome {
  code = welcome.visitor.code
  :seated(Welcome {
    ..welcome,
    text: "{view.key_card(code, key)}\n{view.invitation(code)}\n{welcome.text}",
  })
}

// ## On the doorstep

fn play(edit connection: listener.Connection, edit visitor: Visitor) {
  var is_mid_long_line = false
  loop {
    has_quit = converse(
      edit connection,
      edit visitor,
      edit is_mid_long_line,
    ) catch Refusal(reason) {
      connection.send("{reason.message()}\n")
      reason is :seat_taken_over | :seat_freed(_) | :swept
    }

    if has_quit { return }
  }
}

// Sends any news, and answers the player's next line unless more news comes first. Returns whether
// the player has quit.
fn converse(
  edit connection: listener.Connection,
  edit visitor: Visitor,
  edit is_mid_long_line: Bool,
) -> Bool {
  connection.send(database.state().catch_up(edit visitor))
  line = next_line(edit connection, visitor, edit is_mid_long_line) else return false
  match protocol.parse_request(decode(line)) {
    :command(command) => connection.send(act(visitor, command))
    :look => connection.send("{database.state().look(visitor)}\n")
    :notes => connection.send("{database.state().notes(visitor)}\n")
    :help => connection.send("{view.help}\n{view.invitation(visitor.code)}\n")
    :quit => {
      _ = act(visitor, :leave)
      connection.send("Mind the ants on your way in.\n")
      return true
    }
  }

  false
}

// A line that's too long is dropped a piece at a time, so that news isn't kept waiting for its end.
fn next_line(
  edit connection: listener.Connection,
  visitor: Visitor,
  edit is_mid_long_line: Bool,
) -> List<u8>? {
  news = database.watch(state => state.has_news_for(visitor)) catch _ {
    fail listener.EndReason.aborted
  }

  connection.mark_idle()
  line = connection.read_line_or(max_line_size, news.key, () => news.is_due()) catch :too_long {
    connection.skip(max_line_size)
    is_mid_long_line = true
    return none
  }

  if line is none or not is_mid_long_line { return line }
  is_mid_long_line = false
  fail Refusal.bad_line
}

fn decode(line: [u8]) -> Str { line.utf8() else fail Refusal.bad_line }

// ## Saving

fn act(visitor: Visitor, command: Command) -> Text {
  change((state, tx) => state.act(visitor, command, tx.now))
}

// Runs `apply` on a draft of the State, and waits until its edits are on disk. If it fails, they're
// discarded.
fn change<T: Copy + Owned>(apply: saved_state.Edit<State, T, Refusal>) -> T {
  database.change(
    rules.no_caller(),
    (state, tx) => apply(edit state, edit tx),
  ) catch error.Error(failure) {
    Log.line("can't save a change: {failure}")
    fail if failure.had_no_effect() { Refusal.not_saved } else { Refusal.maybe_saved }
  }
}

pub fn send_goodbye(socket: net.Conn, reason: listener.EndReason) {
  match reason {
    :full => _ = Net.write(socket, "The street is crowded. Try again in a while.\n")
    :draining => _ = Net.write(socket, "The server is closing. Your doorstep is saved.\n")
    :idle => _ = Net.write(socket, "Connect again when you're ready to sit down.\n")
    :too_long => _ = Net.write(socket, "That line is too long.\n")
    :stopped(_) | :closed | :aborted => {}
  }
}
