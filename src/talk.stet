// Handles one connection. A command is answered only once its change is safely on disk.
import error
import net
import tasks
import server/listener
import server/rules
import ./protocol
import ./refusal { Refusal }
import ./state { database }

const max_line_size = 2_048

pub const options: listener.Options = listener.Options {
  idle_timeout: 10m,
  shutdown_timeout: 4s,
  files_per_connection: 0,
}

pub fn handle_connection(edit connection: listener.Connection) {
  loop {
    connection.mark_idle()
    line = connection.read_line(max_line_size).utf8_lossy()
    reply = answer_knock(line) catch e {
      match e {
        Refusal(reason) => reason.message()
        error.Error(failure) => explain_failure(failure)
      }
    }

    connection.send("{reply}\n")
  }
}

fn answer_knock(line: Str) -> Text {
  match protocol.parse_knock(line) {
    :open(name) => {
      code = database.change(rules.no_caller(), (state, _) => state.open_doorstep(name))
      "Friends can join you with: join {code} NAME"
    }
  }
}

fn explain_failure(failure: error.Error) -> Text {
  Log.line("can't save a change: {failure}")
  if failure.had_no_effect() {
    "That couldn't be saved, so nothing has changed. Try again in a while."
  } else {
    "The server had trouble saving that, and it may not have been kept."
  }
}

pub fn send_goodbye(socket: net.Conn, reason: listener.EndReason) {
  match reason {
    :full => _ = Net.write(socket, "The street is crowded. Try again in a while.\n")
    :draining => _ = Net.write(socket, "The server is closing. Your doorstep is saved.\n")
    :idle | :too_long | :stopped(_) | :closed | :aborted => {}
  }
}
