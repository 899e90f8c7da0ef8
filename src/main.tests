// These tests run the real main on a simulated network, disk and clock.
import server/scenarios { send_sigterm, set_disk_fault, write_bytes }

with scenarios

fn with_server(scenario: fn()) {
  scenarios.run(main, settings: ["--listen", "127.0.0.1:8090"], scenario)
}

// Sends a line on the named connection, which stays open, and returns all that has arrived on it.
fn send(client: Str, line: Str) -> Text { write_bytes(client, "{line}\n", 1s).bytes().utf8_lossy() }

fn receive(client: Str) -> Text { write_bytes(client, "", 1s).bytes().utf8_lossy() }

test "each new doorstep has a code of its own" {
  with_server(() => {
    first = send("Mina", "new Mina")
    expect first.contains("Friends can join you with: join ")
    expect send("Ravi", "new Ravi") != first
  })
}

test "a player is told when a command couldn't be saved" {
  with_server(() => {
    set_disk_fault(:full)
    expect send("Mina", "new Mina").contains("couldn't be saved")
  })
}

test "a shutdown says goodbye to an idle client" {
  with_server(() => {
    _ = send("Mina", "new Mina")
    send_sigterm()
    expect receive("Mina").contains("The server is closing.")
  })
}
