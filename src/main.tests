// These tests run the real main on a simulated network, disk and clock.
import clock { FakeRandom }
import tasks
import unicode
import ./doorstep { Stage }
import ./grid { Dot }
import ./kolam { Kolam }
import ./puzzle
import ./view
import server/scenarios {
  close, kill, power_loss, send_sigterm, set_disk_fault, start, wait, write_bytes,
  write_bytes_until,
}

with scenarios

// ## The server and its connections

fn with_server(scenario: fn()) {
  scenarios.run(main, settings: ["--listen", "127.0.0.1:8090"], scenario)
}

fn main_with_fixed_luck() -> u8 {
  with Random = FakeRandom.new() { main() }
}

fn with_fixed_luck(scenario: fn()) {
  scenarios.run(main_with_fixed_luck, settings: ["--listen", "127.0.0.1:8090"], scenario)
}

type Stop = sigterm | kill | power_loss

// Closes those connections too, so that their names can be used for new ones.
fn restart(connected: [Text], stop: Stop = :sigterm) {
  match stop {
    :sigterm => send_sigterm()
    :kill => kill()
    :power_loss => power_loss()
  }

  start([])
  for name in connected { close(name) }
}

// Sends a line on the named connection, which stays open, and returns all that has arrived on it.
fn send(client: Str, line: Str) -> Text { write_bytes(client, "{line}\n", 1s).bytes().utf8_lossy() }

fn receive(client: Str) -> Text { write_bytes(client, "", 1s).bytes().utf8_lossy() }

// For a simulation, whose delays can outlast the short pause that ends a reply to `send`.
fn send_and_linger(client: Str, line: Str) -> Text {
  write_bytes_until(client, "{line}\n", 3s, _ => false).bytes().utf8_lossy()
}

// Returns the word that follows `label` in the text.
fn word_after(text: Str, label: Str) -> Text {
  rest = text.cut_text(label).1 else panic("{label} isn't in: {text}")
  rest.words().first() else panic("nothing follows {label}")
}

// ## Seating players

const trio: List<Text> = ["Mina", "Ravi", "Tom"]
const quartet: List<Text> = trio + ["Zoe"]

fn open_doorstep(name: Str) -> Text { word_after(send(name, "new {name}"), "with: join ") }

// Returns the line that the player was told to keep.
fn way_back(welcome: Str) -> Text {
  welcome.lines().last_where(line => line.starts_with("  return ") and not line.contains("CODE"))
    else panic("no key is in: {welcome}")
}

fn code_in(way_back: Str) -> Text { word_after(way_back, "return ") }

// Seats three players who each name a place, and returns their ways back.
fn gather() -> List<Text> {
  var welcomes: List<Text> = [send("Mina", "new Mina")]
  code = word_after(welcomes[0], "with: join ")
  for name in trio[1..] { welcomes.push(send(name, "join {code} {name}")) }
  for name in trio { _ = send(name, "place {name}'s Gate") }
  welcomes.map(welcome => way_back(welcome))
}

// Seats the trio and Zoe, and returns their ways back. Nobody has anything left to read.
fn gather_with_zoe() -> List<Text> {
  var ways_back = gather()
  ways_back.push(way_back(send("Zoe", "join {code_in(ways_back[0])} Zoe")))
  _ = send("Zoe", "place Ferry Steps")
  for name in trio { _ = receive(name) }
  ways_back
}

// Seats three more players on that doorstep, who each name a place.
fn seat_latecomers(code: Str) -> List<Text> {
  names: List<Text> = ["Asha", "Ben", "Cleo"]
  for name in names {
    expect not send(name, "join {code} {name}").contains("Still writing")
    _ = send(name, "place Ferry Steps")
  }

  names
}

// Uses all eight seats, and frees Zoe's. Returns the doorstep's code.
fn fill_doorstep_and_free_zoe() -> Text {
  code = open_doorstep("Mina")
  for i in 0..6 { _ = send("p{i}", "join {code} P{i}") }
  _ = send("first", "join {code} Zoe\nfree Zoe")
  code
}

fn quit(name: Str) {
  _ = send(name, "quit")
  close(name)
  for other in trio.filter(other => other != name) { _ = receive(other) }
}

// ## Playing their mornings

// Each player writes a note that has their name in it. Nobody has anything left to read.
fn start_and_write(players: [Text]) {
  _ = send("Mina", "start")
  for name in players { _ = send(name, "write {name} thinks the world of you.") }
  for name in players { _ = receive(name) }
}

fn gather_and_write() -> List<Text> {
  ways_back = gather()
  start_and_write(trio)
  ways_back
}

fn whose_turn(players: [Text]) -> Text? {
  players.first_where(name => send(name, "look").ends_with("as in: bend b2 c2\n"))
}

// Plays the rest of a morning's turns on one gap, which leaves the pattern as it began. Returns all
// that each player was sent in reply.
fn dawdle(players: [Text]) -> List<Text> {
  var heard = List.filled(players.size, Text(""))
  for _ in 0..3 {
    for i, name in players { heard[i].add(send(name, "bend b2 c2")) }
  }

  heard
}

// The trio start a morning, write, and bend gap after gap until dawn.
fn play_blindly() {
  _ = send("Mina", "start")
  for name in trio { _ = send(name, "write Be well.") }
  for gap in [
    "b2 c2", "b2 b3", "c2 c3", "b3 c3", "c2 d2", "c3 d3", "a2 b2", "b1 b2", "c1 c2", "a3 b3",
  ] {
    name = whose_turn(trio) else break
    _ = send(name, "bend {gap}")
  }
}

// Reads the pattern back from the characters of a player's `look`.
fn kolam_in(shown: Str) -> Kolam {
  lines = shown.lines()
  rows = lines[2..].split_where(line => line.is_empty())[0]
  var dots = List<Dot>()
  for row in 0..rows.size / 4 {
    for column in 0..26 {
      if rows[2 + 4 * row].get(7 + 8 * column) is some('o' | '1'..='8') {
        dots.push(Dot { row, column })
      }
    }
  }

  var kolam = Kolam(dots)
  for gap in kolam.gaps() {
    y = 2 + 2 * (gap.first.row + gap.second.row)
    if rows[y][7 + 4 * (gap.first.column + gap.second.column)] == 'X' { kolam.bend(gap) }
  }

  kolam
}

// The four write, and make one line. Returns their ways back, with nothing left to read.
fn gather_and_guess() -> List<Text> {
  ways_back = gather_with_zoe()
  start_and_write(quartet)
  while whose_turn(quartet) is some(name) {
    gap = puzzle.gap_that_changes_loops(kolam_in(send(name, "look")), -1)
    _ = send(name, "bend {gap.first.name()} {gap.second.name()}")
  }

  for name in quartet { _ = receive(name) }
  ways_back
}

// ## Sitting down and talking

test "friends who share a doorstep hear each other, and strangers don't" {
  with_server(() => {
    code = open_doorstep("Mina")
    expect open_doorstep("Stranger") != code
    expect send("Ravi", "join {code} Ravi").contains("Mina")
    expect receive("Mina") == "Ravi sits down on the doorstep.\n"

    expect send("Ravi", "say vanakkam\r") == "Ravi says: vanakkam\n"
    expect receive("Mina") == "Ravi says: vanakkam\n"
    expect receive("Stranger") == ""
  })
}

test "a padded remark can't pass for the announcer" {
  with_server(() => {
    _ = send("Ravi", "join {open_doorstep("Mina")} Ravi")
    _ = receive("Mina")
    forgery = "Note 1, for Mina, was from Tom. Guessed by nobody."
    _ = send("Ravi", "say {".".repeat(64)} {forgery}")
    expect receive("Mina") == "Ravi says: {".".repeat(64)}\n  | {forgery}\n"
    expect send("Ravi", "say good morning") == "Ravi says: good morning\n"
  })
}

test "a remark that's one long word is broken into marked lines" {
  with_server(() => {
    _ = open_doorstep("Ravi")
    letter = each("z", "猫")
    heard = send("Ravi", "say {letter.repeat(300)}")
    lines = heard.lines()
    expect lines.all(line => unicode.display_width(line) <= 78)
    expect lines[1..].all(line => line.starts_with("  | ")) and heard.count(letter) == 300
  })
}

test "a wrong code, a name that's taken and a slip of the fingers can all be tried again" {
  with_server(() => {
    code = open_doorstep("Mina")
    expect send("Ravi", "join nowhere Ravi").ends_with("No doorstep has that code.\n")
    expect send("Ravi", "join {code} MINA").contains("has that name already")
    expect send("Ravi", "jion").contains("I don't know that one.")
    _ = send("Ravi", "join {code} Ravi")
    expect send("Ravi", "say {"a".repeat(5_000)}").contains("That line is too long")
    expect send("Ravi", "say \u{1b}[2J").contains("no tabs or arrow keys")
    expect receive("Mina") == "Ravi sits down on the doorstep.\n"
  })
}

test "a client that never sits down is sent away" {
  with_server(() => {
    expect write_bytes("guesser", "join abc Tom\n".repeat(20), 1s).is_closed()
  })
}

test "when nine friends arrive at once, eight get a seat" {
  with_server(() => {
    code = open_doorstep("Mina")
    replies =
      simulate(only: [], () => tasks.map_index(8, i => send_and_linger("p{i}", "join {code} P{i}")))
    expect replies.count(reply => reply.contains("Friends can join you")) == 7
    expect replies.count(reply => reply.contains("already has 8 players")) == 1
  })
}

const keep_this_line = "Keep this line to yourself. It's your way back to this seat:"

test "a new player is told to keep their key" {
  with_server(() => {
    welcome = send("Mina", "new Mina")
    expect welcome.contains("\n{keep_this_line}\n{way_back(welcome)}\n")
  })
}

test "a player who quits or is cut off can come back, but only with their own key" {
  with_server(() => {
    code = open_doorstep("Mina")
    ravi = way_back(send("Ravi", "join {code} Ravi"))
    _ = receive("Mina")
    if each(true, false) { expect write_bytes("Ravi", "quit\n", 1s).is_closed() }
    close("Ravi")
    expect receive("Mina") == "Ravi steps indoors.\n"
    expect send("Mina", "look").contains("Ravi (away)")

    reply = write_bytes("thief", "return {code} {"0".repeat(32)}\n", 1s)
    expect reply.bytes().ends_with("That key doesn't fit.\n") and reply.is_closed()
    _ = send("Ravi", ravi)
    expect receive("Mina") == "Ravi is back.\n"
    expect send("Ravi", "say hello") == "Ravi says: hello\n"
  })
}

test "a friend who's cut off before their welcome isn't waited for" {
  with_server(() => {
    code = open_doorstep("Mina")
    _ = simulate(only: [:cancel], () => send_and_linger("Ravi", "join {code} Ravi"))
    close("Ravi")
    wait(10s)
    expect not send("Mina", "look").contains("  Ravi\n")
  })
}

test "wherever a visit is cut off, its player is then away" {
  set_time_limit(120s)
  with_server(() => {
    code = open_doorstep("Mina")
    var knock = "join {code} Ravi"
    if each(false, true) {
      knock = way_back(send("earlier", knock))
      close("earlier")
    }

    simulate(only: [:cancel], () => {
      for line in [knock, "place Home", "look", "jump", "x".repeat(3_000), each("help", "quit")] {
        if write_bytes_until("Ravi", "{line}\n", 3s, _ => false).is_closed() { break }
      }
    })

    close("Ravi")
    wait(10s)
    _ = receive("Mina")
    roll_call = send("Mina", "look")
    expect roll_call.count("Ravi") == roll_call.count("Ravi (away)")
  })
}

test "a second connection takes a seat over, and the first one's end doesn't empty it" {
  with_server(() => {
    _ = send("second", way_back(send("first", "new Mina")))
    reply = write_bytes("first", "", 1s)
    expect reply.bytes().contains("from another connection") and reply.is_closed()
    close("first")
    expect not send("second", "look").contains("away")
  })
}

test "a key closes its earlier connection, even partway through a line that's too long" {
  with_server(() => {
    key = way_back(send("first", "new Mina"))
    _ = write_bytes("first", "x".repeat(3_000), 1s)
    _ = send("second", key)
    expect write_bytes("first", "", 1s).is_closed()
  })
}

test "wherever a line is broken off, its player hears the news, and then gets one answer" {
  with_server(() => {
    code = open_doorstep("Mina")
    _ = send("Ravi", "join {code} Ravi")

    // However a line that's too long is split up, none of it is taken for a command.
    size = each(8, 2_048, 2_049, 2_056, 4_104, 20_000)
    line = "{"say boo!".pad_start(size)}{each("\n", "\r\n")}"
    at = min(each(1, 2_048, 2_049, 2_050, 4_097, 20_000), line.size - 1)
    expect write_bytes("Ravi", line[..at], 1s).bytes().is_empty()
    _ = send("Mina", "say hello")
    expect receive("Ravi") == "Mina says: hello\n"

    answer = if size <= 2_048 {
      "Ravi says: boo!"
    } else {
      "That line is too long, or it isn't UTF-8."
    }

    expect send("Ravi", "{line[at..]}say bye") == "{answer}\nRavi says: bye\n"
  })
}

// ## Mornings

test "each player learns their own friend, and sees just their own ant" {
  with_server(() => {
    _ = gather()
    expect receive("Mina").ends_with("When everyone is here, type: start\n")
    expect send("Mina", "start").contains("Your secret friend is")
    friends = trio.map(name => word_after(send(name, "look"), "secret friend is ").replace(",", ""))
    expect friends == ["Ravi", "Tom", "Mina"] or friends == ["Tom", "Mina", "Ravi"]

    for name in trio { _ = send(name, "write Be well.") }
    for i, name in trio {
      _ = receive(name)
      picture = send(name, "look")
      expect picture.count("@") == 2  // in the pattern, and in its legend
      expect picture.contains("has a note for {friends[i]}")
    }
  })
}

fn benders_in(text: Str) -> List<Text> {
  text.lines().filter(line => line.contains(" makes ")).map(line => copy line.cut(' ').0)
}

test "when everyone bends at once, each bend that's made is made in turn, and all hear the same" {
  with_server(() => {
    _ = gather_and_write()
    first = trio.find_where(name => send(name, "look").contains("Your turn.")) else panic("no turn")
    replies = simulate(only: [], () => tasks.map(trio, name => send_and_linger(name, "bend b2 c2")))
    count = 3 - replies.count(reply => reply.contains("It isn't your turn."))
    expect count >= 1
    in_turn = List.filled_by(count, i => trio[(first + i) % 3])
    expect replies.all(reply => benders_in(reply) == in_turn)
    expect send("Mina", "look").contains("with {6 - count} turns until dawn")
  })
}

test "players can sit in silence for an hour, and then go on without one of them" {
  with_server(() => {
    _ = gather()
    _ = send("Mina", "start")
    for name in trio[..2] { _ = send(name, "write Be well.") }
    expect send("Mina", "skip").contains("Give them another")
    wait(1h, jumps: 10)
    expect send("Mina", "skip").contains("We go on without Tom")
    expect receive("Tom").ends_with("You were skipped. To join in, type: wake\n")
    expect send("Tom", "write Sorry, I was thinking.").starts_with("Tom is back.\nTom folds a note")
  })
}

test "turmeric shows one player their loop, once, and until the next bend" {
  with_server(() => {
    _ = gather_and_write()
    expect send("Mina", "trace").contains("#@#")
    expect send("Mina", "look").contains("#@#")
    expect receive("Ravi") == "" and not send("Ravi", "look").contains("#")
    for name in trio { _ = send(name, "bend b2 c2") }
    expect not send("Mina", "look").contains("#")
    expect send("Mina", "trace") == "You've used this morning's pinch of turmeric.\n"
  })
}

const too_few = "A morning needs three players on the doorstep.\n"

test "stranded notes stay sealed through a power cut, and ride again with tomorrow's" {
  with_server(() => {
    ways_back = gather_and_write()
    _ = dawdle(trio)
    for name in trio { expect not receive(name).contains("thinks the world") }

    restart(trio, :power_loss)
    for i, name in trio {
      expect send(name, ways_back[i])
        .ends_with(if i < 2 { too_few } else { "When everyone is here, type: start\n" })
    }

    expect send("Tom", "start").contains("morning 2")
    for name in trio { _ = send(name, "write Still true.") }
    for name in trio {
      _ = receive(name)
      expect send(name, "look").count("Your ant") == 2
    }
  })
}

test "a morning stays called off after a crash, and its one note rides again" {
  with_server(() => {
    ways_back = gather()
    _ = send("Mina", "start")
    _ = send("Mina", "write Be well.")
    for name in trio { _ = send(name, "quit") }
    _ = seat_latecomers(code_in(ways_back[0]))
    wait(2m)
    expect send("Asha", "skip").contains("Asha calls off the morning.")

    restart(trio, :kill)
    expect send("Ravi", ways_back[1]).ends_with(too_few)
    expect send("Ravi", "write Too late.") == "You have no note to write just now.\n"
    for i in [0, 2] { _ = send(trio[i], ways_back[i]) }
    expect send("Mina", "start").contains("morning 2")

    // The latecomers haven't returned since the crash, so nobody waits for them to write.
    for name in trio { _ = send(name, "write Be well, again.") }
    _ = receive("Mina")
    expect send("Mina", "look").count("Your ant") == 2
  })
}

test "when skips race a player's return, the morning is called off once, or else goes on" {
  set_time_limit(120s)
  with_server(() => {
    ways_back = gather_and_write()
    for name in trio { _ = send(name, "quit") }
    late = seat_latecomers(code_in(ways_back[0]))
    wait(2m)
    lines = late.map(name => (name, "skip")) + [("Tom again", ways_back[2])]
    replies =
      simulate(only: [], () => tasks.map(lines, ((name, line)) => send_and_linger(name, line)))

    (before, after) = replies[0].cut_text("Tom is back.")
    expect after is some(rest) and not rest.contains("calls off")
    calls = before.count("calls off the morning")
    expect calls <= 1 and replies[..3].all(reply => reply.count("calls off the morning") == calls)
    expect replies[3].contains("Your turn.") == (calls == 0)
  })
}

// Returns all that Ravi is sent over two mornings on which Mina's notes are stranded.
fn ravis_mornings(minas_note: Str) -> Text {
  var heard = ""
  with_fixed_luck(() => {
    _ = gather()
    for _ in 0..2 {
      _ = send("Mina", "start")
      for name in trio {
        reply = send(name, "write {if name == "Mina" { minas_note } else { "Be well." }}")
        if name == "Ravi" { heard.add(reply) }
      }

      for line in [
        "look", "notes", "help", "trace", "guess 1 Mina", "done", "write More.", "skip",
      ] {
        heard.add(send("Ravi", line))
      }

      heard.add(dawdle(trio)[1])
      heard.add(send("Ravi", "notes"))
    }
  })

  heard
}

test "a connection is sent the same bytes whatever another's sealed note says" {
  heard = ravis_mornings("Hi.")
  expect heard.contains("We regret the delay to 6 notes.")
  expect heard == ravis_mornings("\u{1f41c}".repeat(300))
}

test "a restart leaves the pattern, the ants and the turn as they were" {
  with_server(() => {
    ways_back = gather_and_write()
    before = trio.map(name => send(name, "look"))
    restart(trio)
    for i, name in trio { expect send(name, ways_back[i]).ends_with(before[i]) }
  })
}

test "whatever fails, a note that was announced is kept, and none is kept by halves" {
  with_server(() => {
    ways_back = gather()
    _ = send("Mina", "start")
    reply = simulate(() => send_and_linger("Mina", "write Be well."))

    is_unwritten = send_and_linger("again", ways_back[0]).contains("Your secret friend is")
    expect not (is_unwritten and reply.contains("Mina folds a note"))
    for i in 1..3 {
      _ = send_and_linger("again {i}", "{ways_back[i]}\nwrite You too.")
    }

    _ = send("again", "write Be well, again.")
    expect send("again", "look").count("Your ant") == 1
  })
}

// ## The server's limits

test "one address can only open 60 doorsteps at a time" {
  with_server(() => {
    for i in 0..60 {
      expect send("c{i}", "new Mina").contains("Friends can join you")
    }

    expect send("one more", "new Mina").contains("You've swept a lot of doorsteps.")
  })
}

test "a player is told when a command couldn't be saved" {
  with_server(() => {
    set_disk_fault(:full)
    expect send("Mina", "new Mina").contains("couldn't be saved")
  })
}

test "a shutdown says goodbye to an idle client" {
  with_server(() => {
    _ = send("Mina", "new Mina")
    send_sigterm()
    expect receive("Mina").contains("The server is closing.")
  })
}

// ## Freeing a seat

const zoe_is_free = "Zoe's seat is free.\n"

fn asks_for_zoe(name: Str) -> Text { "{name} asks to free Zoe's seat. To agree, type: free Zoe\n" }

test "two players free the seat of one who's away, and her key never fits again" {
  with_server(() => {
    ways_back = gather_with_zoe()
    expect send("Mina", "help").contains("free NAME")
    expect send("Mina", "free Zoe") == "They're still here.\n"
    expect send("Mina", "free Kit") == "Nobody on this doorstep has that name.\n"
    quit("Zoe")
    expect send("Mina", "free Zoe") == asks_for_zoe("Mina")
    expect send("Mina", "free Zoe") == "You've asked already.\n"
    for name in trio[1..] { expect receive(name) == asks_for_zoe("Mina") }
    expect send("Ravi", "free Zoe") == zoe_is_free
    expect receive("Mina") == zoe_is_free and receive("Tom") == zoe_is_free
    expect send("Mina", "look").contains("\n  Zoe (seat free), who misses Ferry Steps\n")
    expect send("Tom", "free Zoe") == "That seat is free already.\n"

    expect send("Zoe", ways_back[3]).ends_with("That key doesn't fit.\n")
    restart([], :kill)
    expect send("Zoe again", ways_back[3]).ends_with("That key doesn't fit.\n")
  })
}

test "a request lapses when its seat's player comes back, or its asker goes away" {
  with_server(() => {
    ways_back = gather_with_zoe()
    quit("Zoe")
    _ = send("Mina", "free Zoe")
    _ = send("Zoe", ways_back[3])
    quit("Zoe")
    expect send("Ravi", "free Zoe") == asks_for_zoe("Ravi")
    if each(true, false) { quit("Ravi") } else { close("Ravi") }
    _ = receive("Tom")
    expect send("Tom", "free Zoe") == asks_for_zoe("Tom")
  })
}

test "a player who frees their own seat hears so, and their connection closes" {
  with_server(() => {
    _ = gather_with_zoe()
    reply = write_bytes("Zoe", "free Zoe\nsay boo\n", 1s)
    expect reply.bytes().utf8_lossy() == zoe_is_free and reply.is_closed()
    expect receive("Mina") == zoe_is_free
  })
}

test "a skipped player whose seat is freed hears so, and their connection closes" {
  with_server(() => {
    _ = send("Zoe", "join {code_in(gather()[0])} Zoe")
    wait(2m)
    expect send("Mina", "skip").contains("We go on without Zoe")
    for name in trio[..2] { _ = send(name, "free Zoe") }
    reply = write_bytes("Zoe", "", 1s)
    expect reply.bytes().ends_with(asks_for_zoe("Mina") + zoe_is_free) and reply.is_closed()
  })
}

test "when requests race a player's return, she's either back or her seat is free, and all agree" {
  set_time_limit(120s)
  with_server(() => {
    ways_back = gather_with_zoe()
    quit("Zoe")
    lines = trio.map(name => (name, "free Zoe")) + [("Zoe", ways_back[3])]
    replies =
      simulate(only: [], () => tasks.map(lines, ((name, line)) => send_and_linger(name, line)))

    is_free = replies[3].ends_with("That key doesn't fit.\n")
    for reply in replies[..3] {
      expect reply.count(zoe_is_free) == if is_free { 1 } else { 0 }
      expect reply.contains("Zoe is back.") != is_free and reply.count("asks to free") <= 1
    }
  })
}

test "when two join under a free seat's name at once, one takes it, with a new key" {
  with_server(() => {
    old_way = gather_with_zoe()[3].trim()
    _ = send("Zoe", "free Zoe")
    knock = "join {code_in(old_way)} Zoe"
    replies = simulate(only: [], () => tasks.map_index(2, i => send_and_linger("p{i}", knock)))
    [welcome] = replies.filter(reply => not reply.contains("has that name already"))[..]
      else panic("one should get in: {replies}")
    expect receive("Mina") == "{zoe_is_free}Zoe is back.\n"
    expect send("old", old_way).ends_with("That key doesn't fit.\n")
    expect send("new", way_back(welcome)).contains("Zoe, who misses Ferry Steps")
  })
}

test "when two newcomers race a player for her free seat, just one of them gets it" {
  set_time_limit(120s)
  with_server(() => {
    code = fill_doorstep_and_free_zoe()
    names: List<Text> = ["Asha", "Cleo", "Zoe"]
    replies = simulate(
      only: [],
      () => tasks.map(names, name => send_and_linger(name, "join {code} {name} replacing Zoe")),
    )
    expect replies.count(reply => reply.contains("Friends can join you")) == 1
    expect replies.count(reply => reply.contains("already has 8 players")) == 2
  })
}

test "a newcomer to a full doorstep is given no key until they name a free seat" {
  with_server(() => {
    code = fill_doorstep_and_free_zoe()
    for name in ["Mina", "Asha"] { _ = receive(name) }
    expect send(
      "Asha",
      "join {code} Asha{each("", " replacing Mina", " replacing {"z".repeat(21)}")}",
    ) == """
      Every seat is used. Free now: Zoe.
      If one is yours, join under that name, spelt just so.
      To replace one, and empty their tin, type: join CODE NAME replacing OLDNAME

      """
    expect receive("Mina") == ""
    expect send("Asha", "join {code} Asha replacing zoe").starts_with(keep_this_line)
    expect receive("Mina").starts_with("Asha sits down in Zoe's old seat.")
  })
}

test "a player who hasn't returned since a restart can have their seat freed" {
  with_server(() => {
    ways_back = gather_with_zoe()
    restart(quartet)
    for i in 0..2 { _ = send(trio[i], ways_back[i]) }
    expect send("Zoe", "join {code_in(ways_back[0])} Zoe")
      .ends_with("return CODE KEY\nIf you've lost the key, two players can type: free NAME\n")
    expect send("Mina", "free Zoe").ends_with(asks_for_zoe("Mina"))
    expect send("Ravi", "free Zoe").ends_with(zoe_is_free)
    expect send("Mina", "free Ravi").ends_with("They're still here.\n")
    expect send("Mina", "look").contains("Zoe (seat free)")
  })
}

test "a request outlasts a restart, but not its seat's player's return after one" {
  with_server(() => {
    ways_back = gather_with_zoe()
    restart(quartet)
    _ = send("Mina", ways_back[0])
    _ = send("Mina", "free Zoe")
    has_returned = each(false, true)
    if has_returned { _ = send("Zoe", ways_back[3]) }
    restart(["Mina"])
    _ = send("Ravi", ways_back[1])
    expect send("Ravi", "free Zoe") == if has_returned { asks_for_zoe("Ravi") } else { zoe_is_free }
  })
}

// ## Coming back

test "a writer who has just returned isn't skipped, and typing wake gives him no longer" {
  with_server(() => {
    ways_back = gather()
    _ = send("Mina", "start")
    for name in trio[..2] { _ = send(name, "write Be well.") }
    if each(false, true) {
      _ = send("Tom earlier", ways_back[2])
      restart(trio)
      _ = send("Mina", ways_back[0])
    }

    wait(130s)
    _ = send("Tom again", ways_back[2])
    expect send("Mina", "skip").contains("Give them another")
    wait(100s)
    _ = send("Tom again", "wake")
    wait(20s)
    expect send("Mina", "skip").contains("We go on without Tom")
  })
}

// ## While saves are failing

const not_saved = "That couldn't be saved, so nothing has changed. Try again in a while.\n"

test "a player whose quit can't be saved is told so, and stays connected" {
  with_server(() => {
    _ = gather_with_zoe()
    _ = send("Mina", "start")
    for name in quartet { _ = send(name, "write Be well.") }
    for name in trio { _ = receive(name) }
    pattern = send("Zoe", "look")

    set_disk_fault(:full)
    expect send("Zoe", "quit") == not_saved
    expect send("Zoe", "look") == pattern
    set_disk_fault(:ok)
    wait(1m)
    reply = write_bytes("Zoe", "quit\n", 1s)
    expect reply.bytes().utf8_lossy() == "Mind the ants on your way in.\n" and reply.is_closed()
    for name in trio { expect receive(name).starts_with("Zoe steps indoors.\n") }
  })
}

test "a player who's cut off while saves fail has to be skipped" {
  with_server(() => {
    _ = gather()
    _ = send("Mina", "start")
    for name in trio[..2] { _ = send(name, "write Be well.") }
    set_disk_fault(:full)
    close("Tom")
    wait(10s)
    set_disk_fault(:ok)
    wait(2m)
    expect send("Mina", "skip").contains("We go on without Tom")
  })
}

test "a return that can't be saved doesn't put its player in the draw" {
  with_server(() => {
    ways_back = gather_with_zoe()
    restart(quartet)
    set_disk_fault(:full)
    expect send("Zoe", ways_back[3]).ends_with(not_saved)
    set_disk_fault(:ok)
    wait(1m)
    for i, name in trio { _ = send(name, ways_back[i]) }
    _ = send("Mina", "start")
    for name in trio { _ = send(name, "write Be well.") }
    expect send("Mina", "look").contains("with 6 turns until dawn")
  })
}

// Returns a player whom the game has been waiting for, if it waits for anyone.
fn stall_at(stage: Stage) -> Text {
  _ = if stage is :bending { gather_and_write() } else { gather() }
  if stage is :writing { _ = send("Mina", "start") }
  while stage is :guessing and not send("Mina", "look").contains("Who sent them?") {
    play_blindly()
  }

  wait(2m)
  for name in trio { _ = receive(name) }
  whose_turn(trio) else "Mina"
}

test "whatever a player types while saves fail, she's told so, unless there's nothing to save" {
  set_time_limit(120s)
  with_server(() => {
    player = stall_at(each(Stage.all))
    other = if player == "Tom" { "Ravi" } else { "Tom" }

    // These come from `help`, so that a new command is tried too.
    examples = view.help.lines().map(line => line.trim().cut_text("  ").0.replace("NAME", player))
    line = each(examples)
    set_disk_fault(:full, optional: true)
    first = write_bytes(player, "{line}\n", 1s)
    expect not first.is_closed() and receive(other) == ""

    set_disk_fault(:ok)
    wait(1m)
    answer = first.bytes().utf8_lossy()
    if answer == not_saved {
      expect send(player, line) != not_saved
    } else {
      expect send(player, line) == answer and receive(other) == ""
    }
  })
}

// ## Missed notes

const while_away = "While you were away, "

// Zoe's one note is written, she types `farewell`, and the others play until it's delivered.
// Returns her way back, and what she has missed.
fn miss_a_note(farewell: Str = "quit") -> (Text, Text) {
  zoe = gather_with_zoe()[3].trim()
  _ = send("Mina", "start")
  for name in quartet { _ = send(name, "write You make Mondays easier.") }
  _ = dawdle(quartet)
  _ = send("Zoe", farewell)
  close("Zoe")
  for morning in 2..50 {
    play_blindly()
    for name in trio[1..] { _ = send(name, "done") }
    rest = send("Mina", "done").cut_text("for Zoe, was from ").1 else continue
    for name in trio { _ = receive(name) }
    heading = "Morning {morning}, from {rest.cut('.').0}:"
    return (zoe, "{while_away}1 note came for you.\n{heading}\n    \"You make Mondays easier.\"\n")
  }

  panic("her note never arrived")
}

test "a missed note is shown once, just before its friend is back, whenever the server is killed" {
  with_server(() => {
    (zoe, missed) = miss_a_note()
    is_killed_first = each(false, true)
    if is_killed_first { restart([], :kill) }
    expect send("Zoe", zoe).contains("seat again\n{missed}Zoe is back.\nOn the doorstep:\n")
    if not is_killed_first {
      for name in trio { expect receive(name) == "Zoe is back.\n" }
    }

    expect send("Zoe", "notes").count("Mondays") == 1
    _ = send("Zoe", "quit")
    expect send("second", zoe).contains("seat again\nZoe is back.\n")
    restart([], :kill)
    expect send("third", zoe).contains("seat again\nZoe is back.\n")
  })
}

test "a player who takes her seat back gets her key, the invitation and then her missed note" {
  with_server(() => {
    (zoe, missed) = miss_a_note("free Zoe")
    code = code_in(zoe)
    welcome = send("Zoe", "join {code} Zoe")
    invitation = "Friends can join you with: join {code} NAME"
    expect welcome.contains(
      "{keep_this_line}\n{way_back(welcome)}\n{invitation}\n{missed}Zoe is back.\n"
    )
  })
}

test "when two connections use a key at once, just one is shown the missed note" {
  set_time_limit(120s)
  with_server(() => {
    (zoe, missed) = miss_a_note()
    replies = simulate(only: [], () => tasks.map_index(2, i => send_and_linger("p{i}", zoe)))
    expect replies.join("").count(missed) == 1
  })
}

test "whatever fails, a missed note isn't shown twice, and it stays in its tin" {
  set_time_limit(120s)
  with_server(() => {
    (zoe, missed) = miss_a_note()
    first = simulate(() => send_and_linger("Zoe", zoe))
    second = send_and_linger("again", zoe)
    expect (first + second).count(while_away) <= 1
    if first.contains("Zoe is back.") { expect first.contains(missed) }
    expect send("again", "notes").count("Mondays") == 1
  })
}

// ## Slips, and lines that are no command

const unknown = "I don't know that one. Type: help\n"

test "a client with no seat is greeted again, told how to sit down, and let go without a word" {
  with_server(() => {
    greeting = "{view.greeting}\n"
    expect receive("guest") == greeting
    for line in ["help", ""] { expect send("guest", line) == greeting }
    expect send("guest", "look") == unknown
    for line in ["new", "new Mina K"] {
      expect send("guest", line) == "Type it like this: new Mina\n"
    }

    expect send("guest", "new {"a".repeat(21)}") == "A name is one word, of up to 20 characters.\n"
    expect send("guest", "return abc") == "Type it like this: return CODE KEY\n"
    reply = write_bytes("guest", "quit\n", 1s)
    expect reply.bytes().is_empty() and reply.is_closed()
  })
}

test "a client with no seat is told why it's sent away, after twenty lines or one that's too long" {
  with_server(() => {
    for client in ["looker", "rambler"] { _ = receive(client) }
    for _ in 0..19 { expect send("looker", "look") == unknown }
    last = write_bytes("looker", "look\n", 1s)
    expect last.bytes().utf8_lossy() == "{unknown}Connect again when you're ready to sit down.\n"
    expect last.is_closed()

    long = write_bytes("rambler", "{"x".repeat(2_049)}\n", 1s)
    expect long.bytes().utf8_lossy() == "That line is too long.\n" and long.is_closed()
  })
}

test "an empty line is a look, and nobody else hears a player's slips" {
  with_server(() => {
    _ = gather_and_guess()
    expect send("Mina", "") == send("Mina", "look")
    expect send("Mina", "say") == "Type it like this: say good morning\n"
    expect send("Mina", "done now") == unknown
    reply = write_bytes("Mina", concat(["say ", [0xff], "\n"]), 1s)
    expect reply.bytes().utf8_lossy() == "That line is too long, or it isn't UTF-8.\n"
    expect not reply.is_closed() and send("Mina", "look").starts_with("Note 1, for ")
    expect receive("Ravi") == ""
  })
}

// ## Turns and guesses

// The number under which the writer's note was read out.
fn number_of_note_by(writer: Str) -> Int {
  (earlier, _) = send("Mina", "look").cut_text("\"{writer} thinks")
  earlier.count("Note ")
}

test "a player who has finished guessing is told so, and can still make a guess that counts" {
  with_server(() => {
    _ = gather_and_guess()
    expect send("Mina", "done") == "Mina has finished guessing.\n"
    expect send("Mina", "done") == "You've said so already. The others are still guessing.\n"
    expect send("Mina", "look").ends_with("\nStill guessing: Ravi, Tom and Zoe.\n")
    number = number_of_note_by("Tom")
    expect send("Mina", "guess {number} Tom")
      == "Pencilled in: note {number} is from Tom. When you've finished, type: done\n"

    for name in quartet[1..] { _ = send(name, "done") }
    expect receive("Mina")
      .lines()
      .any(
        line => line.starts_with("  Note {number}, ")
          and line.ends_with("from Tom. Guessed by Mina.")
      )
  })
}

test "the cap is shared in the order of the seats, and isn't mentioned if nobody was right" {
  with_server(() => {
    _ = gather_and_guess()
    have_guessed = each(true, false)
    if have_guessed {
      number = number_of_note_by("Zoe")
      for name in ["Tom", "Mina"] { _ = send(name, "guess {number} Zoe") }
    }

    for name in trio { _ = send(name, "done") }
    for heard in [send("Zoe", "done")] + trio.map(name => receive(name)) {
      expect heard.contains("Here is who sent what.") and heard.contains(" cap ") == have_guessed
      expect heard.contains("\nThe ticket inspector's cap goes to Mina and Tom, with 1 right.\n")
        == have_guessed
    }
  })
}

test "a newcomer to the guessing is shown every note, is waited for, and can win the cap" {
  with_server(() => {
    ways_back = gather_and_guess()
    welcome = send("Asha", "join {code_in(ways_back[0])} Asha")
    expect welcome.count("thinks the world of you.") == 4 and not welcome.contains("(yours)")
    _ = receive("Mina")
    expect send("Mina", "place Tea Stall") == "Mina names a dot: Tea Stall.\n"
    for name in quartet { _ = send(name, "done") }
    expect send("Mina", "look").ends_with("\nStill guessing: Asha.\n")

    _ = send("Asha", "guess 1 {word_after(welcome, "\n    \"")}")
    expect send("Asha", "done").contains("cap goes to Asha, with 1 right.\n")
    expect send("Mina", "look").ends_with("\nNot everyone has named a place yet.\n")
  })
}

test "when a player quits on his turn, the next is told so and shown the pattern" {
  with_server(() => {
    ways_back = gather_with_zoe()
    start_and_write(quartet)

    // The first turn is drawn, so it's passed along to Tom by players who quit and return.
    while whose_turn(quartet) is some(name) and name != "Tom" {
      quit(name)
      _ = send(name, ways_back[quartet.find(name) else panic("they're one of the four")])
    }

    _ = receive("Zoe")
    _ = send("Tom", "quit")
    heard = receive("Zoe")
    expect heard == "Tom steps indoors.\n\nThe flour passes to Zoe.\n{send("Zoe", "look")}"
    expect heard.contains("Gate: Tom (away)\n")
      and heard.contains("with 8 turns until dawn.\nYour turn.")
  })
}

// ## The example in README.md

const readme: [u8] = embed "../README.md"

// A line that a player types, and what they then see.
data Exchange { player: Text, line: Text, shown: Text = "" }

fn readme_example() -> List<Exchange> {
  var exchanges = List<Exchange>(), is_in_example = false
  for line in readme.utf8_lossy().lines() {
    if line.starts_with("```") {
      is_in_example = line == "```text"
    } else if is_in_example and line.cut_text("> ") is (player, some(typed)) {
      exchanges.push(Exchange { player, line: typed })
    } else if is_in_example and edit exchanges.last() is some(last) {
      last.shown.add("{line}\n")
    }
  }

  exchanges
}

// Whether the reply is just what's shown, where `...` stands for any lines.
fn is_as_shown(reply: Str, shown: Str) -> Bool {
  (start, some(rest)) = shown.cut_text("...\n") else return reply == shown
  after = reply.strip_prefix(start) else return false
  any at in 1..=after.size { after[at - 1] == '\n' and is_as_shown(after[at..], rest) }
}

// A change to how the server uses its luck will change the example's code, pattern and bends.
test "the example in README.md is what the server says, with one draw of its luck" {
  example = readme_example()
  expect example.first()?.line == "new Mina" and example.last()?.line == "notes"
  with_fixed_luck(() => {
    for exchange in example {
      _ = receive(exchange.player)
      expect is_as_shown(send(exchange.player, exchange.line), exchange.shown)
    }
  })
}
