import ./words { Message }

// ## Taking a seat

test "whoever takes a seat back gets its tin and its post, but is a stranger to its old notes" {
  var friends = Friends(4)
  friends.play_morning()
  tin = friends.notes("Zoe")
  friends.strand("Mina", "Zoe", "For Zoe.")
  friends.strand("Zoe", "Tom", "For Tom.")
  friends.free("Zoe")
  _ = friends.hear("Tom")
  friends.join("Zoe")
  expect friends.hear("Tom") == "Zoe is back.\n"
  expect friends.notes("Zoe") == tin and tin.count("Morning 1, from") == 1
  expect friends.look("Tom").contains("\n  Zoe, who misses Zoe's Gate\n")

  friends.start_and_write()
  expect friends.look("Zoe").count("Your ant") == 1
  friends.make_one_line()
  number = friends.number_of("For Tom.")
  expect friends.look("Zoe").contains("Note {number}, for Tom:\n    \"For Tom.\"")
  expect friends.look("Zoe").count("(yours)") == 1
  friends.act("Zoe", :guess(number, "Zoe"))
  friends.finish_guessing()
  expect friends.hear("Tom").contains("Note {number}, for Tom, was from Zoe. Guessed by Zoe.")
  expect friends.notes("Zoe").contains("Morning 2, from Mina:\n    \"For Zoe.\"")
}

test "once a seat is taken back, the old key and its connection open nothing, and the new key fits" {
  var friends = Friends(4)
  var earlier = friends.visitor("Zoe")
  friends.free("Zoe")
  friends.join("ZOE")
  expect friends.state.come_back(friends.code, "Zoe", now) fails :wrong_key
  expect friends.state.catch_up(edit earlier) fails :seat_freed("Zoe")
  expect friends.state.notes(earlier) fails :seat_freed(_)
  expect friends.state.act(earlier, :leave, now) fails :seat_freed(_)
  expect friends.join("Zoe", "a third key") fails :name_taken
  expect friends.state.come_back(friends.code, "a new key", now).seat == 3
}

test "a seat can be taken back during a morning, and its old notes give no ant to trace" {
  var friends = Friends(4)
  friends.strand("Zoe", "Tom", "For Tom.")
  friends.free("Zoe")
  friends.start_and_write()
  friends.all_leave()
  friends.join("Zoe")
  expect friends.hear("Zoe").contains("Your turn.") and not friends.look("Zoe").has('@')
  expect friends.act("Zoe", :trace) fails :no_ant
}

test "notes that were written under an old key don't count toward the new one's ten" {
  var friends = Friends(4)
  for _ in 0..10 { friends.strand("Zoe", "Tom", "For Tom.") }
  friends.free("Zoe")
  friends.join("Zoe")
  friends.act("Mina", :start)
  expect friends.look("Zoe").starts_with("Your secret friend is")
}

test "everyone has the morning off if eighty notes are riding, and those still ride" {
  var friends = Friends(4)
  riding = each(79, 80, 87)
  for _ in 0..riding { friends.strand("Zoe", "Tom", "For Tom.") }
  friends.free("Zoe")
  friends.join("Zoe")
  friends.start_and_write()
  friends.make_one_line()
  expect friends.look("Mina").count("Be well.") == if riding < 80 { 4 } else { 0 }
  expect friends.look("Mina").count("For Tom.") == riding
}

// ## Replacing a player

const returned_to_mina = "Returned unread, for Zoe:\n    \"For Zoe.\""

// Every seat is used, everyone has a note in their tin, and Zoe's seat is free. There may be a note
// riding for her from Mina, and one from her for Tom.
fn without_zoe(has_notes: Bool = true) -> Friends {
  var friends = Friends(8)
  friends.play_morning()
  if has_notes {
    friends.strand("Mina", "Zoe", "For Zoe.")
    friends.strand("Zoe", "Tom", "For Tom.")
  }

  friends.free("Zoe")
  for name in friends.present() { _ = friends.hear(name) }
  friends
}

test "a newcomer replaces a player whose seat is free, and her post goes back to its writers" {
  var friends = without_zoe()
  tin = friends.notes("Mina")
  friends.join("Asha", replacing: "Zoe")
  expect friends.hear("Tom")
    == "Asha sits down in Zoe's old seat. Any notes for Zoe go back to their writers.\n"
  expect friends.notes("Asha").starts_with("Your tin is empty")
  expect friends.notes("Mina") == "{tin}\n{returned_to_mina}"
  expect friends.act("Mina", :start) fails :places_missing
  expect friends.state.look(friends.visitor("Zoe")) fails :seat_freed("Zoe")
  expect friends.act("Mina", :free("Zoe")) fails :no_such_player

  friends.act("Asha", :name_place("Tea Stall"))
  friends.start_and_write()
  legend = friends.look("Asha")
  expect legend.lines().any(line => line.starts_with("  4  ") and line.ends_with("Tea Stall: Asha"))
  expect legend.count("Your ant") == 1 and friends.look("Mina").count("Your ant") == 1
  friends.make_one_line()
  friends.finish_guessing()
  expect friends.notes("Tom").contains("Morning 2, from Zoe:\n    \"For Tom.\"")
  for name in friends.present() {
    expect not friends.hear(name).contains("For Zoe.")
    expect friends.notes(name).contains("For Zoe.") == (name == "Mina")
  }
}

fn every_seat_is_used(free: Str) -> Text {
  """
    Every seat is used. Free now: {free}.
    If one is yours, join under that name, spelt just so.
    To replace one, and empty their tin, type: join CODE NAME replacing OLDNAME
    """
}

fn Friends.refusal_to_join(edit self, name: Name, replacing: Str? = none) -> Text {
  @join(name, replacing: replacing) catch Refusal(reason) { return reason.message() }
  "{name} got in."
}

test "a slip in a name replaces nobody, and is answered with the free seats" {
  var friends = Friends(8)
  friends.play_morning()
  freed: List<Name> = ["Tom", "Zoe"]
  tins = freed.map(name => friends.notes(name))
  for name in freed { friends.free(name) }
  _ = friends.hear("Mina")
  expect friends.refusal_to_join("Zoë") == every_seat_is_used("Tom and Zoe")
  for old_name in ["Mina", "Nobody"] {
    expect friends.refusal_to_join("Asha", old_name) == every_seat_is_used("Tom and Zoe")
  }

  expect friends.hear("Mina") == ""

  friends.join("zoe")
  friends.join("Tom")
  expect friends.hear("Mina") == "Zoe is back.\nTom is back.\n"
  expect [friends.notes("Tom"), friends.notes("zoe")] == tins[..]
  expect tins.all(tin => tin.starts_with("Morning 1, from"))
}

test "İpek doesn't replace herself by joining as ipek" {
  var friends = Friends(7)
  friends.join("İpek")
  friends.act("İpek", :name_place("Ferry Steps"))
  friends.play_morning()
  tin = friends.notes("İpek")
  friends.free("İpek")
  _ = friends.hear("Mina")
  expect friends.refusal_to_join("ipek") == every_seat_is_used("İpek")
  friends.join("İpek")
  expect friends.hear("Mina") == "İpek is back.\n"
  expect friends.notes("İpek") == tin and tin.starts_with("Morning 1, from")
}

test "a newcomer replaces just the player whom they name" {
  var friends = Friends(8)
  friends.play_morning()
  tin = friends.notes("Tom")
  for name in [Name("Tom"), Name("Zoe")] { friends.free(name) }
  _ = friends.hear("Mina")
  friends.join("Asha", replacing: "zoe")
  expect friends.hear("Mina")
    == "Asha sits down in Zoe's old seat. Any notes for Zoe go back to their writers.\n"
  expect friends.look("Mina").contains("Tom (seat free)")
  friends.join("Tom", replacing: "Tom")
  expect friends.hear("Mina") == "Tom is back.\n" and friends.notes("Tom") == tin
}

test "whom a join would replace is ignored unless it needs somebody's seat" {
  var friends = Friends(8)
  expect friends.join("Asha", replacing: "Zoe") fails :doorstep_full
  for name in [Name("Tom"), Name("Zoe")] { friends.free(name) }
  expect friends.join("Mina", replacing: "Zoe") fails :name_taken
  friends.join("Tom", replacing: "Zoe")
  expect friends.visitor("Tom").seat == 2 and friends.doorstep().free_seats == [3]
}

test "a returned note is destroyed with its writer's key, before or after it comes back" {
  var friends = without_zoe()
  tin = friends.notes("Mina")
  is_returned_first = each(true, false)
  if is_returned_first { friends.join("Asha", replacing: "Zoe") }
  friends.act("Mina", :free("Mina"))
  friends.join("Mina")
  if not is_returned_first { friends.join("Asha", replacing: "Zoe") }
  expect friends.notes("Mina") == tin and friends.state.returned.size() == 0
  expect friends.secrets().post.sealed.map(note => note.text) == ["For Tom."]
}

test "a returned note pushes nothing out of a full tin, and isn't pushed out" {
  var friends = without_zoe()
  for i in 0..100 { friends.strand("Tom", "Mina", "Before {i}.") }
  friends.join("Asha", replacing: "Zoe")
  friends.act("Asha", :leave)
  friends.play_morning()
  notes = friends.notes("Mina")
  expect notes.count("Morning 2, from") == 100 and notes.ends_with(returned_to_mina)

  friends.strand("Mina", "Tom", "For Tom.")
  friends.free("Tom")
  friends.join("Cleo", replacing: "Tom")
  expect friends.notes("Mina") == "{notes}\nReturned unread, for Tom:\n    \"For Tom.\""
}

test "free seats are given out between mornings, and listed in the order that they were freed" {
  var friends = Friends(8)
  for name in [Name("Tom"), Name("Zoe")] { friends.act(name, :free(name)) }
  friends.join("Tom")
  friends.act("Tom", :free("Tom"))
  friends.start_and_write()
  replacing = each<Str?>(none, "Zoe")
  expect friends.join("Asha", replacing: replacing) fails :morning_under_way
  friends.make_one_line()
  expect friends.join("Asha", replacing: replacing) fails :morning_under_way
  friends.finish_guessing()
  expect friends.refusal_to_join("Asha") == every_seat_is_used("Zoe and Tom")
  friends.join("Asha", replacing: "Zoe")
  friends.join("Cleo", replacing: "Tom")
  expect friends.join("Dev") fails :doorstep_full
  expect friends.doorstep().names()[..5] == ["Mina", "Ravi", "Cleo", "Asha", "Anu"]
}

test "a newcomer gets an unused seat before a free one" {
  count = each(4, 7)
  var friends = Friends(count)
  friends.act("Zoe", :free("Zoe"))
  if each(false, true) { friends.start_and_write() }
  friends.join("Asha", replacing: each<Str?>(none, "Zoe", "Nobody"))
  expect friends.visitor("Asha").seat == count and friends.doorstep().free_seats == [3]
}

test "everyone is sent the same about a replacement, whether or not any note was riding" {
  var with_notes = without_zoe(), with_none = copy with_notes
  with_none.discard_sealed_notes()
  with_notes.join("Asha", replacing: "Zoe")
  with_none.join("Asha", replacing: "Zoe")
  for name in with_notes.present() {
    expect with_notes.hear(name) == with_none.hear(name)
    expect with_notes.look(name) == with_none.look(name)
    expect (with_notes.notes(name) == with_none.notes(name)) == (name != "Mina")
  }
}

test "a replaced player's note is guessed and named as hers, and not as her seat's" {
  var friends = without_zoe()
  friends.join("Asha", replacing: "Zoe")
  friends.act("Asha", :name_place("Tea Stall"))
  friends.start_and_write()
  friends.make_one_line()
  number = friends.number_of("For Tom.")
  friends.act("Tom", :guess(number, "zoe"))
  friends.act(each("Ravi", "Asha"), :guess(number, "Asha"))
  expect friends.look("Tom").contains("Note {number}, for Tom (you guessed Zoe):")
  friends.finish_guessing()
  for name in friends.present() {
    expect friends.hear(name).contains("Note {number}, for Tom, was from Zoe. Guessed by Tom.")
  }
}

test "a replaced player who joins again in another seat doesn't get her old notes back" {
  var friends = without_zoe()
  friends.free("Lee")
  friends.join("Asha", replacing: "Zoe")
  friends.join("Zoe", replacing: "Lee")
  for name in ["Asha", "Zoe"] { friends.act(name, :name_place("Tea Stall")) }
  friends.start_and_write()
  expect friends.look("Zoe").count("Your ant") == 1
  friends.make_one_line()
  number = friends.number_of("For Tom.")
  friends.act("Tom", :guess(number, "Zoe"))
  friends.finish_guessing()
  expect friends.hear("Tom").contains("Note {number}, for Tom, was from Zoe. Guessed by Tom.")
}

test "a replaced name can be guessed even if it had no note riding" {
  var friends = without_zoe(has_notes: false)
  friends.join("Asha", replacing: "Zoe")
  friends.act("Asha", :name_place("Tea Stall"))
  friends.start_and_write()
  friends.make_one_line()
  for name in friends.present() {
    if friends.secrets().delivered[0].is_by(friends.visitor(name).seat) {
      expect friends.act(name, :guess(1, "Zoe")) fails :own_note
    } else {
      expect friends.act(name, :guess(1, "Zoe")) succeeds
    }
  }
}

test "the last fifty replaced names can be guessed, however often each was replaced" {
  var friends = without_zoe()
  guests = List.filled_by(50, i => Name("Guest{i}"))
  for name in guests + [guests[48], guests[49]] {
    friends.join(name, replacing: friends.doorstep().name(3))
    friends.act(name, :free(name))
  }

  friends.join("Asha", replacing: guests[49])
  expect friends.act("Mina", :guess(1, "Zoe")) fails :no_such_player
  for name in guests {
    expect friends.act("Mina", :guess(1, name)) fails :not_guessing
  }

  friends.act("Asha", :leave)
  friends.play_morning()
  expect friends.notes("Tom").contains("from Zoe:\n    \"For Tom.\"")
}

test "a doorstep's returned notes are swept with it" {
  var friends = without_zoe()
  friends.join("Asha", replacing: "Zoe")
  _ = friends.state.open_doorstep("Dev", "key", now + 24h * 366, room: 1)
  expect friends.state.returned.size() == 0 and not friends.state.visited.has(friends.code)
}

// ## Seats changing hands, against a plain list of notes

// Where a note should be, by the rules in NOTES.md.
type Fate = riding | delivered | returned | gone

data Tracked {
  writer: Name,
  friend: Name,
  text: Message,
  key_fits: Bool = true,
  fate: Fate = :riding,
  is_missed: Bool = false,
}

type Model { names: List<Name>, free: List<Name> = [], notes: List<Tracked> = [] }

fn Model.free_seat(edit self, name: Name) {
  @free.push(name)
  for edit note in @notes {
    if note.writer != name { continue }
    note.key_fits = false
    if note.fate is :returned { note.fate = :gone }
  }
}

fn Model.join(edit self, name: Name, replacing: Text?) -> Refusal? {
  if @free.has(name) {
    @free.retain(each => each != name)
    return none
  }

  if @names.has(name) { return :name_taken }
  if @free.is_empty() { return :doorstep_full }
  replaced = copy @free.first_where(each => replacing == each)
    else return :every_seat_used(@free.map(each => Text(each)))
  @free.retain(each => each != replaced)
  @names = @names.map(each => if each == replaced { name } else { each })
  for edit note in @notes {
    if note.friend != replaced { continue }
    if note.fate is :delivered { note.fate = :gone }
    if note.fate is :riding {
      note.fate = if note.key_fits { :returned } else { :gone }
    }
  }

  none
}

fn Model.check_tin(self, name: Name, tin: Str) {
  for note in @notes {
    heading = match note.fate {
      :delivered if note.friend == name => ", from {note.writer}"
      :returned if note.writer == name => "Returned unread, for {note.friend}"
      else => {
        expect not tin.contains(note.text)
        continue
      }
    }

    expect tin.contains("{heading}:\n    \"{note.text}\"") and tin.count(note.text) == 1
  }
}

fn Model.check_missed(edit self, name: Name, shown: Str) {
  for edit note in @notes {
    is_due = note.is_missed and note.fate is :delivered and note.friend == name
    expect shown.count(note.text) == if is_due { 1 } else { 0 }
    if is_due { note.is_missed = false }
  }
}

test "however seats change hands, each note reaches only its friend or its writer's key" (
  seed: u32,
) {
  set_time_limit(120s)
  var rng = random.new(seed), friends = Friends(8), model = Model { names: doorstep.names }
  everyone: List<Name> = doorstep.names + [Name("Asha"), Name("Cleo"), Name("Dev")]
  var old_keys = List<Text>(), keys = Map<Text, Text>()
  for name in doorstep.names { keys[name] = name }
  for serial in 0..60 {
    present = friends.present()
    player = rng.choice(present) else panic("three always stay")
    other = rng.choice(model.names) else panic("there are eight")
    match rng.below(24) {
      0..=8 if other != player => {
        friends.strand(player, other, "<{serial}>")
        model.notes.push(Tracked { writer: player, friend: other, text: "<{serial}>" })
      }
      9..=13 if present.size > 3 => {
        friends.act(player, :free(player))
        model.free_seat(player)
        old_keys.push(keys.swap_remove(player) else panic("they had a key"))
      }
      14 => {
        friends.play_morning()
        for edit note in model.notes {
          if note.fate is not :riding { continue }
          note.fate = :delivered
          note.is_missed = not present.has(note.friend)
        }
      }
      else => {
        name = rng.choice(everyone) else panic("there are names")
        replacing: Text? = match rng.below(8) {
          0 => none
          1 => other
          else => rng.choice(model.free) else other
        }

        friends.join(name, "key {serial}", replacing) catch Refusal(reason) {
          expect model.join(name, replacing) == reason
          continue
        }

        expect model.join(name, replacing) is none
        model.check_missed(name, friends.missed(name))
        keys[name] = "key {serial}"
        friends.act(name, :name_place("Home"))
      }
    }

    expect friends.doorstep().names() == model.names
    for name in friends.present() { model.check_tin(name, friends.notes(name)) }
  }

  for key in old_keys {
    expect friends.state.come_back(friends.code, key, now) fails :wrong_key
  }

  for _, key in keys {
    expect friends.state.come_back(friends.code, key, now) succeeds
  }
}
