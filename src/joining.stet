// Gives a seat and a key to whoever joins, and takes the key away when the seat is freed.
part of state

pub fn State.join(
  edit self,
  code: Str,
  name: Name,
  key: Str,
  now: Moment,
  replacing: Str? = none,
) -> Visitor {
  claim if succeeds {
    every each: Text {
      keeps_notes(old self, self, each, now)
        and keeps_keys(old self, self, each)
        and keeps_missed(old self, self, each)
    }
  }

  claim if succeeds { replaces_only(old self, self, code, replacing) }

  var house = @houses.get(code) else fail Refusal.no_such_doorstep
  key_hash = sha256.sha256(key)
  news_heard = house.news_count
  taken = match house.doorstep.vacancy_for(name, replacing) {
    :unused => {
      seat = house.doorstep.join(name, now)
      house.latches.push(Latch { key_hash })
      @save(code, house, [:joined(seat)], now)
      seat
    }
    :own(seat) => {
      house.latches[seat].key_hash = key_hash
      @welcome_back(code, house, seat, now)
      seat
    }
    :replacing(seat) => {
      house.latches[seat] = Latch { key_hash }
      @replace_player(code, house, seat, name, now)
      seat
    }
  }

  // Without these steps, the proof takes a long search.
  prove every other: Text { other == code or is_untouched(old self, self, other) }
  prove replaces_only(old self, self, code, replacing)
  @admit(code, taken, news_heard)
}

fn State.replace_player(
  edit self,
  code: Str,
  take house: House,
  seat: Seat,
  name: Name,
  now: Moment,
) {
  claim every other: Text { other == code or is_untouched(old self, self, other) }
  claim @houses.row(code) is some(saved)
    and saved.latches == (old house).latches
    and replaces_player(old self, self, code, (old house).doorstep, saved.doorstep, seat)
    and every free in saved.doorstep.free_seats { (old house).doorstep.free_seats.has(free) }
  claim every other: Seat {
    other == seat or @missed_by(code, other) == (old self).missed_by(code, other)
  }

  old_name = house.doorstep.name(seat)
  returned = house.doorstep.replace(seat, name, now)
  @return_to_writers(code, old_name, returned)
  @keepsakes.remove((code, seat))
  @missed.remove((code, seat))
  @save(code, house, [:replaced(seat, old_name)], now)
}

// Whoever takes a free seat may be a stranger, so it has no key and no returned notes.
fn State.lock_free_seats(edit self, code: Str, edit house: House) {
  claim locks_free_seats(old house, house)
  claim every other: Text { other == code or is_untouched(old self, self, other) }
  claim every seat: Seat {
    @returned_to(code, seat)
      == if house.doorstep.free_seats.has(seat) { [] } else { (old self).returned_to(code, seat) }
  }

  for seat in house.doorstep.free_seats {
    house.latches[seat].key_hash = none
    @returned.remove((code, seat))
  }
}
