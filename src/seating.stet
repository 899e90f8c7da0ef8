// Who sits where: joining, freeing a seat, and replacing its player.
part of doorstep

const max_replaced_names = 50

pub fn Doorstep.seat_named(self, name: Str) -> Seat? {
  try @names().find_where(each => words.is_same_name(each, name))
}

// A replaced name is known whether or not it has a note riding, or a guess would tell which have.
fn Doorstep.suspect_named(self, name: Str) -> Sender? {
  if @seat_named(name) is some(seat) { return :seated(seat) }
  :former(try @replaced_names.first_where(each => words.is_same_name(each, name)))
}

// ## Taking a seat

// Where somebody who joins will sit.
pub type Vacancy = unused | own(Seat) | replacing(Seat)

// Replacing a player can't be undone, and an unknown name may be a slip, so it has to be asked for.
pub fn Doorstep.vacancy_for(self, name: Name, replacing: Str?) -> Vacancy {
  if @seat_named(name) is some(seat) {
    if not @free_seats.has(seat) { fail Refusal.name_taken }
    return :own(seat)
  }

  if @players.size < max_players { return :unused }
  if @free_seats.is_empty() { fail Refusal.doorstep_full }
  if @phase is not :gathering { fail Refusal.morning_under_way }
  if replacing is some(old_name) and @seat_named(old_name) is some(seat) and @free_seats.has(seat) {
    return :replacing(seat)
  }

  fail Refusal.every_seat_used(@free_seats.map(seat => @name(seat)))
}

// Gives a newcomer an unused seat.
// allow(slow-guard): it checks the name against at most eight others
pub fn Doorstep.join(edit self, name: Name, now: Moment) -> Seat {
  require @players.size < max_players and @seat_named(name) is none

  // A newcomer changes nothing about the morning or its notes.
  claim identical(@phase, old @phase) and identical(@post, old @post)

  seat = Seat(@players.size)
  @players.push(Player { name })
  @arrive(seat, now)
  seat
}

// Gives a newcomer a free seat, and returns the sealed notes that were for its last player.
// allow(slow-guard): it checks the name against at most eight others
pub fn Doorstep.replace(edit self, seat: Seat, name: Name, now: Moment) -> List<Note> {
  require @phase is :gathering and @free_seats.has(seat) and @seat_named(name) is none

  // **No note goes to a name that it wasn't for.** The rest ride on as they were.
  claim result == (old @post).riding().filter(note => note.friend == seat)
  claim @post.riding() == (old @post).riding().filter(note => note.friend != seat)
  claim @players == (old @players).with_item_at(seat, Player { name, last_arrival: now })
  claim @phase is :gathering
  claim every other: Seat {
    @free_seats.has(other) == (other != seat and (old @free_seats).has(other))
  }

  old_name = @name(seat)
  @replaced_names.retain(each => not words.is_same_name(each, old_name))
  @replaced_names.push(old_name)
  if @replaced_names.size > max_replaced_names { _ = @replaced_names.remove(0) }

  @free_seats.retain(free => free != seat)
  @players[seat] = Player { name }
  @arrive(seat, now)
  @post.take_returned(seat)
}

// ## Freeing a seat

// A player can free their own seat. Another's takes one player to ask, and a second to agree.
fn Doorstep.free(edit self, seat: Seat, name: Name) -> Event {
  proved require @is_present(seat)
  claim if fails reason {
    (old self).refusal_to_free(seat, name) == reason
  } else {
    (old self).refusal_to_free(seat, name) is none
  }

  claim if succeeds {
    result is :asked_to_free(_, _) | :freed(_) and @phase is :gathering
  }

  claim if succeeds {
    keeps_company(old self, seat, :free(name), Moment.epoch(), self)
  }

  claim if succeeds { frees_fairly(old self, seat, :free(name), self) }
  claim if succeeds { asks_fairly(old self, seat, :free(name), self) }
  claim if succeeds { loses_no_note(old self, seat, :free(name), self, []) }
  claim if seat_freed(old self, seat, :free(name)) is none { identical(@post, old @post) }

  if @phase is not :gathering { fail Refusal.morning_under_way }
  owner = @seat_named(name) else fail Refusal.no_such_player
  if @free_seats.has(owner) { fail Refusal.already_free }
  if owner != seat {
    if @players[owner].is_here { fail Refusal.still_here }
    if @requests.get(owner) == seat { fail Refusal.already_asked }
    if not @requests.has(owner) {
      @requests[owner] = seat
      return :asked_to_free(seat, owner)
    }
  }

  @go_away(owner)
  @free_seats.push(owner)
  @post.disown(owner, @name(owner))
  :freed(owner)
}

// A request to free a seat lapses if its asker goes away, its owner comes back or a morning starts.
// Any command but leaving shows that its player is back. A restart isn't the asker's going away.
fn Doorstep.drop_lapsed_requests(edit self, seat: Seat, command: Command, unvisited: [Seat]) {
  claim every owner, asker in @requests { (old @requests).get(owner) == asker }
  claim has_no_lapsed_request(self, seat, command, unvisited)

  present = @present()
  is_between_mornings = @phase is :gathering
  @requests.retain(
    (owner, asker) => is_between_mornings
      and (present.has(asker) or (unvisited.has(asker) and not @free_seats.has(asker)))
      and (owner != seat or command is :leave)
      and not @free_seats.has(owner)
  )
}
