// One doorstep: its players, and the rules of their mornings. Nothing here waits or prints.
import server/store
import ./refusal { Refusal }
import ./seat { max_players, Seat }
import ./words { Message, Name }

pub data Player { name: Name, is_here: Bool = true }

pub type Command = say(Message) | leave | come_back

// Something that happened, which the whole doorstep may know.
pub type Event = joined(Seat) | left(Seat) | came_back(Seat) | said(Seat, Message)

pub type Doorstep { pub readonly players: List<Player> = [] } where players.size <= max_players

pub Doorstep is store.Row

pub fn Doorstep.new() -> Doorstep { Doorstep {} }

// ## Seats

pub fn Doorstep.name(self, seat: Seat) -> Name { @players[seat].name }

pub fn Doorstep.seats(self) -> List<Seat> { List.filled_by(@players.size, i => Seat(i)) }

pub fn Doorstep.seat_named(self, name: Str) -> Seat? {
  try @players.find_where(player => words.is_same_name(player.name, name))
}

pub fn Doorstep.join(edit self, name: Name) -> Seat {
  if @seat_named(name) is not none { fail Refusal.name_taken }
  seat = Seat.of(@players.size) else fail Refusal.doorstep_full
  @players.push(Player { name })
  seat
}

// ## Commands

// If this fails, discard the doorstep, since it may be partly changed.
pub fn Doorstep.act(edit self, seat: Seat, command: Command) -> List<Event> {
  match command {
    :say(message) => [:said(seat, message)]
    :leave => {
      @players[seat].is_here = false
      [:left(seat)]
    }
    :come_back => {
      @players[seat].is_here = true
      [:came_back(seat)]
    }
  }
}
