// One doorstep: its players, and the rules of their mornings. Nothing here waits or prints.
import server/store
import ./words { Name }

pub const max_players = 8

pub data Player { name: Name }

pub type Doorstep { pub readonly players: List<Player> = [] } where players.size <= max_players

pub Doorstep is store.Row

pub fn Doorstep.new(name: Name) -> Doorstep { Doorstep { players: [Player { name }] } }
