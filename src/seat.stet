pub const max_players = 8

// A player's position on their doorstep, in the order that they joined. It's theirs until it's
// freed.
pub type Seat = Int where 0 <= it < max_players
