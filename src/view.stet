// What one player is shown, which nobody else sees.
import ./doorstep { Doorstep }
import ./prose { listing, wrap }
import ./seat { Seat }

pub const greeting = """
       _       _       _
    .-' '-. .-' '-. .-' '-.
    (  o   X   o   X   o  )     ONE LINE BEFORE MORNING
    '-._.-' '-._.-' '-._.-'

  Three to eight friends bend the loops of a doorstep kolam, so that the ants
  who follow its rice flour can deliver their kind notes.

    new NAME          sweep a new doorstep
    join CODE NAME    sit down at a friend's
    return CODE KEY   take your own seat again
  """

pub const help = """
    look              see how things stand
    say WORDS         talk to the doorstep
    quit              step indoors; your seat and your notes are kept
  """

pub fn invitation(code: Str) -> Text { "Friends can join you with: join {code} NAME" }

pub fn key_card(code: Str, key: Str) -> Text {
  "Keep this line to yourself. It's your only way back to this seat:\n  return {code} {key}"
}

pub fn look(doorstep: Doorstep, _viewer: Seat) -> Text {
  names =
    doorstep.players.map(player => "{player.name}{if player.is_here { "" } else { " (away)" }}")
  wrap("On the doorstep: {listing(names)}.")
}
