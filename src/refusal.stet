// Why a command was refused. A refused command changes nothing, and only its sender hears of it.
import ./prose { listing, wrap }
import ./seat { max_players }
import ./words { max_message_size, max_name_size, max_place_size, Name }

pub type Refusal =
  | unknown_command
  | usage(example: Text)
  | bad_line
  | bad_name
  | bad_place
  | bad_message
  | not_saved
  | maybe_saved  // The one case in which something may have changed.
  | too_many_doorsteps
  | street_full
  | no_such_doorstep
  | doorstep_full
  | every_seat_used(free: List<Text>)
  | name_taken
  | wrong_key
  | seat_taken_over
  | seat_freed(Name)
  | swept
  | too_few_players
  | places_missing
  | morning_under_way
  | nothing_to_write
  | not_bending
  | not_your_turn
  | no_such_gap
  | no_ant
  | no_turmeric
  | not_guessing
  | no_such_note
  | no_such_player
  | own_note
  | nobody_writes_to_themself
  | already_done
  | nobody_to_skip
  | too_soon(seconds: Int)
  | still_here
  | already_asked
  | already_free

pub fn Refusal.message(self) -> Text {
  match self {
    :unknown_command => "I don't know that one. Type: help"
    :usage(example) => "Type it like this: {example}"
    :bad_line => "That line is too long, or it isn't UTF-8."
    :bad_name => "A name is one word, of up to {max_name_size} characters."
    :bad_place => "Keep a place to {max_place_size} characters, with no tabs or arrow keys."
    :bad_message => "Keep it to {max_message_size} characters, with no tabs or arrow keys."
    :not_saved => "That couldn't be saved, so nothing has changed. Try again in a while."
    :maybe_saved => "The server had trouble saving that, and it may not have been kept."
    :too_many_doorsteps => "You've swept a lot of doorsteps. Try again in a while."
    :street_full => "The street has no room for another doorstep."
    :no_such_doorstep => "No doorstep has that code."
    :doorstep_full => "That doorstep already has {max_players} players."
    :every_seat_used(free) => wrap("Every seat is used. Free now: {listing(free)}.", :one_liner)
      + "\nIf one is yours, join under that name, spelt just so."
      + "\nTo replace one, and empty their tin, type: join CODE NAME replacing OLDNAME"
    :name_taken => "Somebody there has that name already. If it's you, type: return CODE KEY\n"
      + "If you've lost the key, two players can type: free NAME"
    :wrong_key => "That key doesn't fit."
    :seat_taken_over => "You've taken your seat from another connection, so this one is closing."
    :seat_freed(name) => "{name}'s seat is free."
    :swept => "This doorstep stood unused for so long that it has been swept."
    :too_few_players => "A morning needs three players on the doorstep."
    :places_missing => "Not everyone has named a place yet."
    :morning_under_way => "That will have to wait until this morning is over."
    :nothing_to_write => "You have no note to write just now."
    :not_bending => "You can do that once the notes are written, and until dawn."
    :not_your_turn => "It isn't your turn."
    :no_such_gap => "A gap lies between two dots that are side by side, or one above the other."
    :no_ant => "You have no ant to trace."
    :no_turmeric => "You've used this morning's pinch of turmeric."
    :not_guessing => "Guessing comes after dawn."
    :no_such_note => "No note has that number."
    :no_such_player => "Nobody on this doorstep has that name."
    :own_note => "You wrote that one. Keep a straight face."
    :nobody_writes_to_themself => "That's who it's for, and nobody writes to themself."
    :already_done => "You've said so already. The others are still guessing."
    :nobody_to_skip => "Nobody else is holding things up."
    :too_soon(seconds) => "Give them another {seconds.with_noun("second", "seconds")}."
    :still_here => "They're still here."
    :already_asked => "You've asked already."
    :already_free => "That seat is free already."
  }
}
