// Why a command was refused. A refused command changes nothing, and only its sender hears of it.
import ./words { max_name_size }

pub type Refusal = unknown_command | usage(example: Text) | bad_name | street_full

pub fn Refusal.message(self) -> Text {
  match self {
    :unknown_command => "I don't know that one. Type: help"
    :usage(example) => "Type it like this: {example}"
    :bad_name => "A name is one word, of up to {max_name_size} characters."
    :street_full => "The street has no room for another doorstep."
  }
}
