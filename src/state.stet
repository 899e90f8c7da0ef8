// What's saved: every doorstep on the street.
import server/saved_state
import server/store
import ./doorstep { Doorstep }
import ./refusal { Refusal }
import ./words { Name }

const max_doorsteps = 10_000
const code_size = 8
const code_letters = "abcdefghjkmnpqrstuvwxyz"  // without i, l and o, which are easily misread

pub type State { doorsteps: store.Table<Text, Doorstep> = store.Table(max_rows: max_doorsteps) }

pub State is store.Tables

pub State is saved_state.Stored {
  fn rules(_before: State, _after: State, edit _tx: saved_state.Tx) {}
}

pub const database = saved_state.Database<State>.new()

// A doorstep's code is its invitation, so it mustn't be guessable.
fn State.unused_code(self) -> Text {
  loop {
    var code = ""
    for _ in 0..code_size { code.push(code_letters[Random.below(code_letters.size)]) }
    if not @doorsteps.has(code) { return code }
  }
}

// Returns the new doorstep's code.
pub fn State.open_doorstep(edit self, name: Name) -> Text {
  if @doorsteps.size() >= max_doorsteps { fail Refusal.street_full }
  code = @unused_code()
  @doorsteps.insert(code, Doorstep(name))
  code
}
