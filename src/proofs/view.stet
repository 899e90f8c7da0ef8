// Why each part of a view is the same on two doorsteps that are alike to its viewer.
part of view

proof fn gathering_alike(a: Doorstep, b: Doorstep, viewer: Seat) {
  require a.is_alike(b, viewer)
  claim if gathering(a, viewer) returns first and gathering(b, viewer) returns second {
    first == second
  }
}

proof fn errand_alike(a: Doorstep, b: Doorstep, morning: Morning, viewer: Seat) {
  require a.is_alike(b, viewer)
  claim if errand(a, morning, viewer) returns first and errand(b, morning, viewer) returns second {
    first == second
  }
}

proof fn writing_alike(a: Doorstep, b: Doorstep, morning: Morning, viewer: Seat) {
  require a.is_alike(b, viewer)
  claim if writing(a, morning, viewer) returns first
      and writing(b, morning, viewer) returns second {
    first == second
  }

  doorstep.alike_wait_alike(a, b, viewer)
}

proof fn bending_alike(a: Doorstep, b: Doorstep, morning: Morning, viewer: Seat) {
  require a.is_alike(b, viewer)
  claim if bending(a, morning, viewer) returns first
      and bending(b, morning, viewer) returns second {
    first == second
  }

  errand_alike(a, b, morning, viewer)
}

proof fn guessing_alike(a: Doorstep, b: Doorstep, round: Round, other: Round, viewer: Seat) {
  require a.is_alike(b, viewer), round.is_alike(other, viewer)
  claim if guessing(a, round, viewer) returns first and guessing(b, other, viewer) returns second {
    first == second
  }

  doorstep.alike_wait_alike(a, b, viewer)

  // The letters are all that's read of the notes.
  guessing.senders_are_hidden(round, other, viewer)
}

pub proof fn views_are_alike(a: Doorstep, b: Doorstep, viewer: Seat) {
  require a.is_alike(b, viewer)
  claim if look(a, viewer) returns first and look(b, viewer) returns second { first == second }

  match a.phase {
    :gathering => gathering_alike(a, b, viewer)
    :writing(morning) => writing_alike(a, b, morning, viewer)
    :bending(morning) => bending_alike(a, b, morning, viewer)
    :guessing(round) => if b.phase is :guessing(other) {
      guessing_alike(a, b, round, other, viewer)
    }
  }
}
