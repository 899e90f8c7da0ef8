// Terms that only the proofs of `Doorstep.act` need.
part of doorstep

// Nothing more can happen until somebody gives another command.
spec fn Doorstep.is_at_rest(self) -> Bool {
  @phase is :gathering or (@phase is :guessing(round) and round.finished.is_empty())
}

pub proof fn alike_wait_alike(a: Doorstep, b: Doorstep, viewer: Seat) {
  require a.is_alike(b, viewer)
  claim a.awaited() == b.awaited()
  claim a.start_refusal() == b.start_refusal()

  filter_same(a.present(), seat => a.holds_up(seat), seat => b.holds_up(seat))
}

pub proof fn alike_refuse_alike(
  a: Doorstep,
  b: Doorstep,
  viewer: Seat,
  command: Command,
  now: Moment,
) {
  require a.is_alike(b, viewer)
  claim a.refusal(viewer, command, now) == b.refusal(viewer, command, now)

  alike_wait_alike(a.with_present(viewer, now), b.with_present(viewer, now), viewer)
}
