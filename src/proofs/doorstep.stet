// Terms that only the proofs of `Doorstep.act` need.
part of doorstep

// Nothing more can happen until somebody gives another command.
spec fn Doorstep.is_at_rest(self) -> Bool {
  @phase is :gathering or (@phase is :guessing(round) and round.finished.is_empty())
}
