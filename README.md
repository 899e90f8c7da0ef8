# One Line Before Morning

Three to eight friends bend the loops of a doorstep kolam, so that the ants who follow its rice
flour can deliver their secret kind notes. It's a TCP server, and a plain line-by-line client is all
that a player needs.

           a       b       c
           _       _       _
        .-' '-. .-' '@. .-' '-.
     1  (  o   X   o  ) (  o  )       X        the lines cross, and go straight on
        '-. .-' '-._.-' '-. .-'       ) (  _   a pair of curves
           X       _       X          @        your ant
        .-' '-. .-' '-. .-' '-.       1        a friend's place
     2  (  o  ) (  o   X   1  )
        '-._.-' '-._.-' '-._.-'

This ant's loop misses stop 1. `bend b1 c1` would join the two loops into one line.

## Running it

    stet build
    tmp/main --listen 127.0.0.1:7070 --data data

Each player then connects, as with `nc 127.0.0.1 7070`. To let other machines in, listen on
`0.0.0.0:7070`. Nothing is encrypted, either on the wire or in the data folder, so play on a network
and a server that you trust.

While saves are failing, as on a full disk, a command is refused and its player stays connected. That
goes for `quit` too. Someone who's cut off meanwhile still counts as there, and has to be skipped.

## A morning

1. One player types `new Mina`, and is given a code. The others type `join CODE Ravi`. Each gets a
   `return CODE KEY` line to keep, which is their way back to their seat.
2. Everyone names a place that they miss, as in `place Grandma's Balcony`, and anyone types `start`.
3. You're told your secret friend, and given a prompt. `write You make Mondays easier.` gives your
   note to an ant that only you can see.
4. You have two turns each. `bend b2 c2` changes the gap between those dots from curves to a
   crossing, or back. Once in a morning, `trace` tints your ant's loop.
5. At dawn, each ant whose loop runs along any side of its friend's dot delivers its note, which is
   read aloud. The others ride again tomorrow. One unbroken line brings dawn at once, with a tour.
6. Everyone guesses, as in `guess 1 Ravi`, and types `done`. Then the senders are named.

At any time there's `look`, `say WORDS`, `notes` for those that you've been sent, `help` and `quit`.
If somebody holds the game up for two minutes, `skip` goes on without them until they `wake`.
A `return` gives you a fresh two minutes, though just once between moves if you never left.
If everyone in a morning has gone, a latecomer's `skip` calls it off, and its notes ride again.
After a restart, a morning that's under way waits for its players. Between mornings, whoever hasn't
returned is away.

Between mornings, `free NAME` frees your own seat, or an away player's if a second player types it
too. A friend who has lost their key can then `join` under their old name. Once all eight seats are
used, a newcomer has to name a free one, as in `join CODE Asha replacing Zoe`. That empties Zoe's
tin, and the notes riding for her go back to their writers. A plain `join` never replaces anybody.

Names match in any case, except that the Turkish dotted and dotless i don't match across case. So
İpek isn't "ipek", and Işık isn't "ışık".

You've missed a note if its sender is named before you've typed `done`. When you come back, by
`return` or by taking your seat back, you alone are shown the notes that you missed, once. One that's
still being guessed at is read unsigned, as everyone reads it.

## What's proved

The proofs start from a command that has been parsed, and end before anything is sent. They don't
rule out a panic. They all rest on two things that are only tested: that a key or a connection leads
to its own seat, and that a typed name is matched to the right player.

A player is "there" unless the game counts them away. So one whose connection has died unnoticed can
still be there. So can one who hasn't returned since a restart, in a morning that it interrupted.

**Of the lines**
- An ant always comes back to where it began, on any pattern, and only walks around the kolam's own
  dots. A pattern is called one line exactly when a single loop passes every side of every dot.

**Of every command by a seated player** (src/promises.stet)
- A player is only counted away if they leave, their seat is freed or they're skipped, or between
  mornings if they haven't returned since a restart. Unless it calls the morning off, a skip sends
  away exactly those others who have kept the game waiting for two minutes. Whom the game waits for
  is only tested.
- Apart from a move, a player's two minutes start afresh exactly when they come back from being away,
  or `return` without having arrived since both the last move and the last restart. What counts as
  a move, and the record of who has arrived since then or since a restart, are only tested.
- A seat is only freed between mornings: by its own player, or in their absence by two others, of
  whom one asks and one agrees. A request lapses if the player returns, a morning starts, or the
  asker goes away other than by a restart. That nothing else makes it lapse is only tested.
- Only the player whose turn it is can change the pattern, by the one gap that they name, for one
  turn. A player who's there keeps their turn until they use it.
- A morning only ends without a dawn if a skip calls it off, while nobody who has a stop in it is
  there. That skip is accepted once the two minutes are up, and is announced. Every note stays
  sealed, nobody owes one any more, and the morning keeps its number.
- Dawn comes as soon as there's one line or no turn is left, and never before. One line brings the
  tour, which calls at every stop and leaves no note sealed. Nothing else brings it.
- Every sealed note has an ant and a stop on each morning. Dawn opens exactly the notes whose ant,
  by following the line, walks beside the friend's stop, and nothing else opens one.
- No note is lost, repeated or made up. Each keeps its words, its sender and its friend. If its
  writer's seat is freed, it keeps their name, but no longer belongs to that seat.
- The senders are named once everyone who's there has finished guessing, and not before. They're the
  real senders, and only those of the delivered notes. Each of those is marked as missed exactly when
  its friend hasn't typed `done`.
- At the start, everyone who's there is given a friend who's there, unless they have the morning off
  because too many notes are riding. It's never themself, and no two have the same one. If nobody
  has the morning off, everyone who's there is somebody's friend.
- The game refuses a command exactly when `Doorstep.refusal` lists a reason. Three things that the
  list asks are only tested: whom the game waits for, whether a morning can start, and who can
  still `trace`.

**Of single functions.** That the commands call them with the right values is only tested.
- A guess is accepted whether it's right or wrong, unless it's at your own note or names the note's
  friend. It replaces your earlier one. You're credited exactly when your last guess gave the
  writer's name.
- The turn passes to the next player around who's there and has a stop.

**Of what the server saves** (src/keeping.stet). These take it on trust that the store's tables work.
A player's tin is what `notes` shows them.
- A note that's accepted is saved. It stays on its doorstep until the guessing ends, and then goes
  into its friend's tin with its sender's name. Tins keep their latest 100 of those, and a player is
  handed only their own.
- A player can only be replaced while their seat is free, and between mornings. Their tin and their
  missed notes are then emptied. Each sealed note for them goes back to its writer's tin, or is
  destroyed if the writer's seat has been freed since. The other notes ride on, and nothing else
  goes into a tin.
- A join replaces nobody but the player whom it names. Every other seat, even one that it takes back,
  keeps its name, its tin and the notes riding for it. Which seat a newcomer gets is only tested.
- Nobody is drawn but the player who starts the morning, and those who are recorded as having been
  connected since the server started. That the record is right is only tested.
- A seat keeps its key, and the notes that came back to it, until it's freed. It then has neither.
  That the old key and its connection open nothing is only tested.
- A note only becomes a missed note as its sender is named, and only for its friend, if they
  haven't finished guessing. A player is handed just their own missed notes, at most 100 and never
  twice, and that changes no tin. That they're kept until you return or wake, and that a return
  shows them, are only tested.
- The only other way to lose a note is for its doorstep to be swept, which needs a year since its
  last recorded use, or a day if it has counted no morning. That uses and mornings are recorded, and
  that only a full server sweeps, are only tested.

**Of secrets** (src/privacy.stet, and `traffic_keeps_secrets` in src/post.stet). The others' secrets
are their sealed notes, secret friends and guesses, and who wrote each note that's being guessed at.
Notes that were written from your seat under an earlier key count as theirs. Who has yet to write is
no secret.
- At any point in a game, `look`, the reply to your command, a refusal by the game's rules and the
  wording of an announcement are the same whatever the others' secrets are.
- So is whether you can join, and in which seat.
- All that dawn's picture and journeys take from the notes is where each ant waited, and whom it
  delivered to, if anyone. That an ant's spot doesn't give its writer away is only tested.
- That the secrets don't steer the game itself, such as who goes first or what gets announced, is
  only tested. Nothing is claimed of timing, or of what players can work out from the rules
  (NOTES.md).

## What's checked as it runs

- Every morning starts within reach of one line. The server finds the bends that would make one, and
  tries them before it uses a pattern. It's proved that no command starts a morning that hasn't
  passed that check in its own number of turns. That the check tries the bends faithfully, and that
  a pattern is always found, are only tested.
- A saved doorstep is checked as it's read from disk: its stops and ants are on its kolam, and its
  draw gives nobody themself or another's friend.

## What's only tested

- That an ant's step is the one that the picture shows, and that no printed line touches a dot.
  test/mornings.py plays the built server by following the characters, on 24 full doorsteps at once.
- That over a whole game, a player is sent the same news, `look`, `notes`, missed notes, replies and
  refusals whatever the others' secrets are. src/privacy.tests plays random games beside a twin with
  other senders, words and friends, a morning that's called off, and seats that change hands. One
  game on a simulated network compares the bytes for two notes.
- That where an ant starts doesn't depend on its note's sender or words, or on when it was written,
  that dawn's order isn't the order of writing, and that the draw differs from one doorstep to the
  next.
- That the words printed say what happened: the journeys, the notes, the senders and the winner.
- That every line of a remark is marked as a player's and no other line is, and that remarks and
  notes stay within 78 columns with nothing lost.
- Which replaced names can be guessed.
- Parsing, keys and the limits. That a new code is long enough is proved, but not that it's random.
- That whoever is there is sent what's announced, and that a player who's cut off is counted away.
- That no command looks accepted while saves are failing.
- That whoever is there is shown that a morning is abandoned, as soon as it is.
- That players who act at once all hear the same thing, and that what has been announced survives a
  crash or a power cut.

## The code

The rules never wait or print. `grid` and `kolam` are the lines, and `puzzle` lays out a pattern.
`morning` has the turns, `post` the sealed notes, `dawn` the journeys and `guessing` the senders.
`doorstep` takes a command through them and returns events. `announcer` words those for everyone,
and `view` shows one player their own side, both in lines that `prose` lays out. `state` saves it
all, and `talk` runs a connection.

`promises`, `keeping` and `privacy` state the rules that are proved, and never run. The lemmas behind
them are in src/proofs/.
