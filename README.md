# One Line Before Morning

Three to eight friends bend the loops of a doorstep kolam, so that the ants who follow its rice
flour can deliver their secret kind notes. It's a TCP server, and a plain line-by-line client is all
that a player needs.

           a       b       c
           _       _       _
        .-' '-. .-' '@. .-' '-.
     1  (  o   X   o  ) (  o  )       X        the lines cross, and go straight on
        '-. .-' '-._.-' '-. .-'       ) (  _   a pair of curves
           X       _       X          @        your ant
        .-' '-. .-' '-. .-' '-.       1        a friend's place
     2  (  o  ) (  o   X   1  )
        '-._.-' '-._.-' '-._.-'

This ant's loop misses stop 1. `bend b1 c1` would join the two loops into one line.

## Running it

    stet build
    tmp/main --listen 127.0.0.1:7070 --data data

Each player then connects, as with `nc 127.0.0.1 7070`. To let other machines in, listen on
`0.0.0.0:7070`. Nothing is encrypted, either on the wire or in the data folder, so play on a network
and a server that you trust.

## A morning

1. One player types `new Mina`, and is given a code. The others type `join CODE Ravi`. Each gets a
   `return CODE KEY` line to keep, which is their way back to their seat.
2. Everyone names a place that they miss, as in `place Grandma's Balcony`, and anyone types `start`.
3. You're told your secret friend, and given a prompt. `write You make Mondays easier.` gives your
   note to an ant that only you can see.
4. You have two turns each. `bend b2 c2` changes the gap between those dots from curves to a
   crossing, or back. Once in a morning, `trace` tints your ant's loop.
5. At dawn, each ant whose loop runs along any side of its friend's dot delivers its note, which is
   read aloud. The others ride again tomorrow. One unbroken line brings dawn at once, with a tour.
6. Everyone guesses, as in `guess 1 Ravi`, and types `done`. Then the senders are named.

At any time there's `look`, `say WORDS`, `notes` for those that you've been sent, `help` and `quit`.
If somebody holds the game up for two minutes, `skip` goes on without them until they `wake`.
If everyone in a morning has gone, a latecomer's `skip` calls it off, and its notes ride again.

Between mornings, `free NAME` frees your own seat, or an away player's if a second player types it
too. A friend who has lost their key can then `join` under their old name. Once all eight seats are
used, a new name takes a free one, and the notes for its last player go back to their writers.

When you come back, by `return` or by taking your seat back, you alone are shown the notes that were
delivered while you were away, once. One that's still being guessed at waits for your next return.

## What's proved

The proofs are about calls that return, so they don't rule out a panic. They start from a command
that has been parsed, and end before anything is sent.

**Of the lines**
- An ant always comes back to where it began, on any pattern, and only walks around the kolam's own
  dots. A pattern is called one line just when a single loop passes every side of every dot.

**Of every command on a doorstep** (src/promises.stet). That a connection's command is given its own
seat is only tested.
- A player who's there is only counted away by their own leaving, by the freeing of their seat, or
  by a skip while the game waits for them and their two minutes are up. A skip sends away all such
  others, unless it calls the morning off. Whom the game waits for, and what starts those two
  minutes, are only tested.
- A seat is only freed between mornings, by its own player, or in their absence by one who agrees to
  another's request. A request is only made in their absence, and doesn't outlast their return, its
  asker's going away or a start. That nothing else makes it lapse, and who counts as not having
  returned since a restart, are only tested.
- Only the player whose turn it is can change the pattern, by the one gap that they name, for one
  turn. A player who's there keeps their turn until they use it.
- A morning only ends without a dawn by a skip, while nobody who has a stop in it is there. Such a
  skip is accepted once the two minutes are up, and is announced. It leaves the doorstep between
  mornings, with every note sealed as it was and none owed, and the morning still counted.
- Dawn comes as soon as there's one line or no turn is left, and never before. One line brings the
  tour, which calls at every stop and leaves no note sealed. Nothing else brings it.
- Every sealed note has an ant and a stop on each morning. Dawn opens exactly the notes whose ant,
  by following the line, walks beside the friend's stop, and nothing else opens one.
- No note is lost, repeated or made up. Each keeps its words, its sender and its friend, except that
  freeing a seat leaves its player's name on their sealed notes in place of the seat.
- The senders are named once everyone who's there has finished guessing, and not before. They're the
  real senders, and only those of the delivered notes.
- At the start, everyone who's there and hasn't the morning off is given a friend who's there. It's
  never themself, and no two have the same one. Unless somebody has the morning off, everyone who's
  there is somebody's friend.
- A command is refused only for the reasons listed in `Doorstep.refusal`, and is otherwise accepted.
  That list uses the game's own tests of who's awaited, whether a morning can start, whose name is
  whose and who has turmeric, which are only tested.

**Of single functions.** That the commands call them with the right values is only tested.
- A guess is accepted whether it's right or wrong, and is kept in place of that player's earlier
  one. A player is credited for a note just if their last guess gave its writer's name.
- The turn passes to the next player around who's there and has a stop.

**Of every change that the server saves** (src/keeping.stet). This takes the store's word for what its
tables do.
- A note that's accepted is saved. It stays on its doorstep until the guessing ends, and then goes
  into its friend's tin with its sender's name. Tins keep their latest 100 of those, and a player is
  handed only their own.
- Only a free seat gets a new name, and only between mornings. Its tin is then emptied, and every
  sealed note for it goes to the tin of the seat that wrote it, or is destroyed if that seat has been
  freed since. The other notes ride on. Nothing else goes into a tin, and a returned note stays until
  its seat is freed. Which seat a newcomer gets is only tested.
- Freeing a seat leaves it with no key and no returned note, and a seat that isn't free keeps its
  key. That an old key or its connection then opens nothing is only tested.
- A note is only set aside as missed when its sender is named, for its friend's seat, if that seat
  was recorded as missing its dawn. The latest 100 are kept. Handing them over gives a player just
  their own, leaves none to hand over again, and changes no tin. Whoever replaces a player has none.
  Who is recorded at dawn, that waking clears them and other commands don't, and that a return shows
  what's handed over, are only tested.
- The only other way to lose a note is for its doorstep to be swept, which needs a year since its
  last recorded use, or a day if it has counted no morning. That uses and mornings are recorded, and
  that only a full server sweeps, are only tested.

**Of secrets** (src/privacy.stet, and `traffic_keeps_secrets` in src/post.stet)
- What `look` shows a player, the reply to their command, any refusal by the game's rules, and the
  wording of a given event are all the same whatever the others' sealed notes, secret friends and
  guesses are, and whichever of the others wrote each delivered note. They may show who has yet to
  write. Notes that were written from the player's own seat under an earlier key count as others'.
- Whether somebody can join, and in which seat, doesn't depend on those secrets either.
- What a returning player is handed depends only on the notes that were set aside for their seat.
- With the same ants in the same order, and the same luck, dawn's picture and rides are made from
  the same facts, whoever wrote the notes, whatever they say, and whichever of the stops that it
  misses a stranded note is for.
- That the same events are announced whatever the secrets are is only tested. Nothing is claimed of
  timing, or of what players can work out from the rules (NOTES.md).

## What's checked as it runs

- Every morning starts within reach of one line. The server finds the bends that would make one, and
  tries them before it uses a pattern. It's proved that no command starts a morning that hasn't
  passed that check in its own number of turns. That the check tries the bends faithfully, and that
  a pattern is always found, are only tested.
- A saved doorstep is checked as it's read from disk: its stops and ants are on its kolam, and its
  draw gives nobody themself or another's friend.

## What's only tested

- That an ant's step is the one that the picture shows, and that no printed line touches a dot.
  test/mornings.py plays the built server by following the characters, on 24 full doorsteps at once.
- That over a whole game, a player is sent the same news, `look`, `notes`, missed notes, replies and
  refusals whatever the others' secrets are. src/privacy.tests plays random games beside a twin with
  other senders, words and friends, a morning that's called off, and seats that change hands. One
  game on a simulated network compares the bytes for two notes.
- That where an ant starts doesn't depend on its note's sender or words, or on when it was written,
  that dawn's order isn't the order of writing, and that the draw differs from one doorstep to the
  next.
- That the words printed say what happened: the journeys, the notes, the senders and the winner.
- That every line of a remark is marked as a player's and no other line is, and that remarks and
  notes stay within 78 columns with nothing lost.
- Which replaced names can be guessed.
- Parsing, keys and the limits. That a new code is long enough is proved, but not that it's random.
- That whoever is there is sent what's announced, and that a player who's cut off is counted away.
- That whoever is there is shown that a morning is abandoned, as soon as it is.
- That players who act at once all hear the same thing, and that what has been announced survives a
  crash or a power cut.

## The code

The rules never wait or print. `grid` and `kolam` are the lines, and `puzzle` lays out a pattern.
`morning` has the turns, `post` the sealed notes, `dawn` the journeys and `guessing` the senders.
`doorstep` takes a command through them and returns events. `announcer` words those for everyone,
and `view` shows one player their own side, both in lines that `prose` lays out. `state` saves it
all, and `talk` runs a connection.

`promises`, `keeping` and `privacy` state the rules that are proved, and never run. The lemmas behind
them are in src/proofs/.
