# One Line Before Morning

This is a game for three to eight friends, who share a doorstep and a kolam, which is a pattern of
rice flour lines that wind around dots. Each of you writes a kind, unsigned note to a secret friend,
and an ant carries it. An ant can only follow its own loop, so you take turns to bend the lines
until the ants can get through. At dawn the notes that arrive are read aloud, and you guess who sent
them.

The game is a TCP server, and a plain line-by-line client is all that a player needs.

           a       b       c
           _       _       _
        .-' '-. .-' '@. .-' '-.
     1  (  o   X   o  ) (  o  )       X        the lines cross, and go straight on
        '-. .-' '-._.-' '-. .-'       ) (  _   a pair of curves
           X       _       X          @        your ant
        .-' '-. .-' '-. .-' '-.       1        a friend's place
     2  (  o  ) (  o   X   1  )
        '-._.-' '-._.-' '-._.-'

This ant's loop misses stop 1. `bend b1 c1` would join the two loops into one line.

## Starting the server

Build it and start it from the top of the project. It keeps the doorsteps in the folder `data`.

    stet build
    tmp/main --listen 127.0.0.1:7070 --data data

Each player then connects from a terminal of their own, as with `nc 127.0.0.1 7070`. To let other
machines in, listen on `0.0.0.0:7070`. Nothing is encrypted, either on the wire or in the data
folder, so play on a network and a server that you trust.

## A first morning

Here Mina, Ravi and Tom have each connected and been greeted. `Mina>` marks a line that Mina types,
and below it is what she then sees. `...` stands for lines that are left out. The others hear the
announcements too.

Some of this is drawn at random, and will be different for you. The code and the keys are drawn
once. Each morning draws the secret friends, the prompt, the layout and its pattern, the places'
dots, the ants' spots, who goes first and the order in which the notes are read. So type your own
doorstep's code, bend when it's your turn, and choose bends and guesses that suit your own morning.
The rest can be typed as it is.

**Sit down.** Mina opens a doorstep, and tells the others its code. Everyone names a dot after a
place that they miss.

```text
Mina> new Mina
Keep this line to yourself. It's your way back to this seat:
  return qqwfpgdqdpqhdw a8fa71d37437ae71211571b6b66965fd
Friends can join you with: join qqwfpgdqdpqhdw NAME
Mina sits down on the doorstep.
On the doorstep:
  Mina
Name a dot after a place that you miss, as in: place Grandma's Balcony
Ravi> join qqwfpgdqdpqhdw Ravi
...
Ravi sits down on the doorstep.
...
Tom> join qqwfpgdqdpqhdw Tom
...
Tom sits down on the doorstep.
...
Mina> place Grandma's Balcony
Mina names a dot: Grandma's Balcony.
Ravi> place Old School Gate
Ravi names a dot: Old School Gate.
Tom> place Tea Stall
Tom names a dot: Tea Stall. When everyone is here, type: start
```

**Write.** Anyone can start the morning, and each player is then told their own secret friend. Once
the last note is written, each is shown the pattern with only their own ant on it.

```text
Mina> start

Ding ding! Mina brings out the rice flour for morning 1.
Your secret friend is Tom, who misses Tea Stall.
  Wish them one small, exact thing for this week.
Leave it unsigned. If it's delivered, it's read aloud. Type: write WORDS
Mina> write May your tea stay hot.
Mina folds a note, and an ant carries it off.
Ravi> write I wish you a ripe mango.
Ravi folds a note, and an ant carries it off.
Tom> write May you get the window seat.
Tom folds a note, and an ant carries it off.

Ding ding! The ants are at their posts. At dawn each follows its own loop,
  straight on at every X, and delivers if that loop runs beside its stop. One
  unbroken line delivers everything.

       a       b       c       d
       _       _       _       _
    .-' '-. .-' '-. .-' '-. .-' '-.
 1  (  o  ) (  o   X   o   X   o  )
    '-. .-' '-. .-' '-._.-' '-. .-'
       X       X       _       X
    .-' '-. .-' '-. .-' '-. .-' '-.
 2  (  o  ) (  o  ) (  o  ) (  3  )
    '-._.-' '-._.-' '-._.-' '-._.-'
       _       _       _       _
    .-' '-. .-' '-. .-' '-. .-' '-.
 3  (  o  ) (  1  ) (  o  ) (  2  )
    '-. .@' '-._.-' '-. .-' '-. .-'
       X       _       X       X
    .-' '-. .-' '-. .-' '-. .-' '-.
 4  (  o   X   o   X   o  ) (  o  )
    '-._.-' '-._.-' '-._.-' '-._.-'

  1  b3  Grandma's Balcony: Mina
  2  d3  Old School Gate: Ravi
  3  d2  Tea Stall: Tom
  @  a3  Your ant (lower right) has a note for Ravi at stop 2.
         You have one pinch of turmeric to show its loop. Type: trace
This kolam, the Tile, has 6 loops, with 6 turns until dawn.
Your turn. Change a gap to a crossing X or to curves ) (, as in: bend b2 c2
```

**Bend.** You have two turns each. A bend changes the gap between two neighboring dots from curves
to a crossing, or back, and the pattern is printed again. Where two different loops meet, that joins
them. Once in a morning, `trace` tints your ant's loop.

```text
Tom> bend a1 b1

Tom makes a crossing between a1 and b1. Two loops join.
...
This kolam, the Tile, has 5 loops, with 5 turns until dawn.
It's Mina's turn.
Mina> bend c1 c2
...
Ravi> bend a2 a3
...
Tom> bend b2 b3
...
Mina> bend d2 d3
...
Ding ding ding! ONE UNBROKEN LINE before morning!
All ants are coupled together for the grand tour, calling at every stop:
  Grandma's Balcony, a delivery for Mina.
  Tea Stall, a delivery for Tom.
  Old School Gate, a delivery for Ravi.
This line has no end. Thank you for riding.

Note 1, for Ravi:
    "May you get the window seat."
Note 2, for Mina:
    "I wish you a ripe mango."
Note 3, for Tom (yours):
    "May your tea stay hot."
Who sent them? Guess each, as in: guess 1 NAME   Then type: done
```

One unbroken line brings dawn at once. Otherwise dawn comes when the turns run out, and an ant only
delivers if its loop runs along some side of its friend's dot. The other notes stay sealed, and ride
again tomorrow. If none was delivered, there's nothing to guess, and you can `start` again.

**Guess.** You can guess at any note but your own. The senders are named once everyone is done, and
each note goes into its friend's tin, which keeps the latest 100.

```text
Mina> guess 2 Ravi
Pencilled in: note 2 is from Ravi. When you've finished, type: done
Mina> done
Mina has finished guessing.
Ravi> done
Ravi has finished guessing.
Tom> done
Tom has finished guessing.

Ding ding! Tickets, please. Here is who sent what.
  Note 1, for Ravi, was from Tom. Guessed by nobody.
  Note 2, for Mina, was from Ravi. Guessed by Mina.
  Note 3, for Tom, was from Mina. Guessed by nobody.
The ticket inspector's cap goes to Mina, with 1 right.
All change, please. The doorstep is swept for tomorrow.
...
Mina> notes
Morning 1, from Ravi:
    "I wish you a ripe mango."
```

At any time, `look` shows how things stand, `say WORDS` talks to the doorstep, `notes` shows your
tin, `help` lists the commands and `quit` takes you indoors.

## Leaving and coming back

Your `return CODE KEY` line brings you back to your seat. If somebody holds the game up for two
minutes, `skip` goes on without them until they `wake`. If everyone in a morning has gone, a
latecomer's `skip` calls it off, and its notes ride again.

You've missed a note if its sender is named before you've typed `done`. When you come back, by
`return` or by taking your seat back, you alone are shown the notes that you missed, once. One
that's still being guessed at is read unsigned, as everyone reads it.

Between mornings, `free NAME` frees your own seat, or an away player's if a second player types it
too. A friend who has lost their key can then `join` under their old name. Once all eight seats are
used, a newcomer has to name a free one, as in `join CODE Asha replacing Zoe`. That empties Zoe's
tin, and the notes riding for her go back to their writers' tins. A plain `join` never replaces
anybody.

Names match in any case, except that the Turkish dotted and dotless i don't match across case. So
İpek isn't "ipek", and Işık isn't "ışık".

After a restart, a morning that's under way waits for its players until they return or are skipped.
Between mornings, whoever hasn't returned is away, and stays so in the morning that then starts.

While saves are failing, as on a full disk, a command is refused and its player stays connected.
That goes for `quit` too. Someone who's cut off meanwhile still counts as there, and has to be
skipped.

## What's proved

The proofs start from a command that has been parsed, and end before anything is sent. They don't
rule out a panic, they trust the store's tables, and they lean on some parts that are only tested,
which are listed below. A player is "there" unless the game counts them away. So one whose
connection has died unnoticed can still be there, as can one who hasn't returned to a morning after
a restart.

- **Lines.** An ant always comes back to where it began. A pattern is called one line exactly when a
  single loop passes every side of every dot.
- **The draw.** Unless too many notes are riding, everyone who's there is given a friend who's
  there, never themself, and is somebody's friend. Only the starter and those recorded as connected
  since the server started are drawn.
- **Turns.** Only the player in turn can change the pattern, by the one gap that they name. Dawn
  comes as soon as there's one line or no turn is left, and never before.
- **Delivery.** Dawn opens exactly the notes whose ant walks beside its friend's stop, and nothing
  else opens one. One line brings the tour, which leaves no note sealed.
- **Senders.** The real senders of the delivered notes are named once everyone who's there has
  finished guessing, and not before.
- **Keeping notes.** An accepted note is saved, and is kept until it goes into its friend's tin, or
  back to its writer's if that friend is replaced. A player is handed only their own tin. A note is
  only lost if 100 later ones push it out, if its tin's owner is replaced, if it's to go back to a
  writer whose seat is freed, or if its doorstep is swept. That needs a year with no recorded use,
  or a day if no morning was counted.
- **Missed notes.** A note is only set aside as missed for a friend who hasn't finished guessing.
  It's handed to nobody else, and never twice.
- **Skips.** A skip only sends away those whose two minutes are up. It only calls a morning off
  while nobody with a stop is there, and every note then stays sealed.
- **Seats.** A seat is only freed between mornings, by its own player or by two others in their
  absence, and it keeps its key until then. A join replaces nobody but the player whom it names, and
  only if that seat is free.
- **Secrets.** Your `look`, your replies, the game's refusals, whether you can join and the wording
  of an announcement are the same whatever the others' secrets are. Those are their sealed notes,
  friends and guesses, and who wrote each note that's being guessed at. Notes written under your
  seat's earlier key count as theirs, and who has yet to write is no secret. All that dawn's
  journeys take from the notes is each ant's spot, and whom it delivered to. Nothing is claimed of
  timing, or of what players can work out from the rules.

The exact claims, and some smaller ones, are in src/promises.stet, src/keeping.stet,
src/privacy.stet and at the top of the functions that they're about.

Two rules are checked as the server runs. It tries out the bends that would make one line before it
uses a pattern, and it's proved that no morning starts without passing that check in its own number
of turns. It also checks each doorstep that it reads from disk, for stops and ants that are off the
kolam, and for a draw that gives anybody themself or another's friend.

## What's only tested

The proofs lean on these parts:

- A key or a connection leads to its own seat, and an old one opens nothing. A typed name is matched
  to the right player, and a newcomer gets the right seat.
- The game knows whom it's waiting for, what counts as a move, whether a morning can start and who
  can still `trace`.
- The records are right of who has arrived or connected, and of a doorstep's uses and mornings.
- The check for one line tries the bends faithfully, and a pattern is always found.
- The functions that pass the turn, take a guess and credit it are proved, but only tests show that
  the commands give them the right values.

The proofs don't reach these:

- The picture shows an ant's real path, and no printed line touches a dot. test/mornings.py plays
  the built server by following the characters, on 24 full doorsteps at once.
- The words say what happened, and the example above is what the server says. Every line of a remark
  is marked as a player's and no other line is, and remarks and notes fit in 78 columns.
- Secrets don't steer a whole game, such as who goes first or what gets announced. src/privacy.tests
  plays games beside a twin that has other secrets. Neither an ant's spot nor dawn's order gives a
  writer away, and the draw differs from one doorstep to the next.
- Missed notes are kept until you return or wake, and a return shows them. A request to free a seat
  stands until it should lapse, the right replaced names can be guessed, and only a full server
  sweeps a doorstep.
- Whoever is there is sent what's announced, and is shown at once that a morning is abandoned. A
  player who's cut off is counted away, and players who act at once all hear the same thing.
- What has been announced survives a crash or a power cut, and no command looks accepted while saves
  are failing.
- Lines are parsed rightly, and the keys and the limits work. A new code is proved to be long
  enough, but not to be random.

## The code

The rules never wait or print. `grid` and `kolam` are the lines, and `puzzle` lays out a pattern.
`morning` has the turns, `post` the sealed notes, `dawn` the journeys and `guessing` the senders.
`doorstep` takes a command through them and returns events. Its part `presence` knows who's there
and how long they have, and its part `seating` who sits where.

`announcer` words the events for everyone, and `view` shows one player their own side, both in lines
that `prose` lays out. `state` saves it all, with the parts `joining`, `visits`, `news` and `tins`.
`talk` runs a connection, whose lines `protocol` parses.

`promises`, `keeping` and `privacy` state the rules that are proved, and never run. The steps behind
them are in src/proofs/. `stet prove --thorough` proves them, and `stet test --thorough --scripts`
runs the tests. NOTES.md has the rules that must always hold, and the smaller ones.
