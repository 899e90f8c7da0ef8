# One Line Before Morning

Three to eight friends bend the loops of a doorstep kolam, so that the ants who follow its rice
flour can deliver their secret kind notes. It's a TCP server, and a plain line-by-line client is all
that a player needs.

           a       b       c
           _       _       _
        .-' '-. .-' '@. .-' '-.
     1  (  o   X   o  ) (  o  )       X        the lines cross, and go straight on
        '-. .-' '-._.-' '-. .-'       ) (  _   a pair of curves
           X       _       X          @        your ant
        .-' '-. .-' '-. .-' '-.       1        a friend's place
     2  (  o  ) (  o   X   1  )
        '-._.-' '-._.-' '-._.-'

This ant's loop misses stop 1. `bend b1 c1` would join the two loops into one line.

## Running it

    stet build
    tmp/main --listen 127.0.0.1:7070 --data data

Each player then connects, as with `nc 127.0.0.1 7070`. To let other machines in, listen on
`0.0.0.0:7070`. Nothing is encrypted, either on the wire or in the data folder, so play on a network
and a server that you trust.

## A morning

1. One player types `new Mina`, and is given a code. The others type `join CODE Ravi`. Each gets a
   `return CODE KEY` line to keep, which is the only way back to their seat.
2. Everyone names a place that they miss, as in `place Grandma's Balcony`, and anyone types `start`.
3. You're told your secret friend, and given a prompt. `write You make Mondays easier.` gives your
   note to an ant that only you can see.
4. You have two turns each. `bend b2 c2` changes the gap between those dots from curves to a
   crossing, or back. Once in a morning, `trace` tints your ant's loop.
5. At dawn, each ant whose loop runs along any side of its friend's dot delivers its note, which is
   read aloud. The others ride again tomorrow. One unbroken line brings dawn at once, with a tour.
6. Everyone guesses, as in `guess 1 Ravi`, and types `done`. Then the senders are named.

At any time there's `look`, `say WORDS`, `notes` for those that you've been sent, `help` and `quit`.
If somebody holds the game up for two minutes, `skip` goes on without them until they `wake`.

## What's proved

These are claims about single functions. That the commands call them at the right times and with the
right values is only tested.

- An ant always comes back to where it began, on any pattern, and only walks around the kolam's own
  dots. A pattern is only called one line if a single loop passes every side of every dot.
- The player whose turn it is can change any gap, which changes no other and costs one turn. Nobody
  else can. Passing the turn on loses none. Whose turn comes next is only tested.
- Dawn opens exactly the notes whose ant, by following the line, walks beside the friend's stop. The
  rest stay sealed, and the next morning keeps their words, senders and friends.
- The post gives a player their own sealed notes, and nobody else's.
- A delivered note is handed to a guesser just the same whichever of the others wrote it, and a guess
  is accepted whether it's right or wrong. The answers are given out only when everyone who's there
  has finished.
- The draw picks each player once, and nobody is asked to write to themself.

## What's checked as it runs

Every morning starts within reach of one line. The server finds the bends that would make one, and
tries them before it uses a pattern. It's proved that no morning starts without passing that check
in its own number of turns. That a pattern is always found is only tested.

## What's only tested

- That an ant's step is the one that the picture shows, and that no printed line touches a dot.
  test/mornings.py plays the built server by following the characters, on 24 full doorsteps at once.
- That nothing printed holds an undelivered note's words, in random games with players coming and
  going.
- The announced journeys, the scoring of guesses, skipping, keys and the limits.
- That players who act at once all hear the same thing, and that what has been announced survives a
  crash or a power cut.

## The code

The rules never wait or print. `grid` and `kolam` are the lines, and `puzzle` lays out a pattern.
`morning` has the turns, `post` the sealed notes, `dawn` the journeys and `guessing` the senders.
`doorstep` takes a command through them and returns events. `announcer` words those for everyone,
and `view` shows one player their own side. `state` saves it all, and `talk` runs a connection.
