# Notes

## Open questions about the spec
None.

## Rules that must always hold
1. Every line closes, and no line touches a dot.
2. Every morning starts within reach of one unbroken line, in the turns that we have.
3. My note is delivered exactly when, at dawn, its ant's own loop passes my friend's place.
4. Nobody else can read my note until it's delivered. Until then it rides again, or comes back to me
   if my friend is replaced. It's only lost if its doorstep is swept, or if it has come back, or
   would, and I've given up the key that wrote it or had it taken away.
5. Nobody is told that a note is mine until the guessing is over.
6. Only the player whose turn it is can change the pattern, and only by one gap.
7. Nobody is asked to write to themself, and nobody is left out of the draw. But nobody is drawn who
   hasn't been connected since the server last started.
8. Returning gives me time to play, but only once between moves, unless I've been away or the server
   restarts.
9. A morning is never called off while somebody who has a stop in it is there. Calling it off loses
   no note, opens none, and tells nobody anything about anyone else's.
10. A note that I missed is shown as missed to me alone, never twice, and that changes nobody's tin.
11. A seat only changes hands once its own player has freed it, or two others have in that player's
    absence, and nobody is replaced unless the newcomer named them. The old key then opens nothing.
    Freeing or taking a seat never delivers a note to a name that it wasn't for, names the wrong
    sender, or tells anybody about another's sealed notes, even those written from that seat.
12. Every line of a remark shows that a player said it.

## Other rules that a player would notice

### A morning
- A gap's pair of curves always keeps each line with its own dot. A turn can't be passed.
- "Tomorrow" is the next morning that's started on the doorstep, be it a minute or a month later.
- A place keeps its name until its player changes it, which they can't do between the start and
  dawn.
- A morning starts with two or three more loops than players, so it takes more bends than there are
  players to make one line, and there's at least one turn to spare.
- An ant starts on a loop of the morning's opening pattern that misses its stop, wherever its
  sender's stop is. So a note that's written late may find that its way is already open.
- Everyone writes a new note each morning, even with an old one riding. The exception is a player
  with ten still riding, and the friend that they drew gets no new note that morning. The others can
  see who isn't writing. Everyone has the morning off if 80 or more notes are riding at its start.
- Dawn shows where every ant waited, and the stops that it passed, but not whom a stranded one is
  for.
- A guess can be changed until the senders are named. It may give a seat's name or one of the last
  50 different names that were replaced, and is right if it gives the writer's name, whoever has
  that name now.
- Players may deduce what they can from the draw and the journeys. Three players can work out each
  other's friends, a stranded note isn't for any stop that its ant passed, and the named senders
  narrow down who is behind a sealed note. The morning after a replacement has fewer ants, and so
  shows how many notes were for the player who was replaced. If a player who had ten riding writes
  again, one of those was theirs.

### Coming and going
- **Being away.** A player who quits, is cut off or is skipped is away, and nothing waits for them.
  Their turns go to the others, even if fewer than three are left, but they still have a stop, and
  notes are delivered to it. One who was away at the start isn't in that morning's draw. One who was
  drawn can still write if they're back before the morning ends.
- Somebody who joins during a morning can talk and guess, and plays from the next one.
- Using a key closes its earlier connection.
- **The two minutes** before a skip run from the game's last move, or from a player's own arrival if
  that's later. A player arrives by joining, by waking after a skip, or by a `return` that rule 8
  counts, and does so before any move that the arrival brings about, such as the turn passing to
  them. Any command wakes a skipped player, except `look`, `notes`, `help`, `quit` and one that's
  refused. Talking, guessing, tracing, naming a place, `wake` and `free` aren't moves.
- **Calling off.** A morning is abandoned while it's between its start and its dawn, and everyone
  with a stop in it is away, drawn or not. Whoever is there is shown that at once and by `look`, in
  place of whose turn it is or who's still writing. A skipped player with a stop isn't offered
  `skip`, which would wake them, and if they owe a note they see only their prompt until the bending
  begins. If one of its players comes back, the morning goes on. Otherwise `skip` calls it off, two
  minutes after the last move, and nothing that latecomers do meanwhile is a move. A skip that sends
  somebody away never calls a morning off too. Calling off is a move, and is announced in the same
  words whatever is sealed. The morning keeps its number, but has no dawn and no guessing. Even a
  note whose way was clear rides again, and one that wasn't written is no longer owed.
- **Missed notes.** It doesn't matter where a player was at dawn. They're shown their latest 100
  missed notes, oldest first, just before "Zoe is back." Those are then no longer missed, even if
  the connection fails before they're read. A skipped player who wakes on the same connection has
  none left, and whoever replaces a player has none.

### Freeing and replacing
- **Freeing** closes the seat's connection. Until it's taken, the seat counts as an away player's,
  and is labelled "Zoe (seat free)". An unwelcome guest who stays can't be put out. A request to
  free a seat lapses if its player comes back, if a morning starts, or if the asker goes away. A
  restart doesn't count as the asker's going away, but losing their own seat does.
- **Taking back.** Anyone with the code can join under a free seat's name, at any time. They get a
  new key, and its place, its tin and the notes riding for it. The name keeps its old spelling.
- **Replacing.** Any other name gets an unused seat. Failing that, between mornings only, it's
  refused with a list of the free seats in the order that they were freed, unless
  `replacing OLDNAME` names one. The newcomer then starts at that stop number, with no place.
  Wherever a plain `join` would get another answer, those two words are ignored.
- **Returned notes** are listed last by `notes`, and don't count toward a tin's 100, so they push no
  note out and are never pushed out. Freeing a seat destroys those that came back to it, and any
  that would come back to its old key are destroyed unread.
- **An old key's notes** ride on under the writer's name. Whoever takes the seat, even under that
  name, sees no ant or "(yours)" for them, may guess at them, and doesn't have them counted toward
  their ten.

### Words and the screen
- A name is one word of up to 20 characters, a place has up to 40, and a note or a remark up to 300.
  Invisible characters don't make a name another name. A name may use any alphabet, so two can look
  alike.
- Each line of a remark after its first begins with two spaces, a bar and a space. Any other line
  that would, because of a bar in a name or a place, is indented by one more space.
- No line of a remark or a note is wider than 78 columns, counting a joined emoji as two. Only a
  word that can't fit is broken, and never between a letter and its marks. The exception is a letter
  with more marks than a line can hold, since rule 12 comes first.
- Names and places are never broken or marked, so a line with very wide ones can overrun the screen.

### The server
- A doorstep's code has 14 letters. Some older doorsteps have 8, and a stranger could find one of a
  hundred such codes in a few hours.
- A player whose client stops reading for over 100 announcements misses the older ones. They're
  told, and shown how things stand.
- A client that has no seat is disconnected after 20 lines, ten silent minutes, a wrong key or a
  line of over 2,048 bytes.
- An address can open 60 doorsteps an hour, and the server holds 10,000. Only when it's full, a new
  one replaces one that has been unused for a year, or for a day if it never had a morning. Its
  notes go with it.
- The server is for people who trust one another. `new` needs no password, so one address can fill
  the street in a week, and one person with two seats counts as two players. A seated player's
  commands have no limit on their pace, and each saves the whole doorstep, which can be 100 KB.
