# Notes

## Open questions about the spec
None.

## Rules that must always hold
1. Every line closes, and no line touches a dot.
2. Every morning starts within reach of one unbroken line, in the turns that we have.
3. My note is delivered exactly when, at dawn, its ant's own loop passes my friend's place.
4. Nobody else can read my note until it's delivered. Until then it rides again, or comes back to me
   if my friend is replaced. It's only lost if its doorstep is swept, or if it has come back, or
   would, and I've given up the key that wrote it or had it taken away.
5. Nobody is told that a note is mine until the guessing is over.
6. Only the player whose turn it is can change the pattern, and only by one gap.
7. Nobody is asked to write to themself, and nobody is left out of the draw.
8. A morning is never called off while somebody who has a stop in it is there.
9. Calling off a morning loses no note, opens none, and tells nobody anything about anyone else's.
10. Every line of a remark shows that a player said it.
11. A seat only changes hands once its own player has freed it, or two others have in that player's
    absence. The old key then opens nothing.
12. Taking a seat tells me no more about the sealed notes written from it than any newcomer could
    learn.
13. Freeing or taking a seat never delivers a note to a name that it wasn't for, names the wrong
    sender, or tells anybody about another's sealed notes.
14. No note that I missed is shown to me as missed twice, or to anybody else at all.
15. Being shown a missed note changes nothing in anybody's tin.
16. Nobody is replaced unless the newcomer named them.
17. Returning gives me time to play, but only once between moves, unless I've been away or the server
    restarts.
18. Nobody is drawn who hasn't been connected since the server last started.

## Other rules that a player would notice
- A gap has two states. Its pair of curves always keeps each line with its own dot.
- A turn can't be passed.
- "Tomorrow" is the next morning that's started on the doorstep, be it a minute or a month later.
- The layout, the stops' dots, the prompt and the first player are drawn afresh each morning. A place
  keeps its name until its player changes it, which they can't do between the start and dawn.
- A morning starts with two or three more loops than players, so it takes more bends than there are
  players to make one line, and there's at least one turn to spare.
- An ant starts on a loop of the morning's opening pattern that misses its stop, wherever its
  sender's stop is. So a note that's written late may find that its way is already open.
- Everyone writes a new note each morning, even with an old one riding. The exception is a player
  with ten still riding, and the friend that they drew gets no new note that morning. The others can
  see who isn't writing. Everyone has the morning off if 80 or more notes are riding at its start.
- Dawn shows where every ant waited, and the stops that it passed, but not whom a stranded one is
  for.
- A delivered note is read aloud to the whole doorstep, and writers are told so before they write.
  Its sender is named once the guesses are in.
- Players may deduce what they can from the draw and the journeys. Three players can work out each
  other's friends, a stranded note isn't for any stop that its ant passed, and the named senders
  narrow down who is behind a sealed note. The morning after a replacement has fewer ants, and so
  shows how many notes were for the player who was replaced. If a player who had ten riding writes
  again, one of those was theirs.
- Nobody guesses their own note. A guess can be changed until the senders are named. It may give a
  seat's name or one of the last 50 different names that were replaced, and is right if it gives the
  writer's name, whoever has that name now.
- A player who quits, is cut off or is skipped is away, and nothing waits for them. Their turns go to
  the others, even if fewer than three are left. If they're back before the morning ends, they can
  still write.
- The two minutes before a skip run from the game's last move, or from a player's own arrival if
  that's later. Talking, guessing, tracing, naming a place and `wake` don't prolong them.
- A player arrives by joining, by waking after a skip, or by `return`. A `return` doesn't count if
  she's still there, and has already arrived since both the last move and the last restart. A move
  that her arrival brings about, such as the turn passing to her, comes after that arrival.
- A morning is abandoned while it's between its start and its dawn, and everyone with a stop in it
  is away, whether or not they were in its draw. Whoever is there is shown that at once and by
  `look`, in place of whose turn it is or who's still writing. If one of its players comes back, it
  goes on.
- `skip` calls an abandoned morning off two minutes after the game's last move. Nothing that
  latecomers do meanwhile is a move. A skip that sends somebody away never calls a morning off too.
- A morning that's called off has no dawn and no guessing, but keeps its number. Every sealed note
  rides again, even one whose way was clear, and a note that wasn't written is no longer owed.
  Calling it off is a move, and is announced in the same words whether or not any note is sealed.
- A skipped player who has a stop is told that everyone is away, but isn't offered `skip`, which
  like any command would bring them back. But one who still owes a note sees her prompt, and isn't
  told that everyone is away, unless the bending has begun, when she's shown both.
- A player who's away at the start isn't in that morning's draw.
- A player who's away still has a stop, and notes are delivered to it. `notes` keeps their last 100.
- A note is missed exactly when its friend hasn't finished guessing, by `done`, as its sender is
  named, wherever she was at dawn. When she next uses `return`, or takes her seat back by `join`, she
  alone is shown her latest 100 missed notes, oldest first, just before "Zoe is back." They're then
  no longer missed, even if her connection fails before she has read them.
- A skipped player who wakes on the same connection has no missed notes left. `look`, `notes`, `help`,
  `quit` and a refused command don't wake her.
- Whoever replaces a player has missed nothing. What an earlier release counted as missed, or didn't,
  stays so, unless its sender was still to be named.
- Somebody who joins during a morning can talk and guess, and plays from the next one.
- Using a key closes its earlier connection.
- `free NAME` only works between mornings. It frees your own seat at once. Another's takes two
  players, while that player is away, so an unwelcome guest who stays can't be put out. The first
  player's request lapses if they go away, if the seat's player comes back, or if a morning starts.
  Neither asking nor freeing is a move.
- Freeing a seat closes its connection, and its key never fits again. Until it's taken, it counts as
  an away player's, and is labelled "Zoe (seat free)".
- Joining under a free seat's name takes it back at any time, with a new key, and with its place, its
  tin and the notes riding for it. The name keeps its old spelling. Anyone with the code can do that.
- Any other name gets an unused seat. Failing that, between mornings only, it's refused with a list
  of the free seats in the order that they were freed, unless `replacing OLDNAME` names one of them.
  It then starts at their stop number with no place and an empty tin. Wherever a plain `join` would
  get another answer, those two words are ignored.
- Each sealed note for a player who's replaced goes into its writer's tin, or is destroyed unread if
  the key that wrote it no longer fits. `notes` lists these last. They don't count toward its 100, so
  they push no note out and are never pushed out. Freeing a seat destroys those in its tin.
- Notes that were written under a seat's old key ride on under the writer's name. Whoever takes the
  seat, even under that name, sees no ant or "(yours)" for them, may guess at them, and doesn't have
  them counted toward their ten.
- After a restart, a morning that was under way is as it was, and waits for those who haven't
  returned until they're skipped. Between mornings they're away, and they stay so in the morning that
  then starts. A request to free a seat still stands, even if its asker hasn't returned, unless the
  asker's own seat is freed.
- A name is one word of up to 20 characters, a place has up to 40, and a note or a remark up to 300.
  Names that differ only in case or in invisible characters are the same name, apart from the Turkish
  i (README.md). A name may use any alphabet, so two can look alike.
- Each line of a remark after its first begins with two spaces, a bar and a space. Any other line
  that would, because of a bar in a name or a place, is indented by one more space.
- No line of a remark or a note is wider than 78 columns, counting a joined emoji as two. Only a
  word that can't fit is broken, and never between a letter and its marks. The exception is a letter
  with more marks than a line can hold, since rule 10 comes first.
- Names and places are never broken or marked, so a line with very wide ones can overrun the screen.
- A new doorstep's code has 14 letters. Older ones keep their 8, though a stranger could find one of
  a hundred such codes in a few hours.
- A player whose client stops reading for over 100 announcements misses the older ones. They're told,
  and shown how things stand.
- A client that has no seat is disconnected after 20 lines, ten silent minutes, a wrong key or a
  line of over 2,048 bytes.
- An address can open 60 doorsteps an hour, and the server holds 10,000. Only when it's full, a new
  one replaces one that has been unused for a year, or for a day if it never had a morning. Its notes
  go with it.
- The server is for people who trust one another. `new` needs no password, so one address can fill
  the street in a week, and one person with two seats counts as two players. A seated player's
  commands have no limit on their pace, and each saves the whole doorstep, which can be 100 KB.
