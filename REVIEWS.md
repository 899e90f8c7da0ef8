# Reviews

## 2027-01-06, at cf88bf0

I played the built server over TCP, and found one bug.

**Tried.** Random games against a separate model of every tin, missed note and returned note, with
quits, freed and replaced seats, 630 dawns and 1,617 kills or stops. They all agreed with it, and no
sealed note was announced. Also skips on the real clock, four returns at once with one key, a full
tin of the longest notes, odd names and Unicode, lines from just under the limit to 3 MB, a second
server on the same data, and a data file cut short. The last two are refused with a clear message.
I didn't try older builds' data, a full disk or a full street.

### Bug: a player who has just returned after a restart can be skipped at once

- **Input.** Mina, Ravi, Tom and Zoe reach the guessing, and Mina types `done`. Stop the server,
  start it again, and wait two minutes. All four `return`, and Mina types `skip` straight away.
- **Right answer.** "Give them another 120 seconds." NOTES.md says that the two minutes run "from a
  player's own arrival if that's later". Players who quit before the restart do get that answer.
- **What it did.** Right after "Zoe is back." it said "We go on without Ravi, Tom and Zoe", and named
  the senders, each "Guessed by nobody." The three lost that morning's guessing for good.
- It's the same for a player who has yet to write, after a kill or a stop. It also happens with no
  restart: a player whose connection had been silent for two minutes of his turn used `return` on a
  new one, was told "Your turn.", and lost it to an immediate `skip`.

### For the owner to decide

I saw each of these. NOTES.md names or implies them, but they could hurt a player. In 1 to 3 the
note is still in `notes`, though nothing tells her to look there.

1. **A connection that goes dead without closing misses nothing.** Mina's client stops reading and
   typing just before dawn, as if her laptop had slept. Her note is delivered, and the others skip
   her in the guessing. Her `return` shows no note, since she still counted as there at dawn.
2. **A return that fails uses up the missed notes.** Zoe sends `return`, and her connection closes
   before she reads the answer. Her next `return` shows none.
3. **Waking clears a note that was never sent.** Zoe is skipped, and her client stalls through dawn
   and the guessing (I forced that with 5,000 long remarks). She's later sent the journeys and the
   senders, but not the words. After `wake`, her note is no longer missed.
4. **One person with the code can take any away player's seat.** They join twice, type `free Zoe`
   from both seats, and join as Zoe. They get her tin and her missed notes, and her key doesn't fit.
5. **A return during the guessing brings the notice late.** Zoe misses dawn, returns, reads her note
   and hears its sender named. Her next `return` still says "While you were away, 1 note came for
   you." This is the first open question in NOTES.md.
6. **After a restart, absent players are listed as there.** Only Mina returns, and none of the other
   three is marked away. Between mornings her `skip` says "Nobody else is holding things up.", and
   her `start` begins a morning with just her connected.
7. **Getting a seat back after a lost key destroys the notes that had come back to it,** and nobody
   is warned.
8. **A guest who stays can hold up the start.** One joined as "Mіna", with a Cyrillic і, and named no
   place. They can't be freed, and a `wake` after a skip blocks `start` for two more minutes.

### What README.md called proved

In a scratch copy I made three slips, and all 194 claims were still proved. The program has none of
them, but its README shouldn't suggest that the proofs rule them out.

- Taking your own seat back between mornings empties your tin, and sends your post back.
- A newcomer's joining wipes the first player's missed notes.
- The first turn goes to the friend of a sealed note, which tells everyone whom it's for.
