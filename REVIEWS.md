# Reviews

## 2027-01-06, at cf88bf0

I played the built server over TCP, and found one bug.

**Tried.** Random games against a separate model of every tin, missed note and returned note, with
quits, freed and replaced seats, 630 dawns and 1,617 kills or stops. They all agreed with it, and no
sealed note was announced. Also skips on the real clock, four returns at once with one key, a full
tin of the longest notes, odd names and Unicode, lines from just under the limit to 3 MB, a second
server on the same data, and a data file cut short. The last two are refused with a clear message.
I didn't try older builds' data, a full disk or a full street.

### Bug: a player who has just returned after a restart can be skipped at once

- **Input.** Mina, Ravi, Tom and Zoe reach the guessing, and Mina types `done`. Stop the server,
  start it again, and wait two minutes. All four `return`, and Mina types `skip` straight away.
- **Right answer.** "Give them another 120 seconds." NOTES.md says that the two minutes run "from a
  player's own arrival if that's later". Players who quit before the restart do get that answer.
- **What it did.** Right after "Zoe is back." it said "We go on without Ravi, Tom and Zoe", and named
  the senders, each "Guessed by nobody." The three lost that morning's guessing for good.
- It's the same for a player who has yet to write, after a kill or a stop. It also happens with no
  restart: a player whose connection had been silent for two minutes of his turn used `return` on a
  new one, was told "Your turn.", and lost it to an immediate `skip`.

### For the owner to decide

I saw each of these. NOTES.md names or implies them, but they could hurt a player. In 1 to 3 the
note is still in `notes`, though nothing tells her to look there.

1. **A connection that goes dead without closing misses nothing.** Mina's client stops reading and
   typing just before dawn, as if her laptop had slept. Her note is delivered, and the others skip
   her in the guessing. Her `return` shows no note, since she still counted as there at dawn.
2. **A return that fails uses up the missed notes.** Zoe sends `return`, and her connection closes
   before she reads the answer. Her next `return` shows none.
3. **Waking clears a note that was never sent.** Zoe is skipped, and her client stalls through dawn
   and the guessing (I forced that with 5,000 long remarks). She's later sent the journeys and the
   senders, but not the words. After `wake`, her note is no longer missed.
4. **One person with the code can take any away player's seat.** They join twice, type `free Zoe`
   from both seats, and join as Zoe. They get her tin and her missed notes, and her key doesn't fit.
5. **A return during the guessing brings the notice late.** Zoe misses dawn, returns, reads her note
   and hears its sender named. Her next `return` still says "While you were away, 1 note came for
   you." This is the first open question in NOTES.md.
6. **After a restart, absent players are listed as there.** Only Mina returns, and none of the other
   three is marked away. Between mornings her `skip` says "Nobody else is holding things up.", and
   her `start` begins a morning with just her connected.
7. **Getting a seat back after a lost key destroys the notes that had come back to it,** and nobody
   is warned.
8. **A guest who stays can hold up the start.** One joined as "Mіna", with a Cyrillic і, and named no
   place. They can't be freed, and a `wake` after a skip blocks `start` for two more minutes.

### What README.md called proved

In a scratch copy I made three slips, and all 194 claims were still proved. The program has none of
them, but its README shouldn't suggest that the proofs rule them out.

- Taking your own seat back between mornings empties your tin, and sends your post back.
- A newcomer's joining wipes the first player's missed notes.
- The first turn goes to the friend of a sealed note, which tells everyone whom it's for.

## 2027-01-06, at e57114e

I played the built server where the last review hadn't, and found three bugs, all in rare cases. The
code hasn't changed, so that review's bug is still open.

**Tried.** These went as they should, apart from the bugs below.

- Data from the builds before each of the five tickets, killed or stopped in each part of a morning.
  Every note, guess and tin came through. Older builds refused newer data that they'd have lost.
- A street of 10,000, with a few doorsteps backdated by a scratch build. Just those that were due
  were swept, a `return` saved one, and then `new` was refused. So was an address's 61st.
- Failing saves, by a limit on file size in place of a full disk. A data folder that was removed,
  replaced or copied while in use, and one reached through a link.
- 4,000 seated players and a stop, ten silent minutes, a note cut off in mid-line or split around an
  announcement, the same note from everyone, text like the announcer's, and the greeting echoed back.

### Bug 1: a Turkish name in another case is another name, which can destroy its tin

- **Input.** All eight seats are used. İpek has a note in her tin, and one riding for her. She quits,
  two players type `free İpek`, and she types `join CODE ipek`, which is her name in lower case.
- **Right answer.** "İpek is back.", with her place, her tin and the riding note. NOTES.md says that
  names that differ only in case are the same name, and that a name may use any alphabet.
- **What it did.** "ipek sits down in İpek's old seat." Her tin was emptied, and the riding note went
  back to its writer. Freeing the seat again and joining as İpek didn't bring the tin back.
- Likewise `guess 1 ipek` gets "Nobody on this doorstep has that name.", and Işık, IŞIK and ışık can
  hold three seats. Weiß and WEISS do match, as do Οδυσσέας and ΟΔΥΣΣΈΑΣ. Unicode's default rules for
  case leave Turkish out, so the owner may prefer to narrow the rule.

### Bug 2: a player who quits while saves are failing stays there, and misses her note

- **Input.** Four players are one bend from dawn when the server's writes start to fail (I lowered
  its limit on file size to 100 bytes). Mina types `quit`. Writes then work again, and the others make
  one line and type `done`. Mina returns after the morning.
- **Right answer.** Once saves work, nothing waits for her, and her return says "While you were away,
  1 note came for you." NOTES.md says that a player who quits is away. Failing that, she should be
  told that her `quit` wasn't saved, as she is for other commands.
- **What it did.** It said "Mind the ants on your way in." and hung up as usual. The guessing then
  waited for her until she was skipped, and her return showed no note. It was only in `notes`.

### Bug 3 (slight): a skipped player who has yet to write isn't told that everyone is away

- **Input.** Four start a morning, and Mina and Ravi write. Tom quits and returns 100 seconds later.
  At two minutes, Mina's `skip` sends just Zoe away. Mina, Ravi and Tom quit, and Zoe types `look`.
- **Right answer.** It includes "Everyone in this morning is away." NOTES.md says that a skipped
  player who has a stop is told so.
- **What it did.** It showed only her friend, the prompt, how to write and "You were skipped."

### For the owner to decide

1. **A slip in spelling your name can destroy another player's tin.** All eight seats are used, and
   Tom's and then Zoe's are freed, as if both had lost their keys. Zoe joins as "Zoë", and replaces
   Tom. Tom joins as "Tom", replaces Zoe, and has an empty tin. That follows the rules, but nothing
   asks first, and it can't be undone. "D'Arcy" likewise replaces "D’Arcy".
2. **Text with a right-to-left mark gets a refusal that doesn't explain itself.** `say שלום`, U+200F
   and `!` gets "Keep it to 300 characters, with no tabs or arrow keys." The mark is invisible.
