# Notes

## Open questions about the spec
- **Who hears a delivered note?** "Everyone guesses the senders", so a delivered note is read aloud
  to the whole doorstep. Writers are told that before they write.
- **Are the senders ever named?** Yes, once the guesses are in, or nobody would learn how they did.
  The players can then work out by elimination who is behind a note that's still sealed, though
  never what it says.
- **With three players the guess is easy.** Everyone gets one new note and nobody writes to
  themself, so whoever knows their own friend can work out the rest. The only cure is to leave
  somebody without a note, which seemed worse.
- **What is "tomorrow"?** The next morning that the players start on the same doorstep, whether
  that's a minute or a month later.

## Rules that must always hold
1. Every line closes, and no line touches a dot.
2. Every morning starts within reach of one unbroken line, in the turns that we have.
3. My note is delivered exactly when its ant's own loop passes my friend's place.
4. Nobody else can read my note until it's delivered. Until then it's never lost, and rides again.
5. Nobody is told that a note is mine until the guessing is over.
6. Only the player whose turn it is can change the pattern, and only by one gap.
7. Nobody is asked to write to themself, and nobody is left out of the draw.
