# Notes

## Open questions about the spec
- **How few lines are too few?** We chose fewer than 5 different lines, not counting the one that's judged. Such a character's lines get no ranking, and they aren't ranked for anyone else's line.
- **Is a copy of a line the same line?** We say yes, if the speaker and the text are the same. Otherwise a stray line that's pasted into two branches would vouch for itself. So copies are learned once, and are all left out together.
- **Where are catchphrases, forbidden words and the revisit list kept?** In the script itself, so that they reach every writer and follow a line that moves. A game that reads the file has to skip them.

## Rules that must always hold
1. My line is never evidence for its own speaker, and nor is the version of it that I'm rewriting.
2. A character with too few lines gets no verdict, and no line is said to sound like them.
3. Every use of a word that's forbidden to its speaker is marked, whatever the statistics say.
4. Saving never loses what I wrote, or what another writer saved in the meantime.
5. Rows that I didn't touch stay as they were.
