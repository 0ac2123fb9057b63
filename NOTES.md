# Notes

## Rules that must always hold
1. My line is never evidence for its own speaker, however a copy of it is capitalized, spaced or punctuated. Nor is the version of it that I'm rewriting, or a copy of that. A line in disguise is evidence for nobody.
2. A character with too few lines gets no verdict, and no line is said to sound like them.
3. Every use of a word that's forbidden to its speaker is marked, whatever the statistics say.
4. An approval hides nothing but a ≈, and only on that speaker saying those words.
5. A speech never runs on past a row that ends it.
6. The editor never loses my work, however busy it is, and a save never loses what another writer saved in the meantime. Whatever a save takes out of my editor, `b` brings back, and that too loses nothing of theirs.
7. Rows that I didn't touch stay as they were, but for a flag that another of these rules calls for.
8. A merge never hides a clash. It doesn't bring back, without a flag, a row that either of us rewrote or deleted. If we rewrote the same row differently, both versions are flagged, and I'm told. But a version that was also moved to another passage counts as a new row, so only the one that stayed is flagged, and neither is if both moved. If we both took out a row and one of us wrote nothing in that passage, the rows that the other wrote there are flagged, and I'm told.
9. Neither a save nor `b` gives what someone wrote to another speaker, or to nobody, without a flag. So a row that neither of us touched is flagged if it's left with a speaker that neither gave it, as when each deleted a label above it.

## Other rules
### Reading a row
- Labels name the same character if they have the same words, whatever their case or punctuation. Anything from an opening parenthesis on isn't part of the name, nor from a square bracket that follows it. Either may be full-width, and a colon inside them doesn't end the label. A name is shown as it was first spelled, until the script is read again.
- Invisible characters at the start of a row are ignored, and a declaration's @ and colon may be full-width.
- A speech's rows are joined without their indents or flags. So a flag makes no difference to whether a row runs on, and a phrase is found across a break. The label is read from the first row alone.
- An indented row with a label is its own line, and one with no speech to go on from is a note. Only `(` and `[` begin a note, so an indented row that begins with a full-width `（` or `［` runs on, unless it has a label.
- An indented row whose colon has no name before it, such as `  :) Ha`, has no label, so it runs on.
- A typed `\n` is a space in a declared phrase too, but not in a name or to `/`.
- A chapter runs from a row that begins with # to the next, and the rows above the first make one too. Spaces and invisible characters may come before the #, though only a heading with none is bold. A blank row that's flagged doesn't begin a chapter.

### Judging a line
- In Chinese, Japanese, Thai, Lao, Khmer and Burmese, each letter counts as a word.
- A word counts once in a line, however often it's repeated there.
- When other lines are judged, each different spelling of a line is learned once, however often it's repeated. The cast's page counts them all as one line, counts a speech once, and doesn't count lines in disguise.
- A line sounds more like someone else if they're likelier than its speaker by a factor of 2 for each rival in the ranking, so 6 times in a cast of four.
- A catchphrase makes its owner 8 times likelier. Using someone else's is pointed out even for characters with too few lines, since that's a declared rule and not a verdict.
- While a row is typed, the speech that it joins, begins or cuts short is shown as it would be if the row were kept. Every line that has one of a speech's rows now counts as the version of it that's being rewritten.

### Declarations and disguises
- Forbidden words may be separated by any script's comma or semicolon, or pasted with one on each line. The middle dot of "col·legi" doesn't separate them, though Greek is sometimes typed with it for a semicolon.
- A declared phrase matches whole words, whatever their case and the punctuation between them. Accents count. An apostrophe ends a word for this, so "god" is found in "god's", and also "can" in "can't". "bless" isn't found in "blessed".
- `c` and `f` add their row below those at the top of the script whose first character is @.
- An approval needs a word in it. A direction or a flag makes no difference to it, on its own row or on the line's. `a` on an approved line takes out every row that approves it, as one edit.
- `a` writes the name as it's shown, with no direction. If what's said itself ends in "#revisit", it adds a full stop, so that this isn't read as a flag. It refuses a line whose name has an unclosed bracket that would make the row read as other words.
- An approved line keeps its colors, and its note of a borrowed catchphrase. Undoing or redoing `a` selects the line, and not its approval.
- A line in disguise is marked ≈ if it sounds more like anyone but the voice that's put on, its speaker included, or has a catchphrase that isn't that voice's.
- A disguise needs a space after "as", which may be in any case, and a closing bracket of the same kind. Its name is compared as labels are. `Brine (as Ansel) (softly):` isn't one, since "as Ansel" isn't the whole direction.
- A character who only ever speaks in disguise still speaks in the script. So others can pose as them, their declarations aren't marked `?`, and the cast's page lists them with 0 lines.

### The screen
- Colors repeat after 12 characters.
- The panel ranks the five likeliest characters, and then the line's own voice if that isn't among them.
- `a`, `c`, `f` and `=` work from any row of a speech, and `n` and `p` stop at its first. Enter, `o`, `O`, `d`, `r` and `/` work on single rows.
- Each row of a speech shows the whole line's ranking, and selecting any of them colors them all. On the list to revisit, or of rows that were found, a row that runs on has its colors and its ranking, but no sign.
- A paste with line breaks becomes several rows, and ends the edit.
- A list always opens whole and in script order. `w` only works on the list to check, where the worst are ✗, then others' catchphrases, then the remaining ≈ by the share of the voice that the line should have, smallest first, and then `?`.
- `=` narrows a list to whoever really speaks in the selected row, and `#` to its chapter. The same key widens it again, and both can be on at once. The title gives the count, the order and the narrowing, and goes on below the border if it's too long.
- The lists to check and to revisit are worked out when they're opened, and so is which rows are worst. So an approved row keeps its place. An approval that `a` takes out leaves an open list at once.

### Saving
- Other writers' changes are read only at a save. If there were any, the undo history is dropped, and the script's page is shown with the same row selected.
- A speech that one writer added, or that neither touched, stays whole, with its name. A new line goes below the whole of the speech above it, including rows that another writer ran on, and keeps its place if they only broke speeches into rows or joined them up.
- If two writers both took out a row and each wrote something different there, every row that only one of them wrote in that passage is flagged, since any of them may be the rewrite. A passage ends at a row that both left in place and that doesn't repeat.
- A row that both writers added to a passage counts as writing there, so if only one of them added more, nothing is flagged. A row that both only moved isn't one that both took out.
- If one writer moved a row and the other rewrote or deleted it, the moved row is flagged, and so are the new rows in the passage that it left. If both moved it and it ends up there twice, the copy that was saved later is flagged.
- Rows that two writers add at one place are kept as two whole runs, even if some rows are in both. If all of one writer's are among the other's, with the same speakers, they appear once. Rows that run on from the speech above go before either run.
- A speech that's deleted, with another for the same character written in its place, looks like a rewrite under the same name row. If the other writer deleted that speech, the new one keeps the name row, and both are flagged.
- A row that I ran on is flagged if the other writer gave its speech to someone else, but not if they changed its direction, or if it ends up in another speech of the same character's.
- A new line's place is unsure if it's between two lines that the other writer reworded or deleted, in a passage where they wrote at least two. Such a passage ends at any other line, or at a note that doesn't repeat. A change of spacing, breaks or flags isn't a rewording. Every row of such a line is flagged, and I'm told. So is a new note or declaration there, but not a blank row or one that runs on from an old line.
- A file that has vanished, or has only blank rows left, gets the whole script back, though not its old line endings.
- A save waits up to 3 seconds for another writer's to finish. After that it says "Not saved", and can be tried again.
- A save keeps a byte order mark, and each untouched row's own ending: LF, CR LF, or none while it's still the last row. A new or rewritten row ends as the file's first row does. If one of several identical rows in a run is added or deleted, they may trade endings.

### Bringing rows back
- A row counts as taken out if the script has fewer copies of it after the save, flagged or not. So a blank row that was deleted in one place and added in another counts as moved. But if the first row of a longer speech has left its place, all of its rows that did are taken out, unless they all turn up elsewhere with the same speaker.
- `b` puts a row below the nearest one above it that stayed in place, so it goes above its rewrite, and stays behind a scene that was moved. But a speech's first row goes below any rows that the other writer ran on there, and its other rows only go where they have the same speaker. It's saved with a new row's line ending.
- `b` brings a speech back whole, as an edit that can be undone. It works from any page, and outlasts a further save unless that changes the script.

### Quitting
- `q` and Ctrl-C ask about unsaved changes. The save after `q` `y` quits, and says nothing of rows that it took out, if the other writer rewrote my rows or added as many as they deleted. The save after a signal doesn't mention them either.
- If the last save flagged any rows, that's said again as the editor closes.
- The save after a signal or a lost terminal includes the row that was being typed. If it fails, the script is printed. A signal kills the editor only if it hasn't finished after 10 minutes.
