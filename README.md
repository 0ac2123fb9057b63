# Who Said That

A dialogue editor for the terminal. It learns each character's favorite words, sentence endings and sentence lengths, and points out lines that sound more like someone else in the cast. Beside the line that you're typing, it ranks the likely speakers, and it colors the words that sway the ranking.

    stet build
    cp samples/saltmarsh.txt tmp/
    tmp/main tmp/saltmarsh.txt

Press `n`, and you're at the line where the pirate starts to talk like the priest. Press Enter and rewrite it to watch the ranking change. A file that doesn't exist yet is made at the first save.

## The script
It's a UTF-8 text file, with a row for each line, or several for a long one.

    @catchphrase Brine: salt and thunder
    @forbid Brine: amen, bless; my child
    # Chapter 1
    [Rows that begin with #, [, ( or // are notes. So are those with no colon that don't run on.]
    Brine [angry]: Arr, weigh anchor!
      This indented row runs on, so it's Brine's too.
    Ansel (softly): Peace be upon you. #revisit
    Brine (as Ansel): Let us pray.
    @approve Ansel: Peace be upon you.

In speech, a game's line break, typed as `\n`, counts as a space. A speaker's lines are copies if they have the same letters and digits in the same order. Accents count, but case, spacing and punctuation don't, so "nowhere" is a copy of "now here". A line is judged without any of its copies, and they count as one toward the 5 other lines that a verdict needs.

Several writers can have it open at once. A save merges your changes with whatever the others have saved. If two of you rewrote the same row, both versions are kept and put on the list to revisit, along with any other new rows around them. So is a row that one of you moved and the other changed. If you both took out a row and one of you wrote nothing in that passage, the rows that the other wrote there are flagged. A row that was both moved and rewritten looks like a deletion and a new row, so the moved version isn't flagged.

A speech that one of you added, or that neither touched, stays whole, with its name. A new line goes below the whole of the speech above it, including rows that another writer ran on, and keeps its place if they only broke speeches into rows or joined them up. If a row still ends up with another speaker than it was written for, or with none, it's flagged, and you're told.

A save also takes in the others' deletions and rewrites, and says how many of your rows it took out. Until the script next changes, `b` brings them back, as an edit of your own. A speech comes back whole, each row with the speaker that it had, and the others' rows keep theirs. A row that didn't would be flagged. If the save on the way out leaves fewer rows than you had, the editor stays open.

After a signal or a lost terminal, your work is saved without asking, even in the middle of a long check.

## Running on to the next row
To break a long speech over several rows, indent the rest. A row runs on if it begins with a space or a tab, has some text but no label, and comes straight below a line or another row that runs on. Any other row ends the speech: a blank row, one that isn't indented, or one that begins with #, [, (, // or @ after its indent. An indented row with a label is its own line, and one with no speech to go on from is a note.

The speech is one line, as if its rows were joined by spaces, and the cast's page counts it once. Each of its rows shows the whole line's ranking and has its words colored, even while it's being typed. Its sign is on its first row, which is where `n` and `p` stop, and the only one on the list to check. `a`, `c`, `f` and `=` work from any of its rows. Enter, `o`, `O`, `d`, `r` and `/` work on single rows.

## Approving a line
If a line marked `≈` is meant to sound as it does, press `a` on it, in the script or on a list. That adds the row `@approve Name: what they say` at the end of the script. You can also type such a row, anywhere. It covers that speaker saying those words: the line and its copies, whatever their direction or flag. If the speaker or the words change, in any editor, the line is checked again, and an approval that covers no line is marked `?`.

A covered line shows `✓` in place of `≈`, and isn't a line to check, though an open list keeps it until it's opened again. It's still ranked and learned, and a forbidden word in it still gets `✗`. `a` on a covered line takes out every row that approves it. Either edit can be undone.

## Speaking in disguise
A line is in disguise if its whole direction is "as" and the name of another character who speaks in the script, as in `Brine (as Ansel):` or `Brine [AS ansel]:`. Any other direction, such as `(as if praying)`, makes no difference.

It's judged against the voice that's put on. So it's marked `≈` if it sounds more like anyone but Ansel, Brine included, or has a catchphrase that isn't Ansel's. It only gets a verdict if both have enough other lines. It's learned for nobody, and counts toward nobody's 5, nor on the cast's page. Forbidden words, copies and approvals go by who really speaks.

## Ordering and narrowing a list
On the list to check, `w` switches between script order and worst first. That's `✗`, then others' catchphrases, then the remaining `≈` by the share of the voice that the line should have, smallest first, then `?`.

On any list, `=` narrows it to the lines of whoever really speaks in the selected row, and `#` to that row's chapter. A chapter runs from a row that begins with # to the next, and the rows above the first make one too. The same key widens the list again, and both can be on at once. The title gives the count, the order and what it's narrowed to, and goes on below the border if it's too long. A list always opens whole and in script order.

## Keys
| Keys | What they do |
|-|-|
| `↑` `↓` `j` `k` | Move, as do Page Up, Page Down, Home and End |
| Enter | Edit the row. Then Enter keeps it, Esc cancels, and Tab completes a name |
| `o` `O` `d` | Write a row below, write one above, delete one |
| `u` `U` | Undo, redo |
| `b` | Bring back the rows that a save took out |
| `n` `p` | Go to the next or previous line to check |
| `a` | Approve a line that's marked `≈`, or take out its approvals |
| `r` | Put the row on the list to revisit, or take it off |
| `c` `f` | Give this speaker a catchphrase, or forbidden words. To drop one, edit or delete its row |
| `1` `2` `3` `4` | Show the script, the lines to check, the lines to revisit, or each character's habits |
| `w` `=` `#` | On a list: worst first, just this speaker, just this chapter |
| `/` `s` `q` `?` | Find, save, quit, help |

In the margin, `✗` is a forbidden word, `≈` a line that sounds like someone else or has their catchphrase, `✓` an approved line, `?` a declaration that has no effect, and `⚑` a row to revisit. A word takes the color of whoever it points to, and is underlined if that isn't its speaker, or in disguise, the voice that's put on. The percentages compare the cast with each other, and are surer than they should be about a long line.

## Limits
- A character needs 5 other lines with words to get a verdict, or to be ranked for anyone else's line.
- Catchphrases, forbidden words, approvals and `#revisit` flags are kept in the script, so a game that reads it has to skip them.
- "Brine & Ansel:" is a new character, so neither one's forbidden words are marked there.
- A row with a colon in it needs its speaker's name, even if it's indented. Otherwise what's before the colon is taken for a name, so `  we sail at 3:00` is a line for a new character, "we sail at 3".
- Rows run on from whichever line is above them now. So if you delete a speech's first row, or write a line inside it, the rest may go to another speaker, with no flag.
- `12. Brine:` is a new character.
- Only the words of a declared phrase count, so `a$$` forbids "a".
- A remark after a forbidden word becomes part of it, so `@forbid Brine: amen // no priest` doesn't forbid "amen" alone.
- Markup inside a phrase hides it, so "my child" isn't found in `my <i>child</i>`.
- Turkish "IŞIK" isn't a use of "ışık", since treating ı as i would confuse different words.
- A file whose rows end in CR alone is read as one row.
- A clash flags its whole passage, since the file doesn't say which new row replaced which old one. If one writer rewrites 40 lines in a row and another changes one of them, 41 are flagged.
- If two writers rewrite a row and one also moves it, only the version that stayed is flagged. If both move it, neither is.
- If another writer reworded the lines on both sides of your new line, its place is a guess, so it's flagged and you're told. A row that you ran on there is only flagged if it gets another speaker, and if they also added or deleted hundreds of lines, it can end up in the wrong one of that character's speeches.
- A new row stays behind, with no flag, when another writer moves its scene.
- Flagging a row is a change to it. If one writer flags a row while another rewrites it, both wordings are kept and flagged.
- After a signal or a lost terminal, keys that were typed behind a check are dropped. So are any others that the editor hasn't read yet, or can't get through in 2 seconds.
- There's no rescue file, since the program only touches the script. If the terminal is lost and the save then fails, the work is lost.

## What's proved
The proofs are about calls that return, so they don't rule out a panic.

**A speech never runs on past a row that ends it.** After any edits, a speech has just the rows below its label up to the first that can't run on, and no other row belongs to it. Its line has the text of each of them, and a speech of one row says just what's in that row. Only its first row can be a row to check. Below, "a line" means a whole speech, and "a row" means just one row of the file.

**A line is never evidence for its own speaker.** After any edits, a line is judged by exactly the other lines that are in the script now, leaving out its copies and lines in disguise. While you rewrite it, its old version and that version's copies are left out too. A character's lines stay theirs as the cast grows, and no two characters are confused.

**A line in disguise is evidence for nobody.** After any edits, a line is learned, and counts toward the 5, just if some row says it undisguised. That holds as characters gain their first line or lose their last. A line in disguise is judged as the voice that's put on, and no other line is judged as anyone but its speaker. That last proof leaves out a row that you're still typing, if it changes who speaks.

**A character with fewer than 5 other lines gets no verdict,** and is never ranked or suspected for anyone else's line. Only lines with words count, and copies count as one. A line in disguise gets none if either character has too few. Any other line with words gets a ranking, if somebody else has enough lines. It has each character with enough lines once, with the largest share first, and a suspect is always first in it and isn't who the line should sound like.

**Every use of a forbidden word or phrase in its speaker's line gets a mark,** whatever the verdict, the disguise or the approvals, and nothing else gets that mark. What's forbidden is just what the `@forbid` rows say now. The speech's first row is on the list to check, and no other color covers the mark, even if a break splits the phrase. If any row needs checking, `n` and `p` stop at one that does.

**An approval hides nothing but a `≈`, and only on that speaker saying those words.** A line is approved just if an `@approve` row has its speaker's name and a copy of its words now. It's then never marked `≈`, and its `✗` stays. An approval with words is marked `?` just if it covers no line. Approving changes none of the rows that were there, and taking an approval back removes all of its rows and no others.

**Neither a save nor `b` gives a row to another speaker without a flag.** After a merge, each row without a flag has a speaker that a row with that text has for one of the two writers. After `b`, each has a speaker that such a row had in your editor, or is a saved row with the speaker that it was saved with. Both are checked on every call, and a row that fails is flagged. So this doesn't say that flags are rare, and it doesn't tell apart identical rows that two characters say.

The three rules below are proved of rows, and not of speeches. They don't say where a new row ends up.

**Saving loses no new text that was written.** A save writes the merge of your rows with those that it finds in the file, and nothing else writes a file. Saving and quitting only quits if the save succeeded.
- If the file has been emptied, it gets your whole script back.
- If only one of you changed anything, the result is exactly that version. Otherwise it has every row of new text that either of you wrote, perhaps flagged, and no row that neither has. The proof leaves out a new copy of a row that was already there, such as another `Brine:` on its own.
- If you both replaced a row with different new text, both versions are flagged. The proof leaves out a row that either of you still has a copy of, and a rewrite that has moved past other rows.
- If one of you replaced a row with new text, and the other no longer has the row, that text is flagged. This proof leaves out the same cases, and any save in which you both added the same row.
- A merge never brings back a row that one of you rewrote or deleted without a flag, provided that the script had no other copy of it and neither of you added one.
- The file reads back as those rows, provided that no row has a line break in it.

**What a save takes out can be brought back.** If a save leaves you fewer copies of a row, flagged or not, the step behind `b` adds at least that many, each as you had it. It only adds more of a row that's one of several that run on together, and never more than you had. It keeps every saved row, in order. It changes no row but to flag it. Saving and quitting doesn't quit if the save left fewer rows.

**Untouched rows stay as they were.** Rewriting, adding, flagging or deleting a row changes no other. A merge keeps, with no new flag, each row that all three versions have once, unless it's left with another speaker than it has for one of you. A row keeps its line ending, unless it has copies that end differently, or it would no longer read back.

## What's only tested
- How a row is read: who speaks in it, whether it can run on, who its direction names, what it declares or approves, which labels are the same name, what its words, habits and line ending are, and that copies are just the lines with the same letters and digits. The proofs take those as given. That a save and `b` take each row's speaker to be the one that the editor shows.
- That a speech's rows are joined in order, with one space between them and nothing else added, so that it's judged as it would be in one row. That each of its rows gets the colors of its own part of the line. Which rows are judged along with one that you're typing, and which count as its old version.
- The ranking's arithmetic, against a plain model, and the lead that a suspect needs.
- That keys do what they should, that the screen asks about the right row, and that it draws the colors that were worked out. That `n` and `p` skip nothing.
- That `a` approves the selected line, and only one that's marked `≈`. The row that it adds is read back each time, and refused if it would cover anything else.
- A list's order, what it's narrowed to, and that it follows its rows when approvals are taken out.
- That a merge carries out one writer's deletions, keeps a new scene in one piece, makes a shared fix once, flags a row that both writers moved, flags nothing if no row was changed by both, and handles rows that repeat, such as blank ones. These depend on how the versions are lined up, which isn't proved.
- That a merge keeps each speech whole, keeps a new line in its place, and flags one whose place is a guess.
- That `b` brings a speech back whole, puts each row at its old place or where it needs no flag, and picks the right copy of one that repeats. Among hundreds of mixed changes to rows that all repeat, the place is a guess.
- That you're told of rows that were taken out, and of a clash, on the screen or as the editor closes.
- Undo, that no paste leaves a line break in a row, and the save after a signal or a lost terminal, even with a long check running or a thousand keys waiting.
- That saves take turns and never leave part of a file, with three writers who save at once on a failing disk. Another program, such as a text editor, doesn't take turns, so what it saves at the same instant can be lost.

With 100,000 lines, 100 characters and 5,000 approvals, it opens in about a second and keeps up with typing. Checking every line, as `2` does, takes 5 to 8 seconds there. It's no slower with 100,000 rows of which half run on. A speech costs what it would in one row, so typing in one of 200 rows takes about 70 ms a key.
