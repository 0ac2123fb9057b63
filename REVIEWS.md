# Reviews

## 2027-01-08, after speeches began to run on
I drove the built program on a terminal, and tried:
- Speeches that are typed, pasted, flagged, approved, split and joined, with spaces, tabs and odd text, and 45 drafts against the same rows once kept.
- 1,500 merges in which each writer added or deleted a whole speech, and 300 uses of `b`, judged by who then says what. Also rewrites, moves and a chapter that's broken into rows, against another writer's edit.
- 400 runs of random keys, at four sizes of screen. None panicked.
- A file that's cut short, replaced, linked, or has CR LF and a byte order mark, and a terminal that's lost in the middle of a row.
- Merges of 100,000 rows (about a second), a speech of 5,000 rows, and a cast of 1,000.

I found three bugs, all in what happens when two writers share a script. In each, the file ends up saying something that neither wrote, and nothing is flagged.

### Bug 1: a save parts a speech from its name, and gives it to someone else
Two writers open this script, which has each name on its own row, as in the ticket's case 4.

    @forbid Brine: amen
    Pip:
      Um, hello?
    Brine:
      Arr, weigh anchor!
    Vesper:
      The fare is final.

One adds a whole speech below row 3: `Brine:` and an indented `Amen to that!`. It's marked ✗. The other deletes rows 4 and 5, which are Brine's old speech. Both save, in either order.

**Right answer:** Brine's new speech in place of the old one, still marked ✗. No row was changed by both, nobody left a speech without its first row, and nobody's line went inside another's, so README.md's limit on rows that run on doesn't cover this.

**What it did:** it saved these as rows 2 to 6, with no flag. Pip now says Brine's words, and `2` says "No line needs checking."

    Pip:
      Um, hello?
      Amen to that!
    Brine:
    Vesper:

### Bug 2: a new line is saved far from where it was written
The script is 40 rows, `Brine: This is line N of the long night watch.` for N from 1 to 40. I add `Pip: Um, okay?` below line 30. Meanwhile another writer breaks every row before its last word and indents that word, as in the ticket's case 7, and saves. Then I save.

**Right answer:** Pip's line between lines 30 and 31, since nobody moved anything. Failing that, a flag.

**What it did:** it saved Pip's line between lines 15 and 16, with no flag, and said "Saved, along with another writer's changes." It's the same if the other writer saves last. It happens with 32 rows, but not with 30. In a passage of 1,000 varied lines, one that was written after the 750th was saved inside the 375th.

### Bug 3: `b` brings a speech back without its name
I open this script, and change nothing.

    @forbid Brine: amen
    Pip:
      Um, hello?
    Brine:
      Amen to that!
    Vesper:
      The fare is final.

Another writer deletes rows 4 and 5, adds `Brine:` and an indented `Arr, weigh anchor!` at the end, and saves. I press `s`, and then `b`.

**Right answer:** rows 4 and 5 both come back, with ✗. The save took Brine's speech out of my editor, and rule 8 in NOTES.md says that `b` brings back whatever it took.

**What it did:** it said "1 row was taken out", and `b` put only `  Amen to that!` back, below Pip's speech. So Pip says it, with no sign or flag. NOTES.md's way of counting copies allows this, but any new speech by the same character, anywhere, is enough. When the other writer deleted a random speech and added one for Brine, 75 of 300 tries ended with the wrong speeches.

### For the owner to decide
These follow from a limit or a rule that's written down, or from none, but could hurt a writer. "The sample" is samples/saltmarsh.txt.

1. **Should a save flag a row whose speaker it changes?** README.md gives this limit, but ordinary work meets it:
   - I add `Pip: Um, okay?` below the sample's row 24, while another writer makes the ticket's case 7. It's saved between Ansel's "…from the deep," and "amen.", so Pip says "amen." A new line landed inside a speech at all 20 places that I tried.
   - I add an indented `And pass the rum, please!` below row 63, while another writer deletes that row. Pip gets my words, and Brine's ✗ for "please" is gone.
   - I press `a` on row 61, while another writer adds an indented `Amen to that, ye dogs!` at the end. My `@approve` row is saved above theirs, so nobody says it and it's never checked. The limit doesn't mention this.
2. **Should `b` be able to change who says another writer's row?** In the ticket's case 1, they rewrite row 62 as an indented `for there is peace here, amen.`, and rewrite Pip's row 63 too. After `s` and `b`, my two old rows stand above theirs, so their "amen" is Pip's and its ✗ is gone.
3. **Should two rewrites of one speech each stay whole?** If we both rewrite both of its rows, the file gets my first row, their first row, my second, and their second. All four are flagged, but neither version can be read as it was written.
4. **Should an indented row that doesn't run on get a sign?** Below a line of Brine's, "amen" isn't marked in an indented `I say only this: amen.`, `(softly) amen.` or `[i]Amen[/i].`, or after an indent that begins with a no-break space. Nothing puts those rows on the list to check. Nor is it marked in `Brine & Ansel: Amen.` or `Brine: Aye\tamen`.
5. **Should Ctrl-S do something else while a row is typed?** A writer may press it to save. It hides the row and shows "(search)", saves nothing, and drops whatever is typed until Enter or Esc. The row then comes back as it was. The help doesn't mention it.
6. **Is a large cast or a very long speech in scope?** With 100,000 lines and 1,000 characters, `2` takes 34 seconds. Typing in a speech of 5,000 rows takes about 0.7 seconds a key.
7. **Should a save keep a hard link?** A symbolic link and the file's permissions are kept, but a second hard link is left with the old script.

## 2027-01-08, a second look, mostly with one writer
The code is as it was for the review above, whose bugs I didn't try again. I drove the built program on a terminal, and tried:
- A lost terminal or SIGTERM while it's busy, and a lost terminal during Tab's list, Ctrl-S and the question about quitting.
- About 80 odd copies, labels, declared phrases and sentence endings, in several languages.
- Pastes of up to 4,000 rows, pastes into dialogs, control characters, Tab and the mouse.
- 60 runs of 60 random steps, with approvals, disguises and lists. Each time, the list to check matched that of the file opened afresh, and undoing and redoing everything gave the right rows.
- 1,000 merges of edits to different scenes, among blank rows and repeated lines. All were exact.
- Saving 100,000 rows over a file that was sorted, shuffled, doubled or had every name changed (about 2 seconds each). Also saving through a dangling link, into a missing folder, and over a file that was renamed or is no longer UTF-8.

I found three bugs, and each needs only one writer.

### Bug 4: a signal or a lost terminal during a long check loses all unsaved work
Open the first script that test/large.py makes, with 100,000 lines and 100 characters. Press `o`, type `Npc1: An hour of work.`, and press Enter. Press `2` twice, and close the terminal half a second later.

**Right answer:** the new row is in the file. NOTES.md says that changes are saved after a signal or a lost terminal, and that the script is printed if that fails.

**What it did:** it ended 5 seconds later, and the file was unchanged.

One check of that script took 3.4 seconds here, and after a single `2` the work was saved. It was lost whenever more than about 5 seconds of checking were left, and README.md gives 5 to 8 seconds for one check. A single `2` was enough with 300 characters, with two sentences in each line, or with 200 forbidden words for each character. SIGTERM lost the work in those three too, and printed "stopped: the grace period after a signal ran out" but no script. Pressing `s` during the check, before closing the terminal, didn't save it.

### Bug 5: a copy with other punctuation inside a word is evidence for the line
Add `Brine: Good-bye, little one, and sleep in peace.` to the sample. It's marked ≈, with Ansel at 93% and Brine at 1%. Now add `Brine: Goodbye, little one, and sleep in peace.` above it.

**Right answer:** the same ≈ and ranking. Only a hyphen differs, and rule 1 in NOTES.md says that a line is never evidence for its speaker "however a copy of it is capitalized or punctuated". The only exception there, "nowhere" and "now here", is about a space.

**What it did:** the ≈ went, and it said "Too close to call", with Brine at 27%.

It's the same with an apostrophe that's typed another way. `Brine: Let's pray, my child.` loses its ≈ beside `Brine: Let´s pray, my child.`, though not beside one with ’. Such copies also count twice toward the 5. Add `Gull: Cracker!`, `Gull: Don't go!` and `Gull: Don‘t go!` to the sample, and the last gets "Sounds like Gull" at 93%, where it should get no verdict. "O.K." and "OK" count twice too, as do "1,000" and "1000".

### Bug 6: a declared word with symbols in it marks ordinary words
Add `@forbid Brine: a$$` to the sample, as a pasted list of swear words might.

**Right answer:** no new ✗, since Brine never says that, and README.md says that nothing but a use gets the mark. Failing that, a `?` on the declaration.

**What it did:** row 26, "She be a ship, not a boat!", got "✗ Forbidden: a$$", which can't be approved. Likewise `s***` marks "It's mine.", and `@catchphrase Pip: <3` puts ≈ on `Vesper: The fare is 3 crowns.`

### More for the owner to decide
8. **Should a remark after a forbidden word turn it off?** With `@forbid Brine: amen  // he is no priest`, `Brine: Amen.` has no sign, and `2` says "No line needs checking." The remark counts as part of the phrase. So it does in `gosh # too mild` and `gosh (too mild), heck`.
9. **Should a game's markup hide a forbidden phrase?** "my child" isn't marked in `my <i>child</i>` or `my [b]child[/b]`.
10. **Should other languages' sentence endings be learned?** The Arabic `؟`, the Hindi `।` and the Japanese `．` and `｡` all count as "no mark", as do `–`, `‼` and `⁉`. The cast's page counts five Hindi lines of two sentences each as five sentences, of twice the length. README.md gives no such limit.
11. **Should a symbol tell two names apart?** `Hero♂:` and `Hero♀:` are one character. NOTES.md only says that case and punctuation make no difference.
12. **Should a paste of one whole row keep its line break?** Paste `Pip: Hello there.` and a line break at the start of `Brine: Arr.`, and the row is `Pip: Hello there.Brine: Arr.`, all said by Pip. A paste of two rows there keeps all three apart.
