# Who Said That

Who Said That is a terminal editor for a game's dialogue. When several writers share a script, the pirate soon begins to talk like the priest. The editor learns each character's favorite words, sentence endings and sentence lengths, and points out the lines that sound more like someone else in the cast.

## Find and mend a line
Build the program, and open a copy of the sample script.

    stet build
    cp samples/saltmarsh.txt tmp/
    tmp/main tmp/saltmarsh.txt

1. Press `n` to go to the next line to check. It's row 61, where Brine the pirate says "Let us tread gently here, for there is peace in this place, my child." The row is marked `≈`, and the panel beside it says "Sounds more like Ansel". Words such as "peace" are underlined in Ansel's color.
2. Press Enter to edit the row, and Ctrl-U to clear it. Type `Brine: Arr, tread soft here, ye dogs!` The ranking changes as you type, and the panel now says "Sounds like Brine".
3. Press Enter to keep the row, and `s` to save. Press `2` to list the three lines that still need checking, and `q` to quit.

If a line is meant to sound as it does, press `a` to approve it instead. To start a script of your own, name a file that doesn't exist yet.

## Keys
| Keys | What they do |
|-|-|
| `↑` `↓` `j` `k` | Move, as do Page Up, Page Down, Home and End |
| Enter | Edit the row. Then Enter keeps it, Esc cancels, and Tab completes a name |
| `o` `O` `d` | Write a row below, write one above, delete one |
| `u` `U` `b` | Undo, redo, bring back the rows that a save took out |
| `n` `p` | Go to the next or previous line to check |
| `a` | Approve a line that's marked `≈`, or take that back |
| `r` | Flag the row to revisit, or take its flag off |
| `c` `f` | Give this speaker a catchphrase, or forbidden words. To drop one, delete its row |
| `1` `2` `3` `4` | Show the script, the lines to check, the rows to revisit, or each character's habits |
| `w` `=` `#` | On a list, show the worst first, just this speaker, or just this chapter |
| `/` `s` `q` `?` | Find, save, quit, help |

In the margin, `✗` marks a forbidden word, `≈` a line that sounds like someone else or has their catchphrase, `✓` an approved line, `?` a declaration that has no effect, and `⚑` a row to revisit. A word takes the color of whoever it points to, and is underlined if that isn't who the line should sound like.

## The script
A script is a UTF-8 text file. A *row* is one line of the file, and a *line* is what a character says in one speech, which may take several rows.

    @catchphrase Brine: salt and thunder
    @forbid Brine: amen, bless; my child
    # Chapter 1
    [Rows that begin with #, [, ( or // are notes. So are those with no colon that don't run on.]
    Brine [angry]: Arr, weigh anchor!
      This indented row runs on, so it's Brine's too.
    Ansel (softly): Peace be upon you. #revisit
    Brine (as Ansel): Let us pray.
    @approve Ansel: Peace be upon you.

Several writers can have it open at once. A save merges your changes with theirs, and flags any rows that are in doubt.

## What's proved
These rules are proved for every call that returns, so the proofs don't rule out a crash. [Some leave out a few cases](#what-the-proofs-leave-out).
- **A line is never evidence for its own speaker.** It's judged by exactly the other lines in the script, apart from its copies and lines in disguise. While you rewrite it, its old version and that version's copies are left out too.
- **A line in disguise is evidence for nobody.** It's judged as the voice that's put on, and any other line is judged as its speaker.
- **A character with fewer than 5 other lines gets no verdict,** and is never ranked or suspected. Nor is there a verdict on a line in disguise as them. Otherwise a line with words gets a ranking, if somebody else has enough lines. That has each such character once, with the likeliest first.
- **Every use of a forbidden word or phrase is marked,** whatever the verdict, the disguise or the approvals, and nothing else gets that mark. No color covers it, and its line is on the list to check. If any row needs checking, `n` and `p` stop at one that does.
- **An approval hides nothing but a `≈`,** and only on that speaker saying those words. It's marked `?` if it covers no line, and taking it back removes just its own rows.
- **A speech never runs on past a row that ends it,** and its line has the text of each of its rows.
- **A save loses no new text, and makes none up.** If only one writer changed anything, the result is exactly their version. If both rewrote a row differently, both versions are flagged, and so is a rewrite of a row that the other took out. A row that one of them rewrote or deleted never comes back without a flag.
- **Only a save writes the file,** which then reads back as the merged rows. An emptied file gets your whole script back. Saving and quitting only quits if the save succeeded and left no fewer rows.
- **What a save takes out can be brought back,** as you had it. That keeps every saved row in order, and changes none but to flag it.
- **Neither a save nor `b` gives a row to another speaker without a flag.** This is checked on every call, and a row that fails is flagged, so it doesn't say that flags are rare.
- **Untouched rows stay as they were.** Editing a row changes no other, and a merge only flags an untouched row if it's left with another speaker.

## What's only tested
- Reading a row is only tested: who speaks in it, whether it runs on, what it declares, what its words and habits are, and which lines are copies. The proofs take those as given.
- So is joining a speech's rows in order, and choosing which rows go with one that you're typing.
- The ranking's arithmetic is tested against a plain model, and the lead that a suspect needs is tested on examples.
- The keys and the screen are only tested. That includes undo, pastes, a list's order and narrowing, which line `a` approves, that `n` and `p` skip nothing, and that you're told of flags and of rows that were taken out.
- Where rows end up after a merge or `b` is only tested. The tests check that deletions are carried out, that scenes and speeches stay whole, that a shared fix is made once, that repeated rows survive, and which moves and new lines are flagged. They also check that both go by the speakers that the editor shows.
- Saving after a signal or a lost terminal is only tested, as is three writers saving at once on a failing disk.

## The fine print
**Copies.** A speaker's lines are copies if they have the same letters and digits in the same order. Accents count, but case, spacing and punctuation don't, and a game's line break, typed as `\n`, is a space. Copies count as one toward the 5 lines, and a line with no words doesn't count.

**Running on.** A row runs on if it begins with a space or a tab, has text but no label, isn't a note or a declaration, and comes straight below a speech. Any other row ends the speech. The speech is judged as if its rows were joined by spaces, and its sign is on its first row.

**Approvals.** `a` adds an `@approve` row at the end, and you can also type one anywhere. It covers the line and its copies, so the line is checked again if its speaker or words change. An approved line is still ranked and learned.

**Disguises.** A line is in disguise if its whole direction is "as" and the name of another character who speaks, as in `Brine (as Ansel):`. It gets a verdict only if both have enough lines. Forbidden words, copies and approvals go by who really speaks.

**Sharing a script.** A save also takes in the others' deletions and rewrites, and says how many of your rows it took out. Until the script next changes, `b` brings them back. After a signal or a lost terminal, your work is saved without asking. NOTES.md has the exact rules of a merge.

**Speed.** With 100,000 lines and 100 characters, it opens in about a second and keeps up with typing. Checking every line takes 3 to 8 seconds, and a merge takes about 2.

### What the proofs leave out
- The merge's rules are proved of rows, and don't say where a row ends up. They leave out a row that has another copy, old or new, such as a blank row or a `Brine:` on its own, and a rewrite that has moved past other rows.
- The rule about bringing rows back covers those that a save left fewer copies of. That the rest of their speech comes back too is only tested.
- The flag on a rewrite of a row that the other took out isn't proved if both writers added the same row.
- The rule about speakers doesn't tell apart identical rows that two characters say.
- The rule about whose voice a line has leaves out a row that you're typing, if it changes who speaks.
- Reading the file back assumes that no row has a line break in it. A row keeps its line ending, unless it has copies that end differently or wouldn't read back.

### Limits of reading and judging
- The percentages compare the cast with each other, and are surer than they should be about a long line.
- Declarations and `#revisit` flags are kept in the script, so a game that reads it has to skip them.
- `Brine & Ansel:` and `12. Brine:` are new characters, so Brine's forbidden words aren't marked there. `Hero♂:` and `Hero♀:` are one character.
- A row with a colon in it needs its speaker's name, even if it's indented, so `  we sail at 3:00` is a line for "we sail at 3".
- An indented row that doesn't run on, such as `  (softly) amen.`, `  [i]Amen[/i].` or one that's indented by a no-break space, isn't checked and gets no sign.
- If you delete a speech's first row, or write a line inside it, the rest may go to another speaker with no flag.
- Only the words of a declared phrase count, so `a$$` forbids "a", and the catchphrase `<3` is found in "3 crowns".
- A remark becomes part of a forbidden phrase, so `@forbid Brine: amen // no priest` doesn't forbid "amen" alone.
- Markup or an escape other than `\n` can hide a forbidden phrase, as in `my <i>child</i>` or `Aye\tamen`.
- Turkish "IŞIK" isn't a use of "ışık".
- Some sentence endings aren't learned, such as the Arabic `؟`, the Hindi `।`, `．` and `‼`.
- A file whose rows end in CR alone is read as one row.

### Limits of editing
- Ctrl-S doesn't save. While you type a row, it opens a search that drops what you type until Enter or Esc.
- A pasted row loses its final line break, so pasting just one at the start of another joins the two.
- With 100,000 lines and 1,000 characters, `2` takes about half a minute. In a speech of 5,000 rows, each key takes about 0.7 seconds.

### Limits of saving
- A clash flags its whole passage. If one writer rewrites 40 lines in a row and another changes one of them, 41 are flagged.
- If two writers rewrite the same rows of a speech, their two versions can be interleaved, a row at a time. All of those rows are flagged.
- If two writers rewrite a row and one also moves it, only the version that stayed is flagged. If both move it, neither is.
- Flagging a row changes it, so it clashes with another writer's rewrite.
- A new row stays behind, with no flag, when another writer moves its scene.
- In a passage that another writer reworded and changed by hundreds of lines, a row that you ran on can land in another of that character's speeches, with no flag.
- Among hundreds of mixed changes to rows that all repeat, `b` may put a row in the wrong place.
- Another program, such as a text editor, doesn't take turns, so what it saves at the same instant can be lost.
- A save keeps a symbolic link, but a second hard link is left with the old script.
- After a signal or a lost terminal, keys that were typed behind a check are dropped. So are any others that the editor hasn't read yet, or can't get through in 2 seconds.
- There's no rescue file. If the terminal is lost and the save then fails, the work is lost.
