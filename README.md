# Who Said That

A dialogue editor for the terminal. It learns each character's favorite words, sentence endings and sentence lengths, and points out lines that sound more like someone else in the cast. Beside the line that you're typing, it ranks the likely speakers, and it colors the words that sway the ranking.

    stet build
    cp samples/saltmarsh.txt tmp/
    tmp/main tmp/saltmarsh.txt

Press `n`, and you're at the line where the pirate starts to talk like the priest. Press Enter and rewrite it to watch the ranking change. A file that doesn't exist yet is made at the first save.

## The script
It's a UTF-8 text file, with a row for each line.

    @catchphrase Brine: salt and thunder
    @forbid Brine: amen, bless, my child
    # Chapter 1
    [Rows that begin with #, [, ( or // are notes, and so are those with no colon.]
    Brine: Arr, weigh anchor!
    Ansel (softly): Peace be upon you. #revisit

Several writers can have it open at once. A save merges your changes with whatever the others have saved. If two of you rewrote the same row, both versions are kept and put on the list to revisit.

## Keys
| Keys | What they do |
|-|-|
| `↑` `↓` `j` `k` | Move, as do Page Up, Page Down, Home and End |
| Enter | Edit the row. Then Enter keeps it, Esc cancels, and Tab completes a name |
| `o` `O` `d` | Write a row below, write one above, delete one |
| `u` `U` | Undo, redo |
| `n` `p` | Go to the next or previous line to check |
| `r` | Put the row on the list to revisit, or take it off |
| `c` `f` | Give this speaker a catchphrase, or forbidden words. To drop one, edit or delete its row |
| `1` `2` `3` `4` | Show the script, the lines to check, the lines to revisit, or each character's habits |
| `/` `s` `q` `?` | Find, save, quit, help |

In the margin, `✗` is a forbidden word, `≈` a line that sounds like someone else or has their catchphrase, `?` a declaration that has no effect, and `⚑` a row to revisit. A word takes the color of whoever it points to, and is underlined if that isn't its speaker. The percentages compare the cast with each other, and are surer than they should be about a long line.

## What's proved
- **A line is never evidence for its own speaker.** After any edits, the counts that a line is judged by are exactly those of the script's other lines, without its copies or the version that's being rewritten.
- **A character with fewer than 5 other lines gets no verdict,** and is never ranked or suspected for anyone else's line. Any other line with words gets a ranking, if somebody else has enough lines.
- **Every use of a forbidden word or phrase gets a mark,** whatever the verdict is, and nobody gets one for a word that they didn't say or that's only forbidden to others.

Those proofs take as given how a row is read: who speaks in it, and what its words and habits are. That's only tested, as is gathering the declarations from the script. So are the ranking's arithmetic, what the screen asks for and draws, editing, undo, merging and saving, including three writers who save at once on a failing disk.

With 100,000 lines and 100 characters, it opens in under a second and keeps up with typing. Checking every line, as `2` does, takes about 5 seconds there.
