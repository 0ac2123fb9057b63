#!/usr/bin/env python3
"""Takes a script of 100,000 lines and 100 characters through each command of the built program,
$PROGRAM, on a pseudo-terminal, and prints how long each took. Then does so with 5,000 of those
lines approved, and 5,000 more in disguise, and then with 100,000 rows of which half run on."""
import fcntl
import itertools
import os
import pty
import random
import re
import select
import struct
import subprocess
import termios
import time

LINES, CAST, STRAYS, APPROVED, DISGUISED = 100_000, 100, 200, 5_000, 5_000

rng = random.Random(1)
vocabulary = [f"w{n}" for n in range(20_000)]
weights = list(itertools.accumulate(1 / (n + 1) for n in range(len(vocabulary))))


def speech(voice):
    words = rng.choices(vocabulary, cum_weights=weights, k=rng.randint(4, 16))
    words += [f"pet{voice}x{n}" for n in rng.sample(range(8), 2)]
    return " ".join(words) + rng.choice(".!?")


rows = [f"@forbid Npc{n}: amen, my child, taboo{n}" for n in range(CAST)]
for n in range(LINES):
    speaker = rng.randrange(CAST)
    is_stray = n % (LINES // STRAYS) == 1
    rows.append(f"Npc{speaker}: {speech((speaker + 1) % CAST if is_stray else speaker)}")

keyboard, terminal = pty.openpty()
fcntl.ioctl(terminal, termios.TIOCSWINSZ, struct.pack("4H", 40, 120, 0, 0))


def start():
    with open("script.txt", "w") as file:
        file.write("\n".join(rows) + "\n")
    return subprocess.Popen([os.environ["PROGRAM"], "script.txt"], stdin=terminal, stdout=terminal)


def quit_cleanly():
    os.write(keyboard, b"q")
    while program.poll() is None:
        if select.select([keyboard], [], [], 0.1)[0]:
            os.read(keyboard, 65536)
    assert program.returncode == 0


def press(title, keys, pattern):
    """Types the keys, and waits for the program to draw something that matches the pattern. It only
    draws the cells that changed, unless the keys end with Ctrl-L."""
    began, output = time.monotonic(), b""
    os.write(keyboard, keys.encode())
    while not (found := re.search(pattern.encode(), output)):
        assert select.select([keyboard], [], [], 120)[0], f"{title}: {output[-2000:]}"
        output += os.read(keyboard, 65536)
    print(f"{title}: {time.monotonic() - began:.2f} s")
    return found


program = start()
try:
    press("open", "", "Sounds like")
    press("next to check", "n", "Sounds more like")
    press("type 40 keys", "oNpc1: w1 w2 w3 w4 w5 w6 w7 w8 w9 amen.", "Forbidden: amen")
    press("finish the line", "\r", "unsaved")
    press("flag it and list it", "r3", r"To revisit \(1\)")
    found = press("check every line", "2", r"To check \((\d+)\)")
    assert int(found[1]) == STRAYS + 1, found[1]
    press("find", "/amen.\r", r"” \(1\)")
    press("cast", "4", "Favorite words")

    with open("script.txt", "a") as file:
        file.write("Npc2: From another writer.\n")
    press("save and merge", "s", "another writer's changes")

    os.truncate("script.txt", len("\n".join(rows[:10])))
    press("save over a file that was cut short", "s", "100,092 ")
    press("bring the rows back", "b", "unsaved")
    press("save them", "s", "Saved")
    quit_cleanly()
finally:
    program.kill()

rows.insert(CAST + 2, "Npc1: w1 w2 w3 w4 w5 w6 w7 w8 w9 amen. #revisit")
with open("script.txt") as file:
    assert file.read().splitlines() == rows + ["Npc2: From another writer."]

# Every other stray line is approved, beginning with the second.
del rows[CAST + 2]
lines = rows[CAST:]
approved = lines[1 + LINES // STRAYS :: 2 * LINES // STRAYS]
approved += lines[::10][: APPROVED - len(approved)]
for n in range(DISGUISED):
    rows.append(f"Npc{n % CAST} (as Npc{(n + 1) % CAST}): {speech((n + 1) % CAST)}")
rows += [f"@approve {line}" for line in approved]

program = start()
try:
    press("open with approvals", "", "Sounds like")
    press("type 40 keys", "oNpc1: w1 w2 w3 w4 w5 w6 w7 w8 w9 amen.", "Forbidden: amen")
    press("finish the line", "\r", "unsaved")
    found = press("check every line", "u2", r"To check \((\d+)\)")
    assert int(found[1]) == STRAYS // 2, found[1]
    press("approve", "a", "Approved")
    press("take that back", "a", "Took")
    press("worst first", "w\f", "worst first")
    press("narrow to the chapter", "#\f", f" of {STRAYS // 2}")
    press("list every line", "/pet\r\f", "Rows with")
    press("narrow to the speaker", "=\f", r" of \d+")
    quit_cleanly()
finally:
    program.kill()

# Half of the lines are kept, each in two rows, and the last speech runs on for 200 more.
del rows[CAST:]
for line in lines[: LINES // 2]:
    words = line.split()
    rows += [" ".join(words[:4]), "  " + " ".join(words[4:])]
rows += [f"Npc1: {speech(1)}"] + [f"  {speech(1)}" for _ in range(200)]

program = start()
try:
    press("open with rows that run on", "", "Sounds like")
    press("type 40 keys", "o  w1 w2 w3 w4 w5 w6 w7 w8 w9 w10 amen.", "Forbidden: amen")
    press("finish the row", "\r", "unsaved")
    found = press("check every line", "2", r"To check \((\d+)\)")
    assert int(found[1]) == STRAYS // 2 + 1, found[1]
    press("list every row", "/w\r\f", "Rows with")
    press("narrow to the speaker", "j=\f", r" of \d+")
    press("undo, and go to the long speech", "1u\x1b[F\f", "Sounds like Npc1")
    press("type 40 keys there", "o  w1 w2 w3 w4 w5 w6 w7 w8 w9 w10 amen.", "Forbidden: amen")
    press("finish the row", "\r", "unsaved")
    press("save", "s", "Saved")
    quit_cleanly()
finally:
    program.kill()
