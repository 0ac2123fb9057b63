#!/usr/bin/env python3
"""Adds a line to a script of 100,000 lines and 300 characters in the built program, $PROGRAM, keeps
it busy, and then takes its terminal away or sends it a signal. The line has to be saved soon."""
import fcntl
import os
import pty
import random
import select
import signal
import struct
import subprocess
import termios
import time

LINES, CAST = 100_000, 300
NEW_LINE = "Npc1: An hour of work."

rng = random.Random(1)


def line(speaker):
    """Each line has two of its speaker's own words, so that none needs checking."""
    words = [f"w{rng.randrange(200)}" for _ in range(rng.randint(4, 16))]
    words += [f"pet{speaker}x{n}" for n in rng.sample(range(4), 2)]
    return f"Npc{speaker}: {' '.join(words)}."


rows = [line(n % CAST) for n in range(LINES)]


def take_terminal():
    os.setsid()
    fcntl.ioctl(0, termios.TIOCSCTTY, 0)


def wait_for(keyboard, text):
    output = b""
    while text.encode() not in output:
        assert select.select([keyboard], [], [], 120)[0], output[-2000:]
        output += os.read(keyboard, 65536)


def interrupt(keys, ending, added=(NEW_LINE,)):
    """Expects the `added` rows below the first. Unless it's the program's controlling terminal, one
    that's closed sends no signal."""
    with open("script.txt", "w") as file:
        file.write("\n".join(rows) + "\n")
    keyboard, terminal = pty.openpty()
    fcntl.ioctl(terminal, termios.TIOCSWINSZ, struct.pack("4H", 40, 120, 0, 0))
    program = subprocess.Popen(
        [os.environ["PROGRAM"], "script.txt"],
        stdin=terminal,
        stdout=terminal,
        preexec_fn=os.setsid if ending == "close quietly" else take_terminal,
    )
    os.close(terminal)
    try:
        wait_for(keyboard, "Sounds like")
        os.write(keyboard, f"o{NEW_LINE}\r".encode())
        wait_for(keyboard, "unsaved")
        os.write(keyboard, keys.encode())
        time.sleep(0.5)

        began = time.monotonic()
        if ending.startswith("close"):
            os.close(keyboard)
        else:
            program.send_signal(signal.Signals[ending])
        program.wait(30)
        print(f"{keys[:6]!r} and {ending}: ended in {time.monotonic() - began:.2f} s")
    finally:
        program.kill()

    with open("script.txt") as file:
        saved = file.read().splitlines()

    # The keys may have stopped at any point while they were flagging the new line.
    saved[1] = saved[1].removesuffix(" #revisit")
    assert NEW_LINE in saved, "the new line was lost"
    assert saved == rows[:1] + list(added) + rows[1:], saved[:5]


for ending in ["close", "SIGTERM", "SIGHUP"]:
    interrupt("222", ending)
    interrupt("nnn", ending)

# Any keys that take a while, with minutes of them waiting.
interrupt("2" * 1000, "close quietly")
interrupt("p" * 1000, "SIGINT")
interrupt("r" * 1000, "SIGTERM")
interrupt("/w\r" * 1000, "close")
interrupt("rs" * 1000, "close quietly")

# What was typed before a check is kept. A key that's behind one was meant for another row.
interrupt("oNpc2: Typed in haste.\rnd", "SIGTERM", added=[NEW_LINE, "Npc2: Typed in haste."])
